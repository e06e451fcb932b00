# Notes

## Rules that must always hold
1. Every floor is covered exactly: no gap, no overlap, and no tile outside the walls. With `--keep`,
   every kept tile and the drain are where they were marked, no tile is on a fixture or the drain,
   and all the rest is covered.
2. Every tiling that fits the marks, if there are any, is as likely as any other, as far as the
   random numbers allow.
3. The lower stack never rises above the upper one.
4. Starting further back reuses exactly the same choices for the times already visited.
5. The same room, marks and seed give the same floor, as a plan or a picture, on any number of
   threads, and in later versions. A plan of only dots gives the same floor as no plan, and a drain
   that's joined to a wall gives the same tiles as `X` in its place.
6. A floor a few dozen tiles along each side takes seconds at most. With `--keep`, so does a side
   of 48, and so does refusing one.
7. Marks that can be finished are never refused as "cannot be tiled".
8. No floor is given for a room other than the one that the plan's title names.
9. A refused run changes no file, and no run changes the file that `--keep` reads. So saving or
   printing into that file is refused, by any path, symbolic link or hard link. The rule has three
   limits, and doesn't cover:
   - `> room.txt`, where the shell empties the file before the tool starts.
   - `2>> room.txt`, where even a refusal's message lands in the file.
   - Marks that are kept in the hidden part of an interrupted save, which the next save removes.

## Other rules
- In a very large room, drawing a finished plan may be slow, though there's no tile to choose.
- `--out` replaces its file all at once, and only opens it when the floor is finished. So Ctrl-C
  during the sweeps leaves nothing behind, but a wrong path is reported late. Ctrl-C during the save
  keeps the old file, and leaves a hidden part beside it, which the next save of that file removes.
- The picture's longer side is 900 pixels, and it can be zoomed freely.
- In a plan that's read, tabs around a line count as spaces, a comment may be indented and hold any
  bytes, and a byte-order mark at the start is ignored. Letters have to be capitals.
- A title's words have to be spelled and spaced as the tool writes them, and its numbers are digits
  with no sign. Leading zeros don't matter, and a number that no side could be still makes a title.
- Of several faults of one kind, the first that's met in reading the plan is reported. Its line is
  always one where a letter was written, and never that of a tile's dotted half. If marks touch a
  drain that stands free, the line is theirs, and not the drain's.
- A kept tile on the drain is refused in the same words as one on any other fixture.
- The counts of triangles that point up and down are for the whole room. They aren't given if
  they're equal, even if a fixture cuts off a part where they differ.
- A refused run reports no new seed.
