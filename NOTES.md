# Notes

## Open questions
- The spec doesn't say whether the hexagon is regular. The tool takes one side, or three.
- Should a small floor use several threads even though that's slower? The spec asks for threads that
  spend little time waiting, so a regular floor is only split from a side of about 100. At a
  side of 60, giving each stack its own thread saved only 2 to 4%.
- Should a wrong `--out` path be refused before the sweeps? It's reported after them, so at a side of
  600 a typo wastes 15 to 45 s, and at 1,000 minutes. The seed is known, so the floor isn't lost.
  Opening the file first would report it at once, but Ctrl-C would then leave a hidden file behind.
- Do long, narrow rooms matter? `5000 1 1` has as many tiles as a regular floor of side 58, but takes
  about 30 s and not 5 ms, and `65535 1 1` would take most of a day. The tool accepts any room up to
  the limit, and shows no progress. It could print an estimate, or refuse a room that would take days.

## Rules that must always hold
1. Every floor is covered exactly: no gap, no overlap, and no tile outside the walls.
2. Every tiling is as likely as any other, as far as the random numbers allow.
3. The lower stack never rises above the upper one.
4. Starting further back reuses exactly the same choices for the times already visited.
5. One seed gives one floor, whatever the number of threads.
6. A floor a few dozen tiles along each side takes seconds at most.

## Other rules
- A side is from 1 to 65,535, which keeps the arithmetic in range. Time runs out long before that,
  since doubling the sides takes about 16 times as long.
- Three sides are the lengths of the upper right, upper left and upright walls, in that order.
- A seed is from 0 to 2^64 - 1.
- `--threads` is an upper limit. The tool uses no more threads than there are cores, and fewer if the
  floor is too small to keep them busy.
- `--out` replaces its file all at once, and only opens it when the floor is finished. So Ctrl-C
  during the sweeps leaves nothing behind, but a wrong path is reported late. Ctrl-C during the save
  keeps the old file, and leaves a hidden part beside it, which the next save of that file removes.
- The picture's longer side is 900 pixels, and it can be zoomed freely.
