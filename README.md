# lozenge

This command designs a floor of lozenge tiles for a six-sided room. It picks the floor at random,
with every way to tile the room equally likely, so the corners freeze into regular patterns around a
disordered circle. It gives you an SVG picture to look at, or a plan to lay from. It can also tile
around fixtures, a drain and tiles that are already down.

## Drawing a floor

Build the tool, and draw a room with 40 tiles along each wall:

    stet build -o tmp/lozenge
    tmp/lozenge 40 --seed 1 --out tmp/floor.svg

Open tmp/floor.svg in a browser, and try other seeds until you like one.

For an uneven room, give three sides, as in `tmp/lozenge 30 60 90`. The first is the picture's upper
right wall, the second is its upper left wall, and the third is its upright walls. Opposite walls
have the same length, and a side can be from 1 to 65,535 tiles.

| Option | What it does |
|-|-|
| `--seed N` | Chooses the floor, by a number from 0 to 2^64 - 1. Without it, the tool picks a seed and reports it on standard error. The seed is also in the floor's title. |
| `--plan` | Writes a plan instead of the picture. |
| `--keep FILE` | Tiles around the marks in that plan. |
| `-o FILE`, `--out FILE` | Saves the picture or plan instead of printing it. This replaces any file of that name. |
| `--threads N` | Uses at most that many threads, which never changes the floor. The tool uses no more than there are cores, and fewer for a small floor. |
| `-h`, `--help` | Lists the options. |

The tool exits with 2 for a wrong command line, and with 1 if a plan is refused or the output can't
be written.

A side of 60 takes about 10 ms, and on four threads a side of 300 takes a second or so. Doubling the
sides takes about 16 times as long. Long, narrow rooms are slow, and `5000 1 1` takes about 30 s. A
drain that stands free is slow in a large room too: a side of 48 takes 0.2 s, but 200 takes 24 s.

## Tiling around a bath and a drain

First print a plan of the room:

    tmp/lozenge 4 4 5 --seed 3 --plan

    # Lozenge floor 4 by 4 by 5, seed 3
    # Tiles: 16 light, 20 medium, 20 dark
       MMMMLDDDDDD
      MMMMLLLDDDDDD
     MMLDDLLLMMMMMML
    LDDLMMLLMMLDDDDLL
    LMMLDDLLDDLMMMMLL
     DDLMMLLMMLDDDDL
      DDDDLLDDLMMMM
       DDDDLMMMMMM

A plan is the picture turned a quarter turn clockwise, so the left wall is on top. Each line is a
strip of triangles, and each letter is the color of the tile on one of them. The first triangle in
the top line points up, and they alternate from there. A light tile is two `L`s, one above the
other. A medium or dark one is two letters side by side.

Now mark a copy of the plan:

- Put `X` where a fixture stands. It needn't be whole lozenges, and may cut the room in two.
- Put `O` on two triangles that share a side, if there's a drain. A plan can have one drain.
- Leave the letters of the tiles that are down. One half of a tile is enough to keep it.
- Put a dot on everything else.

Blank lines, spaces around a line, and lines that begin with `#` are ignored, except for the title.
This saves a marked plan, and has the rest drawn:

```sh
cat > tmp/room.txt <<'END'
# Lozenge floor 4 by 4 by 5, seed 3
# A bath along the left wall, a drain, and two tiles down by the door
   XXXXXXXXX..
  .XXXXXXXXX...
 ...............
.................
.......OO........
 ...............
  .............
   DDD........
END
tmp/lozenge 4 4 5 --seed 3 --keep tmp/room.txt --plan
```

    # Lozenge floor 4 by 4 by 5, seed 3
    # Tiles: 15 light, 15 medium, 16 dark
    # New: 15 light, 15 medium, 14 dark
       XXXXXXXXXDD
      LXXXXXXXXXMML
     LLMMMMMMLDDDDLL
    LLMMMMLDDLLDDDDLL
    LMMLDDLOOLLMMMMLL
     DDLMMLDDLLDDDDL
      DDDDLLDDLMMMM
       DDDDLMMMMMM

`# New:` counts the tiles that are still to lay. The bath and the drain get no tile, and aren't
counted. Without `--plan`, you get the same floor as a picture, with those two in grey.

### Three warnings

**A seed gives the same floor again only with the same marks.** If you lay part of a floor, mark it
and run the same seed again, much of what's left to lay can change, under the same title. So once
you like a floor, save the finished plan to a file of its own, and lay from that:

    tmp/lozenge 4 4 5 --seed 3 --keep tmp/room.txt --plan --out tmp/finished.txt

**Leave the plan's title in the file.** That's any line that begins `# Lozenge floor A by B by C`,
with whole numbers for the sides, whatever follows them. Without a title, swapped sides can go
unnoticed: a plan of `4 3 3` has lines of the same lengths as `3 4 3`, so you could get a floor for
the mirror image of your room.

**Never send the output to the marks with `>`.** The shell empties the file before the tool starts.
If `--out` or `>>` names that file, the tool can see it in time, and refuses the command line before
it reads the marks.

### Why a plan is refused

The tool reports the first of these that applies, and writes nothing.

1. The file can't be read.
2. A title's sides aren't the command line's, in that order. One side stands for three equal ones.
3. The plan has the wrong number of strips.
4. A line has the wrong length, or a character that isn't a mark.
5. The `O`s aren't just two that share a side.
6. A kept tile crosses a wall, or overlaps another, a fixture or the drain.
7. A kept tile or a fixture isn't joined to a wall, by itself or through other marks. Touching at a
   corner is enough. Only the drain may stand free, and then nothing is joined through it.
8. The marks leave no way to finish. Each tile covers one triangle that points up and one that
   points down, so if the message gives counts that differ, move a fixture's edge to even them.

## How it works

A tiling is a stack of cubes in a box. A *site* is a point where the corners of tiles meet. In each
*sweep*, every site inside the walls tosses a coin, and adds a cube on heads or removes one on tails
if the tiles would still fit. The tool runs the lowest and the highest stack under the same coins,
from ever further in the past, until they agree at time zero. Threads share a sweep by dividing the
floor into *bands*.

Marks hold their corners still. A drain that stands free could be at several levels of the stack,
and no sweep moves it. So the tool first counts the floors at each level, and the seed picks a level
in proportion.

| File in src/ | What it has |
|-|-|
| main.stet, overwrite.stet | The command, and its check that the output won't change the marks |
| hexagon.stet, triangle.stet | The room, its sites and its triangles |
| tiling.stet, floor.stet, chart.stet | A finished floor, and its shapes without marks and with them |
| picture.stet, plan.stet, title.stet | Writing the SVG or the plan, and writing and checking its title |
| lines.stet, sheet.stet, marks.stet | Reading a plan, and refusing marks that don't fit |
| extremes.stet, pins.stet, finish.stet | The lowest and highest floors that fit the marks, the sites that they hold still, and the check of the result |
| drain.stet, paths.stet, matrix.stet, modular.stet | Picking a free drain's level, by exact counts |
| sample.stet, coins.stet | Coupling from the past, and the coin for a seed, a time and a site |
| bands.stet, stretch.stet | Sharing the sweeps among threads |
| sweep.stet, flip.stet | Making the move at 512 sites at a time |
| layout.stet, pair.stet, workspace.stet | The two stacks in memory, with one bit for each site |
| proofs/ | Only proofs, which aren't compiled |
| cases/ | Tests of the whole command, by subject |

## What's proved and what's only tested

`stet prove --thorough` checks the proofs, and `stet test --thorough --scripts` runs the tests. The
names in brackets say where the claims are. The *model* is `Shuffle` in src/proofs/cubes.stet, a
plain stack with no threads.

1. **The tiles cover the room with no gap or overlap, and none crosses a wall.** Without `--keep`,
   this is proved (`random_floor`). With it, this is checked on every run, and so is that the marks
   are in their places with no tile on a fixture or the drain. It's proved that no wrong floor gets
   past that check (`completes`, `the_drain_is_left_clear`). That the tool always finds a floor that
   passes is only tested.
2. **The same room, marks and seed give one floor.** It's proved that the number of threads makes no
   difference (`threads_make_no_difference`, `threads_make_no_difference_with_marks`). It's only
   tested that later versions give the same floors, that a plan of only dots gives the same floor as
   no plan, and that a drain that's joined to a wall gives the same tiles as `X`.
3. **Every floor that fits is equally likely.** This is only tested, and a 64-bit seed can't reach
   every floor of a large room. Without `--keep`, it's proved that the floor is what any stack at
   all becomes under the seed's coins, if it starts long enough ago (`random_floor`), that the move
   is fair (`the_move_is_fair`), and that no two tosses use the same random bit until the
   generator's cycle is used up (`no_coin_is_shared`). With `--keep`, only single steps are proved,
   such as which sites may move (`Pins.around`). That they're put together rightly, and that a free
   drain's level is picked fairly, is only tested.
4. **The lower stack never rises above the upper one.** Without `--keep`, this is proved of the
   model (`lower_stays_lower`), and so is that the program's stacks end as the model's do
   (`run_from`, `History.is_the_shuffle`). With `--keep`, it isn't proved.
5. **Starting further back reuses the same coins.** This is proved, with or without marks
   (`coin_is_the_sites_own`, `run_from`).
6. **No floor is given for a room other than the title's.** It's proved that a plan is accepted only
   if every title that's found in it names the room (`parse`, `check_titles`). That every title is
   found, read rightly and compared with the command line's sides is only tested.
7. **No run changes the marks.** It's proved that no file is saved but the output, and only after
   the check that it isn't the marks' file has passed and the marks have been accepted (`run` in
   src/main.stet). That the check knows the file by any path, link or stream is only tested.
   NOTES.md lists three ways to change the file that are outside this rule.
8. **Marks are refused only for the reasons above, and a side of 48 takes seconds at most.** Both
   are only tested.

The proofs about the floor start once the room and the marks have been accepted, and end at which
tiles it has. So the command line, reading the marks, and writing the picture or plan are only
tested. So are the random generator, and that the model means what it should. The proofs don't say
that a run will finish, and only rule out a crash in the innermost loop. They take Stet's word that
a parallel loop gives the same result as running its passes in order.
