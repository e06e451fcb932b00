# lozenge

Draws a uniformly random lozenge tiling of a hexagonal floor, as an SVG picture or as a plan to lay
from. The corners freeze into regular patterns around a disordered circle. It can also tile around
fixtures, a drain and tiles that are already down.

Build it with `stet build -o tmp/lozenge`, and then:

    tmp/lozenge 40 --seed 1 --out tmp/floor.svg       # 40 tiles along each wall
    tmp/lozenge 30 60 90 > tmp/uneven.svg             # three wall lengths, and a new seed
    tmp/lozenge 200 --seed 1 --threads 2 -o tmp/large.svg

A seed gives the same floor on any number of threads. Without `--seed`, it picks one and reports it
on standard error. The seed is also in the picture's title. It exits with 2 for a wrong command
line, and with 1 if a plan is refused or the output can't be written.

| Room | One thread | Four threads |
|-|-|-|
| 36 | 4 ms | not split |
| 60 | 9 ms | not split |
| 30 by 60 by 90 | 10 ms | not split |
| 10 by 10 by 500 | 0.13 s | 0.09 s |
| 100 by 200 by 300 | 0.49 s | 0.25 s |
| 200 | 0.78 s | 0.47 s |
| 300 | 3.3 s | 1.1 s |

Those are averages over seeds on a shared 2.1 GHz Xeon, with each picture saved to a file. They
take under 3 MB of memory. A side of 600 took 16 s and 3 MB on four threads, for a 70 MB picture.
On another day, the same code took two to three times as long. Without AVX-512, the sweeps take two
to three times as long too. About one seed in twenty has to start further back, and takes a little
over twice as long.

Very long, narrow rooms are slow. `5000 1 1` takes about 30 s, where a regular floor of as many
tiles takes 5 ms, and `65535 1 1` would take most of a day.

## A room with a bath

First print a plan of the room:

    tmp/lozenge 4 4 5 --seed 3 --plan --out tmp/room.txt

    # Lozenge floor 4 by 4 by 5, seed 3
    # Tiles: 16 light, 20 medium, 20 dark
       MMMMLDDDDDD
      MMMMLLLDDDDDD
     MMLDDLLLMMMMMML
    LDDLMMLLMMLDDDDLL
    LMMLDDLLDDLMMMMLL
     DDLMMLLMMLDDDDL
      DDDDLLDDLMMMM
       DDDDLMMMMMM

It's the picture turned a quarter turn clockwise, so the left wall is on top. Each line is a strip of
triangles, and each letter is the color of the tile on one of them. The first in the top line points
up, and they alternate from there. A light tile is two `L`s, one above the other. A medium or dark
one is two letters side by side.

Now edit the file. Put `X` where the bath stands, leave the letters of the tiles that are down, and
put a dot on everything else. One half of a tile is enough to keep it.

    # Lozenge floor 4 by 4 by 5, seed 3
    # A bath along the left wall, and two tiles down by the door
       XXXXXXXXX..
      .XXXXXXXXX...
     ...............
    .................
    .................
     ...............
      .............
       DDD........

Then have the rest drawn:

    tmp/lozenge 4 4 5 --seed 3 --keep tmp/room.txt --plan

    # Lozenge floor 4 by 4 by 5, seed 3
    # Tiles: 15 light, 16 medium, 16 dark
    # New: 15 light, 16 medium, 14 dark
       XXXXXXXXXDD
      LXXXXXXXXXMML
     LLMMMMMMLDDDDLL
    LLMMMMLDDLLDDDDLL
    LMMLDDLLDDLMMMMLL
     DDLMMLLMMLDDDDL
      DDDDLLDDLMMMM
       DDDDLMMMMMM

`# New:` counts the tiles that are still to lay. Without `--plan` it draws the same floor as a
picture, with the bath in grey. Try other seeds until you like one, as every floor that fits the
marks is equally likely.

**A seed gives the same floor again only with the same marks.** If you lay part of a floor, mark it
and run the same seed again, much of what's left to lay can change, under the same title. So once
you like a floor, save the finished plan to a file of its own, and lay from that:

    tmp/lozenge 4 4 5 --seed 3 --keep tmp/room.txt --plan --out tmp/finished.txt

`--out` can't name the file that `--keep` reads, by any path or link, since that would replace the
marks. It's refused as a wrong command line, before any fault in the marks, and so is printing into
that file with `>>`. `--out` replaces any other file, even a copy of the marks. Never send the output
to the marks with `>`: the shell empties the file before the tool starts.

Leave the plan's title in the file. That's any line that begins `# Lozenge floor A by B by C`, with
whole numbers for the sides, whatever follows them. Without a title, swapped sides can go unnoticed:
a plan of `4 3 3` has lines of the same lengths as `3 4 3`, so you could get a floor for the mirror
image of your room.

Other lines that begin with `#`, blank lines and spaces around a line are ignored. A fixture needn't
be whole lozenges, and may cut the room in two. These are refused, the earliest first, and nothing is
written:

1. A file that can't be read.
2. A title whose sides aren't the command line's, in that order. One side stands for three
   equal ones.
3. The wrong number of strips.
4. A line of the wrong length, or with another character.
5. Any `O`s that aren't just two that share a side. They mark the drain, as below.
6. A kept tile that crosses a wall, or overlaps another, a fixture or the drain.
7. A kept tile or a fixture that isn't joined to a wall, by itself or through others. Touching at a
   corner is enough.
8. Marks that leave no way to finish. Each tile covers one triangle that points up and one that
   points down, so if the counts that it gives differ, move the fixture's edge to even them.

With `--keep`, a side of 48 takes about 20 ms. Large floors take about a fifth longer than without
it, and more memory: 21 MB at a side of 300, and 77 MB at 600.

## A room with a drain

Mark the drain with two `O`s that share a side, lying any of the three ways that a tile can. It
needn't be joined to a wall, and a plan can have one.

    # Lozenge floor 4 by 4 by 5, seed 3
    # The same bath, and a drain out on the floor
       XXXXXXXXX..
      .XXXXXXXXX...
     ...............
    .................
    .......OO........
     ...............
      .............
       ...........

Save that as tmp/wet.txt, and then:

    tmp/lozenge 4 4 5 --seed 3 --keep tmp/wet.txt --plan

    # Lozenge floor 4 by 4 by 5, seed 3
    # Tiles: 15 light, 15 medium, 16 dark
    # New: 15 light, 15 medium, 16 dark
       XXXXXXXXXDD
      LXXXXXXXXXMML
     LLMMMMMMLDDDDLL
    LLMMMMLDDLLDDDDLL
    LMMLDDLOOLLMMMMLL
     DDLMMLDDLLDDDDL
      DDDDLLDDLMMMM
       DDDDLMMMMMM

In all else it's a fixture: it gets no tile, isn't counted, and is grey in the picture. Other marks
can be joined to a wall through it, but touching a drain that stands free isn't enough. Every floor
that fits is still equally likely.

With a drain that stands free, a side of 48 takes about 0.2 s, wherever the drain is. Large floors
are much slower than without one, since doubling the sides takes up to 32 times as long. On four
threads, a side of 100 took 1 s, 200 took 24 s, and 240 took 51 s and 26 MB. A side of 600 would
take over an hour.

## How it works

A tiling is a stack of cubes in a box. The tool runs the empty and the full stack under the same
coin tosses, from ever further in the past, until they agree at time zero. If they meet sooner,
it runs just one of them from there on.

With `--keep`, the two stacks start as the lowest and the highest floors that fit the marks, and
the corners of the marks are pinned. If every mark is joined to a wall, the bare floor has no
holes, so flips can reach all of its tilings.

A drain that stands free is a hole. It's a face of the stack that can be at several levels, and no
flip takes it from one to another. So the tool first counts the floors at each level, exactly, and
the seed picks a level in proportion. The stacks then start as that level's lowest and highest floors.

| File in src/ | What it has |
|-|-|
| sample.stet | Coupling from the past |
| bands.stet | Sharing each sweep among threads, which meet only every few sweeps |
| stretch.stet | Which sites a band flips next |
| sweep.stet, flip.stet | Flipping 512 sites of a sublattice at a time, and the move's proofs |
| coins.stet | The coin for a seed, a time and a site |
| layout.stet, pair.stet, workspace.stet | A stack as one bit for each site, and where both are kept in memory |
| hexagon.stet, floor.stet, picture.stet | The room, its tiles and the SVG |
| plan.stet, sheet.stet | Writing a plan, and reading one |
| tiling.stet | A finished floor, with or without marks |
| title.stet, lines.stet | Writing and checking the title, and the lines of a plan's file |
| chart.stet, triangle.stet | The mark on each triangle, and where those are |
| marks.stet, extremes.stet | Refusing marks that don't fit, and the lowest and highest floors that do |
| pins.stet, finish.stet | The sites that marks hold still, and the checked floor around them |
| drain.stet, paths.stet | Picking a free drain's level, and counting the floors at each |
| matrix.stet, modular.stet | Exact determinants for those counts |
| overwrite.stet | Recognizing output that would change the marks |
| proofs/ | Only proofs, which aren't compiled |

## What's proved

The proofs compare the program with a plain model, `Shuffle` in src/proofs/cubes.stet, which has no
threads. A *site* is a point where the corners of tiles meet. In each *sweep*, every site inside the
walls tosses a coin. It adds a cube on heads or removes one on tails, if the tiles would still fit.
The program shares a sweep among threads by dividing the floor into *bands*.

Without `--keep`, these hold for every room and seed:

| Rule | Claim |
|-|-|
| The tiles cover the room with no gap or overlap, and none crosses a wall | `random_floor` |
| The floor is what any stack at all becomes under the seed's coins, if it starts long enough ago | `random_floor` |
| A seed gives one floor on any number of threads | `threads_make_no_difference` |
| It gives that floor however the bands are divided, and however far back the first attempt starts | `divisions_and_starts_make_no_difference` |
| The program's two stacks end as the model's do, even if it runs just one after they meet | `run_from`, `History.is_the_shuffle` |
| The program makes the model's move at each site, with the right neighbors and coin | `Sweeper.run`, `Bands.takes_a_turn`, `flip_takes_a_turn` |
| In the model, the lower stack never rises above the upper one | `lower_stays_lower` |
| A wall never moves | `walls_never_move`, `bit_is_grout` |
| A site tosses one coin in each sweep. It depends only on the seed, the room, the time and the site, so starting further back reuses it | `coin_is_the_sites_own`, `bands_share_coins` |
| No two tosses use the same random bit, until the generator's cycle is used up | `no_coin_is_shared` |
| No two seeds start at the same place in that cycle | `seeds_have_their_own_coins` |
| The move is fair: of two stacks that differ by one cube, heads takes both to the higher and tails to the lower | `the_move_is_fair` |
| The innermost loop stays inside its band's memory, and never crashes | `Bands.keeps_margins`, `Sweeper.run` |

With `--keep`, one rule is proved of the finished floor, with or without a drain:

| Rule | Claim |
|-|-|
| The same room, marks and seed give one floor on any number of threads | `threads_make_no_difference_with_marks` |

The rest are each proved of one step on the way to it. That the steps are put together rightly is
only tested, so it isn't proved that the floor is the one that the seed's coins lead to.

| Rule | Claim |
|-|-|
| Unless a drain stands free, the seed has no say in where the stacks start | `first_pair` |
| The coins are those of the same room and seed with no marks | `Sweeper.around` |
| A site is free to move just when it has bare floor all around it | `Pins.around` |
| Dividing the floor into bands doesn't change how the stacks end, and starting further back reuses the same coins | `run_from` |
| The search stops at the first attempt in which the two stacks end the same | `couple_from` |
| The innermost loop never crashes | `Sweeper.run` |

And this is proved of the files, with `--keep`:

| Rule | Claim |
|-|-|
| No file is saved but the output. It's saved only after the check that it isn't the marks' file has passed, and the marks have been accepted | `run` in src/main.stet |
| Reading a plan succeeds only if every title that's found in it has the sides that were asked for | `parse`, `check_titles` |

Where the proofs stop:

- They don't say that every floor is equally likely, or that a free drain's level is picked fairly.
- Those about the floor start once the room and the marks have been accepted, and end at which tiles
  it has. The command line, reading the marks, and writing the picture or plan are only tested.
- They're about runs that finish, and don't say that a run will. That depends on the coins, and they
  only rule out a crash in the innermost loop.
- While threads are at work, some sites are further along than others. The lower stack is compared
  with the upper one at the same toss of each site.
- The generator's cycle has 2^64 numbers. Only the very largest rooms could use it up, after
  centuries.
- They take Stet's word that a parallel loop gives the same result as running its passes in order.

## What's also checked on every run

The finished tiles cover the floor with no gap or overlap, and none crosses a wall. Otherwise the
tool would stop without drawing anything. Without `--keep`, this is proved too, by a proof that
doesn't rely on the check.

With `--keep`, it also checks that every kept tile and the drain are in their places, and that no
tile is on a fixture or the drain. It's proved that no wrong floor gets past this check
(`completes`, `the_drain_is_left_clear`). That the tool always finds a floor that passes is only
tested.

## What's only tested

- That floors are uniform. The proofs give what coupling from the past needs, but say nothing about
  chances. Every tiling of three tiny rooms comes up about equally often, and in larger ones the
  number of cubes has the mean and variance that theory gives. A 64-bit seed can't reach every tiling
  of a large room.
- That the generator is SplitMix64. The proofs only say which of its outputs is used where. Two seeds
  read the same cycle from different places, and nothing proves that those are far apart.
- That the model means what it should. The program is compared with a second plain version, which
  has a height for each column of cubes (src/plain.tests).
- That real threads and vector instructions give the same floors, at real sizes.
- That a large floor is shared among the cores, and that `--threads` limits how many.
- That the check of the cover accepts just what a plain one does.
- That the SVG shows the floor's tiles, and that a side of 60 takes under five seconds.
- That a plan shows the same floor as the picture.

With `--keep`, these are only tested too:

- That the check knows the marks' file by any path, link or stream, and lets other files and pipes
  through (src/main.tests, test/marks.sh).
- That every title is found and its sides read rightly, and that they're compared with the command
  line's.
- That the marks are read as written, and refused for the right reason and line. The program is
  compared with a plain version that works on the text (src/tiler.tests).
- That marks are refused as "cannot be tiled" only if they can't be. Small rooms are compared with
  a search of every tiling, and rooms up to a side of 48 with a matching (test/keep.py).
- That the stacks start as the lowest and highest floors, that any other floor ends as they do, and
  that the first start makes no difference. That they stay in order is only proved without marks.
- That floors are uniform. Every floor comes up about equally often for three small sets of marks.
- That a file of only dots gives the same floor as no file.
- That a side of 48 takes under five seconds, refusals included, and that large floors use threads.

And with a drain:

- That one of the wrong shape is refused, and that one that's joined to a wall gives the same tiles
  as `X`.
- That the counts of floors are right. Small rooms are compared with a search of every tiling, and
  larger ones with MacMahon's formula.
- That floors are uniform. Every floor of three small rooms comes up about equally often, with the
  drain lying each way.
- That a side of 48 takes under five seconds, even where a tile would almost never lie as it does.
- That a plan without one gives the floors that it did before there were drains (test/run.sh).
