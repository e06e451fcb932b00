# lozenge

Draws a uniformly random lozenge tiling of a hexagonal floor, as an SVG picture. The corners freeze
into regular patterns around a disordered circle.

Build it with `stet build -o tmp/lozenge`, and then:

    tmp/lozenge 40 --seed 1 --out tmp/floor.svg       # 40 tiles along each wall
    tmp/lozenge 30 60 90 > tmp/uneven.svg             # three wall lengths, and a new seed
    tmp/lozenge 200 --seed 1 --threads 2 -o tmp/large.svg

A seed gives the same floor on any number of threads. Without `--seed`, it picks one and reports it
on standard error. The seed is also in the picture's title. It exits with 2 for a wrong command
line, and with 1 if the picture can't be written.

| Room | One thread | Four threads |
|-|-|-|
| 36 | 4 ms | not split |
| 60 | 9 ms | not split |
| 30 by 60 by 90 | 10 ms | not split |
| 10 by 10 by 500 | 0.13 s | 0.09 s |
| 100 by 200 by 300 | 0.49 s | 0.25 s |
| 200 | 0.78 s | 0.47 s |
| 300 | 3.3 s | 1.1 s |

Those are averages over seeds on a shared 2.1 GHz Xeon, with each picture saved to a file. They
take under 3 MB of memory. A side of 600 took 16 s and 3 MB on four threads, for a 70 MB picture.
Without AVX-512, the sweeps take about twice as long. About one seed in twenty has to start further
back, and takes a little over twice as long.

## How it works

A tiling is a stack of cubes in a box. The tool runs the empty and the full stack under the same
coin tosses, from ever further in the past, until they agree at time zero. If they meet sooner,
it runs just one of them from there on.

| File in src/ | What it has |
|-|-|
| sample.stet | Coupling from the past |
| bands.stet | Sharing each sweep among threads, which meet only every few sweeps |
| stretch.stet | Which sites a band flips next, and with which coins |
| sweep.stet, flip.stet | Flipping 512 sites of a sublattice at a time, and the move's proofs |
| coins.stet | The coin for a seed, a time and a site |
| layout.stet, workspace.stet | A stack as one bit for each site, and where both are kept in memory |
| hexagon.stet, floor.stet, picture.stet | The room, its tiles and the SVG |

## What's proved

These are about the move at one site, given the right neighbors:

- The bit trick adds a cube on heads and removes one on tails, exactly when the tiles around the
  site would still fit without a gap or an overlap.
- It leaves a site alone if its bits look like a wall's: grout runs straight through it along its
  row, or is missing beside it in the row before or after.
- The same coin never lifts the lower stack above the upper one.
- The move is fair: of two stacks that differ only at the site, heads gives the higher and tails the
  lower, whichever it starts from.

And about the packing: no two sites share a bit, and neighbors are never in the same sublattice.

## What's checked on every run

The finished tiles cover the floor with no gap or overlap, and none crosses a wall. Otherwise the
tool would stop without drawing anything.

## What's only tested

- That whole sweeps give each site the right neighbors and coin, and so keep the lower stack lower.
  They're compared with a plain version that moves one cube at a time (src/plain.tests).
- That the bits of every site on a wall do look like a wall's.
- That running one stack after the two have met gives the same floor.
- That the check of the cover accepts just what a plain one does.
- That restarts reuse the same coins: the floor is the same however far back the first attempt
  starts, and the same as any stack becomes if it starts long enough ago.
- That the number of threads makes no difference, for many divisions of the work and on real threads.
- That floors are uniform. Every tiling of three tiny rooms comes up about equally often, and in
  larger ones the number of cubes has the mean and variance that theory gives. The coins are from
  SplitMix64, and a 64-bit seed can't reach every tiling of a large room.
- That the SVG shows those tiles, and that a side of 60 takes under five seconds.
