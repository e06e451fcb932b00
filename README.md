# lozenge

Draws a uniformly random lozenge tiling of a hexagonal floor, as an SVG picture. The corners freeze
into regular patterns around a disordered circle.

Build it with `stet build -o tmp/lozenge`, and then:

    tmp/lozenge 40 --seed 1 --out tmp/floor.svg       # 40 tiles along each wall
    tmp/lozenge 30 60 90 > tmp/uneven.svg             # three wall lengths, and a new seed
    tmp/lozenge 200 --seed 1 --threads 2 -o tmp/large.svg

A seed gives the same floor on any number of threads. Without `--seed`, it picks one and reports it
on standard error. The seed is also in the picture's title. It exits with 2 for a wrong command
line, and with 1 if the picture can't be written.

| Side | One thread | Four threads |
|-|-|-|
| 48 | 0.03 s | not split |
| 200 | 2.2 s | 1.2 s |
| 400 | 33 s | 12 s |
| 600 | | 61 s, with 170 MB of memory and a 70 MB picture |

Those are from a 2.1 GHz Xeon. About one seed in ten has to start further back, and takes three
times as long.

## How it works

A tiling is a stack of cubes in a box. The tool runs the empty and the full stack under the same
coin tosses, from ever further in the past, until they agree at time zero.

| File in src/ | What it has |
|-|-|
| sample.stet | Coupling from the past |
| bands.stet | Sharing each sweep among threads, which meet only every few sweeps |
| sweep.stet, flip.stet | Flipping one sublattice, 512 sites at a time, and the move's proofs |
| coins.stet | The coin for a seed, a time and a site |
| layout.stet | A stack as one bit for each site |
| hexagon.stet, floor.stet, picture.stet | The room, its tiles and the SVG |

## What's proved

These are about the move at one site, given the right neighbors:

- The bit trick adds a cube on heads and removes one on tails, exactly when the tiles around the
  site would still fit without a gap or an overlap. It leaves a site that's marked as a wall alone.
- The same coin never lifts the lower stack above the upper one.
- The move is fair: of two stacks that differ only at the site, heads gives the higher and tails the
  lower, whichever it starts from.

And about the packing: no two sites share a bit, and neighbors are never in the same sublattice.

## What's checked on every run

The finished tiles cover the floor with no gap or overlap, and none crosses a wall. Otherwise the
tool would stop without drawing anything.

## What's only tested

- That whole sweeps give each site the right neighbors and coin, and so keep the lower stack lower.
  They're compared with a plain version that moves one cube at a time (src/plain.tests).
- That restarts reuse the same coins: the floor is the same however far back the first attempt
  starts, and the same as any stack becomes if it starts long enough ago.
- That the number of threads makes no difference, for many divisions of the work and on real threads.
- That floors are uniform. Every tiling of three tiny rooms comes up about equally often, and in
  larger ones the number of cubes has the mean and variance that theory gives. The coins are from
  SplitMix64, and a 64-bit seed can't reach every tiling of a large room.
- That the SVG shows those tiles, and that a side of 60 takes under five seconds.
