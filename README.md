# lozenge

Draws a uniformly random lozenge tiling of a hexagonal floor, as an SVG picture. The corners freeze
into regular patterns around a disordered circle.

Build it with `stet build -o tmp/lozenge`, and then:

    tmp/lozenge 40 --seed 1 --out tmp/floor.svg       # 40 tiles along each wall
    tmp/lozenge 30 60 90 > tmp/uneven.svg             # three wall lengths, and a new seed
    tmp/lozenge 200 --seed 1 --threads 2 -o tmp/large.svg

A seed gives the same floor on any number of threads. Without `--seed`, it picks one and reports it
on standard error. The seed is also in the picture's title. It exits with 2 for a wrong command
line, and with 1 if the picture can't be written.

| Room | One thread | Four threads |
|-|-|-|
| 36 | 4 ms | not split |
| 60 | 9 ms | not split |
| 30 by 60 by 90 | 10 ms | not split |
| 10 by 10 by 500 | 0.13 s | 0.09 s |
| 100 by 200 by 300 | 0.49 s | 0.25 s |
| 200 | 0.78 s | 0.47 s |
| 300 | 3.3 s | 1.1 s |

Those are averages over seeds on a shared 2.1 GHz Xeon, with each picture saved to a file. They
take under 3 MB of memory. A side of 600 took 16 s and 3 MB on four threads, for a 70 MB picture.
On another day, the same code took two to three times as long. Without AVX-512, the sweeps take two
to three times as long too. About one seed in twenty has to start further back, and takes a little
over twice as long.

## How it works

A tiling is a stack of cubes in a box. The tool runs the empty and the full stack under the same
coin tosses, from ever further in the past, until they agree at time zero. If they meet sooner,
it runs just one of them from there on.

| File in src/ | What it has |
|-|-|
| sample.stet | Coupling from the past |
| bands.stet | Sharing each sweep among threads, which meet only every few sweeps |
| stretch.stet | Which sites a band flips next |
| sweep.stet, flip.stet | Flipping 512 sites of a sublattice at a time, and the move's proofs |
| coins.stet | The coin for a seed, a time and a site |
| layout.stet, pair.stet, workspace.stet | A stack as one bit for each site, and where both are kept in memory |
| hexagon.stet, floor.stet, picture.stet | The room, its tiles and the SVG |
| proofs/ | Only proofs, which aren't compiled |

## What's proved

The proofs tie the program to a plain model, `Shuffle` in src/proofs/cubes.stet. That has a level at
each site, and no bits, bands or threads. In each turn, every site of one sublattice that's inside
the walls adds a cube on heads or removes one on tails, if the tiles would still fit.

These hold for every room and seed, in any run that finishes:

| Rule | Claim |
|-|-|
| The tiles cover the room with no gap or overlap, and none crosses a wall | `random_floor` |
| The floor is what any stack at all becomes under the seed's coins, if it starts long enough ago | `random_floor` |
| A seed gives one floor on any number of threads | `threads_make_no_difference` |
| So it does for any division into bands, and however far back the first attempt starts | `plans_and_starts_make_no_difference` |
| Both stacks end as the model's do, however they're divided into bands, and even if the upper one is dropped when they meet | `run_from` |
| Each word that's flipped gets the right neighbors and coins, and comes out as the model's next turn | `Sweeper.run`, `Bands.takes_a_turn`, `flip_takes_a_turn` |
| In the model, the lower stack is never above the upper one, at any site or turn | `lower_stays_lower` |
| A wall never moves. The steps just outside the room, which it reads, are always 0 | `walls_never_move`, `bit_is_grout` |
| A site has one turn in each sweep. Its coin there depends only on the seed, the room, the time and the site, and not on the start or the band | `coin_is_the_sites_own`, `bands_share_coins` |
| No two sites or times take the same bit of the generator's output, until its cycle is used up | `no_coin_is_shared` |
| No two seeds start at the same place in that cycle | `seeds_have_their_own_coins` |
| The move is fair: of two stacks that differ at one site, heads gives the higher and tails the lower, whichever it starts from | `the_move_is_fair` |
| Every band keeps its margins, and the vector loop never panics | `Bands.keeps_margins`, `Sweeper.run` |

Where the proofs stop:

- They start at `random_floor`'s arguments, and end at which tiles its floor has. The command line,
  going through those tiles and drawing them are only tested.
- They don't say that a run finishes, which depends on the coins. Outside the vector loop, they don't
  rule out a panic from an index or an overflow.
- While bands are at work, sites are at different turns. The order of the stacks is about each site
  at the same turn in both.
- The generator's cycle has 2^64 words, and each sweep uses about as many as a stack has. Only the
  very largest rooms could use it up, after centuries.
- They take Stet's word that a parallel loop gives the same result as its passes in order.

## What's also checked on every run

The finished tiles cover the floor with no gap or overlap, and none crosses a wall. Otherwise the
tool would stop without drawing anything. The proof of the cover doesn't rely on this check.

## What's only tested

- That floors are uniform. The proofs give what coupling from the past needs, but say nothing about
  chances. Every tiling of three tiny rooms comes up about equally often, and in larger ones the
  number of cubes has the mean and variance that theory gives. A 64-bit seed can't reach every tiling
  of a large room.
- That the generator is SplitMix64. The proofs only say which of its outputs is used where. Two seeds
  read the same cycle from different places, and nothing proves that those are far apart.
- That the model means what it should. The program is compared with a second plain version, which
  has a height for each column of cubes (src/plain.tests).
- That real threads and vector instructions give the same floors, at real sizes.
- That a large floor is shared among the cores, and that `--threads` limits how many.
- That the check of the cover accepts just what a plain one does.
- That the SVG shows the floor's tiles, and that a side of 60 takes under five seconds.
