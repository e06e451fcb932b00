// Picks a floor at random, by coupling from the past.
//
// Sweeps keep stacks in order, so any stack at all would stay between the empty one and the full
// one. If those two agree at time zero, so would a stack that had been shuffled forever, and that
// one is uniformly random. Stopping when they first meet, or tossing new coins for a new attempt,
// would favor some floors.
import ./bands { Plan }
import ./coins { Time }
import ./floor { Floor }
import ./hexagon { Hexagon }
import ./sweep { Sweeper }

pub fn random_floor(hexagon: Hexagon, seed: u64, threads: Int) -> Floor {
  require threads > 0

  sweeper = Sweeper.new(hexagon, seed)
  couple(sweeper, Plan.new(sweeper.layout, threads), likely_start(hexagon))
}

// In measurements, the stacks agreed within this many sweeps for about nine seeds in ten. Starting
// there takes about half the time that doubling from 1 does.
fn likely_start(hexagon: Hexagon) -> Time {
  length = hexagon.a + hexagon.b + hexagon.c
  length * length * u64(length).bit_width() / 10
}

// The floor doesn't depend on first_start, which only decides how much work is wasted.
fn couple(sweeper: Sweeper, plan: Plan, first_start: Time) -> Floor {
  require first_start > 0

  layout = sweeper.layout
  var start = first_start
  loop {
    pair = bands.run_from(sweeper, plan, start)
    if pair.lower == pair.upper {
      return Floor.of(layout.hexagon, site => pair.lower.has(layout.place(site)))
    }

    start *= 2
  }
}
