// Picks a floor at random, by coupling from the past.
//
// Sweeps keep stacks in order, so any stack at all would stay between the empty one and the full
// one. If those two agree at time zero, so would a stack that had been shuffled forever, and that
// one is uniformly random. Stopping when they first meet, or tossing new coins for a new attempt,
// would favor some floors.
import ./bands { Plan }
import ./coins { Time }
import ./floor { Floor }
import ./hexagon { Hexagon }
import ./sweep { Sweeper }

pub fn random_floor(hexagon: Hexagon, seed: u64, threads: Int) -> Floor {
  require threads > 0

  sweeper = Sweeper.new(hexagon, seed)
  couple(sweeper, Plan.new(sweeper.layout, threads), likely_start(hexagon))
}

// In measurements, the chance that the stacks still differ fell by a factor of e in every
// 0.08 * length^2 sweeps, after a delay that grows with the logarithm of the box's cross-section.
// This is fitted to the start that wastes least on average. It's enough for about 19 seeds in 20.
fn likely_start(hexagon: Hexagon) -> Time {
  length = F64(hexagon.a + hexagon.b + hexagon.c)
  cross_section = F64(hexagon.a * hexagon.b * hexagon.c) / length
  sweeps = length * length * (0.3 + 0.06 * cross_section.ln())
  sweeps.ceil().to_int() else panic("the sides' limits keep the start in range")
}

// The floor doesn't depend on first_start, which only decides how much work is wasted.
fn couple(sweeper: Sweeper, plan: Plan, first_start: Time) -> Floor {
  require first_start > 0

  layout = sweeper.layout
  var start = first_start
  loop {
    pair = bands.run_from(sweeper, plan, start)
    if pair.lower == pair.upper {
      return Floor.of(layout.hexagon, site => pair.lower.has(layout.place(site)))
    }

    // Stacks that differ after a likely start nearly agree, so doubling it would be wasteful.
    start += start.ceil_div(3)
  }
}
