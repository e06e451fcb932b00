// Picks a floor at random, by coupling from the past.
//
// Sweeps keep stacks in order, so any stack at all would stay between the empty one and the full
// one. If those two agree at time zero, so would a stack that had been shuffled forever, and that
// one is uniformly random. Stopping when they first meet, or tossing new coins for a new attempt,
// would favor some floors.
import ./coins { Time }
import ./floor { Floor }
import ./hexagon { Hexagon }
import ./sweep { Pair, Sweeper }

pub fn random_floor(hexagon: Hexagon, seed: u64) -> Floor { couple(Sweeper.new(hexagon, seed), 1) }

// The floor doesn't depend on first_start, which only decides how much work is wasted.
fn couple(sweeper: Sweeper, first_start: Time) -> Floor {
  require first_start > 0

  layout = sweeper.layout
  var start = first_start
  loop {
    var pair = Pair.empty_and_full(layout)
    for time in reverse 1..start + 1 {
      for sublattice in 0..3 {
        sweeper.flip_span(edit pair, time, sublattice, layout.span())
      }
    }

    if pair.lower == pair.upper {
      return Floor.of(layout.hexagon, site => pair.lower.has(layout.place(site)))
    }

    start *= 2
  }
}
