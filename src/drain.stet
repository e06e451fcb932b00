// Picks the level of a drain that stands free.
//
// The walls don't fix that level, and no flip can change it. So it's picked first, in proportion to
// the number of floors that have it. The sweeps then pick among those floors.
//
// Two simpler ways can take forever. One is to draw floors until a tile falls in the drain's place,
// which in a frozen corner it may never do. The other is a move that turns the ring of tiles around
// the drain, and fixtures can make that ring just as rare.
import big { Nat }
import ./coins { Coins }
import ./extremes { Extremes }
import ./layout { Layout }
import ./pair { Pair }
import ./paths { floors_by_level }

// The two stacks that the sweeps start from, which have the drain at the same level.
pub fn first_pair(extremes: Extremes, coins: Coins) -> Pair {
  spec layout = Layout.new(extremes.kept.room)
  claim layout.fits(result.lower), layout.fits(result.upper)
  claim if extremes.free_drain is none { result == extremes.pair }

  drain = extremes.free_drain else return extremes.pair

  // No sweep is at time zero, so these coins are used for nothing else.
  extremes.with_drain_raised(pick(floors_by_level(extremes.kept, drain), coins.of_word(0, 0, 0)))
}

// Each count is picked by its share of the 2^64 words, to within one word.
fn pick(counts: [Nat], word: u64) -> Size {
  var total = Nat.zero()
  for count in counts { total = total.add(count) }

  var rest = total.mul(Nat.from_u64(word)).shr(64)
  for at, count in counts { rest = rest.checked_sub(count) else return at }

  panic("there are no floors to pick from")
}
