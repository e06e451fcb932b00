// Runs two stacks of cubes forward under the same coins.
import ./coins { Coins, Time }
import ./flip { Neighbors, flip }
import ./hexagon { Axis, Hexagon }
import ./layout { Bits, Layout, Span, Sublattice, lanes }

// Each stack says which of its levels are odd.
pub data Pair { lower: Bits, upper: Bits }

// All that a sweep reads, apart from the stacks. The sites on the walls aren't movable.
pub type Sweeper { pub readonly layout: Layout, coins: Coins, movable: Bits }

pub fn Sweeper.new(hexagon: Hexagon, seed: u64) -> Sweeper {
  layout = Layout.new(hexagon)
  movable = layout.pack(site => {
    Axis.all.all(axis => hexagon.has(site.ahead(axis)) and hexagon.has(site.behind(axis)))
  })

  Sweeper { layout, coins: Coins.new(seed, layout), movable }
}

pub fn Pair.empty_and_full(layout: Layout) -> Pair {
  Pair {
    lower: layout.pack(site => layout.hexagon.empty_level(site) % 2 == 1),
    upper: layout.pack(site => layout.hexagon.full_level(site) % 2 == 1),
  }
}

// Flips one sublattice's sites in both stacks, for the words of the span. To fill its lanes, it may
// go on for a few words more. A sweep is this for the sublattices 0, 1 and 2 in turn.
pub simd fn Sweeper.flip_span(
  self,
  edit pair: Pair,
  time: Time,
  sublattice: Sublattice,
  span: Span,
) {
  row = @layout.row_step
  size = span.size().round_up(lanes)
  movable = @movable.planes[sublattice][span.start..][..size]

  // Going from plane 2 to plane 0 also moves on by a word, and going back returns by one.
  (next, previous) = ((sublattice + 1) % 3, (sublattice + 2) % 3)
  ahead_start = span.start + Int(sublattice == 2) - (row + 1)
  behind_start = span.start - Int(sublattice == 0) - row
  window = size + 2 * row + 1

  var coins = @coins.stream(time, sublattice, span.start)
  pair.lower.planes.edit_three(sublattice, next, previous, (lower, lower_next, lower_previous) => {
    pair.upper.planes.edit_three(
      sublattice,
      next,
      previous,
      (upper, upper_next, upper_previous) => {
        edit low = lower[span.start..][..size]
        edit high = upper[span.start..][..size]
        low_ahead = lower_next[ahead_start..][..window]
        low_behind = lower_previous[behind_start..][..window]
        high_ahead = upper_next[ahead_start..][..window]
        high_behind = upper_previous[behind_start..][..window]
        var at: Size = 0
        while at + lanes <= size {
          tosses = coins.next()
          flip_lanes(edit low, low_ahead, low_behind, movable, tosses, at, row)
          flip_lanes(edit high, high_ahead, high_behind, movable, tosses, at, row)
          at += lanes
        }
      },
    )
  })
}

// Flips the words from `at`. The first word of `ahead` is own[0]'s neighbor along k, in the row
// before, and the first word of `behind` is its neighbor along j, in that row too.
inline fn flip_lanes(
  edit own: [u64],
  ahead: [u64],
  behind: [u64],
  movable: [u64],
  coins: [u64; lanes],
  at: Size,
  row: Size,
) {
  var flipped = [u64(0); lanes]
  for lane in 0..lanes {
    word = at + lane
    flipped[lane] = flip(
      own[word],
      Neighbors {
        i: ahead[word + row + 1],
        j: ahead[word + 2 * row + 1].rotate_right(1),
        k: ahead[word].rotate_left(1),
      },
      Neighbors {
        i: behind[word + row],
        j: behind[word].rotate_left(1),
        k: behind[word + 2 * row + 1].rotate_right(1),
      },
      movable[word],
      coins[lane],
    )
  }

  for lane in 0..lanes { own[at + lane] = flipped[lane] }
}

pub fn Pair.copy_span(edit self, from: Pair, span: Span) {
  @lower.copy_span(from.lower, span)
  @upper.copy_span(from.upper, span)
}
