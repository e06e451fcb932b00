// Runs two stacks of cubes forward under the same coins.
import ./coins { Coins, Stream, Time }
import ./flip { Neighbors, flip }
import ./hexagon { Axis, Hexagon }
import ./layout { Bits, Layout, Span, Sublattice, lanes }

// Each stack says which of its levels are odd.
pub data Pair { lower: Bits, upper: Bits }

// All that a sweep reads, apart from the stacks. The sites on the walls aren't movable.
pub type Sweeper { pub readonly layout: Layout, coins: Coins, movable: Bits }

pub fn Sweeper.new(hexagon: Hexagon, seed: u64) -> Sweeper {
  layout = Layout.new(hexagon)
  movable = layout.pack(site => {
    Axis.all.all(axis => hexagon.has(site.ahead(axis)) and hexagon.has(site.behind(axis)))
  })

  Sweeper { layout, coins: Coins.new(seed, layout), movable }
}

pub fn Pair.empty_and_full(layout: Layout) -> Pair {
  Pair {
    lower: layout.pack(site => layout.hexagon.empty_level(site) % 2 == 1),
    upper: layout.pack(site => layout.hexagon.full_level(site) % 2 == 1),
  }
}

pub fn Pair.copy_span(edit self, from: Pair, span: Span) {
  @lower.copy_span(from.lower, span)
  @upper.copy_span(from.upper, span)
}

// Flips one sublattice's sites in both stacks, for the words of the span. To fill its lanes, it may
// go on for a few words more. A sweep is this for the sublattices 0, 1 and 2 in turn.
pub fn Sweeper.flip_span(self, edit pair: Pair, time: Time, sublattice: Sublattice, span: Span) {
  row = @layout.row_step
  words = Span { start: span.start, end: span.start + span.size().round_up(lanes) }
  movable = @movable.planes[sublattice][words.start..words.end]
  coins = @coins.stream(time, sublattice, words.start)
  edit_words(edit pair.lower, sublattice, words, row, (lower, around_lower) => {
    edit_words(edit pair.upper, sublattice, words, row, (upper, around_upper) => {
      flip_words(edit lower, around_lower, edit upper, around_upper, movable, coins, row)
    })
  })
}

// The neighbors of a run of words, from the row before its first word to the row after its last.
type Around { ahead: [u64], behind: [u64] }

// Passes some words of one plane to f, with their neighbors in the other two.
inline fn edit_words(
  edit bits: Bits,
  sublattice: Sublattice,
  words: Span,
  row: Size,
  f: fn(edit [u64], Around),
) {
  // Going from plane 2 to plane 0 also moves on by a word, and going back returns by one.
  ahead_start = words.start + Int(sublattice == 2) - (row + 1)
  behind_start = words.start - Int(sublattice == 0) - row
  size = words.size() + 2 * row + 1
  (next, previous) = ((sublattice + 1) % 3, (sublattice + 2) % 3)
  bits.planes.edit_three(sublattice, next, previous, (own, ahead, behind) => {
    around = Around { ahead: ahead[ahead_start..][..size], behind: behind[behind_start..][..size] }
    f(edit own[words.start..words.end], around)
  })
}

// The hot loop. Doing both stacks in it means that each coin is only computed once.
simd fn flip_words(
  edit lower: [u64],
  around_lower: Around,
  edit upper: [u64],
  around_upper: Around,
  movable: [u64],
  first_coins: Stream,
  row: Size,
) {
  require lower.size == movable.size, upper.size == movable.size
  require around_lower.fits(movable.size, row), around_upper.fits(movable.size, row)

  var coins = first_coins, at: Size = 0
  while at + lanes <= movable.size {
    tosses = coins.next()
    var low = [u64(0); lanes], high = [u64(0); lanes]
    for lane in 0..lanes {
      word = at + lane
      low[lane] = around_lower.flip(lower[word], word, row, movable[word], tosses[lane])
      high[lane] = around_upper.flip(upper[word], word, row, movable[word], tosses[lane])
    }

    for lane in 0..lanes { lower[at + lane] = low[lane] }
    for lane in 0..lanes { upper[at + lane] = high[lane] }
    at += lanes
  }
}

inline fn Around.fits(self, words: Size, row: Size) -> Bool {
  @ahead.size == words + 2 * row + 1 and @behind.size == @ahead.size
}

// A neighbor in the row after is one bit higher in its word, and one in the row before is lower.
inline fn Around.flip(self, own: u64, word: Size, row: Size, movable: u64, coins: u64) -> u64 {
  ahead = Neighbors {
    i: @ahead[word + row + 1],
    j: @ahead[word + 2 * row + 1].rotate_right(1),
    k: @ahead[word].rotate_left(1),
  }

  behind = Neighbors {
    i: @behind[word + row],
    j: @behind[word].rotate_left(1),
    k: @behind[word + 2 * row + 1].rotate_right(1),
  }

  flip(own, ahead, behind, movable, coins)
}
