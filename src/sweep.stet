// Runs two stacks of cubes forward under the same coins.
import ./coins { Coins, Stream, Time }
import ./flip { Flanks, Steps, flip }
import ./hexagon { Hexagon }
import ./layout { Bits, Layout, Span, Sublattice, lanes }

// Each stack says which of its steps along the i axis are grout.
pub data Pair { lower: Bits, upper: Bits }

// All that a sweep reads, apart from the stacks.
pub type Sweeper { pub readonly layout: Layout, coins: Coins }

pub fn Sweeper.new(hexagon: Hexagon, seed: u64) -> Sweeper {
  layout = Layout.new(hexagon)
  Sweeper { layout, coins: Coins.new(seed, layout) }
}

// Every row has `a` steps of grout. They come last in the empty stack, and first in the full one.
pub fn Pair.empty_and_full(layout: Layout) -> Pair {
  room = layout.hexagon
  Pair {
    lower: layout.pack(site => 0 < room.last_x(site.y) - site.x <= room.a),
    upper: layout.pack(site => site.x - room.first_x(site.y) < room.a),
  }
}

pub fn Pair.copy_span(edit self, from: Pair, span: Span) {
  @lower.copy_span(from.lower, span)
  @upper.copy_span(from.upper, span)
}

// Flips one sublattice's sites in both stacks, for the words of the span. To fill its lanes, it may
// go on for a few words more. A sweep is this for the sublattices 0, 1 and 2 in turn.
pub fn Sweeper.flip_span(self, edit pair: Pair, time: Time, sublattice: Sublattice, span: Span) {
  row = @layout.row_step
  words = Span { start: span.start, end: span.start + span.size().round_up(lanes) }
  coins = @coins.stream(time, sublattice, words.start)
  edit_words(edit pair.lower, sublattice, words, row, (low_in, low_out, low_flanks) => {
    edit_words(edit pair.upper, sublattice, words, row, (high_in, high_out, high_flanks) => {
      flip_words(
        edit low_in,
        edit low_out,
        low_flanks,
        edit high_in,
        edit high_out,
        high_flanks,
        coins,
      )
    })
  })
}

// Passes f the steps that arrive at some words' sites, those that leave them, and their flanks.
inline fn edit_words(
  edit bits: Bits,
  sublattice: Sublattice,
  words: Span,
  row: Size,
  f: fn(edit [u64], edit [u64], [u64]),
) {
  // Going from plane 2 to plane 0 also moves on by a word, and going back returns by one.
  flanks_start = words.start + Int(sublattice == 2) - (row + 1)
  arriving_start = words.start - Int(sublattice == 0)
  size = words.size()
  (next, previous) = ((sublattice + 1) % 3, (sublattice + 2) % 3)
  bits.planes.edit_three(previous, sublattice, next, (arriving, leaving, flanks) => {
    f(
      edit arriving[arriving_start..][..size],
      edit leaving[words.start..words.end],
      flanks[flanks_start..][..size + 2 * row + 1],
    )
  })
}

// The hot loop. Doing both stacks in it means that each coin is only computed once.
simd fn flip_words(
  edit low_in: [u64],
  edit low_out: [u64],
  low_flanks: [u64],
  edit high_in: [u64],
  edit high_out: [u64],
  high_flanks: [u64],
  first_coins: Stream,
) {
  require low_out.size == low_in.size, high_in.size == low_in.size, high_out.size == low_in.size
  require low_flanks.size >= low_in.size, high_flanks.size == low_flanks.size

  var coins = first_coins, at: Size = 0
  while at + lanes <= low_in.size {
    tosses = coins.next()
    flip_lanes(edit low_in, edit low_out, low_flanks, at, tosses)
    flip_lanes(edit high_in, edit high_out, high_flanks, at, tosses)
    at += lanes
  }
}

// A step in the row after is one bit higher in its word, and one in the row before is lower.
inline fn flip_lanes(
  edit arriving: [u64],
  edit leaving: [u64],
  passing: [u64],
  at: Size,
  tosses: [u64; lanes],
) {
  var arrived = [u64(0); lanes], left = [u64(0); lanes]
  for lane in 0..lanes {
    word = at + lane
    flanks = Flanks {
      before: passing[word].rotate_left(1),
      after: passing[word + passing.size - leaving.size].rotate_right(1),
    }

    steps = flip(Steps { arriving: arriving[word], leaving: leaving[word] }, flanks, tosses[lane])
    (arrived[lane], left[lane]) = (steps.arriving, steps.leaving)
  }

  for lane in 0..lanes { arriving[at + lane] = arrived[lane] }
  for lane in 0..lanes { leaving[at + lane] = left[lane] }
}
