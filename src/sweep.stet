// Runs two stacks of cubes forward under the same coins.
import ./coins { Coins, Stream, Time }
import ./flip { Flanks, Steps, flip }
import ./hexagon { Hexagon }
import ./layout { Bits, Lanes, Layout, RowStep, Sublattice, lanes }

// Each stack says which of its steps along the i axis are grout.
pub data Pair { lower: Bits, upper: Bits }

// All that a sweep reads, apart from the stacks.
pub type Sweeper { pub readonly layout: Layout, coins: Coins }

pub fn Sweeper.new(hexagon: Hexagon, seed: u64) -> Sweeper {
  layout = Layout.new(hexagon)
  Sweeper { layout, coins: Coins.new(seed, layout) }
}

// Every row has `a` steps of grout. They come last in the empty stack, and first in the full one.
pub fn Pair.empty_and_full(layout: Layout) -> Pair {
  room = layout.hexagon
  Pair {
    lower: layout.pack(site => 0 < room.last_x(site.y) - site.x <= room.a),
    upper: layout.pack(site => site.x - room.first_x(site.y) < room.a),
  }
}

pub fn Pair.shift(edit self, words: Int, plane_size: Size) {
  @lower.shift(words, plane_size)
  @upper.shift(words, plane_size)
}

// Passes f the lower stack's planes and then the upper one's, from that word on.
pub inline fn Pair.edit_planes(
  edit self,
  start: Size,
  f: fn(edit [u64], edit [u64], edit [u64], edit [u64], edit [u64], edit [u64]),
) {
  @lower.edit_planes(start, (lower_0, lower_1, lower_2) => {
    @upper.edit_planes(start, (upper_0, upper_1, upper_2) => {
      f(edit lower_0, edit lower_1, edit lower_2, edit upper_0, edit upper_1, edit upper_2)
    })
  })
}

// A boundary between sites, just before those whose 3 * word + sublattice is its number. A turn is
// the flipping of one sublattice, and the boundary moves on by its speed after each.
pub data Edge { number: Int, speed: Int = 0 }

fn Edge.after(self, turns: Int) -> Edge { Edge { ..self, number: @number + turns * @speed } }

// The first of a sublattice's words that's beyond the edge.
inline fn Edge.word(self, sublattice: Sublattice) -> Size { Size(@number + 2 - sublattice) / 3 }

// Some sweeps, from `time` on, of the sites between two edges. Those stay `lanes` words apart or
// more.
pub data Stretch { time: Time, sweeps: Size, left: Edge, right: Edge }

// Leaves out any sweeps before the start.
pub fn Stretch.since(self, start: Time) -> Stretch {
  early = (@time - start).clamp(0, @sweeps)
  Stretch {
    time: @time - early,
    sweeps: @sweeps - early,
    left: @left.after(3 * early),
    right: @right.after(3 * early),
  }
}

// The work to do in a piece of the planes. Its edges count words from the piece's start.
pub data Window {
  first_word: Int,                          // the layout's number for the piece's first word
  misalignment: Int where 0 <= it < lanes,  // how far that word is into its cache line
  stretches: [Stretch; 2],
}

// Sweeps a piece of each stack's three planes. Doing both together computes each coin only once.
pub simd fn Sweeper.run(
  self,
  window: Window,
  edit lower_0: [u64],
  edit lower_1: [u64],
  edit lower_2: [u64],
  edit upper_0: [u64],
  edit upper_1: [u64],
  edit upper_2: [u64],
) {
  require lower_1.size == lower_0.size, lower_2.size == lower_0.size
  require upper_0.size == lower_0.size, upper_1.size == lower_0.size, upper_2.size == lower_0.size

  row = @layout.row_step
  @each_toss(window, row, lower_0.size, (sublattice, at, tosses) => {
    flip_planes(edit lower_0, edit lower_1, edit lower_2, sublattice, at, row, tosses)
    flip_planes(edit upper_0, edit upper_1, edit upper_2, sublattice, at, row, tosses)
  })
}

// Calls `visit` with each group of words to flip, and its coins. A sweep is the sublattices 0, 1
// and 2 in turn. They're written out so that each gets its own copy of the hot loop.
inline fn Sweeper.each_toss(
  self,
  window: Window,
  row: RowStep,
  size: Size,
  visit: fn(Sublattice, Size, Lanes),
) {
  for stretch in window.stretches {
    var rest = stretch
    while rest.sweeps > 0 {
      @turn(window, row, size, edit rest, 0, visit)
      @turn(window, row, size, edit rest, 1, visit)
      @turn(window, row, size, edit rest, 2, visit)
      rest.time -= 1
      rest.sweeps -= 1
    }
  }
}

// The groups in the middle are whole cache lines, and the two at the edges usually overlap those.
// That's harmless, since flipping a site again with the same coin changes nothing.
inline fn Sweeper.turn(
  self,
  window: Window,
  row: RowStep,
  size: Size,
  edit rest: Stretch,
  sublattice: Sublattice,
  visit: fn(Sublattice, Size, Lanes),
) {
  (first, last) = (rest.left.word(sublattice), rest.right.word(sublattice) - lanes)
  if not (row < first <= last < size - lanes - row) { panic("a stretch must stay in its window") }
  var at: Size = first + lanes - (first + window.misalignment) % lanes
  var coins = @coins.stream(rest.time, sublattice, window.first_word + at)
  while at < last {
    visit(sublattice, at, coins.next())
    at += lanes
  }

  coins = @coins.stream(rest.time, sublattice, window.first_word + first)
  visit(sublattice, first, coins.next())
  coins = @coins.stream(rest.time, sublattice, window.first_word + last)
  visit(sublattice, last, coins.next())
  (rest.left, rest.right) = (rest.left.after(1), rest.right.after(1))
}

// A site's leaving step is in its own plane, its arriving one in the plane before, and its flanks
// in the plane after. Going from plane 2 to plane 0 moves on by a word, and going back returns by
// one.
inline fn flip_planes(
  edit plane_0: [u64],
  edit plane_1: [u64],
  edit plane_2: [u64],
  sublattice: Sublattice,
  at: Size,
  row: RowStep,
  tosses: Lanes,
) {
  match sublattice {
    0 => flip_lanes(
      edit plane_2[at - 1..],
      edit plane_0[at..],
      plane_1[at - row - 1..],
      row,
      tosses,
    )
    1 => flip_lanes(edit plane_0[at..], edit plane_1[at..], plane_2[at - row - 1..], row, tosses)
    else => flip_lanes(edit plane_1[at..], edit plane_2[at..], plane_0[at - row..], row, tosses)
  }
}

// A step in the row after is one bit higher in its word, and one in the row before is lower.
inline fn flip_lanes(
  edit arriving: [u64],
  edit leaving: [u64],
  passing: [u64],
  row: RowStep,
  tosses: Lanes,
) {
  var new_arriving = [u64(0); lanes], new_leaving = [u64(0); lanes]
  for lane in 0..lanes {
    flanks = Flanks {
      before: passing[lane].rotate_left(1),
      after: passing[lane + 2 * row + 1].rotate_right(1),
    }

    steps = flip(Steps { arriving: arriving[lane], leaving: leaving[lane] }, flanks, tosses[lane])
    (new_arriving[lane], new_leaving[lane]) = (steps.arriving, steps.leaving)
  }

  for lane in 0..lanes { arriving[lane] = new_arriving[lane] }
  for lane in 0..lanes { leaving[lane] = new_leaving[lane] }
}
