// Runs two stacks of cubes forward under the same coins.
import ./coins { Coins }
import ./flip { Flanks, Steps, flip }
import ./hexagon { Hexagon }
import ./layout { Bits, Layout, RowStep, lanes }
import ./stretch { Group, Stretch, Window }

// Each stack says which of its steps along the i axis are grout.
pub data Pair { lower: Bits, upper: Bits }

// All that a sweep reads, apart from the stacks.
pub type Sweeper { pub readonly layout: Layout, coins: Coins }

pub fn Sweeper.new(hexagon: Hexagon, seed: u64) -> Sweeper {
  layout = Layout.new(hexagon)
  Sweeper { layout, coins: Coins.new(seed, layout) }
}

// Every row has `a` steps of grout. They come last in the empty stack, and first in the full one.
pub fn Pair.empty_and_full(layout: Layout) -> Pair {
  room = layout.hexagon
  Pair {
    lower: layout.pack(site => 0 < room.last_x(site.y) - site.x <= room.a),
    upper: layout.pack(site => site.x - room.first_x(site.y) < room.a),
  }
}

// Sweeps a window of each stack's three planes, which starts at the layout's `first_word`. Doing
// both stacks together means that each coin is only computed once. If they have met, the upper one
// would just repeat what the lower one does, so it's left alone.
pub simd fn Sweeper.run(
  self,
  stretch: Stretch,
  first_word: Int,
  have_met: Bool,
  edit lower_0: [u64],
  edit lower_1: [u64],
  edit lower_2: [u64],
  edit upper_0: [u64],
  edit upper_1: [u64],
  edit upper_2: [u64],
) {
  require lower_1.size == lower_0.size, lower_2.size == lower_0.size
  require upper_0.size == lower_0.size, upper_1.size == lower_0.size, upper_2.size == lower_0.size

  row = @layout.row_step
  window = Window {
    coins: @coins.from(first_word),
    size: lower_0.size,
    margin: @layout.margin(),
    row_step: row,
  }

  if have_met {
    return window.each_group(stretch, group => {
      flip_group(edit lower_0, edit lower_1, edit lower_2, group, row)
    })
  }

  window.each_group(stretch, group => {
    flip_group(edit lower_0, edit lower_1, edit lower_2, group, row)
    flip_group(edit upper_0, edit upper_1, edit upper_2, group, row)
  })
}

// A site's leaving step is in its own plane, its arriving one in the plane before, and its flanks
// in the plane after. Going from plane 2 to plane 0 moves on by a word, and going back returns by
// one.
inline fn flip_group(
  edit plane_0: [u64],
  edit plane_1: [u64],
  edit plane_2: [u64],
  group: Group,
  row: RowStep,
) {
  if group.upcoming is some(word) {
    plane_0.prefetch(word)
    plane_1.prefetch(word)
    plane_2.prefetch(word)
  }

  at = group.at
  match group.sublattice {
    0 => flip_lanes(edit plane_2[at - 1..], edit plane_0[at..], plane_1[at - row - 1..], group, row)
    1 => flip_lanes(edit plane_0[at..], edit plane_1[at..], plane_2[at - row - 1..], group, row)
    else => flip_lanes(edit plane_1[at..], edit plane_2[at..], plane_0[at - row..], group, row)
  }
}

// A step in the row after is one bit higher in its word, and one in the row before is lower. A site
// that isn't wanted is held still in the same way as a wall, by a flank of 0.
inline fn flip_lanes(
  edit arriving: [u64],
  edit leaving: [u64],
  passing: [u64],
  group: Group,
  row: RowStep,
) {
  var new_arriving = [u64(0); lanes], new_leaving = [u64(0); lanes]
  for lane in 0..lanes {
    flanks = Flanks {
      before: passing[lane].rotate_left(1) & group.wanted[lane],
      after: passing[lane + 2 * row + 1].rotate_right(1),
    }

    own = Steps { arriving: arriving[lane], leaving: leaving[lane] }
    steps = flip(own, flanks, group.tosses[lane])
    (new_arriving[lane], new_leaving[lane]) = (steps.arriving, steps.leaving)
  }

  for lane in 0..lanes { arriving[lane] = new_arriving[lane] }
  for lane in 0..lanes { leaving[lane] = new_leaving[lane] }
}
