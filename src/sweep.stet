// Runs two stacks of cubes forward under the same coins.
import ./chart { Chart }
import ./coins { Coins, Stream, lane_has_its_coins, words_are_consecutive }
import ./flip { Flanks, Steps, flip }
import ./hexagon { Hexagon }
import ./layout { Bits, Lanes, Layout, RowStep, lanes }
import ./pins { Pins }
import ./proofs/cubes { Shape, Shuffle }
import ./proofs/grout { flip_word }
import ./proofs/history { History }
import ./proofs/words { flipped, flipped_word, flips_join, one_more_turn, swept, woven, woven_at }
import ./stretch { Group, Stretch, Turn, Window, all_lanes, masks }

// All that a sweep reads, apart from the stacks.
pub type Sweeper { pub readonly layout: Layout, pub readonly coins: Coins, pub readonly pins: Pins }

pub fn Sweeper.new(room: Hexagon, seed: u64) -> Sweeper {
  claim result.layout.room == room, result.coins == Coins.new(seed, result.layout)
  claim not result.pins.are_used

  layout = Layout.new(room)
  Sweeper { layout, coins: Coins.new(seed, layout), pins: Pins.unused() }
}

// It has the same coins, but only flips the sites that have bare floor all around them.
pub fn Sweeper.around(kept: Chart, seed: u64) -> Sweeper {
  claim result.layout == Layout.new(kept.room), result.coins == Coins.new(seed, result.layout)
  claim result.pins.hold_the_walls(result.layout)

  whole = Sweeper.new(kept.room, seed)
  Sweeper { ..whole, pins: Pins.around(kept, whole.layout) }
}

// What a stack goes through under this sweeper's coins, from that start on.
pub spec fn Sweeper.shuffle(self, stack: Shape, start: Int) -> Shuffle {
  Shuffle { layout: @layout, coins: @coins, stack, start }
}

// What any words go through under its coins and pins.
pub spec fn Sweeper.history(self, first: Bits, start: Int) -> History {
  History { layout: @layout, coins: @coins, pins: @pins, first, start }
}

// Sweeps a window of each stack's three planes, which starts at the layout's `first_word`. Doing
// both stacks together means that each coin is only computed once. If they have met, the upper one
// would just repeat what the lower one does, so it's left alone.
pub simd fn Sweeper.run(
  self,
  stretch: Stretch,
  first_word: Int,
  have_met: Bool,
  edit lower_0: [u64],
  edit lower_1: [u64],
  edit lower_2: [u64],
  edit upper_0: [u64],
  edit upper_1: [u64],
  edit upper_2: [u64],
) {
  require lower_1.size == lower_0.size, lower_2.size == lower_0.size
  require upper_0.size == lower_0.size, upper_1.size == lower_0.size, upper_2.size == lower_0.size

  spec area = @window(first_word, old lower_0.size)
  proved require area.fits(stretch)
  claim never panics
  claim woven(lower_0, lower_1, lower_2)
    == swept(woven(old lower_0, old lower_1, old lower_2), area, stretch, 3 * stretch.sweeps)
  claim have_met
    or woven(upper_0, upper_1, upper_2)
      == swept(woven(old upper_0, old upper_1, old upper_2), area, stretch, 3 * stretch.sweeps)

  window = @window(first_word, lower_0.size)
  specialize(
    not have_met,
    @pins.are_used,
    stretch.has_moving_edge(),
    (is_pair, has_pins, edges_move) => {
      sweep(
        window,
        stretch,
        is_pair,
        has_pins,
        edges_move,
        edit lower_0,
        edit lower_1,
        edit lower_2,
        edit upper_0,
        edit upper_1,
        edit upper_2,
      )
    },
  )
}

// Passes on the three choices as constants, so that each combination gets its own copy of the code.
inline fn specialize(first: Bool, second: Bool, third: Bool, f: fn(Bool, Bool, Bool)) {
  match (first, second, third) {
    (false, false, false) => f(false, false, false)
    (false, false, true) => f(false, false, true)
    (false, true, false) => f(false, true, false)
    (false, true, true) => f(false, true, true)
    (true, false, false) => f(true, false, false)
    (true, false, true) => f(true, false, true)
    (true, true, false) => f(true, true, false)
    (true, true, true) => f(true, true, true)
  }
}

pub inline fn Sweeper.window(self, first_word: Int, size: Size) -> Window {
  Window {
    first_word,
    coins: @coins.from(first_word),
    pins: @pins,
    size,
    margin: @layout.margin(),
    row_step: @layout.row_step,
  }
}

spec fn fill(window: Window, plane_0: [u64], plane_1: [u64], plane_2: [u64]) -> Bool {
  plane_0.size == window.size and plane_1.size == window.size and plane_2.size == window.size
}

inline fn sweep(
  window: Window,
  stretch: Stretch,
  is_pair: Bool,
  has_pins: Bool,
  edges_move: Bool,
  edit lower_0: [u64],
  edit lower_1: [u64],
  edit lower_2: [u64],
  edit upper_0: [u64],
  edit upper_1: [u64],
  edit upper_2: [u64],
) {
  spec lower = woven(old lower_0, old lower_1, old lower_2)
  spec upper = woven(old upper_0, old upper_1, old upper_2)
  proved require fill(window, lower_0, lower_1, lower_2), fill(window, upper_0, upper_1, upper_2)
  proved require window.fits(stretch), edges_move == stretch.has_moving_edge()
  proved require has_pins == window.pins.are_used
  claim never panics
  claim woven(lower_0, lower_1, lower_2) == swept(lower, window, stretch, 3 * stretch.sweeps)
  claim if is_pair {
    woven(upper_0, upper_1, upper_2) == swept(upper, window, stretch, 3 * stretch.sweeps)
  }

  var words = window.words(stretch, 0, 0, edges_move)
  var coins = Stream.new(words.coins)
  stretch.each_turn((taken, sublattice, sweeps_before_next) => {
    // The stream is ready for this turn, and the planes have had all those before it.
    invariant window.are_words_of(stretch, taken, words), coins.starts_at(words.coins)
    invariant woven(lower_0, lower_1, lower_2) == swept(lower, window, stretch, taken)
    invariant if is_pair {
      woven(upper_0, upper_1, upper_2) == swept(upper, window, stretch, taken)
    }

    next = window.words(stretch, sweeps_before_next, (sublattice + 1) % 3, edges_move)
    turn = Turn { sublattice, words, next_coins: next.coins, edges_move }
    proof window.can_take_each_turn(stretch, taken, turn)
    take_turn(
      window,
      stretch,
      turn,
      edit coins,
      is_pair,
      has_pins,
      edit lower_0,
      edit lower_1,
      edit lower_2,
      edit upper_0,
      edit upper_1,
      edit upper_2,
    )

    // That's the turn which the stretch calls for.
    proof one_more_turn(lower, window, stretch, taken, words)
    proof one_more_turn(upper, window, stretch, taken, words)
    words = next
  })
}

inline fn take_turn(
  window: Window,
  stretch: Stretch,
  turn: Turn,
  edit coins: Stream,
  is_pair: Bool,
  has_pins: Bool,
  edit lower_0: [u64],
  edit lower_1: [u64],
  edit lower_2: [u64],
  edit upper_0: [u64],
  edit upper_1: [u64],
  edit upper_2: [u64],
) {
  spec lower = woven(old lower_0, old lower_1, old lower_2)
  spec upper = woven(old upper_0, old upper_1, old upper_2)
  spec number = 3 * turn.words.time - turn.sublattice
  spec start = turn.words.start
  spec end = turn.words.end
  proved require fill(window, lower_0, lower_1, lower_2), fill(window, upper_0, upper_1, upper_2)
  proved require window.can_take(turn), coins.starts_at(turn.words.coins)
  proved require has_pins == window.pins.are_used
  claim never panics
  claim woven(lower_0, lower_1, lower_2) == flipped(lower, window, number, start, end)
  claim if is_pair {
    woven(upper_0, upper_1, upper_2) == flipped(upper, window, number, start, end)
  }

  claim coins.starts_at(turn.next_coins)

  proof unfold window.can_take(turn)
  prove masks(all_lanes, 0, lanes)
  spec first = turn.words.first_group
  spec last = turn.words.last_group()

  // The groups cover the turn's words, and stay clear of the margins.
  prove first <= start < first + lanes, start + lanes <= end <= last + lanes
  prove (last - first).floor_mod(lanes) == 0, last >= first + 2 * lanes
  prove last == first + 2 * lanes or last < end
  prove window.row_step < first, last + lanes + window.row_step < window.size
  window.each_group(stretch, turn, (at, group) => {
    invariant first <= at <= last, (at - first).floor_mod(lanes) == 0
    invariant if at < last {
      coins.starts_at(window.coins.at(turn.words.time, turn.sublattice, at))
    }

    invariant woven(lower_0, lower_1, lower_2)
      == flipped(lower, window, number, start, min(at, end))
    invariant if is_pair {
      woven(upper_0, upper_1, upper_2) == flipped(upper, window, number, start, min(at, end))
    }

    if group.is_second_last { coins.jump_after_two(turn.next_coins) }
    tosses = coins.next()
    free = window.free_lanes(has_pins, turn.sublattice, at)
    proof words_are_consecutive(window.coins, turn.words.time, turn.sublattice, at, lanes)

    // The group has its own coins and pins, and wants just the turn's words.
    prove window.coins.at(turn.words.time, turn.sublattice, at).starts(tosses)
    prove window.pins.are_free(turn.sublattice, window.first_word + at, free)
    prove masks(group.wanted, max(at, start) - at, min(at + lanes, end) - at)
    flip_group(edit lower_0, edit lower_1, edit lower_2, window, turn, at, group, tosses, free)
    if is_pair {
      flip_group(edit upper_0, edit upper_1, edit upper_2, window, turn, at, group, tosses, free)
    }

    proof flips_join(lower, window, number, start, end, at)
    proof flips_join(upper, window, number, start, end, at)
  })
}

// A site's leaving step is in its own plane, its arriving one in the plane before, and its flanks
// in the plane after. Going from plane 2 to plane 0 moves on by a word, and going back returns by
// one.
inline fn flip_group(
  edit plane_0: [u64],
  edit plane_1: [u64],
  edit plane_2: [u64],
  window: Window,
  turn: Turn,
  at: Size,
  group: Group,
  tosses: Lanes,
  free: Lanes,
) {
  spec before = woven(old plane_0, old plane_1, old plane_2)
  spec number = 3 * turn.words.time - turn.sublattice
  spec start = max(at, turn.words.start)
  spec end = min(at + lanes, turn.words.end)
  proved require fill(window, plane_0, plane_1, plane_2)
  proved require window.row_step < at < window.size - lanes - window.row_step
  proved require window.coins.at(turn.words.time, turn.sublattice, at).starts(tosses)
  proved require window.pins.are_free(turn.sublattice, window.first_word + at, free)
  proved require masks(group.wanted, start - at, end - at)
  claim never panics
  claim woven(plane_0, plane_1, plane_2) == flipped(before, window, number, start, end)

  if group.upcoming is some(word) {
    plane_0.prefetch(word)
    plane_1.prefetch(word)
    plane_2.prefetch(word)
  }

  (row, wanted) = (window.row_step, group.wanted)
  match turn.sublattice {
    0 => flip_lanes(
      edit plane_2[at - 1..],
      edit plane_0[at..],
      plane_1[at - row - 1..],
      wanted,
      tosses,
      free,
      row,
    )
    1 => flip_lanes(
      edit plane_0[at..],
      edit plane_1[at..],
      plane_2[at - row - 1..],
      wanted,
      tosses,
      free,
      row,
    )
    else => flip_lanes(
      edit plane_1[at..],
      edit plane_2[at..],
      plane_0[at - row..],
      wanted,
      tosses,
      free,
      row,
    )
  }

  prove every n in 0..3 * window.size {
    woven(plane_0, plane_1, plane_2)[n] == flipped_word(before, window, number, start, end, n)
  } by {
    spec word = (n + 1 - turn.sublattice).floor_div(3)
    if start <= word < end {
      lane_has_its_coins(window.coins, turn.words.time, turn.sublattice, at, tosses, word - at)
      window.pins.lane_is_free(turn.sublattice, window.first_word + at, free, word - at)
      woven_at(old plane_0, old plane_1, old plane_2, word)
      woven_at(old plane_0, old plane_1, old plane_2, word - row)
      woven_at(old plane_0, old plane_1, old plane_2, word + row)
    }

    cases turn.sublattice, n % 3
  }
}

// A step in the row after is one bit higher in its word, and one in the row before is lower. A site
// that isn't wanted or free is held still in the same way as a wall, by a flank of 0.
inline fn flip_lanes(
  edit arriving: [u64],
  edit leaving: [u64],
  passing: [u64],
  wanted: Lanes,
  tosses: Lanes,
  free: Lanes,
  row: RowStep,
) {
  proved require arriving.size >= lanes, leaving.size >= lanes, passing.size > lanes + 2 * row
  proved require every lane in 0..lanes { wanted[lane] == 0 or wanted[lane] == u64.max_value() }

  claim never panics
  claim every lane in 0..arriving.size {
    arriving[lane]
      == if lane < lanes {
        flipped_lane(old arriving, old leaving, passing, wanted, tosses, free, row, lane).arriving
      } else {
        (old arriving)[lane]
      }
  }

  claim every lane in 0..leaving.size {
    leaving[lane]
      == if lane < lanes {
        flipped_lane(old arriving, old leaving, passing, wanted, tosses, free, row, lane).leaving
      } else {
        (old leaving)[lane]
      }
  }

  var new_arriving = [u64(0); lanes], new_leaving = [u64(0); lanes]
  for lane in 0..lanes {
    // Nothing is stored until every lane has been worked out.
    invariant every done in 0..lane {
      Steps { arriving: new_arriving[done], leaving: new_leaving[done] }
        == flipped_lane(arriving, leaving, passing, wanted, tosses, free, row, done)
    }

    flanks = Flanks {
      before: passing[lane].rotate_left(1) & wanted[lane] & free[lane],
      after: passing[lane + 2 * row + 1].rotate_right(1),
    }

    own = Steps { arriving: arriving[lane], leaving: leaving[lane] }
    steps = flip(own, flanks, tosses[lane])
    prove steps == flipped_lane(arriving, leaving, passing, wanted, tosses, free, row, lane)
    (new_arriving[lane], new_leaving[lane]) = (steps.arriving, steps.leaving)
  }

  for lane in 0..lanes { arriving[lane] = new_arriving[lane] }
  for lane in 0..lanes { leaving[lane] = new_leaving[lane] }
}

spec fn flipped_lane(
  arriving: [u64],
  leaving: [u64],
  passing: [u64],
  wanted: Lanes,
  tosses: Lanes,
  free: Lanes,
  row: Int,
  lane: Int,
) -> Steps {
  require 0 <= lane < lanes,
    0 <= row,
    lane < arriving.size,
    lane < leaving.size,
    lane + 2 * row + 1 < passing.size

  if wanted[lane] == 0 {
    return Steps { arriving: arriving[lane], leaving: leaving[lane] }
  }

  flip_word(
    arriving[lane],
    leaving[lane],
    passing[lane],
    passing[lane + 2 * row + 1],
    tosses[lane],
    free[lane],
  )
}
