// Picks a floor at random, by coupling from the past.
//
// Sweeps keep stacks in order, so any stack that fits the room would stay between the lowest and
// the highest. Those are the empty and the full stack, unless there are marks. If they agree at
// time zero, so would a stack that had been shuffled forever, and that one is uniformly random.
// Stopping when they first meet, or tossing new coins for a new attempt, would favor some floors.
//
// No sweep moves a drain that stands free, so drain.stet picks its level first. The two stacks are
// then the lowest and the highest that have it there.
part proofs/coupling

import ./bands { Division }
import ./chart { Chart }
import ./coins { Time }
import ./drain { first_pair }
import ./extremes { Extremes }
import ./finish { completes, finish }
import ./floor { Floor }
import ./hexagon { Hexagon }
import ./layout { Bits, Layout }
import ./pair { Pair }
import ./proofs/cubes { Shuffle, is_sandwiched }
import ./proofs/faces {
  faces_cover_exactly, follows_grout, grout_gives_faces, is_exact_cover, shows,
}
import ./proofs/grout { is_trapped, packed_bit_is_grout, packing_is_unique, packs }
import ./sweep { Sweeper }

pub fn random_floor(room: Hexagon, seed: u64, threads: Int) -> Floor {
  require threads > 0

  // The tiles cover the room with no gap or overlap.
  claim result.room() == room, is_exact_cover(result)

  // They show what any stack at all becomes under this seed's coins, if it starts long enough ago.
  claim any start: Time { all_end_showing(result, Sweeper.new(room, seed), start) }

  sweeper = Sweeper.new(room, seed)
  bits = couple(sweeper, Division.new(sweeper.layout, threads), likely_start(room))
  floor = floor_of(sweeper.layout, bits)
  prove every start: Time {
    if all_end_as(bits, sweeper, start) {
      all_end_showing(floor, sweeper, start) and is_exact_cover(floor)
    }
  } by {
    floor_shows_the_end(floor, bits, sweeper, start)
  }

  floor
}

// With marks, the stacks start as low and as high as those allow, and only the bare floor is
// flipped.
pub fn random_floor_around(extremes: Extremes, seed: u64, threads: Int) -> Chart {
  require threads > 0

  claim completes(result, extremes.kept)

  sweeper = Sweeper.around(extremes.kept, seed)
  layout = sweeper.layout
  first = first_pair(extremes, sweeper.coins)
  proof pinned_room_is_confined(sweeper, first)
  bits = couple_from(sweeper, Division.new(layout, threads), first, likely_start(layout.room))
  chart_of(extremes.kept, layout, bits)
}

fn chart_of(kept: Chart, layout: Layout, bits: Bits) -> Chart {
  claim completes(result, kept)

  finish(kept, site => bits.has(layout.place(site)))
}

fn floor_of(layout: Layout, bits: Bits) -> Floor {
  claim result.room() == layout.room, draws(result, layout, bits)

  floor = Floor.of(layout.room, site => bits.has(layout.place(site)))
  spec room = layout.room
  prove every shuffle: Shuffle {
    if shuffle.layout == layout and shuffle.starts_as_stack() and packs(bits, shuffle, 0) {
      shows(floor, shuffle)
    }
  } by {
    prove every y in -room.c..room.b + 1 {
      every x in -room.c..room.a + 1 { follows_grout(floor, shuffle, x, y) }
    } by {
      if room.contains(x - 1, y) { packed_bit_is_grout(bits, shuffle, 0, x - 1, y) }
    }

    grout_gives_faces(floor, shuffle)
  }

  floor
}

// In measurements, the chance that the stacks still differ fell by a factor of e in every
// 0.08 * length^2 sweeps, after a delay that grows with the logarithm of the box's cross-section.
// This is fitted to the start that wastes least on average. It's enough for about 19 seeds in 20.
fn likely_start(room: Hexagon) -> Time {
  length = F64(room.a + room.b + room.c)
  cross_section = F64(room.a * room.b * room.c) / length
  sweeps = length * length * (0.3 + 0.06 * cross_section.ln())
  sweeps.ceil().to_int() else panic("the sides' limits keep the start in range")
}

// The floor doesn't depend on first_start, which only decides how much work is wasted.
fn couple(sweeper: Sweeper, division: Division, first_start: Time) -> Bits {
  require first_start > 0, not sweeper.pins.are_used

  // It's what any stack at all becomes by time zero, if it starts long enough ago.
  claim is_the_end(result, sweeper)

  first = Pair.empty_and_full(sweeper.layout)
  proof whole_room_is_confined(sweeper, first)
  couple_from(sweeper, division, first, first_start)
}

// Runs the first pair from ever further back, until it agrees at time zero.
fn couple_from(sweeper: Sweeper, division: Division, first: Pair, first_start: Time) -> Bits {
  require first_start > 0
  proved require is_confined(sweeper, first)

  // It's where both stacks end, in the first attempt in which they agree. The division of the work
  // has no say in that.
  claim is_first_agreement(result, sweeper, first, first_start)

  // In a whole room, it's what any stack at all becomes by time zero, if it starts long enough ago.
  claim if is_whole_room(sweeper, first) { is_the_end(result, sweeper) }

  var start = first_start
  spec var attempts = 0
  loop {
    // Every attempt so far has ended with the stacks apart.
    invariant 0 <= attempts < start, start == attempt_start(first_start, attempts)
    invariant none_agree(sweeper, first, first_start, attempts)

    pair = bands.run_from(sweeper, division, first, start)
    if pair.lower == pair.upper {
      proof if is_whole_room(sweeper, first) { all_are_trapped(pair.lower, sweeper, first, start) }
      return pair.lower
    }

    proof one_more_disagrees(pair, sweeper, first, first_start, attempts)
    spec attempts += 1

    // Stacks that differ after a likely start nearly agree, so doubling it would be wasteful.
    start += start.ceil_div(3)
  }
}

spec fn is_the_end(bits: Bits, sweeper: Sweeper) -> Bool {
  opaque
  any start: Time { all_end_as(bits, sweeper, start) }
}

spec fn all_end_as(bits: Bits, sweeper: Sweeper, start: Int) -> Bool {
  opaque
  every shuffle: Shuffle {
    if is_early(shuffle, sweeper, start) { packs(bits, shuffle, 0) }
  }
}

spec fn all_end_showing(floor: Floor, sweeper: Sweeper, start: Int) -> Bool {
  opaque
  every shuffle: Shuffle {
    if is_early(shuffle, sweeper, start) { shows(floor, shuffle) }
  }
}

// Whether it's any stack, shuffled with the sweeper's coins from that start or an earlier one.
spec fn is_early(shuffle: Shuffle, sweeper: Sweeper, start: Int) -> Bool {
  shuffle == sweeper.shuffle(shuffle.stack, shuffle.start)
    and shuffle.start >= start
    and shuffle.starts_as_stack()
}

// Whether the floor shows any stack that has these bits.
spec fn draws(floor: Floor, layout: Layout, bits: Bits) -> Bool {
  opaque
  every shuffle: Shuffle {
    if shuffle.layout == layout and shuffle.starts_as_stack() and packs(bits, shuffle, 0) {
      shows(floor, shuffle)
    }
  }
}

// One seed gives one floor, whatever the number of threads.
pub proof fn threads_make_no_difference(room: Hexagon, seed: u64, threads: Int, others: Int) {
  require threads > 0, others > 0

  claim if random_floor(room, seed, threads) returns floor
      and random_floor(room, seed, others) returns other {
    floor == other
  }

  only_one_end(Sweeper.new(room, seed))
}

// So do one seed and one set of marks.
pub proof fn threads_make_no_difference_with_marks(
  extremes: Extremes,
  seed: u64,
  threads: Int,
  others: Int,
) {
  require threads > 0, others > 0

  claim if random_floor_around(extremes, seed, threads) returns floor
      and random_floor_around(extremes, seed, others) returns other {
    floor == other
  }

  spec sweeper = Sweeper.around(extremes.kept, seed)
  if first_pair(extremes, sweeper.coins) returns first {
    pinned_room_is_confined(sweeper, first)
    only_one_agreement(sweeper, first, likely_start(sweeper.layout.room))
  }
}

// In a whole room, nor does any other division of the work, or how many restarts it takes.
pub proof fn divisions_and_starts_make_no_difference(
  sweeper: Sweeper,
  one: (Division, Time),
  other: (Division, Time),
) {
  require one.1 > 0, other.1 > 0, not sweeper.pins.are_used

  claim if couple(sweeper, one.0, one.1) returns bits
      and couple(sweeper, other.0, other.1) returns others {
    bits == others
  }

  only_one_end(sweeper)
}
