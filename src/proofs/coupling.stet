// Why the sample is the same however it was found.
part of sample

proof fn only_one_end(sweeper: Sweeper) {
  claim every bits: Bits {
    every others: Bits {
      if is_the_end(bits, sweeper) and is_the_end(others, sweeper) { bits == others }
    }
  } by {
    prove every start: Time {
      every other_start: Time {
        if all_end_as(bits, sweeper, start) and all_end_as(others, sweeper, other_start) {
          bits == others
        }
      }
    } by {
      ends_are_the_same(bits, others, sweeper, start, other_start)
    }
  }
}

proof fn ends_are_the_same(
  bits: Bits,
  others: Bits,
  sweeper: Sweeper,
  start: Int,
  other_start: Int,
) {
  require all_end_as(bits, sweeper, start), all_end_as(others, sweeper, other_start)

  claim bits == others

  spec earlier = sweeper.shuffle(:empty, max(start, other_start))
  packing_is_unique(bits, others, earlier, 0)
}

// If the empty and the full stack end the same, so does every one between them.
proof fn all_are_trapped(bits: Bits, sweeper: Sweeper, first: Pair, start: Time) {
  spec empty = sweeper.shuffle(:empty, start)
  spec full = sweeper.shuffle(:full, start)

  require is_whole_room(sweeper, first), both_end_as(bits, sweeper, first, start)

  claim all_end_as(bits, sweeper, start)

  // The two stacks' words are those of the empty and the full box.
  sweeper.history(first.lower, start).is_the_shuffle(empty)
  sweeper.history(first.upper, start).is_the_shuffle(full)
  prove every shuffle: Shuffle {
    if is_early(shuffle, sweeper, start) { packs(bits, shuffle, 0) }
  } by {
    is_sandwiched(shuffle, start, 0)
    is_trapped(bits, empty, shuffle, full, 0)
  }
}

proof fn floor_shows_the_end(floor: Floor, bits: Bits, sweeper: Sweeper, start: Int) {
  require all_end_as(bits, sweeper, start), draws(floor, sweeper.layout, bits)

  claim all_end_showing(floor, sweeper, start), is_exact_cover(floor)

  faces_cover_exactly(floor, sweeper.shuffle(:empty, start))
}

// Whether nothing is pinned, and the stacks start empty and full.
spec fn is_whole_room(sweeper: Sweeper, first: Pair) -> Bool {
  every start: Time {
    sweeper.history(first.lower, start).starts_as(sweeper.shuffle(:empty, start))
      and sweeper.history(first.upper, start).starts_as(sweeper.shuffle(:full, start))
  }
}

spec fn is_confined(sweeper: Sweeper, first: Pair) -> Bool {
  every start: Time {
    sweeper.history(first.lower, start).is_confined()
      and sweeper.history(first.upper, start).is_confined()
  }
}

spec fn is_first_agreement(bits: Bits, sweeper: Sweeper, first: Pair, first_start: Int) -> Bool {
  opaque
  any attempt: Int { agrees_first(bits, sweeper, first, first_start, attempt) }
}

spec fn agrees_first(
  bits: Bits,
  sweeper: Sweeper,
  first: Pair,
  first_start: Int,
  attempt: Int,
) -> Bool {
  opaque
  attempt >= 0
    and both_end_as(bits, sweeper, first, attempt_start(first_start, attempt))
    and none_agree(sweeper, first, first_start, attempt)
}

spec fn none_agree(sweeper: Sweeper, first: Pair, first_start: Int, attempts: Int) -> Bool {
  opaque
  every attempt in 0..attempts {
    every bits: Bits {
      not both_end_as(bits, sweeper, first, attempt_start(first_start, attempt))
    }
  }
}

spec fn both_end_as(bits: Bits, sweeper: Sweeper, first: Pair, start: Int) -> Bool {
  sweeper.history(first.lower, start).ends_as(bits)
    and sweeper.history(first.upper, start).ends_as(bits)
}

spec fn attempt_start(first_start: Int, attempt: Int) -> Int {
  if attempt <= 0 { return first_start }
  last = attempt_start(first_start, attempt - 1)
  last + last.ceil_div(3)
}

proof fn whole_room_is_confined(sweeper: Sweeper, first: Pair) {
  require is_whole_room(sweeper, first)

  claim is_confined(sweeper, first)

  prove every start: Time {
    sweeper.history(first.lower, start).is_confined()
      and sweeper.history(first.upper, start).is_confined()
  } by {
    sweeper.history(first.lower, start).is_the_shuffle(sweeper.shuffle(:empty, start))
    sweeper.history(first.upper, start).is_the_shuffle(sweeper.shuffle(:full, start))
  }
}

proof fn pinned_room_is_confined(sweeper: Sweeper, first: Pair) {
  require sweeper.pins.hold_the_walls(sweeper.layout)
  require sweeper.layout.fits(first.lower), sweeper.layout.fits(first.upper)

  claim is_confined(sweeper, first)

  prove every start: Time {
    sweeper.history(first.lower, start).is_confined()
      and sweeper.history(first.upper, start).is_confined()
  } by {
    sweeper.history(first.lower, start).pins_confine_it()
    sweeper.history(first.upper, start).pins_confine_it()
  }
}

proof fn one_more_disagrees(
  ends: Pair,
  sweeper: Sweeper,
  first: Pair,
  first_start: Int,
  attempts: Int,
) {
  spec start = attempt_start(first_start, attempts)
  spec (low, high) = (sweeper.history(first.lower, start), sweeper.history(first.upper, start))

  require none_agree(sweeper, first, first_start, attempts)
  require low.ends_as(ends.lower), high.ends_as(ends.upper), ends.lower != ends.upper

  claim none_agree(sweeper, first, first_start, attempts + 1)

  prove every bits: Bits { not both_end_as(bits, sweeper, first, start) } by {
    if low.ends_as(bits) { low.has_one_end(bits, ends.lower) }
    if high.ends_as(bits) { high.has_one_end(bits, ends.upper) }
  }
}

proof fn only_one_agreement(sweeper: Sweeper, first: Pair, first_start: Int) {
  claim every bits: Bits {
    every others: Bits {
      if is_first_agreement(bits, sweeper, first, first_start)
          and is_first_agreement(others, sweeper, first, first_start) {
        bits == others
      }
    }
  } by {
    prove every attempt: Int {
      every other_attempt: Int {
        if agrees_first(bits, sweeper, first, first_start, attempt)
            and agrees_first(others, sweeper, first, first_start, other_attempt) {
          bits == others
        }
      }
    } by {
      // Only one attempt can be the first to agree.
      prove attempt == other_attempt
      sweeper.history(first.lower, attempt_start(first_start, attempt)).has_one_end(bits, others)
    }
  }
}
