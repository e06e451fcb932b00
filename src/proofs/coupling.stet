// Why the sample is the same however it was found.
part of sample

proof fn only_one_end(sweeper: Sweeper) {
  claim every bits: Bits {
    every others: Bits {
      if is_the_end(bits, sweeper) and is_the_end(others, sweeper) { bits == others }
    }
  } by {
    prove every start: Time {
      every other_start: Time {
        if all_end_as(bits, sweeper, start) and all_end_as(others, sweeper, other_start) {
          bits == others
        }
      }
    } by {
      ends_are_the_same(bits, others, sweeper, start, other_start)
    }
  }
}

proof fn ends_are_the_same(
  bits: Bits,
  others: Bits,
  sweeper: Sweeper,
  start: Int,
  other_start: Int,
) {
  require all_end_as(bits, sweeper, start), all_end_as(others, sweeper, other_start)

  claim bits == others

  spec earlier = sweeper.shuffle(:empty, max(start, other_start))
  packing_is_unique(bits, others, earlier, 0)
}

// If the empty and the full stack end the same, so does every one between them.
proof fn all_are_trapped(bits: Bits, sweeper: Sweeper, start: Time) {
  spec empty = sweeper.shuffle(:empty, start)
  spec full = sweeper.shuffle(:full, start)

  require packs(bits, empty, 0), packs(bits, full, 0)

  claim all_end_as(bits, sweeper, start)

  prove every shuffle: Shuffle {
    if is_early(shuffle, sweeper, start) { packs(bits, shuffle, 0) }
  } by {
    is_sandwiched(shuffle, start, 0)
    is_trapped(bits, empty, shuffle, full, 0)
  }
}

proof fn floor_shows_the_end(floor: Floor, bits: Bits, sweeper: Sweeper, start: Int) {
  require all_end_as(bits, sweeper, start), draws(floor, sweeper.layout, bits)

  claim all_end_showing(floor, sweeper, start), is_exact_cover(floor)

  faces_cover_exactly(floor, sweeper.shuffle(:empty, start))
}
