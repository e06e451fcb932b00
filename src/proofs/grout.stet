// How a stack of cubes is packed into words, and the proof that flipping those words moves its
// cubes. Words are named by their numbers, 3 * word + sublattice.
import ../flip { Flanks, Steps, flip, flip_leaves_a_wall, flip_moves_a_cube }
import ../layout { Bits }
import ./cubes { Shuffle, one_toss, patch_is_tiled, site_fits, stays_a_stack }

// Whether the step along i from this site is in the room, and follows the side of a tile.
pub spec fn has_grout(shuffle: Shuffle, turn: Int, x: Int, y: Int) -> Bool {
  shuffle.layout.room.contains(x, y)
    and shuffle.layout.room.contains(x + 1, y)
    and shuffle.level(turn, x + 1, y) == shuffle.level(turn, x, y) + 1
}

// A stack's word at that turn. A bit is 1 only if it belongs to a site that has grout.
pub spec fn word(shuffle: Shuffle, turn: Int, number: Int) -> u64 {
  opaque
  low_bits(shuffle, turn, number, 64)
}

pub spec fn is_set(shuffle: Shuffle, turn: Int, number: Int, bit: Int) -> Bool {
  opaque
  layout = shuffle.layout
  layout.row_at(number, bit) is some(y)
    and has_grout(shuffle, turn, number - layout.number(0, y), y)
}

spec fn low_bits(shuffle: Shuffle, turn: Int, number: Int, count: Int) -> u64 {
  require 0 <= count <= 64
  decreases count

  claim every bit in 0..64 {
    has_bit(result, bit) == (bit < count and is_set(shuffle, turn, number, bit))
  }

  if count == 0 { return 0 }
  lower = low_bits(shuffle, turn, number, count - 1)
  proof set_bit_if(lower, count - 1, is_set(shuffle, turn, number, count - 1))
  lower | if is_set(shuffle, turn, number, count - 1) { u64(1) <<% (count - 1) } else { 0 }
}

pub proof fn bits_of_word(shuffle: Shuffle, turn: Int, number: Int, bit: Int) {
  require 0 <= bit < 64

  about has_bit(word(shuffle, turn, number), bit)

  claim has_bit(word(shuffle, turn, number), bit) == is_set(shuffle, turn, number, bit)
}

pub proof fn same_bits(one: u64, other: u64) {
  require every bit in 0..64 { has_bit(one, bit) == has_bit(other, bit) }

  claim one == other by bits
}

// A site's bit says whether it has grout. That goes for the steps just outside the room too, which
// the sites on its walls read: they never share a bit with a step inside, so they read as 0.
pub proof fn bit_is_grout(shuffle: Shuffle, turn: Int, x: Int, y: Int) {
  spec room = shuffle.layout.room

  require room.contains(x, y)
    or room.contains(x + 1, y)
    or room.contains(x + 1, y + 1)
    or room.contains(x, y - 1)

  claim is_set(shuffle, turn, shuffle.layout.number(x, y), y.floor_mod(64))
    == has_grout(shuffle, turn, x, y)

  spec layout = shuffle.layout
  if layout.row_at(layout.number(x, y), y.floor_mod(64)) is some(row) {
    layout.rows_are_apart(y, row)
  }
}

// Flips those of a word's 64 sites that are free, given the words that it reads.
pub spec fn flip_word(
  arriving: u64,
  leaving: u64,
  before: u64,
  after: u64,
  coins: u64,
  free: u64,
) -> Steps {
  opaque
  flip(
    Steps { arriving, leaving },
    Flanks { before: before.rotate_left(1) & free, after: after.rotate_right(1) },
    coins,
  )
}

spec fn own_steps(shuffle: Shuffle, turn: Int, number: Int) -> Steps {
  Steps { arriving: word(shuffle, turn, number - 1), leaving: word(shuffle, turn, number) }
}

spec fn flanks(shuffle: Shuffle, turn: Int, number: Int) -> Flanks {
  distance = shuffle.layout.neighbor_distance()
  Flanks {
    before: word(shuffle, turn, number - distance).rotate_left(1),
    after: word(shuffle, turn, number + distance - 1).rotate_right(1),
  }
}

proof fn rotated_bits(bits: u64, bit: Int) {
  require 0 <= bit < 64

  claim has_bit(bits.rotate_left(1), bit)
    == has_bit(bits, if bit == 0 { 63 } else { bit - 1 }) by bits
  claim has_bit(bits.rotate_right(1), bit)
    == has_bit(bits, if bit == 63 { 0 } else { bit + 1 }) by bits
}

// The words at those distances hold a site's own steps and its flanks.
proof fn reads_its_neighbors(shuffle: Shuffle, turn: Int, x: Int, y: Int) {
  require shuffle.layout.room.contains(x, y)

  spec number = shuffle.layout.number(x, y)
  spec bit = y.floor_mod(64)
  claim has_bit(own_steps(shuffle, turn, number).arriving, bit)
    == has_grout(shuffle, turn, x - 1, y)
  claim has_bit(own_steps(shuffle, turn, number).leaving, bit) == has_grout(shuffle, turn, x, y)
  claim has_bit(flanks(shuffle, turn, number).before, bit) == has_grout(shuffle, turn, x - 1, y - 1)
  claim has_bit(flanks(shuffle, turn, number).after, bit) == has_grout(shuffle, turn, x, y + 1)

  spec distance = shuffle.layout.neighbor_distance()
  rotated_bits(word(shuffle, turn, number - distance), bit)
  rotated_bits(word(shuffle, turn, number + distance - 1), bit)
  bit_is_grout(shuffle, turn, x - 1, y)
  bit_is_grout(shuffle, turn, x, y)
  bit_is_grout(shuffle, turn, x - 1, y - 1)
  bit_is_grout(shuffle, turn, x, y + 1)
}

// Nothing marks the walls. But in every room and at every turn, flipping leaves their bits alone.
pub proof fn walls_never_move(shuffle: Shuffle, turn: Int, x: Int, y: Int, coins: u64) {
  require shuffle.starts_as_stack()
  require shuffle.layout.room.contains(x, y), not shuffle.layout.room.surrounds(x, y)

  spec number = shuffle.layout.number(x, y)
  spec own = own_steps(shuffle, turn, number)
  spec flipped = flip(own, flanks(shuffle, turn, number), coins)
  claim has_bit(flipped.arriving, y.floor_mod(64)) == has_bit(own.arriving, y.floor_mod(64))
  claim has_bit(flipped.leaving, y.floor_mod(64)) == has_bit(own.leaving, y.floor_mod(64))

  reads_its_neighbors(shuffle, turn, x, y)
  flip_leaves_a_wall(own, flanks(shuffle, turn, number), coins, y.floor_mod(64))
}

// A step only changes if the site at one of its ends has a turn.
proof fn grout_stays(shuffle: Shuffle, turn: Int, x: Int, y: Int) {
  require turn > 3 * shuffle.start
    or not (shuffle.tosses(turn, x, y) or shuffle.tosses(turn, x + 1, y))

  claim has_grout(shuffle, turn - 1, x, y) == has_grout(shuffle, turn, x, y)
}

spec fn flips_bit(shuffle: Shuffle, turn: Int, number: Int, bit: Int) -> Bool {
  flipped = flip(
    own_steps(shuffle, turn, number),
    flanks(shuffle, turn, number),
    shuffle.coins.tossed(turn, number),
  )
  has_bit(flipped.arriving, bit) == has_bit(own_steps(shuffle, turn - 1, number).arriving, bit)
    and has_bit(flipped.leaving, bit) == has_bit(own_steps(shuffle, turn - 1, number).leaving, bit)
}

proof fn flips_a_site(shuffle: Shuffle, turn: Int, x: Int, y: Int) {
  require shuffle.starts_as_stack(), turn <= 3 * shuffle.start
  require shuffle.layout.room.contains(x, y), (turn + x + y).floor_mod(3) == 0

  claim flips_bit(shuffle, turn, shuffle.layout.number(x, y), y.floor_mod(64))

  spec number = shuffle.layout.number(x, y)
  spec coins = shuffle.coins.tossed(turn, number)
  reads_its_neighbors(shuffle, turn, x, y)
  reads_its_neighbors(shuffle, turn - 1, x, y)
  if shuffle.layout.room.surrounds(x, y) {
    stays_a_stack(shuffle, turn)
    patch_is_tiled(shuffle, turn, x, y)
    one_toss(shuffle, turn - 1, x - 1, y)
    one_toss(shuffle, turn - 1, x, y)
    one_toss(shuffle, turn - 1, x + 1, y)
    flip_moves_a_cube(
      own_steps(shuffle, turn, number),
      flanks(shuffle, turn, number),
      coins,
      y.floor_mod(64),
      shuffle.patch(turn, x, y),
    )
  } else {
    // Neither the bits nor the cubes move on a wall.
    walls_never_move(shuffle, turn, x, y, coins)
    grout_stays(shuffle, turn, x - 1, y)
    grout_stays(shuffle, turn, x, y)
  }
}

// A bit that belongs to no site has no steps, so there's nothing to swap.
proof fn spare_bits_are_clear(shuffle: Shuffle, turn: Int, number: Int, bit: Int) {
  require 0 <= bit < 64, shuffle.layout.row_at(number, bit) is none

  claim not is_set(shuffle, turn, number - 1, bit) and not is_set(shuffle, turn, number, bit)
}

proof fn flips_any_bit(shuffle: Shuffle, turn: Int, number: Int, bit: Int) {
  require shuffle.starts_as_stack(), turn <= 3 * shuffle.start
  require (turn + number).floor_mod(3) == 0, 0 <= bit < 64

  claim flips_bit(shuffle, turn, number, bit)

  if shuffle.layout.row_at(number, bit) is some(y) {
    flips_a_site(shuffle, turn, number - shuffle.layout.number(0, y), y)
  } else {
    spare_bits_are_clear(shuffle, turn, number, bit)
    spare_bits_are_clear(shuffle, turn - 1, number, bit)
  }
}

// Flipping any word of the turn's sublattice, in the room or not, gives the next turn's steps.
pub proof fn flip_takes_a_turn(shuffle: Shuffle, turn: Int, number: Int) {
  require shuffle.starts_as_stack(), turn <= 3 * shuffle.start, (turn + number).floor_mod(3) == 0

  spec distance = shuffle.layout.neighbor_distance()
  spec flipped = flip_word(
    word(shuffle, turn, number - 1),
    word(shuffle, turn, number),
    word(shuffle, turn, number - distance),
    word(shuffle, turn, number + distance - 1),
    shuffle.coins.tossed(turn, number),
    u64.max_value(),
  )
  claim flipped.arriving == word(shuffle, turn - 1, number - 1)
  claim flipped.leaving == word(shuffle, turn - 1, number)

  prove flipped == flip(
    own_steps(shuffle, turn, number),
    flanks(shuffle, turn, number),
    shuffle.coins.tossed(turn, number),
  )
  prove every bit in 0..64 { flips_bit(shuffle, turn, number, bit) } by {
    flips_any_bit(shuffle, turn, number, bit)
  }

  same_bits(flipped.arriving, word(shuffle, turn - 1, number - 1))
  same_bits(flipped.leaving, word(shuffle, turn - 1, number))
}

// Whether the turn could move any of this word's sites.
pub spec fn is_moved(shuffle: Shuffle, turn: Int, number: Int) -> Bool {
  movable = shuffle.layout.movable_span()
  turn <= 3 * shuffle.start
    and (turn + number).floor_mod(3) == 0
    and 3 * movable.start <= number < 3 * movable.end
}

// A word only changes if it, or the one that its steps arrive at, is moved.
pub proof fn word_stays(shuffle: Shuffle, turn: Int, number: Int) {
  require not is_moved(shuffle, turn, number), not is_moved(shuffle, turn, number + 1)

  claim word(shuffle, turn - 1, number) == word(shuffle, turn, number)

  prove every bit in 0..64 {
    is_set(shuffle, turn - 1, number, bit) == is_set(shuffle, turn, number, bit)
  } by {
    if shuffle.layout.row_at(number, bit) is some(y) {
      spec x = number - shuffle.layout.number(0, y)
      shuffle.layout.is_movable(x, y)
      shuffle.layout.is_movable(x + 1, y)
    }
  }

  same_bits(word(shuffle, turn - 1, number), word(shuffle, turn, number))
}

// Whether these bits are the stack at that turn.
pub spec fn packs(bits: Bits, shuffle: Shuffle, turn: Int) -> Bool {
  opaque
  shuffle.layout.fits(bits) and every number in 0..3 * shuffle.layout.plane_size() {
    bits.word(number) == word(shuffle, turn, number)
  }
}

// No site has a word outside the planes.
pub proof fn nothing_is_outside(shuffle: Shuffle, turn: Int, number: Int) {
  require number < 0 or number >= 3 * shuffle.layout.plane_size()

  claim word(shuffle, turn, number) == 0

  prove every bit in 0..64 { not is_set(shuffle, turn, number, bit) }

  same_bits(word(shuffle, turn, number), 0)
}

pub proof fn packing_is_unique(bits: Bits, others: Bits, shuffle: Shuffle, turn: Int) {
  require packs(bits, shuffle, turn), packs(others, shuffle, turn)

  claim bits == others

  prove every sublattice in 0..3 { bits.planes[sublattice] == others.planes[sublattice] } by {
    prove every at in 0..shuffle.layout.plane_size() {
      bits.planes[sublattice][at] == others.planes[sublattice][at]
    } by {
      prove bits.word(3 * at + sublattice) == others.word(3 * at + sublattice)
    }
  }
}

// The bits leave nothing out. A row's level is fixed at the wall, and its steps give the rest.
proof fn bits_give_levels(bits: Bits, one: Shuffle, other: Shuffle, turn: Int, x: Int, y: Int) {
  spec layout = one.layout

  require other.layout == layout, packs(bits, one, turn), packs(bits, other, turn)
  require one.is_stack(turn), other.is_stack(turn), layout.room.contains(x, y)
  decreases x + layout.room.c

  claim one.level(turn, x, y) == other.level(turn, x, y)

  if layout.room.contains(x - 1, y) {
    bits_give_levels(bits, one, other, turn, x - 1, y)
    packed_bit_is_grout(bits, one, turn, x - 1, y)
    packed_bit_is_grout(bits, other, turn, x - 1, y)
    site_fits(one, turn, x - 1, y)
    site_fits(other, turn, x - 1, y)
  }
}

pub proof fn packed_bit_is_grout(bits: Bits, shuffle: Shuffle, turn: Int, x: Int, y: Int) {
  require packs(bits, shuffle, turn), shuffle.layout.room.contains(x, y)

  claim has_bit(bits.word(shuffle.layout.number(x, y)), y.floor_mod(64))
    == has_grout(shuffle, turn, x, y)

  unfold packs(bits, shuffle, turn)
  bit_is_grout(shuffle, turn, x, y)
}

// A stack that's between two with the same bits has those bits too.
pub proof fn is_trapped(bits: Bits, lower: Shuffle, middle: Shuffle, upper: Shuffle, turn: Int) {
  spec layout = lower.layout

  require middle.layout == layout,
    upper.layout == layout,
    lower.starts_as_stack(),
    upper.starts_as_stack()
  require packs(bits, lower, turn), packs(bits, upper, turn)
  require lower.is_below(middle, turn), middle.is_below(upper, turn)

  claim packs(bits, middle, turn)

  stays_a_stack(lower, turn)
  spec room = layout.room
  prove every x in -room.c..room.a + 1 {
    every y in -room.c..room.b + 1 {
      if room.contains(x, y) { middle.level(turn, x, y) == lower.level(turn, x, y) }
    }
  } by {
    bits_give_levels(bits, lower, upper, turn, x, y)
  }

  prove every number in 0..3 * layout.plane_size() {
    word(middle, turn, number) == word(lower, turn, number)
  } by {
    prove every bit in 0..64 {
      is_set(middle, turn, number, bit) == is_set(lower, turn, number, bit)
    }
  }
}
