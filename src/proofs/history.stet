// What whole turns do to a stack's words, whatever those are at first and whichever sites are
// pinned. There are no bands or threads here. With no pins, the words are those of a stack of
// cubes.
import ../coins { Coins }
import ../flip { Steps }
import ../layout { Bits, Layout }
import ../pins { Pins }
import ./cubes { Shuffle }
import ./grout {
  flip_takes_a_turn, flip_word, is_moved, nothing_is_outside, packs, word, word_stays,
}

// A stack that has the first bits until `start`, and is swept from then on.
pub spec data History { layout: Layout, coins: Coins, pins: Pins, first: Bits, start: Int }

// A word has the steps that leave its own sites, and that arrive at the next word's.
pub spec fn History.word(self, turn: Int, number: Int) -> u64 {
  opaque

  decreases (max(3 * @start - turn, 0), 0)

  if turn >= 3 * @start { return @first.word(number) }
  match (turn + 1 + number).floor_mod(3) {
    0 => @new_steps(turn + 1, number).leaving
    2 => @new_steps(turn + 1, number + 1).arriving
    else => @word(turn + 1, number)
  }
}

pub spec fn History.new_steps(self, turn: Int, number: Int) -> Steps {
  decreases (max(3 * @start - turn, 0), 1)

  distance = @layout.neighbor_distance()
  flip_word(
    @word(turn, number - 1),
    @word(turn, number),
    @word(turn, number - distance),
    @word(turn, number + distance - 1),
    @coins.tossed(turn, number),
    @pins.free(number),
  )
}

pub proof fn History.takes_a_turn(self, turn: Int, number: Int) {
  require turn <= 3 * @start, (turn + number).floor_mod(3) == 0

  claim @new_steps(turn, number).arriving == @word(turn - 1, number - 1)
  claim @new_steps(turn, number).leaving == @word(turn - 1, number)
}

// Whether the turn could move any of this word's sites.
pub spec fn History.is_moved(self, turn: Int, number: Int) -> Bool {
  movable = @layout.movable_span()
  turn <= 3 * @start
    and (turn + number).floor_mod(3) == 0
    and 3 * movable.start <= number < 3 * movable.end
}

// An `every` over this covers numbers of any size, where one over Int stops at 64 bits.
spec data WordAt { turn: Int, number: Int }

// Whether nothing ever moves beyond the walls. That's all that the bands need of a stack.
pub spec fn History.is_confined(self) -> Bool {
  opaque
  @layout.fits(@first) and every at: WordAt { @is_confined_at(at.turn, at.number) }
}

spec fn History.is_confined_at(self, turn: Int, number: Int) -> Bool {
  opaque
  @is_moved(turn, number)
    or @is_moved(turn, number + 1)
    or @word(turn - 1, number) == @word(turn, number)
}

pub proof fn History.word_stays(self, turn: Int, number: Int) {
  require @is_confined(), not @is_moved(turn, number), not @is_moved(turn, number + 1)

  claim @word(turn - 1, number) == @word(turn, number)

  spec at = WordAt { turn, number }
  prove @is_confined_at(at.turn, at.number)
}

pub proof fn History.nothing_is_outside(self, turn: Int, number: Int) {
  require @is_confined(), number < 0 or number >= 3 * @layout.plane_size()
  decreases max(3 * @start - turn, 0)

  claim @word(turn, number) == 0

  if turn < 3 * @start {
    @nothing_is_outside(turn + 1, number)
    @word_stays(turn + 1, number)
  }
}

// Whether these bits are the stack at time zero.
pub spec fn History.ends_as(self, bits: Bits) -> Bool {
  opaque
  @layout.fits(bits)
    and every number in 0..3 * @layout.plane_size() { bits.word(number) == @word(0, number) }
}

pub proof fn History.has_one_end(self, bits: Bits, others: Bits) {
  require @ends_as(bits), @ends_as(others)

  claim bits == others

  prove every sublattice in 0..3 { bits.planes[sublattice] == others.planes[sublattice] } by {
    prove every at in 0..@layout.plane_size() {
      bits.planes[sublattice][at] == others.planes[sublattice][at]
    } by {
      prove bits.word(3 * at + sublattice) == others.word(3 * at + sublattice)
    }
  }
}

// With marks, it's the pins that hold the walls still.

proof fn History.pinned_word_stays(self, turn: Int, number: Int) {
  require @pins.free(number) == 0

  claim @new_steps(turn, number)
    == Steps { arriving: @word(turn, number - 1), leaving: @word(turn, number) }
}

pub proof fn History.pins_confine_it(self) {
  require @layout.fits(@first), @pins.hold_the_walls(@layout)

  claim @is_confined()

  prove every at: WordAt { @is_confined_at(at.turn, at.number) } by {
    spec (turn, number) = (at.turn, at.number)
    unfold @word(turn - 1, number)
    @pins.none_is_free_beyond(@layout, number)
    @pins.none_is_free_beyond(@layout, number + 1)
    if @pins.free(number) == 0 { @pinned_word_stays(turn, number) }
    if @pins.free(number + 1) == 0 { @pinned_word_stays(turn, number + 1) }
  }
}

// Without them, the words follow a stack of cubes.

pub spec fn History.starts_as(self, shuffle: Shuffle) -> Bool {
  not @pins.are_used
    and shuffle == Shuffle { layout: @layout, coins: @coins, stack: shuffle.stack, start: @start }
    and shuffle.starts_as_stack()
    and packs(@first, shuffle, 3 * @start)
}

proof fn word_before_start(shuffle: Shuffle, turn: Int, number: Int) {
  require turn >= 3 * shuffle.start
  decreases turn - 3 * shuffle.start

  claim word(shuffle, turn, number) == word(shuffle, 3 * shuffle.start, number)

  if turn > 3 * shuffle.start {
    word_before_start(shuffle, turn - 1, number)
    word_stays(shuffle, turn, number)
  }
}

proof fn History.follows(self, shuffle: Shuffle, turn: Int, number: Int) {
  require @starts_as(shuffle)
  decreases max(3 * @start - turn, 0)

  claim @word(turn, number) == word(shuffle, turn, number)

  if turn >= 3 * @start {
    word_before_start(shuffle, turn, number)
    if number < 0 or number >= 3 * @layout.plane_size() {
      nothing_is_outside(shuffle, turn, number)
    }
  } else if (turn + 1 + number).floor_mod(3) == 1 {
    @follows(shuffle, turn + 1, number)
    word_stays(shuffle, turn + 1, number)
  } else {
    spec flipped = if (turn + 1 + number).floor_mod(3) == 0 { number } else { number + 1 }
    spec distance = @layout.neighbor_distance()
    @follows(shuffle, turn + 1, flipped - 1)
    @follows(shuffle, turn + 1, flipped)
    @follows(shuffle, turn + 1, flipped - distance)
    @follows(shuffle, turn + 1, flipped + distance - 1)
    prove @pins.free(flipped) == u64.max_value()

    // Both models then make the same flip of the same words.
    @takes_a_turn(turn + 1, flipped)
    flip_takes_a_turn(shuffle, turn + 1, flipped)
  }
}

pub proof fn History.is_the_shuffle(self, shuffle: Shuffle) {
  require @starts_as(shuffle)

  claim @is_confined()
  claim every bits: Bits {
    if @ends_as(bits) { packs(bits, shuffle, 0) }
  }

  prove every at: WordAt { @is_confined_at(at.turn, at.number) } by {
    spec (turn, number) = (at.turn, at.number)
    @follows(shuffle, turn, number)
    @follows(shuffle, turn - 1, number)
    if not is_moved(shuffle, turn, number) and not is_moved(shuffle, turn, number + 1) {
      word_stays(shuffle, turn, number)
    }
  }

  // Their words are the same at time zero too.
  prove every number in 0..3 * @layout.plane_size() {
    @word(0, number) == word(shuffle, 0, number)
  } by {
    @follows(shuffle, 0, number)
  }
}
