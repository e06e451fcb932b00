// The random choices: one coin for each site at each time, computed and never stored.
//
// They are the output of SplitMix64, which can jump to any position. Each time and word has a
// position of its own there, and a site's coin is its own bit of that output.
import ./hexagon { Site }
import ./layout { Lanes, Layout, Sublattice, lanes, places_are_in_span, places_differ }

// Times count backward. The sweep at time 1 is the last, and ends at time zero.
pub type Time = Size

const gamma: u64 = 0x9e37_79b9_7f4a_7c15
const first_multiplier: u64 = 0xbf58_476d_1ce4_e5b9
const second_multiplier: u64 = 0x94d0_49bb_1331_11eb

pub type Coins { key: u64, plane_size: Size }

// Scrambling the seed sends similar seeds to unrelated parts of the generator's cycle.
pub fn Coins.new(seed: u64, layout: Layout) -> Coins {
  Coins { key: scramble(seed +% gamma), plane_size: layout.plane_size() }
}

// The same coins, for a piece of the planes that counts its words from that one.
pub fn Coins.from(self, first_word: Int) -> Coins {
  claim result == @counted_from(first_word)

  Coins { ..self, key: @position(0, 0, first_word).state }
}

// Returns the coins for the 64 sites of a word.
pub fn Coins.of_word(self, time: Time, sublattice: Sublattice, word: Size) -> u64 {
  claim result == @at(time, sublattice, word).coins()

  scramble(@position(time, sublattice, word).state)
}

// A place in the generator's cycle.
pub type Position { state: u64 }

// The word may be in a band's margin, outside the planes. Its coins then aren't used.
pub inline fn Coins.position(self, time: Time, sublattice: Sublattice, word: Int) -> Position {
  claim result == @at(time, sublattice, word)

  number = u64(3 * time + sublattice) *% u64(@plane_size) +% u64.wrap(word)
  Position { state: @key +% number *% gamma }
}

// The coins for consecutive groups of words. The generator's two multiplications are slow to
// finish, so three groups are under way at once, each at a different stage.
pub type Stream {
  states: Lanes,
  mixed_once: Lanes,
  mixed_twice: Lanes,
  pub readonly groups: ProofOnly<[Position; 3]>,  // where the next three start
}
  claim every lane in 0..lanes {
    @mixed_twice[lane] == mix_again(mix(@groups[0].plus(lane).state))
      and @mixed_once[lane] == mix(@groups[1].plus(lane).state)
      and @states[lane] == @groups[2].plus(lane).state
  }

pub spec fn Stream.starts_at(self, start: Position) -> Bool {
  @groups[0] == start and @groups[1] == start.plus(lanes) and @groups[2] == @groups[1].plus(lanes)
}

pub inline fn Stream.new(start: Position) -> Stream {
  claim result.starts_at(start)

  var states = [u64(0); lanes], mixed_once = [u64(0); lanes], mixed_twice = [u64(0); lanes]
  for lane in 0..lanes {
    mixed_twice[lane] = mix_again(mix(start.state_after(lane)))
    mixed_once[lane] = mix(start.state_after(lanes + lane))
    states[lane] = start.state_after(2 * lanes + lane)
  }

  spec groups = [start, start.plus(lanes), start.plus(2 * lanes)]
  Stream { states, mixed_once, mixed_twice, groups: proof_only(groups) }
}

// Goes on from another position, after the two groups that have already been started.
pub inline fn Stream.jump_after_two(edit self, to: Position) {
  claim @groups == [old @groups[0], old @groups[1], to]

  for lane in 0..lanes { @states[lane] = to.state_after(lane) }
  @groups = proof_only([@groups[0], @groups[1], to])
}

pub inline fn Stream.next(edit self) -> Lanes {
  claim (old @groups[0]).starts(result)
  claim @groups == [old @groups[1], old @groups[2], (old @groups[2]).plus(lanes)]

  var words = [u64(0); lanes]
  for lane in 0..lanes {
    words[lane] = finish(@mixed_twice[lane])
    @mixed_twice[lane] = mix_again(@mixed_once[lane])
    @mixed_once[lane] = mix(@states[lane])
    @states[lane] = Position { state: @states[lane] }.state_after(lanes)
  }

  @groups = proof_only([@groups[1], @groups[2], @groups[2].plus(lanes)])
  words
}

inline fn Position.state_after(self, steps: Size) -> u64 {
  claim result == @plus(steps).state

  @state +% u64(steps) *% gamma
}

fn scramble(state: u64) -> u64 { finish(mix_again(mix(state))) }

inline fn mix(state: u64) -> u64 { (state ^ (state >> 30)) *% first_multiplier }

inline fn mix_again(once: u64) -> u64 { (once ^ (once >> 27)) *% second_multiplier }

inline fn finish(twice: u64) -> u64 { twice ^ (twice >> 31) }

// The rest of this file says which coin is whose, and proves that none is shared.

// The position that's some steps further on, or further back.
pub spec fn Position.plus(self, steps: Int) -> Position {
  opaque
  Position { state: u64((@state + steps * gamma).floor_mod(1 << 64)) }
}

// The generator's output at this position, which is 64 coins.
pub spec fn Position.coins(self) -> u64 {
  opaque
  scramble(@state)
}

// Whether these are the outputs from this position on.
pub spec fn Position.starts(self, group: Lanes) -> Bool {
  opaque
  every lane in 0..lanes { group[lane] == @plus(lane).coins() }
}

// Where a word's coins are. Nothing here knows of a start, a band or a thread.
pub spec fn Coins.at(self, time: Int, sublattice: Int, word: Int) -> Position {
  opaque
  Position { state: @key }.plus((3 * time + sublattice) * @plane_size + word)
}

// The coins that a turn tosses for a word, which is named by 3 * word + sublattice. The turns of a
// time's sweep are 3 * time, and the two below that.
pub spec fn Coins.tossed(self, turn: Int, number: Int) -> u64 {
  opaque
  @at((turn + 2).floor_div(3), number.floor_mod(3), number.floor_div(3)).coins()
}

pub spec fn Coins.counted_from(self, first_word: Int) -> Coins {
  Coins { ..self, key: Position { state: @key }.plus(first_word).state }
}

proof fn steps_add_up(position: Position, some_steps: Int, more: Int) {
  about position.plus(some_steps).plus(more)
  claim position.plus(some_steps).plus(more) == position.plus(some_steps + more)
}

pub proof fn words_are_consecutive(coins: Coins, time: Int, sublattice: Int, word: Int, more: Int) {
  claim coins.at(time, sublattice, word).plus(more) == coins.at(time, sublattice, word + more)
}

pub proof fn lane_has_its_coins(
  coins: Coins,
  time: Int,
  sublattice: Int,
  word: Int,
  group: Lanes,
  lane: Int,
) {
  require coins.at(time, sublattice, word).starts(group), 0 <= sublattice < 3, 0 <= lane < lanes

  claim group[lane] == coins.tossed(3 * time - sublattice, 3 * (word + lane) + sublattice)

  words_are_consecutive(coins, time, sublattice, word, lane)
}

// A word has the same coins whichever word its band counts from.
pub proof fn bands_share_coins(coins: Coins, first_word: Int, turn: Int, number: Int) {
  claim coins.counted_from(first_word).tossed(turn, number)
    == coins.tossed(turn, 3 * first_word + number)

  spec (time, sublattice, word) =
    ((turn + 2).floor_div(3), number.floor_mod(3), number.floor_div(3))
  prove coins.counted_from(first_word).at(time, sublattice, word)
    == coins.at(time, sublattice, first_word + word)
}

// The generator doesn't come back to a position in under 2^64 steps.
proof fn positions_differ(position: Position, steps: Int, others: Int) {
  require 0 <= steps < 1 << 64, 0 <= others < 1 << 64, steps != others

  claim position.plus(steps) != position.plus(others)

  // Each position tells how many steps led to it.
  steps_are_recovered(position, steps)
  steps_are_recovered(position, others)
}

// Gamma is odd, so multiplying by it can be undone.
const inverse_of_gamma: u64 = 0xf1de_83e1_9937_733d

proof fn steps_are_recovered(position: Position, steps: Int) {
  require 0 <= steps < 1 << 64

  spec distance = Int(position.plus(steps).state) - position.state
  claim (distance * inverse_of_gamma).floor_mod(1 << 64) == steps
}

// Whether the generator's cycle is long enough for all the sweeps up to that time.
pub spec fn is_within_cycle(layout: Layout, time: Time) -> Bool {
  3 * (time + 1) * layout.plane_size() <= 1 << 64
}

// Two sites, or one site at two times, never take the same bit from the same position.
pub proof fn no_coin_is_shared(seed: u64, layout: Layout, one: (Time, Site), other: (Time, Site)) {
  require layout.room.has(one.1), layout.room.has(other.1), one != other
  require is_within_cycle(layout, one.0), is_within_cycle(layout, other.0)

  spec coins = Coins.new(seed, layout)
  spec here = layout.place(one.1)
  spec there = layout.place(other.1)
  claim here.bit != there.bit
    or coins.at(one.0, here.sublattice, here.word)
      != coins.at(other.0, there.sublattice, there.word)

  if one.1 != other.1 { places_differ(layout, one.1, other.1) }
  places_are_in_span(layout, one.1)
  spec size = layout.plane_size()
  spec (turn, other_turn) = (3 * one.0 + here.sublattice, 3 * other.0 + there.sublattice)
  index_splits(other_turn, there.word, size)
  mul_monotonic(turn + 1, 3 * (one.0 + 1), size)
  if here.bit == there.bit {
    positions_differ(
      Position { state: coins.key },
      turn * size + here.word,
      other_turn * size + there.word,
    )
  }
}

// All 64 bits of a seed count: no two seeds start at the same place in the generator's cycle.
pub proof fn seeds_have_their_own_coins(layout: Layout, seed: u64, other: u64) {
  require seed != other

  claim Coins.new(seed, layout).key != Coins.new(other, layout).key

  scrambling_loses_nothing(seed +% gamma, other +% gamma)
}

// Each stage folds a word's high bits onto its low ones, and the first two then multiply. Both of
// those can be undone.
proof fn scrambling_loses_nothing(state: u64, other: u64) {
  require state != other

  claim scramble(state) != scramble(other)

  stages_lose_nothing(state, other)
  stages_lose_nothing(mix(state), mix(other))
  stages_lose_nothing(mix_again(mix(state)), mix_again(mix(other)))
}

proof fn stages_lose_nothing(word: u64, other: u64) {
  require word != other

  claim mix(word) != mix(other), mix_again(word) != mix_again(other), finish(word) != finish(other)

  folds_are_undone(word)
  folds_are_undone(other)
  products_are_undone(word ^ (word >> 30))
  products_are_undone(other ^ (other >> 30))
  products_are_undone(word ^ (word >> 27))
  products_are_undone(other ^ (other >> 27))
}

proof fn folds_are_undone(word: u64) {
  claim unfolded(word ^ (word >> 30), 30) == word by bits
  claim unfolded(word ^ (word >> 27), 27) == word by bits
  claim unfolded(word ^ (word >> 31), 31) == word by bits
}

spec fn unfolded(word: u64, shift: Int) -> u64 {
  require 0 <= shift < 32

  word ^ (word >> shift) ^ (word >> (2 * shift))
}

// Like gamma, the multipliers are odd.
const inverse_of_first: u64 = 0x96de_1b17_3f11_9089
const inverse_of_second: u64 = 0x3196_42b2_d24d_8ec3

proof fn products_are_undone(word: u64) {
  claim (Int(word *% first_multiplier) * inverse_of_first).floor_mod(1 << 64) == word
  claim (Int(word *% second_multiplier) * inverse_of_second).floor_mod(1 << 64) == word
}
