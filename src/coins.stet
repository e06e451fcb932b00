// The random choices: one coin for each site at each time, computed and never stored.
//
// They are the output of SplitMix64, which can jump to any position. Each time and word has a
// position of its own there, and a site's coin is its own bit of that output.
import ./layout { Lanes, Layout, Sublattice, lanes }

// Times count backward. The sweep at time 1 is the last, and ends at time zero.
pub type Time = Size

const gamma: u64 = 0x9e37_79b9_7f4a_7c15

pub type Coins { key: u64, plane_size: Size }

// Scrambling the seed sends similar seeds to unrelated parts of the generator's cycle.
pub fn Coins.new(seed: u64, layout: Layout) -> Coins {
  Coins { key: scramble(seed +% gamma), plane_size: layout.plane_size() }
}

// The same coins, for a piece of the planes that counts its words from that one.
pub fn Coins.from(self, first_word: Int) -> Coins {
  Coins { ..self, key: @position(0, 0, first_word).state }
}

// Returns the coins for the 64 sites of a word.
pub fn Coins.of_word(self, time: Time, sublattice: Sublattice, word: Size) -> u64 {
  scramble(@position(time, sublattice, word).state)
}

// A place in the generator's cycle.
pub type Position { state: u64 }

// The word may be in a band's margin, outside the planes. Its coins then aren't used.
pub inline fn Coins.position(self, time: Time, sublattice: Sublattice, word: Int) -> Position {
  number = u64(3 * time + sublattice) *% u64(@plane_size) +% u64.wrap(word)
  Position { state: @key +% number *% gamma }
}

// The coins for consecutive groups of words. The generator's two multiplications are slow to
// finish, so three groups are under way at once, each at a different stage.
pub type Stream { states: Lanes, mixed_once: Lanes, mixed_twice: Lanes }

pub inline fn Stream.new(start: Position) -> Stream {
  var stream = Stream { states: [0; lanes], mixed_once: [0; lanes], mixed_twice: [0; lanes] }
  stream.jump_after_two(start)
  _ = stream.next()
  _ = stream.next()
  stream
}

// Goes on from another position, after the two groups that have already been started.
pub inline fn Stream.jump_after_two(edit self, to: Position) {
  for lane in 0..lanes { @states[lane] = to.state +% u64(lane) *% gamma }
}

pub inline fn Stream.next(edit self) -> Lanes {
  var words = [u64(0); lanes]
  for lane in 0..lanes {
    words[lane] = finish(@mixed_twice[lane])
    @mixed_twice[lane] = mix_again(@mixed_once[lane])
    @mixed_once[lane] = mix(@states[lane])
    @states[lane] = @states[lane] +% u64(lanes) *% gamma
  }

  words
}

fn scramble(state: u64) -> u64 { finish(mix_again(mix(state))) }

inline fn mix(state: u64) -> u64 { (state ^ (state >> 30)) *% 0xbf58_476d_1ce4_e5b9 }

inline fn mix_again(once: u64) -> u64 { (once ^ (once >> 27)) *% 0x94d0_49bb_1331_11eb }

inline fn finish(twice: u64) -> u64 { twice ^ (twice >> 31) }
