// The random choices: one coin for each site at each time, computed and never stored.
//
// They are the output of SplitMix64, which can jump to any position. Each time and word has a
// position of its own there, and a site's coin is its own bit of that output.
import ./layout { Layout, Sublattice, lanes }

// Times count backward. The sweep at time 1 is the last, and ends at time zero.
pub type Time = Size

const gamma: u64 = 0x9e37_79b9_7f4a_7c15

pub type Coins { key: u64, plane_size: Size }

// Scrambling the seed sends similar seeds to unrelated parts of the generator's cycle.
pub fn Coins.new(seed: u64, layout: Layout) -> Coins {
  Coins { key: scramble(seed +% gamma), plane_size: layout.plane_size() }
}

// Returns the coins for the 64 sites of a word.
pub fn Coins.of_word(self, time: Time, sublattice: Sublattice, word: Size) -> u64 {
  scramble(@state(time, sublattice, word))
}

// The coins for consecutive words. Stepping through them saves a multiplication for each.
pub type Stream { states: [u64; lanes] }

pub inline fn Coins.stream(self, time: Time, sublattice: Sublattice, first_word: Int) -> Stream {
  first = @state(time, sublattice, first_word)
  var states = [u64(0); lanes]
  for lane in 0..lanes { states[lane] = first +% u64(lane) *% gamma }
  Stream { states }
}

pub inline fn Stream.next(edit self) -> [u64; lanes] {
  var words = [u64(0); lanes]
  for lane in 0..lanes {
    words[lane] = scramble(@states[lane])
    @states[lane] = @states[lane] +% u64(lanes) *% gamma
  }

  words
}

// Positions go around the generator's cycle. A band may ask for a word before the planes' first.
inline fn Coins.state(self, time: Time, sublattice: Sublattice, word: Int) -> u64 {
  position = u64(3 * time + sublattice) *% u64(@plane_size) +% u64.wrap(word)
  @key +% position *% gamma
}

inline fn scramble(state: u64) -> u64 {
  once = (state ^ (state >> 30)) *% 0xbf58_476d_1ce4_e5b9
  twice = (once ^ (once >> 27)) *% 0x94d0_49bb_1331_11eb
  twice ^ (twice >> 31)
}
