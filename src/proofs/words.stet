// What a stretch does to the words of a window, one word at a time.
import ../flip { Steps }
import ../layout { lanes }
import ../stretch { Stretch, Window, Words, word_beyond }
import ./grout { flip_word }

// A stack's three planes as one list, in the order of the words' numbers.
pub spec fn woven(plane_0: [u64], plane_1: [u64], plane_2: [u64]) -> [u64] {
  opaque

  claim result.size == 3 * plane_0.size
  claim every n in 0..result.size { result[n] == woven_word(plane_0, plane_1, plane_2, n) }

  range_list(0, 3 * plane_0.size).map(n => woven_word(plane_0, plane_1, plane_2, n))
}

pub spec fn woven_word(plane_0: [u64], plane_1: [u64], plane_2: [u64], n: Int) -> u64 {
  word = n.floor_div(3)
  match n.floor_mod(3) {
    0 => word_at(plane_0, word)
    1 => word_at(plane_1, word)
    else => word_at(plane_2, word)
  }
}

pub spec fn word_at(words: [u64], n: Int) -> u64 {
  if 0 <= n < words.size { words[n] } else { 0 }
}

// The words on both sides of 3 * word.
pub proof fn woven_at(plane_0: [u64], plane_1: [u64], plane_2: [u64], word: Int) {
  require plane_1.size == plane_0.size, plane_2.size == plane_0.size

  spec words = woven(plane_0, plane_1, plane_2)
  claim word_at(words, 3 * word - 2) == word_at(plane_1, word - 1)
  claim word_at(words, 3 * word - 1) == word_at(plane_2, word - 1)
  claim word_at(words, 3 * word) == word_at(plane_0, word)
  claim word_at(words, 3 * word + 1) == word_at(plane_1, word)
  claim word_at(words, 3 * word + 2) == word_at(plane_2, word)
  claim word_at(words, 3 * word + 3) == word_at(plane_0, word + 1)
}

// The words after the first few turns of a stretch.
pub spec fn swept(words: [u64], window: Window, stretch: Stretch, turns: Int) -> [u64] {
  opaque

  claim result.size == words.size

  if turns <= 0 { return words }
  taken = turns - 1
  flipped(
    swept(words, window, stretch, taken),
    window,
    3 * stretch.time - taken,
    word_beyond(stretch.left.at(taken), taken % 3),
    word_beyond(stretch.right.at(taken), taken % 3),
  )
}

pub proof fn one_more_turn(
  words: [u64],
  window: Window,
  stretch: Stretch,
  taken: Int,
  next: Words,
) {
  require taken >= 0, window.are_words_of(stretch, taken, next)

  spec so_far = swept(words, window, stretch, taken)
  claim swept(words, window, stretch, taken + 1)
    == flipped(so_far, window, 3 * next.time - taken % 3, next.start, next.end)
}

// The words after a turn has flipped its sublattice's from `start` up to `end`.
pub spec fn flipped(words: [u64], window: Window, turn: Int, start: Int, end: Int) -> [u64] {
  opaque

  claim result.size == words.size
  claim every n in 0..words.size {
    result[n] == flipped_word(words, window, turn, start, end, n)
  }

  claim if end <= start { result == words }

  range_list(0, words.size).map(n => flipped_word(words, window, turn, start, end, n))
}

// A word has the steps that leave its own sites, and that arrive at the next word's.
pub spec fn flipped_word(
  words: [u64],
  window: Window,
  turn: Int,
  start: Int,
  end: Int,
  n: Int,
) -> u64 {
  if is_flipped(turn, start, end, n) { return new_steps(words, window, turn, n).leaving }
  if is_flipped(turn, start, end, n + 1) { return new_steps(words, window, turn, n + 1).arriving }
  word_at(words, n)
}

pub spec fn is_flipped(turn: Int, start: Int, end: Int, n: Int) -> Bool {
  (turn + n).floor_mod(3) == 0 and 3 * start <= n < 3 * end
}

pub spec fn new_steps(words: [u64], window: Window, turn: Int, n: Int) -> Steps {
  distance = 3 * window.row_step + 2
  flip_word(
    word_at(words, n - 1),
    word_at(words, n),
    word_at(words, n - distance),
    word_at(words, n + distance - 1),
    window.coins.tossed(turn, n),
    window.pins.free(3 * window.first_word + n),
  )
}

// No flip of a turn reads what another writes, so they can be done a group at a time.
pub proof fn flips_join(words: [u64], window: Window, turn: Int, start: Int, end: Int, at: Int) {
  spec so_far = flipped(words, window, turn, start, min(at, end))
  spec next = min(at + lanes, end)
  claim flipped(so_far, window, turn, max(at, start), next)
    == flipped(words, window, turn, start, next)
}
