// Goes through some sweeps of a band, and says which words to flip next, and with which coins.
import ./coins { Coins, Position, Time }
import ./layout { Lanes, RowStep, Sublattice, lanes }
import ./pins { Pins }

// Even the largest room's planes have far fewer words than this.
pub type Count = Int where 0 <= it < 1 << 30

// A boundary between sites, just before those whose 3 * word + sublattice is its number. A turn is
// the flipping of one sublattice, and the boundary moves on by its speed after each.
pub data Edge { number: Count, speed: i16 = 0 }

// The first word beyond the edge, in a sublattice's turn of the first sweep. Each later sweep adds
// the speed to that.
inline fn Edge.word(self, sublattice: Sublattice) -> Int {
  (@number + sublattice * Int(@speed) + 2 - sublattice) / 3
}

fn Edge.after(self, sweeps: Size) -> Edge {
  Edge { ..self, number: @number + 3 * sweeps * Int(@speed) }
}

// Where the edge is after that many turns.
pub spec fn Edge.at(self, turns: Int) -> Int { @number + turns * @speed }

// Some sweeps, from `time` on, of the sites between two edges.
pub data Stretch { time: Time, sweeps: Count, left: Edge, right: Edge }

// Leaves out any sweeps before the start, or returns none if that's all of them.
pub fn Stretch.since(self, start: Time) -> Stretch? {
  claim @is_cut_to(start, result)

  early = max(@time - start, 0)
  if early >= @sweeps { return none }
  Stretch {
    time: @time - early,
    sweeps: @sweeps - early,
    left: @left.after(early),
    right: @right.after(early),
  }
}

// A piece of the planes, from the layout's `first_word` on. A stretch's edges and its coins count
// from there. The first group of `lanes` words starts just after its margin.
pub data Window {
  first_word: Int,
  coins: Coins,
  pins: read Pins,
  size: Size,
  margin: Count,
  row_step: RowStep,
}

// Whether the stretch can be swept in this window. If neither edge moves, no lanes are masked, so
// there have to be at least three whole groups between them.
pub spec fn Window.fits(self, stretch: Stretch) -> Bool {
  opaque
  (left, right) = (stretch.left, stretch.right)
  @is_padded()
    and 1 <= stretch.sweeps <= stretch.time
    and @has_room(left.at(0), right.at(0))
    and @has_room(left.at(3 * stretch.sweeps - 1), right.at(3 * stretch.sweeps - 1))
    and (stretch.has_moving_edge()
      or ((left.number - 3 * @margin).floor_mod(3 * lanes) == 0
        and (right.number - left.number).floor_mod(3 * lanes) == 0
        and right.number - left.number >= 9 * lanes))
}

spec fn Window.is_padded(self) -> Bool {
  @margin > @row_step and (@size - 2 * @margin).floor_mod(lanes) == 0
}

// The edges keep the margin from both ends, stay a group apart, and leave room for three groups.
pub spec fn Window.has_room(self, left: Int, right: Int) -> Bool {
  3 * @margin <= left <= 3 * (@size - @margin - 3 * lanes)
    and left + 3 * lanes <= right <= 3 * (@size - @margin)
}

// Anywhere that an edge's speed could take it within a stretch.
type Word = Int where -(1 << 46) < it < 1 << 46

// The words that a turn flips, the group that it starts in, and where that group's coins are.
pub data Words { time: Time, start: Word, end: Word, first_group: Word, coins: Position }

// A turn takes at least three groups, because coins are started two groups before they're needed.
pub inline fn Words.last_group(self) -> Int {
  max(@end - 1 - (@end - 1 - @first_group).floor_mod(lanes), @first_group + 2 * lanes)
}

pub data Turn { sublattice: Sublattice, words: Words, next_coins: Position, edges_move: Bool }

// Some words to flip side by side.
pub data Group {
  wanted: Lanes,  // which bits are between the edges
  upcoming: Int? = none,  // a word that the band will soon widen to, and that's worth fetching
  is_second_last: Bool = false,  // whether it's time to start the next turn's coins
}

pub inline fn Stretch.has_moving_edge(self) -> Bool { @left.speed != 0 or @right.speed != 0 }

// Visits the turns in order. Each gets the number that came before it, its sublattice, and the
// number of sweeps before the next one. They're written out, so that each sublattice gets its own
// copy of the hot loop.
pub inline fn Stretch.each_turn(self, visit: fn(Int, Sublattice, Count)) {
  for done in 0..@sweeps {
    visit(3 * done, 0, done)
    visit(3 * done + 1, 1, done)
    visit(3 * done + 2, 2, done + 1)
  }
}

// The words for a sublattice's turn, after that many sweeps.
pub inline fn Window.words(
  self,
  stretch: Stretch,
  done: Count,
  sublattice: Sublattice,
  edges_move: Bool,
) -> Words {
  proved require @fits(stretch), done <= stretch.sweeps
  proved require edges_move == stretch.has_moving_edge()
  claim @are_words_of(stretch, 3 * done + sublattice, result)

  proof @has_room_throughout(stretch, sublattice)
  moves = if edges_move { done } else { 0 }
  start = stretch.left.word(sublattice) + moves * Int(stretch.left.speed)
  end = stretch.right.word(sublattice) + moves * Int(stretch.right.speed)
  first_group = start - (start - @margin).floor_mod(lanes)
  time = stretch.time - done
  Words { time, start, end, first_group, coins: @coins.position(time, sublattice, first_group) }
}

// The hot loop. It visits a turn's groups in order, each with its first word. It's proved as part
// of its caller, so the loop's invariants are there.
pub inline fn Window.each_group(self, stretch: Stretch, turn: Turn, visit: fn(Int, Group)) {
  (words, edges_move) = (turn.words, turn.edges_move)
  (first, last) = (words.first_group, words.last_group())

  // This is proved never to happen, but it lets the compiler drop the loop's guards.
  if first <= @row_step or last + lanes + @row_step >= @size {
    panic("the edges must keep their margin")
  }

  var wanted = if edges_move { lanes_from(words.start - first) } else { all_lanes }
  leftward = if edges_move and stretch.left.speed < 0 { @within(first - lookahead) } else { none }
  visit(first, Group { wanted, upcoming: leftward })

  var at: Size = first + lanes
  while at < last - lanes {
    visit(at, Group { wanted: all_lanes })
    at += lanes
  }

  if edges_move { wanted = lanes_before(words.end - (last - lanes)) }
  visit(last - lanes, Group { wanted, is_second_last: true })
  if edges_move { wanted = lanes_before(words.end - last) }
  rightward = if edges_move and stretch.right.speed > 0 { @within(last + lookahead) } else { none }
  visit(last, Group { wanted, upcoming: rightward })
}

// Which of a group's sites aren't pinned.
pub inline fn Window.free_lanes(self, has_pins: Bool, sublattice: Sublattice, at: Size) -> Lanes {
  proved require has_pins == @pins.are_used
  claim @pins.are_free(sublattice, @first_word + at, result)

  if has_pins { @pins.free_lanes(sublattice, @first_word, at) } else { all_lanes }
}

const lookahead = 3 * lanes

// Fetching a word beyond the window would take it from the thread that's using it.
inline fn Window.within(self, word: Int) -> Int? {
  if 0 <= word < @size - lanes { word } else { none }
}

pub const all_lanes: Lanes = [u64.max_value(); lanes]

// Each mask is a slice of this, which has two groups of ones between groups of zeros.
const mask_words: List<u64> =
  List.filled_by(5 * lanes, at => if lanes <= at < 3 * lanes { u64.max_value() } else { 0 })

inline fn lanes_from(start: Int) -> Lanes {
  claim if 0 <= start { masks(result, start, lanes) }

  mask_at(lanes - start)
}

inline fn lanes_before(end: Int) -> Lanes {
  claim if end <= 2 * lanes { masks(result, 0, min(end, lanes)) }

  mask_at(3 * lanes - end)
}

inline fn mask_at(start: Int) -> Lanes {
  claim every lane in 0..lanes { result[lane] == mask(lanes <= start + lane < 3 * lanes) }

  words = mask_words[start..start + lanes]
  var mask = [u64(0); lanes]
  for lane in 0..lanes { mask[lane] = words[lane] }
  mask
}

// The rest of this file says what the turns and groups have to be.

// Whether the rest is all of the stretch that isn't before the start.
pub spec fn Stretch.is_cut_to(self, start: Int, rest: Stretch?) -> Bool {
  if rest is some(stretch) {
    stretch.is_end_of(self) and stretch.time == min(@time, start)
  } else {
    @sweeps == 0 or @time - @sweeps >= start
  }
}

pub spec fn Stretch.is_end_of(self, whole: Stretch) -> Bool {
  early = whole.time - @time
  early >= 0
    and @sweeps == whole.sweeps - early
    and @sweeps >= 1
    and @left.speed == whole.left.speed
    and @left.number == whole.left.at(3 * early)
    and @right.speed == whole.right.speed
    and @right.number == whole.right.at(3 * early)
}

spec fn mask(is_wanted: Bool) -> u64 {
  if is_wanted { u64.max_value() } else { 0 }
}

// Whether just the lanes from `start` up to `end` are wanted.
pub spec fn masks(wanted: Lanes, start: Int, end: Int) -> Bool {
  opaque
  every lane in 0..lanes { wanted[lane] == mask(start <= lane < end) }
}

// The first word of a sublattice that's beyond an edge.
pub spec fn word_beyond(edge: Int, sublattice: Int) -> Int { (edge + 2 - sublattice).floor_div(3) }

// Whether these are the words of the turn that comes after that many others.
pub spec fn Window.are_words_of(self, stretch: Stretch, taken: Int, words: Words) -> Bool {
  opaque
  words.time == stretch.time - taken / 3
    and words.start == word_beyond(stretch.left.at(taken), taken % 3)
    and words.end == word_beyond(stretch.right.at(taken), taken % 3)
    and words.first_group == words.start - (words.start - @margin).floor_mod(lanes)
    and words.coins == @coins.at(words.time, taken % 3, words.first_group)
}

// What `each_group` needs of a turn.
pub spec fn Window.can_take(self, turn: Turn) -> Bool {
  opaque
  words = turn.words
  @is_padded()
    and @has_room(3 * words.start, 3 * words.end)
    and words.first_group == words.start - (words.start - @margin).floor_mod(lanes)
    and words.coins == @coins.at(words.time, turn.sublattice, words.first_group)
    and (turn.edges_move
      or (words.start == words.first_group
        and (words.end - words.start).floor_mod(lanes) == 0
        and words.end - words.start >= 3 * lanes))
}

pub proof fn Window.can_take_each_turn(self, stretch: Stretch, taken: Int, turn: Turn) {
  require @fits(stretch), 0 <= taken < 3 * stretch.sweeps, @are_words_of(stretch, taken, turn.words)
  require turn.sublattice == taken % 3, turn.edges_move == stretch.has_moving_edge()

  claim @can_take(turn)

  @has_room_throughout(stretch, taken)
}

// Edges move in straight lines, so they have room between their first turn and their last.
pub proof fn Window.has_room_throughout(self, stretch: Stretch, turns: Int) {
  require @fits(stretch), 0 <= turns < 3 * stretch.sweeps

  claim @has_room(stretch.left.at(turns), stretch.right.at(turns))
}
