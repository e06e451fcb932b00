// Goes through some sweeps of a band, and says which words to flip next, and with which coins.
import ./coins { Coins, Position, Stream, Time }
import ./layout { Lanes, RowStep, Sublattice, lanes }

// Even the largest room's planes have far fewer words than this.
pub type Count = Int where 0 <= it < 1 << 30

// A boundary between sites, just before those whose 3 * word + sublattice is its number. A turn is
// the flipping of one sublattice, and the boundary moves on by its speed after each.
pub data Edge { number: Count, speed: i16 = 0 }

// The first word beyond the edge, in a sublattice's turn of the first sweep. Each later sweep adds
// the speed to that.
inline fn Edge.word(self, sublattice: Sublattice) -> Int {
  (@number + sublattice * Int(@speed) + 2 - sublattice) / 3
}

fn Edge.after(self, sweeps: Size) -> Edge {
  Edge { ..self, number: @number + 3 * sweeps * Int(@speed) }
}

// Some sweeps, from `time` on, of the sites between two edges. Those have to stay `lanes` words
// apart. An edge that doesn't move has to be at a wall, as sites just beyond it may be flipped too.
pub data Stretch { time: Time, sweeps: Count, left: Edge, right: Edge }

// Leaves out any sweeps before the start, or returns none if that's all of them.
pub fn Stretch.since(self, start: Time) -> Stretch? {
  early = max(@time - start, 0)
  if early >= @sweeps { return none }
  Stretch {
    time: @time - early,
    sweeps: @sweeps - early,
    left: @left.after(early),
    right: @right.after(early),
  }
}

// A piece of the planes, which a stretch's edges and its coins count from. The edges have to keep
// the margin from both of its ends. The first group of `lanes` words starts just after that margin.
pub data Window { coins: Coins, size: Size, margin: Count, row_step: RowStep }

// Some words to flip side by side.
pub data Group {
  sublattice: Sublattice,
  at: Size,  // the first word
  tosses: Lanes,
  wanted: Lanes,          // which bits are between the edges
  upcoming: Int? = none,  // a word that the band will soon widen to, and that's worth fetching now
}

// Visits the stretch's groups in order. Edges that stand still get a simpler copy of the code.
pub inline fn Window.each_group(self, stretch: Stretch, visit: fn(Group)) {
  if stretch.left.speed == 0 and stretch.right.speed == 0 {
    @sweep(stretch, false, visit)
  } else {
    @sweep(stretch, true, visit)
  }
}

// A sweep is the sublattices 0, 1 and 2 in turn. They're written out, so that each gets its own
// copy of the hot loop.
inline fn Window.sweep(self, stretch: Stretch, edges_move: Bool, visit: fn(Group)) {
  var turn_0 = @turn(stretch, 0, 0, edges_move)
  var coins = Stream.new(turn_0.coins)
  for done in 0..stretch.sweeps {
    turn_1 = @turn(stretch, done, 1, edges_move)
    @take_turn(stretch, turn_0, 0, turn_1.coins, edit coins, edges_move, visit)
    turn_2 = @turn(stretch, done, 2, edges_move)
    @take_turn(stretch, turn_1, 1, turn_2.coins, edit coins, edges_move, visit)
    turn_0 = @turn(stretch, done + 1, 0, edges_move)
    @take_turn(stretch, turn_2, 2, turn_0.coins, edit coins, edges_move, visit)
  }
}

// Anywhere that an edge's speed could take it within a stretch.
type Word = Int where -(1 << 46) < it < 1 << 46

// The words that a turn flips, the group that it starts in, and where that group's coins are.
type Turn { start: Word, end: Word, first_group: Word, coins: Position }

inline fn Window.turn(
  self,
  stretch: Stretch,
  done: Count,
  sublattice: Sublattice,
  edges_move: Bool,
) -> Turn {
  moves = if edges_move { done } else { 0 }
  start = stretch.left.word(sublattice) + moves * Int(stretch.left.speed)
  end = stretch.right.word(sublattice) + moves * Int(stretch.right.speed)
  first_group = start - (start - @margin).floor_mod(lanes)
  coins = @coins.position(stretch.time - done, sublattice, first_group)
  Turn { start, end, first_group, coins }
}

// The hot loop. Coins are started two groups before they're needed, so the last two groups start
// the next turn's, and a turn takes at least three.
inline fn Window.take_turn(
  self,
  stretch: Stretch,
  turn: Turn,
  sublattice: Sublattice,
  next_coins: Position,
  edit coins: Stream,
  edges_move: Bool,
  visit: fn(Group),
) {
  first = turn.first_group
  last = max(turn.end - 1 - (turn.end - 1 - first).floor_mod(lanes), first + 2 * lanes)
  if first <= @row_step or last + lanes + @row_step >= @size {
    panic("the edges must keep their margin")
  }

  var wanted = if edges_move { lanes_from(turn.start - first) } else { all_lanes }
  leftward = if edges_move and stretch.left.speed < 0 { @within(first - lookahead) } else { none }
  visit(Group { sublattice, at: first, tosses: coins.next(), wanted, upcoming: leftward })

  var at: Size = first + lanes
  while at < last - lanes {
    visit(Group { sublattice, at, tosses: coins.next(), wanted: all_lanes })
    at += lanes
  }

  coins.jump_after_two(next_coins)
  if edges_move { wanted = lanes_before(turn.end - (last - lanes)) }
  visit(Group { sublattice, at: last - lanes, tosses: coins.next(), wanted })
  if edges_move { wanted = lanes_before(turn.end - last) }
  rightward = if edges_move and stretch.right.speed > 0 { @within(last + lookahead) } else { none }
  visit(Group { sublattice, at: last, tosses: coins.next(), wanted, upcoming: rightward })
}

const lookahead = 3 * lanes

// Fetching a word beyond the window would take it from the thread that's using it.
inline fn Window.within(self, word: Int) -> Int? {
  if 0 <= word < @size - lanes { word } else { none }
}

const all_lanes: Lanes = [u64.max_value(); lanes]

// Each mask is a slice of this, which has two groups of ones between groups of zeros.
const mask_words: List<u64> =
  List.filled_by(5 * lanes, at => if lanes <= at < 3 * lanes { u64.max_value() } else { 0 })

inline fn lanes_from(start: Int) -> Lanes { mask_at(lanes - start) }

inline fn lanes_before(end: Int) -> Lanes { mask_at(3 * lanes - end) }

inline fn mask_at(start: Int) -> Lanes {
  words = mask_words[start..start + lanes]
  var mask = [u64(0); lanes]
  for lane in 0..lanes { mask[lane] = words[lane] }
  mask
}
