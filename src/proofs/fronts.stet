// Which turn each site has got to, while the bands are at work.
//
// The middle of a round is when its bands are widest. A site's depth is how many turns it takes
// before the middle, and again after it. The whole proof rests on two facts about depths: those of
// neighbors differ by at most one, and a site's depths in two successive rounds add up to a
// stretch.
part of bands

// The number of turns in a stretch.
inline spec fn Bands.turns(self) -> Int { 3 * @division.sweeps_per_round }

spec fn Bands.middle(self, round: Int) -> Int { round * @turns() }

// The turn that a round stops at. The last one stops in its middle, at time zero.
spec fn Bands.end(self, round: Int) -> Int { max(@middle(round) - @turns(), 0) }

// The number of the workspace's first word.
spec fn Bands.base(self) -> Int { -3 * @shift }

spec fn Bands.part_number(self, part: Int) -> Int {
  opaque
  3 * (@layout.margin() % lanes + part * @width - @shift)
}

// Where an edge is within its part, after that many moves from the near end.
spec fn Bands.offset(self, moves: Int) -> Int {
  3 * @layout.margin() + moves * @layout.neighbor_distance()
}

// How many of an edge's positions are at this offset or before it.
spec fn Bands.rise(self, offset: Int) -> Int {
  opaque

  claim 0 <= result <= @turns()

  max(0, min((offset - @offset(0)).floor_div(@layout.neighbor_distance()) + 1, @turns()))
}

proof fn Bands.rise_counts_moves(self, offset: Int, moves: Int) {
  require 0 <= moves < @turns()

  claim (@rise(offset) > moves) == (@offset(moves) <= offset)
}

proof fn Bands.rises_gently(self, offset: Int, further: Int) {
  require offset <= further <= offset + @layout.neighbor_distance()

  claim @rise(offset) <= @rise(further) <= @rise(offset) + 1

  if @rise(further) < @turns() { @rise_counts_moves(offset, @rise(further)) }

  if @rise(offset) + 1 < @turns() { @rise_counts_moves(further, @rise(offset) + 1) }
}

// An edge stays a margin away from both ends of its part.
proof fn Bands.is_flat_at_ends(self, offset: Int) {
  claim if offset < 3 * @layout.margin() { @rise(offset) == 0 }
  claim if @division.bands > 1 and offset >= 3 * (@width - @layout.margin()) {
    @rise(offset) == @turns()
  }
}

// All that's before the first part counts as in it, and all that's after the last as in that one.
spec fn Bands.part_of(self, number: Int) -> Int {
  opaque
  max(0, min((number - @part_number(0)).floor_div(3 * @width), @division.bands))
}

proof fn Bands.is_in_part(self, number: Int, part: Int) {
  require 0 <= part <= @division.bands

  claim @part_number(part + 1) == @part_number(part) + 3 * @width
  claim if (part == 0 or number >= @part_number(part))
      and (part == @division.bands or number < @part_number(part + 1)) {
    @part_of(number) == part
  }
}

// Each part has the left edge of the band with its own number, and the right edge of the one
// before.
spec fn Bands.depth(self, round: Int, number: Int) -> Int {
  opaque

  claim 0 <= result <= @turns()

  part = @part_of(number)
  share = if part == 0 {
    @turns()
  } else if part == @division.bands {
    0
  } else {
    @rise(number - @part_number(part))
  }

  if (part + round).floor_mod(2) == 0 { share } else { @turns() - share }
}

spec fn Bands.is_in_round(self, band: Int, round: Int) -> Bool {
  0 <= band < @division.bands and (band + round).floor_mod(2) == 0
}

// The same, for an offset in a band's two parts or just after them.
spec fn Bands.depth_in(self, band: Int, offset: Int) -> Int {
  min(
    if band == 0 { @turns() } else { @rise(offset) },
    if band == @division.bands - 1 { @turns() } else { @turns() - @rise(offset - 3 * @width) },
  )
}

proof fn Bands.depth_is_local(self, band: Int, round: Int, offset: Int) {
  require @is_in_round(band, round), 0 <= offset <= 6 * @width

  spec number = @part_number(band) + offset
  claim @depth(round, number) == @depth_in(band, offset)

  unfold @depth(round, number)
  @is_in_part(number, band)
  @is_in_part(number, band + 1)
  if band + 2 <= @division.bands { @is_in_part(number, band + 2) }
  @is_flat_at_ends(offset)
}

// Whether the round gives this site the turn, if that's for its sublattice.
spec fn Bands.covers(self, round: Int, turn: Int, number: Int) -> Bool {
  @middle(round) - @depth(round, number) < turn <= @middle(round) + @depth(round, number)
}

// The turn that a site is at, when the round has got to this one. It has taken each turn before
// that once, and none since.
spec fn Bands.front(self, round: Int, turn: Int, number: Int) -> Int {
  max(@middle(round) - @depth(round, number), min(turn, @middle(round) + @depth(round, number)))
}

// The turn that a word is at. It's written by the sites at both ends of its steps.
spec fn Bands.version(self, round: Int, turn: Int, number: Int) -> Int {
  opaque
  (own, next) = (@front(round, turn, number), @front(round, turn, number + 1))
  if (number + 1 + max(own, next)).floor_mod(3) == 0 { next } else { own }
}

// Whether each of these words, counting from `base`, is the stack's at the turn that it has got to.
spec fn Bands.holds(
  self,
  words: [u64],
  base: Int,
  history: History,
  round: Int,
  turn: Int,
) -> Bool {
  opaque
  every n in 0..words.size { words[n] == @expected(history, round, turn, base + n) }
}

spec fn Bands.expected(self, history: History, round: Int, turn: Int, number: Int) -> u64 {
  history.word(@version(round, turn, number), number)
}

// A site that takes a turn has neighbors that are waiting for it, so it reads them at that turn.
proof fn Bands.neighbors_are_ready(
  self,
  band: Int,
  round: Int,
  turn: Int,
  offset: Int,
  other: Int,
) {
  spec base = @part_number(band)

  require @is_in_round(band, round), @covers(round, turn, base + offset)
  require 0 <= offset <= 6 * @width, 0 <= other <= 6 * @width
  require (offset - other).abs() <= @layout.neighbor_distance()

  claim turn - 1 <= @front(round, turn, base + other) <= turn
  claim turn - 1 <= @front(round, turn - 1, base + other) <= turn

  @depth_is_local(band, round, offset)
  @depth_is_local(band, round, other)
  @rises_gently(min(offset, other), max(offset, other))
  @rises_gently(min(offset, other) - 3 * @width, max(offset, other) - 3 * @width)
}

// Whether the round would have this site's word flipped in the turn, and that could change it.
spec fn Bands.is_due(self, history: History, round: Int, turn: Int, number: Int) -> Bool {
  @covers(round, turn, number) and history.is_moved(turn, number)
}

proof fn Bands.word_waits(self, history: History, round: Int, turn: Int, number: Int) {
  require history.is_confined()
  require not @is_due(history, round, turn, number), not @is_due(history, round, turn, number + 1)
  require (@depth(round, number) - @depth(round, number + 1)).abs() <= 1

  claim @expected(history, round, turn - 1, number) == @expected(history, round, turn, number)

  if @version(round, turn - 1, number) != @version(round, turn, number) {
    history.word_stays(turn, number)
  }
}

// The site's own two words come out at the next turn.
proof fn Bands.site_takes_its_turn(
  self,
  history: History,
  words: [u64],
  window: Window,
  band: Int,
  round: Int,
  turn: Int,
  n: Int,
) {
  spec base = @part_number(band)
  spec distance = @layout.neighbor_distance()

  require @is_in_round(band, round), @is_view(history, window, band), words.size == 6 * @width
  require @holds(words, base, history, round, turn), turn <= 3 * history.start
  require @covers(round, turn, base + n), (turn + n).floor_mod(3) == 0
  require distance <= n <= words.size - distance

  claim new_steps(words, window, turn, n).arriving
    == @expected(history, round, turn - 1, base + n - 1)
  claim new_steps(words, window, turn, n).leaving == @expected(history, round, turn - 1, base + n)

  spec number = base + n
  prove base.floor_mod(3) == 0
  @own_words_are_ready(band, round, turn, n)
  @flank_is_ready(history, band, round, turn, n, n - distance)
  @flank_is_ready(history, band, round, turn, n, n + distance - 1)
  unfold @holds(words, base, history, round, turn)
  prove words[n - 1] == history.word(turn, number - 1) and words[n] == history.word(turn, number)
  bands_share_coins(history.coins, base / 3, turn, n)
  history.takes_a_turn(turn, number)
}

proof fn Bands.own_words_are_ready(self, band: Int, round: Int, turn: Int, n: Int) {
  spec number = @part_number(band) + n

  require @is_in_round(band, round), @covers(round, turn, number), (turn + number).floor_mod(3) == 0
  require 0 < n < 6 * @width

  claim @version(round, turn, number - 1) == turn, @version(round, turn, number) == turn
  claim @version(round, turn - 1, number - 1) == turn - 1,
    @version(round, turn - 1, number) == turn - 1

  @neighbors_are_ready(band, round, turn, n, n - 1)
  @neighbors_are_ready(band, round, turn, n, n + 1)
}

// A flank may be a turn ahead, but that turn doesn't write it.
proof fn Bands.flank_is_ready(
  self,
  history: History,
  band: Int,
  round: Int,
  turn: Int,
  n: Int,
  flank: Int,
) {
  spec base = @part_number(band)

  require history.is_confined()
  require @is_in_round(band, round),
    @covers(round, turn, base + n),
    (turn + base + flank).floor_mod(3) == 1
  require 0 <= n < 6 * @width, 0 <= flank < 6 * @width
  require n - @layout.neighbor_distance() <= flank < n + @layout.neighbor_distance()

  claim @expected(history, round, turn, base + flank) == history.word(turn, base + flank)

  @neighbors_are_ready(band, round, turn, n, flank)
  @neighbors_are_ready(band, round, turn, n, flank + 1)
  history.word_stays(turn, base + flank)
}

// Whether the window is the band's, with this stack's coins and pins.
spec fn Bands.is_view(self, history: History, window: Window, band: Int) -> Bool {
  history.layout == @layout
    and history.is_confined()
    and window.pins == history.pins
    and 3 * window.first_word == @part_number(band)
    and window.row_step == @layout.row_step
    and window.coins == history.coins.counted_from(@part_number(band) / 3)
}

// An edge moves on from one end of its part until the middle of the round, and then goes back.
spec fn Bands.moves(self, round: Int, turn: Int) -> Int {
  if turn > @middle(round) { turn - @middle(round) - 1 } else { @middle(round) - turn }
}

// Whether these are a band's edges for the turn. One that's at a wall has all that can move inside
// it.
spec fn Bands.are_edges(self, band: Int, round: Int, turn: Int, left: Int, right: Int) -> Bool {
  (movable, moves) = (@layout.movable_span(), @moves(round, turn))
  0 <= moves < @turns()
    and 3 * @layout.margin() <= left
    and right <= 3 * (2 * @width - @layout.margin())
    and (if band == 0 {
      @part_number(band) + left <= 3 * movable.start
    } else {
      left == @offset(moves)
    })
    and (if band == @division.bands - 1 {
      @part_number(band) + right >= 3 * movable.end
    } else {
      right == 3 * @width + @offset(@turns() - 1 - moves)
    })
}

// The sites between the edges are those whose turn it is, give or take some that can't move.
proof fn Bands.edges_match_depths(
  self,
  history: History,
  band: Int,
  round: Int,
  turn: Int,
  left: Int,
  right: Int,
  n: Int,
) {
  require @is_in_round(band, round), @are_edges(band, round, turn, left, right)
  require history.layout == @layout, 0 <= n <= 6 * @width

  spec number = @part_number(band) + n
  claim if left <= n < right {
    @covers(round, turn, number)
  } else {
    not @is_due(history, round, turn, number)
  }

  @depth_is_local(band, round, n)
  @rise_counts_moves(n, @moves(round, turn))
  @rise_counts_moves(n - 3 * @width, @turns() - 1 - @moves(round, turn))
}

proof fn Bands.depths_are_close(self, band: Int, round: Int, n: Int) {
  require @is_in_round(band, round), 0 <= n < 6 * @width

  spec number = @part_number(band) + n
  claim (@depth(round, number) - @depth(round, number + 1)).abs() <= 1

  @depth_is_local(band, round, n)
  @depth_is_local(band, round, n + 1)
  @rises_gently(n, n + 1)
  @rises_gently(n - 3 * @width, n + 1 - 3 * @width)
}

// Flipping the words between a band's edges moves its whole window on by a turn.
proof fn Bands.takes_a_turn(
  self,
  history: History,
  words: [u64],
  window: Window,
  band: Int,
  round: Int,
  turn: Int,
  left: Int,
  right: Int,
) {
  spec base = @part_number(band)

  require @is_in_round(band, round), @is_view(history, window, band), words.size == 6 * @width
  require @holds(words, base, history, round, turn), turn <= 3 * history.start
  require @are_edges(band, round, turn, left, right)

  spec start = word_beyond(left, (-turn).floor_mod(3))
  spec end = word_beyond(right, (-turn).floor_mod(3))
  claim @holds(flipped(words, window, turn, start, end), base, history, round, turn - 1)

  // A window starts with sublattice 0, so its own numbers give the same sublattices.
  prove base.floor_mod(3) == 0
  prove every n in 0..words.size {
    flipped_word(words, window, turn, start, end, n)
      == @expected(history, round, turn - 1, base + n)
  } by {
    @edges_match_depths(history, band, round, turn, left, right, n)
    @edges_match_depths(history, band, round, turn, left, right, n + 1)

    // The edges, which are numbers, pick out the same sites as the words do.
    prove is_flipped(turn, start, end, n) == ((turn + n).floor_mod(3) == 0 and left <= n < right)
    prove is_flipped(turn, start, end, n + 1)
      == ((turn + n + 1).floor_mod(3) == 0 and left <= n + 1 < right)

    // The margins keep their neighbors in the window.
    prove @layout.neighbor_distance() <= left and right <= words.size - @layout.neighbor_distance()
    if is_flipped(turn, start, end, n) {
      @site_takes_its_turn(history, words, window, band, round, turn, n)
    } else if is_flipped(turn, start, end, n + 1) {
      @site_takes_its_turn(history, words, window, band, round, turn, n + 1)
    } else {
      @depths_are_close(band, round, n)
      @word_waits(history, round, turn, base + n)

      // So it's still what it was.
      prove words[n] == @expected(history, round, turn, base + n)
    }
  }
}

// A word stays as it is before the start, beyond the walls, and in a part that has no band.
proof fn Bands.word_is_idle(
  self,
  history: History,
  round: Int,
  since: Int,
  turn: Int,
  number: Int,
) {
  spec movable = history.layout.movable_span()

  require history.is_confined(), turn <= since
  require (turn >= 3 * history.start
      and (@depth(round, number) - @depth(round, number + 1)).abs() <= 1)
    or (@depth(round, number) == @depth(round, number + 1)
      and (@depth(round, number) == 0
        or number + 1 < 3 * movable.start
        or number >= 3 * movable.end))
  decreases since - turn

  claim @expected(history, round, turn, number) == @expected(history, round, since, number)

  if turn < since {
    @word_is_idle(history, round, since, turn + 1, number)
    @word_waits(history, round, turn + 1, number)
  }
}
