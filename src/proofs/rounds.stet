// Builds on the proof for one turn of one band, up to stretches, rounds and whole runs.
part of bands

// Whether the stretch follows the band's edges, on one side of the round's middle.
spec fn Bands.is_on_path(self, band: Int, round: Int, stretch: Stretch) -> Bool {
  (left, right, turn) = (stretch.left, stretch.right, 3 * stretch.time)
  (middle, moves) = (@middle(round), @moves(round, turn))
  speed = if turn > middle { -@layout.neighbor_distance() } else { @layout.neighbor_distance() }
  last = turn - 3 * stretch.sweeps
  (if turn > middle { middle <= last and turn <= middle + @turns() } else { @end(round) <= last })
    and (if band == 0 {
      left.speed == 0 and left.number == @left_wall(band)
    } else {
      left.speed == speed and left.number == @offset(moves)
    })
    and (if band == @division.bands - 1 {
      right.speed == 0 and right.number == @right_wall(band)
    } else {
      right.speed == -speed and right.number == 3 * @width + @offset(@turns() - 1 - moves)
    })
}

spec fn Bands.left_wall(self, band: Int) -> Int {
  min(3 * @layout.movable_span().start - @part_number(band), 3 * (@width - @layout.margin()))
}

spec fn Bands.right_wall(self, band: Int) -> Int {
  least = max(3 * (@width + @layout.margin()), @left_wall(band) + 9 * lanes)
  max(3 * @layout.movable_span().end - @part_number(band), least)
}

// The turn that a round has got to after none, one or both of its stretches.
spec fn Bands.turn_after(self, round: Int, halves: Int) -> Int {
  if halves == 0 {
    @middle(round) + @turns()
  } else if halves == 1 {
    @middle(round)
  } else {
    @end(round)
  }
}

spec fn Bands.is_half(self, band: Int, round: Int, half: Int, stretch: Stretch) -> Bool {
  @is_on_path(band, round, stretch)
    and 3 * stretch.time == @turn_after(round, half)
    and 3 * (stretch.time - stretch.sweeps) == @turn_after(round, half + 1)
}

proof fn Bands.rest_is_on_path(self, band: Int, round: Int, whole: Stretch, rest: Stretch) {
  require @is_on_path(band, round, whole), rest.is_end_of(whole)

  claim @is_on_path(band, round, rest)
}

proof fn Bands.offset_is_in_part(self, moves: Int) {
  require 0 <= moves < @turns(), @division.bands > 1

  claim 3 * @layout.margin() <= @offset(moves) <= 3 * (@width - @layout.margin())
}

proof fn Bands.edges_are_on_path(self, band: Size, round: Int, stretch: Stretch, taken: Int) {
  require @is_on_path(band, round, stretch), band < @division.bands, 0 <= taken < 3 * stretch.sweeps

  spec left = stretch.left.at(taken)
  spec right = stretch.right.at(taken)
  claim @are_edges(band, round, 3 * stretch.time - taken, left, right)
  claim left <= 3 * (@width - @layout.margin()), right >= 3 * (@width + @layout.margin())

  spec moves = @moves(round, 3 * stretch.time - taken)
  prove 0 <= moves < @turns()
  prove band == 0 or left == @offset(moves)
  prove band == @division.bands - 1 or right == 3 * @width + @offset(@turns() - 1 - moves)
  if @division.bands > 1 {
    @offset_is_in_part(moves)
    @offset_is_in_part(@turns() - 1 - moves)
  }
}

// In any room, however the work is divided, each band keeps its margins in every round.
proof fn Bands.keeps_margins(self, sweeper: Sweeper, band: Size, round: Int, stretch: Stretch) {
  require sweeper.layout == @layout, band < @division.bands
  require @is_on_path(band, round, stretch), 1 <= stretch.sweeps <= stretch.time

  spec window = sweeper.window(@first_word(band), 2 * @width)
  claim window.fits(stretch)

  @edges_are_on_path(band, round, stretch, 0)
  @edges_are_on_path(band, round, stretch, 3 * stretch.sweeps - 1)
}

proof fn Bands.takes_turns(
  self,
  history: History,
  words: [u64],
  window: Window,
  band: Size,
  round: Int,
  stretch: Stretch,
  turns: Int,
) {
  spec base = @part_number(band)

  require @is_in_round(band, round), @is_view(history, window, band), words.size == 6 * @width
  require @is_on_path(band, round, stretch), stretch.time <= history.start
  require @holds(words, base, history, round, 3 * stretch.time), 0 <= turns <= 3 * stretch.sweeps
  decreases turns

  claim @holds(swept(words, window, stretch, turns), base, history, round, 3 * stretch.time - turns)

  if turns == 0 { return }
  spec taken = turns - 1
  @takes_turns(history, words, window, band, round, stretch, taken)
  @edges_are_on_path(band, round, stretch, taken)
  spec (so_far, turn) = (swept(words, window, stretch, taken), 3 * stretch.time - taken)
  @takes_a_turn(
    history,
    so_far,
    window,
    band,
    round,
    turn,
    stretch.left.at(taken),
    stretch.right.at(taken),
  )
}

// Turns before the start are left out.
proof fn Bands.skips_turns(
  self,
  history: History,
  words: [u64],
  band: Int,
  round: Int,
  since: Int,
  turn: Int,
) {
  spec base = @part_number(band)

  require @is_in_round(band, round),
    words.size == 6 * @width,
    @holds(words, base, history, round, since)
  require history.is_confined(), 3 * history.start <= turn <= since

  claim @holds(words, base, history, round, turn)

  prove every n in 0..words.size { words[n] == @expected(history, round, turn, base + n) } by {
    @depths_are_close(band, round, n)
    @word_is_idle(history, round, since, turn, base + n)
  }
}

spec fn Round.turn_after(self, halves: Int) -> Int { @bands.turn_after(@number, halves) }

// Whether this is a stack that the words held when the round began. They may hold more than one,
// since stacks that have met share their words.
spec fn Round.began_with(self, words: [u64], base: Int, history: History) -> Bool {
  history == @sweeper.history(history.first, @start)
    and history.is_confined()
    and @bands.holds(words, base, history, @number, @turn_after(0))
}

// Whether every stack that the first words held has been taken on to this turn.
spec fn Round.reaches(self, before: [u64], after: [u64], base: Int, turn: Int) -> Bool {
  opaque

  claim if result { after.size == before.size }

  after.size == before.size and every history: History {
    if @began_with(before, base, history) { @bands.holds(after, base, history, @number, turn) }
  }
}

spec fn Round.advances(self, before: [u64], after: [u64], base: Int) -> Bool {
  @reaches(before, after, base, @turn_after(2))
}

proof fn Round.one_more_stretch(
  self,
  first: [u64],
  before: [u64],
  after: [u64],
  band: Size,
  half: Int,
  whole: Stretch,
  rest: Stretch?,
) {
  spec base = 3 * @bands.first_word(band)
  spec window = @sweeper.window(@bands.first_word(band), 2 * @bands.width)

  require @bands.is_in_round(band, @number), first.size == 6 * @bands.width, 0 <= half < 2
  require @bands.is_half(band, @number, half, whole), whole.is_cut_to(@start, rest)
  require @reaches(first, before, base, @turn_after(half))
  require after
    == if rest is some(stretch) {
      swept(before, window, stretch, 3 * stretch.sweeps)
    } else {
      before
    }

  claim @reaches(first, after, base, @turn_after(half + 1))

  prove every history: History {
    if @began_with(first, base, history) {
      @bands.holds(after, base, history, @number, @turn_after(half + 1))
    }
  } by {
    if rest is some(stretch) {
      if whole.time > @start {
        @bands.skips_turns(history, before, band, @number, 3 * whole.time, 3 * stretch.time)
      }

      @bands.rest_is_on_path(band, @number, whole, stretch)
      @bands.takes_turns(history, before, window, band, @number, stretch, 3 * stretch.sweeps)
    } else if whole.sweeps > 0 {
      @bands.skips_turns(history, before, band, @number, 3 * whole.time, @turn_after(half + 1))
    }
  }
}

// Whether that many of the round's bands have run, and the words after theirs haven't changed. The
// words start where the first band's do.
spec fn Round.has_run(self, before: [u64], after: [u64], count: Int) -> Bool {
  opaque
  end = count * 6 * @bands.width
  after.size == before.size
    and 0 <= end <= before.size
    and after[end..] == before[end..]
    and @advances(before[..end], after[..end], @bands.part_number(@first_band()))
}

proof fn Round.none_has_run(self, words: [u64]) { claim @has_run(words, words, 0) }

// Whether the word is beyond the walls, or in a part that has no band in this round.
spec fn Round.is_idle(self, number: Int) -> Bool {
  (movable, depth) = (@bands.layout.movable_span(), @bands.depth(@number, number))
  depth == @bands.depth(@number, number + 1)
    and (depth == 0 or number + 1 < 3 * movable.start or number >= 3 * movable.end)
}

proof fn Round.stays_idle(self, words: [u64], base: Int) {
  require every n in 0..words.size { @is_idle(base + n) }

  claim @advances(words, words, base)

  spec (first, last) = (@turn_after(0), @turn_after(2))
  prove every history: History {
    if @began_with(words, base, history) { @bands.holds(words, base, history, @number, last) }
  } by {
    prove every n in 0..words.size {
      words[n] == @bands.expected(history, @number, last, base + n)
    } by {
      @bands.word_is_idle(history, @number, first, last, base + n)
    }
  }
}

// Pieces that are side by side are moved on independently, so their order doesn't matter.
proof fn Round.pieces_join(self, before: [u64], after: [u64], base: Int, cut: Int) {
  require 0 <= cut <= before.size, after.size == before.size
  require @advances(before[..cut], after[..cut], base),
    @advances(before[cut..], after[cut..], base + cut)

  claim @advances(before, after, base)
}

type Planes = ([u64], [u64], [u64])

spec fn differ_within(before: [u64], after: [u64], start: Int, end: Int) -> Bool {
  0 <= start <= end <= before.size
    and after.size == before.size
    and every at in 0..before.size { start <= at < end or after[at] == before[at] }
}

proof fn Round.one_more_has_run(self, first: [u64], before: Planes, after: Planes, count: Size) {
  spec start = count * (2 * @bands.width)
  spec end = start + 2 * @bands.width
  spec was = woven(before.0, before.1, before.2)
  spec now = woven(after.0, after.1, after.2)

  require count < @band_count(),
    @has_run(first, was, count),
    before.1.size == before.0.size,
    before.2.size == before.0.size
  require differ_within(before.0, after.0, start, end),
    differ_within(before.1, after.1, start, end),
    differ_within(before.2, after.2, start, end)
  require @advances(
    woven(before.0[start..end], before.1[start..end], before.2[start..end]),
    woven(after.0[start..end], after.1[start..end], after.2[start..end]),
    3 * @bands.first_word(@first_band() + 2 * count),
  )

  claim @has_run(first, now, count + 1)

  @next_piece_joins(first, was, now, count)
}

proof fn Round.next_piece_joins(self, first: [u64], was: [u64], now: [u64], count: Int) {
  spec start = count * 6 * @bands.width
  spec end = start + 6 * @bands.width
  spec base = @bands.part_number(@first_band())

  require @has_run(first, was, count), differ_within(was, now, start, end)
  require @advances(was[start..end], now[start..end], base + start)

  claim @has_run(first, now, count + 1)

  prove now[end..] == first[end..]
  @pieces_join(first[..end], now[..end], base, start)
}

// The words before the first band's and after the last one's have nothing to do.
proof fn Round.rest_is_idle(self, number: Int) {
  spec start = @bands.part_number(@first_band())

  require number < start or number >= start + @band_count() * 6 * @bands.width

  claim @is_idle(number)

  spec last = @first_band() + 2 * @band_count()
  unfold @bands.depth(@number, number)
  unfold @bands.depth(@number, number + 1)
  unfold @bands.part_number(@first_band())
  if number < start {
    @bands.is_in_part(number, 0)
    @bands.is_flat_at_ends(0)
  } else {
    prove last == @bands.division.bands or last == @bands.division.bands + 1
    @bands.is_in_part(number, @bands.division.bands)
    @bands.is_in_part(number + 1, @bands.division.bands)
  }
}

proof fn Round.covers_the_room(self, before: [u64], after: [u64]) {
  spec start = 3 * @bands.part_start(@first_band())

  require start <= before.size,
    after.size == before.size,
    every n in 0..start { after[n] == before[n] }
  require @has_run(before[start..], after[start..], @band_count())

  claim @advances(before, after, @bands.base())

  spec base = @bands.part_number(@first_band())
  spec end = @band_count() * 6 * @bands.width
  prove base == @bands.base() + start
  unfold @has_run(before[start..], after[start..], @band_count())
  spec (head, tail) = (before[..start], before[start..][end..])
  prove every n in 0..head.size { @is_idle(@bands.base() + n) } by {
    @rest_is_idle(@bands.base() + n)
  }

  prove every n in 0..tail.size { @is_idle(base + end + n) }

  // Join the idle words at both ends to those that the bands have moved on.
  @stays_idle(head, @bands.base())
  @stays_idle(tail, base + end)
  @pieces_join(before[start..], after[start..], base, end)
  @pieces_join(before, after, @bands.base(), start)
}

// Whether the workspace's words are the stack's, as that round leaves them.
spec fn Bands.holds_after(self, words: [u64], history: History, round: Int) -> Bool {
  @holds(words, @base(), history, round, @end(round))
}

// Each site starts a round at the very turn where the round before left it.
proof fn Bands.rounds_meet(self, round: Int, number: Int) {
  require round >= 0

  claim @front(round + 1, @end(round + 1), number) == @front(round, @turn_after(round, 0), number)
}

proof fn Round.moves_on(self, before: [u64], after: [u64], history: History) {
  require history == @sweeper.history(history.first, @start), history.is_confined()
  require @bands.holds_after(before, history, @number + 1), @advances(before, after, @bands.base())

  claim @bands.holds_after(after, history, @number)

  spec (base, left_at, first) = (@bands.base(), @bands.end(@number + 1), @turn_after(0))
  prove every n in 0..before.size {
    before[n] == @bands.expected(history, @number, first, base + n)
  } by {
    @bands.rounds_meet(@number, base + n)
    @bands.rounds_meet(@number, base + n + 1)
  }

  unfold @bands.holds(before, base, history, @number, first)
}

proof fn Bands.holds_at_first(self, words: [u64], history: History, rounds: Int) {
  require history.start >= 0, (rounds - 1) * @division.sweeps_per_round >= history.start
  require every n in 0..words.size { words[n] == history.first.word(n - 3 * @shift) }

  claim @holds_after(words, history, rounds)
}

// If the planes are equal between two rounds, the lower one's words hold both stacks. That's so
// although some sites have had more turns than others, since each has had the same ones in both.
proof fn Bands.one_stands_for_both(
  self,
  lower: [u64],
  upper: [u64],
  low: History,
  high: History,
  round: Int,
) {
  require low.layout == @layout, high.layout == @layout, upper.size == lower.size
  require low.is_confined(), high.is_confined()
  require @holds_after(lower, low, round), @holds_after(upper, high, round)
  require 3 * (@shift + @layout.plane_size()) <= lower.size
  require every n in 3 * @shift..3 * (@shift + @layout.plane_size()) { lower[n] == upper[n] }

  claim @holds_after(lower, high, round)

  prove every n in 0..lower.size { lower[n] == upper[n] } by {
    spec number = @base() + n
    if number < 0 or number >= 3 * @layout.plane_size() {
      low.nothing_is_outside(@version(round, @end(round), number), number)
      high.nothing_is_outside(@version(round, @end(round), number), number)
    }
  }
}

// After the last round, every site is at time zero.
proof fn Bands.ends_at_last(self, stacks: Workspace, words: [u64], bits: Bits, history: History) {
  require stacks.layout == history.layout, stacks.shift == @shift
  require stacks.has(words, bits), @holds_after(words, history, 0)

  claim history.ends_as(bits)
}
