// Shares the sweeps among threads.
//
// Each thread flips a band of the floor, one sublattice at a time. That takes well under a
// microsecond, which is too little to wait for the others after. But a band that narrows at each
// turn, by the distance between neighbors, needs nothing from outside it. And once the bands on
// both sides have done that, the one between them has all that it needs to widen into the gap.
//
// So the even and the odd bands take rounds in turn. In its round, a band widens for some sweeps,
// and then narrows for as many again. Time runs down this picture, and the numbers are rounds:
//
//     11111111 22 11111111111 22222
//     111111 222222 1111111 2222222
//     1111 2222222222 111 222222222
//     3333 2222222222 333 222222222
//     333333 222222 3333333 2222222
//     33333333 22 33333333333 22222
//
// Each site still takes its turns between those of its neighbors, so the answers are the same as
// for whole sweeps. Nothing is copied between threads, and a band stays in its core's nearest
// cache.
part proofs/fronts, proofs/rounds

import parallel
import ./coins { Time, bands_share_coins }
import ./layout { Bits, Layout, lanes }
import ./pair { Pair }
import ./proofs/history { History }
import ./proofs/words { flipped, flipped_word, is_flipped, new_steps, swept, woven }
import ./stretch { Edge, Stretch, Window, word_beyond }
import ./sweep { Sweeper }
import ./workspace { Workspace }

// How the work is divided. It affects only the speed.
pub data Division { bands: Size where it > 0, sweeps_per_round: Size where it > 0 }

// A meeting of the threads takes about as long as a sweep of this many words, and a band's two
// edges add about this many to each sweep.
const meeting_cost = 2000
const edges_cost = 12

// The processor reads ahead of a loop, and would take cache lines from the next thread if that were
// within this many words.
const gap = 8

// A band of this width works in 36 KB, which about fills a core's nearest cache.
const cached_band_width = 384

// Bands aren't made narrower for the cache's sake if their rounds would be shorter than this.
const short_round_sweeps = 8

// A lone band never narrows, so its rounds can be of any length.
const lone_round_sweeps = 64

// Uses as many of the threads as are likely to save time.
pub fn Division.new(layout: Layout, threads: Int) -> Division {
  require threads > 0

  words = layout.movable_span().size()
  var best = Division { bands: 1, sweeps_per_round: lone_round_sweeps }, least_cost = words
  if words > 2 * cached_band_width { best = Division.shared_by(layout, 1) else best }
  for workers in 2..threads + 1 {
    division = Division.shared_by(layout, workers) else break
    cost =
      (words + division.bands * edges_cost) / workers + meeting_cost / division.sweeps_per_round
    if cost < least_cost { (best, least_cost) = (division, cost) }
  }

  best
}

// Each worker gets as many even bands as odd ones, and the rounds are as long as those allow.
// Returns none if the bands would be too narrow for even one sweep.
fn Division.shared_by(layout: Layout, workers: Size) -> Division? {
  words = layout.movable_span().size()
  widest = max(cached_band_width, width_for(layout, short_round_sweeps))
  bands = 2 * workers * words.ceil_div(2 * workers * widest)
  spare = try Size.of(words.ceil_div(bands).round_up(lanes) - gap - width_for(layout, 1))
  Division { bands, sweeps_per_round: 1 + spare / layout.neighbor_distance() }
}

// How many times in a run to look whether the stacks have met.
const comparisons = 100

// Returns the stacks at time zero, if they were this pair `start` sweeps before it.
pub fn run_from(sweeper: Sweeper, division: Division, pair: Pair, start: Time) -> Pair {
  spec low = sweeper.history(pair.lower, start)
  spec high = sweeper.history(pair.upper, start)
  proved require low.is_confined(), high.is_confined()

  // However the work is divided, and whenever the upper stack is dropped, each stack ends as it
  // would if all of its sites took each turn together.
  claim low.ends_as(result.lower), high.ends_as(result.upper)

  layout = sweeper.layout
  bands = Bands.new(layout, division)
  size = bands.part_start(division.bands + 1)
  proof unfold low.is_confined()
  proof unfold high.is_confined()
  var stacks = Workspace.new(layout, pair, bands.shift, size)
  rounds = start.ceil_div(division.sweeps_per_round) + 1
  rounds_per_comparison = rounds.ceil_div(comparisons)
  proof bands.holds_at_first(stacks.words(0), low, rounds)
  proof bands.holds_at_first(stacks.words(1), high, rounds)
  for number in reverse 0..rounds {
    invariant stacks.layout == layout, stacks.shift == bands.shift
    invariant bands.holds_after(stacks.words(0), low, number)
    invariant bands.holds_after(stacks.upper_words(), high, number)

    round = Round { sweeper, bands, number, start }
    spec was = stacks
    round.run(edit stacks)
    proof round.moves_on(was.words(0), stacks.words(0), low)
    proof round.moves_on(was.upper_words(), stacks.upper_words(), high)
    if number % rounds_per_comparison == 0 {
      spec apart = stacks
      stacks.compare()
      proof if stacks.have_met and not apart.have_met {
        bands.one_stands_for_both(apart.words(0), apart.words(1), low, high, number)
      }
    }
  }

  ends = stacks.pair()
  proof bands.ends_at_last(stacks, stacks.words(0), ends.lower, low)
  proof bands.ends_at_last(stacks, stacks.upper_words(), ends.upper, high)
  ends
}

// Rounds count backward, as times do.
type Round { sweeper: read Sweeper, bands: Bands, number: Size, start: Time }
  claim @bands.layout == @sweeper.layout

// The round's bands are every second one, from this one on.
fn Round.first_band(self) -> Size { @number % 2 }

fn Round.band_count(self) -> Size { (@bands.division.bands - @first_band()).ceil_div(2) }

fn Round.run(self, edit stacks: Workspace) {
  spec base = @bands.base()
  claim stacks.layout == old stacks.layout, stacks.shift == old stacks.shift
  claim stacks.have_met == old stacks.have_met
  claim @advances((old stacks).words(0), stacks.words(0), base)
  claim stacks.have_met or @advances((old stacks).words(1), stacks.words(1), base)

  (have_met, start) = (stacks.have_met, @bands.part_start(@first_band()))
  spec was = stacks
  stacks.edit_planes(start, (lower_0, lower_1, lower_2, upper_0, upper_1, upper_2) => {
    @run_bands(
      have_met,
      edit lower_0,
      edit lower_1,
      edit lower_2,
      edit upper_0,
      edit upper_1,
      edit upper_2,
    )
  })

  // The words outside the bands have nothing to do in this round.
  proof {
    was.words_from_start(0, start)
    stacks.words_from_start(0, start)
    prove every n in 0..3 * start { stacks.words(0)[n] == was.words(0)[n] }
    @covers_the_room(was.words(0), stacks.words(0))
    if not have_met {
      was.words_from_start(1, start)
      stacks.words_from_start(1, start)
      prove every n in 0..3 * start { stacks.words(1)[n] == was.words(1)[n] }
      @covers_the_room(was.words(1), stacks.words(1))
    }
  }
}

// The planes start where the first band's do.
fn Round.run_bands(
  self,
  have_met: Bool,
  edit lower_0: [u64],
  edit lower_1: [u64],
  edit lower_2: [u64],
  edit upper_0: [u64],
  edit upper_1: [u64],
  edit upper_2: [u64],
) {
  require lower_1.size == lower_0.size, lower_2.size == lower_0.size
  require upper_0.size == lower_0.size, upper_1.size == lower_0.size, upper_2.size == lower_0.size

  spec lower = woven(old lower_0, old lower_1, old lower_2)
  spec upper = woven(old upper_0, old upper_1, old upper_2)
  claim @has_run(lower, woven(lower_0, lower_1, lower_2), @band_count())
  claim have_met or @has_run(upper, woven(upper_0, upper_1, upper_2), @band_count())

  size = 2 * @bands.width

  // Each band moves its own words on, and leaves the others alone.
  proof {
    @none_has_run(lower)
    @none_has_run(upper)
  }

  parallel.each_index(@band_count(), n => {
    // The bands before this one have run, and the rest of the words are as they were.
    invariant @has_run(lower, woven(lower_0, lower_1, lower_2), n)
    invariant have_met or @has_run(upper, woven(upper_0, upper_1, upper_2), n)

    spec (low, high) = ((lower_0, lower_1, lower_2), (upper_0, upper_1, upper_2))
    @run_band(
      @first_band() + 2 * n,
      have_met,
      edit lower_0.chunk(n, size),
      edit lower_1.chunk(n, size),
      edit lower_2.chunk(n, size),
      edit upper_0.chunk(n, size),
      edit upper_1.chunk(n, size),
      edit upper_2.chunk(n, size),
    )
    proof @one_more_has_run(lower, low, (lower_0, lower_1, lower_2), n)
    proof if not have_met {
      @one_more_has_run(upper, high, (upper_0, upper_1, upper_2), n)
    }
  })
}

// The planes are the band's two parts.
fn Round.run_band(
  self,
  band: Size,
  have_met: Bool,
  edit lower_0: [u64],
  edit lower_1: [u64],
  edit lower_2: [u64],
  edit upper_0: [u64],
  edit upper_1: [u64],
  edit upper_2: [u64],
) {
  require band < @bands.division.bands, band % 2 == @first_band(), lower_0.size == 2 * @bands.width
  require lower_1.size == lower_0.size, lower_2.size == lower_0.size
  require upper_0.size == lower_0.size, upper_1.size == lower_0.size, upper_2.size == lower_0.size

  spec lower = woven(old lower_0, old lower_1, old lower_2)
  spec upper = woven(old upper_0, old upper_1, old upper_2)
  spec base = 3 * @bands.first_word(band)
  claim @advances(lower, woven(lower_0, lower_1, lower_2), base)
  claim have_met or @advances(upper, woven(upper_0, upper_1, upper_2), base)

  first_word = @bands.first_word(band)
  for half, whole in @bands.stretches(band, @number) {
    // The band's words have got as far as the start of this stretch.
    invariant @reaches(lower, woven(lower_0, lower_1, lower_2), base, @turn_after(half))
    invariant have_met or @reaches(upper, woven(upper_0, upper_1, upper_2), base, @turn_after(half))

    spec (low, high) = (woven(lower_0, lower_1, lower_2), woven(upper_0, upper_1, upper_2))
    if whole.since(@start) is some(stretch) {
      proof @bands.rest_is_on_path(band, @number, whole, stretch)
      proof @bands.keeps_margins(@sweeper, band, @number, stretch)
      @sweeper.run(
        stretch,
        first_word,
        have_met,
        edit lower_0,
        edit lower_1,
        edit lower_2,
        edit upper_0,
        edit upper_1,
        edit upper_2,
      )
    }

    proof @one_more_stretch(
      lower,
      low,
      woven(lower_0, lower_1, lower_2),
      band,
      half,
      whole,
      whole.since(@start),
    )
    proof if not have_met {
      @one_more_stretch(
        upper,
        high,
        woven(upper_0, upper_1, upper_2),
        band,
        half,
        whole,
        whole.since(@start),
      )
    }
  }
}

// Where the bands are. The planes are shifted along and cut into parts of `width` words. Band n
// has parts n and n + 1 to itself in its rounds, and each of its edges moves within one of those.
type Bands { layout: Layout, division: Division, width: Size, shift: Size }
  claim @width % lanes == 0, @width >= 4 * @layout.margin() + 2 * lanes
  claim @division.bands == 1 or @width >= width_for(@layout, @division.sweeps_per_round)
  // The parts hold all that can move, with a margin at each end.
  claim (@layout.movable_span().start + @shift) % lanes == 0
  claim @layout.movable_span().start + @shift >= 2 * @layout.margin()
  claim @layout.movable_span().end + @shift <= (@division.bands + 1) * @width - @layout.margin()

// The room's middle goes where the middle edge is on average, so that the first and last bands have
// as much to do as each other. Even a narrow part has room for the three groups that a turn takes.
fn Bands.new(layout: Layout, division: Division) -> Bands {
  claim result.layout == layout, result.division == division

  movable = layout.movable_span()
  used = if division.bands == 1 {
    movable.size()
  } else {
    width_for(layout, division.sweeps_per_round)
  }

  share = max(movable.size().ceil_div(division.bands), 4 * layout.margin() + 2 * lanes)
  width = max(share, used).round_up(lanes)
  start = (division.bands * width + used - movable.size()) / 2
  Bands {
    layout,
    division,
    width,
    shift: max(start, 2 * layout.margin()).round_up(lanes) - movable.start,
  }
}

// A cache line starts just after each part's margin, so that a group of lanes fills one.
fn Bands.part_start(self, part: Size) -> Size { @layout.margin() % lanes + part * @width }

// The layout's word at which a band's parts start.
fn Bands.first_word(self, band: Size) -> Int { @part_start(band) - @shift }

// How many numbers an edge moves by, between the first and last turns of that many sweeps.
fn travel(layout: Layout, sweeps: Size) -> Int { (3 * sweeps - 1) * layout.neighbor_distance() }

// The narrowest part in which an edge can keep moving for that many sweeps.
fn width_for(layout: Layout, sweeps: Size) -> Size {
  travel(layout, sweeps).ceil_div(3) + 2 * layout.margin()
}

// What a band does in a round: it widens, and then narrows.
fn Bands.stretches(self, band: Size, round: Size) -> [Stretch; 2] {
  claim every half, stretch in result { @is_half(band, round, half, stretch) }

  sweeps = @division.sweeps_per_round
  speed = i16(@layout.neighbor_distance())
  near = 3 * @layout.margin()
  forth = Edge { number: near, speed }
  back = Edge { number: near + travel(@layout, sweeps), speed: -speed }
  [@stretch(band, (round + 1) * sweeps, back, forth), @stretch(band, round * sweeps, forth, back)]
}

// Takes each edge's path within its own part. An edge with no band beyond it stays at the wall.
// A lone band gets at least the three groups that a turn takes.
fn Bands.stretch(self, band: Size, time: Time, left: Edge, right: Edge) -> Stretch {
  (movable, margin) = (@layout.movable_span(), @layout.margin())
  left_wall = min(movable.start - @first_word(band), @width - margin)
  right_wall = max(movable.end - @first_word(band), max(@width + margin, left_wall + 3 * lanes))
  Stretch {
    time,
    sweeps: min(@division.sweeps_per_round, time),
    left: if band == 0 { Edge { number: 3 * left_wall } } else { left },
    right: if band == @division.bands - 1 {
      Edge { number: 3 * right_wall }
    } else {
      Edge { ..right, number: 3 * @width + right.number }
    },
  }
}
