// Shares the sweeps among threads.
//
// Each thread flips a band of the floor, one sublattice at a time. That takes well under a
// microsecond, which is too little to wait for the others after. But a band that narrows at each
// turn, by the distance between neighbors, needs nothing from outside it. And once the bands on
// both sides have done that, the one between them has all that it needs to widen into the gap.
//
// So the even and the odd bands take rounds in turn. In its round, a band widens for some sweeps,
// and then narrows for as many again. Time runs down this picture, and the numbers are rounds:
//
//     11111111 22 11111111111 22222
//     111111 222222 1111111 2222222
//     1111 2222222222 111 222222222
//     3333 2222222222 333 222222222
//     333333 222222 3333333 2222222
//     33333333 22 33333333333 22222
//
// Each site still takes its turns between those of its neighbors, so the answers are the same as
// for whole sweeps. Nothing is copied between threads, and a band stays in its core's nearest
// cache.
import parallel
import ./coins { Time }
import ./layout { Layout, lanes }
import ./pair { Pair }
import ./stretch { Edge, Stretch }
import ./sweep { Sweeper }
import ./workspace { Workspace }

// How the work is divided. It affects only the speed.
pub data Plan { bands: Size where it > 0, sweeps_per_round: Size where it > 0 }

// A meeting of the threads takes about as long as a sweep of this many words, and a band's two
// edges add about this many to each sweep.
const meeting_cost = 2000
const edges_cost = 12

// The processor reads ahead of a loop, and would take cache lines from the next thread if that were
// within this many words.
const gap = 8

// A band of this width works in 36 KB, which about fills a core's nearest cache.
const cached_band_width = 384

// Bands aren't made narrower for the cache's sake if their rounds would be shorter than this.
const short_round_sweeps = 8

// A lone band never narrows, so its rounds can be of any length.
const lone_round_sweeps = 64

// Uses as many of the threads as are likely to save time.
pub fn Plan.new(layout: Layout, threads: Int) -> Plan {
  require threads > 0

  words = layout.movable_span().size()
  var best = Plan { bands: 1, sweeps_per_round: lone_round_sweeps }, least_cost = words
  if words > 2 * cached_band_width { best = Plan.shared_by(layout, 1) else best }
  for workers in 2..threads + 1 {
    plan = Plan.shared_by(layout, workers) else break
    cost = (words + plan.bands * edges_cost) / workers + meeting_cost / plan.sweeps_per_round
    if cost < least_cost { (best, least_cost) = (plan, cost) }
  }

  best
}

// Each worker gets as many even bands as odd ones, and the rounds are as long as those allow.
// Returns none if the bands would be too narrow for even one sweep.
fn Plan.shared_by(layout: Layout, workers: Size) -> Plan? {
  words = layout.movable_span().size()
  widest = max(cached_band_width, width_for(layout, short_round_sweeps))
  bands = 2 * workers * words.ceil_div(2 * workers * widest)
  spare = try Size.of(words.ceil_div(bands).round_up(lanes) - gap - width_for(layout, 1))
  Plan { bands, sweeps_per_round: 1 + spare / layout.neighbor_distance() }
}

// How many times in a run to look whether the stacks have met.
const comparisons = 100

// Returns the stacks at time zero, if they were empty and full `start` sweeps before it.
pub fn run_from(sweeper: Sweeper, plan: Plan, start: Time) -> Pair {
  layout = sweeper.layout
  bands = Bands.new(layout, plan)
  size = bands.part_start(plan.bands + 1)
  var stacks = Workspace.new(layout, Pair.empty_and_full(layout), bands.shift, size)
  rounds = start.ceil_div(plan.sweeps_per_round) + 1
  rounds_per_comparison = rounds.ceil_div(comparisons)
  for round in reverse 0..rounds {
    run_round(sweeper, bands, edit stacks, round, start)
    if round % rounds_per_comparison == 0 { stacks.compare() }
  }

  stacks.pair()
}

// Rounds count backward, as times do.
fn run_round(sweeper: Sweeper, bands: Bands, edit stacks: Workspace, round: Size, start: Time) {
  first_band = round % 2
  size = 2 * bands.width
  have_met = stacks.have_met
  stacks.edit_planes(
    bands.part_start(first_band),
    (lower_0, lower_1, lower_2, upper_0, upper_1, upper_2) => {
      parallel.each_index((bands.plan.bands - first_band).ceil_div(2), n => {
        band = first_band + 2 * n
        for stretch in bands.stretches(band, round) {
          sweeper.run(
            stretch.since(start) else continue,
            bands.part_start(band) - bands.shift,
            have_met,
            edit lower_0.chunk(n, size),
            edit lower_1.chunk(n, size),
            edit lower_2.chunk(n, size),
            edit upper_0.chunk(n, size),
            edit upper_1.chunk(n, size),
            edit upper_2.chunk(n, size),
          )
        }
      })
    },
  )
}

// Where the bands are. The planes are shifted along and cut into parts of `width` words. Band n
// has parts n and n + 1 to itself in its rounds, and each of its edges moves within one of those.
type Bands { layout: Layout, plan: Plan, width: Size, shift: Size }

// The room's middle goes where the middle edge is on average, so that the first and last bands have
// as much to do as each other. Even a narrow part has room for the three groups that a turn takes.
fn Bands.new(layout: Layout, plan: Plan) -> Bands {
  movable = layout.movable_span()
  used = if plan.bands == 1 { movable.size() } else { width_for(layout, plan.sweeps_per_round) }
  share = max(movable.size().ceil_div(plan.bands), 4 * layout.margin() + 2 * lanes)
  width = max(share, used).round_up(lanes)
  start = (plan.bands * width + used - movable.size()) / 2
  Bands {
    layout,
    plan,
    width,
    shift: max(start, 2 * layout.margin()).round_up(lanes) - movable.start,
  }
}

// A cache line starts just after each part's margin, so that a group of lanes fills one.
fn Bands.part_start(self, part: Size) -> Size { @layout.margin() % lanes + part * @width }

// How many numbers an edge moves by, between the first and last turns of that many sweeps.
fn travel(layout: Layout, sweeps: Size) -> Int { (3 * sweeps - 1) * layout.neighbor_distance() }

// The narrowest part in which an edge can keep moving for that many sweeps.
fn width_for(layout: Layout, sweeps: Size) -> Size {
  travel(layout, sweeps).ceil_div(3) + 2 * layout.margin()
}

// What a band does in a round: it widens, and then narrows.
fn Bands.stretches(self, band: Size, round: Size) -> [Stretch; 2] {
  sweeps = @plan.sweeps_per_round
  speed = i16(@layout.neighbor_distance())
  near = 3 * @layout.margin()
  forth = Edge { number: near, speed }
  back = Edge { number: near + travel(@layout, sweeps), speed: -speed }
  [@stretch(band, (round + 1) * sweeps, back, forth), @stretch(band, round * sweeps, forth, back)]
}

// Takes each edge's path within its own part. An edge with no band beyond it stays at the wall.
fn Bands.stretch(self, band: Size, time: Time, left: Edge, right: Edge) -> Stretch {
  movable = @layout.movable_span()
  shift = @shift - @part_start(band)
  left_wall = min(movable.start + shift, @width - @layout.margin())
  right_wall = max(movable.end + shift, max(@width + @layout.margin(), left_wall + 3 * lanes))
  Stretch {
    time,
    sweeps: min(@plan.sweeps_per_round, time),
    left: if band == 0 { Edge { number: 3 * left_wall } } else { left },
    right: if band == @plan.bands - 1 {
      Edge { number: 3 * right_wall }
    } else {
      Edge { ..right, number: 3 * @width + right.number }
    },
  }
}
