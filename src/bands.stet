// Shares the sweeps among threads.
//
// Each thread flips a band of the floor, one sublattice at a time. That takes well under a
// microsecond, which is too little to wait for the others after. So the threads only meet between
// rounds of several sweeps, and each also works out the fringe of its neighbors' bands that can
// affect its own within a round. A coin doesn't depend on who asks for it, so they all get the same
// answers as one thread would.
import ./coins { Time }
import ./layout { Layout, Span }
import ./sweep { Pair, Sweeper }

// How the work is divided. It affects only the speed.
pub data Plan { bands: Size where it > 0, sweeps_per_round: Size where it > 0 }

// A meeting of the threads takes about as long as flipping this many words.
const meeting_cost = 2000

// A thread with fewer words than this would save less time than its meetings and fringes take.
const min_band_words = 64

// A lone band has no fringe, so its rounds can be of any length.
const lone_round_sweeps = 10_000

// Longer rounds need fewer meetings but wider fringes. The total is least where they cost the same.
pub fn Plan.new(layout: Layout, threads: Int) -> Plan {
  require threads > 0

  bands = (layout.span().size() / min_band_words).clamp(1, threads)
  if bands == 1 { return Plan { bands, sweeps_per_round: lone_round_sweeps } }
  Plan { bands, sweeps_per_round: max((meeting_cost / layout.reach()).isqrt() / 3, 1) }
}

// Between rounds, only the words in `own` are up to date.
type Band { own: Span, pair: Pair }

// Returns the stacks at time zero, if they were empty and full `start` sweeps before it.
pub fn run_from(sweeper: Sweeper, plan: Plan, start: Time) -> Pair {
  whole = sweeper.layout.span()
  var pair = Pair.empty_and_full(sweeper.layout)
  var bands = List.filled_by(plan.bands, n => Band { own: whole.part(n, plan.bands), pair })

  // A round reads one list and writes the other, so it needs no locks.
  var next = copy bands
  var time = start
  while time > 0 {
    sweeps = min(plan.sweeps_per_round, time)
    next.parallel_each((_, edit band) => band.run_round(sweeper, bands, time, sweeps))
    swap(edit bands, edit next)
    time -= sweeps
  }

  gather(edit pair, bands, whole)
  pair
}

// The fringe narrows at each step, as there are fewer steps left for it to have an effect in.
fn Band.run_round(edit self, sweeper: Sweeper, bands: [Band], start: Time, sweeps: Size) {
  whole = sweeper.layout.span()
  reach = sweeper.layout.reach()
  var fringe = 3 * sweeps * reach
  gather(edit @pair, bands, @own.widened(fringe, whole))
  for done in 0..sweeps {
    for sublattice in 0..3 {
      fringe -= reach
      sweeper.flip_span(edit @pair, start - done, sublattice, @own.widened(fringe, whole))
    }
  }
}

// Copies each of the wanted words from the band that owns it.
fn gather(edit pair: Pair, bands: [Band], wanted: Span) {
  for band in bands {
    common = band.own.overlap(wanted) else continue
    pair.lower.copy_span(band.pair.lower, common)
    pair.upper.copy_span(band.pair.upper, common)
  }
}
