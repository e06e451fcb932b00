// Shares the sweeps among threads.
//
// Each thread flips a band of the floor, one sublattice at a time. That takes well under a
// microsecond, which is too little to wait for the others after. So the threads only meet between
// rounds of several sweeps, and each also works out the fringe of its neighbors' bands that can
// affect its own within a round. A coin doesn't depend on who asks for it, so they all get the same
// answers as one thread would.
import parallel
import ./coins { Time }
import ./layout { Layout, Span }
import ./sweep { Pair, Sweeper }

// How the work is divided. It affects only the speed.
pub data Plan { bands: Size where it > 0, sweeps_per_round: Size where it > 0 }

// A meeting of the threads takes about as long as flipping this many words.
const meeting_cost = 2000

// A thread with fewer words than this would save less time than its meetings and fringes take.
const min_band_words = 150

// A lone band has no fringe, so its rounds can be of any length.
const lone_round_sweeps = 10_000

// Longer rounds need fewer meetings but wider fringes. The total is least where they cost the same.
pub fn Plan.new(layout: Layout, threads: Int) -> Plan {
  require threads > 0

  bands = (layout.span().size() / min_band_words).clamp(1, threads)
  if bands == 1 { return Plan { bands, sweeps_per_round: lone_round_sweeps } }
  Plan { bands, sweeps_per_round: max((meeting_cost / layout.reach()).isqrt() / 3, 1) }
}

// A band is up to date only in its own words. Its copy for the other threads to read is up to date
// only at the edges of those, where their fringes reach. Each step writes to the headers of the
// pair's lists, so the padding keeps two threads' headers out of the same cache line.
type Band { own: Span, pair: Pair, padding: [u8; 128] = [0; 128] }

// Returns the stacks at time zero, if they were empty and full `start` sweeps before it.
pub fn run_from(sweeper: Sweeper, plan: Plan, start: Time) -> Pair {
  whole = sweeper.layout.span()
  fringe = fringe_for(sweeper.layout, plan.sweeps_per_round)
  var pair = Pair.empty_and_full(sweeper.layout)
  var bands = List.filled_by(plan.bands, n => Band { own: whole.part(n, plan.bands), pair })

  // A round reads one list of copies and writes the other, so it needs no locks.
  var edges = copy bands, next_edges = copy bands
  var time = start
  while time > 0 {
    sweeps = min(plan.sweeps_per_round, time)
    parallel.each_index(plan.bands, n => {
      edit band = bands[n]
      band.read_fringes(edges, band.own.widened(fringe, whole))
      band.run_round(sweeper, time, sweeps)
      band.write_edges(edit next_edges[n], fringe)
    })

    swap(edit edges, edit next_edges)
    time -= sweeps
  }

  gather(edit pair, bands, whole)
  pair
}

// How many words away a change can have an effect, within that many sweeps.
fn fringe_for(layout: Layout, sweeps: Size) -> Size { 3 * sweeps * layout.reach() }

// The fringe narrows at each step, as there are fewer steps left for it to have an effect in.
fn Band.run_round(edit self, sweeper: Sweeper, start: Time, sweeps: Size) {
  whole = sweeper.layout.span()
  var fringe = fringe_for(sweeper.layout, sweeps)
  for done in 0..sweeps {
    for sublattice in 0..3 {
      fringe -= sweeper.layout.reach()
      sweeper.flip_span(edit @pair, start - done, sublattice, @own.widened(fringe, whole))
    }
  }
}

fn Band.read_fringes(edit self, edges: [Band], wanted: Span) {
  gather(edit @pair, edges, Span { start: wanted.start, end: @own.start })
  gather(edit @pair, edges, Span { start: @own.end, end: wanted.end })
}

fn Band.write_edges(self, edit edges: Band, fringe: Size) {
  width = min(fringe, @own.size())
  edges.pair.copy_span(@pair, Span { start: @own.start, end: @own.start + width })
  edges.pair.copy_span(@pair, Span { start: @own.end - width, end: @own.end })
}

// Copies each of the wanted words from the band that owns it.
fn gather(edit pair: Pair, bands: [Band], wanted: Span) {
  for band in bands {
    if band.own.overlap(wanted) is some(common) { pair.copy_span(band.pair, common) }
  }
}
