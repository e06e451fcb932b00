// Runs the fast code with no bands. Its sweeps are compared with the plain version, and bands with
// it.
import ./layout { lanes }
import ./sweep { Edge, Pair, Stretch, Sweeper, Window }

pub fn sweep_whole(sweeper: Sweeper, edit pair: Pair, time: Int) {
  span = sweeper.layout.span()
  (left, right) = (Edge { number: 3 * span.start }, Edge { number: 3 * (span.end + lanes) })
  whole = Stretch { time, sweeps: 1, left, right }
  stretches = [whole, Stretch { ..whole, sweeps: 0 }]
  window = Window { first_word: 0, misalignment: 0, stretches }
  pair.edit_planes(0, (a, b, c, d, e, f) => {
    sweeper.run(window, edit a, edit b, edit c, edit d, edit e, edit f)
  })
}
