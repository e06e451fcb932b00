// Runs the fast code with no bands. Its sweeps are compared with the plain version, and bands with
// it.
import ./layout { lanes }
import ./pair { Pair }
import ./stretch { Edge, Stretch }
import ./sweep { Sweeper }
import ./workspace { Workspace }

pub fn sweep_whole(sweeper: Sweeper, edit pair: Pair, time: Int) {
  margin = sweeper.layout.margin()
  size = max(sweeper.layout.plane_size().round_up(lanes), 3 * lanes)
  (left, right) = (Edge { number: 3 * margin }, Edge { number: 3 * (margin + size) })
  whole = Stretch { time, sweeps: 1, left, right }
  var stacks = Workspace.new(sweeper.layout, pair, margin, size + 2 * (margin + lanes))
  stacks.edit_planes(0, (a, b, c, d, e, f) => {
    sweeper.run(whole, -margin, false, edit a, edit b, edit c, edit d, edit e, edit f)
  })

  pair = stacks.pair()
}
