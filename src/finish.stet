// Lays tiles on the bare triangles, and checks the whole floor.
import ./chart { Chart }
import ./hexagon { Site }
import ./triangle { Triangle }

// Returns the floor in which these sites have grout ahead of them along i. Any other step along i
// crosses a dark tile, and the triangles that are left in a row can only pair off with their next.
pub fn finish(kept: Chart, has_grout: fn(Site) -> Bool) -> Chart {
  claim completes(result, kept)

  var floor = copy kept
  kept.each((triangle, _) => {
    if not floor.is_bare(triangle) { return }
    dark = triangle.tile(:i)
    with_next = triangle.tile(if triangle.pointing is :up { :k } else { :j })
    floor.lay(if has_grout(dark.from) { with_next } else { dark })
  })

  if not completes(floor, kept) { panic("the floor doesn't fit its marks") }
  floor
}

// Whether the floor has all that was kept, and whole tiles on everything but the fixtures.
pub fn completes(floor: Chart, kept: Chart) -> Bool {
  room = kept.room
  floor.room == room and every y in -room.c..room.b {
    every x in room.first_x(y)..room.last_x(y) + 1 {
      is_complete_at(floor, kept, Triangle { from: Site { x, y }, pointing: :up })
        and is_complete_at(floor, kept, Triangle { from: Site { x, y }, pointing: :down })
    }
  }
}

// So the drain is just where it was marked, and not even half of a tile lies on it.
pub proof fn the_drain_is_left_clear(floor: Chart, kept: Chart, triangle: Triangle) {
  require completes(floor, kept), triangle.is_in(kept.room)

  claim (floor.at(triangle) == :drain) == (kept.at(triangle) == :drain)
  claim if floor.at(triangle) is some(:tile(axis)) { floor.at(triangle.across(axis)) != :drain }
}

fn is_complete_at(floor: Chart, kept: Chart, triangle: Triangle) -> Bool {
  mark = kept.at(triangle) else return true
  match floor.at(triangle) {
    some(:fixture) => mark is :fixture
    some(:drain) => mark is :drain
    some(:tile(axis)) =>
      (mark is :bare or mark == :tile(axis)) and floor.at(triangle.across(axis)) == :tile(axis)
    else => false
  }
}
