// Counts the floors that have the drain at each of its levels.
//
// Cut the room along the grid's rows. The tiles that no row cuts through make paths, which go from
// grout in one row to grout in the next, by one of two steps. They never meet, and they begin and
// end at the edge of the bare floor. Each floor is one way to lay the paths, and the drain is a
// cube higher for each path that passes before it in its row.
//
// By the Lindström-Gessel-Viennot lemma, the ways for the paths to reach some places in a row are a
// minor of one matrix. So the paths are followed from both ends of the room to the drain's row, and
// the two matrices' minors are paired there. All floors get the same sign. That's because the other
// marks are joined to a wall, and a path that ends at the drain begins again just across it.
import big { Nat }
import ./chart { Chart }
import ./floor { Tile }
import ./hexagon { Axis, Hexagon, Site }
import ./matrix { Matrix, unit_row }
import ./modular { Prime, magnitudes }
import ./triangle { half }

// Returns the counts from the drain's lowest level to its highest. There has to be some floor.
pub fn floors_by_level(kept: Chart, drain: Tile) -> List<Nat> {
  view = View.of(kept)
  corner = view.place_of(drain.from)
  forward = view.journey(-view.room.c, corner.y, 1)
  var backward = view.journey(view.room.b, corner.y, -1)

  // The paths that begin or end in the drain's row do so just once, on the way forward.
  edit meeting = backward[backward.size - 1]
  meeting = Crossing { ..meeting, ends: [], beginnings: [] }

  // Each step of a path is a choice of two.
  counts = magnitudes(step_count(forward) + step_count(backward), prime => {
    (one, other) = (try follow(forward, prime), try follow(backward, prime))
    one.paired_minors(other, corner.x - view.room.first_x(corner.y))
  })

  counts.filter(count => not count.is_zero())
}

// The room, turned so that this axis takes the place of i, and the rows go along it.
type View { kept: read Chart, axis: Axis, room: Hexagon }

// A path begins at each tile along the first row, so that should be the shortest wall.
fn View.of(kept: Chart) -> View {
  Hexagon { a, b, c } = kept.room
  if a <= min(b, c) { return View { kept, axis: :i, room: kept.room } }
  if b <= c {
    return View { kept, axis: :j, room: Hexagon { a: b, b: c, c: a } }
  }

  View { kept, axis: :k, room: Hexagon { a: c, b: a, c: b } }
}

fn View.place_of(self, site: Site) -> Site {
  claim @site_at(result) == site

  match @axis {
    :i => site
    :j => Site { x: site.y - site.x, y: -site.x }
    :k => Site { x: -site.y, y: site.x - site.y }
  }
}

fn View.site_at(self, place: Site) -> Site {
  (next, _) = @axis.others()
  Site { x: place.x * @axis.dx + place.y * next.dx, y: place.x * @axis.dy + place.y * next.dy }
}

// What happens to the paths at a row. A column is one of its sites' steps along it.
type Crossing {
  width: Size,
  starts_sooner: Bool,  // whether it starts half a step before the last row, or half a step after
  blocked: List<Size> = [],
  ends: List<Size> = [],
  beginnings: List<Size> = [],
}

// The rows from the first to the last. The direction is 1 if y grows, and otherwise -1.
fn View.journey(self, first: Int, last: Int, direction: Int) -> List<Crossing> {
  List.filled_by((last - first) * direction + 1, n => @crossing(first + n * direction, direction))
}

fn View.crossing(self, y: Int, direction: Int) -> Crossing {
  (first_x, is_forward) = (@room.first_x(y), direction == 1)
  var crossing = Crossing {
    width: @room.last_x(y) - first_x,
    starts_sooner: 2 * (first_x - @room.first_x(y - direction)) < direction,
  }

  for column in 0..crossing.width {
    tile = Tile { from: @site_at(Site { x: first_x + column, y }), axis: @axis }
    behind = half(tile, if is_forward { :up } else { :down })
    (can_arrive, can_leave) = (@kept.is_bare(behind), @kept.is_bare(behind.across(@axis)))
    if not can_arrive { crossing.blocked.push(column) }
    if can_arrive and not can_leave { crossing.ends.push(column) }
    if can_leave and not can_arrive { crossing.beginnings.push(column) }
  }

  crossing
}

fn step_count(journey: [Crossing]) -> Size {
  var paths = 0, steps = 0
  for crossing in journey {
    steps += paths
    paths += crossing.beginnings.size - crossing.ends.size
  }

  steps
}

// The minors count the ways for the paths to be in those columns of the last row. Returns none if
// the prime divides them all.
fn follow(journey: [Crossing], prime: Prime) -> Matrix? {
  var paths = Matrix { prime }
  for crossing in journey {
    for edit row in paths.rows {
      if crossing.starts_sooner { row.insert(0, 0) }
      row.push(0)
      prime.add_neighbors(edit row[..crossing.width + 1])
      row.truncate(crossing.width)
      for column in crossing.blocked { row[column] = 0 }
    }

    for column in crossing.ends {
      if not paths.take_out(column) { return none }
    }

    for column in crossing.beginnings { paths.rows.push(unit_row(crossing.width, column)) }
  }

  paths
}
