// What's on each of a room's triangles: the marks of a plan, or the floor that's laid around them.
import ./floor { Floor, Tile }
import ./hexagon { Axis, Hexagon, Site }
import ./triangle { Corner, Pointing, Triangle, half }

pub type Mark = bare | tile(Axis) | fixture | drain

pub fn Mark.is_fixture(self) -> Bool { self is :fixture | :drain }

pub type Chart { pub readonly room: Hexagon, marks: List<Mark> }

pub fn Chart.new(room: Hexagon) -> Chart {
  Chart { room, marks: List.filled(2 * room.slot_count(), Mark.bare) }
}

pub fn Chart.of(floor: Floor) -> Chart {
  var chart = Chart.new(floor.room())
  for axis in Axis.all { floor.each_tile(axis, tile => chart.lay(tile)) }
  chart
}

// Returns none beyond the walls.
pub fn Chart.at(self, triangle: Triangle) -> Mark? {
  if triangle.is_in(@room) { @marks[@slot(triangle)] } else { none }
}

pub fn Chart.is_bare(self, triangle: Triangle) -> Bool { @at(triangle) == :bare }

// Whether all six triangles at the site are bare. No other site can flip.
pub fn Chart.is_bare_around(self, site: Site) -> Bool {
  claim if result { @room.surrounds(site.x, site.y) }

  every sector in 0..6 { @is_bare(Corner { site, sector }.triangle()) }
}

pub fn Chart.has_fixture(self) -> Bool { @marks.any(mark => mark.is_fixture()) }

pub fn Chart.set(edit self, triangle: Triangle, mark: Mark) {
  require triangle.is_in(@room)

  @marks[@slot(triangle)] = mark
}

pub fn Chart.lay(edit self, tile: Tile) {
  for pointing in Pointing.all { @set(half(tile, pointing), :tile(tile.axis)) }
}

fn Chart.slot(self, triangle: Triangle) -> Int {
  2 * @room.slot(triangle.from) + Int(triangle.pointing)
}

// Visits the room's triangles a row at a time, going along i.
pub fn Chart.each<E>(self, visit: fn(Triangle, Mark) fails E) {
  for y in -@room.c..@room.b {
    for x in @room.first_x(y)..@room.last_x(y) + 1 {
      for pointing in Pointing.all {
        triangle = Triangle { from: Site { x, y }, pointing }
        if @at(triangle) is some(mark) { visit(triangle, mark) }
      }
    }
  }
}

// Visits the tiles that face one way, in the same order as a Floor does.
pub fn Chart.each_tile<E>(self, axis: Axis, visit: fn(Tile) fails E) {
  @each((triangle, mark) => {
    if mark == :tile(axis) and triangle.pointing is :down { visit(triangle.tile(axis)) }
  })
}

// The number of triangles that have this mark and point that way. A tile has one of each.
pub fn Chart.count(self, wanted: Mark, pointing: Pointing) -> Int {
  var count = 0
  @each((triangle, mark) => {
    if mark == wanted and triangle.pointing == pointing { count += 1 }
  })

  count
}
