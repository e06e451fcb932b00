// A finished floor, as the picture and the plan take it. It has two shapes, and both are needed.
//
// A Floor has one bit for each site, which says whether its level is odd. That keeps a large room
// small and quick to draw, and the proofs that its tiles are the stack's faces are about those
// bits. But it can only be a whole room of tiles. A fixture needn't be whole lozenges, and then has
// no levels, so a marked room takes a Chart, which has a mark for each triangle.
import ./chart { Chart }
import ./floor { Floor, Tile }
import ./hexagon { Axis, Hexagon }
import ./triangle { Triangle }

pub type Tiling = whole(Floor) | around_marks(floor: Chart, kept: read Chart)

pub fn Tiling.room(self) -> Hexagon {
  match self {
    :whole(floor) => floor.room()
    :around_marks(floor, _) => floor.room
  }
}

// Visits the tiles that face one way, a row at a time.
pub inline fn Tiling.each_tile<E>(self, axis: Axis, visit: fn(Tile) fails E) {
  match self {
    :whole(floor) => floor.each_tile(axis, visit)
    :around_marks(floor, _) => floor.each_tile(axis, visit)
  }
}

pub fn Tiling.has_fixture(self) -> Bool { self is :around_marks(floor, _) and floor.has_fixture() }

// Visits the triangles of the fixtures and the drain.
pub fn Tiling.each_fixture<E>(self, visit: fn(Triangle) fails E) {
  :around_marks(floor, _) = self else return
  floor.each((triangle, mark) => {
    if mark.is_fixture() { visit(triangle) }
  })
}
