// The grid's triangles, and the strips that they make in a plan.
//
// A plan is the picture turned a quarter turn clockwise. So x - y grows down the plan, and x + y
// grows to the left.
import ./floor { Tile }
import ./hexagon { Axis, Hexagon, Site }

// Which way a triangle points in the plan.
pub type Pointing = up | down

// Its sides are three steps ahead from `from`: along j, i and k if it points up, and along i, j and
// k if it points down.
pub data Triangle { from: Site, pointing: Pointing }

pub fn Triangle.corners(self) -> [Site; 3] {
  [@from, @from.ahead(if @pointing is :up { :j } else { :i }), @from.behind(:k)]
}

// The tile that covers this triangle and the one across its side along the axis.
pub fn Triangle.tile(self, axis: Axis) -> Tile {
  from = match (axis, @pointing) {
    (:i, :down) | (:j, :up) => @from
    (:i, :up) => @from.ahead(:j)
    (:j, :down) => @from.ahead(:i)
    (:k, _) => @from.behind(:k)
  }

  Tile { from, axis }
}

// The half of a tile that points that way.
pub fn half(tile: Tile, pointing: Pointing) -> Triangle {
  claim result.pointing == pointing, result.tile(tile.axis) == tile

  from = match (tile.axis, pointing) {
    (:i, :down) | (:j, :up) => tile.from
    (:i, :up) => tile.from.behind(:j)
    (:j, :down) => tile.from.behind(:i)
    (:k, _) => tile.from.ahead(:k)
  }

  Triangle { from, pointing }
}

// The triangle on the other side of this one's side along the axis.
pub fn Triangle.across(self, axis: Axis) -> Triangle {
  half(@tile(axis), if @pointing is :up { :down } else { :up })
}

pub fn Triangle.is_in(self, room: Hexagon) -> Bool {
  [first, second, third] = @corners()
  room.has(first) and room.has(second) and room.has(third)
}

// The six triangles around a site are its sectors. They go clockwise, and each starts at an edge
// that leaves the site: ahead along i, behind along k, ahead along j, and so on.
pub type Sector = Int where 0 <= it < 6

// A corner of one triangle.
pub data Corner { site: Site, sector: Sector }

pub fn Corner.triangle(self) -> Triangle {
  from = match @sector {
    0 | 1 => @site
    2 => @site.behind(:i)
    3 | 4 => @site.ahead(:k)
    else => @site.behind(:j)
  }

  Triangle { from, pointing: if @sector % 2 == 0 { :down } else { :up } }
}

// The corner at the same site that's this many sectors further on.
pub fn Corner.turned(self, turns: Int) -> Corner {
  Corner { ..self, sector: (@sector + turns).floor_mod(6) }
}

// The same triangle's next corner, at the far end of the edge where this sector starts.
pub fn Corner.next(self) -> Corner {
  claim result.triangle() == @triangle()

  site = match @sector {
    0 => @site.ahead(:i)
    1 => @site.behind(:k)
    2 => @site.ahead(:j)
    3 => @site.behind(:i)
    4 => @site.ahead(:k)
    else => @site.behind(:j)
  }

  Corner { site, sector: (@sector + 2) % 6 }
}

// A line of the plan. The triangles that point down have their top side where x - y is `top`.
pub type Strip { top: Int, first_center: Int, pub readonly indent: Size, pub readonly size: Size }

pub fn strip_count(room: Hexagon) -> Size { room.a + room.b }

// Strips count from 0, at the top of the plan.
pub fn Strip.new(room: Hexagon, number: Size) -> Strip {
  require number < strip_count(room)

  top = number - room.b
  first_center = min(2 * room.a - top - 1, 2 * room.b + top)
  last_center = max(top, -top - 1) + 1 - 2 * room.c
  Strip {
    top,
    first_center,
    indent: room.a + room.b - 1 - first_center,
    size: first_center + 1 - last_center,
  }
}

// Triangles count from 0, at the left. A triangle's center is where x + y is 1 more than at `from`.
pub fn Strip.triangle(self, number: Int) -> Triangle {
  sum = @first_center - number - 1
  pointing: Pointing = if (sum + @top).floor_mod(2) == 0 { :down } else { :up }
  x = (sum + @top + 1).floor_div(2)
  Triangle { from: Site { x, y: sum - x }, pointing }
}
