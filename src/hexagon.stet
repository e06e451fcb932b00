// The room: a hexagon on a grid of triangles.
//
// Picture a box of a by b by c cubes, seen along its diagonal. Its outline is the hexagon, and the
// point (i, j, k) in the box appears at the site (i - k, j - k) of the grid.

// The limit keeps all arithmetic on sites in range. Time runs out long before a room reaches it.
pub type Side = Int where 1 <= it <= 65_535

// Opposite walls have the same length.
pub data Hexagon { a: Side, b: Side, c: Side }

// A point of the grid, where the corners of tiles meet.
pub data Site { x: Int, y: Int }

// The three edges of a cube, as steps on the grid. A site has six neighbors: one ahead of it along
// each axis, and one behind.
pub table Axis | dx: Int | dy: Int {
  i            | 1       | 0
  j            | 0       | 1
  k            | -1      | -1
}

pub table Axis.others(self) -> (Axis, Axis) {
  :i => (:j, :k)
  :j => (:k, :i)
  :k => (:i, :j)
}

pub fn Site.ahead(self, axis: Axis) -> Site { Site { x: @x + axis.dx, y: @y + axis.dy } }

pub fn Site.behind(self, axis: Axis) -> Site { Site { x: @x - axis.dx, y: @y - axis.dy } }

// Whether the site is in the room or on a wall.
pub fn Hexagon.has(self, site: Site) -> Bool {
  claim result == @contains(site.x, site.y)

  -@c <= site.x <= @a and -@c <= site.y <= @b and -@b <= site.x - site.y <= @a
}

// Visits every site that the room has, a row at a time.
pub fn Hexagon.each_site(self, visit: fn(Site)) {
  for y in -@c..=@b {
    for x in @first_x(y)..=@last_x(y) { visit(Site { x, y }) }
  }
}

// The two ends of a row, which are on walls.
pub fn Hexagon.first_x(self, y: Int) -> Int { max(-@c, y - @b) }

pub fn Hexagon.last_x(self, y: Int) -> Int { min(@a, y + @a) }

// A list of this size can have an item for each site, at the site's slot.
pub fn Hexagon.slot_count(self) -> Size { @longest_row() * (@b + @c + 1) }

pub fn Hexagon.slot(self, site: Site) -> Size {
  require @has(site)

  @offset(site)
}

// The same count, which goes on past the ends of a row. A run can begin just outside the walls.
pub inline fn Hexagon.offset(self, site: Site) -> Int {
  (site.y + @c) * @longest_row() + site.x - @first_x(site.y)
}

fn Hexagon.longest_row(self) -> Size { @a + min(@b, @c) + 1 }

// A run is 64 sites of a row, and is named by its first. Bit n of a word is about the site that's n
// steps further on. This visits runs that hold all of the room's sites, in the same order as above.
pub inline fn Hexagon.each_run<E>(self, visit: fn(Site) fails E) {
  for y in -@c..=@b {
    for x in @first_x(y)..@last_x(y) + 1 by 64 { visit(Site { x, y }) }
  }
}

// Which sites of a run the room has.
pub fn Hexagon.has_run(self, run: Site) -> u64 {
  claim every n in 0..64 { has_bit(result, n) == @contains(run.x + n, run.y) }

  start = max(@first_x(run.y) - run.x, 0)
  end = min(@last_x(run.y) + 1 - run.x, 64)
  if start >= end or run.y < -@c or run.y > @b { return 0 }
  bits_between(start, end)
}

inline fn bits_between(start: Int, end: Int) -> u64 {
  require 0 <= start < end <= 64

  claim every n in 0..64 { has_bit(result, n) == (start <= n < end) } by bits

  (u64.max_value() <<% start) & (u64.max_value() >> (64 - end))
}

// The number of tiles that it takes to cover the floor.
pub fn Hexagon.tile_count(self) -> Int { @a * @b + @b * @c + @c * @a }

// A stack of cubes in the box shows one point of its surface at each site, and that point's
// i + j + k is the site's level. This is the level when the box is empty.
pub fn Hexagon.empty_level(self, site: Site) -> Int {
  require @has(site)

  claim result == lowest_level(site.x, site.y)

  site.x + site.y + 3 * max(0, max(-site.x, -site.y))
}

// The same words for proofs, whose coordinates can be of any size.

pub inline spec fn Hexagon.contains(self, x: Int, y: Int) -> Bool {
  -@c <= x <= @a and -@c <= y <= @b and -@b <= x - y <= @a
}

// Whether the site is in the room, and not on a wall.
pub inline spec fn Hexagon.surrounds(self, x: Int, y: Int) -> Bool {
  -@c < x < @a and -@c < y < @b and -@b < x - y < @a
}

// A site's levels when the box is empty, and when it's full. They're the same on a wall.
pub spec fn lowest_level(x: Int, y: Int) -> Int { x + y + 3 * max(0, max(-x, -y)) }

pub spec fn Hexagon.highest_level(self, x: Int, y: Int) -> Int {
  x + y + 3 * min(@c, min(@a - x, @b - y))
}
