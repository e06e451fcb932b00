// The room: a hexagon on a grid of triangles.
//
// Picture a box of a by b by c cubes, seen along its diagonal. Its outline is the hexagon, and the
// point (i, j, k) in the box appears at the site (i - k, j - k) of the grid.

// The limit keeps all arithmetic on sites in range. Time runs out long before a room reaches it.
pub type Side = Int where 1 <= it <= 65_535

// Opposite walls have the same length.
pub data Hexagon { a: Side, b: Side, c: Side }

// A point of the grid, where the corners of tiles meet.
pub data Site { x: Int, y: Int }

// The three edges of a cube, as steps on the grid. A site has six neighbors: one ahead of it along
// each axis, and one behind.
pub table Axis | dx: Int | dy: Int {
  i            | 1       | 0
  j            | 0       | 1
  k            | -1      | -1
}

pub table Axis.others(self) -> (Axis, Axis) {
  :i => (:j, :k)
  :j => (:k, :i)
  :k => (:i, :j)
}

pub fn Site.ahead(self, axis: Axis) -> Site { Site { x: @x + axis.dx, y: @y + axis.dy } }

pub fn Site.behind(self, axis: Axis) -> Site { Site { x: @x - axis.dx, y: @y - axis.dy } }

// Whether the site is in the room or on a wall.
pub fn Hexagon.has(self, site: Site) -> Bool {
  -@c <= site.x <= @a and -@c <= site.y <= @b and -@b <= site.x - site.y <= @a
}

// Visits every site that the hexagon has, a row at a time.
pub fn Hexagon.each_site(self, visit: fn(Site)) {
  for y in -@c..=@b {
    for x in max(-@c, y - @b)..=min(@a, y + @a) { visit(Site { x, y }) }
  }
}

// The number of tiles that it takes to cover the floor.
pub fn Hexagon.tile_count(self) -> Int { @a * @b + @b * @c + @c * @a }

// A stack of cubes in the box shows one point of its surface at each site, and that point's
// i + j + k is the site's level. This is the level when the box is empty.
pub fn Hexagon.empty_level(self, site: Site) -> Int {
  require @has(site)

  site.x + site.y + 3 * max(0, max(-site.x, -site.y))
}

// The level when the box is full.
pub fn Hexagon.full_level(self, site: Site) -> Int {
  require @has(site)

  site.x + site.y + 3 * min(@c, min(@a - site.x, @b - site.y))
}
