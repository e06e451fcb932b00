type Small = Int where 1 <= it <= 6

// Three times a triangle's center, as its distance down the plan and to the right.
fn center(triangle: Triangle) -> (Int, Int) {
  corners = triangle.corners()
  (corners.sum(corner => corner.x - corner.y), -corners.sum(corner => corner.x + corner.y))
}

test "the strips have each of the room's triangles once, where the turned picture has it" (
  a: Small,
  b: Small,
  c: Small,
) {
  room = Hexagon { a, b, c }
  strips = List.filled_by(strip_count(room), number => Strip.new(room, number))
  expect strips.sum(strip => strip.size) == 2 * room.tile_count()
  expect strips.map(strip => strip.indent).min() == 0
  for number, strip in strips {
    for along in 0..strip.size {
      triangle = strip.triangle(along)
      expect triangle.is_in(room)

      // A triangle's center is nearer to its base than to its point.
      depth = if triangle.pointing is :down { 1 } else { 2 }
      expect center(triangle) == (3 * (number - b) + depth, 3 * (strip.indent + along + 1 - a - b))
    }
  }
}

test "a tile's halves have its corners" (x: i8, y: i8, axis: Axis) {
  tile = Tile { from: Site { x, y }, axis }
  expect Set.of(half(tile, :up).corners()).union(Set.of(half(tile, :down).corners()))
    == Set.of(tile.corners())
}

test "a site's sectors are the six triangles around it, each beside the last" (x: i8, y: i8) {
  site = Site { x, y }
  around = List.filled_by(6, sector => Corner { site, sector }.triangle())
  expect Set.of(around).size == 6
  for sector, axis in [Axis.i, :k, :j, :i, :k, :j] {
    expect around[sector].corners().has(site)
    expect around[sector].across(axis) == around[(sector + 5) % 6]
  }
}
