// A tiled floor. There is no way to make one that has a gap or an overlap.
import ./hexagon { Axis, Hexagon, Site }

// A lozenge is two triangles of the grid. The edge that they share, which is its short diagonal,
// goes one step ahead from `from` along the axis. It looks like the face of a cube that is
// perpendicular to that axis.
pub data Tile { from: Site, axis: Axis }

// Returns the corners in order around the tile. The first and third are the short diagonal's ends.
pub fn Tile.corners(self) -> [Site; 4] {
  (left, right) = @axis.others()
  [@from, @from.behind(left), @from.ahead(@axis), @from.behind(right)]
}

pub type Floor { pub readonly hexagon: Hexagon, pub readonly tiles: List<Tile> }
  where covers_exactly(hexagon, tiles)

// Returns the floor that a stack of cubes looks like, given which of its levels are odd. The level
// changes by 1 along the side of a tile and by 2 across one, so that is all it takes.
pub fn Floor.of(hexagon: Hexagon, is_odd: fn(Site) -> Bool) -> Floor {
  var tiles = List<Tile>()
  hexagon.each_site(from => {
    for axis in Axis.all {
      to = from.ahead(axis)
      if hexagon.has(to) and is_odd(from) == is_odd(to) { tiles.push(Tile { from, axis }) }
    }
  })

  Floor { hexagon, tiles }
}

// If the tiles are all in the room, don't overlap and have the room's area, they leave no gap.
fn covers_exactly(hexagon: Hexagon, tiles: [Tile]) -> Bool {
  var covered = Set<(Int, Int)>()
  for tile in tiles {
    corners = tile.corners()
    if not corners.all(corner => hexagon.has(corner)) { return false }

    // No two triangles have the same center, so the sum of a triangle's corners identifies it.
    [from, left, to, right] = corners
    for tip in [left, right] { covered.add((from.x + to.x + tip.x, from.y + to.y + tip.y)) }
  }

  covered.size == 2 * tiles.size and tiles.size == hexagon.tile_count()
}
