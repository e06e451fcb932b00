// A tiled floor. There is no way to make one that has a gap or an overlap.
import masks
import ./hexagon { Axis, Hexagon, Site }

// A lozenge is two triangles of the grid. The edge that they share, which is its short diagonal,
// goes one step ahead from `from` along the axis. It looks like the face of a cube that is
// perpendicular to that axis.
pub data Tile { from: Site, axis: Axis }

// Returns the corners in order around the tile. The first and third are the short diagonal's ends.
pub fn Tile.corners(self) -> [Site; 4] {
  (left, right) = @axis.others()
  [@from, @from.behind(left), @from.ahead(@axis), @from.behind(right)]
}

pub type Floor { odd: Grid } where covers_exactly(odd.hexagon, (run, axis) => odd.tiles(run, axis))

// Returns the floor that a stack of cubes looks like, given which sites have grout ahead of them
// along i. The level changes by 1 along grout and by 2 across a tile, and is fixed at the walls.
pub fn Floor.of(hexagon: Hexagon, has_grout: fn(Site) -> Bool) -> Floor {
  var odd = Grid.new(hexagon)
  for y in -hexagon.c..=hexagon.b {
    var is_odd = hexagon.empty_level(Site { x: hexagon.first_x(y), y }) % 2 == 1
    for x in hexagon.first_x(y)..=hexagon.last_x(y) {
      odd.add(Site { x, y }, is_odd)
      is_odd = is_odd != has_grout(Site { x, y })
    }
  }

  Floor { odd }
}

pub fn Floor.hexagon(self) -> Hexagon { @odd.hexagon }

// Visits the tiles that face one way, a row at a time.
pub inline fn Floor.each_tile<E>(self, axis: Axis, visit: fn(Tile) fails E) {
  @odd.hexagon.each_run(run => {
    var tiles = @odd.tiles(run, axis)
    while tiles != 0 {
      visit(Tile { from: Site { x: run.x + masks.first_set_bit(tiles), y: run.y }, axis })
      tiles = masks.clear_first_set_bit(tiles)
    }
  })
}

// A bit for each site, which says whether its level is odd. The rows come one after another.
type Grid { hexagon: Hexagon, row_size: Size, words: List<u64> }

// A spare word at each end lets any run be read, if it has a site of the room.
fn Grid.new(hexagon: Hexagon) -> Grid {
  row_size = hexagon.a + min(hexagon.b, hexagon.c) + 1
  bits = row_size * (hexagon.b + hexagon.c + 1)
  Grid { hexagon, row_size, words: List.filled(bits.ceil_div(64) + 2, u64(0)) }
}

inline fn Grid.position(self, site: Site) -> Size {
  64 + (site.y + @hexagon.c) * @row_size + site.x - @hexagon.first_x(site.y)
}

inline fn Grid.add(edit self, site: Site, is_odd: Bool) {
  at = @position(site)
  @words[at / 64] |= u64(Int(is_odd)) << (at % 64)
}

inline fn Grid.read(self, run: Site) -> u64 {
  at = @position(run)
  (@words[at / 64] >> (at % 64)) | ((@words[at / 64 + 1] <<% 1) <<% (63 - at % 64))
}

// Which sites of a run have a tile that goes ahead along the axis. That's wherever both ends of the
// step are odd, or both are even.
fn Grid.tiles(self, run: Site, axis: Axis) -> u64 {
  steps = @hexagon.has_run(run) & @hexagon.has_run(run.ahead(axis))
  if steps == 0 { 0 } else { steps & ~(@read(run) ^ @read(run.ahead(axis))) }
}

// Whether no tile crosses a wall, and each of the room's triangles is under just one tile.
fn covers_exactly(hexagon: Hexagon, tiles: fn(Site, Axis) -> u64) -> Bool {
  var faults: u64 = 0
  hexagon.each_run(run => {
    for axis in Axis.all {
      faults |= tiles(run, axis) & ~has_all(hexagon, Tile { from: run, axis }.corners())
    }

    // Every triangle is three steps ahead, along i, j and k or along j, i and k.
    for (first, second) in [(Axis.i, Axis.j), (Axis.j, Axis.i)] {
      middle = run.ahead(first)
      last = middle.ahead(second)
      once = just_one(tiles(run, first), tiles(middle, second), tiles(last, :k))
      faults |= has_all(hexagon, [run, middle, last]) & ~once
    }
  })

  faults == 0
}

fn has_all(hexagon: Hexagon, runs: [Site]) -> u64 {
  var all = u64.max_value()
  for run in runs { all &= hexagon.has_run(run) }
  all
}

fn just_one(a: u64, b: u64, c: u64) -> u64 { (a ^ b ^ c) & ~(a & b & c) }
