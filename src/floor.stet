// A whole room of tiles. There is no way to make one that has a gap or an overlap. A floor with
// marks is a Chart instead, and tiling.stet says why.
import masks
import ./hexagon { Axis, Hexagon, Site, lowest_level }

// A lozenge is two triangles of the grid. The edge that they share, which is its short diagonal,
// goes one step ahead from `from` along the axis. It looks like the face of a cube that is
// perpendicular to that axis.
pub data Tile { from: Site, axis: Axis }

// Returns the corners in order around the tile. The first and third are the short diagonal's ends.
pub fn Tile.corners(self) -> [Site; 4] {
  (left, right) = @axis.others()
  [@from, @from.behind(left), @from.ahead(@axis), @from.behind(right)]
}

pub type Floor { odd: Parities } where covers_exactly(odd.room, (run, axis) => odd.tiles(run, axis))

// Returns the floor that a stack of cubes looks like, given which sites have grout ahead of them
// along i. The level changes by 1 along grout and by 2 across a tile, and is fixed at the walls.
pub fn Floor.of(room: Hexagon, has_grout: fn(Site) -> Bool) -> Floor {
  claim result.room() == room
  claim every y in -room.c..room.b + 1 {
    every x in -room.c..room.a + 1 { result.follows(has_grout, x, y) }
  }

  var odd = Parities.new(room)
  for y in -room.c..room.b + 1 {
    invariant odd.room == room, odd.is_clear_from(odd.index(room.first_x(y), y))
    invariant every row in -room.c..y {
      every x in -room.c..room.a + 1 { odd.follows(has_grout, x, row) }
    }

    var is_odd = room.empty_level(Site { x: room.first_x(y), y }) % 2 == 1
    for x in room.first_x(y)..room.last_x(y) + 1 {
      invariant odd.room == room, odd.is_clear_from(odd.index(x, y))
      invariant is_odd == odd.due(has_grout, x, y)
      invariant every row in -room.c..y + 1 {
        every column in -room.c..room.a + 1 {
          (row == y and column >= x) or odd.follows(has_grout, column, row)
        }
      }

      odd.add(Site { x, y }, is_odd)
      is_odd = is_odd != has_grout(Site { x, y })
    }
  }

  Floor { odd }
}

pub fn Floor.room(self) -> Hexagon { @odd.room }

// Visits the tiles that face one way, a row at a time.
pub inline fn Floor.each_tile<E>(self, axis: Axis, visit: fn(Tile) fails E) {
  @odd.room.each_run(run => {
    var tiles = @odd.tiles(run, axis)
    while tiles != 0 {
      visit(Tile { from: Site { x: run.x + masks.first_set_bit(tiles), y: run.y }, axis })
      tiles = masks.clear_first_set_bit(tiles)
    }
  })
}

// A bit for each site, which says whether its level is odd. They're in the order of the slots.
type Parities { room: Hexagon, words: List<u64> }

// A spare word at each end lets any run be read, if it has a site of the room.
fn Parities.new(room: Hexagon) -> Parities {
  claim result.room == room, result.is_clear_from(0)

  Parities { room, words: List.filled(room.slot_count().ceil_div(64) + 2, u64(0)) }
}

inline fn Parities.position(self, site: Site) -> Size {
  claim result == @index(site.x, site.y)

  64 + @room.offset(site)
}

inline fn Parities.add(edit self, site: Site, is_odd: Bool) {
  proved require @room.contains(site.x, site.y), @is_clear_from(@index(site.x, site.y))
  claim @room == old @room, @is_clear_from(@index(site.x, site.y) + 1)
  claim @is_odd(site.x, site.y) == is_odd
  claim every y in -@room.c..site.y + 1 {
    every x in -@room.c..@room.a + 1 {
      if @room.contains(x, y) and (y < site.y or x < site.x) {
        @is_odd(x, y) == (old self).is_odd(x, y)
      }
    }
  }

  at = @position(site)
  proof set_bit_if(@word(at / 64), at % 64, is_odd)
  @words[at / 64] |= if is_odd { u64(1) << (at % 64) } else { 0 }
}

inline fn Parities.read(self, run: Site) -> u64 {
  claim every n in 0..64 { has_bit(result, n) == @is_odd(run.x + n, run.y) }

  at = @position(run)
  bits_from(@words[at / 64], @words[at / 64 + 1], at % 64)
}

inline fn bits_from(low: u64, high: u64, start: Int) -> u64 {
  require 0 <= start < 64

  claim every n in 0..64 {
    has_bit(result, n)
      == if start + n < 64 { has_bit(low, start + n) } else { has_bit(high, start + n - 64) }
  } by bits

  (low >> start) | ((high <<% 1) <<% (63 - start))
}

// Which sites of a run have a tile that goes ahead along the axis. That's wherever both ends of the
// step are odd, or both are even.
fn Parities.tiles(self, run: Site, axis: Axis) -> u64 {
  claim every n in 0..64 { has_bit(result, n) == @has_tile(run.x + n, run.y, axis) }

  steps = @room.has_run(run) & @room.has_run(run.ahead(axis))
  if steps == 0 { 0 } else { steps & ~(@read(run) ^ @read(run.ahead(axis))) }
}

// Whether no tile crosses a wall, and each of the room's triangles is under just one tile.
fn covers_exactly(room: Hexagon, tiles: fn(Site, Axis) -> u64) -> Bool {
  var faults: u64 = 0
  room.each_run(run => {
    for axis in Axis.all {
      faults |= tiles(run, axis) & ~has_all(room, Tile { from: run, axis }.corners())
    }

    // Every triangle is three steps ahead, along i, j and k or along j, i and k.
    for (first, second) in [(Axis.i, Axis.j), (Axis.j, Axis.i)] {
      middle = run.ahead(first)
      last = middle.ahead(second)
      once = just_one(tiles(run, first), tiles(middle, second), tiles(last, :k))
      faults |= has_all(room, [run, middle, last]) & ~once
    }
  })

  faults == 0
}

fn has_all(room: Hexagon, runs: [Site]) -> u64 {
  var all = u64.max_value()
  for run in runs { all &= room.has_run(run) }
  all
}

fn just_one(a: u64, b: u64, c: u64) -> u64 { (a ^ b ^ c) & ~(a & b & c) }

// The rest of this file says what the bits mean, one site at a time.

// Whether a tile's short diagonal goes one step ahead from this site.
pub spec fn Floor.has_tile(self, x: Int, y: Int, axis: Axis) -> Bool { @odd.has_tile(x, y, axis) }

pub spec fn Floor.is_odd(self, x: Int, y: Int) -> Bool { @odd.is_odd(x, y) }

pub spec fn Floor.follows(self, has_grout: fn(Site) -> Bool, x: Int, y: Int) -> Bool {
  @odd.follows(has_grout, x, y)
}

spec fn Parities.has_tile(self, x: Int, y: Int, axis: Axis) -> Bool {
  (next_x, next_y) = (x + axis.dx, y + axis.dy)
  @room.contains(x, y)
    and @room.contains(next_x, next_y)
    and @is_odd(x, y) == @is_odd(next_x, next_y)
}

// Whether the site's bit is the one that the wall, or the step that arrives at it, calls for.
spec fn Parities.follows(self, has_grout: fn(Site) -> Bool, x: Int, y: Int) -> Bool {
  not @room.contains(x, y) or @is_odd(x, y) == @due(has_grout, x, y)
}

spec fn Parities.due(self, has_grout: fn(Site) -> Bool, x: Int, y: Int) -> Bool {
  if not @room.contains(x - 1, y) { return lowest_level(x, y) % 2 == 1 }
  @is_odd(x - 1, y) != has_grout(Site { x: x - 1, y })
}

spec fn Parities.is_odd(self, x: Int, y: Int) -> Bool {
  opaque
  @has(@index(x, y))
}

spec fn Parities.index(self, x: Int, y: Int) -> Int {
  row_size = @room.a + min(@room.b, @room.c) + 1
  64 + (y + @room.c) * row_size + x - max(-@room.c, y - @room.b)
}

spec fn Parities.is_clear_from(self, start: Int) -> Bool {
  every at in start..64 * @words.size { not @has(at) }
}

spec fn Parities.has(self, at: Int) -> Bool { has_bit(@word(at.floor_div(64)), at.floor_mod(64)) }

spec fn Parities.word(self, at: Int) -> u64 { @words.get(at) else 0 }
