// Packs one bit for each site into words, so that 64 sites can be flipped at once.
//
// The sites fall into three sublattices by (x + y) mod 3, and no two sites of a sublattice are
// neighbors. The site (x, y) is bit y mod 64 of word number x + stride * y. The stride is 1 more
// than a multiple of 3, so a word's sites are all of one sublattice, and each sublattice gets a
// list of its own, called a plane. A word's 64 neighbors in any direction are then another whole
// word, at a fixed distance, and rotated by one bit if the direction changes y. Rows need no
// special ends.
import ./hexagon { Axis, Hexagon, Site }

// The number of words that are flipped side by side.
pub const lanes = 8

pub type Lanes = [u64; lanes]
pub type Sublattice = Int where 0 <= it < 3
pub type Bit = Int where 0 <= it < 64

pub data Place { sublattice: Sublattice, word: Int, bit: Bit }

// The words of a plane from `start` up to `end`.
pub data Span { start: Size, end: Size } where start <= end

pub fn Span.size(self) -> Size { @end - @start }

// How much further along a plane the next row is, so the stride is 3 * row_step + 1. The limit is
// what the widest room needs.
pub type RowStep = Int where 0 <= it <= 683

pub type Layout { pub readonly room: Hexagon, pub readonly row_step: RowStep }
  claim 64 * (3 * @row_step + 1) > min(@room.a + @room.c, @room.a + @room.b - 64)

// Two sites would share a bit if they were 64 rows and 64 strides apart. This picks the shortest
// stride with which two such sites can't both be in the room.
pub fn Layout.new(room: Hexagon) -> Layout {
  width = min(room.a + room.c, max(room.a + room.b - 64, 0))
  Layout { room, row_step: (width / 64).ceil_div(3) }
}

pub fn Layout.place(self, site: Site) -> Place {
  claim result.sublattice == (site.x + site.y).floor_mod(3)
  claim 3 * result.word + result.sublattice == @number(site.x, site.y)

  number = site.x + (3 * @row_step + 1) * site.y
  Place {
    sublattice: number.floor_mod(3),
    word: @origin() + number.floor_div(3),
    bit: site.y.floor_mod(64),
  }
}

// Counts along all three planes together: this is 3 * word + sublattice.
pub spec fn Layout.number(self, x: Int, y: Int) -> Int { 3 * @origin() + x + y + 3 * @row_step * y }

// A site's neighbors are within this many words of it.
pub fn Layout.reach(self) -> Size { @row_step + 1 }

// How many words a sweep leaves alone at each end of a piece of the planes, so that it can read
// their neighbors. Two margins make a whole number of groups of lanes.
pub fn Layout.margin(self) -> Size { @reach().round_up(lanes / 2) }

// The most that two neighbors' word numbers, x + stride * y, differ by.
pub fn Layout.neighbor_distance(self) -> Size { 3 * @row_step + 2 }

// The words that hold the sites inside the walls, and a few more to fill the lanes.
pub fn Layout.movable_span(self) -> Span {
  start = @place(Site { x: 1 - @room.c, y: 1 - @room.c }).word
  last = @place(Site { x: @room.a - 1, y: @room.b - 1 }).word
  Span { start, end: start + (last + 1 - start).round_up(lanes) }
}

// The words that hold the room's sites.
pub fn Layout.span(self) -> Span {
  Span { start: @reach(), end: @place(Site { x: @room.a, y: @room.b }).word + 1 }
}

// This includes spare words at both ends. The coins are numbered by it, so a seed's floor depends
// on it.
pub fn Layout.plane_size(self) -> Size { @span().end + lanes + @reach() }

// The word of the site (0, 0). The room's first site is (-c, -c).
fn Layout.origin(self) -> Int { @reach() + ((3 * @row_step + 2) * @room.c).ceil_div(3) }

// One bit for each site of the room. All other bits are 0.
pub data Bits { planes: [List<u64>; 3] }

pub fn Layout.pack(self, is_set: fn(Site) -> Bool) -> Bits {
  claim @has_packed(result, is_set, @room.b + 1, 0)

  plane = List.filled(@plane_size(), u64(0))
  var bits = Bits { planes: [plane, plane, plane] }
  for y in -@room.c..@room.b + 1 {
    invariant @has_packed(bits, is_set, y, -@room.c)

    for x in @room.first_x(y)..@room.last_x(y) + 1 {
      invariant @has_packed(bits, is_set, y, x)

      if is_set(Site { x, y }) { bits.add(@place(Site { x, y })) }
      proof @finds_row(x, y)
    }
  }

  bits
}

// Whether just the chosen sites' bits are set, among those that come before (end_x, end_y).
pub spec fn Layout.has_packed(
  self,
  bits: Bits,
  is_set: fn(Site) -> Bool,
  end_y: Int,
  end_x: Int,
) -> Bool {
  @fits(bits) and every number in 0..3 * @plane_size() {
    every bit in 0..64 {
      has_bit(bits.word(number), bit)
        == (@row_at(number, bit) is some(y)
          and (y < end_y or (y == end_y and number - @number(0, y) < end_x))
          and is_set(Site { x: number - @number(0, y), y }))
    }
  }
}

pub spec fn Layout.fits(self, bits: Bits) -> Bool {
  bits.planes[0].size == @plane_size()
    and bits.planes[1].size == @plane_size()
    and bits.planes[2].size == @plane_size()
}

pub spec fn Bits.word(self, number: Int) -> u64 {
  @planes[number.floor_mod(3)].get(number.floor_div(3)) else 0
}

fn Bits.add(edit self, place: Place) {
  claim every sublattice in 0..3 {
    @planes[sublattice].size == (old self).planes[sublattice].size
  }

  claim every number in 0..3 * @planes[0].size {
    every bit in 0..64 {
      has_bit(@word(number), bit)
        == (has_bit((old self).word(number), bit)
          or (number == 3 * place.word + place.sublattice and bit == place.bit))
    }
  }

  @planes[place.sublattice][place.word] |= u64(1) << place.bit
}

pub fn Bits.has(self, place: Place) -> Bool {
  claim result == has_bit(@word(3 * place.word + place.sublattice), place.bit)

  (@planes[place.sublattice][place.word] >> place.bit) & 1 == 1
}

// A copy of the plane that begins at `start`, with zeros around it to make up the size.
pub fn padded(plane: [u64], start: Size, size: Size) -> List<u64> {
  claim result.size == size
  claim every at, word in result { word == (plane.get(at - start) else 0) }

  var words = List.filled(size, u64(0))
  words[start..][..plane.size].copy_from(plane)
  words
}

// No two sites of the room share a bit, so flipping one can't disturb another.
pub proof fn places_differ(layout: Layout, one: Site, other: Site) {
  require layout.room.has(one), layout.room.has(other), one != other

  claim layout.place(one) != layout.place(other)

  spec stride = 3 * layout.row_step + 1
  prove if one.y >= other.y + 64 { stride * one.y >= stride * other.y + 64 * stride }
  prove if other.y >= one.y + 64 { stride * other.y >= stride * one.y + 64 * stride }
}

// Neighbors are never in the same sublattice, so a whole one can be flipped at once.
pub proof fn sublattices_are_independent(layout: Layout, site: Site, axis: Axis) {
  require layout.room.has(site)

  claim layout.place(site).sublattice != layout.place(site.ahead(axis)).sublattice
}

// Every site of the room has a word in its plane.
pub proof fn places_are_in_span(layout: Layout, site: Site) {
  require layout.room.has(site)

  claim layout.span().start <= layout.place(site).word < layout.span().end
}

// The row of the room's site that has this bit, if there is one.
pub spec fn Layout.row_at(self, number: Int, bit: Int) -> Int? {
  opaque

  claim if result is some(y) { @is_row_of(number, bit, y) }
  claim every y in -@room.c..@room.b + 1 { result is not none or not @is_row_of(number, bit, y) }

  rows = range_list(-@room.c, @room.b + 1)
  prove every y in -@room.c..@room.b + 1 { rows[y + @room.c] == y }
  rows.first_where(y => @is_row_of(number, bit, y))
}

pub spec fn Layout.is_row_of(self, number: Int, bit: Int, y: Int) -> Bool {
  y.floor_mod(64) == bit and @room.contains(number - @number(0, y), y)
}

pub proof fn Layout.finds_row(self, x: Int, y: Int) {
  require @room.contains(x, y)

  claim @row_at(@number(x, y), y.floor_mod(64)) == y

  if @row_at(@number(x, y), y.floor_mod(64)) is some(row) { @rows_are_apart(y, row) }
}

// Two rows that use the same bit start at least 64 strides apart.
pub proof fn Layout.rows_are_apart(self, y: Int, other: Int) {
  require y.floor_mod(64) == other.floor_mod(64)

  spec distance = 64 * (3 * @row_step + 1)
  claim y == other
    or (y >= other + 64 and @number(0, y) >= @number(0, other) + distance)
    or (other >= y + 64 and @number(0, other) >= @number(0, y) + distance)
}

// The movable span has every site that's inside the walls.
pub proof fn Layout.is_movable(self, x: Int, y: Int) {
  claim if @room.surrounds(x, y) {
    3 * @movable_span().start <= @number(x, y) < 3 * @movable_span().end
  }

  if @room.surrounds(x, y) { mul_monotonic(1 - @room.c, y, @row_step) }
}
