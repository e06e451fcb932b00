// Packs one bit for each site into words, so that 64 sites can be flipped at once.
//
// The sites fall into three sublattices by (x + y) mod 3, and no two sites of a sublattice are
// neighbors. The site (x, y) is bit y mod 64 of word number x + stride * y. The stride is 1 more
// than a multiple of 3, so a word's sites are all of one sublattice, and each sublattice gets a
// list of its own, called a plane. A word's 64 neighbors in any direction are then another whole
// word, at a fixed distance, and rotated by one bit if the direction changes y. Rows need no
// special ends.
import ./hexagon { Axis, Hexagon, Site }

// The number of words that are flipped side by side.
pub const lanes = 8

pub type Sublattice = Int where 0 <= it < 3
pub type Bit = Int where 0 <= it < 64

pub data Place { sublattice: Sublattice, word: Int, bit: Bit }

// The words of a plane from `start` up to `end`.
pub data Span { start: Size, end: Size } where start <= end

pub fn Span.size(self) -> Size { @end - @start }

// Returns part number n of the span, when it's cut into nearly equal parts.
pub fn Span.part(self, n: Size, parts: Size) -> Span {
  require n < parts

  Span { start: @start + @size() * n / parts, end: @start + @size() * (n + 1) / parts }
}

// Adds some words at each end, as far as the limit allows.
pub fn Span.widened(self, words: Size, limit: Span) -> Span {
  Span { start: max(@start - words, limit.start), end: min(@end + words, limit.end) }
}

pub fn Span.overlap(self, other: Span) -> Span? {
  (start, end) = (max(@start, other.start), min(@end, other.end))
  if start < end { Span { start, end } } else { none }
}

// How much further along a plane the next row is, so the stride is 3 * row_step + 1. The limit is
// what the widest room needs.
pub type RowStep = Int where 0 <= it <= 683

pub type Layout { pub readonly hexagon: Hexagon, pub readonly row_step: RowStep }
  claim 64 * (3 * @row_step + 1) > min(@hexagon.a + @hexagon.c, @hexagon.a + @hexagon.b - 64)

// Two sites would share a bit if they were 64 rows and 64 strides apart. This picks the shortest
// stride with which two such sites can't both be in the room.
pub fn Layout.new(hexagon: Hexagon) -> Layout {
  width = min(hexagon.a + hexagon.c, max(hexagon.a + hexagon.b - 64, 0))
  Layout { hexagon, row_step: (width / 64).ceil_div(3) }
}

pub fn Layout.place(self, site: Site) -> Place {
  claim result.sublattice == (site.x + site.y).floor_mod(3)

  number = site.x + (3 * @row_step + 1) * site.y
  Place {
    sublattice: number.floor_mod(3),
    word: @origin() + number.floor_div(3),
    bit: site.y.floor_mod(64),
  }
}

// A site's neighbors are within this many words of it.
pub fn Layout.reach(self) -> Size { @row_step + 1 }

// The words that hold the room's sites.
pub fn Layout.span(self) -> Span {
  Span { start: @reach(), end: @place(Site { x: @hexagon.a, y: @hexagon.b }).word + 1 }
}

// Spare words at both ends let any word of the span read its neighbors, with all of its lanes.
pub fn Layout.plane_size(self) -> Size { @span().end + lanes + @reach() }

// The word of the site (0, 0). The room's first site is (-c, -c).
fn Layout.origin(self) -> Int { @reach() + ((3 * @row_step + 2) * @hexagon.c).ceil_div(3) }

// One bit for each site of the room. All other bits are 0.
pub data Bits { planes: [List<u64>; 3] }

pub fn Layout.pack(self, is_set: fn(Site) -> Bool) -> Bits {
  plane = List.filled(@plane_size(), u64(0))
  var bits = Bits { planes: [plane, plane, plane] }
  @hexagon.each_site(site => {
    place = @place(site)
    if is_set(site) {
      bits.planes[place.sublattice][place.word] |= u64(1) << place.bit
    }
  })

  bits
}

pub fn Bits.has(self, place: Place) -> Bool {
  (@planes[place.sublattice][place.word] >> place.bit) & 1 == 1
}

pub fn Bits.copy_span(edit self, from: Bits, span: Span) {
  for sublattice in 0..3 {
    @planes[sublattice][span.start..span.end].copy_from(
      from.planes[sublattice][span.start..span.end]
    )
  }
}

// No two sites of the room share a bit, so flipping one can't disturb another.
pub proof fn places_differ(layout: Layout, one: Site, other: Site) {
  require layout.hexagon.has(one), layout.hexagon.has(other), one != other

  claim layout.place(one) != layout.place(other)

  spec stride = 3 * layout.row_step + 1
  prove if one.y >= other.y + 64 { stride * one.y >= stride * other.y + 64 * stride }
  prove if other.y >= one.y + 64 { stride * other.y >= stride * one.y + 64 * stride }
}

// Neighbors are never in the same sublattice, so a whole one can be flipped at once.
pub proof fn sublattices_are_independent(layout: Layout, site: Site, axis: Axis) {
  require layout.hexagon.has(site)

  claim layout.place(site).sublattice != layout.place(site.ahead(axis)).sublattice
}
