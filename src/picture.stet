// Draws a floor as an SVG picture.
import markup
import ./floor { Tile }
import ./hexagon { Axis, Hexagon, Site }
import ./tiling { Tiling }

// A tile's side is 30 units long. 26 is within 0.1% of the width that a slanted side should have,
// and whole numbers make neighboring tiles meet exactly.
const slant_width = 26
const slant_height = 15

const margin = 30
const longer_side_pixels = 900
const grout = "#f7f3ea"
const fixture_grey = "#9a9a9a"

// Light, medium and dark glazes make the tiles read as lit cubes.
table glaze(axis: Axis) -> Str {
  :k => "#f0cf8e"
  :j => "#4fa3a5"
  :i => "#1f4a63"
}

// The picture is passed on in pieces of about this size, so that it's never all in memory.
const piece_size = 16 * 1024

// Passes the picture to `add`, a piece at a time.
pub fn draw<E>(tiling: Tiling, title: Str, add: fn([u8]) fails E) {
  add(opening(tiling.room(), title))
  draw_fixtures(tiling, add)
  draw_tiles(tiling, add)
}

// Fixtures come first, so the tiles' grout is on top. A grey outline hides the seams between their
// triangles.
fn draw_fixtures<E>(tiling: Tiling, add: fn([u8]) fails E) {
  if not tiling.has_fixture() { return }
  add("<g fill=\"{fixture_grey}\" stroke=\"{fixture_grey}\">\n")
  tiling.each_fixture(triangle => {
    add("{tile_start}{triangle.corners().map(point).join(" ")}{tile_end}")
  })

  add("</g>\n")
}

// A place on the page, in slant widths and slant heights from the site (0, 0).
data Spot { across: Int, down: Int }

// The k axis points straight up the page.
inline fn Spot.of(site: Site) -> Spot { Spot { across: site.x - site.y, down: site.x + site.y } }

// The left wall and the top corner.
inline fn Spot.top_left(room: Hexagon) -> Spot { Spot { across: -room.b, down: -2 * room.c } }

// Tiles are too many to format like this, so they copy their corners from the Rulers.
fn point(site: Site) -> Text {
  spot = Spot.of(site)
  "{spot.across * slant_width},{spot.down * slant_height}"
}

// Draws the tiles, and ends the picture.
fn draw_tiles<E>(tiling: Tiling, add: fn([u8]) fails E) {
  rulers = Rulers.new(tiling.room())
  var piece = Piece { bytes: List.filled(piece_size + spare_bytes, u8(0)) }
  for axis in Axis.all {
    piece.add("<g fill=\"{glaze(axis)}\">\n")
    outline = outline_of(axis)
    tiling.each_tile(axis, tile => {
      piece.add_tile(rulers, tile.from, outline)
      if piece.size >= piece_size {
        add(piece.bytes[..piece.size])
        piece.size = 0
      }
    })

    piece.add("</g>\n")
  }

  piece.add("</g>\n</svg>\n")
  add(piece.bytes[..piece.size])
}

// All that comes before the tiles.
fn opening(room: Hexagon, title: Str) -> Text {
  Hexagon { a, b, c } = room
  corner = Spot.top_left(room)
  left = corner.across * slant_width - margin
  top = corner.down * slant_height - margin
  width = (a + b) * slant_width + 2 * margin
  height = (a + b + 2 * c) * slant_height + 2 * margin
  longer = max(width, height)
  pixels_wide = (width * longer_side_pixels).ceil_div(longer)
  pixels_high = (height * longer_side_pixels).ceil_div(longer)

  heading: Html = "<title>{title}</title>"
  """
    <svg xmlns="http://www.w3.org/2000/svg" width="{pixels_wide}" height="{pixels_high}" viewBox="{left} {top} {width} {height}">
    {heading.xml()}
    <rect x="{left}" y="{top}" width="{width}" height="{height}" fill="{grout}"/>
    <g stroke="{grout}" stroke-width="2" stroke-linejoin="round">

    """
}

// A coordinate and the separator after it. Padding it lets one instruction copy it.
type Numeral { padded: [u8; 16], size: u8 where it <= 16 }

fn Numeral.new(text: Str) -> Numeral {
  var padded = [u8(0); 16]
  padded[..text.size].copy_from(text)
  Numeral { padded, size: u8(text.size) }
}

// Every coordinate that the room has, from left to right and from top to bottom.
type Rulers { room: Hexagon, across: List<Numeral>, down: List<Numeral> }

fn Rulers.new(room: Hexagon) -> Rulers {
  Hexagon { a, b, c } = room
  first = Spot.top_left(room)
  Rulers {
    room,
    across: List.filled_by(a + b + 1, n => Numeral.new("{(first.across + n) * slant_width},")),
    down: List.filled_by(a + b + 2 * c + 1, n => Numeral.new("{(first.down + n) * slant_height} ")),
  }
}

// How far along the two rulers each corner of a tile is from its first.
type Outline = [(i8, i8); 4]

fn outline_of(axis: Axis) -> Outline {
  var outline: Outline = [(0, 0); 4]
  for n, corner in Tile { from: Site { x: 0, y: 0 }, axis }.corners() {
    spot = Spot.of(corner)
    outline[n] = (i8(spot.across), i8(spot.down))
  }

  outline
}

// Enough for a tile with its padding.
const line_bytes = 160

// Enough for the tags between two groups, and then a tile.
const spare_bytes = 2 * line_bytes

// The part of the picture that hasn't been passed on yet.
type Piece { bytes: List<u8>, size: Size = 0 }

fn Piece.add(edit self, text: Str) {
  @bytes[@size..][..text.size].copy_from(text)
  @size += text.size
}

const tile_start = `<polygon points="`
const tile_end = "\"/>\n"

inline fn Piece.add_tile(edit self, rulers: Rulers, from: Site, outline: Outline) {
  (spot, first) = (Spot.of(from), Spot.top_left(rulers.room))
  across = i32(spot.across - first.across)
  down = i32(spot.down - first.down)
  edit line = @bytes[@size..][..line_bytes]
  line[..tile_start.size].copy_from(tile_start)
  var size: Size = tile_start.size
  for n in 0..4 {
    put(edit line, edit size, rulers.across[Int(across) + outline[n].0])
    put(edit line, edit size, rulers.down[Int(down) + outline[n].1])
  }

  size -= 1  // The last corner has no space after it.
  line[size..][..tile_end.size].copy_from(tile_end)
  @size += size + tile_end.size
}

inline fn put(edit line: [u8], edit size: Size, numeral: Numeral) {
  line[size..][..16].copy_from(numeral.padded)
  size += numeral.size
}
