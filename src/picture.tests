import ./chart { Chart }
import ./floor { Floor }
import ./plain { Stack }
import ./sheet

type Small = Int where 1 <= it <= 9

fn svg(tiling: Tiling, title: Str) -> Text {
  var bytes = List<u8>()
  draw(tiling, title, piece => bytes.extend(piece))
  bytes.into_text() else panic("the picture isn't UTF-8")
}

// The plain version, which builds the whole picture as markup.
fn plain_svg(floor: Floor, title: Str) -> Text {
  Hexagon { a, b, c } = floor.room()
  left = -b * slant_width - margin
  top = -2 * c * slant_height - margin
  width = (a + b) * slant_width + 2 * margin
  height = (a + b + 2 * c) * slant_height + 2 * margin
  longer = max(width, height)
  pixels_wide = (width * longer_side_pixels).ceil_div(longer)
  pixels_high = (height * longer_side_pixels).ceil_div(longer)

  groups = Axis.all.map(axis => plain_group(floor, axis))
  picture: Html = """
    <svg xmlns="http://www.w3.org/2000/svg" width="{pixels_wide}" height="{pixels_high}" viewBox="{left} {top} {width} {height}">
    <title>{title}</title>
    <rect x="{left}" y="{top}" width="{width}" height="{height}" fill="{grout}"/>
    <g stroke="{grout}" stroke-width="2" stroke-linejoin="round">
    {groups}</g>
    </svg>

    """
  picture.xml()
}

// Draws all the tiles that face one way.
fn plain_group(floor: Floor, axis: Axis) -> Html {
  tiles = plain.tiles(floor).filter(tile => tile.axis == axis).map(tile => plain_tile(tile))
  "<g fill=\"{glaze(axis)}\">\n{tiles}</g>\n"
}

fn plain_tile(tile: Tile) -> Html {
  points = tile.corners().map(corner => plain_point(corner)).join(" ")
  "<polygon points=\"{points}\"/>\n"
}

// The k axis points straight up the page.
fn plain_point(site: Site) -> Text {
  "{(site.x - site.y) * slant_width},{(site.x + site.y) * slant_height}"
}

fn check_picture(room: Hexagon, seed: u64, title: Str) {
  floor = Stack.bumpy(room, seed).floor()
  expect svg(:whole(floor), title) == plain_svg(floor, title)
}

test "the picture is the plain version's" (a: Small, b: Small, c: Small, seed: u64, title: Text) {
  check_picture(Hexagon { a, b, c }, seed, title)
}

test "a picture that takes several pieces, and has long numbers, is the plain version's" {
  (a, b, c) = each((30, 40, 50), (700, 1, 2), (1, 700, 2), (2, 1, 700))
  check_picture(Hexagon { a, b, c }, 1, "<Hall> & \"stairs\"")
}

test "the largest room's coordinates fit" {
  rulers = Rulers.new(Hexagon { a: 65_535, b: 65_535, c: 65_535 })
  var piece = Piece { bytes: List.filled(line_bytes, u8(0)) }
  piece.add_tile(rulers, Site { x: -65_535, y: -1 }, outline_of(:i))
  expect piece.bytes[..piece.size].utf8()
    == "<polygon points=\"-1703884,-983040 -1703858,-983055 -1703858,-983025 -1703884,-983010\"/>\n"
}

test "a full box of one cube is drawn with its light face on top" {
  room = Hexagon { a: 1, b: 1, c: 1 }
  floor = Stack.level_with(room, 1).floor()
  expect svg(:whole(floor), "One cube") == """
    <svg xmlns="http://www.w3.org/2000/svg" width="840" height="900" viewBox="-56 -60 112 120">
    <title>One cube</title>
    <rect x="-56" y="-60" width="112" height="120" fill="#f7f3ea"/>
    <g stroke="#f7f3ea" stroke-width="2" stroke-linejoin="round">
    <g fill="#1f4a63">
    <polygon points="0,0 26,-15 26,15 0,30"/>
    </g>
    <g fill="#4fa3a5">
    <polygon points="0,0 0,30 -26,15 -26,-15"/>
    </g>
    <g fill="#f0cf8e">
    <polygon points="0,0 -26,-15 0,-30 26,-15"/>
    </g>
    </g>
    </svg>

    """
}

test "a chart with no fixture has the same picture as its floor" (
  a: Small,
  b: Small,
  c: Small,
  seed: u64,
) {
  floor = Stack.bumpy(Hexagon { a, b, c }, seed).floor()
  expect svg(:around_marks(Chart.of(floor), Chart.new(floor.room())), "Hall")
    == svg(:whole(floor), "Hall")
}

test "a fixture's triangles are plain grey" {
  floor = sheet.parse(Hexagon { a: 1, b: 1, c: 1 }, "XXL\nXXL").marks
  expect svg(:around_marks(floor, floor), "Bath").lines()[3..].join("\n") == """
    <g stroke="#f7f3ea" stroke-width="2" stroke-linejoin="round">
    <g fill="#9a9a9a" stroke="#9a9a9a">
    <polygon points="26,-15 0,0 26,15"/>
    <polygon points="-26,-15 0,0 -26,15"/>
    <polygon points="0,0 -26,15 0,30"/>
    <polygon points="0,0 26,15 0,30"/>
    </g>
    <g fill="#1f4a63">
    </g>
    <g fill="#4fa3a5">
    </g>
    <g fill="#f0cf8e">
    <polygon points="0,0 -26,-15 0,-30 26,-15"/>
    </g>
    </g>
    </svg>
    """
}
