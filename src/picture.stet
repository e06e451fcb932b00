// Draws a floor as an SVG picture.
import markup
import ./floor { Floor, Tile }
import ./hexagon { Axis, Site }

// A tile's side is 30 units long. 26 is within 0.1% of the width that a slanted side should have,
// and whole numbers make neighboring tiles meet exactly.
const slant_width = 26
const slant_height = 15

const margin = 30
const longer_side_pixels = 900
const grout = "#f7f3ea"

// Light, medium and dark glazes make the tiles read as lit cubes.
table glaze(axis: Axis) -> Str {
  :k => "#f0cf8e"
  :j => "#4fa3a5"
  :i => "#1f4a63"
}

pub fn svg(floor: Floor, title: Str) -> Text {
  (a, b, c) = (floor.hexagon.a, floor.hexagon.b, floor.hexagon.c)
  left = -b * slant_width - margin
  top = -2 * c * slant_height - margin
  width = (a + b) * slant_width + 2 * margin
  height = (a + b + 2 * c) * slant_height + 2 * margin
  longer = max(width, height)
  pixels_wide = (width * longer_side_pixels).ceil_div(longer)
  pixels_high = (height * longer_side_pixels).ceil_div(longer)

  groups = Axis.all.map(axis => draw_group(floor, axis))
  picture: Html = """
    <svg xmlns="http://www.w3.org/2000/svg" width="{pixels_wide}" height="{pixels_high}" viewBox="{left} {top} {width} {height}">
    <title>{title}</title>
    <rect x="{left}" y="{top}" width="{width}" height="{height}" fill="{grout}"/>
    <g stroke="{grout}" stroke-width="2" stroke-linejoin="round">
    {groups}</g>
    </svg>

    """
  picture.xml()
}

// Draws all the tiles that face one way.
fn draw_group(floor: Floor, axis: Axis) -> Html {
  tiles = floor.tiles.filter(tile => tile.axis == axis).map(tile => draw_tile(tile))
  "<g fill=\"{glaze(axis)}\">\n{tiles}</g>\n"
}

fn draw_tile(tile: Tile) -> Html {
  points = tile.corners().map(corner => point(corner)).join(" ")
  "<polygon points=\"{points}\"/>\n"
}

// The k axis points straight up the page.
fn point(site: Site) -> Text {
  "{(site.x - site.y) * slant_width},{(site.x + site.y) * slant_height}"
}
