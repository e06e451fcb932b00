// lozenge SIDE [SIDE SIDE] [--out FILE]
//
// Draws a lozenge tiling of a hexagonal floor, as an SVG picture.
import cli
import io
import ./floor { Floor }
import ./hexagon { Hexagon, Side }
import ./picture

// Draws a lozenge tiling of a hexagonal floor, as an SVG picture.
data Options {
  sides: Sides,    // tiles along each wall: one number, or three for an uneven room
  out: cli.File?,  // save the picture here instead of printing it
}

type Sides = List<Side> where it.size == 1 or it.size == 3, "takes one number or three"

Options is cli.Cli { sides as "SIDE", out as "-o --out FILE" }

fn hexagon_of(sides: Sides) -> Hexagon {
  if sides is [a, b, c] { return Hexagon { a, b, c } }
  Hexagon { a: sides[0], b: sides[0], c: sides[0] }
}

fn main() -> u8 {
  options = cli.read<Options>("lozenge") catch e { return cli.report(e) }
  hexagon = hexagon_of(options.sides)
  floor = Floor.of(hexagon, site => hexagon.empty_level(site) % 2 == 1)
  svg = picture.svg(floor, "Lozenge floor {hexagon.a} by {hexagon.b} by {hexagon.c}")
  io.save_or_print(options.out?.path(), add => add(svg)) catch e {
    return io.report(1, "lozenge: {e}")
  }

  0
}
