// lozenge SIDE [SIDE SIDE] [--seed N] [--threads N] [--plan] [--out FILE]
//
// Draws a random lozenge tiling of a hexagonal floor, as an SVG picture or a plan to lay from.
import cli
import cores
import io
import ./chart { Chart }
import ./hexagon { Hexagon, Side }
import ./picture
import ./plan
import ./sample

// Draws a random lozenge tiling of a hexagonal floor, as an SVG picture or a plan to lay from.
data Options {
  sides: Sides,       // tiles along each wall: one number, or three for an uneven room
  seed: u64?,         // the same seed draws the same floor (default: a new one)
  threads: Threads?,  // use at most this many threads (default: one for each core)
  plan: Bool,         // write a plan, with a letter for each triangle, instead of the picture
  out: cli.File?,     // save the picture or plan here instead of printing it
}

type Sides = List<Side> where it.size == 1 or it.size == 3, "takes one number or three"
type Threads = Int where it >= 1

Options is cli.Cli { sides as "SIDE", out as "-o --out FILE" }

fn hexagon_of(sides: Sides) -> Hexagon {
  if sides is [a, b, c] { return Hexagon { a, b, c } }
  Hexagon { a: sides[0], b: sides[0], c: sides[0] }
}

// Tells the user the seed, so that a floor that they like can be drawn again.
fn new_seed() -> u64 {
  seed = Random.bytes(8).load_le64(0)
  Log.line("lozenge: using --seed {seed}")
  seed
}

fn main() -> u8 {
  options = cli.read<Options>("lozenge") catch e { return cli.report(e) }
  if options.threads is some(threads) { cores.at_most(threads) }
  hexagon = hexagon_of(options.sides)
  seed = options.seed else new_seed()
  title = "Lozenge floor {hexagon.a} by {hexagon.b} by {hexagon.c}, seed {seed}"
  floor = sample.random_floor(hexagon, seed, cores.count())
  io.save_or_print(options.out?.path(), add => {
    if options.plan {
      plan.write(Chart.of(floor), title, add)
    } else {
      picture.draw(floor, title, add)
    }
  }) catch e {
    return io.report(1, "lozenge: {e}")
  }

  0
}
