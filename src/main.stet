// lozenge SIDE [SIDE SIDE] [--seed N] [--threads N] [--plan] [--keep FILE] [--out FILE]
//
// Draws a random lozenge tiling of a hexagonal floor, as an SVG picture or a plan to lay from.
import cli
import cores
import io
import ./extremes { Extremes }
import ./hexagon { Hexagon, Side }
import ./marks { Marks }
import ./overwrite { overwrite_message, would_overwrite }
import ./picture
import ./plan
import ./sample
import ./sheet
import ./tiling { Tiling }
import ./title { title_of }

// Draws a random lozenge tiling of a hexagonal floor, as an SVG picture or a plan to lay from.
data Options {
  sides: Sides,       // tiles along each wall: one number, or three for an uneven room
  seed: u64?,         // the same seed draws the same floor (default: a new one)
  threads: Threads?,  // use at most this many threads (default: one for each core)
  plan: Bool,         // write a plan, with a letter for each triangle, instead of the picture
  keep: cli.File?,    // draw a plan's dots around its tiles (L, M, D), fixtures (X) and drain (O)
  out: cli.File?,     // save the picture or plan here instead of printing it
}

type Sides = List<Side> where it.size == 1 or it.size == 3, "takes one number or three"
type Threads = Int where it >= 1

Options is cli.Cli {
  sides as "SIDE", keep as "--keep FILE", out as "-o --out FILE"
}

fn room_of(sides: Sides) -> Hexagon {
  if sides is [a, b, c] { return Hexagon { a, b, c } }
  Hexagon { a: sides[0], b: sides[0], c: sides[0] }
}

// Tells the user the seed, so that a floor that they like can be drawn again.
fn new_seed() -> u64 {
  seed = Random.bytes(8).load_le64(0)
  Log.line("lozenge: using --seed {seed}")
  seed
}

fn read_marks(room: Hexagon, file: Path) -> Extremes {
  Extremes.of(Marks.new(sheet.parse(room, io.read(file))))
}

fn random_tiling(room: Hexagon, marks: Extremes?, seed: u64) -> Tiling {
  extremes = marks else return :whole(sample.random_floor(room, seed, cores.count()))
  :around_marks(sample.random_floor_around(extremes, seed, cores.count()), extremes.kept)
}

fn lay_floor(options: Options) {
  room = room_of(options.sides)

  // The marks come before the seed, so that a refused run reports no new one.
  marks = if options.keep is some(file) { read_marks(room, file.path()) } else { none }
  seed = options.seed else new_seed()
  tiling = random_tiling(room, marks, seed)
  title = title_of(room, seed)
  io.save_or_print(options.out?.path(), add => {
    if options.plan { plan.write(tiling, title, add) } else { picture.draw(tiling, title, add) }
  })
}

// Output that would change the marks makes the command line wrong, whatever is in them.
fn run(options: Options) -> u8 {
  // Nothing is written until any marks are known to be elsewhere, and have been accepted.
  claim before io.save_or_print(target, _) {
    if options.keep is some(marks) {
      would_overwrite(file: marks.path(), out: target) returned false and Extremes.of returned _
    }
  }

  claim never uses files except [files.read, io.save_or_print]

  out = options.out?.path()
  if options.keep is some(file) and would_overwrite(file.path(), out) {
    return cli.report(cli.invalid("lozenge", overwrite_message(out)))
  }

  lay_floor(options)
  0
}

fn main() -> u8 {
  options = cli.read<Options>("lozenge") catch e { return cli.report(e) }
  if options.threads is some(threads) { cores.at_most(threads) }
  run(options) catch e { io.report(1, "lozenge: {e}") }
}
