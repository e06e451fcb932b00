// lozenge SIDE [SIDE SIDE] [--seed N] [--threads N] [--plan] [--keep FILE] [--out FILE]
//
// Draws a random lozenge tiling of a hexagonal floor, as an SVG picture or a plan to lay from.
import cli
import cores
import io
import ./extremes { Extremes }
import ./hexagon { Hexagon, Side }
import ./marks { Marks }
import ./picture
import ./plan
import ./sample
import ./sheet
import ./tiling { Tiling }
import ./title { title_of }

// Draws a random lozenge tiling of a hexagonal floor, as an SVG picture or a plan to lay from.
data Options {
  sides: Sides,       // tiles along each wall: one number, or three for an uneven room
  seed: u64?,         // the same seed draws the same floor (default: a new one)
  threads: Threads?,  // use at most this many threads (default: one for each core)
  plan: Bool,         // write a plan, with a letter for each triangle, instead of the picture
  keep: cli.File?,    // draw a plan's dots around its tiles (L, M, D), fixtures (X) and drain (O)
  out: cli.File?,     // save the picture or plan here instead of printing it
}

type Sides = List<Side> where it.size == 1 or it.size == 3, "takes one number or three"
type Threads = Int where it >= 1

Options is cli.Cli {
  sides as "SIDE", keep as "--keep FILE", out as "-o --out FILE"
}

fn room_of(sides: Sides) -> Hexagon {
  if sides is [a, b, c] { return Hexagon { a, b, c } }
  Hexagon { a: sides[0], b: sides[0], c: sides[0] }
}

// Tells the user the seed, so that a floor that they like can be drawn again.
fn new_seed() -> u64 {
  seed = Random.bytes(8).load_le64(0)
  Log.line("lozenge: using --seed {seed}")
  seed
}

fn lay_whole_room(options: Options, room: Hexagon) {
  seed = options.seed else new_seed()
  title = title_of(room, seed)
  tiling = Tiling.whole(sample.random_floor(room, seed, cores.count()))
  io.save_or_print(options.out?.path(), add => {
    if options.plan { plan.write(tiling, title, add) } else { picture.draw(tiling, title, add) }
  })
}

// Whether the output would go to the ordinary file that has the marks, however either is named.
fn would_overwrite(file: Path, out: Path?) -> Bool {
  source = io.stat(file) else return false
  if source.kind is not :file { return false }

  // A path that can't be followed can't be saved to either, and the save reports that.
  target = io.stat(out else "/dev/stdout") catch io.Error { reason: :invalid | :denied, .. } {
    none
  }

  target is some(found) and found.is_same_file(source)
}

// The output would go to the marks' file, by --out or by the shell's redirection.
table Overwrite | message: LogLine {
  saved         | "--out would replace the marks"
  printed       | "printing to the file that --keep reads would change the marks"
}

fn lay_around_marks(options: Options, room: Hexagon, file: Path) {
  // Nothing is written until the marks are known to be elsewhere, and have been accepted.
  claim before io.save_or_print(target, _) {
    would_overwrite(file: file, out: target) returned false and Extremes.of returned _
  }

  claim never uses files except [files.read, io.save_or_print]

  out = options.out?.path()
  if would_overwrite(file, out) {
    fail if out is none { Overwrite.printed } else { Overwrite.saved }
  }

  extremes = Extremes.of(Marks.new(sheet.parse(room, io.read(file))))
  seed = options.seed else new_seed()
  title = title_of(room, seed)
  tiling =
    Tiling.around_marks(sample.random_floor_around(extremes, seed, cores.count()), extremes.kept)
  io.save_or_print(out, add => {
    if options.plan { plan.write(tiling, title, add) } else { picture.draw(tiling, title, add) }
  })
}

fn main() -> u8 {
  options = cli.read<Options>("lozenge") catch e { return cli.report(e) }
  if options.threads is some(threads) { cores.at_most(threads) }
  room = room_of(options.sides)
  {
    if options.keep is some(file) {
      lay_around_marks(options, room, file.path())
    } else {
      lay_whole_room(options, room)
    }
  } catch e {
    if e is Overwrite(how) { return cli.report(cli.invalid("lozenge", how.message)) }
    return io.report(1, "lozenge: {e}")
  }

  0
}
