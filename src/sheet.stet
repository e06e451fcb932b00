// Reads a plan, and refuses one that isn't the shape of the room.
import ./chart { Chart, Mark }
import ./hexagon { Hexagon }
import ./lines { Line, written_lines }
import ./plan { mark_of }
import ./title { check_titles, names_other_room }
import ./triangle { Strip, Triangle, strip_count }

// A plan that has been read. Its marks are just as they were written, so they may not fit.
pub type Sheet { pub readonly marks: Chart, line_numbers: List<Int> }

pub type Malformed =
  | strips(found: Int, needed: Int)
  | length(line: Int, found: Int, needed: Int)
  | character(line: Int, place: Int)

Malformed is Shown {
  fn text(self) -> LogLine {
    match self {
      :strips(found, needed) => "this room needs {needed} strips, but the plan has {found}"
      :length(line, found, needed) => "line {line} needs {needed} triangles, but has {found}"
      :character(line, place) => "line {line}: triangle {place} isn't a dot, L, M, D, X or O"
    }
  }
}

pub fn parse(room: Hexagon, file: [u8]) -> Sheet {
  // No title in a plan that's accepted names another room.
  claim if succeeds {
    result.marks.room == room
      and every line in written_lines(file) { not names_other_room(line, room) }
  }

  written = written_lines(file)
  check_titles(written, room)
  lines = written.filter(line => line.letters[0] != '#')
  if lines.size != strip_count(room) { fail Malformed.strips(lines.size, strip_count(room)) }

  // This comes first, so that a small file can't make us allocate a huge room.
  for number, line in lines { check_line(line, Strip.new(room, number)) }

  var marks = Chart.new(room)
  for number, line in lines {
    strip = Strip.new(room, number)
    for along, byte in line.letters {
      marks.set(strip.triangle(along), mark_of(byte) else panic("the letters were checked"))
    }
  }

  Sheet { marks, line_numbers: lines.map(line => line.number) }
}

fn check_line(line: Line, strip: Strip) {
  if line.letters.find_where(byte => mark_of(byte) is none) is some(at) {
    fail Malformed.character(line.number, at + 1)
  }

  if line.letters.size != strip.size {
    fail Malformed.length(line.number, line.letters.size, strip.size)
  }
}

// Visits the triangles that aren't dots, in the order that they were written, each with its line.
pub fn Sheet.each_mark<E>(self, visit: fn(Int, Triangle, Mark) fails E) {
  for number, line in @line_numbers {
    strip = Strip.new(@marks.room, number)
    for along in 0..strip.size {
      triangle = strip.triangle(along)
      if @marks.at(triangle) is some(mark) and mark is not :bare { visit(line, triangle, mark) }
    }
  }
}
