// Reads a plan, and refuses one that isn't the shape of the room.
import system
import ./chart { Chart, Mark }
import ./hexagon { Hexagon }
import ./plan { mark_of, sides_of }
import ./triangle { Strip, Triangle, strip_count }

// A plan that has been read. Its marks are just as they were written, so they may not fit.
pub type Sheet { pub readonly marks: Chart, line_numbers: List<Int> }

pub type Malformed =
  | other_room(line: Int, found: Text, needed: Text)
  | strips(found: Int, needed: Int)
  | length(line: Int, found: Int, needed: Int)
  | character(line: Int, place: Int)

Malformed is Shown {
  fn text(self) -> LogLine {
    match self {
      :other_room(line, found, needed) =>
        system.unquoted_line("line {line}: the plan is for a room of {found}, not {needed}")
      :strips(found, needed) => "this room needs {needed} strips, but the plan has {found}"
      :length(line, found, needed) => "line {line} needs {needed} triangles, but has {found}"
      :character(line, place) => "line {line}: triangle {place} isn't a dot, L, M, D, X or O"
    }
  }
}

// Some editors start a file with this.
const byte_order_mark: [u8; 3] = [0xef, 0xbb, 0xbf]

type Line { number: Int, letters: [u8] }

pub fn parse(room: Hexagon, file: [u8]) -> Sheet {
  // No title in a plan that's accepted names another room.
  claim if succeeds {
    result.marks.room == room
      and every line in written_lines(file) { not names_other_room(line, room) }
  }

  written = written_lines(file)
  check_titles(written, room)
  lines = written.filter(line => line.letters[0] != '#')
  if lines.size != strip_count(room) { fail Malformed.strips(lines.size, strip_count(room)) }

  // This comes first, so that a small file can't make us allocate a huge room.
  for number, line in lines { check_line(line, Strip.new(room, number)) }

  var marks = Chart.new(room)
  for number, line in lines {
    strip = Strip.new(room, number)
    for along, byte in line.letters {
      marks.set(strip.triangle(along), mark_of(byte) else panic("the letters were checked"))
    }
  }

  Sheet { marks, line_numbers: lines.map(line => line.number) }
}

// The lines that aren't blank, without the spaces around them.
fn written_lines(file: [u8]) -> List<Line> {
  var lines = List<Line>(), number = 0
  for line in (file.strip_prefix(byte_order_mark) else file).split('\n') {
    number += 1
    letters = line.trim()
    if not letters.is_empty() { lines.push(Line { number, letters }) }
  }

  lines
}

fn check_titles(lines: [Line], room: Hexagon) {
  claim succeeds == every line in lines { not names_other_room(line, room) }

  wrong = lines.first_where(line => names_other_room(line, room)) else return
  sides = sides_in_title(wrong.letters) else panic("it's a title")
  fail Malformed.other_room(wrong.number, sides, sides_of(room))
}

fn names_other_room(line: Line, room: Hexagon) -> Bool {
  sides_in_title(line.letters) is some(sides) and sides != sides_of(room)
}

const digits = ascii_set("0123456789")

// If the line is a title, returns its sides as sides_of would write them. They stay as text, since
// a number that's too large for an Int still names another room.
fn sides_in_title(line: [u8]) -> Text? {
  var sides = List<Text>(), rest = line
  for words in ["# Lozenge floor ", " by ", " by "] {
    rest = try rest.strip_prefix(words)
    end = rest.skip(0, digits)
    if end == 0 { return none }

    // Leading zeros are dropped, but never the last digit.
    sides.push(rest[rest[..end - 1].skip(0, "0")..end].utf8_lossy())
    rest = rest[end..]
  }

  sides.join(" by ")
}

fn check_line(line: Line, strip: Strip) {
  if line.letters.find_where(byte => mark_of(byte) is none) is some(at) {
    fail Malformed.character(line.number, at + 1)
  }

  if line.letters.size != strip.size {
    fail Malformed.length(line.number, line.letters.size, strip.size)
  }
}

// Visits the triangles that aren't dots, in the order that they were written, each with its line.
pub fn Sheet.each_mark<E>(self, visit: fn(Int, Triangle, Mark) fails E) {
  for number, line in @line_numbers {
    strip = Strip.new(@marks.room, number)
    for along in 0..strip.size {
      triangle = strip.triangle(along)
      if @marks.at(triangle) is some(mark) and mark is not :bare { visit(line, triangle, mark) }
    }
  }
}
