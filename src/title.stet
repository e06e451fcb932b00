// A floor's title, which names its room and its seed. A picture and a plan both have one, and a
// plan that's read back is only used for the room that its title names.
import system
import ./hexagon { Hexagon }
import ./lines { Line }

const before_sides = "Lozenge floor "
const between_sides = " by "

pub fn title_of(room: Hexagon, seed: u64) -> Text { "{before_sides}{sides_of(room)}, seed {seed}" }

fn sides_of(room: Hexagon) -> Text { "{room.a}{between_sides}{room.b}{between_sides}{room.c}" }

const digits = ascii_set("0123456789")

// If a plan's line is a title, returns its sides as sides_of would write them. They stay as text,
// since a number that's too large for an Int still names another room.
fn sides_in_title(line: [u8]) -> Text? {
  var sides = List<Text>(), rest = try line.strip_prefix("# ")
  for words in [before_sides, between_sides, between_sides] {
    rest = try rest.strip_prefix(words)
    end = rest.skip(0, digits)
    if end == 0 { return none }

    // Leading zeros are dropped, but never the last digit.
    sides.push(rest[rest[..end - 1].skip(0, "0")..end].utf8_lossy())
    rest = rest[end..]
  }

  sides.join(between_sides)
}

pub data OtherRoom { line: Int, found: Text, needed: Text }

OtherRoom is Shown {
  fn text(self) -> LogLine {
    system.unquoted_line("line {@line}: the plan is for a room of {@found}, not {@needed}")
  }
}

// Refuses the first title that names another room.
pub fn check_titles(lines: [Line], room: Hexagon) {
  claim succeeds == every line in lines { not names_other_room(line, room) }

  needed = sides_of(room)
  for line in lines {
    if sides_in_title(line.letters) is some(found) and found != needed {
      fail OtherRoom { line: line.number, found, needed }
    }
  }
}

pub spec fn names_other_room(line: Line, room: Hexagon) -> Bool {
  sides_in_title(line.letters) is some(sides) and sides != sides_of(room)
}
