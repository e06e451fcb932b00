// Writes a floor as a plan, which has a line for each strip and a letter for each triangle.
import ./chart { Chart, Mark }
import ./hexagon { Axis }
import ./tiling { Tiling }
import ./triangle { Strip, strip_count }

table letter(mark: Mark) -> u8 {
  :bare     => '.'
  :tile(:k) => 'L'
  :tile(:j) => 'M'
  :tile(:i) => 'D'
  :fixture  => 'X'
  :drain    => 'O'
}

const all_marks: [Mark; 6] = [:bare, :tile(:k), :tile(:j), :tile(:i), :fixture, :drain]

pub fn mark_of(byte: u8) -> Mark? { all_marks.first_where(mark => letter(mark) == byte) }

// Passes the plan to `add`, a line at a time.
pub fn write<E>(tiling: Tiling, title: Str, add: fn([u8]) fails E) {
  match tiling {
    :whole(floor) => write_chart(Chart.of(floor), none, title, add)
    :around_marks(floor, kept) => write_chart(floor, kept, title, add)
  }
}

// Given what was kept, it also counts the new tiles.
fn write_chart<E>(floor: Chart, kept: Chart?, title: Str, add: fn([u8]) fails E) {
  add("# {title}\n")
  add("# Tiles: {by_color(axis => tile_count(floor, axis))}\n")
  if kept is some(before) {
    add("# New: {by_color(axis => tile_count(floor, axis) - tile_count(before, axis))}\n")
  }

  for number in 0..strip_count(floor.room) {
    strip = Strip.new(floor.room, number)
    var line = List.filled(strip.indent, u8(' '))
    for along in 0..strip.size {
      line.push(letter(floor.at(strip.triangle(along)) else panic("a strip is inside the walls")))
    }

    line.push('\n')
    add(line)
  }
}

fn tile_count(chart: Chart, axis: Axis) -> Int { chart.count(:tile(axis), :up) }

fn by_color(count: fn(Axis) -> Int) -> Text {
  "{count(:k)} light, {count(:j)} medium, {count(:i)} dark"
}
