import ./finish { finish }
import ./helpers { extremes_of, marks_of }
import ./hexagon { Hexagon }
import ./layout { Bits }
import ./sheet
import ./tiler { Grid }

type Small = Int where 1 <= it <= 3

fn floor_of(marks: Marks, bits: Bits) -> Chart {
  layout = Layout.new(marks.kept.room)
  finish(marks.kept, site => bits.has(layout.place(site)))
}

// Each cube moves a light tile towards the top of the picture, which is the right of the plan.
fn cubes(floor: Grid) -> Int {
  floor.cells().filter(cell => floor.at(cell) == 'L').sum(cell => cell.column)
}

// Compares the two floors with all that the plain version finds, and returns whether there are any.
fn check_extremes(grid: Grid) -> Bool {
  (marks, floors) = (marks_of(grid.room, grid.text()), grid.floors())
  extremes = Extremes.of(marks) catch refusal {
    expect floors.is_empty() and (refusal.up, refusal.down) == grid.remaining()
    return false
  }

  check_pair(marks, extremes.pair, floors)
  if marks.free_drain is not none {
    levels = Set.of(floors.map(floor => floor.light_after_drain())).keys().sorted()
    for raised, level in levels {
      at_level = floors.filter(floor => floor.light_after_drain() == level)
      check_pair(marks, extremes.with_drain_raised(raised), at_level)
    }
  }

  true
}

fn check_pair(marks: Marks, pair: Pair, floors: [Grid]) {
  lowest = floors.min_by(floor => cubes(floor)) else panic("it should have been refused")
  highest = floors.max_by(floor => cubes(floor)) else panic("it should have been refused")
  expect floor_of(marks, pair.lower) == sheet.parse(lowest.room, lowest.text()).marks
  expect floor_of(marks, pair.upper) == sheet.parse(highest.room, highest.text()).marks
}

test "with no marks, the extremes are the empty and the full stack" (a: u8, b: Small, c: Small) {
  room = Hexagon { a: Int(a) + 1, b: 3 * b, c: 2 * c }
  expect extremes_of(room, Grid.dotted(room).text()).pair == Pair.empty_and_full(Layout.new(room))
}

test "the extremes are the lowest and highest floors, and only marks with none are refused" (
  a: Small,
  b: Small,
  c: Small,
  seed: u64,
) {
  _ = check_extremes(Grid.furnished(Hexagon { a, b, c }, seed))
}

test "the extremes are right for many marks in one room, of which plenty can be finished" {
  room = Hexagon { a: 3, b: 3, c: 3 }
  finished = List.filled_by(200, seed => check_extremes(Grid.furnished(room, u64(seed))))
  expect 50 <= finished.count(can => can) <= 150
}

test "the extremes are right with a drain that stands free, and at each of its levels" {
  grids = List.filled_by(20, seed => Grid.furnished(Hexagon { a: 3, b: 3, c: 3 }, u64(seed)))
  even = grids.filter(grid => grid.remaining().0 == grid.remaining().1)
  finished = even.flat_map(grid => grid.with_free_drains()).map(grid => check_extremes(grid))
  expect finished.count(can => can) >= 50 and finished.count(can => not can) >= 20
}

test "the floor can pass on both sides of a fixture that only touches a wall with its corner" {
  var grid = Grid.dotted(Hexagon { a: 3, b: 3, c: 3 })
  grid.rows[0][4] = 'X'
  grid.rows[5][4] = 'X'
  expect check_extremes(grid)
}

test "a fixture can cut the room in two, but then each part has to be even" {
  room = Hexagon { a: 2, b: 2, c: 2 }
  _ = extremes_of(room, ".XXX.\n..XXX..\n..XXX..\n.XXX.")
  expect extremes_of(room, ".....\nXXXXXXX\nXXXXXXX\n.....") fails Untileable { up: 5, down: 5 }
}

test "a room that's all fixture is already finished" {
  marks = marks_of(Hexagon { a: 1, b: 1, c: 1 }, "XXX\nXXX")
  expect floor_of(marks, Extremes.of(marks).pair.lower) == marks.kept
}
