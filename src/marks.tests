import ./helpers { marks_of, regular }
import ./hexagon { Hexagon }
import ./sheet
import ./tiler { Grid }

type Small = Int where 1 <= it <= 4

test "either half of a tile keeps all of it" {
  expect marks_of(regular(1), each("..L\n...", "...\n..L")) == marks_of(regular(1), "..L\n..L")
}

test "a tile can't cross a wall, or overlap another or a fixture" {
  expect marks_of(regular(1), "...\n.L.") fails Misplaced { line: 2, fault: :crosses_wall }
  expect marks_of(regular(1), "ML.\n...") fails Misplaced { line: 1, fault: :on_tile }
  expect marks_of(regular(1), "X..\nL..") fails Misplaced { line: 2, fault: :on_fixture }

  // These two only share a dot.
  expect marks_of(regular(1), ".M.\nL..") fails Misplaced { line: 2, fault: :on_tile }
}

test "a mark has to touch a wall, but a corner is enough, and so is a tile's dotted half" {
  dots = ".......\n.........\n"
  rest = "...........\n.........\n......."
  expect marks_of(regular(3), "{dots}....L......\n{rest}") fails Misplaced {
    line: 3,
    fault: :free_tile,
  }

  expect marks_of(regular(3), "{dots}....X......\n{rest}") fails Misplaced {
    line: 3,
    fault: :free_fixture,
  }

  _ = marks_of(regular(3), "..X....\n..X......\n....L......\n{rest}")
  _ = marks_of(regular(3), ".......\n...L.....\n...........\n{rest}")
}

test "an overlap is reported before a mark that stands free, even if it's further down" {
  text = ".......\n.........\n....L......\n...........\n.........\n.L....."
  expect marks_of(regular(3), text) fails Misplaced { line: 6, fault: :crosses_wall }
}

test "marks are refused just when the plain version finds one at fault, and by its line" (
  a: Small,
  b: Small,
  c: Small,
  seed: u64,
) {
  grid = Grid.scribbled(Hexagon { a, b, c }, seed)
  clashing = grid.clashing()
  at_fault = if clashing.is_empty() { grid.standing_free() } else { clashing }
  marks = marks_of(grid.room, grid.text()) catch Misplaced(refusal) {
    expect at_fault.any(cell => cell.row + 1 == refusal.line)
    expect (refusal.fault is :free_tile | :free_fixture) == clashing.is_empty()
    return
  }

  expect at_fault.is_empty()
  expect marks.kept == sheet.parse(grid.room, grid.with_whole_tiles().text()).marks
}

test "a drain can lie any of the three ways" {
  _ = marks_of(regular(1), each("OO.\n...", ".OO\n...", "O..\nO.."))
}

test "a drain of the wrong shape is refused by its first line, before a tile that's at fault" {
  rows = each(
    "...O...\n.......",
    "..OOO..\n.......",
    "OO...OO\n.......",
    "..O.O..\n.......",
    "...O...\n...O...",
    "......O\nO......",
  )
  expect marks_of(regular(2), "MD...\n{rows}\n.....") fails Misplaced { line: 2, fault: :odd_drain }
}

test "the drain may stand free, but then nothing can be joined through it" {
  rest = "...........\n.........\n......."
  expect marks_of(regular(3), ".......\n.........\n....OO.....\n{rest}").free_drain is not none
  expect marks_of(regular(3), "..L....\n.........\n....OOX....\n{rest}").free_drain is none
  expect marks_of(regular(3), ".......\n.........\n....OOX....\n{rest}") fails Misplaced {
    line: 3,
    fault: :free_fixture,
  }
}
