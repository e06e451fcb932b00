const room = Hexagon { a: 2, b: 1, c: 1 }

fn marked_lines(file: [u8]) -> List<(Int, Mark)> {
  var found = List<(Int, Mark)>()
  parse(room, file).each_mark((line, _, mark) => found.push((line, mark)))
  found
}

test "blank lines, spaces, CRLF and comments are ignored, but their lines are counted" {
  expect marked_lines("# Hall\r\n\r\n   L.. \r\n \t\n  # ...\n\t.M.D\n..X")
    == [(3, :tile(:k)), (6, :tile(:j)), (6, :tile(:i)), (7, :fixture)]
}

test "a byte-order mark is ignored, and a comment needn't be UTF-8" {
  expect marked_lines(concat([byte_order_mark, "# caf", [0xe9], "\nX..\n....\n...\n"]))
    == [(2, :fixture)]
}

const dots = "...\n....\n...\n"

test "a title is checked whatever follows its last number, and however that's written" {
  after = each("", ", seed 5", "st floor", ".5", " by 4")
  expect marked_lines("# Lozenge floor 2 by 1 by 1{after}\n{dots}") == []
  expect marked_lines("# Lozenge floor 02 by 001 by {"0".repeat(30)}1{after}\n{dots}") == []

  // The last of these is 2^64 + 1.
  side = each("0", "2", "10", "65536", "18446744073709551617")
  expect parse(room, "# Lozenge floor 2 by 1 by 0{side}{after}\n{dots}") fails :other_room(
    1,
    "2 by 1 by {side}",
    "2 by 1 by 1",
  )
}

test "the first wrong title is refused, even after a byte-order mark or before any bytes" {
  titles = concat(["# Lozenge floor 1 by 2 by 1", [0xe9], "\n# Lozenge floor 9 by 9 by 9"])
  expect parse(room, concat([byte_order_mark, titles])) fails :other_room(1, "1 by 2 by 1", _)
  expect parse(room, concat(["?\n", titles])) fails :other_room(2, "1 by 2 by 1", _)
}

test "a comment that's only like a title is ignored" {
  comment = each(
    "# Lozenge floor 9 by 9",
    "# Lozenge floor 9 by 9 by",
    "# Lozenge floor 9 by nine by 9",
    "# Lozenge floor 9.5 by 9 by 9",
    "# Lozenge floor -9 by 9 by 9",
    "# Lozenge floor 9  by 9 by 9",
    "# lozenge floor 9 by 9 by 9",
    "#Lozenge floor 9 by 9 by 9",
    "# was # Lozenge floor 9 by 9 by 9",
  )
  expect marked_lines("{comment}\n{dots}") == []
}

test "the wrong number of strips is refused before any fault in a line" {
  expect parse(room, "") fails :strips(0, 3)
  expect parse(room, "?\n....\n") fails :strips(2, 3)
  expect parse(room, "...\n....\n...\n...\n") fails :strips(4, 3)
}

test "a line of the wrong length is refused" {
  expect parse(room, "...\n\n...\n...\n") fails :length(3, 3, 4)
  expect parse(room, "...\n....\n....\n") fails :length(3, 4, 3)
}

test "a character that isn't a mark is refused" {
  other = each("l", "x", "o", "0", " ", "#", "\r", "é")
  expect parse(room, "...\n..{other}.\n...\n") fails :character(2, 3)
}

test "a small file is refused for a huge room, without making room for it" {
  huge = Hexagon { a: 65_535, b: 1_000, c: 65_535 }
  expect parse(huge, ".\n".repeat(66_535)) fails :length(1, 1, 131_071)
}
