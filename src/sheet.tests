import ./lines { byte_order_mark }

const room = Hexagon { a: 2, b: 1, c: 1 }

fn marked_lines(file: [u8]) -> List<(Int, Mark)> {
  var found = List<(Int, Mark)>()
  parse(room, file).each_mark((line, _, mark) => found.push((line, mark)))
  found
}

test "blank lines, spaces, CRLF and comments are ignored, but their lines are counted" {
  expect marked_lines("# Hall\r\n\r\n   L.. \r\n \t\n  # ...\n\t.M.D\n..X")
    == [(3, :tile(:k)), (6, :tile(:j)), (6, :tile(:i)), (7, :fixture)]
}

test "a byte-order mark is ignored, and a comment needn't be UTF-8" {
  expect marked_lines(concat([byte_order_mark, "# caf", [0xe9], "\nX..\n....\n...\n"]))
    == [(2, :fixture)]
}

test "the wrong number of strips is refused before any fault in a line" {
  expect parse(room, "") fails :strips(0, 3)
  expect parse(room, "?\n....\n") fails :strips(2, 3)
  expect parse(room, "...\n....\n...\n...\n") fails :strips(4, 3)
}

test "a line of the wrong length is refused" {
  expect parse(room, "...\n\n...\n...\n") fails :length(3, 3, 4)
  expect parse(room, "...\n....\n....\n") fails :length(3, 4, 3)
}

test "a character that isn't a mark is refused" {
  other = each("l", "x", "o", "0", " ", "#", "\r", "é")
  expect parse(room, "...\n..{other}.\n...\n") fails :character(2, 3)
}

test "a small file is refused for a huge room, without making room for it" {
  huge = Hexagon { a: 65_535, b: 1_000, c: 65_535 }
  expect parse(huge, ".\n".repeat(66_535)) fails :length(1, 1, 131_071)
}
