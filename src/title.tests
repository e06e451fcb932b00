import ./chart { Chart }
import ./lines { byte_order_mark }
import ./sheet { parse }

const room = Hexagon { a: 2, b: 1, c: 1 }
const dots = "...\n....\n...\n"

test "a title is checked whatever follows its last number, and however that's written" {
  after = each("", ", seed 5", "st floor", ".5", " by 4")
  expect parse(room, "# Lozenge floor 2 by 1 by 1{after}\n{dots}").marks == Chart.new(room)
  expect parse(room, "# Lozenge floor 02 by 001 by {"0".repeat(30)}1{after}\n{dots}").marks
    == Chart.new(room)

  // The last of these is 2^64 + 1.
  side = each("0", "2", "10", "65536", "18446744073709551617")
  expect parse(room, "# Lozenge floor 2 by 1 by 0{side}{after}\n{dots}") fails OtherRoom {
    line: 1,
    found: "2 by 1 by {side}",
    needed: "2 by 1 by 1",
  }
}

test "the first wrong title is refused, even after a byte-order mark or before any bytes" {
  titles = concat(["# Lozenge floor 1 by 2 by 1", [0xe9], "\n# Lozenge floor 9 by 9 by 9"])
  expect parse(room, concat([byte_order_mark, titles])) fails OtherRoom {
    line: 1,
    found: "1 by 2 by 1",
    needed: "2 by 1 by 1",
  }

  expect parse(room, concat(["?\n", titles])) fails OtherRoom { line: 2, found: "1 by 2 by 1", .. }
}

test "a comment that's only like a title is ignored" {
  comment = each(
    "# Lozenge floor 9 by 9",
    "# Lozenge floor 9 by 9 by",
    "# Lozenge floor 9 by nine by 9",
    "# Lozenge floor 9.5 by 9 by 9",
    "# Lozenge floor -9 by 9 by 9",
    "# Lozenge floor 9  by 9 by 9",
    "# lozenge floor 9 by 9 by 9",
    "#Lozenge floor 9 by 9 by 9",
    "# was # Lozenge floor 9 by 9 by 9",
  )
  expect parse(room, "{comment}\n{dots}").marks == Chart.new(room)
}
