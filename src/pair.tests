import ./plain { Stack }

type Small = Int where 1 <= it <= 6

test "the stacks start empty and full" (a: Small, b: Small, c: Small) {
  room = Hexagon { a, b, c }
  expect Pair.empty_and_full(Layout.new(room))
    == Pair { lower: Stack.level_with(room, 0).bits(), upper: Stack.level_with(room, c).bits() }
}
