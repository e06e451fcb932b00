import ./plain { Stack }

type Small = Int where 1 <= it <= 6

test "the stacks start empty and full" (a: Small, b: Small, c: Small) {
  box = Hexagon { a, b, c }
  expect Pair.empty_and_full(Layout.new(box))
    == Pair { lower: Stack.level_with(box, 0).bits(), upper: Stack.level_with(box, c).bits() }
}
