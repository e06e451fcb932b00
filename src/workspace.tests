import ./hexagon { Hexagon }

test "the stacks have met only if all three planes agree" {
  layout = Layout.new(Hexagon { a: 3, b: 4, c: 5 })
  apart = Pair.empty_and_full(layout)
  equal_planes = [each(false, true), each(false, true), each(false, true)]
  var pair = copy apart
  for sublattice, is_equal in equal_planes {
    if is_equal {
      pair.upper.planes[sublattice] = apart.lower.planes[sublattice]
    }
  }

  var stacks = Workspace.new(layout, pair, 7, 100)
  stacks.compare()
  expect stacks.have_met == (equal_planes == [true; 3])
  expect stacks.pair() == pair
}
