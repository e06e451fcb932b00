type Small = Int where 1 <= it <= 5

fn empty_floor(hexagon: Hexagon) -> Floor {
  Floor.of(hexagon, site => hexagon.empty_level(site) % 2 == 1)
}

test "the smallest floor is three tiles that meet in the middle" {
  expect empty_floor(Hexagon { a: 1, b: 1, c: 1 }).tiles == [
    Tile { from: Site { x: 0, y: -1 }, axis: :j },
    Tile { from: Site { x: -1, y: 0 }, axis: :i },
    Tile { from: Site { x: 1, y: 1 }, axis: :k },
  ]
}

test "an empty box shows its three back faces" (a: Small, b: Small, c: Small) {
  tiles = empty_floor(Hexagon { a, b, c }).tiles
  expect Axis.all.map(axis => tiles.count(tile => tile.axis == axis)) == [b * c, a * c, a * b]
}

test "a floor with a tile missing is refused" (a: Small, b: Small, c: Small, pick: u8) {
  hexagon = Hexagon { a, b, c }
  var tiles = empty_floor(hexagon).tiles
  _ = tiles.remove(Int(pick) % tiles.size)
  expect not covers_exactly(hexagon, tiles)
}

// This tries overlaps and tiles that cross a wall, while the number of tiles stays right.
test "a floor with any one tile moved or turned is refused" {
  hexagon = Hexagon { a: 1, b: 2, c: 3 }
  right = empty_floor(hexagon).tiles
  for at, original in right {
    for x in -4..=4 {
      for y in -4..=4 {
        for axis in Axis.all {
          var tiles = copy right
          tiles[at] = Tile { from: Site { x, y }, axis }
          expect covers_exactly(hexagon, tiles) == (tiles[at] == original)
        }
      }
    }
  }
}
