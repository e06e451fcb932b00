import ./plain { Stack }

type Small = Int where 1 <= it <= 5

fn empty_floor(room: Hexagon) -> Floor { Stack.level_with(room, 0).floor() }

// If the tiles are all in the room, don't overlap and have the room's area, they leave no gap.
fn plain_covers_exactly(room: Hexagon, tiles: [Tile]) -> Bool {
  var covered = Set<(Int, Int)>()
  for tile in tiles {
    corners = tile.corners()
    if not corners.all(corner => room.has(corner)) { return false }

    // No two triangles have the same center, so the sum of a triangle's corners identifies it.
    [from, left, to, right] = corners
    for tip in [left, right] { covered.add((from.x + to.x + tip.x, from.y + to.y + tip.y)) }
  }

  covered.size == 2 * tiles.size and tiles.size == room.tile_count()
}

// Asks the program's check, and expects the plain one to agree.
fn is_accepted(room: Hexagon, tiles: [Tile]) -> Bool {
  verdict = covers_exactly(room, (run, axis) => {
    var found: u64 = 0
    for tile in tiles {
      along = tile.from.x - run.x
      if tile.axis == axis and tile.from.y == run.y and 0 <= along < 64 { found |= u64(1) << along }
    }

    found
  })

  expect verdict == plain_covers_exactly(room, tiles)
  verdict
}

test "the smallest floor is three tiles that meet in the middle" {
  expect plain.tiles(empty_floor(Hexagon { a: 1, b: 1, c: 1 })) == [
    Tile { from: Site { x: -1, y: 0 }, axis: :i },
    Tile { from: Site { x: 0, y: -1 }, axis: :j },
    Tile { from: Site { x: 1, y: 1 }, axis: :k },
  ]
}

test "an empty box shows its three back faces" (a: Small, b: Small, c: Small) {
  tiles = plain.tiles(empty_floor(Hexagon { a, b, c }))
  expect Axis.all.map(axis => tiles.count(tile => tile.axis == axis)) == [b * c, a * c, a * b]
}

test "a floor with a tile missing is refused" (a: Small, b: Small, c: Small, pick: u8) {
  room = Hexagon { a, b, c }
  var tiles = plain.tiles(empty_floor(room))
  _ = tiles.remove(Int(pick) % tiles.size)
  expect not is_accepted(room, tiles)
}

// This tries overlaps and tiles that cross a wall, while the number of tiles stays right.
test "a floor with any one tile moved or turned is refused" {
  room = Hexagon { a: 1, b: 2, c: 3 }
  right = plain.tiles(empty_floor(room))
  for at, original in right {
    for x in -4..=4 {
      for y in -4..=4 {
        for axis in Axis.all {
          var tiles = copy right
          tiles[at] = Tile { from: Site { x, y }, axis }
          expect is_accepted(room, tiles) == (tiles[at] == original)
        }
      }
    }
  }
}

// A run's bits can't say that the same tile is there twice, so the extra one has to be new.
test "a floor with an extra tile is refused, even one that's wholly outside a corner" {
  room = Hexagon { a: 1, b: 2, c: 3 }
  tiles = plain.tiles(empty_floor(room))
  room.each_site(from => {
    for axis in Axis.all {
      extra = Tile { from, axis }
      if not tiles.has(extra) { expect not is_accepted(room, tiles + [extra]) }
    }
  })
}

test "the tiles are a stack's faces, in order, even if a row takes several runs" {
  (a, b, c) = each((3, 4, 5), (61, 2, 3), (62, 3, 2), (130, 2, 2), (2, 70, 1), (1, 66, 66))
  stack = Stack.bumpy(Hexagon { a, b, c }, 1)
  expect plain.tiles(stack.floor())
    == stack.faces().keys().sorted_by(tile => (Int(tile.axis), tile.from.y, tile.from.x))
}

test "a wrong level is noticed in any run of a row" {
  room = Hexagon { a: 130, b: 2, c: 2 }
  right = empty_floor(room).odd
  for x in room.first_x(1)..=room.last_x(1) {
    var odd = copy right
    at = odd.position(Site { x, y: 1 })
    odd.words[at / 64] ^= u64(1) << (at % 64)
    expect not covers_exactly(room, (run, axis) => odd.tiles(run, axis))
  }
}
