import ./sheet
import ./tiler { Grid }
import ./triangle { Triangle }

fn counts_of(grid: Grid) -> List<Nat> {
  kept = sheet.parse(grid.room, grid.with_whole_tiles().text()).marks
  var drains = List<Tile>()
  kept.each((triangle, mark) => {
    for axis in Axis.all {
      if mark is :drain and kept.at(triangle.across(axis)) == mark {
        drains.push(triangle.tile(axis))
      }
    }
  })

  floors_by_level(kept, drains[0])
}

// Compares the counts with the plain version's, and returns the number of levels.
fn check_counts(grid: Grid) -> Int {
  var counts = Map<Int, Int>()
  for level in grid.floors().map(floor => floor.light_after_drain()).sorted() {
    counts.increment(level)
  }

  if counts.size > 0 {
    expect counts_of(grid) == counts.values().map(count => Nat.from_u64(u64(count)))
  }

  counts.size
}

test "the counts are right wherever the drain is, and whichever wall is shortest" {
  (a, b, c) = each((2, 3, 3), (3, 2, 3), (3, 3, 2), (1, 3, 4), (4, 1, 3), (3, 4, 1))
  levels = Grid.dotted(Hexagon { a, b, c }).with_free_drains().map(grid => check_counts(grid))
  expect not levels.has(0) and levels.count(count => count >= 2) >= 6
}

test "the counts are right among kept tiles, and fixtures that aren't whole lozenges" {
  (a, b, c) = each((3, 3, 3), (4, 2, 3), (3, 4, 2))
  grids = List.filled_by(25, seed => Grid.furnished(Hexagon { a, b, c }, u64(seed)))
  levels = grids.flat_map(grid => grid.with_free_drains()).map(grid => check_counts(grid))
  expect levels.count(count => count >= 2) >= 20
}

// MacMahon's formula.
fn floor_count(room: Hexagon) -> Nat {
  var above = Nat.from_u64(1), below = Nat.from_u64(1)
  for i in 1..=room.a {
    for j in 1..=room.b {
      above = above.mul(Nat.from_u64(u64(i + j + room.c - 1)))
      below = below.mul(Nat.from_u64(u64(i + j - 1)))
    }
  }

  above.div_rem(below)?.quotient else panic("it isn't 0")
}

test "the three drains on one triangle account for every floor of a larger room" {
  (a, b, c) = each((12, 15, 17), (17, 12, 15), (15, 17, 12))
  room = Hexagon { a, b, c }
  triangle = Triangle { from: each(Site { x: 1, y: 0 }, Site { x: 8, y: 9 }), pointing: :up }
  var total = Nat.zero()
  for axis in Axis.all {
    var kept = Chart.new(room)
    for part in [triangle, triangle.across(axis)] { kept.set(part, :drain) }
    for count in floors_by_level(kept, triangle.tile(axis)) { total = total.add(count) }
  }

  expect total == floor_count(room)
}
