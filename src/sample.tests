import ./extremes { Untileable }
import ./floor { Tile }
import ./helpers { extremes_of }
import ./plain { Stack }
import ./sheet
import ./tiler { Grid }
import ./triangle { Triangle }

type Small = Int where 1 <= it <= 4

test "the floor is the plain version's" (a: Small, b: Small, c: Small, seed: u64) {
  room = Hexagon { a, b, c }
  expect Set.of(plain.tiles(random_floor(room, seed, 1)))
    == plain.couple_from_the_past(room, seed).faces()
}

// This fails if a restart changes the coins of any time that was already visited.
test "how far back it starts makes no difference" (a: Small, b: Small, seed: u64, start: u8) {
  sweeper = Sweeper.new(Hexagon { a, b, c: 3 }, seed)
  division = Division.new(sweeper.layout, 1)
  expect couple(sweeper, division, Int(start) + 1) == couple(sweeper, division, 1)
}

type Few = Int where 1 <= it <= 5

test "restarts make no difference, wherever they fall in several bands' rounds" (
  seed: u64,
  bands: Few,
  sweeps_per_round: Few,
  start: u8,
) {
  sweeper = Sweeper.new(Hexagon { a: 3, b: 5, c: 4 }, seed)
  expect couple(sweeper, Division { bands, sweeps_per_round }, Int(start) + 1)
    == couple(sweeper, Division.new(sweeper.layout, 1), 1)
}

test "any stack from long ago ends up as the same floor" (seed: u64, shape: u64) {
  room = Hexagon { a: 2, b: 3, c: 3 }
  var stack = Stack.bumpy(room, shape)
  for time in reverse 1..500 { stack.sweep(seed, time) }
  expect stack.faces() == Set.of(plain.tiles(random_floor(room, seed, 1)))
}

// The numbers of tilings are from MacMahon's formula. A fair sampler's chi-squared statistic is
// over the limit once in a thousand times.
test "every tiling comes up, and about equally often" {
  (room, tilings, limit) = each(
    (Hexagon { a: 1, b: 1, c: 1 }, 2, 10.83),
    (Hexagon { a: 1, b: 2, c: 3 }, 10, 27.88),
    (Hexagon { a: 2, b: 2, c: 2 }, 20, 43.82),
  )
  expected = 100
  var counts = Map<List<Tile>, Int>()
  for seed in 0..tilings * expected {
    counts.increment(plain.tiles(random_floor(room, u64(seed), 1)))
  }

  expect counts.size == tilings
  expect F64(counts.values().sum(count => (count - expected).pow(2))) / F64(expected) < limit
}

test "the first start is usually far enough back, but not twice as far as it need be" {
  room = Hexagon { a: 8, b: 8, c: 8 }
  expect seeds_that_agree(room, likely_start(room)) >= 15
  expect seeds_that_agree(room, likely_start(room) / 2) <= 10
}

// Counts them among 20 seeds.
fn seeds_that_agree(room: Hexagon, start: Time) -> Int {
  List.filled_by(20, seed => Sweeper.new(room, u64(seed))).count(sweeper => {
    pair = bands.run_from(
      sweeper,
      Division.new(sweeper.layout, 1),
      Pair.empty_and_full(sweeper.layout),
      start,
    )
    pair.lower == pair.upper
  })
}

test "the smallest and largest rooms have a start" {
  expect likely_start(Hexagon { a: each(1, 65_535), b: each(1, 65_535), c: each(1, 65_535) }) > 0
}

test "with only dots, the floor is the one with no marks" (
  a: Small,
  b: Small,
  c: Small,
  seed: u64,
) {
  room = Hexagon { a, b, c }
  expect random_floor_around(extremes_of(room, Grid.dotted(room).text()), seed, 1)
    == Chart.of(random_floor(room, seed, 1))
}

// This fails if some floor that fits the marks isn't between the two that the sweeps start from.
test "any floor that fits the marks, from long ago, ends up as the sample" (
  shape: u64,
  seed: u64,
  pick: u8,
) {
  grid = Grid.furnished(Hexagon { a: 3, b: 2, c: 3 }, shape)
  floors = grid.floors()
  if floors.is_empty() { return }

  extremes = extremes_of(grid.room, grid.text())
  sweeper = Sweeper.around(extremes.kept, seed)
  layout = sweeper.layout
  other = extremes_of(grid.room, floors[Int(pick) % floors.size].text())
  bits = layout.pack(site => {
    grid.room.has(site.ahead(:i))
      and other.kept.at(Triangle { from: site, pointing: :down }) != :tile(:i)
  })

  ends = bands.run_from(sweeper, Division.new(layout, 1), Pair { lower: bits, upper: bits }, 1000)
  expect finish(extremes.kept, site => ends.lower.has(layout.place(site)))
    == random_floor_around(extremes, seed, 1)
}

test "with marks, neither the bands nor the first start make any difference" (
  shape: u64,
  seed: u64,
  bands: Few,
  sweeps_per_round: Few,
  start: u8,
) {
  grid = Grid.furnished(Hexagon { a: 4, b: 5, c: 4 }, shape)
  extremes = extremes_of(grid.room, grid.text()) catch Untileable(_) { return }
  sweeper = Sweeper.around(extremes.kept, seed)
  expect couple_from(sweeper, Division { bands, sweeps_per_round }, extremes.pair, Int(start) + 1)
    == couple_from(sweeper, Division.new(sweeper.layout, 1), extremes.pair, 1)
}

// The marks are a kept tile, two fixtures of one triangle that only touch a wall with their
// corners, and a fixture that cuts the room in two. A fair sampler's chi-squared statistic is over
// the limit less than once in a thousand times.
test "every floor that fits the marks comes up, and about equally often" {
  (a, b, c, rows) = each(
    (2, 3, 2, [" .....", "...L...", "........", " .......", "  ....."]),
    (3, 2, 3, ["  .X.....", " .........", "..........", ".........", " .....X."]),
    (3, 2, 4, ["  ....XX...", " ....XX.....", ".....XX.....", ".....XX....", " ....XX..."]),
  )
  check_uniform(Grid { room: Hexagon { a, b, c }, rows: rows.map(row => copy row.bytes) })
}

// In each of these, more floors have the drain at one level than at the other.
test "every floor comes up about equally often around a free drain, lying any of the three ways" {
  (a, b, c, rows) = each(
    (2, 2, 3, [" .......", "..O......", "..O......", " ......."]),
    (3, 2, 2, ["  .....", " ...OO..", "........", ".......", " ....."]),
    (2, 3, 2, [" .....", "..OO...", "........", " .......", "  ....."]),
  )
  grid = Grid { room: Hexagon { a, b, c }, rows: rows.map(row => copy row.bytes) }
  levels = grid.floors().group_by(floor => floor.light_after_drain()).values()
  expect levels is [one, other] and one.size != other.size
  check_uniform(grid)
}

fn check_uniform(grid: Grid) {
  floors = grid.floors().map(floor => sheet.parse(grid.room, floor.text()).marks)
  extremes = extremes_of(grid.room, grid.text())
  expected = 30
  var counts = List.filled(floors.size, 0)
  for seed in 0..floors.size * expected {
    counts[
      floors.find(random_floor_around(extremes, u64(seed), 1)) else panic("it doesn't fit")
    ] += 1
  }

  expect floors.size >= 10 and not counts.has(0)
  freedom = F64(floors.size - 1)
  expect F64(counts.sum(count => (count - expected).pow(2))) / F64(expected)
    < freedom + 5.0 * (2.0 * freedom).sqrt()
}
