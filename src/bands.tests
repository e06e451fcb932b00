import random
import ./chart { Chart }
import ./hexagon { Hexagon }
import ./unbanded

type Length = Int where 1 <= it <= 12
type Count = Int where 1 <= it <= 9

fn with_bands(sweeper: Sweeper, division: Division, start: Time) -> Pair {
  run_from(sweeper, division, Pair.empty_and_full(sweeper.layout), start)
}

fn without_bands(sweeper: Sweeper, start: Time) -> Pair {
  var pair = Pair.empty_and_full(sweeper.layout)
  for time in reverse 1..start + 1 { unbanded.sweep_whole(sweeper, edit pair, time) }

  pair
}

test "any division of the work gives the same stacks" (
  sides: (Length, Length, Length),
  seed: u64,
  bands: Count,
  sweeps_per_round: Count,
  start: u8,
) {
  sweeper = Sweeper.new(Hexagon { a: sides.0, b: sides.1, c: sides.2 }, seed)
  expect with_bands(sweeper, Division { bands, sweeps_per_round }, start)
    == without_bands(sweeper, start)
}

test "bands give the same stacks as whole sweeps when a row takes several words" {
  sweeper = Sweeper.new(Hexagon { a: 66, b: 64, c: 64 }, 3)
  expected = without_bands(sweeper, 301)
  for (bands, sweeps_per_round) in [(3, 10), (11, 1)] {
    expect with_bands(sweeper, Division { bands, sweeps_per_round }, 301) == expected
  }
}

test "a large floor uses every thread, and a small one isn't split" {
  divisions = [10, 300].map(n => Division.new(Layout.new(Hexagon { a: n, b: n, c: n }), 8))
  expect divisions.map(division => division.bands) == [1, 2 * 8]
}

test "the divisions that the program picks give the same stacks as whole sweeps" {
  (a, b, c) = each((10, 10, 500), (500, 3, 4), (70, 90, 110), (200, 200, 200), (900, 64, 1))
  sweeper = Sweeper.new(Hexagon { a, b, c }, 5)
  expected = without_bands(sweeper, 100)
  for threads in [1, 3, 64] {
    expect with_bands(sweeper, Division.new(sweeper.layout, threads), 100) == expected
  }
}

test "stacks that meet early still end up where they would have" (seed: u64, bands: Count) {
  sweeper = Sweeper.new(Hexagon { a: 1, b: 2, c: 12 }, seed)
  expect with_bands(sweeper, Division { bands, sweeps_per_round: 2 }, 300)
    == without_bands(sweeper, 300)
}

// Sweeps don't ask whether the marks are joined to a wall.
fn scattered_fixtures(room: Hexagon, seed: u64) -> Chart {
  var kept = Chart.new(room), rng = random.new(seed)
  Chart.new(room).each((triangle, _) => {
    if rng.below(100) == 0 { kept.set(triangle, :fixture) }
  })

  kept
}

test "any division gives the same stacks when some sites are pinned" (
  seed: u64,
  bands: Count,
  sweeps_per_round: Count,
) {
  sweeper = Sweeper.around(scattered_fixtures(Hexagon { a: 9, b: 12, c: 10 }, seed), seed)
  expect with_bands(sweeper, Division { bands, sweeps_per_round }, 50) == without_bands(sweeper, 50)
}

test "bands give the same stacks when sites are pinned in rows that take several words" {
  sweeper = Sweeper.around(scattered_fixtures(Hexagon { a: 66, b: 64, c: 64 }, 1), 3)
  expect with_bands(sweeper, Division { bands: 3, sweeps_per_round: 10 }, 101)
    == without_bands(sweeper, 101)
}

// Most of these rooms are far too large to sweep.
test "in any room, the bands reach both walls and keep their margins" (room: Hexagon, cores: u8) {
  layout = Layout.new(room)
  bands = Bands.new(layout, Division.new(layout, Int(cores) + 1))
  (movable, last) = (layout.movable_span(), bands.division.bands - 1)
  for band in [0, last / 2, last] {
    first_word = bands.part_start(band) - bands.shift
    for stretch in bands.stretches(band, 1) {
      (left, right) = (stretch.left.number, stretch.right.number)
      expect 3 * layout.margin() <= left <= right - 3 * lanes
      expect right <= 3 * (2 * bands.width - layout.margin())
      if band == 0 { expect left <= 3 * (movable.start - first_word) }
      if band == last { expect right >= 3 * (movable.end - first_word) }
    }
  }
}
