import ./floor { Tile }
import ./plain { Stack }

type Small = Int where 1 <= it <= 4

fn couple_whole(sweeper: Sweeper, plan: Plan, first_start: Time) -> Bits {
  couple(sweeper, plan, Pair.empty_and_full(sweeper.layout), first_start)
}

test "the floor is the plain version's" (a: Small, b: Small, c: Small, seed: u64) {
  box = Hexagon { a, b, c }
  expect Set.of(plain.tiles(random_floor(box, seed, 1)))
    == plain.couple_from_the_past(box, seed).faces()
}

// This fails if a restart changes the coins of any time that was already visited.
test "how far back it starts makes no difference" (a: Small, b: Small, seed: u64, start: u8) {
  sweeper = Sweeper.new(Hexagon { a, b, c: 3 }, seed)
  plan = Plan.new(sweeper.layout, 1)
  expect couple_whole(sweeper, plan, Int(start) + 1) == couple_whole(sweeper, plan, 1)
}

type Few = Int where 1 <= it <= 5

test "nor does it when the restarts fall anywhere in several bands' rounds" (
  seed: u64,
  bands: Few,
  sweeps_per_round: Few,
  start: u8,
) {
  sweeper = Sweeper.new(Hexagon { a: 3, b: 5, c: 4 }, seed)
  expect couple_whole(sweeper, Plan { bands, sweeps_per_round }, Int(start) + 1)
    == couple_whole(sweeper, Plan.new(sweeper.layout, 1), 1)
}

test "any stack from long ago ends up as the same floor" (seed: u64, shape: u64) {
  box = Hexagon { a: 2, b: 3, c: 3 }
  var stack = Stack.bumpy(box, shape)
  for time in reverse 1..500 { stack.sweep(seed, time) }
  expect stack.faces() == Set.of(plain.tiles(random_floor(box, seed, 1)))
}

// The numbers of tilings are from MacMahon's formula. A fair sampler's chi-squared statistic is
// over the limit once in a thousand times.
test "every tiling comes up, and about equally often" {
  (box, tilings, limit) = each(
    (Hexagon { a: 1, b: 1, c: 1 }, 2, 10.83),
    (Hexagon { a: 1, b: 2, c: 3 }, 10, 27.88),
    (Hexagon { a: 2, b: 2, c: 2 }, 20, 43.82),
  )
  expected = 100
  var counts = Map<List<Tile>, Int>()
  for seed in 0..tilings * expected {
    counts.increment(plain.tiles(random_floor(box, u64(seed), 1)))
  }

  expect counts.size == tilings
  expect F64(counts.values().sum(count => (count - expected).pow(2))) / F64(expected) < limit
}

test "the first start is usually far enough back, but not twice as far as it need be" {
  box = Hexagon { a: 8, b: 8, c: 8 }
  expect seeds_that_agree(box, likely_start(box)) >= 15
  expect seeds_that_agree(box, likely_start(box) / 2) <= 10
}

// Counts them among 20 seeds.
fn seeds_that_agree(box: Hexagon, start: Time) -> Int {
  List.filled_by(20, seed => Sweeper.new(box, u64(seed))).count(sweeper => {
    pair = bands.run_from(
      sweeper,
      Plan.new(sweeper.layout, 1),
      Pair.empty_and_full(sweeper.layout),
      start,
    )
    pair.lower == pair.upper
  })
}

test "the smallest and largest rooms have a start" {
  expect likely_start(Hexagon { a: each(1, 65_535), b: each(1, 65_535), c: each(1, 65_535) }) > 0
}
