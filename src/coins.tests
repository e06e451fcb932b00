import ./hexagon { Hexagon }

fn small_layout() -> Layout { Layout.new(Hexagon { a: 3, b: 4, c: 5 }) }

test "the generator gives SplitMix64's published outputs" {
  coins = Coins { key: 1_234_567, plane_size: 10 }
  expect [1, 2, 3].map(word => coins.of_word(0, 0, word))
    == [6_457_827_717_110_365_317, 3_203_168_211_198_807_973, 9_817_491_932_198_370_423]
}

test "a stream gives each word's own coins, wherever it starts" (
  seed: u64,
  time: Time,
  sublattice: Sublattice,
  first: u16,
) {
  coins = Coins.new(seed, small_layout())
  var stream = Stream.new(coins.from(first).position(time, sublattice, 0))
  for group in 0..3 {
    for lane, word in stream.next() {
      expect word == coins.of_word(time, sublattice, Int(first) + group * lanes + lane)
    }
  }
}

test "a stream finishes two groups before it jumps" (seed: u64, time: Time) {
  coins = Coins.new(seed, small_layout())
  var stream = Stream.new(coins.position(time, 0, 0))
  stream.jump_after_two(coins.position(time, 1, 5))
  for (sublattice, word) in [(0, 0), (0, lanes), (1, 5), (1, 5 + lanes)] {
    expect stream.next()[0] == coins.of_word(time, sublattice, word)
  }
}

test "no two seeds, times or words share their coins" {
  layout = small_layout()
  var seen = Set<u64>()
  for seed in 0..5 {
    coins = Coins.new(u64(seed), layout)
    for time in 1..=20 {
      for sublattice in 0..3 {
        for word in 0..layout.plane_size() { seen.add(coins.of_word(time, sublattice, word)) }
      }
    }
  }

  expect seen.size == 5 * 20 * 3 * layout.plane_size()
}
