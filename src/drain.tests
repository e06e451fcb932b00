test "each count gets just its share of the words, however large the counts are" {
  bits = each(0, 1000)
  counts = [1, 2, 5].map(count => Nat.from_u64(u64(count)).shl(bits))
  eighth: u64 = 1 << 61
  words = [0, eighth - 1, eighth, 3 * eighth - 1, 3 * eighth, u64.max_value()]
  expect words.map(word => pick(counts, word)) == [0, 0, 1, 1, 2, 2]
}
