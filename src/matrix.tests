import random

type Few = Int where 0 <= it <= 4

const width = 6

// Small primes give plenty of zeros, so rows have to be swapped and chains end early.
fn each_prime() -> Prime { Prime { value: each(2, 3, 7, 2_147_483_647) } }

fn random_matrix(prime: Prime, size: Int, edit rng: random.Rng) -> Matrix {
  rows = List.filled_by(size, _ => List.filled_by(width, _ => u32(rng.below(prime.value))))
  Matrix { prime, rows, scale: u32(1 + rng.below(prime.value - 1)) }
}

// Every way to choose that many columns, each in order.
fn choices(count: Int) -> List<List<Int>> {
  all = List.filled_by(width, column => column)
  subsets = List.filled_by(1 << width, set => all.filter(column => (set >> column) & 1 == 1))
  subsets.filter(columns => columns.size == count)
}

// Expands the determinant along its last row.
fn minor(matrix: Matrix, columns: [Int]) -> Int {
  if columns.is_empty() { return matrix.scale }
  var sum = 0
  for at, column in columns {
    rest = minor(matrix, columns[..at] + columns[at + 1..])
    sum = (matrix.rows[columns.size - 1][column] * rest - sum).floor_mod(matrix.prime.value)
  }

  sum
}

test "taking out a column keeps the minors that had it, with their signs" (size: Few, seed: u64) {
  var rng = random.new(seed)
  before = random_matrix(each_prime(), size + 1, edit rng)
  column = rng.below(width)
  var after = copy before
  has_any = after.take_out(column)
  for columns in choices(size) {
    expect minor(before, columns + [column]) == if has_any { minor(after, columns) } else { 0 }
  }
}

test "paired minors are the plain sums" (size: Few, seed: u64) {
  var rng = random.new(seed)
  prime = each_prime()
  one = random_matrix(prime, size, edit rng)
  other = random_matrix(prime, size, edit rng)
  cut = rng.below(width + 1)
  var sums = List.filled(size + 1, 0)
  for columns in choices(size) {
    edit sum = sums[columns.count(column => column < cut)]
    sum = (sum + minor(one, columns) * minor(other, columns)) % prime.value
  }

  expect one.paired_minors(other, cut)
    == if sums.sum() % prime.value == 0 { none } else { sums.map(sum => u32(sum)) }
}
