import big { Integer }

fn each_prime() -> Prime { Prime { value: each(2, 7, 1_073_741_827, 2_147_483_647) } }

test "the primes come down from 2^31, and a prime's square isn't one" {
  expect prime_below(1 << 31).value == 2_147_483_647
  expect prime_below(2_147_483_647).value == 2_147_483_629
  expect prime_below(50).value == 47
}

test "a residue times its inverse is 1" (number: u32) {
  prime = each_prime()
  residue = 1 + number % (prime.value - 1)
  expect prime.times(residue, prime.inverse(residue)) == 1
}

test "adding a multiple of a row is plain arithmetic" (number: u32, pairs: List<(u32, u32)>) {
  prime = each_prime()
  largest = prime.value - 1
  factor = each(number % prime.value, largest)
  columns = pairs.map(pair => (pair.0 % prime.value, pair.1 % prime.value)) + [(largest, largest)]
  var row = columns.map(column => column.0)
  prime.add_multiple(edit row, factor, columns.map(column => column.1))
  expect row == columns.map(column => u32((column.0 + u64(factor) * column.1) % prime.value))
}

fn signed_residue(prime: Prime, number: Integer) -> Residue {
  residue = prime.residue_of(number.magnitude)
  if number.negative { prime.negated(residue) } else { residue }
}

test "numbers of either sign come back up to the limit, even if some primes are turned down" {
  bits = each(0, 29, 30, 31, 61, 200)
  limit = Integer.from_int(1).shl(bits)
  numbers = [limit, limit.neg(), limit.sub_int(1), Integer.from_int(-1), Integer.from_int(0)]
  found = magnitudes(bits, prime => {
    if prime.value % 3 == 1 { none } else { numbers.map(number => signed_residue(prime, number)) }
  })

  expect found == numbers.map(number => number.magnitude)
}
