// Works out huge numbers exactly, from their remainders by many small primes.
import big { Nat }
import parallel

// A remainder by some prime, and so less than it.
pub type Residue = u32

// The sum of two residues fits in 32 bits.
pub data Prime { value: u32 where 2 <= it < 1 << 31 }

pub fn Prime.times(self, one: Residue, other: Residue) -> Residue { u32(u64(one) * other % @value) }

pub fn Prime.negated(self, residue: Residue) -> Residue { (@value - residue) % @value }

// By Fermat's little theorem.
pub fn Prime.inverse(self, residue: Residue) -> Residue {
  require residue != 0

  var inverse: Residue = 1
  for bit in reverse 0..31 {
    inverse = @times(inverse, inverse)
    if ((@value - 2) >> bit) & 1 == 1 { inverse = @times(inverse, residue) }
  }

  inverse
}

// Most of the time goes here. It's Shoup's method, which divides just once for the whole row.
pub simd fn Prime.add_multiple(self, edit row: [Residue], factor: Residue, other: [Residue]) {
  require factor < @value, other.size == row.size

  if factor == 0 { return }
  fraction = u32((u64(factor) << 32) / @value)
  for at in 0..row.size {
    // The quotient is at most 1 too low, so the product fits although its two terms wrap.
    quotient = u32((u64(fraction) * other[at]) >> 32)
    product = factor *% other[at] -% quotient *% @value
    row[at] = @reduced(row[at] +% @reduced(product))
  }
}

// Adds the next item to each, except to the last.
pub simd fn Prime.add_neighbors(self, edit row: [Residue]) {
  for at in 1..row.size { row[at - 1] = @reduced(row[at - 1] +% row[at]) }
}

// For a number that's less than twice the prime.
inline fn Prime.reduced(self, number: u32) -> Residue { min(number, number -% @value) }

fn prime_below(limit: u32) -> Prime {
  var value = limit - 1
  while not is_prime(value) { value -= 1 }
  Prime { value }
}

fn is_prime(number: u32) -> Bool {
  every divisor in 2..Int(number).isqrt() + 1 { number % u32(divisor) != 0 }
}

// Returns some numbers without their signs, given that none is beyond 2^bits. `residues` gives them
// all by one prime, or none if that prime won't do. Only a few primes may be turned down.
pub fn magnitudes(bits: Size, residues: pure fn(Prime) -> List<Residue>?) -> List<Nat> {
  // The primes are over 2^30, and their product has to leave room for both signs.
  needed = (bits + 1).ceil_div(30)
  var found = List<(Prime, List<Residue>)>(), limit: u32 = 1 << 31
  while found.size < needed {
    var primes = List<Prime>()
    for _ in found.size..needed {
      prime = prime_below(limit)
      primes.push(prime)
      limit = prime.value
    }

    if limit < 1 << 30 { panic("time runs out long before the large primes do") }
    for at, answer in parallel.map(primes, prime => residues(prime)) {
      if answer is some(row) { found.push((primes[at], row)) }
    }
  }

  parallel.filled_by(
    found[0].1.size,
    at => magnitude(found.map(((prime, row)) => (prime, row[at]))),
  )
}

// By the Chinese remainder theorem. Adding a multiple of the primes so far keeps their residues.
fn magnitude(residues: [(Prime, Residue)]) -> Nat {
  var number = Nat.zero(), product = Nat.from_u64(1)
  for (prime, residue) in residues {
    missing = prime.reduced(residue + prime.negated(prime.residue_of(number)))
    multiple = prime.times(missing, prime.inverse(prime.residue_of(product)))
    number = number.add(product.mul(Nat.from_u64(multiple)))
    product = product.mul(Nat.from_u64(prime.value))
  }

  opposite = product.checked_sub(number) else panic("the number stays below the product")
  if opposite.compare(number) < 0 { opposite } else { number }
}

fn Prime.residue_of(self, number: Nat) -> Residue {
  division = number.div_rem(Nat.from_u64(@value)) else panic("a prime isn't 0")
  u32(division.remainder.to_u64() else panic("a remainder is less than its prime"))
}
