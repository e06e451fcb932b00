// Determinants, modulo a prime.
import ./modular { Prime, Residue }

pub type Row = List<Residue>

// The coefficients, from the constant one up.
pub type Polynomial = List<Residue>

// All that matters about a matrix here is its minors. Each is the determinant of as many columns as
// there are rows, times the scale.
pub data Matrix { prime: Prime, rows: List<Row> = [], scale: Residue = 1 }

fn zeros(size: Size) -> Row { List.filled(size, Residue(0)) }

pub fn unit_row(size: Size, column: Size) -> Row {
  var row = zeros(size)
  row[column] = 1
  row
}

// Keeps just the minors that have this column, and takes it out of them, along with one row.
// Returns false if they're all 0.
pub fn Matrix.take_out(edit self, column: Size) -> Bool {
  @pivot(@rows.size - 1, column) and @rows.pop() is not none
}

// Makes the column 1 in this row and 0 in the others, and leaves every minor as it was. Returns
// false if the column is 0 as far down as this row.
fn Matrix.pivot(edit self, place: Int, column: Size) -> Bool {
  prime = @prime
  found = @rows[..place + 1].find_last_where(row => row[column] != 0) else return false
  @rows.swap(found, place)
  entry = @rows[place][column]
  @scale = prime.times(@scale, if found == place { entry } else { prime.negated(entry) })

  scaled = divided(prime, @rows[place], entry)
  for edit row in @rows {
    prime.add_multiple(edit row, prime.negated(row[column]), scaled)
  }

  @rows[place] = scaled
  true
}

fn divided(prime: Prime, row: [Residue], divisor: Residue) -> Row {
  var quotient = zeros(row.size)
  prime.add_multiple(edit quotient, prime.inverse(divisor), row)
  quotient
}

// The sum of the rows, which are of that size, each times its factor.
fn combined(prime: Prime, factors: [Residue], rows: [Row], size: Size) -> Row {
  var sum = zeros(size)
  for at, factor in factors { prime.add_multiple(edit sum, factor, rows[at]) }
  sum
}

// Multiplies each minor by the other matrix's minor of the same columns. Item n of the result adds
// up those that have just n columns before the cut. Returns none if all of them add up to 0.
//
// By the Cauchy-Binet formula, those sums are the coefficients of det(W - (1 - z) * B). W is this
// matrix times the other's transpose, and B is the part of W that comes from before the cut.
pub fn Matrix.paired_minors(self, other: Matrix, cut: Size) -> Polynomial? {
  require other.prime == @prime, other.rows.size == @rows.size

  (prime, size) = (@prime, @rows.size)
  columns = List.filled_by(@rows.first()?.size else 0, at => other.rows.map(row => row[at]))
  rows = @rows.map(row => {
    before = combined(prime, row[..cut], columns[..cut], size)
    var whole = combined(prime, row[cut..], columns[cut..], size)
    prime.add_multiple(edit whole, 1, before)
    whole + before
  })

  // This divides both by W, whose determinant goes into the scale.
  var both = Matrix { prime, rows, scale: prime.times(@scale, other.scale) }
  for place in reverse 0..size {
    if not both.pivot(place, place) { return none }
  }

  // What's left is the characteristic polynomial of B / W, backward, in powers of 1 - z.
  var sums = zeros(size + 1)
  for coefficient in characteristic(prime, both.rows.map(row => copy row[size..])) {
    lower = copy sums[..size]
    prime.add_multiple(edit sums[1..], prime.negated(1), lower)
    prime.add_multiple(edit sums[..1], both.scale, [coefficient])
  }

  sums
}

// A row that's 1 in its column, and 0 in the columns of all the links before it. It's what the
// polynomial, applied to the matrix, makes of the first row in its chain.
type Link { row: Row, column: Size, polynomial: Polynomial }

// Returns det(x - square), by Krylov's method. It multiplies a row by the matrix again and again,
// until the rows so far can cancel it. The polynomial that does so is a factor of the answer, and
// the next chain's polynomials are all multiplied by it.
fn characteristic(prime: Prime, square: [Row]) -> Polynomial {
  size = square.size
  var links = List<Link>(), polynomial = unit_row(size + 1, 0)
  for start in 0..size {
    if links.size == size { break }
    first_of_chain = links.size
    var row = unit_row(size, start)
    loop {
      for at, link in links {
        factor = prime.negated(row[link.column])
        prime.add_multiple(edit row, factor, link.row)
        if at >= first_of_chain { prime.add_multiple(edit polynomial, factor, link.polynomial) }
      }

      column = row.find_where(entry => entry != 0) else break
      polynomial = divided(prime, polynomial, row[column])
      row = divided(prime, row, row[column])
      links.push(Link { row, column, polynomial })
      row = combined(prime, row, square, size)
      polynomial = zeros(1) + polynomial[..size]
    }
  }

  divided(prime, polynomial, polynomial[size])
}
