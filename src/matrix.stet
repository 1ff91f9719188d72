// Inverts a symmetric matrix of whole numbers exactly. Only a matrix's lower triangle is stored, so
// row `i` has `i + 1` entries.
import big { Integer }
import parallel
import ./exact

// Each entry of the inverse is the adjugate's entry over the determinant.
pub type Inverse { pub readonly determinant: Integer, adjugate: List<List<Integer>> }

// Returns an entry of the inverse, times the determinant.
pub fn Inverse.at(self, row: Size, column: Size) -> read Integer {
  @adjugate[max(row, column)][min(row, column)]
}

fn dot(vector: [Integer], entry: fn(Size) -> Integer) -> Integer {
  var total = Integer.from_int(0)
  for at, factor in vector {
    if not factor.is_zero() { total = total.add(entry(at).mul(factor)) }
  }

  total
}

// Returns the inverse times the vector, times the determinant.
pub fn Inverse.times(self, vector: [Integer]) -> List<Integer> {
  require vector.size == @adjugate.size

  parallel.filled_by(vector.size, row => dot(vector, column => @at(row, column)))
}

// Becomes the inverse of the matrix with one more row and column, by the formula for inverting in
// blocks. An adjugate's entries are whole numbers, so each division is exact.
fn Inverse.extend(edit self, new_row: [Int]) {
  require new_row.size == @adjugate.size + 1

  size = @adjugate.size
  border = new_row[..size].map(entry => Integer.from_int(entry))
  solved = @times(border)
  previous = copy @determinant
  determinant = previous.mul_int(new_row[size]).sub(dot(border, at => solved[at]))
  if not exact.is_positive(determinant) { panic("the matrix is positive definite") }

  @adjugate.parallel_each((row, edit entries) => {
    for column, edit entry in entries {
      entry = exact.divide(entry.mul(determinant).add(solved[row].mul(solved[column])), previous)
    }
  })

  @adjugate.push(solved.map(entry => entry.neg()) + [previous])
  @determinant = determinant
}

// The matrix has to be positive definite.
pub fn invert(lower_triangle: [List<Int>]) -> Inverse {
  var inverse = Inverse { determinant: Integer.from_int(1), adjugate: [] }
  for row in lower_triangle { inverse.extend(row) }
  inverse
}
