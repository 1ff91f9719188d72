test "inverts a small matrix" {
  inverse = invert([[2], [-1, 2], [0, -1, 2]])
  expect inverse.determinant.to_int() == 4
  expect inverse.adjugate.map(row => row.map(entry => "{entry}").join(" ")) == ["3", "2 4", "1 2 3"]
}

test "the inverse takes each column of the matrix back to the identity's" (seeds: [[i16; 6]; 6]) {
  // The identity plus any matrix times its transpose is positive definite.
  full = List.filled_by(6, row => List.filled_by(6, column => {
    products = List.filled_by(6, at => Int(seeds[row][at]) * seeds[column][at])
    products.sum() + if row == column { 1 } else { 0 }
  }))

  inverse = invert(List.filled_by(6, row => copy full[row][..row + 1]))
  for column, entries in full {
    for row, entry in inverse.times(entries.map(entry => Integer.from_int(entry))) {
      expect entry == if row == column { inverse.determinant } else { Integer.from_int(0) }
    }
  }
}
