// Finds the numbers that best satisfy many wishes at once, by least squares. A wish is about only
// a few neighboring numbers, so the matrix is a narrow band, and solving it takes linear time.

const band = 6

// Row i has the matrix's entries from the diagonal rightward. The rest follow by symmetry.
pub type Compromise { rows: List<F64>, sides: List<F64> }

// Each number starts with a wish to stay at 0, whose weight is 1.
pub fn Compromise.new(size: Size) -> Compromise {
  rows = List.filled_by(size * band, i => if i % band == 0 { 1.0 } else { 0.0 })
  Compromise { rows, sides: List.filled(size, 0.0) }
}

// Wishes that the numbers from `first` on, each times its slope, add up to `sum`.
pub fn Compromise.wish(edit self, first: Int, slopes: [F64], sum: F64, weight: F64) {
  require slopes.size <= band

  for i, slope in slopes {
    @sides[first + i] += weight * slope * sum
    for j in i..slopes.size {
      @rows[(first + i) * band + j - i] += weight * slope * slopes[j]
    }
  }
}

// This is Gaussian elimination, and then back substitution.
pub fn Compromise.solve(take self) -> List<F64> {
  size = @sides.size
  for row in 0..size {
    for below in 1..min(band, size - row) {
      factor = @rows[row * band + below] / @rows[row * band]
      @sides[row + below] -= factor * @sides[row]
      for j in below..band {
        @rows[(row + below) * band + j - below] -= factor * @rows[row * band + j]
      }
    }
  }

  for row in reverse 0..size {
    for j in 1..min(band, size - row) { @sides[row] -= @rows[row * band + j] * @sides[row + j] }
    @sides[row] /= @rows[row * band]
  }

  take @sides
}

test "wishes that can all be met are" {
  var wishes = Compromise(3)
  wishes.wish(0, [1.0, 1.0], 3.0, 1e9)
  wishes.wish(1, [1.0, -1.0], -3.0, 1e9)
  wishes.wish(0, [1.0, 0.0, 2.0], 11.0, 1e9)
  expect wishes.solve().map(it => it.round_to(3)) == [1.0, 2.0, 5.0]
}

test "wishes that conflict are settled by their weights" {
  var wishes = Compromise(1)
  wishes.wish(0, [1.0], 8.0, 3.0)
  expect wishes.solve() == [6.0]
}
