// Linear least squares, where columns can be added and removed cheaply, since choosing a model
// tries many that differ by one term.
//
// It keeps a QR factorization and not the normal equations, because a jump of meters has to be
// fitted beside noise of a millimeter, with curves that are nearly parallel.
import math { dot }

// A column is refused if less than this fraction of its length is new.
const min_independence = 1e-6

// The best fit of a target, which is the sum of `coordinates` times the basis, and `residual`.
pub type Solution {
  // Q, which is orthonormal. Copies of a Solution share these.
  basis: List<Frozen<List<F64>>>,
  // R, by columns, so that column j has j + 1 numbers.
  triangle: List<List<F64>>,
  coordinates: List<F64>,
  pub readonly residual: List<F64>,
}

pub fn Solution.new(take target: List<F64>) -> Solution {
  Solution { basis: [], triangle: [], coordinates: [], residual: target }
}

pub fn Solution.column_count(self) -> Size { @basis.size }

// Adds a last column. Returns false, and changes nothing, if the others can already produce it.
pub fn Solution.add(edit self, take column: List<F64>) -> Bool {
  full_length = length(column)
  var weights = List.filled(@basis.size, 0.0)

  for at, direction in @basis {
    weights[at] = remove_part_along(edit column, direction.value)
  }

  // If nearly all of the column cancelled, rounding is a large part of what's left, so go again.
  if length(column) < 0.01 * full_length {
    for at, direction in @basis {
      weights[at] += remove_part_along(edit column, direction.value)
    }
  }

  new_length = length(column)
  if new_length <= min_independence * full_length { return false }

  for edit value in column { value /= new_length }
  @coordinates.push(remove_part_along(edit @residual, column))
  weights.push(new_length)
  @triangle.push(weights)
  @basis.push(Frozen.of(column))
  true
}

// Removes a column, and then makes R triangular again by Givens rotations.
pub fn Solution.remove(edit self, column: Int) {
  _ = @triangle.remove(column)
  for row in column..@triangle.size {
    rotation = Rotation.zeroing(@triangle[row][row], @triangle[row][row + 1])
    for edit later in @triangle[row..] { rotation.turn_neighbors(edit later, row) }
    _ = @triangle[row].pop()
    rotation.turn_neighbors(edit @coordinates, row)

    var first = copy @basis[row].value, second = copy @basis[row + 1].value
    for at in 0..first.size {
      (first[at], second[at]) = rotation.turn(first[at], second[at])
    }

    @basis[row] = Frozen.of(first)
    @basis[row + 1] = Frozen.of(second)
  }

  unused = @basis.pop() else panic("the column was in the basis")
  coordinate = @coordinates.pop() else panic("each direction has a coordinate")
  add_scaled(edit @residual, coordinate, unused.value)
}

// Returns what would be left of `values` if they were the target.
pub fn Solution.residual_of(self, take values: List<F64>) -> List<F64> {
  for direction in @basis { _ = remove_part_along(edit values, direction.value) }
  values
}

// Returns the sum of the squared residuals.
pub fn Solution.misfit(self) -> F64 { dot(@residual, @residual) }

pub fn Solution.coefficient(self, column: Int) -> F64 { dot(@inverse_row(column), @coordinates) }

// Returns the standard error that a coefficient would have if the noise had a variance of 1.
pub fn Solution.unit_error(self, column: Int) -> F64 { length(@inverse_row(column)) }

// Returns what the misfit would be without `count` columns, starting at `first`.
pub fn Solution.misfit_without(self, first: Int, count: Int) -> F64 {
  // These rows of R's inverse span the directions that only those columns reach.
  var lost = List<List<F64>>()
  for column in first..first + count {
    var row = @inverse_row(column)
    for direction in lost { _ = remove_part_along(edit row, direction) }
    row_length = length(row)
    lost.push(row.map(value => value / row_length))
  }

  @misfit() + lost.sum(direction => dot(direction, @coordinates).powi(2))
}

// Returns the logarithm of the determinant of the normal equations.
pub fn Solution.log_determinant(self) -> F64 {
  @triangle.sum(column => 2 * column[column.size - 1].ln())
}

// Returns a row of R's inverse.
fn Solution.inverse_row(self, row: Int) -> List<F64> {
  var values = List.filled(@triangle.size, 0.0)
  values[row] = 1 / @triangle[row][row]
  for at in row + 1..values.size {
    values[at] = -dot(values[row..at], @triangle[at][row..at]) / @triangle[at][at]
  }

  values
}

type Rotation { cosine: F64, sine: F64 }

// Returns the rotation that turns (a, b) into a positive number and 0.
fn Rotation.zeroing(a: F64, b: F64) -> Rotation {
  radius = a.hypot(b)
  Rotation { cosine: a / radius, sine: b / radius }
}

fn Rotation.turn(self, a: F64, b: F64) -> (F64, F64) {
  (@cosine * a + @sine * b, @cosine * b - @sine * a)
}

fn Rotation.turn_neighbors(self, edit values: [F64], at: Int) {
  (values[at], values[at + 1]) = @turn(values[at], values[at + 1])
}

fn length(values: [F64]) -> F64 { dot(values, values).sqrt() }

fn add_scaled(edit values: [F64], scale: F64, other: [F64]) {
  require values.size == other.size

  for at in 0..values.size { values[at] += scale * other[at] }
}

// Makes `values` perpendicular to a unit vector, and returns how much of that it had.
fn remove_part_along(edit values: [F64], direction: [F64]) -> F64 {
  part = dot(values, direction)
  add_scaled(edit values, -part, direction)
  part
}
