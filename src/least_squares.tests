import random

fn solved(columns: [List<F64>], target: List<F64>) -> Solution {
  var solution = Solution(target)
  for column in columns { expect solution.add(column) }
  solution
}

fn random_columns(seed: u16, count: Size) -> List<List<F64>> {
  var rng = random.new(seed)
  List.filled_by(count, _ => List.filled_by(20, _ => rng.normal()))
}

fn is_close(a: F64, b: F64) -> Bool { (a - b).abs() < 1e-9 }

test "a line through four points, worked by hand" {
  line = solved([[1, 1, 1, 1], [1, 2, 3, 4]], [6, 5, 7, 10])
  expect is_close(line.coefficient(0), 3.5) and is_close(line.coefficient(1), 1.4)
  expect is_close(line.misfit(), 4.2)
  expect is_close(line.unit_error(0), 1.5.sqrt()) and is_close(line.unit_error(1), 0.2.sqrt())
  expect is_close(line.log_determinant(), 20.0.ln())
}

test "a column that the others can produce is refused" {
  var line = solved([[1, 1, 1, 1], [1, 2, 3, 4]], [6, 5, 7, 10])
  before = copy line
  expect not line.add([5, 7, 9, 11]) and not line.add([0, 0, 0, 0])
  expect line == before
}

test "millimeters survive beside a jump of kilometers" {
  fit = solved([[1, 1, 1, 1], [0, 0, 1, 1]], [1, -1, 1e10 + 1, 1e10 - 1])
  expect (fit.misfit() - 4).abs() < 1e-4
}

test "nearly parallel columns are told apart" {
  columns = List.filled_by(8, power => List.filled_by(50, at => (F64(at) / 50).powi(power)))
  fit = solved(columns, List.filled_by(50, at => columns.sum(column => column[at])))
  expect every at in 0..8 { is_close(fit.coefficient(at), 1) }
}

// These two conditions define the least-squares answer.
test "the residual is what the coefficients leave, and no column can reduce it" (seed: u16) {
  all = random_columns(seed, 7)
  (columns, target) = (all[..6], all[6])
  fit = solved(columns, target)
  var left = copy target
  for at, column in columns { add_scaled(edit left, -fit.coefficient(at), column) }
  expect every at, value in left { is_close(value, fit.residual[at]) }
  expect columns.all(column => is_close(dot(column, left), 0))
}

test "removing columns is the same as never adding them" (seed: u16) {
  all = random_columns(seed, 7)
  (first, count) = (each(0..5), each(1, 2))
  var fit = solved(all[..6], all[6])
  fresh = solved(all[..first] + all[first + count..6], all[6])
  expect is_close(fit.misfit_without(first, count), fresh.misfit())

  for _ in 0..count { fit.remove(first) }
  expect is_close(fit.misfit(), fresh.misfit())
  expect is_close(fit.log_determinant(), fresh.log_determinant())
  for at in 0..fresh.column_count() {
    expect is_close(fit.coefficient(at), fresh.coefficient(at))
    expect is_close(fit.unit_error(at), fresh.unit_error(at))
  }
}
