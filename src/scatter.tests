import ./synthetic { Motion, is_within, leftover, mm }

test "scatter is the noise, whatever else the station does" {
  residuals = leftover(3000, [:jump(900, mm(500, 0, 0)), :annual(mm(0, 20, 0))], noise: 2)
  expect is_within(scatter(residuals), mm(2, 2, 2), 0.1)
  expect scatter(leftover(20, [], noise: 0)) == mm(0.5, 0.5, 0.5)
}

test "scatter is the noise, even if every third day is bad" {
  period = each(3, 5, 8)
  bad = List.filled_by(600 / period, at => Motion.shift(period * at, period * at, mm(9999, 0, 60)))
  expect is_within(scatter(leftover(600, bad, noise: 2)), mm(2, 2, 2), 0.3)
}

test "a record with a much noisier half keeps that half's scatter" {
  residuals = leftover(1000, [])[..500] + leftover(1000, [], noise: 10)[500..]
  expect scatter(residuals).east > 5
}
