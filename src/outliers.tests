import ./axes { Axis, each_axis }
import ./strays { isolated_days }
import ./synthetic { Motion, antenna_on, day, leftover, mm }

test "a stray day is found, even at an end of the record or beside an event" {
  stray = each(0, 49, 50, 70, 99)
  residuals = leftover(100, [:jump(50, mm(0, 0, 30)), :shift(stray, stray, mm(0, 0, -30))])
  expect outliers(residuals, [antenna_on(50)]) == Set.of([day(stray)])
}

// With no noise, the scatter is its floor of 0.5 mm.
test "an outlier is over 5 scatters out, on any axis" {
  (axis, size) = (each(Axis.all), each(2.4, -2.4, 2.6, -2.6))
  offset = each_axis(along => if along == axis { size } else { 0.0 })
  found = outliers(leftover(100, [:shift(40, 40, offset)], noise: 0), [])
  expect found.keys() == if size.abs() > 2.5 { [day(40)][..] } else { [] }
}

test "five days away are outliers, but six are motion" {
  expect outliers(leftover(100, [:shift(40, 44, mm(50, 0, 0))], noise: 0), []).size == 5
  expect outliers(leftover(100, [:shift(40, 45, mm(50, 0, 0))], noise: 0), []).is_empty()
}

test "quick motion at the start of a run isn't outliers" {
  residuals = leftover(100, [:settling(49, each(1.0, 10.0), mm(-30, 0, 0))])
  expect outliers(residuals, [antenna_on(50)]).is_empty()
}

test "a few days after an event are left alone" {
  residuals = leftover(100, [:shift(97, 99, mm(50, 0, 0))])
  expect outliers(residuals, [antenna_on(97)]).is_empty()
}

test "three days between two events can outvote one, and two can't" {
  residuals = leftover(100, [:shift(50, 50, mm(50, 0, 0))])
  expect outliers(residuals, [antenna_on(50), antenna_on(each(53, 54))]) == Set.of([day(50)])
  expect outliers(residuals, [antenna_on(50), antenna_on(each(51, 52))]).is_empty()
}

test "up to four days after a long gap are compared across it, and five stand by themselves" {
  residuals = leftover(100, [:shift(95, 99, mm(50, 0, 0))])
  last_four = Set.of([day(96), day(97), day(98), day(99)])
  expect outliers(residuals[..60] + residuals[96..], []) == last_four
  expect isolated_days(residuals[..60] + residuals[96..], []) == last_four
  expect outliers(residuals[..60] + residuals[96..], [antenna_on(80)]).is_empty()
  expect outliers(residuals[..60] + residuals[95..], []).is_empty()
  expect isolated_days(residuals[..60] + residuals[95..], []).is_empty()
}

test "if half of the days after an event disagree, they all stay" {
  residuals = leftover(100, [
    :shift(94, 94, mm(50, 0, 0)),
    :shift(95, 95, mm(0, 50, 0)),
    :shift(96, 96, mm(0, 0, 50)),
  ])

  expect outliers(residuals, [antenna_on(94)]).is_empty()
  expect outliers(residuals, [antenna_on(93)]).size == 3
  expect outliers(leftover(100, [:shift(94, 96, mm(50, 0, 0))]), [antenna_on(94)]).is_empty()
}

test "among frequent bad days, five days away are still outliers, and six are motion" {
  bad = List.filled_by(60, at => Motion.shift(5 * at, 5 * at, mm(0, 0, 9999)))
  count = each(5, 6, 15)
  found = outliers(leftover(400, bad + [:shift(340, 339 + count, mm(50, 0, 0))], noise: 0), [])
  expect found.size == if count == 5 { 65 } else { 60 }
}
