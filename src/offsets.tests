import ./synthetic { Motion, antenna_on, day, is_within, leftover, mm }

test "scatter is the noise, whatever else the station does" {
  residuals = leftover(3000, [:jump(900, mm(500, 0, 0)), :annual(mm(0, 20, 0))], noise: 2)
  expect is_within(scatter(residuals), mm(2, 2, 2), 0.1)
  expect scatter(leftover(20, [], noise: 0)) == mm(0.5, 0.5, 0.5)
}

test "a stray day is found, even at an end of the record or beside an event" {
  stray = each(0, 49, 50, 70, 99)
  residuals = leftover(100, [:jump(50, mm(0, 0, 30)), :shift(stray, stray, mm(0, 0, -30))])
  expect outliers(residuals, [antenna_on(50)]) == Set.of([day(stray)])
}

// With no noise, the scatter is its floor of 0.5 mm.
test "an outlier is over 5 scatters out, on any axis" {
  (axis, size) = (each(Axis.all), each(2.4, -2.4, 2.6, -2.6))
  offset = each_axis(along => if along == axis { size } else { 0.0 })
  found = outliers(leftover(100, [:shift(40, 40, offset)], noise: 0), [])
  expect found.keys() == if size.abs() > 2.5 { [day(40)][..] } else { [] }
}

test "five days away are outliers, but six are motion" {
  expect outliers(leftover(100, [:shift(40, 44, mm(50, 0, 0))], noise: 0), []).size == 5
  expect outliers(leftover(100, [:shift(40, 45, mm(50, 0, 0))], noise: 0), []).is_empty()
}

test "quick motion at the start of a run isn't outliers" {
  residuals = leftover(100, [:settling(49, each(1.0, 10.0), mm(-30, 0, 0))])
  expect outliers(residuals, [antenna_on(50)]).is_empty()
}

test "a few days after an event are left alone" {
  residuals = leftover(100, [:shift(97, 99, mm(50, 0, 0))])
  expect outliers(residuals, [antenna_on(97)]).is_empty()
}

test "three days between two events can outvote one, and two can't" {
  residuals = leftover(100, [:shift(50, 50, mm(50, 0, 0))])
  expect outliers(residuals, [antenna_on(50), antenna_on(each(53, 54))]) == Set.of([day(50)])
  expect outliers(residuals, [antenna_on(50), antenna_on(each(51, 52))]).is_empty()
}

test "up to four days after a long gap are compared across it, and five stand by themselves" {
  residuals = leftover(100, [:shift(95, 99, mm(50, 0, 0))])
  last_four = Set.of([day(96), day(97), day(98), day(99)])
  expect outliers(residuals[..60] + residuals[96..], []) == last_four
  expect isolated_days(residuals[..60] + residuals[96..], []) == last_four
  expect outliers(residuals[..60] + residuals[96..], [antenna_on(80)]).is_empty()
  expect outliers(residuals[..60] + residuals[95..], []).is_empty()
  expect isolated_days(residuals[..60] + residuals[95..], []).is_empty()
}

test "if half of the days after an event disagree, they all stay" {
  residuals = leftover(100, [
    :shift(94, 94, mm(50, 0, 0)),
    :shift(95, 95, mm(0, 50, 0)),
    :shift(96, 96, mm(0, 0, 50)),
  ])

  expect outliers(residuals, [antenna_on(94)]).is_empty()
  expect outliers(residuals, [antenna_on(93)]).size == 3
  expect outliers(leftover(100, [:shift(94, 96, mm(50, 0, 0))]), [antenna_on(94)]).is_empty()
}

expect stretches(leftover(5000, [])).is_empty()

test "a stretch has the dates and the size of the motion" {
  [found] = stretches(leftover(300, [:shift(100, 139, mm(0, -12, 0))])) else panic("there's one")
  expect (found.first_day, found.last_day, found.days_observed) == (day(100), day(139), 40)
  expect is_within(found.peak.offset, mm(0, -12, 0), 1.5)
}

test "a stretch counts only observed days, and ends at a gap of over 30" {
  residuals = leftover(300, [:shift(100, 199, mm(9, 0, 0))])
  expect stretches(residuals[..120] + residuals[150..]).map(each => each.days_observed) == [70]
  expect stretches(residuals[..120] + residuals[151..]).map(each => each.days_observed) == [20, 49]
}

// With no noise, the usual distance is 0.5 mm.
test "a stretch has to pass 3 times the usual distance, and lasts while it's over 2 times" {
  (shoulders, peak) = (each(0.95, 1.05), each(1.45, 1.55))
  motions: List<Motion> = [
    :shift(100, 159, mm(0, 0, shoulders)),
    :shift(120, 139, mm(0, 0, peak - shoulders)),
  ]
  lengths = stretches(leftover(600, motions, noise: 0)).map(each => each.days_observed)
  expect lengths.sum() == if peak < 1.5 { 0 } else if shoulders < 1 { 20 } else { 60 }
}

test "a day or two are a stretch if they're over 5 times the usual distance" {
  (last, size) = (each(100, 101), each(2.4, -2.4, 2.6, -2.6))
  found = stretches(leftover(600, [:shift(100, last, mm(0, size, 0))], noise: 0))
  expect found.map(each => (each.first_day, each.last_day, each.peak.offset.north))
    == if size.abs() > 2.5 { [(day(100), day(last), size)][..] } else { [] }
}

// A day, the days that are missing before it, and how far it is from the model.
data Visit { missing: Int where 29 <= it <= 36, tenths_mm: Int where -40 <= it <= 40, axis: Axis }

// The record's other days are exact, so the usual distance is 0.5 mm.
test "a day that stands alone is a stretch just if it's over 5 times the usual distance out" (
  visits: [Visit; 8],
  is_first: Bool,
) {
  var visited = List<DayOffset>(), number = 0
  for visit in visits {
    number += visit.missing + 1
    offset = each_axis(axis => if axis == visit.axis { F64(visit.tenths_mm) / 10 } else { 0.0 })
    visited.push(DayOffset { date: day(number), offset })
  }

  quiet = List.filled_by(100, at => DayOffset {
    date: day(if is_first { number + 32 + at } else { at - 99 }),
    offset: mm(0, 0, 0),
  })

  found = stretches(if is_first { visited + quiet } else { quiet + visited })
  for at, visit in visits {
    is_alone =
      (visit.missing > 30 or (is_first and at == 0)) and (at == 7 or visits[at + 1].missing > 30)
    if is_alone {
      expect found.any(each => each.peak == visited[at]) == (visit.tenths_mm.abs() > 25)
    }
  }
}

test "two days within 30 of each other are a stretch at 3 times the usual distance" {
  missing = each(0, 30, 31)
  residuals = leftover(600, [:shift(500, 599, mm(0, 0, 2))], noise: 0)
  found = stretches(residuals[..400] + [residuals[500], residuals[501 + missing]])
  expect found.map(each => each.days_observed) == if missing <= 30 { [2][..] } else { [] }
}

test "scatter is the noise, even if every third day is bad" {
  period = each(3, 5, 8)
  bad = List.filled_by(600 / period, at => Motion.shift(period * at, period * at, mm(9999, 0, 60)))
  expect is_within(scatter(leftover(600, bad, noise: 2)), mm(2, 2, 2), 0.3)
}

test "a record with a much noisier half keeps that half's scatter" {
  residuals = leftover(1000, [])[..500] + leftover(1000, [], noise: 10)[500..]
  expect scatter(residuals).east > 5
}

test "among frequent bad days, five days away are still outliers, and six are motion" {
  bad = List.filled_by(60, at => Motion.shift(5 * at, 5 * at, mm(0, 0, 9999)))
  count = each(5, 6, 15)
  found = outliers(leftover(400, bad + [:shift(340, 339 + count, mm(50, 0, 0))], noise: 0), [])
  expect found.size == if count == 5 { 65 } else { 60 }
}
