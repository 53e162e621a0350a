import ./axes { Axis }
import ./synthetic { Motion, day, is_within, leftover, mm }

expect stretches(leftover(5000, [])).is_empty()

test "a stretch has the dates and the size of the motion" {
  [found] = stretches(leftover(300, [:shift(100, 139, mm(0, -12, 0))])) else panic("there's one")
  expect (found.first_day, found.last_day, found.days_observed) == (day(100), day(139), 40)
  expect is_within(found.peak.offset, mm(0, -12, 0), 1.5)
}

test "a stretch counts only observed days, and ends at a gap of over 30" {
  residuals = leftover(300, [:shift(100, 199, mm(9, 0, 0))])
  expect stretches(residuals[..120] + residuals[150..]).map(each => each.days_observed) == [70]
  expect stretches(residuals[..120] + residuals[151..]).map(each => each.days_observed) == [20, 49]
}

// With no noise, the usual distance is 0.5 mm.
test "a stretch has to pass 3 times the usual distance, and lasts while it's over 2 times" {
  (shoulders, peak) = (each(0.95, 1.05), each(1.45, 1.55))
  motions: List<Motion> = [
    :shift(100, 159, mm(0, 0, shoulders)),
    :shift(120, 139, mm(0, 0, peak - shoulders)),
  ]
  lengths = stretches(leftover(600, motions, noise: 0)).map(each => each.days_observed)
  expect lengths.sum() == if peak < 1.5 { 0 } else if shoulders < 1 { 20 } else { 60 }
}

test "a day or two are a stretch if they're over 5 times the usual distance" {
  (last, size) = (each(100, 101), each(2.4, -2.4, 2.6, -2.6))
  found = stretches(leftover(600, [:shift(100, last, mm(0, size, 0))], noise: 0))
  expect found.map(each => (each.first_day, each.last_day, each.peak.offset.north))
    == if size.abs() > 2.5 { [(day(100), day(last), size)][..] } else { [] }
}

// A day, the days that are missing before it, and how far it is from the model.
data Visit { missing: Int where 29 <= it <= 36, tenths_mm: Int where -40 <= it <= 40, axis: Axis }

// The record's other days are exact, so the usual distance is 0.5 mm.
test "a day that stands alone is a stretch just if it's over 5 times the usual distance out" (
  visits: [Visit; 8],
  is_first: Bool,
) {
  var visited = List<DayOffset>(), number = 0
  for visit in visits {
    number += visit.missing + 1
    offset = each_axis(axis => if axis == visit.axis { F64(visit.tenths_mm) / 10 } else { 0.0 })
    visited.push(DayOffset { date: day(number), offset })
  }

  quiet = List.filled_by(100, at => DayOffset {
    date: day(if is_first { number + 32 + at } else { at - 99 }),
    offset: mm(0, 0, 0),
  })

  found = stretches(if is_first { visited + quiet } else { quiet + visited })
  for at, visit in visits {
    is_alone =
      (visit.missing > 30 or (is_first and at == 0)) and (at == 7 or visits[at + 1].missing > 30)
    if is_alone {
      expect found.any(each => each.peak == visited[at]) == (visit.tenths_mm.abs() > 25)
    }
  }
}

test "two days within 30 of each other are a stretch at 3 times the usual distance" {
  missing = each(0, 30, 31)
  residuals = leftover(600, [:shift(500, 599, mm(0, 0, 2))], noise: 0)
  found = stretches(residuals[..400] + [residuals[500], residuals[501 + missing]])
  expect found.map(each => each.days_observed) == if missing <= 30 { [2][..] } else { [] }
}
