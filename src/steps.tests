import ./axes { each_axis }
import ./synthetic { Motion, antenna_on, day, leftover, mm }

test "a step of 10 times the noise is found on any axis, either way" {
  (axis, size) = (each(Axis.all), each(-10.0, 10.0))
  step = Motion.jump(40, each_axis(along => if along == axis { size } else { 0.0 }))
  expect find(leftover(100, [step]), []) == [day(40)]
}

test "a step needs six days between it and an end of the record" {
  (number, is_found) = each((5, false), (6, true), (94, true), (95, false))
  found = find(leftover(100, [:jump(number, mm(25, 0, 0))], noise: 0), [])
  expect found == if is_found { [day(number)][..] } else { [] }
}

test "a step needs six days between it and an event, whose own jump isn't one" {
  (number, is_found) = each((44, true), (45, false), (56, false), (57, true))
  all = leftover(100, [:jump(50, mm(0, 500, 0)), :jump(number, mm(25, 0, 0))], noise: 0)
  found = find(all[..50] + all[51..], [antenna_on(50)])
  expect found == if is_found { [day(number)][..] } else { [] }
}

test "six days away are two steps, and five are outliers" {
  expect find(leftover(100, [:shift(40, 45, mm(0, 0, 50))], noise: 0), []) == [day(40), day(46)]
  expect find(leftover(100, [:shift(40, 44, mm(0, 0, 50))], noise: 0), []).is_empty()
}

test "a step in a gap is known by the day that ends the gap" {
  all = leftover(300, [:jump(100, mm(0, 10, 0))], noise: 0)
  resumed = each(101, 110, 200)
  expect find(all[..99] + all[resumed..], []) == [day(resumed)]
}

test "a wild day beside a step doesn't hide it" {
  (wild, size) = (each(37..43), each(-500.0, 30.0, 500.0))
  found = find(leftover(100, [:jump(40, mm(400, 0, 0)), :shift(wild, wild, mm(0, size, 0))]), [])

  // If the wild day is next to the step, it may be put on either side.
  expect found is [step]
    and (step == day(40) or step == day(wild) or step == day(wild + 1))
    and day(39) <= step <= day(41)
}

test "a slip is a step if it takes at most five days" {
  days = each(2..14)
  found = find(leftover(100, [:slip(40, days, mm(400, 0, 0))], noise: 0), [])
  expect found.size == if days <= 5 { 1 } else { 0 }
}

test "a step that's too small doesn't hide a real one six days away" {
  motions: List<Motion> = [:jump(34, mm(2.2, 0, 0)), :jump(40, mm(0, 5, 0))]
  residuals = leftover(100, motions, noise: 0)
  expect suspects(residuals, []).size == 2 and find(residuals, []) == [day(40)]
}

// Finding only the second would tilt the drift.
test "both ends of a small excursion are found, though noise blunts the first" {
  motions: List<Motion> = [
    :shift(40, 69, mm(-3.2, 0, 0)),
    :shift(39, 39, mm(-0.6, 0, 0)),
    :shift(40, 40, mm(0.6, 0, 0)),
  ]
  expect find(leftover(120, motions, noise: 0), []) == [day(40), day(70)]
}
