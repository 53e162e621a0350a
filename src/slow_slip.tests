import ./synthetic { Motion, earthquake_on, leftover, mm, record, white }
import ./terms { Curve }

test "an earthquake is quiet, whatever smooth motion goes on around it" {
  motion = each(
    Motion.speed(mm(300, 0, 0)),
    Motion.annual(mm(0, 0, 30)),
    Motion.slip(50, 100, mm(100, 0, 0)),
    Motion.settling(20, 10, mm(-60, 0, 0)),
  )

  expect is_quiet(earthquake_on(100), leftover(200, [motion]))
}

test "an earthquake that jumps or settles isn't quiet" {
  motion = each(Motion.jump(100, mm(0, 8, 0)), Motion.settling(100, 10, mm(0, 0, -20)))
  expect not is_quiet(earthquake_on(100), leftover(200, [motion]))
}

test "an earthquake isn't quiet unless 10 of the 30 days on each side were observed" {
  (all, count) = (leftover(200, []), each(9, 10))
  expect is_quiet(earthquake_on(100), all[..100] + all[131 - count..]) == (count == 10)
  expect is_quiet(earthquake_on(100), all[..70 + count] + all[101..]) == (count == 10)
}

fn curve_from(number: Int) -> Term {
  :settling(Curve { earthquake: earthquake_on(number), time_constant: 30 })
}

test "only the first model decides, and it finds tracing if it's rough and its earthquakes are quiet" {
  (curve_count, slip, jump) = (each(3, 4), each(0.0, 40.0), each(0.0, 20.0))
  starts = [100, 200, 300, 400][..]
  earthquakes = starts.map(start => earthquake_on(start))
  events: List<Event> = starts.map(start => earthquake_on(start))
  used = record(700, [:slip(500, 60, mm(slip, 0, 0)), :jump(100, mm(0, jump, 0))])
  curves = starts[..curve_count].map(start => curve_from(start))
  model = Model(used, white).adding_all(curves + [:jump(events[0].date)])
    else panic("the terms are independent")

  is_draft = curve_count == 4 and slip > 0
  is_traced = is_draft and jump == 0
  var tracing = Tracing.unknown
  expect tracing.ends_search(model, used) == is_draft and not tracing.ends_growth(model, used)
  expect tracing.learn_from(model, used, events) == is_draft
  expect not tracing.learn_from(model, used, events)
  expect tracing == if is_traced { Tracing.found(earthquakes) } else { :absent }
  expect tracing.ends_search(model, used) == is_traced
  expect tracing.allows(curves[0]) == not is_traced and tracing.allows(curve_from(600))
}
