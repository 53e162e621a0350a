import ./synthetic { Motion, day, earthquake_on, mm, record, white }

// Returns the tuned time constants of earthquakes on days 200 and 260, starting both at 30 days.
fn tuned(first: F64, second: F64) -> List<F64> {
  motions: List<Motion> = [
    :speed(mm(30, 10, 0)),
    :settling(200, first, mm(-90, 20, 5)),
    :settling(260, second, mm(-30, -40, 0)),
  ]

  var model = Model(record(1500, motions, noise: 0), white)
  for start in [200, 260] {
    curve = Curve { earthquake: earthquake_on(start), time_constant: 30 }
    model =
      model.adding_all([:jump(day(start)), :settling(curve)]) else panic("they're independent")
  }

  tune(model).terms
    .filter_map(term => if term is :settling(curve) { curve.time_constant } else { none })
}

test "two overlapping curves both get their true time constants" {
  (first, second) = (each(2.0, 47.0, 700.0), each(1.5, 11.0, 365.0))
  found = tuned(first, second)
  expect (found[0] / first - 1).abs() < 0.01 and (found[1] / second - 1).abs() < 0.01
}

test "the last curve can be tuned, while the other keeps its time constant" {
  observations = record(900, [:settling(200, 5, mm(-90, 0, 0)), :settling(200, 200, mm(0, 60, 0))])
  [held, free] = [4.0, 30.0][..].map(time_constant => Curve {
    earthquake: earthquake_on(200),
    time_constant,
  }) else panic("there are two")

  model = Model(observations, white).adding_all([:settling(held), :settling(free)])
    else panic("they're independent")
  found = tune_last(model, 1)
  expect found.curve(1) == held and found.curve(2).time_constant > 100
}

test "a time constant stops at its limit" {
  expect tuned(0.01, 100)[0] == 1
  expect tuned(20, 9000)[1] == 1826
}
