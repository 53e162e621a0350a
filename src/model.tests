import ./synthetic { Motion, day, earthquake_on, is_within, mm, record, white }

const motions: List<Motion> = [
  :speed(mm(30, 10, -2)),
  :annual(mm(1, 2, 6)),
  :jump(300, mm(-3000, -700, 40)),
  :settling(300, 20, mm(-80, 5, 9)),
]

const wandering = each_axis(_ => Noise { flicker: 0.5, walk: 0.01 })

fn true_model(observations: [Observation], noise: Axes<Noise>) -> Model {
  curve = Curve { earthquake: earthquake_on(300), time_constant: 20 }
  Model(observations, noise).adding_all([:sway(:annual), :jump(day(300)), :settling(curve)])
    else panic("the terms are independent")
}

test "the true terms reproduce a record that has no noise" {
  observations = record(800, motions, noise: 0)
  model = true_model(observations, each(white, wandering))
  expect is_within(model.size(0, column: 1), mm(30, 10, -2), 1e-6)
  expect is_within(model.size(2), mm(-3000, -700, 40), 1e-6)
  expect is_within(model.size(3), mm(-80, 5, 9), 1e-6)
  for at, position in model.motion(model.days.value, _ => true) {
    expect is_within(position, observations[at].position, 1e-6)
  }
}

test "the error of a speed is the textbook's, under white noise" {
  model = Model(record(1000, [], noise: 2), white)
  expected = 2 * 365.25 * (12 / 1e9).sqrt()
  speed = model.fitted_terms()[0].sizes[1]
  expect is_within(speed.error, mm(expected, expected, expected), 0.05 * expected)
}

test "a real term lowers the score, and a needless one raises it" {
  model = true_model(record(800, motions), white)
  for at in 1..model.terms.size {
    expect model.removing(at).score() > model.score()
    expect (model.removing(at).score() - model.score_without(at)).abs() < 1e-6
  }

  larger = model.adding(each(Term.jump(day(600)), Term.sway(:semiannual))) else panic("it's new")
  expect larger.score() > model.score()
}

test "a term that the record can't measure is refused" {
  expect Model(record(50, []), white).adding(:jump(day(each(-5, 60)))) is none
  expect Model(record(4, []), white).adding(:jump(day(2))) is none
}

test "a curve is refused if its twin is in the model" {
  model = true_model(record(800, motions), white)
  (start, time_constant, is_twin) = each(
    (302, 11.1, true),
    (302, 43.9, true),
    (302, 10.9, false),
    (302, 44.1, false),
    (303, 23.0, false),
    (300, 10.1, true),
    (300, 39.9, true),
    (300, 10.0, false),
    (300, 40.0, false),
    (301, 17.6, true),
    (301, 25.1, true),
    (301, 17.4, false),
    (301, 25.3, false),
  )

  curve = Curve { earthquake: earthquake_on(start), time_constant }
  expect (model.adding(:settling(curve)) is none) == is_twin
}

test "white noise is recognized" {
  observations = record(800, motions)
  expect true_model(observations, white).series.up.noise_score()
    < true_model(observations, wandering).series.up.noise_score()
}
