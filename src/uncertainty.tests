import ./screening { Observation }
import ./synthetic { Motion, day, earthquake_on, is_within, mm, record, white }
import ./terms { Term }
import ./tuning { tune }

// The station is off the air from its earthquake on day 200 until day 400.
fn with_outage(seed: u64) -> List<Observation> {
  all = record(900, [:jump(200, mm(-2000, 0, 0)), :settling(200, 5, mm(-5, 0, 0))], seed: seed)
  all[..200] + all[400..]
}

fn tuned(observations: [Observation]) -> Model {
  curve = Curve { earthquake: earthquake_on(200), time_constant: 30 }
  tune(
    Model(observations, white).adding_all([:jump(day(200)), :settling(curve)])
      else panic("the terms are independent")
  )
}

// Returns how many of its standard errors the jump is from the truth.
fn miss(fitted: [FittedTerm]) -> F64 {
  jump = fitted[1].sizes[0]
  (jump.value.east + 2000).abs() / jump.error.east
}

test "a jump whose settling began in a long outage is within its errors" {
  models = List.filled_by(40, seed => tuned(with_outage(u64(seed))))
  expect models.all(model => miss(estimates(model, [earthquake_on(200)])) < 3)
  expect models.any(model => miss(model.fitted_terms()) > 4)
}

test "errors stay as they are if the record fixes the curve" {
  model = tuned(record(900, [:jump(200, mm(-2000, 0, 0)), :settling(200, 5, mm(-60, 0, 0))]))
  earthquakes = [100, 190, 200, 210, 600][..].map(number => earthquake_on(number))
  expect estimates(model, earthquakes) == model.fitted_terms()
}

test "a term has the same errors wherever it comes in the model" {
  model = tuned(with_outage(31))
  jump_last = model.removing(1).adding(Term.jump(day(200))) else panic("it was there before")
  first = estimates(model, [earthquake_on(200)])[1].sizes[0]
  last = estimates(jump_last, [earthquake_on(200)])[2].sizes[0]
  expect is_within(first.error, last.error, 1e-6)
}

// Once both earthquakes are past, a curve has the same shape from either, apart from a step.
test "the jump is within one error, whichever earthquakes a pair of curves is given to" {
  motions: List<Motion> = [
    :jump(200, mm(-2000, 0, 0)),
    :settling(200, 160, mm(-80, 20, 0)),
    :settling(240, 60, mm(60, 30, 0)),
  ]

  all = record(1500, motions, noise: 0)
  (slow_start, quick_start) = (each(200, 240), each(200, 240))
  model = Model(all[..200] + all[245..], white).adding_all([
    :jump(day(200)),
    :settling(Curve { earthquake: earthquake_on(slow_start), time_constant: F64(slow_start - 40) }),
    :settling(Curve {
      earthquake: earthquake_on(quick_start),
      time_constant: F64(quick_start - 180),
    }),
  ]) else panic("the terms are independent")

  expect miss(estimates(model, [earthquake_on(200), earthquake_on(240)])) < 1.01
}

test "a jump whose two curves began in a long outage is within its errors" {
  motions: List<Motion> = [
    :jump(200, mm(-2000, 0, 0)),
    :settling(200, 4, mm(-130, 0, 0)),
    :settling(200, 250, mm(-130, 0, 0)),
  ]

  curves = [4.0, 250.0][..].map(time_constant => {
    Term.settling(Curve { earthquake: earthquake_on(200), time_constant })
  })

  models = List.filled_by(20, seed => {
    all = record(900, motions, seed: u64(seed))
    tune(
      Model(all[..200] + all[280..], white).adding_all([Term.jump(day(200))][..] + curves)
        else panic("the terms are independent")
    )
  })

  expect models.all(model => miss(estimates(model, [earthquake_on(200)])) < 3)
  expect models.any(model => miss(model.fitted_terms()) > 3)
}
