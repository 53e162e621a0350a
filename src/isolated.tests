import ./synthetic { day, mm, record, white }

test "an isolated day can be explained unless it's about 5 standard errors out" {
  (noise, errors) = (each(1.0, 20.0), each(4.5, 6.0))
  all = record(1000, [], noise)
  others = all[50..]
  lone = Observation { date: day(0), position: mm(errors * noise, 0, 0) }
  model = best_model(others, white, [], :absent)
  without = Fit { model, noise: white, outliers: Set.of([day(0)]), tracing: :absent }
  expect can_be_explained(day(0), without, [lone][..] + others, []) == (errors < 5)
}
