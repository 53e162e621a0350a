import ./synthetic { Motion, day, earthquake_on, mm, record, white }
import ./terms { Curve }

test "a pair that all the days support judges the outliers, even if it has no jump" {
  motions: List<Motion> = [:settling(200, 2, mm(60, 0, 0)), :settling(200, 300, mm(-60, 0, 0))]
  used = record(1000, motions).filter(each => each.date != day(200))
  model = Model(used, white).adding_all([
    :settling(Curve { earthquake: earthquake_on(200), time_constant: 2 }),
    :settling(Curve { earthquake: earthquake_on(200), time_constant: 300 }),
  ]) else panic("the terms are independent")

  expect unbent(model, used, white).terms == model.terms
}
