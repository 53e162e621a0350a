// Fits the time constants of a model's settling curves, which are its only nonlinear numbers. It
// moves their logarithms together, by the method of Levenberg and Marquardt.
import math { dot }
import ./axes { Axis, Vector, each_axis }
import ./least_squares { Solution }
import ./model { Model }
import ./terms { Column, Curve, Term, jump_dates, settling_starts, starts_with_drift }

// In days. Daily positions can't resolve a quicker curve, and a slower one is nearly a drift.
pub const min_time_constant = 1.0
pub const max_time_constant = 1826.0

// Each is tried in turn until a step helps. More damping makes a shorter, safer step.
const dampings: [F64; 5] = [0.1, 10, 1e3, 1e5, 1e7]

spec fn are_retuned(new: [Term], original: [Term]) -> Bool {
  jump_dates(new) == jump_dates(original)
    and settling_starts(new) == settling_starts(original)
    and (starts_with_drift(new) or not starts_with_drift(original))
}

// Returns a model with the same terms apart from their time constants, and no worse a score.
pub fn tune(take model: Model) -> Model {
  claim identical(result.record, old model.record) and are_retuned(result.terms, old model.terms)

  var without_curves = copy model
  for at, term in reverse model.terms {
    invariant identical(without_curves.record, model.record)
    invariant identical(
      without_curves.terms,
      model.terms[..at] + model.terms[at..].filter(each => each is not :settling(_)),
    )

    if term is :settling(_) { without_curves = without_curves.removing(at) }
  }

  if without_curves.terms.size == model.terms.size { return model }
  proof curves_are_apart(model.terms)
  while improve(model, without_curves, 0) is some(better) { model = better }
  model
}

// Tunes only the last `count` terms, which are curves. That's far quicker if there are many others.
pub fn tune_last(take model: Model, count: Int) -> Model {
  first = model.terms.size - count
  var others = copy model
  for at in reverse first..model.terms.size { others = others.removing(at) }
  while improve(model, others, first) is some(better) { model = better }
  model
}

// Moves the curves among the terms from `first` on. `without_curves` is the model without those.
fn improve(model: Model, without_curves: Model, first: Int) -> Model? {
  claim if result is some(next) {
    identical(next.record, without_curves.record)
      and jump_dates(next.terms) == jump_dates(without_curves.terms)
      and settling_starts(next.terms)
        == settling_starts(without_curves.terms) + settling_starts(model.terms[first..])
      and (starts_with_drift(next.terms) or not starts_with_drift(without_curves.terms))
  }

  residual = stacked(model, axis => copy model.series.along(axis).solution.residual)
  var curves = List<Curve>(), slopes = List<Column>()
  for at, term in model.terms[first..] {
    invariant curves.map(each => each.earthquake) == settling_starts(model.terms[first..][..at])

    :settling(curve) = term else continue
    curves.push(curve)
    slopes.push(slope(model, curve, model.size(first + at), residual))
  }

  for damping in dampings {
    steps = damped_steps(slopes, residual, damping)
    terms = List.filled_by(curves.size, at => Term.settling(stepped(curves[at], steps[at])))
    proof only_curves(terms, curves)
    if without_curves.adding_all(terms) is some(next) and next.is_better_than(model) { return next }
  }

  none
}

// Joins the three axes into one column, each in units of its own noise.
fn stacked(model: Model, column_for: fn(Axis) -> Column) -> Column {
  Axis.all.flat_map(axis => {
    noise = model.series.along(axis).white_noise()
    column_for(axis).map(value => value / noise)
  })
}

// Returns how the fit moves with the curve's time constant, once every size has been fitted again.
fn slope(model: Model, curve: Curve, size: Vector, residual: Column) -> Column {
  sensitivity = curve.sensitivity(model.days.value)
  column = stacked(model, axis => {
    model.series.along(axis).new_part(sensitivity).map(value => value * size.along(axis))
  })

  // A time constant that's pressed against a limit is held still, or it would mislead the others.
  limit = if dot(column, residual) > 0 { max_time_constant } else { min_time_constant }
  if curve.time_constant == limit { List.filled(column.size, 0.0) } else { column }
}

// Returns the steps that best explain the residual, at a cost of `damping` times each one's square.
fn damped_steps(slopes: [Column], residual: Column, damping: F64) -> List<F64> {
  var solution = Solution(residual + List.filled(slopes.size, 0.0))
  columns = List.filled_by(slopes.size, at => {
    var cost = List.filled(slopes.size, 0.0)
    cost[at] = damping.sqrt()
    if solution.add(slopes[at] + cost) { some(solution.column_count() - 1) } else { none }
  })

  // A curve whose slope repeats the others' is left where it is.
  columns.map(column => column.map(at => solution.coefficient(at)) else 0.0)
}

fn stepped(curve: Curve, step: F64) -> Curve {
  time_constant = (curve.time_constant * step.exp()).clamp(min_time_constant, max_time_constant)
  Curve { ..curve, time_constant }
}

proof fn curves_are_apart(terms: [Term]) {
  spec others = terms.filter(each => each is not :settling(_))
  claim jump_dates(others) == jump_dates(terms) and settling_starts(others).is_empty()
  claim starts_with_drift(others) or not starts_with_drift(terms)
}

proof fn only_curves(terms: [Term], curves: [Curve]) {
  require terms.size == curves.size
  require every at, term in terms {
    term is :settling(curve) and curve.earthquake == curves[at].earthquake
  }

  claim jump_dates(terms).is_empty()
    and settling_starts(terms) == curves.map(each => each.earthquake)
}
