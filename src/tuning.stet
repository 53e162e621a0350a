// Fits the time constants of a model's settling curves, which are its only nonlinear numbers. It
// moves their logarithms together, by the method of Levenberg and Marquardt.
import math { dot }
import ./axes { Axis, Vector, each_axis }
import ./least_squares { Solution }
import ./model { Model }
import ./terms { Column, Curve, Term }

// In days. Daily positions can't resolve a quicker curve, and a slower one is nearly a drift.
pub const min_time_constant = 1.0
pub const max_time_constant = 1826.0

// Each is tried in turn until a step helps. More damping makes a shorter, safer step.
const dampings: [F64; 5] = [0.1, 10, 1e3, 1e5, 1e7]

// Returns a model with the same terms apart from their time constants, and no worse a score.
pub fn tune(take model: Model) -> Model {
  claim identical(result.record, old model.record)

  var without_curves = copy model
  for at, term in reverse model.terms {
    if term is :settling(_) { without_curves = without_curves.removing(at) }
  }

  if without_curves.terms.size == model.terms.size { return model }
  while improve(model, without_curves) is some(better) { model = better }
  model
}

fn improve(model: Model, without_curves: Model) -> Model? {
  claim if result is some(next) { identical(next.record, without_curves.record) }

  residual = stacked(model, axis => copy model.series.along(axis).solution.residual)
  var curves = List<Curve>(), slopes = List<Column>()
  for at, term in model.terms {
    :settling(curve) = term else continue
    curves.push(curve)
    slopes.push(slope(model, curve, model.size(at), residual))
  }

  for damping in dampings {
    steps = damped_steps(slopes, residual, damping)
    terms = List.filled_by(curves.size, at => Term.settling(stepped(curves[at], steps[at])))
    if without_curves.adding_all(terms) is some(next) and next.is_better_than(model) { return next }
  }

  none
}

// Joins the three axes into one column, each in units of its own noise.
fn stacked(model: Model, column_for: fn(Axis) -> Column) -> Column {
  Axis.all.flat_map(axis => {
    noise = model.series.along(axis).white_noise()
    column_for(axis).map(value => value / noise)
  })
}

// Returns how the fit moves with the curve's time constant, once every size has been fitted again.
fn slope(model: Model, curve: Curve, size: Vector, residual: Column) -> Column {
  sensitivity = curve.sensitivity(model.days.value)
  column = stacked(model, axis => {
    model.series.along(axis).new_part(sensitivity).map(value => value * size.along(axis))
  })

  // A time constant that's pressed against a limit is held still, or it would mislead the others.
  limit = if dot(column, residual) > 0 { max_time_constant } else { min_time_constant }
  if curve.time_constant == limit { List.filled(column.size, 0.0) } else { column }
}

// Returns the steps that best explain the residual, at a cost of `damping` times each one's square.
fn damped_steps(slopes: [Column], residual: Column, damping: F64) -> List<F64> {
  var solution = Solution(residual + List.filled(slopes.size, 0.0))
  columns = List.filled_by(slopes.size, at => {
    var cost = List.filled(slopes.size, 0.0)
    cost[at] = damping.sqrt()
    if solution.add(slopes[at] + cost) { some(solution.column_count() - 1) } else { none }
  })

  // A curve whose slope repeats the others' is left where it is.
  columns.map(column => column.map(at => solution.coefficient(at)) else 0.0)
}

fn stepped(curve: Curve, step: F64) -> Curve {
  time_constant = (curve.time_constant * step.exp()).clamp(min_time_constant, max_time_constant)
  Curve { ..curve, time_constant }
}
