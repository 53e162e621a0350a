// Keeps settling curves from tracing slow slip.
//
// Slow slip is motion over weeks or months that no event explains, so the model has no term for it.
// But if many earthquakes are listed, curves from them can trace it piece by piece. That bends the
// speed, and it can take many minutes, since each new curve makes the search tune all the others.
// Two signs give it away:
// - A model is *rough* if it has many curves and still leaves unexplained motion.
// - An earthquake is *quiet* if the station was seen to pass smoothly through it. Slip misleads a
//   fit of the whole record, but it's smooth over the few days that this looks at.
//
// A station's first model is fitted under a guess at the noise, which doesn't allow for slip. Its
// search ends as soon as it's rough, and that model decides how the later ones are treated:
// - If it isn't rough, they're searched in full.
// - If it's rough, it serves only to measure the noise, and the station is fitted again. The noise
//   may now allow for the slip, so the later models are searched in full, unless many of its curves
//   start at quiet earthquakes.
// - If they do, they would go on tracing the slip under any noise. So no quiet earthquake gets a
//   curve from then on. No model can be right, so every later search ends once it's rough too.
import ./axes { Axis }
import ./events { Earthquake, Event }
import ./libm { Libm }
import ./model { Model }
import ./noise { Filter, typical_noise }
import ./offsets { DayOffset, raw_positions, residuals_of }
import ./scatter { scatter }
import ./screening { Observation }
import ./series { Series }
import ./stretches { stretches }
import ./terms { Term, day_number }

// It's slow to perfect a model with this many curves.
const many_curves = 4

// Real curves may yet explain a rough model's motion, so it goes on growing until it has this many.
const max_rough_curves = 15

// To tell if an earthquake is quiet, this many days are looked at on each side, and enough of them
// have to have been observed.
const side_days = 30.0
const min_days_beside = 10

// The chi-square that noise alone exceeds once in a thousand times, for a step and a curve.
const max_gain = 22.46

// Whether curves were found to trace slip at a station.
pub type Tracing =
  | unknown  // There's no model yet.
  | absent
  | found(quiet: List<Earthquake>)

// Settles the question by the station's first model, and ignores any later one. Returns true if the
// station has to be fitted again, because this model's search was cut short.
pub fn Tracing.learn_from(edit self, model: Model, used: [Observation], events: [Event]) -> Bool {
  if self is not :unknown { return false }
  was_cut_short = is_rough(model, used)
  self = if was_cut_short { tracing_in(model, used, events) } else { :absent }
  was_cut_short
}

pub fn Tracing.allows(self, term: Term) -> Bool {
  not (self is :found(quiet) and term.starts_at_any(quiet))
}

// Returns true if the search should settle for this model. `used` are the days that it's fitted to.
pub fn Tracing.ends_search(self, model: Model, used: [Observation]) -> Bool {
  self is not :absent and is_rough(model, used)
}

// Returns true if the search should add no more terms to this model.
pub fn Tracing.ends_growth(self, model: Model, used: [Observation]) -> Bool {
  model.curve_count() >= max_rough_curves and @ends_search(model, used)
}

fn is_rough(model: Model, used: [Observation]) -> Bool {
  model.curve_count() >= many_curves and not stretches(residuals_of(model, used)).is_empty()
}

fn tracing_in(rough: Model, used: [Observation], events: [Event]) -> Tracing {
  positions = raw_positions(used)
  quiet = events.filter_map(each => Earthquake.of(each)).filter(each => is_quiet(each, positions))
  is_traced = rough.terms.count(term => term.starts_at_any(quiet)) >= many_curves
  if is_traced { :found(quiet) } else { :absent }
}

// Returns true if the station was seen to pass smoothly through the earthquake, so that a step and
// a settling curve add little to a cubic.
fn is_quiet(earthquake: Earthquake, positions: [DayOffset]) -> Bool {
  start = day_number(earthquake.date)
  near = positions.filter(each => (day_number(each.date) - start).abs() <= side_days)
  before = near.count(each => each.date < earthquake.date)
  if min(before, near.size - before) < min_days_beside { return false }

  (days, usual) = (near.map(each => day_number(each.date) - start), scatter(near))
  step = days.map(day => if day > 0 { 1.0 } else { 0.0 })
  curve = Libm.settling(days, 0, side_days)
  gain = Axis.all.sum(axis => {
    values = near.map(each => each.offset.along(axis) / usual.along(axis))
    var series = Series(Filter(days, typical_noise), values)
    for power in 0..=3 { _ = series.add(days.map(day => day.powi(power))) }
    smooth = series.solution.misfit()
    _ = series.add(step)
    _ = series.add(curve)
    smooth - series.solution.misfit()
  })

  gain < max_gain
}
