// Judges from the days around an earthquake alone whether it did anything to the station. Slow slip
// misleads a fit of the whole record, but it's smooth over so few days.
import ./axes { Axis }
import ./events { Earthquake }
import ./libm { Libm }
import ./noise { Filter, Noise }
import ./residuals { Residual, scatter }
import ./series { Series }
import ./terms { day_number }

// This many days are looked at on each side, and enough of them have to have been observed.
const side_days = 30.0
const min_days_beside = 10

const typical_noise = Noise { flicker: 0.25, walk: 0 }

// The chi-square that noise alone exceeds once in a thousand times, for a step and a curve.
const max_gain = 22.46

// Returns true if the station was seen to pass smoothly through the earthquake, so that a step and
// a settling curve add little to a cubic.
pub fn is_quiet(earthquake: Earthquake, positions: [Residual]) -> Bool {
  start = day_number(earthquake.date)
  near = positions.filter(each => (day_number(each.date) - start).abs() <= side_days)
  before = near.count(each => each.date < earthquake.date)
  if min(before, near.size - before) < min_days_beside { return false }

  (days, usual) = (near.map(each => day_number(each.date) - start), scatter(near))
  step = days.map(day => if day > 0 { 1.0 } else { 0.0 })
  curve = Libm.settling(days, 0, side_days)
  gain = Axis.all.sum(axis => {
    values = near.map(each => each.offset.along(axis) / usual.along(axis))
    var series = Series(Filter(days, typical_noise), values)
    for power in 0..=3 { _ = series.add(days.map(day => day.powi(power))) }
    smooth = series.solution.misfit()
    _ = series.add(step)
    _ = series.add(curve)
    smooth - series.solution.misfit()
  })

  gain < max_gain
}
