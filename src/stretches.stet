// Finds the *stretches* of unexplained motion, over which a station was away from its model.
import time { Date }
import ./axes { Vector, each_axis }
import ./offsets { DayOffset, median, runs, spread, window, window_at }
import ./scatter { scatter }

// A stretch has to reach the first distance from the model, and lasts while it's beyond the second.
// Both are multiples of `usual_distance`.
const stretch_peak = 3.0
const stretch_edge = 2.0

// Smoothing would hide a few days that are far out, so any day beyond this is a stretch as well.
const far_day = 5.0

// Ordinary noise takes a station up to about this many times its scatter from the model.
const max_wander_scatters = 2.0

// Days on which the station was away from the model. `peak` is the farthest that it went. That's
// smoothed, unless smoothing would hide the stretch.
pub data Stretch { first_day: Date, last_day: Date, days_observed: Size, peak: DayOffset }

// Returns the stretches of unexplained motion, in order.
pub fn stretches(residuals: [DayOffset]) -> List<Stretch> {
  usual = usual_distance(residuals)
  runs(residuals).flat_map(run => stretches_in(run, usual))
}

fn stretches_in(run: [DayOffset], usual: Vector) -> List<Stretch> {
  // A day that stands alone can't be smoothed, and its noise often passes the limits below.
  if run.size == 1 { return far_stretches(run, usual) }

  smoothed = List.filled_by(run.size, at => DayOffset {
    date: run[at].date,
    offset: median(window_at(run, at, window)),
  })

  var found = List<Stretch>(), start = 0
  for days in smoothed.chunks_by(day => relative_size(day.offset, usual) > stretch_edge) {
    if days.any(day => relative_size(day.offset, usual) > stretch_peak) {
      found.push(stretch_of(days, usual))
    } else {
      found.append(far_stretches(run[start..start + days.size], usual))
    }

    start += days.size
  }

  found
}

fn far_stretches(days: [DayOffset], usual: Vector) -> List<Stretch> {
  days
    .chunks_by(day => is_far(day, usual))
    .filter(chunk => is_far(chunk[0], usual))
    .map(chunk => stretch_of(chunk, usual))
}

fn is_far(day: DayOffset, usual: Vector) -> Bool { relative_size(day.offset, usual) > far_day }

fn stretch_of(days: [DayOffset], usual: Vector) -> Stretch {
  Stretch {
    first_day: days[0].date,
    last_day: days[days.size - 1].date,
    days_observed: days.size,
    peak: days.max_by(day => relative_size(day.offset, usual)) else panic("no chunk is empty"),
  }
}

// Returns the residuals' standard deviation, so that flicker noise isn't reported as motion. It's
// capped, or motion that spoils the whole record would hide itself.
fn usual_distance(residuals: [DayOffset]) -> Vector {
  daily = scatter(residuals)
  each_axis(axis => {
    // Half of all standard normal values are within 0.6745 of 0.
    deviation = spread(residuals, axis, 0) / 0.6745
    deviation.clamp(daily.along(axis), max_wander_scatters * daily.along(axis))
  })
}

// Returns the largest of the three components, each in units of its usual size.
fn relative_size(offset: Vector, usual: Vector) -> F64 {
  sizes = each_axis(axis => offset.along(axis).abs() / usual.along(axis))
  max(sizes.east, max(sizes.north, sizes.up))
}
