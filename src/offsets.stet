// Looks at what a model leaves over. Medians are used throughout, so that a bad day doesn't make
// its neighbors look bad, and a step stays sharp.
import sorted
import time { Date }
import ./axes { Axis, Vector, each_axis }
import ./dates { is_long_gap }
import ./events { Event }
import ./model { Model }
import ./periods { outvoted, period_of, spares_enough }
import ./screening { Observation }
import ./terms { Term, day_number }

// How far a day's position is from some reference, in millimeters. That's the model in
// `residuals_of`, and the station's own origin in `raw_positions`.
pub data DayOffset { date: Date, offset: Vector }

// A day is compared with this many days around it, counting itself. An excursion that lasts for
// over half of them is motion, and a shorter one is outliers.
const window = 11

// If over one day in this many is stray, chance can put a majority of bad ones in a window. Days
// are then compared with a wider one.
const frequent_one_in = 20
const wide_window = 41

// The days of a shorter run are isolated, and are compared with any days across a gap as well.
const min_run_days = 5

// No real station repeats its daily position better than this many millimeters. Without a floor,
// rounding alone would put outliers in a very smooth record.
const min_scatter = 0.5

// Bad days have swollen the scatter if it's this many times what it is without them.
const max_swelling = 2.0

const outlier_scatters = 5.0

// A stretch has to reach the first distance from the model, and lasts while it's beyond the second.
// Both are multiples of `usual_distance`.
const stretch_peak = 3.0
const stretch_edge = 2.0

// Smoothing would hide a few days that are far out, so any day beyond this is a stretch as well.
const far_day = 5.0

// Ordinary noise takes a station up to about this many times its scatter from the model.
const max_wander_scatters = 2.0

// Days on which the station was away from the model. `peak` is the farthest that it went. That's
// smoothed, unless smoothing would hide the stretch.
pub data Stretch { first_day: Date, last_day: Date, days_observed: Size, peak: DayOffset }

// Returns the usual change from one day to the next, as the standard deviation of white noise that
// would cause it. Unlike the residuals' own spread, it isn't raised by motion that the model
// missed.
pub fn scatter(residuals: [DayOffset]) -> Vector {
  require residuals.size >= 2

  // Each bad day spoils two changes, so one in eight is enough to set their upper quartile.
  suspects = Set.of(strays_in(residuals, each_axis(_ => min_scatter)))
  others = residuals.filter(day => not suspects.has(day.date))
  overall = scatter_of_all(residuals)
  if others.size <= residuals.size / 2 { return overall }
  clean = scatter_of_all(others)
  each_axis(axis => {
    is_swollen = overall.along(axis) > max_swelling * clean.along(axis)
    if is_swollen { clean.along(axis) } else { overall.along(axis) }
  })
}

fn scatter_of_all(residuals: [DayOffset]) -> Vector {
  require residuals.size >= 2

  each_axis(axis => {
    changes = List.filled_by(residuals.size - 1, at => {
      (residuals[at + 1].offset.along(axis) - residuals[at].offset.along(axis)).abs()
    })

    // Three quarters of the differences between two standard normal values are below 1.627.
    max(quantile(changes, 0.75) / 1.627, min_scatter)
  })
}

// Returns the days that are far from their neighbors, unless they're `trusted`. Neighbors never lie
// across an event.
pub fn outliers(residuals: [DayOffset], events: [Event], trusted: Set<Date> = Set()) -> Set<Date> {
  claim spares_enough(result, residuals.map(day => day.date), events)

  (periods, usual) = (split_at_events(residuals, events), scatter(residuals))
  var strays = Set.of(periods.flat_map(period => strays_in(period, usual)))
  if strays.size > max(window, residuals.size / frequent_one_in) {
    strays = Set.of(periods.flat_map(period => frequent_strays_in(period, usual, strays)))
  }

  outvoted(strays.difference(trusted), residuals.map(day => day.date), events)
}

// The wide window would call even a long excursion stray, so those days keep their first verdict.
fn frequent_strays_in(period: [DayOffset], usual: Vector, first: Set<Date>) -> List<Date> {
  wide = Set.of(strays_in(period, usual, wide_window))
  period
    .map(day => day.date)
    .chunks_by(date => wide.has(date))
    .flat_map(dates => dates.filter(date => {
      wide.has(date) and (dates.size <= window / 2 or first.has(date))
    }))
}

// Returns the days that have too few close neighbors for `outliers` to be sure about them.
pub fn isolated_days(residuals: [DayOffset], events: [Event]) -> Set<Date> {
  short_runs = split_at_events(residuals, events)
    .flat_map(period => runs(period))
    .filter(run => is_isolated(run))
  Set.of(short_runs.flat_map(run => run.map(day => day.date)))
}

fn is_isolated(run: [DayOffset]) -> Bool { run.size < min_run_days }

// `usual` is the scatter of the whole record.
pub fn strays_in(period: [DayOffset], usual: Vector, width: Size = window) -> List<Date> {
  var strays = List<Date>(), start = 0
  for run in runs(period) {
    for at, day in run {
      nearby = if is_isolated(run) {
        window_at(period, start + at, width)
      } else {
        window_at(run, at, width)
      }

      if is_stray(day, nearby, usual) { strays.push(day.date) }
    }

    start += run.size
  }

  strays
}

// Where the station moves quickly, the days around spread out, and the limit rises with them.
fn is_stray(day: DayOffset, nearby: [DayOffset], usual: Vector) -> Bool {
  center = median(nearby)
  Axis.all.any(axis => {
    distance = (day.offset.along(axis) - center.along(axis)).abs()
    distance > outlier_scatters * usual.along(axis)
      and distance > outlier_scatters * spread(nearby, axis, center.along(axis))
  })
}

fn spread(days: [DayOffset], axis: Axis, center: F64) -> F64 {
  quantile(days.map(day => (day.offset.along(axis) - center).abs()), 0.5)
}

// Returns the stretches of unexplained motion, in order.
pub fn stretches(residuals: [DayOffset]) -> List<Stretch> {
  usual = usual_distance(residuals)
  runs(residuals).flat_map(run => stretches_in(run, usual))
}

fn stretches_in(run: [DayOffset], usual: Vector) -> List<Stretch> {
  // A day that stands alone can't be smoothed, and its noise often passes the limits below.
  if run.size == 1 { return far_stretches(run, usual) }

  smoothed = List.filled_by(run.size, at => DayOffset {
    date: run[at].date,
    offset: median(window_at(run, at, window)),
  })

  var found = List<Stretch>(), start = 0
  for days in smoothed.chunks_by(day => relative_size(day.offset, usual) > stretch_edge) {
    if days.any(day => relative_size(day.offset, usual) > stretch_peak) {
      found.push(stretch_of(days, usual))
    } else {
      found.append(far_stretches(run[start..start + days.size], usual))
    }

    start += days.size
  }

  found
}

fn far_stretches(days: [DayOffset], usual: Vector) -> List<Stretch> {
  days
    .chunks_by(day => is_far(day, usual))
    .filter(chunk => is_far(chunk[0], usual))
    .map(chunk => stretch_of(chunk, usual))
}

fn is_far(day: DayOffset, usual: Vector) -> Bool { relative_size(day.offset, usual) > far_day }

fn stretch_of(days: [DayOffset], usual: Vector) -> Stretch {
  Stretch {
    first_day: days[0].date,
    last_day: days[days.size - 1].date,
    days_observed: days.size,
    peak: days.max_by(day => relative_size(day.offset, usual)) else panic("no chunk is empty"),
  }
}

// Returns the residuals' standard deviation, so that flicker noise isn't reported as motion. It's
// capped, or motion that spoils the whole record would hide itself.
fn usual_distance(residuals: [DayOffset]) -> Vector {
  daily = scatter(residuals)
  each_axis(axis => {
    // Half of all standard normal values are within 0.6745 of 0.
    deviation = spread(residuals, axis, 0) / 0.6745
    deviation.clamp(daily.along(axis), max_wander_scatters * daily.along(axis))
  })
}

pub fn split_at_events(residuals: [DayOffset], events: [Event]) -> List<[DayOffset]> {
  residuals.chunks_by(day => period_of(day.date, events))
}

// Splits the days at each long gap.
fn runs(days: [DayOffset]) -> List<[DayOffset]> {
  var found = List<[DayOffset]>(), start = 0
  for end in 1..=days.size {
    if end == days.size or is_long_gap(days[end - 1].date, days[end].date) {
      found.push(days[start..end])
      start = end
    }
  }

  found
}

// Near an end of the run, the window slides inward and keeps its size.
fn window_at(run: [DayOffset], at: Int, width: Size) -> [DayOffset] {
  start = max(min(at - width / 2, run.size - width), 0)
  run[start..].first_items(width)
}

fn median(days: [DayOffset]) -> Vector {
  each_axis(axis => quantile(days.map(day => day.offset.along(axis)), 0.5))
}

// Returns the largest of the three components, each in units of its usual size.
fn relative_size(offset: Vector, usual: Vector) -> F64 {
  sizes = each_axis(axis => offset.along(axis).abs() / usual.along(axis))
  max(sizes.east, max(sizes.north, sizes.up))
}

pub fn quantile(values: [F64], fraction: F64) -> F64 {
  (sorted.quantiles(values, [fraction]) else panic("there are values, and all are numbers"))[0]
}

pub fn raw_positions(observations: [Observation]) -> List<DayOffset> {
  claim result.map(day => day.date) == observations.map(each => each.date)

  observations.map(each => DayOffset { date: each.date, offset: each.position })
}

// The motion of the terms in `without` is left in the residuals.
pub fn residuals_of(
  model: Model,
  observations: [Observation],
  without: [Term] = [],
) -> List<DayOffset> {
  claim result.map(day => day.date) == observations.map(each => each.date)

  days = observations.map(each => day_number(each.date))
  modeled = model.motion(days, term => not without.has(term))
  List.filled_by(observations.size, at => DayOffset {
    date: observations[at].date,
    offset: each_axis(axis => observations[at].position.along(axis) - modeled[at].along(axis)),
  })
}
