// A record as each day's offset, and the ways to compare a day with those around it. Medians are
// used throughout, so that a bad day doesn't make its neighbors look bad, and a step stays sharp.
import sorted
import time { Date }
import ./axes { Axis, Vector, each_axis }
import ./dates { is_long_gap }
import ./events { Event }
import ./model { Model }
import ./periods { period_of }
import ./screening { Observation }
import ./terms { Term, day_number }

// A day is compared with this many days around it, counting itself. An excursion that lasts for
// over half of them is motion, and a shorter one is outliers.
pub const window = 11

// How far a day's position is from some reference, in millimeters. That's the model in
// `residuals_of`, and the station's own origin in `raw_positions`.
pub data DayOffset { date: Date, offset: Vector }

pub fn raw_positions(observations: [Observation]) -> List<DayOffset> {
  claim result.map(day => day.date) == observations.map(each => each.date)

  observations.map(each => DayOffset { date: each.date, offset: each.position })
}

// The motion of the terms in `without` is left in the residuals.
pub fn residuals_of(
  model: Model,
  observations: [Observation],
  without: [Term] = [],
) -> List<DayOffset> {
  claim result.map(day => day.date) == observations.map(each => each.date)

  days = observations.map(each => day_number(each.date))
  modeled = model.motion(days, term => not without.has(term))
  List.filled_by(observations.size, at => DayOffset {
    date: observations[at].date,
    offset: each_axis(axis => observations[at].position.along(axis) - modeled[at].along(axis)),
  })
}

pub fn split_at_events(days: [DayOffset], events: [Event]) -> List<[DayOffset]> {
  days.chunks_by(day => period_of(day.date, events))
}

// Splits the days into *runs*, at each long gap.
pub fn runs(days: [DayOffset]) -> List<[DayOffset]> {
  var found = List<[DayOffset]>(), start = 0
  for end in 1..=days.size {
    if end == days.size or is_long_gap(days[end - 1].date, days[end].date) {
      found.push(days[start..end])
      start = end
    }
  }

  found
}

// Near an end of the run, the window slides inward and keeps its size.
pub fn window_at(run: [DayOffset], at: Int, width: Size) -> [DayOffset] {
  start = max(min(at - width / 2, run.size - width), 0)
  run[start..].first_items(width)
}

pub fn median(days: [DayOffset]) -> Vector {
  each_axis(axis => quantile(days.map(day => day.offset.along(axis)), 0.5))
}

// Returns the median distance from `center`.
pub fn spread(days: [DayOffset], axis: Axis, center: F64) -> F64 {
  quantile(days.map(day => (day.offset.along(axis) - center).abs()), 0.5)
}

pub fn quantile(values: [F64], fraction: F64) -> F64 {
  (sorted.quantiles(values, [fraction]) else panic("there are values, and all are numbers"))[0]
}
