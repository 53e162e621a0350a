// Picks out the days that are far from their neighbors. Such a day is a *stray*. That's only how it
// looks from close by, and outliers.stet decides which strays are excluded.
import time { Date }
import ./axes { Axis, Vector }
import ./events { Event }
import ./offsets { DayOffset, median, runs, split_at_events, spread, window, window_at }

// The days of a shorter run are isolated, and are compared with any days across a gap as well.
const min_run_days = 5

const stray_scatters = 5.0

// `usual` is the scatter of the whole record.
pub fn strays_in(period: [DayOffset], usual: Vector, width: Size = window) -> List<Date> {
  var strays = List<Date>(), start = 0
  for run in runs(period) {
    for at, day in run {
      nearby = if is_isolated(run) {
        window_at(period, start + at, width)
      } else {
        window_at(run, at, width)
      }

      if is_stray(day, nearby, usual) { strays.push(day.date) }
    }

    start += run.size
  }

  strays
}

// Where the station moves quickly, the days around spread out, and the limit rises with them.
fn is_stray(day: DayOffset, nearby: [DayOffset], usual: Vector) -> Bool {
  center = median(nearby)
  Axis.all.any(axis => {
    distance = (day.offset.along(axis) - center.along(axis)).abs()
    distance > stray_scatters * usual.along(axis)
      and distance > stray_scatters * spread(nearby, axis, center.along(axis))
  })
}

// Returns the days that have too few close neighbors for `outliers` to be sure about them.
pub fn isolated_days(days: [DayOffset], events: [Event]) -> Set<Date> {
  short_runs =
    split_at_events(days, events).flat_map(period => runs(period)).filter(run => is_isolated(run))
  Set.of(short_runs.flat_map(run => run.map(day => day.date)))
}

fn is_isolated(run: [DayOffset]) -> Bool { run.size < min_run_days }
