// Picks out the days that are far from their neighbors. Such a day is a *stray*. That's only how it
// looks from close by, and outliers.stet decides which strays are excluded.
import time { Date }
import ./axes { Axis, Vector }
import ./events { Event }
import ./offsets { DayOffset, median, runs, split_at_events, spread, window, window_at }

// The days of a shorter run are isolated, and are compared with any days across a gap as well.
const min_run_days = 5

const stray_scatters = 5.0

// If over one day in this many is stray, chance can put a majority of bad ones in a window. Days
// are then compared with a wider one.
const frequent_one_in = 20
const wide_window = 41

// `usual` is the scatter of the whole record. A day's neighbors never lie across an event.
pub fn find(days: [DayOffset], events: [Event], usual: Vector) -> Set<Date> {
  periods = split_at_events(days, events)
  strays = Set.of(periods.flat_map(period => strays_in(period, usual)))
  are_frequent = strays.size > max(window, days.size / frequent_one_in)
  if not are_frequent { return strays }
  Set.of(periods.flat_map(period => frequent_strays_in(period, usual, strays)))
}

// This takes one look, through the usual window, and knows of no events.
pub fn without_strays(days: [DayOffset], usual: Vector) -> List<DayOffset> {
  strays = Set.of(strays_in(days, usual))
  days.filter(day => not strays.has(day.date))
}

// The wide window would call even a long excursion stray, so those days keep their first verdict.
fn frequent_strays_in(period: [DayOffset], usual: Vector, first: Set<Date>) -> List<Date> {
  wide = Set.of(strays_in(period, usual, wide_window))
  period
    .map(day => day.date)
    .chunks_by(date => wide.has(date))
    .flat_map(dates => dates.filter(date => {
      wide.has(date) and (dates.size <= window / 2 or first.has(date))
    }))
}

fn strays_in(period: [DayOffset], usual: Vector, width: Size = window) -> List<Date> {
  var strays = List<Date>(), start = 0
  for run in runs(period) {
    for at, day in run {
      nearby = if is_isolated(run) {
        window_at(period, start + at, width)
      } else {
        window_at(run, at, width)
      }

      if is_stray(day, nearby, usual) { strays.push(day.date) }
    }

    start += run.size
  }

  strays
}

// Where the station moves quickly, the days around spread out, and the limit rises with them.
fn is_stray(day: DayOffset, nearby: [DayOffset], usual: Vector) -> Bool {
  center = median(nearby)
  Axis.all.any(axis => {
    distance = (day.offset.along(axis) - center.along(axis)).abs()
    distance > stray_scatters * usual.along(axis)
      and distance > stray_scatters * spread(nearby, axis, center.along(axis))
  })
}

// Returns the days that have too few close neighbors to be judged by those alone.
pub fn isolated_days(days: [DayOffset], events: [Event]) -> Set<Date> {
  short_runs =
    split_at_events(days, events).flat_map(period => runs(period)).filter(run => is_isolated(run))
  Set.of(short_runs.flat_map(run => run.map(day => day.date)))
}

fn is_isolated(run: [DayOffset]) -> Bool { run.size < min_run_days }
