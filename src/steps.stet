// Looks for sudden steps in what a model leaves over. A step is known by its first day after.
import time { Date }
import ./axes { Axis, Vector }
import ./dates { count_before }
import ./events { Event }
import ./offsets { DayOffset, quantile, split_at_events }
import ./outliers { outliers }
import ./scatter { scatter }
import ./strays { without_strays }
import ./suddenness { is_sudden }

// A step needs this many days on each side, since fewer can't be told from outliers.
pub const min_days_beside = 6

// A step is looked for where the days change by this many scatters.
const min_change = 4.0

// It's then judged by up to this many days on each side, so that a month's slip can't both start
// and stop among them.
const side_days = 15

// A place that may have a step, and its size in scatters.
pub data Suspect { date: Date, size: F64 }

// Returns the steps, in order. None lies across an event.
pub fn find(days: [DayOffset], events: [Event], min_size: F64 = min_change) -> List<Date> {
  (all, usual) = (suspects(days, events).filter(each => each.size >= min_size), scatter(days))
  split_at_events(days, events).flat_map(period => {
    inside = all.filter(each => period[0].date < each.date <= period[period.size - 1].date)
    steps_in(period, inside, usual)
  })
}

// A step acts as an antenna change would: it parts the days, may get a jump and never settles.
pub fn with_steps(events: [Event], steps: [Date]) -> List<Event> {
  claim every event in events { result.has(event) }
  claim every event in result { event.kind is :antenna or events.has(event) }

  events + steps.map(date => Event { date, kind: :antenna })
}

// Returns the days whose change is large, and is the largest for as far as a step has to be alone.
pub fn suspects(days: [DayOffset], events: [Event]) -> List<Suspect> {
  (bad_days, usual) = (outliers(days, events), scatter(days))
  var found = List<Suspect>()
  for period in split_at_events(days.filter(day => not bad_days.has(day.date)), events) {
    changes = List.filled_by(period.size - 1, at => Suspect {
      date: period[at + 1].date,
      size: change(period, at + 1, usual),
    })

    for at, each in changes {
      if each.size < min_change { continue }
      near = changes[max(at - min_days_beside + 1, 0)..min(at + min_days_beside, changes.size)]
      if near.max_by(other => other.size)?.date == each.date { found.push(each) }
    }
  }

  found
}

// Returns the size, in scatters, of a step up to the day at `at`. That day's change, apart from the
// changes around it, says where a step is. The levels on either side are a steadier measure of it.
fn change(period: [DayOffset], at: Int, usual: Vector) -> F64 {
  (before, after) =
    (period[..at].last_items(min_days_beside), period[at..].first_items(min_days_beside))
  around = period[at - before.size..at + after.size]
  sizes = Axis.all.map(axis => {
    changes = List.filled_by(around.size - 1, day => rise(around, day + 1, axis))
    jolt = (rise(period, at, axis) - quantile(changes, 0.5)).abs()
    shift = (level(after, axis) - level(before, axis)).abs()

    // A slip shifts the level too, but with no jolt.
    (jolt + min(shift, 2 * jolt)) / 2 / usual.along(axis)
  })

  sizes.max_by(size => size) else panic("there are three axes")
}

fn level(days: [DayOffset], axis: Axis) -> F64 {
  days.sum(day => day.offset.along(axis)) / F64(days.size)
}

fn rise(days: [DayOffset], at: Int, axis: Axis) -> F64 {
  days[at].offset.along(axis) - days[at - 1].offset.along(axis)
}

// Each suspect is judged by the days up to its neighbors. A false one cuts those short, so the
// smallest go first, and the rest are judged again.
fn steps_in(period: [DayOffset], inside: [Suspect], usual: Vector) -> List<Date> {
  dates = period.map(day => day.date)
  var steps = inside.map(each => each.date)
  loop {
    count = steps.size
    for suspect in inside.sorted_by(each => each.size) {
      at = steps.find(suspect.date) else continue
      start = steps.get(at - 1).map(date => count_before(dates, date)) else 0
      end = steps.get(at + 1).map(date => count_before(dates, date)) else period.size
      middle = count_before(dates, suspect.date)
      if not is_step(period[start..middle], period[middle..end], usual) { _ = steps.remove(at) }
    }

    if steps.size == count { return steps }
  }
}

// Days aren't compared across the step, so one that's caught halfway is a stray, and is left out.
fn is_step(earlier: [DayOffset], later: [DayOffset], usual: Vector) -> Bool {
  (last, first) = (earlier.last_items(side_days), later.first_items(side_days))
  (before, after) = (without_strays(last, usual), without_strays(first, usual))
  if min(before.size, after.size) < min_days_beside { return false }

  // Six days in a row count as motion, so they can't all be left out.
  skipped = (last + first).count(day => before[before.size - 1].date < day.date < after[0].date)
  skipped < min_days_beside
    and Axis.all.any(axis => is_sudden(before, after, axis, usual.along(axis)))
}
