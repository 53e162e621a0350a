// Looks for sudden steps in what a model leaves over. A step is known by its first day after.
import time { Date }
import ./axes { Axis, Vector }
import ./events { Event }
import ./residuals { Residual, outliers, quantile, scatter, split_at_events }
import ./suddenness { is_sudden }

// A step needs this many days on each side, since fewer can't be told from outliers.
pub const min_days_beside = 6

// A step is looked for where one day's change is this many scatters from the changes around it.
const min_change = 4.0

// It's then judged by up to this many days on each side.
const side_days = 15

// Returns the steps, in order. None lies across an event.
pub fn find(days: [Residual], events: [Event]) -> List<Date> {
  usual = scatter(days)
  var steps = periods(days, events).flat_map(period => sharp_changes(period, usual))

  // A false step cuts short the days that its neighbors are judged by, so they're judged again.
  loop {
    sides = periods(days, with_steps(events, steps))
    standing = steps.filter(step => stands(step, sides, usual))
    if standing.size == steps.size { return steps }
    steps = standing
  }
}

// A step acts as an antenna change would: it parts the days, may get a jump and never settles.
pub fn with_steps(events: [Event], steps: [Date]) -> List<Event> {
  events + steps.map(date => Event { date, kind: :antenna })
}

// `step` lies between two of the periods.
fn stands(step: Date, periods: [List<Residual>], usual: Vector) -> Bool {
  next = periods.partition_point(period => period[0].date < step)
  (before, after) = (periods[next - 1].last_items(side_days), periods[next].first_items(side_days))
  min(before.size, after.size) >= min_days_beside
    and Axis.all.any(axis => is_sudden(before, after, axis, usual.along(axis)))
}

// Splits the days at each event, and leaves out the outliers.
fn periods(days: [Residual], events: [Event]) -> List<List<Residual>> {
  strays = outliers(days, events)
  split_at_events(days, events).map(period => period.filter(day => not strays.has(day.date)))
}

// Returns the days whose change is large, and is the largest for as far as a step needs to be
// alone.
fn sharp_changes(period: [Residual], usual: Vector) -> List<Date> {
  sizes = List.filled_by(period.size, at => if at == 0 { 0.0 } else { change(period, at, usual) })
  var dates = List<Date>()
  for at in min_days_beside..=period.size - min_days_beside {
    first = at - min_days_beside + 1
    largest = sizes[first..at + min_days_beside].find_max_by(size => size)
    if sizes[at] >= min_change and largest == at - first { dates.push(period[at].date) }
  }

  dates
}

// Returns how many scatters the change up to the day at `at` is from those around it.
fn change(period: [Residual], at: Int, usual: Vector) -> F64 {
  around = period[max(at - min_days_beside, 0)..min(at + min_days_beside, period.size)]
  sizes = Axis.all.map(axis => {
    changes = List.filled_by(around.size - 1, day => rise(around, day + 1, axis))
    (rise(period, at, axis) - quantile(changes, 0.5)).abs() / usual.along(axis)
  })

  sizes.max_by(size => size) else panic("there are three axes")
}

fn rise(days: [Residual], at: Int, axis: Axis) -> F64 {
  days[at].offset.along(axis) - days[at - 1].offset.along(axis)
}
