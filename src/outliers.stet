// Decides which days are excluded as bad. An *outlier* is a stray day that the others in its period
// outvote, and that no trial has cleared (see isolated.stet).
import time { Date }
import ./axes { Vector }
import ./events { Event }
import ./offsets { DayOffset, split_at_events, window }
import ./periods { outvoted, spares_enough }
import ./scatter { scatter }
import ./strays { strays_in }

// If over one day in this many is stray, chance can put a majority of bad ones in a window. Days
// are then compared with a wider one.
const frequent_one_in = 20
const wide_window = 41

// Returns the days that are far from their neighbors, unless they're `trusted`. Neighbors never lie
// across an event.
pub fn outliers(days: [DayOffset], events: [Event], trusted: Set<Date> = Set()) -> Set<Date> {
  claim spares_enough(result, days.map(day => day.date), events)

  (periods, usual) = (split_at_events(days, events), scatter(days))
  var strays = Set.of(periods.flat_map(period => strays_in(period, usual)))
  if strays.size > max(window, days.size / frequent_one_in) {
    strays = Set.of(periods.flat_map(period => frequent_strays_in(period, usual, strays)))
  }

  outvoted(strays.difference(trusted), days.map(day => day.date), events)
}

// The wide window would call even a long excursion stray, so those days keep their first verdict.
fn frequent_strays_in(period: [DayOffset], usual: Vector, first: Set<Date>) -> List<Date> {
  wide = Set.of(strays_in(period, usual, wide_window))
  period
    .map(day => day.date)
    .chunks_by(date => wide.has(date))
    .flat_map(dates => dates.filter(date => {
      wide.has(date) and (dates.size <= window / 2 or first.has(date))
    }))
}
