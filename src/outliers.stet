// Decides which days are excluded as bad. An *outlier* is a stray day that the others in its period
// outvote, and that no trial has cleared (see isolated.stet).
import time { Date }
import ./events { Event }
import ./offsets { DayOffset }
import ./periods { outvoted, spares_enough }
import ./scatter { scatter }
import ./strays

// `trusted` are the days that a trial has cleared.
pub fn outliers(days: [DayOffset], events: [Event], trusted: Set<Date> = Set()) -> Set<Date> {
  claim spares_enough(result, days.map(day => day.date), events)

  found = strays.find(days, events, scatter(days))
  outvoted(found.difference(trusted), days.map(day => day.date), events)
}
