// Decides which of a station's days may be fitted.
import time { Date }
import ./axes { Vector }
import ./events { Event }
import ./positions { Day }

pub table Reason | title: Str {
  unreadable     | "the position is blank or unreadable"
  conflicting    | "several rows give different positions"
  event_day      | "an event falls on this day"
  outlier        | "it is an outlier, far from the days around it"
  too_few_days   | "the station has too few days to fit"
}

pub data Observation { date: Date, position: Vector }
pub data Exclusion { date: Date, reason: Reason }

pub type Verdict = used(Observation) | excluded(Exclusion)

spec fn is_given(observation: Observation, day: Day) -> Bool {
  observation.date == day.date
    and day.reading is :position(position)
    and identical(position, observation.position)
}

// A day can be fitted if it has one readable position, and no event falls on it.
pub spec fn is_usable(day: Day, events: [Event]) -> Bool {
  day.reading is :position(_) and every event in events { event.date != day.date }
}

pub spec fn usable_dates(days: [Day], events: [Event]) -> [Date] {
  days.filter(day => is_usable(day, events)).map(day => day.date)
}

// Just one reason can be true of a day. Whether an outlier is far enough out is only tested.
pub spec fn is_true_of(reason: Reason, day: Day, events: [Event], is_fitted: Bool) -> Bool {
  match reason {
    :unreadable => day.reading is :unreadable
    :conflicting => day.reading is :conflicting
    :event_day => day.reading is :position(_) and events.any(event => event.date == day.date)
    :outlier => is_usable(day, events) and is_fitted
    :too_few_days => is_usable(day, events) and not is_fitted
  }
}

spec fn is_fair(verdict: Verdict, day: Day, events: [Event], is_fitted: Bool) -> Bool {
  match verdict {
    :used(observation) => is_given(observation, day) and is_usable(day, events)
    :excluded(exclusion) =>
      exclusion.date == day.date and is_true_of(exclusion.reason, day, events, is_fitted)
  }
}

pub spec fn are_fair(verdicts: [Verdict], days: [Day], events: [Event], is_fitted: Bool) -> Bool {
  verdicts.size == days.size
    and every at, verdict in verdicts { is_fair(verdict, days[at], events, is_fitted) }
}

// No day is filled in, no position is altered, and each day that was supplied is used or is listed.
// Supplied dates are distinct, so the count shows that none is both, and that no other is listed.
pub spec fn accounts_for(days: [Day], used: [Observation], excluded: [Exclusion]) -> Bool {
  used.size + excluded.size == days.size
    and (every observation in used {
      any day in days { is_given(observation, day) }
    })
    and (every day in days {
      used.any(each => each.date == day.date) or excluded.any(each => each.date == day.date)
    })
}

pub fn screen(day: Day, events: [Event]) -> Verdict {
  claim (result is :used(_)) == is_usable(day, events)
  claim is_fair(result, day, events, true) and is_fair(result, day, events, false)

  date = day.date
  match day.reading {
    :unreadable => :excluded(Exclusion { date, reason: :unreadable })
    :conflicting => :excluded(Exclusion { date, reason: :conflicting })
    // Such a position is an average of where the station was before the event and after it.
    :position(_) if events.any(event => event.date == date) =>
      :excluded(Exclusion { date, reason: :event_day })
    :position(position) => :used(Observation { date, position })
  }
}

pub fn screen_all(days: [Day], events: [Event]) -> List<Verdict> {
  claim used_days(result).map(each => each.date) == usable_dates(days, events)
  claim are_fair(result, days, events, true) and are_fair(result, days, events, false)

  days.map(day => screen(day, events))
}

// Excludes the used days that are among `dates`.
pub fn exclude(verdicts: [Verdict], reason: Reason, dates: Set<Date>) -> List<Verdict> {
  claim identical(used_days(result), used_days(verdicts).filter(day => not dates.has(day.date)))

  claim result.size == verdicts.size and every at, verdict in verdicts {
    if verdict is :used(day) and dates.has(day.date) {
      identical(result[at], :excluded(Exclusion { date: day.date, reason }))
    } else {
      identical(result[at], verdict)
    }
  }

  var revised = List<Verdict>()
  for at, verdict in verdicts {
    invariant identical(
      used_days(revised),
      used_days(verdicts[..at]).filter(day => not dates.has(day.date)),
    )

    revised.push(match verdict {
      :used(day) if dates.has(day.date) => :excluded(Exclusion { date: day.date, reason })
      else => verdict
    })
  }

  revised
}

pub spec fn used_days(verdicts: [Verdict]) -> [Observation] {
  verdicts.filter_map(verdict => if verdict is :used(day) { day } else { none })
}

pub fn split(verdicts: [Verdict]) -> (List<Observation>, List<Exclusion>) {
  claim identical(result.0, used_days(verdicts))
  claim result.0.size + result.1.size == verdicts.size
  claim every exclusion in result.1 {
    any verdict in verdicts { identical(verdict, :excluded(exclusion)) }
  }

  claim every observation in result.0 {
    any verdict in verdicts { identical(verdict, :used(observation)) }
  }

  claim every verdict in verdicts {
    match verdict {
      :used(day) => result.0.any(each => each.date == day.date)
      :excluded(day) => result.1.has(day)
    }
  }

  var used = List<Observation>(), excluded = List<Exclusion>()
  for verdict in verdicts {
    match verdict {
      :used(observation) => used.push(observation)
      :excluded(exclusion) => excluded.push(exclusion)
    }
  }

  (used, excluded)
}
