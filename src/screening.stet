// Decides which of a station's days may be fitted.
import time { Date }
import ./axes { Vector }
import ./events { Event }
import ./positions { Day }

pub table Reason | title: Str {
  unreadable     | "the position is blank or unreadable"
  conflicting    | "several rows give different positions"
  event_day      | "an event falls on this day"
  outlier        | "it is an outlier, far from the days around it"
  too_few_days   | "the station has too few days to fit"
}

pub data Observation { date: Date, position: Vector }
pub data Exclusion { date: Date, reason: Reason }

pub type Verdict = used(Observation) | excluded(Exclusion)

spec fn is_given(observation: Observation, day: Day) -> Bool {
  observation.date == day.date
    and day.reading is :position(position)
    and identical(position, observation.position)
}

spec fn is_about(verdict: Verdict, day: Day) -> Bool {
  match verdict {
    :used(observation) => is_given(observation, day)
    :excluded(exclusion) => exclusion.date == day.date
  }
}

pub spec fn are_about(verdicts: [Verdict], days: [Day]) -> Bool {
  verdicts.size == days.size and every at, verdict in verdicts { is_about(verdict, days[at]) }
}

// No day is filled in, no position is altered, and each day that was supplied is used or is listed.
// Supplied dates are distinct, so the count shows that none is both, and that no other is listed.
pub spec fn accounts_for(days: [Day], used: [Observation], excluded: [Exclusion]) -> Bool {
  used.size + excluded.size == days.size
    and (every observation in used {
      any day in days { is_given(observation, day) }
    })
    and (every day in days {
      used.any(each => each.date == day.date) or excluded.any(each => each.date == day.date)
    })
}

pub fn screen(day: Day, events: [Event]) -> Verdict {
  claim is_about(result, day)

  date = day.date
  match day.reading {
    :unreadable => :excluded(Exclusion { date, reason: :unreadable })
    :conflicting => :excluded(Exclusion { date, reason: :conflicting })
    // Such a position is an average of where the station was before the event and after it.
    :position(_) if events.any(event => event.date == date) =>
      :excluded(Exclusion { date, reason: :event_day })
    :position(position) => :used(Observation { date, position })
  }
}

// Excludes the used days that `is_bad` picks.
pub fn exclude(verdicts: [Verdict], reason: Reason, is_bad: fn(Date) -> Bool) -> List<Verdict> {
  verdicts.map(verdict => match verdict {
    :used(day) if is_bad(day.date) => :excluded(Exclusion { date: day.date, reason })
    else => verdict
  })
}

pub fn split(verdicts: [Verdict]) -> (List<Observation>, List<Exclusion>) {
  claim result.0.size + result.1.size == verdicts.size
  claim every observation in result.0 {
    any verdict in verdicts { identical(verdict, :used(observation)) }
  }

  claim every verdict in verdicts {
    match verdict {
      :used(day) => result.0.any(each => each.date == day.date)
      :excluded(day) => result.1.has(day)
    }
  }

  var used = List<Observation>(), excluded = List<Exclusion>()
  for verdict in verdicts {
    match verdict {
      :used(observation) => used.push(observation)
      :excluded(exclusion) => excluded.push(exclusion)
    }
  }

  (used, excluded)
}
