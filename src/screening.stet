// Decides which of a station's days may be fitted.
import time { Date }
import ./axes { Vector }
import ./events { Event }
import ./positions { Day }

pub table Reason | title: Str {
  unreadable     | "the position is blank or unreadable"
  conflicting    | "several rows give different positions"
  event_day      | "an event falls on this day"
  outlier        | "it is an outlier, far from the days around it"
  too_few_days   | "the station has too few days to fit"
}

pub data Observation { date: Date, position: Vector }
pub data Exclusion { date: Date, reason: Reason }

pub type Verdict = used(Observation) | excluded(Exclusion)

pub fn screen(day: Day, events: [Event]) -> Verdict {
  date = day.date
  match day.reading {
    :unreadable => :excluded(Exclusion { date, reason: :unreadable })
    :conflicting => :excluded(Exclusion { date, reason: :conflicting })
    // Such a position is an average of where the station was before the event and after it.
    :position(_) if events.any(event => event.date == date) =>
      :excluded(Exclusion { date, reason: :event_day })
    :position(position) => :used(Observation { date, position })
  }
}

// Excludes the used days that `is_bad` picks.
pub fn exclude(verdicts: [Verdict], reason: Reason, is_bad: fn(Date) -> Bool) -> List<Verdict> {
  verdicts.map(verdict => match verdict {
    :used(day) if is_bad(day.date) => :excluded(Exclusion { date: day.date, reason })
    else => verdict
  })
}

pub fn observations(verdicts: [Verdict]) -> List<Observation> {
  verdicts.filter_map(verdict => if verdict is :used(observation) { observation } else { none })
}

pub fn exclusions(verdicts: [Verdict]) -> List<Exclusion> {
  verdicts.filter_map(verdict => if verdict is :excluded(exclusion) { exclusion } else { none })
}
