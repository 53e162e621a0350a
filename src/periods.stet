// A period is the days between two neighboring events. However outliers are picked, most of each
// period's days have to stay, or a station could lose its record, or two jumps become one.
import time { Date }
import ./episodes { is_observed_between }
import ./events { Event }

// Two days are in one period if this is the same for both.
pub fn period_of(date: Date, events: [Event]) -> Size { events.count(event => event.date <= date) }

spec fn size_of(period: Int, dates: [Date], events: [Event]) -> Int {
  dates.count(date => period_of(date, events) == period)
}

spec fn loss_of(period: Int, lost: Set<Date>, dates: [Date], events: [Event]) -> Int {
  dates.count(date => period_of(date, events) == period and lost.has(date))
}

// The days that are `left` are most of them all, and lie between any two events that `all` did.
pub spec fn are_enough(left: [Date], all: [Date], events: [Event]) -> Bool {
  (2 * left.size > all.size or all.is_empty()) and every a in events {
    every b in events {
      is_observed_between(left, a, b) == is_observed_between(all, a, b)
    }
  }
}

pub spec fn spares_enough(lost: Set<Date>, dates: [Date], events: [Event]) -> Bool {
  are_enough(dates.filter(date => not lost.has(date)), dates, events)
}

pub proof fn fewer_events_need_no_more(
  lost: Set<Date>,
  dates: [Date],
  events: [Event],
  all: [Event],
) {
  require spares_enough(lost, dates, all), every event in events { all.has(event) }
  claim spares_enough(lost, dates, events)
}

// Returns the strays, apart from those that make up half of their period or more. There's no
// telling which of those days are right.
pub fn outvoted(strays: Set<Date>, dates: [Date], events: [Event]) -> Set<Date> {
  claim spares_enough(result, dates, events)

  periods = dates.group_by(date => period_of(date, events))
  var lost = Set<Date>()
  for _, days in periods {
    invariant every date in lost {
      strays.has(date) and is_minority(strays, periods.get(period_of(date, events)) else [])
    }

    if is_minority(strays, days) { lost.extend(days.filter(date => strays.has(date))) }
  }

  prove every period in 0..=events.size {
    2 * loss_of(period, lost, dates, events) < max(size_of(period, dates, events), 1)
  } by {
    spec days = dates.filter(date => period_of(date, events) == period)
    prove days.size == size_of(period, dates, events)
    loss_is_among_days(period, lost, dates, events)
    subset_counts_less(days, lost, strays)
    prove if days.size > 0 { periods.has(period) and periods[period] == days }
    prove if not is_minority(strays, days) { loss_of(period, lost, dates, events) == 0 }
  }

  proof most_are_left(lost, dates, events, events.size + 1)
  prove 2 * dates.count(date => lost.has(date)) < max(dates.size, 1)
  prove dates.count(date => lost.has(date)) + dates.count(date => not lost.has(date)) == dates.size
  prove every a in events {
    every b in events {
      is_observed_between(dates.filter(date => not lost.has(date)), a, b)
        == is_observed_between(dates, a, b)
    }
  } by {
    a_day_is_left(lost, dates, events, a, b)
  }

  lost
}

fn is_minority(strays: Set<Date>, days: [Date]) -> Bool {
  2 * days.count(date => strays.has(date)) < days.size
}

spec fn spares_each_period(lost: Set<Date>, dates: [Date], events: [Event]) -> Bool {
  every period in 0..=events.size {
    2 * loss_of(period, lost, dates, events) < max(size_of(period, dates, events), 1)
  }
}

proof fn loss_is_among_days(period: Int, lost: Set<Date>, dates: [Date], events: [Event]) {
  claim loss_of(period, lost, dates, events)
    == dates.filter(date => period_of(date, events) == period).count(date => lost.has(date))
}

proof fn subset_counts_less(dates: [Date], some_of: Set<Date>, all: Set<Date>) {
  require every date in dates {
    if some_of.has(date) { all.has(date) }
  }

  claim dates.count(date => some_of.has(date)) <= dates.count(date => all.has(date))
}

// Adds up the periods before `end`.
proof fn most_are_left(lost: Set<Date>, dates: [Date], events: [Event], end: Int) {
  require spares_each_period(lost, dates, events), 0 <= end <= events.size + 1
  decreases end
  claim 2 * dates.count(date => period_of(date, events) < end and lost.has(date))
    < max(dates.count(date => period_of(date, events) < end), 1)

  if end > 0 {
    most_are_left(lost, dates, events, end - 1)
    prove dates.count(date => period_of(date, events) < end)
      == dates.count(date => period_of(date, events) < end - 1) + size_of(end - 1, dates, events)
    prove dates.count(date => period_of(date, events) < end and lost.has(date))
      == dates.count(date => period_of(date, events) < end - 1 and lost.has(date))
        + loss_of(end - 1, lost, dates, events)
  }
}

// A day between `a` and `b` shares its period with one that's left, which then lies between them
// too.
proof fn a_day_is_left(lost: Set<Date>, dates: [Date], events: [Event], a: Event, b: Event) {
  require spares_each_period(lost, dates, events), events.has(a), events.has(b)
  claim is_observed_between(dates.filter(date => not lost.has(date)), a, b)
    == is_observed_between(dates, a, b)

  if dates.first_where(date => a.date <= date and date < b.date) is some(day) {
    period = period_of(day, events)
    prove size_of(period, dates, events) > loss_of(period, lost, dates, events)
    if dates.first_where(date => period_of(date, events) == period and not lost.has(date))
        is some(other) {
      events_part_periods(events, day, other)
    }
  }
}

proof fn events_part_periods(events: [Event], earlier: Date, later: Date) {
  claim events.any(event => earlier < event.date and event.date <= later)
    == (period_of(earlier, events) < period_of(later, events))
}
