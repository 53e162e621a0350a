// Places a date among a record's days, and measures the gaps between them.
import time { Date, days_between }

// A gap is long if more days than this are missing.
pub const max_short_gap = 30

// Returns how many of `dates`, which are in order, come before `date`. That's also the place of the
// first one that doesn't.
pub fn count_before(dates: [Date], date: Date) -> Size {
  claim if dates.is_sorted() { result == dates.count(each => each < date) }

  dates.partition_point(each => each < date)
}

// Returns how many days are missing between two neighboring days of a record.
pub fn gap_days(before: Date, after: Date) -> Int { days_between(before, after) - 1 }

pub fn is_long_gap(before: Date, after: Date) -> Bool { gap_days(before, after) > max_short_gap }
