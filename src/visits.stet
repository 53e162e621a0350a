// An event in a long gap cuts the record, since its jump hides how far the station drifted there.
// If every piece is short, only the creep within them gives the speed.
//
// The two callers differ on purpose. To `selection.choose`, a found jump is an event like any
// other, and cuts the record. `Analysis.cautions` passes only the listed events, so a found jump
// never brings the caution.
import time { Date, days_between }
import ./dates { count_before, is_long_gap }
import ./events { Event }

// Over a shorter piece, a sway can't be told from the drift.
const min_span_days = 365

// Returns true if an event on this date cuts the record.
pub fn is_cut(date: Date, observed: [Date]) -> Bool {
  after = count_before(observed, date)
  0 < after < observed.size and is_long_gap(observed[after - 1], observed[after])
}

// Returns true if the events cut the record, and leave only short pieces.
pub fn are_short(observed: [Date], events: [Event]) -> Bool {
  cuts = events.map(event => event.date).filter(date => is_cut(date, observed))
  pieces = observed.chunks_by(date => cuts.count(cut => cut <= date))
  not cuts.is_empty()
    and pieces.all(piece => days_between(piece[0], piece[piece.size - 1]) < min_span_days)
}
