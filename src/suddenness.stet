// Judges whether a station stepped between two runs of days.
import ./axes { Axis }
import ./noise { Filter, Noise }
import ./residuals { Residual }
import ./series { Series }
import ./terms { day_number }

// In scatters. Noise could put a smaller step between the wrong days.
const min_size = 5.0

// The record's own measure of its noise is swollen by the very motion that's being judged.
const typical_noise = Noise { flicker: 0.5, walk: 0 }

pub fn is_sudden(before: [Residual], after: [Residual], axis: Axis, scatter: F64) -> Bool {
  both = before + after
  days = both.map(day => day_number(day.date))
  var still = Series(Filter(days, typical_noise), both.map(day => day.offset.along(axis) / scatter))
  _ = still.add(List.filled(days.size, 1.0))
  _ = still.add(List.filled(before.size, 0.0) + List.filled(after.size, 1.0))
  still.solution.coefficient(1).abs() >= min_size
}
