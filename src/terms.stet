// The kinds of motion that a model is a sum of.
import math { pi, tau }
import time { Date }
import ./events { Earthquake, Event }
import ./libm { Libm }

pub const days_per_year = 365.25

pub table Season | cycles_per_year: F64 {
  annual         | 1
  semiannual     | 2
}

// Curves whose time constants differ by less than this factor have nearly the same shape.
const min_time_constant_ratio = 2.0

// Two earthquakes in one gap may well settle alike, so their curves only have to differ by this
// factor. Any closer, their sizes could grow without limit as they cancel, and so could the jump.
const min_ratio_in_one_gap = 1.2

// The shape log(1 + days since the earthquake / time constant). Its type rules out antenna changes.
pub data Curve { earthquake: Earthquake, time_constant: F64 }

pub type Term = drift(origin: Date) | sway(Season) | jump(Date) | settling(Curve)

pub spec fn jump_dates(terms: [Term]) -> [Date] {
  terms.filter_map(term => if term is :jump(date) { some(date) } else { none })
}

pub spec fn settling_starts(terms: [Term]) -> [Event] {
  terms.filter_map(term => if term is :settling(curve) { some(curve.earthquake) } else { none })
}

pub spec fn starts_with_drift(terms: [Term]) -> Bool { terms.size > 0 and terms[0] is :drift(_) }

// A shape's value on each day of a record.
pub type Column = List<F64>

pub fn day_number(date: Date) -> F64 { F64(date.day_number()) }

// Returns the earthquake that a settling curve starts at, or none for any other term.
pub fn Term.earthquake(self) -> Earthquake? {
  if self is :settling(curve) { curve.earthquake } else { none }
}

pub fn Term.starts_at_any(self, earthquakes: [Earthquake]) -> Bool {
  self is :settling(curve) and earthquakes.has(curve.earthquake)
}

pub fn Term.column_count(self) -> Size {
  match self {
    :drift(_) | :sway(_) => 2
    :jump(_) | :settling(_) => 1
  }
}

// Returns the shapes whose sizes have to be fitted. The drift's are the position at its origin and
// then the speed per year, and a sway's are a sine and then a cosine.
pub fn Term.columns(self, days: [F64]) -> List<Column> {
  claim result.size == @column_count()

  match self {
    :drift(origin) => {
      start = day_number(origin)
      [List.filled(days.size, 1.0), days.map(day => (day - start) / days_per_year)]
    }
    :sway(season) => {
      radians_per_day = tau * season.cycles_per_year / days_per_year
      [Libm.wave(days, radians_per_day, 0), Libm.wave(days, radians_per_day, pi / 2)]
    }
    :jump(date) => {
      start = day_number(date)
      [days.map(day => if day >= start { 1.0 } else { 0.0 })]
    }
    :settling(curve) => [curve.shape(days)]
  }
}

pub fn Curve.shape(self, days: [F64]) -> Column {
  Libm.settling(days, day_number(@earthquake.date), @time_constant)
}

// Returns the derivative of the shape with respect to the logarithm of the time constant.
pub fn Curve.sensitivity(self, days: [F64]) -> Column {
  start = day_number(@earthquake.date)
  days.map(day => if day > start { (start - day) / (day - start + @time_constant) } else { 0.0 })
}

// Returns the time constant that gives this curve's shape, apart from a step, if the curve starts
// on `date` instead.
pub fn Curve.time_constant_from(self, date: Date) -> F64 {
  @time_constant + (day_number(date) - day_number(@earthquake.date))
}

// Twins have nearly the same shape once both have begun, and at most one day between their starts.
// Their difference is a step, so with huge sizes that cancel they can stand in for a jump.
pub fn Curve.is_twin_of(self, other: Curve, days: [F64]) -> Bool {
  first = min(@earthquake.date, other.earthquake.date)
  last = max(@earthquake.date, other.earthquake.date)
  (mine, theirs) = (@time_constant_from(last), other.time_constant_from(last))
  (quicker, slower) = (min(mine, theirs), max(mine, theirs))
  if slower >= min_time_constant_ratio * quicker { return false }

  match days.count(day => day_number(first) < day < day_number(last)) {
    0 => first == last or slower < min_ratio_in_one_gap * quicker
    1 => true
    else => false
  }
}
