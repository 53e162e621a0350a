// Makes up records whose true motion is known. It shares no arithmetic with the program.
import math { tau }
import random
import time { Date }
import ./axes { Axis, Vector, each_axis }
import ./events { Earthquake, Event }
import ./model { Estimate }
import ./noise { Noise }
import ./offsets { DayOffset }
import ./positions { Day, Station }
import ./screening { Observation }

// Days are counted from 2010-01-01, and sizes are in millimeters.
pub type Motion =
  | speed(Vector)  // per year
  | annual(Vector)
  | semiannual(Vector)
  | jump(Int, Vector)           // on a day
  | settling(Int, F64, Vector)  // from a day, with a time constant
  | shift(Int, Int, Vector)     // from a first day to a last one
  | slip(Int, Int, Vector)      // from a day, evenly over a number of days

pub fn mm(east: F64, north: F64, up: F64) -> Vector { Vector { east, north, up } }

pub fn day(number: Int) -> Date {
  Date { year: 2010, month: 1, day: 1 }.plus_days(number) else panic("a test's day is in range")
}

pub fn earthquake_on(number: Int) -> Earthquake { Event { date: day(number), kind: :earthquake } }

pub fn antenna_on(number: Int) -> Event { Event { date: day(number), kind: :antenna } }

// An earthquake that moves a station east by `meters`, and then settles.
pub data Shock {
  meters: Int where 1 <= it <= 3,
  settling_mm: Int where -90 <= it <= 90,
  time_constant: Int where 2 <= it <= 200,
}

pub fn Shock.jump(self) -> Vector { mm(1000 * F64(@meters), 0, 0) }

pub fn Shock.motions(self, number: Int) -> List<Motion> {
  [:jump(number, @jump()), :settling(number, F64(@time_constant), mm(F64(@settling_mm), 0, 0))]
}

fn displacement(motion: Motion, number: Int, axis: Axis) -> F64 {
  years = F64(number) / 365.25
  (size, shape) = match motion {
    :speed(size) => (size, years)
    :annual(size) => (size, (tau * years + 1).sin())
    :semiannual(size) => (size, (2 * tau * years + 2).sin())
    :jump(start, size) => (size, if number >= start { 1.0 } else { 0.0 })
    :settling(start, days, size) => (size, (1 + F64(max(number - start, 0)) / days).ln())
    :shift(first, last, size) => (size, if first <= number <= last { 1.0 } else { 0.0 })
    :slip(start, days, size) => (size, (F64(number - start) / F64(days)).clamp(0, 1))
  }

  size.along(axis) * shape
}

// Returns days 0 to `day_count - 1`, with white noise that has a standard deviation of `noise`.
pub fn record(
  day_count: Size,
  motions: [Motion],
  noise: F64 = 1,
  seed: u64 = 1,
) -> List<Observation> {
  var rng = random.new(seed)
  List.filled_by(day_count, number => Observation {
    date: day(number),
    position: each_axis(axis => {
      motions.sum(motion => displacement(motion, number, axis)) + noise * rng.normal()
    }),
  })
}

// Returns the same days as `record`, as offsets from a model that knows none of the motions.
pub fn leftover(
  day_count: Size,
  motions: [Motion],
  noise: F64 = 1,
  seed: u64 = 1,
) -> List<DayOffset> {
  record(day_count, motions, noise, seed)
    .map(each => DayOffset { date: each.date, offset: each.position })
}

pub fn station(observations: [Observation]) -> Station {
  days = observations.map(each => Day { date: each.date, reading: :position(each.position) })
  Station { name: "CONZ", days }
}

pub fn is_within(found: Vector, expected: Vector, tolerance: F64) -> Bool {
  Axis.all.all(axis => (found.along(axis) - expected.along(axis)).abs() <= tolerance)
}

// Returns true if the truth is within four standard errors, none of which is above `max_error`.
pub fn agrees(found: Estimate, truth: Vector, max_error: F64) -> Bool {
  Axis.all.all(axis => {
    error = found.error.along(axis)
    (found.value.along(axis) - truth.along(axis)).abs() <= 4 * error and error <= max_error
  })
}

// Returns true if the truth is within five standard errors, whatever their size.
pub fn covers(found: Estimate, truth: Vector) -> Bool {
  Axis.all.all(
    axis => (found.value.along(axis) - truth.along(axis)).abs() < 5 * found.error.along(axis)
  )
}

// Tells a model that its noise is white.
pub const white = each_axis(_ => Noise { flicker: 0, walk: 0 })
