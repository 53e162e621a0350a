// Judges whether a station stepped between two runs of days, or only moved quickly. A step has to
// beat every smooth motion that could be mistaken for it. Sizes are in scatters.
import ./axes { Axis }
import ./libm { Libm }
import ./noise { Filter, Noise }
import ./offsets { DayOffset }
import ./series { Series }
import ./terms { Column, day_number }

// Noise could put a smaller step between the wrong days.
const min_size = 5.0

// Between still days, the change from one day to the next has to be this share of the step.
const min_share = 0.55

// Noise wanders across a gap, so the size rises by this times the logarithm of the days across.
const wander = 0.5

// Smooth motion has more to adjust than a step between still days, so it has to fit better by this
// much. The margin grows with a gap, where such motion could always hide.
const margin = 3.5

// Amid smooth motion, a step has to lower the misfit by this much, and be this many times as fast.
const min_gain = 12.0
const min_speed_ratio = 2.0

// The record's own measure of its noise is swollen by the very motion that's being judged. So this
// is assumed, which has twice the typical flicker.
const assumed_noise = Noise { flicker: 0.5, walk: 0 }

// In days. The quickest are those of the quickest settling, and of a slip that takes about a month.
const time_constants: List<F64> = [1, 2, 4, 8, 16]
const slip_widths: List<F64> = [5, 10]

pub fn is_sudden(before: [DayOffset], after: [DayOffset], axis: Axis, scatter: F64) -> Bool {
  require before.size >= 3 and after.size >= 3

  (both, at) = (before + after, before.size)
  days = both.map(day => day_number(day.date) - day_number(after[0].date))
  values = both.map(day => day.offset.along(axis) / scatter)
  step = days.map(day => if day >= 0 { 1.0 } else { 0.0 })
  level = adding(Series(Filter(days, assumed_noise), values), List.filled(days.size, 1.0))
  drifting = adding(level, days)
  moving = smooth_shapes(days, at).map(shape => adding(drifting, shape))
  (still, smooth) = (adding(level, step), best(moving))
  stepped = best(moving.map(each => adding(each, step)))

  // Days that are noisier than the rest of the record need a larger step.
  variance = max(misfit(stepped) / F64(stepped.spare_days()), 1)
  large = min_size * variance.sqrt()
  (change, across) = ((values[at] - values[at - 1]).abs(), days[at] - days[at - 1])
  if change >= min_share * last_size(still)
      and last_size(still) >= large + wander * across.ln()
      and misfit(still) - misfit(smooth) <= margin * (1 + across.ln()) * variance {
    return true
  }

  // No shape follows a great slip exactly, and a step would help with what's left. But it wouldn't
  // be much more than the speed beside it would carry the station.
  beside = max(speed(days, values, at - 3, at - 1), speed(days, values, at, at + 2))
  carried = beside * across
  min(last_size(stepped), change) >= max(large + carried, min_speed_ratio * carried)
    and misfit(smooth) - misfit(stepped) >= min_gain * variance
}

// Returns the ways to move without a step: a slip that starts or stops on any day, a slip that's
// quickest at the step, and settling that starts there. The step is at day 0, which is at `at`.
fn smooth_shapes(days: [F64], at: Int) -> List<Column> {
  (last, middle) = (days[at - 1], days[at - 1] / 2)
  bends = days[1..days.size - 1].map(bend => days.map(day => max(day - bend, 0)))
  slips = slip_widths.map(width => days.map(day => ((day - middle) / (width - middle)).tanh()))
  curves = [days[at - 2], last, -1][..].flat_map(start => {
    time_constants.map(time_constant => Libm.settling(days, start, time_constant))
  })

  bends + slips + curves
}

fn speed(days: [F64], values: [F64], first: Int, last: Int) -> F64 {
  (values[last] - values[first]).abs() / (days[last] - days[first])
}

fn adding(take series: Series, column: Column) -> Series {
  _ = series.add(column)
  series
}

fn best(fits: [Series]) -> Series {
  fits.min_by(each => misfit(each)) else panic("there are fits")
}

fn misfit(series: Series) -> F64 { series.solution.misfit() }

fn last_size(series: Series) -> F64 {
  series.solution.coefficient(series.solution.column_count() - 1).abs()
}
