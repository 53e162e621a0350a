// Measures a record's *scatter*, which is its usual change from one day to the next.
import ./axes { Vector, each_axis }
import ./offsets { DayOffset, quantile }
import ./strays { without_strays }

// No real station repeats its daily position better than this many millimeters. Without a floor,
// rounding alone would put outliers in a very smooth record.
const min_scatter = 0.5

// Bad days have swollen the scatter if it's this many times what it is without them.
const max_swelling = 2.0

// Returns the usual change from one day to the next, as the standard deviation of white noise that
// would cause it. Unlike the offsets' own spread, it isn't raised by motion that the model
// missed.
pub fn scatter(days: [DayOffset]) -> Vector {
  require days.size >= 2

  overall = scatter_of_all(days)
  clean = scatter_without_strays(days) else return overall
  each_axis(axis => {
    is_swollen = overall.along(axis) > max_swelling * clean.along(axis)
    if is_swollen { clean.along(axis) } else { overall.along(axis) }
  })
}

// Each bad day spoils two changes, so one in eight is enough to swell the scatter of all the days.
// This judges strays by the least scatter, and returns none if that leaves only half of the days.
fn scatter_without_strays(days: [DayOffset]) -> Vector? {
  others = without_strays(days, each_axis(_ => min_scatter))
  if others.size <= days.size / 2 { none } else { scatter_of_all(others) }
}

fn scatter_of_all(days: [DayOffset]) -> Vector {
  require days.size >= 2

  each_axis(axis => {
    changes = List.filled_by(days.size - 1, at => {
      (days[at + 1].offset.along(axis) - days[at].offset.along(axis)).abs()
    })

    // Three quarters of the differences between two standard normal values are below 1.627.
    max(quantile(changes, 0.75) / 1.627, min_scatter)
  })
}
