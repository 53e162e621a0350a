// One axis of a record, fitted by least squares under that axis's own noise.
import ./least_squares { Solution }
import ./noise { Filter }
import ./terms { Column }

// No position is trusted to better than this many millimeters. Otherwise, in a record with no
// noise, rounding errors would decide which terms stay.
const min_noise = 0.1

// `solution` is of the whitened positions and columns.
pub type Series {
  filter: Frozen<Filter>,
  pub readonly solution: Solution,
  pub readonly positions: ProofOnly<Column>,
}

pub fn Series.new(take filter: Filter, take positions: Column) -> Series {
  claim identical(result.positions, old positions)
  claim identical(result.solution, Solution((old filter).whiten(old positions)))

  spec given = positions
  solution = Solution(filter.whiten(positions))
  Series { filter: Frozen.of(filter), solution, positions: proof_only(given) }
}

// Returns false, and changes nothing, if the other columns can already produce this one.
pub fn Series.add(edit self, column: Column) -> Bool { @solution.add(@filter.whiten(column)) }

pub fn Series.remove(edit self, column: Int) { @solution.remove(column) }

// Returns the part of a column, whitened, that the fitted columns can't produce.
pub fn Series.new_part(self, column: Column) -> Column {
  @solution.residual_of(@filter.whiten(column))
}

pub fn Series.spare_days(self) -> Int { @solution.residual.size - @solution.column_count() }

// Returns the standard deviation of the white noise.
pub fn Series.white_noise(self) -> F64 { variance(@solution.misfit(), @spare_days()).sqrt() }

// Returns -2 times the log-likelihood of a fit with this misfit, apart from a constant.
pub fn Series.deviance(self, misfit: F64) -> F64 {
  day_count = @solution.residual.size
  F64(day_count) * variance(misfit, day_count).ln()
}

// Compares the same columns under different noise, and lower is better. It's -2 times the
// restricted log-likelihood, which allows for the noise that the columns have absorbed.
pub fn Series.noise_score(self) -> F64 {
  2 * F64(@spare_days()) * @white_noise().ln()
    + @filter.log_determinant()
    + @solution.log_determinant()
}

fn variance(misfit: F64, day_count: Int) -> F64 { misfit / F64(day_count) + min_noise * min_noise }
