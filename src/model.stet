// A set of terms that's fitted to a record, and a score that says whether they earn their place.
import ./axes { Axes, Axis, Vector, each_axis }
import ./least_squares { Solution }
import ./libm { Libm }
import ./noise { Filter }
import ./screening { Observation }
import ./terms { Column, Term, day_number }

// No position is trusted to better than this many millimeters. Otherwise, in a record with no
// noise, rounding errors would decide which terms stay.
const min_noise = 0.1

// A model has to leave this many more days than it has columns, or its noise can't be measured.
const min_spare_days = 2

// The days that are fitted, and their noise.
pub type Record { pub readonly days: List<F64>, filter: Filter }

pub fn Record.whiten(self, take column: Column) -> Column { @filter.whiten(column) }

pub type Model {
  pub readonly record: Frozen<Record>,
  pub readonly terms: List<Term>,
  pub readonly solution: Solution,
}

// Returns the model with only a drift, which is always the first term.
pub fn Model.new(observations: [Observation], flicker: F64) -> Model {
  require observations.size >= 2 + min_spare_days

  days = observations.map(each => day_number(each.date))
  record = Frozen.of(Record { days, filter: Filter(days, flicker) })
  targets = Axis.all.map(axis => record.whiten(observations.map(each => each.position.along(axis))))
  Model { record, terms: [], solution: Solution(targets) }.adding(:drift(observations[0].date))
    else panic("observations are on different days")
}

// Returns none if the record can't tell this term from those that the model has.
pub fn Model.adding(self, term: Term) -> Model? { @adding_all([term]) }

pub fn Model.adding_all(self, terms: [Term]) -> Model? {
  var model = copy self
  for term in terms {
    if model.spare_days() - term.column_count() < min_spare_days { return none }
    for column in term.columns(@record.days) {
      if not model.solution.add(@record.whiten(column)) { return none }
    }

    model.terms.push(term)
  }

  model
}

pub fn Model.removing(self, at: Int) -> Model {
  var model = copy self
  term = model.terms.remove(at)
  for _ in 0..term.column_count() { model.solution.remove(@first_column(at)) }
  model
}

fn Model.first_column(self, at: Int) -> Int { @terms[..at].sum(term => term.column_count()) }

fn Model.spare_days(self) -> Int { @record.days.size - @solution.column_count() }

// Returns the fitted size of one column of the term at `at`.
pub fn Model.size(self, at: Int, column: Int = 0) -> Vector {
  each_axis(axis => @solution.coefficient(@first_column(at) + column, Int(axis)))
}

// A fitted size, and its standard error.
pub data Estimate { value: Vector, error: Vector }

// A term, with an estimate for each of its columns.
pub data FittedTerm { term: Term, sizes: List<Estimate> }

pub fn Model.fitted_terms(self) -> List<FittedTerm> {
  // The time constants were fitted too. A column for each brings their doubt into the errors,
  // unless the other columns already cover it.
  var widened = copy @solution
  for term in @terms {
    if term is :settling(curve) {
      _ = widened.add(@record.whiten(curve.sensitivity(@record.days)))
    }
  }

  List.filled_by(@terms.size, at => {
    sizes = List.filled_by(@terms[at].column_count(), column => {
      unit_error = widened.unit_error(@first_column(at) + column)
      Estimate {
        value: @size(at, column),
        error: each_axis(axis => unit_error * @white_noise(axis)),
      }
    })

    FittedTerm { term: @terms[at], sizes }
  })
}

// Returns the standard deviation of the white noise.
pub fn Model.white_noise(self, axis: Axis) -> F64 {
  (@solution.misfit(Int(axis)) / F64(@spare_days()) + min_noise * min_noise).sqrt()
}

// Returns the motion on each of `days` that's due to the terms that are wanted.
pub fn Model.motion(self, days: [F64], is_wanted: fn(Term) -> Bool) -> List<Vector> {
  var total = each_axis(_ => List.filled(days.size, 0.0))
  for at, term in @terms {
    if not is_wanted(term) { continue }
    for column, shape in term.columns(days) {
      size = @size(at, column)
      total = each_axis(axis => Libm.multiply_add(shape, size.along(axis), total.along(axis)))
    }
  }

  List.filled_by(days.size, day => each_axis(axis => total.along(axis)[day]))
}

// Lower is better. It's -2 times the log-likelihood, plus the price of each term.
pub fn Model.score(self) -> F64 {
  @record.score(@misfits(), @terms.sum(term => price(term)), @spare_days())
}

// A smaller difference than this may be only rounding, which a search could chase forever.
pub fn Model.is_better_than(self, other: Model) -> Bool { @score() < other.score() - 0.01 }

// Returns the score that `removing(at)` would have, much sooner than that could.
pub fn Model.score_without(self, at: Int) -> F64 {
  term = @terms[at]
  @record.score(
    @solution.misfits_without(@first_column(at), term.column_count()),
    @terms.sum(each => price(each)) - price(term),
    @spare_days() + term.column_count(),
  )
}

// Compares the same terms under different noise, and lower is better. It's -2 times the restricted
// log-likelihood, which allows for the noise that the terms have absorbed.
pub fn Model.noise_score(self) -> F64 {
  determinants = @record.filter.log_determinant() + @solution.log_determinant()
  Axis.all.sum(axis => 2 * F64(@spare_days()) * @white_noise(axis).ln() + determinants)
}

fn Model.misfits(self) -> List<F64> { Axis.all.map(axis => @solution.misfit(Int(axis))) }

// As in the corrected Akaike criterion, prices rise when there are few days to spare.
fn Record.score(self, misfits: [F64], total_price: F64, spare_days: Int) -> F64 {
  day_count = F64(@days.size)
  day_count * misfits.sum(misfit => (misfit / day_count + min_noise * min_noise).ln())
    + total_price * day_count / F64(spare_days - 1)
}

// The chi-square that noise alone exceeds once in a thousand times, for the count of numbers that
// a term fits: three for each column, and one for a time constant.
table price(term: Term) -> F64 {
  :drift(_)    => 0
  :jump(_)     => 16.27
  :settling(_) => 18.47
  :sway(_)     => 22.46
}
