// A set of terms that's fitted to a record, and a score that says whether they earn their place.
import time { Date }
import ./axes { Axes, Axis, Vector, each_axis }
import ./dates { count_before }
import ./libm { Libm }
import ./noise { Filter, Noise }
import ./screening { Observation }
import ./series { Series }
import ./terms { Curve, Term, day_number }

// A model has to leave this many more days than it has columns, or its noise can't be measured.
const min_spare_days = 2

// Fewer days can't tell the start of a curve from a step.
const days_to_see_curve = 3

// The axes have the same terms, but each has its own sizes and its own noise.
pub type Model {
  dates: Frozen<List<Date>>,
  pub readonly days: Frozen<List<F64>>,
  pub readonly terms: List<Term>,
  pub readonly series: Axes<Series>,
  pub readonly record: ProofOnly<List<Observation>>,  // It's fitted to these days, and no others.
}
  claim identical(@days.value, @record.map(each => day_number(each.date)))
  claim identical(@series.east.positions, @record.map(each => each.position.east))
  claim identical(@series.north.positions, @record.map(each => each.position.north))
  claim identical(@series.up.positions, @record.map(each => each.position.up))

// Returns the model with only a drift, which is always the first term.
pub fn Model.new(observations: [Observation], noise: Axes<Noise>) -> Model {
  require observations.size >= 2 + min_spare_days
  claim identical(result.record, observations)
  claim result.terms.size == 1 and result.terms[0] is :drift(_)

  days = observations.map(each => day_number(each.date))
  series = each_axis(axis => {
    Series(Filter(days, noise.along(axis)), observations.map(each => each.position.along(axis)))
  })

  empty = Model {
    dates: Frozen.of(observations.map(each => each.date)),
    days: Frozen.of(days),
    terms: [],
    series,
    record: proof_only(observations),
  }

  empty.adding(:drift(observations[0].date)) else panic("observations are on different days")
}

// Returns none if the record can't tell this term from those that the model has.
pub fn Model.adding(self, term: Term) -> Model? {
  claim if result is some(larger) {
    identical(larger.record, @record)
      and identical(larger.terms, @terms + [term])
      and not @terms.has(term)
  }

  if @terms.has(term) { none } else { @adding_all([term]) }
}

pub fn Model.adding_all(self, terms: [Term], allows_twins: Bool = false) -> Model? {
  claim if result is some(larger) {
    identical(larger.record, @record) and identical(larger.terms, @terms + terms)
  }

  var model = copy self
  for term in terms {
    if model.spare_days() - term.column_count() < min_spare_days { return none }
    if not allows_twins and term is :settling(curve) and model.has_twin_of(curve) { return none }
    for column in term.columns(@days.value) {
      for axis in Axis.all {
        if not model.series.along(axis).add(column) { return none }
      }
    }

    model.terms.push(term)
  }

  model
}

fn Model.has_twin_of(self, curve: Curve) -> Bool {
  @terms.any(term => term is :settling(other) and curve.is_twin_of(other, @days.value))
}

pub fn Model.removing(self, at: Int) -> Model {
  claim identical(result.record, @record)
    and identical(result.terms, @terms[..at] + @terms[at + 1..])

  var model = copy self
  term = model.terms.remove(at)
  for _ in 0..term.column_count() {
    for axis in Axis.all { model.series.along(axis).remove(@first_column(at)) }
  }

  model
}

fn Model.first_column(self, at: Int) -> Int { @terms[..at].sum(term => term.column_count()) }

fn Model.spare_days(self) -> Int { @days.value.size - @first_column(@terms.size) }

// Returns the fitted size of one column of the term at `at`.
pub fn Model.size(self, at: Int, column: Int = 0) -> Vector {
  each_axis(axis => @series.along(axis).solution.coefficient(@first_column(at) + column))
}

// A fitted size, and its standard error.
pub data Estimate { value: Vector, error: Vector }

// A term, with an estimate for each of its columns.
pub data FittedTerm { term: Term, sizes: List<Estimate> }

// The errors leave out the doubt in the time constants of the curves at `held`.
pub fn Model.fitted_terms(self, held: [Int] = []) -> List<FittedTerm> {
  claim identical(result.map(each => each.term), @terms)

  // The time constants were fitted too. A column for each brings their doubt into the errors,
  // unless the other columns already cover it.
  var widened = copy @series
  for at, term in @terms {
    :settling(curve) = term else continue
    if held.has(at) { continue }
    sensitivity = curve.sensitivity(@days.value)
    for axis in Axis.all { _ = widened.along(axis).add(sensitivity) }
  }

  List.filled_by(@terms.size, at => {
    sizes = List.filled_by(@terms[at].column_count(), column => {
      error = each_axis(axis => {
        widened.along(axis).solution.unit_error(@first_column(at) + column)
          * @series.along(axis).white_noise()
      })

      Estimate { value: @size(at, column), error }
    })

    FittedTerm { term: @terms[at], sizes }
  })
}

// Returns the motion on each of `days` that's due to the terms that are wanted.
pub fn Model.motion(self, days: [F64], is_wanted: fn(Term) -> Bool) -> List<Vector> {
  var total = each_axis(_ => List.filled(days.size, 0.0))
  for at, term in @terms {
    if not is_wanted(term) { continue }
    for column, shape in term.columns(days) {
      size = @size(at, column)
      total = each_axis(axis => Libm.multiply_add(shape, size.along(axis), total.along(axis)))
    }
  }

  List.filled_by(days.size, day => each_axis(axis => total.along(axis)[day]))
}

// Lower is better. It's -2 times the log-likelihood, plus the price of each term. It's infinite if
// curves have taken a jump's place, so that no search goes there.
pub fn Model.score(self) -> F64 {
  if @pairs().any(((a, b)) => @stand_in_for_jump(a, b)) { return F64.infinity() }
  @series.sum(each => each.deviance(each.solution.misfit())) + @total_price(@terms)
}

// Returns the places among the terms of each two curves that share an episode.
pub fn Model.pairs(self) -> List<(Int, Int)> {
  var pairs = List<(Int, Int)>(), seen = Map<Int, Int>()
  for at, term in @terms {
    gap = @days_before(term.earthquake()?.date else continue)
    if seen.get(gap) is some(earlier) { pairs.push((earlier, at)) }
    seen[gap] = at
  }

  pairs
}

// Two events share an episode if this is the same for both.
pub fn Model.days_before(self, date: Date) -> Int { count_before(@dates.value, date) }

pub fn Model.curve_count(self) -> Size { @terms.count(term => term is :settling(_)) }

pub fn Model.curve(self, at: Int) -> Curve {
  :settling(curve) = @terms[at] else panic("the term is a curve")
  curve
}

// Once the quick part of a curve has passed unseen, it differs from another by little but a step.
// So with huge sizes that pull opposite ways, two curves can mimic a jump of meters.
fn Model.stand_in_for_jump(self, a: Int, b: Int) -> Bool {
  gap = @days_before(@curve(a).earthquake.date)
  if gap == 0 or @terms.any(term => term is :jump(date) and @days_before(date) == gap) {
    return false
  }

  seen_by = @days.value.get(gap + days_to_see_curve - 1) else F64.infinity()
  (size_a, size_b) = (@size(a), @size(b))
  Axis.all.sum(axis => size_a.along(axis) * size_b.along(axis)) < 0
    and [@curve(a), @curve(b)].any(curve => {
      day_number(curve.earthquake.date) + max(curve.time_constant, F64(days_to_see_curve)) < seen_by
    })
}

// Returns how much one more ordinary day would add to the score.
pub fn Model.score_per_day(self) -> F64 {
  @series.sum(each => each.deviance(each.solution.misfit())) / F64(@days.value.size)
}

// A smaller difference than this may be only rounding, which a search could chase forever.
pub fn Model.is_better_than(self, other: Model) -> Bool { @score() < other.score() - 0.01 }

pub fn Model.if_better_than(take self, other: Model) -> Model? {
  claim if result is some(better) { identical(better, old self) }

  if @is_better_than(other) { self } else { none }
}

// Returns the score that `removing(at)` would have, much sooner than that could.
pub fn Model.score_without(self, at: Int) -> F64 {
  (first, count) = (@first_column(at), @terms[at].column_count())
  @series.sum(each => each.deviance(each.solution.misfit_without(first, count)))
    + @total_price(@terms[..at] + @terms[at + 1..])
}

// As in the corrected Akaike criterion, prices rise when there are few days to spare.
fn Model.total_price(self, terms: [Term]) -> F64 {
  day_count = @days.value.size
  spare_days = day_count - terms.sum(term => term.column_count())
  terms.sum(term => price(term)) * F64(day_count) / F64(spare_days - 1)
}

// The chi-square that noise alone exceeds once in a thousand times, for the count of numbers that
// a term fits: three for each column, and one for a time constant.
table price(term: Term) -> F64 {
  :drift(_)    => 0
  :jump(_)     => 16.27
  :settling(_) => 18.47
  :sway(_)     => 22.46
}
