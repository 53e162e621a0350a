// A second curve can bend to a bad day soon after its earthquake, and so hide it. Outliers are
// judged by a model that hasn't done that.
import ./axes { Axes }
import ./model { Model }
import ./noise { Noise }
import ./screening { Observation }
import ./tuning { tune_last }

// Only this many days after an earthquake can bend a curve their way. Later ones are outvoted.
const bendable_days = 3

// Returns `model`, unless a pair of its curves is needed for only one early day. Then it returns
// the other days' model, with one curve for that pair.
pub fn unbent(model: Model, used: [Observation], noise: Axes<Noise>) -> Model {
  for (a, b) in model.pairs() {
    early = used[model.days_before(model.curve(a).earthquake.date)..].first_items(bendable_days)
    fits = early.filter_map(left_out => {
      others = used.filter(each => each.date != left_out.date)
      with_one_curve(Model(others, noise), model, a, b).map(simpler => (simpler, copy others))
    })

    if fits.min_by(((simpler, _)) => simpler.score()) is some((simpler, others)) {
      return unbent(simpler, others, noise)
    }
  }

  model
}

// Gives `drift_only` the model's terms, with one curve for the pair at `a` and `b`. Returns none if
// its record supports both.
fn with_one_curve(drift_only: Model, model: Model, a: Int, b: Int) -> Model? {
  pair = [model.terms[a], model.terms[b]]
  kept = try drift_only.adding_all(model.terms[1..].filter(term => not pair.has(term)))

  // With a day left out, the pair might be taken for a jump, unless it has one.
  rest = kept.adding(:jump(model.curve(a).earthquake.date)) else kept
  single =
    try pair.filter_map(term => tune_last(try rest.adding(term), 1)).min_by(each => each.score())
  if rest.adding_all(pair) is some(both) and tune_last(both, 2).is_better_than(single) {
    none
  } else {
    single
  }
}
