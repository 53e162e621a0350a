// Searches for the model with the best score, by adding and dropping one term at a time.
import time { Date }
import ./candidates
import ./episodes { Episode }
import ./model { Model }
import ./terms { Term }

// Returns a model whose score no single addition or removal would improve. Every step improves the
// score, so the search ends.
pub fn choose(drift_only: Model, episodes: [Episode], observed: [Date]) -> Model {
  all = candidates.list(episodes, observed)

  // Every jump and sway is there at first, so that none is missed for want of another.
  var model = copy drift_only
  for term in all {
    if term is not :settling(_) and model.adding(term) is some(larger) { model = larger }
  }

  loop {
    while best_addition(model, candidates.remaining(all, model.terms, episodes)) is some(larger)
        and larger.is_better_than(model) {
      model = larger
    }

    count_before = model.terms.size
    while without_weakest(model) is some(smaller) and smaller.is_better_than(model) {
      model = smaller
    }

    if model.terms.size == count_before { return model }
  }
}

fn best_addition(model: Model, terms: [Term]) -> Model? {
  best = try terms.min_by(term => model.adding(term)?.score() else F64.infinity())
  model.adding(best)
}

// The drift, which comes first, is never dropped.
fn without_weakest(model: Model) -> Model? {
  droppable = List.filled_by(model.terms.size - 1, at => at + 1)
  model.removing(try droppable.min_by(at => model.score_without(at)))
}
