// Searches for the model with the best score, by adding, dropping and moving one term at a time.
import time { Date }
import ./candidates
import ./episodes { Episode }
import ./events { Earthquake }
import ./model { Model }
import ./terms { Curve, Term }
import ./tuning { tune }

// Returns a model that no step of the search can improve. Every step that's taken lowers the score,
// so the search ends.
pub fn choose(drift_only: Model, episodes: [Episode], observed: [Date]) -> Model {
  claim identical(result.record, drift_only.record)

  all = candidates.list(episodes, observed)

  // Every jump and sway is there at first, so that none is missed for want of another.
  var model = copy drift_only
  for term in all {
    if term is not :settling(_) and model.adding(term) is some(larger) { model = larger }
  }

  // Most of them usually go, which makes each later trial much cheaper.
  model = pruned(model)
  loop {
    invariant identical(model.record, drift_only.record)

    while best_addition(model, candidates.remaining(all, model.terms, episodes)) is some(larger)
        and larger.is_better_than(model) {
      invariant identical(model.record, drift_only.record)

      model = larger
    }

    smaller = pruned(model)
    model = if smaller.is_better_than(model) {
      smaller
    } else {
      reconsidered(model, all, episodes) else return model
    }
  }
}

fn best_addition(model: Model, terms: [Term]) -> Model? {
  claim if result is some(larger) { identical(larger.record, model.record) }

  best = try terms.min_by(term => model.adding(term)?.score() else F64.infinity())
  tune(try model.adding(best))
}

// Drops the weakest term until all earn their place. The drift, which comes first, always stays.
fn pruned(take model: Model) -> Model {
  claim identical(result.record, old model.record)

  loop {
    droppable = List.filled_by(model.terms.size - 1, at => at + 1)
    weakest = droppable.min_by(at => model.score_without(at)) else break
    smaller = model.removing(weakest)
    if not smaller.is_better_than(model) { break }
    model = smaller
  }

  tune(model)
}

// Looks for a term that's needless once the time constants adapt to its loss, or for a settling
// curve that belongs to a neighboring earthquake. Returns none if there's neither.
fn reconsidered(model: Model, all: [Term], episodes: [Episode]) -> Model? {
  claim if result is some(better) { identical(better.record, model.record) }

  for at in 1..model.terms.size {
    without = model.removing(at)
    smaller = tune(without)
    if smaller.is_better_than(model) { return smaller }

    :settling(curve) = model.terms[at] else continue
    remaining = candidates.remaining(all, without.terms, episodes)
    for earthquake in neighbors(curve.earthquake, remaining) {
      moved = without.adding(:settling(Curve { ..curve, earthquake })) else continue

      // The curve may need its new earthquake's jump, and may make its old one's needless.
      jump = episodes.first_where(episode => episode.events.has(earthquake))?.jump()
        else panic("every candidate comes from an episode")
      finished = pruned(tune(moved.adding(jump) else moved))
      if finished.is_better_than(model) { return finished }
    }
  }

  none
}

// Returns the nearest earlier and later earthquakes that have a curve among `terms`.
fn neighbors(earthquake: Earthquake, terms: [Term]) -> List<Earthquake> {
  others = terms.filter_map(term => if term is :settling(curve) { curve.earthquake } else { none })
  var nearest = List<Earthquake>()
  if others.last_where(other => other.date < earthquake.date) is some(other) { nearest.push(other) }
  if others.first_where(other => other.date > earthquake.date) is some(other) {
    nearest.push(other)
  }

  nearest
}
