// The basic moves of the search for a model, which add terms and drop them.
import ./candidates { adding_is_allowed, are_allowed, belongs, has_room, removing_is_allowed }
import ./episodes { Episode }
import ./model { Model }
import ./terms { Term }
import ./tuning { tune }

// Every move of the search keeps the record, and leaves the terms as the episodes allow.
pub spec fn follows(next: Model, model: Model, episodes: [Episode]) -> Bool {
  identical(next.record, model.record)
    and (are_allowed(next.terms, episodes) or not are_allowed(model.terms, episodes))
}

// Adds each of `terms` that isn't a curve, if the record can measure it.
pub fn with_jumps_and_sways(model: Model, terms: [Term], episodes: [Episode]) -> Model {
  proved require every term in terms { belongs(term, episodes) }
  claim follows(result, model, episodes)

  var full = copy model
  for term in terms {
    proof adding_is_allowed(full.terms, term, episodes)
    if term is not :settling(_) and full.adding(term) is some(larger) { full = larger }
  }

  full
}

// Drops every term that's unwanted, apart from the drift.
pub fn without_any(take model: Model, is_unwanted: fn(Term) -> Bool, episodes: [Episode]) -> Model {
  claim follows(result, old model, episodes)

  while model.terms.find_where(is_unwanted) is some(at) and at > 0 {
    proof removing_is_allowed(model.terms, at, episodes)
    model = model.removing(at)
  }

  model
}

// Adds the best term for as long as that helps.
pub fn grown(take model: Model, all: [Term], episodes: [Episode]) -> Model {
  proved require every term in all { belongs(term, episodes) }
  claim follows(result, old model, episodes)

  while with_one_more(model, all, episodes) is some(larger) { model = larger }
  model
}

// Adds the best term. Returns none if that doesn't help.
pub fn with_one_more(model: Model, all: [Term], episodes: [Episode]) -> Model? {
  proved require every term in all { belongs(term, episodes) }
  claim if result is some(larger) { follows(larger, model, episodes) }

  best = try best_untuned(model, all, episodes)
  proof adding_is_allowed(model.terms, best, episodes)
  tune(try model.adding(best)).if_better_than(model)
}

pub fn best_untuned(model: Model, all: [Term], episodes: [Episode]) -> Term? {
  claim if result is some(term) {
    has_room(term, model.terms, episodes) and any each in all { identical(each, term) }
  }

  terms = candidates.remaining(all, model.terms, episodes)
  try terms.min_by(term => model.adding(term)?.score() else F64.infinity())
}

// Drops the weakest term until all earn their place. The drift, which comes first, always stays.
pub fn pruned(take model: Model) -> Model {
  claim every episodes: List<Episode> { follows(result, old model, episodes) }

  loop {
    invariant every episodes: List<Episode> { follows(model, old model, episodes) }

    droppable = List.filled_by(model.terms.size - 1, at => at + 1)
    weakest = droppable.min_by(at => model.score_without(at)) else break
    smaller = model.removing(weakest)
    prove every episodes: List<Episode> { follows(smaller, model, episodes) } by {
      removing_is_allowed(model.terms, weakest, episodes)
    }

    if not smaller.is_better_than(model) { break }
    model = smaller
  }

  tune(model)
}
