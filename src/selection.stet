// Searches for the model with the best score, by adding, dropping and moving one term at a time.
import ./candidates { adding_is_allowed, are_allowed, belongs, has_room, removing_is_allowed }
import ./episodes { Episode }
import ./events { Earthquake }
import ./model { Model }
import ./screening { Observation }
import ./slow_slip { Tracing }
import ./stand_ins { is_false_sway }
import ./terms { Curve, Term }
import ./tuning { tune, tune_last }
import ./visits

// A curve that moves may make a jump and another curve needless, which would win back about this
// much.
const max_loss_in_move = 35.0

// Every step of the search keeps the record, and leaves the terms as the episodes allow.
spec fn follows(next: Model, model: Model, episodes: [Episode]) -> Bool {
  identical(next.record, model.record)
    and (are_allowed(next.terms, episodes) or not are_allowed(model.terms, episodes))
}

// Returns the best model that's found, among those whose sways don't stand in for jumps.
// `drift_only` is fitted to the `used` days.
pub fn choose(
  drift_only: Model,
  used: [Observation],
  episodes: [Episode],
  tracing: Tracing,
) -> Model {
  claim follows(result, drift_only, episodes)

  observed = used.map(each => each.date)
  has_short_visits = visits.are_short(observed, episodes.flat_map(episode => episode.events))
  var all = candidates.list(episodes, observed).filter(term => tracing.allows(term))
  loop {
    cuts = all.filter(term => term is :jump(date) and visits.is_cut(date, observed))
    model = searched(drift_only, used, all, cuts, episodes, tracing)
    if not has_short_visits { return model }
    sway = model.terms.first_where(term => is_false_sway(term, model, cuts)) else return model
    all = all.filter(term => term != sway)
  }
}

// Returns a model that no step of the search can improve, unless `tracing` ends it early. Every
// step that's taken lowers the score, so the search ends. `cuts` are the jumps in long gaps.
fn searched(
  drift_only: Model,
  used: [Observation],
  all: [Term],
  cuts: [Term],
  episodes: [Episode],
  tracing: Tracing,
) -> Model {
  proved require every term in all { belongs(term, episodes) }
  proved require every term in cuts { belongs(term, episodes) }
  claim follows(result, drift_only, episodes)

  // Every jump and sway is added at once, so that none is missed for want of another. Most of them
  // usually go again, which makes each later trial much cheaper.
  var model = pruned(with_jumps_and_sways(drift_only, all, episodes))
  loop {
    while with_one_more(model, all, episodes) is some(larger) {
      model = larger
      if tracing.ends_growth(model, used) { break }
    }

    smaller = pruned(model)
    if tracing.ends_search(smaller, used) { return smaller }
    model = if smaller.is_better_than(model) {
      smaller
    } else {
      exchanged(model, all, cuts, episodes)
        else reconsidered(model, all, episodes)
        else return model
    }
  }
}

// Adds each of `terms` that isn't a curve, if the record can measure it.
fn with_jumps_and_sways(model: Model, terms: [Term], episodes: [Episode]) -> Model {
  proved require every term in terms { belongs(term, episodes) }
  claim follows(result, model, episodes)

  var full = copy model
  for term in terms {
    proof adding_is_allowed(full.terms, term, episodes)
    if term is not :settling(_) and full.adding(term) is some(larger) { full = larger }
  }

  full
}

// Drops every term that's unwanted, apart from the drift.
fn without_any(take model: Model, is_unwanted: fn(Term) -> Bool, episodes: [Episode]) -> Model {
  claim follows(result, old model, episodes)

  while model.terms.find_where(is_unwanted) is some(at) and at > 0 {
    proof removing_is_allowed(model.terms, at, episodes)
    model = model.removing(at)
  }

  model
}

// Adds the best term for as long as that helps.
fn grown(take model: Model, all: [Term], episodes: [Episode]) -> Model {
  proved require every term in all { belongs(term, episodes) }
  claim follows(result, old model, episodes)

  while with_one_more(model, all, episodes) is some(larger) { model = larger }
  model
}

// Adds the best term. Returns none if that doesn't help.
fn with_one_more(model: Model, all: [Term], episodes: [Episode]) -> Model? {
  proved require every term in all { belongs(term, episodes) }
  claim if result is some(larger) { follows(larger, model, episodes) }

  best = try best_untuned(model, all, episodes)
  proof adding_is_allowed(model.terms, best, episodes)
  larger = tune(try model.adding(best))
  if larger.is_better_than(model) { larger } else { none }
}

fn best_untuned(model: Model, all: [Term], episodes: [Episode]) -> Term? {
  claim if result is some(term) {
    has_room(term, model.terms, episodes) and any each in all { identical(each, term) }
  }

  terms = candidates.remaining(all, model.terms, episodes)
  try terms.min_by(term => model.adding(term)?.score() else F64.infinity())
}

// Returns true if `curve` would be its episode's second, and tuning those two can't bring the score
// under `limit`. That's much quicker to learn than what tuning every curve would do.
fn is_hopeless_second(model: Model, curve: Term, episodes: [Episode], limit: F64) -> Bool {
  episode = episodes.first_where(each => each.is_settling(curve))
    else panic("every candidate comes from an episode")
  at = model.terms.find_where(term => episode.is_settling(term)) else return false
  both = model.removing(at).adding_all([model.terms[at], curve]) else return true
  tune_last(both, 2).score() >= limit
}

// Drops the weakest term until all earn their place. The drift, which comes first, always stays.
fn pruned(take model: Model) -> Model {
  claim every episodes: List<Episode> { follows(result, old model, episodes) }

  loop {
    invariant every episodes: List<Episode> { follows(model, old model, episodes) }

    droppable = List.filled_by(model.terms.size - 1, at => at + 1)
    weakest = droppable.min_by(at => model.score_without(at)) else break
    smaller = model.removing(weakest)
    prove every episodes: List<Episode> { follows(smaller, model, episodes) } by {
      removing_is_allowed(model.terms, weakest, episodes)
    }

    if not smaller.is_better_than(model) { break }
    model = smaller
  }

  tune(model)
}

// With a jump in every gap, the speed is so loose that any one of them can go, and the speed and
// all the others then bend to its loss. So this puts them back, with no sway at first, and tries
// the loss of each that was kept. Returns none if that finds nothing better.
fn exchanged(model: Model, all: [Term], cuts: [Term], episodes: [Episode]) -> Model? {
  proved require every term in all { belongs(term, episodes) }
  proved require every term in cuts { belongs(term, episodes) }
  claim if result is some(better) { follows(better, model, episodes) }

  if cuts.is_empty() { return none }
  steady = without_any(model, term => term is :sway(_), episodes)
  sways = all.filter(term => term is :sway(_))
  for count in 0..=sways.size {
    full = with_jumps_and_sways(steady, cuts + sways[..count], episodes)
    afresh = pruned(full)
    if afresh.is_better_than(model) { return afresh }

    for at in 1..full.terms.size {
      was_kept = cuts.has(full.terms[at]) and model.terms.has(full.terms[at])
      if not was_kept or full.score_without(at) >= full.score() { continue }
      proof removing_is_allowed(full.terms, at, episodes)
      rival = pruned(full.removing(at))
      if rival.is_better_than(model) { return rival }
    }
  }

  none
}

// Looks for a term that's needless once the time constants adapt to its loss, for a settling curve
// that belongs to a neighboring earthquake or should be two, or for jumps that only help together
// or that curves have replaced. Returns none if there's none of those.
fn reconsidered(model: Model, all: [Term], episodes: [Episode]) -> Model? {
  proved require every term in all { belongs(term, episodes) }
  claim if result is some(better) { follows(better, model, episodes) }

  for at in 1..model.terms.size {
    without = model.removing(at)
    proof removing_is_allowed(model.terms, at, episodes)
    smaller = tune(without)
    if smaller.is_better_than(model) { return smaller }

    :settling(curve) = model.terms[at] else continue
    remaining = candidates.remaining(all, without.terms, episodes)
    for earthquake in neighbors(curve.earthquake, remaining) {
      rival = Term.settling(Curve { ..curve, earthquake })
      if is_hopeless_second(without, rival, episodes, model.score() + max_loss_in_move) { continue }
      moved = without.adding(rival) else continue
      proof adding_is_allowed(without.terms, rival, episodes)
      prove follows(moved, model, episodes)

      // The curve may need its new earthquake's jump, and may make its old one's needless.
      jump = episodes.first_where(episode => episode.events.has(earthquake))?.jump()
        else panic("every candidate comes from an episode")
      proof adding_is_allowed(moved.terms, jump, episodes)
      finished = pruned(tune(moved.adding(jump) else moved))
      if finished.is_better_than(model) { return finished }
    }
  }

  // A second curve may show little gain until the first has made way for it.
  for episode in episodes {
    if not model.terms.any(term => episode.is_settling(term)) { continue }
    curves = all.filter(term => episode.is_settling(term))
    best = best_untuned(model, curves, episodes) else continue
    if is_hopeless_second(model, best, episodes, model.score()) { continue }
    if with_one_more(model, curves, episodes) is some(larger) { return larger }
  }

  // Such jumps were all tried at first, but settling that wasn't yet fitted may have drowned them.
  if not model.terms.any(term => term is :settling(_)) { return none }
  retried = pruned(with_jumps_and_sways(model, all, episodes))
  if retried.is_better_than(model) { return retried }

  rebuilt = try with_jumps_before_curves(model, all, episodes)
  if rebuilt.is_better_than(model) { rebuilt } else { none }
}

// Among close earthquakes, curves can stand in for each other and for the jumps that they lack.
// This chooses the curves afresh, with those jumps in place. Returns none if no curve lacks its
// jump.
fn with_jumps_before_curves(model: Model, all: [Term], episodes: [Episode]) -> Model? {
  proved require every term in all { belongs(term, episodes) }
  claim if result is some(rebuilt) { follows(rebuilt, model, episodes) }

  var fresh = copy model
  for episode in episodes {
    invariant follows(fresh, model, episodes)

    if not model.terms.any(term => episode.is_settling(term)) { continue }
    jump = episode.jump()
    proof adding_is_allowed(fresh.terms, jump, episodes)
    if fresh.adding(jump) is some(larger) { fresh = larger }
  }

  if fresh.terms.size == model.terms.size { return none }
  uncurved = without_any(fresh, term => term is :settling(_), episodes)
  pruned(grown(uncurved, all, episodes))
}

// Returns the nearest earlier and later earthquakes that have a curve among `terms`.
fn neighbors(earthquake: Earthquake, terms: [Term]) -> List<Earthquake> {
  claim every other in result {
    any term in terms { term is :settling(curve) and curve.earthquake == other }
  }

  others = terms.filter_map(term => term.earthquake())
  var nearest = List<Earthquake>()
  if others.last_where(other => other.date < earthquake.date) is some(other) { nearest.push(other) }
  if others.first_where(other => other.date > earthquake.date) is some(other) {
    nearest.push(other)
  }

  nearest
}
