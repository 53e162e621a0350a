// Ways out of a model that no single term, added or dropped, can improve. Each changes several
// things at once, and returns none unless that gives a better model.
import ./candidates { adding_is_allowed, belongs, removing_is_allowed }
import ./episodes { Episode }
import ./events { Earthquake }
import ./model { Model }
import ./moves {
  best_untuned, follows, grown, pruned, with_jumps_and_sways, with_one_more, without_any,
}
import ./terms { Curve, Term }
import ./tuning { tune, tune_last }

// A curve that moves may make a jump and another curve needless, which would win back about this
// much.
const max_loss_in_move = 35.0

// Tries the detours in turn, and takes the first that helps. `cuts` are the jumps in long gaps.
pub fn improved(model: Model, all: [Term], cuts: [Term], episodes: [Episode]) -> Model? {
  proved require every term in all { belongs(term, episodes) }
  proved require every term in cuts { belongs(term, episodes) }
  claim if result is some(better) { follows(better, model, episodes) }

  with_cuts_exchanged(model, all, cuts, episodes)
    else with_a_term_dropped_or_moved(model, all, episodes)
    else with_a_second_curve(model, all, episodes)
    else with_jumps_retried(model, all, episodes)
    else with_jumps_before_curves(model, all, episodes)
}

// With a jump in every gap, the speed is so loose that any one of them can go, and the speed and
// all the others then bend to its loss. So this puts them back, with no sway at first, and tries
// the loss of each that was kept.
fn with_cuts_exchanged(model: Model, all: [Term], cuts: [Term], episodes: [Episode]) -> Model? {
  proved require every term in all { belongs(term, episodes) }
  proved require every term in cuts { belongs(term, episodes) }
  claim if result is some(better) { follows(better, model, episodes) }

  if cuts.is_empty() { return none }
  steady = without_any(model, term => term is :sway(_), episodes)
  sways = all.filter(term => term is :sway(_))
  for count in 0..=sways.size {
    full = with_jumps_and_sways(steady, cuts + sways[..count], episodes)
    afresh = pruned(full)
    if afresh.is_better_than(model) { return afresh }

    for at in 1..full.terms.size {
      was_kept = cuts.has(full.terms[at]) and model.terms.has(full.terms[at])
      if not was_kept or full.score_without(at) >= full.score() { continue }
      proof removing_is_allowed(full.terms, at, episodes)
      rival = pruned(full.removing(at))
      if rival.is_better_than(model) { return rival }
    }
  }

  none
}

// A term may be needless once the time constants adapt to its loss. If it isn't, and it's a curve,
// it may belong to another earthquake.
fn with_a_term_dropped_or_moved(model: Model, all: [Term], episodes: [Episode]) -> Model? {
  proved require every term in all { belongs(term, episodes) }
  claim if result is some(better) { follows(better, model, episodes) }

  for at in 1..model.terms.size {
    without = model.removing(at)
    proof removing_is_allowed(model.terms, at, episodes)
    smaller = tune(without)
    if smaller.is_better_than(model) { return smaller }

    :settling(curve) = model.terms[at] else continue
    if with_curve_moved(without, curve, model, all, episodes) is some(moved) { return moved }
  }

  none
}

// Starts `curve` at the earthquakes on either side of its own. `without` is `model` without it.
fn with_curve_moved(
  without: Model,
  curve: Curve,
  model: Model,
  all: [Term],
  episodes: [Episode],
) -> Model? {
  proved require every term in all { belongs(term, episodes) }
  claim if result is some(better) { follows(better, without, episodes) }

  remaining = candidates.remaining(all, without.terms, episodes)
  for earthquake in neighbors(curve.earthquake, remaining) {
    rival = Term.settling(Curve { ..curve, earthquake })
    if is_hopeless_second(without, rival, episodes, model.score() + max_loss_in_move) { continue }
    moved = without.adding(rival) else continue
    proof adding_is_allowed(without.terms, rival, episodes)
    prove follows(moved, without, episodes)

    // The curve may need its new earthquake's jump, and may make its old one's needless.
    jump = episodes.first_where(episode => episode.events.has(earthquake))?.jump()
      else panic("every candidate comes from an episode")
    proof adding_is_allowed(moved.terms, jump, episodes)
    finished = pruned(tune(moved.adding(jump) else moved))
    if finished.is_better_than(model) { return finished }
  }

  none
}

// A second curve may show little gain until the first has made way for it.
fn with_a_second_curve(model: Model, all: [Term], episodes: [Episode]) -> Model? {
  proved require every term in all { belongs(term, episodes) }
  claim if result is some(better) { follows(better, model, episodes) }

  for episode in episodes {
    if not model.terms.any(term => episode.is_settling(term)) { continue }
    curves = all.filter(term => episode.is_settling(term))
    best = best_untuned(model, curves, episodes) else continue
    if is_hopeless_second(model, best, episodes, model.score()) { continue }
    if with_one_more(model, curves, episodes) is some(larger) { return larger }
  }

  none
}

// Some jumps only help together. They were all tried at first, but settling that wasn't yet fitted
// may have drowned them.
fn with_jumps_retried(model: Model, all: [Term], episodes: [Episode]) -> Model? {
  proved require every term in all { belongs(term, episodes) }
  claim if result is some(better) { follows(better, model, episodes) }

  if model.curve_count() == 0 { return none }
  pruned(with_jumps_and_sways(model, all, episodes)).if_better_than(model)
}

// Among close earthquakes, curves can stand in for each other and for the jumps that they lack.
// This chooses the curves afresh, with those jumps in place.
fn with_jumps_before_curves(model: Model, all: [Term], episodes: [Episode]) -> Model? {
  proved require every term in all { belongs(term, episodes) }
  claim if result is some(better) { follows(better, model, episodes) }

  var fresh = copy model
  for episode in episodes {
    invariant follows(fresh, model, episodes)

    if not model.terms.any(term => episode.is_settling(term)) { continue }
    jump = episode.jump()
    proof adding_is_allowed(fresh.terms, jump, episodes)
    if fresh.adding(jump) is some(larger) { fresh = larger }
  }

  if fresh.terms.size == model.terms.size { return none }
  uncurved = without_any(fresh, term => term is :settling(_), episodes)
  pruned(grown(uncurved, all, episodes)).if_better_than(model)
}

// Returns true if `curve` would be its episode's second, and tuning those two can't bring the score
// under `limit`. That's much quicker to learn than what tuning every curve would do.
fn is_hopeless_second(model: Model, curve: Term, episodes: [Episode], limit: F64) -> Bool {
  episode = episodes.first_where(each => each.is_settling(curve))
    else panic("every candidate comes from an episode")
  at = model.terms.find_where(term => episode.is_settling(term)) else return false
  both = model.removing(at).adding_all([model.terms[at], curve]) else return true
  tune_last(both, 2).score() >= limit
}

// Returns the nearest earlier and later earthquakes that have a curve among `terms`.
fn neighbors(earthquake: Earthquake, terms: [Term]) -> List<Earthquake> {
  claim every other in result {
    any term in terms { term is :settling(curve) and curve.earthquake == other }
  }

  others = terms.filter_map(term => term.earthquake())
  var nearest = List<Earthquake>()
  if others.last_where(other => other.date < earthquake.date) is some(other) { nearest.push(other) }
  if others.first_where(other => other.date > earthquake.date) is some(other) {
    nearest.push(other)
  }

  nearest
}
