// Searches for the model with the best score. It starts with every jump and sway, and then drops
// and adds one term at a time (moves.stet). When neither helps, it looks for a larger change that
// does (detours.stet), and goes on from there. The search is local, so it may miss the best model.
import ./candidates { belongs }
import ./detours
import ./episodes { Episode }
import ./false_sways
import ./model { Model }
import ./moves { follows, pruned, with_jumps_and_sways, with_one_more }
import ./screening { Observation }
import ./slow_slip { Tracing }
import ./terms { Term }
import ./visits

// Returns the best model that's found. `drift_only` is fitted to the `used` days.
pub fn choose(
  drift_only: Model,
  used: [Observation],
  episodes: [Episode],
  tracing: Tracing,
) -> Model {
  claim follows(result, drift_only, episodes)

  observed = used.map(each => each.date)
  all = candidates.list(episodes, observed).filter(term => tracing.allows(term))

  // Found jumps are among these episodes, so they cut the record here, though not for the caution.
  cuts = all.filter(term => term is :jump(date) and visits.is_cut(date, observed))
  if visits.are_short(observed, episodes.flat_map(episode => episode.events)) {
    false_sways.searched_without(drift_only, used, all, cuts, episodes, tracing)
  } else {
    searched(drift_only, used, all, cuts, episodes, tracing)
  }
}

// Returns a model that no move or detour can improve, unless `tracing` ends the search early. Every
// one that's taken lowers the score, so the search ends. `cuts` are the jumps in long gaps.
pub fn searched(
  drift_only: Model,
  used: [Observation],
  all: [Term],
  cuts: [Term],
  episodes: [Episode],
  tracing: Tracing,
) -> Model {
  proved require every term in all { belongs(term, episodes) }
  proved require every term in cuts { belongs(term, episodes) }
  claim follows(result, drift_only, episodes)

  // Every jump and sway is added at once, so that none is missed for want of another. Most of them
  // usually go again, which makes each later trial much cheaper.
  var model = pruned(with_jumps_and_sways(drift_only, all, episodes))
  loop {
    while with_one_more(model, all, episodes) is some(larger) {
      model = larger
      if tracing.ends_growth(model, used) { break }
    }

    smaller = pruned(model)
    if tracing.ends_search(smaller, used) { return smaller }
    model = smaller.if_better_than(model)
      else detours.improved(model, all, cuts, episodes)
      else return model
  }
}
