// The terms that are worth trying on a record.
import time { Date, days_between }
import ./episodes { Episode }
import ./events { Earthquake }
import ./terms { Curve, Season, Term, jump_dates, settling_starts, starts_with_drift }

// With less than a full cycle, a sway can't be told from the drift.
const min_days_for_sway = 365

// With fewer, settling can't be told from a bad day, which it takes three to outvote.
const min_observations_of_settling = 3

// Great earthquakes settle in a quick part and a slow part, and two may share an outage.
const max_curves_per_episode = 2

// Settling is first tried with each of these time constants, in days.
const first_time_constants: [F64; 3] = [3, 30, 300]

// The drift comes first. Each jump and curve is an episode's, and no episode has more than one jump
// or two curves.
pub spec fn are_allowed(terms: [Term], episodes: [Episode]) -> Bool {
  starts_with_drift(terms)
    and (every date in jump_dates(terms) {
      jump_dates(terms).count_of(date) == 1 and episodes.any(episode => episode.starts_on(date))
    })
    and (every start in settling_starts(terms) {
      episodes.any(episode => episode.events.has(start))
    })
    and (every episode in episodes {
      settling_starts(terms).count(start => episode.events.has(start)) <= 2
    })
}

pub spec fn belongs(term: Term, episodes: [Episode]) -> Bool {
  match term {
    :drift(_) | :sway(_) => true
    :jump(date) => episodes.any(episode => episode.starts_on(date))
    :settling(curve) => episodes.any(episode => episode.events.has(curve.earthquake))
  }
}

// If `term` is a curve, its episode has at most one among `kept`.
pub spec fn has_room(term: Term, kept: [Term], episodes: [Episode]) -> Bool {
  :settling(curve) = term else return true
  every episode in episodes {
    not episode.events.has(curve.earthquake)
      or settling_starts(kept).count(start => episode.events.has(start)) <= 1
  }
}

pub proof fn adding_is_allowed(terms: [Term], term: Term, episodes: [Episode]) {
  claim if are_allowed(terms, episodes)
      and belongs(term, episodes)
      and has_room(term, terms, episodes)
      and not terms.has(term) {
    are_allowed(terms + [term], episodes)
  }

  prove if term is :jump(date) and not terms.has(term) { jump_dates(terms).count_of(date) == 0 }
}

pub proof fn removing_is_allowed(terms: [Term], at: Int, episodes: [Episode]) {
  require 1 <= at < terms.size
  claim if are_allowed(terms, episodes) { are_allowed(terms[..at] + terms[at + 1..], episodes) }

  (before, after) = (terms[..at], terms[at + 1..])
  prove identical(terms, before + [terms[at]] + after)
  prove jump_dates(terms) == jump_dates(before) + jump_dates([terms[at]]) + jump_dates(after)
  prove jump_dates(before + after) == jump_dates(before) + jump_dates(after)
  prove settling_starts(terms)
    == settling_starts(before) + settling_starts([terms[at]]) + settling_starts(after)
  prove settling_starts(before + after) == settling_starts(before) + settling_starts(after)
}

proof fn starts_count_curves(terms: [Term], episode: Episode) {
  claim settling_starts(terms).count(start => episode.events.has(start))
    == terms.count(term => episode.is_settling(term))
}

// Returns the terms, with each earthquake's settling at several time constants.
pub fn list(episodes: [Episode], observed: [Date]) -> List<Term> {
  require observed.size > 0
  claim every term in result { belongs(term, episodes) }

  var terms = List<Term>()
  if span(observed) >= min_days_for_sway { terms.extend(Season.all.map(season => :sway(season))) }
  for episode in episodes {
    if 0 < episode.observed_before < observed.size { terms.push(episode.jump()) }
  }

  for episode in episodes {
    if observed.size - episode.observed_before < min_observations_of_settling { continue }
    for earthquake in episode.earthquakes() {
      if is_too_old(earthquake, observed) { continue }
      for time_constant in first_time_constants {
        terms.push_unique(:settling(Curve { earthquake, time_constant }))
      }
    }
  }

  terms
}

// Settling that began long before the record is almost straight, and would take the drift's place.
pub fn is_too_old(earthquake: Earthquake, observed: [Date]) -> Bool {
  days_between(earthquake.date, observed[0]) > span(observed)
}

fn span(observed: [Date]) -> Int { days_between(observed[0], observed[observed.size - 1]) }

// Returns the candidates that could join `kept`.
pub fn remaining(candidates: [Term], kept: [Term], episodes: [Episode]) -> List<Term> {
  claim every term in result {
    has_room(term, kept, episodes) and any each in candidates { identical(each, term) }
  }

  prove every episode in episodes {
    settling_starts(kept).count(start => episode.events.has(start))
      == kept.count(term => episode.is_settling(term))
  } by {
    starts_count_curves(kept, episode)
  }

  full = episodes.filter(
    episode => kept.count(term => episode.is_settling(term)) >= max_curves_per_episode
  )
  candidates.filter(term => not kept.has(term) and not full.any(each => each.is_settling(term)))
}
