// The terms that are worth trying on a record.
import time { Date, days_between }
import ./episodes { Episode }
import ./events { Earthquake }
import ./terms { Curve, Season, Term }

// With less than a full cycle, a sway can't be told from the drift.
const min_days_for_sway = 365

// With fewer, a settling curve would only trace the noise.
const min_observations_of_settling = 10

// Settling is first tried with each of these time constants, in days.
const first_time_constants: [F64; 3] = [3, 30, 300]

// Returns the terms, with each earthquake's settling at several time constants.
pub fn list(episodes: [Episode], observed: [Date]) -> List<Term> {
  require observed.size > 0

  var terms = List<Term>()
  if span(observed) >= min_days_for_sway { terms.extend(Season.all.map(season => :sway(season))) }
  for episode in episodes {
    if 0 < episode.observed_before < observed.size { terms.push(episode.jump()) }
  }

  for episode in episodes {
    if observed.size - episode.observed_before < min_observations_of_settling { continue }
    for earthquake in episode.earthquakes() {
      if is_too_old(earthquake, observed) { continue }
      for time_constant in first_time_constants {
        terms.push_unique(:settling(Curve { earthquake, time_constant }))
      }
    }
  }

  terms
}

// Settling that began long before the record is almost straight, and would take the drift's place.
fn is_too_old(earthquake: Earthquake, observed: [Date]) -> Bool {
  days_between(earthquake.date, observed[0]) > span(observed)
}

fn span(observed: [Date]) -> Int { days_between(observed[0], observed[observed.size - 1]) }

// Returns the candidates that could join `kept`. An episode has at most one settling curve.
pub fn remaining(candidates: [Term], kept: [Term], episodes: [Episode]) -> List<Term> {
  settled = episodes.filter(episode => kept.any(term => episode.is_settling(term)))
  candidates.filter(term => not kept.has(term) and not settled.any(each => each.is_settling(term)))
}
