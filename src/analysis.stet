// Analyzes one station, from its days and events to all that's reported about it.
import time { Date, days_between }
import ./candidates { is_too_old }
import ./episodes { gather }
import ./events { Earthquake, Event }
import ./findings { EpisodeFinding, FittedDay, FoundJump, Outcomes, SeasonFinding, separate }
import ./fitting { Fit, is_model_of }
import ./model { Estimate, Model }
import ./offsets { residuals_of }
import ./periods { are_enough }
import ./positions { Day, Station }
import ./screening { Exclusion, Observation, accounts_for, are_fair, is_true_of, usable_dates }
import ./steps { with_steps }
import ./stretches { Stretch, stretches }
import ./terms { Season, days_per_year, settling_starts }
import ./unlisted { are_clear }
import ./visits

// On a shorter record, seasonal motion biases the speed (Blewitt and Lavallée, 2002).
pub const reliable_years = 2.5

// A reason to trust the sizes less than their errors suggest.
pub type Caution = short_record | old_earthquake | unexplained_motion | short_visits

pub data Analysis {
  station: Text,
  first_day: Date,
  last_day: Date,
  used: List<FittedDay>,
  excluded: List<Exclusion>,
  speed: Estimate?,  // It's none if the station has too few days to fit.
  seasons: List<SeasonFinding>,
  episodes: List<EpisodeFinding>,
  found_jumps: List<FoundJump>?,  // It's none if they weren't looked for.
  unexplained: List<Stretch>,
  model: ProofOnly<Model?>,      // All of the sizes come from this.
  steps: ProofOnly<List<Date>>,  // These are the dates of its found jumps.
}

// A station is fitted if it has 10 usable days. This doesn't share `fitting.min_days`, on purpose.
spec fn can_be_fitted(days: [Day], events: [Event]) -> Bool {
  usable_dates(days, events).size >= 10
}

spec fn gives_true_reasons(days: [Day], events: [Event], excluded: [Exclusion]) -> Bool {
  every exclusion in excluded {
    any day in days {
      day.date == exclusion.date
        and is_true_of(exclusion.reason, day, events, can_be_fitted(days, events))
    }
  }
}

// Only usable days are used. Outliers are never half of them, nor all that lay between two events.
spec fn uses_enough(days: [Day], events: [Event], used: [Observation]) -> Bool {
  if not can_be_fitted(days, events) { return used.is_empty() }
  are_enough(used.map(each => each.date), usable_dates(days, events), events)
    and every observation in used {
      every event in events { event.date != observation.date }
    }
}

pub fn analyze(station: Station, events: [Event], finds_jumps: Bool = false) -> Analysis {
  spec observations = result.used.map(day => day.observation)
  claim result.station == station.name
  claim result.first_day == station.days[0].date
    and result.last_day == station.days[station.days.size - 1].date
  claim accounts_for(station.days, observations, result.excluded)
  claim gives_true_reasons(station.days, events, result.excluded)
  claim uses_enough(station.days, events, observations)

  // The model was fitted to exactly the days that are reported as used.
  claim if result.model is some(model) {
    is_model_of(model, observations, with_steps(events, result.steps))
  } else {
    observations.is_empty()
  }

  // What's reported is that model, with no jump or curve left out.
  claim (result.speed is not none) == can_be_fitted(station.days, events)
  claim every episode in result.episodes {
    episode.agrees_with(if result.model is some(model) { model.terms } else { [] })
  }

  // The episodes are those of the days that were used, with all that `gather` proves about them.
  claim result.episodes.map(episode => episode.events)
    == gather(events, result.used.map(day => day.observation.date)).map(episode => episode.events)

  claim every episode in result.episodes { episode.settles_only_after_earthquake() }
  claim every episode in result.episodes { episode.warns_of_unseen_settling() }

  // Jumps are found only on request. Each is the model's, and is reported with the used days around
  // it.
  claim (result.found_jumps is not none) == finds_jumps and (finds_jumps or result.steps.is_empty())
  claim are_clear(result.steps, result.used.map(day => day.observation.date), events)
  claim if result.found_jumps is some(jumps) {
    jumps.size == result.steps.size and every at, jump in jumps {
      jump.is_at(result.steps[at], result.used.map(day => day.observation.date))
        and jump.jump is :kept(_)
    }
  }

  // A found jump never settles, since every curve starts at a listed earthquake.
  claim if result.model is some(model) {
    every start in settling_starts(model.terms) { start.kind is :earthquake and events.has(start) }
  }

  Judgment { fit, found, used, excluded } = judge(station.days, events, finds_jumps)
  days = fit.map(fitted => separate(fitted.model, used)) else []
  prove identical(days.map(day => day.observation), used)

  if fit is some(fitted) {
    proof fitting.curves_start_at_events(fitted.model, used, with_steps(events, found))
  }

  observed = used.map(each => each.date)
  prove days.map(day => day.observation.date) == observed
  episodes = gather(events, observed)
  outcomes = fit.map(fitted => Outcomes.of(fitted.model, candidates.list(episodes, observed)))
    else Outcomes.without_a_model()
  listed = episodes.map(episode => outcomes.episode(episode, observed, excluded))
  found_jumps = found.map(step => outcomes.found_jump(step, observed, listed))
  Analysis {
    station: station.name,
    first_day: station.days[0].date,
    last_day: station.days[station.days.size - 1].date,
    used: days,
    excluded,
    speed: outcomes.speed(),
    seasons: Season.all.map(season => outcomes.season(season)),
    episodes: listed,
    found_jumps: if finds_jumps { found_jumps } else { none },
    unexplained: fit.map(fitted => stretches(residuals_of(fitted.model, used))) else [],
    model: proof_only(if fit is some(fitted) { some(fitted.model) } else { none }),
    steps: proof_only(found),
  }
}

// The fit, if there are enough days for one, the jumps that it found, and the last word on each
// day.
data Judgment { fit: Fit?, found: List<Date>, used: List<Observation>, excluded: List<Exclusion> }

fn judge(days: [Day], events: [Event], finds_jumps: Bool) -> Judgment {
  claim (result.fit is not none) == can_be_fitted(days, events)
  claim accounts_for(days, result.used, result.excluded)
  claim gives_true_reasons(days, events, result.excluded)
  claim uses_enough(days, events, result.used)
  claim if result.fit is some(fit) {
    is_model_of(fit.model, result.used, with_steps(events, result.found))
  }

  claim result.found.is_empty() or (finds_jumps and result.fit is not none)
  claim are_clear(result.found, result.used.map(each => each.date), events)
  claim if result.fit is some(fit) {
    every step in result.found { fit.model.terms.has(:jump(step)) }
  }

  screened = screening.screen_all(days, events)
  usable = screening.split(screened).0
  (fit, found): (Fit?, List<Date>) = if usable.size < fitting.min_days {
    (none, [])
  } else if finds_jumps {
    search = unlisted.search(usable, events)
    (search.fit, search.found)
  } else {
    (fitting.fit(usable, events), [])
  }

  verdicts = match fit {
    some(fitted) => screening.exclude(screened, :outlier, fitted.outliers)
    none => screening.exclude(screened, :too_few_days, Set.of(usable.map(day => day.date)))
  }

  prove are_fair(verdicts, days, events, can_be_fitted(days, events))
  (used, excluded) = screening.split(verdicts)
  prove if fit is some(fitted) {
    used.map(day => day.date)
      == usable.map(day => day.date).filter(date => not fitted.outliers.has(date))
  }

  Judgment { fit, found, used, excluded }
}

// Counts the days between the first and the last that weren't supplied at all.
pub fn Analysis.missing_days(self) -> Int {
  days_between(@first_day, @last_day) + 1 - @used.size - @excluded.size
}

pub fn Analysis.cautions(self) -> List<Caution> {
  observed = @used.map(day => day.observation.date)
  listed = @episodes.flat_map(episode => episode.events)
  var cautions = List<Caution>()
  if observed.first() is some(first) and observed.last() is some(last) {
    span = days_between(first, last)
    if F64(span) < reliable_years * days_per_year { cautions.push(:short_record) }

    earthquakes = listed.filter_map(event => Earthquake.of(event))
    if earthquakes.any(each => is_too_old(each, observed)) { cautions.push(:old_earthquake) }
  }

  if not @unexplained.is_empty() { cautions.push(:unexplained_motion) }

  // Unlike the choice of terms, this doesn't let a found jump cut the record.
  if visits.are_short(observed, listed) { cautions.push(:short_visits) }
  cautions
}
