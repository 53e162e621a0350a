// Analyzes one station, from its days and events to all that's reported about it.
import time { Date, days_between }
import ./candidates
import ./episodes { gather }
import ./events { Event }
import ./findings { EpisodeFinding, FittedDay, Outcomes, SeasonFinding, separate }
import ./fitting { Fit }
import ./model { Estimate }
import ./positions { Day, Station }
import ./residuals { Stretch, stretches }
import ./screening { Exclusion, Verdict, accounts_for, are_about }
import ./terms { Season }

pub data Analysis {
  station: Text,
  first_day: Date,
  last_day: Date,
  used: List<FittedDay>,
  excluded: List<Exclusion>,
  speed: Estimate?,  // It's none if the station has too few days to fit.
  seasons: List<SeasonFinding>,
  episodes: List<EpisodeFinding>,
  unexplained: List<Stretch>,
}

pub fn analyze(station: Station, events: [Event]) -> Analysis {
  claim accounts_for(station.days, result.used.map(day => day.observation), result.excluded)

  // The episodes are those of the days that were used, with all that `gather` proves about them.
  claim result.episodes.map(episode => episode.events)
    == gather(events, result.used.map(day => day.observation.date)).map(episode => episode.events)

  claim every episode in result.episodes { episode.settles_only_after_earthquake() }

  (fit, verdicts) = fit_and_judge(station.days, events)
  (used, excluded) = screening.split(verdicts)
  observed = used.map(each => each.date)
  episodes = gather(events, observed)
  outcomes = fit.map(fitted => Outcomes.of(fitted.model, candidates.list(episodes, observed)))
    else Outcomes.without_a_model()
  Analysis {
    station: station.name,
    first_day: station.days[0].date,
    last_day: station.days[station.days.size - 1].date,
    used: fit.map(fitted => separate(fitted.model, used)) else [],
    excluded,
    speed: outcomes.speed(),
    seasons: Season.all.map(season => outcomes.season(season)),
    episodes: episodes.map(episode => outcomes.episode(episode, observed)),
    unexplained: fit.map(fitted => stretches(fitting.residuals_of(fitted.model, used))) else [],
  }
}

// Returns the fit, if there are enough days for one, and the last word on each day.
fn fit_and_judge(days: [Day], events: [Event]) -> (Fit?, List<Verdict>) {
  claim are_about(result.1, days)
  claim result.0 is not none or result.1.all(verdict => verdict is :excluded(_))

  verdicts = days.map(day => screening.screen(day, events))
  usable = screening.split(verdicts).0
  if usable.size < fitting.min_days {
    return (none, screening.exclude(verdicts, :too_few_days, _ => true))
  }

  fit = fitting.fit(usable, events)
  (fit, screening.exclude(verdicts, :outlier, date => fit.outliers.has(date)))
}

// Counts the days between the first and the last that weren't supplied at all.
pub fn Analysis.missing_days(self) -> Int {
  days_between(@first_day, @last_day) + 1 - @used.size - @excluded.size
}
