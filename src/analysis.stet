// Analyzes one station, from its days and events to all that's reported about it.
import time { Date, days_between }
import ./candidates
import ./episodes { gather }
import ./events { Event }
import ./findings { EpisodeFinding, FittedDay, Outcomes, SeasonFinding, separate }
import ./fitting
import ./model { Estimate }
import ./positions { Station }
import ./residuals { Stretch, stretches }
import ./screening { Exclusion }
import ./terms { Season }

pub data Analysis {
  station: Text,
  first_day: Date,
  last_day: Date,
  used: List<FittedDay>,
  excluded: List<Exclusion>,
  speed: Estimate?,  // It's none if the station has too few days to fit.
  seasons: List<SeasonFinding>,
  episodes: List<EpisodeFinding>,
  unexplained: List<Stretch>,
}

pub fn analyze(station: Station, events: [Event]) -> Analysis {
  var verdicts = station.days.map(day => screening.screen(day, events))
  usable = screening.observations(verdicts)
  fit = if usable.size >= fitting.min_days { some(fitting.fit(usable, events)) } else { none }
  verdicts = if fit is some(fitted) {
    screening.exclude(verdicts, :outlier, date => fitted.outliers.has(date))
  } else {
    screening.exclude(verdicts, :too_few_days, _ => true)
  }

  used = screening.observations(verdicts)
  observed = used.map(each => each.date)
  episodes = gather(events, observed)
  outcomes = fit.map(fitted => Outcomes.of(fitted.model, candidates.list(episodes, observed)))
    else Outcomes.without_a_model()
  Analysis {
    station: station.name,
    first_day: station.days[0].date,
    last_day: station.days[station.days.size - 1].date,
    used: fit.map(fitted => separate(fitted.model, used)) else [],
    excluded: screening.exclusions(verdicts),
    speed: outcomes.speed(),
    seasons: Season.all.map(season => outcomes.season(season)),
    episodes: episodes.map(episode => outcomes.episode(episode, observed)),
    unexplained: fit.map(fitted => stretches(fitting.residuals_of(fitted.model, used))) else [],
  }
}

// Counts the days between the first and the last that weren't supplied at all.
pub fn Analysis.missing_days(self) -> Int {
  days_between(@first_day, @last_day) + 1 - @used.size - @excluded.size
}
