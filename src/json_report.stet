// The text report's findings for other programs, as one line of JSON for each station.
import json { Json }
import time { Date }
import ./analysis { Analysis, Caution }
import ./findings { EpisodeFinding, FoundJump, SeasonFinding }
import ./model { Estimate }
import ./screening { Exclusion }
import ./stretches { Stretch }

data Summary {
  station: Text,
  first_day: Date,
  last_day: Date,
  days_used: Int,
  days_missing: Int,
  speed: Estimate?,
  cautions: List<Caution>,
  seasons: List<SeasonFinding>,
  episodes: List<EpisodeFinding>,
  found_jumps: List<FoundJump>?,
  unexplained: List<Stretch>,
  excluded: List<Exclusion>,
}

Summary is Json

spec fn Summary.is_of(self, analysis: Analysis) -> Bool {
  (@station, @first_day, @last_day) == (analysis.station, analysis.first_day, analysis.last_day)
    and @days_used == analysis.used.size
    and @excluded == analysis.excluded
    and @days_used + @excluded.size + @days_missing
      == @last_day.day_number() - @first_day.day_number() + 1
    and identical(@speed, analysis.speed)
    and @cautions == analysis.cautions()
    and identical(@seasons, analysis.seasons)
    and identical(@episodes, analysis.episodes)
    and identical(@found_jumps, analysis.found_jumps)
    and identical(@unexplained, analysis.unexplained)
}

pub fn write(analysis: Analysis) -> Text {
  // The line reads back with all of the findings, every episode and every excluded day.
  claim any summary: Summary { json.means(result, summary) and summary.is_of(analysis) }

  summary = Summary {
    station: analysis.station,
    first_day: analysis.first_day,
    last_day: analysis.last_day,
    days_used: analysis.used.size,
    days_missing: analysis.missing_days(),
    speed: analysis.speed,
    cautions: analysis.cautions(),
    seasons: analysis.seasons,
    episodes: analysis.episodes,
    found_jumps: analysis.found_jumps,
    unexplained: analysis.unexplained,
    excluded: analysis.excluded,
  }

  json.encode(summary) + "\n"
}
