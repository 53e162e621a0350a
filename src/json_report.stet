// The text report's findings for other programs, as one line of JSON for each station.
import json { Json }
import time { Date }
import ./analysis { Analysis }
import ./findings { EpisodeFinding, SeasonFinding }
import ./model { Estimate }
import ./residuals { Stretch }
import ./screening { Exclusion }

data Summary {
  station: Text,
  first_day: Date,
  last_day: Date,
  days_used: Int,
  days_missing: Int,
  speed: Estimate?,
  seasons: List<SeasonFinding>,
  episodes: List<EpisodeFinding>,
  unexplained: List<Stretch>,
  excluded: List<Exclusion>,
}

Summary is Json

pub fn write(analysis: Analysis) -> Text {
  // The line reads back with every episode and every excluded day.
  claim any summary: Summary {
    json.means(result, summary)
      and summary.station == analysis.station
      and summary.days_used == analysis.used.size
      and identical(summary.speed, analysis.speed)
      and identical(summary.episodes, analysis.episodes)
      and summary.excluded == analysis.excluded
  }

  summary = Summary {
    station: analysis.station,
    first_day: analysis.first_day,
    last_day: analysis.last_day,
    days_used: analysis.used.size,
    days_missing: analysis.missing_days(),
    speed: analysis.speed,
    seasons: analysis.seasons,
    episodes: analysis.episodes,
    unexplained: analysis.unexplained,
    excluded: analysis.excluded,
  }

  line = json.encode(summary) + "\n"
  prove json.means(line, summary)
  line
}
