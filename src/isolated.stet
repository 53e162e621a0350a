// Gives a trial to each outlier that has few close neighbors. A model that was fitted without such
// a day may just be a poor guide to it, as it is years before the other days or right after an
// earthquake. Those are the days that have most to tell.
import time { Date }
import ./events { Event }
import ./fitting { Fit, best_model }
import ./screening { Observation }

// An isolated day is an outlier only if it raises the best score by this much more than an ordinary
// day would. That's the cost of a day that's 5 standard errors from its prediction.
const max_surprise = 25.0

// Returns the fit's outliers that are among the `isolated` days, and that pass their trial.
pub fn cleared(
  fit: Fit,
  isolated: Set<Date>,
  usable: [Observation],
  events: [Event],
) -> List<Date> {
  fit.outliers.intersection(isolated)
    .keys()
    .filter(date => can_be_explained(date, fit, usable, events))
}

// Returns true if some model has room for this outlier, under the noise that the other days show.
fn can_be_explained(outlier: Date, fit: Fit, usable: [Observation], events: [Event]) -> Bool {
  days = usable.filter(each => each.date == outlier or not fit.outliers.has(each.date))
  rise = best_model(days, fit.noise, events, fit.tracing).score() - fit.model.score()
  rise - fit.model.score_per_day() <= max_surprise
}
