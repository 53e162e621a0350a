// Fits a record with the jumps that its events lack. A large one spoils the model that the others
// are looked for in, so looking and fitting take turns.
import time { Date, days_between }
import ./events { Event }
import ./fitting { Fit, is_model_of, min_days, residuals_of }
import ./model { Model }
import ./screening { Observation }
import ./steps { min_days_beside, with_steps }
import ./terms { Term }
import ./tuning { tune }

// If the steps are still changing after this many rounds, the last fit stands.
const max_rounds = 6

// The other terms can take up much of a step in a gap that's longer than this.
const long_gap_days = 7

// The fit has a jump on each of the dates in `found`, which are in order.
pub data Search { fit: Fit, found: List<Date> }

pub fn search(usable: [Observation], events: [Event]) -> Search {
  require usable.size >= min_days

  plain = Search { fit: fitting.fit(usable, events), found: [] }
  var latest = copy plain, tried = List<Date>()
  for _ in 0..max_rounds {
    seen = look(latest, usable, events)
    if seen == tried or seen == latest.found { break }
    latest = confirmed(seen, usable, events) else plain
    tried = seen
  }

  latest
}

// Returns the steps in the record. Those that were found are judged again, now that the rest is
// better known.
fn look(latest: Search, usable: [Observation], events: [Event]) -> List<Date> {
  var model = copy latest.fit.model, jumps = latest.found.map(date => Term.jump(date))

  // A curve can bend to a step that's soon after its earthquake, and the drift can tilt to one in a
  // gap. So wherever a jump would help, the other terms are first fitted with it.
  suspects = steps.suspects(residuals_of(model, usable, without: jumps), events)
  for date in suspects.map(each => each.date) + gap_ends(usable, events) {
    if model.adding(:jump(date)) is some(larger) and larger.is_better_than(model) {
      model = larger
      jumps.push(:jump(date))
    }
  }

  steps.find(residuals_of(tune(model), usable, without: jumps), events)
}

// Returns the day that ends each long gap in which no event is listed.
fn gap_ends(usable: [Observation], events: [Event]) -> List<Date> {
  var ends = List<Date>()
  for at in 1..usable.size {
    (before, after) = (usable[at - 1].date, usable[at].date)
    if days_between(before, after) > long_gap_days
        and not events.any(event => before < event.date < after) {
      ends.push(after)
    }
  }

  ends
}

// Fits the steps, leaving out any that the fit doesn't bear out. Returns none if that's all of
// them.
fn confirmed(take found: List<Date>, usable: [Observation], events: [Event]) -> Search? {
  while not found.is_empty() {
    fit = fitting.fit(usable, with_steps(events, found))
    used = usable.filter(each => not fit.outliers.has(each.date)).map(each => each.date)
    sound =
      found.filter(date => is_clear(date, used, events, found) and is_needed(date, used, fit.model))
    if sound.size == found.size { return Search { fit, found } }
    found = sound
  }

  none
}

// Returns true if enough used days part the step from each event, each other step and both ends.
fn is_clear(step: Date, used: [Date], events: [Event], found: [Date]) -> Bool {
  others = events.map(event => event.date) + found.filter(date => date != step)
  edges = others.map(date => count_before(used, date)) + [0, used.size]
  edges.all(edge => (edge - count_before(used, step)).abs() >= min_days_beside)
}

// Noise has every day of the record in which to mimic an unlisted jump, and only one for a listed
// jump. So this has to earn more than its price, and the more so the less of the time it could
// hide.
fn is_needed(step: Date, used: [Date], model: Model) -> Bool {
  at = model.terms.find(:jump(step)) else return false
  after = count_before(used, step)
  chances = F64(days_between(used[0], used[used.size - 1]))
    / F64(days_between(used[after - 1], used[after]))
  model.score_without(at) - model.score() >= 2 * chances.ln()
}

fn count_before(used: [Date], date: Date) -> Size { used.count(each => each < date) }
