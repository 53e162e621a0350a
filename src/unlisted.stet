// Fits a record with the jumps that its events lack. A large one spoils the model that the others
// are looked for in, so looking and fitting take turns.
import time { Date, days_between }
import ./candidates
import ./dates { count_before, gap_days, max_short_gap }
import ./events { Event }
import ./fitting { Fit, is_model_of, min_days }
import ./model { Model }
import ./offsets { raw_positions, residuals_of }
import ./periods { fewer_events_need_no_more, spares_enough }
import ./screening { Observation }
import ./steps { min_days_beside, with_steps }
import ./terms { Term }
import ./tuning { tune }

// If the steps are still changing after this many rounds, the last fit stands.
const max_rounds = 6

// The other terms can take up much of a step in a gap of this many days or more, and so hide it.
const min_hiding_gap = 7

// The first look takes only changes of this many scatters, since a false step would waste a fit.
const min_first_size = 6.5

// If its steps in outages take up more of the record than this share, it keeps only one of them.
const max_first_share = 0.25

// Short campaigns say little about the noise between them. So a step's price rises by this for each
// time that its gap is as long as all of the used days.
const price_of_unseen = 2.0

// The fit has a jump on each of the dates in `found`, which are in order.
pub data Search { fit: Fit, found: List<Date> }

// The fit is what it would be if the found jumps were listed, and each of them stands clear.
pub spec fn Search.is_of(self, usable: [Observation], events: [Event]) -> Bool {
  used = usable.filter(each => not @fit.outliers.has(each.date))
  spares_enough(@fit.outliers, usable.map(each => each.date), events)
    and is_model_of(@fit.model, used, with_steps(events, @found))
    and are_clear(@found, used.map(each => each.date), events)
    and every step in @found { @fit.model.terms.has(:jump(step)) }
}

pub spec fn are_clear(found: [Date], used: [Date], events: [Event]) -> Bool {
  every step in found { has_six_days_clear(step, used, events, found) }
}

// Six used days lie between the step and each end, each event and each other step. This doesn't
// share `min_days_beside`, on purpose.
spec fn has_six_days_clear(step: Date, used: [Date], events: [Event], found: [Date]) -> Bool {
  before = used.count(date => date < step)
  6 <= before <= used.size - 6
    and (every event in events { (used.count(date => date < event.date) - before).abs() >= 6 })
    and (every other in found {
      other == step or (used.count(date => date < other) - before).abs() >= 6
    })
}

pub fn search(usable: [Observation], events: [Event]) -> Search {
  require usable.size >= min_days
  claim result.is_of(usable, events)

  var tried = first_look(usable, events)
  var latest = confirmed(tried, usable, events)
  for _ in 1..max_rounds {
    seen = look(latest, usable, events)
    if seen == tried or seen == latest.found { break }
    latest = confirmed(seen, usable, events)
    tried = seen
  }

  latest
}

// Returns the plain steps in the raw positions. A fit that lacks a large jump is slow, since it
// tries to make up for it with curves.
fn first_look(usable: [Observation], events: [Event]) -> List<Date> {
  dates = usable.map(each => each.date)
  found = steps.find(raw_positions(usable), events, min_size: min_first_size)

  // Drift makes a step of every outage, and several of those could take its place.
  in_outages = found.filter(step => is_in_outage(step, dates))
  if in_outages.sum(step => share_of_time(step, dates)) <= max_first_share { return found }
  longest = in_outages.max_by(step => days_across(step, dates))
  found.filter(step => step == longest or not in_outages.has(step))
}

// An outage is a long gap, or one that's a day too short to be long.
fn is_in_outage(step: Date, dates: [Date]) -> Bool {
  after = count_before(dates, step)
  gap_days(dates[after - 1], dates[after]) >= max_short_gap
}

// Returns the steps in the record. Those that were found are judged again, now that the rest is
// better known.
fn look(latest: Search, usable: [Observation], events: [Event]) -> List<Date> {
  var model = copy latest.fit.model, jumps = latest.found.map(date => Term.jump(date))

  // A curve can bend to a step that's soon after its earthquake, and the drift can tilt to one in a
  // gap. So wherever a jump would help, the other terms are first fitted with it.
  suspects = steps.suspects(residuals_of(model, usable, without: jumps), events)
  dates = usable.map(each => each.date)
  gaps = hiding_gap_ends(dates)
  for date in suspects.map(each => each.date) + gaps {
    if model.adding(:jump(date)) is some(larger) and larger.is_better_than(model) {
      model = larger
      jumps.push(:jump(date))
    }
  }

  // A whole fit is slow, so a step that this model has no use for doesn't get one. One in a gap
  // that could hide it does, since it may have passed for wandering noise.
  tuned = tune(model)
  steps.find(residuals_of(tuned, usable, without: jumps), events)
    .filter(date => gaps.has(date) or is_needed(date, dates, tuned.adding(:jump(date)) else tuned))
}

// Returns the day that ends each gap that could hide a step.
fn hiding_gap_ends(dates: [Date]) -> List<Date> {
  List
    .filled_by(dates.size - 1, at => (dates[at], dates[at + 1]))
    .filter(((before, after)) => gap_days(before, after) >= min_hiding_gap)
    .map(((_, after)) => after)
}

// Fits the steps, leaving out any that the fit doesn't bear out.
fn confirmed(take found: List<Date>, usable: [Observation], events: [Event]) -> Search {
  claim result.is_of(usable, events)

  loop {
    all = with_steps(events, found)
    fit = fitting.fit(usable, all)
    proof fewer_events_need_no_more(fit.outliers, usable.map(each => each.date), events, all)
    used = usable.filter(each => not fit.outliers.has(each.date)).map(each => each.date)
    sound = sound_steps(found, used, events, fit.model)
    if sound == found { return Search { fit, found } }
    found = sound
  }
}

fn sound_steps(found: [Date], used: [Date], events: [Event], model: Model) -> List<Date> {
  claim every step in result {
    has_six_days_clear(step, used, events, found) and model.terms.has(:jump(step))
  }

  found
    .filter(step => model.terms.has(:jump(step)) and is_clear(step, used, events, found))
    .filter(step => is_needed(step, used, model))
}

// Returns true if enough used days part the step from both ends, each event and each other step.
fn is_clear(step: Date, used: [Date], events: [Event], found: [Date]) -> Bool {
  require used.is_sorted()
  claim result == has_six_days_clear(step, used, events, found)

  before = count_before(used, step)
  min_days_beside <= before <= used.size - min_days_beside
    and events.all(event => (count_before(used, event.date) - before).abs() >= min_days_beside)
    and found.all(
      other => other == step or (count_before(used, other) - before).abs() >= min_days_beside
    )
}

// Returns true if the model has the step's jump, and would be clearly worse without it.
fn is_needed(step: Date, used: [Date], model: Model) -> Bool {
  gap = model.days_before(step)
  at = model.terms.find_where(term => term is :jump(date) and model.days_before(date) == gap)
    else return false

  // Between a few campaigns, a jump could stand in for a dropped sway, or for one in another gap.
  has_year = candidates.list([], used).has(:sway(:annual))
  swaying = (if has_year { model.adding(:sway(:annual)) } else { none }) else model
  without = swaying.removing(at)
  moved = hiding_gap_ends(used)
    .filter(date => model.days_before(date) != gap)
    .filter_map(date => without.adding(:jump(date))?.score())
  limit = swaying.score() + surcharge(step, used)
  without.score() >= limit and moved.all(score => score >= limit)
}

// Noise has every day of the record in which to mimic an unlisted jump, and only one for a listed
// jump. So it has to earn more than its price, and the more so the less of the time it could hide
// in.
fn surcharge(step: Date, used: [Date]) -> F64 {
  unseen = F64(days_across(step, used)) / F64(used.size)
  price_of_unseen * unseen - 2 * share_of_time(step, used).ln()
}

fn share_of_time(step: Date, dates: [Date]) -> F64 {
  F64(days_across(step, dates)) / F64(days_between(dates[0], dates[dates.size - 1]))
}

fn days_across(step: Date, dates: [Date]) -> Int {
  after = count_before(dates, step)
  days_between(dates[after - 1], dates[after])
}
