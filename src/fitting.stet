// Chooses a record's terms, its noise and its outliers. Each depends on the others, so they take
// turns.
import time { Date }
import ./axes { Axes, each_axis }
import ./candidates { are_allowed }
import ./episodes { gather }
import ./events { Earthquake, Event }
import ./model { Model }
import ./noise { Filter, Noise }
import ./periods { spares_enough }
import ./quiet { is_quiet }
import ./residuals { Residual, isolated_days, outliers, stretches }
import ./screening { Observation }
import ./selection { choose }
import ./series { Series }
import ./terms { Column, Term, day_number, settling_starts }
import ./tuning { tune_last }

// With fewer usable days, a station's noise can't be measured, and it isn't fitted.
pub const min_days = 10

// The strengths of noise that are tried.
const flickers: List<F64> = [0.0][..] + List.filled_by(11, step => 2.0.powi(step - 6))
const walks: List<F64> = [0.0][..] + List.filled_by(11, step => 4.0.powi(step - 7))

// This is about what real stations show.
const first_noise = Noise { flicker: 0.25, walk: 0 }

// The noise only changes if that lowers its score by this much, so that the rounds come to rest.
const min_noise_gain = 1.0

// If the choices are still changing after this many rounds, the last model stands.
const max_rounds = 6

// It's slow to perfect a model with this many curves.
const many_curves = 4

// An isolated day is an outlier only if it raises the best score by this much more than an ordinary
// day would. That's the cost of a day that's 5 standard errors from its prediction.
const max_surprise = 25.0

// Only this many days after an earthquake can bend a curve their way. Later ones are outvoted.
const bendable_days = 3

// The model is fitted to all the usable days apart from `outliers`, with no curve from `barred`.
pub data Fit {
  model: Model,
  noise: Axes<Noise>,
  outliers: Set<Date>,
  barred: List<Earthquake> = [],
}

// The model is fitted to exactly these days, and has only the terms that their episodes allow.
pub spec fn is_model_of(model: Model, used: [Observation], events: [Event]) -> Bool {
  identical(model.record, used)
    and are_allowed(model.terms, gather(events, used.map(each => each.date)))
}

pub proof fn curves_start_at_events(model: Model, used: [Observation], events: [Event]) {
  require is_model_of(model, used, events)
  claim every start in settling_starts(model.terms) {
    start.kind is :earthquake and events.has(start)
  }
}

pub fn fit(usable: [Observation], events: [Event]) -> Fit {
  require usable.size >= min_days
  claim spares_enough(result.outliers, usable.map(each => each.date), events)
  claim is_model_of(result.model, usable.filter(each => not result.outliers.has(each.date)), events)

  // A model that was fitted without an isolated day may just be a poor guide to it, as it is years
  // before the other days or right after an earthquake. Those are the days that have most to tell,
  // so each one that looks stray gets a trial.
  isolated = isolated_days(raw_positions(usable), events)
  var trusted = Set<Date>()
  loop {
    fitted = fit_in_rounds(usable, events, trusted)
    cleared = fitted.outliers.intersection(isolated)
      .filter(date => can_be_explained(date, fitted, usable, events))

    if cleared.is_empty() { return fitted }
    trusted.add_all(cleared)
  }
}

// Returns true if some model has room for this outlier, under the noise that the other days show.
fn can_be_explained(outlier: Date, fit: Fit, usable: [Observation], events: [Event]) -> Bool {
  days = usable.filter(each => each.date == outlier or not fit.outliers.has(each.date))
  rise = best_model(days, fit.noise, events, fit.barred).score() - fit.model.score()
  rise - fit.model.score_per_day() <= max_surprise
}

// No day in `trusted` becomes an outlier.
fn fit_in_rounds(usable: [Observation], events: [Event], trusted: Set<Date>) -> Fit {
  claim spares_enough(result.outliers, usable.map(each => each.date), events)
  claim is_model_of(result.model, usable.filter(each => not result.outliers.has(each.date)), events)

  // The first look is at the raw positions, so that a wild one can't distort the first model.
  var strays = outliers(raw_positions(usable), events, trusted)
  var noise = each_axis(_ => first_noise), barred = List<Earthquake>(), round = 1
  loop {
    used = usable.filter(each => not strays.has(each.date))
    model = best_model(used, noise, events, barred, is_first: round == 1)
    is_draft = round == 1 and is_rough(model, used)
    if is_draft { barred = blamed_for_slip(model, used, events) }

    // Every day is judged again, so one that only looked stray, as in quick settling, comes back.
    next_strays = outliers(residuals_of(unbent(model, used, noise), usable), events, trusted)
    next_noise = each_axis(axis => {
      likelier_noise(noise.along(axis), model, used.map(each => each.position.along(axis)))
    })

    if (next_noise == noise and next_strays == strays and not is_draft) or round == max_rounds {
      return Fit { model, noise, outliers: strays, barred }
    }

    strays = next_strays
    noise = next_noise
    round += 1
  }
}

// Returns the model that outliers are judged by. A second curve can bend to a bad day soon after
// its earthquake, and so hide it. If the other days need only one curve, their model is the judge.
fn unbent(model: Model, used: [Observation], noise: Axes<Noise>) -> Model {
  for (a, b) in model.pairs() {
    suspects = used[model.days_before(model.curve(a).earthquake.date)..].first_items(bendable_days)
    fits = suspects.filter_map(suspect => {
      others = used.filter(each => each.date != suspect.date)
      with_one_curve(Model(others, noise), model, a, b).map(simpler => (simpler, copy others))
    })

    if fits.min_by(((simpler, _)) => simpler.score()) is some((simpler, others)) {
      return unbent(simpler, others, noise)
    }
  }

  model
}

// Gives `drift_only` the model's terms, with one curve for the pair at `a` and `b`. Returns none if
// its record supports both.
fn with_one_curve(drift_only: Model, model: Model, a: Int, b: Int) -> Model? {
  pair = [model.terms[a], model.terms[b]]
  kept = try drift_only.adding_all(model.terms[1..].filter(term => not pair.has(term)))

  // With a day left out, the pair might be taken for a jump, unless it has one.
  rest = kept.adding(:jump(model.curve(a).earthquake.date)) else kept
  single =
    try pair.filter_map(term => tune_last(try rest.adding(term), 1)).min_by(each => each.score())
  if rest.adding_all(pair) is some(both) and tune_last(both, 2).is_better_than(single) {
    none
  } else {
    single
  }
}

fn best_model(
  used: [Observation],
  noise: Axes<Noise>,
  events: [Event],
  barred: [Earthquake] = [],
  is_first: Bool = false,
) -> Model {
  claim is_model_of(result, used, events)

  observed = used.map(each => each.date)
  episodes = gather(events, observed)

  // The first model only serves to measure the noise, and none is right once slip has been traced.
  may_be_rough = is_first or not barred.is_empty()
  choose(
    Model(used, noise),
    episodes,
    observed,
    barred,
    model => may_be_rough and is_rough(model, used),
  )
}

// Returns true if the model has many curves and still leaves unexplained motion. Perfecting it can
// take many minutes, as the curves chase that motion.
fn is_rough(model: Model, used: [Observation]) -> Bool {
  model.curve_count() >= many_curves and not stretches(residuals_of(model, used)).is_empty()
}

// Returns the quiet earthquakes, if a rough model gave them many curves. They would go on tracing
// its unexplained motion under any noise, and the speed would bend to them.
fn blamed_for_slip(rough: Model, used: [Observation], events: [Event]) -> List<Earthquake> {
  positions = raw_positions(used)
  quiet = events.filter_map(each => Earthquake.of(each)).filter(each => is_quiet(each, positions))
  if rough.terms.count(term => term.starts_at_any(quiet)) >= many_curves { quiet } else { [] }
}

pub fn raw_positions(observations: [Observation]) -> List<Residual> {
  claim result.map(day => day.date) == observations.map(each => each.date)

  observations.map(each => Residual { date: each.date, offset: each.position })
}

// The motion of the terms in `without` is left in the residuals.
pub fn residuals_of(
  model: Model,
  observations: [Observation],
  without: [Term] = [],
) -> List<Residual> {
  claim result.map(day => day.date) == observations.map(each => each.date)

  days = observations.map(each => day_number(each.date))
  modeled = model.motion(days, term => not without.has(term))
  List.filled_by(observations.size, at => Residual {
    date: observations[at].date,
    offset: each_axis(axis => observations[at].position.along(axis) - modeled[at].along(axis)),
  })
}

// Tries every strength of flicker, and then every strength of walk with the best of those.
fn likelier_noise(start: Noise, model: Model, positions: Column) -> Noise {
  days = model.days.value
  columns = model.terms.flat_map(term => term.columns(days))
  with_flicker =
    likeliest(flickers.map(flicker => Noise { ..start, flicker }), days, positions, columns)
  best = likeliest(walks.map(walk => Noise { ..with_flicker, walk }), days, positions, columns)
  gain = score(start, days, positions, columns) - score(best, days, positions, columns)
  if gain > min_noise_gain { best } else { start }
}

fn likeliest(choices: [Noise], days: [F64], positions: Column, columns: [Column]) -> Noise {
  choices.min_by(noise => score(noise, days, positions, columns)) else panic("there are choices")
}

fn score(noise: Noise, days: [F64], positions: Column, columns: [Column]) -> F64 {
  var series = Series(Filter(days, noise), positions)
  for column in columns {
    if not series.add(column) { return F64.infinity() }
  }

  series.noise_score()
}
