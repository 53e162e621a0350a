// Chooses a record's terms, its noise and its outliers. Each depends on the others, so they take
// turns.
import time { Date }
import ./axes { Axes, each_axis }
import ./bending { unbent }
import ./candidates { are_allowed }
import ./episodes { gather }
import ./events { Event }
import ./isolated
import ./model { Model }
import ./noise { Noise, typical_noise }
import ./noise_choice { likelier_noise }
import ./offsets { raw_positions, residuals_of }
import ./outliers { outliers }
import ./periods { spares_enough }
import ./screening { Observation }
import ./selection { choose }
import ./slow_slip { Tracing }
import ./strays { isolated_days }
import ./terms { settling_starts }

// With fewer usable days, a station's noise can't be measured, and it isn't fitted.
pub const min_days = 10

// If the choices are still changing after this many rounds, the last model stands.
const max_rounds = 6

// The model is fitted to all the usable days apart from `outliers`.
pub data Fit { model: Model, noise: Axes<Noise>, outliers: Set<Date>, tracing: Tracing }

// The model is fitted to exactly these days, in order, and has only the terms that their episodes
// allow.
pub spec fn is_model_of(model: Model, used: [Observation], events: [Event]) -> Bool {
  dates = used.map(each => each.date)
  identical(model.record, used)
    and dates.is_sorted()
    and are_allowed(model.terms, gather(events, dates))
}

pub proof fn curves_start_at_events(model: Model, used: [Observation], events: [Event]) {
  require is_model_of(model, used, events)
  claim every start in settling_starts(model.terms) {
    start.kind is :earthquake and events.has(start)
  }
}

pub fn fit(usable: [Observation], events: [Event]) -> Fit {
  require usable.size >= min_days
  claim spares_enough(result.outliers, usable.map(each => each.date), events)
  claim is_model_of(result.model, usable.filter(each => not result.outliers.has(each.date)), events)

  // The fit starts again whenever a trial clears an isolated day.
  lone_days = isolated_days(raw_positions(usable), events)
  var trusted = Set<Date>()
  loop {
    fitted = fit_in_rounds(usable, events, trusted)
    cleared = isolated.cleared(fitted, lone_days, usable, events)
    if cleared.is_empty() { return fitted }
    trusted.extend(cleared)
  }
}

// No day in `trusted` becomes an outlier.
fn fit_in_rounds(usable: [Observation], events: [Event], trusted: Set<Date>) -> Fit {
  claim spares_enough(result.outliers, usable.map(each => each.date), events)
  claim is_model_of(result.model, usable.filter(each => not result.outliers.has(each.date)), events)

  // The first look is at the raw positions, so that a wild one can't distort the first model.
  var left_out = outliers(raw_positions(usable), events, trusted)
  var noise = each_axis(_ => typical_noise), tracing = Tracing.unknown, round = 1
  loop {
    used = usable.filter(each => not left_out.has(each.date))
    model = best_model(used, noise, events, tracing)
    was_cut_short = tracing.learn_from(model, used, events)

    // Every day is judged again, so one that only looked stray, as in quick settling, comes back.
    next_left_out = outliers(residuals_of(unbent(model, used, noise), usable), events, trusted)
    next_noise = likelier_noise(noise, model, used)
    is_settled = next_noise == noise and next_left_out == left_out and not was_cut_short
    if is_settled or round == max_rounds {
      return Fit { model, noise, outliers: left_out, tracing }
    }

    left_out = next_left_out
    noise = next_noise
    round += 1
  }
}

pub fn best_model(
  used: [Observation],
  noise: Axes<Noise>,
  events: [Event],
  tracing: Tracing,
) -> Model {
  claim is_model_of(result, used, events)

  choose(Model(used, noise), used, gather(events, used.map(each => each.date)), tracing)
}
