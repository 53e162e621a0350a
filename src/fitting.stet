// Chooses a record's terms, its noise and its outliers. Each depends on the others, so they take
// turns.
import time { Date }
import ./axes { each_axis }
import ./episodes { gather }
import ./events { Event }
import ./model { Model }
import ./noise { Filter }
import ./residuals { Residual, outliers }
import ./screening { Observation }
import ./selection { choose }
import ./series { Series }
import ./terms { Column, day_number }

// With fewer usable days, a station's noise can't be measured, and it isn't fitted.
pub const min_days = 10

// The strengths of flicker noise that are tried, as `noise.Filter` takes them.
const flickers: List<F64> = [0.0][..] + List.filled_by(11, step => 1.0.ldexp(step - 6))
const first_flicker = 0.25

// The choices nearly always agree by the third round. If they go on alternating, the last one
// stands.
const max_rounds = 6

// The model is fitted to all the usable days apart from `outliers`.
pub data Fit { model: Model, outliers: Set<Date> }

pub fn fit(usable: [Observation], events: [Event]) -> Fit {
  require usable.size >= min_days

  // The first look is at the raw positions, so that a wild one can't distort the first model.
  var strays =
    outliers(usable.map(each => Residual { date: each.date, offset: each.position }), events)
  var flicker = each_axis(_ => first_flicker), round = 1
  loop {
    used = usable.filter(each => not strays.has(each.date))
    observed = used.map(each => each.date)
    model = choose(Model(used, flicker), gather(events, observed), observed)

    // Every day is judged again, so one that only looked stray, as in quick settling, comes back.
    next_strays = outliers(residuals_of(model, usable), events)
    next_flicker =
      each_axis(axis => likeliest_flicker(model, used.map(each => each.position.along(axis))))
    if (next_flicker == flicker and next_strays == strays) or round == max_rounds {
      return Fit { model, outliers: strays }
    }

    strays = next_strays
    flicker = next_flicker
    round += 1
  }
}

pub fn residuals_of(model: Model, observations: [Observation]) -> List<Residual> {
  modeled = model.motion(observations.map(each => day_number(each.date)), _ => true)
  List.filled_by(observations.size, at => Residual {
    date: observations[at].date,
    offset: each_axis(axis => observations[at].position.along(axis) - modeled[at].along(axis)),
  })
}

fn likeliest_flicker(model: Model, positions: Column) -> F64 {
  columns = model.terms.flat_map(term => term.columns(model.days.value))
  flickers.min_by(flicker => {
    var series = Series(Filter(model.days.value, flicker), positions)
    for column in columns {
      if not series.add(column) { return F64.infinity() }
    }

    series.noise_score()
  }) else panic("there are strengths to try")
}
