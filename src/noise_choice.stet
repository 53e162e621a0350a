// Chooses the strengths of flicker and walk that best explain what a model leaves over.
import ./axes { Axes, each_axis }
import ./model { Model }
import ./noise { Filter, Noise }
import ./screening { Observation }
import ./series { Series }
import ./terms { Column }

// The strengths of noise that are tried.
const flickers: List<F64> = [0.0][..] + List.filled_by(11, step => 2.0.powi(step - 6))
const walks: List<F64> = [0.0][..] + List.filled_by(11, step => 4.0.powi(step - 7))

// The noise only changes if that lowers its score by this much, so that the rounds come to rest.
const min_noise_gain = 1.0

// Returns `start`, changed on each axis where another noise is clearly likelier. `used` are the
// days that the model was fitted to.
pub fn likelier_noise(start: Axes<Noise>, model: Model, used: [Observation]) -> Axes<Noise> {
  each_axis(axis => {
    likelier_on_axis(start.along(axis), model, used.map(each => each.position.along(axis)))
  })
}

// Tries every strength of flicker, and then every strength of walk with the best of those.
fn likelier_on_axis(start: Noise, model: Model, positions: Column) -> Noise {
  days = model.days.value
  columns = model.terms.flat_map(term => term.columns(days))
  with_flicker =
    likeliest(flickers.map(flicker => Noise { ..start, flicker }), days, positions, columns)
  best = likeliest(walks.map(walk => Noise { ..with_flicker, walk }), days, positions, columns)
  gain = score(start, days, positions, columns) - score(best, days, positions, columns)
  if gain > min_noise_gain { best } else { start }
}

fn likeliest(choices: [Noise], days: [F64], positions: Column, columns: [Column]) -> Noise {
  choices.min_by(noise => score(noise, days, positions, columns)) else panic("there are choices")
}

fn score(noise: Noise, days: [F64], positions: Column, columns: [Column]) -> F64 {
  var series = Series(Filter(days, noise), positions)
  for column in columns {
    if not series.add(column) { return F64.infinity() }
  }

  series.noise_score()
}
