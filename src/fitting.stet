// Chooses a record's terms and its noise. Each depends on the other, so they take turns.
import ./episodes { gather }
import ./events { Event }
import ./model { Model }
import ./screening { Observation }
import ./selection { choose }

// With fewer usable days, a station's noise can't be measured, and it isn't fitted.
pub const min_days = 10

// The strengths of flicker noise that are tried, as `noise.Filter` takes them.
const flickers: List<F64> = [0.0][..] + List.filled_by(11, step => 1.0.ldexp(step - 6))
const first_flicker = 0.25

// The choices nearly always agree by the third round. If they go on alternating, the last one
// stands.
const max_rounds = 6

pub fn fit(observations: [Observation], events: [Event]) -> Model {
  require observations.size >= min_days

  observed = observations.map(each => each.date)
  var flicker = first_flicker, round = 1
  loop {
    model = choose(Model(observations, flicker), gather(events, observed), observed)
    next_flicker = likeliest_flicker(observations, model)
    if next_flicker == flicker or round == max_rounds { return model }
    flicker = next_flicker
    round += 1
  }
}

fn likeliest_flicker(observations: [Observation], model: Model) -> F64 {
  flickers.min_by(flicker => {
    Model(observations, flicker).adding_all(model.terms[1..])?.noise_score() else F64.infinity()
  }) else panic("there are strengths to try")
}
