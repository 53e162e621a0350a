// Between short visits, a sway can supply the creep within each one. That frees the drift to take a
// jump's place, with a fit that's just as good, so the score alone would leave the choice to noise.
import ./axes { Axis, Vector }
import ./candidates { belongs }
import ./episodes { Episode }
import ./model { Model }
import ./moves { follows }
import ./screening { Observation }
import ./selection { searched }
import ./slow_slip { Tracing }
import ./terms { Term }

// A real sway seldom carries a station faster than this, in millimeters a year.
const max_sway_speed = 50.0

// Searches again without each false sway that's chosen, until the model has none.
pub fn searched_without(
  drift_only: Model,
  used: [Observation],
  take all: List<Term>,
  cuts: [Term],
  episodes: [Episode],
  tracing: Tracing,
) -> Model {
  proved require every term in all { belongs(term, episodes) }
  proved require every term in cuts { belongs(term, episodes) }
  claim follows(result, drift_only, episodes)

  loop {
    model = searched(drift_only, used, all, cuts, episodes, tracing)
    sway = model.terms.first_where(term => is_false_sway(term, model, cuts)) else return model
    all = all.filter(term => term != sway)
  }
}

// Returns true if `term` is a sway that the model needs only because it lacks some of `jumps`.
fn is_false_sway(term: Term, model: Model, jumps: [Term]) -> Bool {
  if term is not :sway(_) { return false }
  without = model.removing(model.terms.find(term) else panic("the term is the model's"))
  lacking = jumps.filter(jump => not model.terms.has(jump))
  replaces_one = lacking.any(jump => {
    without.adding(jump) is some(rival)
      and rival.is_better_than(without)
      and improved(rival, term) is none
  })

  replaces_one or (without.adding_all(lacking) is some(rival) and hides_speed(term, model, rival))
}

// A sway that saves several jumps is usually real. But it isn't if the visits, with those jumps in
// `rival`, show a speed that's further from the model's than a sway could explain.
fn hides_speed(sway: Term, model: Model, rival: Model) -> Bool {
  shown = rival.fitted_terms()[0].sizes[1]
  swaying = speed(improved(rival, sway) else rival)
  Axis.all.any(axis => {
    apart = (speed(model).along(axis) - shown.value.along(axis)).abs()
    apart > max_sway_speed + 3 * shown.error.along(axis)
      and (swaying.along(axis) - shown.value.along(axis)).abs() < apart / 2
  })
}

// Returns the model with the term, if that earns its place.
fn improved(model: Model, term: Term) -> Model? { (try model.adding(term)).if_better_than(model) }

fn speed(model: Model) -> Vector { model.size(0, column: 1) }
