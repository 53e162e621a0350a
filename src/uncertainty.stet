// Widens a model's errors where the record leaves a settling curve in doubt.
//
// The model's own errors take each size to change in step with the time constants. That fails if
// the first months of settling weren't observed: a far quicker curve may then fit nearly as well,
// with a very different jump. And a curve from another earthquake in the same gap fits exactly as
// well, again with a different jump.
import ./axes { Vector, each_axis }
import ./events { Earthquake }
import ./model { Estimate, FittedTerm, Model }
import ./terms { Curve }
import ./tuning { max_time_constant, min_time_constant }

// The record rules out a curve that's more standard errors than this from the best.
const max_distance = 5.0

// The fit with one curve changed. It has a size for each column of each term, and is worse than
// the best fit by `distance` standard errors, which is at least 1.
type Rival { sizes: List<List<Vector>>, distance: F64 }

// Returns the model's terms, with errors so wide that no rival is further off than its distance.
// `earthquakes` are all those that may have settled.
pub fn estimates(model: Model, earthquakes: [Earthquake]) -> List<FittedTerm> {
  claim identical(result.map(each => each.term), model.terms)

  rivals =
    List.filled_by(model.terms.size, at => rivals_of(model, at, earthquakes)).flat_map(each => each)
  fitted = model.fitted_terms()
  List.filled_by(fitted.size, at => FittedTerm {
    term: fitted[at].term,
    sizes: List.filled_by(fitted[at].sizes.size, column => {
      var estimate = fitted[at].sizes[column]
      for rival in rivals {
        estimate = widened(estimate, rival.sizes[at][column], rival.distance)
      }

      estimate
    }),
  })
}

fn widened(estimate: Estimate, rival_size: Vector, distance: F64) -> Estimate {
  error = each_axis(axis => {
    difference = (rival_size.along(axis) - estimate.value.along(axis)).abs()
    max(estimate.error.along(axis), difference / distance)
  })

  Estimate { ..estimate, error }
}

// Starts the curve at `at` from each earthquake in turn. Then halves its time constant, and doubles
// it, for as long as the record allows.
fn rivals_of(model: Model, at: Int, earthquakes: [Earthquake]) -> List<Rival> {
  :settling(curve) = model.terms[at] else return []
  without = model.removing(at)
  var rivals = List<Rival>()
  for earthquake in earthquakes {
    closest = curve.time_constant_from(earthquake.date).clamp(min_time_constant, max_time_constant)
    for (first, factor) in [(closest, 0.5), (2 * closest, 2.0)] {
      var time_constant = first
      while min_time_constant <= time_constant <= max_time_constant {
        changed = without.adding(:settling(Curve { earthquake, time_constant })) else break
        distance = max(changed.score() - model.score(), 1).sqrt()
        if distance > max_distance { break }

        // The changed curve was added last, so its size has to go back to its place.
        var sizes = all_sizes(changed)
        sizes.insert(at, sizes.pop() else panic("the curve was added"))
        rivals.push(Rival { sizes, distance })
        time_constant *= factor
      }
    }
  }

  rivals
}

fn all_sizes(model: Model) -> List<List<Vector>> {
  List.filled_by(model.terms.size, at => {
    List.filled_by(model.terms[at].column_count(), column => model.size(at, column))
  })
}
