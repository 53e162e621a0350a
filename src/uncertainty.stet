// Widens a model's errors where the record leaves a settling curve in doubt.
//
// The model's own errors take each size to change in step with the time constants. That fails if
// the first months of settling weren't observed: a far quicker curve may then fit nearly as well,
// with a very different jump. And a curve from another earthquake in the same gap fits exactly as
// well, again with a different jump. Two curves in one episode can also make up for each other.
import ./axes { Vector, each_axis }
import ./events { Earthquake }
import ./model { Estimate, FittedTerm, Model }
import ./terms { Curve }
import ./tuning { max_time_constant, min_time_constant, tune_last }

// The record rules out a curve that's more standard errors than this from the best.
const max_distance = 5.0

// The fit with its curves changed. It has a size for each column of each term, and is worse than
// the best fit by `distance` standard errors, which is at least 1.
type Rival { sizes: List<List<Vector>>, distance: F64 }

// Returns the model's terms, with errors so wide that no rival is further off than its distance.
// `earthquakes` are all those that may have settled.
pub fn estimates(model: Model, earthquakes: [Earthquake]) -> List<FittedTerm> {
  claim identical(result.map(each => each.term), model.terms)

  paired = model.pairs().flat_map(((a, b)) => [(a, b), (b, a)][..])
  rivals = List
      .filled_by(model.terms.size, at => rivals_of(model, at, earthquakes))
      .flat_map(each => each)
    + paired.flat_map(((at, partner)) => rivals_of_pair(model, at, partner, earthquakes))

  // The model's own errors know of no limit to a time constant, and can run to kilometers if one of
  // a pair is loose. The rivals show that doubt instead.
  loose = paired.filter(((at, partner)) => is_loose(model, at, partner)).map(((at, _)) => at)
  fitted = model.fitted_terms(held: loose)
  List.filled_by(fitted.size, at => FittedTerm {
    term: fitted[at].term,
    sizes: List.filled_by(fitted[at].sizes.size, column => {
      var estimate = fitted[at].sizes[column]
      for rival in rivals {
        estimate = widened(estimate, rival.sizes[at][column], rival.distance)
      }

      estimate
    }),
  })
}

fn widened(estimate: Estimate, rival_size: Vector, distance: F64) -> Estimate {
  error = each_axis(axis => {
    difference = (rival_size.along(axis) - estimate.value.along(axis)).abs()
    max(estimate.error.along(axis), difference / distance)
  })

  Estimate { ..estimate, error }
}

// Starts the curve at `at` from each earthquake in turn, and leaves the other curves as they are.
fn rivals_of(model: Model, at: Int, earthquakes: [Earthquake]) -> List<Rival> {
  :settling(curve) = model.terms[at] else return []
  without = model.removing(at)
  earthquakes.flat_map(earthquake => {
    scan(model, ladders(restarted(curve, earthquake)), [at], time_constant => {
      without.adding(:settling(Curve { earthquake, time_constant }))
    })
  })
}

// Starts each curve of a pair from either one's earthquake, and from the episode's first and last.
// Those give the extremes, and a long outage has too many to try every two.
fn rivals_of_pair(model: Model, at: Int, partner: Int, earthquakes: [Earthquake]) -> List<Rival> {
  (curve, other) = (model.curve(at), model.curve(partner))
  gap = model.days_before(curve.earthquake.date)
  all = earthquakes.filter(each => model.days_before(each.date) == gap).sorted_by(each => each.date)
  starts =
    Set.of(all.first_items(1) + all.last_items(1) + [curve.earthquake, other.earthquake]).keys()
  starts.flat_map(start => starts.flat_map(other_start => {
    moved = restarted(curve, start)
    scan_pair(model, at, moved, partner, restarted(other, other_start), full_ladders(moved))
  }))
}

// Returns true if the record allows the curve at `at` to be at least twice as quick or as slow.
fn is_loose(model: Model, at: Int, partner: Int) -> Bool {
  curve = model.curve(at)
  scan_pair(model, at, curve, partner, model.curve(partner), ladders(curve)).size > 1
}

// Scans `curve` in the place `at`, while `other`, in its partner's, is tuned to make up for it.
fn scan_pair(
  model: Model,
  at: Int,
  curve: Curve,
  partner: Int,
  other: Curve,
  steps: [List<F64>],
) -> List<Rival> {
  without = model.removing(max(at, partner)).removing(min(at, partner))
  scan(model, steps, [at, partner], time_constant => {
    // With the model's own shapes, the sizes can't grow, even if the new starts make them twins.
    both = without.adding_all(
      [:settling(Curve { ..curve, time_constant }), :settling(other)],
      allows_twins: time_constant == curve.time_constant,
    )

    tune_last(try both, 1)
  })
}

// Returns the curve from `earthquake` that's most like `curve`.
fn restarted(curve: Curve, earthquake: Earthquake) -> Curve {
  time_constant = curve.time_constant_from(earthquake.date)
  Curve { earthquake, time_constant: time_constant.clamp(min_time_constant, max_time_constant) }
}

// Returns the curve's time constant and its halves, and then its doubles, within the limits.
fn ladders(curve: Curve) -> List<List<F64>> {
  [(curve.time_constant, 0.5), (2 * curve.time_constant, 2.0)][..].map(((first, factor)) => {
    var steps = List<F64>(), time_constant = first
    while min_time_constant <= time_constant <= max_time_constant {
      steps.push(time_constant)
      time_constant *= factor
    }

    steps
  })
}

// Returns the same, each ending at its limit. A pair may have no other errors to cover the rest.
fn full_ladders(curve: Curve) -> List<List<F64>> {
  [halves, doubles] = ladders(curve) else panic("there are two")
  [halves + [min_time_constant], doubles + [max_time_constant]]
}

// Follows each ladder of time constants for as long as the record allows. `refit` returns the model
// with new curves for those at `moved`, which come last.
fn scan(model: Model, steps: [List<F64>], moved: [Int], refit: fn(F64) -> Model?) -> List<Rival> {
  var rivals = List<Rival>()
  for ladder in steps {
    for time_constant in ladder {
      changed = refit(time_constant) else continue
      distance = max(changed.score() - model.score(), 1).sqrt()
      if distance > max_distance { break }
      rivals.push(Rival { sizes: sizes_in_place(changed, moved), distance })
    }
  }

  rivals
}

// Returns the sizes of `changed`, with those of its last terms put back at `moved`.
fn sizes_in_place(changed: Model, moved: [Int]) -> List<List<Vector>> {
  places = List.filled_by(changed.terms.size, at => at).filter(at => not moved.has(at)) + moved
  var sizes = List.filled(places.size, List<Vector>())
  for at, term in changed.terms {
    sizes[places[at]] = List.filled_by(term.column_count(), column => changed.size(at, column))
  }

  sizes
}
