import math { dot }

fn wandering(noise: Noise, days_apart: F64) -> F64 {
  noise.flicker * memories[..4].sum(memory => (-days_apart / memory).exp())
    + noise.walk * walk_memory / 2 * (-days_apart / walk_memory).exp()
}

// The Cholesky factor of the whole covariance matrix, which the filter avoids building.
fn plain_factor(days: [F64], noise: Noise) -> List<List<F64>> {
  var factor = List<List<F64>>()
  for i, day in days {
    var row = List<F64>()
    for j in 0..i {
      covariance = wandering(noise, day - days[j])
      row.push((covariance - dot(row, factor[j][..j])) / factor[j][j])
    }

    row.push((1 + wandering(noise, 0) - dot(row, row)).sqrt())
    factor.push(row)
  }

  factor
}

test "the filter matches the covariance matrix, whatever the gaps" (record: List<(u16, i8)>) {
  var days = List<F64>(), day = 0.0
  for (gap, _) in record {
    day += 1 + F64(gap)
    days.push(day)
  }

  values = record.map(((_, value)) => F64(value))
  noise = Noise { flicker: each(0.0, 0.25, 16.0), walk: each(0.0, 0.01, 1.0) }
  filter = Filter(days, noise)
  whitened = filter.whiten(values)
  factor = plain_factor(days, noise)
  for at, row in factor {
    expect (dot(row, whitened[..at + 1]) - values[at]).abs() < 1e-8
  }

  expect (filter.log_determinant() - factor.sum(row => 2 * row[row.size - 1].ln())).abs() < 1e-8
}

expect Filter([1, 2, 9], Noise { flicker: 0, walk: 0 }).whiten([5, -1, 2]) == [5, -1, 2]
