import math { dot }

// The Cholesky factor of the whole covariance matrix, which the filter avoids building.
fn plain_factor(days: [F64], flicker: F64) -> List<List<F64>> {
  var factor = List<List<F64>>()
  for i, day in days {
    var row = List<F64>()
    for j in 0..i {
      covariance = flicker * memories.sum(memory => ((days[j] - day) / memory).exp())
      row.push((covariance - dot(row, factor[j][..j])) / factor[j][j])
    }

    row.push((1 + flicker * F64(memories.size) - dot(row, row)).sqrt())
    factor.push(row)
  }

  factor
}

test "the filter matches the covariance matrix, whatever the gaps" (record: List<(u16, i8)>) {
  var days = List<F64>(), day = 0.0
  for (gap, _) in record {
    day += 1 + F64(gap)
    days.push(day)
  }

  values = record.map(((_, value)) => F64(value))
  flicker = each(0.0, 0.25, 16.0)
  filter = Filter(days, flicker)
  whitened = filter.whiten(values)
  factor = plain_factor(days, flicker)
  for at, row in factor {
    expect (dot(row, whitened[..at + 1]) - values[at]).abs() < 1e-8
  }

  expect (filter.log_determinant() - factor.sum(row => 2 * row[row.size - 1].ln())).abs() < 1e-8
}

expect Filter([1, 2, 9], 0).whiten([5, -1, 2]) == [5, -1, 2]
