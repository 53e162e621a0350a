import ./helpers { date, earthquake }

// Day numbers count from this date.
const epoch = date("1970-01-01")

fn is_close(column: Column, expected: [F64]) -> Bool {
  column.size == expected.size
    and every at, value in column { (value - expected[at]).abs() < 1e-12 }
}

expect Term.drift(epoch).columns([0, 730.5]) == [[1, 1], [0, 2]]
expect Term.jump(epoch).columns([-1, 1, 900]) == [[0, 1, 1]]

test "a sway repeats once or twice a year" {
  quarters = [0, 91.3125, 182.625, 365.25]
  annual = Term.sway(:annual).columns(quarters)
  expect is_close(annual[0], [0, 1, 0, 0]) and is_close(annual[1], [1, 0, -1, 1])
  semiannual = Term.sway(:semiannual).columns(quarters)
  expect is_close(semiannual[0], [0, 0, 0, 0]) and is_close(semiannual[1], [1, -1, 1, 1])
}

test "settling begins at its earthquake" {
  curve = Curve { earthquake: earthquake("1970-01-11"), time_constant: 5 }
  expect is_close(Term.settling(curve).columns([9, 15, 25])[0], [0, 2.0.ln(), 4.0.ln()])
}
