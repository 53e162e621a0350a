import ./synthetic { day }

test "a date isn't among those that come before it" {
  dates = [day(10), day(20), day(30)]
  expect [9, 10, 11, 30, 31][..].map(number => count_before(dates, day(number))) == [0, 0, 1, 2, 3]
  expect count_before([], day(0)) == 0
}

expect gap_days(day(0), day(1)) == 0
expect not is_long_gap(day(0), day(31)) and is_long_gap(day(0), day(32))
