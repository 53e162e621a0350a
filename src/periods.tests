import ./synthetic { antenna_on, day }

fn days(numbers: [Int]) -> List<Date> { numbers.map(number => day(number)) }

test "strays go only from the periods in which they're a minority" {
  dates = days([0, 1, 2, 4, 5, 6, 7, 9])
  events = [antenna_on(8), antenna_on(3), antenna_on(3)]
  expect outvoted(Set.of(days([0, 4, 5, 9])), dates, events) == Set.of(days([0]))
  expect outvoted(Set.of(days([0, 1, 7])), dates, events) == Set.of(days([7]))
  expect outvoted(Set.of(days([0, 1, 7])), dates, []) == Set.of(days([0, 1, 7]))
}
