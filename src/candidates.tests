import ./episodes { gather }
import ./events { Event }
import ./synthetic { antenna_on, day, earthquake_on }

fn days(count: Size) -> List<Date> { List.filled_by(count, number => day(number)) }

fn tried(events: [Event], day_count: Size) -> List<Term> {
  list(gather(events, days(day_count)), days(day_count))
}

fn has_settling(terms: [Term]) -> Bool { terms.any(term => term is :settling(_)) }

expect tried([], 365).is_empty()
expect tried([], 366) == [:sway(:annual), :sway(:semiannual)]
expect tried([antenna_on(50)], 100) == [:jump(day(50))]
expect tried([antenna_on(-1), earthquake_on(100)], 100).is_empty()

test "settling needs three days of its own, and may have begun before the record" {
  expect has_settling(tried([earthquake_on(97)], 100))
  expect not has_settling(tried([earthquake_on(98)], 100))
  expect has_settling(tried([earthquake_on(-99)], 100))
  expect not has_settling(tried([earthquake_on(-100)], 100))
}

test "an episode is offered a second settling curve, but not a third" {
  episodes = gather([earthquake_on(-9), earthquake_on(-5), earthquake_on(50)], days(100))
  all = list(episodes, days(100))
  first = Term.settling(Curve { earthquake: earthquake_on(-9), time_constant: 17 })
  second = Term.settling(Curve { earthquake: earthquake_on(each(-9, -5)), time_constant: 170 })
  expect remaining(all, [first, :jump(day(50))], episodes) == all[1..]
  expect remaining(all, [first, second, :jump(day(50))], episodes)
    == tried([earthquake_on(50)], 100)[1..]
}
