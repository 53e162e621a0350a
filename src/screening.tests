import ./helpers { antenna, date, earthquake }

test "damaged days and the days of events are excluded" {
  position = Vector { east: 1, north: 2, up: 3 }
  days = [
    Day { date: date("2010-01-01"), reading: :unreadable },
    Day { date: date("2010-01-02"), reading: :conflicting },
    Day { date: date("2010-01-03"), reading: :position(position) },
    Day { date: date("2010-01-04"), reading: :position(position) },
  ]

  event = each(earthquake("2010-01-03"), antenna("2010-01-03"))
  (used, excluded) = split(days.map(day => screen(day, [event])))
  expect used == [Observation { date: date("2010-01-04"), position }]
  expect excluded == [
    Exclusion { date: date("2010-01-01"), reason: :unreadable },
    Exclusion { date: date("2010-01-02"), reason: :conflicting },
    Exclusion { date: date("2010-01-03"), reason: :event_day },
  ]
}
