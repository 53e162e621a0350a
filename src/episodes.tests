import ./helpers { antenna, date, earthquake }

test "events in one gap are combined, and a single observation parts them" {
  quake = earthquake("2010-02-27")
  repair = antenna("2010-03-20")
  expect gather([repair, quake], [date("2010-02-26"), date("2010-03-21")])
    == [Episode { observed_before: 1, events: [quake, repair] }]
  expect gather([repair, quake], [date("2010-02-26"), date("2010-03-01"), date("2010-03-21")]) == [
    Episode { observed_before: 1, events: [quake] },
    Episode { observed_before: 2, events: [repair] },
  ]
}

test "events on one date, and events outside the record, are all kept" {
  early = [earthquake("1960-05-22"), earthquake("1985-03-03")]
  tied = [antenna("2010-02-27"), earthquake("2010-02-27"), earthquake("2010-02-27")]
  late = [antenna("9999-12-31")]
  expect gather(late[..] + tied + early, [date("2010-01-01"), date("2011-01-01")]) == [
    Episode { observed_before: 0, events: early },
    Episode { observed_before: 1, events: tied },
    Episode { observed_before: 2, events: late },
  ]
}

test "an antenna change isn't among an episode's earthquakes" {
  events = [antenna("2010-02-26"), earthquake("2010-02-27")]
  expect Episode { observed_before: 1, events }.earthquakes() == [earthquake("2010-02-27")]
}
