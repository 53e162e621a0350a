// Motion that the model lacks is reported as a stretch, and noise isn't.
import time { days_between }
import server/scenarios { run_command, write_file }
import ../analysis { analyze }
import ../events { Event }
import ../main { with_tool }
import ../synthetic { Motion, agrees, antenna_on, day, is_within, mm, record, station }
import ../tool { expect_report, first_days, header, moving_rows, off_origin, rows, write_files }

test "a stretch of unexplained motion is printed with its dates" with scenarios {
  with_tool(() => {
    write_file("p.csv", header + rows(record(300, [:shift(140, 159, mm(0, 9, 0))], noise: 0)))
    report = run_command("p.csv e.csv").stdout
    expect report.contains("Unexplained motion\n  2010-05-21 to 2010-06-09, 20 days observed\n")
    peak = report.lines().first_where(line => line.contains("peak on")) else panic("it has a peak")
    expect peak.words().list()[4..] == ["0.00", "9.00", "0.00"]
    expect report.contains("Caution: under 2.5 years is too short")
    expect report.contains("Caution: the unexplained motion below may bias the speed")
  })
}

test "a slow slip that no event explains is reported as a stretch" {
  observations = record(2000, [:speed(mm(30, 0, 0)), :shift(900, 959, mm(-15, 0, 0))])
  found = analyze(station(observations), [])
  expect found.unexplained.map(each => (each.first_day, each.last_day)) == [(day(900), day(959))]
  expect found.excluded.is_empty()
}

test "settling after an antenna change is left unexplained" {
  found = analyze(station(record(1500, [:settling(500, 10, mm(-30, 0, 0))])), [antenna_on(500)])
  expect found.episodes[0].settling is none and found.excluded.size == 1
  expect found.unexplained.any(each => {
    day(480) < each.peak.date < day(520) and each.last_day > day(520)
  })
}

test "a jump that the events file lacks is where a stretch peaks" {
  found = analyze(station(record(2000, [:jump(900, mm(0, 40, 0))])), [])
  expect found.unexplained.any(each => days_between(each.peak.date, day(900)).abs() < 60)

  // It does bias the speed, and the error has to show that.
  expect found.speed is some(speed) and agrees(speed, mm(0, 0, 0), 15)
  expect found.seasons.all(each => each.sway is :dropped)
}

test "two days between events that are far apart are reported as unexplained" {
  observations = record(1000, [:shift(501, 501, mm(500, 0, 0))])
  found = analyze(station(observations), [antenna_on(500), antenna_on(503)])
  expect found.unexplained.map(each => (each.first_day, each.last_day)) == [(day(501), day(502))]
}

// One of a run of days, which may be wild, and may have an antenna change.
data Troubled { error_mm: i16, is_wild: Bool, has_event: Bool }

test "no day that's far from the model goes unmentioned" (run: [Troubled; 9], seed: u16) {
  var motions = List<Motion>(), events = List<Event>()
  for at, each in run {
    number = 100 + at
    if each.is_wild {
      motions.push(:shift(number, number, mm(F64(each.error_mm), 0, 0)))
    }

    if each.has_event { events.push(antenna_on(number)) }
  }

  found = analyze(station(record(200, motions, seed: seed)), events)

  // Far is at most 10 scatters. Wild days can tilt the drift, which adds to the daily scatter.
  daily_tilt = (found.speed?.value.east else panic("it's fitted")).abs() / 365.25
  for used in found.used {
    date = used.observation.date
    expect is_within(used.residual(), mm(0, 0, 0), 20 + 7 * daily_tilt)
      or found.unexplained.any(each => each.first_day <= date <= each.last_day)
  }
}

test "quiet stations that are visited every 35 days have no unexplained motion" {
  flagged = List.filled_by(60, seed => {
    all = record(3650, [:speed(mm(30, 0, 0))], seed: u64(seed))
    analyze(station(List.filled_by(105, visit => all[35 * visit])), []).unexplained.size
  })

  expect flagged.count(stretch_count => stretch_count > 0) == 0
}

test "a monthly visit that's 2 mm out isn't unexplained motion" with scenarios {
  with_tool(() => {
    visits = first_days(31, apart: 35)
    write_files(moving_rows("A", visits, [off_origin, :shift(525, 525, mm(2, 0, 0))]), [])
    expect_report("""
      Station A, 2005-01-01 to 2007-11-17
      Days: 31 used, 0 excluded, 1020 missing

      Motion                              east               north                  up
        speed (mm/year)                  29.22 +- 0.11        0.00 +- 0.02        0.00 +- 0.02
        annual sway (mm)            dropped: it adds too little
        semiannual sway (mm)        dropped: it adds too little

      Events: none

      Unexplained motion: none

      Excluded days: none

      """)
  })
}
