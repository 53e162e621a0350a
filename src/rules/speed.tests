// The speed and the sways, and the cautions for a short record and for an old earthquake.
import server/scenarios { run_command, write_file }
import ../analysis { analyze }
import ../candidates
import ../episodes { gather }
import ../events { Event }
import ../main { with_tool }
import ../synthetic { Motion, day, mm, record, station }
import ../text_report
import ../tool { expect_report, first_days, header, moving_rows, off_origin, rows, write_files }

test "weekly positions give the speed and both sways" with scenarios {
  with_tool(() => {
    motions: List<Motion> = [
      :speed(mm(0.78, 12, -2)),
      :annual(mm(1.5, 2, 5)),
      :semiannual(mm(0.8, 0, 1.2)),
    ]

    write_files(moving_rows("A", first_days(158, apart: 7), motions), [])
    expect_report("""
      Station A, 2005-01-01 to 2008-01-05
      Days: 158 used, 0 excluded, 942 missing

      Motion                              east               north                  up
        speed (mm/year)                  30.00 +- 0.01       12.00 +- 0.01       -2.00 +- 0.01
        annual sway (mm)                  1.50                2.00                5.00
        semiannual sway (mm)              0.80                0.00                1.20

      Events: none

      Unexplained motion: none

      Excluded days: none

      """)
  })
}

test "a speed gets a caution if its days span under 2.5 years" with scenarios {
  with_tool(() => {
    span = each(913, 914)
    write_file("p.csv", header + rows(record(span + 1, [], noise: 0)))
    expect run_command("p.csv e.csv").stdout.contains("Caution: under 2.5 years") == (span == 913)
    expect run_command("p.csv e.csv --format json").stdout.contains(`"cautions":["short_record"]`)
      == (span == 913)
  })
}

const old_earthquake_line =
  "  Caution: settling from an earthquake long before the record may be part of the speed.\n"

test "a speed that old settling has spoiled gets a caution that says so" with scenarios {
  with_tool(() => {
    motions: List<Motion> = [:speed(mm(30, 0, 0)), :settling(-1500, 100, mm(-130, 0, 0))]
    write_files(rows(record(1200, motions, noise: 0)), ["CONZ,{day(-1500)},earthquake"])
    expect run_command("p.csv e.csv").stdout.contains(old_earthquake_line)
    expect run_command("p.csv e.csv --format json").stdout
      .contains(`"cautions":["old_earthquake","unexplained_motion"]`)
  })
}

test "an earthquake is old once its settling isn't tried, and an antenna change never is"
    with scenarios {
  with_tool(() => {
    stations = ["A", "B", "C"].map(name => moving_rows(name, first_days(20), [off_origin]))
    write_files(stations.join(""), [
      "A,2004-12-12,earthquake", "B,2004-12-13,earthquake", "C,2004-12-12,antenna",
    ])
    expect_report("""
      Station A, 2005-01-01 to 2005-01-20
      Days: 20 used, 0 excluded, 0 missing

      Motion                              east               north                  up
        speed (mm/year)                  29.22 +- 1.42        0.00 +- 1.42        0.00 +- 1.42
        annual sway (mm)            not measurable from this record
        semiannual sway (mm)        not measurable from this record
        Caution: under 2.5 years is too short for a reliable long-term speed.
        Caution: settling from an earthquake long before the record may be part of the speed.

      Events
        2004-12-12 earthquake
          jump (mm)                 not measurable: before the record
          settling (mm)             not measurable from this record

      Unexplained motion: none

      Excluded days: none

      Station B, 2005-01-01 to 2005-01-20
      Days: 20 used, 0 excluded, 0 missing

      Motion                              east               north                  up
        speed (mm/year)                  29.22 +- 1.42        0.00 +- 1.42        0.00 +- 1.42
        annual sway (mm)            not measurable from this record
        semiannual sway (mm)        not measurable from this record
        Caution: under 2.5 years is too short for a reliable long-term speed.

      Events
        2004-12-13 earthquake
          jump (mm)                 not measurable: before the record
          settling (mm)             dropped: it adds too little

      Unexplained motion: none

      Excluded days: none

      Station C, 2005-01-01 to 2005-01-20
      Days: 20 used, 0 excluded, 0 missing

      Motion                              east               north                  up
        speed (mm/year)                  29.22 +- 1.42        0.00 +- 1.42        0.00 +- 1.42
        annual sway (mm)            not measurable from this record
        semiannual sway (mm)        not measurable from this record
        Caution: under 2.5 years is too short for a reliable long-term speed.

      Events
        2004-12-12 antenna change
          jump (mm)                 not measurable: before the record

      Unexplained motion: none

      Excluded days: none

      """)
  })
}

test "the 1960 earthquake cautions a long record" with scenarios {
  with_tool(() => {
    write_files(moving_rows("A", first_days(50, apart: 20), [off_origin]), [
      "*,1960-05-22,earthquake",
    ])
    expect_report("""
      Station A, 2005-01-01 to 2007-09-08
      Days: 50 used, 0 excluded, 931 missing

      Motion                              east               north                  up
        speed (mm/year)                  29.22 +- 0.02        0.00 +- 0.02        0.00 +- 0.02
        annual sway (mm)            dropped: it adds too little
        semiannual sway (mm)        dropped: it adds too little
        Caution: settling from an earthquake long before the record may be part of the speed.

      Events
        1960-05-22 earthquake
          jump (mm)                 not measurable: before the record
          settling (mm)             not measurable from this record

      Unexplained motion: none

      Excluded days: none

      """)
  })
}

// An event on or before a record's first day.
data Earlier { days_before: Int where 0 <= it <= 120, is_earthquake: Bool }

type DayCount = Int where 5 <= it <= 100

test "a speed gets a caution just if an earlier earthquake's settling wasn't tried" (
  earlier: [Earlier; 2],
  day_count: DayCount,
) {
  events = earlier[..].map(each => Event {
    date: day(-each.days_before),
    kind: if each.is_earthquake { :earthquake } else { :antenna },
  })

  found = analyze(station(record(day_count, [])), events)
  observed = found.used.map(each => each.observation.date)
  tried = if observed.is_empty() { [] } else { candidates.list(gather(events, observed), observed) }
  is_untried = events.any(event => {
    event.kind is :earthquake and not tried.any(term => term.earthquake()?.date == event.date)
  })

  expect text_report.write(found).contains("Caution: settling from an earthquake long before")
    == (is_untried and found.speed is not none)
}
