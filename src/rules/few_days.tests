// The caution for a jump that one or two days decide.
import server/scenarios { run_command }
import ../analysis { Analysis, analyze }
import ../events { Event }
import ../main { with_tool }
import ../synthetic { Motion, antenna_on, day, earthquake_on, mm, record, station }
import ../text_report
import ../tool { days_in, expect_report, moving_rows, off_origin, write_files }

// The rows of January 2005, apart from the 15th and the 17th.
fn january(motion: Motion) -> Text {
  moving_rows("A", days_in([(0, 13), (15, 15), (17, 30)]), [off_origin, motion])
}

test "a bad day between two events is kept, and both of its jumps get a caution" with scenarios {
  with_tool(() => {
    write_files(january(:shift(15, 15, mm(500, 0, 0))), [
      "A,2005-01-15,earthquake", "A,2005-01-17,antenna",
    ])
    expect_report("""
      Station A, 2005-01-01 to 2005-01-31
      Days: 29 used, 0 excluded, 2 missing

      Motion                              east               north                  up
        speed (mm/year)                  29.22 +- 1.71        0.00 +- 1.71        0.00 +- 1.71
        annual sway (mm)            not measurable from this record
        semiannual sway (mm)        not measurable from this record
        Caution: under 2.5 years is too short for a reliable long-term speed.

      Events
        2005-01-15 earthquake
          jump (mm)                     500.00 +- 0.11        0.00 +- 0.11        0.00 +- 0.11
          Caution: one or two days decide this jump, so check them.
          settling (mm)             dropped: it adds too little
        2005-01-17 antenna change
          jump (mm)                    -500.00 +- 0.11        0.00 +- 0.11        0.00 +- 0.11
          Caution: one or two days decide this jump, so check them.

      Unexplained motion: none

      Excluded days: none

      """)
    expect run_command("p.csv e.csv --format json").stdout.count(`"cautions":["few_days"]`) == 2
  })
}

test "a jump beside a dropped one gets no caution" with scenarios {
  with_tool(() => {
    write_files(january(:jump(15, mm(500, 0, 0))), ["A,2005-01-15,antenna", "A,2005-01-17,antenna"])
    expect_report("""
      Station A, 2005-01-01 to 2005-01-31
      Days: 29 used, 0 excluded, 2 missing

      Motion                              east               north                  up
        speed (mm/year)                  29.22 +- 1.60        0.00 +- 1.60        0.00 +- 1.60
        annual sway (mm)            not measurable from this record
        semiannual sway (mm)        not measurable from this record
        Caution: under 2.5 years is too short for a reliable long-term speed.

      Events
        2005-01-15 antenna change
          jump (mm)                     500.00 +- 0.08        0.00 +- 0.08        0.00 +- 0.08
        2005-01-17 antenna change
          jump (mm)                 dropped: it adds too little

      Unexplained motion: none

      Excluded days: none

      """)
    expect run_command("p.csv e.csv --format json").stdout.count(`"cautions":[]`) == 2
  })
}

test "a jump gets a caution two days from an end of the record, and not three" with scenarios {
  with_tool(() => {
    (early, late) = (Motion.jump(2, mm(40, 0, 0)), Motion.jump(20, mm(40, 0, 0)))
    stations = moving_rows("A", days_in([(0, 19), (21, 22)]), [off_origin, late])
      + moving_rows("B", days_in([(0, 19), (21, 23)]), [off_origin, late])
      + moving_rows("C", days_in([(0, 1), (3, 22)]), [off_origin, early])
    write_files(stations, ["A,2005-01-21,antenna", "B,2005-01-21,antenna", "C,2005-01-03,antenna"])
    expect_report("""
      Station A, 2005-01-01 to 2005-01-23
      Days: 22 used, 0 excluded, 1 missing

      Motion                              east               north                  up
        speed (mm/year)                  29.22 +- 1.42        0.00 +- 1.42        0.00 +- 1.42
        annual sway (mm)            not measurable from this record
        semiannual sway (mm)        not measurable from this record
        Caution: under 2.5 years is too short for a reliable long-term speed.

      Events
        2005-01-21 antenna change
          jump (mm)                      40.00 +- 0.09        0.00 +- 0.09        0.00 +- 0.09
          Caution: one or two days decide this jump, so check them.

      Unexplained motion: none

      Excluded days: none

      Station B, 2005-01-01 to 2005-01-24
      Days: 23 used, 0 excluded, 1 missing

      Motion                              east               north                  up
        speed (mm/year)                  29.22 +- 1.41        0.00 +- 1.41        0.00 +- 1.41
        annual sway (mm)            not measurable from this record
        semiannual sway (mm)        not measurable from this record
        Caution: under 2.5 years is too short for a reliable long-term speed.

      Events
        2005-01-21 antenna change
          jump (mm)                      40.00 +- 0.08        0.00 +- 0.08        0.00 +- 0.08

      Unexplained motion: none

      Excluded days: none

      Station C, 2005-01-01 to 2005-01-23
      Days: 22 used, 0 excluded, 1 missing

      Motion                              east               north                  up
        speed (mm/year)                  29.22 +- 1.42        0.00 +- 1.42        0.00 +- 1.42
        annual sway (mm)            not measurable from this record
        semiannual sway (mm)        not measurable from this record
        Caution: under 2.5 years is too short for a reliable long-term speed.

      Events
        2005-01-03 antenna change
          jump (mm)                      40.00 +- 0.09        0.00 +- 0.09        0.00 +- 0.09
          Caution: one or two days decide this jump, so check them.

      Unexplained motion: none

      Excluded days: none

      """)
  })
}

const few_days_line = "    Caution: one or two days decide this jump, so check them."

// Returns whether each group's jump has that line right under it.
fn few_days_cautions(found: Analysis) -> List<Bool> {
  parts = text_report.write(found).split_text("jump (mm)")
  parts[1..].map(part => part.lines().get(1) == few_days_line)
}

// An event, the days that are observed before it, and how far it moves the station.
data Step {
  days_before: Int where 0 <= it <= 4,
  is_earthquake: Bool,
  moves: Int where -1 <= it <= 1,
}

type StepIndex = Int where 0 <= it <= 6

test "a kept jump gets a caution just if under three days pin down one of its sides" (
  steps: [Step; 6],
  quiet_at: StepIndex,
  seed: u16,
) {
  // There are 30 quiet days somewhere, so that the station is fitted.
  var motions = List<Motion>(), events = List<Event>(), number = 0
  for at, step in steps {
    number += step.days_before + if at == quiet_at { 30 } else { 0 }
    events.push(if step.is_earthquake { earthquake_on(number) } else { antenna_on(number) })
    motions.push(:jump(number, mm(500 * F64(step.moves), 0, 0)))
    number += 1
  }

  day_count = number + if quiet_at == 6 { 30 } else { steps[0].days_before }
  found = analyze(station(record(day_count, motions, seed: seed)), events)
  jumps = found.episodes.filter(each => each.jump is :kept(_)).map(each => each.events[0].date)

  // The days that have this many kept jumps behind them are all at one level.
  levels = found.used.map(used => jumps.count(date => date < used.observation.date))
  expect few_days_cautions(found) == found.episodes.map(episode => {
    jumps.find(episode.events[0].date) is some(at)
      and [at, at + 1].any(side => levels.count(level => level == side) < 3)
  })
}

// One or two days in a row that are out by the same amount.
data Blunder { count: Int where 1 <= it <= 2, error_mm: i16, are_earthquakes: [Bool; 2] }

test "bad days between events never make a jump that has no caution" (blunder: Blunder, seed: u16) {
  // A smaller error could pass for noise.
  error = F64(blunder.error_mm) + if blunder.error_mm < 0 { -20.0 } else { 20.0 }
  events = [
    (100, blunder.are_earthquakes[0]),
    (101 + blunder.count, blunder.are_earthquakes[1]),
  ][..].map(((number, is_earthquake)) => Event {
    date: day(number),
    kind: if is_earthquake { :earthquake } else { :antenna },
  })

  observations = record(200, [:shift(101, 100 + blunder.count, mm(error, 0, 0))], seed: seed)
  found = analyze(station(observations), events)
  expect found.excluded.count(each => day(100) <= each.date <= events[1].date) == 2
  expect few_days_cautions(found) == found.episodes.map(each => each.jump is :kept(_))
}
