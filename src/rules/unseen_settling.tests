// The caution for a jump whose earthquake's early settling fell in a gap.
import server/scenarios { run_command }
import ../analysis { analyze }
import ../main { with_tool }
import ../synthetic { Motion, day, earthquake_on, mm, record, station }
import ../tool { days_in, expect_report, expect_table, moving_rows, rows, write_files }

const unseen_settling_line =
  "    Caution: a gap hides any early settling, so the jump may be far out."

test "a kept jump or curve gets a caution if its earthquake isn't seen for over 7 days"
    with scenarios {
  with_tool(() => {
    (wait, jump, settling) = (each(7, 8), each(0.0, -2000.0), each(0.0, -60.0))
    motions: List<Motion> = [:jump(100, mm(jump, 0, 0)), :settling(100, 20, mm(settling, 0, 0))]
    all = record(300, motions, noise: 0)

    // The wait is counted from the earthquake, and not from the gap or the first event.
    write_files(rows(all[..80] + all[100 + wait..]), [
      "CONZ,{day(85)},antenna",
      "CONZ,{day(100)},earthquake",
    ])
    is_due = wait == 8 and (jump != 0 or settling != 0)
    under_jump = run_command("p.csv e.csv").stdout.split_text("jump (mm)").list()[1].lines()[1]
    expect (under_jump == unseen_settling_line) == is_due
    expect run_command("p.csv e.csv --format json").stdout.contains(`["unseen_settling"]`) == is_due
  })
}

test "the caution for unseen settling follows the one for few days" with scenarios {
  with_tool(() => {
    motions: List<Motion> = [:jump(100, mm(-2000, 0, 0)), :settling(100, 20, mm(-60, 0, 0))]
    all = record(300, motions, noise: 0)
    write_files(rows(all[98..100] + all[110..]), ["CONZ,{day(100)},earthquake"])
    expect run_command("p.csv e.csv").stdout
      .contains("so check them.\n{unseen_settling_line}\n    settling (mm)")
    expect run_command("p.csv e.csv --format json").stdout
      .contains(`"cautions":["few_days","unseen_settling"]`)
    expect run_command("p.csv e.csv --format jumps").stdout.ends_with(",few_days;unseen_settling\n")
  })
}

test "a jump has its caution for a gap, even if too few days follow to try a curve" with scenarios {
  with_tool(() => {
    write_files(moving_rows("A", days_in([(0, 39), (80, 81)]), [:jump(45, mm(-250, -40, 12))]), [
      "A,2005-02-15,earthquake",
    ])
    expect_report("""
      Station A, 2005-01-01 to 2005-03-23
      Days: 42 used, 0 excluded, 40 missing

      Motion                              east               north                  up
        speed (mm/year)                  29.22 +- 0.50        0.00 +- 0.50        0.00 +- 0.50
        annual sway (mm)            not measurable from this record
        semiannual sway (mm)        not measurable from this record
        Caution: under 2.5 years is too short for a reliable long-term speed.
        Caution: events cut the record into short visits, so the speed and jumps may be far out.

      Events
        2005-02-15 earthquake
          jump (mm)                    -250.00 +- 0.11      -40.00 +- 0.11       12.00 +- 0.11
          Caution: one or two days decide this jump, so check them.
          Caution: a gap hides any early settling, so the jump may be far out.
          settling (mm)             not measurable from this record

      Unexplained motion: none

      Excluded days: none

      """)
  })
}

test "the table notes unseen settling, from a group's first earthquake and on a dropped jump too"
    with scenarios {
  with_tool(() => {
    (seventh, eighth) = (days_in([(0, 19), (27, 46)]), days_in([(0, 19), (28, 47)]))
    jump: List<Motion> = [:jump(20, mm(-250, -40, 12))]
    stations = moving_rows("ANTENNA", eighth, jump)
      + moving_rows("AT7", seventh, jump)
      + moving_rows("AT8", eighth, jump)
      + moving_rows("CURVE", days_in([(0, 59), (70, 199)]), [:settling(60, 20, mm(-40, 0, 0))])
      + moving_rows("PAIR", eighth, jump)
      + moving_rows("STILL", eighth, [])
    write_files(stations, [
      "ANTENNA,2005-01-21,antenna", "AT7,2005-01-21,earthquake", "AT8,2005-01-21,earthquake",
      "CURVE,2005-03-02,earthquake", "PAIR,2005-01-21,earthquake", "PAIR,2005-01-26,earthquake",
      "STILL,2005-01-21,earthquake",
    ])
    kept = "kept,-250.00,-40.00,12.00,0.08,0.08,0.08"
    expect_table([
      "ANTENNA,2005-01-21,antenna,{kept},",
      "AT7,2005-01-21,earthquake,{kept},",
      "AT8,2005-01-21,earthquake,{kept},unseen_settling",
      "CURVE,2005-03-02,earthquake,dropped,,,,,,,unseen_settling",
      "PAIR,2005-01-21,earthquake,{kept},unseen_settling;combined with 2005-01-26 earthquake",
      "PAIR,2005-01-26,earthquake,{kept},unseen_settling;combined with 2005-01-21 earthquake",
      "STILL,2005-01-21,earthquake,dropped,,,,,,,",
    ])
  })
}

test "after a year's outage, a jump that took in its settling has a caution" {
  motions: List<Motion> = [
    :speed(mm(30, 0, 0)),
    :jump(3255, mm(-3000, 0, 0)),
    :settling(3255, 20, mm(-30, 0, 0)),
  ]

  all = record(3650, motions, seed: u64(each(1..=4)))
  found = analyze(station(all[..3255] + all[3620..]), [earthquake_on(3255)])
  expect found.episodes[0].cautions == [:unseen_settling]
}

test "after a year's outage, a jump that went into its settling has a caution" {
  motions: List<Motion> = [
    :speed(mm(30, 0, 0)),
    :jump(1500, mm(-200, 0, 0)),
    :settling(1500, 10, mm(-100, 0, 0)),
  ]

  all = record(3650, motions)
  found = analyze(station(all[..1500] + all[1865..]), [earthquake_on(1500)])
  expect found.episodes[0].cautions == [:unseen_settling]
}
