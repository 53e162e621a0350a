// The caution for a jump that may have taken in a second step, or whose event may be a few days
// out.
import server/scenarios { run_command }
import ../analysis { analyze }
import ../axes { Axis, each_axis }
import ../main { with_tool }
import ../synthetic { Motion, antenna_on, mm, record, station }
import ../text_report
import ../tool { days_in, expect_table, first_days, moving_rows, write_files }

test "a jump that took in an unlisted aftershock gets a caution, with or without the option"
    with scenarios {
  with_tool(() => {
    motions: List<Motion> = [:jump(30, mm(-1000, -200, 30)), :jump(34, mm(-100, 0, 0))]
    write_files(moving_rows("A", first_days(60), motions), ["A,2005-01-31,earthquake"])
    option = each("", "--find-jumps")
    expect run_command("p.csv e.csv {option}").stdout.replace("\nFound jumps: none\n", "") == """
      Station A, 2005-01-01 to 2005-03-01
      Days: 56 used, 4 excluded, 0 missing

      Motion                              east               north                  up
        speed (mm/year)                  29.22 +- 0.60        0.00 +- 0.60        0.00 +- 0.60
        annual sway (mm)            not measurable from this record
        semiannual sway (mm)        not measurable from this record
        Caution: under 2.5 years is too short for a reliable long-term speed.

      Events
        2005-01-31 earthquake
          jump (mm)                   -1100.00 +- 0.06     -200.00 +- 0.06       30.00 +- 0.06
          Caution: outliers lie beside this event, so check for a wrong date or a second step.
          settling (mm)             dropped: it adds too little

      Unexplained motion: none

      Excluded days
        2005-01-31  an event falls on this day
        2005-02-01  it is an outlier, far from the days around it
        2005-02-02  it is an outlier, far from the days around it
        2005-02-03  it is an outlier, far from the days around it

      """
  })
}

test "a kept jump notes an outlier on either side, unless a used day lies between" with scenarios {
  with_tool(() => {
    (change, wild) = (mm(20, 0, 35), mm(50, 0, 0))
    stations = moving_rows("APART", first_days(60), [:jump(30, change), :shift(32, 32, wild)])
      + moving_rows("BEFORE", first_days(60), [:jump(30, change), :shift(29, 29, wild)])
      + moving_rows("LATE", first_days(60), [:jump(27, change)])
      + moving_rows("STILL", first_days(60), [:shift(31, 31, wild)])
    write_files(stations, ["*,2005-01-31,antenna"])
    expect_table(
      [
        "APART,2005-01-31,antenna,kept,20.00,0.00,35.00,0.06,0.06,0.06,",
        "BEFORE,2005-01-31,antenna,kept,20.00,0.00,35.00,0.06,0.06,0.06,outliers_beside",
        "LATE,2005-01-31,antenna,kept,20.00,0.00,35.00,0.06,0.06,0.06,outliers_beside",
        "STILL,2005-01-31,antenna,dropped,,,,,,,",
      ],
      each("", "--find-jumps"),
    )
  })
}

test "the caution for outliers follows a jump's others" with scenarios {
  with_tool(() => {
    motions: List<Motion> = [:jump(5, mm(-250, 0, 0)), :shift(20, 20, mm(50, 0, 0))]
    write_files(moving_rows("A", days_in([(0, 1), (20, 59)]), motions), ["A,2005-01-06,earthquake"])
    expect run_command("p.csv e.csv --format json").stdout
      .contains(`"cautions":["few_days","unseen_settling","outliers_beside"]`)
  })
}

// A step that's up to five used days from a listed event, so that it can't be found by itself.
data Misplaced {
  days_off: Int where -5 <= it <= 6,
  size_mm: Int where 20 <= it <= 3000,
  axis: Axis,
  has_own_jump: Bool,
}

test "a step near an event never joins its jump without a caution, and no other jump gets one" (
  step: Misplaced,
  finds_jumps: Bool,
) {
  size = each_axis(axis => if axis == step.axis { F64(step.size_mm) } else { 0.0 })
  own = mm(if step.has_own_jump { 500 } else { 0 }, 0, 0)
  motions: List<Motion> = [
    :jump(40, own),
    :jump(40 + step.days_off, size),
    :jump(80, mm(0, 0, 30)),
    :shift(82, 82, mm(90, 0, 0)),
  ]

  observations = record(120, motions, noise: 0)
  found = analyze(station(observations), [antenna_on(40), antenna_on(80)], finds_jumps)
  is_warned = text_report.write(found)
    .split_text("antenna change\n")
    .map(part => part.contains("Caution: outliers lie beside this event"))

  // The event's own day isn't used, so a step on it or the next is the event's.
  expect is_warned == [false, step.days_off is not 0 | 1, false]
}
