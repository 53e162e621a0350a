// The caution for a listed event that a found jump may really belong to.
import server/scenarios { run_command }
import ../analysis { analyze }
import ../main { with_tool }
import ../synthetic { Motion, agrees, antenna_on, mm, record, station }
import ../tool { expect_report, first_days, moving_rows, write_files }

test "an event that's listed late loses its jump to the found one" {
  observations = record(1000, [:speed(mm(30, 0, 0)), :jump(500, mm(0, 0, 30))])
  searched = analyze(station(observations), [antenna_on(510)], finds_jumps: true)
  expect searched.episodes[0].jump is :dropped
  expect searched.found_jumps is some([found])
    and found.misdated == antenna_on(510)
    and found.jump is :kept(jump)
    and agrees(jump, mm(0, 0, 30), 0.5)
}

test "an antenna change that's listed ten days late may be misdated" with scenarios {
  with_tool(() => {
    write_files(moving_rows("A", first_days(60), [:jump(30, mm(25, -10, 5))]), [
      "A,2005-02-10,antenna",
    ])
    expect_report(
      """
        Station A, 2005-01-01 to 2005-03-01
        Days: 59 used, 1 excluded, 0 missing

        Motion                              east               north                  up
          speed (mm/year)                  29.22 +- 0.55        0.00 +- 0.55        0.00 +- 0.55
          annual sway (mm)            not measurable from this record
          semiannual sway (mm)        not measurable from this record
          Caution: under 2.5 years is too short for a reliable long-term speed.

        Events
          2005-02-10 antenna change
            jump (mm)                 dropped: it adds too little

        Found jumps
          between 2005-01-30 and 2005-01-31
            jump (mm)                      25.00 +- 0.05      -10.00 +- 0.05        5.00 +- 0.05
            Caution: the antenna change of 2005-02-10 may be misdated.

        Unexplained motion: none

        Excluded days
          2005-02-10  an event falls on this day

        """,
      "--find-jumps",
    )
  })
}

test "a misdated event is at most 30 days away, and a tie goes to the first" with scenarios {
  with_tool(() => {
    stations = ["AT30", "AT31", "TIE"].map(name => moving_rows(name, first_days(90), [
      :jump(40, mm(25, -10, 5)),
    ]))
    write_files(stations.join(""), [
      "AT30,2005-03-12,earthquake", "AT31,2005-03-13,earthquake",
      "TIE,2005-01-28,earthquake", "TIE,2005-02-22,antenna",
    ])
    expect_report(
      """
        Station AT30, 2005-01-01 to 2005-03-31
        Days: 89 used, 1 excluded, 0 missing

        Motion                              east               north                  up
          speed (mm/year)                  29.22 +- 0.29        0.00 +- 0.29        0.00 +- 0.29
          annual sway (mm)            not measurable from this record
          semiannual sway (mm)        not measurable from this record
          Caution: under 2.5 years is too short for a reliable long-term speed.

        Events
          2005-03-12 earthquake
            jump (mm)                 dropped: it adds too little
            settling (mm)             dropped: it adds too little

        Found jumps
          between 2005-02-09 and 2005-02-10
            jump (mm)                      25.00 +- 0.04      -10.00 +- 0.04        5.00 +- 0.04
            Caution: the earthquake of 2005-03-12 may be misdated.

        Unexplained motion: none

        Excluded days
          2005-03-12  an event falls on this day

        Station AT31, 2005-01-01 to 2005-03-31
        Days: 89 used, 1 excluded, 0 missing

        Motion                              east               north                  up
          speed (mm/year)                  29.22 +- 0.29        0.00 +- 0.29        0.00 +- 0.29
          annual sway (mm)            not measurable from this record
          semiannual sway (mm)        not measurable from this record
          Caution: under 2.5 years is too short for a reliable long-term speed.

        Events
          2005-03-13 earthquake
            jump (mm)                 dropped: it adds too little
            settling (mm)             dropped: it adds too little

        Found jumps
          between 2005-02-09 and 2005-02-10
            jump (mm)                      25.00 +- 0.04      -10.00 +- 0.04        5.00 +- 0.04

        Unexplained motion: none

        Excluded days
          2005-03-13  an event falls on this day

        Station TIE, 2005-01-01 to 2005-03-31
        Days: 88 used, 2 excluded, 0 missing

        Motion                              east               north                  up
          speed (mm/year)                  29.22 +- 0.29        0.00 +- 0.29        0.00 +- 0.29
          annual sway (mm)            not measurable from this record
          semiannual sway (mm)        not measurable from this record
          Caution: under 2.5 years is too short for a reliable long-term speed.

        Events
          2005-01-28 earthquake
            jump (mm)                 dropped: it adds too little
            settling (mm)             dropped: it adds too little
          2005-02-22 antenna change
            jump (mm)                 dropped: it adds too little

        Found jumps
          between 2005-02-09 and 2005-02-10
            jump (mm)                      25.00 +- 0.04      -10.00 +- 0.04        5.00 +- 0.04
            Caution: the earthquake of 2005-01-28 may be misdated.

        Unexplained motion: none

        Excluded days
          2005-01-28  an event falls on this day
          2005-02-22  an event falls on this day

        """,
      "--find-jumps",
    )
  })
}

test "the nearest event whose jump was dropped may be misdated, counting from either date"
    with scenarios {
  with_tool(() => {
    motions: List<Motion> = [:jump(50, mm(25, 0, 0)), :jump(87, mm(0, 0, 30))]
    numbers = first_days(150).filter(number => not (40 <= number < 80 or 100 <= number <= 102))

    // These are 23 days before the gap, and 7, 20 and 22 after it. The second has a jump.
    write_files(moving_rows("A", numbers, motions), [
      "A,2005-01-17,earthquake", "A,2005-03-29,antenna", "A,2005-04-13,earthquake",
      "A,2005-04-11,antenna",
    ])
    expect run_command("p.csv e.csv --find-jumps").stdout
      .contains("\n    Caution: the antenna change of 2005-04-11 may be misdated.\n")
  })
}
