// What `--find-jumps` finds, and how each format shows it.
import json
import time { Date }
import server/scenarios { CommandResult, run_command }
import ../analysis { analyze }
import ../axes { Axis, Vector, each_axis }
import ../daily_report
import ../events { Event }
import ../main { with_tool }
import ../screening { Exclusion, Observation }
import ../synthetic {
  Motion, agrees, antenna_on, day, earthquake_on, is_within, mm, record, station,
}
import ../text_report
import ../tool { expect_report, first_days, moving_rows, write_files }

test "a jump that the events file lacks is found, and the speed is right" with scenarios {
  with_tool(() => {
    write_files(moving_rows("A", first_days(60), [:jump(30, mm(-400, -60, 5))]), [])
    expect_report(
      """
        Station A, 2005-01-01 to 2005-03-01
        Days: 60 used, 0 excluded, 0 missing

        Motion                              east               north                  up
          speed (mm/year)                  29.22 +- 0.54        0.00 +- 0.54        0.00 +- 0.54
          annual sway (mm)            not measurable from this record
          semiannual sway (mm)        not measurable from this record
          Caution: under 2.5 years is too short for a reliable long-term speed.

        Events: none

        Found jumps
          between 2005-01-30 and 2005-01-31
            jump (mm)                    -400.00 +- 0.05      -60.00 +- 0.05        5.00 +- 0.05

        Unexplained motion: none

        Excluded days: none

        """,
      "--find-jumps",
    )
  })
}

test "jumps are found beside a wild day and an earthquake, and in a gap" with scenarios {
  with_tool(() => {
    motions: List<Motion> = [
      :shift(16, 16, mm(500, 0, 0)),
      :jump(20, mm(0, 0, 18)),
      :jump(45, mm(-1500, -200, -40)),
      :jump(95, mm(9, -7, 0)),
    ]

    numbers = first_days(120).filter(number => not (80 <= number < 95))
    write_files(moving_rows("A", numbers, motions), ["A,2005-02-15,earthquake"])
    expect_report(
      """
        Station A, 2005-01-01 to 2005-04-30
        Days: 103 used, 2 excluded, 15 missing

        Motion                              east               north                  up
          speed (mm/year)                  29.22 +- 0.45        0.00 +- 0.45        0.00 +- 0.45
          annual sway (mm)            not measurable from this record
          semiannual sway (mm)        not measurable from this record
          Caution: under 2.5 years is too short for a reliable long-term speed.

        Events
          2005-02-15 earthquake
            jump (mm)                   -1500.00 +- 0.05     -200.00 +- 0.05      -40.00 +- 0.05
            settling (mm)             dropped: it adds too little

        Found jumps
          between 2005-01-20 and 2005-01-21
            jump (mm)                       0.00 +- 0.04        0.00 +- 0.04       18.00 +- 0.04
          between 2005-03-21 and 2005-04-06
            jump (mm)                       9.00 +- 0.06       -7.00 +- 0.06        0.00 +- 0.06

        Unexplained motion: none

        Excluded days
          2005-01-17  it is an outlier, far from the days around it
          2005-02-15  an event falls on this day

        """,
      "--find-jumps",
    )
  })
}

test "a step is found six days from the end, and five days are outliers" with scenarios {
  with_tool(() => {
    five = moving_rows("FIVE", first_days(60), [:jump(55, mm(25, -10, 5))])
    write_files(five + moving_rows("SIX", first_days(60), [:jump(54, mm(25, -10, 5))]), [])
    expect_report(
      """
        Station FIVE, 2005-01-01 to 2005-03-01
        Days: 55 used, 5 excluded, 0 missing

        Motion                              east               north                  up
          speed (mm/year)                  29.22 +- 0.31        0.00 +- 0.31        0.00 +- 0.31
          annual sway (mm)            not measurable from this record
          semiannual sway (mm)        not measurable from this record
          Caution: under 2.5 years is too short for a reliable long-term speed.

        Events: none

        Found jumps: none

        Unexplained motion: none

        Excluded days
          2005-02-25  it is an outlier, far from the days around it
          2005-02-26  it is an outlier, far from the days around it
          2005-02-27  it is an outlier, far from the days around it
          2005-02-28  it is an outlier, far from the days around it
          2005-03-01  it is an outlier, far from the days around it

        Station SIX, 2005-01-01 to 2005-03-01
        Days: 60 used, 0 excluded, 0 missing

        Motion                              east               north                  up
          speed (mm/year)                  29.22 +- 0.32        0.00 +- 0.32        0.00 +- 0.32
          annual sway (mm)            not measurable from this record
          semiannual sway (mm)        not measurable from this record
          Caution: under 2.5 years is too short for a reliable long-term speed.

        Events: none

        Found jumps
          between 2005-02-23 and 2005-02-24
            jump (mm)                      25.00 +- 0.05      -10.00 +- 0.05        5.00 +- 0.05

        Unexplained motion: none

        Excluded days: none

        """,
      "--find-jumps",
    )
  })
}

test "slow slip isn't a jump, and a station that isn't fitted has no such section" with scenarios {
  with_tool(() => {
    slip = moving_rows("SLIP", first_days(150), [:slip(50, 50, mm(20, 0, 0))])
    write_files(moving_rows("FEW", first_days(3), []) + slip, [])
    expect_report(
      """
        Station FEW, 2005-01-01 to 2005-01-03
        Days: 0 used, 3 excluded, 0 missing

        Not fitted: there are too few usable days.

        Events: none

        Excluded days
          2005-01-01  the station has too few days to fit
          2005-01-02  the station has too few days to fit
          2005-01-03  the station has too few days to fit

        Station SLIP, 2005-01-01 to 2005-05-30
        Days: 150 used, 0 excluded, 0 missing

        Motion                              east               north                  up
          speed (mm/year)                  78.38 +- 8.23        0.00 +- 0.07        0.00 +- 0.07
          annual sway (mm)            not measurable from this record
          semiannual sway (mm)        not measurable from this record
          Caution: under 2.5 years is too short for a reliable long-term speed.
          Caution: the unexplained motion below may bias the speed and the other terms.

        Events: none

        Found jumps: none

        Unexplained motion
          2005-01-17 to 2005-03-09, 52 days observed
            peak on 2005-02-17 (mm)        -6.17                0.00                0.00
          2005-03-25 to 2005-05-14, 51 days observed
            peak on 2005-04-09 (mm)         6.04                0.00                0.00

        Excluded days: none

        """,
      "--find-jumps",
    )
  })
}

test "an unlisted earthquake gets one jump and no curve, and its settling is unexplained" {
  motions: List<Motion> = [
    :jump(301, mm(-2000, 0, 0)),
    :settling(300, each(2.0, 30.0, 100.0), mm(-60, 0, 0)),
  ]

  searched = analyze(station(record(800, motions)), [antenna_on(700)], finds_jumps: true)
  expect searched.found_jumps is some([found]) and found.first_day_after == day(301)
  expect searched.used.all(each => each.settling == mm(0, 0, 0))
  expect searched.cautions().has(:unexplained_motion)
}

test "a day that's caught halfway through a found jump is an outlier" {
  observations = record(200, [:jump(100, mm(150, 0, 0)), :jump(101, mm(250, 0, 0))])
  searched = analyze(station(observations), [], finds_jumps: true)
  expect searched.excluded == [Exclusion { date: day(100), reason: :outlier }]
  [found] = (searched.found_jumps else []) else panic("there's one")
  expect (found.last_day_before, found.first_day_after) == (day(99), day(101))
  expect found.jump is :kept(jump) and agrees(jump, mm(400, 0, 0), 0.5)
}

// A jump that's at least six used days after the last, and is 10 scatters or more.
data Plain {
  days_after: Int where 7 <= it <= 20,
  missing: Int where 0 <= it <= 9,
  size_mm: Int where 5 <= it <= 3000,
  is_negative: Bool,
  axis: Axis,
  is_listed: Bool,
}

test "each unlisted jump of 10 scatters is found between its days, and every size is right" (
  jumps: [Plain; 4],
) {
  var motions: List<Motion> = [:speed(mm(30, 0, 0))]
  var events = List<Event>(), lost = Set<Date>(), number = 0
  var listed = List<Vector>(), unlisted = List<(Date, Date, Vector)>()
  for jump in jumps {
    number += jump.days_after
    before = day(number - 1)
    lost.extend(List.filled_by(jump.missing, at => day(number + at)))
    number += jump.missing
    size_mm = F64(if jump.is_negative { -jump.size_mm } else { jump.size_mm })
    size = each_axis(axis => if axis == jump.axis { size_mm } else { 0.0 })
    motions.push(:jump(number, size))
    if jump.is_listed {
      events.push(antenna_on(number))
      listed.push(size)
    } else {
      unlisted.push((before, day(number), size))
    }
  }

  observations = record(number + 7, motions, noise: 0).filter(each => not lost.has(each.date))
  searched = analyze(station(observations), events, finds_jumps: true)
  found = searched.found_jumps else panic("they were looked for")
  expect found.map(each => (each.last_day_before, each.first_day_after))
    == unlisted.map(((before, after, _)) => (before, after))
  for at, (_, _, size) in unlisted {
    expect found[at].jump is :kept(jump) and agrees(jump, size, 0.5)
  }

  for at, size in listed {
    expect searched.episodes[at].jump is :kept(jump) and agrees(jump, size, 0.5)
  }

  expect searched.speed is some(speed) and is_within(speed.value, mm(30, 0, 0), 0.01)
  expect searched.excluded.size == events.size and searched.unexplained.is_empty()
}

// Something that happens some days after the last, and the days that are missing just before it.
data Change {
  days_after: Int where 1 <= it <= 14,
  missing: Int where 0 <= it <= 40,
  size_mm: i16,
  axis: Axis,
  kind: ChangeKind,
}

type ChangeKind = unlisted | unlisted_in_gap | antenna | earthquake | quiet_event | wild | slip

// Returns the observations and the listed events.
fn changing(changes: [Change], noise: F64, seed: u64) -> (List<Observation>, List<Event>) {
  var motions = List<Motion>(), events = List<Event>(), lost = Set<Date>(), number = 0
  for change in changes {
    number += change.days_after
    if change.kind is :unlisted_in_gap {
      lost.extend(List.filled_by(change.missing, at => day(number + at)))
      number += change.missing
    }

    size = each_axis(axis => if axis == change.axis { F64(change.size_mm) } else { 0.0 })
    match change.kind {
      :unlisted | :unlisted_in_gap | :antenna | :earthquake => motions.push(:jump(number, size))
      :wild => motions.push(:shift(number, number, size))
      :slip => motions.push(:slip(number, 30, size))
      :quiet_event => {}
    }

    if change.kind is :antenna | :quiet_event { events.push(antenna_on(number)) }
    if change.kind is :earthquake { events.push(earthquake_on(number)) }
  }

  (record(number + 12, motions, noise, seed).filter(each => not lost.has(each.date)), events)
}

test "a found jump keeps its distance, and if there's none, the report is as without the option" (
  changes: [Change; 5],
  has_noise: Bool,
  seed: u16,
) {
  (observations, events) = changing(changes, if has_noise { 1 } else { 0 }, seed)
  searched = analyze(station(observations), events, finds_jumps: true)
  found = searched.found_jumps else panic("they were looked for")
  used = searched.used.map(each => each.observation.date)
  for each in found {
    at = used.find(each.first_day_after) else panic("it's a used day")
    expect used[at - 1] == each.last_day_before and each.jump is :kept(_)
    expect 6 <= at <= used.size - 6

    // Nothing else falls among the six used days on either side.
    others = events.map(event => event.date)
      + found.filter(other => other != each).map(other => other.first_day_after)
    expect others.all(date => date <= used[at - 6] or date > used[at + 5])
  }

  plain = analyze(station(observations), events)
  expect searched.episodes.map(each => each.events) == plain.episodes.map(each => each.events)
  if found.is_empty() {
    expect text_report.write(searched).replace("\nFound jumps: none\n", "")
      == text_report.write(plain)
    expect daily_report.write(searched) == daily_report.write(plain)
  }
}

test "the daily format has found jumps in its jumps columns" with scenarios {
  with_tool(() => {
    write_files(moving_rows("A", first_days(16), [:jump(8, mm(25, -10, 5))]), [])
    lines = run_command("p.csv e.csv --find-jumps --format daily").stdout
      .lines()[1..]
      .map(line => copy line)
    expect lines == first_days(16).map(number => {
      (drift, moved) = (0.08 * F64(number), if number < 8 { mm(0, 0, 0) } else { mm(25, -10, 5) })
      amounts = [drift + moved.east, drift, 0, moved.east, 0, 0][..]
        + [moved.north, 0, 0, moved.north, 0, 0]
        + [moved.up, 0, 0, moved.up, 0, 0]
      "A,2005-01-{(number + 1).zero_pad(2)},used," + amounts.map(each => each.to_fixed(3)).join(",")
    })
  })
}

test "JSON has found jumps after the episodes, and a misdated event only with its caution"
    with scenarios {
  with_tool(() => {
    motions: List<Motion> = [:jump(30, mm(25, -10, 5)), :jump(100, mm(0, 0, 20))]
    write_files(moving_rows("A", first_days(120), motions), ["A,2005-02-10,antenna"])
    output = run_command("p.csv e.csv --format json --find-jumps").stdout
    expect output.contains(
      `}],"found_jumps":[{"last_day_before":"2005-01-30","first_day_after":"2005-01-31",`
        + `"jump":{"status":"kept","value":{"east":`
    )
    expect output.contains(
      `}},"misdated":{"date":"2005-02-10","kind":"antenna"}},{"last_day_before"`
    )
    expect output.contains(`}}}],"unexplained":[]`) and output.count("misdated") == 1

    summary = json.parse(output)
    second = summary.at("found_jumps").item(1).at("jump")
    expect (second.at("value").at("up").float() - 20).abs() < 0.01
    expect not run_command("p.csv e.csv --format json").stdout.contains("found_jumps")
  })
}

test "in JSON, a station that isn't fitted has an empty list of found jumps" with scenarios {
  with_tool(() => {
    write_files(moving_rows("S", first_days(3), []), [])
    stdout = `{"station":"S","first_day":"2005-01-01","last_day":"2005-01-03","days_used":0,`
      + `"days_missing":0,"cautions":[],"seasons":[{"season":"annual","sway":{"status":`
      + `"unmeasurable"}},{"season":"semiannual","sway":{"status":"unmeasurable"}}],"episodes":[],`
      + `"found_jumps":[],"unexplained":[],"excluded":[{"date":"2005-01-01","reason":"too_few_days"},`
      + `{"date":"2005-01-02","reason":"too_few_days"},{"date":"2005-01-03","reason":"too_few_days"}]}`
      + "\n"
    expect run_command("p.csv e.csv --find-jumps --format json") == CommandResult { stdout }
  })
}
