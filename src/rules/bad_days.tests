// Which days are excluded, and that a good day which only looks bad is used.
import random
import time { Date }
import server/scenarios { run_command }
import ../analysis { Analysis, analyze }
import ../axes { Axis, each_axis }
import ../events { Event }
import ../helpers { date }
import ../main { with_tool }
import ../screening { Exclusion, Observation }
import ../synthetic {
  Motion, agrees, antenna_on, covers, day, earthquake_on, is_within, mm, record, station,
}
import ../tool { days_in, expect_report, first_days, moving_rows, off_origin, write_files }

fn outlier_dates(found: Analysis) -> List<Date> {
  found.excluded.filter(each => each.reason is :outlier).map(each => each.date)
}

test "each excluded day is listed with its reason, in the text and the daily format"
    with scenarios {
  with_tool(() => {
    good = days_in([(0, 1), (3, 3), (5, 5), (7, 7), (9, 9), (11, 13), (15, 23)])
    sound = moving_rows("A", good, [off_origin, :jump(14, mm(0, 0, 15))])
    untidy = """
      A,2005-01-01,0.00,5.00,-2.00
      A,2005-01-03,,5.00,-2.00
      A,2005-01-05,0.32,5.00,-2.00
      A,2005-01-05,0.33,5.00,-2.00
      A,2005-01-07,0.48,1e12,-2.00
      A,2005-01-09,0.64,5.00,60.00
      A,2005-01-15,1.12,5.00,4.00
      """
    write_files(sound.lines().reversed().join("\n") + "\n" + untidy, ["A,2005-01-15,antenna"])
    expect_report("""
      Station A, 2005-01-01 to 2005-01-24
      Days: 18 used, 5 excluded, 1 missing

      Motion                              east               north                  up
        speed (mm/year)                  29.22 +- 2.33        0.00 +- 2.33        0.00 +- 2.33
        annual sway (mm)            not measurable from this record
        semiannual sway (mm)        not measurable from this record
        Caution: under 2.5 years is too short for a reliable long-term speed.

      Events
        2005-01-15 antenna change
          jump (mm)                       0.00 +- 0.09        0.00 +- 0.09       15.00 +- 0.09

      Unexplained motion: none

      Excluded days
        2005-01-03  the position is blank or unreadable
        2005-01-05  several rows give different positions
        2005-01-07  the position is blank or unreadable
        2005-01-09  it is an outlier, far from the days around it
        2005-01-15  an event falls on this day

      """)

    reasons = Map.of_pairs([
      (2, "unreadable"),
      (4, "conflicting"),
      (6, "unreadable"),
      (8, "outlier"),
      (14, "event_day"),
    ])
    daily = run_command("p.csv e.csv --format daily").stdout
    expect daily.lines()[1..].map(line => copy line) == days_in([(0, 9), (11, 23)]).map(number => {
      start = "A,2005-01-{(number + 1).zero_pad(2)},"
      if reasons.get(number) is some(reason) { return start + reason + ",".repeat(18) }
      (drift, jump) = (0.08 * F64(number), if number > 14 { 15.0 } else { 0.0 })
      amounts = [drift, drift, 0, 0, 0, 0][..] + [5, 5, 0, 0, 0, 0] + [jump - 2, -2, 0, jump, 0, 0]
      start + "used," + amounts.map(each => each.to_fixed(3)).join(",")
    })
  })
}

test "a station with too few days isn't fitted, and its days and events are listed" {
  found = analyze(station(record(10, [])), [earthquake_on(4)])
  expect found.speed is none and found.used.is_empty()
  expect found.excluded.count(each => each.reason is :too_few_days) == 9
  expect found.episodes[0].jump is :unmeasurable
  expect analyze(station(record(10, [])), []).speed is not none
}

test "wild days are listed, and don't disturb the fit" {
  size = each(20.0, 1e10)
  observations = record(1000, [
    :speed(mm(30, 0, 0)),
    :jump(500, mm(10, 0, 0)),
    :shift(0, 0, mm(size, 0, 0)),
    :shift(501, 502, mm(0, -size, 0)),
  ])

  found = analyze(station(observations), [earthquake_on(500)])
  expect found.excluded == [
    Exclusion { date: day(0), reason: :outlier },
    Exclusion { date: day(500), reason: :event_day },
    Exclusion { date: day(501), reason: :outlier },
    Exclusion { date: day(502), reason: :outlier },
  ]
  expect found.speed is some(speed) and agrees(speed, mm(30, 0, 0), 0.2)
  expect found.episodes[0].jump is :kept(jump) and agrees(jump, mm(10, 0, 0), 0.3)
}

test "a wild day that stands alone is listed, and doesn't disturb the fit" {
  (lone, resumed) = each((0, 50), (950, 1000), (1999, 2000))
  all = record(2000, [
    :speed(mm(30, 0, 0)),
    :annual(mm(1.5, 0, 0)),
    :shift(lone, lone, mm(each(20.0, 500.0, 1e10), 0, 0)),
  ])

  found = analyze(station(all[..max(lone - 50, 0)] + [all[lone]] + all[resumed..]), [])
  expect found.excluded == [Exclusion { date: day(lone), reason: :outlier }]
  expect found.speed is some(speed) and agrees(speed, mm(30, 0, 0), 0.2)
  expect found.seasons[0].sway is :kept(sway) and is_within(sway.amplitude, mm(1.5, 0, 0), 0.2)
}

test "a wild day is found in a record where every day stands alone" {
  wild = each(0, 1750, 3465)
  all = record(3500, [:speed(mm(30, 0, 0)), :shift(wild, wild, mm(0, 500, 0))])
  found = analyze(station(List.filled_by(100, visit => all[35 * visit])), [])
  expect found.excluded == [Exclusion { date: day(wild), reason: :outlier }]
  expect found.speed is some(speed) and agrees(speed, mm(30, 0, 0), 0.2)
}

test "a wild day among the few between two events doesn't spoil their jumps" {
  wild = each(501, 502, 503)
  observations = record(1000, [
    :jump(500, mm(-200, 0, 0)),
    :jump(504, mm(0, 0, 30)),
    :shift(wild, wild, mm(500, 0, 0)),
  ])

  found = analyze(station(observations), [earthquake_on(500), antenna_on(504)])
  expect outlier_dates(found) == [day(wild)]
  expect found.episodes[0].jump is :kept(jump) and agrees(jump, mm(-200, 0, 0), 1)
  expect found.episodes[1].jump is :kept(jump) and agrees(jump, mm(0, 0, 30), 1)
}

test "a bad first day after an earthquake is excluded, and isn't traced by a second curve" {
  (time_constant, error) = each((20.0, -40.0), (22.0, -20.0), (9.0, -10.0), (5.0, 10.0))
  observations = record(600, [
    :jump(200, mm(-2000, 0, 0)),
    :settling(200, time_constant, mm(-60, 10, 0)),
    :shift(201, 201, mm(error, 0, 0)),
  ])

  found = analyze(station(observations), [earthquake_on(200)])
  expect outlier_dates(found) == [day(201)]
  expect found.episodes[0].curves().size == 1
  expect found.episodes[0].jump is :kept(jump) and agrees(jump, mm(-2000, 0, 0), 3)
}

// The raw positions don't show which day is wild, since noise makes the first look stray too.
test "a wild day among three that settle quickly is excluded, and gets no second curve" {
  motions: List<Motion> = [
    :jump(200, mm(-2000, 0, 0)),
    :settling(200, 3.4, mm(60, 15, -17)),
    :jump(204, mm(-15, 5, -15)),
    :shift(202, 202, mm(0, 2.5, 0)),
    :shift(203, 203, mm(0, 0, 500)),
  ]

  (noisy, exact) = (record(2000, motions), record(204, motions, noise: 0))
  observations = noisy[..201] + exact[201..] + noisy[204..]
  found = analyze(station(observations), [earthquake_on(200), antenna_on(204)])
  expect outlier_dates(found) == [day(203)]
  expect found.episodes[0].curves().size == 1
}

// The later days alone would mistake the sway for a speed, and so miss the first day by far.
test "a good day from years before the others is used, and fixes the speed" {
  all = record(2000, [:speed(mm(30, 0, 0)), :annual(mm(2, 2, 6))])
  found = analyze(station(all[..1] + all[1800..]), [])
  expect found.excluded.is_empty()
  expect found.speed is some(speed) and agrees(speed, mm(30, 0, 0), 0.5)
}

test "a good day between an earthquake and a long outage is used, and fixes the jump" {
  all = record(2000, [:jump(800, mm(-2000, 0, 0)), :settling(800, 3, mm(-60, 0, 0))])
  found = analyze(station(all[..800] + [all[801]] + all[1000..]), [earthquake_on(800)])
  expect found.excluded.is_empty()
  expect found.episodes[0].jump is :kept(jump) and agrees(jump, mm(-2000, 0, 0), 2)
}

test "the quick first days of settling aren't outliers" {
  observations = record(1000, [:settling(500, each(1.0, 4.0, 30.0), mm(-300, 50, 0))])
  expect analyze(station(observations), [earthquake_on(500)]).excluded
    == [Exclusion { date: day(500), reason: :event_day }]
}

test "quick settling between close aftershocks isn't outliers" {
  observations = record(1000, [:settling(500, each(1.0, 4.0), mm(-300, 50, 0))])
  shocks: List<Event> = [500, 504, 509].map(number => earthquake_on(number))
  expect analyze(station(observations), shocks).excluded.all(each => each.reason is :event_day)
}

test "a good first day after an earthquake is used, when it settles in two parts" {
  observations = record(600, [
    :jump(200, mm(-2000, 0, 0)),
    :settling(200, each(1.0, 3.0), mm(each(-15.0, -60.0, 200.0), 0, 0)),
    :settling(200, 100, mm(-100, 0, 0)),
  ])

  found = analyze(station(observations), [earthquake_on(200)])
  expect found.excluded.size == 1 and found.episodes[0].curves().size == 2
}

test "a placeholder on every eighth or fifth day of ten years is listed, and the rest are fitted" {
  period = each(8, 5)
  all = record(3650, [:speed(mm(30, 0, 0)), :jump(1501, mm(-100, 0, 0))])
  spoiled = List.filled_by(all.size, number => Observation {
    date: day(number),
    position: if number % period == 0 { mm(9999, 9999, 9999) } else { all[number].position },
  })

  found = analyze(station(spoiled), [earthquake_on(1501)])
  expect outlier_dates(found)
    == spoiled.filter(each => each.position.up == 9999).map(each => each.date)
  expect found.speed is some(speed) and agrees(speed, mm(30, 0, 0), 0.05)
  expect found.episodes[0].jump is :kept(jump) and agrees(jump, mm(-100, 0, 0), 0.2)
  expect found.cautions().is_empty()
}

test "frequent placeholders are listed in a short record too" with scenarios {
  with_tool(() => {
    (period, first, error) = each((8, 3, "0.39"), (5, 2, "0.40"))
    bad = first_days(80).filter(number => number % period == first)
    dates = bad.map(number => date("2005-01-01").plus_days(number) else panic("it's in range"))
    good = first_days(80).filter(number => not bad.has(number))
    placeholders = dates.map(on => "A,{on},9999,9999,9999\n").join("")
    write_files(moving_rows("A", good, [:jump(40, mm(-100, 0, 0))]) + placeholders, [
      "*,2005-02-10,earthquake",
    ])
    excluded = dates.map(on => "  {on}  it is an outlier, far from the days around it\n")
      + ["  2005-02-10  an event falls on this day\n"]
    expect_report("""
      Station A, 2005-01-01 to 2005-03-21
      Days: {80 - excluded.size} used, {excluded.size} excluded, 0 missing

      Motion                              east               north                  up
        speed (mm/year)                  29.22 +- {error}        0.00 +- {error}        0.00 +- {error}
        annual sway (mm)            not measurable from this record
        semiannual sway (mm)        not measurable from this record
        Caution: under 2.5 years is too short for a reliable long-term speed.

      Events
        2005-02-10 earthquake
          jump (mm)                    -100.00 +- 0.05        0.00 +- 0.05        0.00 +- 0.05
          settling (mm)             dropped: it adds too little

      Unexplained motion: none

      Excluded days
      {excluded.sorted().join("")}
      """)
  })
}

// One day in `period` is bad, either regularly or at random.
data Spoiling {
  period: Int where 5 <= it <= 12,
  is_random: Bool,
  error_mm: Int where 20 <= it <= 9999,
  are_alike: Bool,
  axis: Axis,
}

// Six in a row would count as motion, so there are at most five.
fn Spoiling.bad_days(self, day_count: Size, seed: u16) -> List<Int> {
  var rng = random.new(seed), bad = List<Int>()
  for number in 0..day_count {
    turn = if @is_random { rng.below(@period) } else { (number + Int(seed)) % @period }
    if turn == 0 and bad.get(bad.size - 5) != number - 5 { bad.push(number) }
  }

  bad
}

test "bad days are listed and the fit is as without them, up to one day in five" (
  spoiling: Spoiling,
  seed: u16,
) {
  // The noise is so low that no good day is an outlier.
  bad = spoiling.bad_days(300, seed).filter(number => number != 150)
  motions: List<Motion> = [:speed(mm(30, 0, 0)), :jump(150, mm(-100, 0, 0))]
  errors = bad.map(number => {
    size = F64(spoiling.error_mm * if spoiling.are_alike { 1 } else { [1, -2, 3][number % 3] })
    Motion.shift(number, number, each_axis(axis => if axis == spoiling.axis { size } else { 0.0 }))
  })

  observations = record(300, motions + errors, noise: 0.3, seed: seed)
  found = analyze(station(observations), [earthquake_on(150)])
  expect outlier_dates(found) == bad.map(number => day(number))
  expect found.speed is some(speed) and covers(speed, mm(30, 0, 0))
  expect found.episodes[0].jump is :kept(jump) and covers(jump, mm(-100, 0, 0))
  expect found.unexplained.is_empty()
}
