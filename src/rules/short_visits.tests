// A record of short visits keeps its real jumps and sways, and gets a caution if events cut it.
import server/scenarios { run_command }
import ../analysis { Analysis, analyze }
import ../events { Event }
import ../main { with_tool }
import ../screening { Observation }
import ../synthetic { Motion, antenna_on, covers, earthquake_on, is_within, mm, record, station }
import ../text_report
import ../tool { days_in, expect_table, moving_rows, write_files }

// Returns `size` days from each of the starts.
fn visited(all: [Observation], starts: [Int], size: Size) -> List<Observation> {
  starts.flat_map(start => all[start..start + size])
}

// Expects a speed of 30 mm/year east, no sway, and just these jumps to the east.
fn expect_drift_and_jumps(found: Analysis, jumps: [F64]) {
  expect found.speed is some(speed) and covers(speed, mm(30, 0, 0))
  expect found.seasons.all(each => each.sway is not :kept(_))
  expect found.episodes.size == jumps.size
  for at, size in jumps {
    if size == 0 {
      expect found.episodes[at].jump is :dropped
    } else {
      expect found.episodes[at].jump is :kept(jump) and covers(jump, mm(size, 0, 0))
    }
  }
}

test "an earthquake between two visits keeps its jump, and there's no sway" {
  motions: List<Motion> = [:speed(mm(30, 0, 0)), :jump(900, mm(-3000, 0, 0))]
  all = record(1856, motions, each(0.0, 1.0), u64(each(1..=20)))
  found = analyze(station(visited(all, [0, 1826], 30)), [earthquake_on(900)])
  expect_drift_and_jumps(found, [-3000])
}

test "with three visits, an antenna change doesn't take an earthquake's jump" {
  motions: List<Motion> = [:speed(mm(30, 0, 0)), :jump(1500, mm(-3000, 0, 0))]
  all = record(2221, motions, each(0.0, 1.0), u64(each(1..=20)))
  events: List<Event> = [antenna_on(500), earthquake_on(1500)]
  expect_drift_and_jumps(analyze(station(visited(all, [0, 1096, 2191], 30)), events), [0, -3000])
}

test "with five visits, two antenna changes don't take a small earthquake's jump" {
  motions: List<Motion> = [
    :speed(mm(30, 0, 0)),
    :jump(1500, mm(-3000, 0, 0)),
    :jump(2000, mm(-100, 0, 0)),
  ]

  all = record(2605, motions, seed: u64(each(1..=20)))
  events: List<Event> = [antenna_on(200), antenna_on(700), earthquake_on(1500), earthquake_on(2000)]
  found = analyze(station(visited(all, [0, 400, 1130, 1800, 2600], 5)), events)
  expect_drift_and_jumps(found, [0, 0, -3000, -100])
}

// One sway would cost less than the two jumps.
test "two equal jumps between evenly spaced visits aren't traded for a sway" {
  jump = mm(each(-300.0, -3000.0), 0, 0)
  all = record(2221, [:speed(mm(30, 0, 0)), :jump(500, jump), :jump(1500, jump)], noise: 0)
  events: List<Event> = [earthquake_on(500), earthquake_on(1500)]
  found = analyze(station(visited(all, [0, 1096, 2191], 30)), events)
  expect_drift_and_jumps(found, [jump.east, jump.east])
}

test "a real sway isn't traded for jumps between short visits" {
  (size, sway) = (each(5, 30), mm(each(6.0, 30.0), 0, 0))
  starts: List<Int> = [0, 300, 800, 1250, 1500, 2040, 2400, 2700]
  all = record(2730, [:speed(mm(30, 0, 0)), :annual(sway), :jump(900, mm(-3000, 0, 0))])
  events: List<Event> = starts[..7].map(start => earthquake_on(start + 100))
  found = analyze(station(visited(all, starts, size)), events)
  expect found.seasons[0].sway is :kept(kept) and is_within(kept.amplitude, sway, 2)
  expect found.episodes.count(each => each.jump is :kept(_)) == 1
  expect found.episodes[2].jump is :kept(jump) and covers(jump, mm(-3000, 0, 0))
  expect found.speed is some(speed) and covers(speed, mm(30, 0, 0))
}

// A later visit, and what happened since the last. A jump is so large that 20 days show it.
data Revisit {
  years: Int where 1 <= it <= 4,
  days_late: Int where -150 <= it <= 150,
  is_same_season: Bool,
  between: Between,
  jump_mm: Int where 500 <= it <= 3000,
  is_negative: Bool,
}

type Between = no_event | quiet_antenna | quiet_earthquake | antenna | earthquake
type Revisits = List<Revisit> where 1 <= it.size <= 5
type VisitDays = Int where 20 <= it <= 45

test "a plain jump is never traded for a speed, a sway or another jump, however few the visits" (
  revisits: Revisits,
  size: VisitDays,
) {
  var motions: List<Motion> = [:speed(mm(30, 0, 0))], starts: List<Int> = [0]
  var events = List<Event>(), jumps = List<F64>(), start = 0
  for visit in revisits {
    number = start + 100
    start += 1461 * visit.years / 4 + if visit.is_same_season { 0 } else { visit.days_late }
    starts.push(start)
    if visit.between is :no_event { continue }

    is_earthquake = visit.between is :earthquake | :quiet_earthquake
    events.push(if is_earthquake { earthquake_on(number) } else { antenna_on(number) })
    signed = F64(if visit.is_negative { -visit.jump_mm } else { visit.jump_mm })
    jump = if visit.between is :antenna | :earthquake { signed } else { 0.0 }
    jumps.push(jump)
    motions.push(:jump(number, mm(jump, 0, 0)))
  }

  observations = visited(record(start + size, motions, noise: 0), starts, size)
  expect_drift_and_jumps(analyze(station(observations), events), jumps)
}

test "the table has the real jumps between two visits or three, and their notes" with scenarios {
  with_tool(() => {
    three = days_in([(0, 29), (1096, 1125), (2191, 2220)])
    stations = moving_rows("THREE", three, [:jump(1500, mm(-3000, 0, 0))])
      + moving_rows("TWO", days_in([(0, 29), (1826, 1855)]), [:jump(900, mm(-3000, 0, 0))])
    write_files(stations, [
      "THREE,2006-05-16,antenna", "THREE,2009-02-09,earthquake", "TWO,2007-06-20,earthquake",
    ])
    expect_table([
      "THREE,2006-05-16,antenna,dropped,,,,,,,short_visits",
      "THREE,2009-02-09,earthquake,kept,-3000.00,0.00,0.00,0.04,0.04,0.04,unseen_settling;short_visits",
      "TWO,2007-06-20,earthquake,kept,-3000.00,0.00,0.00,2.72,2.72,2.72,unseen_settling;short_visits",
    ])
  })
}

test "visits are short if a gap of over 30 days has an event, and no piece spans 365"
    with scenarios {
  with_tool(() => {
    stations = moving_rows("GAP30", days_in([(0, 19), (50, 69)]), [])
      + moving_rows("GAP31", days_in([(0, 19), (51, 70)]), [])
      + moving_rows("SPAN364", days_in([(0, 9), (355, 364), (500, 509)]), [])
      + moving_rows("SPAN365", days_in([(0, 9), (356, 365), (500, 509)]), [])
    write_files(stations, [
      "GAP30,2005-02-05,antenna", "GAP31,2005-02-05,antenna",
      "SPAN364,2006-02-05,antenna", "SPAN365,2006-02-05,antenna",
    ])
    expect_table([
      "GAP30,2005-02-05,antenna,dropped,,,,,,,",
      "GAP31,2005-02-05,antenna,dropped,,,,,,,short_visits",
      "SPAN364,2006-02-05,antenna,dropped,,,,,,,short_visits",
      "SPAN365,2006-02-05,antenna,dropped,,,,,,,",
    ])
  })
}

// Some missing days, perhaps with an event on the first, and then some days that were observed.
data Leg { lapse: Lapse, has_event: Bool, day_count: Int where 1 <= it <= 6 }

// With the longest lapse between them, two legs span just under a year or just over.
table Lapse | days: Int {
  brief     | 1
  month     | 30
  longer    | 31
  year      | 358
}

test "a speed gets a caution just if events in long gaps leave no piece that spans a year" (
  legs: [Leg; 5],
) {
  var numbers = List<Int>(), events = List<Event>(), next = 0
  var is_cut = false, piece_start = legs[0].lapse.days, longest = 0
  for at, leg in legs {
    if leg.has_event { events.push(antenna_on(next)) }
    next += leg.lapse.days
    if leg.has_event and leg.lapse.days > 30 and at > 0 { (is_cut, piece_start) = (true, next) }
    numbers.extend(List.filled_by(leg.day_count, count => next + count))
    next += leg.day_count
    longest = max(longest, next - 1 - piece_start)
  }

  all = record(next, [], noise: 0)
  found = analyze(station(numbers.map(number => all[number])), events + [antenna_on(next + 50)])
  expect text_report.write(found).contains("Caution: events cut the record into short visits")
    == (is_cut and longest < 365 and numbers.size >= 10)
}

test "short visits are the speed's last caution, and a row's last note but for its sharing"
    with scenarios {
  with_tool(() => {
    motions: List<Motion> = [
      :shift(40, 51, mm(0, 0, 8)),
      :jump(220, mm(-250, 0, 0)),
      :jump(280, mm(0, 40, 0)),
    ]

    write_files(moving_rows("A", days_in([(0, 199), (250, 309)]), motions), [
      "A,2005-08-09,antenna", "A,2005-08-10,antenna", "A,2006-01-01,antenna",
    ])
    expect run_command("p.csv e.csv").stdout.contains(
      "the speed and the other terms.\n"
        + "  Caution: events cut the record into short visits, so the speed and jumps may be far out.\n\n"
    )
    expect run_command("p.csv e.csv --format json").stdout
      .contains(`"cautions":["short_record","unexplained_motion","short_visits"]`)

    // The last event is after the record.
    table = run_command("p.csv e.csv --format jumps").stdout
    expect table.lines()[1..].map(line => line.split(',').list()[10]) == [
      "unexplained_motion;short_visits;combined with 2005-08-10 antenna",
      "unexplained_motion;short_visits;combined with 2005-08-09 antenna",
      "",
    ]
  })
}

test "a found jump notes short visits, but doesn't cut the record" with scenarios {
  with_tool(() => {
    motions: List<Motion> = [:jump(80, mm(-250, 0, 0))]
    numbers = days_in([(0, 59), (100, 159), (200, 259)])
    write_files(moving_rows("LISTED", numbers, motions) + moving_rows("PLAIN", numbers, motions), [
      "LISTED,2005-06-30,antenna",
    ])
    expect_table(
      [
        "LISTED,2005-06-30,antenna,dropped,,,,,,,short_visits",
        "LISTED,2005-04-11,found,kept,-250.00,0.00,0.00,0.03,0.03,0.03,short_visits",
        "PLAIN,2005-04-11,found,kept,-250.00,0.00,0.00,0.03,0.03,0.03,",
      ],
      "--find-jumps",
    )
  })
}
