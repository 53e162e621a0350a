// Events that are close together: they share a jump if no used day parts them, and keep their own
// if one does.
import server/scenarios
import ../analysis { analyze }
import ../events { Event }
import ../main { with_tool }
import ../synthetic {
  Motion, Shock, agrees, antenna_on, earthquake_on, is_within, mm, record, station,
}
import ../tool { days_in, expect_report, moving_rows, write_files }

test "two events in one gap are one jump, whose size is their sum" {
  all = record(1000, [:jump(410, mm(-100, 0, 0)), :jump(430, mm(20, 0, 9))])
  found = analyze(station(all[..400] + all[450..]), [earthquake_on(410), antenna_on(430)])
  [combined] = found.episodes else panic("there's one episode")
  expect combined.events == [earthquake_on(410), antenna_on(430)]
  expect combined.jump is :kept(jump) and agrees(jump, mm(-80, 0, 9), 0.5)
  expect found.used.size == 950 and found.excluded.is_empty()
}

test "two events in one gap are printed as a combined jump, and a later one has none"
    with scenarios {
  with_tool(() => {
    write_files(moving_rows("A", days_in([(0, 19), (25, 44)]), [:jump(21, mm(-250, -40, 12))]), [
      "A,2005-01-24,antenna", "*,2005-01-22,earthquake", "A,2005-03-02,antenna",
    ])
    expect_report("""
      Station A, 2005-01-01 to 2005-02-14
      Days: 40 used, 0 excluded, 5 missing

      Motion                              east               north                  up
        speed (mm/year)                  29.22 +- 1.00        0.00 +- 1.00        0.00 +- 1.00
        annual sway (mm)            not measurable from this record
        semiannual sway (mm)        not measurable from this record
        Caution: under 2.5 years is too short for a reliable long-term speed.

      Events
        2005-01-22 earthquake + 2005-01-24 antenna change
          combined jump (mm)           -250.00 +- 0.08      -40.00 +- 0.08       12.00 +- 0.08
          settling (mm)             dropped: it adds too little
        2005-03-02 antenna change
          jump (mm)                 not measurable: after the record

      Unexplained motion: none

      Excluded days: none

      """)
  })
}

test "two great earthquakes with one day between them both keep their jumps" {
  observations = record(1000, [
    :jump(400, mm(-1500, 0, 0)),
    :settling(400, 120, mm(-70, 0, 0)),
    :jump(402, mm(-1000, 0, 0)),
    :settling(402, 40, mm(55, 0, 0)),
  ])

  found = analyze(station(observations), [earthquake_on(400), earthquake_on(402)])
  expect found.episodes[0].jump is :kept(jump) and agrees(jump, mm(-1500, 0, 0), 20)
  expect found.episodes[1].jump is :kept(jump) and agrees(jump, mm(-1000, 0, 0), 20)
}

type DaysApart = Int where 2 <= it <= 5

test "a great earthquake keeps its jump, however soon another follows" (
  shocks: [Shock; 2],
  apart: DaysApart,
  seed: u16,
) {
  observations = record(360, shocks[0].motions(100) + shocks[1].motions(100 + apart), seed: seed)
  found = analyze(station(observations), [earthquake_on(100), earthquake_on(100 + apart)])
  for at, shock in shocks {
    expect found.episodes[at].jump is :kept(jump) and is_within(jump.value, shock.jump(), 200)
  }
}

test "foreshocks with a day after each keep their jumps, and don't take the settling" {
  motions: List<Motion> = [
    :jump(95, mm(100, 0, 0)),
    :jump(97, mm(100, 0, 0)),
    :jump(100, mm(1000, 0, 0)),
    :settling(100, 2, mm(64, 0, 0)),
  ]

  all = record(300, motions, seed: 0)
  shocks: List<Event> = [95, 97, 100].map(number => earthquake_on(number))
  found = analyze(station(all[..99] + all[103..]), shocks)
  expect found.episodes.map(each => each.curves().size) == [0, 0, 1]
  for at, size in [100.0, 100.0, 1000.0] {
    expect found.episodes[at].jump is :kept(jump) and agrees(jump, mm(size, 0, 0), 20)
  }
}

test "the jump is within its errors when aftershocks fall in the same outage" {
  all = record(1000, [:jump(400, mm(-2000, 0, 0)), :settling(400, 5, mm(-60, 0, 0))])
  shocks: List<Event> = [400, 412, 425].map(number => earthquake_on(number))
  found = analyze(station(all[..400] + all[430..]), shocks)
  expect found.episodes[0].jump is :kept(jump) and agrees(jump, mm(-2000, 0, 0), 150)
}

// A great earthquake on day 100, two small ones around it, and the days that were lost.
data Sequence {
  great: Shock,
  others: [Offset; 2],
  lost_before: Int where 0 <= it <= 20,
  lost_after: Int where 0 <= it <= 20,
}

type Offset = Int where -12 <= it <= 12

test "each jump is within its errors, wherever the other earthquakes and the outage fall" (
  sequence: Sequence,
  seed: u16,
) {
  // Small settling may be dropped, and the errors don't cover that. See README.md.
  great = Shock { ..sequence.great, settling_mm: max(sequence.great.settling_mm.abs(), 30) }
  others = sequence.others[..].map(offset => 100 + offset)
  small = others.map(number => Motion.jump(number, mm(100, 0, 0)))
  all = record(300, great.motions(100) + small, seed: seed)
  observations = all[..100 - sequence.lost_before] + all[101 + sequence.lost_after..]
  events: List<Event> = (others + [100]).map(number => earthquake_on(number))
  for episode in analyze(station(observations), events).episodes {
    has_great = episode.events.has(earthquake_on(100))
    truth = 100 * F64(episode.events.size) + if has_great { great.jump().east - 100 } else { 0.0 }
    expect episode.jump is :kept(jump) and (jump.value.east - truth).abs() < 5 * jump.error.east
  }
}
