// How many curves an earthquake gets, and that they leave the true speed and jump, even when an
// outage hides their start.
import json
import server/scenarios { run_command }
import ../analysis { analyze }
import ../axes { Axis, each_axis }
import ../events { Event }
import ../findings { EpisodeFinding }
import ../main { with_tool }
import ../synthetic {
  Motion, Shock, agrees, antenna_on, covers, earthquake_on, is_within, mm, record, station,
}
import ../tool { expect_report, rows, write_files }

// A part of the settling that's large enough to be plain.
data Part { size_mm: Int where 50 <= it <= 130, is_negative: Bool, axis: Axis }

fn Part.motion(self, number: Int, time_constant: Int) -> Motion {
  size = F64(if @is_negative { -@size_mm } else { @size_mm })
  :settling(number, F64(time_constant), each_axis(axis => if axis == @axis { size } else { 0.0 }))
}

type QuickDays = Int where 1 <= it <= 6
type SlowDays = Int where 40 <= it <= 120

type DaysBetween = Int where 1 <= it <= 40

test "a great earthquake's jump and settling are printed, from under half a year" with scenarios {
  with_tool(() => {
    motions: List<Motion> = [
      :speed(mm(30, 12, 0)),
      :jump(40, mm(-2000, -500, 40)),
      :settling(40, 12, mm(-80, -20, 10)),
    ]

    all = record(160, motions, noise: 0)
    write_files(rows(all[..40] + all[41..]), ["CONZ,2010-02-10,earthquake"])
    expect_report("""
      Station CONZ, 2010-01-01 to 2010-06-09
      Days: 159 used, 0 excluded, 1 missing

      Motion                              east               north                  up
        speed (mm/year)                  30.00 +- 0.44       12.00 +- 0.44        0.00 +- 0.44
        annual sway (mm)            not measurable from this record
        semiannual sway (mm)        not measurable from this record
        Caution: under 2.5 years is too short for a reliable long-term speed.

      Events
        2010-02-10 earthquake
          jump (mm)                   -2000.00 +- 0.08     -500.00 +- 0.08       40.00 +- 0.08
          settling (mm)                 -80.00 +- 0.13      -20.00 +- 0.13       10.00 +- 0.13
            times log(1 + days since 2010-02-10 / 12.0)

      Unexplained motion: none

      Excluded days: none

      """)
  })
}

test "a jump from last week doesn't include the week's settling" {
  observations = record(708, [:jump(700, mm(-2000, 0, 0)), :settling(700, 10, mm(-60, 0, 0))])
  found = analyze(station(observations), [earthquake_on(700)])
  expect found.episodes[0].jump is :kept(jump) and agrees(jump, mm(-2000, 0, 0), 10)
  expect found.episodes[0].settling is some(:kept(_))
}

// The days that were observed after an earthquake.
data Visits { count: Int where 3 <= it <= 14, days_apart: Int where 1 <= it <= 60 }

test "plain settling is kept out of the jump, however few days show it" (
  visits: Visits,
  shock: Shock,
  seed: u16,
) {
  // It's quick and large, so that even three days in a row show it.
  plain = Shock { ..shock, settling_mm: 90, time_constant: min(shock.time_constant, 10) }
  all = record(201 + visits.count * visits.days_apart, plain.motions(200), seed: seed)
  later = List.filled_by(visits.count, visit => all[201 + visit * visits.days_apart])
  [found] = analyze(station(all[..200] + later), [earthquake_on(200)]).episodes
    else panic("there's one episode")
  expect found.settling is some(:kept(_))
  expect found.jump is :kept(jump)
    and (jump.value.east - plain.jump().east).abs() < 5 * jump.error.east
}

type TimeConstant = Int where 1 <= it <= 400

test "settling that one curve fits gets only one" (
  part: Part,
  time_constant: TimeConstant,
  apart: DaysBetween,
) {
  all = record(360, [:jump(100, mm(-2000, 0, 0)), part.motion(100, time_constant)], noise: 0)
  events: List<Event> = [earthquake_on(100), earthquake_on(99 + apart)]
  expect analyze(station(all[..100] + all[100 + apart..]), events).episodes[0].curves().size == 1
}

test "a station that was set up after an earthquake settles, but has no jump" {
  observations = record(1500, [:speed(mm(30, 0, 0)), :settling(-20, 40, mm(-60, 0, 0))])
  found = analyze(station(observations), [earthquake_on(-20)])
  expect found.episodes[0].jump is :unmeasurable and found.episodes[0].settling is some(:kept(_))
  expect found.speed is some(speed) and agrees(speed, mm(30, 0, 0), 0.5)
}

test "many slow curves are kept, even if their earthquakes look quiet" {
  starts: List<Int> = [100, 330, 560, 790, 1020]
  jump = mm(each(0.0, -50.0), 0, 0)
  motions = starts.flat_map(
    start => [Motion.jump(start, jump), Motion.settling(start, 300, mm(-40, 0, 0))][..]
  )

  found =
    analyze(station(record(1250, motions, noise: 0)), starts.map(start => earthquake_on(start)))
  expect found.episodes.all(each => each.curves().size == 1) and found.unexplained.is_empty()
}

test "a great earthquake that settles in two parts gets both, and the true speed and jump" {
  (noise, seed) = each((0.0, 1), (1.0, 1), (2.0, 2))
  motions: List<Motion> = [
    :speed(mm(30, 0, 0)),
    :jump(1500, mm(-3000, 0, 0)),
    :settling(1500, 3, mm(-25, 0, 0)),
    :settling(1500, 250, mm(-130, 0, 0)),
  ]

  found = analyze(station(record(3650, motions, noise, u64(seed))), [earthquake_on(1500)])
  expect found.speed is some(speed) and agrees(speed, mm(30, 0, 0), 0.01 + 0.1 * noise)
  expect found.episodes[0].jump is :kept(jump) and agrees(jump, mm(-3000, 0, 0), 0.2 + 1.5 * noise)
  [quick, slow] = found.episodes[0].curves() else panic("there are two curves")
  expect agrees(quick.amplitude, mm(-25, 0, 0), 0.1 + noise)
    and (quick.time_constant_days - 3).abs() < 0.01 + 0.5 * noise
  expect agrees(slow.amplitude, mm(-130, 0, 0), 0.1 + noise)
    and (slow.time_constant_days - 250).abs() < 0.1 + 5 * noise
  expect found.cautions().is_empty()
}

test "the speed and the jump are within their errors, whatever two parts the settling has" (
  parts: [Part; 2],
  quick: QuickDays,
  slow: SlowDays,
  seed: u16,
) {
  motions: List<Motion> = [
    :speed(mm(30, 0, 0)),
    :jump(100, mm(-3000, 0, 0)),
    parts[0].motion(100, quick),
    parts[1].motion(100, slow),
  ]

  found = analyze(station(record(360, motions, seed: seed)), [antenna_on(100), earthquake_on(100)])
  expect found.speed is some(speed) and covers(speed, mm(30, 0, 0))
  expect found.episodes[0].jump is :kept(jump) and covers(jump, mm(-3000, 0, 0))
  expect found.episodes[0].curves() is [first, second]
    and second.time_constant_days >= 2 * first.time_constant_days
}

test "two curves with no jump get none" {
  motions: List<Motion> = [
    :settling(200, 3, mm(60, 0, 0)),
    :settling(200, 100, mm(each(-90.0, 90.0), 0, 0)),
  ]

  [found] = analyze(station(record(900, motions)), [earthquake_on(200)]).episodes
    else panic("there's one episode")
  expect found.jump is :dropped and found.curves().size == 2
}

test "two curves are printed in order, and the daily format has their sum" with scenarios {
  with_tool(() => {
    // Whichever part is larger is found first.
    (quick, slow) = each((-25.0, -130.0), (-130.0, -25.0))
    motions: List<Motion> = [
      :jump(100, mm(-3000, 0, 0)),
      :settling(100, 3, mm(quick, 0, 0)),
      :settling(100, 90, mm(slow, 0, 0)),
    ]

    write_files(rows(record(700, motions, noise: 0)), ["CONZ,2010-04-11,earthquake"])
    report = run_command("p.csv e.csv").stdout
    lines = report.split_text("2010-04-11 earthquake\n").list()[1].lines()
    expect lines[..5].map(line => line.words().list().first_items(3).join(" ")) == [
      "jump (mm) -3000.00",
      "settling (mm) {quick}.00",
      "times log(1 +",
      "settling (mm) {slow}.00",
      "times log(1 +",
    ]
    expect lines[2] == "      times log(1 + days since 2010-04-11 / 3.0)"
    expect lines[4] == "      times log(1 + days since 2010-04-11 / 90.0)"

    summary = json.parse(run_command("p.csv e.csv --format json").stdout)
    curves = summary.at("episodes").item(0).at("settling").at("curves")
    expect [0, 1][..].map(at => curves.item(at).at("time_constant_days").float().round()) == [3, 90]

    // This is 90 days after the earthquake.
    daily = run_command("p.csv e.csv --format daily").stdout
    east = daily.lines()[191].split(',').list()[7].to_float() else panic("a number")
    expect (east - quick * 31.0.ln() - slow * 2.0.ln()).abs() < 0.05
  })
}

test "a second curve that's close to the first is found, whatever else is listed" {
  motions: List<Motion> = [
    :jump(200, mm(-2000, 0, 0)),
    :settling(200, 10, mm(-40, 0, 0)),
    :settling(200, 40, mm(-40, 0, 0)),
  ]

  all = record(900, motions, noise: 0)
  events: List<Event> = [earthquake_on(200), antenna_on(500), earthquake_on(600), antenna_on(700)]
  found = analyze(station(all[..200] + all[230..]), events[..each(1, 4)]).episodes[0]
  expect found.curves().size == 2
  expect found.jump is :kept(jump) and covers(jump, mm(-2000, 0, 0))
}

test "two great earthquakes in one outage get a curve each, and the true speed and jump" {
  (noise, seed) = each((0.0, 1), (1.0, 1), (2.0, 2))
  motions: List<Motion> = [
    :speed(mm(30, 0, 0)),
    :jump(1500, mm(-2000, 0, 0)),
    :settling(1500, 30, mm(-80, 0, 0)),
    :jump(1580, mm(0, -1000, 0)),
    :settling(1580, 10, mm(0, -60, 0)),
  ]

  all = record(3650, motions, noise, u64(seed))
  found = analyze(station(all[..1500] + all[1591..]), [earthquake_on(1500), earthquake_on(1580)])
  expect found.speed is some(speed) and agrees(speed, mm(30, 0, 0), 0.01 + 0.1 * noise)

  // The eastward curve would fit as well from the later earthquake, with 104 mm more of a jump.
  expect found.episodes[0].jump is :kept(jump)
    and agrees(jump, mm(-2000, -1000, 0), 105 + 30 * noise)
    and is_within(jump.value, mm(-2000, -1000, 0), 0.1 + 20 * noise)
  [first, second] = found.episodes[0].curves() else panic("there are two curves")
  expect first.earthquake == earthquake_on(1500)
    and agrees(first.amplitude, mm(-80, 0, 0), 1 + 7 * noise)
  expect second.earthquake == earthquake_on(1580)
    and agrees(second.amplitude, mm(0, -60, 0), 1 + 7 * noise)
  expect found.cautions().is_empty()
}

test "the speed and the jump are within their errors, if two earthquakes in an outage settle" (
  parts: [Part; 2],
  quick: QuickDays,
  slow: SlowDays,
  apart: DaysBetween,
  seed: u16,
) {
  motions: List<Motion> = [
    :speed(mm(30, 0, 0)),
    :jump(100, mm(-2000, 0, 0)),
    parts[0].motion(100, slow),
    :jump(100 + apart, mm(0, -1000, 0)),
    parts[1].motion(100 + apart, quick),
  ]

  all = record(360, motions, seed: seed)
  events: List<Event> = [earthquake_on(100), earthquake_on(100 + apart)]
  found = analyze(station(all[..100] + all[101 + apart..]), events)
  expect found.speed is some(speed) and covers(speed, mm(30, 0, 0))
  expect found.episodes[0].jump is :kept(jump) and covers(jump, mm(-2000, -1000, 0))
  expect found.episodes[0].curves() is [first, second]
    and (first.earthquake.date, first.time_constant_days)
      < (second.earthquake.date, second.time_constant_days)
}

test "two earthquakes in one outage that settle alike each get their own sizes" {
  motions: List<Motion> = [
    :jump(200, mm(-2000, -1000, 0)),
    :settling(200, 30, mm(-80, 0, 0)),
    :settling(210, 30, mm(0, -60, 0)),
  ]

  all = record(900, motions, noise: 0)
  found = analyze(station(all[..200] + all[215..]), [earthquake_on(200), earthquake_on(210)])
  curves = found.episodes[0].curves()
  for size in [mm(-80, 0, 0), mm(0, -60, 0)] {
    expect curves.any(curve => is_within(curve.amplitude.value, size, 1))
  }
}

// An earthquake on day 200 that settles in two parts, and isn't observed again until `resumed`.
fn after_outage(parts: [Motion], resumed: Int, seed: u64) -> EpisodeFinding {
  all = record(900, [Motion.jump(200, mm(-2000, 0, 0))][..] + parts, seed: seed)
  analyze(station(all[..200] + all[resumed..]), [earthquake_on(200)]).episodes[0]
}

test "two curves that cancel don't take the place of a jump in an outage" {
  parts: List<Motion> = [:settling(200, 4, mm(-80, 0, 0)), :settling(200, 100, mm(60, 0, 0))]
  expect after_outage(parts, 300, seed: 1).jump is :kept(jump) and covers(jump, mm(-2000, 0, 0))
}

test "two curves that cancel don't take the place of a jump that one day saw before an outage" {
  motions: List<Motion> = [
    :jump(88, mm(100, 0, 0)),
    :jump(100, mm(1100, 0, 0)),
    :settling(100, 7, mm(30, 0, 0)),
  ]

  all = record(300, motions, seed: 0)
  found = analyze(station(all[..90] + all[101..]), [earthquake_on(88), earthquake_on(100)])
  expect found.episodes[0].jump is :kept(jump) and covers(jump, mm(100, 0, 0))
}

// This noise makes the quick part's time constant come out just under 2 days.
test "the jump's errors allow for the quickest curve that's tried" {
  parts: List<Motion> = [:settling(200, 1, mm(-60, 0, 0)), :settling(200, 67, mm(-50, 0, 0))]
  expect after_outage(parts, 205, seed: 16).jump is :kept(jump)
    and agrees(jump, mm(-2000, 0, 0), 20)
}

test "errors stay useful if the record hardly fixes either time constant" {
  parts: List<Motion> = [:settling(200, 4, mm(80, 0, 0)), :settling(200, 100, mm(-60, 0, 0))]
  found = after_outage(parts, 300, seed: u64(each(0..4)))
  expect found.jump is :kept(jump) and agrees(jump, mm(-2000, 0, 0), 2000)
}

type Resumed = Int where 205 <= it <= 400

test "a great earthquake keeps its jump, however much of its settling an outage hides" (
  parts: [Part; 2],
  quick: QuickDays,
  slow: SlowDays,
  resumed: Resumed,
  seed: u16,
) {
  // Curves can only mimic the jump if they're along it.
  [first, second] = parts[..].map(part => Part { ..part, axis: :east }) else panic("there are two")
  found = after_outage([first.motion(200, quick), second.motion(200, slow)], resumed, seed)
  :kept(jump) = found.jump else panic("the jump is kept")

  // The errors don't cover a second curve that's dropped. See README.md.
  expect found.curves().size < 2 or covers(jump, mm(-2000, 0, 0))
}
