import ./axes { Axis, Vector, each_axis }
import ./daily_report
import ./positions { Reading }
import ./synthetic {
  Motion, agrees, antenna_on, day, earthquake_on, is_within, mm, record, station,
}
import ./terms { day_number }
import ./text_report

test "a great earthquake is separated into its parts" {
  observations = record(2000, [
    :speed(mm(33, 19, -2)),
    :annual(mm(1, 2, 6)),
    :jump(700, mm(-2900, -680, -40)),
    :settling(700, 17, mm(-80, -9, 12)),
    :jump(1400, mm(0, 0, 15)),
  ])

  found = analyze(station(observations), [antenna_on(1400), earthquake_on(700), earthquake_on(300)])
  expect found.speed is some(speed) and agrees(speed, mm(33, 19, -2), 0.2)
  expect found.seasons[0].sway is :kept(sway) and is_within(sway.amplitude, mm(1, 2, 6), 0.2)
  expect found.seasons[1].sway is :dropped

  [distant, great, repair] = found.episodes else panic("there are three episodes")
  expect distant.jump is :dropped and distant.settling is some(:dropped)
  expect great.last_day_before == day(699) and great.first_day_after == day(701)
  expect great.jump is :kept(jump) and agrees(jump, mm(-2900, -680, -40), 1)
  expect great.curves() is [settling]
    and agrees(settling.amplitude, mm(-80, -9, 12), 0.5)
    and (settling.time_constant_days - 17).abs() < 0.5
  expect repair.jump is :kept(jump) and agrees(jump, mm(0, 0, 15), 0.5)
  expect repair.settling is none
}

// A day of an awkward record: how long after the last it comes, and what happens on it.
table Gap | days: Int {
  next    | 1
  again   | 1
  week    | 7
  season  | 100
  century | 36_525
}

table Move | size: F64 {
  still    | 0
  small    | 0.3
  back     | -7
  large    | 3000
  absurd   | 1e9
}

type Happening = nothing | quiet | calm | earthquake | antenna | earthquake_in_gap | blank

test "any record is analyzed, and every number that's reported is finite" (
  steps: [(Gap, Move, Happening); 40],
  finds_jumps: Bool,
) {
  var days = List<Day>(), events = List<Event>(), number = 0, east = 0.0
  for (gap, move, happening) in steps {
    if happening is :earthquake_in_gap { events.push(earthquake_on(number + gap.days / 2)) }
    number += gap.days
    east += move.size
    if happening is :earthquake { events.push(earthquake_on(number)) }
    if happening is :antenna { events.push(antenna_on(number)) }
    reading: Reading = if happening is :blank {
      :unreadable
    } else {
      :position(mm(east, move.size, 5))
    }

    days.push(Day { date: day(number), reading })
  }

  awkward = Station { name: "A", days }
  found = analyze(awkward, events, finds_jumps)
  report = text_report.write(found) + daily_report.write(found)
  expect not report.contains("NaN") and not report.contains("Infinity")

  // The days that the model was fitted to are exactly those that are reported as used.
  fitted_days = judge(days, events, finds_jumps).fit.map(fit => copy fit.model.days.value) else []
  expect fitted_days == found.used.map(each => day_number(each.observation.date))

  // Excluding outliers never combines two events.
  usable = screening.split(screening.screen_all(days, events)).0
  expect found.speed is none
    or found.episodes.size == gather(events, usable.map(each => each.date)).size
}

// Something that happens some days after the last, and the days that are missing just before it.
data Change {
  days_after: Int where 1 <= it <= 14,
  missing: Int where 0 <= it <= 40,
  size_mm: i16,
  axis: Axis,
  kind: ChangeKind,
}

type ChangeKind = unlisted | unlisted_in_gap | antenna | earthquake | quiet_event | wild | slip

// Returns the observations and the listed events.
fn changing(changes: [Change], noise: F64, seed: u64) -> (List<Observation>, List<Event>) {
  var motions = List<Motion>(), events = List<Event>(), lost = Set<Date>(), number = 0
  for change in changes {
    number += change.days_after
    if change.kind is :unlisted_in_gap {
      lost.extend(List.filled_by(change.missing, at => day(number + at)))
      number += change.missing
    }

    size = each_axis(axis => if axis == change.axis { F64(change.size_mm) } else { 0.0 })
    match change.kind {
      :unlisted | :unlisted_in_gap | :antenna | :earthquake => motions.push(:jump(number, size))
      :wild => motions.push(:shift(number, number, size))
      :slip => motions.push(:slip(number, 30, size))
      :quiet_event => {}
    }

    if change.kind is :antenna | :quiet_event { events.push(antenna_on(number)) }
    if change.kind is :earthquake { events.push(earthquake_on(number)) }
  }

  (record(number + 12, motions, noise, seed).filter(each => not lost.has(each.date)), events)
}

test "a found jump keeps its distance, and if there's none, the report is as without the option" (
  changes: [Change; 5],
  has_noise: Bool,
  seed: u16,
) {
  (observations, events) = changing(changes, if has_noise { 1 } else { 0 }, seed)
  searched = analyze(station(observations), events, finds_jumps: true)
  found = searched.found_jumps else panic("they were looked for")
  used = searched.used.map(each => each.observation.date)
  for each in found {
    at = used.find(each.first_day_after) else panic("it's a used day")
    expect used[at - 1] == each.last_day_before and each.jump is :kept(_)
    expect 6 <= at <= used.size - 6

    // Nothing else falls among the six used days on either side.
    others = events.map(event => event.date)
      + found.filter(other => other != each).map(other => other.first_day_after)
    expect others.all(date => date <= used[at - 6] or date > used[at + 5])
  }

  plain = analyze(station(observations), events)
  expect searched.episodes.map(each => each.events) == plain.episodes.map(each => each.events)
  if found.is_empty() {
    expect text_report.write(searched).replace("\nFound jumps: none\n", "")
      == text_report.write(plain)
    expect daily_report.write(searched) == daily_report.write(plain)
  }
}

// A jump that's at least six used days after the last, and is 10 scatters or more.
data Plain {
  days_after: Int where 7 <= it <= 20,
  missing: Int where 0 <= it <= 9,
  size_mm: Int where 5 <= it <= 3000,
  is_negative: Bool,
  axis: Axis,
  is_listed: Bool,
}

test "each unlisted jump of 10 scatters is found between its days, and every size is right" (
  jumps: [Plain; 4],
) {
  var motions: List<Motion> = [:speed(mm(30, 0, 0))]
  var events = List<Event>(), lost = Set<Date>(), number = 0
  var listed = List<Vector>(), unlisted = List<(Date, Date, Vector)>()
  for jump in jumps {
    number += jump.days_after
    before = day(number - 1)
    lost.extend(List.filled_by(jump.missing, at => day(number + at)))
    number += jump.missing
    size_mm = F64(if jump.is_negative { -jump.size_mm } else { jump.size_mm })
    size = each_axis(axis => if axis == jump.axis { size_mm } else { 0.0 })
    motions.push(:jump(number, size))
    if jump.is_listed {
      events.push(antenna_on(number))
      listed.push(size)
    } else {
      unlisted.push((before, day(number), size))
    }
  }

  observations = record(number + 7, motions, noise: 0).filter(each => not lost.has(each.date))
  searched = analyze(station(observations), events, finds_jumps: true)
  found = searched.found_jumps else panic("they were looked for")
  expect found.map(each => (each.last_day_before, each.first_day_after))
    == unlisted.map(((before, after, _)) => (before, after))
  for at, (_, _, size) in unlisted {
    expect found[at].jump is :kept(jump) and agrees(jump, size, 0.5)
  }

  for at, size in listed {
    expect searched.episodes[at].jump is :kept(jump) and agrees(jump, size, 0.5)
  }

  expect searched.speed is some(speed) and is_within(speed.value, mm(30, 0, 0), 0.01)
  expect searched.excluded.size == events.size and searched.unexplained.is_empty()
}

test "an unlisted earthquake gets one jump and no curve, and its settling is unexplained" {
  motions: List<Motion> = [
    :jump(301, mm(-2000, 0, 0)),
    :settling(300, each(2.0, 30.0, 100.0), mm(-60, 0, 0)),
  ]

  searched = analyze(station(record(800, motions)), [antenna_on(700)], finds_jumps: true)
  expect searched.found_jumps is some([found]) and found.first_day_after == day(301)
  expect searched.used.all(each => each.settling == mm(0, 0, 0))
  expect searched.cautions().has(:unexplained_motion)
}

test "a day that's caught halfway through a found jump is an outlier" {
  observations = record(200, [:jump(100, mm(150, 0, 0)), :jump(101, mm(250, 0, 0))])
  searched = analyze(station(observations), [], finds_jumps: true)
  expect searched.excluded == [Exclusion { date: day(100), reason: :outlier }]
  [found] = (searched.found_jumps else []) else panic("there's one")
  expect (found.last_day_before, found.first_day_after) == (day(99), day(101))
  expect found.jump is :kept(jump) and agrees(jump, mm(400, 0, 0), 0.5)
}

test "an event that's listed late loses its jump to the found one" {
  observations = record(1000, [:speed(mm(30, 0, 0)), :jump(500, mm(0, 0, 30))])
  searched = analyze(station(observations), [antenna_on(510)], finds_jumps: true)
  expect searched.episodes[0].jump is :dropped
  expect searched.found_jumps is some([found])
    and found.misdated == antenna_on(510)
    and found.jump is :kept(jump)
    and agrees(jump, mm(0, 0, 30), 0.5)
}
