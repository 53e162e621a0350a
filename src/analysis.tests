import ./daily_report
import ./positions { Reading }
import ./synthetic { agrees, antenna_on, day, earthquake_on, is_within, mm, record, station }
import ./terms { day_number }
import ./text_report

test "a great earthquake is separated into its parts" {
  observations = record(2000, [
    :speed(mm(33, 19, -2)),
    :annual(mm(1, 2, 6)),
    :jump(700, mm(-2900, -680, -40)),
    :settling(700, 17, mm(-80, -9, 12)),
    :jump(1400, mm(0, 0, 15)),
  ])

  found = analyze(station(observations), [antenna_on(1400), earthquake_on(700), earthquake_on(300)])
  expect found.speed is some(speed) and agrees(speed, mm(33, 19, -2), 0.2)
  expect found.seasons[0].sway is :kept(sway) and is_within(sway.amplitude, mm(1, 2, 6), 0.2)
  expect found.seasons[1].sway is :dropped

  [distant, great, repair] = found.episodes else panic("there are three episodes")
  expect distant.jump is :dropped and distant.settling is some(:dropped)
  expect great.last_day_before == day(699) and great.first_day_after == day(701)
  expect great.jump is :kept(jump) and agrees(jump, mm(-2900, -680, -40), 1)
  expect great.curves() is [settling]
    and agrees(settling.amplitude, mm(-80, -9, 12), 0.5)
    and (settling.time_constant_days - 17).abs() < 0.5
  expect repair.jump is :kept(jump) and agrees(jump, mm(0, 0, 15), 0.5)
  expect repair.settling is none
}

// A day of an awkward record: how long after the last it comes, and what happens on it.
table Gap | days: Int {
  next    | 1
  again   | 1
  week    | 7
  season  | 100
  century | 36_525
}

table Move | size: F64 {
  still    | 0
  small    | 0.3
  back     | -7
  large    | 3000
  absurd   | 1e9
}

type Happening = nothing | quiet | calm | earthquake | antenna | earthquake_in_gap | blank

test "any record is analyzed, and every number that's reported is finite" (
  steps: [(Gap, Move, Happening); 40],
  finds_jumps: Bool,
) {
  var days = List<Day>(), events = List<Event>(), number = 0, east = 0.0
  for (gap, move, happening) in steps {
    if happening is :earthquake_in_gap { events.push(earthquake_on(number + gap.days / 2)) }
    number += gap.days
    east += move.size
    if happening is :earthquake { events.push(earthquake_on(number)) }
    if happening is :antenna { events.push(antenna_on(number)) }
    reading: Reading = if happening is :blank {
      :unreadable
    } else {
      :position(mm(east, move.size, 5))
    }

    days.push(Day { date: day(number), reading })
  }

  awkward = Station { name: "A", days }
  found = analyze(awkward, events, finds_jumps)
  report = text_report.write(found) + daily_report.write(found)
  expect not report.contains("NaN") and not report.contains("Infinity")

  // The days that the model was fitted to are exactly those that are reported as used.
  fitted_days = judge(days, events, finds_jumps).fit.map(fit => copy fit.model.days.value) else []
  expect fitted_days == found.used.map(each => day_number(each.observation.date))

  // Excluding outliers never combines two events.
  usable = screening.split(screening.screen_all(days, events)).0
  expect found.speed is none
    or found.episodes.size == gather(events, usable.map(each => each.date)).size
}
