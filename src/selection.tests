import ./episodes { gather }
import ./events { Event }
import ./synthetic { Motion, antenna_on, day, earthquake_on, mm, record, white }
import ./terms { Curve }

fn chosen(observations: [Observation], events: [Event]) -> Model {
  observed = observations.map(each => each.date)
  choose(Model(observations, white), observations, gather(events, observed), :absent)
}

// Describes the terms after the drift, in alphabetical order.
fn names(model: Model) -> List<Text> {
  model.terms[1..]
    .map(term => match term {
      :drift(_) => "drift"
      :sway(season) => "{season.name}"
      :jump(date) => "jump {date.day_number() - day(0).day_number()}"
      :settling(curve) => "settling {curve.earthquake.date.day_number() - day(0).day_number()}"
    })
    .sorted()
}

const four_events: List<Event> = [
  antenna_on(200),
  earthquake_on(400),
  antenna_on(600),
  earthquake_on(800),
]

test "a station that only drifts keeps no other term" {
  observations = record(1000, [:speed(mm(30, 10, 0))], noise: each(0.0, 1.0, 5.0))
  expect names(chosen(observations, four_events)).is_empty()
}

test "the terms that are there stay, and the others are dropped" {
  observations = record(
    1000,
    [
      :annual(mm(0, 0, 4)),
      :jump(200, mm(0, 0, 3)),
      :jump(400, mm(-50, 20, 0)),
      :settling(400, 30, mm(-10, 3, 0)),
      :jump(800, mm(4, 0, 0)),
    ],
    noise: each(0.0, 1.0),
  )
  expect names(chosen(observations, four_events))
    == ["annual", "jump 200", "jump 400", "jump 800", "settling 400"]
}

// Returns the record of `motion`, scaled so that leaving it out would cost `chi_square`. It has no
// noise, so the model assumes 0.1 mm.
fn with_strength(day_count: Size, motion: Motion, chi_square: F64) -> List<Observation> {
  unscaled = record(day_count, [motion], noise: 0)
  scale = 0.1 * (chi_square / Model(unscaled, white).series.east.solution.misfit()).sqrt()
  unscaled.map(each => Observation { ..each, position: mm(scale * each.position.east, 0, 0) })
}

// The strengths are from a table of chi-square, for the 3, 4 and 6 numbers that these terms fit.
test "a term stays if noise would mimic it once in 2,000 times, and goes if once in 500" {
  unit = mm(1, 0, 0)
  jump: Motion = :jump(180, unit)
  expect names(chosen(with_strength(360, jump, 17.73), [antenna_on(180)])) == ["jump 180"]
  expect names(chosen(with_strength(360, jump, 14.80), [antenna_on(180)])).is_empty()

  settling: Motion = :settling(-1, 30, unit)
  expect names(chosen(with_strength(360, settling, 20.00), [earthquake_on(-1)])) == ["settling -1"]
  expect names(chosen(with_strength(360, settling, 16.92), [earthquake_on(-1)])).is_empty()

  expect names(chosen(with_strength(1000, :annual(unit), 24.10), [])) == ["annual"]
  expect names(chosen(with_strength(1000, :annual(unit), 20.79), [])).is_empty()
}

test "settling after an antenna change gets no curve, however well one would fit" {
  observations = record(1000, [:settling(400, 30, mm(-40, 0, 0))])
  expect names(chosen(observations, [earthquake_on(400)])) == ["settling 400"]
  expect not chosen(observations, [antenna_on(400)]).terms.any(term => term is :settling(_))
}

test "an antenna change doesn't get the second curve either" {
  motions: List<Motion> = [:settling(400, 30, mm(-40, 0, 0)), :settling(420, 2, mm(0, 40, 0))]
  all = record(1000, motions)
  model = chosen(all[..400] + all[421..], [earthquake_on(400), antenna_on(420)])
  expect names(model).filter(name => name.starts_with("settling"))
    == ["settling 400", "settling 400"]
}

test "a record with an event on every day still leaves days to spare" {
  model = chosen(record(20, []), List.filled_by(20, number => earthquake_on(number)))
  expect names(model).is_empty()
}

test "a large curve's misfit isn't blamed on the aftershocks, or on a jump" {
  observations = record(1000, [:settling(400, each(1.7, 9.0, 95.0, 600.0), mm(-200, 40, 20))])
  shocks: List<Event> = [398, 400, 403, 420, 500].map(number => earthquake_on(number))
  expect names(chosen(observations, shocks)) == ["settling 400"]
}

test "in a gap with several events, the curve starts at the earthquake that fits" {
  observations = record(1000, [:jump(440, mm(-300, 0, 0)), :settling(440, 2, mm(-200, 40, 20))])
  events: List<Event> = [antenna_on(405), earthquake_on(410), earthquake_on(440)]
  expect names(chosen(observations[..400] + observations[441..], events))
    == ["jump 405", "settling 440"]
}

// Each rival is fitted from nothing, without the shortcuts that the search takes.
test "no model with one jump or sway more or less is better" (sizes: [i8; 5], seed: u16) {
  size = sizes[..].map(each => mm(F64(each) / 64, 0, 0))
  observations = record(
    400,
    [
      :jump(100, size[0]),
      :jump(110, size[1]),
      :jump(300, size[2]),
      :annual(size[3]),
      :semiannual(size[4]),
    ],
    seed: seed,
  )

  model = chosen(observations, [antenna_on(100), antenna_on(110), antenna_on(300)])
  kept = model.terms[1..]
  all: List<Term> = [
    :jump(day(100)),
    :jump(day(110)),
    :jump(day(300)),
    :sway(:annual),
    :sway(:semiannual),
  ]
  for term in all {
    terms = all.filter(each => kept.has(each) != (each == term))
    rival = Model(observations, white).adding_all(terms) else panic("the terms are independent")
    expect not rival.is_better_than(model)
  }
}

type Offset = Int where -12 <= it <= 12
type Wait = Int where 1 <= it <= 8

// The search is local, so it may lose a close call, but not by as much as a jump's price.
test "the jumps that were made are no better than those chosen, at a station that settles" (
  changes: [(Wait, Offset); 3],
  seed: u16,
) {
  var motions: List<Motion> = [:settling(100, 3, mm(-80, 0, 0))]
  var events: List<Event> = [earthquake_on(100)]
  var made: List<Term> = [:settling(Curve { earthquake: earthquake_on(100), time_constant: 3 })]

  // Each antenna has its own offset, and the last one has the first one's again.
  var number = 250
  for (wait, offset) in changes {
    motions.push(:shift(number, number + wait - 1, mm(F64(offset), 0, 0)))
    events.push(antenna_on(number))
    number += wait
  }

  events.push(antenna_on(number))
  made.extend(events[1..].map(event => Term.jump(event.date)))
  observations = record(360, motions, seed: seed)
  truth = Model(observations, white).adding_all(made) else panic("the terms are independent")
  expect chosen(observations, events).score() < truth.score() + 16
}
