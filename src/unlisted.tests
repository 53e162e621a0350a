import ./synthetic { Motion, day, earthquake_on, mm, record }

test "steps are found beside a great earthquake, however soon after its sixth day" {
  soon = each(207, 215)
  motions: List<Motion> = [
    :speed(mm(30, 0, 0)),
    :jump(60, mm(0, 400, 0)),
    :jump(200, mm(-3000, 0, 0)),
    :settling(200, 3, mm(-130, 0, 0)),
    :jump(soon, mm(each(-10.0, 10.0), 0, 0)),
  ]

  usable = record(500, motions).filter(each => each.date != day(200))
  Search { fit, found } = search(usable, [earthquake_on(200)])
  expect found == [day(60), day(soon)] and fit.outliers.is_empty()
  expect fit.model.terms.count(term => term is :settling(_)) == 1
}

test "a step in a long gap is found, though the drift alone could take up most of it" {
  all = record(220, [:speed(mm(30, 0, 0)), :jump(100, mm(10, 0, 0))])
  expect search(all[..60] + all[160..], []).found == [day(160)]
}

test "the drift between yearly campaigns isn't a staircase of jumps" {
  all = record(3650, [:speed(mm(30, 15, 0))], seed: u64(each(0..5)))
  campaigns = List.filled_by(70, at => all[365 * (at / 7) + at % 7])
  expect first_look(campaigns, []).size <= 1 and search(campaigns, []).found.is_empty()
}

test "the sway between three campaigns isn't a jump" {
  found = List.filled_by(60, seed => {
    all = record(1100, [:speed(mm(30, 15, 0)), :annual(mm(2, 2, 6))], seed: u64(seed))
    starts = [5 * seed, 365 + 37 * seed % 300, 730 + 101 * seed % 300]
    search(starts[..].flat_map(start => all[start..start + 30]), []).found.size
  })

  expect found.sum() == 0
}

test "small steps that all go one way aren't taken for drift, if some are in short gaps" {
  motions = [7, 14, 22, 35][..].map(number => Motion.jump(number, mm(5, 0, 0)))
  all = record(42, motions, noise: 0)
  expect search(all[..21] + all[22..29] + all[35..], []).found.size == 4
}

test "the first look finds large steps beside quick settling, and in an outage" {
  motions: List<Motion> = [
    :jump(100, mm(-3000, 0, 0)),
    :settling(100, 3, mm(-130, 0, 0)),
    :jump(130, mm(400, 0, 0)),
    :jump(350, mm(0, 400, 0)),
  ]

  all = record(600, motions)
  usable = all[..100] + all[101..300] + all[400..]
  expect first_look(usable, [earthquake_on(100)]) == [day(130), day(400)]
}

test "a gap of 7 days can hide a step, and one of 30 is an outage" {
  dates = [0, 7, 15, 45, 76][..].map(number => day(number))
  expect hiding_gap_ends(dates) == [day(15), day(45), day(76)]
  expect dates[1..].filter(step => is_in_outage(step, dates)) == [day(76)]
}

test "a step that the fit doesn't need is left out, and the others stay" {
  usable = record(300, [:jump(200, mm(20, 0, 0))])
  expect confirmed([day(100), day(200)], usable, []).found == [day(200)]
  expect confirmed([day(100)], record(300, []), []).found.is_empty()
}

test "an outlier doesn't count among the six days beside a step" {
  (wild, is_found) = each((93, true), (97, false))
  usable = record(100, [:jump(94, mm(25, 0, 0)), :shift(wild, wild, mm(0, 500, 0))], noise: 0)
  expect confirmed([day(94)], usable, []).found.has(day(94)) == is_found
}
