import ./synthetic { Motion, earthquake_on, mm, record }

fn positions(motions: [Motion]) -> List<Residual> {
  record(200, motions).map(each => Residual { date: each.date, offset: each.position })
}

test "an earthquake is quiet, whatever smooth motion goes on around it" {
  motion = each(
    Motion.speed(mm(300, 0, 0)),
    Motion.annual(mm(0, 0, 30)),
    Motion.slip(50, 100, mm(100, 0, 0)),
    Motion.settling(20, 10, mm(-60, 0, 0)),
  )

  expect is_quiet(earthquake_on(100), positions([motion]))
}

test "an earthquake that jumps or settles isn't quiet" {
  motion = each(Motion.jump(100, mm(0, 8, 0)), Motion.settling(100, 10, mm(0, 0, -20)))
  expect not is_quiet(earthquake_on(100), positions([motion]))
}

test "an earthquake isn't quiet unless 10 of the 30 days on each side were observed" {
  (all, count) = (positions([]), each(9, 10))
  expect is_quiet(earthquake_on(100), all[..100] + all[131 - count..]) == (count == 10)
  expect is_quiet(earthquake_on(100), all[..70 + count] + all[101..]) == (count == 10)
}
