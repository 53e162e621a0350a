import ./synthetic { Motion, day, leftover, mm }

// Judges the east axis between the days before `at` and those from `resumed` on.
fn is_step(motions: [Motion], noise: F64, resumed: Int = 30, at: Int = 30) -> Bool {
  all = leftover(200, motions, noise)
  is_sudden(all[at - 15..at], all[resumed..resumed + 15], :east, 1)
}

test "a step has to be 5 scatters, and more across a gap" {
  ((resumed, limit), extra) = (each((30, 5.0), (35, 5.9), (130, 7.3)), each(-0.1, 0.1))
  size = each(-1.0, 1.0) * (limit + extra)
  expect is_step([:jump(30, mm(size, 0, 0))], noise: 0, resumed: resumed) == (extra > 0)
}

test "no day of a month's slip is a step, whatever its size, even with days missing" {
  (size, at, missing) = (each(10.0, 20.0, 30.0, 100.0, 3000.0), each(30..62), each(0, 10))
  slip = Motion.slip(30, 30 + missing, mm(size, 0, 0))
  expect not is_step([slip], noise: 0, resumed: at + missing, at: at)
}

test "no day of settling is a step, however quick it is" {
  (size, time_constant, at) = (each(10.0, 30.0, 500.0), each(1.0, 1.5, 6.0, 50.0), each(30..36))
  expect not is_step([:settling(30, time_constant, mm(size, 0, 0))], noise: 0, resumed: at, at: at)
}

test "a step is seen amid a slip, and at the start of settling" {
  expect is_step([:slip(0, 60, mm(120, 0, 0)), :jump(30, mm(each(-12.0, 12.0), 0, 0))], noise: 1)
  expect is_step([:jump(30, mm(500, 0, 0)), :settling(30, each(1.0, 20.0), mm(90, 0, 0))], noise: 1)
}

test "amid a slip, a step has to be larger by a day of that slip" {
  (size, is_found) = each((6.5, false), (7.5, true))
  expect is_step([:slip(0, 60, mm(120, 0, 0)), :jump(30, mm(size, 0, 0))], noise: 0) == is_found
}

test "days that are far noisier than usual need a larger step" {
  expect not is_step([:jump(30, mm(10, 0, 0))], noise: 5)
  expect is_step([:jump(30, mm(50, 0, 0))], noise: 5)
}
