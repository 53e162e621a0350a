// These tests call the real C code, in its sandbox, and compare it with Stet's own arithmetic.

test "a wave is a sine" (day: i16) {
  [value] = Libm.wave([F64(day)], 0.0172, 0.5) else panic("one day has one value")
  expect value.is_near((0.0172 * F64(day) + 0.5).sin(), 1e-12)
}

test "settling is 0 until its start, and then a logarithm" {
  values = Libm.settling([-500, 9, 10, 40], 10, 30)
  expect values[..3] == [0, 0, 0]
  expect values[3].is_near(2.0.ln(), 1e-15)
}

test "settling keeps the digits that log(1 + x) would lose" {
  expect Libm.settling([1e-20], 0, 1) == [1e-20]
}

test "multiply_add rounds only once" {
  tiny = 1.0.ldexp(-30)
  expect Libm.multiply_add([1 + tiny], 1 - tiny, [-1]) == [-tiny * tiny]
}

test "no days have no values" {
  expect Libm.wave([], 1, 0).is_empty() and Libm.settling([], 0, 1).is_empty()
  expect Libm.multiply_add([], 1, []).is_empty()
}
