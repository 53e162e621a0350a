// The GNU C library's log1p, sin and fma, which libm.c calls. Each operation takes a whole record,
// since a call into C costs far more than the arithmetic for one day.

pub port Libm {
  // Returns sin(radians_per_day * day + phase) for each day.
  wave(days: [F64], radians_per_day: F64, phase: F64) readonly -> List<F64>
    guarded claim result.size == days.size

  // Returns log(1 + (day - start) / time_constant) for each day after `start`, and 0 for the
  // others.
  settling(days: [F64], start: F64, time_constant: F64) readonly -> List<F64>
    guarded claim result.size == days.size

  // Returns shape[i] * size + base[i] for each i, with one rounding.
  multiply_add(shape: [F64], size: F64, base: [F64]) readonly -> List<F64>
    require shape.size == base.size
    guarded claim result.size == base.size
}
