// The C side of libm.stet. -fno-builtin keeps the compiler from replacing the library's functions.
// cc: -fno-builtin -lm
#include <math.h>
#include "stet.h"

#ifndef __GLIBC__
#error "This program needs the GNU C library."
#endif

// Stet frees the list when the call ends.
static F64List zeros(size_t size) {
  return (F64List){.data = stet_allocate(size * sizeof(double)), .size = size};
}

static F64List libm_wave(F64Slice days, double radians_per_day, double phase) {
  F64List values = zeros(days.size);
  for (size_t i = 0; i < days.size; i++) {
    values.data[i] = sin(fma(radians_per_day, days.data[i], phase));
  }
  return values;
}

static F64List libm_settling(F64Slice days, double start, double time_constant) {
  F64List values = zeros(days.size);
  for (size_t i = 0; i < days.size; i++) {
    if (days.data[i] > start) values.data[i] = log1p((days.data[i] - start) / time_constant);
  }
  return values;
}

static F64List libm_multiply_add(F64Slice shape, double size, F64Slice base) {
  F64List values = zeros(base.size);
  for (size_t i = 0; i < base.size; i++) values.data[i] = fma(shape.data[i], size, base.data[i]);
  return values;
}
