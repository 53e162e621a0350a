#!/usr/bin/env python3
"""Times the built program on long records with many listed earthquakes and with slow slip, which
settling curves could trace."""
import math
import time

from made_up import analyze, rng

DAYS = 7300


class Station:
    def __init__(self, earthquakes, slipped):
        self.days, self.slipped = range(DAYS), slipped
        self.events = [(day, "earthquake") for day in earthquakes]

    def position(self, day, axis):
        return 30 * day / 365.25 + self.slipped(day) if axis == 0 else 0


def white(size, count):
    return [rng.gauss(0, size) for _ in range(count)]


def no_noise(size, count):
    return [0] * count


def check(name, station, make_noise, options=()):
    started = time.monotonic()
    [report] = analyze([station], DAYS, options, make_noise, seconds=60)
    print(f"{name}: {time.monotonic() - started:.1f} s")
    assert report["unexplained"] and "unexplained_motion" in report["cautions"], name
    return report


every_three_years = Station(
    range(100, DAYS, 180),
    lambda day: sum(15 * math.tanh((day - middle) / 40) for middle in range(400, DAYS, 1100)))
check("30 mm every three years", every_three_years, white)
check("the same with no noise", every_three_years, no_noise)
check("the same with --find-jumps", every_three_years, white, ["--find-jumps"])
