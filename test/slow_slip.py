#!/usr/bin/env python3
"""Times the built program on long records with many listed earthquakes and with slow slip, which
settling curves could trace.

Usage: slow_slip.py [STATIONS], which is the number that are drawn at random.
"""
import math
import sys
import time

from made_up import Curve, Station, analyze, episode, logarithm, misses, noise, rng, white_noise

STATIONS = int(sys.argv[1]) if sys.argv[1:] else 2
DAYS = 7300


def east(size):
    return [size, 0, 0]


def slipping(earthquakes, slips, **details):
    """`slips` is how far they've taken the station east by each day."""
    events = [(day, "earthquake") for day in earthquakes]
    return Station(range(DAYS), events, east(30), other=Curve(slips, east(1)), **details)


def no_noise(size, count):
    return [0] * count


def check(name, station, make_noise, options=()):
    started = time.monotonic()
    [report] = analyze([station], DAYS, options, make_noise, seconds=60)
    print(f"{name}: {time.monotonic() - started:.1f} s")
    assert report["unexplained"] and "unexplained_motion" in report["cautions"], name
    return report


every_three_years = slipping(
    range(100, DAYS, 180),
    lambda day: sum(15 * math.tanh((day - middle) / 40) for middle in range(400, DAYS, 1100)))
check("30 mm every three years", every_three_years, white_noise)
check("the same with no noise", every_three_years, no_noise)
check("the same with --find-jumps", every_three_years, white_noise, ["--find-jumps"])

SHAPES = [lambda part: (1 + math.tanh(2 * part)) / 2, lambda part: min(max(part + 0.5, 0), 1)]

# Whatever the slips are like, the earthquakes that did move the station keep their terms.
for _ in range(STATIONS):
    earthquakes = rng.sample(range(50, DAYS - 50, 20), rng.randrange(20, 80))
    great, *moderate = earthquakes[:4]
    jumps = {great: east(-2000), **{day: east(rng.uniform(30, 100)) for day in moderate}}
    shape, size, days = rng.choice(SHAPES), rng.uniform(20, 100), rng.randrange(40, 200)
    middles = range(rng.randrange(200, 900), DAYS, rng.randrange(700, 1500))
    station = slipping(
        earthquakes, lambda day: sum(size * shape((day - middle) / days) for middle in middles),
        jumps=jumps, settling=Curve(logarithm(great, 20), east(-60)))

    name = f"{size:.0f} mm in {days} days, with {len(earthquakes)} earthquakes"
    report = check(name, station, rng.choice([white_noise, noise]))
    assert episode(report, great)["settling"]["status"] == "kept", name
    for day, jump in jumps.items():
        assert max(map(abs, misses(episode(report, day)["jump"], jump))) < 5, name
