#!/usr/bin/env python3
"""Times the built program on long records with many listed earthquakes and with slow slip, which
settling curves could trace.

Usage: slow_slip.py [STATIONS], which is the number that are drawn at random.
"""
import math
import sys
import time

from made_up import analyze, date, misses, noise, rng

STATIONS = int(sys.argv[1]) if sys.argv[1:] else 2
DAYS = 7300


class Station:
    def __init__(self, earthquakes, moved):
        self.days, self.moved = range(DAYS), moved
        self.events = [(day, "earthquake") for day in earthquakes]

    def position(self, day, axis):
        return 30 * day / 365.25 + self.moved(day) if axis == 0 else 0


def white(size, count):
    return [rng.gauss(0, size) for _ in range(count)]


def no_noise(size, count):
    return [0] * count


def check(name, station, make_noise, options=()):
    started = time.monotonic()
    [report] = analyze([station], DAYS, options, make_noise, seconds=60)
    print(f"{name}: {time.monotonic() - started:.1f} s")
    assert report["unexplained"] and "unexplained_motion" in report["cautions"], name
    return report


every_three_years = Station(
    range(100, DAYS, 180),
    lambda day: sum(15 * math.tanh((day - middle) / 40) for middle in range(400, DAYS, 1100)))
check("30 mm every three years", every_three_years, white)
check("the same with no noise", every_three_years, no_noise)
check("the same with --find-jumps", every_three_years, white, ["--find-jumps"])

SHAPES = [lambda part: (1 + math.tanh(2 * part)) / 2, lambda part: min(max(part + 0.5, 0), 1)]

# Whatever the slips are like, the earthquakes that did move the station keep their terms.
for _ in range(STATIONS):
    earthquakes = rng.sample(range(50, DAYS - 50, 20), rng.randrange(20, 80))
    great, *moderate = earthquakes[:4]
    jumps = {great: -2000, **{day: rng.uniform(30, 100) for day in moderate}}
    shape, size, days = rng.choice(SHAPES), rng.uniform(20, 100), rng.randrange(40, 200)
    middles = range(rng.randrange(200, 900), DAYS, rng.randrange(700, 1500))
    station = Station(earthquakes, lambda day: (
        sum(size * shape((day - middle) / days) for middle in middles)
        + sum(jump for start, jump in jumps.items() if day >= start)
        - 60 * math.log(1 + max(day - great, 0) / 20)))

    name = f"{size:.0f} mm in {days} days, with {len(earthquakes)} earthquakes"
    report = check(name, station, rng.choice([white, noise]))
    episodes = {each["events"][0]["date"]: each for each in report["episodes"]}
    assert episodes[date(great)]["settling"]["status"] == "kept", name
    for day, jump in jumps.items():
        assert max(map(abs, misses(episodes[date(day)]["jump"], [jump, 0, 0]))) < 5, name
