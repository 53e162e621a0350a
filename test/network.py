#!/usr/bin/env python3
"""Runs the built program on a network of made-up stations, and compares it with their true motion.

The noise is real 1/f noise, from a spectrum, and not the approximation that the program uses.
Usage: network.py [STATIONS [YEARS [QUIET_EARTHQUAKES]]]
"""
import cmath
import datetime
import json
import math
import os
import random
import subprocess
import sys

AXES = ["east", "north", "up"]
WHITE_NOISE = [1.0, 1.0, 3.0]
FIRST_DAY = datetime.date(1996, 1, 1)

given = [int(argument) for argument in sys.argv[1:]]
STATIONS, YEARS, QUIET_EARTHQUAKES = given + [40, 10, 8][len(given):]
DAYS = round(YEARS * 365.25)
rng = random.Random(2010)


def date(day):
    return str(FIRST_DAY + datetime.timedelta(day))


def fourier(values):
    if len(values) == 1:
        return values
    even, odd = fourier(values[::2]), fourier(values[1::2])
    odd = [cmath.exp(-1j * math.tau * k / len(values)) * value for k, value in enumerate(odd)]
    return [a + b for a, b in zip(even, odd)] + [a - b for a, b in zip(even, odd)]


def noise(white):
    """White noise, and flicker noise of about 1.5 times its size."""
    size = 1 << DAYS.bit_length()
    spectrum = [complex(rng.gauss(0, 1), rng.gauss(0, 1)) / math.sqrt(k) if 0 < k < size / 2 else 0
                for k in range(size)]
    return [white * (rng.gauss(0, 1) + 0.5 * value.real) for value in fourier(spectrum)[:DAYS]]


def vector(*sizes):
    return [rng.choice([-1, 1]) * rng.uniform(0.5, 1.5) * size for size in sizes]


class Station:
    def __init__(self, name):
        self.name = name
        days = rng.sample(range(100, DAYS - 100, 20), 3 + QUIET_EARTHQUAKES)
        self.great, moderate, self.antenna = days[:3]
        self.quiet = days[3:]
        self.speed, self.annual = vector(30, 15, 3), vector(2, 2, 6)
        self.jumps = {self.great: vector(2000, 500, 100), moderate: vector(15, 10, 10),
                      self.antenna: vector(3, 3, 30)}
        self.settling, self.time_constant = vector(60, 15, 15), math.exp(rng.uniform(1, 5.5))
        self.events = [(day, "antenna" if day == self.antenna else "earthquake") for day in days]

        # Each station has an outage and scattered missing days, and a few days are wild.
        outage = rng.randrange(DAYS)
        self.days = [day for day in range(DAYS)
                     if rng.random() > 0.05 and not outage <= day < outage + 15]
        self.wild = set(rng.sample(self.days, 5)) - set(days)

    def position(self, day, axis):
        years = day / 365.25
        return (self.speed[axis] * years + self.annual[axis] * math.cos(math.tau * years)
                + sum(size[axis] for start, size in self.jumps.items() if day >= start)
                + self.settling[axis] * math.log(1 + max(day - self.great, 0) / self.time_constant)
                + (500 if day in self.wild else 0))

    def rows(self):
        errors = [noise(white) for white in WHITE_NOISE]
        for day in self.days:
            cells = [f"{self.position(day, axis) + errors[axis][day]:.2f}" for axis in range(3)]
            yield ",".join([self.name, date(day)] + cells) + "\n"


def misses(estimate, truth):
    """How far each axis is from the truth, in its own standard errors."""
    return [(estimate["value"][axis] - true) / estimate["error"][axis]
            for axis, true in zip(AXES, truth)]


def check_errors(name, found):
    typical = math.sqrt(sum(miss * miss for miss in found) / len(found))
    worst = max(map(abs, found))
    print(f"{name}: typically {typical:.2f} standard errors off, and at worst {worst:.2f}")
    assert 0.6 < typical < 1.4 and worst < 4.5


stations = [Station(f"S{number:03}") for number in range(STATIONS)]
with open("positions.csv", "w") as positions, open("events.csv", "w") as events:
    positions.write("station,date,east_mm,north_mm,up_mm\n")
    events.write("station,date,kind\n")
    for station in stations:
        positions.writelines(station.rows())
        events.writelines(f"{station.name},{date(day)},{kind}\n" for day, kind in station.events)

command = [os.environ["PROGRAM"], "positions.csv", "events.csv", "--format", "json"]
reports = [json.loads(line) for line in subprocess.check_output(command).splitlines()]
assert [report["station"] for report in reports] == [station.name for station in stations]

speeds, jumps, settlings = [], [], []
false_terms = false_outliers = unexplained_days = 0
for station, report in zip(stations, reports):
    excluded = {each["date"]: each["reason"] for each in report["excluded"]}
    assert report["days_used"] + len(excluded) == len(station.days)
    assert all(excluded.get(date(day)) == "outlier" for day in station.wild), station.name
    false_outliers += list(excluded.values()).count("outlier") - len(station.wild)
    unexplained_days += sum(stretch["days_observed"] for stretch in report["unexplained"])

    episodes = {episode["events"][0]["date"]: episode for episode in report["episodes"]}
    assert len(episodes) == len(station.events)
    assert "settling" not in episodes[date(station.antenna)]
    assert report["seasons"][0]["sway"]["status"] == "kept", station.name
    speeds += misses(report["speed"], station.speed)
    for day, size in station.jumps.items():
        assert episodes[date(day)]["jump"]["status"] == "kept", (station.name, date(day))
        jumps += misses(episodes[date(day)]["jump"], size)
    settlings += misses(episodes[date(station.great)]["settling"]["amplitude"], station.settling)

    absent = [episodes[date(day)][term] for day in station.quiet for term in ["jump", "settling"]]
    false_terms += sum(each["status"] == "kept" for each in absent + [report["seasons"][1]["sway"]])

absent_terms, all_days = STATIONS * (2 * QUIET_EARTHQUAKES + 1), STATIONS * DAYS
print(f"{false_terms} of {absent_terms} absent terms were kept")
print(f"of {all_days} days, {false_outliers} good ones were excluded and {unexplained_days} unexplained")
check_errors("speeds", speeds)
check_errors("jumps", jumps)
check_errors("settling", settlings)
assert false_terms <= 0.01 * absent_terms
assert false_outliers <= 0.001 * all_days
assert unexplained_days <= 0.02 * all_days
