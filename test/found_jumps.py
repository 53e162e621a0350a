#!/usr/bin/env python3
"""Runs the built program with --find-jumps on made-up stations, and compares what it finds with
their true motion.

Usage: found_jumps.py [STATIONS], which is the number for each kind of record and of noise.
"""
import math
import sys
import time

from made_up import (WHITE_NOISE, Curve, analyze, check_errors, date, drifting, episode, flicker,
                     logarithm, misses, noise, rng, slip, vector, white_noise)

STATIONS = int(sys.argv[1]) if sys.argv[1:] else 12

# Each has the day-to-day noise that it's given.
NOISES = {
    "white": white_noise,
    "mixed": lambda size, count: noise(size / 1.19, count),
    "flicker": lambda size, count: [size / 1.284 * value for value in flicker(count)],
}


def on_one_axis(times_noise):
    axis, sign = rng.randrange(3), rng.choice([-1, 1])
    return [sign * times_noise * size * (at == axis) for at, size in enumerate(WHITE_NOISE)]


def between(low, high):
    return math.exp(rng.uniform(math.log(low), math.log(high)))


def settling(start):
    return logarithm(start, between(1, 200))


def great_settling(start):
    return Curve(settling(start), vector(60, 15, 15))


def made(days, unlisted=(), listed=(), quiet=(), **details):
    """`unlisted` and `listed` have each jump's size by its day."""
    events = [(day, "earthquake") for day in [*listed, *quiet]]
    return drifting(days, events, jumps={**dict(unlisted), **dict(listed)}, **details)


def jumps_of(station, are_listed):
    listed = {day for day, _ in station.events}
    return {day: size for day, size in station.jumps.items() if (day in listed) == are_listed}


def run(make, make_noise, count=STATIONS):
    stations = [make() for _ in range(count)]
    day_count = 1 + max(each.days[-1] for each in stations)
    return list(zip(stations, analyze(stations, day_count, ["--find-jumps"], make_noise)))


def found_at(report, day):
    """Returns the jump that was found across the start of this day, or None."""
    return next((each["jump"] for each in report["found_jumps"]
                 if each["last_day_before"] < date(day) <= each["first_day_after"]), None)


def one_step(times_noise):
    return made(range(500), {rng.randrange(6, 495): on_one_axis(times_noise)})


def in_outage(days, times_noise):
    return made([*range(400), *range(400 + days, 900)], {400 + days: on_one_axis(times_noise)})


def beside_great_earthquake():
    days = [400 - rng.randrange(6, 30), 400 + rng.randrange(7, 30)]
    unlisted = {100: on_one_axis(400), **{day: on_one_axis(10) for day in days}}
    return made(range(800), unlisted, {400: vector(2000, 500, 100)}, settling=great_settling(400))


# Every step has to be found and no other, apart from the few that README.md allows for.
FOUND = [
    ("a step of 10 times the noise", lambda: one_step(10)),
    ("three steps beside a great earthquake", beside_great_earthquake),
    ("a step of 20 times the noise in an outage of 100 days", lambda: in_outage(100, 20)),
]

speeds, jumps, steps, missed, false = [], [], 0, 0, 0
for name, make in FOUND:
    for noise_name, make_noise in NOISES.items():
        results = run(make, make_noise)
        found = [(found_at(report, day), size) for station, report in results
                 for day, size in jumps_of(station, are_listed=False).items()]
        count = sum(jump is not None for jump, _ in found)
        print(f"{name}, {noise_name} noise: {count} of {len(found)} were found")
        steps, missed = steps + len(found), missed + len(found) - count
        false += sum(len(report["found_jumps"]) for _, report in results) - count
        jumps += [miss for jump, size in found if jump for miss in misses(jump, size)]
        for station, report in results:
            if all(found_at(report, day) for day in jumps_of(station, are_listed=False)):
                speeds += misses(report["speed"], station.speed)
                for day, size in jumps_of(station, are_listed=True).items():
                    jumps += misses(episode(report, day)["jump"], size)

print(f"{missed} of {steps} steps were missed, and {false} false ones were found")
assert missed <= 0.01 * steps and false <= 0.005 * steps
check_errors(speeds=speeds, jumps=jumps)


def moving(shape, days=range(500)):
    return made(days, other=Curve(shape, on_one_axis(between(5, 1000))))


def campaigns():
    starts = [365 * year + rng.randrange(300) for year in range(5)]
    return [start + day for start in starts for day in range(7)]


NOTHING = [
    ("noise alone", lambda: made(range(1000))),
    ("a week's campaign each year", lambda: made(campaigns())),
    ("300 days with an outage", lambda: made([*range(100), *range(200, 300)])),
    ("a month's slip", lambda: moving(slip(200, 30))),
    ("a slip with an outage in it", lambda: moving(slip(200, 60), [*range(225), *range(235, 500)])),
    ("settling with no jump", lambda: moving(settling(200))),
]

stations = flagged = 0
for name, make in NOTHING:
    results = [result for make_noise in NOISES.values() for result in run(make, make_noise)]
    count = sum(bool(report["found_jumps"]) for _, report in results)
    print(f"{name}: {count} of {len(results)} stations have a found jump")
    stations, flagged = stations + len(results), flagged + count

assert flagged < 0.01 * stations

# README.md gives these counts, and promises no more.
for name, make in [
    ("a step of 4 times the noise", lambda: one_step(4)),
    ("a step of 6 times the noise", lambda: one_step(6)),
    ("a step of 8 times the noise", lambda: one_step(8)),
    ("a step of 10 times the noise in an outage of 100 days", lambda: in_outage(100, 10)),
]:
    counts = [sum(bool(report["found_jumps"]) for _, report in run(make, make_noise))
              for make_noise in NOISES.values()]
    print(f"{name}: of {STATIONS}, these were found: {dict(zip(NOISES, counts))}")

# The model can't fit this, so the report has to show unexplained motion, which brings its caution.
results = run(lambda: made(range(1500), {701: vector(2000, 500, 100)},
                           settling=great_settling(700)), NOISES["mixed"])
assert all(len(report["found_jumps"]) == 1 and report["unexplained"] for _, report in results)
speeds_out = sum(max(map(abs, misses(report["speed"], station.speed))) > 4
                 for station, report in results)
jumps_out = sum(max(map(abs, misses(found_at(report, 701), station.jumps[701]))) > 4
                for station, report in results)
print(f"an unlisted earthquake that settles: of {STATIONS} stations, {speeds_out} speeds and "
      f"{jumps_out} jumps are over 4 errors out")


def ten_years():
    great, *days = rng.sample(range(100, 3550, 20), 14)
    unlisted = {day: on_one_axis(size) for day, size in zip(days, [15, 40, 400])}
    listed = {great: vector(2000, 500, 100), days[3]: vector(15, 10, 10)}
    return made(range(3650), unlisted, listed, days[4:], settling=great_settling(great))


started = time.monotonic()
results = run(ten_years, NOISES["mixed"], 4)
seconds = (time.monotonic() - started) / len(results)
print(f"ten years with 11 events and three unlisted jumps take {seconds:.1f} s")
assert all(found_at(report, day) for station, report in results
           for day in jumps_of(station, are_listed=False))
assert seconds < 5
