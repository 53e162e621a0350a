#!/usr/bin/env python3
"""Runs the built program on records that are short, sparse or damaged, or that move in ways that
the model lacks, and compares it with their true motion.

Usage: hard_records.py [STATIONS], which is the number for each kind of record.
"""
import math
import statistics
import sys

from made_up import (Curve, analyze, check_errors, date, drifting, episode, logarithm, misses, rng,
                     slip, vector)

STATIONS = int(sys.argv[1]) if sys.argv[1:] else 8


def made(days, wild=(), great=None, antenna=None, quiet=(), settles=None, other=lambda day: 0):
    """`great` and `antenna` are the days of events that move it, and `quiet` of those that don't.
    `settles` and `other` are shapes."""
    station = drifting(days, [(day, "earthquake") for day in quiet], great=great, quiet=quiet)
    if great is not None:
        station.events.append((great, "earthquake"))
        station.jumps[great] = vector(2000, 500, 100)
    if antenna is not None:
        station.events.append((antenna, "antenna"))
        station.jumps[antenna] = vector(10, 10, 30)

    time_constant, size = math.exp(rng.uniform(1, 5.5)), vector(60, 15, 15)
    if great is not None:
        station.settling = Curve(settles or logarithm(great, time_constant), size)
    station.other = Curve(other, vector(1, 1, 3))
    station.wild = {day: [500 * (axis == day % 3) for axis in range(3)] for day in wild}
    return station


def run(make):
    stations = [make() for _ in range(STATIONS)]
    return list(zip(stations, analyze(stations, 1 + max(each.days[-1] for each in stations))))


def jump_misses(station, report):
    return [miss for day, size in station.jumps.items()
            for miss in misses(episode(report, day)["jump"], size)]


def east_speed_error(results):
    return statistics.median(report["speed"]["error"]["east"] for _, report in results)


def campaigns():
    """Three days in a row, once a year."""
    starts = [365 * year + rng.randrange(300) for year in range(10)]
    return [start + day for start in starts for day in range(3)]


def with_wild(days, count, **details):
    return made(days, wild=rng.sample(list(days), count), **details)


def with_swapped_antenna():
    """A station that settles, whose antenna is changed and then put back three days later."""
    station = made(range(2000), great=800, settles=logarithm(800, 3))
    station.events += [(1400, "antenna"), (1403, "antenna")]
    station.jumps.update({1400: [10, 0, 0], 1403: [-10, 0, 0]})
    return station


def quick_and_slow(start):
    quick, slow = logarithm(start, rng.uniform(1, 8)), logarithm(start, rng.uniform(100, 500))
    return lambda day: quick(day) + slow(day)


def exponential(start):
    time_constant = rng.uniform(20, 300)
    return lambda day: 2 * (1 - math.exp(-max(day - start, 0) / time_constant))


def with_second_earthquake():
    """Two great earthquakes, 50 days apart in one outage. `jumps` has the sum of theirs."""
    station = made([*range(800), *range(855, 2000)], great=800,
                   other=lambda day: 40 * logarithm(850, 5)(day))
    station.events.append((850, "earthquake"))
    return station


# The errors have to be honest on these. Huge errors would be honest too, so each kind has a limit
# for that of its east speed, in mm/year.
HONEST = [
    ("a wild first day, alone", 0.5, lambda: made([0, *range(50, 2000)], wild=[0])),
    ("four wild last days, alone", 0.5,
     lambda: made([*range(1900), *range(1996, 2000)], wild=range(1996, 2000))),
    ("a wild day alone before an earthquake", 1.2,
     lambda: made([*range(700), 790, *range(801, 2000)], wild=[790], great=800)),
    ("a good day alone after an earthquake", 1.2,
     lambda: made([*range(800), 801, *range(1000, 2000)], great=800)),
    ("a good day alone, years before a short record", 1, lambda: made([0, *range(1800, 2000)])),
    ("a wild day among three between events", 1.2,
     lambda: made(range(2000), wild=[rng.randrange(801, 804)], great=800, antenna=804)),
    ("one day in 20 is wild", 0.5, lambda: with_wild(range(2000), 100, antenna=800)),
    ("weekly", 0.8, lambda: with_wild(range(0, 3000, 7), 3, great=1200, quiet=[500])),
    ("monthly", 0.8, lambda: with_wild(range(0, 3600, 35), 2, great=1200, quiet=[500])),
    ("yearly campaigns", 0.5, lambda: with_wild(campaigns(), 1)),
    ("summers only", 0.5,
     lambda: made([day for day in range(2000) if day % 365 < 90], antenna=1130, quiet=[400])),
    ("most days missing", 1.2,
     lambda: made(sorted(rng.sample(range(2000), 700)), great=800, antenna=1300, quiet=[400])),
    ("an earthquake in a long outage", 1.5,
     lambda: made([*range(700), *range(1000, 2000)], great=800, quiet=[400])),
    ("just over a year", 2.5, lambda: made(range(400), quiet=[200])),
    ("two years", 4, lambda: made(range(730), great=300, antenna=550, quiet=[150])),
    ("a sway that changes from year to year, and so counts as noise", 1.2,
     lambda: made(range(2000), antenna=800,
                  other=lambda day: math.sin(day / 300) * math.sin(math.tau * day / 365.25))),
    ("an antenna that's swapped and soon put back", 1.2, with_swapped_antenna),
    ("settling with a quick part and a slow part", 0.8,
     lambda: made(range(3650), great=1200, settles=quick_and_slow(1200))),
    ("two great earthquakes in one outage", 1.2, with_second_earthquake),
    ("exponential settling, which two curves can follow", 2,
     lambda: made(range(2000), great=800, settles=exponential(800))),
]

speeds, jumps = [], []
absent_terms, false_outliers, all_days = [], 0, 0
for name, max_error, make in HONEST:
    results = run(make)
    print(f"{name}: the east speed's error is {east_speed_error(results):.2f} mm/year")
    assert east_speed_error(results) < max_error
    for station, report in results:
        excluded = {each["date"]: each["reason"] for each in report["excluded"]}
        wild = {date(day) for day in station.wild if day not in station.jumps}
        outliers = {day for day, reason in excluded.items() if reason == "outlier"}
        assert report["days_used"] + len(excluded) == len(station.days)
        assert wild <= outliers, name
        false_outliers += len(outliers - wild)
        all_days += len(station.days)

        assert all(episode(report, day)["jump"]["status"] == "kept" for day in station.jumps), name
        if station.great is not None:
            assert episode(report, station.great)["settling"]["status"] == "kept", name
        absent_terms += [episode(report, day)[term]["status"]
                         for day in station.quiet for term in ["jump", "settling"]]
        speeds += misses(report["speed"], station.speed)
        jumps += jump_misses(station, report)

print(f"{absent_terms.count('kept')} of {len(absent_terms)} absent terms were kept")
print(f"of {all_days} days, {false_outliers} good ones were excluded")
assert absent_terms.count("kept") <= 0.02 * len(absent_terms)
assert false_outliers <= 0.001 * all_days


# The model can't fit these, and README.md says that their errors may be too small. The report has
# to show unexplained motion, which is what brings its caution.
MISSHAPEN = [
    ("an unlisted jump in an outage",
     lambda: made([*range(850), *range(950, 2000)], other=lambda day: 100 * (day > 900))),
    ("slow slip",
     lambda: made(range(2000), other=lambda day: 20 * slip(900, 60)(day))),
    ("five wild first days, alone", lambda: made([*range(5), *range(50, 2000)],
                                                other=lambda day: 500 * (day < 5))),
]

for name, make in MISSHAPEN:
    results = run(make)
    speeds_out = sum(max(map(abs, misses(report["speed"], station.speed))) > 4
                     for station, report in results)
    jumps_out = sum(any(abs(miss) > 4 for miss in jump_misses(*result)) for result in results)
    cautioned = sum(bool(report["unexplained"]) for _, report in results)
    print(f"{name}: of {STATIONS} stations, {cautioned} have a caution, and {speeds_out} speeds "
          f"and {jumps_out} jumps are over 4 errors out")
    assert cautioned == STATIONS


def hidden_quick_part():
    return made([*range(800), *range(800 + rng.randrange(10, 200), 2000)], great=800,
                settles=quick_and_slow(800))


# An outage may hide so much of the quick part that the record supports only one curve. README.md
# says that the jump may then be far out. Where it supports two, the errors have to be honest.
results = run(hidden_quick_part)
assert all(episode(report, 800)["jump"]["status"] == "kept" for _, report in results)
assert all("unseen_settling" in episode(report, 800)["cautions"] for _, report in results)
for count in [1, 2]:
    worst = [max(map(abs, misses(report["speed"], station.speed) + jump_misses(station, report)))
             for station, report in results
             if len(episode(report, 800)["settling"].get("curves", [])) == count]
    print(f"a quick part in an outage: of {len(worst)} stations with {count} of the 2 curves, "
          f"{sum(miss > 4 for miss in worst)} have a speed or a jump over 4 errors out")
    assert count == 1 or (worst and max(worst) < 4.5)

# This is for the HONEST records. It comes last, so that every count above is printed even if one
# estimate is past the limit, as a speed is with 60 stations.
check_errors(speeds=speeds, jumps=jumps)
