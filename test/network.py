#!/usr/bin/env python3
"""Runs the built program on a network of made-up stations, and compares it with their true motion.

Usage: network.py [STATIONS [YEARS [QUIET_EARTHQUAKES]]]
"""
import math
import sys

from made_up import (Curve, Station, analyze, annual, check_errors, date, episode, logarithm,
                     misses, rng, vector)

given = [int(argument) for argument in sys.argv[1:]]
STATIONS, YEARS, QUIET_EARTHQUAKES = given + [40, 10, 8][len(given):]
DAYS = round(YEARS * 365.25)


def made():
    event_days = rng.sample(range(100, DAYS - 100, 20), 3 + QUIET_EARTHQUAKES)
    great, moderate, antenna, *quiet = event_days
    speed, sway = vector(30, 15, 3), Curve(annual(0), vector(2, 2, 6))
    jumps = {great: vector(2000, 500, 100), moderate: vector(15, 10, 10), antenna: vector(3, 3, 30)}
    size, time_constant = vector(60, 15, 15), math.exp(rng.uniform(1, 5.5))
    events = [(day, "antenna" if day == antenna else "earthquake") for day in event_days]

    # Each station has an outage and scattered missing days, and a few days are wild.
    outage = rng.randrange(DAYS)
    days = [day for day in range(DAYS) if rng.random() > 0.05 and not outage <= day < outage + 15]
    wild = {day: [500] * 3 for day in rng.sample(days, 5) if day not in event_days}
    return Station(days, events, speed, sway, jumps, Curve(logarithm(great, time_constant), size),
                   wild=wild, great=great, quiet=quiet)


stations = [made() for _ in range(STATIONS)]
reports = analyze(stations, DAYS)

speeds, jumps, settlings = [], [], []
false_terms = false_outliers = unexplained_days = 0
for station, report in zip(stations, reports):
    excluded = {each["date"]: each["reason"] for each in report["excluded"]}
    assert report["days_used"] + len(excluded) == len(station.days)
    assert all(excluded.get(date(day)) == "outlier" for day in station.wild), report["station"]
    false_outliers += list(excluded.values()).count("outlier") - len(station.wild)
    unexplained_days += sum(stretch["days_observed"] for stretch in report["unexplained"])

    assert len(report["episodes"]) == len(station.events)
    [antenna] = [day for day, kind in station.events if kind == "antenna"]
    assert "settling" not in episode(report, antenna)
    assert report["seasons"][0]["sway"]["status"] == "kept", report["station"]
    speeds += misses(report["speed"], station.speed)
    for day, size in station.jumps.items():
        assert episode(report, day)["jump"]["status"] == "kept", (report["station"], date(day))
        jumps += misses(episode(report, day)["jump"], size)
    [curve] = episode(report, station.great)["settling"]["curves"]
    settlings += misses(curve["amplitude"], station.settling.size)

    absent = [episode(report, day)[term] for day in station.quiet for term in ["jump", "settling"]]
    false_terms += sum(each["status"] == "kept" for each in absent + [report["seasons"][1]["sway"]])

absent_terms, all_days = STATIONS * (2 * QUIET_EARTHQUAKES + 1), STATIONS * DAYS
print(f"{false_terms} of {absent_terms} absent terms were kept")
print(f"of {all_days} days, {false_outliers} good ones were excluded and {unexplained_days} unexplained")
check_errors(speeds=speeds, jumps=jumps, settling=settlings)
assert false_terms <= 0.01 * absent_terms
assert false_outliers <= 0.001 * all_days
assert unexplained_days <= 0.02 * all_days
