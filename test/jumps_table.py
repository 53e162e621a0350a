#!/usr/bin/env python3
"""Copies the jumps of made-up stations out of the text report, and compares them with the table.

Usage: jumps_table.py [STATIONS [DAYS]]
"""
import collections
import csv
import re
import sys

from made_up import Curve, Station, date, logarithm, rng, run, slip, vector, write_files

given = [int(argument) for argument in sys.argv[1:]]
STATIONS, DAYS = given + [30, 500][len(given):]
CAUTIONS = {"one or two days": "few_days", "a gap hides": "unseen_settling",
            "outliers lie beside": "outliers_beside", "may be misdated": "misdated"}


def made():
    great, unlisted, slip_start = rng.sample(range(40, DAYS - 40, 60), 3)
    jumps = {great: vector(900, 200, 50), unlisted: vector(30, 30, 30),
             DAYS - 3: vector(20, 20, 40)}
    slipped = Curve(slip(slip_start, 40), [rng.choice([0, 25])] * 3)
    wild = rng.choice([{}, {great - 3: [500] * 3}])
    outage = range(great - 2, great + rng.choice([1, 12, 35]))
    days = [day for day in range(DAYS) if rng.random() > 0.05 and day not in outage]

    # These may share an outage, be misdated, have few days after them or be outside the record.
    others = [great + 5, unlisted + 15, DAYS - 3, -20, DAYS + 20]
    events = [(great, "earthquake")] + [
        (day, rng.choice(["earthquake", "antenna"])) for day in others if rng.random() < 0.6]
    return Station(days, events, jumps=jumps, settling=Curve(logarithm(great, 20), [-20] * 3),
                   other=slipped, wild=wild)


def copied_rows(report):
    """The rows that a person would copy from one station's text report."""
    station = report.split(",")[0]
    for heading, jump, rest in re.findall(r"^  (.+)\n    .*jump \(mm\)(.+)\n((?:    .+\n)*)",
                                          report, re.MULTILINE):
        pairs = re.findall(r"(\S+) \+- (\S+)", jump)
        numbers = [value for value, _ in pairs] + [error for _, error in pairs] or [""] * 6
        status = "kept" if pairs else "dropped" if "dropped" in jump else "unmeasurable"
        cautions = [name for words, name in CAUTIONS.items() if words in rest]
        if pairs and "the unexplained motion below" in report:
            cautions.append("unexplained_motion")
        if status != "unmeasurable" and "into short visits" in report:
            cautions.append("short_visits")

        is_found = heading.startswith("between")
        events = [heading[-10:] + " found"] if is_found else heading.replace(" change", "").split(" + ")
        for at, event in enumerate(events):
            others = " + ".join(events[:at] + events[at + 1:])
            shared = [f"combined with {others}"] if others and status != "unmeasurable" else []
            yield [station, *event.split(), status, *numbers, ";".join(cautions + shared)]


stations = [made() for _ in range(STATIONS)]
names = write_files(stations, DAYS)
listed = [[name, date(day), kind]
          for name, station in zip(names, stations) for day, kind in sorted(station.events)]
seen = collections.Counter()
for options in [[], ["--find-jumps"]]:
    table = list(csv.reader(run("--format", "jumps", *options).splitlines()))[1:]
    copied = [row for report in run(*options).split("Station ")[1:] for row in copied_rows(report)]
    assert table == copied, [pair for pair in zip(table, copied) if pair[0] != pair[1]][:1]
    assert [row[:3] for row in table if row[2] != "found"] == listed
    seen.update(word for row in table for word in row[2:4] + re.findall(r"[a-z_]+", row[10]))

print(dict(seen))
for word in ["kept", "dropped", "unmeasurable", "found", "combined", "unexplained_motion",
             "short_visits", *CAUTIONS.values()]:
    assert seen[word], f"no row had {word}"
