"""What the scripts share to make up stations, and to run the built program on them.

The noise is real 1/f noise, from a spectrum, and not the approximation that the program uses.
"""
import cmath
import collections
import dataclasses
import datetime
import json
import math
import os
import random
import subprocess

AXES = ["east", "north", "up"]
WHITE_NOISE = [1.0, 1.0, 3.0]
FIRST_DAY = datetime.date(1996, 1, 1)
rng = random.Random(2010)


def date(day):
    return str(FIRST_DAY + datetime.timedelta(day))


def fourier(values):
    if len(values) == 1:
        return values
    even, odd = fourier(values[::2]), fourier(values[1::2])
    odd = [cmath.exp(-1j * math.tau * k / len(values)) * value for k, value in enumerate(odd)]
    return [a + b for a, b in zip(even, odd)] + [a - b for a, b in zip(even, odd)]


def flicker(day_count):
    """Its day-to-day changes are those of white noise of size 1.284."""
    size = 1 << day_count.bit_length()
    spectrum = [complex(rng.gauss(0, 1), rng.gauss(0, 1)) / math.sqrt(k) if 0 < k < size / 2 else 0
                for k in range(size)]
    return [value.real for value in fourier(spectrum)[:day_count]]


def white_noise(size, day_count):
    return [rng.gauss(0, size) for _ in range(day_count)]


def noise(white, day_count):
    """White noise, and flicker noise of about 1.5 times its size."""
    return [white * (rng.gauss(0, 1) + 0.5 * value) for value in flicker(day_count)]


def vector(*sizes):
    return [rng.choice([-1, 1]) * rng.uniform(0.5, 1.5) * size for size in sizes]


# A shape is a function of the day. A curve has a shape, and its size on each axis.
Curve = collections.namedtuple("Curve", "shape size")
STILL = (0, 0, 0)
NO_CURVE = Curve(lambda day: 0, STILL)


def annual(phase):
    return lambda day: math.cos(math.tau * day / 365.25 + phase)


def logarithm(start, time_constant):
    return lambda day: math.log(1 + max(day - start, 0) / time_constant)


def slip(start, days):
    return lambda day: min(max((day - start) / days, 0), 1)


@dataclasses.dataclass
class Station:
    """A station's observed days, its listed events and its true motion, in millimeters."""

    days: list
    events: list  # Each is a day and a kind.
    speed: list = STILL
    sway: Curve = NO_CURVE
    jumps: dict = dataclasses.field(default_factory=dict)  # each one's size, by its day
    settling: Curve = NO_CURVE
    other: Curve = NO_CURVE
    wild: dict = dataclasses.field(default_factory=dict)  # how far out each wild day is

    # These are for a script's checks, and add no motion.
    great: int = None  # the day of the earthquake that settles
    quiet: list = ()  # the days of listed earthquakes that didn't move the station

    def position(self, day, axis):
        curves = [self.sway, self.settling, self.other]
        return (self.speed[axis] * day / 365.25
                + sum(size[axis] for start, size in self.jumps.items() if day >= start)
                + sum(size[axis] * shape(day) for shape, size in curves if size[axis])
                + self.wild.get(day, STILL)[axis])


def drifting(days, events, **details):
    """Returns a station that has a speed and an annual sway like a real one's."""
    speed, size, phase = vector(30, 15, 3), vector(2, 2, 6), rng.uniform(0, 6)
    return Station(list(days), events, speed, Curve(annual(phase), size), **details)


def rows(name, station, day_count, make_noise):
    errors = [make_noise(white, day_count) for white in WHITE_NOISE]
    for day in station.days:
        cells = [f"{station.position(day, axis) + errors[axis][day]:.2f}" for axis in range(3)]
        yield ",".join([name, date(day)] + cells) + "\n"


def write_files(stations, day_count, make_noise=noise):
    """Returns the name that it gave each station."""
    names = [f"S{number:03}" for number in range(len(stations))]
    with open("positions.csv", "w") as positions, open("events.csv", "w") as events:
        positions.write("station,date,east_mm,north_mm,up_mm\n")
        events.write("station,date,kind\n")
        for name, station in zip(names, stations):
            positions.writelines(rows(name, station, day_count, make_noise))
            events.writelines(f"{name},{date(day)},{kind}\n" for day, kind in station.events)
    return names


def run(*options, seconds=None):
    command = [os.environ["PROGRAM"], "positions.csv", "events.csv", *options]
    return subprocess.check_output(command, text=True, timeout=seconds)


def analyze(stations, day_count, options=(), make_noise=noise, seconds=None):
    """Returns the JSON report of each station. It fails if the run takes over `seconds`."""
    names = write_files(stations, day_count, make_noise)
    output = run("--format", "json", *options, seconds=seconds)
    reports = [json.loads(line) for line in output.splitlines()]
    assert [report["station"] for report in reports] == names
    return reports


def episode(report, day):
    """Returns the group whose first event is on this day."""
    [found] = [each for each in report["episodes"] if each["events"][0]["date"] == date(day)]
    return found


def misses(estimate, truth):
    """How far each axis is from the truth, in its own standard errors."""
    return [(estimate["value"][axis] - true) / estimate["error"][axis]
            for axis, true in zip(AXES, truth)]


def check_errors(**misses_by_name):
    """Prints how far out each kind of estimate is, and only then fails if any is too far."""
    dishonest = []
    for name, found in misses_by_name.items():
        typical = math.sqrt(sum(miss * miss for miss in found) / len(found))
        worst = max(map(abs, found))
        print(f"{name}: typically {typical:.2f} standard errors off, and at worst {worst:.2f}")
        if not (0.6 < typical < 1.4 and worst < 4.5):
            dishonest.append(name)
    assert not dishonest, dishonest
