# Reviews

## 2027-01-07, of commit 2b8aa0b
I ran the built program on 10,000 made-up stations (daily, weekly, campaigns, outages, close events, wild
days, unlisted steps), and on misdated and repeated events, mistyped years, odd numbers and names, files
that were doubled, cut short or fed back in, and a full disk. Nothing panicked, and I saw no row or event
go missing. In 3,000 daily records, every step of 12 times the noise or more was found, and no false one.

There are three bugs. This `make.py` writes their inputs, for `tmp/main p.csv e.csv`. Each station moves
east by 30 mm/year, and the first argument, 1 or 0, turns on white noise of 1, 1 and 3 mm.

```python
import datetime, math, random, sys
date = lambda n: datetime.date(2005, 1, 1) + datetime.timedelta(n)
noise, rng = float(sys.argv[1]), random.Random(1)
if sys.argv[2] == "slip":
    days, quakes = range(7300), range(100, 7300, 180)
    moved = lambda n: sum(15 * math.tanh((n - t) / 40) for t in range(400, 7300, 1100))
else:
    end, quake, back, size = map(int, sys.argv[2:])
    days, quakes = [n for n in range(end) if not quake <= n < back], [quake]
    moved = lambda n: -3000 - size * math.log1p((n - quake) / 20) if n > quake else 0
with open("p.csv", "w") as p, open("e.csv", "w") as e:
    print("station,date,east_mm,north_mm,up_mm", file=p)
    for n in days:
        east, north, up = (rng.gauss(0, 1) * noise * k for k in (1, 1, 3))
        print(f"A,{date(n)},{30 * n / 365.25 + moved(n) + east:.2f},{north:.2f},{up:.2f}", file=p)
    print("station,date,kind", *(f"A,{date(n)},earthquake" for n in quakes), sep="\n", file=e)
```

### 1. After a long outage, a jump can be hundreds of errors out, with no caution
**Input:** `make.py 1 3650 3255 3620 30`. An earthquake on 2013-11-30 moves the station by -3000 mm, and
it settles by -30 log(1 + days/20). The station is down for a year, and then has 30 days.

**Right:** -3000 within about the error (NOTES.md, rule 6, and "Settling during a gap counts as
settling"), or else a warning. README.md says that settling that began in a gap, over 7 days before the
next used day, prints a caution that names the cause. Its cases with no warning don't cover this: they
have slow settling bias only the speed, and put settling into a jump only if one or two visits saw it.

**Got:** -3089.96 +- 0.29, which is 310 errors out. The settling is "dropped", there's no caution and no
unexplained motion, and the row that goes on the map has no notes:

    A,2013-11-30,earthquake,kept,-3089.96,0.32,-0.51,0.29,0.19,0.55,

That happened for 14 of 20 seeds. These two were over 5 errors out, with no caution, for all 20:
- `make.py 1 3650 3500 3645 100` (145 days out, then 5 days) gives -3212.50 +- 0.45.
- `make.py 1 1500 10 710 30` (10 days, 700 out, then 790) gives -3088.66 +- 2.45, and a speed of
  20.01 +- 0.86.

### 2. Slow slip makes one station take 12 minutes
**Input:** `make.py 1 slip`. It has 20 years, 40 listed earthquakes that didn't move the station, and a
slow slip of 30 mm every three years.

**Right:** a report in seconds. Unexplained motion is one of the things that SPEC.md asks for, the same
record without the slips takes 0.6 s, and README.md gives 35 s for 30 years with 300 earthquakes. It
warns of minutes only for ten earthquakes with two curves each, and here none settles.

**Got:** 713 s, for a report with 7 settling curves and a speed of 16.50 +- 3.41, under the caution for
unexplained motion. With no noise I stopped it at 560 s. Slips of 10 mm take 28 s, and ten years with 11
earthquakes 13 s.

### 3. A jump's error can be meters, where the record fixes it to millimeters
**Input:** `make.py 0 3650 3500 3640 100`. One earthquake with one curve, 140 days out, and then 10 days.
Every north and up position is exactly 0.

**Right:** north and up errors of some millimeters. A time constant is from 1 to 1,826 days (NOTES.md),
and none of those leaves room for meters on an axis that never moved. With 5 fewer days
(`make.py 0 3650 3500 3645 100`), the program itself gives 0.00 +- 18.56.

**Got:** errors of over 8 m on all three axes, so a jump of 3 m reads as no different from none:

    A,2014-08-02,earthquake,kept,-2861.54,0.00,0.00,8376.70,8373.21,8373.21,unseen_settling

With noise, `make.py 1 1000 850 950 100` (100 days out, then 50) gives 1.67 +- 2587.49 for up. Over 20
seeds, the median up error was 2,589 mm, and the up jump was never more than 31 mm out.

### For the owner to decide
These follow README.md or NOTES.md, but could hurt. The true speed is 30 in each.
- **A `dropped` row never warns.** A 400 mm earthquake that's listed 10 days late gets the row
  `dropped,,,,,,,`, which maps as a station that didn't move. With `--find-jumps` the jump gets a row of
  its own, under another date, and the earthquake's row still has no note.
- **A misdated earthquake that settles isn't called misdated.** With -3000 mm listed 10 days late and
  `--find-jumps`, its row is `kept`, at -11.24 +- 1.79. Its only note is `unexplained_motion`, as is the
  found jump's. Listed 3 days late, it reads -3014.19 +- 0.40, with no caution.
- **An unlisted jump near a listed event becomes that event's,** even with `--find-jumps`. A 20 mm antenna
  change with a -3000 mm step 4 days later reads -2979.87 +- 0.19. The only sign is four outliers. If
  both are in one outage, there's no sign at all.
- **An unlisted earthquake in the last few days is only listed as outliers.** Three last days that were
  all 3 m out gave "Unexplained motion: none".
- **Slow settling that's dropped biases the speed, with no warning.** -6 log(1 + days/130), from 400 days
  before a 1,500-day record, gives 28.07 +- 0.30.
- **A caution can come with a small error on a very wrong speed.** An unlisted great earthquake that
  settles gives -14.81 +- 4.95, one that's too old to be tried 7.98 +- 0.68, and 200 days with a 5 mm sway
  9.50 +- 3.43.
- **A week of 9999 placeholders** stays in the fit, and gives 29.84 +- 1239.83, with a caution.
- **A combined jump is repeated** in each of its events' rows, so a sum counts it twice. That's NOTES.md's
  open question.

## 2027-01-07, a second look, of commit afecc0a
I looked where the review above didn't: records of two to ten visits with an event in most gaps, many bad
days, small jumps with large settling, catalogs of up to 5,000 events, unlisted steps beside settling or wild
days, shapes that the model lacks, huge coordinates, odd quotes and encodings, pipes and links. That came to
over 6,500 made-up stations with known answers. Nothing panicked, and none took as long as a minute.

There are three more bugs. I didn't try the three above again, as the code hasn't changed. This `make2.py`
writes the inputs, for `tmp/main p.csv e.csv`. Each station moves east by 30 mm/year, has no sway, and has
all of its events listed rightly. The arguments are the noise (1 or 0, as above), the case, its size, and
perhaps a seed.

```python
import datetime, math, random, sys
date = lambda n: datetime.date(2005, 1, 1) + datetime.timedelta(n)
noise, case, size = float(sys.argv[1]), sys.argv[2], int(sys.argv[3])
rng = random.Random(int(sys.argv[4]) if sys.argv[4:] else 1)
visits = lambda *starts: [start + n for start in starts for n in range(size)]
Q, A = "earthquake", "antenna"
days, events, moved = {
    "two": (visits(0, 1826), {900: Q}, lambda n: -3000 * (n > 900)),
    "small": (visits(0, 1826), {900: Q}, lambda n: -300 * (n > 900)),
    "three": (visits(0, 1096, 2191), {500: A, 1500: Q}, lambda n: -3000 * (n > 1500)),
    "five": (visits(0, 400, 1130, 1800, 2600), {200: A, 700: A, 1500: Q, 2000: Q},
             lambda n: -3000 * (n > 1500) - 100 * (n > 2000)),
    "wild": (range(3650), {1500: Q}, lambda n: -100 * (n > 1500)),
    "outage": ([n for n in range(3650) if not 1500 <= n < 1500 + size], {1500: Q},
               lambda n: -200 - 100 * math.log1p((n - 1500) / 10) if n > 1500 else 0),
}[case]
with open("p.csv", "w") as p, open("e.csv", "w") as e:
    print("station,date,east_mm,north_mm,up_mm", file=p)
    for n in days:
        east, north, up = (rng.gauss(0, 1) * noise * k for k in (1, 1, 3))
        cells = f"{30 * n / 365.25 + moved(n) + east:.2f},{north:.2f},{up:.2f}"
        if case == "wild" and n % size == 0: cells = "9999,9999,9999"
        print(f"A,{date(n)},{cells}", file=p)
    print("station,date,kind", *(f"A,{date(n)},{kind}" for n, kind in events.items()), sep="\n", file=e)
```

### 4. Between a few visits, a 3 m earthquake is dropped, and the speed is 600 errors out, with no caution
**Input:** `make2.py 1 two 30`. Two visits of 30 days are five years apart, and between them an earthquake
moves the station by -3000 mm.

**Right:** a speed of about 30, a jump of about -3000 and no sway (NOTES.md, rules 5 and 6). The record
shows it: the station creeps east during both visits, and a drift and one jump leave only the noise. With
visits of 60 days, the program itself gives 30.68 +- 3.64 and -3003.28 +- 18.24. README.md says only that a
few dozen days give a rough measure of the noise, but this happens with no noise too.

**Got:** a speed of -569.96 +- 0.98, and a semiannual sway of 49.37 mm that isn't there. The jump is
"dropped: it adds too little", with no caution and no unexplained motion. It was dropped for all of 20 seeds.
With no noise (`make2.py 0 two 30`), it's -570.00 +- 0.01, with an annual sway of 96.13 mm.

With more visits, an antenna change that moved nothing gets a jump instead, again with no caution:
- `make2.py 1 three 30` gives a speed of -970.00 +- 1.34, an annual sway of 161.16 mm, and these rows. The
  earthquake was dropped for all of 20 seeds.

      A,2006-05-16,antenna,kept,3000.37,0.22,0.01,5.75,0.43,1.20,
      A,2009-02-09,earthquake,dropped,,,,,,,

- `make2.py 1 five 5 2` has five visits of five days, and keeps no sway. Its two antenna changes get
  48.48 +- 1.51 and 91.33 +- 1.89, the -3000 mm earthquake gets -2916.65 +- 2.17, and the -100 mm one is
  dropped. The speed is -15.43 +- 0.63. Seed 1 gets all of them right, with one term fewer.

### 5. If one day in eight is bad, none is excluded, and nothing says so
**Input:** `make2.py 1 wild 8`. Ten years of daily positions, with a -100 mm earthquake. Every eighth day is
the placeholder 9999 on all three axes, so each bad day has seven good ones on either side.

**Right:** those 457 days listed as outliers, a speed of 30 and a jump of -100. Each is about 10 m from the
median of the 11 days around it, where the usual day-to-day noise is 1 to 3 mm (NOTES.md, "An outlier is
over 5 scatters..."). With every ninth day bad, the program lists them all, and gives 30.01 +- 0.01 and
-99.99 +- 0.07. README.md's warning is for a week of placeholders, and promises a caution even then.

**Got:** no outliers, no caution and "Unexplained motion: none". All the placeholders are used, the speed is
13.28 +- 18.82, and the earthquake's jump is dropped. So it is with every seventh day bad, and with 15% or
20% of the days bad at random on the east axis.

### 6. After an outage, a jump that the record can't fix is called dropped, with no caution
**Input:** `make2.py 1 outage 365`. An earthquake moves the station by -200 mm, and it settles by
-100 log(1 + days/10). The station is down for a year, and then has nearly five more.

**Right:** the jump with a wide error, or at least the caution that README.md promises for settling that
began in a gap. With 200 days out, the program gives -218.60 +- 25.94, and that caution. NOTES.md gives the
caution only to a kept jump, so the two disagree. Unlike bug 1, it's the jump that's dropped here, and the
settling is kept.

**Got:** the jump is "dropped: it adds too little", and its 200 mm go into the curve, whose time constant
reads 1.2 days. There's no caution, and the station maps as one that didn't jump:

    A,2009-02-09,earthquake,dropped,,,,,,,

That happened for all of 20 seeds, and with 200 days out for 8 of 20.

### For the owner to decide
These follow README.md or NOTES.md, but could hurt. None prints a caution.
- **A jump that the record can't tell from drift is called dropped, and the speed's error assumes it's 0.**
  `make2.py 1 small 5` has two visits of five days, with -300 mm between them, and gives a speed of
  -29.95 +- 0.17. Unlike bug 4, no fit could find this jump, but the report reads as if there were none.
- **A station that's visited in one season can lose its sway.** With 60 days in each of ten years, an annual
  sway of 5 mm was dropped for 2 of 4 seeds, and a semiannual one of 1 mm was reported instead.
- **Settling of another shape is reported as two opposed curves.** 100 mm of exponential settling reads
  -307.96 +- 47.60 and 358.24 +- 52.36. The speed and the jump are right.
- **Ditto marks in a column of remarks swallow rows.** A lone `"` in two rows is valid CSV for one long cell,
  so the second row and any between them vanish. An events file with four events gave a report with two.
