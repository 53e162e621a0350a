# Notes

## Open questions about the spec
There are none.

## Rules that must always hold
1. An antenna change never gets a settling curve, first or second.
2. Events with no observation between them are reported as one jump, and events with an observation
   between them never are. No event goes missing from the report.
3. A day that I didn't supply is never filled in, and a position that I did supply is never altered.
4. Every day that I supplied is either used in the fit or listed as excluded, with the reason.
5. A term is reported only if my record supports it, and one that it clearly supports isn't dropped.
   That goes for a second curve too.
6. The speeds and jumps are the station's real ones, within about the uncertainty that's printed.
   (README.md names the exceptions, under "Where the errors are too small".)
7. A caution changes no number, and excludes no day.
8. A found jump is a real step between two days that I supplied, with no listed event between them. It
   never settles.
9. Where `--find-jumps` finds nothing, every number and every excluded day is just as without it.
10. Where jumps are found, they, the speed and the listed jumps are right within about their printed
    errors. (The exceptions are rule 6's.)
11. Every number in the table of jumps is one that the text report gives for that station, with the same
    options.
12. No event of a station that has positions is missing from the table of jumps.
13. A jump that my record clearly shows is never traded for a false speed, sway or other jump.
    (README.md says what short visits can't show.)

## Other rules
- A position that's dated on the day of an event is excluded and listed, so it doesn't count as an
  observation between two events.
- A term stays if noise alone would improve the fit that much less than about once in a thousand times.
  The drift always stays, since a speed has to be reported.
- Rule 2 is about the text, JSON and jumps formats, since `--format daily` doesn't list events. Rule 4 is
  about the text, JSON and daily formats, since `--format jumps` doesn't list days.
- A date with a blank, unreadable or absurd (over 1e11 mm) coordinate is excluded, and so is one whose
  rows differ. Identical rows count once. A row with no valid date or station stops the run.
- All days weigh the same. Columns of formal errors are ignored.
- Events of a station that has no positions get a warning. An event that's listed twice is shown twice,
  in one group.
- A station with under 10 usable days isn't fitted. All its days are listed as excluded, so its events
  are shown as one group that can't be measured.
- Sways are tried only if the used days span 365 days. Under 2.5 years, the speed gets a caution.
- An event cuts the record if it's in a gap of over 30 days without a used day, and not before or after the
  record. The visits are short if there's a cut, and no piece has two used days that are 365 or more days
  apart. The speed then gets a caution, after its others.
- With short visits, a sway is dropped if a jump at one cut would make it needless. It's also dropped if,
  with a jump at every cut, the visits show a speed that's over 50 mm/year and 3 errors from the one that
  the sway allows, and fitting the sway as well doesn't close half of that distance.
- Events before the first used day, or after the last, are listed as a group with no jump.
- Settling is tried if 3 used days follow the earthquake. An earthquake before the record can settle,
  unless it's further from the record's start than the record is long. Then the speed gets a caution,
  even if a later earthquake in the same group has a curve.
- A group has at most two settling curves, each from whichever of its earthquakes fits best. Often
  several fit equally well, and then the choice means nothing. Each curve is kept or dropped apart from
  the jump. Its time constant is from 1 to 1,826 days, and the axes share it.
- An earthquake is quiet if 10 used days lie within 30 on each side of it, and a step and a curve would add
  too little to a cubic through them. If the first model gives quiet earthquakes 4 curves or more and still
  leaves unexplained motion, they're tracing that motion, and every quiet earthquake's settling is dropped.
  Such a station gets at most 15 curves while any unexplained motion is left.
- Two curves from one earthquake have time constants at least a factor of 2 apart. A group's curves are
  listed by earthquake, and then by time constant.
- A group keeps its jump if its two curves pull opposite ways, and it takes longer than one of their
  time constants, and over 3 days, for 3 used days to follow. Such curves could mimic any jump.
- Two earthquakes with just one used day between them get two curves only if the shapes differ: their
  time constants, counted from the later earthquake, have to be a factor of 2 apart. For two
  earthquakes in one group, the factor is 1.2.
- A kept jump gets a caution if only one or two used days lie between it and the nearest other kept
  jump, or an end of the record, on either side. Those days stay in the fit.
- A group gets a caution, after that one, if its next used day is over 7 days after any of its
  earthquakes, unless its jump is unmeasurable, or it keeps neither a jump nor a curve. A dropped jump
  shows it too. The errors stay as they are.
- A group's kept jump gets a caution, after its others, if an outlier lies between the used days on either
  side of the group. A found jump doesn't get it.
- A jump is the step at the event itself. Settling during a gap counts as settling.
- Errors are widened until any fit that's k standard errors worse, for k from 1 to 5, has its sizes
  within k errors. That's among the fits that give one curve another time constant, or start it at
  another earthquake. For a group's two curves, both may start elsewhere, and each is fitted
  again as the other changes. It matters most if settling began in a long gap.
- Scatter is the usual day-to-day noise, and at least 0.5 mm. Errors assume noise of at least 0.1 mm.
  It's measured without the days that stand out from those around them, if they'd more than double it.
- An outlier is over 5 scatters from the median of the 11 days around it, and over 5 times those days'
  own median deviation. Days are never compared across an event. If half of the days between two
  events would go, they all stay, so it takes 3 days there to find an outlier.
- If over 11 days, and over one day in 20, are outliers by that rule, days are compared with the 41 around
  them instead. Six or more in a row that are far from those are still judged by the 11.
- If a group's second curve is needed only for one of the first three used days after it, outliers are
  judged by the other days' model, with one curve.
- Events and gaps of over 30 days split a record into runs. A day in a run of under 5 is isolated, and
  only such a day is compared across a gap. It's an outlier only if, as well, the best model that
  includes it is as much worse as a miss of 5 standard errors would make it.
- Six bad days in a row count as motion, however far out, and aren't excluded.
- A stretch is where the residuals' 11-day median is over 2 times their usual size, and somewhere over
  3 times. The usual size is their standard deviation, taken from the median, and held between 1 and 2
  scatters. A stretch ends at a gap of over 30 days, and its days stay in the fit.
- Any other used days that are over 5 times the usual size from the model are a stretch too. A day with a
  gap of over 30 days, or the record's end, on both sides is a stretch only if it's that far out.

## Other rules, with `--find-jumps`
- A found jump is a sudden step between two neighboring used days, with or without a gap between them.
  It joins no group, and listed events keep their dates.
- At least six used days lie between it and any listed event, any other found jump, and each end of the
  record. A step that's closer is treated as it is without the option.
- In a daily record, a step of 10 scatters on any axis is found, between the right days. Noise alone,
  white or flicker, gives one at under 1 station in 100.
- A step has to be at least 5 scatters on one axis, and more across a gap (7.3 for 100 days), amid other
  motion, or among days that are noisier than the rest. It has to fit up to 15 days on each side about as
  well as any slip or settling curve could, or else add clearly to the best of those.
- It has to improve the fit more than a listed jump does, since noise has the whole record in which to
  mimic one. It isn't reported if an annual sway, or a jump in a gap of over 7 days elsewhere, would do
  nearly as well.
- Motion that's spread over a month or more of observed days isn't a jump, or a staircase of jumps.
- A found jump is fitted as an antenna change's would be, and the whole report comes from that fit. Days
  aren't compared across it to find outliers.
- While terms are chosen, a found jump in a long gap cuts the record as an event does. Only listed events
  count toward the caution `short_visits`.
- An unlisted earthquake that settles gets no wider errors. The caution for unexplained motion is its
  warning.
- Two steps under six days apart are reported as their sum, and the days between are outliers.
- A found jump gets a caution if a listed event, whose group's jump was dropped, is at most 30 days from
  either of its dates. That names the nearest such event, or on a tie the one that's printed first.

## Other rules, with `--format jumps`
- Each event has a row, in the text report's order, with its group's status and jump. An event that's
  listed twice has two rows, each combined with the other. A station's found jumps follow its events.
- A row's notes are its group's cautions, and then two of the station's: `unexplained_motion` if the jump
  was kept, and `short_visits` if it was kept or dropped. The others are about the speed, and are left out.
- If a group's jump was kept or dropped, each of its rows ends with a note that names the group's other
  events. If it can't be measured, there's no jump to share, and no note.
