# Notes

## Open questions about the spec
There are none.

## Rules that must always hold
1. An antenna change never gets a settling curve, and nor does a found jump.
2. Events with no observation between them are reported as one jump, and events with an observation
   between them never are. No event of a station that has positions goes missing from the text, the JSON or
   the table of jumps.
3. A day that I didn't supply is never filled in, and a position that I did supply is never altered.
4. Every day that I supplied is either used in the fit, or listed as excluded with the reason in the text,
   JSON and daily formats.
5. A term is reported only if my record supports it, and one that it clearly supports isn't dropped. That
   goes for a second curve too. A jump that it clearly shows is never traded for a false speed, sway or
   other jump.
6. The speeds and jumps, listed or found, are the station's real ones, within about their printed errors.
7. A caution changes no number, and excludes no day.
8. A found jump is a real step between two days that I supplied, with no listed event between them.
9. Where `--find-jumps` finds nothing, every number and every excluded day is just as without it.
10. Every number in the table of jumps is one that the text report gives for that station, with the same
    options.

README.md names the exceptions to rules 5 and 6, under "Cautions" and "Limits".

## Other rules
### Days and events
- A position that's dated on the day of an event is excluded and listed, so it doesn't count as an
  observation between two events.
- A date with a blank, unreadable or absurd (over 1e11 mm) coordinate is excluded, and so is one whose
  rows differ. Identical rows count once. A row with no valid date or station stops the run.
- All days weigh the same. Columns of formal errors are ignored.
- Events of a station that has no positions get a warning. An event that's listed twice is shown twice,
  in one group.
- A station with under 10 usable days isn't fitted. All its days are listed as excluded, so its events
  are shown as one group that can't be measured.
- Events before the first used day, or after the last, are listed as a group with no jump. They don't cut
  the record into visits.

### Which terms are kept
- A term stays if noise alone would improve the fit that much less than about once in a thousand times.
  The drift always stays, since a speed has to be reported.
- With short visits, a sway is dropped if a jump at one cut would make it needless. It's also dropped if,
  with a jump at every cut, the visits show a speed that's over 50 mm/year and 3 errors from the one that
  the sway allows, and fitting the sway as well doesn't close half of that distance.
- Settling is tried if 3 used days follow the earthquake, even one before the record. One that's too old to
  be tried brings its caution even if a later earthquake in the same group has a curve.
- Each of a group's curves is from whichever of its earthquakes fits best. Often several fit equally well,
  and then the choice means nothing. Each curve is kept or dropped apart from the jump. Its time constant is
  from 1 to 1,826 days, and the axes share it.
- Two curves from one earthquake have time constants at least a factor of 2 apart. So do those of two
  earthquakes with just one used day between them, counted from the later earthquake. For two earthquakes in
  one group, the factor is 1.2. A group's curves are listed by earthquake, and then by time constant.
- A group keeps its jump if its two curves pull opposite ways, and it takes longer than one of their
  time constants, and over 3 days, for 3 used days to follow. Such curves could mimic any jump.
- An earthquake is quiet if 10 used days lie within 30 on each side of it, and a step and a curve would add
  too little to a cubic through them. If the first model gives quiet earthquakes 4 curves or more and still
  leaves unexplained motion, they're tracing that motion, and every quiet earthquake's settling is dropped.
  Such a station gets at most 15 curves while any unexplained motion is left.

### Sizes and errors
- A jump is the step at the event itself. Settling during a gap counts as settling.
- Errors assume noise of at least 0.1 mm.
- Errors are widened until any fit that's k standard errors worse, for k from 1 to 5, has its sizes
  within k errors. That's among the fits that give one curve another time constant, or start it at
  another earthquake. For a group's two curves, both may start elsewhere, and each is fitted
  again as the other changes. It matters most if settling began in a long gap.

### Outliers
- Scatter is the usual day-to-day noise, and at least 0.5 mm. It's measured without the days that stand out
  from those around them, if they'd more than double it.
- An outlier is over 5 scatters from the median of the 11 days around it, and over 5 times those days'
  own median deviation. So six bad days in a row count as motion, however far out.
- Days are never compared across an event. If half of the days between two events would go, they all stay,
  so it takes 3 days there to find an outlier.
- If over 11 days, and over one day in 20, are that far out, days are compared with the 41 around them
  instead. Six or more in a row that are far from those are still judged by the 11.
- If a group's second curve is needed only for one of the first three used days after it, outliers are
  judged by the other days' model, with one curve.
- Events and gaps of over 30 days split a record into runs. A day in a run of under 5 is isolated, and
  only such a day is compared across a gap. It's an outlier only if, as well, the best model that
  includes it is as much worse as a miss of 5 standard errors would make it.

### Unexplained motion
- A stretch is where the residuals' 11-day median is over 2 times their usual size, and somewhere over
  3 times. The usual size is their standard deviation, taken from the median, and held between 1 and 2
  scatters. A stretch ends at a gap of over 30 days, and its days stay in the fit.
- Any other used days that are over 5 times the usual size from the model are a stretch too. A day with a
  gap of over 30 days, or the record's end, on both sides is a stretch only if it's that far out.

### With `--find-jumps`
- A found jump lies between two neighboring used days, with or without a gap between them. It joins no
  group, and listed events keep their dates. The whole report comes from the fit that has it, and days aren't
  compared across it to find outliers.
- In a daily record, a step of 10 scatters on any axis is found, between the right days. Noise alone,
  white or flicker, gives one at under 1 station in 100.
- A step has to be at least 5 scatters on one axis, and more across a gap (7.3 for 100 days), amid other
  motion, or among days that are noisier than the rest. It has to fit up to 15 days on each side about as
  well as any slip or settling curve could, or else add clearly to the best of those.
- It has to improve the fit more than a listed jump does, since noise has the whole record in which to
  mimic one. It isn't reported if an annual sway, or a jump in a gap of 7 days or more elsewhere, would do
  nearly as well.
- Motion that's spread over a month or more of observed days isn't a jump, or a staircase of jumps.
- While terms are chosen, a found jump in a gap of over 30 days cuts the record as an event does. Only listed
  events count toward the caution `short_visits`.
- The 30 days of `misdated` are counted from either of the found jump's dates. It names the nearest such
  event, or on a tie the one that's printed first.
