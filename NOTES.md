# Notes

## Open questions about the spec
- **Is a position dated on the day of an event from before it or after it?** Events have no time of
  day, and a daily position averages both sides. That day is excluded and listed, so it doesn't
  count as an observation between two events.
- **How little is "too little"?** A term stays if noise alone would improve the fit that much less
  than about once in a thousand times. The drift always stays, since a speed has to be reported.
- **What is a "stretch of unexplained motion"?** We take it to be a run of days that stay well off
  the fitted model, as opposed to a stray day, which is excluded as an outlier.

## Rules that must always hold
1. An antenna change never gets a settling curve.
2. Events with no observation between them are reported as one jump, and events with an observation
   between them never are. No event goes missing from the report.
3. A day that I didn't supply is never filled in, and a position that I did supply is never altered.
4. Every day that I supplied is either used in the fit or listed as excluded, with the reason.
5. A term is reported only if my record supports it, and one that it clearly supports isn't dropped.
6. The speeds and jumps are the station's real ones, within about the uncertainty that's printed.
