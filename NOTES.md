# Notes

## Open questions about the spec
None.

## Rules that must always hold
1. A requirement is passed only if it holds however long each break lasts, wherever that break is,
   and violated only if it fails however long each lasts. A break whose length doesn't matter never
   leaves it undecided.
2. An unknown value never counts as steady.
3. Intervals are exact: N ticks are enough for a requirement of N, and not for one of N + 1. That
   goes for a known pulse too, measured from either end at an edge that counts, if both of its ends
   are drawn and no break is in it.
4. Every change of a signal is listed, and nothing else is.
5. No edge that a chart may show goes unchecked, and no failure is excused, except where the chart
   shows the requirement's condition off. A violation is reported only where the chart shows it on.
6. The chart is reprinted as it was typed, with each violation marked under its own column.
7. Every tick and count of ticks in a reason is the one that the chart shows.
8. Neither spelling nor rounding changes what a time asks for. `0.3 us`, `300ns` and `300000 ps` are
   one time, and a whole number of ticks meets its rounded count exactly when it meets that time.

## Other rules

### Reading a file
- Only the first mistake in the input is reported, and those in rows and tick lines come first.
- Lines end with LF or CR LF. A comment is refused if it has another line ending, such as a lone CR.
- A row is refused if it has a tab, a gap in its waveform, or a slope to the level that it already
  has, such as `//`. A row or a requirement is refused if it has another control character.
- Names, keywords and units are case-sensitive. A colon after a row's name is dropped, and a row
  named `require` needs that colon.
- A line whose first word is `tick` is the tick line if a digit or a point comes next. Otherwise
  it's a row.
- A time may have any number of zeros before its digits or at the end of its fraction. Its unit
  isn't followed by `ticks`.
- Columns are counted as a terminal shows them, so a wide character in a label takes two ticks.
- Two spaces end a label, as `==` does. Unknown labels in one pair of brackets count as the same.
- Neighboring data values with the same label are one value, and neighboring break marks are one
  break.

### Checking
- If the two sides of a break differ, the change comes when the wait ends. That goes for a condition
  too, so the edges in a break are skipped just if it's off on the tick before the break.
- A break before the first tick gives the verdicts, marked ticks and reasons that it would just
  after that tick. The table lists it where it's drawn.
- A signal may have edges during a break in which it's unknown, and no pulse width passes at those.
  So `_‾‾x~` leaves `A steady 1 before A changes` undecided, though `_‾‾x` passes.
- Each term of a condition is judged alone, even one that names a signal of its requirement. So
  `EN high and EN low` is in doubt where EN is unknown, and in `CLK rises while CLK high` every rise
  may count, and none counts.

### The report
- Only rows are reprinted, each with its comment and without the spaces at its end. Nothing else
  that's printed keeps a no-break or thin space.
- Spaces and tabs between a requirement's words, or a time's number and unit, are printed as one
  space.
- Edges in a break have no column, so their `?` goes on the edges drawn beside the break: on both
  for `within`, and for a pulse width only if neither has a mark already. Such a `?` never says
  `perhaps while`.
- Each possible edge where data begins or ends has a reason of its own. A change between data and
  unknown belongs to the unknown stretch, whose neighboring edges share one.
- A `within` reason is about the first tick at which the answer may come, even if the edge there is
  only possible. It gives that tick if it's late. If the answers in time are only possible, it says
  whether the signal "is unknown" or "shows data" there.
- Where the chart ends too soon, a `within` reason counts the ticks after the edge's own. The reason
  for a value that has to be kept after an edge counts the edge's tick too.
