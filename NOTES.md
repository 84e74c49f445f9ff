# Notes

## Open questions about the spec
None.

## Rules that must always hold
1. A requirement is passed only if it holds however long each break lasts, wherever that break is.
2. A requirement is violated only if it fails however long each break lasts.
3. A break never makes a requirement undecided when its length doesn't matter.
4. An unknown value never counts as steady.
5. Intervals are exact: two ticks are enough for "2 ticks", and one is not.
6. Every change of a signal is listed, and nothing else is. No edge that a chart may show goes
   unchecked, unless a condition skips it.
7. The chart is reprinted as it was typed, with each violation marked under its own column.
8. A known pulse of exactly N ticks, with both ends drawn, meets a requirement of N ticks and
   violates one of N + 1, measured from either end, unless a break is in it. With a condition, that
   goes for the edges that count.
9. Every tick and count of ticks in a reason is the one that the chart shows.
10. A condition excuses a failure only where the chart shows it off, and a violation is reported
    only where the chart shows it on.
11. Rounding never changes what a time asks for: a whole number of ticks meets the rounded count
    exactly when it meets the time.
12. How a time is spelled never changes a verdict: `0.3 us`, `300ns` and `300000 ps` are one time.
13. A requirement that gives no time is reported the same with a tick line as without one.

## Other rules
- A break may last no time at all, so a requirement can't pass on time that a break might not give.
- If the two sides of a break differ, the change comes when the wait ends.
- A break before the first tick gives the verdicts, marked ticks and reasons that it would just
  after that tick. The table lists it where it's drawn.
- An unknown signal may rise, fall or change at any tick of the unknown stretch, or at either end. A
  requirement that wouldn't pass at each of those ticks is undecided.
- A requirement that reaches past either end of the chart is undecided, unless what is drawn already
  decides it.
- Where the chart ends too soon, a `within` reason counts the ticks after the edge's own. The reason
  for a value that has to be kept after an edge counts the edge's tick too.
- A late answer's reason gives the first tick at which it may come, even if the edge there is only
  possible.
- Each possible edge where data begins or ends has a reason of its own. A change between data and
  unknown belongs to the unknown stretch, whose neighboring edges share one.
- If the answers in time are only possible, the first of them says whether the signal "is unknown"
  or "shows data".
- Names and keywords are case-sensitive. A colon after a row's name is dropped. A row named
  `require` needs that colon, and no name can begin with `#`.
- Neighboring data values with the same label are one value, with no transition between them.
- `==`, two spaces or a break end a label. A label may be repeated in its brackets, as in
  `<A5==A5>`, but different ones are refused, as in `<A5==X==3C>`. Unknown labels count as the same.
- Columns are counted as a terminal shows them, so a wide character in a label takes two ticks.
- A row is refused if it has a tab, a gap in its waveform, or a slope to the level that it already
  has, such as `//`. A row or a requirement is refused if it has another control character.
- Lines end with LF or CR LF. A comment is refused if it has another line ending, such as a lone CR.
- Neighboring break marks are one break.
- A signal may have edges during a break in which it's unknown, and no pulse width passes at those.
  So `_‾‾x~` leaves `A steady 1 before A changes` undecided, though `_‾‾x` passes.
- Edges in a break have no column, so their `?` goes on the edges drawn beside the break: on both
  for `within`, and for a pulse width only if neither has a mark already.
- During a break a condition stays as it was on the tick before. So the edges that a break may hide
  are skipped just if it's off at that tick, whatever it is after the break.
- A `?` that a drawn edge gets only for the edges in a break beside it never says `perhaps while`.
- Each term of a condition is judged alone, so `EN high and EN low` is in doubt where EN is unknown.
- A condition may name the signals that its requirement does, and is judged no differently. So in
  `CLK rises while CLK high` every rise may count, and none counts.
- A row is reprinted with its comment, but without spaces at its end, even no-break or thin ones.
  Other lines aren't reprinted.
- No-break and thin spaces are reprinted in rows as they were typed. The table, the verdicts and
  complaints have plain spaces for them.
- A line whose first word is `tick` is the tick line if a digit or a point comes next. Otherwise
  it's a row.
- A time may have any number of zeros before its digits or at the end of its fraction. Its unit is
  case-sensitive, and isn't followed by `ticks`.
- Spaces and tabs between a time's number and its unit are printed as one space, like those between
  other words of a requirement.
- Only the first mistake in the input is reported, and those in rows and tick lines come first.
