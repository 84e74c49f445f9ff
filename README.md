# tickcheck

Checks a timing chart that is typed as text. It lists the transitions, checks your requirements,
and prints the chart again with the violations marked underneath.

    stet build
    tmp/main examples/handshake.chart    # With no file, or with -, it reads standard input.

That file holds

```
# Three bytes are clocked out, and the device may stall.
REQ   _‾‾‾‾‾‾‾‾‾‾‾‾‾‾~‾‾‾‾‾‾____
ACK   ___‾‾‾‾‾‾‾‾‾‾‾‾~‾‾‾‾‾‾‾‾__
CLK   _____‾‾___‾‾___~‾‾________
DATA  xx<A5===><3C=><~7E=>xxxxxx

require DATA steady for 2 ticks before CLK rises
require DATA steady for 1 tick after CLK falls
require ACK rises within 2 ticks after REQ rises
require CLK low for 3 ticks before REQ falls
```

and the report is

```
tick  signal  change
   1  REQ     low -> high
   2  DATA    unknown -> <A5>
   3  ACK     low -> high
   5  CLK     low -> high
   7  CLK     high -> low
   9  DATA    <A5> -> <3C>
  10  CLK     low -> high
  12  CLK     high -> low
  14  DATA    <3C> -> <7E>
   ~          (a wait of unspecified length)
  15  CLK     low -> high
  17  CLK     high -> low
  19  DATA    <7E> -> unknown
  21  REQ     high -> low
  23  ACK     high -> low

      0    5    10    15   20
REQ   _‾‾‾‾‾‾‾‾‾‾‾‾‾‾~‾‾‾‾‾‾____
ACK   ___‾‾‾‾‾‾‾‾‾‾‾‾~‾‾‾‾‾‾‾‾__
CLK   _____‾‾___‾‾___~‾‾________
DATA  xx<A5===><3C=><~7E=>xxxxxx
                ^     ?           R1

R1 violated: DATA steady for 2 ticks before CLK rises
  ^ tick 10: CLK rises, and DATA changes only 1 tick before
  ? tick 15: CLK rises, and the interval is 1 tick plus an unspecified wait
R2 passed: DATA steady for 1 tick after CLK falls
R3 passed: ACK rises within 2 ticks after REQ rises
R4 passed: CLK low for 3 ticks before REQ falls

3 passed, 0 undecided, 1 violated
```

`^` marks a violation and `?` an undecided edge. Each is under the signal that the requirement is
about, in the column of the edge. A [window](#windows) has them in the columns of its ticks.

| Exit code | Meaning |
|-|-|
| 0 | Every requirement passed, or there were none. |
| 1 | A requirement is violated. |
| 2 | The input or the command line is wrong, or the report couldn't be written. |
| 3 | None is violated, but one is undecided. |
| 141 | The report went to a pipe that closed early, as with `head`. |

## Charts
A row is a name, spaces and a waveform. Each column is one tick, counted from 0. All rows have to
start, break and end in the same columns. A word that begins with `#` starts a comment.

| Type | For |
|-|-|
| `_` | low |
| `‾`, `¯` or `-` | high |
| `/` and `\` | the first tick of a high and of a low, if you like to draw slopes. A row can't begin with one, even after a break, so draw the level before it. |
| `<A5===>` or `[A5   ]` | a data value, from bracket to bracket, padded with `=` or spaces. Each new value needs brackets of its own, as in `<A5==><3C=>`. |
| `x`, `X` or `?` | unknown, as are labels such as `<XX>`, `<10xx>` and `<Hi-Z>` (see below) |
| `~` or `≈` | a break: a wait of zero or more ticks, in which every signal keeps its value. Tick numbers skip it. |

Three things are easy to get wrong, and get no warning:

- **`-` is high, and never a floating bus,** so the dashes in `---<A5>---` can pass as steady. Draw a
  floating bus as `xxx` or `<Z>`.
- **Going from low to high by way of data isn't a rise,** so `_<1>‾` has no edge for `rises` to
  check. The same goes for a fall.
- **`#CS ‾‾__` is a comment,** so that row is left out. `CS#` and `nCS` are names.

### Unknown labels
An x or a z is an unknown digit, and case doesn't matter. A word is a run of letters, digits,
underscores and apostrophes. A label is unknown if it has a `?`, or if one of its words

- less any leading `0x`, has an unknown digit, and otherwise only 0 to 9 and underscores: `10xx`,
  `A5=X=3C`, `Z`, `Hi-Z`
- is a number with a base before it and an unknown digit: `0xAX`, `0b10xx`, `8'hzz`
- is two or more unknown digits, with any underscores, and then `h` or `b`: `XXh`, `zzzz_zzzzb`

No rule can tell unknown data from every name, so this one errs both ways:

- **Some names are taken as unknown,** such as `ACCEL X`, `X0` and `24xx`, and are never steady.
  Write them another way. `ACCEL_X`, `Tx`, `0x10` and `1MHz` are known.
- **Some unknown data is taken as a name,** such as `AX`, `1Xh` and `HiZ`, and can pass as steady.
  Write `0xAX`, `0x1X` and `Hi-Z`, or use a `?`.

## Requirements
Each is checked at every one of B's edges, unless it has a [condition](#conditions). `for` and
`ticks` may be left out, and a [time](#times) may stand for any count of ticks.

| Write | To ask that |
|-|-|
| `require A steady for 2 ticks before B rises` | A is known, and its last change is at least 2 ticks before the edge |
| `require A steady for 2 ticks after B rises` | A is known, and its next change is at least 2 ticks after the edge |
| `require A settles 2 ticks before B rises` | the first of those holds. `settles before` means 1 tick. |
| `require A falls within 2 ticks after B rises` | A falls 0, 1 or 2 ticks after the edge |

In place of `steady`, write `high` or `low` to ask for that level. An edge is `rises` (low to high),
`falls` (high to low), `changes` (any transition) or `settles` (a transition to a known value). A
signal that changes on the same tick as another's edge is steady neither before it nor after it.
The first tick is never an edge.

In a `within` requirement no edge answers itself, so `A changes within 2 after A rises` limits a
pulse's width. The one exception is `D settles within 2 after D changes`, with any number of ticks,
where a change to a known value is its own answer, 0 ticks later.

To ask for a minimum **pulse width**, name the same signal twice. Both of these pass:

```
SCK  ___‾‾__‾‾___
require SCK high for 2 ticks before SCK falls
require SCK high for 2 ticks after SCK rises
```

`before` asks about the value that the edge ends, and `after` about the one that it begins. That
value has to be known, be at the level asked for, and last at least that many ticks. A break just
before an edge belongs to the value that the edge ends. This works with every level and every kind
of edge, so `require DATA steady for 3 ticks after DATA settles` checks the width of data values.

A requirement is **undecided** if its result depends on the length of a break, on an edge that an
unknown stretch may hide, or on time outside the chart. So is one whose edge never comes.

## Times
Give a tick's length once, anywhere in the file, and copy a data sheet's figures in:

```
tick 10 ns
require DATA steady for 24 ns before CLK rises
require ACK rises within 0.058us after REQ rises
```

A time is a number and a unit, with or without space between them. The number is digits, perhaps
with a point and more digits. The units are `ps`, `ns`, `us` (or `µs`), `ms` and `s`. A time has to
be a whole number of picoseconds, and at most 1000 s. Only a `within` limit may be zero. A bare
number still means ticks, and a row may still be named `tick`.

A time is checked as a whole number of ticks, which ends the verdict's line. **One that a value has
to be kept is rounded up, and a `within` limit is rounded down,** so rounding never passes a chart
that misses the figure. A limit of less than a tick leaves only an answer on the edge's own tick.

```
R1 passed: DATA steady for 24 ns before CLK rises (3 ticks)
R2 passed: ACK rises within 0.058us after REQ rises (5 ticks)
```

The table, the ruler and the reasons stay in ticks.

## Conditions
`while` and a condition limit a requirement to a part of the chart, in one of two ways:

```
require MOSI steady 2 before SCK rises while nCS low
require ADDR steady while nWE low and nCS low
```

A condition is one or more terms joined by `and`, each a row's name and then `high` or `low`. At a
tick it's **off** if any of its signals is drawn at the opposite level, **on** if each is drawn at
its level, and otherwise **in doubt**. So a signal that is unknown or shows data, even `<1>`, may be
at either level.

### Limiting the edges
Any of the requirements above may end with a condition. It only picks the edges, so the interval or
the answer may lie outside it.

| On the edge's tick and the one before, it's | The edge |
|-|-|
| off at both | is skipped |
| on at both | counts, and is checked as usual |
| anything else | may count. If it wouldn't pass, it gets a `?` and never a `^`. |

To pass, at least one drawn edge has to count, and every edge that isn't skipped has to pass. That
includes those that an unknown stretch or a break may hide.

### Windows
`require A steady while CONDITION` asks that A be known and not change for as long as the condition
isn't off. With `high` or `low` for `steady`, it asks for that level. A may change just as a window
opens or closes, and may differ between windows.

```
     0    5    10   15
nWE  ‾‾____‾‾____xx‾‾___
ADDR xx<A=>xxxx<B><C><D>
             ^^^  ?       R1

R1 violated: ADDR steady while nWE low
  ^ ticks 8-9: ADDR is unknown while nWE low
  ^ tick 10: ADDR changes while nWE low
  ? tick 13: ADDR changes, perhaps while nWE low
```

A tick that fails gets a `^` if the condition is on there, and for a change also on the tick before.
Otherwise it gets a `?`. Only drawn ticks are checked, so a window that is open at either end of the
chart can pass. If the condition is never on, the requirement is undecided.

## What's proved and what's tested
The proofs begin with rows and requirements that have been read, and end with the verdicts, the
lines of marks and the exit code. They're about runs that finish: that the program never panics or
runs out of memory isn't proved. A break before the first tick counts as time outside the chart, so
"however long each break is" leaves that one out.

**Proved:**
- Each row's values, ticks and breaks are placed where that row has them, and a name leads to its
  own row (src/chart.stet).
- The changes found in a signal are exactly the ticks at which its value differs from the last. Each
  kind of edge is found just where it's drawn, or where an unknown stretch may hide it
  (src/wave.stet, src/edge.stet).
- A requirement is passed exactly when it holds however long each break is, and violated exactly
  when it fails however long each is. That includes the edges that an unknown signal may have during
  a break, and requirements with either form of `while`. src/rules.stet says what holding and
  failing mean, in whole ticks, and src/assessment.stet has the claims.
- A `^` is chosen for just the drawn edges that count and fail however long each break is. Every
  other edge that may not pass, certain or possible, gets a `?`, unless it's skipped. A skipped edge
  gets no mark, and one that always passes gets a `?` only if it's beside a break that may hide more
  edges.
- An edge gets a `^` under a condition exactly when it gets one without, and the chart shows the
  condition on at its tick and the one before. If it loses its `^`, it gets a `?`, unless the chart
  shows the condition off at both (src/harm.stet).
- A window's marks are at just the ticks where its signal is unknown, is at the wrong level or
  changes when it has to be steady, and the condition doesn't excuse that. Each is a `^` or a `?` as
  described above, and the value found for its reason is the one drawn there (src/window.stet).
- A window passes only if its signal is known, and keeps one value at its level, through every run
  of ticks where the chart doesn't show the condition off. It gets a `^` only where the chart shows
  it on (src/harm.stet).
- Each tick, count of ticks and value that is found for a reason is the one that the chart shows: how
  long a value lasts, when an answer comes or first may, and how far the chart goes on.
  src/measures.stet says what each means. Putting them into words is only tested.
- A line of marks has each mark in its tick's column, and is blank elsewhere (src/drawing.stet).
- A signal isn't passed as steady, high or low if a tick is unknown or isn't drawn in the interval
  of an edge that isn't skipped. That requirement is violated if the signal changes on the tick of
  another's edge that counts. No requirement about a signal's edges is passed or violated unless
  that signal changes (src/harm.stet).
- When a signal has to settle after its own changes, a change never gets a `^` if the signal is
  drawn as known on that tick or within the limit (src/harm.stet).
- A known pulse of N ticks, with both ends drawn, meets a width of N or less, measured from either
  end. It violates a greater one, unless a break is in it, which leaves that undecided
  (src/meaning.stet). With a condition, that goes for the edges that count. The edge of a pulse that
  is wide enough may still get a `?` for a break beside it, as above.
- Given a time and a tick's length in picoseconds, a whole number of ticks meets the rounded count
  exactly when it meets the time: by being at least as long for a value that has to be kept, and no
  longer for `within` (src/requirement.stet). Reading the two times, and putting the count in the
  requirement, are only tested.
- Given the verdicts, the exit code is 0 exactly when all passed, 1 exactly when one is violated,
  and otherwise 3.

**Checked as it runs:** that a requirement names rows of the chart and asks for a value to be kept
for at least 1 tick, and that marks are written from left to right.

**Only tested:** reading the text of rows, requirements, conditions, times and the tick line, which
includes the width of each character and which labels are unknown; which row a line of marks goes
under; reprinting the rows; the ruler, the table of transitions and all wording, which includes
printing a reason's numbers and condition, and joining ticks into a range; and main's passing of the
results from one step to the next.
- 12,000 random files go through main, with up to four rows, eleven requirements and three breaks,
  and intervals of up to 30 ticks. 8,000 of them may have windows and conditions, of up to three
  terms, and half of those have a tick line and may have times. Each report is compared with a
  model's, character for character, and so is the exit code (src/samples.tests).
- 20,000 random times of every size, spelled in every unit, are each read as the right number of
  picoseconds (src/times.tests).
- The verdicts and transitions of 30,000 small random charts are compared with those of a slow model
  that tries each short length for each break (src/model.tests). So are the verdicts on pulse widths
  of 1 and 2 ticks, in rows of up to five columns with every mix of highs, lows, unknowns and breaks
  between or after them.
- On short rows with every mix of lows, data, unknowns and breaks, a signal that has to settle after
  its own changes gets the same reasons as it does after an identical row's (src/report.tests).
- In every row of up to four symbols, each slope is checked as a change, or else the row is refused
  (src/slope.tests).
- 13,000 random data values try the usual ways to write unknown and floating digits, and 3,000 more
  try brackets that hold several labels (src/label.tests).
- Other refusals are tested by examples, and test/run.sh tries very wide and very tall charts on the
  built program.
