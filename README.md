# tickcheck

tickcheck is a command for firmware authors who explain a handshake or a bus with a timing chart
that's typed as text, and for the people who review those charts. You draw each signal as a row, and
write down what the timing has to be, such as that data is steady for two ticks before a clock
rises. tickcheck lists the chart's transitions, checks each requirement, and prints the chart again
with the violations marked underneath.

## Checking a chart
Build the program in this folder, and give it a chart's file. With no file, or with `-`, it reads
standard input.

    stet build
    tmp/main examples/handshake.chart

That file has four signals and four requirements:

```
# Three bytes are clocked out, and the device may stall.
REQ   _‾‾‾‾‾‾‾‾‾‾‾‾‾‾~‾‾‾‾‾‾____
ACK   ___‾‾‾‾‾‾‾‾‾‾‾‾~‾‾‾‾‾‾‾‾__
CLK   _____‾‾___‾‾___~‾‾________
DATA  xx<A5===><3C=><~7E=>xxxxxx

require DATA steady for 2 ticks before CLK rises
require DATA steady for 1 tick after CLK falls
require ACK rises within 2 ticks after REQ rises
require CLK low for 3 ticks before REQ falls
```

The data changes too late for the second rise of the clock, so the command exits with 1 and prints
this report:

```
tick  signal  change
   1  REQ     low -> high
   2  DATA    unknown -> <A5>
   3  ACK     low -> high
   5  CLK     low -> high
   7  CLK     high -> low
   9  DATA    <A5> -> <3C>
  10  CLK     low -> high
  12  CLK     high -> low
  14  DATA    <3C> -> <7E>
   ~          (a wait of unspecified length)
  15  CLK     low -> high
  17  CLK     high -> low
  19  DATA    <7E> -> unknown
  21  REQ     high -> low
  23  ACK     high -> low

      0    5    10    15   20
REQ   _‾‾‾‾‾‾‾‾‾‾‾‾‾‾~‾‾‾‾‾‾____
ACK   ___‾‾‾‾‾‾‾‾‾‾‾‾~‾‾‾‾‾‾‾‾__
CLK   _____‾‾___‾‾___~‾‾________
DATA  xx<A5===><3C=><~7E=>xxxxxx
                ^     ?           R1

R1 violated: DATA steady for 2 ticks before CLK rises
  ^ tick 10: CLK rises, and DATA changes only 1 tick before
  ? tick 15: CLK rises, and the interval is 1 tick plus an unspecified wait
R2 passed: DATA steady for 1 tick after CLK falls
R3 passed: ACK rises within 2 ticks after REQ rises
R4 passed: CLK low for 3 ticks before REQ falls

3 passed, 0 undecided, 1 violated
```

`^` marks a violation and `?` an undecided edge. Each is under the signal that the requirement is
about, in the column of the edge. A [window](#windows) has them in the columns of its ticks.

| Exit code | Meaning |
|-|-|
| 0 | Every requirement passed, or there were none. |
| 1 | A requirement is violated. |
| 2 | The input or the command line is wrong, or the report couldn't be written. |
| 3 | None is violated, but one is undecided. |
| 141 | The report went to a pipe that closed early, as with `head`. |

## Charts
A row is a name, spaces and a waveform. Each column is one tick, counted from 0. All rows have to
start, break and end in the same columns. A word that begins with `#` starts a comment. Anywhere in
the file, a no-break or thin space (U+00A0, U+2009 or U+202F) is a plain space, one column wide.

| Type | For |
|-|-|
| `_` | low |
| `‾`, `¯` or `-` | high |
| `/` and `\` | the first tick of a high and of a low, if you like to draw slopes. A row can't begin with one, even after a break, so draw the level before it. |
| `<A5===>` or `[A5   ]` | a data value, from bracket to bracket, padded with `=` or spaces. Each new value needs brackets of its own, as in `<A5==><3C=>`. A break ends a label, as `==` does, so `<A5~A5>` is `A5`, while `<A5~XX=>` and `<A~5>` are refused as having more than one label. |
| `x`, `X` or `?` | unknown, as are labels such as `<XX>`, `<10xx>` and `<Hi-Z>` (see below) |
| `~` or `≈` | a break: a wait of zero or more ticks, in which every signal keeps its value. Tick numbers skip it. In one before the first tick, every signal has that tick's value. |

Four things are easy to get wrong, and get no warning:

- **`-` is high, and never a floating bus,** so the dashes in `---<A5>---` can pass as steady. Draw a
  floating bus as `xxx` or `<Z>`.
- **No edge is hidden inside one data value,** even at a break. Draw a burst of clocks as `xxx`, and
  not as `<8 clks>`, or its edges go unchecked.
- **A bracket of the other kind is part of a label,** as in `<D[0]>`. So `<A5=][3C=>` is one value,
  and can pass as steady.
- **`#CS ‾‾__` is a comment,** so that row is left out. `CS#` and `nCS` are names.

### Unknown labels
An x or a z is an unknown digit, and case doesn't matter. A word is a run of letters, digits,
underscores and apostrophes. A label is unknown if it has a `?`, is just `0x` or `0X`, or if one of
its words

- less any leading `0x`, has an unknown digit, and otherwise only 0 to 9 and underscores: `10xx`,
  `A5=X=3C`, `Z`, `Hi-Z`
- is a number with a base before it and an unknown digit: `0xAX`, `0b10xx`, `8'hzz`
- is two or more unknown digits, with any underscores, and then `h` or `b`: `XXh`, `zzzz_zzzzb`

The bases are `0x`, `0b` and Verilog's `'b`, `'o`, `'d` and `'h`, which may have a width and an `s`,
as in `8'sd`. There are no others, so `0o7x` and `0hXX` are names.

No rule can tell unknown data from every name, so this one errs both ways:

- **Some names are taken as unknown,** such as `ACCEL X`, `X0` and `24xx`, and are never steady.
  Write them another way. `ACCEL_X`, `Tx`, `0x10` and `1MHz` are known.
- **Some unknown data is taken as a name,** such as `<AX>`, `<1Xh>`, `<HiZ>`, `<00 0x>` and
  `<don't care>`, and can pass as steady. Write `0xAX`, `0x1X` and `Hi-Z`, or use a `?`.

## Requirements
Each is checked at every one of B's edges, unless it has a [condition](#conditions). `for` and
`ticks` may be left out, and a [time](#times) may stand for any count of ticks.

| Write | To ask that |
|-|-|
| `require A steady for 2 ticks before B rises` | A is known, and its last change is at least 2 ticks before the edge |
| `require A steady for 2 ticks after B rises` | A is known, and its next change is at least 2 ticks after the edge |
| `require A settles 2 ticks before B rises` | the first of those holds. `settles before` means 1 tick. |
| `require A falls within 2 ticks after B rises` | A falls 0, 1 or 2 ticks after the edge |

In place of `steady`, write `high` or `low` to ask for that level. An edge is `rises` (low to high),
`falls` (high to low), `changes` (any transition) or `settles` (a transition to a known value). A
signal that changes on the same tick as another's edge is steady neither before it nor after it.
The first tick is never an edge. Where a value has to be kept `after` another signal's edge, the
value that a reason gives "at that edge" is the one on the tick before.

Some edges are only **possible**. An unknown stretch may hide one at any of its ticks, or at either
end. And data, even `<1>`, may be at either level. So where a signal changes to or from a data
value, even by a slope, it may rise unless it was high or becomes low, and may fall unless it was
low or becomes high. A possible edge that wouldn't pass gets a `?`, and so does an edge whose answer
is only possible.

In a `within` requirement no edge answers itself, so `A changes within 2 after A rises` limits a
pulse's width. The one exception is `D settles within 2 after D changes`, with any number of ticks,
where a change to a known value is its own answer, 0 ticks later.

A `within` requirement may ask less, or more, than you expect:

- **`settles within` takes the first new known value,** even if it doesn't last. A bus that just
  keeps its value never answers it, as when the same byte is read twice.
- **Going unknown answers `changes within`,** though the signal may really have kept its level.
- **One answer may serve several edges,** so a lost acknowledgment can pass.

To ask for a minimum **pulse width**, name the same signal twice. Both of these pass:

```
SCK  ___‾‾__‾‾___
require SCK high for 2 ticks before SCK falls
require SCK high for 2 ticks after SCK rises
```

`before` asks about the value that the edge ends, and `after` about the one that it begins. That
value has to be known, be at the level asked for, and last at least that many ticks. A break just
before an edge belongs to the value that the edge ends. This works with every level and every kind
of edge, so `require DATA steady for 3 ticks after DATA settles` checks the width of data values.

A requirement is **undecided** if its result depends on the length of a break, on an edge that is
only possible, or on time outside the chart. So is one whose edge is never drawn.

## Times
Give a tick's length once, anywhere in the file, and copy a data sheet's figures in:

```
tick 10 ns
require DATA steady for 24 ns before CLK rises
require ACK rises within 0.058us after REQ rises
```

A time is a number and a unit, with or without space between them. The number is digits, perhaps
with a point and more digits. The units are `ps`, `ns`, `us` (or `µs`), `ms` and `s`. A time has to
be a whole number of picoseconds, and at most 1000 s. Only a `within` limit may be zero. A bare
number still means ticks, and a row may still be named `tick`.

A time is checked as a whole number of ticks, which ends the verdict's line. **One that a value has
to be kept is rounded up, and a `within` limit is rounded down,** so rounding never passes a chart
that misses the figure. A limit of less than a tick leaves only an answer on the edge's own tick.

```
R1 passed: DATA steady for 24 ns before CLK rises (3 ticks)
R2 passed: ACK rises within 0.058us after REQ rises (5 ticks)
```

The table, the ruler and the reasons stay in ticks.

## Conditions
`while` and a condition limit a requirement to a part of the chart, in one of two ways:

```
require MOSI steady 2 before SCK rises while nCS low
require ADDR steady while nWE low and nCS low
```

A condition is one or more terms joined by `and`, each a row's name and then `high` or `low`. At a
tick it's **off** if any of its signals is drawn at the opposite level, **on** if each is drawn at
its level, and otherwise **in doubt**. So a signal that is unknown or shows data, even `<1>`, may be
at either level.

### Limiting the edges
Any of the requirements above may end with a condition. It only picks the edges, so the interval or
the answer may lie outside it.

| On the edge's tick and the one before, it's | The edge |
|-|-|
| off at both | is skipped |
| on at both | counts, and is checked as usual |
| anything else | may count. If it wouldn't pass, it gets a `?` and never a `^`. |

To pass, at least one drawn edge has to count, and every edge that isn't skipped has to pass. That
includes those that are only possible, and those that a break may hide.

### Windows
`require A steady while CONDITION` asks that A be known and not change for as long as the condition
isn't off. With `high` or `low` for `steady`, it asks for that level. A may change just as a window
opens or closes, and may differ between windows.

```
     0    5    10   15
nWE  ‾‾____‾‾____xx‾‾___
ADDR xx<A=>xxxx<B><C><D>
             ^^^  ?       R1

R1 violated: ADDR steady while nWE low
  ^ ticks 8-9: ADDR is unknown while nWE low
  ^ tick 10: ADDR changes while nWE low
  ? tick 13: ADDR changes, perhaps while nWE low
```

A tick that fails gets a `^` if the condition is on there, and for a change also on the tick before.
Otherwise it gets a `?`. Only drawn ticks are checked, so a window that is open at either end of the
chart can pass. If the condition is never on, the requirement is undecided.

## What's proved and what's tested
The proofs start after the file's text has been read, and end before the report is put into words.
So **a chart that is misread can still pass,** as when unknown data is
[taken as a name](#unknown-labels). Nor is it proved that the program never panics or runs out of
memory.

For any chart and requirement, as they were read, these things are **proved**:

- A requirement is passed exactly when it holds however long each break is, and violated exactly
  when it fails however long each is. That includes pulse widths, conditions and windows.
- A requirement to be steady, high or low never passes if a tick that it needs is unknown.
- Every change of a signal is found, and nothing else is.
- A `^` marks just the edges, or the ticks of a window, where a requirement surely fails. Any other
  that may not pass gets a `?`, unless a condition skips it. One that passes gets no mark, except
  perhaps a `?` for edges that a break beside it may hide. Each mark is in its tick's column.
- The ticks, counts and values that are found for a reason are the ones that the chart shows.
- A whole number of ticks meets a time's rounded count exactly when it meets the time.
- Once the report is written, the exit code is that of the worst verdict.

These are **only tested**, by examples and by comparing the reports of random files with a slow
model's:

- Reading the file is only tested. That includes how wide a character is, where a label ends, which
  labels are unknown, and that a time's spelling doesn't matter.
- So is writing the report: the table, the ruler, the reprinted rows, which row a line of marks goes
  under, and the words and printed numbers of each reason.
- So is passing results from one step to the next, such as putting a time's rounded count into its
  requirement.

Three things are **checked on every run** instead: that a requirement names rows of the chart, that
it asks for a value to be kept for at least 1 tick, and that marks are written from left to right.

## Working on it
`stet prove --thorough` checks the proofs, and `stet test --thorough --scripts` runs the tests.

- src/document.stet reads a file, src/check.stet checks it, and src/report.stet words the result.
- src/meaning has the definitions that a reader has to trust, such as what it means for a
  requirement to hold. The claims about a chart's layout and its marks have their own, in
  src/chart.stet and src/drawing.stet. src/harm.stet claims that verdicts never mislead in certain
  ways. src/proofs has only steps, which the prover checks.
- src/command tests the whole command, with a file for each subject, and src/model compares it with
  the slow model. test/run.sh tries very wide and very tall charts on the built program.
- NOTES.md has the rules that must always hold, and the finer ones that this page leaves out.
