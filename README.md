# tickcheck

Checks a timing chart that is typed as text. It lists the transitions, checks your requirements,
and prints the chart again with the violations marked underneath.

    stet build
    tmp/main examples/handshake.chart    # With no file, or with -, it reads standard input.

That file holds

```
# Three bytes are clocked out, and the device may stall.
REQ   _‾‾‾‾‾‾‾‾‾‾‾‾‾‾~‾‾‾‾‾‾____
ACK   ___‾‾‾‾‾‾‾‾‾‾‾‾~‾‾‾‾‾‾‾‾__
CLK   _____‾‾___‾‾___~‾‾________
DATA  xx<A5===><3C=><~7E=>xxxxxx

require DATA steady for 2 ticks before CLK rises
require DATA steady for 1 tick after CLK falls
require ACK rises within 2 ticks after REQ rises
require CLK low for 3 ticks before REQ falls
```

and the report is

```
tick  signal  change
   1  REQ     low -> high
   2  DATA    unknown -> <A5>
   3  ACK     low -> high
   5  CLK     low -> high
   7  CLK     high -> low
   9  DATA    <A5> -> <3C>
  10  CLK     low -> high
  12  CLK     high -> low
  14  DATA    <3C> -> <7E>
   ~          (a wait of unspecified length)
  15  CLK     low -> high
  17  CLK     high -> low
  19  DATA    <7E> -> unknown
  21  REQ     high -> low
  23  ACK     high -> low

      0    5    10    15   20
REQ   _‾‾‾‾‾‾‾‾‾‾‾‾‾‾~‾‾‾‾‾‾____
ACK   ___‾‾‾‾‾‾‾‾‾‾‾‾~‾‾‾‾‾‾‾‾__
CLK   _____‾‾___‾‾___~‾‾________
DATA  xx<A5===><3C=><~7E=>xxxxxx
                ^     ?           R1

R1 violated: DATA steady for 2 ticks before CLK rises
  ^ tick 10: CLK rises, and DATA changes only 1 tick before
  ? tick 15: CLK rises, and the interval is 1 tick plus an unspecified wait
R2 passed: DATA steady for 1 tick after CLK falls
R3 passed: ACK rises within 2 ticks after REQ rises
R4 passed: CLK low for 3 ticks before REQ falls

3 passed, 0 undecided, 1 violated
```

`^` marks a violation and `?` an undecided edge. Each is under the signal that the requirement is
about, in the column of the edge.

| Exit code | Meaning |
|-|-|
| 0 | Every requirement passed, or there were none. |
| 1 | A requirement is violated. |
| 2 | The input or the command line is wrong, or the report couldn't be written. |
| 3 | None is violated, but one is undecided. |

## Charts
A row is a name, spaces and a waveform. Each column is one tick, counted from 0. All rows have to
start, break and end in the same columns. A word that begins with `#` starts a comment.

| Type | For |
|-|-|
| `_` | low |
| `‾`, `¯` or `-` | high |
| `/` and `\` | the first tick of a high and of a low, if you like to draw slopes |
| `<A5===>` or `[A5   ]` | a data value, from bracket to bracket, padded with `=` or spaces |
| `x`, `X` or `?` | unknown, as are labels such as `<XX>`, `<0xXX>` and `<A?>` |
| `~` or `≈` | a break: a wait of zero or more ticks, in which every signal keeps its value. Tick numbers skip it. |

## Requirements
Each is checked at every one of B's edges. `for` and `ticks` may be left out.

| Write | To ask that |
|-|-|
| `require A steady for 2 ticks before B rises` | A is known, and its last change is at least 2 ticks before the edge |
| `require A steady for 2 ticks after B rises` | A is known, and its next change is at least 2 ticks after the edge |
| `require A settles 2 ticks before B rises` | the first of those holds. `settles before` means 1 tick. |
| `require A falls within 2 ticks after B rises` | A falls 0, 1 or 2 ticks after the edge |

In place of `steady`, write `high` or `low` to ask for that level. An edge is `rises` (low to high),
`falls` (high to low), `changes` (any transition) or `settles` (a transition to a known value). A
signal that changes on the same tick as another's edge is steady neither before it nor after it.

To ask for a minimum **pulse width**, name the same signal twice. Both of these pass:

```
SCK  ___‾‾__‾‾___
require SCK high for 2 ticks before SCK falls
require SCK high for 2 ticks after SCK rises
```

`before` asks about the value that the edge ends, and `after` about the one that it begins. That
value has to be known, be at the level asked for, and last at least that many ticks. A break just
before an edge belongs to the value that the edge ends. This works with every level and every kind
of edge, so `require DATA steady for 3 ticks after DATA settles` checks the width of data values.

A requirement is **undecided** if its result depends on the length of a break, on an edge that an
unknown stretch may hide, or on time outside the chart. So is one whose edge never comes.

## What's proved and what's tested
Proved, for the values and breaks that were read from the chart:
- At one edge, a pass holds however long each break is, and a violation fails however long each is.
  What holds for all lengths is passed, and what fails for all lengths is violated. The intervals
  are exact (src/meaning.stet).
- A known pulse of N ticks, with both ends drawn, meets a width of N or less, measured from either
  end. It violates a greater one, unless a break is in it, which leaves that undecided.
- A signal isn't passed as steady, high or low if a tick in the interval is unknown or isn't drawn.
- The changes found in a signal are exactly the ticks at which its value differs from the last.
- A requirement passes only if it does at every edge that was found, certain or possible, and is
  violated exactly when it is at a certain one.

Only tested: reading charts and requirements, telling which kind of edge a change is, handing each
requirement to the right check (which includes telling a signal's own edge from another's), edges
that an unknown signal may have during a break, and all that is printed. The verdicts and
transitions of 30,000 random charts are compared with those of a slow model that tries each short
length for each break (src/model.tests). So are the verdicts on pulse widths of 1 and 2 ticks, in
rows of up to five columns with every mix of highs, lows, unknowns and breaks between or after them.
