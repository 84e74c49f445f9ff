# Reviews

## 2027-01-07, at 62c5176
**No bug found.** The gaps below can mislead an author, and are for the owner to decide.

### What I tried
- 20,000 random files against a separate model, not committed, that tries several lengths for each
  break. They had every form of requirement, times on and beside a multiple of the tick, and rows
  named `tick`, `ns`, `before`, `while` and the like. Verdicts, counts, transitions, marks and exit
  codes all agreed.
- About 60 odd times and tick lines, such as 0, 1000 s, a picosecond more, and numbers past 2^64.
- 12,000 damaged or shortened files, with no panic. Also a byte-order mark, CR LF, lone CRs, UTF-16,
  wide letters, emoji, a chart given twice and a report fed back in.
- A link, a pipe, a folder and a full disk.
- A million ticks, half a million breaks, 200,000 rows and 200,000 requirements. None took over 2 s.

### For the owner to decide, worst first
I ran each of these. Those that pass exit with 0, and give no warning.

1. **A break alone doesn't part two labels: they're joined into one.** This passes, as the known
   value `A5XX`, though with a space for the `~` D is unknown and it's violated:

       CLK ___~_‾‾_
       D   <A5~XX=>
       require D steady 2 before CLK rises

   `<A5~3C=>` passes too, as do `<A5=3C==>` and `<A5|3C==>`, though `<A5==X==3C>` is refused. And
   `<A5~A5><A5>` lists a change, `<A5A5> -> <A5>`, which can give a false violation. Joining lets a
   break fall inside a label, as in `<A~5>`, so it may be wanted, but no page mentions it.
2. **Some unknown data passes as steady.** README.md warns of `AX`, `1Xh`, `HiZ` and `---`. These
   pass too: `<'Z'>`, `<'X'>`, `<'x>`, `<10xxb>`, `<don't care>` and `<invalid>`. So do `<0o7x>` and
   `<0hXX>`, though README.md calls "a number with a base before it and an unknown digit" unknown.
   Only `0x`, `0b` and Verilog's bases count.
3. **A rise out of data isn't checked, even if it's drawn with a slope.** This passes, though D
   changes at the `/`. With `xxx` for `<0>` it's undecided. README.md warns of `_<1>‾`.

       CLK _‾_<0>/‾_
       D   <A><B><C>
       require D steady 1 before CLK rises

4. **A break before the first tick hides no edges,** as NOTES.md says. This passes, but is undecided
   if the break comes one column later. SPEC.md makes no exception for such a break.

       REQ ~x_‾‾_
       ACK ~___‾_
       require ACK rises within 2 after REQ rises

5. **One answer serves several edges,** as NOTES.md says, so a lost acknowledgment can pass.
   `REQ _‾_‾__` over `ACK ____‾_` passes `ACK rises within 3 after REQ rises`.
6. **Rounding is still an open question** in NOTES.md. At 10 ns a tick, `within 9 ns` is 0 ticks, so
   an answer on the next tick is violated. I'd keep that, since it never passes a missed figure.
7. **Two reasons can seem to disagree.** If D and CLK are both `__‾‾`, `D high 1 after CLK rises`
   says "D is low at that edge", and `D low 1 before CLK rises` says "D is high at that edge". Both
   verdicts are right, but neither reason says that D changes on that tick.

## 2027-01-07, at 031cd1f
**No bug found.** This review looked where the one above didn't. Its seven gaps still stand, and
here are six more.

### What I tried
- All 177,155 labels of up to five characters from `01xXzAbh_'-`, against README.md's rule for
  unknown labels. They agree, except that those like `xxbh` are unknown too, which is the safe side.
- 300 random charts of up to 12,000 ticks, with wide, overlined and odd names, such as `時計`, `3V3`,
  `10ns` and `within`. The table's order, the ruler, and each mark's row and column were right. Each
  chart got the same table, verdicts and reasons when it was retyped with the other symbols, slopes,
  colons, indents and comments, and with its requirements first.
- Text as it's pasted from a data sheet or a web page: no-break, thin and zero-width spaces, curly
  quotes, combining marks, `1,5 ns` and `1 000 ns`.
- Odd arguments and file names, a terminal, closed and non-blocking streams, a report written onto
  its own input, and a writer, a reader and a named pipe that each stall for 150 s.
- Inputs that are large in two ways at once: 2,000 requirements on 100,000 ticks, 500 rows of 10,000
  ticks, and 10,000 terms on 10,000 ticks. Also 20 million ticks, and a file of 300 MB. The slowest
  took 2 s, and the largest used 660 MB.

### For the owner to decide, worst first
I ran each of these. Those that pass exit with 0, and give no warning.

1. **`settles within` is met by the first known value, even if it doesn't last.** This passes,
   though D is unknown again at tick 5, and doesn't take its last value until tick 9:

       REQ _‾‾‾‾‾‾‾‾‾‾‾
       D   xx<A>xxxx<B>
       require D settles within 2 after REQ rises

   And **a bus that's settled already violates it,** so reading the same byte twice is a false
   alarm. With these rows, D "doesn't settle in the rest of the chart" after tick 5:

       REQ _‾‾__‾‾___
       D   xx<A5><A5>

   Both follow from README.md's "a transition to a known value", but a data sheet's access time
   asks that the data be valid by then.
2. **A clock drawn as data hides no edges.** This passes on the one drawn rise, though D is unknown
   all through the burst. With `xxxxxxxx` for the label it's undecided. In a condition, by contrast,
   a signal that shows data may be at either level.

       CLK _‾_<8 clks>_
       D   <A>xxxxxxxxx
       require D steady 1 before CLK rises

3. **`<0X>` passes as steady, though `<1X>` and `<0x>` are unknown,** and README.md says that case
   doesn't matter. So do `<00 0x>` and `<cmd=0x>`. NOTES.md gives the lower-case exception, but an
   author who writes a two-bit bus in capitals gets a false pass for just this value. These pass
   too: `<0XXh>` (though `<XXh>` is unknown), `<8’hxx>` with a curly apostrophe, `<××>`, VHDL's
   `<UU>`, and hatching such as `<////>` or `<####>`.
4. **Going unknown is a sure answer to `changes`.** `REQ _‾‾‾‾‾` over `ACK __xxxx` passes
   `ACK changes within 2 after REQ rises`, though ACK may have stayed low. With `rises` for
   `changes` it's undecided.
5. **A no-break space isn't taken as a space.** `20 ns` with U+00A0, U+2009 or U+202F in it, as a
   figure copied from a data sheet may have, exits with 2. The message asks for a time "such as
   2.5 ns, but found '20 ns'", so the author can't see what's wrong. And `<A5  3C>` is refused as
   two labels, but passes as one steady value if either space is a no-break one.
6. **A bracket of the other kind is part of a label.** `<A5=][3C=>`, `[A5=><3C=]` and `<A5=[3C==>`
   each pass as one steady value, with no transition. That's what allows `<D[0]>`.
