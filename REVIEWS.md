# Reviews

## 2027-01-07, at 62c5176
**No bug found.** The gaps below can mislead an author, and are for the owner to decide.

### What I tried
- 20,000 random files against a separate model, not committed, that tries several lengths for each
  break. They had every form of requirement, times on and beside a multiple of the tick, and rows
  named `tick`, `ns`, `before`, `while` and the like. Verdicts, counts, transitions, marks and exit
  codes all agreed.
- About 60 odd times and tick lines, such as 0, 1000 s, a picosecond more, and numbers past 2^64.
- 12,000 damaged or shortened files, with no panic. Also a byte-order mark, CR LF, lone CRs, UTF-16,
  wide letters, emoji, a chart given twice and a report fed back in.
- A link, a pipe, a folder and a full disk.
- A million ticks, half a million breaks, 200,000 rows and 200,000 requirements. None took over 2 s.

### For the owner to decide, worst first
I ran each of these. Those that pass exit with 0, and give no warning.

1. **A break alone doesn't part two labels: they're joined into one.** This passes, as the known
   value `A5XX`, though with a space for the `~` D is unknown and it's violated:

       CLK ___~_‾‾_
       D   <A5~XX=>
       require D steady 2 before CLK rises

   `<A5~3C=>` passes too, as do `<A5=3C==>` and `<A5|3C==>`, though `<A5==X==3C>` is refused. And
   `<A5~A5><A5>` lists a change, `<A5A5> -> <A5>`, which can give a false violation. Joining lets a
   break fall inside a label, as in `<A~5>`, so it may be wanted, but no page mentions it.
2. **Some unknown data passes as steady.** README.md warns of `AX`, `1Xh`, `HiZ` and `---`. These
   pass too: `<'Z'>`, `<'X'>`, `<'x>`, `<10xxb>`, `<don't care>` and `<invalid>`. So do `<0o7x>` and
   `<0hXX>`, though README.md calls "a number with a base before it and an unknown digit" unknown.
   Only `0x`, `0b` and Verilog's bases count.
3. **A rise out of data isn't checked, even if it's drawn with a slope.** This passes, though D
   changes at the `/`. With `xxx` for `<0>` it's undecided. README.md warns of `_<1>‾`.

       CLK _‾_<0>/‾_
       D   <A><B><C>
       require D steady 1 before CLK rises

4. **A break before the first tick hides no edges,** as NOTES.md says. This passes, but is undecided
   if the break comes one column later. SPEC.md makes no exception for such a break.

       REQ ~x_‾‾_
       ACK ~___‾_
       require ACK rises within 2 after REQ rises

5. **One answer serves several edges,** as NOTES.md says, so a lost acknowledgment can pass.
   `REQ _‾_‾__` over `ACK ____‾_` passes `ACK rises within 3 after REQ rises`.
6. **Rounding is still an open question** in NOTES.md. At 10 ns a tick, `within 9 ns` is 0 ticks, so
   an answer on the next tick is violated. I'd keep that, since it never passes a missed figure.
7. **Two reasons can seem to disagree.** If D and CLK are both `__‾‾`, `D high 1 after CLK rises`
   says "D is low at that edge", and `D low 1 before CLK rises` says "D is high at that edge". Both
   verdicts are right, but neither reason says that D changes on that tick.
