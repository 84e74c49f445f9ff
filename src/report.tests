import ./helpers { with_results }
import ./model/generator

fn why(first_row: Str, second_row: Str, rule: Str) -> Text {
  reasons_for("A {first_row}\nB {second_row}\nrequire {rule}")
}

fn why_while(first_row: Str, second_row: Str, enable: Str, rule: Str) -> Text {
  reasons_for("A {first_row}\nB {second_row}\nE {enable}\nrequire {rule} while E high")
}

fn reasons_for(input: Str) -> Text {
  with_results(input, results => reasons(results.checked[0], results.chart).join("\n"))
}

fn restated(rule: Str) -> Text {
  with_results("tick 10 ns\nA _\nB _\ns _\nrequire {rule}", results => {
    var text = ""
    add_requirement(edit text, results.checked[0])
    text
  })
}

test "a time is kept as it was typed, and its count comes after any condition" {
  expect restated("A low 030.0ns after B rises while s low # why")
    == "A low 030.0ns after B rises while s low (3 ticks)"
  expect restated("A low 1 \t ns after B rises") == "A low 1 ns after B rises (1 tick)"
  expect restated("A low 12 us after B rises") == "A low 12 us after B rises (1200 ticks)"
}

test "a violation says what was measured" {
  expect why("_‾‾‾", "__‾‾", "A steady 2 before B rises")
    == "^ tick 2: B rises, and A changes only 1 tick before"
  expect why("__‾‾", "__‾‾", "A steady 2 after B rises")
    == "^ tick 2: B rises, and A changes on the same tick"
  expect why("xxxx", "__‾‾", "A steady 2 before B rises")
    == "^ tick 2: B rises, and A is unknown at that edge"
}

test "an undecided requirement says what is missing" {
  expect why("_‾~‾", "__~‾", "A steady 2 before B rises")
    == "? tick 2: B rises, and the interval is 1 tick plus an unspecified wait"
  expect why("____", "__‾‾", "A low 3 after B rises")
    == "? tick 2: B rises, and the chart shows only 2 ticks after that"
  expect why("____", "__‾‾", "A low 3 after B falls") == "? the chart never shows B fall"
}

test "an unknown stretch takes one line" {
  expect why("‾‾‾‾‾‾‾‾‾", "_xx___x_‾", "A low 1 before B rises") == """
    ? ticks 1-3: B may rise in an unknown stretch, and that wouldn't pass
    ? ticks 6-7: B may rise in an unknown stretch, and that wouldn't pass
    ^ tick 8: B rises, and A is high at that edge
    """
}

test "an edge beside data has its own line, even next to an unknown stretch" {
  expect why("‾‾‾‾‾‾‾‾‾‾‾", "_‾x_<A>‾x__", "A low 1 before B rises") == """
    ^ tick 1: B rises, and A is high at that edge
    ? ticks 2-3: B may rise in an unknown stretch, and that wouldn't pass
    ? tick 4: B may rise where data begins or ends, and that wouldn't pass
    ? tick 7: B may rise where data begins or ends, and that wouldn't pass
    ? ticks 8-9: B may rise in an unknown stretch, and that wouldn't pass
    """
}

test "the first possible answer gives the reason, even if it's late" {
  (trigger, rule) = ("_‾‾‾‾‾‾‾", "A rises within 5 after B rises")
  expect why("__<A>xx_", trigger, rule)
    == "? tick 1: B rises, and A shows data where it would have to rise"
  expect why(each("__x_<A>_", "<A>xx<B>"), trigger, rule)
    == "? tick 1: B rises, and A is unknown where it would have to rise"
  expect why("___<A>_‾", trigger, "A rises within 1 after B rises")
    == "^ tick 1: B rises, and A doesn't rise before tick 3"
}

test "a response that doesn't pass says what became of the answer" {
  rule = "A rises within 1 after B changes"
  expect why("___‾", "_‾‾‾", rule) == "^ tick 1: B changes, and A doesn't rise before tick 3"
  expect why("____", "_‾‾‾", rule)
    == "^ tick 1: B changes, and A doesn't rise in the rest of the chart"
  expect why("__x‾", "_‾‾‾", rule)
    == "? tick 1: B changes, and A is unknown where it would have to rise"
  expect why("_‾~", "_x~", rule)
    == "? tick 1: B changes, and may do so again in the break, where it's unknown"
}

test "a pulse width is undecided if a break at an end of the chart may hide the signal's own edges" {
  expect why("_‾‾x", "____", "A steady 1 before A changes") == ""
  expect why("_‾‾x~", "____~", "A steady 1 before A changes")
    == "? tick 3: A changes, and may do so again in the break, where it's unknown"
  expect why("x‾_‾", "____", "A high 1 after A rises") == ""
  expect why("x~‾_‾", "_~___", "A high 1 after A rises")
    == "? tick 1: A may rise in an unknown stretch, and that wouldn't pass"
}

test "a break in an unknown stretch adds no mark to a pulse that is wide enough" {
  expect why("_‾x~_", "___~_", "A steady 1 before A changes")
    == "^ tick 3: A changes, and A is unknown before that edge"
  expect why("_x~‾_", "__~__", "A steady 1 after A changes")
    == "^ tick 1: A changes, and A is unknown after that edge"
}

test "a signal settles after its own changes as it does after those of an identical row" {
  ticks = each(0..=3)
  for letters in generator.short_rows(5) {
    row = letters.replace("0", "_").replace("1", "<A>")
    own = why(row, row, "A settles within {ticks} after A changes")
    twin = why(row, row, "A settles within {ticks} after B changes")
    expect (row, own) == (row, twin.replace("B", "A"))
  }
}

test "the edges in an unknown stretch are skipped where the condition is off on both sides" {
  expect why_while("___‾‾‾‾‾‾‾", "_‾_xxxxxx_", "‾‾‾____x__", "A low 1 before B rises") == """
    ? tick 3: B may rise in an unknown stretch, and that wouldn't pass
    ? ticks 7-8: B may rise in an unknown stretch, and that wouldn't pass
    """
}

test "the edges in a break are skipped just if the condition is off at the tick before it" {
  (answer, trigger, rule) = ("_‾_~‾", "_‾x~_", "A changes within 0 after B changes")
  expect why_while(answer, trigger, each("‾‾_~_", "‾‾_~‾"), rule) == ""
  expect why_while(answer, trigger, each("‾‾‾~‾", "‾‾‾~_", "‾‾x~_"), rule) == """
    ? tick 2: B changes, and may do so again in the break, where it's unknown
    ? tick 3: B changes, and may do so again in the break, where it's unknown
    """
}

test "neighboring edges that may count get a line each" {
  expect why_while("‾‾‾", "_‾_", "_‾_", "A low 1 before B changes") == """
    ? the chart never shows B change while E high
    ? tick 1: B changes, perhaps while E high, and A is high at that edge
    ? tick 2: B changes, perhaps while E high, and A is high at that edge
    """
}

test "an interval or an answer may lie outside the condition" {
  expect why_while("_____‾", "___‾‾‾", "__‾‾__", "A rises within 2 after B rises") == ""
  expect why_while("‾_____", "___‾‾‾", "__‾‾__", "A low 3 before B rises")
    == "^ tick 3: B rises, and A changes only 2 ticks before"
}

test "no edge counts under a condition that it turns on" {
  expect why("__", "_‾", "A low 1 before B rises while B high")
    == "? the chart never shows B rise while B high"
}

test "rows may be named while and and" {
  rows = "while __‾\nand   xxx\n"
  expect reasons_for("{rows}require and low 1 before while rises while  and low and\tand high")
    == """
      ? the chart never shows while rise while and low and and high
      ? tick 2: while rises, perhaps while and low and and high, and and is unknown at that edge
      """
}

test "a window may name rows called while and and" {
  expect reasons_for("while _‾\nand   __\nrequire while low while and low and while high")
    == "^ tick 1: while is high while and low and while high"
}

test "a signal may change as a window opens or closes, and the window may be open at either end" {
  expect why("‾‾xx<A>‾__", "__‾‾___‾__", "A steady while B low") == ""
}

test "a change in a window is a violation only if the condition is on at both ticks" {
  expect why("_‾", "__", "A steady while B low") == "^ tick 1: A changes while B low"
  expect why("_‾", each("x_", "_x"), "A steady while B low")
    == "? tick 1: A changes, perhaps while B low"
}

test "a signal that goes unknown in a window is a violation, whatever the condition was before" {
  expect why("_x", each("__", "x_", "‾_"), "A steady while B low")
    == "^ tick 1: A is unknown while B low"
}

test "a window's ticks share a line only if they're neighbors with the same mark and words" {
  expect why("<A><B>‾‾‾‾", "_____x__‾_", "A low while B low") == """
    ^ ticks 0-2: A is <A> while B low
    ^ ticks 3-4: A is <B> while B low
    ? tick 5: A is <B>, perhaps while B low
    ^ ticks 6-7: A is high while B low
    ^ tick 9: A is high while B low
    """
  expect why("_‾~_‾", "__~__", "A steady while B low") == "^ ticks 1-3: A changes while B low"
}

test "a window whose condition is only ever in doubt isn't passed" {
  expect why("___", each("xxx", "<0>"), "A low while B low") == "? the chart never shows B low"
}
