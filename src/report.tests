import ./assessment
import ./document
import ./model

fn why(first_row: Str, second_row: Str, rule: Str) -> Text {
  parsed = document.parse("A {first_row}\nB {second_row}\nrequire {rule}")
  wanted = parsed.requirements[0]
  reasons(wanted, assessment.assess(wanted, parsed.chart), parsed.chart).join("\n")
}

test "a violation says what was measured" {
  expect why("_‾‾‾", "__‾‾", "A steady 2 before B rises")
    == "^ tick 2: B rises, and A changes only 1 tick before"
  expect why("__‾‾", "__‾‾", "A steady 2 after B rises")
    == "^ tick 2: B rises, and A changes on the same tick"
  expect why("xxxx", "__‾‾", "A steady 2 before B rises")
    == "^ tick 2: B rises, and A is unknown at that edge"
}

test "an undecided requirement says what is missing" {
  expect why("_‾~‾", "__~‾", "A steady 2 before B rises")
    == "? tick 2: B rises, and the interval is 1 tick plus an unspecified wait"
  expect why("____", "__‾‾", "A low 3 after B rises")
    == "? tick 2: B rises, and the chart shows only 2 ticks after that"
  expect why("____", "__‾‾", "A low 3 after B falls") == "? the chart never shows B fall"
}

test "an unknown stretch takes one line" {
  expect why("‾‾‾‾‾‾‾‾‾", "_xx___x_‾", "A low 1 before B rises") == """
    ? ticks 1-3: B may rise in an unknown stretch, and that wouldn't pass
    ? ticks 6-7: B may rise in an unknown stretch, and that wouldn't pass
    ^ tick 8: B rises, and A is high at that edge
    """
}

test "a response that doesn't pass says what became of the answer" {
  rule = "A rises within 1 after B changes"
  expect why("___‾", "_‾‾‾", rule) == "^ tick 1: B changes, and A doesn't rise before tick 3"
  expect why("____", "_‾‾‾", rule)
    == "^ tick 1: B changes, and A doesn't rise in the rest of the chart"
  expect why("__x‾", "_‾‾‾", rule)
    == "? tick 1: B changes, and A is unknown where it would have to rise"
  expect why("_‾~", "_x~", rule)
    == "? tick 1: B changes, and may do so again in the break, where it's unknown"
}

test "a pulse width is undecided if a break at an end of the chart may hide the signal's own edges" {
  expect why("_‾‾x", "____", "A steady 1 before A changes") == ""
  expect why("_‾‾x~", "____~", "A steady 1 before A changes")
    == "? tick 3: A changes, and may do so again in the break, where it's unknown"
  expect why("x‾_‾", "____", "A high 1 after A rises") == ""
  expect why("x~‾_‾", "_~___", "A high 1 after A rises")
    == "? tick 1: A may rise in an unknown stretch, and that wouldn't pass"
}

test "a break in an unknown stretch adds no mark to a pulse that is wide enough" {
  expect why("_‾x~_", "___~_", "A steady 1 before A changes")
    == "^ tick 3: A changes, and A is unknown before that edge"
  expect why("_x~‾_", "__~__", "A steady 1 after A changes")
    == "^ tick 1: A changes, and A is unknown after that edge"
}

test "a signal settles after its own changes as it does after those of an identical row" {
  ticks = each(0..=3)
  for letters in model.short_rows(5) {
    row = letters.replace("0", "_").replace("1", "<A>")
    own = why(row, row, "A settles within {ticks} after A changes")
    twin = why(row, row, "A settles within {ticks} after B changes")
    expect (row, own) == (row, twin.replace("B", "A"))
  }
}
