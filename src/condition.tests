import ./document

const a_high = Term { signal: 0, is_high: true }
const b_low = Term { signal: 1, is_high: false }

test "one term can turn a condition off, and it takes them all to turn it on" {
  chart = document.parse("A ___‾‾‾xxx<1>\nB _‾x_‾x_‾x_‾x").chart
  condition = Condition { terms: each([a_high, b_low], [b_low, a_high]) }
  expect List.filled_by(12, tick => condition.at(chart, tick).name).join(" ")
    == "off off off on off in_doubt in_doubt off in_doubt in_doubt off in_doubt"
}

test "a condition is on or off at an edge only if it is on both sides" {
  chart = document.parse("A __‾‾_xx‾x_").chart
  condition = Condition { terms: [a_high] }
  tick = each(1..10)
  expect condition.at_start_of(chart, tick) == match tick {
    1 => State.off
    3 => State.on
    else => State.in_doubt
  }
}
