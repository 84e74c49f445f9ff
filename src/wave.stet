// One signal's values over time, and its transitions.
import ./ticks { Ticks }

// All the ticks of a data value share one copy of its label.
pub type Value = low | high | unknown | labeled(Frozen<Text>)

pub fn Value.describe(self) -> Text {
  match self {
    :low => "low"
    :high => "high"
    :unknown => "unknown"
    :labeled(label) => "<{label}>"
  }
}

// `values` has an item for each tick that is drawn. A break takes up none.
pub type Wave { pub readonly values: List<Value>, pub readonly changes: Ticks }
  // The changes are exactly the ticks whose value differs from the one before.
  claim every tick in @changes.list {
    0 < tick < @values.size and @values[tick - 1] != @values[tick]
  }
  claim every tick in 1..@values.size {
    if @values[tick - 1] != @values[tick] { @changes.list.has(tick) }
  }

pub fn Wave.new(take values: List<Value>) -> Wave {
  claim result.values == old values

  changes = Ticks.matching(values.size, tick => tick > 0 and values[tick - 1] != values[tick])
  Wave { values, changes }
}

test "a change is at the first tick of the new value" {
  expect Wave([:low, :low, :high, :unknown, :unknown, :low]).changes.list == [2, 3, 5]
  expect Wave([]).changes.list == []
}

test "data values are compared by their labels" {
  values = ["A", "A", "B"].map(label => Value.labeled(Frozen.of(label)))
  expect Wave(values).changes.list == [2]
}
