// What it means to give a chart's breaks lengths: each signal is redrawn without them.
//
// `waits` gives the lengths. It has an item for each tick that is spent in a break, and that item
// is the drawn tick that follows the break. So [4, 4, 4] makes the break before tick 4 last 3
// ticks. A *tick* is a position in the chart as it was drawn, and a *moment* is one in a redrawn
// signal.
import ../ticks { Ticks }
import ../wave { Value }

// One choice of lengths. Unlike a list in the program, it can be of any size.
pub spec data Lengths { waits: List<Size> }

// Whether all the waits are in breaks that the chart has.
pub spec fn are_at(waits: [Size], breaks: Ticks) -> Bool {
  every wait in waits { breaks.list.has(wait) }
}

// Each value is kept for its own tick, and for as long as the break after it lasts.
pub spec fn stretched(values: [Value], waits: [Size]) -> [Value] {
  last = values.last() else return []
  stretched(values[..values.size - 1], waits)
    + repeated(last, 1 + waits.count(wait => wait == values.size))
}

spec fn repeated(value: Value, count: Int) -> [Value] {
  claim result.size == max(count, 0) and every item in result { item == value }

  if count <= 0 { [] } else { repeated(value, count - 1) + [value] }
}

// The moment at which a tick begins.
pub spec fn start_of(tick: Int, waits: [Size]) -> Int {
  claim result >= tick

  if tick <= 0 { return tick }
  start_of(tick - 1, waits) + 1 + waits.count(wait => wait == tick)
}

// Breaks only ever move ticks further apart. This is the one step of a proof in this folder, since
// `about` only works in the module that defines `start_of`.
pub proof fn starts_keep_order(first: Int, last: Int, waits: [Size]) {
  require first <= last
  decreases last - first

  about start_of(first, waits), start_of(last, waits)
  claim start_of(last, waits) - start_of(first, waits) >= last - first

  if first < last { starts_keep_order(first, last - 1, waits) }
}
