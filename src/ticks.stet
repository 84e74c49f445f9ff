// A set of ticks, such as those at which a signal changes, that can be searched in both directions.

pub type Ticks { pub readonly list: List<Size> }
  claim every i in 0..@list.size {
    every j in 0..i { @list[j] < @list[i] }
  }

// Returns the ticks below `end` that are wanted.
pub fn Ticks.matching(end: Size, is_wanted: fn(Size) -> Bool) -> Ticks {
  claim every tick in result.list { tick < end and is_wanted(tick) }
  claim every tick in 0..end {
    if is_wanted(tick) { result.list.has(tick) }
  }

  var list = List<Size>()
  for tick in 0..end {
    if is_wanted(tick) { list.push(tick) }
  }

  Ticks { list }
}

// Returns the earliest tick that is `start` or later.
pub fn Ticks.first_from(self, start: Int) -> Size? {
  claim if result is some(found) { found >= start and @list.has(found) }
  claim every tick in @list {
    if tick >= start { result is some(found) and found <= tick }
  }

  @list.get(@list.partition_point(tick => tick < start))
}

// Returns the latest tick that is `end` or earlier.
pub fn Ticks.last_up_to(self, end: Int) -> Size? {
  claim if result is some(found) { found <= end and @list.has(found) }
  claim every tick in @list {
    if tick <= end { result is some(found) and tick <= found }
  }

  @list.get(@list.partition_point(tick => tick <= end) - 1)
}

test "a search includes the tick that it starts at" {
  ticks = Ticks.matching(9, tick => tick % 4 == 2)
  expect ticks.list == [2, 6]
  expect ticks.first_from(2) == 2 and ticks.first_from(3) == 6 and ticks.first_from(7) is none
  expect ticks.last_up_to(6) == 6 and ticks.last_up_to(5) == 2 and ticks.last_up_to(1) is none
}
