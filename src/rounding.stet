// Rounds a requirement's time to whole ticks.
import ./requirement { Demand }
import ./times { TickLength, Time }

// A value has to be kept for at least its time, and an answer may take at most its time, so
// rounding either the other way would pass a chart that misses it.
pub fn ticks_for(demand: Demand, time: Time, tick_length: TickLength) -> Size {
  // The count is less than a tick from the time.
  claim (result - 1) * tick_length < time < (result + 1) * tick_length

  // Rounding never passes an interval that misses the time, nor blames one that meets it.
  claim every drawn: Size {
    if demand is :response(_) {
      (drawn <= result) == (drawn * tick_length <= time)
    } else {
      (drawn >= result) == (drawn * tick_length >= time)
    }
  }

  match demand {
    :setup(_) | :hold(_) => time.ceil_div(tick_length)
    :response(_) => time / tick_length
  }
}
