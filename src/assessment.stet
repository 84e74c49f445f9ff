// What checking a requirement finds.
import ./condition { State }
import ./edge { Doubt, Presence }
import ./wave { Value }

pub type Verdict = passed | undecided | violated

// `counted` is the number of certain edges, or of a window's ticks, at which the condition is on,
// and `findings` are in order of time.
pub data Assessment<F: Fault> { counted: Size, findings: List<Finding<F>> }

pub fn Assessment.verdict(self) -> Verdict {
  if @findings.any(finding => finding.is_violation()) { return :violated }
  if @counted > 0 and @findings.is_empty() { :passed } else { :undecided }
}

// A place where a rule didn't pass, and the state of its condition there, which is never off.
pub data Finding<F: Fault> { tick: Size, condition: State, fault: F }

pub fn Finding.is_violation(self) -> Bool { @condition is :on and @fault.is_sure() }

pub fn Finding.mark(self) -> Char {
  if @is_violation() { '^' } else { '?' }
}

// What is wrong at one place. Each kind of rule has its own kind of fault.
pub trait Fault {
  // Whether this breaks the rule if the condition is on, whatever the chart leaves open.
  is_sure(self) -> Bool
}

pub type WindowFault = wrong_value(Value) | changes

pub WindowFault is Fault {
  fn is_sure(self) -> Bool { true }
}

pub data EdgeFault { edge: Presence, shortfall: Shortfall }

pub EdgeFault is Fault {
  fn is_sure(self) -> Bool { @edge is :certain and verdict_for(@shortfall) is :violated }
}

// Why a rule doesn't pass at one edge. A number of ticks leaves out the breaks.
pub type Shortfall =
  | wrong_value(Value)
  | too_short(ticks: Size)
  | depends_on_break(ticks: Size)
  | off_chart(ticks: Size)               // The chart stops this far from the edge.
  | too_late(answer: Size?)              // This is the first tick at which the answer may come.
  | maybe_answered(answer: Size, Doubt)  // So is this, and it's in time.
  | edges_in_break                       // More edges may come in a break, and they wouldn't pass.

pub fn verdict_for(shortfall: Shortfall?) -> Verdict {
  match shortfall {
    none => :passed
    some(:wrong_value(_) | :too_short(_) | :too_late(_)) => :violated
    some(:depends_on_break(_) | :off_chart(_) | :maybe_answered(_, _) | :edges_in_break) =>
      :undecided
  }
}
