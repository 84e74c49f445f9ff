// What checking a requirement finds.
import ./one_edge { Outcome }

pub type Verdict = passed | undecided | violated

// A place where a requirement didn't pass. If it isn't certain, there may be no edge there at all.
// If it's in doubt, the requirement's condition may be off there.
pub data Finding { tick: Size, is_certain: Bool, is_in_doubt: Bool = false, outcome: Outcome }

pub fn Finding.is_violation(self) -> Bool {
  @is_certain and not @is_in_doubt and @outcome.verdict() is :violated
}

pub fn Finding.mark(self) -> Char {
  if @is_violation() { '^' } else { '?' }
}

// `counted` is the number of certain edges, or of a window's ticks, at which the condition is on,
// and `findings` are in order of time.
pub data Assessment { counted: Size, findings: List<Finding> }

pub fn Assessment.verdict(self) -> Verdict {
  if @findings.any(finding => finding.is_violation()) { return :violated }
  if @counted > 0 and @findings.is_empty() { :passed } else { :undecided }
}
