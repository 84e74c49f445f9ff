// Hands each requirement to the checker of its kind.
import ./assessment { Assessment, EdgeFault, Verdict, WindowFault }
import ./chart { Chart }
import ./document { Document }
import ./edge_check
import ./meaning/rules
import ./requirement { EdgeRule, Requirement, WindowRule }
import ./window_check

// `checked` has the document's requirements, in their order.
pub data Results { chart: read Chart, checked: List<Checked> }

// A requirement, with what was found.
pub type Checked =
  | at_edges(read EdgeRule, Assessment<EdgeFault>)
  | window(read WindowRule, Assessment<WindowFault>)

pub fn Checked.verdict(self) -> Verdict {
  match self {
    :at_edges(_, assessment) => assessment.verdict()
    :window(_, assessment) => assessment.verdict()
  }
}

pub fn run(document: Document) -> Results {
  checked = document.requirements.map(requirement => assess(requirement, document.chart))
  Results { chart: document.chart, checked }
}

fn assess(requirement: Requirement, chart: Chart) -> Checked {
  claim (result.verdict() is :passed) == match requirement {
    :at_edges(rule) => rules.is_always_met(rule, chart)
    :window(rule) => rules.is_window_always_met(rule, chart)
  }

  claim (result.verdict() is :violated) == match requirement {
    :at_edges(rule) => rules.is_always_violated(rule, chart)
    :window(rule) => rules.is_window_always_violated(rule, chart)
  }

  match requirement {
    :at_edges(rule) => :at_edges(rule, edge_check.assess(rule, chart))
    :window(rule) => :window(rule, window_check.assess(rule, chart))
  }
}
