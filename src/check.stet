// Hands each requirement to the checker of its kind.
import ./assessment { Assessment, EdgeFault, Verdict, WindowFault }
import ./chart { Chart }
import ./document { Document }
import ./edge_check
import ./meaning/rules
import ./requirement { EdgeRule, Requirement, WindowRule }
import ./window_check

// `checked` has the document's requirements, in their order.
pub data Results { chart: Chart, checked: List<Checked> }

// A requirement, with what was found.
pub type Checked =
  | at_edges(EdgeRule, Assessment<EdgeFault>)
  | window(WindowRule, Assessment<WindowFault>)

pub fn Checked.verdict(self) -> Verdict {
  match self {
    :at_edges(_, assessment) => assessment.verdict()
    :window(_, assessment) => assessment.verdict()
  }
}

pub fn run(take document: Document) -> Results {
  Document { chart, requirements } = take document
  var checked = List<Checked>()
  checked.reserve(requirements.size)
  for requirement in take requirements { checked.push(assess(requirement, chart)) }
  Results { chart, checked }
}

fn assess(take requirement: Requirement, chart: Chart) -> Checked {
  claim (result.verdict() is :passed) == match old requirement {
    :at_edges(rule) => rules.is_always_met(rule, chart)
    :window(rule) => rules.is_window_always_met(rule, chart)
  }

  claim (result.verdict() is :violated) == match old requirement {
    :at_edges(rule) => rules.is_always_violated(rule, chart)
    :window(rule) => rules.is_window_always_violated(rule, chart)
  }

  match take requirement {
    :at_edges(rule) => {
      assessment = edge_check.assess(rule, chart)
      :at_edges(rule, assessment)
    }
    :window(rule) => {
      assessment = window_check.assess(rule, chart)
      :window(rule, assessment)
    }
  }
}
