// Hands each requirement to the checker of its kind.
import ./assessment { Assessment }
import ./chart { Chart }
import ./edge_check
import ./meaning/rules
import ./requirement { Requirement }
import ./window_check

pub fn assess(requirement: Requirement, chart: Chart) -> Assessment {
  claim (result.verdict() is :passed) == match requirement {
    :at_edges(rule) => rules.is_always_met(rule, chart)
    :window(rule) => rules.is_window_always_met(rule, chart)
  }

  claim (result.verdict() is :violated) == match requirement {
    :at_edges(rule) => rules.is_always_violated(rule, chart)
    :window(rule) => rules.is_window_always_violated(rule, chart)
  }

  match requirement {
    :at_edges(rule) => edge_check.assess(rule, chart)
    :window(rule) => window_check.assess(rule, chart)
  }
}
