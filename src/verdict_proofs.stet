// Goes from the verdicts at the edges that are drawn to the verdict of a whole requirement.
import ./chart { Chart }
import ./edge_proofs { best_waits }
import ./meaning { are_at }
import ./requirement { Requirement }
import ./rules { always_fails_at, subject_with, trigger_with, values_of }
import ./stretch { Lengths, start_of, tick_of }

pub spec fn names_signals(requirement: Requirement, chart: Chart) -> Bool {
  requirement.subject < chart.signals.size and requirement.trigger < chart.signals.size
}

// If each choice of lengths fails at some edge, one edge fails for them all: the one that fails
// with the most helpful lengths.
pub proof fn one_edge_decides_a_violation(requirement: Requirement, chart: Chart) {
  require names_signals(requirement, chart)

  spec drawn = values_of(chart, requirement.trigger)
  spec has_bad_edge = any tick in 0..drawn.size {
    requirement.edge.is_shown(drawn, tick) and always_fails_at(requirement, chart, tick)
  }

  claim if has_bad_edge { rules.is_always_violated(requirement, chart) } by {
    prove every lengths: Lengths {
      if are_at(lengths.waits, chart.breaks) {
        rules.is_violated(
          requirement,
          subject_with(lengths.waits, requirement, chart),
          trigger_with(lengths.waits, requirement, chart),
        )
      }
    } by {
      stretch.edges_keep_their_ticks(requirement.edge, drawn, lengths.waits)
    }
  }

  claim if rules.is_always_violated(requirement, chart) { has_bad_edge } by {
    spec best = Lengths { waits: best_waits(requirement, chart) }
    prove rules.is_violated(
      requirement,
      subject_with(best.waits, requirement, chart),
      trigger_with(best.waits, requirement, chart),
    )
    stretch.edges_keep_their_ticks(requirement.edge, drawn, best.waits)
    prove every tick in 1..drawn.size {
      if edge_proofs.fails_with(best.waits, requirement, chart, tick) {
        always_fails_at(requirement, chart, tick)
      }
    } by {
      edge_proofs.best_waits_decide(requirement, chart, tick)
    }
  }
}
