// What a cluster counts, so that a test can tell which steps, waits and faults its runs had.

import membership { Goal, Step }
import ./cluster { Cluster }

pub type Event =
  | learners_changed
  | joint_entered
  | joint_left
  | joint_undone
  | departing_handoff
  | handoff_in_place_of_done
  | handoff_given_up
  | not_steady
  | overdue
  | resting
  | unfit_to_lead
  | late_progress
  | handoff_failed
  | proposal_refused
  | coordinator_replaced
  | disk_lost

// What a step that has yet to be carried out counts as, if anything.
pub fn event_of(
  cluster: Cluster,
  leader: Str,
  goal: Goal,
  step: Step,
  log_refuses: Bool,
) -> Event? {
  current = cluster.configuration_of(leader)
  match step {
    :propose(_) if log_refuses => :proposal_refused
    :propose(next) if next.is_joint() => :joint_entered
    :propose(_) if not current.is_joint() => :learners_changed
    :propose(next) if next.voters == current.voters => :joint_left
    :propose(_) => :joint_undone
    :hand_over(_) if cluster.is_a_voter_at(leader, goal) => :handoff_in_place_of_done
    :hand_over(_) => :departing_handoff
    :give_up(_) => :handoff_given_up
    :wait(:not_steady(_, _)) => :not_steady
    :wait(:overdue(_)) => :overdue
    :wait(:resting(_)) => :resting
    :wait(:unfit_to_lead(_, _)) => :unfit_to_lead
    :wait(_) | :done => none
  }
}
