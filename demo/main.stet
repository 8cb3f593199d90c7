// Replaces two of three machines, one of them the leader, and pauses while a majority is down.
// `drive` is the part to copy. cluster.stet stands in for your replicated log.

import membership { Coordinator, Goal, Step }
import ./cluster { Cluster }

// Each leader makes a coordinator of its own when it's elected.
fn coordinator_for(cluster: Cluster) -> Coordinator {
  (latest, latest_at) = cluster.latest_configuration()
  Coordinator(cluster.leader, latest, latest_at, cluster.term_start, max_lag: 50)
}

// Reports what the leader knows, and carries out the next step.
fn drive(edit coordinator: Coordinator, edit cluster: Cluster, goal: Goal) -> Step {
  for id, machine in cluster.machines {
    coordinator.report_health(id, machine.is_up)
    coordinator.report_progress(id, machine.held)
  }

  if cluster.apply_committed() is some((configuration, index)) {
    coordinator.report_committed(configuration, index)
  }

  coordinator.report_commit_index(cluster.commit_index)

  step = coordinator.next_step(goal)
  match step {
    :propose(next) => cluster.append_configuration(next)
    :hand_over(id) => if cluster.transfer_leadership(id) {
      coordinator = coordinator_for(cluster)
    } else {
      coordinator.report_handoff_failed()
    }
    :give_up(_) | :wait(_) | :done => {}
  }

  step
}

fn main() {
  var cluster = Cluster(voters: ["ash", "birch", "cedar"], spares: ["dune", "elm"], entries: 1000)
  var coordinator = coordinator_for(cluster), last_step: Step? = none
  goal = Goal(["cedar", "dune", "elm"])

  for tick in 1..=30 {
    if tick == 5 { cluster.set_up("birch", false) }
    if tick == 5 { cluster.set_up("cedar", false) }
    if tick == 8 { cluster.set_up("cedar", true) }

    leader = copy cluster.leader
    step = drive(edit coordinator, edit cluster, goal)
    if step != last_step { Console.print("{leader}: {step}") }
    if step is :done { return }
    last_step = step
    cluster.replicate()
  }

  panic("the change should have ended by now")
}
