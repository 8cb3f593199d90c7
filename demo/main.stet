// Replaces two of three machines, one of them the leader. It pauses while a majority is silent,
// waits for the newcomers to be steady, and gives up on a successor that won't take over.
// `drive` is the part to copy. cluster.stet stands in for your replicated log.

import membership { Coordinator, Goal, Step, Timing }
import ./cluster { Cluster }

// Each leader makes a coordinator of its own when it's elected.
fn coordinator_for(cluster: Cluster) -> Coordinator {
  (latest, latest_at) = cluster.latest_configuration()
  Coordinator.with_timing(
    cluster.leader,
    latest,
    latest_at,
    cluster.term_start,
    cluster.now,
    Timing(),
    max_lag: 50,
  )
}

// Reports what the leader knows, and carries out the next step.
fn drive(edit coordinator: Coordinator, edit cluster: Cluster, goal: Goal) -> Step {
  // The time comes first, since the other reports are taken to be made at it.
  coordinator.report_time(cluster.now)

  // A machine that's down sends no heartbeat, so its silence makes it unhealthy.
  for id, machine in cluster.machines {
    if not machine.is_up { continue }
    coordinator.report_health(id, true)
    coordinator.report_progress(id, machine.held)
  }

  if cluster.apply_committed() is some((configuration, index)) {
    coordinator.report_committed(configuration, index)
  }

  coordinator.report_commit_index(cluster.commit_index)

  step = coordinator.next_step(goal)
  match step {
    :propose(next) => cluster.append_configuration(next)
    :hand_over(id) => if cluster.transfer_leadership(id) { coordinator = coordinator_for(cluster) }
    // A real log stops its transfer here, and takes writes again. This one has no clients.
    :give_up(_) => {}
    :wait(_) | :done => {}
  }

  step
}

fn main() {
  var cluster = Cluster(voters: ["ash", "birch", "cedar"], spares: ["dune", "elm"], entries: 1000)
  var coordinator = coordinator_for(cluster), last_step: Step? = none
  goal = Goal(["cedar", "dune", "elm"])
  cluster.refuse_to_lead("cedar")

  for tick in 0..60 {
    if tick == 7 { cluster.set_up("birch", false) }
    if tick == 7 { cluster.set_up("cedar", false) }
    if tick == 10 { cluster.set_up("cedar", true) }

    leader = copy cluster.leader
    step = drive(edit coordinator, edit cluster, goal)
    if step != last_step { Console.print("{leader} at {cluster.now}: {step}") }
    if step is :done { return }
    last_step = step
    cluster.replicate()
  }

  panic("the change should have ended by now")
}
