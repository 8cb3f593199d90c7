// Runs the small Raft through elections, partitions, crashes, wrong health reports and changes of
// mind. A message may be lost, repeated, or delayed past later ones. The log may refuse a proposal,
// a commit may be reported late or more than once, and a learner may lose its disk. The
// coordinators run both with timing and without, and half of the goals name a leader. Any machine
// may stand at any time and ask anyone for a vote, and any such request may be answered.

import membership { Goal, Id, Timing }
import random
import ./checks { expect_to_survive_a_loss }
import ./cluster { Cluster, Entry, Node, coordinator_for, names }
import ./driving { random_goal, random_leader, recover }
import ./events { Event }

// Makes a new coordinator from the log during a term, perhaps with a change still uncommitted.
fn replace_coordinator(edit cluster: Cluster, leader: Str) {
  edit node = cluster.nodes[leader]
  edit leadership = node.leadership else return
  leadership.coordinator =
    coordinator_for(leader, node.log, leadership.term_start, cluster.timing, cluster.now)
  leadership.applied = 0
  leadership.is_handing_over = false
  cluster.tally.increment(:coordinator_replaced)
}

// Reports every committed configuration again.
fn replay(edit node: Node) {
  edit leadership = node.leadership else return
  leadership.applied = 0
  node.apply(node.commit_index)
}

fn give_up_handoff(edit cluster: Cluster, leader: Str) {
  edit leadership = cluster.nodes[leader].leadership else return
  if not leadership.is_handing_over { return }
  leadership.is_handing_over = false
  leadership.coordinator.report_handoff_failed()
  cluster.tally.increment(:handoff_failed)
}

// Moves each message on, with faults. None passes between the members that are cut off and the
// rest.
fn carry_messages(edit cluster: Cluster, edit rng: random.Rng, cut_off: [Id]) {
  for message in replace(edit cluster.delayed, []) {
    if rng.below(15) == 0 { cluster.in_flight.push(message) } else { cluster.delayed.push(message) }
  }

  for message in replace(edit cluster.in_flight, []) {
    if cut_off.has(message.sender) != cut_off.has(message.receiver) { continue }
    match rng.below(20) {
      0 => {}
      1 | 2 => cluster.delayed.push(message)
      3 => {
        cluster.deliver(message)
        cluster.delayed.push(message)
      }
      else => cluster.deliver(message)
    }
  }
}

// Any leader may act, including one that has been replaced and doesn't know it.
fn suffer(edit cluster: Cluster, edit rng: random.Rng) {
  // With few goals, they often go back to the old voters during the joint stage. The faults seldom
  // let a change finish, so it's mostly the first goal that has only its leader left to change.
  first = Goal(names[..3], leader: random_leader(edit rng, names[..3]))
  goals = [first, random_goal(edit rng), random_goal(edit rng)]
  var goal = 0, cut_off = List<Id>()
  for _ in 0..600 {
    if rng.below(15) == 0 { cut_off = names.filter(_ => rng.below(5) == 0) }
    if rng.below(12) == 0 { goal = rng.below(goals.size) }
    cluster.pass_time(1)
    carry_messages(edit cluster, edit rng, cut_off)
    expect_to_survive_a_loss(cluster)

    unlucky = names[rng.below(names.size)]
    if rng.below(20) == 0
        and not cluster.trusted.has(unlucky)
        and not cluster.nodes[unlucky].log.is_empty() {
      cluster.lose_disk(unlucky)
    }

    leaders = cluster.leaders()
    if rng.below(if leaders.is_empty() { 2 } else { 40 }) == 0 {
      cluster.campaign(names[rng.below(names.size)])
      continue
    }

    leader = rng.choice(leaders) else continue
    edit node = cluster.nodes[leader]
    match rng.below(80) {
      0 => node.leadership = none
      1..=4 => node.log.push(Entry { term: node.term })
      5..=12 => cluster.report_health(leader, names.filter(_ => rng.below(5) > 0))
      13..=17 => give_up_handoff(edit cluster, leader)
      18 => replace_coordinator(edit cluster, leader)
      19..=22 => replay(edit node)
      23..=30 => node.report_commit_index()
      31..=38 => node.apply(1 + rng.below(30))
      39..=59 => _ = cluster.steer(leader, goals[goal], log_refuses: rng.below(5) == 0)
      else => for id in names {
        if rng.below(4) > 0 { cluster.replicate(leader, id, 1 + rng.below(8)) }
      }
    }
  }
}

// A run has 600 ms of faults, in which a leader hears of health about every 10 ms.
fn brisk() -> Timing {
  Timing(silence: 30, steady_time: 4, patience: 12, handoff_limit: 2, rest: 8)
}

fn run(seed: u64, timing: Timing?) -> Cluster {
  var rng = random.new(seed), cluster = Cluster(timing)
  suffer(edit cluster, edit rng)
  recover(edit cluster, random_goal(edit rng))
  cluster
}

// These are two tests because each gets its own budget of seeds. One would try half as many.
test "no term has two leaders, no commit is lost, and the goal is reached" (seed: u64) {
  set_time_limit(120s)
  _ = run(seed, timing: none)
}

test "the same holds with timing" (seed: u64) {
  set_time_limit(120s)
  _ = run(seed, brisk())
}

// What the runs have to go through many times, without timing or with it.
fn must_be_common(event: Event, has_timing: Bool) -> Bool {
  match event {
    :learners_changed | :joint_entered | :joint_left | :joint_undone | :departing_handoff => true
    :handoff_given_up | :not_steady | :overdue | :resting => has_timing
    :handoff_in_place_of_done | :unfit_to_lead | :late_progress | :handoff_failed
      | :proposal_refused | :coordinator_replaced | :disk_lost => not has_timing
  }
}

test "the runs have every kind of step, wait and fault, many times" {
  set_time_limit(120s)
  timing = each(some(brisk()), none)
  tallies = List.filled_by(200, seed => run(u64(seed), timing).tally)
  rare = Event.all.filter(event => tallies.sum(tally => tally.get(event) else 0) < 20)
  expect rare.filter(event => must_be_common(event, has_timing: timing is not none)) == []
}
