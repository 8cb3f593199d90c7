// Ways to drive the small Raft that the scenarios, the faults and the elections share.

import membership { Goal, Id }
import random
import ./checks { electable }
import ./cluster { Cluster, configuration_for, latest, names }

pub fn random_leader(edit rng: random.Rng, voters: [Id]) -> Id? {
  if rng.below(2) == 0 { voters[rng.below(voters.size)] } else { none }
}

pub fn random_goal(edit rng: random.Rng) -> Goal {
  var pool = copy names
  rng.shuffle(edit pool)
  voter_count = 1 + rng.below(4)
  leader = random_leader(edit rng, pool[..voter_count])
  Goal(pool[..voter_count], pool[voter_count..voter_count + rng.below(2)], leader)
}

pub fn deliver_all(edit cluster: Cluster, lost: [Id] = []) {
  cluster.in_flight.append(replace(edit cluster.delayed, []))
  while not cluster.in_flight.is_empty() {
    for message in replace(edit cluster.in_flight, []) {
      if not lost.has(message.receiver) { cluster.deliver(message) }
    }
  }
}

// The leader hears that all are healthy, brings only these members up to date, and reports what has
// committed.
pub fn work_with(edit cluster: Cluster, leader: Str, followers: [Id]) {
  cluster.report_health(leader, names)
  for id in followers { cluster.replicate(leader, id, 1000) }
  deliver_all(edit cluster)
  cluster.nodes[leader].report_commit_index()
  cluster.nodes[leader].apply(1000)
}

pub fn elect(edit cluster: Cluster, candidate: Str, voters: [Id]) {
  cluster.campaign(candidate)
  cluster.in_flight.retain(message => voters.has(message.receiver))
  deliver_all(edit cluster)
  expect cluster.leaders().has(candidate)
}

// With every fault over, the group has to reach its goal in a few rounds.
pub fn recover(edit cluster: Cluster, goal: Goal) {
  deliver_all(edit cluster)
  term = names.map(id => cluster.nodes[id].term).max() else panic("there are nodes")
  for _, edit node in cluster.nodes { node.hear_of(term + 1) }
  for id in names {
    if cluster.leaders().is_empty() { cluster.campaign(id) }
    deliver_all(edit cluster)
  }

  // That's three changes, two handoffs and a round to see that it's done.
  for _ in 0..6 {
    [leader] = cluster.leaders() else panic("there should be one leader")
    work_with(edit cluster, leader, cluster.configuration_of(leader).members().keys())
    if cluster.timing is some(timing) { cluster.pass_time(timing.steady_time) }

    // The log refuses a proposal once, which mustn't cost a round.
    if cluster.steer(leader, goal, log_refuses: true) or cluster.steer(leader, goal) {
      expect latest(cluster.committed)?.0 == configuration_for(goal)
      expect goal.voters.has(leader)
      return
    }

    deliver_all(edit cluster)
  }

  panic("the group didn't reach its goal")
}

// c leads on the way to voters a, c, d. If it's lost, only the learner d can win.
pub fn relying_on_a_learner() -> Cluster {
  var cluster = Cluster()
  elect(edit cluster, "a", names)
  for _ in 0..2 {
    work_with(edit cluster, "a", ["b", "c", "d"])
    _ = cluster.steer("a", Goal(["a", "c", "d"]))
  }

  // Only a has the joint entry, so it needs d's vote, and b needs a's. Both are refused, since each
  // of those has a later log.
  elect(edit cluster, "c", ["b"])
  work_with(edit cluster, "c", ["d"])
  expect electable(cluster, up: ["a", "b", "d"]) == ["d"]
  cluster
}
