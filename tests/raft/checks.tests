// What an onlooker who sees every machine expects of the small Raft.

import membership { Goal, Id, Step }
import ./cluster { Cluster, configuration_for, latest, names, recency_of }

// Checks a step against what's true of the cluster, before it's carried out.
pub fn check_step(cluster: Cluster, leader: Str, goal: Goal, step: Step) {
  node = cluster.nodes[leader]
  leadership = node.leadership else panic("only a leader takes steps")
  (current, configured_at) = latest(node.log) else panic("a leader has a configuration")
  if step is not :wait(_) {
    expect leadership.is_handing_over == (step is :give_up(_))
    expect leadership.term_start <= node.commit_index
  }

  match step {
    :propose(next) => {
      expect configured_at <= node.commit_index
      expect next.is_voter(leader)

      // The leader may not have heard yet that a learner has lost its disk.
      for id in next.voters {
        held = max(cluster.nodes[id].log.size, cluster.lost_logs.get(id) else 0)
        if not current.is_voter(id) { expect held >= configured_at }
      }
    }
    :hand_over(successor) => if cluster.is_a_voter_at(leader, goal) {
      expect goal.leader == successor
    }
    :give_up(_) => { expect cluster.timing is not none }
    :wait(reason) => { expect reason is not :unexpected_change(_) }
    :done => expect_done(cluster, leader, goal)
  }
}

// Once a leader is done, members get shut down. So no change that an earlier leader left behind may
// still be able to take effect.
fn expect_done(cluster: Cluster, leader: Str, goal: Goal) {
  if goal.leader is some(named) { expect leader == named }
  node = cluster.nodes[leader]
  wanted = configuration_for(goal)
  expect latest(node.log[..node.commit_index])?.0 == wanted
  for id in electable(cluster) {
    log = cluster.nodes[id].log
    if recency_of(log).0 <= node.term { expect latest(log)?.0 == wanted }
  }
}

// During a change, losing a machine mustn't leave the group without a leader, so long as the rest
// are a quorum both of the committed configuration and of each one that has yet to commit.
pub fn expect_to_survive_a_loss(cluster: Cluster) {
  (committed, committed_at) = latest(cluster.committed) else panic("the first entry is committed")
  uncommitted = names.filter_map(id => {
    (configuration, at) = try latest(cluster.nodes[id].log)
    if at > committed_at { configuration } else { none }
  })

  if uncommitted.is_empty() { return }
  for lost in names {
    up = names.filter(id => id != lost)
    votes = Set.of(up)
    if committed.has_quorum(votes) and uncommitted.all(next => next.has_quorum(votes)) {
      expect electable(cluster, up).any(id => cluster.may_stand(id))
    }
  }
}

// The members that would win an election now if every message arrived. Checking them all finds a
// split without waiting for the one election that would show it.
pub fn electable(cluster: Cluster, up: [Id] = names) -> List<Id> {
  up.filter(candidate => {
    log = cluster.nodes[candidate].log
    (configuration, _) = latest(log) else return false
    votes = up.filter(id => recency_of(cluster.nodes[id].log) <= recency_of(log))
    configuration.has_quorum(Set.of(votes))
  })
}
