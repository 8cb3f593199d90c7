// Runs the package inside a small Raft, through elections, partitions, crashes, wrong health
// reports and changes of mind. A message arrives at once or not at all.

import membership { Configuration, Coordinator, Goal, Id, Index }
import random

const names: List<Id> = ["a", "b", "c", "d", "e", "f"]

data Entry { term: Int, configuration: Configuration? = none }
type Leadership { coordinator: Coordinator, progress: Map<Id, Index>, commit_index: Index }
type Node { term: Int, log: List<Entry>, leadership: Leadership? }

type Cluster {
  nodes: Map<Id, Node>,
  // What an onlooker sees: the committed entries, the latest term in which any was committed, and
  // the terms that have had a leader.
  committed: List<Entry>,
  committed_in: Int,
  led_terms: Set<Int>,
  // How often each kind of step was taken.
  taken: Map<Text, Int>,
}

fn Cluster.new() -> Cluster {
  first = Entry { term: 0, configuration: Configuration(["a", "b", "c"]) }
  var nodes = Map<Id, Node>()
  for at, id in names {
    nodes[id] = Node { term: 0, log: if at < 3 { [first] } else { [] }, leadership: none }
  }

  Cluster { nodes, committed: [first], committed_in: 0, led_terms: Set(), taken: Map() }
}

fn latest(log: [Entry]) -> (Configuration, Index)? {
  for at, entry in reverse log {
    if entry.configuration is some(configuration) { return (configuration, at + 1) }
  }

  none
}

fn Node.recency(self) -> (Int, Int) { (@log.last()?.term else 0, @log.size) }

fn Node.hear_of(edit self, term: Int) {
  if term <= @term { return }
  @term = term
  @leadership = none
}

fn Cluster.leaders(self) -> List<Id> { names.filter(id => @nodes[id].leadership is not none) }

fn Cluster.campaign(edit self, candidate: Str, reachable: [Id]) {
  (configuration, configured_at) = latest(@nodes[candidate].log) else return
  term = @nodes[candidate].term + 1
  recency = @nodes[candidate].recency()
  var votes = Set<Id>()
  for id, edit node in @nodes {
    if id != candidate and not reachable.has(id) { continue }
    if node.term < term and node.recency() <= recency { votes.add(id) }
    node.hear_of(term)
  }

  if not configuration.has_quorum(votes) { return }
  expect @led_terms.add(term)
  edit node = @nodes[candidate]
  if term > @committed_in { expect node.log.first_items(@committed.size) == @committed }

  node.log.push(Entry { term })
  coordinator = Coordinator(candidate, configuration, configured_at, node.log.size, max_lag: 2)
  node.leadership = Leadership { coordinator, progress: Map(), commit_index: 0 }
}

// Sends a follower at most `batch` of the entries that it lacks.
fn Cluster.replicate(edit self, leader: Str, follower: Str, batch: Int) {
  follower_term = @nodes[follower].term
  @nodes[leader].hear_of(follower_term)
  if @nodes[leader].leadership is none { return }
  term = @nodes[leader].term
  log = copy @nodes[leader].log

  edit node = @nodes[follower]
  node.hear_of(term)
  var shared = 0
  while shared < log.size and node.log.get(shared)?.term == log[shared].term { shared += 1 }
  held = min(shared + batch, log.size)
  if held > shared {
    node.log.truncate(shared)
    node.log.extend(log[shared..held])
  }

  edit leadership = @nodes[leader].leadership else panic("it led a moment ago")
  leadership.progress[follower] = held
  leadership.progress[leader] = log.size
  leadership.coordinator.report_progress(follower, held)

  (configuration, _) = latest(log) else panic("a leader has a configuration")
  index = configuration.quorum_index(leadership.progress)
  if index <= leadership.commit_index or log[index - 1].term != term { return }
  leadership.coordinator.report_commit_index(index)
  for at in leadership.commit_index..index {
    if log[at].configuration is some(each) { leadership.coordinator.report_committed(each, at + 1) }
  }

  leadership.commit_index = index
  @record_commit(log[..index], term)
}

fn Cluster.record_commit(edit self, entries: [Entry], term: Int) {
  shared = min(entries.size, @committed.size)
  expect entries[..shared] == @committed[..shared]
  @committed.extend(entries[shared..])
  @committed_in = max(@committed_in, term)
}

// Takes the leader's next step, and returns whether it says that it's done. Only the reachable
// members hear of a handoff.
fn Cluster.steer(edit self, leader: Str, goal: Goal, reachable: [Id]) -> Bool {
  edit node = @nodes[leader]
  edit leadership = node.leadership else return false
  (current, configured_at) = latest(node.log) else panic("a leader has a configuration")

  match leadership.coordinator.next_step(goal) {
    :propose(next) => {
      expect configured_at <= leadership.commit_index
      expect next.is_voter(leader)
      node.log.push(Entry { term: node.term, configuration: next })
      @taken.increment(kind_of_change(current, next))
    }
    :hand_over(successor) => {
      @taken.increment("handoff")
      if reachable.has(successor) {
        @replicate(leader, successor, 1000)
        @campaign(successor, reachable)
      }

      if edit @nodes[leader].leadership is some(still) { still.coordinator.report_handoff_failed() }
    }
    :wait(reason) => expect reason is not :unexpected_change(_)
    :done => return true
  }

  false
}

fn kind_of_change(current: Configuration, next: Configuration) -> Text {
  if next.is_joint() { return "enter" }
  if not current.is_joint() { return "learners" }
  if next.voters == current.voters { "leave" } else { "undo" }
}

fn Cluster.report_health(edit self, leader: Str, healthy: [Id]) {
  edit leadership = @nodes[leader].leadership else return
  for id in names { leadership.coordinator.report_health(id, healthy.has(id)) }
}

fn random_goal(edit rng: random.Rng) -> Goal {
  var pool = copy names
  rng.shuffle(edit pool)
  voter_count = 1 + rng.below(4)
  Goal(pool[..voter_count], pool[voter_count..voter_count + rng.below(2)])
}

// Any leader may act, including one that has been replaced and doesn't know it.
fn Cluster.suffer(edit self, edit rng: random.Rng) {
  // With few goals, they often go back to the old voters during the joint stage.
  goals = [Goal(["a", "b", "c"]), random_goal(edit rng), random_goal(edit rng)]
  for _ in 0..400 {
    anyone = names[rng.below(names.size)]
    most = names.filter(_ => rng.below(5) > 0)
    leaders = @leaders()
    if leaders.is_empty() or rng.below(20) == 0 {
      @campaign(anyone, names.filter(_ => rng.below(3) > 0))
      continue
    }

    leader = leaders[rng.below(leaders.size)]
    edit node = @nodes[leader]
    match rng.below(60) {
      0 => node.leadership = none
      1..=4 => node.log.push(Entry { term: node.term })
      5..=12 => @report_health(leader, most)
      13..=25 => _ = @steer(leader, goals[rng.below(goals.size)], most)
      else => @replicate(leader, anyone, 1 + rng.below(8))
    }
  }
}

// With every fault over, the group has to reach its goal in a few rounds.
fn Cluster.recover(edit self, goal: Goal) {
  term = names.map(id => @nodes[id].term).max() else panic("there are nodes")
  for _, edit node in @nodes { node.hear_of(term + 1) }
  for id in names {
    if @leaders().is_empty() { @campaign(id, names) }
  }

  // That's three changes, two handoffs and a round to see that it's done.
  for _ in 0..6 {
    [leader] = @leaders() else panic("there should be one leader")
    @report_health(leader, names)
    for id in names { @replicate(leader, id, 1000) }
    if @steer(leader, goal, names) {
      expect latest(@committed)?.0 == Configuration(goal.voters.keys(), goal.learners.keys())
      expect goal.voters.has(leader)
      return
    }
  }

  panic("the group didn't reach its goal")
}

fn run(seed: u64) -> Cluster {
  var rng = random.new(seed), cluster = Cluster()
  cluster.suffer(edit rng)
  cluster.recover(random_goal(edit rng))
  cluster
}

test "no term has two leaders, no commit is lost, and the goal is reached" (seed: u64) {
  set_time_limit(120s)
  _ = run(seed)
}

test "the runs take every kind of step, many times" {
  set_time_limit(120s)
  var taken = Map<Text, Int>()
  for seed in 0..100 {
    for kind, count in run(u64(seed)).taken { taken.get_or_insert(kind, 0) += count }
  }

  for kind in ["learners", "enter", "leave", "undo", "handoff"] { expect taken[kind] >= 20 }
}
