// A small Raft of six machines, whose leaders are steered by the package. It has no timers or
// faults of its own, so a test decides who stands, which messages arrive, and when each report is
// made.

import membership { Configuration, Coordinator, Goal, Id, Index, Step, Time, Timing }
import ./checks { check_step, electable }
import ./events { Event, event_of }

pub const names: List<Id> = ["a", "b", "c", "d", "e", "f"]

pub data Entry { term: Int, configuration: Configuration? = none }

// The term of a log's last entry, and its index.
pub type Recency = (Int, Int)

pub type Body =
  | ask_for_vote(Recency, is_handoff: Bool)
  | vote
  | append(after: Recency, entries: List<Entry>, commit_index: Index)
  | holds(Index)
  | take_over
  // The answer to a message from an earlier term.
  | out_of_date

pub data Message { sender: Id, receiver: Id, term: Int, body: Body }

pub data Leadership {
  coordinator: Coordinator,
  term_start: Index,
  progress: Map<Id, Index> = Map(),
  // The coordinator has been told of the configurations up to this entry.
  applied: Index = 0,
  is_handing_over: Bool = false,
}

pub data Node {
  log: List<Entry>,
  term: Int = 0,
  commit_index: Index = 0,
  has_voted: Bool = false,
  // The votes that it has, while it's a candidate.
  votes: Set<Id>? = none,
  leadership: Leadership? = none,
}

pub data Cluster {
  nodes: Map<Id, Node>,
  timing: Timing?,
  // The README has a candidate ask only its own voters. Safety mustn't depend on that.
  asks_only_voters: Bool = false,
  now: Time = 0,
  in_flight: List<Message> = [],
  delayed: List<Message> = [],
  // What an onlooker sees: the committed entries, the latest term in which any was committed, and
  // the terms that have had a leader.
  committed: List<Entry>,
  committed_in: Int = 0,
  led_terms: Set<Int> = Set(),
  // The machines that have ever had a vote or stood for election, and so have to keep their disks.
  trusted: Set<Id>,
  // The longest log that each machine has lost with its disk.
  lost_logs: Map<Id, Index> = Map(),
  tally: Map<Event, Int> = Map(),
}

pub fn Cluster.new(
  timing: Timing? = none,
  voters: [Id] = names[..3],
  learners: [Id] = [],
) -> Cluster {
  first = Entry { term: 0, configuration: Configuration(voters, learners) }
  var nodes = Map<Id, Node>()
  for id in names {
    nodes[id] = Node { log: if voters.has(id) or learners.has(id) { [first] } else { [] } }
  }

  Cluster { nodes, timing, committed: [first], trusted: Set.of(voters) }
}

pub fn latest(log: [Entry]) -> (Configuration, Index)? {
  for at, entry in reverse log {
    if entry.configuration is some(configuration) { return (configuration, at + 1) }
  }

  none
}

pub fn configuration_for(goal: Goal) -> Configuration {
  Configuration(goal.voters.keys(), goal.learners.keys())
}

pub fn Cluster.configuration_of(self, id: Str) -> Configuration {
  latest(@nodes[id].log)?.0 else panic("it has a log")
}

// Whether a machine's latest configuration is the goal's, and gives it a vote.
pub fn Cluster.is_a_voter_at(self, id: Str, goal: Goal) -> Bool {
  current = @configuration_of(id)
  current == configuration_for(goal) and current.is_voter(id)
}

pub fn recency_of(log: [Entry]) -> Recency { (log.last()?.term else 0, log.size) }

pub fn Node.hear_of(edit self, term: Int) {
  if term <= @term { return }
  @term = term
  @has_voted = false
  @votes = none
  @leadership = none
}

// As the README asks, a member may stand for election whether or not it has a vote.
pub fn Cluster.may_stand(self, id: Str) -> Bool { not @nodes[id].log.is_empty() }

pub fn Cluster.leaders(self) -> List<Id> { names.filter(id => @nodes[id].leadership is not none) }

fn Cluster.send(edit self, sender: Str, receiver: Str, take body: Body) {
  @in_flight.push(Message { sender, receiver, term: @nodes[sender].term, body })
}

pub fn Cluster.deliver(edit self, message: Message) {
  (sender, receiver) = (message.sender, message.receiver)
  edit node = @nodes[receiver]
  node.hear_of(message.term)
  if message.term < node.term { return @send(receiver, sender, :out_of_date) }

  match message.body {
    :ask_for_vote(recency, _) => if not node.has_voted and recency_of(node.log) <= recency {
      node.has_voted = true
      @send(receiver, sender, :vote)
    }
    :vote => @count_vote(receiver, sender)
    :append(after, entries, commit_index) => if recency_of(node.log.first_items(after.1)) == after {
      held = node.append(after.1, entries)
      node.commit_index = max(node.commit_index, min(commit_index, held))
      @send(receiver, sender, :holds(held))
    }
    :holds(index) => if edit node.leadership is some(leadership) {
      is_late = index < (leadership.progress.get(sender) else 0)
      if not is_late { leadership.progress[sender] = index }
      leadership.coordinator.report_progress(sender, index)
      if is_late { @tally.increment(:late_progress) }
      @advance_commit(receiver)
    }
    :take_over => @campaign(receiver, is_handoff: true)
    :out_of_date => {}
  }
}

pub fn Cluster.campaign(edit self, candidate: Str, is_handoff: Bool = false) {
  if not @may_stand(candidate) { return }
  @trusted.add(candidate)
  edit node = @nodes[candidate]
  node.hear_of(node.term + 1)
  node.has_voted = true
  node.votes = Set<Id>()
  recency = recency_of(node.log)
  configuration = @configuration_of(candidate)
  for id in names {
    if id == candidate or (@asks_only_voters and not configuration.is_voter(id)) { continue }
    @send(candidate, id, :ask_for_vote(recency, is_handoff))
  }

  @count_vote(candidate, candidate)
}

fn Cluster.count_vote(edit self, candidate: Str, voter: Str) {
  edit node = @nodes[candidate]
  edit votes = node.votes else return
  votes.add(voter)
  (configuration, _) = latest(node.log) else panic("a candidate has a configuration")
  if not configuration.has_quorum(votes) { return }

  expect @led_terms.add(node.term)
  if node.term > @committed_in { expect node.log.first_items(@committed.size) == @committed }

  node.votes = none
  node.log.push(Entry { term: node.term })
  term_start = node.log.size
  coordinator = coordinator_for(candidate, node.log, term_start, @timing, @now)
  node.leadership = Leadership { coordinator, term_start }
}

pub fn coordinator_for(
  leader: Str,
  log: [Entry],
  term_start: Index,
  timing: Timing?,
  now: Time,
) -> Coordinator {
  (configuration, configured_at) = latest(log) else panic("a leader has a configuration")
  if timing is some(settings) {
    Coordinator.with_timing(
      leader,
      configuration,
      configured_at,
      term_start,
      now,
      settings,
      max_lag: 2,
    )
  } else {
    Coordinator(leader, configuration, configured_at, term_start, max_lag: 2)
  }
}

pub fn Cluster.pass_time(edit self, span: Int) {
  @now += span
  for _, edit node in @nodes {
    if edit node.leadership is some(leadership) { leadership.coordinator.report_time(@now) }
  }
}

// Sends a follower at most `batch` of the entries that it lacks. The leader looks at the follower's
// log to see where to start, which only saves Raft's search.
pub fn Cluster.replicate(edit self, leader: Str, follower: Str, batch: Int) {
  if follower == leader { return @advance_commit(leader) }
  log = @nodes[leader].log
  theirs = @nodes[follower].log
  var shared = min(log.size, theirs.size)
  while shared > 0 and theirs[shared - 1].term != log[shared - 1].term { shared -= 1 }
  entries = copy log[shared..].first_items(batch)
  @send(leader, follower, :append(recency_of(log[..shared]), entries, @nodes[leader].commit_index))
}

// Returns the last entry that the node is now known to share with the sender.
fn Node.append(edit self, after: Index, entries: [Entry]) -> Index {
  @votes = none
  for at, entry in entries {
    if @log.get(after + at)?.term == entry.term { continue }
    @log.truncate(after + at)
    @log.push(entry)
  }

  after + entries.size
}

fn Cluster.advance_commit(edit self, leader: Str) {
  edit node = @nodes[leader]
  edit leadership = node.leadership else return
  leadership.progress[leader] = node.log.size
  (configuration, _) = latest(node.log) else panic("a leader has a configuration")
  index = configuration.quorum_index(leadership.progress)
  if index <= node.commit_index or node.log[index - 1].term != node.term { return }

  node.commit_index = index
  @record_commit(copy node.log[..index], node.term)
}

// Tells the coordinator of the configurations in at most `batch` more of the committed entries.
pub fn Node.apply(edit self, batch: Int) {
  edit leadership = @leadership else return
  index = min(leadership.applied + batch, @commit_index)
  for at in leadership.applied..index {
    if @log[at].configuration is some(each) {
      leadership.coordinator.report_committed(each, at + 1)
    }
  }

  leadership.applied = index
}

pub fn Node.report_commit_index(edit self) {
  edit leadership = @leadership else return
  leadership.coordinator.report_commit_index(@commit_index)
}

fn Cluster.record_commit(edit self, entries: [Entry], term: Int) {
  shared = min(entries.size, @committed.size)
  expect entries[..shared] == @committed[..shared]
  @committed.extend(entries[shared..])
  @committed_in = max(@committed_in, term)
  for id in electable(self) {
    expect @nodes[id].log.get(@committed.size - 1) == @committed.last()
  }
}

// Takes the leader's next step, and returns whether it says that it's done.
pub fn Cluster.steer(edit self, leader: Str, goal: Goal, log_refuses: Bool = false) -> Bool {
  edit leadership = @nodes[leader].leadership else return false
  step = leadership.coordinator.next_step(goal)
  check_step(self, leader, goal, step)
  if event_of(self, leader, goal, step, log_refuses) is some(event) { @tally.increment(event) }
  @carry_out(leader, step, log_refuses)
  step is :done
}

fn Cluster.carry_out(edit self, leader: Str, step: Step, log_refuses: Bool) {
  edit node = @nodes[leader]
  edit leadership = node.leadership else panic("only a leader takes steps")
  match step {
    :propose(_) if log_refuses => leadership.coordinator.report_not_appended()
    :propose(next) => {
      node.log.push(Entry { term: node.term, configuration: next })
      @trusted.add_all(next.voters)
    }
    :hand_over(successor) => {
      leadership.is_handing_over = true
      @replicate(leader, successor, 1000)
      @send(leader, successor, :take_over)
    }
    :give_up(_) => leadership.is_handing_over = false
    :wait(_) | :done => {}
  }
}

// The machine comes back empty under the same name. What it sent before may still arrive.
pub fn Cluster.lose_disk(edit self, id: Str) {
  @lost_logs[id] = max(@nodes[id].log.size, @lost_logs.get(id) else 0)
  @nodes[id] = Node { log: [] }
  @tally.increment(:disk_lost)
}

pub fn Cluster.report_health(edit self, leader: Str, healthy: [Id]) {
  edit leadership = @nodes[leader].leadership else return
  for id in names { leadership.coordinator.report_health(id, healthy.has(id)) }
}
