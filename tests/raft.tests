// Runs the package inside a small Raft, through elections, partitions, crashes, wrong health
// reports and changes of mind. A message may be lost, repeated, or delayed past later ones. The
// log may refuse a proposal, a commit may be reported late or more than once, and a learner may
// lose its disk. The coordinators run both with timing and without, and half of the goals name a
// leader. There are no election timers here, and any request for a vote may be answered.
// elections.tests adds the timers, and the README's rules that go with them.

import membership { Configuration, Coordinator, Goal, Id, Index, Step, Time, Timing }
import random

pub const names: List<Id> = ["a", "b", "c", "d", "e", "f"]

pub data Entry { term: Int, configuration: Configuration? = none }

// The term of a log's last entry, and its index.
pub type Recency = (Int, Int)

pub type Body =
  | ask_for_vote(Recency, is_handoff: Bool)
  | vote
  | append(after: Recency, entries: List<Entry>, commit_index: Index)
  | holds(Index)
  | take_over
  // The answer to a message from an earlier term.
  | out_of_date

pub data Message { sender: Id, receiver: Id, term: Int, body: Body }

pub data Leadership {
  coordinator: Coordinator,
  term_start: Index,
  progress: Map<Id, Index> = Map(),
  // The coordinator has been told of the configurations up to this entry.
  applied: Index = 0,
  is_handing_over: Bool = false,
}

pub data Node {
  log: List<Entry>,
  term: Int = 0,
  commit_index: Index = 0,
  has_voted: Bool = false,
  // The votes that it has, while it's a candidate.
  votes: Set<Id>? = none,
  leadership: Leadership? = none,
}

// The steps, waits and faults that a cluster counts, so that a test can tell that its runs had
// them.
pub type Event =
  | learners_changed
  | joint_entered
  | joint_left
  | joint_undone
  | departing_handoff
  | handoff_in_place_of_done
  | handoff_given_up
  | not_steady
  | overdue
  | resting
  | unfit_to_lead
  | late_progress
  | handoff_failed
  | proposal_refused
  | coordinator_replaced
  | disk_lost

pub data Cluster {
  nodes: Map<Id, Node>,
  timing: Timing?,
  // The README has a candidate ask only its own voters. Safety mustn't depend on that.
  asks_only_voters: Bool = false,
  now: Time = 0,
  in_flight: List<Message> = [],
  delayed: List<Message> = [],
  // What an onlooker sees: the committed entries, the latest term in which any was committed, and
  // the terms that have had a leader.
  committed: List<Entry>,
  committed_in: Int = 0,
  led_terms: Set<Int> = Set(),
  // The machines that have ever had a vote or stood for election, and so have to keep their disks.
  trusted: Set<Id>,
  // The longest log that each machine has lost with its disk.
  lost_logs: Map<Id, Index> = Map(),
  tally: Map<Event, Int> = Map(),
}

pub fn Cluster.new(
  timing: Timing? = none,
  voters: [Id] = names[..3],
  learners: [Id] = [],
) -> Cluster {
  first = Entry { term: 0, configuration: Configuration(voters, learners) }
  var nodes = Map<Id, Node>()
  for id in names {
    nodes[id] = Node { log: if voters.has(id) or learners.has(id) { [first] } else { [] } }
  }

  Cluster { nodes, timing, committed: [first], trusted: Set.of(voters) }
}

pub fn latest(log: [Entry]) -> (Configuration, Index)? {
  for at, entry in reverse log {
    if entry.configuration is some(configuration) { return (configuration, at + 1) }
  }

  none
}

fn configuration_for(goal: Goal) -> Configuration {
  Configuration(goal.voters.keys(), goal.learners.keys())
}

pub fn Cluster.configuration_of(self, id: Str) -> Configuration {
  latest(@nodes[id].log)?.0 else panic("it has a log")
}

// Whether a machine's latest configuration is the goal's, and gives it a vote.
fn Cluster.is_a_voter_at(self, id: Str, goal: Goal) -> Bool {
  current = @configuration_of(id)
  current == configuration_for(goal) and current.is_voter(id)
}

fn recency_of(log: [Entry]) -> Recency { (log.last()?.term else 0, log.size) }

fn Node.hear_of(edit self, term: Int) {
  if term <= @term { return }
  @term = term
  @has_voted = false
  @votes = none
  @leadership = none
}

// As the README asks, a member may stand for election whether or not it has a vote.
fn Cluster.may_stand(self, id: Str) -> Bool { not @nodes[id].log.is_empty() }

fn Cluster.leaders(self) -> List<Id> { names.filter(id => @nodes[id].leadership is not none) }

fn Cluster.send(edit self, sender: Str, receiver: Str, take body: Body) {
  @in_flight.push(Message { sender, receiver, term: @nodes[sender].term, body })
}

pub fn Cluster.deliver(edit self, message: Message) {
  (sender, receiver) = (message.sender, message.receiver)
  edit node = @nodes[receiver]
  node.hear_of(message.term)
  if message.term < node.term { return @send(receiver, sender, :out_of_date) }

  match message.body {
    :ask_for_vote(recency, _) => if not node.has_voted and recency_of(node.log) <= recency {
      node.has_voted = true
      @send(receiver, sender, :vote)
    }
    :vote => @count_vote(receiver, sender)
    :append(after, entries, commit_index) => if recency_of(node.log.first_items(after.1)) == after {
      held = node.append(after.1, entries)
      node.commit_index = max(node.commit_index, min(commit_index, held))
      @send(receiver, sender, :holds(held))
    }
    :holds(index) => if edit node.leadership is some(leadership) {
      is_late = index < (leadership.progress.get(sender) else 0)
      if not is_late { leadership.progress[sender] = index }
      leadership.coordinator.report_progress(sender, index)
      if is_late { @tally.increment(:late_progress) }
      @advance_commit(receiver)
    }
    :take_over => @campaign(receiver, is_handoff: true)
    :out_of_date => {}
  }
}

pub fn Cluster.campaign(edit self, candidate: Str, is_handoff: Bool = false) {
  if not @may_stand(candidate) { return }
  @trusted.add(candidate)
  edit node = @nodes[candidate]
  node.hear_of(node.term + 1)
  node.has_voted = true
  node.votes = Set<Id>()
  recency = recency_of(node.log)
  configuration = @configuration_of(candidate)
  for id in names {
    if id == candidate or (@asks_only_voters and not configuration.is_voter(id)) { continue }
    @send(candidate, id, :ask_for_vote(recency, is_handoff))
  }

  @count_vote(candidate, candidate)
}

fn Cluster.count_vote(edit self, candidate: Str, voter: Str) {
  edit node = @nodes[candidate]
  edit votes = node.votes else return
  votes.add(voter)
  (configuration, _) = latest(node.log) else panic("a candidate has a configuration")
  if not configuration.has_quorum(votes) { return }

  expect @led_terms.add(node.term)
  if node.term > @committed_in { expect node.log.first_items(@committed.size) == @committed }

  node.votes = none
  node.log.push(Entry { term: node.term })
  term_start = node.log.size
  coordinator = coordinator_for(candidate, node.log, term_start, @timing, @now)
  node.leadership = Leadership { coordinator, term_start }
}

fn coordinator_for(
  leader: Str,
  log: [Entry],
  term_start: Index,
  timing: Timing?,
  now: Time,
) -> Coordinator {
  (configuration, configured_at) = latest(log) else panic("a leader has a configuration")
  if timing is some(settings) {
    Coordinator.with_timing(
      leader,
      configuration,
      configured_at,
      term_start,
      now,
      settings,
      max_lag: 2,
    )
  } else {
    Coordinator(leader, configuration, configured_at, term_start, max_lag: 2)
  }
}

pub fn Cluster.pass_time(edit self, span: Int) {
  @now += span
  for _, edit node in @nodes {
    if edit node.leadership is some(leadership) { leadership.coordinator.report_time(@now) }
  }
}

// Makes a new coordinator from the log during a term, perhaps with a change still uncommitted.
fn Cluster.replace_coordinator(edit self, leader: Str) {
  edit node = @nodes[leader]
  edit leadership = node.leadership else return
  leadership.coordinator = coordinator_for(leader, node.log, leadership.term_start, @timing, @now)
  leadership.applied = 0
  leadership.is_handing_over = false
  @tally.increment(:coordinator_replaced)
}

// Sends a follower at most `batch` of the entries that it lacks. The leader looks at the follower's
// log to see where to start, which only saves Raft's search.
pub fn Cluster.replicate(edit self, leader: Str, follower: Str, batch: Int) {
  if follower == leader { return @advance_commit(leader) }
  log = @nodes[leader].log
  theirs = @nodes[follower].log
  var shared = min(log.size, theirs.size)
  while shared > 0 and theirs[shared - 1].term != log[shared - 1].term { shared -= 1 }
  entries = copy log[shared..].first_items(batch)
  @send(leader, follower, :append(recency_of(log[..shared]), entries, @nodes[leader].commit_index))
}

// Returns the last entry that the node is now known to share with the sender.
fn Node.append(edit self, after: Index, entries: [Entry]) -> Index {
  @votes = none
  for at, entry in entries {
    if @log.get(after + at)?.term == entry.term { continue }
    @log.truncate(after + at)
    @log.push(entry)
  }

  after + entries.size
}

fn Cluster.advance_commit(edit self, leader: Str) {
  edit node = @nodes[leader]
  edit leadership = node.leadership else return
  leadership.progress[leader] = node.log.size
  (configuration, _) = latest(node.log) else panic("a leader has a configuration")
  index = configuration.quorum_index(leadership.progress)
  if index <= node.commit_index or node.log[index - 1].term != node.term { return }

  node.commit_index = index
  @record_commit(copy node.log[..index], node.term)
}

// Tells the coordinator of the configurations in at most `batch` more of the committed entries.
pub fn Node.apply(edit self, batch: Int) {
  edit leadership = @leadership else return
  index = min(leadership.applied + batch, @commit_index)
  for at in leadership.applied..index {
    if @log[at].configuration is some(each) {
      leadership.coordinator.report_committed(each, at + 1)
    }
  }

  leadership.applied = index
}

pub fn Node.report_commit_index(edit self) {
  edit leadership = @leadership else return
  leadership.coordinator.report_commit_index(@commit_index)
}

// Reports every committed configuration again.
fn Node.replay(edit self) {
  edit leadership = @leadership else return
  leadership.applied = 0
  @apply(@commit_index)
}

fn Cluster.record_commit(edit self, entries: [Entry], term: Int) {
  shared = min(entries.size, @committed.size)
  expect entries[..shared] == @committed[..shared]
  @committed.extend(entries[shared..])
  @committed_in = max(@committed_in, term)
  for id in @electable() {
    expect @nodes[id].log.get(@committed.size - 1) == @committed.last()
  }
}

// The members that would win an election now if every message arrived. Checking them all finds a
// split without waiting for the one election that would show it.
fn Cluster.electable(self, up: [Id] = names) -> List<Id> {
  up.filter(candidate => {
    log = @nodes[candidate].log
    (configuration, _) = latest(log) else return false
    votes = up.filter(id => recency_of(@nodes[id].log) <= recency_of(log))
    configuration.has_quorum(Set.of(votes))
  })
}

// During a change, losing a machine mustn't leave the group without a leader, so long as the rest
// are a quorum both of the committed configuration and of each one that has yet to commit.
fn Cluster.expect_to_survive_a_loss(self) {
  (committed, committed_at) = latest(@committed) else panic("the first entry is committed")
  uncommitted = names.filter_map(id => {
    (configuration, at) = try latest(@nodes[id].log)
    if at > committed_at { configuration } else { none }
  })

  if uncommitted.is_empty() { return }
  for lost in names {
    up = names.filter(id => id != lost)
    votes = Set.of(up)
    if committed.has_quorum(votes) and uncommitted.all(next => next.has_quorum(votes)) {
      expect @electable(up).any(id => @may_stand(id))
    }
  }
}

// Once a leader is done, members get shut down. So no change that an earlier leader left behind may
// still be able to take effect.
fn Cluster.expect_done(self, leader: Str, goal: Goal) {
  if goal.leader is some(named) { expect leader == named }
  node = @nodes[leader]
  wanted = configuration_for(goal)
  expect latest(node.log[..node.commit_index])?.0 == wanted
  for id in @electable() {
    log = @nodes[id].log
    if recency_of(log).0 <= node.term { expect latest(log)?.0 == wanted }
  }
}

// Takes the leader's next step, and returns whether it says that it's done.
pub fn Cluster.steer(edit self, leader: Str, goal: Goal, log_refuses: Bool = false) -> Bool {
  edit leadership = @nodes[leader].leadership else return false
  step = leadership.coordinator.next_step(goal)
  @check_step(leader, goal, step)
  if @event_of(leader, goal, step, log_refuses) is some(event) { @tally.increment(event) }
  @carry_out(leader, step, log_refuses)
  step is :done
}

// Checks a step against what's true of the cluster, before it's carried out.
fn Cluster.check_step(self, leader: Str, goal: Goal, step: Step) {
  node = @nodes[leader]
  leadership = node.leadership else panic("only a leader takes steps")
  (current, configured_at) = latest(node.log) else panic("a leader has a configuration")
  if step is not :wait(_) {
    expect leadership.is_handing_over == (step is :give_up(_))
    expect leadership.term_start <= node.commit_index
  }

  match step {
    :propose(next) => {
      expect configured_at <= node.commit_index
      expect next.is_voter(leader)

      // The leader may not have heard yet that a learner has lost its disk.
      for id in next.voters {
        held = max(@nodes[id].log.size, @lost_logs.get(id) else 0)
        if not current.is_voter(id) { expect held >= configured_at }
      }
    }
    :hand_over(successor) => if @is_a_voter_at(leader, goal) { expect goal.leader == successor }
    :give_up(_) => { expect @timing is not none }
    :wait(reason) => { expect reason is not :unexpected_change(_) }
    :done => @expect_done(leader, goal)
  }
}

// What a step that has yet to be carried out counts as, if anything.
fn Cluster.event_of(self, leader: Str, goal: Goal, step: Step, log_refuses: Bool) -> Event? {
  current = @configuration_of(leader)
  match step {
    :propose(_) if log_refuses => :proposal_refused
    :propose(next) if next.is_joint() => :joint_entered
    :propose(_) if not current.is_joint() => :learners_changed
    :propose(next) if next.voters == current.voters => :joint_left
    :propose(_) => :joint_undone
    :hand_over(_) if @is_a_voter_at(leader, goal) => :handoff_in_place_of_done
    :hand_over(_) => :departing_handoff
    :give_up(_) => :handoff_given_up
    :wait(:not_steady(_, _)) => :not_steady
    :wait(:overdue(_)) => :overdue
    :wait(:resting(_)) => :resting
    :wait(:unfit_to_lead(_, _)) => :unfit_to_lead
    :wait(_) | :done => none
  }
}

fn Cluster.carry_out(edit self, leader: Str, step: Step, log_refuses: Bool) {
  edit node = @nodes[leader]
  edit leadership = node.leadership else panic("only a leader takes steps")
  match step {
    :propose(_) if log_refuses => leadership.coordinator.report_not_appended()
    :propose(next) => {
      node.log.push(Entry { term: node.term, configuration: next })
      @trusted.add_all(next.voters)
    }
    :hand_over(successor) => {
      leadership.is_handing_over = true
      @replicate(leader, successor, 1000)
      @send(leader, successor, :take_over)
    }
    :give_up(_) => leadership.is_handing_over = false
    :wait(_) | :done => {}
  }
}

fn Cluster.give_up_handoff(edit self, leader: Str) {
  edit leadership = @nodes[leader].leadership else return
  if not leadership.is_handing_over { return }
  leadership.is_handing_over = false
  leadership.coordinator.report_handoff_failed()
  @tally.increment(:handoff_failed)
}

// The machine comes back empty under the same name. What it sent before may still arrive.
fn Cluster.lose_disk(edit self, id: Str) {
  @lost_logs[id] = max(@nodes[id].log.size, @lost_logs.get(id) else 0)
  @nodes[id] = Node { log: [] }
  @tally.increment(:disk_lost)
}

fn Cluster.report_health(edit self, leader: Str, healthy: [Id]) {
  edit leadership = @nodes[leader].leadership else return
  for id in names { leadership.coordinator.report_health(id, healthy.has(id)) }
}

fn random_leader(edit rng: random.Rng, voters: [Id]) -> Id? {
  if rng.below(2) == 0 { voters[rng.below(voters.size)] } else { none }
}

pub fn random_goal(edit rng: random.Rng) -> Goal {
  var pool = copy names
  rng.shuffle(edit pool)
  voter_count = 1 + rng.below(4)
  leader = random_leader(edit rng, pool[..voter_count])
  Goal(pool[..voter_count], pool[voter_count..voter_count + rng.below(2)], leader)
}

// Moves each message on, with faults. None passes between the members that are cut off and the
// rest.
fn Cluster.carry_messages(edit self, edit rng: random.Rng, cut_off: [Id]) {
  for message in replace(edit @delayed, []) {
    if rng.below(15) == 0 { @in_flight.push(message) } else { @delayed.push(message) }
  }

  for message in replace(edit @in_flight, []) {
    if cut_off.has(message.sender) != cut_off.has(message.receiver) { continue }
    match rng.below(20) {
      0 => {}
      1 | 2 => @delayed.push(message)
      3 => {
        @deliver(message)
        @delayed.push(message)
      }
      else => @deliver(message)
    }
  }
}

fn Cluster.deliver_all(edit self, lost: [Id] = []) {
  @in_flight.append(replace(edit @delayed, []))
  while not @in_flight.is_empty() {
    for message in replace(edit @in_flight, []) {
      if not lost.has(message.receiver) { @deliver(message) }
    }
  }
}

// Any leader may act, including one that has been replaced and doesn't know it.
fn Cluster.suffer(edit self, edit rng: random.Rng) {
  // With few goals, they often go back to the old voters during the joint stage. The faults seldom
  // let a change finish, so it's mostly the first goal that has only its leader left to change.
  first = Goal(names[..3], leader: random_leader(edit rng, names[..3]))
  goals = [first, random_goal(edit rng), random_goal(edit rng)]
  var goal = 0, cut_off = List<Id>()
  for _ in 0..600 {
    if rng.below(15) == 0 { cut_off = names.filter(_ => rng.below(5) == 0) }
    if rng.below(12) == 0 { goal = rng.below(goals.size) }
    @pass_time(1)
    @carry_messages(edit rng, cut_off)
    @expect_to_survive_a_loss()

    unlucky = names[rng.below(names.size)]
    if rng.below(20) == 0 and not @trusted.has(unlucky) and not @nodes[unlucky].log.is_empty() {
      @lose_disk(unlucky)
    }

    leaders = @leaders()
    if rng.below(if leaders.is_empty() { 2 } else { 40 }) == 0 {
      @campaign(names[rng.below(names.size)])
      continue
    }

    leader = rng.choice(leaders) else continue
    edit node = @nodes[leader]
    match rng.below(80) {
      0 => node.leadership = none
      1..=4 => node.log.push(Entry { term: node.term })
      5..=12 => @report_health(leader, names.filter(_ => rng.below(5) > 0))
      13..=17 => @give_up_handoff(leader)
      18 => @replace_coordinator(leader)
      19..=22 => node.replay()
      23..=30 => node.report_commit_index()
      31..=38 => node.apply(1 + rng.below(30))
      39..=59 => _ = @steer(leader, goals[goal], log_refuses: rng.below(5) == 0)
      else => for id in names {
        if rng.below(4) > 0 { @replicate(leader, id, 1 + rng.below(8)) }
      }
    }
  }
}

// With every fault over, the group has to reach its goal in a few rounds.
fn Cluster.recover(edit self, goal: Goal) {
  @deliver_all()
  term = names.map(id => @nodes[id].term).max() else panic("there are nodes")
  for _, edit node in @nodes { node.hear_of(term + 1) }
  for id in names {
    if @leaders().is_empty() { @campaign(id) }
    @deliver_all()
  }

  // That's three changes, two handoffs and a round to see that it's done.
  for _ in 0..6 {
    [leader] = @leaders() else panic("there should be one leader")
    @work_with(leader, @configuration_of(leader).members().keys())
    if @timing is some(timing) { @pass_time(timing.steady_time) }

    // The log refuses a proposal once, which mustn't cost a round.
    if @steer(leader, goal, log_refuses: true) or @steer(leader, goal) {
      expect latest(@committed)?.0 == configuration_for(goal)
      expect goal.voters.has(leader)
      return
    }

    @deliver_all()
  }

  panic("the group didn't reach its goal")
}

// A run has 600 ms of faults, in which a leader hears of health about every 10 ms.
fn brisk() -> Timing {
  Timing(silence: 30, steady_time: 4, patience: 12, handoff_limit: 2, rest: 8)
}

fn run(seed: u64, timing: Timing?) -> Cluster {
  var rng = random.new(seed), cluster = Cluster(timing)
  cluster.suffer(edit rng)
  cluster.recover(random_goal(edit rng))
  cluster
}

// The leader hears that all are healthy, brings only these members up to date, and reports what has
// committed.
fn Cluster.work_with(edit self, leader: Str, followers: [Id]) {
  @report_health(leader, names)
  for id in followers { @replicate(leader, id, 1000) }
  @deliver_all()
  @nodes[leader].report_commit_index()
  @nodes[leader].apply(1000)
}

pub fn Cluster.elect(edit self, candidate: Str, voters: [Id]) {
  @campaign(candidate)
  @in_flight.retain(message => voters.has(message.receiver))
  @deliver_all()
  expect @leaders().has(candidate)
}

// A machine is lost for good, and the others stand in turn until one wins.
fn Cluster.elect_without(edit self, lost: Str) -> Id? {
  for id in names {
    if id == lost { continue }
    @campaign(id)
    @deliver_all(lost: [lost])
    if @leaders().has(id) { return id }
  }

  none
}

// Leaving the joint stage and undoing it have no quorum in common, so this is where a group would
// split if a new leader acted before it had committed an entry of its own.
test "a new leader doesn't undo a joint stage that the last one may have left" {
  var cluster = Cluster()
  onward = Goal(["d", "e", "f"])
  back = Goal(["a", "b", "c"])
  cluster.elect("a", names)
  for _ in 0..3 {
    cluster.work_with("a", names)
    _ = cluster.steer("a", onward)
  }

  // d takes over and leaves the joint stage, and nobody hears that it has.
  cluster.deliver_all()
  cluster.work_with("d", names)
  _ = cluster.steer("d", onward)
  expect latest(cluster.nodes["d"].log)?.0 == Configuration(["d", "e", "f"])

  // a is elected again, and hears that e and f have the joint entry. Its own entries only reach the
  // old voters, so d could still win e's and f's votes.
  cluster.elect("a", ["b", "e", "f"])
  for id in ["e", "f"] { cluster.replicate("a", id, batch: 0) }
  for _ in 0..2 {
    cluster.work_with("a", ["b", "c"])
    _ = cluster.steer("a", back)
  }

  expect cluster.electable().has("d")
  expect latest(cluster.nodes["a"].log) is some((configuration, _)) and configuration.is_joint()
  cluster.recover(each(onward, back))
}

test "a new leader isn't done while the last one's change could still take effect" {
  var cluster = Cluster()
  cluster.elect("a", names)
  cluster.work_with("a", names)
  cluster.work_with("a", names)
  _ = cluster.steer("a", Goal(["a", "b", "d"]))

  // b knows that its configuration has committed, and hasn't heard of a's proposal.
  cluster.elect("b", ["c"])
  cluster.work_with("b", [])
  expect cluster.electable().has("a")
  expect not cluster.steer("b", Goal(["a", "b", "c"]))
  cluster.work_with("b", ["c"])
  expect cluster.steer("b", Goal(["a", "b", "c"]))
}

test "a leader that has been cut off doesn't say to shut down the group's new voters" {
  var cluster = Cluster()
  before = Goal(["a", "b", "c"])
  cluster.elect("a", names)
  cluster.work_with("a", ["b", "c"])
  expect cluster.steer("a", before)

  // The others carry on without a, which hears of neither the election nor the new goal.
  cluster.elect("b", ["c"])
  for _ in 0..4 {
    cluster.work_with("b", ["c", "d", "e"])
    _ = cluster.steer("b", Goal(["b", "d", "e"]))
  }

  expect latest(cluster.committed)?.0 == Configuration(["b", "d", "e"])
  expect cluster.leaders() == ["a", "b"]
  cluster.report_health("a", ["a"])
  expect not cluster.steer("a", before)
}

// c leads on the way to voters a, c, d. If it's lost, only the learner d can win.
pub fn relying_on_a_learner() -> Cluster {
  var cluster = Cluster()
  cluster.elect("a", names)
  for _ in 0..2 {
    cluster.work_with("a", ["b", "c", "d"])
    _ = cluster.steer("a", Goal(["a", "c", "d"]))
  }

  // Only a has the joint entry, so it needs d's vote, and b needs a's. Both are refused, since each
  // of those has a later log.
  cluster.elect("c", ["b"])
  cluster.work_with("c", ["d"])
  expect cluster.electable(up: ["a", "b", "d"]) == ["d"]
  cluster
}

test "a learner has to stand if the leader is lost when only that learner has its entry" {
  var cluster = relying_on_a_learner()
  goal = Goal(["a", "c", "d"])
  expect cluster.elect_without("c") == "d"

  // d hands over to a voter. c never hears that it was replaced.
  cluster.work_with("d", ["a", "b"])
  _ = cluster.steer("d", goal)
  cluster.deliver_all(lost: ["c"])
  expect cluster.leaders() == ["a", "c"]
}

test "an old voter has to stand if the leader is lost as it makes them learners" {
  var cluster = Cluster()
  goal = Goal(["d", "e", "f"], learners: ["a", "b", "c"])
  cluster.elect("a", names)
  for _ in 0..3 {
    cluster.work_with("a", names)
    _ = cluster.steer("a", goal)
  }

  // e and f are still in the joint stage, so they need the old voters, which have later logs.
  cluster.deliver_all()
  cluster.work_with("d", names)
  _ = cluster.steer("d", goal)
  cluster.work_with("d", ["a", "b", "c"])
  expect cluster.electable(up: ["a", "b", "c", "e", "f"]) == ["a", "b", "c"]
  expect cluster.elect_without("d") == "a"

  // a hands over to a voter. d never hears that it was replaced.
  cluster.work_with("a", ["e", "f"])
  _ = cluster.steer("a", goal)
  cluster.deliver_all(lost: ["d"])
  expect cluster.leaders() == ["d", "e"]
}

// This is why the README asks for a new name. No coordinator takes part, so none could prevent it.
test "a removed voter that comes back empty under its old name could revive the old group" {
  var cluster = Cluster()
  goal = Goal(["d", "e", "f"])
  cluster.elect("a", names)
  for _ in 0..3 {
    cluster.work_with("a", ["b", "d", "e", "f"])
    _ = cluster.steer("a", goal)
  }

  cluster.deliver_all()
  cluster.work_with("d", ["a", "b", "e", "f"])
  _ = cluster.steer("d", goal)
  cluster.work_with("d", ["e", "f"])
  expect cluster.steer("d", goal)

  // c has missed the whole change, and only the logs of a and b keep it from being elected.
  expect cluster.electable() == ["d", "e", "f"]
  cluster.lose_disk("a")
  expect cluster.electable() == ["c", "d", "e", "f"]
}

// These are two tests because each gets its own budget of seeds. One would try half as many.
test "no term has two leaders, no commit is lost, and the goal is reached" (seed: u64) {
  set_time_limit(120s)
  _ = run(seed, timing: none)
}

test "the same holds with timing" (seed: u64) {
  set_time_limit(120s)
  _ = run(seed, brisk())
}

// What the runs have to go through many times, without timing or with it.
fn must_be_common(event: Event, has_timing: Bool) -> Bool {
  match event {
    :learners_changed | :joint_entered | :joint_left | :joint_undone | :departing_handoff => true
    :handoff_given_up | :not_steady | :overdue | :resting => has_timing
    :handoff_in_place_of_done | :unfit_to_lead | :late_progress | :handoff_failed
      | :proposal_refused | :coordinator_replaced | :disk_lost => not has_timing
  }
}

test "the runs have every kind of step, wait and fault, many times" {
  set_time_limit(120s)
  timing = each(some(brisk()), none)
  tallies = List.filled_by(200, seed => run(u64(seed), timing).tally)
  rare = Event.all.filter(event => tallies.sum(tally => tally.get(event) else 0) < 20)
  expect rare.filter(event => must_be_common(event, has_timing: timing is not none)) == []
}
