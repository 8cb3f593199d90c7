// Gives the small Raft election timers, and has it do what the README asks of a log and no more.
// No machine is shut down, so those that are left out keep standing for election.

import membership { Configuration, Goal, Id, Time, Timing }
import random
import ./cluster { Cluster, Message, names }
import ./driving { elect, random_goal, relying_on_a_learner }
import ./events { Event }

// In milliseconds. A message takes one hop, and an election timeout is drawn from 1 to 2 seconds.
const hop = 10
const heartbeat = 100
const shortest_timeout = 1000
const longest_timeout = 2000

type Group {
  cluster: Cluster,
  rng: random.Rng,
  // When each machine stands for election, unless it hears from a leader first.
  stands_at: Map<Id, Time> = Map(),
  // When each machine last heard from a leader. A leader hears from itself at each heartbeat.
  heard_leader_at: Map<Id, Time> = Map(),
  // When each machine last answered each other one, by voting for it or taking its log.
  answered_at: Map<(Id, Id), Time> = Map(),
  // The machines that are lost for good, and the pairs that can't reach each other.
  lost: Set<Id> = Set(),
  cut_links: List<Set<Id>> = [],
  // The leader of each term that has had one.
  leaders: Map<Int, Id> = Map(),
  // The machines that have a log and have been left out, and whether any was then taken back.
  left_out: Set<Id> = Set(),
  has_taken_one_back: Bool = false,
}

fn Group.new(take cluster: Cluster, seed: u64) -> Group {
  cluster.asks_only_voters = true
  var group = Group { cluster, rng: random.new(seed) }
  for id in names { group.restart_timer(id) }
  group
}

// The first voter has just been elected.
fn group_of(voters: [Id], learners: [Id], seed: u64, timing: Timing? = Timing()) -> Group {
  var cluster = Cluster(timing, voters, learners)
  elect(edit cluster, voters[0], names)
  Group(cluster, seed)
}

fn Group.restart_timer(edit self, id: Str) {
  @stands_at[id] = @cluster.now + shortest_timeout + @rng.below(longest_timeout - shortest_timeout)
}

fn Group.hear_leader(edit self, id: Str) {
  @heard_leader_at[id] = @cluster.now
  @restart_timer(id)
}

fn Group.has_a_leader(self, id: Str) -> Bool {
  @cluster.nodes[id].leadership is not none
    or (@heard_leader_at.get(id) is some(at) and @cluster.now - at < shortest_timeout)
}

// Whether a quorum has answered this leader within the longest timeout. The group starts as if all
// had just answered.
fn Group.hears_a_quorum(self, leader: Id) -> Bool {
  heard = names.filter(id => {
    id == leader or @cluster.now - (@answered_at.get((id, leader)) else 0) < longest_timeout
  })

  @cluster.configuration_of(leader).has_quorum(Set.of(heard))
}

fn Group.deliver(edit self, message: Message) {
  (sender, receiver) = (message.sender, message.receiver)
  if @lost.has(receiver) or @cut_links.any(link => link.has(sender) and link.has(receiver)) {
    return
  }

  if message.body is :ask_for_vote(_, is_handoff) and not is_handoff and @has_a_leader(receiver) {
    return
  }

  @cluster.deliver(message)
  edit node = @cluster.nodes[receiver]
  if message.term != node.term { return }
  if message.body is :holds(_) and edit node.leadership is some(leadership) {
    leadership.coordinator.report_health(sender, true)
  }

  if message.body is :append(_, _, _) { @hear_leader(receiver) }
  if message.body is :vote | :holds(_) { @answered_at[(sender, receiver)] = @cluster.now }
}

// Sends the log to the members and takes the next step. Returns whether the leader is done.
fn Group.lead(edit self, leader: Id, goal: Goal) -> Bool {
  @leaders[@cluster.nodes[leader].term] = leader
  @hear_leader(leader)
  if not @hears_a_quorum(leader) {
    @cluster.nodes[leader].leadership = none
    return false
  }

  members = @cluster.configuration_of(leader).members()
  if members.has_any(@left_out) { @has_taken_one_back = true }
  @left_out.extend(
    names.filter(id => not members.has(id) and not @cluster.nodes[id].log.is_empty())
  )
  for id in members { @cluster.replicate(leader, id, 1000) }
  @cluster.nodes[leader].report_commit_index()
  @cluster.nodes[leader].apply(1000)
  @cluster.steer(leader, goal)
}

// Runs until this time, or until a leader says that it's done. Returns that leader.
fn Group.run_until(edit self, end: Time, goal: Goal) -> Id? {
  while @cluster.now < end {
    @cluster.pass_time(hop)
    for message in replace(edit @cluster.in_flight, []) { @deliver(message) }
    for id in names {
      if @lost.has(id) { continue }
      if @cluster.nodes[id].leadership is not none {
        if @cluster.now % heartbeat == 0 and @lead(id, goal) { return id }
      } else if @cluster.now >= @stands_at[id] {
        @restart_timer(id)
        @cluster.campaign(id)
      }
    }
  }

  none
}

test "a learner that's dropped doesn't depose the leader" {
  var group = group_of(["a", "b", "c"], ["e"], u64(each(0..10)))
  expect group.run_until(15_000, Goal(["a", "b", "d"])) == "a"
  expect group.leaders.values() == ["a"]
}

test "a handoff works while a dropped learner keeps standing" {
  var group = group_of(["a", "b", "c"], ["e"], u64(each(0..10)))
  expect group.run_until(15_000, Goal(["b", "c", "d"], leader: "c")) == "c"
  expect group.leaders.values() == ["a", "c"]
}

test "a leader that's lost is replaced while a dropped learner keeps standing" {
  goal = Goal(["a", "b", "d"])
  var group = group_of(["a", "b", "c"], ["e"], u64(each(0..10)))
  expect group.run_until(5000, goal) is none
  group.lost.add("a")
  expect group.run_until(60_000, goal) is some("b" | "d")
}

test "a voter that's removed on the way to a new goal doesn't depose the leader" {
  var group = group_of(["a", "b", "c"], [], u64(each(0..10)))
  while not group.cluster.configuration_of("a").is_joint() {
    expect group.run_until(group.cluster.now + heartbeat, Goal(["a", "b", "d"])) is none
    expect group.cluster.now < 30_000
  }

  expect group.run_until(30_000, Goal(["a", "b", "f"])) == "a"
  expect group.leaders.values() == ["a"]
}

test "a removed voter doesn't depose a leader that's waiting for the named one" {
  var group = group_of(["a", "b", "c", "d"], [], u64(each(0..10)), timing: none)
  group.lost.add("d")
  expect group.run_until(60_000, Goal(["a", "b", "d"], leader: "d")) is none
  expect group.cluster.configuration_of("a") == Configuration(["a", "b", "d"])
  expect group.leaders.values() == ["a"]
}

test "a learner wins when the leader is lost and nobody else can" {
  var group = Group(relying_on_a_learner(), u64(each(0..10)))
  for id in ["b", "c", "d"] { group.hear_leader(id) }
  group.lost.add("c")
  expect group.run_until(60_000, Goal(["a", "c", "d"])) is some("a" | "d")
  expect group.leaders.values().has("d")
}

// c and d need b's vote, which b keeps from them for as long as it hears from a.
test "a leader that reaches only a minority doesn't keep the rest from electing another" {
  voters = names[..5]
  var group = group_of(voters, [], u64(each(0..10)))
  group.lost.add("e")
  for id in ["c", "d"] { group.cut_links.push(Set.of(["a", id])) }
  expect group.run_until(60_000, Goal(voters)) is some("b" | "c" | "d")
}

// Any group is given up to three goals, each at any moment on the way to the one before.
fn run(seed: u64, timing: Timing?) -> Group {
  var rng = random.new(seed)
  start = random_goal(edit rng)
  var group = group_of(start.voters.keys(), start.learners.keys(), seed, timing)
  for _ in 0..rng.below(3) {
    span = rng.below(if timing is none { 1000 } else { 12_000 })
    _ = group.run_until(group.cluster.now + span, random_goal(edit rng))
  }

  expect group.run_until(group.cluster.now + 60_000, random_goal(edit rng)) is not none

  // A machine that's taken back may bring a later term with it, which costs an election.
  if not group.has_taken_one_back {
    kinds = [Event.departing_handoff, :handoff_in_place_of_done]
    handoffs = kinds.sum(kind => group.cluster.tally.get(kind) else 0)
    expect group.cluster.led_terms.size == 1 + handoffs
  }

  group
}

test "a healthy group reaches any goal, and its leader only changes by a handoff" (seed: u64) {
  set_time_limit(120s)
  _ = run(seed, each(some(Timing()), none))
}

test "many of those runs have a machine that's left out and stands, or is taken back" {
  set_time_limit(120s)
  var standing = 0, taken_back = 0
  for seed in 0..200 {
    group = run(u64(seed), Timing())
    if group.has_taken_one_back {
      taken_back += 1
    } else if group.left_out.any(id => group.cluster.nodes[id].votes is not none) {
      standing += 1
    }
  }

  expect standing >= 20 and taken_back >= 20
}
