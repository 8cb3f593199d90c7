// Orders of events in the small Raft that are too rare to leave to chance.

import membership { Configuration, Goal, Id }
import ./checks { electable }
import ./cluster { Cluster, latest, names }
import ./driving { deliver_all, elect, recover, relying_on_a_learner, work_with }

// A machine is lost for good, and the others stand in turn until one wins.
fn elect_without(edit cluster: Cluster, lost: Str) -> Id? {
  for id in names {
    if id == lost { continue }
    cluster.campaign(id)
    deliver_all(edit cluster, lost: [lost])
    if cluster.leaders().has(id) { return id }
  }

  none
}

// Leaving the joint stage and undoing it have no quorum in common, so this is where a group would
// split if a new leader acted before it had committed an entry of its own.
test "a new leader doesn't undo a joint stage that the last one may have left" {
  var cluster = Cluster()
  onward = Goal(["d", "e", "f"])
  back = Goal(["a", "b", "c"])
  elect(edit cluster, "a", names)
  for _ in 0..3 {
    work_with(edit cluster, "a", names)
    _ = cluster.steer("a", onward)
  }

  // d takes over and leaves the joint stage, and nobody hears that it has.
  deliver_all(edit cluster)
  work_with(edit cluster, "d", names)
  _ = cluster.steer("d", onward)
  expect latest(cluster.nodes["d"].log)?.0 == Configuration(["d", "e", "f"])

  // a is elected again, and hears that e and f have the joint entry. Its own entries only reach the
  // old voters, so d could still win e's and f's votes.
  elect(edit cluster, "a", ["b", "e", "f"])
  for id in ["e", "f"] { cluster.replicate("a", id, batch: 0) }
  for _ in 0..2 {
    work_with(edit cluster, "a", ["b", "c"])
    _ = cluster.steer("a", back)
  }

  expect electable(cluster).has("d")
  expect latest(cluster.nodes["a"].log) is some((configuration, _)) and configuration.is_joint()
  recover(edit cluster, each(onward, back))
}

test "a new leader isn't done while the last one's change could still take effect" {
  var cluster = Cluster()
  elect(edit cluster, "a", names)
  work_with(edit cluster, "a", names)
  work_with(edit cluster, "a", names)
  _ = cluster.steer("a", Goal(["a", "b", "d"]))

  // b knows that its configuration has committed, and hasn't heard of a's proposal.
  elect(edit cluster, "b", ["c"])
  work_with(edit cluster, "b", [])
  expect electable(cluster).has("a")
  expect not cluster.steer("b", Goal(["a", "b", "c"]))
  work_with(edit cluster, "b", ["c"])
  expect cluster.steer("b", Goal(["a", "b", "c"]))
}

test "a leader that has been cut off doesn't say to shut down the group's new voters" {
  var cluster = Cluster()
  before = Goal(["a", "b", "c"])
  elect(edit cluster, "a", names)
  work_with(edit cluster, "a", ["b", "c"])
  expect cluster.steer("a", before)

  // The others carry on without a, which hears of neither the election nor the new goal.
  elect(edit cluster, "b", ["c"])
  for _ in 0..4 {
    work_with(edit cluster, "b", ["c", "d", "e"])
    _ = cluster.steer("b", Goal(["b", "d", "e"]))
  }

  expect latest(cluster.committed)?.0 == Configuration(["b", "d", "e"])
  expect cluster.leaders() == ["a", "b"]
  cluster.report_health("a", ["a"])
  expect not cluster.steer("a", before)
}

test "a learner has to stand if the leader is lost when only that learner has its entry" {
  var cluster = relying_on_a_learner()
  goal = Goal(["a", "c", "d"])
  expect elect_without(edit cluster, "c") == "d"

  // d hands over to a voter. c never hears that it was replaced.
  work_with(edit cluster, "d", ["a", "b"])
  _ = cluster.steer("d", goal)
  deliver_all(edit cluster, lost: ["c"])
  expect cluster.leaders() == ["a", "c"]
}

test "an old voter has to stand if the leader is lost as it makes them learners" {
  var cluster = Cluster()
  goal = Goal(["d", "e", "f"], learners: ["a", "b", "c"])
  elect(edit cluster, "a", names)
  for _ in 0..3 {
    work_with(edit cluster, "a", names)
    _ = cluster.steer("a", goal)
  }

  // e and f are still in the joint stage, so they need the old voters, which have later logs.
  deliver_all(edit cluster)
  work_with(edit cluster, "d", names)
  _ = cluster.steer("d", goal)
  work_with(edit cluster, "d", ["a", "b", "c"])
  expect electable(cluster, up: ["a", "b", "c", "e", "f"]) == ["a", "b", "c"]
  expect elect_without(edit cluster, "d") == "a"

  // a hands over to a voter. d never hears that it was replaced.
  work_with(edit cluster, "a", ["e", "f"])
  _ = cluster.steer("a", goal)
  deliver_all(edit cluster, lost: ["d"])
  expect cluster.leaders() == ["d", "e"]
}

// This is why the README asks for a new name. No coordinator takes part, so none could prevent it.
test "a removed voter that comes back empty under its old name could revive the old group" {
  var cluster = Cluster()
  goal = Goal(["d", "e", "f"])
  elect(edit cluster, "a", names)
  for _ in 0..3 {
    work_with(edit cluster, "a", ["b", "d", "e", "f"])
    _ = cluster.steer("a", goal)
  }

  deliver_all(edit cluster)
  work_with(edit cluster, "d", ["a", "b", "e", "f"])
  _ = cluster.steer("d", goal)
  work_with(edit cluster, "d", ["e", "f"])
  expect cluster.steer("d", goal)

  // c has missed the whole change, and only the logs of a and b keep it from being elected.
  expect electable(cluster) == ["d", "e", "f"]
  cluster.lose_disk("a")
  expect electable(cluster) == ["c", "d", "e", "f"]
}
