import ./tests/helpers {
  a_leaving, elected, leading, replicate, trio, trio_and_learner, without_a, without_c,
}

test "a dead voter is replaced in three changes" {
  var coordinator = leading(trio(), "b")
  stops = [
    trio_and_learner(),
    Configuration(["a", "b", "d"], outgoing: ["a", "b", "c"]),
    Configuration(["a", "b", "d"]),
  ]

  for at, stop in stops {
    expect coordinator.next_step(without_c()) == :propose(stop)
    replicate(edit coordinator, "b d", 42 + at)
    expect coordinator.next_step(without_c()) == :wait(:uncommitted_change)
    coordinator.report_committed(stop, 42 + at)
  }

  expect "{coordinator.next_step(without_c())}" == "done"
}

test "a new leader commits an entry of its own before it does anything" {
  var coordinator = elected(trio())
  replicate(edit coordinator, "b c", 40)
  expect coordinator.next_step(without_c()) == :wait(:new_leader)
  expect coordinator.next_step(Goal(["a", "b", "c"])) == :wait(:new_leader)
  replicate(edit coordinator, "b c", 41)
  coordinator.report_commit_index(34)
  expect "{coordinator.next_step(without_c())}" == "propose voters a, b, c; learners d"
}

test "a coordinator that's made during a term waits for the change that's in the log" {
  var coordinator = elected(trio_and_learner(), latest_at: 43)
  replicate(edit coordinator, "b c d", 42)
  expect coordinator.next_step(without_c()) == :wait(:uncommitted_change)
  replicate(edit coordinator, "b c d", 43)
  expect coordinator.next_step(without_c()) is :propose(_)
}

test "a new goal doesn't allow a second change" {
  var coordinator = leading(trio(), "b c")
  expect coordinator.next_step(without_c()) is :propose(_)
  expect coordinator.next_step(Goal(["a", "b", "c"])) == :wait(:uncommitted_change)
}

test "a proposal that the log refused is made again" {
  var coordinator = leading(trio(), "b c")
  expect coordinator.next_step(without_c()) == :propose(trio_and_learner())
  coordinator.report_not_appended()
  expect coordinator.next_step(without_c()) == :propose(trio_and_learner())
}

test "an old entry isn't mistaken for the proposal that it equals" {
  var coordinator = leading(trio(), "b c")
  expect coordinator.next_step(without_c()) == :propose(trio_and_learner())
  coordinator.report_committed(trio_and_learner(), each(36..40))
  coordinator.report_committed(trio(), 40)
  expect coordinator.next_step(without_c()) == :wait(:uncommitted_change)
}

test "a change that was undone and is proposed again isn't ended by its first entry" {
  var coordinator = leading(trio(), "b c")
  expect coordinator.next_step(without_c()) == :propose(trio_and_learner())
  coordinator.report_committed(trio_and_learner(), 42)
  replicate(edit coordinator, "b c", 42)
  expect coordinator.next_step(Goal(["a", "b", "c"])) == :propose(trio())
  coordinator.report_committed(trio(), 51)
  replicate(edit coordinator, "b c d", 51)
  expect coordinator.next_step(without_c()) == :propose(trio_and_learner())

  coordinator.report_committed(trio_and_learner(), 42)
  expect coordinator.next_step(without_c()) == :wait(:uncommitted_change)
  coordinator.report_committed(trio_and_learner(), 52)
  replicate(edit coordinator, "b c d", 52)
  expect "{coordinator.next_step(without_c())}" == "propose voters a, b, c -> a, b, d"
}

test "the change pauses while a majority is down, and then goes on" {
  var coordinator = leading(trio(), "b")
  coordinator.report_health("b", false)
  expect "{coordinator.next_step(without_c())}"
    == "no healthy majority of a, b, c (not healthy: b, c)"
  coordinator.report_health("b", true)
  expect coordinator.next_step(without_c()) is :propose(_)
}

test "a group that's at its goal is only done while its leader has a quorum" {
  goal = Goal(["a", "b", "c"])
  var coordinator = leading(trio(), "b")
  coordinator.report_health("b", false)
  expect "{coordinator.next_step(goal)}" == "no healthy majority of a, b, c (not healthy: b, c)"
  coordinator.report_health("c", true)
  expect "{coordinator.next_step(goal)}" == "waiting for c to catch up"
  coordinator.report_progress("c", 41)
  expect "{coordinator.next_step(goal)}" == "done"
}

test "a read replica that's down or behind holds up no step" {
  goal = Goal(["a", "b", "d"], ["r"])
  var coordinator = leading(Configuration(["a", "b", "c"], ["r"]), "b")
  coordinator.report_health("r", each(false, true))
  stops = [
    Configuration(["a", "b", "c"], ["d", "r"]),
    Configuration(["a", "b", "d"], ["r"], outgoing: ["a", "b", "c"]),
    Configuration(["a", "b", "d"], ["r"]),
  ]

  for at, stop in stops {
    expect coordinator.next_step(goal) == :propose(stop)
    replicate(edit coordinator, "b d", 42 + at)
    coordinator.report_committed(stop, 42 + at)
  }

  expect coordinator.next_step(goal) == :done
}

test "a leader that's reported unhealthy doesn't count toward a quorum" {
  var coordinator = leading(trio(), "b")
  coordinator.report_health("a", false)
  expect coordinator.next_step(without_c()) is :wait(:no_quorum(_, _))
}

test "a group isn't shrunk to voters that are down" {
  var coordinator = leading(trio(), "b")
  expect "{coordinator.next_step(Goal(["a", "c"]))}"
    == "no healthy majority of a, c (not healthy: c)"
}

test "a learner may be max_lag entries behind, and no more" {
  var coordinator = leading(trio_and_learner(), "b d")
  replicate(edit coordinator, "b", 1000)
  coordinator.report_progress("d", 899)
  expect "{coordinator.next_step(without_c())}" == "waiting for d to catch up"
  coordinator.report_progress("d", 900)
  expect "{coordinator.next_step(without_c())}" == "propose voters a, b, c -> a, b, d"
}

test "a learner that has lost its disk isn't caught up, however short the log is" {
  var coordinator = leading(trio_and_learner(), "b d")
  coordinator.report_progress("d", each(0, 40))
  expect "{coordinator.next_step(without_c())}" == "waiting for d to catch up"
}

test "progress from before a member joined doesn't count" {
  var coordinator = leading(trio(), "b d")
  expect coordinator.next_step(without_c()) == :propose(trio_and_learner())
  coordinator.report_committed(trio_and_learner(), 42)
  coordinator.report_progress("b", 42)
  expect "{coordinator.next_step(without_c())}" == "waiting for d to catch up"
}

test "a step waits for a quorum that's caught up, and not just healthy" {
  var proposing = leading(trio(), "b")
  proposing.report_progress("b", 40)
  expect "{proposing.next_step(without_c())}" == "waiting for b to catch up"

  var handing = leading(a_leaving(), "b d")
  handing.report_progress("d", 40)
  expect "{handing.next_step(without_a())}" == "waiting for d to catch up"
}

test "a report about one kind of step doesn't end the other kind" {
  var proposing = leading(trio(), "b c")
  expect proposing.next_step(without_a()) is :propose(_)
  proposing.report_handoff_failed()
  expect proposing.next_step(without_a()) == :wait(:uncommitted_change)

  var handing = leading(a_leaving(), "b c d")
  expect handing.next_step(without_a()) == :hand_over("b")
  handing.report_not_appended()
  expect handing.next_step(Goal(["a", "b", "c"])) == :wait(:handing_over("b"))
}

test "the largest index and lag don't overflow" {
  last = Int.max_value()
  var coordinator = Coordinator("a", trio_and_learner(), last, last, max_lag: each(0, 1 << 56))
  replicate(edit coordinator, "b d", last)
  expect coordinator.next_step(without_c()) is :propose(_)
}

test "a group far larger than any real one is replaced whole" {
  before = List.filled_by(20_000, n => "old{n}")
  after = List.filled_by(20_000, n => "new{n}")
  var coordinator = Coordinator("old0", Configuration(before, after), latest_at: 1, term_start: 2)
  everyone = (before + after).join(" ")
  replicate(edit coordinator, everyone, 2)
  joint = Configuration(after, outgoing: before)
  expect coordinator.next_step(Goal(after)) == :propose(joint)
  replicate(edit coordinator, everyone, 3)
  coordinator.report_committed(joint, 3)
  expect coordinator.next_step(Goal(after)) == :hand_over("new0")
}
