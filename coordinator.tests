import ./tests/helpers {
  a_leaving, elected, leading, replicate, trio, trio_and_learner, without_a, without_c,
}

test "a dead voter is replaced in three changes" {
  var coordinator = leading(trio(), "b")
  stops = [
    trio_and_learner(),
    Configuration(["a", "b", "d"], outgoing: ["a", "b", "c"]),
    Configuration(["a", "b", "d"]),
  ]

  for at, stop in stops {
    expect coordinator.next_step(without_c()) == :propose(stop)
    replicate(edit coordinator, "b d", 42 + at)
    expect coordinator.next_step(without_c()) == :wait(:uncommitted_change)
    coordinator.report_committed(stop, 42 + at)
  }

  expect "{coordinator.next_step(without_c())}" == "done"
}

test "a new leader commits an entry of its own before it does anything" {
  var coordinator = elected(trio())
  replicate(edit coordinator, "b c", 40)
  expect coordinator.next_step(without_c()) == :wait(:new_leader)
  expect coordinator.next_step(Goal(["a", "b", "c"])) == :wait(:new_leader)
  replicate(edit coordinator, "b c", 41)
  coordinator.report_commit_index(34)
  expect "{coordinator.next_step(without_c())}" == "propose voters a, b, c; learners d"
}

test "a coordinator that's made during a term waits for the change that's in the log" {
  var coordinator = elected(trio_and_learner(), latest_at: 43)
  replicate(edit coordinator, "b c d", 42)
  expect coordinator.next_step(without_c()) == :wait(:uncommitted_change)
  replicate(edit coordinator, "b c d", 43)
  expect coordinator.next_step(without_c()) is :propose(_)
}

test "a new goal doesn't allow a second change" {
  var coordinator = leading(trio(), "b c")
  expect coordinator.next_step(without_c()) is :propose(_)
  expect coordinator.next_step(Goal(["a", "b", "c"])) == :wait(:uncommitted_change)
}

test "a proposal that the log refused is made again" {
  var coordinator = leading(trio(), "b c")
  expect coordinator.next_step(without_c()) == :propose(trio_and_learner())
  coordinator.report_not_appended()
  expect coordinator.next_step(without_c()) == :propose(trio_and_learner())
}

test "an old entry isn't mistaken for the proposal that it equals" {
  var coordinator = leading(trio(), "b c")
  expect coordinator.next_step(without_c()) == :propose(trio_and_learner())
  coordinator.report_committed(trio_and_learner(), each(36..40))
  coordinator.report_committed(trio(), 40)
  expect coordinator.next_step(without_c()) == :wait(:uncommitted_change)
}

test "a change that was undone and is proposed again isn't ended by its first entry" {
  var coordinator = leading(trio(), "b c")
  expect coordinator.next_step(without_c()) == :propose(trio_and_learner())
  coordinator.report_committed(trio_and_learner(), 42)
  replicate(edit coordinator, "b c", 42)
  expect coordinator.next_step(Goal(["a", "b", "c"])) == :propose(trio())
  coordinator.report_committed(trio(), 51)
  replicate(edit coordinator, "b c d", 51)
  expect coordinator.next_step(without_c()) == :propose(trio_and_learner())

  coordinator.report_committed(trio_and_learner(), 42)
  expect coordinator.next_step(without_c()) == :wait(:uncommitted_change)
  coordinator.report_committed(trio_and_learner(), 52)
  replicate(edit coordinator, "b c d", 52)
  expect "{coordinator.next_step(without_c())}" == "propose voters a, b, c -> a, b, d"
}

test "an entry that had committed before a proposal was made isn't mistaken for it" {
  index = each(38, 41, 42)
  var coordinator = leading(trio(), "b c d", latest_at: 36)
  replicate(edit coordinator, "b c d", 42)
  expect coordinator.next_step(without_c()) == :propose(trio_and_learner())
  coordinator.report_committed(trio_and_learner(), index)
  expect coordinator.next_step(without_c()) == :wait(:unexpected_change(index))
}

test "a configuration that the coordinator didn't propose stops it for good" {
  index = each(36, 38, 42)
  var coordinator = leading(trio(), "b c", latest_at: 36)
  if each(false, true) { _ = coordinator.next_step(without_c()) }
  coordinator.report_committed(Configuration(["a", "z"]), index)
  coordinator.report_not_appended()
  coordinator.report_committed(trio_and_learner(), 43)
  expect coordinator.next_step(without_c()) == :wait(:unexpected_change(index))
}

test "a later entry that the coordinator didn't propose stops it, even if it changes nothing" {
  var coordinator = leading(trio(), "b c")
  coordinator.report_committed(trio(), 42)
  expect coordinator.next_step(without_c()) == :wait(:unexpected_change(42))
}

test "the change pauses while a majority is down, and then goes on" {
  var coordinator = leading(trio(), "b")
  coordinator.report_health("b", false)
  expect "{coordinator.next_step(without_c())}"
    == "no healthy majority of a, b, c (not healthy: b, c)"
  coordinator.report_health("b", true)
  expect coordinator.next_step(without_c()) is :propose(_)
}

test "a group that's at its goal is only done while its leader has a quorum" {
  goal = Goal(["a", "b", "c"])
  var coordinator = leading(trio(), "b")
  coordinator.report_health("b", false)
  expect "{coordinator.next_step(goal)}" == "no healthy majority of a, b, c (not healthy: b, c)"
  coordinator.report_health("c", true)
  expect "{coordinator.next_step(goal)}" == "waiting for c to catch up"
  coordinator.report_progress("c", 41)
  expect "{coordinator.next_step(goal)}" == "done"
}

test "a read replica that's down or behind holds up no step" {
  goal = Goal(["a", "b", "d"], ["r"])
  var coordinator = leading(Configuration(["a", "b", "c"], ["r"]), "b")
  coordinator.report_health("r", each(false, true))
  stops = [
    Configuration(["a", "b", "c"], ["d", "r"]),
    Configuration(["a", "b", "d"], ["r"], outgoing: ["a", "b", "c"]),
    Configuration(["a", "b", "d"], ["r"]),
  ]

  for at, stop in stops {
    expect coordinator.next_step(goal) == :propose(stop)
    replicate(edit coordinator, "b d", 42 + at)
    coordinator.report_committed(stop, 42 + at)
  }

  expect coordinator.next_step(goal) == :done
}

test "a leader that's reported unhealthy doesn't count toward a quorum" {
  var coordinator = leading(trio(), "b")
  coordinator.report_health("a", false)
  expect coordinator.next_step(without_c()) is :wait(:no_quorum(_, _))
}

test "a group isn't shrunk to voters that are down" {
  var coordinator = leading(trio(), "b")
  expect "{coordinator.next_step(Goal(["a", "c"]))}"
    == "no healthy majority of a, c (not healthy: c)"
}

test "a learner may be max_lag entries behind, and no more" {
  var coordinator = leading(trio_and_learner(), "b d")
  replicate(edit coordinator, "b", 1000)
  coordinator.report_progress("d", 899)
  expect "{coordinator.next_step(without_c())}" == "waiting for d to catch up"
  coordinator.report_progress("d", 900)
  expect "{coordinator.next_step(without_c())}" == "propose voters a, b, c -> a, b, d"
}

test "a learner that has lost its disk isn't caught up, however short the log is" {
  var coordinator = leading(trio_and_learner(), "b d")
  coordinator.report_progress("d", each(0, 40))
  expect "{coordinator.next_step(without_c())}" == "waiting for d to catch up"
}

test "progress from before a member joined doesn't count" {
  var coordinator = leading(trio(), "b d")
  expect coordinator.next_step(without_c()) == :propose(trio_and_learner())
  coordinator.report_committed(trio_and_learner(), 42)
  coordinator.report_progress("b", 42)
  expect "{coordinator.next_step(without_c())}" == "waiting for d to catch up"
}

test "the largest index and lag don't overflow" {
  last = Int.max_value()
  var coordinator = Coordinator("a", trio_and_learner(), last, last, max_lag: each(0, 1 << 56))
  replicate(edit coordinator, "b d", last)
  expect coordinator.next_step(without_c()) is :propose(_)
}

test "a departing leader enters the joint stage, and hands over before it ends" {
  var coordinator = leading(trio_and_learner(), "b c d")
  expect coordinator.next_step(without_a()) == :propose(a_leaving())
  replicate(edit coordinator, "c d", 42)
  coordinator.report_committed(a_leaving(), 42)
  coordinator.report_progress("d", 43)
  expect "{coordinator.next_step(without_a())}" == "hand over to d"
  expect "{coordinator.next_step(without_a())}" == "waiting for d to take over"

  var successor = Coordinator("d", a_leaving(), latest_at: 42, term_start: 44)
  replicate(edit successor, "b c", 44)
  expect "{successor.next_step(without_a())}" == "propose voters b, c, d"
}

test "failed handoffs go around the members that are fit to lead" {
  var coordinator = leading(a_leaving(), "b c d")
  coordinator.report_health("c", false)
  for id in ["b", "d", "b", "d"] {
    expect coordinator.next_step(without_a()) == :hand_over(id)
    coordinator.report_handoff_failed()
  }
}

test "a member that comes back late isn't tried again while another is fit" {
  var coordinator = leading(a_leaving(), "b c d")
  coordinator.report_health("c", false)
  for id in ["b", "d", "b", "d", "b", "d"] {
    expect coordinator.next_step(without_a()) == :hand_over(id)
    coordinator.report_handoff_failed()
  }

  coordinator.report_health("c", true)
  for id in ["c", "b", "d", "c"] {
    expect coordinator.next_step(without_a()) == :hand_over(id)
    coordinator.report_handoff_failed()
  }
}

test "a failed successor isn't tried again for the log that its handoff sent it" {
  var coordinator = leading(a_leaving(), "b d")
  for at, id in ["b", "d", "b"] {
    expect coordinator.next_step(without_a()) == :hand_over(id)
    coordinator.report_progress(id, 42 + at)
    coordinator.report_handoff_failed()
  }
}

// How b, c and d are doing before a handoff, and which of them the goal keeps. An entry from 41 on
// is caught up.
type Held = Int where 40 <= it <= 43
data Condition { is_healthy: Bool, held: Held, is_in_goal: Bool }

test "nobody is tried again until every other fit member has had a turn" (
  rounds: List<[Condition; 3]>,
) {
  var coordinator = leading(a_leaving(), "b c d"), tried = List<Id>()
  for conditions in rounds {
    var fit = List<Id>(), wanted: List<Id> = ["e"]
    for at, id in ["b", "c", "d"] {
      condition = conditions[at]
      coordinator.report_health(id, condition.is_healthy)
      coordinator.report_progress(id, condition.held)
      if condition.is_healthy and condition.held >= 41 { fit.push(id) }
      if condition.is_in_goal { wanted.push(id) }
    }

    step = coordinator.next_step(Goal(wanted))
    expect (step is :hand_over(_)) == (fit.size >= 2)
    :hand_over(successor) = step else continue
    if tried.find_last_where(id => id == successor) is some(last_turn) {
      expect fit.all(id => tried[last_turn..].has(id))
    }

    tried.push(successor)
    coordinator.report_handoff_failed()
  }
}

test "the leader doesn't hand over to a member that's behind" {
  var coordinator = leading(a_leaving(), "b c d")
  coordinator.report_progress("b", 40)
  expect coordinator.next_step(without_a()) == :hand_over("c")
}

test "the leader doesn't hand over unless its successor could be elected" {
  var coordinator = leading(a_leaving(), "b")
  expect "{coordinator.next_step(without_a())}"
    == "no healthy majority of b, c, d (not healthy: c, d)"
}

test "a step waits for a quorum that's caught up, and not just healthy" {
  var proposing = leading(trio(), "b")
  proposing.report_progress("b", 40)
  expect "{proposing.next_step(without_c())}" == "waiting for b to catch up"

  var handing = leading(a_leaving(), "b d")
  handing.report_progress("d", 40)
  expect "{handing.next_step(without_a())}" == "waiting for d to catch up"
}

test "a successor that the latest goal keeps is preferred" {
  var coordinator = leading(a_leaving(), "b c d")
  expect coordinator.next_step(Goal(["d", "e"])) == :hand_over("d")
}

test "a successor's failures count before the goal, and the goal before its log" {
  var coordinator = leading(a_leaving(), "d c b")
  coordinator.report_progress("c", 43)
  for id in ["d", "c", "b", "d"] {
    expect coordinator.next_step(Goal(["d", "e"])) == :hand_over(id)
    coordinator.report_handoff_failed()
  }
}

test "a new voter hands back before the joint stage is undone" {
  var coordinator = leading(Configuration(["a"], outgoing: ["b"]), "b")
  expect coordinator.next_step(Goal(["b"])) == :hand_over("b")
}

test "a leader that has already lost its vote hands over before anything else" {
  var coordinator = leading(Configuration(["b", "c"]), "b c")
  expect coordinator.next_step(each(Goal(["b", "c"]), Goal(["a"]))) == :hand_over("b")
}

test "a configuration that the coordinator didn't propose stops it during a handoff" {
  index = each(36, 38, 42)
  var coordinator = leading(a_leaving(), "b c d", latest_at: 36)
  expect coordinator.next_step(without_a()) == :hand_over("b")
  coordinator.report_committed(trio(), index)
  coordinator.report_handoff_failed()
  expect coordinator.next_step(without_a()) == :wait(:unexpected_change(index))
}

test "a handoff is under way until it's reported failed, even if the successor goes down" {
  var coordinator = leading(a_leaving(), "b c d")
  expect coordinator.next_step(without_a()) == :hand_over("b")
  coordinator.report_health("b", false)
  coordinator.report_progress("b", 0)
  coordinator.report_committed(a_leaving(), 40)
  replicate(edit coordinator, "c d", 42)
  expect coordinator.next_step(without_a()) == :wait(:handing_over("b"))
  coordinator.report_handoff_failed()
  expect coordinator.next_step(without_a()) == :hand_over("c")
}

test "a report about one kind of step doesn't end the other kind" {
  var proposing = leading(trio(), "b c")
  expect proposing.next_step(without_a()) is :propose(_)
  proposing.report_handoff_failed()
  expect proposing.next_step(without_a()) == :wait(:uncommitted_change)

  var handing = leading(a_leaving(), "b c d")
  expect handing.next_step(without_a()) == :hand_over("b")
  handing.report_not_appended()
  expect handing.next_step(Goal(["a", "b", "c"])) == :wait(:handing_over("b"))
}

test "a group far larger than any real one is replaced whole" {
  before = List.filled_by(20_000, n => "old{n}")
  after = List.filled_by(20_000, n => "new{n}")
  var coordinator = Coordinator("old0", Configuration(before, after), latest_at: 1, term_start: 2)
  everyone = (before + after).join(" ")
  replicate(edit coordinator, everyone, 2)
  joint = Configuration(after, outgoing: before)
  expect coordinator.next_step(Goal(after)) == :propose(joint)
  replicate(edit coordinator, everyone, 3)
  coordinator.report_committed(joint, 3)
  expect coordinator.next_step(Goal(after)) == :hand_over("new0")
}
