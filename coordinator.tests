fn trio() -> Configuration { Configuration(["a", "b", "c"]) }
fn trio_and_learner() -> Configuration { Configuration(["a", "b", "c"], ["d"]) }
fn without_c() -> Goal { Goal(["a", "b", "d"]) }

// Reports that these members are healthy and hold everything up to an entry, which has committed.
fn Coordinator.replicate(edit self, names: Str, index: Index) {
  for id in names.words() {
    @report_health(id, true)
    @report_progress(id, index)
  }

  @report_commit_index(index)
}

// The leader is a, whose term began at entry 10. These members have that entry.
fn leading(latest: Configuration, names: Str) -> Coordinator {
  var coordinator = Coordinator("a", latest, latest_at: 5, term_start: 10)
  coordinator.replicate(names, 10)
  coordinator
}

fn Coordinator.says(edit self, goal: Goal) -> Text { "{@next_step(goal)}" }

test "a dead voter is replaced in three changes" {
  var coordinator = leading(trio(), "b")
  stops = [
    trio_and_learner(),
    Configuration(["a", "b", "d"], outgoing: ["a", "b", "c"]),
    Configuration(["a", "b", "d"]),
  ]

  for at, stop in stops {
    expect coordinator.next_step(without_c()) == :propose(stop)
    coordinator.replicate("b d", 11 + at)
    expect coordinator.next_step(without_c()) == :wait(:uncommitted_change)
    coordinator.report_committed(stop, 11 + at)
  }

  expect coordinator.says(without_c()) == "done"
}

test "a new leader commits an entry of its own before it does anything" {
  var coordinator = Coordinator("a", trio(), latest_at: 5, term_start: 10)
  coordinator.replicate("b c", 9)
  expect coordinator.next_step(without_c()) == :wait(:new_leader)
  expect coordinator.next_step(Goal(["a", "b", "c"])) == :wait(:new_leader)
  coordinator.replicate("b c", 10)
  coordinator.report_commit_index(3)
  expect coordinator.says(without_c()) == "propose voters a, b, c; learners d"
}

test "a coordinator that's made during a term waits for the change that's in the log" {
  var coordinator = Coordinator("a", trio_and_learner(), latest_at: 12, term_start: 10)
  coordinator.replicate("b c d", 11)
  expect coordinator.next_step(without_c()) == :wait(:uncommitted_change)
  coordinator.replicate("b c d", 12)
  expect coordinator.next_step(without_c()) is :propose(_)
}

test "a new goal doesn't allow a second change" {
  var coordinator = leading(trio(), "b c")
  expect coordinator.next_step(without_c()) is :propose(_)
  expect coordinator.next_step(Goal(["a", "b", "c"])) == :wait(:uncommitted_change)
}

test "a proposal that the log refused is made again" {
  var coordinator = leading(trio(), "b c")
  expect coordinator.next_step(without_c()) == :propose(trio_and_learner())
  coordinator.report_not_appended()
  expect coordinator.next_step(without_c()) == :propose(trio_and_learner())
}

test "an old entry isn't mistaken for the proposal that it equals" {
  var coordinator = leading(trio(), "b c")
  expect coordinator.next_step(without_c()) == :propose(trio_and_learner())
  coordinator.report_committed(trio_and_learner(), each(1..5))
  coordinator.report_committed(trio(), 5)
  expect coordinator.next_step(without_c()) == :wait(:uncommitted_change)
}

test "a change that was undone and is proposed again isn't ended by its first entry" {
  var coordinator = leading(trio(), "b c")
  expect coordinator.next_step(without_c()) == :propose(trio_and_learner())
  coordinator.report_committed(trio_and_learner(), 11)
  coordinator.replicate("b c", 11)
  expect coordinator.next_step(Goal(["a", "b", "c"])) == :propose(trio())
  coordinator.report_committed(trio(), 20)
  coordinator.replicate("b c d", 20)
  expect coordinator.next_step(without_c()) == :propose(trio_and_learner())

  coordinator.report_committed(trio_and_learner(), 11)
  expect coordinator.next_step(without_c()) == :wait(:uncommitted_change)
  coordinator.report_committed(trio_and_learner(), 21)
  coordinator.replicate("b c d", 21)
  expect coordinator.says(without_c()) == "propose voters a, b, c -> a, b, d"
}

test "an entry that had committed before a proposal was made isn't mistaken for it" {
  index = each(7, 10, 11)
  var coordinator = leading(trio(), "b c d")
  coordinator.replicate("b c d", 11)
  expect coordinator.next_step(without_c()) == :propose(trio_and_learner())
  coordinator.report_committed(trio_and_learner(), index)
  expect coordinator.next_step(without_c()) == :wait(:unexpected_change(index))
}

test "a configuration that the coordinator didn't propose stops it for good" {
  index = each(5, 7, 11)
  var coordinator = leading(trio(), "b c")
  if each(false, true) { _ = coordinator.next_step(without_c()) }
  coordinator.report_committed(Configuration(["a", "z"]), index)
  coordinator.report_not_appended()
  coordinator.report_committed(trio_and_learner(), 12)
  expect coordinator.next_step(without_c()) == :wait(:unexpected_change(index))
}

test "a later entry that the coordinator didn't propose stops it, even if it changes nothing" {
  var coordinator = leading(trio(), "b c")
  coordinator.report_committed(trio(), 11)
  expect coordinator.next_step(without_c()) == :wait(:unexpected_change(11))
}

test "the change pauses while a majority is down, and then goes on" {
  var coordinator = leading(trio(), "b")
  coordinator.report_health("b", false)
  expect coordinator.says(without_c()) == "no healthy majority of a, b, c (not healthy: b, c)"
  coordinator.report_health("b", true)
  expect coordinator.next_step(without_c()) is :propose(_)
}

test "a group that's at its goal is only done while its leader has a quorum" {
  goal = Goal(["a", "b", "c"])
  var coordinator = leading(trio(), "b")
  coordinator.report_health("b", false)
  expect coordinator.says(goal) == "no healthy majority of a, b, c (not healthy: b, c)"
  coordinator.report_health("c", true)
  expect coordinator.says(goal) == "waiting for c to catch up"
  coordinator.report_progress("c", 10)
  expect coordinator.says(goal) == "done"
}

test "a read replica that's down or behind holds up no step" {
  goal = Goal(["a", "b", "d"], ["r"])
  var coordinator = leading(Configuration(["a", "b", "c"], ["r"]), "b")
  coordinator.report_health("r", each(false, true))
  stops = [
    Configuration(["a", "b", "c"], ["d", "r"]),
    Configuration(["a", "b", "d"], ["r"], outgoing: ["a", "b", "c"]),
    Configuration(["a", "b", "d"], ["r"]),
  ]

  for at, stop in stops {
    expect coordinator.next_step(goal) == :propose(stop)
    coordinator.replicate("b d", 11 + at)
    coordinator.report_committed(stop, 11 + at)
  }

  expect coordinator.next_step(goal) == :done
}

test "a leader that's reported unhealthy doesn't count toward a quorum" {
  var coordinator = leading(trio(), "b")
  coordinator.report_health("a", false)
  expect coordinator.next_step(without_c()) is :wait(:no_quorum(_, _))
}

test "a group isn't shrunk to voters that are down" {
  var coordinator = leading(trio(), "b")
  expect coordinator.says(Goal(["a", "c"])) == "no healthy majority of a, c (not healthy: c)"
}

test "a learner may be max_lag entries behind, and no more" {
  var coordinator = leading(trio_and_learner(), "b d")
  coordinator.replicate("b", 1000)
  coordinator.report_progress("d", 899)
  expect coordinator.says(without_c()) == "waiting for d to catch up"
  coordinator.report_progress("d", 900)
  expect coordinator.says(without_c()) == "propose voters a, b, c -> a, b, d"
}

test "a learner that has lost its disk isn't caught up, however short the log is" {
  var coordinator = leading(trio_and_learner(), "b d")
  coordinator.report_progress("d", each(0, 9))
  expect coordinator.says(without_c()) == "waiting for d to catch up"
}

test "progress from before a member joined doesn't count" {
  var coordinator = leading(trio(), "b d")
  expect coordinator.next_step(without_c()) == :propose(trio_and_learner())
  coordinator.report_committed(trio_and_learner(), 11)
  coordinator.report_progress("b", 11)
  expect coordinator.says(without_c()) == "waiting for d to catch up"
}

test "the largest index and lag don't overflow" {
  last = Int.max_value()
  var coordinator = Coordinator("a", trio_and_learner(), last, last, max_lag: each(0, 1 << 56))
  coordinator.replicate("b d", last)
  expect coordinator.next_step(without_c()) is :propose(_)
}

fn a_leaving() -> Configuration { Configuration(["b", "c", "d"], outgoing: ["a", "b", "c"]) }
fn without_a() -> Goal { Goal(["b", "c", "d"]) }

test "a departing leader enters the joint stage, and hands over before it ends" {
  var coordinator = leading(trio_and_learner(), "b c d")
  expect coordinator.next_step(without_a()) == :propose(a_leaving())
  coordinator.replicate("c d", 11)
  coordinator.report_committed(a_leaving(), 11)
  coordinator.report_progress("d", 12)
  expect coordinator.says(without_a()) == "hand over to d"
  expect coordinator.says(without_a()) == "waiting for d to take over"

  var successor = Coordinator("d", a_leaving(), latest_at: 11, term_start: 13)
  successor.replicate("b c", 13)
  expect successor.says(without_a()) == "propose voters b, c, d"
}

test "failed handoffs go around the members that are fit to lead" {
  var coordinator = leading(a_leaving(), "b c d")
  coordinator.report_health("c", false)
  for id in ["b", "d", "b", "d"] {
    expect coordinator.next_step(without_a()) == :hand_over(id)
    coordinator.report_handoff_failed()
  }
}

test "a member that comes back late isn't tried again while another is fit" {
  var coordinator = leading(a_leaving(), "b c d")
  coordinator.report_health("c", false)
  for id in ["b", "d", "b", "d", "b", "d"] {
    expect coordinator.next_step(without_a()) == :hand_over(id)
    coordinator.report_handoff_failed()
  }

  coordinator.report_health("c", true)
  for id in ["c", "b", "d", "c"] {
    expect coordinator.next_step(without_a()) == :hand_over(id)
    coordinator.report_handoff_failed()
  }
}

test "a failed successor isn't tried again for the log that its handoff sent it" {
  var coordinator = leading(a_leaving(), "b d")
  for at, id in ["b", "d", "b"] {
    expect coordinator.next_step(without_a()) == :hand_over(id)
    coordinator.report_progress(id, 11 + at)
    coordinator.report_handoff_failed()
  }
}

// How b, c and d are doing before a handoff, and which of them the goal keeps. An entry from 10 on
// is caught up.
type Held = Int where 9 <= it <= 12
data Condition { is_healthy: Bool, held: Held, is_in_goal: Bool }

test "nobody is tried again until every other fit member has had a turn" (
  rounds: List<[Condition; 3]>,
) {
  var coordinator = leading(a_leaving(), "b c d"), tried = List<Id>()
  for conditions in rounds {
    var fit = List<Id>(), wanted: List<Id> = ["e"]
    for at, id in ["b", "c", "d"] {
      condition = conditions[at]
      coordinator.report_health(id, condition.is_healthy)
      coordinator.report_progress(id, condition.held)
      if condition.is_healthy and condition.held >= 10 { fit.push(id) }
      if condition.is_in_goal { wanted.push(id) }
    }

    step = coordinator.next_step(Goal(wanted))
    expect (step is :hand_over(_)) == (fit.size >= 2)
    :hand_over(successor) = step else continue
    if tried.find_last_where(id => id == successor) is some(last_turn) {
      expect fit.all(id => tried[last_turn..].has(id))
    }

    tried.push(successor)
    coordinator.report_handoff_failed()
  }
}

test "the leader doesn't hand over to a member that's behind" {
  var coordinator = leading(a_leaving(), "b c d")
  coordinator.report_progress("b", 9)
  expect coordinator.next_step(without_a()) == :hand_over("c")
}

test "the leader doesn't hand over unless its successor could be elected" {
  var coordinator = leading(a_leaving(), "b")
  expect coordinator.says(without_a()) == "no healthy majority of b, c, d (not healthy: c, d)"
}

test "a step waits for a quorum that's caught up, and not just healthy" {
  var proposing = leading(trio(), "b")
  proposing.report_progress("b", 9)
  expect proposing.says(without_c()) == "waiting for b to catch up"

  var handing = leading(a_leaving(), "b d")
  handing.report_progress("d", 9)
  expect handing.says(without_a()) == "waiting for d to catch up"
}

test "a successor that the latest goal keeps is preferred" {
  var coordinator = leading(a_leaving(), "b c d")
  expect coordinator.next_step(Goal(["d", "e"])) == :hand_over("d")
}

test "a successor's failures count before the goal, and the goal before its log" {
  var coordinator = leading(a_leaving(), "d c b")
  coordinator.report_progress("c", 12)
  for id in ["d", "c", "b", "d"] {
    expect coordinator.next_step(Goal(["d", "e"])) == :hand_over(id)
    coordinator.report_handoff_failed()
  }
}

test "a new voter hands back before the joint stage is undone" {
  var coordinator = leading(Configuration(["a"], outgoing: ["b"]), "b")
  expect coordinator.next_step(Goal(["b"])) == :hand_over("b")
}

test "a leader that has already lost its vote hands over before anything else" {
  var coordinator = leading(Configuration(["b", "c"]), "b c")
  expect coordinator.next_step(each(Goal(["b", "c"]), Goal(["a"]))) == :hand_over("b")
}

test "a configuration that the coordinator didn't propose stops it during a handoff" {
  index = each(5, 7, 11)
  var coordinator = leading(a_leaving(), "b c d")
  expect coordinator.next_step(without_a()) == :hand_over("b")
  coordinator.report_committed(trio(), index)
  coordinator.report_handoff_failed()
  expect coordinator.next_step(without_a()) == :wait(:unexpected_change(index))
}

test "a handoff is under way until it's reported failed, even if the successor goes down" {
  var coordinator = leading(a_leaving(), "b c d")
  expect coordinator.next_step(without_a()) == :hand_over("b")
  coordinator.report_health("b", false)
  coordinator.report_progress("b", 0)
  coordinator.report_committed(a_leaving(), 5)
  coordinator.replicate("c d", 11)
  expect coordinator.next_step(without_a()) == :wait(:handing_over("b"))
  coordinator.report_handoff_failed()
  expect coordinator.next_step(without_a()) == :hand_over("c")
}

test "a report about one kind of step doesn't end the other kind" {
  var proposing = leading(trio(), "b c")
  expect proposing.next_step(without_a()) is :propose(_)
  proposing.report_handoff_failed()
  expect proposing.next_step(without_a()) == :wait(:uncommitted_change)

  var handing = leading(a_leaving(), "b c d")
  expect handing.next_step(without_a()) == :hand_over("b")
  handing.report_not_appended()
  expect handing.next_step(Goal(["a", "b", "c"])) == :wait(:handing_over("b"))
}

test "a group far larger than any real one is replaced whole" {
  before = List.filled_by(20_000, n => "old{n}")
  after = List.filled_by(20_000, n => "new{n}")
  var coordinator = Coordinator("old0", Configuration(before, after), latest_at: 1, term_start: 2)
  everyone = (before + after).join(" ")
  coordinator.replicate(everyone, 2)
  joint = Configuration(after, outgoing: before)
  expect coordinator.next_step(Goal(after)) == :propose(joint)
  coordinator.replicate(everyone, 3)
  coordinator.report_committed(joint, 3)
  expect coordinator.next_step(Goal(after)) == :hand_over("new0")
}
