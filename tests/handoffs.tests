// Who succeeds a departing leader, how long a handoff lasts, and the rest after one that fails.

import membership { Configuration, Coordinator, Goal, Id, Step, Timing }
import ./helpers {
  a_leaving, elected, expect_throughout, ids, leading, only_b_stays, replicate, step_at, trio,
  trio_and_learner, without_a,
}

test "a departing leader enters the joint stage, and hands over before it ends" {
  var coordinator = leading(trio_and_learner(), "b c d")
  expect coordinator.next_step(without_a()) == :propose(a_leaving())
  replicate(edit coordinator, "c d", 42)
  coordinator.report_committed(a_leaving(), 42)
  coordinator.report_progress("d", 43)
  expect "{coordinator.next_step(without_a())}" == "hand over to d"
  expect "{coordinator.next_step(without_a())}" == "waiting for d to take over"

  var successor = Coordinator("d", a_leaving(), latest_at: 42, term_start: 44)
  replicate(edit successor, "b c", 44)
  expect "{successor.next_step(without_a())}" == "propose voters b, c, d"
}

test "a new voter hands back before the joint stage is undone" {
  var coordinator = leading(Configuration(["a"], outgoing: ["b"]), "b")
  expect coordinator.next_step(Goal(["b"])) == :hand_over("b")
}

test "a leader that has already lost its vote hands over before anything else" {
  var coordinator = leading(Configuration(["b", "c"]), "b c")
  expect coordinator.next_step(each(Goal(["b", "c"]), Goal(["a"]))) == :hand_over("b")
}

test "the leader doesn't hand over to a member that's behind" {
  var coordinator = leading(a_leaving(), "b c d")
  coordinator.report_progress("b", 40)
  expect coordinator.next_step(without_a()) == :hand_over("c")
}

test "the leader doesn't hand over unless its successor could be elected" {
  var coordinator = leading(a_leaving(), "b")
  expect "{coordinator.next_step(without_a())}"
    == "no healthy majority of b, c, d (not healthy: c, d)"
}

test "a successor that the latest goal keeps is preferred" {
  var coordinator = leading(a_leaving(), "b c d")
  expect coordinator.next_step(Goal(["d", "e"])) == :hand_over("d")
}

test "a successor's failures count before the goal, and the goal before its log" {
  var coordinator = leading(a_leaving(), "d c b")
  coordinator.report_progress("c", 43)
  for id in ["d", "c", "b", "d"] {
    expect coordinator.next_step(Goal(["d", "e"])) == :hand_over(id)
    coordinator.report_handoff_failed()
  }
}

test "failed handoffs go around the members that are fit to lead" {
  var coordinator = leading(a_leaving(), "b c d")
  coordinator.report_health("c", false)
  for id in ["b", "d", "b", "d"] {
    expect coordinator.next_step(without_a()) == :hand_over(id)
    coordinator.report_handoff_failed()
  }
}

test "a member that comes back late isn't tried again while another is fit" {
  var coordinator = leading(a_leaving(), "b c d")
  coordinator.report_health("c", false)
  for id in ["b", "d", "b", "d", "b", "d"] {
    expect coordinator.next_step(without_a()) == :hand_over(id)
    coordinator.report_handoff_failed()
  }

  coordinator.report_health("c", true)
  for id in ["c", "b", "d", "c"] {
    expect coordinator.next_step(without_a()) == :hand_over(id)
    coordinator.report_handoff_failed()
  }
}

test "a failed successor isn't tried again for the log that its handoff sent it" {
  var coordinator = leading(a_leaving(), "b d")
  for at, id in ["b", "d", "b"] {
    expect coordinator.next_step(without_a()) == :hand_over(id)
    coordinator.report_progress(id, 42 + at)
    coordinator.report_handoff_failed()
  }
}

// How b, c and d are doing before a handoff, and which of them the goal keeps. An entry from 41 on
// is caught up.
type Held = Int where 40 <= it <= 43
data Condition { is_healthy: Bool, held: Held, is_in_goal: Bool }

test "nobody is tried again until every other fit member has had a turn" (
  rounds: List<[Condition; 3]>,
) {
  var coordinator = leading(a_leaving(), "b c d"), tried = List<Id>()
  for conditions in rounds {
    var fit = List<Id>(), wanted: List<Id> = ["e"]
    for at, id in ["b", "c", "d"] {
      condition = conditions[at]
      coordinator.report_health(id, condition.is_healthy)
      coordinator.report_progress(id, condition.held)
      if condition.is_healthy and condition.held >= 41 { fit.push(id) }
      if condition.is_in_goal { wanted.push(id) }
    }

    step = coordinator.next_step(Goal(wanted))
    expect (step is :hand_over(_)) == (fit.size >= 2)
    :hand_over(successor) = step else continue
    if tried.find_last_where(id => id == successor) is some(last_turn) {
      expect fit.all(id => tried[last_turn..].has(id))
    }

    tried.push(successor)
    coordinator.report_handoff_failed()
  }
}

test "a handoff is under way until it's reported failed, even if the successor goes down" {
  var coordinator = leading(a_leaving(), "b c d")
  expect coordinator.next_step(without_a()) == :hand_over("b")
  coordinator.report_health("b", false)
  coordinator.report_progress("b", 0)
  coordinator.report_committed(a_leaving(), 40)
  replicate(edit coordinator, "c d", 42)
  expect coordinator.next_step(without_a()) == :wait(:handing_over("b"))
  coordinator.report_handoff_failed()
  expect coordinator.next_step(without_a()) == :hand_over("c")
}

// A handoff to b began at time 0.
fn handing_over() -> Coordinator {
  var coordinator = elected(only_b_stays(), Timing())
  expect step_at(edit coordinator, 0, Goal(["b"])) == :hand_over("b")
  coordinator
}

test "a handoff is given up once, when it has lasted the limit" {
  var coordinator = handing_over()
  expect step_at(edit coordinator, 999, Goal(["b"])) == :wait(:handing_over("b"))
  expect step_at(edit coordinator, 1000, Goal(["b"])) == :give_up("b")
  expect coordinator.next_step(Goal(["b"])) == :wait(:resting(6000))
  coordinator.report_handoff_failed()
  expect coordinator.next_step(Goal(["b"])) == :wait(:resting(6000))
  expect "{Step.give_up("b")}" == "give up the handoff to b, and take writes again"
}

test "giving up needs no quorum" {
  var coordinator = handing_over()
  coordinator.report_time(2000)
  expect coordinator.next_step(Goal(["b"])) == :give_up("b")
  expect coordinator.next_step(Goal(["b"])) == :wait(:no_quorum(ids("a b c"), ids("b c")))
}

test "a successor that was given up goes to the back of the line" {
  goal = Goal(["b", "c"])
  var coordinator = elected(Configuration(["b", "c"], outgoing: ["a"]), Timing())
  for turn, id in ["b", "c", "b"] {
    expect step_at(edit coordinator, turn * 100_000, goal) == :hand_over(id)
    expect step_at(edit coordinator, turn * 100_000 + 1000, goal) == :give_up(id)
  }
}

test "the rest doubles with each failure, up to eight times the setting" {
  var coordinator = handing_over(), began = 0
  for next in [6000, 17_000, 38_000, 79_000, 120_000] {
    expect step_at(edit coordinator, began + 1000, Goal(["b"])) == :give_up("b")
    if began == 0 and each(false, true) { coordinator.report_handoff_failed() }
    expect_throughout(edit coordinator, began + 1000, next - 1, Goal(["b"]), :wait(:resting(next)))
    expect step_at(edit coordinator, next - 1, Goal(["b"])) == :wait(:resting(next))
    expect step_at(edit coordinator, next, Goal(["b"])) == :hand_over("b")
    began = next
  }
}

test "a handoff that's reported failed starts a rest too, and isn't given up" {
  failed_at = each(300, 1500)
  var coordinator = handing_over()
  coordinator.report_time(failed_at)
  coordinator.report_handoff_failed()
  expect step_at(edit coordinator, 2000, Goal(["b"])) == :wait(:resting(failed_at + 5000))
}

test "a rest holds up no other step" {
  goal = Goal(["a", "b", "c"])
  var coordinator = handing_over()
  expect step_at(edit coordinator, 1000, Goal(["b"])) == :give_up("b")
  expect step_at(edit coordinator, 2000, goal) == :propose(trio())
  coordinator.report_committed(trio(), 42)
  expect step_at(edit coordinator, 3000, goal, index: 42) == :done
}

test "the earliest and latest times and the longest settings don't overflow a limit or a rest" {
  (first, last) = (Int.min_value(), Int.max_value())
  timing = Timing(last, steady_time: last - 1, patience: last, handoff_limit: last, rest: last)
  var handing = elected(only_b_stays(), timing, now: first)
  expect step_at(edit handing, first, Goal(["b"])) == :hand_over("b")
  expect step_at(edit handing, -1, Goal(["b"])) == :give_up("b")
  expect step_at(edit handing, last - 1, Goal(["b"])) == :hand_over("b")
  expect step_at(edit handing, last, Goal(["b"])) == :wait(:handing_over("b"))
  handing.report_handoff_failed()
  expect handing.next_step(Goal(["b"])) == :wait(:resting(3 * i128(last)))
}
