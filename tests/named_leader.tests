// A goal that names its leader, as the user sees it.

import membership { Configuration, Coordinator, Goal, Id, Timing }
import ./helpers { a_leaving, elected, leading, led_by, replicate, step_at, trio, without_a }

test "a departing leader prefers the named member to one with a longer log" {
  (goal, successor) = each((without_a("d"), "d"), (without_a(none), "b"))
  var coordinator = leading(a_leaving(), "b c d")
  coordinator.report_progress("b", 45)
  expect coordinator.next_step(goal) == :hand_over(successor)
}

test "a departing leader doesn't wait for a named member that's unhealthy or behind" {
  var coordinator = leading(a_leaving(), "b c d")
  coordinator.report_progress("c", 45)
  if each(false, true) {
    coordinator.report_health("d", false)
  } else {
    coordinator.report_progress("d", 40)
  }

  expect coordinator.next_step(without_a("d")) == :hand_over("c")
}

test "a named member that never takes over doesn't hold up a change" {
  var coordinator = leading(a_leaving(), "b c d")
  for id in ["d", "b", "c", "d", "b", "c", "d", "b", "c", "d"] {
    expect coordinator.next_step(without_a("d")) == :hand_over(id)
    coordinator.report_handoff_failed()
  }
}

test "the named member isn't a successor unless the next configuration keeps its vote" {
  // z has a vote that it loses as the joint stage ends, and e has yet to get one.
  var coordinator =
    leading(Configuration(["b", "c", "d"], ["e"], outgoing: ["a", "b", "z"]), "b c d e z")
  expect coordinator.next_step(Goal(["c", "e", "z"], leader: each("e", "z"))) == :hand_over("c")
}

test "a leader that's named still hands over if the joint stage takes its vote" {
  var coordinator = leading(a_leaving(), "b c d")
  expect coordinator.next_step(Goal(["a", "c"], leader: "a")) == :hand_over("c")
}

test "leadership moves to the named member, and only its coordinator is done" {
  var coordinator = leading(trio(), "b c")
  expect coordinator.next_step(led_by("c")) == :hand_over("c")
  expect coordinator.next_step(led_by("c")) == :wait(:handing_over("c"))

  var successor = Coordinator("c", trio(), latest_at: 40, term_start: 42)
  expect successor.next_step(led_by("c")) == :wait(:new_leader)
  replicate(edit successor, "a b", 42)
  expect successor.next_step(led_by("c")) == :done
}

test "a leader is done at once if the goal names it, or nobody" {
  var coordinator = leading(trio(), "b c")
  expect coordinator.next_step(each(led_by("a"), led_by(none))) == :done
}

test "a named member that's unhealthy is waited for, until the name is dropped or changed" {
  var coordinator = leading(trio(), "b c")
  coordinator.report_health("c", false)
  coordinator.report_progress("c", each(41, 0))
  expect coordinator.next_step(led_by("c")) == :wait(:unfit_to_lead("c", :unhealthy))
  expect coordinator.next_step(led_by(none)) == :done
  expect coordinator.next_step(led_by("b")) == :hand_over("b")
}

test "a named member that's behind is waited for" {
  var coordinator = leading(trio(), "b c")
  replicate(edit coordinator, "b", 500)
  coordinator.report_progress("c", 399)
  expect coordinator.next_step(led_by("c")) == :wait(:unfit_to_lead("c", :behind))
  coordinator.report_progress("c", 400)
  expect coordinator.next_step(led_by("c")) == :hand_over("c")
}

test "the other reasons for not being done come before the named member's" {
  var coordinator = Coordinator("a", trio(), latest_at: 42, term_start: 41)
  expect coordinator.next_step(led_by("c")) == :wait(:new_leader)
  coordinator.report_commit_index(41)
  expect coordinator.next_step(led_by("c")) == :wait(:uncommitted_change)
  coordinator.report_commit_index(42)
  expect coordinator.next_step(led_by("c")) is :wait(:no_quorum(_, _))
  coordinator.report_health("b", true)
  expect "{coordinator.next_step(led_by("c"))}" == "waiting for b to catch up"
  coordinator.report_progress("b", 42)
  expect "{coordinator.next_step(led_by("c"))}" == "c, which is to lead, isn't healthy"
  coordinator.report_committed(a_leaving(), 43)
  expect coordinator.next_step(led_by("c")) == :wait(:unexpected_change(43))
}

test "a change goes on without the named member, which takes over once it's back" {
  goal = without_a("d")
  var coordinator = leading(a_leaving(), "b c d")
  coordinator.report_progress("b", 45)
  coordinator.report_health("d", false)
  expect coordinator.next_step(goal) == :hand_over("b")

  var successor = Coordinator("b", a_leaving(), latest_at: 40, term_start: 46)
  replicate(edit successor, "a c", 46)
  expect successor.next_step(goal) == :propose(Configuration(["b", "c", "d"]))
  successor.report_committed(Configuration(["b", "c", "d"]), 47)
  replicate(edit successor, "c", 47)
  expect successor.next_step(goal) == :wait(:unfit_to_lead("d", :unhealthy))
  replicate(edit successor, "d", 47)
  expect successor.next_step(goal) == :hand_over("d")
}

test "a leader that keeps its vote finishes the change before it hands over" {
  goal = Goal(["a", "b", "d"], leader: "b")
  var coordinator = leading(Configuration(["a", "b", "c"], ["d"]), "b c d")
  stops = [
    Configuration(["a", "b", "d"], outgoing: ["a", "b", "c"]),
    Configuration(["a", "b", "d"]),
  ]
  for at, stop in stops {
    expect coordinator.next_step(goal) == :propose(stop)
    coordinator.report_committed(stop, 42 + at)
    replicate(edit coordinator, "b c d", 42 + at)
  }

  expect coordinator.next_step(goal) == :hand_over("b")
}

// Expects a handoff to the named member this many times, and reports that each one failed.
fn fail_handoffs(edit coordinator: Coordinator, named: Id, times: Int) {
  for _ in 0..times {
    expect coordinator.next_step(led_by(named)) == :hand_over(named)
    coordinator.report_handoff_failed()
  }
}

test "at the goal no other member will do, and the named one gets three handoffs" {
  var coordinator = leading(trio(), "b c")
  for _ in 0..2 {
    fail_handoffs(edit coordinator, "c", 3)
    for _ in 0..1000 {
      expect coordinator.next_step(led_by("c")) == :wait(:not_taken_over("c"))
    }

    coordinator.report_health("c", false)
    expect coordinator.next_step(led_by("c")) == :wait(:unfit_to_lead("c", :unhealthy))
    coordinator.report_health("c", true)
    coordinator.report_progress("c", 40)
    expect coordinator.next_step(led_by("c")) == :wait(:unfit_to_lead("c", :behind))
    coordinator.report_progress("c", 41)
    expect coordinator.next_step(led_by("c")) == :wait(:not_taken_over("c"))
    expect coordinator.next_step(led_by(none)) == :done
  }
}

test "the count starts again at any asking that doesn't name the member, whatever its answer" {
  var coordinator = leading(trio(), "b c")
  fail_handoffs(edit coordinator, "c", 2)
  expect coordinator.next_step(led_by("c")) == :hand_over("c")
  goal = each(led_by("a"), led_by("b"), led_by(none))
  expect coordinator.next_step(goal) == :wait(:handing_over("c"))
  coordinator.report_handoff_failed()
  fail_handoffs(edit coordinator, "c", 3)
  expect coordinator.next_step(led_by("c")) == :wait(:not_taken_over("c"))
}

test "each member that's named in turn gets three handoffs, and then the first gets more" {
  var coordinator = leading(trio(), "b c")
  for named in ["c", "b"] {
    fail_handoffs(edit coordinator, named, 3)
    expect coordinator.next_step(led_by(named)) == :wait(:not_taken_over(named))
  }

  expect coordinator.next_step(led_by("c")) == :hand_over("c")
}

test "a lost majority is reported before a member that hasn't taken over, and keeps the count" {
  goal = Goal(["a", "b", "c", "d"], leader: "c")
  var coordinator = leading(Configuration(["a", "b", "c", "d"]), "b c d")
  for _ in 0..3 {
    expect coordinator.next_step(goal) == :hand_over("c")
    coordinator.report_handoff_failed()
  }

  for id in ["b", "d"] { coordinator.report_health(id, false) }
  expect "{coordinator.next_step(goal)}" == "no healthy majority of a, b, c, d (not healthy: b, d)"
  coordinator.report_health("b", true)
  expect coordinator.next_step(goal) == :wait(:not_taken_over("c"))
}

test "the count lasts through a change of members that keeps the name" {
  goal = Goal(["a", "b", "c"], ["r"], leader: "c")
  with_replica = Configuration(["a", "b", "c"], ["r"])
  var coordinator = leading(trio(), "b c")
  fail_handoffs(edit coordinator, "c", 3)
  expect coordinator.next_step(goal) == :propose(with_replica)
  coordinator.report_committed(with_replica, 42)
  replicate(edit coordinator, "b c", 42)
  expect coordinator.next_step(goal) == :wait(:not_taken_over("c"))
}

test "a departing leader's handoffs don't count, and aren't limited by those that do" {
  leaving = Configuration(["c"], outgoing: ["a", "b", "c"])
  earlier = each(0..=3)
  var coordinator = leading(trio(), "b c")
  fail_handoffs(edit coordinator, "c", earlier)
  expect coordinator.next_step(Goal(["c"], leader: "c")) == :propose(leaving)
  coordinator.report_committed(leaving, 42)
  replicate(edit coordinator, "b c", 42)
  for _ in 0..10 {
    expect coordinator.next_step(Goal(["c"], leader: "c")) == :hand_over("c")
    coordinator.report_handoff_failed()
  }

  expect coordinator.next_step(led_by("c")) == :propose(trio())
  coordinator.report_committed(trio(), 43)
  replicate(edit coordinator, "b c", 43)
  fail_handoffs(edit coordinator, "c", 3 - earlier)
  expect coordinator.next_step(led_by("c")) == :wait(:not_taken_over("c"))
}

test "a leader that has no vote has no limit, even at the goal" {
  var coordinator = leading(Configuration(["c"], ["a"]), "c")
  for _ in 0..10 {
    expect coordinator.next_step(Goal(["c"], ["a"], leader: "c")) == :hand_over("c")
    coordinator.report_handoff_failed()
  }
}

test "a handoff that's under way isn't ended by changing or dropping the name" {
  var coordinator = leading(trio(), "b c")
  expect coordinator.next_step(led_by("c")) == :hand_over("c")
  goal = each(led_by("a"), led_by("b"), led_by(none))
  expect coordinator.next_step(goal) == :wait(:handing_over("c"))
}

test "a leader that has no vote doesn't wait for the named member, even at the goal" {
  goal = Goal(["b", "c", "d"], ["a"], leader: "d")
  (is_healthy, successor) = each((true, "d"), (false, "b"))
  var coordinator = leading(Configuration(["b", "c", "d"], ["a"]), "b c d")
  coordinator.report_health("d", is_healthy)
  expect coordinator.next_step(goal) == :hand_over(successor)
}

test "with timing, a handoff to the named member has a limit and a rest, and silence counts" {
  var coordinator = leading(trio(), "b c", Timing())
  expect coordinator.next_step(led_by("c")) == :hand_over("c")
  coordinator.report_time(1000)
  expect coordinator.next_step(led_by("c")) == :give_up("c")
  expect coordinator.next_step(led_by("c")) == :wait(:resting(6000))
  expect coordinator.next_step(led_by("b")) == :wait(:resting(6000))
  expect coordinator.next_step(led_by("a")) == :done

  coordinator.report_time(5999)
  replicate(edit coordinator, "b", 41)
  expect coordinator.next_step(led_by("c")) == :wait(:unfit_to_lead("c", :unhealthy))
  replicate(edit coordinator, "c", 41)
  expect coordinator.next_step(led_by("c")) == :wait(:resting(6000))
  coordinator.report_time(6000)
  expect coordinator.next_step(led_by("c")) == :hand_over("c")
}

test "with timing, the rest starts when a handoff is given up, however long past its limit" {
  var coordinator = elected(trio(), Timing())
  expect step_at(edit coordinator, 0, led_by("c")) == :hand_over("c")
  expect step_at(edit coordinator, 30_000, led_by("c")) == :give_up("c")
  expect step_at(edit coordinator, 30_000, led_by("c")) == :wait(:resting(35_000))
  expect step_at(edit coordinator, 35_000, led_by("c")) == :hand_over("c")
}

test "with timing, the third failure ends the handoffs, and its rest still holds for another" {
  var coordinator = leading(trio(), "b c", Timing())
  for (start, next) in [(0, 6000), (6000, 17_000), (17_000, 19_000)] {
    expect step_at(edit coordinator, start, led_by("c")) == :hand_over("c")
    expect step_at(edit coordinator, start + 1000, led_by("c")) == :give_up("c")
    for now in start + 2000..next by 1000 {
      expect step_at(edit coordinator, now, led_by("c")) == :wait(:resting(next))
    }
  }

  if each(true, false) {
    for now in 19_000..=3_600_000 by 1000 {
      expect step_at(edit coordinator, now, led_by("c")) == :wait(:not_taken_over("c"))
    }
  } else {
    for now in 19_000..38_000 by 1000 {
      expect step_at(edit coordinator, now, led_by("b")) == :wait(:resting(38_000))
    }

    expect step_at(edit coordinator, 38_000, led_by("b")) == :hand_over("b")
  }
}

test "in a group far larger than any real one, the last voter can be named" {
  voters = List.filled_by(40_000, n => "v{n}")
  goal = Goal(voters, leader: "v39999")
  var departing = leading(Configuration(voters, outgoing: ["a"]), voters.join(" "))
  expect departing.next_step(goal) == :hand_over("v39999")

  var staying = leading(Configuration(["a"] + voters), voters.join(" "))
  expect staying.next_step(Goal(["a"] + voters, leader: "v39999")) == :hand_over("v39999")
}
