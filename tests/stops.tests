// A configuration that the coordinator didn't propose stops it, whatever step is under way.

import membership { Configuration, Goal, Timing }
import ./helpers {
  a_leaving, elected, expect_throughout, leading, led_by, only_b_stays, replicate, step_at, trio,
  trio_and_learner, without_a, without_c,
}

test "a configuration that the coordinator didn't propose stops it for good" {
  index = each(36, 38, 42)
  var coordinator = leading(trio(), "b c", latest_at: 36)
  if each(false, true) { _ = coordinator.next_step(without_c()) }
  coordinator.report_committed(Configuration(["a", "z"]), index)
  coordinator.report_not_appended()
  coordinator.report_committed(trio_and_learner(), 43)
  expect coordinator.next_step(without_c()) == :wait(:unexpected_change(index))
}

test "a later entry that the coordinator didn't propose stops it, even if it changes nothing" {
  var coordinator = leading(trio(), "b c")
  coordinator.report_committed(trio(), 42)
  expect coordinator.next_step(without_c()) == :wait(:unexpected_change(42))
}

test "an entry that had committed before a proposal was made isn't mistaken for it" {
  index = each(38, 41, 42)
  var coordinator = leading(trio(), "b c d", latest_at: 36)
  replicate(edit coordinator, "b c d", 42)
  expect coordinator.next_step(without_c()) == :propose(trio_and_learner())
  coordinator.report_committed(trio_and_learner(), index)
  expect coordinator.next_step(without_c()) == :wait(:unexpected_change(index))
}

test "a configuration that the coordinator didn't propose stops it during a handoff" {
  index = each(36, 38, 42)
  var coordinator = leading(a_leaving(), "b c d", latest_at: 36)
  expect coordinator.next_step(without_a()) == :hand_over("b")
  coordinator.report_committed(trio(), index)
  coordinator.report_handoff_failed()
  expect coordinator.next_step(without_a()) == :wait(:unexpected_change(index))
}

test "with timing, a stop during a handoff gives it up at once, and only once" {
  var coordinator = leading(trio(), "b c", Timing())
  expect step_at(edit coordinator, 0, led_by("c")) == :hand_over("c")
  coordinator.report_committed(Configuration(["a", "b"]), 42)
  expect step_at(edit coordinator, 1, led_by("c")) == :give_up("c")
  for now in [1, 60_000] {
    expect step_at(edit coordinator, now, led_by("c")) == :wait(:unexpected_change(42))
  }
}

test "a stop gives up no handoff that's reported failed, and none without timing" {
  timing = each(some(Timing()), none)
  var coordinator = leading(trio(), "b c", timing)
  expect step_at(edit coordinator, 0, led_by("c")) == :hand_over("c")
  coordinator.report_committed(Configuration(["a", "b"]), 42)
  if timing is not none { coordinator.report_handoff_failed() }
  for now in [1, 1, 60_000] {
    expect step_at(edit coordinator, now, led_by("c")) == :wait(:unexpected_change(42))
  }
}

test "time doesn't restart a coordinator that stopped during a handoff" {
  var coordinator = leading(only_b_stays(), "b c", Timing())
  expect coordinator.next_step(Goal(["b"])) == :hand_over("b")
  coordinator.report_committed(trio_and_learner(), 41)
  expect step_at(edit coordinator, 0, Goal(["b"])) == :give_up("b")
  expect_throughout(edit coordinator, 0, 100_000, Goal(["b"]), :wait(:unexpected_change(41)))
}

test "a stopped coordinator keeps its first reason, and doesn't adopt its proposal" {
  var coordinator = elected(trio(), Timing())
  expect step_at(edit coordinator, 0, without_c()) == :propose(trio_and_learner())
  coordinator.report_committed(Configuration(["a", "b"]), 42)
  coordinator.report_committed(trio_and_learner(), 43)
  coordinator.report_committed(Configuration(["a"]), 44)
  for now in [0, 60_000] {
    expect step_at(edit coordinator, now, without_c()) == :wait(:unexpected_change(42))
  }

  expect coordinator.configuration == trio()
}
