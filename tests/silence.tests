// With timing, a member that hasn't been heard from stops counting as healthy.

import membership { Configuration, Coordinator, Goal, Step, Timing }
import ./helpers {
  a_leaving, c_leaving, elected, ids, replicate, trio_and_learner, with_learner, without_a,
  without_c,
}

test "a member that's silent is unhealthy, though its progress is reported" {
  var coordinator = elected(trio_and_learner(), Timing())
  replicate(edit coordinator, "b c d", now: 0)
  no_quorum = Step.wait(:no_quorum(ids("a b c"), ids("b c")))
  for (now, step) in [(1000, Step.done), (1999, :done), (2000, no_quorum), (1500, no_quorum)] {
    replicate(edit coordinator, "d", now: now)
    for id in ["b", "c"] { coordinator.report_progress(id, 41) }
    expect coordinator.next_step(with_learner()) == step
  }

  // This report is made at 2,000, since the earlier time was ignored.
  coordinator.report_health("b", true)
  coordinator.report_time(3999)
  expect coordinator.next_step(with_learner()) == :done
  coordinator.report_time(4000)
  expect coordinator.next_step(with_learner()) == no_quorum
}

test "the leader's own health never runs out, unless it's reported unhealthy" {
  var coordinator = elected(Configuration(["a"]), Timing())
  replicate(edit coordinator, each("", "a"), now: 0)
  coordinator.report_time(1_000_000)
  expect coordinator.next_step(Goal(["a"])) == :done
  coordinator.report_health("a", false)
  coordinator.report_time(1_000_001)
  expect coordinator.next_step(Goal(["a"])) == :wait(:no_quorum(ids("a"), ids("a")))
}

test "leadership isn't handed to a silent member" {
  var coordinator = elected(a_leaving(), Timing())
  replicate(edit coordinator, "b c d", now: 0)
  replicate(edit coordinator, "c d", now: 2000)
  expect coordinator.next_step(without_a()) == :hand_over("c")
}

test "a coordinator without timing ignores the time" {
  var coordinator = Coordinator("a", trio_and_learner(), latest_at: 40, term_start: 41)
  replicate(edit coordinator, "b c d", now: 0)
  coordinator.report_time(1_000_000)
  expect coordinator.next_step(with_learner()) == :done
  expect coordinator.next_step(without_c()) == :propose(c_leaving())
}
