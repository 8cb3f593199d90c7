// A coordinator that keeps time, as its user sees it.

import membership { Configuration, Coordinator, Goal, Id, Index, Standing, Step, Time, Timing }
import ./helpers {
  a_leaving, c_leaving, elected, expect_throughout, ids, replicate, step_at, trio, trio_and_learner,
  without_a, without_c,
}

fn as_it_is() -> Goal { Goal(["a", "b", "c"], ["d"]) }

fn d_is_steady_at(time: Time) -> Step { :wait(:not_steady(ids("d"), time)) }

fn d_is_overdue(is_healthy: Bool, entries_behind: Index, unbroken_since: Time? = none) -> Step {
  :wait(:overdue(Map.of_pairs([("d", Standing { is_healthy, entries_behind, unbroken_since })])))
}

test "a member that's silent is unhealthy, though its progress is reported" {
  var coordinator = elected(trio_and_learner(), Timing())
  replicate(edit coordinator, "b c d", now: 0)
  no_quorum = Step.wait(:no_quorum(ids("a b c"), ids("b c")))
  for (now, step) in [(1000, Step.done), (1999, :done), (2000, no_quorum), (1500, no_quorum)] {
    replicate(edit coordinator, "d", now: now)
    for id in ["b", "c"] { coordinator.report_progress(id, 41) }
    expect coordinator.next_step(as_it_is()) == step
  }

  // This report is made at 2,000, since the earlier time was ignored.
  coordinator.report_health("b", true)
  coordinator.report_time(3999)
  expect coordinator.next_step(as_it_is()) == :done
  coordinator.report_time(4000)
  expect coordinator.next_step(as_it_is()) == no_quorum
}

test "the leader's own health never runs out, unless it's reported unhealthy" {
  var coordinator = elected(Configuration(["a"]), Timing())
  replicate(edit coordinator, each("", "a"), now: 0)
  coordinator.report_time(1_000_000)
  expect coordinator.next_step(Goal(["a"])) == :done
  coordinator.report_health("a", false)
  coordinator.report_time(1_000_001)
  expect coordinator.next_step(Goal(["a"])) == :wait(:no_quorum(ids("a"), ids("a")))
}

test "leadership isn't handed to a silent member" {
  var coordinator = elected(a_leaving(), Timing())
  replicate(edit coordinator, "b c d", now: 0)
  replicate(edit coordinator, "c d", now: 2000)
  expect coordinator.next_step(without_a()) == :hand_over("c")
}

test "a coordinator without timing ignores the time" {
  var coordinator = Coordinator("a", trio_and_learner(), latest_at: 40, term_start: 41)
  replicate(edit coordinator, "b c d", now: 0)
  coordinator.report_time(1_000_000)
  expect coordinator.next_step(as_it_is()) == :done
  expect coordinator.next_step(without_c()) == :propose(c_leaving())
}

test "a learner gets its vote after the steady time, and time never ends the proposal" {
  var coordinator = elected(trio_and_learner(), Timing())
  expect_throughout(edit coordinator, 0, 9000, without_c(), d_is_steady_at(10_000))
  expect step_at(edit coordinator, 9999, without_c()) == d_is_steady_at(10_000)
  expect step_at(edit coordinator, 10_000, without_c()) == :propose(c_leaving())
  expect_throughout(edit coordinator, 11_000, 10_000_000, without_c(), :wait(:uncommitted_change))
}

test "being unhealthy for no time at all is a break" {
  var coordinator = elected(trio_and_learner(), Timing())
  expect_throughout(edit coordinator, 0, 4000, without_c(), d_is_steady_at(10_000))
  coordinator.report_health("d", false)
  coordinator.report_health("d", true)
  expect_throughout(edit coordinator, 4000, 13_000, without_c(), d_is_steady_at(14_000))
  expect step_at(edit coordinator, 14_000, without_c()) == :propose(c_leaving())
}

test "reporting the commit index before progress isn't a break" {
  var coordinator = elected(trio_and_learner(), Timing())
  expect_throughout(edit coordinator, 0, 3000, without_c(), d_is_steady_at(10_000))
  expect_throughout(edit coordinator, 4000, 9000, without_c(), d_is_steady_at(10_000), index: 500)
  expect step_at(edit coordinator, 10_000, without_c(), index: 500) == :propose(c_leaving())
}

test "being behind while the time moves on is a break" {
  var coordinator = elected(trio_and_learner(), Timing())
  expect_throughout(edit coordinator, 0, 3000, without_c(), d_is_steady_at(10_000))
  replicate(edit coordinator, "b c", 500, now: 4000)
  coordinator.report_health("d", true)
  expect coordinator.next_step(without_c()) == :wait(:catching_up(ids("d")))
  expect_throughout(edit coordinator, 5000, 14_000, without_c(), d_is_steady_at(15_000), index: 500)
  expect step_at(edit coordinator, 15_000, without_c(), index: 500) == :propose(c_leaving())
}

test "a silence is a break, even if the next report comes just as it ends" {
  var coordinator = elected(trio_and_learner(), Timing())
  expect step_at(edit coordinator, 0, without_c()) == d_is_steady_at(10_000)
  expect step_at(edit coordinator, 1999, without_c()) == d_is_steady_at(10_000)
  expect step_at(edit coordinator, 3999, without_c()) == d_is_steady_at(13_999)
  expect step_at(edit coordinator, 50_000, without_c()) == d_is_steady_at(60_000)
}

test "the reason names the newcomers that aren't steady, and when the last will be" {
  goal = Goal(["a", "d", "e"], ["r"])
  var coordinator = elected(Configuration(["a"], ["d", "e", "r"]), Timing(silence: 60_000))
  replicate(edit coordinator, "e", now: 0)
  replicate(edit coordinator, "d r", now: 3000)
  expect coordinator.next_step(goal) == :wait(:not_steady(ids("d e"), 13_000))
  coordinator.report_time(10_000)
  expect coordinator.next_step(goal) == d_is_steady_at(13_000)
}

test "steady time counts from when a member becomes a learner, and lasts while it stays one" {
  goal = Goal(["a", "b", "d"], ["r"])
  var coordinator = elected(trio(), Timing(silence: 60_000))
  expect step_at(edit coordinator, 0, without_c()) == :propose(trio_and_learner())
  replicate(edit coordinator, "b c d", 42, now: 1000)
  coordinator.report_time(2000)
  coordinator.report_committed(trio_and_learner(), 42)

  with_replica = Configuration(["a", "b", "c"], ["d", "r"])
  expect step_at(edit coordinator, 5000, goal, index: 42) == :propose(with_replica)
  coordinator.report_committed(with_replica, 43)
  expect step_at(edit coordinator, 5000, goal, index: 43) == d_is_steady_at(12_000)
}

test "a learner that's dropped and added again starts again, though no time has passed" {
  var coordinator = elected(trio_and_learner(), Timing())
  expect_throughout(edit coordinator, 0, 10_000, as_it_is(), :done)
  expect coordinator.next_step(Goal(["a", "b", "c"])) == :propose(trio())
  coordinator.report_committed(trio(), 42)
  expect step_at(edit coordinator, 10_000, without_c(), index: 42) == :propose(trio_and_learner())
  coordinator.report_committed(trio_and_learner(), 43)
  expect step_at(edit coordinator, 10_000, without_c(), index: 43) == d_is_steady_at(20_000)
}

test "steady time counts whatever the goal, and patience only once a vote is due" {
  var coordinator = elected(trio_and_learner(), Timing())
  expect_throughout(edit coordinator, 0, 699_000, as_it_is(), :done)
  replicate(edit coordinator, "b c d", now: 700_000)
  if each(true, false) {
    expect coordinator.next_step(without_c()) == :propose(c_leaving())
  } else {
    coordinator.report_health("d", false)
    expect coordinator.next_step(without_c()) == :wait(:unhealthy_learners(ids("d")))
  }
}

test "a learner that doesn't catch up is overdue, and still gets its vote once it's steady" {
  var coordinator = elected(trio_and_learner(), Timing())
  for now in 0..=600_000 by 1000 {
    replicate(edit coordinator, "b c", 5041, now: now)
    coordinator.report_health("d", true)
    coordinator.report_progress("d", 41)
    expect coordinator.next_step(without_c())
      == if now < 600_000 { :wait(:catching_up(ids("d"))) } else { d_is_overdue(true, 5000) }
  }

  caught_up = d_is_overdue(true, 0, unbroken_since: 601_000)
  expect_throughout(edit coordinator, 601_000, 610_000, without_c(), caught_up, 5041)
  expect step_at(edit coordinator, 611_000, without_c(), index: 5041) == :propose(c_leaving())
}

// Once a second, 101 entries commit, and d confirms them 1 ms later. Returns the step asked for
// after each of this many batches.
fn steps_in_batches(batches: Int, max_lag: Size) -> List<Step> {
  var coordinator = Coordinator.with_timing("a", trio_and_learner(), 40, 41, 0, Timing(), max_lag)
  var steps = List<Step>()
  replicate(edit coordinator, "b c d", now: 0)
  for batch in 1..=batches {
    index = 41 + 101 * batch
    replicate(edit coordinator, "b c", index, now: 1000 * batch)
    coordinator.report_health("d", true)
    coordinator.report_time(1000 * batch + 1)
    coordinator.report_progress("d", index)
    steps.push(coordinator.next_step(without_c()))
  }

  steps
}

test "an overdue learner that looks perfect is said to have only just caught up" {
  steps = steps_in_batches(601, max_lag: 100)
  expect steps[599] == d_is_steady_at(610_001)
  expect steps[600] == d_is_overdue(true, 0, unbroken_since: 601_001)
  expect "{steps[600]}"
    == "overdue for a vote: d (healthy, 0 entries behind, caught up and healthy since 601001)"
}

test "a lag that allows for a whole batch gets that learner its vote" {
  expect steps_in_batches(10, max_lag: 101).last() == :propose(c_leaving())
}

// d was due a vote at time 0, and has never been heard from. Its patience has just ended.
fn out_of_patience(latest: Configuration, goal: Goal) -> Coordinator {
  var coordinator = elected(latest, Timing())
  expect coordinator.next_step(goal) == :wait(:new_leader)
  replicate(edit coordinator, "b c", now: 600_000)
  coordinator
}

test "only the present voters' lack of a majority comes before an overdue learner" {
  goal = Goal(["a", "d"])
  var coordinator = out_of_patience(trio_and_learner(), goal)
  expect coordinator.next_step(goal) == d_is_overdue(false, 41)
  replicate(edit coordinator, "", now: 602_000)
  expect coordinator.next_step(goal) == :wait(:no_quorum(ids("a b c"), ids("b c")))
}

test "a learner that's ahead of the commit index is 0 behind" {
  var coordinator = out_of_patience(trio_and_learner(), without_c())
  coordinator.report_progress("d", 50)
  expect coordinator.next_step(without_c()) == d_is_overdue(false, 0)
}

test "patience is forgotten at an asking in which the learner isn't due a vote" {
  var coordinator = out_of_patience(trio_and_learner(), without_c())
  expect coordinator.next_step(as_it_is()) == :done
  expect coordinator.next_step(without_c()) == :wait(:unhealthy_learners(ids("d")))
  replicate(edit coordinator, "b c", now: 1_200_000)
  expect coordinator.next_step(without_c()) == d_is_overdue(false, 41)
}

test "an overdue learner doesn't hold up adding another, which has its own patience" {
  goal = Goal(["a", "d", "e"])
  both = Configuration(["a", "b", "c"], ["d", "e"])
  var coordinator = out_of_patience(trio_and_learner(), without_c())
  expect coordinator.next_step(goal) == :propose(both)
  coordinator.report_committed(both, 42)
  expect coordinator.next_step(goal) == d_is_overdue(false, 42)
}

test "nobody is overdue while the leader has no vote, and so has to hand over" {
  goal = Goal(["b", "c", "d"], ["a"])
  var coordinator = out_of_patience(Configuration(["b", "c"], ["a", "d"]), goal)
  expect coordinator.next_step(goal) == :hand_over("b")
}

fn only_b_stays() -> Configuration { Configuration(["b"], outgoing: ["a", "b", "c"]) }

// A handoff to b began at time 0.
fn handing_over() -> Coordinator {
  var coordinator = elected(only_b_stays(), Timing())
  expect step_at(edit coordinator, 0, Goal(["b"])) == :hand_over("b")
  coordinator
}

test "a handoff is given up once, when it has lasted the limit" {
  var coordinator = handing_over()
  expect step_at(edit coordinator, 999, Goal(["b"])) == :wait(:handing_over("b"))
  expect step_at(edit coordinator, 1000, Goal(["b"])) == :give_up("b")
  expect coordinator.next_step(Goal(["b"])) == :wait(:resting(6000))
  coordinator.report_handoff_failed()
  expect coordinator.next_step(Goal(["b"])) == :wait(:resting(6000))
  expect "{Step.give_up("b")}" == "give up the handoff to b, and take writes again"
}

test "giving up needs no quorum" {
  var coordinator = handing_over()
  coordinator.report_time(2000)
  expect coordinator.next_step(Goal(["b"])) == :give_up("b")
  expect coordinator.next_step(Goal(["b"])) == :wait(:no_quorum(ids("a b c"), ids("b c")))
}

test "a successor that was given up goes to the back of the line" {
  goal = Goal(["b", "c"])
  var coordinator = elected(Configuration(["b", "c"], outgoing: ["a"]), Timing())
  for turn, id in ["b", "c", "b"] {
    expect step_at(edit coordinator, turn * 100_000, goal) == :hand_over(id)
    expect step_at(edit coordinator, turn * 100_000 + 1000, goal) == :give_up(id)
  }
}

test "time doesn't restart a coordinator that stopped during a handoff" {
  var coordinator = handing_over()
  coordinator.report_committed(trio_and_learner(), 41)
  expect step_at(edit coordinator, 0, Goal(["b"])) == :give_up("b")
  expect_throughout(edit coordinator, 0, 100_000, Goal(["b"]), :wait(:unexpected_change(41)))
}

test "the rest doubles with each failure, up to eight times the setting" {
  var coordinator = handing_over(), began = 0
  for next in [6000, 17_000, 38_000, 79_000, 120_000] {
    expect step_at(edit coordinator, began + 1000, Goal(["b"])) == :give_up("b")
    if began == 0 and each(false, true) { coordinator.report_handoff_failed() }
    expect_throughout(edit coordinator, began + 1000, next - 1, Goal(["b"]), :wait(:resting(next)))
    expect step_at(edit coordinator, next - 1, Goal(["b"])) == :wait(:resting(next))
    expect step_at(edit coordinator, next, Goal(["b"])) == :hand_over("b")
    began = next
  }
}

test "a handoff that's reported failed starts a rest too, and isn't given up" {
  failed_at = each(300, 1500)
  var coordinator = handing_over()
  coordinator.report_time(failed_at)
  coordinator.report_handoff_failed()
  expect step_at(edit coordinator, 2000, Goal(["b"])) == :wait(:resting(failed_at + 5000))
}

test "a rest holds up no other step" {
  goal = Goal(["a", "b", "c"])
  var coordinator = handing_over()
  expect step_at(edit coordinator, 1000, Goal(["b"])) == :give_up("b")
  expect step_at(edit coordinator, 2000, goal) == :propose(trio())
  coordinator.report_committed(trio(), 42)
  expect step_at(edit coordinator, 3000, goal, index: 42) == :done
}

test "the earliest and latest times and the longest settings don't overflow" {
  (first, last) = (Int.min_value(), Int.max_value())
  timing = Timing(last, steady_time: last - 1, patience: last, handoff_limit: last, rest: last)
  var promoting = elected(trio_and_learner(), timing, now: first)
  expect step_at(edit promoting, first, without_c()) == d_is_steady_at(-2)
  replicate(edit promoting, "b c d", now: last)
  expect promoting.next_step(without_c()) == d_is_overdue(true, 0, unbroken_since: last)
  expect promoting.next_step(as_it_is()) == :done
  expect promoting.next_step(without_c()) == :wait(:not_steady(ids("d"), 2 * i128(last) - 1))

  var handing = elected(only_b_stays(), timing, now: first)
  expect step_at(edit handing, first, Goal(["b"])) == :hand_over("b")
  expect step_at(edit handing, -1, Goal(["b"])) == :give_up("b")
  expect step_at(edit handing, last - 1, Goal(["b"])) == :hand_over("b")
  expect step_at(edit handing, last, Goal(["b"])) == :wait(:handing_over("b"))
  handing.report_handoff_failed()
  expect handing.next_step(Goal(["b"])) == :wait(:resting(3 * i128(last)))
}

test "a group far larger than any real one is replaced with timing on" {
  before = List.filled_by(20_000, n => "old{n}")
  after = List.filled_by(20_000, n => "new{n}")
  everyone = (before + after).join(" ")
  timing = Timing(silence: 60_000, patience: 10_001)
  var coordinator = elected(Configuration(["a"] + before, after), timing)
  replicate(edit coordinator, before.join(" "), now: 0)
  expect coordinator.next_step(Goal(after)) is :wait(:no_quorum(_, _))
  replicate(edit coordinator, everyone, now: 1000)
  expect coordinator.next_step(Goal(after)) == :wait(:not_steady(Set.of(after), 11_000))
  coordinator.report_time(10_001)
  expect coordinator.next_step(Goal(after)) is :wait(:overdue(learners)) and learners.size == 20_000
  coordinator.report_time(11_000)
  expect coordinator.next_step(Goal(after)) is :propose(_)
}
