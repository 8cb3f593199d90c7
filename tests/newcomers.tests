// With timing, a newcomer has to be steady before it gets a vote, and is overdue if that takes too
// long.

import membership { Configuration, Coordinator, Goal, Index, Standing, Step, Time, Timing }
import ./helpers {
  c_leaving, elected, expect_throughout, ids, replicate, step_at, trio, trio_and_learner,
  with_learner, without_c,
}

fn d_is_steady_at(time: Time) -> Step { :wait(:not_steady(ids("d"), time)) }

fn d_is_overdue(is_healthy: Bool, entries_behind: Index, unbroken_since: Time? = none) -> Step {
  :wait(:overdue(Map.of_pairs([("d", Standing { is_healthy, entries_behind, unbroken_since })])))
}

test "a learner gets its vote after the steady time, and time never ends the proposal" {
  var coordinator = elected(trio_and_learner(), Timing())
  expect_throughout(edit coordinator, 0, 9000, without_c(), d_is_steady_at(10_000))
  expect step_at(edit coordinator, 9999, without_c()) == d_is_steady_at(10_000)
  expect step_at(edit coordinator, 10_000, without_c()) == :propose(c_leaving())
  expect_throughout(edit coordinator, 11_000, 10_000_000, without_c(), :wait(:uncommitted_change))
}

test "being unhealthy for no time at all is a break" {
  var coordinator = elected(trio_and_learner(), Timing())
  expect_throughout(edit coordinator, 0, 4000, without_c(), d_is_steady_at(10_000))
  coordinator.report_health("d", false)
  coordinator.report_health("d", true)
  expect_throughout(edit coordinator, 4000, 13_000, without_c(), d_is_steady_at(14_000))
  expect step_at(edit coordinator, 14_000, without_c()) == :propose(c_leaving())
}

test "reporting the commit index before progress isn't a break" {
  var coordinator = elected(trio_and_learner(), Timing())
  expect_throughout(edit coordinator, 0, 3000, without_c(), d_is_steady_at(10_000))
  expect_throughout(edit coordinator, 4000, 9000, without_c(), d_is_steady_at(10_000), index: 500)
  expect step_at(edit coordinator, 10_000, without_c(), index: 500) == :propose(c_leaving())
}

test "being behind while the time moves on is a break" {
  var coordinator = elected(trio_and_learner(), Timing())
  expect_throughout(edit coordinator, 0, 3000, without_c(), d_is_steady_at(10_000))
  replicate(edit coordinator, "b c", 500, now: 4000)
  coordinator.report_health("d", true)
  expect coordinator.next_step(without_c()) == :wait(:catching_up(ids("d")))
  expect_throughout(edit coordinator, 5000, 14_000, without_c(), d_is_steady_at(15_000), index: 500)
  expect step_at(edit coordinator, 15_000, without_c(), index: 500) == :propose(c_leaving())
}

test "a silence is a break, even if the next report comes just as it ends" {
  var coordinator = elected(trio_and_learner(), Timing())
  expect step_at(edit coordinator, 0, without_c()) == d_is_steady_at(10_000)
  expect step_at(edit coordinator, 1999, without_c()) == d_is_steady_at(10_000)
  expect step_at(edit coordinator, 3999, without_c()) == d_is_steady_at(13_999)
  expect step_at(edit coordinator, 50_000, without_c()) == d_is_steady_at(60_000)
}

test "the reason names the newcomers that aren't steady, and when the last will be" {
  goal = Goal(["a", "d", "e"], ["r"])
  var coordinator = elected(Configuration(["a"], ["d", "e", "r"]), Timing(silence: 60_000))
  replicate(edit coordinator, "e", now: 0)
  replicate(edit coordinator, "d r", now: 3000)
  expect coordinator.next_step(goal) == :wait(:not_steady(ids("d e"), 13_000))
  coordinator.report_time(10_000)
  expect coordinator.next_step(goal) == d_is_steady_at(13_000)
}

test "steady time counts from when a member becomes a learner, and lasts while it stays one" {
  goal = Goal(["a", "b", "d"], ["r"])
  var coordinator = elected(trio(), Timing(silence: 60_000))
  expect step_at(edit coordinator, 0, without_c()) == :propose(trio_and_learner())
  replicate(edit coordinator, "b c d", 42, now: 1000)
  coordinator.report_time(2000)
  coordinator.report_committed(trio_and_learner(), 42)

  with_replica = Configuration(["a", "b", "c"], ["d", "r"])
  expect step_at(edit coordinator, 5000, goal, index: 42) == :propose(with_replica)
  coordinator.report_committed(with_replica, 43)
  expect step_at(edit coordinator, 5000, goal, index: 43) == d_is_steady_at(12_000)
}

test "a learner that's dropped and added again starts again, though no time has passed" {
  var coordinator = elected(trio_and_learner(), Timing())
  expect_throughout(edit coordinator, 0, 10_000, with_learner(), :done)
  expect coordinator.next_step(Goal(["a", "b", "c"])) == :propose(trio())
  coordinator.report_committed(trio(), 42)
  expect step_at(edit coordinator, 10_000, without_c(), index: 42) == :propose(trio_and_learner())
  coordinator.report_committed(trio_and_learner(), 43)
  expect step_at(edit coordinator, 10_000, without_c(), index: 43) == d_is_steady_at(20_000)
}

test "steady time counts whatever the goal, and patience only once a vote is due" {
  var coordinator = elected(trio_and_learner(), Timing())
  expect_throughout(edit coordinator, 0, 699_000, with_learner(), :done)
  replicate(edit coordinator, "b c d", now: 700_000)
  if each(true, false) {
    expect coordinator.next_step(without_c()) == :propose(c_leaving())
  } else {
    coordinator.report_health("d", false)
    expect coordinator.next_step(without_c()) == :wait(:unhealthy_learners(ids("d")))
  }
}

test "a learner that doesn't catch up is overdue, and still gets its vote once it's steady" {
  var coordinator = elected(trio_and_learner(), Timing())
  for now in 0..=600_000 by 1000 {
    replicate(edit coordinator, "b c", 5041, now: now)
    coordinator.report_health("d", true)
    coordinator.report_progress("d", 41)
    expect coordinator.next_step(without_c())
      == if now < 600_000 { :wait(:catching_up(ids("d"))) } else { d_is_overdue(true, 5000) }
  }

  caught_up = d_is_overdue(true, 0, unbroken_since: 601_000)
  expect_throughout(edit coordinator, 601_000, 610_000, without_c(), caught_up, 5041)
  expect step_at(edit coordinator, 611_000, without_c(), index: 5041) == :propose(c_leaving())
}

test "each overdue learner is shown with its own fault" {
  goal = Goal(["a", "d", "e"])
  var coordinator = elected(Configuration(["a", "b", "c"], ["d", "e"]), Timing())
  first = step_at(edit coordinator, 0, goal)
  expect "{first}" == "waiting for e to be healthy"
  second = step_at(edit coordinator, 600_000, goal)
  expect "{second}"
    == "overdue for a vote: d (healthy, 0 entries behind, caught up and healthy since 600000), "
      + "e (not healthy, 41 entries behind)"
}

// Once a second, 101 entries commit, and d confirms them 1 ms later. Returns the step asked for
// after each of this many batches.
fn steps_in_batches(batches: Int, max_lag: Size) -> List<Step> {
  var coordinator = Coordinator.with_timing("a", trio_and_learner(), 40, 41, 0, Timing(), max_lag)
  var steps = List<Step>()
  replicate(edit coordinator, "b c d", now: 0)
  for batch in 1..=batches {
    index = 41 + 101 * batch
    replicate(edit coordinator, "b c", index, now: 1000 * batch)
    coordinator.report_health("d", true)
    coordinator.report_time(1000 * batch + 1)
    coordinator.report_progress("d", index)
    steps.push(coordinator.next_step(without_c()))
  }

  steps
}

test "an overdue learner that looks perfect is said to have only just caught up" {
  steps = steps_in_batches(601, max_lag: 100)
  expect steps[599] == d_is_steady_at(610_001)
  expect steps[600] == d_is_overdue(true, 0, unbroken_since: 601_001)
  expect "{steps[600]}"
    == "overdue for a vote: d (healthy, 0 entries behind, caught up and healthy since 601001)"
}

test "a lag that allows for a whole batch gets that learner its vote" {
  expect steps_in_batches(10, max_lag: 101).last() == :propose(c_leaving())
}

// d was due a vote at time 0, and has never been heard from. Its patience has just ended.
fn out_of_patience(latest: Configuration, goal: Goal) -> Coordinator {
  var coordinator = elected(latest, Timing())
  expect coordinator.next_step(goal) == :wait(:new_leader)
  replicate(edit coordinator, "b c", now: 600_000)
  coordinator
}

test "only the present voters' lack of a majority comes before an overdue learner" {
  goal = Goal(["a", "d"])
  var coordinator = out_of_patience(trio_and_learner(), goal)
  expect coordinator.next_step(goal) == d_is_overdue(false, 41)
  replicate(edit coordinator, "", now: 602_000)
  expect coordinator.next_step(goal) == :wait(:no_quorum(ids("a b c"), ids("b c")))
}

test "a learner that's ahead of the commit index is 0 behind" {
  var coordinator = out_of_patience(trio_and_learner(), without_c())
  coordinator.report_progress("d", 50)
  expect coordinator.next_step(without_c()) == d_is_overdue(false, 0)
}

test "patience is forgotten at an asking in which the learner isn't due a vote" {
  var coordinator = out_of_patience(trio_and_learner(), without_c())
  expect coordinator.next_step(with_learner()) == :done
  expect coordinator.next_step(without_c()) == :wait(:unhealthy_learners(ids("d")))
  replicate(edit coordinator, "b c", now: 1_200_000)
  expect coordinator.next_step(without_c()) == d_is_overdue(false, 41)
}

test "an overdue learner doesn't hold up adding another, which has its own patience" {
  goal = Goal(["a", "d", "e"])
  both = Configuration(["a", "b", "c"], ["d", "e"])
  var coordinator = out_of_patience(trio_and_learner(), without_c())
  expect coordinator.next_step(goal) == :propose(both)
  coordinator.report_committed(both, 42)
  expect coordinator.next_step(goal) == d_is_overdue(false, 42)
}

test "nobody is overdue while the leader has no vote, and so has to hand over" {
  goal = Goal(["b", "c", "d"], ["a"])
  var coordinator = out_of_patience(Configuration(["b", "c"], ["a", "d"]), goal)
  expect coordinator.next_step(goal) == :hand_over("b")
}

test "the earliest and latest times and the longest settings don't overflow a steady time" {
  (first, last) = (Int.min_value(), Int.max_value())
  timing = Timing(last, steady_time: last - 1, patience: last, handoff_limit: last, rest: last)
  var promoting = elected(trio_and_learner(), timing, now: first)
  expect step_at(edit promoting, first, without_c()) == d_is_steady_at(-2)
  replicate(edit promoting, "b c d", now: last)
  expect promoting.next_step(without_c()) == d_is_overdue(true, 0, unbroken_since: last)
  expect promoting.next_step(with_learner()) == :done
  expect promoting.next_step(without_c()) == :wait(:not_steady(ids("d"), 2 * i128(last) - 1))
}

test "a group far larger than any real one is replaced with timing on" {
  before = List.filled_by(20_000, n => "old{n}")
  after = List.filled_by(20_000, n => "new{n}")
  everyone = (before + after).join(" ")
  timing = Timing(silence: 60_000, patience: 10_001)
  var coordinator = elected(Configuration(["a"] + before, after), timing)
  replicate(edit coordinator, before.join(" "), now: 0)
  expect coordinator.next_step(Goal(after)) is :wait(:no_quorum(_, _))
  replicate(edit coordinator, everyone, now: 1000)
  expect coordinator.next_step(Goal(after)) == :wait(:not_steady(Set.of(after), 11_000))
  coordinator.report_time(10_001)
  expect coordinator.next_step(Goal(after)) is :wait(:overdue(learners)) and learners.size == 20_000
  coordinator.report_time(11_000)
  expect coordinator.next_step(Goal(after)) is :propose(_)
}
