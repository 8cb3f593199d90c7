// A coordinator that keeps time, as its user sees it.

import membership { Configuration, Coordinator, Goal, Id, Index, Step, Time, Timing }

fn trio_and_learner() -> Configuration { Configuration(["a", "b", "c"], ["d"]) }
fn as_it_is() -> Goal { Goal(["a", "b", "c"], ["d"]) }

fn ids(names: Str) -> Set<Id> { Set.of(names.words().map(name => copy name)) }

// The leader is a, whose term began with entry 41.
fn leading(latest: Configuration, timing: Timing = Timing(), now: Time = 0) -> Coordinator {
  Coordinator.with_timing("a", latest, latest_at: 40, term_start: 41, now, timing)
}

// Reports the time, then the commit index, and then that these members are healthy and hold it.
fn report(edit coordinator: Coordinator, now: Time, names: Str = "b c d", index: Index = 41) {
  coordinator.report_time(now)
  coordinator.report_commit_index(index)
  for id in names.words() {
    coordinator.report_health(id, true)
    coordinator.report_progress(id, index)
  }
}

test "a member that's silent is unhealthy, though its progress is reported" {
  var coordinator = leading(trio_and_learner())
  report(edit coordinator, 0)
  no_quorum = Step.wait(:no_quorum(ids("a b c"), ids("b c")))
  for (now, step) in [(1000, Step.done), (1999, :done), (2000, no_quorum), (1500, no_quorum)] {
    report(edit coordinator, now, "d")
    for id in ["b", "c"] { coordinator.report_progress(id, 41) }
    expect coordinator.next_step(as_it_is()) == step
  }

  // This report is made at 2,000, since the earlier time was ignored.
  coordinator.report_health("b", true)
  coordinator.report_time(3999)
  expect coordinator.next_step(as_it_is()) == :done
  coordinator.report_time(4000)
  expect coordinator.next_step(as_it_is()) == no_quorum
}

test "the leader's own health never runs out, unless it's reported unhealthy" {
  var coordinator = leading(Configuration(["a"]))
  report(edit coordinator, 0, each("", "a"))
  coordinator.report_time(1_000_000)
  expect coordinator.next_step(Goal(["a"])) == :done
  coordinator.report_health("a", false)
  coordinator.report_time(1_000_001)
  expect coordinator.next_step(Goal(["a"])) == :wait(:no_quorum(ids("a"), ids("a")))
}

test "leadership isn't handed to a silent member" {
  var coordinator = leading(Configuration(["b", "c", "d"], outgoing: ["a", "b", "c"]))
  report(edit coordinator, 0)
  report(edit coordinator, 2000, "c d")
  expect coordinator.next_step(Goal(["b", "c", "d"])) == :hand_over("c")
}

test "a coordinator without timing ignores the time" {
  var coordinator = Coordinator("a", trio_and_learner(), latest_at: 40, term_start: 41)
  report(edit coordinator, 0)
  coordinator.report_time(1_000_000)
  expect coordinator.next_step(as_it_is()) == :done
}
