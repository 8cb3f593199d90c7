// A goal that names its leader, as the user sees it.

import membership { Configuration, Coordinator, Goal, Id, Index }

fn a_leaving() -> Configuration { Configuration(["b", "c", "d"], outgoing: ["a", "b", "c"]) }
fn without_a(leader: Id?) -> Goal { Goal(["b", "c", "d"], leader: leader) }

// Reports that these members are healthy and hold everything up to an entry, which has committed.
fn replicate(edit coordinator: Coordinator, names: Str, index: Index) {
  for id in names.words() {
    coordinator.report_health(id, true)
    coordinator.report_progress(id, index)
  }

  coordinator.report_commit_index(index)
}

// The leader is a, whose term began with entry 41. Everyone else is healthy and holds that entry.
fn leading(latest: Configuration) -> Coordinator {
  var coordinator = Coordinator("a", latest, latest_at: 40, term_start: 41)
  replicate(edit coordinator, latest.members().keys().join(" "), 41)
  coordinator
}

test "a departing leader prefers the named member to one with a longer log" {
  (named, successor) = each((some("d"), "d"), (none, "b"))
  var coordinator = leading(a_leaving())
  coordinator.report_progress("b", 45)
  expect coordinator.next_step(without_a(named.map(id => copy id))) == :hand_over(successor)
}

test "a departing leader doesn't wait for a named member that's unhealthy or behind" {
  var coordinator = leading(a_leaving())
  coordinator.report_progress("c", 45)
  if each(false, true) {
    coordinator.report_health("d", false)
  } else {
    coordinator.report_progress("d", 40)
  }

  expect coordinator.next_step(without_a("d")) == :hand_over("c")
}

test "a named member that never takes over doesn't hold up a change" {
  var coordinator = leading(a_leaving())
  for id in ["d", "b", "c", "d", "b"] {
    expect coordinator.next_step(without_a("d")) == :hand_over(id)
    coordinator.report_handoff_failed()
  }
}

test "the named member isn't a successor unless the next configuration keeps its vote" {
  // z has a vote that it loses as the joint stage ends, and e has yet to get one.
  var coordinator = leading(Configuration(["b", "c", "d"], ["e"], outgoing: ["a", "b", "z"]))
  expect coordinator.next_step(Goal(["c", "e", "z"], leader: each("e", "z"))) == :hand_over("c")
}

test "a leader that's named still hands over if the joint stage takes its vote" {
  var coordinator = leading(a_leaving())
  expect coordinator.next_step(Goal(["a", "c"], leader: "a")) == :hand_over("c")
}
