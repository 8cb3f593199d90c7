import ./tests/helpers { ids }

// What holds up replacing a and b with d and e.
fn entering(healthy: Str, ready: Str) -> Reason? {
  current = Configuration(["a", "b", "c"], learners: ["d", "e"])
  joint = Configuration(["c", "d", "e"], outgoing: ["a", "b", "c"])
  obstacle(current, joint, ids(healthy), ids(ready))
}

test "a step goes ahead with a minority of the old voters down" {
  expect entering("a b d e", "a b d e") is none
}

test "healthy newcomers don't make up for the old voters" {
  expect entering("a d e", "a d e") == :no_quorum(ids("a b c"), ids("b c"))
}

test "healthy old voters don't make up for the newcomers" {
  expect entering("a b c", "a b c") == :no_quorum(ids("c d e"), ids("d e"))
}

test "every newcomer has to be ready, even if there's a quorum without it" {
  expect entering("a b c d", "a b c d") == :unhealthy_learners(ids("e"))
  expect entering("a b c d e", "a b c d") == :catching_up(ids("e"))
}

test "a voter that's behind is only waited for if a quorum needs it" {
  expect entering("a b c d e", "a b d e") is none
  expect entering("a b d e", "a d e") == :catching_up(ids("b"))
}

test "the joint stage isn't left without a majority of the old voters" {
  joint = Configuration(["c", "d", "e"], outgoing: ["a", "b", "c"])
  expect obstacle(joint, Configuration(["c", "d", "e"]), ids("c d e"), ids("c d e"))
    == :no_quorum(ids("a b c"), ids("a b"))
}

test "a reason says what it's about" {
  expect "{Reason.no_quorum(ids("c b a"), ids("c b"))}"
    == "no healthy majority of a, b, c (not healthy: b, c)"

  expect "{Reason.unhealthy_learners(ids("e"))}" == "waiting for e to be healthy"
  expect "{Reason.catching_up(ids("e d"))}" == "waiting for d, e to catch up"
  expect "{Reason.not_steady(ids("e d"), 9)}" == "waiting until 9 for d, e to be steady"
  expect "{Reason.resting(6000)}" == "resting until 6000 after a failed handoff"
  expect "{Reason.unfit_to_lead("c", :unhealthy)}" == "c, which is to lead, isn't healthy"
  expect "{Reason.unfit_to_lead("c", :behind)}" == "c, which is to lead, is behind"
  expect "{Reason.not_taken_over("c")}" == "c, which is to lead, hasn't taken over"
  expect "{Reason.new_leader}" == "waiting for the leader's first entry to commit"
  expect "{Reason.uncommitted_change}" == "waiting for the last configuration change to commit"
  expect "{Reason.unexpected_change(7)}" == "stopped by an unexpected configuration at entry 7"
}

test "a warning says how each overdue learner is doing" {
  var learners = Map<Id, Standing>()
  learners["e"] = Standing { is_healthy: false, entries_behind: 1 }
  learners["d"] = Standing { is_healthy: true, entries_behind: 5000 }
  expect "{Reason.overdue(learners)}"
    == "overdue for a vote: d (healthy, 5000 entries behind), e (not healthy, 1 entry behind)"
}

test "mending the members that the reasons name always clears the way" {
  var healthy = Set<Id>(), ready = Set<Id>()
  for id in ["a", "b", "c", "d", "e"] {
    condition = each("down", "behind", "ready")
    if condition != "down" { healthy.add(id) }
    if condition == "ready" { ready.add(id) }
  }

  current = Configuration(["a", "b", "c"], learners: ["d", "e"])
  joint = Configuration(["c", "d", "e"], outgoing: ["a", "b", "c"])
  while obstacle(current, joint, healthy, ready) is some(reason) {
    mended = healthy.size + ready.size
    match reason {
      :no_quorum(_, named) | :unhealthy_learners(named) => healthy.add_all(named)
      :catching_up(named) => ready.add_all(named)
      else => panic("that isn't about a member")
    }

    expect healthy.size + ready.size > mended
  }
}
