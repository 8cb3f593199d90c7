// Each configuration that a group passes through on its way to a goal.
fn route(start: Configuration, goal: Goal) -> List<Text> {
  var current = start, stops = List<Text>()
  while current.next_toward(goal) is some(next) {
    stops.push("{next}")
    current = next
  }

  stops
}

test "a newcomer is a learner, then a voter in the joint stage, and then the old voter goes" {
  expect route(Configuration(["a", "b", "c"]), Goal(["a", "b", "d"]))
    == ["voters a, b, c; learners d", "voters a, b, c -> a, b, d", "voters a, b, d"]
}

test "a group that's at its goal has nowhere to go" {
  expect route(Configuration(["a", "b"], ["c"]), Goal(["b", "a"], ["c"])).is_empty()
}

test "removing voters needs no learners" {
  expect route(Configuration(["a", "b", "c"]), Goal(["a"])) == ["voters a, b, c -> a", "voters a"]
}

test "changing learners needs no joint stage" {
  expect route(Configuration(["a"], ["b"]), Goal(["a"], ["c"])) == ["voters a; learners c"]
}

test "a voter and a learner can trade places while another learner stays" {
  expect route(Configuration(["a", "b"], ["c", "r"]), Goal(["a", "c"], ["b", "r"]))
    == ["voters a, b -> a, c; learners r", "voters a, c; learners b, r"]
}

test "the joint stage is undone if the goal goes back to the old voters" {
  expect route(Configuration(["c", "d"], outgoing: ["a", "b"]), Goal(["a", "b"])) == ["voters a, b"]
}

test "the joint stage is finished before the group turns to some other goal" {
  expect route(Configuration(["c", "d"], outgoing: ["a", "b"]), Goal(["a", "e"]))
    == ["voters c, d; learners a, e", "voters c, d -> a, e", "voters a, e"]
}

test "a goal is checked when it's made" {
  expect Goal([]) fails :no_voters
  expect Goal(["a"], ["a"]) fails :listed_twice("a")
}

test "a goal can only name one of its voters as the leader" {
  name = each("d", "e", "A", "")
  expect Goal(["a", "b", "c"], ["d"], leader: name) fails :leader_not_a_voter(name)
}

test "a fault in the lists comes before a bad leader, and the error says which name is wrong" {
  expect Goal([], leader: "a") fails :no_voters
  expect Goal(["a"], ["a"], leader: "e") fails :listed_twice("a")
  expect "{Invalid.leader_not_a_voter("e")}"
    == "e can't lead, since it isn't one of the goal's voters"
}
