import bytes
import codec
import json

// Each configuration that a group passes through on its way to a goal.
fn route(start: Configuration, goal: Goal) -> List<Text> {
  var current = start, stops = List<Text>()
  while current.next_toward(goal) is some(next) {
    stops.push("{next}")
    current = next
  }

  stops
}

test "a newcomer is a learner, then a voter in the joint stage, and then the old voter goes" {
  expect route(Configuration(["a", "b", "c"]), Goal(["a", "b", "d"]))
    == ["voters a, b, c; learners d", "voters a, b, c -> a, b, d", "voters a, b, d"]
}

test "a group that's at its goal has nowhere to go" {
  expect route(Configuration(["a", "b"], ["c"]), Goal(["b", "a"], ["c"])).is_empty()
}

test "removing voters needs no learners" {
  expect route(Configuration(["a", "b", "c"]), Goal(["a"])) == ["voters a, b, c -> a", "voters a"]
}

test "changing learners needs no joint stage" {
  expect route(Configuration(["a"], ["b"]), Goal(["a"], ["c"])) == ["voters a; learners c"]
}

test "a voter and a learner can trade places while another learner stays" {
  expect route(Configuration(["a", "b"], ["c", "r"]), Goal(["a", "c"], ["b", "r"]))
    == ["voters a, b -> a, c; learners r", "voters a, c; learners b, r"]
}

test "the joint stage is undone if the goal goes back to the old voters" {
  expect route(Configuration(["c", "d"], outgoing: ["a", "b"]), Goal(["a", "b"])) == ["voters a, b"]
}

test "the joint stage is finished before the group turns to some other goal" {
  expect route(Configuration(["c", "d"], outgoing: ["a", "b"]), Goal(["a", "e"]))
    == ["voters c, d; learners a, e", "voters c, d -> a, e", "voters a, e"]
}

test "a goal is checked when it's made and when it's read" {
  expect Goal([]) fails :no_voters
  expect Goal(["a"], ["a"]) fails :listed_twice("a")
  expect json.try_decode<Goal>(`{"voters":[],"learners":["a"]}`) is none
  expect json.try_decode<Goal>(`{"voters":["a"],"learners":["a"]}`) is none
  expect json.try_decode<Goal>(`{"voters":["a"],"learners":["b"]}`) == Goal(["a"], ["b"])
  expect bytes.try_decode<Goal>(bytes.encode(Goal(["a"], ["b"]))) == Goal(["a"], ["b"])
}

test "a goal can only name one of its voters as the leader" {
  name = each("d", "e", "A", "")
  expect Goal(["a", "b", "c"], ["d"], leader: name) fails :leader_not_a_voter(name)
  expect json.try_decode<Goal>(`{"voters":["a"],"learners":["d"],"leader":` + "\"{name}\"}") is none
}

test "bytes are refused if they name a leader that isn't a voter" {
  var written = bytes.encode(Goal(["a", "x"], leader: "x"))
  first = written.find('x') else panic("x is written")
  last = written.find_last('x') else panic("x is written")
  written[first] = 'y'
  expect bytes.try_decode<Goal>(written) is none
  written[last] = 'y'
  expect bytes.try_decode<Goal>(written) == Goal(["a", "y"], leader: "y")
}

test "a fault in the lists comes before a bad leader, and the error says which name is wrong" {
  expect Goal([], leader: "a") fails :no_voters
  expect Goal(["a"], ["a"], leader: "e") fails :listed_twice("a")
  expect "{Invalid.leader_not_a_voter("e")}"
    == "e can't lead, since it isn't one of the goal's voters"
}

test "the leader is part of the goal, and is kept in JSON and in bytes" {
  goal = Goal(["a", "b", "c"], leader: "c")
  expect goal.leader == "c"
  expect json.encode(goal) == `{"voters":["a","b","c"],"learners":[],"leader":"c"}`
  expect json.try_decode<Goal>(json.encode(goal)) == goal
  expect bytes.try_decode<Goal>(bytes.encode(goal)) == goal
  expect goal != Goal(["a", "b", "c"], leader: "b")
  expect goal != Goal(["a", "b", "c"])
}

test "a goal that was stored before goals could name a leader still reads, and names none" {
  goal = Goal(["a"], ["b"])
  stored_json = `{"voters":["a"],"learners":["b"]}`
  stored_bytes = codec.from_hex("820b0738e6614161614162") else panic("it's hex")
  expect goal.leader is none
  expect json.try_decode<Goal>(stored_json) == goal
  expect bytes.try_decode<Goal>(stored_bytes) == goal
  expect json.encode(goal) == stored_json
}
