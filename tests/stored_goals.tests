// Goals in JSON and in bytes, in a log that holds configurations too.

import bytes
import codec
import json
import membership { Configuration, Goal }

test "the leader is part of the goal, and is kept in JSON and in bytes" {
  goal = Goal(["a", "b", "c"], leader: "c")
  expect goal.leader == "c"
  expect json.encode(goal) == `{"voters":["a","b","c"],"learners":[],"leader":"c"}`
  expect json.try_decode<Goal>(json.encode(goal)) == goal
  expect bytes.try_decode<Goal>(bytes.encode(goal)) == goal
  expect goal != Goal(["a", "b", "c"], leader: "b")
  expect goal != Goal(["a", "b", "c"])
}

test "a goal that was stored before goals could name a leader still reads, and names none" {
  goal = Goal(["a"], ["b"])
  stored_json = `{"voters":["a"],"learners":["b"]}`
  stored_bytes = codec.from_hex("820b0738e6614161614162") else panic("it's hex")
  expect goal.leader is none
  expect json.try_decode<Goal>(stored_json) == goal
  expect bytes.try_decode<Goal>(stored_bytes) == goal
  expect json.encode(goal) == stored_json
}

test "a goal is checked when it's read" {
  expect json.try_decode<Goal>(`{"voters":[],"learners":["a"]}`) is none
  expect json.try_decode<Goal>(`{"voters":["a"],"learners":["a"]}`) is none
  expect json.try_decode<Goal>(`{"voters":["a"],"learners":["b"]}`) == Goal(["a"], ["b"])
  expect bytes.try_decode<Goal>(bytes.encode(Goal(["a"], ["b"]))) == Goal(["a"], ["b"])
}

test "JSON is refused if it names a leader that isn't a voter" {
  name = each("d", "e", "A", "")
  expect json.try_decode<Goal>(`{"voters":["a"],"learners":["d"],"leader":` + "\"{name}\"}") is none
}

test "bytes are refused if they name a leader that isn't a voter" {
  var written = bytes.encode(Goal(["a", "x"], leader: "x"))
  first = written.find('x') else panic("x is written")
  last = written.find_last('x') else panic("x is written")
  written[first] = 'y'
  expect bytes.try_decode<Goal>(written) is none
  written[last] = 'y'
  expect bytes.try_decode<Goal>(written) == Goal(["a", "y"], leader: "y")
}

test "a goal and a configuration keep their forms in bytes" {
  goal = Goal(["a", "b"], ["r"], leader: "b")
  goal_bytes = codec.from_hex("830b07313838e662416141624162614172") else panic("it's hex")
  expect bytes.encode(goal) == goal_bytes
  expect bytes.try_decode<Goal>(goal_bytes) == goal

  joint = Configuration(["b"], ["r"], outgoing: ["a"])
  joint_bytes = codec.from_hex("830b07e64d38e6614162614161614172") else panic("it's hex")
  expect bytes.encode(joint) == joint_bytes
  expect bytes.try_decode<Configuration>(joint_bytes) == joint
}

test "the ordinary reader takes a configuration for a goal, and skips a misspelled leader" {
  joint = Configuration(["c", "d", "e"], outgoing: ["a", "b", "c"])
  expect json.decode<Goal>(json.encode(joint)) == Goal(["c", "d", "e"])
  expect json.decode<Goal>(`{"voters":["a","b"],"learners":[],"Leader":"b"}`) == Goal(["a", "b"])
}

// The README's way to read a goal.
fn read_goal(text: Str) -> Goal { json.decode_strict<Goal>(text) }

test "a configuration's JSON is refused as a goal" {
  joint = Configuration(["c", "d", "e"], outgoing: ["a", "b", "c"])
  text = json.encode(each(joint, Configuration(["a"], ["b"])))
  expect read_goal(text) fails json.Error { .. }
}

test "a goal's JSON is refused as a configuration, even by the ordinary reader" {
  expect json.decode<Configuration>(json.encode(Goal(["a"], ["b"]))) fails json.Error { .. }
}

test "a misspelled leader is refused" {
  expect read_goal(`{"voters":["a","b"],"learners":[],"Leader":"b"}`) fails json.Error { .. }
}

test "a goal reads back, whether it names a leader or was stored before it could" {
  goal = Goal(["a", "b", "c"], leader: "c")
  expect read_goal(json.encode(goal)) == goal
  expect read_goal(`{"voters":["a"],"learners":["b"]}`) == Goal(["a"], ["b"])
}

test "the strict reader checks a goal too" {
  text = each(
    `{"voters":[],"learners":["a"]}`,
    `{"voters":["a"],"learners":["a"]}`,
    `{"voters":["a"],"learners":["b"],"leader":"b"}`,
  )

  expect read_goal(text) fails json.Error { .. }
}
