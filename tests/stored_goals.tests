// Reading a goal from a log that holds configurations too, as the user does it.

import json
import membership { Configuration, Goal }

// The README's way to read a goal.
fn read_goal(text: Str) -> Goal { json.decode_strict<Goal>(text) }

test "a configuration's JSON is refused as a goal" {
  joint = Configuration(["c", "d", "e"], outgoing: ["a", "b", "c"])
  text = json.encode(each(joint, Configuration(["a"], ["b"])))
  expect read_goal(text) fails json.Error { .. }
}

test "a goal's JSON is refused as a configuration, even by the ordinary reader" {
  expect json.decode<Configuration>(json.encode(Goal(["a"], ["b"]))) fails json.Error { .. }
}

test "a misspelled leader is refused" {
  expect read_goal(`{"voters":["a","b"],"learners":[],"Leader":"b"}`) fails json.Error { .. }
}

test "a goal reads back, whether it names a leader or was stored before it could" {
  goal = Goal(["a", "b", "c"], leader: "c")
  expect read_goal(json.encode(goal)) == goal
  expect read_goal(`{"voters":["a"],"learners":["b"]}`) == Goal(["a"], ["b"])
}

test "a goal is still checked as it's read" {
  text = each(
    `{"voters":[],"learners":["a"]}`,
    `{"voters":["a"],"learners":["a"]}`,
    `{"voters":["a"],"learners":["b"],"leader":"b"}`,
  )

  expect read_goal(text) fails json.Error { .. }
}
