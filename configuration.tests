import bytes
import json

fn joint() -> Configuration {
  Configuration(["c", "d", "e"], learners: ["f"], outgoing: ["a", "b", "c"])
}

fn decides(configuration: Configuration, agreeing: [Id]) -> Bool {
  configuration.has_quorum(Set.of(agreeing))
}

test "a quorum is more than half of the voters" {
  expect decides(Configuration(["a"]), ["a"])
  expect not decides(Configuration(["a"]), [])
  expect decides(Configuration(["a", "b", "c"]), ["a", "c"])
  expect not decides(Configuration(["a", "b", "c", "d"]), ["a", "c"])
}

test "learners and strangers have no vote" {
  expect not decides(Configuration(["a", "b", "c"], learners: ["d"]), ["a", "d", "z"])
}

test "the joint stage needs a majority of each set" {
  expect decides(joint(), ["a", "c", "d"])
  expect decides(joint(), ["a", "b", "d", "e"])
  expect not decides(joint(), ["a", "b", "c"])
  expect not decides(joint(), ["c", "d", "e"])
}

test "an entry is held by a quorum once more than half of the voters have it" {
  progress = Map<Id, Index>.of_pairs([("a", 9), ("b", 7), ("c", 4), ("d", 2)])
  expect Configuration(["a"]).quorum_index(progress) == 9
  expect Configuration(["a", "b", "c"]).quorum_index(progress) == 7
  expect Configuration(["a", "b", "c", "d"]).quorum_index(progress) == 4
  expect Configuration(["c", "d", "e"], learners: ["a", "b"]).quorum_index(progress) == 2
  expect Configuration(["a", "e"]).quorum_index(progress) == 0
}

test "in the joint stage the slower set decides what a quorum holds" {
  expect joint().quorum_index(Map.of_pairs([("a", 9), ("b", 9), ("c", 9), ("d", 3)])) == 3
  expect joint().quorum_index(Map.of_pairs([("a", 5), ("c", 9), ("d", 9), ("e", 9)])) == 5
}

test "the members are both sets of voters and the learners" {
  expect listed(joint().members()) == "a, b, c, d, e, f"
  expect joint().is_voter("a") and joint().is_voter("e") and not joint().is_voter("f")
}

test "lists that don't describe a group are refused" {
  expect Configuration([], learners: ["a"]) fails :no_voters
  expect Configuration(["a", "b", "b"]) fails :listed_twice("b")
  expect Configuration(["a"], learners: ["a"]) fails :listed_twice("a")
  expect Configuration(["a"], learners: ["b", "b"]) fails :listed_twice("b")
  expect Configuration(["a"], learners: ["b"], outgoing: ["b"]) fails :listed_twice("b")
  expect Configuration(["a"], outgoing: ["b", "c", "b"]) fails :listed_twice("b")
  expect "{Invalid.no_voters}" == "a group needs at least one voter"
  expect "{Invalid.listed_twice("b")}" == "b is listed twice"
}

test "the order of names doesn't matter" {
  expect Configuration(["b", "a"]) == Configuration(["a", "b"])
  expect "{Configuration(["b", "a"])}" == "voters a, b"
  expect "{joint()}" == "voters a, b, c -> c, d, e; learners f"
}

test "a configuration can be written to a log and read back" {
  expect json.encode(joint())
    == `{"voters":["c","d","e"],"outgoing":["a","b","c"],"learners":["f"]}`
  expect json.try_decode<Configuration>(json.encode(joint())) == joint()
  expect bytes.try_decode<Configuration>(bytes.encode(joint())) == joint()
}

test "a damaged configuration isn't read" {
  text = each(
    `{"voters":[],"outgoing":[],"learners":[]}`,
    `{"voters":["a"],"outgoing":[],"learners":["a"]}`,
    `{"voters":["a"],"outgoing":["b"],"learners":["b"]}`,
    `{"voters":["a","a"],"outgoing":[],"learners":[]}`,
    `{"voters":["a"],"learners":[]}`,
  )

  expect json.try_decode<Configuration>(text) is none
}
