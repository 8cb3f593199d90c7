test "each setting has a default" {
  expect Timing() == Timing(
    silence: 2000,
    steady_time: 10_000,
    patience: 600_000,
    handoff_limit: 1000,
    rest: 5000,
  )
}

test "a setting below 1 is refused by name" {
  span = each(0, -1, Int.min_value())
  expect Timing(silence: span) fails :below_one(:silence)
  expect Timing(steady_time: span) fails :below_one(:steady_time)
  expect Timing(patience: span) fails :below_one(:patience)
  expect Timing(handoff_limit: span) fails :below_one(:handoff_limit)
  expect Timing(rest: span) fails :below_one(:rest)
  expect Timing(silence: 1, steady_time: 1, patience: 2, handoff_limit: 1, rest: 1) succeeds
}

test "patience has to be longer than the steady time" {
  expect Timing(steady_time: 10_000, patience: each(9999, 10_000)) fails :patience_too_short
  expect Timing(steady_time: 10_000, patience: 10_001).patience == 10_001
}

test "a refusal says what's wrong" {
  expect "{InvalidTiming.below_one(:handoff_limit)}" == "handoff_limit has to be at least 1 ms"
  expect "{InvalidTiming.patience_too_short}" == "patience has to be longer than steady_time"
}
