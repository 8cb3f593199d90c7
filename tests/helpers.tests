// The groups, goals and reports that the tests of one coordinator share.

import membership { Configuration, Coordinator, Goal, Id, Index, Step, Time, Timing }

pub fn ids(names: Str) -> Set<Id> { Set.of(names.words().map(name => copy name)) }

pub fn trio() -> Configuration { Configuration(["a", "b", "c"]) }
pub fn trio_and_learner() -> Configuration { Configuration(["a", "b", "c"], ["d"]) }
pub fn a_leaving() -> Configuration { Configuration(["b", "c", "d"], outgoing: ["a", "b", "c"]) }
pub fn c_leaving() -> Configuration { Configuration(["a", "b", "d"], outgoing: ["a", "b", "c"]) }
pub fn only_b_stays() -> Configuration { Configuration(["b"], outgoing: ["a", "b", "c"]) }

pub fn led_by(leader: Id?) -> Goal { Goal(["a", "b", "c"], leader: leader) }
pub fn with_learner() -> Goal { Goal(["a", "b", "c"], ["d"]) }
pub fn without_a(leader: Id? = none) -> Goal { Goal(["b", "c", "d"], leader: leader) }
pub fn without_c() -> Goal { Goal(["a", "b", "d"]) }

// The leader is a, whose term began with entry 41. Nothing has been reported yet.
pub fn elected(
  latest: Configuration,
  timing: Timing? = none,
  now: Time = 0,
  latest_at: Index = 40,
) -> Coordinator {
  settings = timing else return Coordinator("a", latest, latest_at, term_start: 41)
  Coordinator.with_timing("a", latest, latest_at, term_start: 41, now, settings)
}

// The same at time 0, once entry 41 has committed, and these members are healthy and hold it.
pub fn leading(
  latest: Configuration,
  names: Str,
  timing: Timing? = none,
  latest_at: Index = 40,
) -> Coordinator {
  var coordinator = elected(latest, timing, latest_at: latest_at)
  replicate(edit coordinator, names)
  coordinator
}

// Reports the time if one is given, then the commit index, and then that these members are healthy
// and hold it.
pub fn replicate(edit coordinator: Coordinator, names: Str, index: Index = 41, now: Time? = none) {
  if now is some(time) { coordinator.report_time(time) }
  coordinator.report_commit_index(index)
  for id in names.words() {
    coordinator.report_health(id, true)
    coordinator.report_progress(id, index)
  }
}

// Replicates to b, c and d at this time, and then asks.
pub fn step_at(edit coordinator: Coordinator, now: Time, goal: Goal, index: Index = 41) -> Step {
  replicate(edit coordinator, "b c d", index, now)
  coordinator.next_step(goal)
}

// Expects the same step at every 1,000 in a range, which includes both ends.
pub fn expect_throughout(
  edit coordinator: Coordinator,
  from: Time,
  to: Time,
  goal: Goal,
  step: Step,
  index: Index = 41,
) {
  for now in from..=to by 1000 { expect step_at(edit coordinator, now, goal, index) == step }
}
