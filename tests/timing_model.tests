// Compares a coordinator that keeps time with a slow model, which remembers every millisecond. For
// the rules that aren't about time or a named leader, the model asks a new coordinator that has no
// timing, with a goal that names nobody.

import membership { Configuration, Coordinator, Goal, Id, Index, Standing, Step, Time, Timing }
import random

const names: List<Id> = ["a", "b", "c", "d", "e"]
const max_lag = 2

// The leader is a, its term starts at entry 1, and the time starts at 0.
type Model {
  timing: Timing,
  configuration: Configuration,
  configured_at: Index = 1,
  commit_index: Index = 1,
  progress: Map<Id, Index> = Map(),
  now: Time = 0,
  // Each member's latest health report, and when it was made.
  health: Map<Id, (Bool, Time)> = Map(),
  // The learners that were healthy and caught up as each millisecond passed.
  fit_during: List<Set<Id>> = [],
  // The moments at which a member was unhealthy or no learner.
  lapses: Set<(Id, Time)> = Set(),
  // When each step was asked for, and who was due a vote.
  askings: List<(Time, Set<Id>)> = [],
  // The leader that each asking's goal named, and whether it got a handoff in place of done.
  namings: List<(Id?, Bool)> = [],
  proposal: Configuration? = none,
  handoff: (Id, Time)? = none,
  rest: Int = 0,
  rest_ends_at: Time = 0,
  stopped_at: Index? = none,
}

fn Model.is_healthy(self, id: Str) -> Bool {
  (is_healthy, at) = @health.get(id) else return id == "a"
  is_healthy and (id == "a" or @now < at + @timing.silence)
}

fn Model.held(self, id: Str) -> Index { @progress.get(id) else 0 }

fn Model.is_caught_up(self, id: Str) -> Bool {
  @held(id) >= @configured_at and @commit_index - @held(id) <= max_lag
}

fn Model.is_fit_learner(self, id: Str) -> Bool {
  @configuration.learners.has(id) and @is_healthy(id) and @is_caught_up(id)
}

fn Model.note_lapses(edit self) {
  for id in names {
    if not @is_healthy(id) or not @configuration.learners.has(id) { @lapses.add((id, @now)) }
  }
}

fn Model.pass_time_until(edit self, time: Time) {
  while @now < time {
    @fit_during.push(Set.of(names.filter(id => @is_fit_learner(id))))
    @now += 1
    @note_lapses()
  }
}

// How long a learner has been healthy and caught up without a break.
fn Model.unbroken_time(self, id: Str) -> Int {
  var start = @now
  while start > 0 and not @lapses.has((id, start)) and @fit_during[start - 1].has(id) { start -= 1 }
  @now - start
}

fn Model.is_steady(self, id: Str) -> Bool {
  @is_fit_learner(id) and @unbroken_time(id) >= @timing.steady_time
}

fn Model.is_out_of_patience(self, id: Str) -> Bool {
  for (time, due) in reverse @askings {
    if not due.has(id) { return false }
    if @now - time >= @timing.patience { return true }
  }

  false
}

// The handoffs in place of done since the last asking that didn't name this member.
fn Model.handoffs_to(self, id: Id) -> Int {
  start = @namings.find_last_where(naming => naming.0 != id) else -1
  @namings[start + 1..].count(naming => naming.1)
}

fn Model.fail_handoff(edit self) {
  if @handoff is none { return }
  @handoff = none
  @rest = if @rest == 0 { @timing.rest } else { min(2 * @rest, 8 * @timing.rest) }
  @rest_ends_at = @now + @rest
}

// The step of a new coordinator that has no timing, toward the same members with nobody named.
fn Model.step_for_members(self, goal: Goal, if_all_were_ready: Bool = false) -> Step {
  var untimed = Coordinator("a", @configuration, @configured_at, term_start: 1, max_lag)
  untimed.report_commit_index(@commit_index)
  for id in names {
    untimed.report_health(id, if_all_were_ready or @is_healthy(id))
    untimed.report_progress(id, if if_all_were_ready { @commit_index } else { @held(id) })
  }

  untimed.next_step(Goal(goal.voters.keys(), goal.learners.keys()))
}

// That step, with the model's own rules for what a named leader puts in place of done.
fn Model.step_with_name(self, goal: Goal) -> Step {
  step = @step_for_members(goal)
  named = goal.leader else return step
  if step is not :done or named == "a" { return step }
  if @is_healthy(named) and @is_caught_up(named) {
    return if @handoffs_to(named) < 3 { :hand_over(named) } else { :wait(:not_taken_over(named)) }
  }

  :wait(:unfit_to_lead(named, if @is_healthy(named) { :behind } else { :unhealthy }))
}

fn Model.next_step(edit self, goal: Goal) -> Step {
  due = @configuration.learners.intersection(goal.voters)
  @askings.push((@now, due))
  if @stopped_at is some(index) {
    return if @handoff is some((id, _)) { :give_up(id) } else { :wait(:unexpected_change(index)) }
  }

  if @proposal is not none { return :wait(:uncommitted_change) }
  if @handoff is some((id, since)) {
    return if @now - since >= @timing.handoff_limit {
      :give_up(id)
    } else {
      :wait(:handing_over(id))
    }
  }

  step = @step_with_name(goal)
  if step is :hand_over(_) and @now < @rest_ends_at { return :wait(:resting(@rest_ends_at)) }
  :propose(next) = @step_for_members(goal, if_all_were_ready: true) else return step
  if not next.is_joint() { return step }

  unsteady = due.keys().filter(id => not @is_steady(id))
  overdue = unsteady.filter(id => @is_out_of_patience(id))
  healthy = Set.of(names.filter(id => @is_healthy(id)))
  if not overdue.is_empty() and @configuration.has_quorum(healthy) {
    return :wait(:overdue(Map.of(overdue, id => (id, @standing(id)))))
  }

  if step is :wait(_) { return step }
  shortest = unsteady.map(id => @unbroken_time(id)).min() else return step
  :wait(:not_steady(Set.of(unsteady), @now - shortest + @timing.steady_time))
}

fn Model.standing(self, id: Str) -> Standing {
  Standing {
    is_healthy: @is_healthy(id),
    entries_behind: max(0, @commit_index - @held(id)),
    unbroken_since: if @is_fit_learner(id) { @now - @unbroken_time(id) } else { none },
  }
}

// Asks both for a step, and returns the answer that they agree on.
fn ask(edit coordinator: Coordinator, edit model: Model, goal: Goal) -> Step {
  step = coordinator.next_step(goal)
  expected = model.next_step(goal)

  // The model doesn't know whose turn it is to succeed a leader that's departing.
  if expected is :hand_over(_) and model.configuration.is_joint() {
    expect step is :hand_over(_)
  } else {
    expect step == expected
  }

  model.namings.push((goal.leader, step is :hand_over(_) and not model.configuration.is_joint()))
  match step {
    :propose(next) => model.proposal = next
    :hand_over(id) => {
      expect model.is_healthy(id)
      model.handoff = (id, model.now)
    }
    :give_up(_) => model.fail_handoff()
    :wait(_) | :done => {}
  }

  step
}

// Makes the same random report to both.
fn report(edit coordinator: Coordinator, edit model: Model, edit rng: random.Rng) {
  match rng.below(20) {
    0..=5 => {
      time = model.now + rng.below(5) - 1
      coordinator.report_time(time)
      model.pass_time_until(time)
    }
    6..=13 => for id in names {
      if rng.below(6) == 0 { continue }
      is_healthy = rng.below(25) > 0
      coordinator.report_health(id, is_healthy)
      model.health[id] = (is_healthy, model.now)
    }
    14..=16 => for id in names {
      index = if rng.below(15) == 0 { rng.below(3) } else { model.commit_index + rng.below(2) }
      coordinator.report_progress(id, index)
      model.progress[id] = index
    }
    17 => {
      model.commit_index += rng.below(4)
      coordinator.report_commit_index(model.commit_index)
    }
    18 => if model.proposal.take() is some(proposal) {
      model.commit_index += 1
      coordinator.report_committed(proposal, model.commit_index)
      model.configuration = proposal
      model.configured_at = model.commit_index
    }
    else => if rng.below(2) == 0 {
      coordinator.report_handoff_failed()
      model.fail_handoff()
    } else {
      coordinator.report_not_appended()
      model.proposal = none
    }
  }

  model.note_lapses()
}

// Reports a configuration that's never proposed.
fn stop(edit coordinator: Coordinator, edit model: Model) {
  model.commit_index += 1
  coordinator.report_committed(Configuration(["z"]), model.commit_index)
  if model.stopped_at is none { model.stopped_at = model.commit_index }
}

// Returns the steps that were asked for.
fn run(seed: u64) -> List<Step> {
  var rng = random.new(seed)
  steady_time = 1 + rng.below(6)
  timing = Timing(
    silence: 1 + rng.below(10),
    steady_time,
    patience: steady_time + 1 + rng.below(8),
    handoff_limit: 1 + rng.below(4),
    rest: 1 + rng.below(3),
  )

  goals = [
    Goal(["a", "b", "c"]),
    Goal(["a", "b", "c"], ["d", "e"]),
    Goal(["a", "b", "d"], ["e"]),
    Goal(["a", "d", "e"]),
    Goal(["b", "d", "e"]),
    Goal(["a", "b", "c"], ["d", "e"], leader: "c"),
    Goal(["a", "d", "e"], leader: "a"),
    Goal(["a", "d", "e"], leader: "d"),
    Goal(["b", "d", "e"], leader: "e"),
  ]

  first = Configuration(["a", "b", "c"], ["d", "e"])
  var model = Model { timing, configuration: first }, goal = rng.below(goals.size)
  var coordinator = Coordinator.with_timing("a", first, 1, term_start: 1, now: 0, timing, max_lag)
  var steps = List<Step>()
  coordinator.report_commit_index(1)
  for turn in 0..500 {
    // A stop is for good, so it only comes near the end, and mostly during a handoff.
    if turn >= 400 and rng.below(if model.handoff is none { 200 } else { 2 }) == 0 {
      stop(edit coordinator, edit model)
    }

    report(edit coordinator, edit model, edit rng)
    if rng.below(60) == 0 { goal = rng.below(goals.size) }
    if rng.below(2) == 0 { steps.push(ask(edit coordinator, edit model, goals[goal])) }
  }

  steps
}

test "a coordinator that keeps time agrees with the model" (seed: u64) {
  set_time_limit(120s)
  _ = run(seed)
}

test "the runs get every answer that's about time or a named leader, many times" {
  set_time_limit(120s)
  var steps = List<Step>()
  for seed in 0..100 { steps.append(run(u64(seed))) }
  expect steps.count(step => step is :propose(next) and next.is_joint()) >= 50
  expect steps.count(step => step is :give_up(_)) >= 50
  expect steps.count(step => step is :wait(:unexpected_change(_))) >= 50
  expect steps.count(step => step is :wait(:resting(_))) >= 50
  expect steps.count(step => step is :wait(:not_steady(ids, _)) and ids.size == 2) >= 50
  expect steps.count(step => step is :wait(:overdue(learners)) and learners.size == 2) >= 50
  expect steps.count(step => step is :wait(:unfit_to_lead(_, :unhealthy))) >= 50
  expect steps.count(step => step is :wait(:unfit_to_lead(_, :behind))) >= 50
  expect steps.count(step => step is :wait(:not_taken_over(_))) >= 50
}
