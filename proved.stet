// Rules about several calls. This file is only here for its proofs, and users can't import it.

import bytes
import json
import ./configuration { Configuration, Goal, Id, Index, is_at, quorums_overlap }
import ./coordinator { Coordinator, Step }
import ./timing { Deadline, Time, Timing }

// No step lets two separate parts of the group each have a quorum, one that has heard of the step
// and one that hasn't.
pub fn can_split(edit coordinator: Coordinator, goal: Goal, one: Set<Id>, other: Set<Id>) -> Bool {
  claim not result

  before = copy coordinator.configuration
  :propose(after) = coordinator.next_step(goal) else return false
  proof quorums_overlap(before, after, one, other)
  before.has_quorum(one) and after.has_quorum(other) and not one.has_any(other)
}

// Every call on a coordinator.
pub type Call =
  | time(Time)
  | health(Id, Bool)
  | progress(Id, Index)
  | commit_index(Index)
  | committed(Configuration, Index)
  | not_appended
  | handoff_failed
  | next_step(Goal)

// Makes a call, and returns its answer if it has one.
fn make(edit coordinator: Coordinator, call: Call) -> Step? {
  match call {
    :time(now) => coordinator.report_time(now)
    :health(id, is_healthy) => coordinator.report_health(id, is_healthy)
    :progress(id, index) => coordinator.report_progress(id, index)
    :commit_index(index) => coordinator.report_commit_index(index)
    :committed(configuration, index) => coordinator.report_committed(configuration, index)
    :not_appended => coordinator.report_not_appended()
    :handoff_failed => coordinator.report_handoff_failed()
    :next_step(goal) => return coordinator.next_step(goal)
  }

  none
}

// Whatever else happens after a proposal, there's no further step until it's reported refused, or
// committed at an entry that hadn't committed when it was made.
pub fn can_overtake_a_change(edit coordinator: Coordinator, goal: Goal, calls: [Call]) -> Bool {
  claim not result

  committed_before = coordinator.commit_index
  :propose(proposal) = coordinator.next_step(goal) else return false
  for call in calls {
    invariant coordinator.is_proposing(proposal, committed_before)

    if call is :not_appended { return false }
    if call is :committed(committed, index) and committed == proposal and index > committed_before {
      return false
    }

    step = make(edit coordinator, call) else continue
    if step is not :wait(_) { return true }
  }

  false
}

// Whatever else happens after a handoff begins, until it's reported failed, no step overtakes it
// and it isn't forgotten. Without timing, every answer is a wait. With timing, it's given up as
// soon as it has lasted the limit or the coordinator has stopped, and until then it's the reason to
// wait.
pub fn can_overtake_or_forget_a_handoff(
  edit coordinator: Coordinator,
  goal: Goal,
  calls: [Call],
) -> Bool {
  claim not result

  timing = coordinator.timing
  began_at = coordinator.now
  :hand_over(successor) = coordinator.next_step(goal) else return false
  for call in calls {
    invariant coordinator.timing == timing
      and coordinator.is_handing_over_since(successor, began_at)

    if call is :handoff_failed { return false }
    step = make(edit coordinator, call) else continue
    if timing is some(settings) {
      is_past_limit = i128(coordinator.now) - began_at >= settings.handoff_limit
      if is_past_limit or coordinator.stopped_at is not none { return step != :give_up(successor) }
      if step != :wait(:handing_over(successor)) { return true }
    } else if step is not :wait(_) {
      return true
    }
  }

  false
}

// Once a later configuration is reported committed, the coordinator either adopts it or never takes
// another step. So no step starts from a configuration that's known to have been replaced. All it
// may do, with timing, is give up a handoff, once, unless that has been reported failed.
pub fn can_act_on_a_replaced_configuration(
  edit coordinator: Coordinator,
  committed: Configuration,
  index: Index,
  calls: [Call],
) -> Bool {
  claim not result

  if index < coordinator.configured_at { return false }
  coordinator.report_committed(committed, index)
  if coordinator.configuration == committed and coordinator.configured_at == index { return false }
  var may_give_up = coordinator.timing is not none
  for call in calls {
    invariant coordinator.has_stopped() and (may_give_up or not coordinator.is_to_give_up())

    if call is :handoff_failed { may_give_up = false }
    step = make(edit coordinator, call) else continue
    if step is :give_up(_) and may_give_up {
      may_give_up = false
    } else if step is not :wait(:unexpected_change(_)) {
      return true
    }
  }

  false
}

// With timing, whatever the calls are, nobody gets a vote who at any time in the last steady time
// was unhealthy, silent or no learner, or was behind as the time moved on.
pub fn can_get_a_vote_too_soon(
  leader: Str,
  latest: Configuration,
  latest_at: Index,
  term_start: Index,
  start: Time,
  timing: Timing,
  max_lag: Size,
  id: Str,
  calls: [Call],
) -> Bool {
  require term_start >= 1
  claim not result

  var coordinator =
    Coordinator.with_timing(leader, latest, latest_at, term_start, start, timing, max_lag)
  var now = start, healthy_until: Deadline = start, last_fault = start
  for call in calls {
    invariant coordinator.leader == leader
      and coordinator.timing == timing
      and coordinator.now == now
    invariant id == leader or coordinator.is_healthy_until(id, healthy_until)
    invariant id == leader or coordinator.unbroken_since(id) == last_fault

    was_learner = coordinator.configuration.learners.has(id)
    match call {
      :time(time) if time > now => {
        now = time
        if not was_learner or not coordinator.is_caught_up(id) { last_fault = now }
      }
      :health(member, is_healthy) if member == id => healthy_until = if is_healthy {
        i128(now) + timing.silence
      } else {
        now
      }
      else => {}
    }

    step = make(edit coordinator, call)
    if now >= healthy_until or not coordinator.configuration.learners.has(id) { last_fault = now }
    some(:propose(next)) = step else continue
    if next.is_voter(id) and not coordinator.configuration.is_voter(id) {
      if i128(now) - last_fault < timing.steady_time or not coordinator.is_caught_up(id) {
        return true
      }
    }
  }

  false
}

// With timing, whatever the calls are, no handoff starts during the rest after one that failed.
pub fn can_hand_over_during_a_rest(
  leader: Str,
  latest: Configuration,
  latest_at: Index,
  term_start: Index,
  start: Time,
  timing: Timing,
  max_lag: Size,
  calls: [Call],
) -> Bool {
  require term_start >= 1
  claim not result

  var coordinator =
    Coordinator.with_timing(leader, latest, latest_at, term_start, start, timing, max_lag)
  var now = start, is_handing_over = false, rest: i128 = 0, failed_at = start
  for call in calls {
    invariant coordinator.timing == timing and coordinator.now == now
    invariant coordinator.is_handing_over() == is_handing_over
    invariant coordinator.latest_rest_is(start: failed_at, length: rest)

    if call is :time(time) { now = max(now, time) }
    step = make(edit coordinator, call)
    if step is some(:hand_over(_)) {
      if i128(now) - failed_at < rest { return true }
      is_handing_over = true
    } else if step is some(:give_up(_)) or (call is :handoff_failed and is_handing_over) {
      is_handing_over = false
      failed_at = now
      rest = if rest == 0 { timing.rest } else { min(2 * rest, 8 * i128(timing.rest)) }
    }
  }

  false
}

// Whatever the calls are, with timing or without, a leader that keeps its vote stops the writes at
// most three times for a member that stays named. It never says that the member hasn't taken over
// after fewer tries.
pub fn can_miscount_handoffs(
  leader: Str,
  latest: Configuration,
  latest_at: Index,
  term_start: Index,
  start: Time,
  timing: Timing?,
  max_lag: Size,
  named: Id,
  calls: [Call],
) -> Bool {
  require term_start >= 1
  claim not result

  var coordinator = if timing is some(settings) {
    Coordinator.with_timing(leader, latest, latest_at, term_start, start, settings, max_lag)
  } else {
    Coordinator(leader, latest, latest_at, term_start, max_lag)
  }

  var handoffs = 0
  for call in calls {
    invariant handoffs == coordinator.handoffs_to(named)

    step = make(edit coordinator, call) else continue
    :next_step(goal) = call else continue
    if goal.leader != named {
      handoffs = 0
    } else if step is :hand_over(_) {
      if not coordinator.configuration.lasting_voters(goal).has(coordinator.leader) { continue }
      if handoffs == 3 { return true }
      handoffs += 1
    } else if step is :wait(:not_taken_over(_)) and handoffs < 3 {
      return true
    }
  }

  false
}

// Any goal is at most three changes away.
pub fn after_three_changes(start: Configuration, goal: Goal) -> Configuration {
  claim is_at(result, goal)

  first = start.next_toward(goal) else return start
  second = first.next_toward(goal) else return first
  second.next_toward(goal) else second
}

// A goal that's stored reads back whole, leader and all.
pub proof fn reads_back(goal: Goal) {
  claim json.try_decode<Goal>(json.encode(goal)) == goal
  claim bytes.try_decode<Goal>(bytes.encode(goal)) == goal
}
