// Handing leadership over: whose turn it is, when a handoff is given up, the rest after one that
// fails, and the limit on those to a named leader.

part of coordinator

const max_handoffs_to_named = 3

// What a coordinator remembers of the handoffs that it has started.
type Handoffs {
  // How many have failed, and when the latest did, if any has.
  failures: Int = 0,
  failed_at: Time = 0,
  // The failures are numbered from 1, and this has the number of each member's latest.
  last_failures: Map<Id, Int> = Map(),
  // The leader that the last asking's goal named, and its handoffs in place of `:done` so far.
  named: Id? = none,
  to_named: Int = 0,
}
  claim every id: Id { 0 <= (@last_failures.get(id) else 0) <= @failures }

// A failure sends its successor to the back of the line, and with timing starts the next rest. It
// does nothing to a named leader's limit, which counts handoffs as they start.
fn Handoffs.record_failure(edit self, successor: Str, now: Time) {
  @failures += 1
  @last_failures[successor] = @failures
  @failed_at = now
}

// When the rest after the latest failure ends, if any handoff has failed.
fn Handoffs.end_of_rest(self, timing: Timing) -> Deadline? {
  claim (result is none) == (@failures == 0)
  claim if result is some(end) { end == @failed_at + timing.rest_after(@failures) }

  times = match @failures {
    0 => return none
    1 => 1
    2 => 2
    3 => 4
    else => 8
  }

  i128(@failed_at) + i128(timing.rest) * times
}

// Records the leader that an asking's goal names, and whether it's answered with a handoff in place
// of `:done`. Any change of name starts the count again.
fn Handoffs.record_asking(edit self, named: Id?, is_in_place_of_done: Bool) {
  if @named != named {
    @named = named
    @to_named = 0
  }

  if is_in_place_of_done { @to_named += 1 }
}

// Whether a member has had all the handoffs that it gets in place of `:done`.
fn Handoffs.are_used_up(self, id: Str) -> Bool {
  @named == id and @to_named == max_handoffs_to_named
}

// Reports that the leader has given up on a handoff, usually after an election timeout. The next
// one goes to another member, if there's one that's fit for it. With timing, a rest comes first.
pub fn Coordinator.report_handoff_failed(edit self) {
  claim if old @under_way is :handoff(_, _) {
    @under_way is :nothing
  } else {
    identical(@under_way, old @under_way)
  }

  claim if old @under_way is :handoff(id, _) {
    @has_one_more_failure(old self, id)
  } else {
    identical(self, old self)
  }

  :handoff(id, _) = @under_way else return
  @handoffs.record_failure(id, @now)
  @under_way = :nothing
}

// The best member to succeed a departing leader, of those that are ready and keep their votes. They
// take turns, so that one member that looks fit and never takes over can't hold up the change, even
// if it's the goal's leader.
fn Coordinator.successor(self, ready: Set<Id>, goal: Goal) -> Id {
  spec lasting = @configuration.lasting_voters(goal)

  claim ready.has(result) and lasting.has(result)
  claim every other in ready {
    if lasting.has(other) { not @is_better_successor(other, result, goal) }
  }

  candidates = @configuration.lasting_voters(goal).intersection(ready)
  candidates.keys().min_by(
    id => (
      @handoffs.last_failures.get(id) else 0,
      goal.leader != id,
      not goal.voters.has(id),
      -(@progress.get(id) else 0),
      id[..],
    )
  ) else panic("a ready quorum includes one of the lasting voters")
}

// What keeps the named leader from getting a handoff in place of `:done`, if anything does.
fn Coordinator.obstacle_to_leading(self, named: Str) -> Reason? {
  if not @healthy.has(named) { return :unfit_to_lead(named, :unhealthy) }
  if not @is_caught_up(named) { return :unfit_to_lead(named, :behind) }
  if @handoffs.are_used_up(named) { return :not_taken_over(named) }
  none
}

// The successor, if the handoff has lasted its limit or the coordinator has stopped.
fn Coordinator.successor_to_give_up(self) -> Id? {
  timing = try @timing
  :handoff(id, since) = @under_way else return none
  if @stopped_at is not none or @now >= end_of(since, timing.handoff_limit) { id } else { none }
}

// When the rest after a failed handoff ends, unless there's none under way.
fn Coordinator.rest_ends_at(self) -> Deadline? {
  claim (result is not none) == @is_resting()
  claim if result is some(until) and @timing is some(timing) {
    until == @handoffs.failed_at + timing.rest_after(@handoffs.failures)
  }

  until = try @handoffs.end_of_rest(try @timing)
  if @now < until { until } else { none }
}

// How many handoffs a member has had in place of `:done`, since the last asking that didn't name
// it.
internal spec fn Coordinator.handoffs_to(self, id: Str) -> Int {
  if @handoffs.named == id { @handoffs.to_named } else { 0 }
}

// An earlier last failure counts first, then being the goal's leader, a vote in the goal, a longer
// log, and the name.
pub spec fn Coordinator.is_better_successor(self, a: Str, b: Str, goal: Goal) -> Bool {
  if @last_failure(a) != @last_failure(b) { return @last_failure(a) < @last_failure(b) }
  if (goal.leader == a) != (goal.leader == b) { return goal.leader == a }
  if goal.voters.has(a) != goal.voters.has(b) { return goal.voters.has(a) }
  a_holds = @progress.get(a) else 0
  b_holds = @progress.get(b) else 0
  if a_holds != b_holds { a_holds > b_holds } else { a < b }
}

internal spec fn Coordinator.is_handing_over(self) -> Bool { @under_way is :handoff(_, _) }

pub spec fn Coordinator.is_handing_over_to(self, id: Str) -> Bool {
  @under_way is :handoff(successor, _) and successor == id
}

pub spec fn Coordinator.is_handing_over_since(self, id: Str, time: Time) -> Bool {
  @under_way is :handoff(successor, since) and successor == id and since == time
}

// The number of the last handoff to this member that failed, or 0 if none has.
pub spec fn Coordinator.last_failure(self, id: Str) -> Int {
  @handoffs.last_failures.get(id) else 0
}

// Since `before`, one handoff has failed, just now. Its successor went to the back of the line, and
// everyone else kept their place.
pub spec fn Coordinator.has_one_more_failure(self, before: Coordinator, id: Str) -> Bool {
  @handoffs.failures == before.handoffs.failures + 1
    and @handoffs.failed_at == @now
    and every other: Id {
      other == id
        or (@last_failure(other) == before.last_failure(other)
          and @last_failure(other) < @last_failure(id))
    }
}

pub spec fn Coordinator.has_the_same_failures(self, before: Coordinator) -> Bool {
  identical(@handoffs.last_failures, before.handoffs.last_failures)
    and @handoffs.failures == before.handoffs.failures
    and @handoffs.failed_at == before.handoffs.failed_at
}

pub spec fn Coordinator.is_to_give_up(self) -> Bool {
  @timing is some(timing)
    and @under_way is :handoff(_, since)
    and (@has_stopped() or @now - since >= timing.handoff_limit)
}

pub spec fn Coordinator.is_resting(self) -> Bool {
  @timing is some(timing)
    and @handoffs.failures > 0
    and @now - @handoffs.failed_at < timing.rest_after(@handoffs.failures)
}

// The coordinator has timing, and its latest rest has this start and length. If no handoff has
// failed, the length is 0, and the start is any time up to now.
internal spec fn Coordinator.latest_rest_is(self, start: Time, length: Int) -> Bool {
  start <= @now
    and @timing is some(timing)
    and if @handoffs.failures == 0 {
      length == 0
    } else {
      start == @handoffs.failed_at and length == timing.rest_after(@handoffs.failures)
    }
}

// Compares the coordinator with a caller's own record of whether a handoff is under way, when the
// last one failed, and the length of the rest after it. This is kept for users' claims.
pub spec fn Coordinator.has_handoffs(self, is_under_way: Bool, failed_at: Time, rest: Int) -> Bool {
  @is_handing_over() == is_under_way and @latest_rest_is(start: failed_at, length: rest)
}
