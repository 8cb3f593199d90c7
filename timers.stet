// What the time changes for a coordinator that has timing.

part of coordinator

// Makes a coordinator as `new` does, which also keeps time from `now` on.
pub fn Coordinator.with_timing(
  leader: Str,
  take latest: Configuration,
  latest_at: Index,
  term_start: Index,
  now: Time,
  timing: Timing,
  max_lag: Size = default_max_lag,
) -> Coordinator {
  require term_start >= 1
  claim result.timing == timing and result.now == now
  claim identical(
    Coordinator { ..result, timing: none, now: 0 },
    Coordinator(leader, old latest, latest_at, term_start, max_lag),
  )

  var coordinator = Coordinator(leader, latest, latest_at, term_start, max_lag)
  coordinator.timing = timing
  coordinator.now = now
  coordinator
}

// Reports the time. Everything happens at the latest time reported, so report it before the rest.
// An earlier time is ignored, and so is any time if the coordinator has no timing.
pub fn Coordinator.report_time(edit self, now: Time) {
  spec moves_on = old @timing is not none and now > old @now

  claim if moves_on { @now == now } else { identical(self, old self) }

  // Time only takes a member's health, and does so exactly when its silence ends.
  claim if moves_on {
    every id: Id {
      @healthy.has(id) == ((old @healthy).has(id) and not @is_silent_at(id, now))
    }
  }

  // A learner has a break if it goes silent, or if it's behind as the time moves on.
  claim if moves_on {
    every id: Id {
      @last_break(id) == if @is_ready_learner(id) { (old self).last_break(id) } else { now }
    }
  }

  timing = @timing else return
  if now <= @now { return }

  @healthy = @healthy.filter(
    id => id == @leader or (@heard_at.get(id) is some(at) and now < end_of(at, timing.silence))
  )

  var unbroken_since = Map<Id, Time>()
  for id in @configuration.learners {
    if @healthy.has(id) and @is_caught_up(id) { unbroken_since[id] = @last_break(id) }
  }

  @unbroken_since = unbroken_since
  @now = now
}

// The time from which a learner's steady time counts.
internal fn Coordinator.last_break(self, id: Str) -> Time { @unbroken_since.get(id) else @now }

// The members that the next configuration gives a vote, and that aren't steady.
fn Coordinator.unsteady_newcomers(self, next: Configuration, timing: Timing) -> Set<Id> {
  next.voters.filter(id => not @configuration.is_voter(id) and not @is_steady(id, timing))
}

fn Coordinator.is_steady(self, id: Str, timing: Timing) -> Bool {
  @healthy.has(id) and @is_caught_up(id) and @now >= @steady_at(id, timing)
}

// When a learner will be steady, if it has no further break.
fn Coordinator.steady_at(self, id: Str, timing: Timing) -> Deadline {
  end_of(@last_break(id), timing.steady_time)
}

// The reason to wait for the next configuration's newcomers, unless they're all steady.
fn Coordinator.wait_until_steady(self, next: Configuration) -> Reason? {
  timing = try @timing
  unsteady = @unsteady_newcomers(next, timing)
  until = try unsteady.map(id => @steady_at(id, timing)).max()
  :not_steady(unsteady, until)
}

fn Coordinator.note_who_is_due(edit self, goal: Goal) {
  if @timing is none { return }

  var due_since = Map<Id, Time>()
  for id in @configuration.learners {
    if goal.voters.has(id) { due_since[id] = @patience_start(id) }
  }

  @due_since = due_since
}

// When a learner's patience started. If it hasn't, that's at this asking.
internal fn Coordinator.patience_start(self, id: Str) -> Time { @due_since.get(id) else @now }

// The reason that names the next configuration's overdue newcomers, if it has any. Voters that have
// no healthy majority are more urgent, so there's no warning then.
fn Coordinator.overdue_warning(self, next: Configuration) -> Reason? {
  timing = try @timing
  if not @configuration.has_quorum(@healthy) { return none }

  var overdue = Map<Id, Standing>()
  for id in @unsteady_newcomers(next, timing) {
    if @now >= end_of(@patience_start(id), timing.patience) { overdue[id] = @standing(id) }
  }

  if overdue.is_empty() { none } else { :overdue(overdue) }
}

fn Coordinator.standing(self, id: Str) -> Standing {
  held = @progress.get(id) else 0
  Standing { is_healthy: @healthy.has(id), entries_behind: max(@commit_index - held, 0) }
}

// The successor, if the handoff has lasted its limit.
fn Coordinator.late_successor(self) -> Id? {
  timing = try @timing
  :handing_over(id, since) = @state else return none
  if @now >= end_of(since, timing.handoff_limit) { id } else { none }
}

// When the rest after a failed handoff ends, unless there's none under way.
fn Coordinator.rest_ends_at(self) -> Deadline? {
  timing = try @timing
  if @failed_handoffs == 0 { return none }
  until = timing.end_of_rest(@failed_at, @failed_handoffs)
  if @now < until { until } else { none }
}

// The member isn't the leader, and hasn't been reported healthy within the silence before a time.
pub spec fn Coordinator.is_silent_at(self, id: Str, time: Time) -> Bool {
  @timing is some(timing)
    and id != @leader
    and not (@heard_at.get(id) is some(at) and time - at < timing.silence)
}

pub spec fn Coordinator.is_ready_learner(self, id: Str) -> Bool {
  @configuration.learners.has(id) and @healthy.has(id) and @is_caught_up(id)
}

// The whole steady time has passed since the learner's last break, or there's no timing.
pub spec fn Coordinator.has_had_its_steady_time(self, id: Str) -> Bool {
  if @timing is some(timing) { @now - @last_break(id) >= timing.steady_time } else { true }
}

// The learner's patience is over, the joint stage is next, and it isn't steady.
pub spec fn Coordinator.is_overdue(self, id: Str, goal: Goal) -> Bool {
  @timing is some(timing)
    and @is_due_a_vote(id, goal)
    and @now - @patience_start(id) >= timing.patience
    and @joint_stage_is_next(goal)
    and not (@is_ready_learner(id) and @has_had_its_steady_time(id))
}

// There's no joint stage to end, handoff to make, or learner to add or drop before it.
pub spec fn Coordinator.joint_stage_is_next(self, goal: Goal) -> Bool {
  @configuration.voters.has(@leader)
    and @configuration.next_toward(goal) is some(next)
    and next.outgoing.size > 0
}

pub spec fn Coordinator.handoff_has_run_out(self) -> Bool {
  @timing is some(timing)
    and @state is :handing_over(_, since)
    and @now - since >= timing.handoff_limit
}

pub spec fn Coordinator.is_resting(self) -> Bool {
  @timing is some(timing)
    and @failed_handoffs > 0
    and @now - @failed_at < rest_after(@failed_handoffs, timing)
}

// The rest doubles with each failure after the first, up to eight times the setting.
pub spec fn rest_after(failures: Int, timing: Timing) -> Int {
  if failures <= 1 { return timing.rest }
  min(2 * rest_after(failures - 1, timing), 8 * timing.rest)
}
