// With timing, when a newcomer is steady enough to get its vote, and when it's overdue for it.

part of coordinator

// Start times for just these members. One that had a start time keeps it, and the rest start now.
fn start_times(ids: Set<Id>, earlier: Map<Id, Time>, now: Time) -> Map<Id, Time> {
  claim every id: Id {
    result.get(id) == if ids.has(id) { some(earlier.get(id) else now) } else { none }
  }

  var starts = Map<Id, Time>()
  for id in ids { starts[id] = earlier.get(id) else now }
  starts
}

// Since when a learner has had no break. Its steady time counts from then.
internal fn Coordinator.unbroken_since(self, id: Str) -> Time { @unbroken.get(id) else @now }

// When a learner's patience started. If it hasn't, that's at this asking.
fn Coordinator.patience_start(self, id: Str) -> Time { @due_since.get(id) else @now }

// When the patience of each learner that's due a vote started. Anyone else's is forgotten.
fn Coordinator.patience_starts(self, goal: Goal) -> Map<Id, Time> {
  start_times(@configuration.learners.intersection(goal.voters), @due_since, @now)
}

// When a learner will be steady, if it has no further break.
fn Coordinator.steady_at(self, id: Str, timing: Timing) -> Deadline {
  end_of(@unbroken_since(id), timing.steady_time)
}

// The members that the next configuration gives a vote, and that aren't steady.
fn Coordinator.unsteady_newcomers(self, next: Configuration, timing: Timing) -> Set<Id> {
  next.voters.filter(id => {
    is_steady = @healthy.has(id) and @is_caught_up(id) and @now >= @steady_at(id, timing)
    not @configuration.is_voter(id) and not is_steady
  })
}

// The newcomers that aren't steady and the time when all of them will be, if there are any.
fn Coordinator.steady_wait(self, next: Configuration) -> (Set<Id>, Deadline)? {
  claim (result is none)
    == (@timing is none or every id: Id { not @is_unsteady_newcomer(id, next) })

  claim if result is some((ids, until)) {
    @is_when_all_are_steady(ids, until)
      and every id: Id { ids.has(id) == @is_unsteady_newcomer(id, next) }
  }

  timing = try @timing
  unsteady = @unsteady_newcomers(next, timing)
  until = try unsteady.keys().map(id => @steady_at(id, timing)).max()
  (unsteady, until)
}

// The newcomers that aren't steady, and whose patience is over.
fn Coordinator.overdue_newcomers(self, next: Configuration) -> Map<Id, Standing> {
  claim every id: Id {
    result.has(id) == (@is_unsteady_newcomer(id, next) and @is_out_of_patience(id))
  }

  claim every id, standing in result { @has_standing(id, standing) }

  var overdue = Map<Id, Standing>()
  timing = @timing else return overdue
  for id in @unsteady_newcomers(next, timing) {
    if @now >= end_of(@patience_start(id), timing.patience) { overdue[id] = @standing(id) }
  }

  overdue
}

fn Coordinator.standing(self, id: Str) -> Standing {
  held = @progress.get(id) else 0
  is_healthy = @healthy.has(id)
  Standing {
    is_healthy,
    entries_behind: max(@commit_index - held, 0),
    unbroken_since: if is_healthy and @is_caught_up(id) { @unbroken_since(id) } else { none },
  }
}

pub spec fn Coordinator.is_due_a_vote(self, id: Str, goal: Goal) -> Bool {
  @configuration.learners.has(id) and goal.voters.has(id)
}

pub spec fn Coordinator.is_ready_learner(self, id: Str) -> Bool {
  @configuration.learners.has(id) and @healthy.has(id) and @is_caught_up(id)
}

// The whole steady time has passed since the learner's last break, or there's no timing.
pub spec fn Coordinator.has_had_its_steady_time(self, id: Str) -> Bool {
  if @timing is some(timing) { @now - @unbroken_since(id) >= timing.steady_time } else { true }
}

pub spec fn Coordinator.is_steady(self, id: Str) -> Bool {
  @healthy.has(id) and @is_caught_up(id) and @has_had_its_steady_time(id)
}

pub spec fn Coordinator.is_unsteady_newcomer(self, id: Str, next: Configuration) -> Bool {
  next.voters.has(id) and not @configuration.is_voter(id) and not @is_steady(id)
}

// Without a further break, the last of these learners becomes steady at exactly this time.
pub spec fn Coordinator.is_when_all_are_steady(self, ids: Set<Id>, until: Deadline) -> Bool {
  @timing is some(timing)
    and (every id in ids { @unbroken_since(id) + timing.steady_time <= until })
    and any id in ids { @unbroken_since(id) + timing.steady_time == until }
}

// The learner's patience is over, the joint stage is next, and it isn't steady.
pub spec fn Coordinator.is_overdue(self, id: Str, goal: Goal) -> Bool {
  @is_due_a_vote(id, goal)
    and @is_out_of_patience(id)
    and @joint_stage_is_next(goal)
    and not @is_steady(id)
}

pub spec fn Coordinator.is_out_of_patience(self, id: Str) -> Bool {
  @timing is some(timing) and @now - @patience_start(id) >= timing.patience
}

pub spec fn Coordinator.has_standing(self, id: Str, standing: Standing) -> Bool {
  standing.is_healthy == @healthy.has(id)
    and standing.entries_behind == max(@commit_index - (@progress.get(id) else 0), 0)
    and standing.unbroken_since
      == if @healthy.has(id) and @is_caught_up(id) { some(@unbroken_since(id)) } else { none }
}

// The learner is unhealthy, lacks committed entries, or had a break within the steady time.
pub spec fn Coordinator.shows_a_fault(self, standing: Standing) -> Bool {
  if standing.unbroken_since is some(since) {
    @timing is some(timing) and 0 <= @now - since < timing.steady_time
  } else {
    not standing.is_healthy or standing.entries_behind > 0
  }
}

// There's no joint stage to end, handoff to make, or learner to add or drop before it.
pub spec fn Coordinator.joint_stage_is_next(self, goal: Goal) -> Bool {
  @configuration.voters.has(@leader)
    and @configuration.next_toward(goal) is some(next)
    and next.outgoing.size > 0
}
