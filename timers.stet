// What the time changes for a coordinator that has timing.

part of coordinator

// Makes a coordinator as `new` does, which also keeps time from `now` on.
pub fn Coordinator.with_timing(
  leader: Str,
  take latest: Configuration,
  latest_at: Index,
  term_start: Index,
  now: Time,
  timing: Timing,
  max_lag: Size = default_max_lag,
) -> Coordinator {
  require term_start >= 1
  claim result.timing == timing and result.now == now
  claim identical(
    Coordinator { ..result, timing: none, now: 0 },
    Coordinator(leader, old latest, latest_at, term_start, max_lag),
  )

  var coordinator = Coordinator(leader, latest, latest_at, term_start, max_lag)
  coordinator.timing = timing
  coordinator.now = now
  coordinator
}

// Reports the time. Everything happens at the latest time reported, so report it before the rest.
// An earlier time is ignored, and so is any time if the coordinator has no timing.
pub fn Coordinator.report_time(edit self, now: Time) {
  spec moves_on = old @timing is not none and now > old @now

  claim if moves_on { @now == now } else { identical(self, old self) }

  // Time only takes a member's health, and does so exactly when its silence ends.
  claim if moves_on {
    every id: Id {
      @healthy.has(id) == ((old @healthy).has(id) and not @is_silent_at(id, now))
    }
  }

  // A learner has a break if it goes silent, or if it's behind as the time moves on.
  claim if moves_on {
    every id: Id {
      @last_break(id) == if @is_ready_learner(id) { (old self).last_break(id) } else { now }
    }
  }

  timing = @timing else return
  if now <= @now { return }

  @healthy = @healthy.filter(
    id => id == @leader or (@heard_at.get(id) is some(at) and now < end_of(at, timing.silence))
  )

  var unbroken_since = Map<Id, Time>()
  for id in @configuration.learners {
    if @healthy.has(id) and @is_caught_up(id) { unbroken_since[id] = @last_break(id) }
  }

  @unbroken_since = unbroken_since
  @now = now
}

// The time from which a learner's steady time counts.
internal fn Coordinator.last_break(self, id: Str) -> Time { @unbroken_since.get(id) else @now }

// The members that the next configuration gives a vote, and that aren't steady.
fn Coordinator.unsteady_newcomers(self, next: Configuration, timing: Timing) -> Set<Id> {
  next.voters.filter(id => not @configuration.is_voter(id) and not @is_steady(id, timing))
}

fn Coordinator.is_steady(self, id: Str, timing: Timing) -> Bool {
  @healthy.has(id) and @is_caught_up(id) and @now >= @steady_at(id, timing)
}

// When a learner will be steady, if it has no further break.
fn Coordinator.steady_at(self, id: Str, timing: Timing) -> Deadline {
  end_of(@last_break(id), timing.steady_time)
}

// The reason to wait for the next configuration's newcomers, unless they're all steady.
fn Coordinator.wait_until_steady(self, next: Configuration) -> Reason? {
  timing = try @timing
  unsteady = @unsteady_newcomers(next, timing)
  until = try unsteady.map(id => @steady_at(id, timing)).max()
  :not_steady(unsteady, until)
}

// The member isn't the leader, and hasn't been reported healthy within the silence before a time.
pub spec fn Coordinator.is_silent_at(self, id: Str, time: Time) -> Bool {
  @timing is some(timing)
    and id != @leader
    and not (@heard_at.get(id) is some(at) and time - at < timing.silence)
}

pub spec fn Coordinator.is_ready_learner(self, id: Str) -> Bool {
  @configuration.learners.has(id) and @healthy.has(id) and @is_caught_up(id)
}

// The whole steady time has passed since the learner's last break, or there's no timing.
pub spec fn Coordinator.has_had_its_steady_time(self, id: Str) -> Bool {
  if @timing is some(timing) { @now - @last_break(id) >= timing.steady_time } else { true }
}
