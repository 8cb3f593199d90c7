// What the time changes for a coordinator that has timing.

part of coordinator

// Makes a coordinator as `new` does, which also keeps time from `now` on.
pub fn Coordinator.with_timing(
  leader: Str,
  take latest: Configuration,
  latest_at: Index,
  term_start: Index,
  now: Time,
  timing: Timing,
  max_lag: Size = default_max_lag,
) -> Coordinator {
  require term_start >= 1
  claim result.timing == timing and result.now == now
  claim identical(
    Coordinator { ..result, timing: none, now: 0 },
    Coordinator(leader, old latest, latest_at, term_start, max_lag),
  )

  var coordinator = Coordinator(leader, latest, latest_at, term_start, max_lag)
  coordinator.timing = timing
  coordinator.now = now
  coordinator
}

// Reports the time. Everything happens at the latest time reported, so report it before the rest.
// An earlier time is ignored, and so is any time if the coordinator has no timing.
pub fn Coordinator.report_time(edit self, now: Time) {
  spec moves_on = old @timing is not none and now > old @now

  claim if moves_on { @now == now } else { identical(self, old self) }

  // Time only takes a member's health, and does so exactly when its silence ends.
  claim if moves_on {
    every id: Id {
      @healthy.has(id) == ((old @healthy).has(id) and not @is_silent_at(id, now))
    }
  }

  timing = @timing else return
  if now <= @now { return }

  @healthy = @healthy.filter(
    id => id == @leader or (@heard_at.get(id) is some(at) and now < end_of(at, timing.silence))
  )

  @now = now
}

// The member isn't the leader, and hasn't been reported healthy within the silence before a time.
pub spec fn Coordinator.is_silent_at(self, id: Str, time: Time) -> Bool {
  @timing is some(timing)
    and id != @leader
    and not (@heard_at.get(id) is some(at) and time - at < timing.silence)
}
