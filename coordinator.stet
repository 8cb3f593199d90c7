// Keeps what a leader has reported. planning.stet decides the group's next step from it.

part guarantees, handoffs, newcomers, planning

import ./configuration {
  Configuration, Goal, Id, Index, all_are_a_quorum, is_at, more_is_a_quorum, shares_a_set,
}
import ./timing { Deadline, Time, Timing, end_of }
import ./waiting { Reason, Standing, is_a_set_of, lacks_majority, obstacle }

const default_max_lag = 100

// The step that's under way, if any. A stop doesn't change it, so whether another step may start
// depends on `stopped_at` too.
type UnderWay =
  | nothing
  // `after` was the commit index when this was proposed, so its entry has to be a later one.
  | proposal(Configuration, after: Index)
  | handoff(Id, since: Time)

// A leader makes one of these when it's elected, and drops it when it steps down. It can't be
// copied, since each copy would allow a change of its own.
pub unique type Coordinator {
  pub readonly leader: Id,
  // The latest configuration in the log, not counting a proposal that has yet to commit.
  pub readonly configuration: Configuration,
  internal readonly configured_at: Index,
  term_start: Index,
  max_lag: Size,
  internal readonly commit_index: Index,
  healthy: Set<Id>,
  progress: Map<Id, Index>,
  handoffs: Handoffs,
  under_way: UnderWay,
  // The entry of the unexpected configuration that stopped the coordinator, if one has.
  internal readonly stopped_at: Index?,
  // Without timing, the fields after this one aren't used.
  internal readonly timing: Timing?,
  // The latest time reported.
  internal readonly now: Time,
  // When each member was last reported healthy.
  heard_at: Map<Id, Time>,
  // When each learner's time without a break began. For one that isn't here, it begins now at best.
  unbroken: Map<Id, Time>,
  // The learners that were due a vote at the last asking, and when their patience started.
  due_since: Map<Id, Time>,
}
  claim @term_start >= 1
  claim 0 <= @handoffs.to_named <= max_handoffs_to_named
  claim if @under_way is :proposal(_, after) { after >= @configured_at }
  claim every id: Id {
    if @unbroken.get(id) is some(since) {
      since <= @now and @healthy.has(id) and @configuration.learners.has(id)
    }
  }
  claim if @under_way is :handoff(_, _) { not @is_resting() }
  // Giving up can't make the count of failures overflow. Each failure after the first 3 follows a
  // rest that has doubled at least twice, and so took at least 4 ms. The clock has 2^64 ms, which
  // leaves room for about 2^62 of them.
  claim if @timing is not none {
    4 * (@handoffs.failures - 3) <= @handoffs.failed_at - Int.min_value()
  }
  // Each fact only changes by the report that's about it.
  claim every method {
    @leader == old @leader and @term_start == old @term_start and @max_lag == old @max_lag
  }
  claim every method { @timing == old @timing }
  claim every method except [report_time] { @now == old @now }
  claim every method except [report_health] { identical(@heard_at, old @heard_at) }
  claim every method except [report_health, report_time] { identical(@healthy, old @healthy) }
  claim every method except [report_health, report_time, report_committed] {
    identical(@unbroken, old @unbroken)
  }
  claim every method except [next_step] { identical(@due_since, old @due_since) }
  claim every method except [next_step] {
    @handoffs.named == old @handoffs.named and @handoffs.to_named == old @handoffs.to_named
  }
  claim every method except [report_progress] { identical(@progress, old @progress) }
  claim every method except [report_commit_index, report_committed] {
    @commit_index == old @commit_index
  }
  claim every method except [report_handoff_failed, next_step] { @has_the_same_failures(old self) }
  claim every method except [report_committed] {
    identical(@configuration, old @configuration) and @configured_at == old @configured_at
  }
  claim every method except [report_committed] { @stopped_at == old @stopped_at }
  // A proposal is pending until the log commits it or refuses it.
  claim every method except [report_committed, report_not_appended] {
    if old @under_way is :proposal(_, _) { identical(@under_way, old @under_way) }
  }
  // A handoff is under way until it fails or is given up, even if the coordinator stops.
  claim every method except [report_handoff_failed, next_step] {
    if old @under_way is :handoff(_, _) { identical(@under_way, old @under_way) }
  }
  // No report starts a step.
  claim every method except [next_step] {
    if old @under_way is :nothing { @under_way is :nothing }
  }
  // Nothing restarts a coordinator that has stopped.
  claim every method {
    if (old self).has_stopped() { @stopped_at == old @stopped_at }
  }

// `latest` is the last configuration in the leader's log, committed or not, and `latest_at` is its
// index. `term_start` is the index of the first entry of this leader's term. A member that's more
// than `max_lag` entries behind the commit index isn't caught up.
pub fn Coordinator.new(
  leader: Str,
  take latest: Configuration,
  latest_at: Index,
  term_start: Index,
  max_lag: Size = default_max_lag,
) -> Coordinator {
  require term_start >= 1
  claim result.leader == leader and result.term_start == term_start and result.max_lag == max_lag
  claim identical(result.configuration, old latest) and result.configured_at == latest_at
  claim result.under_way is :nothing and result.commit_index == 0 and result.progress.is_empty()
  claim result.handoffs.last_failures.is_empty()
    and result.timing is none
    and not result.has_stopped()
  claim result.handoffs.to_named == 0
  claim every id: Id { result.healthy.has(id) == (id == leader) }

  var healthy = Set<Id>()
  healthy.add(leader)
  Coordinator {
    leader,
    configuration: latest,
    configured_at: latest_at,
    term_start,
    max_lag,
    commit_index: 0,
    healthy,
    progress: Map(),
    handoffs: Handoffs {},
    under_way: :nothing,
    stopped_at: none,
    timing: none,
    now: 0,
    heard_at: Map(),
    unbroken: Map(),
    due_since: Map(),
  }
}

// Makes a coordinator as `new` does, which also keeps time from `now` on.
pub fn Coordinator.with_timing(
  leader: Str,
  take latest: Configuration,
  latest_at: Index,
  term_start: Index,
  now: Time,
  timing: Timing,
  max_lag: Size = default_max_lag,
) -> Coordinator {
  require term_start >= 1
  claim result.timing == timing and result.now == now
  claim identical(
    Coordinator { ..result, timing: none, now: 0 },
    Coordinator(leader, old latest, latest_at, term_start, max_lag),
  )

  var coordinator = Coordinator(leader, latest, latest_at, term_start, max_lag)
  coordinator.timing = timing
  coordinator.now = now
  coordinator
}

// Reports the time. Everything happens at the latest time reported, so report it before the rest.
// An earlier time is ignored, and so is any time if the coordinator has no timing.
pub fn Coordinator.report_time(edit self, now: Time) {
  spec moves_on = old @timing is not none and now > old @now

  claim if moves_on { @now == now } else { identical(self, old self) }

  // Time only takes a member's health, and does so exactly when its silence ends.
  claim if moves_on {
    every id: Id {
      @healthy.has(id) == ((old @healthy).has(id) and not @is_silent_at(id, now))
    }
  }

  // A learner has a break if it goes silent, or if it's behind as the time moves on.
  claim if moves_on {
    every id: Id {
      @unbroken_since(id) == if @is_ready_learner(id) { (old self).unbroken_since(id) } else { now }
    }
  }

  timing = @timing else return
  if now <= @now { return }

  healthy = @healthy.filter(id => {
    id == @leader or (@heard_at.get(id) is some(at) and now < end_of(at, timing.silence))
  })

  ready_learners = @configuration.learners.filter(id => healthy.has(id) and @is_caught_up(id))
  @unbroken = start_times(ready_learners, @unbroken, @now)
  @healthy = healthy
  @now = now
}

// Until it's reported, only the leader counts as healthy. A machine may be reported before it
// joins. With timing, a report that a member is healthy only lasts for the silence.
pub fn Coordinator.report_health(edit self, id: Str, is_healthy: Bool) {
  claim every other: Id {
    @healthy.has(other) == if other == id { is_healthy } else { (old @healthy).has(other) }
  }

  claim if @timing is not none {
    every other: Id {
      @heard_at.get(other)
        == if other == id and is_healthy { some(@now) } else { (old @heard_at).get(other) }
    }
  }

  // Being unhealthy is a break, however brief.
  claim every other: Id {
    @unbroken_since(other)
      == if other == id and not is_healthy { @now } else { (old self).unbroken_since(other) }
  }

  if is_healthy {
    @healthy.add(id)
    if @timing is not none { @heard_at[id] = @now }
  } else {
    @healthy.swap_remove(id)
    @unbroken.swap_remove(id)
  }
}

// Reports the last entry that a member is known to share with the leader. The latest report counts
// even if it's lower, since a learner may have lost its disk.
pub fn Coordinator.report_progress(edit self, id: Str, index: Index) {
  claim every other: Id {
    @progress.get(other) == if other == id { some(index) } else { (old @progress).get(other) }
  }

  @progress[id] = index
}

// Reports that the log is committed up to this entry. A report that's out of date does no harm.
pub fn Coordinator.report_commit_index(edit self, index: Index) {
  claim @commit_index == max(old @commit_index, index)

  @commit_index = max(@commit_index, index)
}

// Reports a committed configuration and its index. Earlier ones may be reported too, as they are
// when a new leader applies its log.
pub fn Coordinator.report_committed(edit self, take committed: Configuration, index: Index) {
  spec is_known = (old self).already_knows(old committed, index)
  spec is_awaited = (old self).awaits(old committed, index)

  // The configuration only ever changes to the one that was proposed.
  claim if is_awaited {
    @configuration == old committed and @configured_at == index and @under_way is :nothing
  } else {
    identical(@configuration, old @configuration) and @configured_at == old @configured_at
  }

  // Only the awaited entry ends a step. A replayed one doesn't, even if it equals the pending
  // proposal, and nor does one that stops the coordinator.
  claim if not is_awaited { identical(@under_way, old @under_way) }

  // Any other configuration stops the coordinator, whatever step is under way.
  claim if is_known or is_awaited or (old self).has_stopped() {
    @stopped_at == old @stopped_at
  } else {
    @stopped_at == index
  }

  claim @commit_index == max(old @commit_index, index)

  // A learner that stays one keeps its time without a break.
  claim every id: Id {
    @unbroken_since(id)
      == if @configuration.learners.has(id) { (old self).unbroken_since(id) } else { @now }
  }

  @report_commit_index(index)
  if index < @configured_at or @stopped_at is not none { return }
  if index == @configured_at and committed == @configuration { return }

  if @under_way is :proposal(proposal, after) and committed == proposal and index > after {
    @unbroken.retain((id, _) => committed.learners.has(id))
    @configuration = committed
    @configured_at = index
    @under_way = :nothing
  } else {
    // Any further step would start from a configuration that may no longer be the group's.
    @stopped_at = index
  }
}

// Reports that the log refused the last proposal, so that it can be made again. Never call this for
// one that's only slow to commit, since it's still in the log.
pub fn Coordinator.report_not_appended(edit self) {
  claim if old @under_way is :proposal(_, _) {
    @under_way is :nothing
  } else {
    identical(@under_way, old @under_way)
  }

  if @under_way is :proposal(_, _) { @under_way = :nothing }
}

// Whether a member is close enough to the leader to be relied on for a vote. It has to have the
// current configuration and an entry of this leader's, so that an empty machine never passes,
// however short the log is.
pub fn Coordinator.is_caught_up(self, id: Str) -> Bool {
  claim result
    == (id == @leader
      or (@progress.get(id) is some(held)
        and held >= @configured_at
        and held >= @term_start
        and held + @max_lag >= @commit_index))

  if id == @leader { return true }
  (@progress.get(id) else 0) >= max(max(@configured_at, @term_start), @commit_index - @max_lag)
}

// The members that are both healthy and caught up.
fn Coordinator.ready(self) -> Set<Id> {
  claim every id: Id { result.has(id) == (@healthy.has(id) and @is_caught_up(id)) }

  @healthy.filter(id => @is_caught_up(id))
}

// This is the current configuration's entry, or an earlier one.
pub spec fn Coordinator.already_knows(self, committed: Configuration, index: Index) -> Bool {
  index < @configured_at or (index == @configured_at and committed == @configuration)
}

// This is the pending proposal, at an entry that could be its own.
pub spec fn Coordinator.awaits(self, committed: Configuration, index: Index) -> Bool {
  not @has_stopped()
    and @under_way is :proposal(proposal, after)
    and committed == proposal
    and index > after
}

pub spec fn Coordinator.has_stopped(self) -> Bool { @stopped_at is not none }

// The coordinator is waiting for this proposal to commit, at an entry after this one.
pub spec fn Coordinator.is_proposing(self, proposal: Configuration, index: Index) -> Bool {
  @under_way is :proposal(pending, after) and identical(pending, proposal) and after == index
}

// The member isn't the leader, and hasn't been reported healthy within the silence before a time.
pub spec fn Coordinator.is_silent_at(self, id: Str, time: Time) -> Bool {
  @timing is some(timing)
    and id != @leader
    and not (@heard_at.get(id) is some(at) and time - at < timing.silence)
}

// The member is healthy exactly if this time has yet to come, and if so, its silence ends then.
pub spec fn Coordinator.is_healthy_until(self, id: Str, time: Deadline) -> Bool {
  if not @healthy.has(id) { return time <= @now }
  @timing is some(timing)
    and @heard_at.get(id) is some(at)
    and @now < time
    and time == at + timing.silence
}
