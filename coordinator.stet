// Keeps what a leader has reported, and decides the group's next step.

part handoffs, timers

import ./configuration {
  Configuration, Goal, Id, Index, all_are_a_quorum, is_at, more_is_a_quorum, shares_a_set,
}
import ./timing { Deadline, Time, Timing, end_of }
import ./waiting { Reason, Standing, is_a_set_of, lacks_majority, obstacle }

const default_max_lag = 100

pub type Step =
  // Append this configuration to the log, and start using it at once.
  | propose(Configuration)
  // Stop taking writes, send this member the rest of the log, and tell it to start an election.
  | hand_over(Id)
  // This member hasn't taken over within the handoff limit, or the coordinator has stopped. Stop
  // the handoff, and take writes again.
  | give_up(Id)
  // Do nothing, and ask again after the next report.
  | wait(Reason)
  // The goal is committed, and names this leader or none. Members that it leaves out can be shut
  // down, once the log has confirmed that this is still the leader.
  | done

pub Step is Shown {
  fn text(self) -> Text {
    match self {
      :propose(next) => "propose {next}"
      :hand_over(id) => "hand over to {id}"
      :give_up(id) => "give up the handoff to {id}, and take writes again"
      :wait(reason) => "{reason}"
      :done => "done"
    }
  }
}

// The step that's under way, if any.
type State =
  | idle
  // `after` was the commit index when this was proposed, so its entry has to be a later one.
  | proposed(Configuration, after: Index)
  | handing_over(Id, since: Time)

// A leader makes one of these when it's elected, and drops it when it steps down. It can't be
// copied, since each copy would allow a change of its own.
pub unique type Coordinator {
  pub readonly leader: Id,
  // The latest configuration in the log, not counting a proposal that has yet to commit.
  pub readonly configuration: Configuration,
  internal readonly configured_at: Index,
  term_start: Index,
  max_lag: Size,
  internal readonly commit_index: Index,
  healthy: Set<Id>,
  progress: Map<Id, Index>,
  handoffs: Handoffs,
  state: State,
  // The entry of the unexpected configuration that stopped the coordinator, if one has.
  internal readonly stopped_at: Index?,
  // Without timing, the fields after this one aren't used.
  internal readonly timing: Timing?,
  // The latest time reported.
  internal readonly now: Time,
  // When each member was last reported healthy.
  heard_at: Map<Id, Time>,
  // When each learner's time without a break began. For one that isn't here, it begins now at best.
  unbroken_since: Map<Id, Time>,
  // The learners that were due a vote at the last asking, and when their patience started.
  due_since: Map<Id, Time>,
}
  claim @term_start >= 1
  claim if @state is :proposed(_, after) { after >= @configured_at }
  claim every id: Id {
    if @unbroken_since.get(id) is some(since) {
      since <= @now and @healthy.has(id) and @configuration.learners.has(id)
    }
  }
  claim if @state is :handing_over(_, _) { not @is_resting() }
  // Rests take time, so giving up can't make the count of failures overflow.
  claim if @timing is not none {
    4 * (@handoffs.failures - 3) <= @handoffs.failed_at - Int.min_value()
  }
  // Each fact only changes by the report that's about it.
  claim every method {
    @leader == old @leader and @term_start == old @term_start and @max_lag == old @max_lag
  }
  claim every method { @timing == old @timing }
  claim every method except [report_time] { @now == old @now }
  claim every method except [report_health] { identical(@heard_at, old @heard_at) }
  claim every method except [report_health, report_time] { identical(@healthy, old @healthy) }
  claim every method except [report_health, report_time, report_committed] {
    identical(@unbroken_since, old @unbroken_since)
  }
  claim every method except [next_step] { identical(@due_since, old @due_since) }
  claim every method except [next_step] {
    @handoffs.named == old @handoffs.named and @handoffs.to_named == old @handoffs.to_named
  }
  claim every method except [report_progress] { identical(@progress, old @progress) }
  claim every method except [report_commit_index, report_committed] {
    @commit_index == old @commit_index
  }
  claim every method except [report_handoff_failed, next_step] { @has_the_same_failures(old self) }
  claim every method except [report_committed] {
    identical(@configuration, old @configuration) and @configured_at == old @configured_at
  }
  claim every method except [report_committed] { @stopped_at == old @stopped_at }
  // A proposal is pending until the log commits it or refuses it.
  claim every method except [report_committed, report_not_appended] {
    if old @state is :proposed(_, _) { identical(@state, old @state) }
  }
  // A handoff is under way until it fails or is given up, even if the coordinator stops.
  claim every method except [report_handoff_failed, next_step] {
    if old @state is :handing_over(_, _) { identical(@state, old @state) }
  }
  // No report starts a step.
  claim every method except [next_step] {
    if old @state is :idle { @state is :idle }
  }
  // Nothing restarts a coordinator that has stopped.
  claim every method {
    if (old self).has_stopped() { @stopped_at == old @stopped_at }
  }

// `latest` is the last configuration in the leader's log, committed or not, and `latest_at` is its
// index. `term_start` is the index of the first entry of this leader's term. A member that's more
// than `max_lag` entries behind the commit index isn't caught up.
pub fn Coordinator.new(
  leader: Str,
  take latest: Configuration,
  latest_at: Index,
  term_start: Index,
  max_lag: Size = default_max_lag,
) -> Coordinator {
  require term_start >= 1
  claim result.leader == leader and result.term_start == term_start and result.max_lag == max_lag
  claim identical(result.configuration, old latest) and result.configured_at == latest_at
  claim result.state is :idle and result.commit_index == 0 and result.progress.is_empty()
  claim result.handoffs.last_failures.is_empty()
    and result.timing is none
    and not result.has_stopped()
  claim result.handoffs.to_named == 0
  claim every id: Id { result.healthy.has(id) == (id == leader) }

  var healthy = Set<Id>()
  healthy.add(leader)
  Coordinator {
    leader,
    configuration: latest,
    configured_at: latest_at,
    term_start,
    max_lag,
    commit_index: 0,
    healthy,
    progress: Map(),
    handoffs: Handoffs {},
    state: :idle,
    stopped_at: none,
    timing: none,
    now: 0,
    heard_at: Map(),
    unbroken_since: Map(),
    due_since: Map(),
  }
}

// Until it's reported, only the leader counts as healthy. A machine may be reported before it
// joins. With timing, a report that a member is healthy only lasts for the silence.
pub fn Coordinator.report_health(edit self, id: Str, is_healthy: Bool) {
  claim every other: Id {
    @healthy.has(other) == if other == id { is_healthy } else { (old @healthy).has(other) }
  }

  claim if @timing is not none {
    every other: Id {
      @heard_at.get(other)
        == if other == id and is_healthy { some(@now) } else { (old @heard_at).get(other) }
    }
  }

  // Being unhealthy is a break, however brief.
  claim every other: Id {
    @last_break(other)
      == if other == id and not is_healthy { @now } else { (old self).last_break(other) }
  }

  if is_healthy {
    @healthy.add(id)
    if @timing is not none { @heard_at[id] = @now }
  } else {
    @healthy.swap_remove(id)
    @unbroken_since.swap_remove(id)
  }
}

// Reports the last entry that a member is known to share with the leader. The latest report counts
// even if it's lower, since a learner may have lost its disk.
pub fn Coordinator.report_progress(edit self, id: Str, index: Index) {
  claim every other: Id {
    @progress.get(other) == if other == id { some(index) } else { (old @progress).get(other) }
  }

  @progress[id] = index
}

// Reports that the log is committed up to this entry. A report that's out of date does no harm.
pub fn Coordinator.report_commit_index(edit self, index: Index) {
  claim @commit_index == max(old @commit_index, index)

  @commit_index = max(@commit_index, index)
}

// Reports a committed configuration and its index. Earlier ones may be reported too, as they are
// when a new leader applies its log.
pub fn Coordinator.report_committed(edit self, take committed: Configuration, index: Index) {
  spec is_known = (old self).already_knows(old committed, index)
  spec is_awaited = (old self).awaits(old committed, index)

  // The configuration only ever changes to the one that was proposed.
  claim if is_awaited {
    @configuration == old committed and @configured_at == index and @state is :idle
  } else {
    identical(@configuration, old @configuration) and @configured_at == old @configured_at
  }

  // Replaying the log changes nothing, even if an old entry equals the pending proposal.
  claim if is_known or not is_awaited { identical(@state, old @state) }

  // Any other configuration stops the coordinator, whatever step is under way.
  claim if is_known or is_awaited or (old self).has_stopped() {
    @stopped_at == old @stopped_at
  } else {
    @stopped_at == index
  }

  claim @commit_index == max(old @commit_index, index)

  // A learner that stays one keeps its time without a break.
  claim every id: Id {
    @last_break(id)
      == if @configuration.learners.has(id) { (old self).last_break(id) } else { @now }
  }

  @report_commit_index(index)
  if index < @configured_at or @stopped_at is not none { return }
  if index == @configured_at and committed == @configuration { return }

  if @state is :proposed(proposal, after) and committed == proposal and index > after {
    @unbroken_since.retain((id, _) => committed.learners.has(id))
    @configuration = committed
    @configured_at = index
    @state = :idle
  } else {
    // Any further step would start from a configuration that may no longer be the group's.
    @stopped_at = index
  }
}

// Reports that the log refused the last proposal, so that it can be made again. Never call this for
// one that's only slow to commit, since it's still in the log.
pub fn Coordinator.report_not_appended(edit self) {
  claim if old @state is :proposed(_, _) { @state is :idle } else { identical(@state, old @state) }

  if @state is :proposed(_, _) { @state = :idle }
}

// Whether a member is close enough to the leader to be relied on for a vote. It has to have the
// current configuration and an entry of this leader's, so that an empty machine never passes,
// however short the log is.
pub fn Coordinator.is_caught_up(self, id: Str) -> Bool {
  claim result
    == (id == @leader
      or (@progress.get(id) is some(held)
        and held >= @configured_at
        and held >= @term_start
        and held + @max_lag >= @commit_index))

  if id == @leader { return true }
  (@progress.get(id) else 0) >= max(max(@configured_at, @term_start), @commit_index - @max_lag)
}

// The members that are both healthy and caught up.
fn Coordinator.ready(self) -> Set<Id> {
  claim every id: Id { result.has(id) == (@healthy.has(id) and @is_caught_up(id)) }

  @healthy.filter(id => @is_caught_up(id))
}

// Returns the next safe step toward a goal, or the reason to wait. The caller has to carry out the
// step, since it's only returned once. The goal may differ from one call to the next.
pub fn Coordinator.next_step(edit self, goal: Goal) -> Step {
  claim never panics

  // So all that `plan` claims is true of this function too.
  claim identical(result, (old self).plan(goal))

  // One step at a time.
  claim if result is not :wait(_) | :give_up(_) { (old self).is_settled() }
  claim if result is :propose(next) { @is_proposing(next, @commit_index) }
  claim if result is :hand_over(id) { @is_handing_over_since(id, @now) }
  claim if result is :wait(_) | :done { identical(@state, old @state) }

  // Giving up counts as the handoff's failure, and no other step does.
  claim if result is :give_up(id) {
    @state is :idle and @has_one_more_failure(old self, id)
  } else {
    @has_the_same_failures(old self)
  }

  claim if result is :propose(next) { @configuration.next_toward(goal) == next }

  // A leader without a healthy quorum may have been replaced, so it only says to wait or give up.
  claim if result is not :wait(_) | :give_up(_) { @configuration.has_quorum(@healthy) }

  // The healthy members could commit a proposal.
  claim if result is :propose(next) { next.has_quorum(@healthy) }

  // Nobody gets a vote without having caught up as a learner, and with timing, stayed that way.
  claim if result is :propose(next) {
    every id: Id {
      if next.is_voter(id) and not @configuration.is_voter(id) {
        @configuration.learners.has(id)
          and @healthy.has(id)
          and @is_caught_up(id)
          and @has_had_its_steady_time(id)
      }
    }
  }

  // The group can't split, and the leader keeps its vote.
  claim if result is :propose(next) {
    shares_a_set(@configuration, next) and next.is_voter(@leader)
  }

  // A successor is fit to lead, and keeps its vote in the next configuration.
  claim if result is :hand_over(id) {
    id != @leader
      and @healthy.has(id)
      and @is_caught_up(id)
      and @configuration.is_voter(id)
      and if @configuration.next_toward(goal) is some(next) { next.is_voter(id) }
  }

  claim (result is :done)
    == ((old self).has_finished_the_change(goal)
      and (goal.leader is none or goal.leader == @leader))

  // Nobody reboots a leader on its own word, when they've asked for another.
  claim if result is :done and goal.leader is some(named) { named == @leader }

  // Every asking starts the patience of a learner that's due a vote, and forgets anyone else's.
  claim if @timing is not none {
    every id: Id {
      @due_since.get(id)
        == if @is_due_a_vote(id, goal) { some((old self).patience_start(id)) } else { none }
    }
  }

  // Only a handoff in place of `:done` counts, and every asking forgets those to anyone it doesn't
  // name.
  claim every id: Id {
    @handoffs_to(id)
      == if goal.leader != id {
        0
      } else if result is :hand_over(_) and (old self).has_finished_the_change(goal) {
        (old self).handoffs_to(id) + 1
      } else {
        (old self).handoffs_to(id)
      }
  }

  step = @plan(goal)
  @handoffs.record_name(goal.leader)
  if @timing is not none {
    @due_since = start_times(@configuration.learners.intersection(goal.voters), @due_since, @now)
  }

  match step {
    :propose(next) => @state = :proposed(next, after: @commit_index)
    :hand_over(id) => {
      if @configuration.lasting_voters(goal).has(@leader) { @handoffs.record_one_to_named() }
      @state = :handing_over(id, since: @now)
    }
    :give_up(_) => @report_handoff_failed()
    :wait(_) | :done => {}
  }

  step
}

fn Coordinator.plan(self, goal: Goal) -> Step {
  // A step needs a ready quorum and steady newcomers, and waits for nobody else.
  claim (result is :propose(_))
    == (@is_settled()
      and @configuration.next_toward(goal) is some(next)
      and @keeps_its_vote(@leader, next)
      and @is_ready_for(next)
      and every id in next.voters { @configuration.is_voter(id) or @has_had_its_steady_time(id) })

  // A rest only holds up a handoff, and is only the reason when nothing else does.
  claim if @configuration.next_toward(goal) returns next {
    (result is :hand_over(_) | :wait(:resting(_)))
      == ((@is_settled()
          and not @keeps_its_vote(@leader, next else @configuration)
          and @is_ready_for(@configuration))
        or (goal.leader is some(named)
          and @is_to_make_way_for(named, goal)
          and @ready().has(named)
          and @handoffs_to(named) < 3))
  }

  // The goal's leader is only waited for once nothing else is left to do.
  claim (result is :wait(:unfit_to_lead(_, _)))
    == (goal.leader is some(named) and @is_to_make_way_for(named, goal) and not @ready().has(named))

  // After three handoffs to it, that's the reason in place of the next handoff or rest.
  claim (result is :wait(:not_taken_over(_)))
    == (goal.leader is some(named)
      and @is_to_make_way_for(named, goal)
      and @ready().has(named)
      and @handoffs_to(named) == 3)

  claim if result is :hand_over(_) { not @is_resting() }

  // A group whose voters are in good shape is never kept waiting, whatever its read replicas do,
  // except to wait out a steady time or a rest, or for a named leader that hasn't taken over.
  claim if @is_settled() and @voters_are_ready(goal) and result is :wait(reason) {
    reason is :not_taken_over(_)
      or (@timing is not none and reason is :not_steady(_, _) | :overdue(_) | :resting(_))
  }

  // An overdue learner comes before every other reason about members, but the voters' own majority.
  claim (result is :wait(:overdue(_)))
    == (@is_settled()
      and @configuration.has_quorum(@healthy)
      and any id: Id { @is_overdue(id, goal) })

  // No overdue learner looks perfect. What's said of each shows why it has no vote.
  claim if result is :wait(:overdue(learners)) {
    every _, standing in learners { @shows_a_fault(standing) }
  }

  // A leader that keeps its vote only hands over to the goal's leader. For any other, none of the
  // fit members that keep their votes would be a better successor.
  claim if result is :hand_over(id) and @configuration.next_toward(goal) returns next {
    if @keeps_its_vote(@leader, next else @configuration) {
      goal.leader == id
    } else {
      every other: Id {
        if @ready().has(other) and @keeps_its_vote(other, next else @configuration) {
          not @is_better_successor(other, id, goal)
        }
      }
    }
  }

  // A handoff is given up as soon as it has lasted the limit or the coordinator has stopped,
  // whoever is healthy.
  claim (result is :give_up(_)) == @is_to_give_up()
  claim if result is :give_up(id) { @is_handing_over_to(id) }

  claim if result is :wait(reason) { @bears_out(reason, goal) }
  claim if @has_stopped() { result is :give_up(_) | :wait(:unexpected_change(_)) }

  if @successor_to_give_up() is some(id) { return :give_up(id) }
  if @unfinished_business() is some(reason) { return :wait(reason) }

  // A departing leader stays until the joint stage, in which any of the new voters can be elected.
  ready = @ready()
  proof more_is_a_quorum(@configuration, ready, @healthy)
  prove if @voters_are_ready(goal) { @configuration.has_quorum(ready) } by {
    all_are_a_quorum(@configuration, ready)
  }

  lasting = @configuration.lasting_voters(goal)
  if lasting.has(@leader) and @configuration.next_toward(goal) is some(next) {
    proof more_is_a_quorum(next, ready, @healthy)
    prove if @voters_are_ready(goal) { next.has_quorum(ready) } by { all_are_a_quorum(next, ready) }
    prove every id: Id {
      @is_unsteady_newcomer(id, next)
        == (@is_due_a_vote(id, goal) and @joint_stage_is_next(goal) and not @is_steady(id))
    }

    overdue = @overdue_newcomers(next)
    prove if not overdue.is_empty() { @is_overdue(overdue.key_at(0), goal) }
    if not overdue.is_empty() and @configuration.has_quorum(@healthy) {
      return :wait(:overdue(overdue))
    }

    if obstacle(@configuration, next, @healthy, ready) is some(reason) { return :wait(reason) }
    if @steady_wait(next) is some((ids, until)) { return :wait(:not_steady(ids, until)) }
    return :propose(next)
  }

  // Even `:done` needs a quorum, since members get shut down on this leader's word.
  if obstacle(@configuration, @configuration, @healthy, ready) is some(reason) {
    return :wait(reason)
  }

  if lasting.has(@leader) { return @last_step(goal) }
  if @rest_ends_at() is some(until) { return :wait(:resting(until)) }
  :hand_over(@successor(lasting.intersection(ready), goal))
}

// What's left once the goal's members are committed. Only the goal's leader will do as a successor.
fn Coordinator.last_step(self, goal: Goal) -> Step {
  named = goal.leader else return :done
  if named == @leader { return :done }
  if not @healthy.has(named) { return :wait(:unfit_to_lead(named, :unhealthy)) }
  if not @is_caught_up(named) { return :wait(:unfit_to_lead(named, :behind)) }
  if @handoffs.are_used_up(named) { return :wait(:not_taken_over(named)) }
  if @rest_ends_at() is some(until) { return :wait(:resting(until)) }
  :hand_over(named)
}

// What has to end before another step can start, if anything does.
fn Coordinator.unfinished_business(self) -> Reason? {
  claim (result is none) == @is_settled()

  if @stopped_at is some(index) { return :unexpected_change(index) }
  match @state {
    :proposed(_, _) => :uncommitted_change
    :handing_over(id, _) => :handing_over(id)
    :idle if @commit_index < @term_start => :new_leader
    :idle if @commit_index < @configured_at => :uncommitted_change
    :idle => none
  }
}

// The coordinator is running, no step is under way, and the configuration and an entry of this
// leader's are both committed.
pub spec fn Coordinator.is_settled(self) -> Bool {
  not @has_stopped()
    and @state is :idle
    and @commit_index >= @configured_at
    and @commit_index >= @term_start
}

// The goal's members are committed, the leader is one of its voters, and a quorum is ready.
pub spec fn Coordinator.has_finished_the_change(self, goal: Goal) -> Bool {
  @is_settled()
    and is_at(@configuration, goal)
    and goal.voters.has(@leader)
    and @configuration.has_quorum(@ready())
}

// All that's left is for this other member to lead.
pub spec fn Coordinator.is_to_make_way_for(self, named: Str, goal: Goal) -> Bool {
  @has_finished_the_change(goal) and named != @leader
}

pub spec fn Coordinator.keeps_its_vote(self, id: Str, next: Configuration) -> Bool {
  @configuration.is_voter(id) and next.is_voter(id)
}

// The members that are healthy and caught up are a quorum both now and in this configuration, and
// include everyone that it gives a vote.
pub spec fn Coordinator.is_ready_for(self, next: Configuration) -> Bool {
  @configuration.has_quorum(@ready())
    and next.has_quorum(@ready())
    and every id in next.voters { @configuration.is_voter(id) or @ready().has(id) }
}

// Every voter, and every learner that's to become one, is healthy and caught up.
pub spec fn Coordinator.voters_are_ready(self, goal: Goal) -> Bool {
  every id: Id {
    if @configuration.is_voter(id) or @is_due_a_vote(id, goal) {
      @healthy.has(id) and @is_caught_up(id)
    }
  }
}

// This is the current configuration's entry, or an earlier one.
pub spec fn Coordinator.already_knows(self, committed: Configuration, index: Index) -> Bool {
  index < @configured_at or (index == @configured_at and committed == @configuration)
}

// This is the pending proposal, at an entry that could be its own.
pub spec fn Coordinator.awaits(self, committed: Configuration, index: Index) -> Bool {
  not @has_stopped()
    and @state is :proposed(proposal, after)
    and committed == proposal
    and index > after
}

pub spec fn Coordinator.has_stopped(self) -> Bool { @stopped_at is not none }

// The coordinator is waiting for this proposal to commit, at an entry after this one.
pub spec fn Coordinator.is_proposing(self, proposal: Configuration, index: Index) -> Bool {
  @state is :proposed(pending, after) and identical(pending, proposal) and after == index
}

// What a reason says is so, and it only names members that have a vote or are due one.
pub spec fn Coordinator.bears_out(self, reason: Reason, goal: Goal) -> Bool {
  match reason {
    :new_leader => @commit_index < @term_start
    :uncommitted_change => @state is :proposed(_, _) or @commit_index < @configured_at
    :handing_over(id) => @is_handing_over_to(id)
    :unexpected_change(index) => @stopped_at == index
    :no_quorum(voters, unhealthy) => (is_a_set_of(voters, @configuration)
        or identical(voters, goal.voters))
      and lacks_majority(voters, unhealthy, @healthy)
    :unhealthy_learners(ids) => ids.size > 0
      and every id in ids { @is_due_a_vote(id, goal) and not @healthy.has(id) }
    :catching_up(ids) => ids.size > 0 and every id in ids {
      (@configuration.is_voter(id) or @is_due_a_vote(id, goal))
        and @healthy.has(id)
        and not @is_caught_up(id)
    }
    :not_steady(ids, until) => @is_when_all_are_steady(ids, until)
      and (every id: Id {
        ids.has(id) == (@is_due_a_vote(id, goal) and not @is_steady(id))
      })
      and every id in ids { @ready().has(id) }
    :resting(until) => @is_resting()
      and @timing is some(timing)
      and until == @handoffs.failed_at + timing.rest_after(@handoffs.failures)
    :overdue(learners) => learners.size > 0
      and (every id: Id { learners.has(id) == @is_overdue(id, goal) })
      and every id, standing in learners { @has_standing(id, standing) }
    :unfit_to_lead(id, :unhealthy) => goal.leader == id and not @healthy.has(id)
    :unfit_to_lead(id, :behind) => goal.leader == id and @healthy.has(id) and not @is_caught_up(id)
    :not_taken_over(id) => goal.leader == id and @ready().has(id) and @handoffs_to(id) == 3
  }
}

pub spec fn Coordinator.is_due_a_vote(self, id: Str, goal: Goal) -> Bool {
  @configuration.learners.has(id) and goal.voters.has(id)
}

// Naming a leader never holds up or alters a change of members. It only decides who succeeds a
// departing leader, and what comes in place of `:done`.
pub proof fn a_name_holds_up_no_change(coordinator: Coordinator, unnamed: Goal, named: Goal) {
  require unnamed.leader is none
  require identical(named.voters, unnamed.voters), identical(named.learners, unnamed.learners)
  claim if coordinator.plan(unnamed) returns before and coordinator.plan(named) returns after {
    match before {
      :propose(_) | :give_up(_) | :wait(_) => identical(after, before)
      :hand_over(_) => after is :hand_over(_)
      :done => after is :done
        | :hand_over(_)
        | :wait(:unfit_to_lead(_, _) | :not_taken_over(_) | :resting(_))
    }
  }
}
