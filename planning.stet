// Decides the group's next step.

part of coordinator

pub type Step =
  // Append this configuration to the log, and start using it at once.
  | propose(Configuration)
  // Stop taking writes, send this member the rest of the log, and tell it to start an election.
  | hand_over(Id)
  // This member hasn't taken over within the handoff limit, or the coordinator has stopped. Stop
  // the handoff, and take writes again.
  | give_up(Id)
  // Do nothing, and ask again after the next report.
  | wait(Reason)
  // The goal is committed, and names this leader or none. Members that it leaves out can be shut
  // down, once the log has confirmed that this is still the leader.
  | done

pub Step is Shown {
  fn text(self) -> Text {
    match self {
      :propose(next) => "propose {next}"
      :hand_over(id) => "hand over to {id}"
      :give_up(id) => "give up the handoff to {id}, and take writes again"
      :wait(reason) => "{reason}"
      :done => "done"
    }
  }
}

// Returns the next safe step toward a goal, or the reason to wait. The caller has to carry out the
// step, since it's only returned once. The goal may differ from one call to the next.
pub fn Coordinator.next_step(edit self, goal: Goal) -> Step {
  claim never panics

  // So all that guarantees.stet claims of `plan` is true of this function too.
  claim identical(result, (old self).guaranteed_plan(goal))

  // One step at a time.
  claim if result is not :wait(_) | :give_up(_) { (old self).is_settled() }
  claim if result is :propose(next) { @is_proposing(next, @commit_index) }
  claim if result is :hand_over(id) { @is_handing_over_since(id, @now) }
  claim if result is :wait(_) | :done { identical(@under_way, old @under_way) }

  // Giving up counts as the handoff's failure, and no other step does.
  claim if result is :give_up(id) {
    @under_way is :nothing and @has_one_more_failure(old self, id)
  } else {
    @has_the_same_failures(old self)
  }

  claim if result is :propose(next) { @configuration.next_toward(goal) == next }

  // A leader without a healthy quorum may have been replaced, so it only says to wait or give up.
  claim if result is not :wait(_) | :give_up(_) { @configuration.has_quorum(@healthy) }

  // The healthy members could commit a proposal.
  claim if result is :propose(next) { next.has_quorum(@healthy) }

  // Nobody gets a vote without having caught up as a learner, and with timing, stayed that way.
  claim if result is :propose(next) {
    every id: Id {
      if next.is_voter(id) and not @configuration.is_voter(id) {
        @configuration.learners.has(id)
          and @healthy.has(id)
          and @is_caught_up(id)
          and @has_had_its_steady_time(id)
      }
    }
  }

  // The group can't split, and the leader keeps its vote.
  claim if result is :propose(next) {
    shares_a_set(@configuration, next) and next.is_voter(@leader)
  }

  // A successor is fit to lead, and keeps its vote in the next configuration.
  claim if result is :hand_over(id) {
    id != @leader
      and @healthy.has(id)
      and @is_caught_up(id)
      and @configuration.is_voter(id)
      and if @configuration.next_toward(goal) is some(next) { next.is_voter(id) }
  }

  claim (result is :done)
    == ((old self).has_finished_the_change(goal)
      and (goal.leader is none or goal.leader == @leader))

  // Nobody reboots a leader on its own word, when they've asked for another.
  claim if result is :done and goal.leader is some(named) { named == @leader }

  // Every asking starts the patience of a learner that's due a vote, and forgets anyone else's.
  claim if @timing is not none {
    every id: Id {
      @due_since.get(id)
        == if @is_due_a_vote(id, goal) { some((old self).patience_start(id)) } else { none }
    }
  }

  // Only a handoff in place of `:done` counts, and every asking forgets those to anyone it doesn't
  // name.
  claim every id: Id {
    @handoffs_to(id)
      == if goal.leader != id {
        0
      } else if result is :hand_over(_) and (old self).has_finished_the_change(goal) {
        (old self).handoffs_to(id) + 1
      } else {
        (old self).handoffs_to(id)
      }
  }

  step = @guaranteed_plan(goal)

  // A leader that isn't departing only hands over once it has finished the change.
  is_in_place_of_done = step is :hand_over(_) and not @is_departing(goal)
  @handoffs.record_asking(goal.leader, is_in_place_of_done)
  if @timing is not none { @due_since = @patience_starts(goal) }

  match step {
    :propose(next) => @under_way = :proposal(next, after: @commit_index)
    :hand_over(id) => @under_way = :handoff(id, since: @now)
    :give_up(_) => @report_handoff_failed()
    :wait(_) | :done => {}
  }

  step
}

// Chooses the next step, and changes nothing. The first of these that applies decides.
fn Coordinator.plan(self, goal: Goal) -> Step {
  if @successor_to_give_up() is some(id) { return :give_up(id) }
  if @unfinished_business() is some(reason) { return :wait(reason) }

  is_departing = @is_departing(goal)
  if not is_departing and @configuration.next_toward(goal) is some(next) {
    return @plan_proposal(next)
  }

  @plan_leadership(goal, is_departing)
}

// Proposes the next configuration, unless its members aren't ready for it.
fn Coordinator.plan_proposal(self, take next: Configuration) -> Step {
  overdue = @overdue_newcomers(next)
  if not overdue.is_empty() and @configuration.has_quorum(@healthy) {
    return :wait(:overdue(overdue))
  }

  if obstacle(@configuration, next, @healthy, @ready()) is some(reason) { return :wait(reason) }
  if @steady_wait(next) is some((ids, until)) { return :wait(:not_steady(ids, until)) }
  :propose(next)
}

// What a leader does that has nothing to propose, since it's departing or has finished the change.
fn Coordinator.plan_leadership(self, goal: Goal, is_departing: Bool) -> Step {
  // Even `:done` needs a quorum, since members get shut down on this leader's word.
  ready = @ready()
  if obstacle(@configuration, @configuration, @healthy, ready) is some(reason) {
    return :wait(reason)
  }

  // A leader that keeps its vote only makes way for the member that the goal names.
  wanted = goal.leader else @leader
  if not is_departing {
    if wanted == @leader { return :done }
    if @obstacle_to_leading(wanted) is some(reason) { return :wait(reason) }
  }

  if @rest_ends_at() is some(until) { return :wait(:resting(until)) }
  :hand_over(if is_departing { @successor(ready, goal) } else { wanted })
}

// Whether the leader has no vote, or would lose it in the next configuration. So one that the goal
// leaves out stays until the joint stage, in which any of the new voters can be elected.
fn Coordinator.is_departing(self, goal: Goal) -> Bool {
  not @configuration.lasting_voters(goal).has(@leader)
}

// What has to end before another step can start, if anything does.
fn Coordinator.unfinished_business(self) -> Reason? {
  claim (result is none) == @is_settled()

  if @stopped_at is some(index) { return :unexpected_change(index) }
  match @under_way {
    :proposal(_, _) => :uncommitted_change
    :handoff(id, _) => :handing_over(id)
    :nothing if @commit_index < @term_start => :new_leader
    :nothing if @commit_index < @configured_at => :uncommitted_change
    :nothing => none
  }
}

// The coordinator is running, no step is under way, and the configuration and an entry of this
// leader's are both committed.
pub spec fn Coordinator.is_settled(self) -> Bool {
  not @has_stopped()
    and @under_way is :nothing
    and @commit_index >= @configured_at
    and @commit_index >= @term_start
}

// The goal's members are committed, the leader is one of its voters, and a quorum is ready.
pub spec fn Coordinator.has_finished_the_change(self, goal: Goal) -> Bool {
  @is_settled()
    and is_at(@configuration, goal)
    and goal.voters.has(@leader)
    and @configuration.has_quorum(@ready())
}
