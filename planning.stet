// Decides the group's next step.

part of coordinator

pub type Step =
  // Append this configuration to the log, and start using it at once.
  | propose(Configuration)
  // Stop taking writes, send this member the rest of the log, and tell it to start an election.
  | hand_over(Id)
  // This member hasn't taken over within the handoff limit, or the coordinator has stopped. Stop
  // the handoff, and take writes again.
  | give_up(Id)
  // Do nothing, and ask again after the next report.
  | wait(Reason)
  // The goal is committed, and names this leader or none. Members that it leaves out can be shut
  // down, once the log has confirmed that this is still the leader.
  | done

pub Step is Shown {
  fn text(self) -> Text {
    match self {
      :propose(next) => "propose {next}"
      :hand_over(id) => "hand over to {id}"
      :give_up(id) => "give up the handoff to {id}, and take writes again"
      :wait(reason) => "{reason}"
      :done => "done"
    }
  }
}

// Returns the next safe step toward a goal, or the reason to wait. The caller has to carry out the
// step, since it's only returned once. The goal may differ from one call to the next.
pub fn Coordinator.next_step(edit self, goal: Goal) -> Step {
  claim never panics

  // So all that `plan` claims is true of this function too.
  claim identical(result, (old self).plan(goal))

  // One step at a time.
  claim if result is not :wait(_) | :give_up(_) { (old self).is_settled() }
  claim if result is :propose(next) { @is_proposing(next, @commit_index) }
  claim if result is :hand_over(id) { @is_handing_over_since(id, @now) }
  claim if result is :wait(_) | :done { identical(@state, old @state) }

  // Giving up counts as the handoff's failure, and no other step does.
  claim if result is :give_up(id) {
    @state is :idle and @has_one_more_failure(old self, id)
  } else {
    @has_the_same_failures(old self)
  }

  claim if result is :propose(next) { @configuration.next_toward(goal) == next }

  // A leader without a healthy quorum may have been replaced, so it only says to wait or give up.
  claim if result is not :wait(_) | :give_up(_) { @configuration.has_quorum(@healthy) }

  // The healthy members could commit a proposal.
  claim if result is :propose(next) { next.has_quorum(@healthy) }

  // Nobody gets a vote without having caught up as a learner, and with timing, stayed that way.
  claim if result is :propose(next) {
    every id: Id {
      if next.is_voter(id) and not @configuration.is_voter(id) {
        @configuration.learners.has(id)
          and @healthy.has(id)
          and @is_caught_up(id)
          and @has_had_its_steady_time(id)
      }
    }
  }

  // The group can't split, and the leader keeps its vote.
  claim if result is :propose(next) {
    shares_a_set(@configuration, next) and next.is_voter(@leader)
  }

  // A successor is fit to lead, and keeps its vote in the next configuration.
  claim if result is :hand_over(id) {
    id != @leader
      and @healthy.has(id)
      and @is_caught_up(id)
      and @configuration.is_voter(id)
      and if @configuration.next_toward(goal) is some(next) { next.is_voter(id) }
  }

  claim (result is :done)
    == ((old self).has_finished_the_change(goal)
      and (goal.leader is none or goal.leader == @leader))

  // Nobody reboots a leader on its own word, when they've asked for another.
  claim if result is :done and goal.leader is some(named) { named == @leader }

  // Every asking starts the patience of a learner that's due a vote, and forgets anyone else's.
  claim if @timing is not none {
    every id: Id {
      @due_since.get(id)
        == if @is_due_a_vote(id, goal) { some((old self).patience_start(id)) } else { none }
    }
  }

  // Only a handoff in place of `:done` counts, and every asking forgets those to anyone it doesn't
  // name.
  claim every id: Id {
    @handoffs_to(id)
      == if goal.leader != id {
        0
      } else if result is :hand_over(_) and (old self).has_finished_the_change(goal) {
        (old self).handoffs_to(id) + 1
      } else {
        (old self).handoffs_to(id)
      }
  }

  step = @plan(goal)
  @handoffs.record_name(goal.leader)
  if @timing is not none {
    @due_since = start_times(@configuration.learners.intersection(goal.voters), @due_since, @now)
  }

  match step {
    :propose(next) => @state = :proposed(next, after: @commit_index)
    :hand_over(id) => {
      if @configuration.lasting_voters(goal).has(@leader) { @handoffs.record_one_to_named() }
      @state = :handing_over(id, since: @now)
    }
    :give_up(_) => @report_handoff_failed()
    :wait(_) | :done => {}
  }

  step
}

fn Coordinator.plan(self, goal: Goal) -> Step {
  // A step needs a ready quorum and steady newcomers, and waits for nobody else.
  claim (result is :propose(_))
    == (@is_settled()
      and @configuration.next_toward(goal) is some(next)
      and @keeps_its_vote(@leader, next)
      and @is_ready_for(next)
      and every id in next.voters { @configuration.is_voter(id) or @has_had_its_steady_time(id) })

  // A rest only holds up a handoff, and is only the reason when nothing else does.
  claim if @configuration.next_toward(goal) returns next {
    (result is :hand_over(_) | :wait(:resting(_)))
      == ((@is_settled()
          and not @keeps_its_vote(@leader, next else @configuration)
          and @is_ready_for(@configuration))
        or (goal.leader is some(named)
          and @is_to_make_way_for(named, goal)
          and @ready().has(named)
          and @handoffs_to(named) < 3))
  }

  // The goal's leader is only waited for once nothing else is left to do.
  claim (result is :wait(:unfit_to_lead(_, _)))
    == (goal.leader is some(named) and @is_to_make_way_for(named, goal) and not @ready().has(named))

  // After three handoffs to it, that's the reason in place of the next handoff or rest.
  claim (result is :wait(:not_taken_over(_)))
    == (goal.leader is some(named)
      and @is_to_make_way_for(named, goal)
      and @ready().has(named)
      and @handoffs_to(named) == 3)

  claim if result is :hand_over(_) { not @is_resting() }

  // A group whose voters are in good shape is never kept waiting, whatever its read replicas do,
  // except to wait out a steady time or a rest, or for a named leader that hasn't taken over.
  claim if @is_settled() and @voters_are_ready(goal) and result is :wait(reason) {
    reason is :not_taken_over(_)
      or (@timing is not none and reason is :not_steady(_, _) | :overdue(_) | :resting(_))
  }

  // An overdue learner comes before every other reason about members, but the voters' own majority.
  claim (result is :wait(:overdue(_)))
    == (@is_settled()
      and @configuration.has_quorum(@healthy)
      and any id: Id { @is_overdue(id, goal) })

  // No overdue learner looks perfect. What's said of each shows why it has no vote.
  claim if result is :wait(:overdue(learners)) {
    every _, standing in learners { @shows_a_fault(standing) }
  }

  // A leader that keeps its vote only hands over to the goal's leader. For any other, none of the
  // fit members that keep their votes would be a better successor.
  claim if result is :hand_over(id) and @configuration.next_toward(goal) returns next {
    if @keeps_its_vote(@leader, next else @configuration) {
      goal.leader == id
    } else {
      every other: Id {
        if @ready().has(other) and @keeps_its_vote(other, next else @configuration) {
          not @is_better_successor(other, id, goal)
        }
      }
    }
  }

  // A handoff is given up as soon as it has lasted the limit or the coordinator has stopped,
  // whoever is healthy.
  claim (result is :give_up(_)) == @is_to_give_up()
  claim if result is :give_up(id) { @is_handing_over_to(id) }

  claim if result is :wait(reason) { @bears_out(reason, goal) }
  claim if @has_stopped() { result is :give_up(_) | :wait(:unexpected_change(_)) }

  if @successor_to_give_up() is some(id) { return :give_up(id) }
  if @unfinished_business() is some(reason) { return :wait(reason) }

  // A departing leader stays until the joint stage, in which any of the new voters can be elected.
  ready = @ready()
  proof more_is_a_quorum(@configuration, ready, @healthy)
  prove if @voters_are_ready(goal) { @configuration.has_quorum(ready) } by {
    all_are_a_quorum(@configuration, ready)
  }

  lasting = @configuration.lasting_voters(goal)
  if lasting.has(@leader) and @configuration.next_toward(goal) is some(next) {
    proof more_is_a_quorum(next, ready, @healthy)
    prove if @voters_are_ready(goal) { next.has_quorum(ready) } by { all_are_a_quorum(next, ready) }
    prove every id: Id {
      @is_unsteady_newcomer(id, next)
        == (@is_due_a_vote(id, goal) and @joint_stage_is_next(goal) and not @is_steady(id))
    }

    overdue = @overdue_newcomers(next)
    prove if not overdue.is_empty() { @is_overdue(overdue.key_at(0), goal) }
    if not overdue.is_empty() and @configuration.has_quorum(@healthy) {
      return :wait(:overdue(overdue))
    }

    if obstacle(@configuration, next, @healthy, ready) is some(reason) { return :wait(reason) }
    if @steady_wait(next) is some((ids, until)) { return :wait(:not_steady(ids, until)) }
    return :propose(next)
  }

  // Even `:done` needs a quorum, since members get shut down on this leader's word.
  if obstacle(@configuration, @configuration, @healthy, ready) is some(reason) {
    return :wait(reason)
  }

  if lasting.has(@leader) { return @last_step(goal) }
  if @rest_ends_at() is some(until) { return :wait(:resting(until)) }
  :hand_over(@successor(lasting.intersection(ready), goal))
}

// What's left once the goal's members are committed. Only the goal's leader will do as a successor.
fn Coordinator.last_step(self, goal: Goal) -> Step {
  named = goal.leader else return :done
  if named == @leader { return :done }
  if not @healthy.has(named) { return :wait(:unfit_to_lead(named, :unhealthy)) }
  if not @is_caught_up(named) { return :wait(:unfit_to_lead(named, :behind)) }
  if @handoffs.are_used_up(named) { return :wait(:not_taken_over(named)) }
  if @rest_ends_at() is some(until) { return :wait(:resting(until)) }
  :hand_over(named)
}

// What has to end before another step can start, if anything does.
fn Coordinator.unfinished_business(self) -> Reason? {
  claim (result is none) == @is_settled()

  if @stopped_at is some(index) { return :unexpected_change(index) }
  match @state {
    :proposed(_, _) => :uncommitted_change
    :handing_over(id, _) => :handing_over(id)
    :idle if @commit_index < @term_start => :new_leader
    :idle if @commit_index < @configured_at => :uncommitted_change
    :idle => none
  }
}

// The coordinator is running, no step is under way, and the configuration and an entry of this
// leader's are both committed.
pub spec fn Coordinator.is_settled(self) -> Bool {
  not @has_stopped()
    and @state is :idle
    and @commit_index >= @configured_at
    and @commit_index >= @term_start
}

// The goal's members are committed, the leader is one of its voters, and a quorum is ready.
pub spec fn Coordinator.has_finished_the_change(self, goal: Goal) -> Bool {
  @is_settled()
    and is_at(@configuration, goal)
    and goal.voters.has(@leader)
    and @configuration.has_quorum(@ready())
}

// All that's left is for this other member to lead.
pub spec fn Coordinator.is_to_make_way_for(self, named: Str, goal: Goal) -> Bool {
  @has_finished_the_change(goal) and named != @leader
}

pub spec fn Coordinator.keeps_its_vote(self, id: Str, next: Configuration) -> Bool {
  @configuration.is_voter(id) and next.is_voter(id)
}

// The members that are healthy and caught up are a quorum both now and in this configuration, and
// include everyone that it gives a vote.
pub spec fn Coordinator.is_ready_for(self, next: Configuration) -> Bool {
  @configuration.has_quorum(@ready())
    and next.has_quorum(@ready())
    and every id in next.voters { @configuration.is_voter(id) or @ready().has(id) }
}

// Every voter, and every learner that's to become one, is healthy and caught up.
pub spec fn Coordinator.voters_are_ready(self, goal: Goal) -> Bool {
  every id: Id {
    if @configuration.is_voter(id) or @is_due_a_vote(id, goal) {
      @healthy.has(id) and @is_caught_up(id)
    }
  }
}

// What a reason says is so, and it only names members that have a vote or are due one.
pub spec fn Coordinator.bears_out(self, reason: Reason, goal: Goal) -> Bool {
  match reason {
    :new_leader => @commit_index < @term_start
    :uncommitted_change => @state is :proposed(_, _) or @commit_index < @configured_at
    :handing_over(id) => @is_handing_over_to(id)
    :unexpected_change(index) => @stopped_at == index
    :no_quorum(voters, unhealthy) => (is_a_set_of(voters, @configuration)
        or identical(voters, goal.voters))
      and lacks_majority(voters, unhealthy, @healthy)
    :unhealthy_learners(ids) => ids.size > 0
      and every id in ids { @is_due_a_vote(id, goal) and not @healthy.has(id) }
    :catching_up(ids) => ids.size > 0 and every id in ids {
      (@configuration.is_voter(id) or @is_due_a_vote(id, goal))
        and @healthy.has(id)
        and not @is_caught_up(id)
    }
    :not_steady(ids, until) => @is_when_all_are_steady(ids, until)
      and (every id: Id {
        ids.has(id) == (@is_due_a_vote(id, goal) and not @is_steady(id))
      })
      and every id in ids { @ready().has(id) }
    :resting(until) => @is_resting()
      and @timing is some(timing)
      and until == @handoffs.failed_at + timing.rest_after(@handoffs.failures)
    :overdue(learners) => learners.size > 0
      and (every id: Id { learners.has(id) == @is_overdue(id, goal) })
      and every id, standing in learners { @has_standing(id, standing) }
    :unfit_to_lead(id, :unhealthy) => goal.leader == id and not @healthy.has(id)
    :unfit_to_lead(id, :behind) => goal.leader == id and @healthy.has(id) and not @is_caught_up(id)
    :not_taken_over(id) => goal.leader == id and @ready().has(id) and @handoffs_to(id) == 3
  }
}

// Naming a leader never holds up or alters a change of members. It only decides who succeeds a
// departing leader, and what comes in place of `:done`.
pub proof fn a_name_holds_up_no_change(coordinator: Coordinator, unnamed: Goal, named: Goal) {
  require unnamed.leader is none
  require identical(named.voters, unnamed.voters), identical(named.learners, unnamed.learners)
  claim if coordinator.plan(unnamed) returns before and coordinator.plan(named) returns after {
    match before {
      :propose(_) | :give_up(_) | :wait(_) => identical(after, before)
      :hand_over(_) => after is :hand_over(_)
      :done => after is :done
        | :hand_over(_)
        | :wait(:unfit_to_lead(_, _) | :not_taken_over(_) | :resting(_))
    }
  }
}
