// What's proved of the step that `plan` chooses, and so of the one that `next_step` returns.

part of coordinator

// This is `plan`, with its claims. They're on a function that `next_step` calls, and not in lemmas,
// so that a user's own proofs can rely on them.
fn Coordinator.guaranteed_plan(self, goal: Goal) -> Step {
  // A proposal needs a ready quorum and steady newcomers, and waits for nobody else.
  claim (result is :propose(_))
    == (@is_settled()
      and @configuration.next_toward(goal) is some(next)
      and @keeps_its_vote(@leader, next)
      and @is_ready_for(next)
      and every id in next.voters { @configuration.is_voter(id) or @has_had_its_steady_time(id) })

  // A rest only holds up a handoff, and is only the reason when nothing else does.
  claim if @configuration.next_toward(goal) returns next {
    (result is :hand_over(_) | :wait(:resting(_)))
      == ((@is_settled()
          and not @keeps_its_vote(@leader, next else @configuration)
          and @is_ready_for(@configuration))
        or (goal.leader is some(named)
          and @is_to_make_way_for(named, goal)
          and @ready().has(named)
          and @handoffs_to(named) < 3))
  }

  claim if result is :hand_over(_) { not @is_resting() }

  // A leader that keeps its vote only hands over to the goal's leader. For any other, none of the
  // fit members that keep their votes would be a better successor.
  claim if result is :hand_over(id) and @configuration.next_toward(goal) returns next {
    if @keeps_its_vote(@leader, next else @configuration) {
      goal.leader == id
    } else {
      every other: Id {
        if @ready().has(other) and @keeps_its_vote(other, next else @configuration) {
          not @is_better_successor(other, id, goal)
        }
      }
    }
  }

  // A handoff is given up as soon as it has lasted the limit or the coordinator has stopped,
  // whoever is healthy.
  claim (result is :give_up(_)) == @is_to_give_up()
  claim if result is :give_up(id) { @is_handing_over_to(id) }

  // The goal's leader is only waited for once nothing else is left to do.
  claim (result is :wait(:unfit_to_lead(_, _)))
    == (goal.leader is some(named) and @is_to_make_way_for(named, goal) and not @ready().has(named))

  // After three handoffs to it, that's the reason in place of the next handoff or rest.
  claim (result is :wait(:not_taken_over(_)))
    == (goal.leader is some(named)
      and @is_to_make_way_for(named, goal)
      and @ready().has(named)
      and @handoffs_to(named) == 3)

  // An overdue learner comes before every other reason about members, but the voters' own majority.
  claim (result is :wait(:overdue(_)))
    == (@is_settled()
      and @configuration.has_quorum(@healthy)
      and any id: Id { @is_overdue(id, goal) })

  // No overdue learner looks perfect. What's said of each shows why it has no vote.
  claim if result is :wait(:overdue(learners)) {
    every _, standing in learners { @shows_a_fault(standing) }
  }

  // A group whose voters are in good shape is never kept waiting, whatever its read replicas do,
  // except to wait out a steady time or a rest, or for a named leader that hasn't taken over.
  claim if @is_settled() and @voters_are_ready(goal) and result is :wait(reason) {
    reason is :not_taken_over(_)
      or (@timing is not none and reason is :not_steady(_, _) | :overdue(_) | :resting(_))
  }

  // Every reason is true, and a coordinator that has stopped gives no other.
  claim if result is :wait(reason) { @bears_out(reason, goal) }
  claim if @has_stopped() { result is :give_up(_) | :wait(:unexpected_change(_)) }

  proof @quorums_follow_from_readiness(goal)
  proof @overdue_newcomers_are_overdue(goal)
  @plan(goal)
}

// At any one asking, naming a leader only decides who succeeds a departing leader, and what comes
// in place of `:done`. A handoff that it causes, and the rest after that, can still delay later
// steps.
pub proof fn what_a_name_changes_at_one_asking(
  coordinator: Coordinator,
  unnamed: Goal,
  named: Goal,
) {
  require unnamed.leader is none
  require identical(named.voters, unnamed.voters), identical(named.learners, unnamed.learners)
  claim if coordinator.guaranteed_plan(unnamed) returns before
      and coordinator.guaranteed_plan(named) returns after {
    match before {
      :propose(_) | :give_up(_) | :wait(_) => identical(after, before)
      :hand_over(_) => after is :hand_over(_)
      :done => after is :done
        | :hand_over(_)
        | :wait(:unfit_to_lead(_, _) | :not_taken_over(_) | :resting(_))
    }
  }
}

// Both now and in the next configuration, a ready quorum is a healthy one, and there's a ready
// quorum if all of the voters and newcomers are ready.
proof fn Coordinator.quorums_follow_from_readiness(self, goal: Goal) {
  spec next = @configuration.next_toward(goal) else @configuration

  claim if @configuration.has_quorum(@ready()) { @configuration.has_quorum(@healthy) }
  claim if next.has_quorum(@ready()) { next.has_quorum(@healthy) }
  claim if @voters_are_ready(goal) { @configuration.has_quorum(@ready()) }
  claim if @voters_are_ready(goal) { next.has_quorum(@ready()) }

  // Every ready member is healthy, and a quorum is still one when others join it.
  more_is_a_quorum(@configuration, @ready(), @healthy)
  more_is_a_quorum(next, @ready(), @healthy)

  // Each voter of the next configuration has a vote already, or is due one.
  if @voters_are_ready(goal) {
    all_are_a_quorum(@configuration, @ready())
    all_are_a_quorum(next, @ready())
  }
}

// The code finds the newcomers from the next configuration, and the rules find them from the goal.
proof fn Coordinator.overdue_newcomers_are_overdue(self, goal: Goal) {
  claim if not @is_departing(goal) and @configuration.next_toward(goal) is some(next) {
    every id: Id {
      @is_unsteady_newcomer(id, next)
        == (@is_due_a_vote(id, goal) and @joint_stage_is_next(goal) and not @is_steady(id))
    }
  }

  claim if not @is_departing(goal)
      and @configuration.next_toward(goal) is some(next)
      and @overdue_newcomers(next) returns overdue {
    overdue.is_empty() or @is_overdue(overdue.key_at(0), goal)
  }
}

// All that's left is for this other member to lead.
pub spec fn Coordinator.is_to_make_way_for(self, named: Str, goal: Goal) -> Bool {
  @has_finished_the_change(goal) and named != @leader
}

pub spec fn Coordinator.keeps_its_vote(self, id: Str, next: Configuration) -> Bool {
  @configuration.is_voter(id) and next.is_voter(id)
}

// The members that are healthy and caught up are a quorum both now and in this configuration, and
// include everyone that it gives a vote.
pub spec fn Coordinator.is_ready_for(self, next: Configuration) -> Bool {
  @configuration.has_quorum(@ready())
    and next.has_quorum(@ready())
    and every id in next.voters { @configuration.is_voter(id) or @ready().has(id) }
}

// Every voter, and every learner that's to become one, is healthy and caught up.
pub spec fn Coordinator.voters_are_ready(self, goal: Goal) -> Bool {
  every id: Id {
    if @configuration.is_voter(id) or @is_due_a_vote(id, goal) {
      @healthy.has(id) and @is_caught_up(id)
    }
  }
}

// What a reason says is so, and it only names members that have a vote or are due one.
pub spec fn Coordinator.bears_out(self, reason: Reason, goal: Goal) -> Bool {
  match reason {
    :new_leader => @commit_index < @term_start
    :uncommitted_change => @under_way is :proposal(_, _) or @commit_index < @configured_at
    :handing_over(id) => @is_handing_over_to(id)
    :unexpected_change(index) => @stopped_at == index
    :no_quorum(voters, unhealthy) => (is_a_set_of(voters, @configuration)
        or identical(voters, goal.voters))
      and lacks_majority(voters, unhealthy, @healthy)
    :unhealthy_learners(ids) => ids.size > 0
      and every id in ids { @is_due_a_vote(id, goal) and not @healthy.has(id) }
    :catching_up(ids) => ids.size > 0 and every id in ids {
      (@configuration.is_voter(id) or @is_due_a_vote(id, goal))
        and @healthy.has(id)
        and not @is_caught_up(id)
    }
    :not_steady(ids, until) => @is_when_all_are_steady(ids, until)
      and (every id: Id {
        ids.has(id) == (@is_due_a_vote(id, goal) and not @is_steady(id))
      })
      and every id in ids { @ready().has(id) }
    :resting(until) => @is_resting()
      and @timing is some(timing)
      and until == @handoffs.failed_at + timing.rest_after(@handoffs.failures)
    :overdue(learners) => learners.size > 0
      and (every id: Id { learners.has(id) == @is_overdue(id, goal) })
      and every id, standing in learners { @has_standing(id, standing) }
    :unfit_to_lead(id, :unhealthy) => goal.leader == id and not @healthy.has(id)
    :unfit_to_lead(id, :behind) => goal.leader == id and @healthy.has(id) and not @is_caught_up(id)
    :not_taken_over(id) => goal.leader == id and @ready().has(id) and @handoffs_to(id) == 3
  }
}
