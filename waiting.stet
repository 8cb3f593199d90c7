// Why a group can't take its next step yet.

import ./configuration { Configuration, Id, Index, listed }
import ./timing { Deadline, Time }

pub type Reason =
  // The leader hasn't committed an entry of its own. Until it has, a change that an earlier leader
  // left in some other member's log could still take effect.
  | new_leader
  // The last configuration change hasn't been committed.
  | uncommitted_change
  // Leadership is being handed to this member.
  | handing_over(Id)
  // A configuration that this coordinator didn't propose was committed at this index. The wait
  // never ends, so make a new coordinator from the log.
  | unexpected_change(Index)
  // The healthy members aren't a majority of this set of voters.
  | no_quorum(voters: Set<Id>, unhealthy: Set<Id>)
  // These learners are due a vote, and aren't healthy.
  | unhealthy_learners(Set<Id>)
  // These members are healthy, and too far behind to get a vote or to make up a quorum.
  | catching_up(Set<Id>)
  // These newcomers haven't been healthy and caught up for the steady time. All of them will have
  // been at this time, unless one has a break.
  | not_steady(Set<Id>, until: Deadline)
  // These newcomers have been due a vote for the whole patience, and aren't steady. It's only a
  // warning, and each still gets its vote if it becomes steady.
  | overdue(Map<Id, Standing>)
  // A handoff is next, and the rest after the last one that failed lasts until this time.
  | resting(until: Deadline)
  // The goal's members are committed, and this one, which is to lead, can't take over yet.
  | unfit_to_lead(Id, Unfitness)
  // The goal's members are committed, and three handoffs to this one, which is to lead, have
  // failed. There are no more until a step is asked for with a goal that doesn't name it as the
  // leader.
  | not_taken_over(Id)

// What's wrong with the member that's to lead. If both are, it's unhealthy.
pub type Unfitness = unhealthy | behind

// How an overdue learner is doing.
pub data Standing {
  is_healthy: Bool,
  // This is counted from the commit index.
  entries_behind: Index,
  // If it's healthy and caught up, since when it has been so without a break.
  unbroken_since: Time? = none,
}

pub Standing is Shown {
  fn text(self) -> Text {
    health = if @is_healthy { "healthy" } else { "not healthy" }
    entries = if @entries_behind == 1 { "entry" } else { "entries" }
    text = "{health}, {@entries_behind} {entries} behind"
    since = @unbroken_since else return text
    "{text}, caught up and healthy since {since}"
  }
}

pub Reason is Shown {
  fn text(self) -> Text {
    match self {
      :new_leader => "waiting for the leader's first entry to commit"
      :uncommitted_change => "waiting for the last configuration change to commit"
      :handing_over(id) => "waiting for {id} to take over"
      :unexpected_change(index) => "stopped by an unexpected configuration at entry {index}"
      :no_quorum(voters, unhealthy) =>
        "no healthy majority of {listed(voters)} (not healthy: {listed(unhealthy)})"
      :unhealthy_learners(ids) => "waiting for {listed(ids)} to be healthy"
      :catching_up(ids) => "waiting for {listed(ids)} to catch up"
      :not_steady(ids, until) => "waiting until {until} for {listed(ids)} to be steady"
      :overdue(learners) => {
        described = learners.keys().sorted().map(id => "{id} ({learners[id]})")
        "overdue for a vote: {described.join(", ")}"
      }
      :resting(until) => "resting until {until} after a failed handoff"
      :unfit_to_lead(id, :unhealthy) => "{id}, which is to lead, isn't healthy"
      :unfit_to_lead(id, :behind) => "{id}, which is to lead, is behind"
      :not_taken_over(id) => "{id}, which is to lead, hasn't taken over"
    }
  }
}

// What keeps a group from going from one configuration to the next, if anything does. The ready
// members are those that are both healthy and caught up.
//
// A quorum has to be ready, and not just healthy, since nothing commits after the step until a
// quorum has caught up with it.
pub fn obstacle(
  current: Configuration,
  next: Configuration,
  healthy: Set<Id>,
  ready: Set<Id>,
) -> Reason? {
  claim (result is none)
    == (current.has_quorum(healthy)
      and next.has_quorum(healthy)
      and current.has_quorum(ready)
      and next.has_quorum(ready)
      and every id in next.voters { current.is_voter(id) or (healthy.has(id) and ready.has(id)) })

  // A reason blames somebody, and only members that are at fault and that the step depends on.
  claim if result is some(:no_quorum(voters, unhealthy)) {
    (is_a_set_of(voters, current) or is_a_set_of(voters, next))
      and lacks_majority(voters, unhealthy, healthy)
  }

  claim if result is some(:unhealthy_learners(ids)) {
    ids.size > 0 and every id in ids {
      next.is_voter(id) and not current.is_voter(id) and not healthy.has(id)
    }
  }

  claim if result is some(:catching_up(ids)) {
    ids.size > 0 and every id in ids {
      (current.is_voter(id) or next.is_voter(id)) and healthy.has(id) and not ready.has(id)
    }
  }

  if short_set(current, next, healthy) is some(voters) {
    return :no_quorum(voters, voters.difference(healthy))
  }

  newcomers = next.voters.difference(current.voters).difference(current.outgoing)
  if not healthy.has_all(newcomers) { return :unhealthy_learners(newcomers.difference(healthy)) }
  if not ready.has_all(newcomers) { return :catching_up(newcomers.difference(ready)) }

  voters = try short_set(current, next, ready)
  proof someone_is_behind(voters, healthy, ready)
  :catching_up(voters.intersection(healthy).difference(ready))
}

// A set of voters, in either configuration, in which these members aren't a majority.
fn short_set(current: Configuration, next: Configuration, members: Set<Id>) -> read Set<Id>? {
  current.set_without_majority(members) else next.set_without_majority(members)
}

// No more than half of these voters are healthy, and `unhealthy` is the rest of them.
pub spec fn lacks_majority(voters: Set<Id>, unhealthy: Set<Id>, healthy: Set<Id>) -> Bool {
  voters.size > 0 and 2 * voters.count(id => healthy.has(id)) <= voters.size and every id: Id {
    unhealthy.has(id) == (voters.has(id) and not healthy.has(id))
  }
}

// If more of these voters are healthy than are ready, one of them is healthy and not ready.
proof fn someone_is_behind(voters: Set<Id>, healthy: Set<Id>, ready: Set<Id>) {
  require voters.count(id => healthy.has(id)) > voters.count(id => ready.has(id))
  claim any id in voters { healthy.has(id) and not ready.has(id) }
}

pub spec fn is_a_set_of(voters: Set<Id>, configuration: Configuration) -> Bool {
  identical(voters, configuration.voters) or identical(voters, configuration.outgoing)
}
