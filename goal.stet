// The members that a group should end with, and the configurations that lead there.

part of configuration

// A goal names every member that should remain. Any other is removed, even a learner.
pub type Goal {
  pub readonly voters: Set<Id>,
  pub readonly learners: Set<Id>,
  // The voter that should lead. Without one, any voter may.
  pub readonly leader: Id? = none,
}
  claim not @voters.is_empty(), "must have a voter"
  claim every id in @learners { not @voters.has(id) }, "can't have a learner that votes"
  claim if @leader is some(id) { @voters.has(id) }, "can't have a leader that isn't a voter"

pub Goal is Equal
pub Goal is Json, Bytes

pub fn Goal.new(voters: [Id], learners: [Id] = [], leader: Id? = none) -> Goal fails Invalid {
  claim succeeds
    == (describes_a_group(voters, learners, []) and if leader is some(id) { voters.has(id) })

  claim if succeeds { result.leader == leader }
  claim if succeeds {
    every id: Id {
      result.voters.has(id) == voters.has(id) and result.learners.has(id) == learners.has(id)
    }
  }

  wanted = Configuration(voters, learners)
  if leader is some(id) and not wanted.voters.has(id) { fail :leader_not_a_voter(id) }
  Goal { voters: wanted.voters, learners: wanted.learners, leader }
}

// The configuration that comes after this one on the way to a goal, or none if this is the goal.
// It says nothing of whether the group is ready for it.
internal fn Configuration.next_toward(self, goal: Goal) -> Configuration? {
  claim (result is none) == is_at(self, goal)
  claim if result is some(next) { shares_a_set(self, next) }

  // Only a learner is ever given a vote, and only if the goal asks for that.
  claim if result is some(next) {
    every id: Id {
      if next.is_voter(id) and not @is_voter(id) { @learners.has(id) and goal.voters.has(id) }
    }
  }

  // Nobody that the goal names is ever left out, and any other learner is dropped.
  claim if result is some(next) {
    every id: Id {
      next.learners.has(id)
        == ((goal.voters.has(id) or goal.learners.has(id)) and not next.is_voter(id))
    }
  }

  // The voters only change through the joint stage, which is finished unless the goal has gone
  // back.
  claim if result is some(next) {
    if @outgoing.size > 0 {
      next.outgoing.size == 0
        and identical(next.voters, if goal.voters == @outgoing { @outgoing } else { @voters })
    } else if next.outgoing.size > 0 {
      identical(next.outgoing, @voters) and identical(next.voters, goal.voters)
    } else {
      identical(next.voters, @voters)
    }
  }

  if @is_joint() { return with_others_as_learners(@lasting_voters(goal), goal) }

  with_learners = with_others_as_learners(@voters, goal)
  if with_learners.learners != @learners { return with_learners }
  if @voters == goal.voters { return none }

  // A voter that's to become a learner keeps its vote until the joint stage ends.
  Configuration {
    voters: goal.voters,
    outgoing: @voters,
    learners: goal.learners.difference(@voters),
  }
}

// The set of voters that the next configuration keeps. The joint stage can only end in one of its
// two sets, so it's undone if the goal has gone back to the old one, and otherwise finished.
internal fn Configuration.lasting_voters(self, goal: Goal) -> read Set<Id> {
  if goal.voters == @outgoing { @outgoing } else { @voters }
}

// A configuration of these voters, in which the rest of the goal's members are learners.
fn with_others_as_learners(voters: Set<Id>, goal: Goal) -> Configuration {
  require not voters.is_empty()

  learners = goal.voters.union(goal.learners).difference(voters)
  Configuration { voters, outgoing: Set(), learners }
}

// Whether a group has exactly the goal's voters and learners, and has left the joint stage.
pub spec fn is_at(group: Configuration, goal: Goal) -> Bool {
  group.outgoing.size == 0 and group.voters == goal.voters and group.learners == goal.learners
}

// Whether both configurations need a majority of the very same set of voters.
pub spec fn shares_a_set(a: Configuration, b: Configuration) -> Bool {
  identical(a.voters, b.voters)
    or identical(a.voters, b.outgoing)
    or identical(a.outgoing, b.voters)
}

// If they do, no two separate parts of the group can each decide something.
pub proof fn quorums_overlap(a: Configuration, b: Configuration, in_a: Set<Id>, in_b: Set<Id>) {
  require shares_a_set(a, b)
  claim if a.has_quorum(in_a) and b.has_quorum(in_b) {
    any id in in_a { in_b.has(id) }
  }

  counts_overlap(a.voters.keys(), id => in_a.has(id), id => in_b.has(id))
  counts_overlap(a.outgoing.keys(), id => in_a.has(id), id => in_b.has(id))
}
