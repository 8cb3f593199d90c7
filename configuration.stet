// Who belongs to a group, and which of them make a quorum.

part goal

import bytes { Bytes }
import json { Json }

// A member's name. Names are compared byte for byte.
pub type Id = Text

// A position in the log. The first entry is 1, so 0 stands for an empty log.
pub type Index = Int where it >= 0

// The members of a group, as an entry of its log records them.
pub type Configuration {
  // In the joint stage, these are the new voters.
  pub readonly voters: Set<Id>,
  // The old voters in the joint stage, including those that stay. Otherwise it's empty.
  pub readonly outgoing: Set<Id>,
  // These receive the log, and have no vote.
  pub readonly learners: Set<Id>,
}
  claim not @voters.is_empty(), "must have a voter"
  claim every id in @learners { not @voters.has(id) and not @outgoing.has(id) },
    "can't have a learner that votes"

pub Configuration is Equal
pub Configuration is Json, Bytes

// Why some names don't describe a group or a goal.
pub type Invalid = no_voters | listed_twice(Id) | leader_not_a_voter(Id)

pub Invalid is Shown {
  fn text(self) -> Text {
    match self {
      :no_voters => "a group needs at least one voter"
      :listed_twice(id) => "{id} is listed twice"
      :leader_not_a_voter(id) => "{id} can't lead, since it isn't one of the goal's voters"
    }
  }
}

// Give `outgoing` only to rebuild a joint configuration from a format of your own.
pub fn Configuration.new(voters: [Id], learners: [Id] = [], outgoing: [Id] = []) -> Configuration
    fails Invalid {
  claim succeeds == describes_a_group(voters, learners, outgoing)
  claim if succeeds {
    every id: Id {
      result.voters.has(id) == voters.has(id)
        and result.outgoing.has(id) == outgoing.has(id)
        and result.learners.has(id) == learners.has(id)
    }
  }

  if voters.is_empty() { fail :no_voters }
  new_set = set_of(voters)
  old_set = set_of(outgoing)
  if learners.first_where(id => new_set.has(id) or old_set.has(id)) is some(id) {
    fail :listed_twice(id)
  }

  Configuration { voters: new_set, outgoing: old_set, learners: set_of(learners) }
}

// A repeated name is refused, since it's likely a slip that would leave the group a member short.
fn set_of(ids: [Id]) -> Set<Id> fails Invalid {
  claim succeeds == has_no_repeats(ids)
  claim if succeeds {
    every id: Id { result.has(id) == ids.has(id) }
  }

  var set = Set<Id>()
  for at, id in ids {
    invariant every other: Id { set.has(other) == ids[..at].has(other) }

    if not set.add(id) { fail :listed_twice(id) }
  }

  set
}

// There's a voter, no list repeats a name, and no learner is a voter too.
pub spec fn describes_a_group(voters: [Id], learners: [Id], outgoing: [Id]) -> Bool {
  voters.size > 0
    and has_no_repeats(voters)
    and has_no_repeats(learners)
    and has_no_repeats(outgoing)
    and every id in learners { not voters.has(id) and not outgoing.has(id) }
}

pub spec fn has_no_repeats(ids: [Id]) -> Bool {
  every later in 0..ids.size {
    every earlier in 0..later { ids[earlier] != ids[later] }
  }
}

pub fn Configuration.is_joint(self) -> Bool {
  claim result == (@outgoing.size > 0)

  not @outgoing.is_empty()
}

// Whether a member has a vote, in either set.
pub fn Configuration.is_voter(self, id: Str) -> Bool {
  claim result == @voters.union(@outgoing).has(id)

  @voters.has(id) or @outgoing.has(id)
}

// Everyone that the leader has to send its log to.
pub fn Configuration.members(self) -> Set<Id> {
  claim every id: Id { result.has(id) == (@is_voter(id) or @learners.has(id)) }

  @voters.union(@outgoing).union(@learners)
}

// Whether these members can decide something, such as an election. Learners and strangers among
// them count for nothing.
pub fn Configuration.has_quorum(self, agreeing: Set<Id>) -> Bool {
  claim result
    == (2 * @voters.count(id => agreeing.has(id)) > @voters.size
      and (@outgoing.size == 0 or 2 * @outgoing.count(id => agreeing.has(id)) > @outgoing.size))

  @set_without_majority(agreeing) is none
}

// A set of voters in which these members aren't a majority, if there is one.
internal fn Configuration.set_without_majority(self, agreeing: Set<Id>) -> read Set<Id>? {
  if @is_joint() and not has_majority(@outgoing, agreeing) { return @outgoing }
  if not has_majority(@voters, agreeing) { return @voters }
  none
}

fn has_majority(voters: Set<Id>, agreeing: Set<Id>) -> Bool {
  voters.count(id => agreeing.has(id)) > voters.size / 2
}

pub proof fn all_are_a_quorum(configuration: Configuration, agreeing: Set<Id>) {
  require every id: Id {
    if configuration.is_voter(id) { agreeing.has(id) }
  }

  claim configuration.has_quorum(agreeing)
}

// A quorum is still one when others join it.
pub proof fn more_is_a_quorum(configuration: Configuration, fewer: Set<Id>, more: Set<Id>) {
  require every id in fewer { more.has(id) }
  claim if configuration.has_quorum(fewer) { configuration.has_quorum(more) }
}

// The last entry that a quorum holds, given the last one that each member holds. A member that's
// left out holds none.
pub fn Configuration.quorum_index(self, progress: Map<Id, Index>) -> Index {
  claim every index: Index {
    (index <= result)
      == (most_hold(@voters, progress, index)
        and (@outgoing.size == 0 or most_hold(@outgoing, progress, index)))
  }

  index = majority_index(@voters, progress)
  if @is_joint() { min(index, majority_index(@outgoing, progress)) } else { index }
}

fn majority_index(voters: Set<Id>, progress: Map<Id, Index>) -> Index {
  require not voters.is_empty()
  claim every index: Index { (index <= result) == most_hold(voters, progress, index) }

  var rising = voters.keys().map(id => progress.get(id) else 0)
  spec held = rising
  rising.sort()
  middle = (rising.size - 1) / 2
  prove every index: Index {
    (index <= rising[middle]) == most_hold(voters, progress, index)
  } by {
    count_from(rising, middle, index)
    prove rising.count(last => last >= index) == held.count(last => last >= index)
  }

  rising[middle]
}

// In a sorted list, one item tells how many of them reach a mark.
proof fn count_from(rising: [Int], at: Int, mark: Int) {
  require rising.is_sorted(), 0 <= at < rising.size
  claim (rising[at] >= mark) == (rising.count(item => item >= mark) >= rising.size - at)

  // If this item reaches the mark, so does each one after it.
  if rising[at] >= mark {
    prove rising[at..].count(item => item >= mark) == rising.size - at
  }
}

// Whether more than half of these voters hold the entry at this index.
pub spec fn most_hold(voters: Set<Id>, progress: Map<Id, Index>, index: Int) -> Bool {
  2 * voters.keys().count(id => (progress.get(id) else 0) >= index) > voters.size
}

pub Configuration is Shown {
  fn text(self) -> Text {
    var text = "voters "
    if @is_joint() { text.add("{listed(@outgoing)} -> ") }
    text.add(listed(@voters))
    if not @learners.is_empty() { text.add("; learners {listed(@learners)}") }
    text
  }
}

internal fn listed(ids: Set<Id>) -> Text { ids.keys().sorted().join(", ") }
