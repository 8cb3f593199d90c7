// A pretend replicated log, which only counts its entries.

import membership { Configuration, Id, Index, Time }

const entries_per_tick = 300
const ms_per_tick = 1000

pub data Machine { is_up: Bool = true, will_lead: Bool = true, held: Index = 0 }

pub type Cluster {
  pub readonly machines: Map<Id, Machine>,
  pub readonly leader: Id,
  pub readonly term_start: Index,
  pub readonly commit_index: Index,
  pub readonly now: Time,
  last_index: Index,
  configuration: Configuration,
  configured_at: Index,
  applied_index: Index,
}

// The first voter has just been elected, and has added an entry of its own to the log.
pub fn Cluster.new(voters: [Id], spares: [Id], entries: Index) -> Cluster {
  var machines = Map<Id, Machine>()
  for id in voters { machines[id] = Machine { held: entries } }
  for id in spares { machines[id] = Machine {} }
  Cluster {
    machines,
    leader: voters[0],
    term_start: entries + 1,
    commit_index: entries,
    now: 0,
    last_index: entries + 1,
    configuration: Configuration(voters),
    configured_at: 1,
    applied_index: entries,
  }
}

pub fn Cluster.latest_configuration(self) -> (Configuration, Index) {
  (@configuration, @configured_at)
}

pub fn Cluster.append_configuration(edit self, take configuration: Configuration) {
  @last_index += 1
  @configuration = configuration
  @configured_at = @last_index
}

// The configuration and its index, if it has committed since the last call.
pub fn Cluster.apply_committed(edit self) -> (Configuration, Index)? {
  is_new = @applied_index < @configured_at <= @commit_index
  @applied_index = @commit_index
  if is_new { @latest_configuration() } else { none }
}

// Sends each member that's up a batch of entries, and commits what a quorum holds. That takes a
// tick.
pub fn Cluster.replicate(edit self) {
  @now += ms_per_tick
  var progress = Map<Id, Index>()
  for id in @configuration.members() {
    edit machine = @machines[id]
    if machine.is_up {
      machine.held = min(machine.held + entries_per_tick, @last_index)
    }

    progress[id] = machine.held
  }

  index = @configuration.quorum_index(progress)
  if index >= @term_start { @commit_index = max(@commit_index, index) }
}

// Returns whether the successor won its election.
pub fn Cluster.transfer_leadership(edit self, successor: Str) -> Bool {
  if not @machines[successor].will_lead { return false }
  votes = Set.of(@machines.keys().filter(id => @machines[id].is_up))
  if not votes.has(successor) or not @configuration.has_quorum(votes) { return false }

  @machines[successor].held = @last_index
  @leader = successor
  @last_index += 1
  @term_start = @last_index
  true
}

pub fn Cluster.refuse_to_lead(edit self, id: Str) { @machines[id].will_lead = false }

pub fn Cluster.set_up(edit self, id: Str, is_up: Bool) {
  @machines[id].is_up = is_up
  Console.print("  ({id} {if is_up { "comes back" } else { "goes down" }})")
}
