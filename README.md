# membership

A Stet package that steers a consensus group from its current voters to a desired set. You bring the replicated log, and report each member's progress and health, and what has committed. It returns the next safe step, or the reason to wait. It does no input or output, and reads no clock, though you can [tell it the time](#timing).

A change takes at most three entries in your log:

1. The newcomers join as learners, which get the log and have no vote.
2. Once they've all caught up, the group enters the joint stage, in which every decision needs a majority of the old voters and a majority of the new. A leader that's departing hands over here.
3. The old voters are dropped.

A goal can also say [who should lead](#choosing-the-leader), which takes no entry.

## Start

Add it to your project with `stet add PATH/TO/THIS/FOLDER local/membership`.

```stet
import local/membership { Configuration, Coordinator, Goal }

fn main() {
  // a has just been elected, and has begun its term with entry 41.
  var coordinator = Coordinator("a", Configuration(["a", "b", "c"]), latest_at: 1, term_start: 41)
  goal = Goal(["a", "b", "d"])

  coordinator.report_health("b", true)
  coordinator.report_progress("b", 41)
  coordinator.report_commit_index(41)

  match coordinator.next_step(goal) {
    :propose(next) => Console.print("append to the log: {next}")
    :hand_over(id) => Console.print("transfer leadership to {id}")
    :give_up(id) => Console.print("stop the transfer to {id}, and take writes again")
    :wait(reason) => Console.print("{reason}")
    :done => Console.print("confirm that a still leads, and shut c down")
  }
}
```

This prints `append to the log: voters a, b, c; learners d`. For a whole change, with timing, an outage and a handoff that fails, see demo/main.stet, which `stet run demo/main.stet` runs.

## Calls

A leader makes one `Coordinator` when it's elected, and drops it when it steps down.

| Call | When |
|-|-|
| `Coordinator(leader, latest, latest_at, term_start, max_lag: 100)` | On election. `latest` is the last configuration in the leader's log, **committed or not**, and `latest_at` is its index. `term_start` is the index of the leader's own first entry. Entries count from 1. |
| `Coordinator.with_timing(leader, latest, latest_at, term_start, now, timing, max_lag: 100)` | The same, for one that keeps time. |
| `report_time(now)` | With timing, **before** the other reports and before you ask for a step. Without timing it does nothing. |
| `report_health(id, is_healthy)` | When a member's health changes, and with timing, at every heartbeat. Only the leader starts out healthy. |
| `report_progress(id, index)` | When you learn the last entry that a member shares with the leader. |
| `report_commit_index(index)` | When the commit index moves. |
| `report_committed(configuration, index)` | When a configuration commits. |
| `report_not_appended()` | If the log refused a proposal. Never for one that's only slow to commit. |
| `report_handoff_failed()` | When you give up on a handoff yourself, usually after an election timeout. There's no need after `:give_up`. During a change, the next one goes to another member if it can. |
| `next_step(goal)` | After any report, or on a timer. Carry out what it returns, since a step is only returned once. |

`Goal(voters, learners: [], leader: none)` names **every** member that should remain, so list any read replicas as its learners. It fails with `:leader_not_a_voter(id)` if `leader` isn't one of its voters. You may change the goal at any time. To cancel a change, go back to the old voters.

A member is *caught up* if it has the current configuration's entry and an entry of this leader's, and is at most `max_lag` entries behind the commit index. Set that to what a follower can take in well within an election timeout.

**If your log commits in batches,** set `max_lag` to at least the largest batch, times the number of batches that may commit while a healthy learner has yet to confirm one. With timing, a learner that confirms a batch of more than `max_lag` entries even 1 ms after the quorum has a break each time, and may never get its vote. You'd see an overdue learner whose `unbroken_since` keeps moving. If a follower couldn't take in that many entries well within an election timeout, make the batches smaller.

| Step | What to do |
|-|-|
| `:propose(configuration)` | Append it to the log. |
| `:hand_over(id)` | Stop taking writes, send that member the rest of the log, and tell it to start an election, [marked as a handoff](#what-your-log-has-to-do). |
| `:give_up(id)` | Only with timing. The handoff to that member has lasted its limit, or the coordinator has stopped. End the handoff, and take writes again. |
| `:wait(reason)` | Nothing yet. |
| `:done` | The goal is committed, and names this leader or none. Confirm that you're still the leader, as you would for a read, and then shut down the members that it leaves out. A leader that has just been replaced can't tell from its health reports. |

| Reason | What it means |
|-|-|
| `:new_leader` | The leader's first entry hasn't committed. |
| `:uncommitted_change` | The last configuration hasn't committed. |
| `:handing_over(id)` | A handoff is under way. |
| `:no_quorum(voters, unhealthy)` | The healthy members aren't a majority of that set. |
| `:unhealthy_learners(ids)` | These are due a vote, and aren't healthy. |
| `:catching_up(ids)` | These are too far behind to get a vote or to make up a quorum. |
| `:not_steady(ids, until)` | Only with timing. These newcomers are all that holds up the joint stage, and without a break they'll all be steady at that time. |
| `:overdue(learners)` | Only with timing. These have been due a vote for too long. It maps each name to a `Standing { is_healthy, entries_behind, unbroken_since }`. For one that's healthy and caught up, the last is since when it has been so without a break, and otherwise it's `none`. |
| `:resting(until)` | Only with timing. The rest after a failed handoff is all that holds up the next one. |
| `:unfit_to_lead(id, unfitness)` | All that's left is for the goal's leader to take over, and it's `:unhealthy` or `:behind` (`:unhealthy`, if both). |
| `:not_taken_over(id)` | All that's left is for the goal's leader to take over, and though it looks fit, three handoffs to it have failed. To try again, ask once with a goal that names another leader or none. |
| `:unexpected_change(index)` | A configuration was committed that this coordinator didn't propose. Make a new coordinator from the log, which knows of no handoff. With timing, one that was under way has been given up by now. **Without timing, end it yourself, and take writes again.** |

Steps, reasons and configurations print as text. A `Configuration` and a `Goal` can be written as JSON or bytes, and are checked when they're read. Read a goal's JSON like this, which fails on an unknown field:

```stet
import json

goal = json.decode_strict<Goal>(text)
```

The ordinary `json.decode` and `json.try_decode` **skip unknown fields**. They would take a configuration's JSON for a goal, and read a goal whose `leader` is misspelled as naming nobody.

## Choosing the leader

To move leadership off a before you reboot it, keep the same members and name another voter. Nobody loses a vote.

```stet
goal = Goal(["a", "b", "c"], leader: "c")

coordinator.next_step(goal)  // On a, this is :hand_over("c").
successor.next_step(goal)    // On c, this is :done once its first entry has committed.
```

1. Give that goal to every member, **before** a hands over. If c still has a goal that names a, it hands back.
2. Carry out a's steps. If c is unhealthy or behind, the reason is `:unfit_to_lead`, and you can wait or name b. If three handoffs to c fail, it's `:not_taken_over`.
3. Wait for `:done`, which only c's coordinator says, and confirm that c still leads.
4. Check that the group can spare a, with `configuration.has_quorum(ids)` of the other members that are up and caught up. `:done` doesn't say that, since a may be part of its quorum.
5. Reboot a. Afterward, drop the name, or keep it to have leadership return to c after any election.

The name also works with a change of members:

- **A leader that keeps its vote** finishes the change first. It then hands over to the named member and no other, at most three times. The count starts again when you ask with a goal that doesn't name that member as the leader, whatever the answer, and with each new coordinator. With timing, the limit and the rest apply as they do to any handoff.
- **A leader that's losing its vote, or has none,** prefers the named member, if that's a voter that stays. If the member is unhealthy or behind, or it's another's turn after a failed handoff, someone else takes over and hands on to it at the end. These handoffs have no limit on their number, and don't count toward the three.
- **You can change or drop the name at any asking.** A handoff that's under way still lasts until it fails or is given up.

The name is kept in JSON and bytes, and goals that were stored before there were names read as naming nobody. **Upgrade every member before you share a goal that this version wrote.** An earlier version ignores the name in JSON, and refuses the bytes, even of a goal that names nobody.

## Timing

Without timing, one good report gets a learner its vote, a member stays healthy until you say otherwise, and a failed handoff is tried again at once. To turn it on, give the coordinator the time and a `Timing`:

```stet
timing = Timing(steady_time: 30_000)
var coordinator = Coordinator.with_timing("a", latest, latest_at, term_start, now, timing)

// On each heartbeat, and on a timer:
coordinator.report_time(now)
coordinator.report_health("b", true)
coordinator.report_progress("b", 41)
step = coordinator.next_step(goal)
```

Times and settings are whole milliseconds. Everything happens at the latest time reported, and a span is over once exactly its length has passed. An earlier time is ignored, so use a monotonic clock: after a jump back, or one wrong time far ahead, the coordinator's time stands still until yours passes it.

| Setting | Default | What it does |
|-|-:|-|
| `silence` | 2,000 | This long after a member was last reported healthy, it's unhealthy for every purpose, until it's reported healthy again. Progress reports don't renew it. The leader's own health never runs out. |
| `steady_time` | 10,000 | A learner only gets a vote while it's *steady*: healthy and caught up for this long without a break. |
| `patience` | 600,000 | A learner that has been due a vote for this long is *overdue*, if the joint stage is next and it isn't steady. |
| `handoff_limit` | 1,000 | Once a handoff has lasted this long, or the coordinator has stopped, the next step is `:give_up`. That's returned once, needs no quorum, and counts as the handoff's failure. |
| `rest` | 5,000 | After a handoff is given up or reported failed, no other starts for this long. It doubles with each further failure, up to eight times the setting, and holds up no other step. |

`Timing` fails with `:below_one(setting)` for a setting below 1, and with `:patience_too_short` unless `patience` is longer than `steady_time`. There's no upper limit, so the `until` in a reason is an `i128`.

- **Steady time** counts while a member is a learner in the configuration that the coordinator was given or last saw committed, whatever the goal. Being unhealthy, however briefly, is a break. Being behind is one only if the time moves on meanwhile, so you may report the commit index before progress.
- **Patience** starts when you first ask for a step while a learner is due a vote, and is forgotten if you ask while it isn't. `:overdue` comes before every other reason about members, unless the present voters lack a healthy majority. It's only a warning, and a learner that becomes steady still gets its vote.
- **Time never ends a pending proposal** or restarts a stopped coordinator.
- **A new coordinator starts all of these afresh.** So a group whose leader changes more often than the steady time gives nobody a vote, and calls nobody overdue.

## What your log has to do

- Use a configuration as soon as it's appended, as in Raft, and send the log to all of its `members()`.
- Count votes with `configuration.has_quorum(ids)`, and find what may commit with `configuration.quorum_index(progress)`. Raft's rule still applies, that only an entry of the leader's own term is committed by counting.
- Let a member answer a request for its vote even if its own configuration doesn't yet make it a voter.
- Let any member that has a log stand for election, **even a learner**. If the leader is lost during a change, a learner may be the only one that can win. `has_quorum` leaves out its own vote, and its coordinator hands over to a voter.
- Keep a member that's left out from deposing the leader. It runs until `:done` and hears nothing, so it keeps standing for election. Do all four of these:
  1. **Ignore a request for a vote while you have a leader:** don't answer it, and don't take its term. That goes for the leader itself, and for any machine, even a learner, that has heard from a leader within the shortest election timeout. A later term in any other message counts as usual.
  2. **Mark the requests of the one election that `:hand_over` starts,** and handle those as usual, even while you have a leader.
  3. **As a candidate, ask only the voters of your own configuration,** both sets in the joint stage. A machine that's left out would answer with its later term.
  4. **As the leader, step down if no quorum has answered you for the longest election timeout,** counting yourself, and the votes that elected you. Otherwise the few that you still reach would ignore the candidates that need them.
- Append an entry at the start of each term, and no configuration that the coordinator didn't propose.
- Give a machine that has lost its disk a **new name**, if it has ever had a vote or stood for election. That goes for one that you removed and wiped, too. Under its old name it could help a member that missed the change to start a second group.
- Give every leader the same goal, for instance by keeping it in the log. A successor that has the old goal will undo the change.

## What's proved

These hold for one coordinator of any group, with timing or without, given what you've reported. A member is *ready* if it's healthy and caught up.

**Quorums**
- Any quorum of the configuration before a proposal shares a member with any quorum of the proposed one. The voters only change through the joint stage.
- `has_quorum` and `quorum_index` count exactly a majority of the voters, and in the joint stage a majority of each set.
- A proposal is only made if the ready members are a quorum both before it and after it, and a handoff or `:done` only if they're a quorum now.
- Whoever gains a vote is a learner that's ready.

**One step at a time**
- After a proposal there's no further step until you report it not appended, or committed at an entry beyond the commit index that it was made at. Replaying old entries doesn't end it.
- After a handoff there's no further step until you report it failed, except `:give_up` once it has lasted the limit or the coordinator has stopped.
- A new coordinator takes no step until its first entry and the configuration that it was given have committed.
- If you report a committed configuration that's neither the pending proposal, the current entry nor an earlier one, the coordinator stops, and answers `:unexpected_change` for good. With timing, a handoff that's under way is given up first, once, unless you've reported it failed.

**Handoffs**
- A leader never proposes to lose its vote. It only hands over if it has no vote, would lose it in the next configuration, or has finished the change and isn't the named leader.
- The successor is a ready voter that the next configuration keeps. A leader that keeps its vote only hands over to the named leader. Any other chooses in the order that NOTES.md gives.

**A named leader**
- When a goal names a leader, only that member's coordinator says `:done`.
- At any one asking, the name only changes who succeeds a departing leader, and what comes in place of `:done`. It can still delay later steps: they wait for a handoff to the named member, and if that fails, the next handoff waits out the rest.
- In place of `:done`, a leader that isn't the named member hands over to it, after any rest, unless it has done so three times. If that member isn't ready, and only then, the reason is `:unfit_to_lead`, with what's wrong.
- Whatever calls you make, there are at most three handoffs in place of `:done` while the same member stays named. The reason is `:not_taken_over` exactly when a fourth, or the rest before it, would be next.
- A goal reads back from JSON and from bytes equal to itself.

**Progress**
- A step is taken whenever the rules above, and those for timing below, allow it. So a member that's down or behind only holds one up if a quorum needs it, it's a learner that's due a vote, or it's the named leader and the change is finished.
- No goal is more than three configurations away. Each of them includes everyone that the goal names, and no other learner. `members()` is exactly the voters of both sets and the learners.
- `:done` is returned exactly when the goal is committed, no step is under way, the coordinator hasn't stopped, the leader is a voter that has committed an entry of its own, the goal names that leader or none, and the ready members are a quorum.
- A reason for waiting is true. One about members names at least one, and only those that are at fault and have a vote or are due one.

**Timing**
- Whatever calls you make, a member only gets a vote after a whole steady time without a break. A break is being unhealthy, silent or not a learner, or being behind as the time moves on, and nothing else is one.
- Whatever calls you make, no handoff starts during a rest, which doubles as described.
- Time takes a member's health exactly when its silence ends, and never takes the leader's.
- `:give_up` is returned exactly when a handoff that's under way has lasted the limit, or the coordinator has stopped during it. It names the successor, and counts as one failure.
- Whatever calls you make, a handoff is never forgotten with your writes stopped. Until you report it failed, every answer is `:give_up` or, within the limit, `:handing_over`.
- `:overdue` is returned exactly when a learner is overdue, the present voters have a healthy majority, and none of `:new_leader`, `:uncommitted_change`, `:handing_over` and `:unexpected_change` applies. It names just the overdue learners, with the right numbers, and for one that's ready, the time of its last break. So each is shown as unhealthy, behind, or ready for less than the steady time. The times in `:not_steady` and `:resting` are exact.
- If the voters and newcomers are all ready, and none of those four reasons applies, the group only waits out a steady time or a rest, or for a named leader that hasn't taken over.
- Time never ends a pending proposal or restarts a stopped coordinator. A time that isn't later, or that's reported without timing, changes nothing.
- `Timing` accepts exactly the settings described above.

`next_step` never panics. `Configuration` and `Goal` accept exactly the lists that have a voter, repeat no name, and have no learner that votes, so long as any leader that's named is one of the voters.

**Where the proofs stop.** They don't cover your log or its elections, or what passes from one leader to the next. Nothing can check that your reports are true, that every leader is given the same goal, or that the leader hasn't been replaced since you made the reports. A proposal is recognized by its members and an index beyond that commit index, so the coordinator can't tell it from an equal configuration that something else appended there.

## What's only tested

- That a whole group stays safe across leaders, and reaches its goal once the faults end. tests/raft.tests runs the package in a small Raft of six machines. It has partitions, leaders that crash, wrong health reports, changing goals, named leaders, refused proposals, commits that are reported late or twice, messages that are lost, repeated or delayed, and learners that lose their disks. It runs both with timing and without. It also checks that during a change, somebody could be elected without any one machine that the quorums can spare.
- That a healthy group reaches its goal while the members that it leaves out keep running. tests/elections.tests gives that Raft election timers and the four rules about them, and draws groups and changing goals. Only a handoff changes the leader there, unless a machine that was left out is taken back, which may cost an election. It also checks that a lost leader is replaced, by a learner if need be.
- That the timing rules together give the answers described here. tests/timing_model.tests compares them with a model that remembers every millisecond.
- Which reason is given when several are true, apart from `:overdue`, `:resting`, `:unfit_to_lead` and `:not_taken_over`, and that mending the members that the reasons name clears the way.
- Which error a bad list of names or a bad setting gets, the defaults of `max_lag` and the settings, the text, JSON and bytes forms, what `json.decode_strict` accepts and refuses, and that goals stored by an earlier version still read.

That indexes aren't negative, that `term_start` is at least 1, and that `max_lag` is from 0 to 2^56, is checked at run time, by a panic.
