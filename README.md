# membership

This Stet package replaces the machines of a consensus group safely. You bring the replicated log, name the members that you want, and report how each one is doing. It returns the next safe step, or the reason to wait. It does no input or output, and reads no clock.

A change takes at most three entries in your log:

1. The newcomers join as *learners*, which get the log and have no vote.
2. Once they've all caught up, the group enters the *joint stage*, in which every decision needs a majority of the old voters and a majority of the new. A leader that's departing hands over here.
3. The old voters are dropped.

## Replacing a voter

Add the package to your project with `stet add PATH/TO/THIS/FOLDER local/membership`. This program replaces c with d, in a pretend log where every entry commits at once.

```stet
import local/membership { Configuration, Coordinator, Goal }

fn main() {
  // a has just been elected, and has begun its term with entry 41.
  var coordinator = Coordinator("a", Configuration(["a", "b", "c"]), latest_at: 1, term_start: 41)
  var last_entry = 41
  goal = Goal(["a", "b", "d"])

  loop {
    // A real leader learns these from the answers to its heartbeats.
    coordinator.report_commit_index(last_entry)
    for id in coordinator.configuration.members() {
      coordinator.report_health(id, true)
      coordinator.report_progress(id, last_entry)
    }

    step = coordinator.next_step(goal)
    Console.print("{step}")
    match step {
      :propose(next) => {
        // Append it to the log, and report it once it has committed.
        last_entry += 1
        coordinator.report_committed(next, last_entry)
      }
      :hand_over(_) | :give_up(_) => {}  // a keeps its vote, so there's no handoff here.
      :wait(_) => {}                     // Ask again after the next reports.
      :done => return                    // Confirm that a still leads, and shut c down.
    }
  }
}
```

Save it as src/main.stet, and `stet run src/main.stet` prints this:

```text
propose voters a, b, c; learners d
propose voters a, b, c -> a, b, d
propose voters a, b, d
done
```

For a change with timing, an outage and a handoff that fails, run `stet run demo/main.stet` in this folder.

### The coordinator and the goal

A leader makes one `Coordinator(leader, latest, latest_at, term_start, max_lag: 100)` when it's elected, and drops it when it steps down. `latest` is the last configuration in its log, **committed or not**, and `latest_at` is its index. `term_start` is the index of the leader's own first entry. Entries count from 1.

A member is *caught up* if it has the current configuration's entry and an entry of this leader's, and is at most `max_lag` entries behind the commit index. Set that to what a follower can take in well within an election timeout. A member is *ready* if it's both healthy and caught up.

`Goal(voters, learners: [], leader: none)` names **every** member that should remain, so list any read replicas as its learners. You may change the goal at any time. To cancel a change, go back to the old voters.

### What to report

- Call `report_health(id, is_healthy)` when a member's health changes. Only the leader starts out healthy.
- Call `report_progress(id, index)` when you learn the last entry that a member shares with the leader.
- Call `report_commit_index(index)` when the commit index moves, and `report_committed(configuration, index)` when a configuration commits.
- Call `report_not_appended()` if the log refused a proposal, and never for one that's only slow to commit.
- Call `report_handoff_failed()` when you give up on a handoff yourself, usually after an election timeout. A departing leader then tries another member if it can.

### What to do with a step

Call `next_step(goal)` after any report, or on a timer. Carry out what it returns, since a step is only returned once. Steps, reasons and configurations all print as text.

| Step | What to do |
|-|-|
| `:propose(configuration)` | Append it to the log. |
| `:hand_over(id)` | Stop taking writes, send that member the rest of the log, and tell it to start an election. |
| `:give_up(id)` | End the handoff, and take writes again. |
| `:wait(reason)` | Do nothing yet. |
| `:done` | Shut down the members that the goal leaves out. |

**Before you act on `:done`, confirm that you're still the leader,** as you would for a read. A leader that has just been replaced can't tell from its health reports.

| Reason | What it means |
|-|-|
| `:new_leader` | The leader's first entry hasn't committed. |
| `:uncommitted_change` | The last configuration hasn't committed. |
| `:handing_over(id)` | A handoff is under way. |
| `:no_quorum(voters, unhealthy)` | The healthy members aren't a majority of that set. |
| `:unhealthy_learners(ids)` | These are due a vote, and aren't healthy. |
| `:catching_up(ids)` | These are too far behind to get a vote or to make up a quorum. |
| `:unexpected_change(index)` | A configuration was committed that this coordinator didn't propose. |

An unexpected change *stops* the coordinator, so make a new one from the log. The new one knows of no handoff, so **unless you use timing, end any handoff yourself, and take writes again.**

## What your log has to do

- Use a configuration as soon as it's appended, as in Raft, and send the log to all of its `members()`.
- Count votes with `configuration.has_quorum(ids)`, and find what may commit with `configuration.quorum_index(progress)`. Raft's rule still applies, that only an entry of the leader's own term is committed by counting.
- Append an entry at the start of each term, and no configuration that the coordinator didn't propose.
- Give every leader the same goal, for instance by keeping it in the log. A successor that has the old goal will undo the change.
- Let a member answer a request for its vote even if its own configuration doesn't yet make it a voter.
- Let any member that has a log stand for election, **even a learner**. If the leader is lost during a change, a learner may be the only one that can win. `has_quorum` leaves out its own vote, and its coordinator hands over to a voter.
- Give a machine that has lost its disk a **new name**, if it has ever had a vote or stood for election. That goes for one that you removed and wiped, too. Under its old name it could help a member that missed the change to start a second group.

A member that's left out runs until `:done` and hears nothing, so it keeps standing for election. To keep it from deposing the leader, do all four of these:

1. **Ignore a request for a vote while you have a leader:** don't answer it, and don't take its term. That goes for the leader itself, and for any machine, even a learner, that has heard from a leader within the shortest election timeout. A later term in any other message counts as usual.
2. **Mark the requests of the one election that `:hand_over` starts,** and handle those as usual, even while you have a leader.
3. **As a candidate, ask only the voters of your own configuration,** both sets in the joint stage. A machine that's left out would answer with its later term.
4. **As the leader, step down if no quorum has answered you for the longest election timeout,** counting yourself, and the votes that elected you. Otherwise the few that you still reach would ignore the candidates that need them.

A `Configuration` and a `Goal` can be stored as JSON or bytes, and are checked when they're read. **Read a goal's JSON with `json.decode_strict<Goal>(text)`.** The ordinary `json.decode` and `json.try_decode` skip unknown fields, so they would take a configuration for a goal, and read a goal whose `leader` is misspelled as naming nobody.

## Timing (optional)

Without timing, one good report gets a learner its vote, a member stays healthy until you say otherwise, and a failed handoff is tried again at once. To turn it on, make the coordinator with `Coordinator.with_timing(leader, latest, latest_at, term_start, now, timing, max_lag: 100)`. Then call `report_time(now)` **before** the other reports and before you ask for a step, and report each member's health at every heartbeat.

Times and settings are whole milliseconds. An earlier time is ignored, so **use a monotonic clock**. After a jump back, or one wrong time far ahead, the coordinator's time stands still until yours passes it.

`Timing()` has these defaults, and `Timing(steady_time: 30_000)` changes one. It fails with `:below_one(setting)` for a setting below 1, and with `:patience_too_short` unless `patience` is longer than `steady_time`.

| Setting | Default | What it does |
|-|-:|-|
| `silence` | 2,000 | A member other than the leader is unhealthy this long after it was last reported healthy. |
| `steady_time` | 10,000 | A learner only gets a vote while it's *steady*, which is ready for this long without a break. |
| `patience` | 600,000 | A learner that has been due a vote for this long is *overdue*, if the joint stage is next and it isn't steady. |
| `handoff_limit` | 1,000 | A successor has this long to take over. |
| `rest` | 5,000 | After a handoff fails, no other starts for this long. |

When a handoff reaches its limit, or the coordinator stops during one, the next step is `:give_up`. That counts as the handoff's failure, so you needn't report it. The rest doubles with each further failure, up to eight times the setting.

Timing adds three reasons to wait:

- `:not_steady(ids, until)` means that these newcomers are all that holds up the joint stage. Without a break, they'll all be steady at that time.
- `:overdue(learners)` is only a warning, and a learner that becomes steady still gets its vote. It maps each name to a `Standing { is_healthy, entries_behind, unbroken_since }`. The last is since when the learner has been ready without a break, or `none` if it isn't ready.
- `:resting(until)` means that the rest is all that holds up the next handoff.

A new coordinator starts all of these times afresh. So a group whose leader changes more often than the steady time gives nobody a vote, and calls nobody overdue.

**If your log commits in batches,** set `max_lag` to at least the largest batch, times the number of batches that may commit while a healthy learner has yet to confirm one. Otherwise a learner that confirms even 1 ms after the quorum has a break each time, and you'd see it overdue with an `unbroken_since` that keeps moving. If that lag is too much for a follower, make the batches smaller.

## Choosing the leader (optional)

A goal can name the voter that should lead, which takes no entry in the log. Naming anyone else fails with `:leader_not_a_voter(id)`. To move leadership off a before you reboot it:

1. Give `Goal(["a", "b", "c"], leader: "c")` to every member, **before** a hands over. If c still has a goal that names a, it hands back.
2. Carry out a's steps, and wait for c's `:done`.
3. Check that the group can spare a, with `configuration.has_quorum(ids)` of the other members that are ready. `:done` doesn't say that, since a may be part of its quorum.
4. Reboot a. Afterward, drop the name, or keep it to have leadership return to c after any election.

A leader that keeps its vote finishes any change of members first, and then hands over to the named member and no other. That adds two reasons to wait:

- `:unfit_to_lead(id, unfitness)` means that the member is `:unhealthy`, or else `:behind`. You can wait, or name another.
- `:not_taken_over(id)` means that it looks fit, but three such handoffs to it have failed. To try again, ask once with a goal that names another leader or none. Each new coordinator also has three tries.

A leader that's losing its vote, or has none, prefers the named member but doesn't wait for it. If someone else takes over, that one hands on at the end.

## Upgrading

If you're upgrading from a version in which goals couldn't name a leader, your stored goals read as naming nobody. There are two things to do:

- **Upgrade every member before you share a goal that this version wrote.** The earlier version ignores the name in JSON, and refuses the bytes, even of a goal that names nobody.
- If your program had accepted a saved type that holds a `Goal`, it won't build until you run `stet accept src/main.stet saved:same`. The error is `old-bytes: Stet can't compare the saved types`.

## What's proved

These hold for one coordinator of any group, whatever calls you make.

**The group can't split.** Any quorum before a proposal shares a member with any quorum after it, and the voters only change through the joint stage. `has_quorum` and `quorum_index` count exactly a majority of each set of voters.

**A step needs ready members.** They're a quorum both before and after any proposal, and at any handoff or `:done`. Whoever gains a vote is a ready learner.

**Steps come one at a time.** A new coordinator takes none until its first entry and its configuration have committed. None follows a proposal until you report it committed or not appended, and replaying old entries doesn't end it. None follows a handoff until it's given up or you report it failed. After an unexpected change, every answer is `:unexpected_change`, apart from at most one `:give_up`.

**A leader never proposes to lose its vote.** It only hands over if it has no vote, would lose it in the next configuration, or has finished the change and another is named. The successor is a ready voter that the next configuration keeps, and a departing leader chooses it in the order that NOTES.md gives.

**Nothing waits without cause.** A step is taken whenever these rules allow it, so a read replica that's down or behind never holds one up. A reason is true, and only blames members that are at fault and have a vote or are due one. No goal is more than three configurations away, and each of them includes everyone that the goal names, and no other learner. `:done` only comes once the goal is committed, from a leader that's one of its voters.

**Only the named leader says `:done`,** if there is one. At any one asking, a name only changes who succeeds a departing leader, and what comes in place of `:done`, though a handoff or a rest that it causes can delay later steps. There are at most three handoffs in place of `:done` while the same member stays named. `:unfit_to_lead` and `:not_taken_over` come exactly as described.

**Timing is kept.** Nobody gets a vote before a whole steady time without a break, and no handoff starts during a rest. A handoff is never forgotten with your writes stopped. Silence, `:give_up`, `:overdue` and `:resting` come exactly as described here and in NOTES.md, the times and numbers in a reason are exact, and what's said of an overdue learner always shows a fault.

**Inputs are checked.** `Configuration` and `Goal` accept exactly the lists that have a voter, repeat no name, and have no learner that votes, so long as any named leader is a voter. `Timing` accepts exactly the settings described. A goal reads back from JSON and from bytes equal to itself, and `next_step` never panics.

The proofs don't cover your log or its elections, or what passes from one leader to the next. Nothing can check that your reports are true, or that every leader has the same goal. The coordinator also can't tell its pending proposal from an equal configuration that something else appended since.

## What's only tested

- **A whole group stays safe across leaders, and reaches its goal once the faults end.** tests/raft/ runs the package in a small Raft of six machines, with timing and without, through partitions, crashes, wrong reports, changing goals, lost disks and unreliable messages. It also checks that during a change, somebody could be elected without any one machine that the quorums can spare.
- **A healthy group reaches its goal while the members that it leaves out keep running.** tests/raft/elections.tests adds election timers and the four rules about them. Only a handoff changes a working leader there, unless a machine that was left out is taken back, which may cost an election.
- **The timing rules together give the answers described here.** tests/timing_model.tests compares them with a model that remembers every millisecond.
- Tests show which reason is given when several are true, apart from those proved above, and that mending the members that the reasons name clears the way.
- Tests also cover which error a bad list or setting gets, the defaults, the text, JSON and bytes forms, the strict reader, and goals that an earlier version stored.

A panic at run time checks that indexes aren't negative, that `term_start` is at least 1, and that `max_lag` is from 0 to 2^56.
