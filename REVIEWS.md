# Reviews

The ticket "Five faults that stall a change or stop my writes" has since dealt with the bug below, with gaps 1, 2, 8, 11 and 12, and with the changes of leader in gap 10.

## 2027-01-07, second review, at 85b6fab

**One bug found.**

### Bug: with timing, a healthy group that drops a learner while it adds a voter never finishes
**Input.** a leads voters a, b, c and learner e, with `Timing()`. The goal is voters a, b, d. Every machine is up and no message is lost. The log is the Raft of tests/raft.tests, which does what the README's "What your log has to do" asks, with election timers added:
- Every 100 ms, the leader sends its log to `members()`, reports their health and progress, and carries out the next step.
- A machine that has a log stands for election when it hasn't heard from a leader for 1 to 2 s. It asks the voters of its own configuration.
- No machine is shut down before `:done`, as the README says.

**The right answer** is `:done` after about 10 s, the steady time. Rule 7 of NOTES.md says that a healthy, caught-up group ends with the members that were asked for.

**What it did.** The first proposal is `voters a, b, c; learners d`. From then on e hears nothing, and keeps standing for election, which deposes the leader each time. In 10 runs of an hour each, d never got its vote, and there were about 1,600 leaders a run. The reason kept going back to `:not_steady`, and was never `:overdue`. The README warns that frequent changes of leader give nobody a vote, but here they come from following its own steps.

It also happens without a learner to drop. From voters a, b, c, ask for a, b, d, and once the joint stage is proposed, ask for a, b, f. Then c is the one that's left running, and none of 10 runs finished, even if only voters could stand.

For comparison, the first input finished in all 10 runs, within 10.4 s, after any one of these changes:
- The goal keeps e, or e is shut down at the start.
- There's no timing.
- Learners don't stand for election, which the README forbids.
- A member ignores a request for its vote while it's hearing from a leader. Many Rafts do that, and the README doesn't ask for it. The second input then finished too.

### What else was tried
- 2.5 million askings among random reports, with timing and without, against the version before named leaders. With goals that name nobody, every answer was the same.
- Every change of one byte in a stored configuration and goal, configurations in odd JSON, and reading each type as the other. No damaged value lost a member or its leader.
- From a separate program: copying a coordinator, and building or editing a goal, a configuration or a `Timing` without its checks. None compiles. A program that uses the package passes `stet release`.
- Asking for a step after each member's heartbeat, with timing. A round took 1.5 ms for 100 read replicas, 0.13 s for 1,000 and 11 s for 10,000.

### Gaps for the owner to decide
Each was seen. They're numbered on from the first review's.

10. **A named leader that's down keeps removed voters running.** From voters a, b, c, d, with d down and no timing, ask for a, b, d with leader d. The members are committed, but the answer is `:unfit_to_lead`, so nothing says to shut c down. In the log above, c then caused about 1,150 changes of leader an hour. Without the name, `:done` came in 0.3 s.
11. **A learner that's 1 ms slower than the quorum may never get its vote.** Once a second, commit a batch of 101 entries, and report d's progress 1 ms after the commit index. After an hour the reason is `overdue for a vote: d (healthy, 0 entries behind)`, which doesn't say what's wrong. With batches of 100 it gets its vote in 10 s. The ticket asks for this rule, but the README's advice on `max_lag` doesn't mention batches.
12. **A configuration's JSON reads as a goal.** The joint stage a, b, c -> c, d, e reads without an error as the goal c, d, e. That could mislead a program that keeps both in its log, as the README suggests. The bytes are refused.

## 2027-01-07, at 525e503

**No bug found.**

### What was tried
- 200,000 whole changes among five machines, from a random configuration (joint ones too), leader and goal, with timing and without. In half of them, members could be down or unwilling to lead. Every group without such a fault reached its goal and its named leader in at most three entries and two handoffs, and no proposal lacked a quorum of the members that were up.
- Reports that are early or unexpected, a stop during a handoff, a clock that jumps, and the smallest and largest times and settings.
- Goals in JSON with missing, null, repeated and misspelled fields and odd names, and in bytes cut short at every length.
- A separate program that added the package as it was before named leaders, stored goals inside its own lists, maps and records, and then upgraded. They all read back, in JSON and in bytes.
- Replacing every voter, in a built program. That took 0.1 s for 10,000 voters, 2 s for 100,000 and 9 s for 400,000.
- The README's first example, the demo and `stet test`.

### Gaps for the owner to decide
Each was seen, and none breaks a rule of SPEC.md, the tickets or NOTES.md. Unless it says otherwise, a leads voters a, b, c, everyone is healthy and caught up, and timing has its defaults.

1. **A named leader that looks fit and never takes over keeps stopping writes.** With `leader: "c"` and no timing, each of 1,000 failed handoffs was followed at once by another, so the group hardly takes a write. With timing there were 90 handoffs in an hour, each stopping writes for a second. No reason says that c keeps failing, as `:overdue` does for a learner.
2. **A stop during a handoff leaves writes stopped.** After `:hand_over("c")`, report an unexpected configuration. A minute later the answer is `:unexpected_change`, and `:give_up` never comes. The README says to make a new coordinator, which knows of no handoff, and doesn't say to take writes again.
3. **Upgrading stops the build of a program that stores goals.** If it has run `stet accept` on a type of its own that holds a `Goal` as bytes, then `stet add` of this version makes `stet build` fail with `old-bytes: Stet can't compare the saved types`. After `stet accept src/main.stet saved:same` it builds, and its old data reads. The README doesn't warn of this. It's the toolchain fault that f25c584 met: with the messages taken off the types' claims in both versions, the upgrade passes.
4. **One wrong time far ahead turns off the handoff limit and silence.** Report the time as 9,000,000,000 once, then the true time, and start a handoff. An hour later it's still `:handing_over("c")`, with writes stopped, and members that haven't been heard from still make a quorum for a proposal. The README says that time stands still, but no answer shows it.
5. **Failed handoffs to the named leader delay the way around it.** After four to c, the last given up at 39,000, naming b gets `:resting(79000)`. So does a's handoff in a change that removes a. The README seemed to rule that out, and has been corrected, since the tickets ask for the rest.
6. **The named leader needn't be steady.** c is reported unhealthy, and then healthy 1 ms later, and the step is at once `:hand_over("c")`. So a flapping machine can take the lead each time it comes back.
7. **`:done` doesn't mean that the old leader can be rebooted.** With b down, c says `:done` on a quorum of a and c, and rebooting a then loses that quorum. Only step 4 of the README's list guards against it.
8. **A name can be lost from JSON without an error.** `{"voters":["a","b"],"learners":[],"Leader":"b"}` reads as naming nobody, so a would say `:done`. The version before this one drops a rightly spelled name in the same way.
9. **The joint stage can't end without a majority of the old voters.** In a, b, c -> a, d, e with b and c down, the answer is `:no_quorum`, though all of the new voters are healthy. The owner has settled this one already.
