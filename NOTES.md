# Notes

## Open questions about the spec
- **When does a configuration take effect?** The spec doesn't say. The package assumes Raft's rule, that a member uses the latest configuration in its log, committed or not.
- **May the group leave the joint stage once its old voters have lost their majority?** Raft would allow it. The spec says that every decision in that stage needs a majority of each set, so the package waits.
- **What does "caught up" mean?** Here a member has the entry of the current configuration and an entry of the current leader, and is at most `max_lag` entries behind the commit index. The user reports no times, so the lag is counted in entries.
- **Can your users' logs let a learner stand for election?** The package relies on it, and many Rafts don't allow it. In those, losing the leader during a change can leave the group without one until that machine comes back. The package doesn't run elections, so it can only ask for this in the README.
- **Should the user report where a proposal was appended?** Today they don't, so an equal configuration that something else appends beyond the commit index is taken for the proposal, and a second change may start before the first commits. The README forbids such entries. Reporting the index would stop the coordinator there too, at the cost of one more call for every user.

## Rules that must always hold
1. My group never splits in two: any quorum before a step shares a member with any quorum after it.
2. At most one configuration change is uncommitted at a time.
3. During the joint stage, every decision needs a majority of the old voters and a majority of the new.
4. No step is proposed unless the members that are healthy now could form its quorum.
5. A newcomer gets a vote only after it has been a learner and has caught up.
6. A leader never proposes its own removal. It hands over first, to a healthy, caught-up voter that stays.
7. A group whose members are healthy and caught up isn't kept waiting, and ends with exactly the members that I asked for.
8. A leader that has been told that it can't reach a majority never tells me to shut members down.

## Other rules
- A step, including a handoff and `:done`, needs a quorum that's caught up as well as healthy.
- A learner that isn't due a vote, such as a read replica, never holds up a step.
- The joint stage waits for every newcomer, even if there's a quorum without it. To go on without one, change the goal.
- A learner that the goal leaves out is dropped in the next change.
- If the goal changes during the joint stage to anything but the old voters, that stage is finished first.
- Fit members take turns as the successor. Those that haven't been tried come first: one that the goal keeps as a voter, then the one with the longest log, then the first by name. After them comes the one whose last handoff failed longest ago.
- A handoff lasts until it's reported failed, even if the successor is reported unhealthy.
- A proposal counts as committed when an equal configuration is reported at any entry beyond the commit index that it was made at. Any other report of an entry after the current configuration's stops the coordinator, even if it equals the proposal or the current configuration.
- A leader that has no vote in its own configuration hands over before anything else.
- The leader always counts as caught up. If it's reported unhealthy, it doesn't count toward a quorum.
- A member's latest progress report counts, even if it's lower. The commit index never goes back.
- Names are compared byte for byte. A name that's listed twice, or as both a voter and a learner, is refused.
