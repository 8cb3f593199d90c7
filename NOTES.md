# Notes

## Open questions about the spec
None.

## Rules that must always hold
1. My group never splits in two: any quorum before a step shares a member with any quorum after it.
2. At most one configuration change is uncommitted at a time.
3. During the joint stage, every decision needs a majority of the old voters and a majority of the new. So does leaving it, though Raft would do without the old.
4. No step is taken unless the members that are healthy and caught up now could form its quorum. So a leader that has been told that it can't reach a majority never tells me to shut members down. Only giving up a handoff needs no quorum.
5. A newcomer gets a vote only after it has been a learner and has caught up. With timing on, it has to have been a healthy, caught-up learner for the whole steady time up to that step.
6. A leader never proposes its own removal. It hands over first, to a healthy, caught-up voter that stays.
7. A group whose members are healthy and caught up isn't kept waiting, except to wait out a steady time or a rest, or for a named leader that hasn't taken over. If its log does what README.md asks, it ends with exactly the members that I asked for, even while those left out keep running.
8. When a goal names a leader, only that member's coordinator ever says done.
9. A coordinator makes at most three handoffs in place of done while the same member stays named.
10. With timing on, no handoff starts during a rest.
11. With timing on, a coordinator that stops never leaves my writes stopped.
12. Time never ends a pending proposal or restarts a stopped coordinator.

## Other rules
Names and reports:
- Names are compared byte for byte. A fault in a goal's lists is reported before a leader that isn't one of its voters.
- The leader always counts as caught up. If it's reported unhealthy, it doesn't count toward a quorum.
- A member's latest progress report counts, even if it's lower, and one that has had none is behind by the whole commit index. The commit index never goes back.
- Without timing, reporting the time does nothing.
- A proposal counts as committed when an equal configuration is reported at any entry beyond the commit index that it was made at. Any other report of an entry after the current configuration's stops the coordinator, even if it equals the proposal or the current configuration.

Changes:
- The joint stage waits for every newcomer, even if there's a quorum without it. To go on without one, change the goal.
- If the goal changes during the joint stage to anything but the old voters, that stage is finished first.

Handoffs:
- A leader that has no vote in its own configuration hands over before anything else. Even if the goal's members are committed, it doesn't wait for the named leader, and its successor does.
- A departing leader chooses among the healthy, caught-up members that have a vote and keep it in the next configuration. They take turns, and so does a named leader among them. Those that haven't been tried come first: the named leader, then one that the goal keeps as a voter, then the one with the longest log, then the first by name. After them comes the one whose last handoff failed longest ago.
- A handoff lasts until it's reported failed or given up, even if the successor is reported unhealthy, or the goal names another leader or none.
- A handoff in place of done is counted when it starts, and the count starts again at any asking that doesn't name that member, whatever its answer. So one that's under way then isn't among the next three. A departing leader's handoffs have no limit on their number, and don't count.

With timing on:
- Everything happens at the latest time reported, and a span is over once exactly its length has passed. A setting has no upper limit, so the `until` in a reason is an `i128`.
- A silent member is unhealthy for every purpose until it's reported healthy again. Progress reports don't renew its health.
- Steady time counts while a member is a learner in the configuration that the coordinator was given or last saw committed, whatever the goal. It starts again if the member is unhealthy or no learner, however briefly, as when it's only reported healthy again exactly as its silence ends.
- Being behind is a break only if the time moves on meanwhile, so the commit index may be reported before progress. But a learner isn't steady at such a moment, so if its patience is over, a step that's asked for between the two calls it overdue.
- A learner's patience starts at the first asking while it's due a vote, and is forgotten at any asking while it isn't, even one that's answered with a wait.
- The joint stage isn't next while a learner has yet to be added or dropped, or while the leader has no vote, so nobody is overdue then. Only a new leader, an uncommitted change, a handoff, a stop and the present voters' lack of a healthy majority are reported before an overdue learner.
- A rest starts when the handoff is reported failed or `:give_up` is returned, and not when the limit passed. It lasts even if the named leader changes, and holds up no step but a handoff. If that member is unhealthy or behind during a rest, that's the reason, and not the rest.
