# Notes

## Open questions about the spec
None.

## Rules that must always hold
1. My group never splits in two: any quorum before a step shares a member with any quorum after it.
2. At most one configuration change is uncommitted at a time.
3. During the joint stage, every decision needs a majority of the old voters and a majority of the new.
4. No step is proposed unless the members that are healthy now could form its quorum. Giving up a handoff needs none.
5. A newcomer gets a vote only after it has been a learner and has caught up.
6. A leader never proposes its own removal. It hands over first, to a healthy, caught-up voter that stays.
7. A group whose members are healthy and caught up isn't kept waiting, except to wait out a steady time or a rest, or for a named leader that hasn't taken over, and ends with exactly the members that I asked for.
8. A leader that has been told that it can't reach a majority never tells me to shut members down.
9. With timing on, nobody gets a vote without having been a healthy, caught-up learner for the whole steady time up to that step.
10. With timing on, no handoff starts during a rest.
11. Time never ends a pending proposal or restarts a stopped coordinator.
12. When a goal names a leader, only that member's coordinator ever says done.
13. A goal that names no leader gets every answer that it got before goals could name one, except that with timing a stop gives up a handoff, and an overdue learner that's healthy and caught up comes with the time since which it has been so.
14. A healthy group whose log does what README.md asks reaches the members that I asked for, even while those left out keep running.
15. With timing on, a coordinator that stops never leaves my writes stopped.
16. A coordinator makes at most three handoffs in place of done while the same member stays named.

## Other rules
- Leaving the joint stage needs a majority of the old voters as well as the new, though Raft would do without the old.
- A step, including a handoff and `:done`, needs a quorum that's caught up as well as healthy. Only giving up a handoff doesn't.
- A learner that isn't due a vote, such as a read replica, never holds up a step.
- The joint stage waits for every newcomer, even if there's a quorum without it. To go on without one, change the goal.
- A learner that the goal leaves out is dropped in the next change.
- If the goal changes during the joint stage to anything but the old voters, that stage is finished first.
- Fit members take turns as the successor. Those that haven't been tried come first: the named leader, then one that the goal keeps as a voter, then the one with the longest log, then the first by name. After them comes the one whose last handoff failed longest ago.
- During a change, the named leader isn't preferred once a handoff to it has failed, and takes its turn with the rest. Once the goal's members are committed, it's the only one that a leader with a vote tries.
- During a change, the named leader is only a successor if it already has a vote that the next configuration keeps.
- A handoff lasts until it's reported failed or given up, even if the successor is reported unhealthy, or the goal names another leader or none.
- A handoff in place of done is counted when it starts. So if the count starts again while one is under way, that one isn't among the next three.
- A proposal counts as committed when an equal configuration is reported at any entry beyond the commit index that it was made at. Any other report of an entry after the current configuration's stops the coordinator, even if it equals the proposal or the current configuration.
- A leader that has no vote in its own configuration hands over before anything else. Even if the goal's members are committed, it doesn't wait for the named leader, and its successor does.
- The leader always counts as caught up. If it's reported unhealthy, it doesn't count toward a quorum.
- A member's latest progress report counts, even if it's lower. The commit index never goes back.
- Names are compared byte for byte. A name that's listed twice, or as both a voter and a learner, is refused.
- A fault in a goal's lists is reported before a leader that isn't one of its voters.

With timing on:
- A learner isn't steady at a moment when it's behind, so if its patience is over, a step that's asked for between the commit index and its progress calls it overdue. It loses none of its steady time.
- A member that's reported healthy again exactly as its silence ends has been unhealthy, so its steady time starts again.
- A learner's steady time also starts again if it stops being a learner, however briefly.
- Every asking starts or forgets a learner's patience, even one that's answered with a wait.
- The joint stage isn't next while a learner has yet to be added or dropped, or while the leader has no vote, so nobody is overdue then. A new leader, an uncommitted change, a handoff and a stop are all reported before an overdue learner.
- A member whose progress has never been reported is behind by the whole commit index.
- A rest starts when the handoff is reported failed or `:give_up` is returned, and not when the limit passed.
- A handoff to the named leader has the same limit and rests as any other, even if the name changes. If that member is unhealthy or behind during a rest, that's the reason, and not the rest.
