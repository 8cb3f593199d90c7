# Reviews

## 2027-01-07, at 525e503

**No bug found.**

### What was tried
- 200,000 whole changes among five machines, from a random configuration (joint ones too), leader and goal, with timing and without. In half of them, members could be down or unwilling to lead. Every group without such a fault reached its goal and its named leader in at most three entries and two handoffs, and no proposal lacked a quorum of the members that were up.
- Reports that are early or unexpected, a stop during a handoff, a clock that jumps, and the smallest and largest times and settings.
- Goals in JSON with missing, null, repeated and misspelled fields and odd names, and in bytes cut short at every length.
- A separate program that added the package as it was before named leaders, stored goals inside its own lists, maps and records, and then upgraded. They all read back, in JSON and in bytes.
- Replacing every voter, in a built program. That took 0.1 s for 10,000 voters, 2 s for 100,000 and 9 s for 400,000.
- The README's first example, the demo and `stet test`.

### Gaps for the owner to decide
Each was seen, and none breaks a rule of SPEC.md, the tickets or NOTES.md. Unless it says otherwise, a leads voters a, b, c, everyone is healthy and caught up, and timing has its defaults.

1. **A named leader that looks fit and never takes over keeps stopping writes.** With `leader: "c"` and no timing, each of 1,000 failed handoffs was followed at once by another, so the group hardly takes a write. With timing there were 90 handoffs in an hour, each stopping writes for a second. No reason says that c keeps failing, as `:overdue` does for a learner.
2. **A stop during a handoff leaves writes stopped.** After `:hand_over("c")`, report an unexpected configuration. A minute later the answer is `:unexpected_change`, and `:give_up` never comes. The README says to make a new coordinator, which knows of no handoff, and doesn't say to take writes again.
3. **Upgrading stops the build of a program that stores goals.** If it has run `stet accept` on a type of its own that holds a `Goal` as bytes, then `stet add` of this version makes `stet build` fail with `old-bytes: Stet can't compare the saved types`. After `stet accept src/main.stet saved:same` it builds, and its old data reads. The README doesn't warn of this. It's the toolchain fault that f25c584 met: with the messages taken off the types' claims in both versions, the upgrade passes.
4. **One wrong time far ahead turns off the handoff limit and silence.** Report the time as 9,000,000,000 once, then the true time, and start a handoff. An hour later it's still `:handing_over("c")`, with writes stopped, and members that haven't been heard from still make a quorum for a proposal. The README says that time stands still, but no answer shows it.
5. **Failed handoffs to the named leader delay the way around it.** After four to c, the last given up at 39,000, naming b gets `:resting(79000)`. So does a's handoff in a change that removes a. The README seemed to rule that out, and has been corrected, since the tickets ask for the rest.
6. **The named leader needn't be steady.** c is reported unhealthy, and then healthy 1 ms later, and the step is at once `:hand_over("c")`. So a flapping machine can take the lead each time it comes back.
7. **`:done` doesn't mean that the old leader can be rebooted.** With b down, c says `:done` on a quorum of a and c, and rebooting a then loses that quorum. Only step 4 of the README's list guards against it.
8. **A name can be lost from JSON without an error.** `{"voters":["a","b"],"learners":[],"Leader":"b"}` reads as naming nobody, so a would say `:done`. The version before this one drops a rightly spelled name in the same way.
9. **The joint stage can't end without a majority of the old voters.** In a, b, c -> a, d, e with b and c down, the answer is `:no_quorum`, though all of the new voters are healthy. The owner has settled this one already.
