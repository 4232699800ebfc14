# Reviews

## 2027-01-07, at 1cb2576
I ran the built server on Postgres, as one copy and as two. I tried:
- The ticket's cases, and odd bodies, names, paths and pages. A stranger, a host's key and a disabled operator as the caller.
- Postponing with a held row, with 5,000 stuck tasks, on 300 hosts at once, and on hosts with up to 50,000 tasks. A caller that hangs up, and a server that's stopped or killed partway.
- 45 seconds of racing checkpoints, runs, clears, retires and postponements on two copies. Every history replayed to its task's stage.

I found one bug. I didn't try upgrading an older database.

### Bug: postponing a big host can leave its most urgent tasks till last, and they're halted
**Input,** by the routes alone. A host reports 30,000 tasks, as fast as six connections can, each with `"due_in_seconds": 45, "stage_seconds": 2`, and goes silent. 0.6 s after the earliest deadline, an operator postpones it by 86,400 seconds. No task is past warn then.

**Right answer.** The tasks are postponed "earliest deadline first" (NOTES.md and README.md), so each gets `until` in its turn. One whose deadline had passed is at warn, and stays there.

**What it did.** It answered 200 after 7 to 12 s, with `postponed` 29,747, 29,993 and 29,858 in three runs. The other 253, 7 and 142 tasks had been halted while it ran, and in two of the runs some 50 more had been isolated and some 275 told to restart. Nothing in the reply says so. In the second run, three tasks that were due within 2 ms of each other were all warned within 30 ms of the call. Two were postponed at warn. The third was escalated again 2.1, 4.6 and 7.1 s after the call, while tasks that were due much later were being postponed.

**To see it without luck,** give a host 50,000 tasks that are due in an hour, and one with `"due_in_seconds": 2, "stage_seconds": 2`. Hold that one's row in psql for half a second, and meanwhile postpone by 7,200 seconds. The reply is 200 after 16 s, with `postponed` 50,000, and the task has gone from healthy to halt. Without the hold, it stays healthy, and `postponed` is 50,001.

It takes a postponement that lasts longer than a stage, so a host with a few hundred tasks is safe.

### For the owner to decide
I saw each of these. All are within what README.md or NOTES.md allows, but could hurt.
1. **A postponement that's sent in time can still be too late on a big host.** With 20,000 tasks all due in about 2 s, the reply was 200 with `postponed` 20,000, but 13,600 had been warned before it reached them. Should a deadline that passes after the call count?
2. **A lock on one host's key can halt another host's tasks.** I held the key's row in psql for 10 s, while its host sent 40 checkpoints. Another host's checkpoint, sent 1.5 s before its deadline, waited 9 s, and its task went through all four stages meanwhile. NOTES.md says that such a lock can cause an outage, but this isn't the kind that costs at most one stage.
3. **A task at isolate that's postponed a moment late is halted,** and the reply is 200 with `postponed` 0. That's the open question in NOTES.md.
4. **One last checkpoint undoes a postponement,** as the ticket asks. A task that reported just after its host was postponed was halted during the maintenance.
5. **A live task whose run numbers go backwards is halted.** So is the new task that's made by a late retry under a retired task's name.
6. **A disabled operator's host keys still work,** until each is revoked.
