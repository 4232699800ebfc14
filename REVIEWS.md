# Reviews

## 2027-01-07, at 1cb2576
I ran the built server on Postgres, as one copy and as two. I tried:
- The ticket's cases, and odd bodies, names, paths and pages. A stranger, a host's key and a disabled operator as the caller.
- Postponing with a held row, with 5,000 stuck tasks, on 300 hosts at once, and on hosts with up to 50,000 tasks. A caller that hangs up, and a server that's stopped or killed partway.
- 45 seconds of racing checkpoints, runs, clears, retires and postponements on two copies. Every history replayed to its task's stage.

I found one bug. I didn't try upgrading an older database.

### Bug: postponing a big host can leave its most urgent tasks till last, and they're halted
**Input,** by the routes alone. A host reports 30,000 tasks, as fast as six connections can, each with `"due_in_seconds": 45, "stage_seconds": 2`, and goes silent. 0.6 s after the earliest deadline, an operator postpones it by 86,400 seconds. No task is past warn then.

**Right answer.** The tasks are postponed "earliest deadline first" (NOTES.md and README.md), so each gets `until` in its turn. One whose deadline had passed is at warn, and stays there.

**What it did.** It answered 200 after 7 to 12 s, with `postponed` 29,747, 29,993 and 29,858 in three runs. The other 253, 7 and 142 tasks had been halted while it ran, and in two of the runs some 50 more had been isolated and some 275 told to restart. Nothing in the reply says so. In the second run, three tasks that were due within 2 ms of each other were all warned within 30 ms of the call. Two were postponed at warn. The third was escalated again 2.1, 4.6 and 7.1 s after the call, while tasks that were due much later were being postponed.

**To see it without luck,** give a host 50,000 tasks that are due in an hour, and one with `"due_in_seconds": 2, "stage_seconds": 2`. Hold that one's row in psql for half a second, and meanwhile postpone by 7,200 seconds. The reply is 200 after 16 s, with `postponed` 50,000, and the task has gone from healthy to halt. Without the hold, it stays healthy, and `postponed` is 50,001.

It takes a postponement that lasts longer than a stage, so a host with a few hundred tasks is safe.

### For the owner to decide
I saw each of these. All are within what README.md or NOTES.md allows, but could hurt.
1. **A postponement that's sent in time can still be too late on a big host.** With 20,000 tasks all due in about 2 s, the reply was 200 with `postponed` 20,000, but 13,600 had been warned before it reached them. Should a deadline that passes after the call count?
2. **A lock on one host's key can halt another host's tasks.** I held the key's row in psql for 10 s, while its host sent 40 checkpoints. Another host's checkpoint, sent 1.5 s before its deadline, waited 9 s, and its task went through all four stages meanwhile. NOTES.md says that such a lock can cause an outage, but this isn't the kind that costs at most one stage.
3. **A task at isolate that's postponed a moment late is halted,** and the reply is 200 with `postponed` 0. That's the open question in NOTES.md.
4. **One last checkpoint undoes a postponement,** as the ticket asks. A task that reported just after its host was postponed was halted during the maintenance.
5. **A live task whose run numbers go backwards is halted.** So is the new task that's made by a late retry under a retired task's name.
6. **A disabled operator's host keys still work,** until each is revoked.

## 2027-01-07, at 6e59aec
The code is the same as in the review above, so I looked where that one didn't. I ran the built server on Postgres, and tried:
- Upgrading databases that were made by four older builds (affff0a, 33e173b, 080f9fa and 6b01885), one with 900,000 tasks. Its lists, and postponing 300,000 of them. Restoring a backup.
- A database that drops its connections, pauses or goes silent, and a lock on each of six tables. A server that's frozen, or killed with 1,500 tasks reporting. One of two copies frozen, or cut off from the database.
- Revoking a key, and disabling an operator or an admin, while a thief is busy with it. Finding one admin's keys among 94,000. Odd names, labels and numbers, and README.md's commands.
- Floods of bad keys, logins, checkpoints and requests for orders, on up to 6,000 connections, and 5,000 overdue tasks that were held or stuck. None got another host's on-time task escalated.

I found two bugs. I didn't retry the one above, or try a pooler, a real standby or a change to the database's clock.

### Bug: one database outage can halt a live task, if the old connections go silent
**Input.** Put a TCP proxy between one server and Postgres. Twenty tasks each report once a second, with `"due_in_seconds": 3, "stage_seconds": 1`. Each waits for its reply, and reports again 0.2 s after a 5xx. Then have the proxy act as in a failover (`stet doc SQL-OPERATIONS.failovers`). It closes the database's end of each connection, leaves the server's end open and silent, and closes new connections at once. After 15 s it lets new ones through.

**Right answer.** No task gets past warn. NOTES.md says that when the service or its database is down, "one such outage of any length costs a task at most one stage". The hosts could reach the service throughout.

**What it did.** It halted 2, 3, 3 and 4 of the 20 tasks, in four runs. The longest wait for a reply in each run was 20 to 31 s, so some checkpoints were still unanswered well after the database was back. One task was warned 0.3 s after it was back, and moved to restart, isolate and halt at 1.7, 3.2 and 4.7 s. Its next checkpoint was accepted at 5.3 s.

It's worse if the proxy drops everything for those 15 s, even on new connections. That halted 11 of the 20. With a report every 2 s, and `due_in_seconds` and `stage_seconds` both 5, each of four such runs took 2 to 12 tasks past warn, and one halted a task. Even with no gap at all, when the old connections just went silent, one run halted two tasks.

I only saw it with stages of up to 5 s, and tried none longer. No task got past warn when the connections were closed or only paused, or when hosts kept reporting without waiting for replies, which README.md doesn't ask of them.

### Small bug: a clear that's repeated across an upgrade from the first build is done twice
**Input.** On the build at affff0a, clear a task that's been escalated, with `Idempotency-Key: a`, and let it go on to halt. Stop that build, start today's on its database, and send the same clear with the same key and token, 10 s after the first.

**Right answer.** The first clear's reply, and the task stays halted. README.md says that a clear is "done once for each idempotency key".

**What it did.** It cleared the halted task again, and answered 200 with a new deadline. From each of the three later builds, the repeat got the first reply, so this only matters to someone who still runs one as old as that.

### For the owner to decide
I saw each of these. They're numbered on from the list above.

7. **A copy that has lost the database still answers `GET /healthz` with 200,** so a load balancer would keep sending it checkpoints. I cut one of two copies off for 12 s. Its checkpoints all got 503, and the other copy halted all ten live tasks that were reporting to it. Should the health check fail then?
8. **Restoring a backup reuses the numbers that orders go by.** After a restore, a new restart order had the same `task_id` and `change_number` as one from before it, and another had the same pair as a different task's. A host that carries out a stage once for each pair, as README.md says, would skip both. A task that had finished since the backup was also halted. README.md has no steps for a restore.
9. **Restoring a backup brings back sessions that had ended.** A token that had been logged out worked again. NOTES.md only warns of keys. `stet doc SQL-OPERATIONS.backups` gives a step that's meant to end them, which README.md doesn't mention.
10. **A lock on the whole table of keys halts live tasks,** much as in 2. Locking `st_key` for 10 s halted all ten that were reporting, where locking `task` or `stage_change` only got them warned. NOTES.md calls each of these an outage.
11. **A mistake in recovery can leave no admin.** With `DISABLE_ADMIN` naming the only admin, and an `ADMIN_PASSWORD` that's too short, the old admin is disabled, the new one isn't added, and the server starts. Starting it again with a good password mends that.
