# Notes

## Open questions about the spec
- **Should a lock that's left for hours stop escalation for hours?** Here it does, for every host, even if it's on one host's key, for as long as requests go on waiting for it. Those can take all of a copy's connections, so any task might be going unheard. Only the log says so, and `GET /healthz` stays at 200.

## Rules that must always hold
1. Each missed deadline moves a task exactly one stage forward, and nothing else moves it forward. A task that reports on time is left alone.
2. Only a checkpoint from that task, or an operator's clear, returns it to healthy.
3. A checkpoint that's older than the last one accepted changes nothing.
4. A halted task never escalates further.
5. Every stage change is in the task's history with its cause, and replaying the history gives the current stage.
6. A task is always watched unless it's halted, retired, or has finished without naming its next run.
7. A host can only report for its own tasks and see its own orders, and only while its key is valid.
8. A retired task never changes again, and never appears in an order.
9. A host has at most one task under each name that isn't retired.
10. Nothing lowers a task's run, or its sequence number within a run.
11. Once a higher run has been accepted, no checkpoint from an earlier run is accepted, and that run's record never changes.
12. Postponing never brings a deadline forward, and never gives one to a task that has none.
13. Postponing never changes another host's tasks, and a host's key can't do it.
14. One outage of the database, or one lock in it, costs a task that keeps reporting at most one stage. README.md says what that doesn't cover.
15. A task that has gone silent still goes through every stage, one for each missed deadline, whatever other hosts send.
16. An order's `since` never changes, even if its task is postponed.

## Other rules
- A deadline is given in seconds, from 1 to 31,622,400 (366 days), and counts from when the database takes the checkpoint. Hosts' clocks don't matter.
- Each of warn, restart and isolate lasts for the last accepted checkpoint's `stage_seconds`, or without that for as long as the checkpoint allowed, counted from the escalation, unless it's postponed. A task that takes longer than that to restart will be isolated and halted. `stage_seconds` has a deadline's range, and outlasts a clear.
- A task that reports after every restart is never isolated, however often that happens. Only its history and its runs show it.
- The service calls nobody. Hosts ask for their orders, and one that asks too seldom sees only the latest stage. A host that doesn't ask does nothing, though its tasks still go through the stages.
- A checkpoint brings back a halted task, as from any other stage. One that says `finished` ends a run. The task then has no deadline, unless it gave `next_run_in_seconds`, which counts as the time that it allowed. It stays `finished` until its next accepted checkpoint, even if it's escalated, cleared or retired.
- A checkpoint, a clear, a retire or a postponement that comes after the deadline is too late, even if the service hadn't noticed yet. The history shows the miss, and then any recovery. That's so while the deadline checks are paused too. For a postponement, what counts is when it reaches the task, and it then moves the new stage's deadline. So a task that was overdue at isolate is halted.
- Deadlines go on passing while the service or its database is down, but one such outage of any length costs a task at most one stage. If the service is up and a host can't reach it, that host's tasks go through every stage.
- Each copy pauses its own deadline checks, and forgets the pause if it's restarted. One that has to wait for the database as it starts begins paused.
- Unless the checks are paused, a missed deadline is usually acted on within a second. If they pass faster than the server can check them, hosts take turns, so a backlog on one mostly delays its own tasks. Turns can stop while someone holds overdue tasks' rows.
- A warning is a line in the server's log, the stage in the operators' list, and an entry in the host's orders. Nobody is paged or mailed.
- A task is known by its host and its exact name, of 1 to 200 printable characters. One that moves to another host is a new task, so finish or retire the old one.
- A run and a sequence number are each from 0 to 2^63 - 1, and a run that's left out is 0. A checkpoint is accepted if its run is higher than the task's, or the same with a higher sequence number, even after a finish. A higher run is still the same task, and may begin at any sequence number.
- A run that finishes twice has the later finish as its `ended_at`. One that reports again after a finish, without finishing, has no ending again.
- A history entry has the checkpoint's run if that's its cause, and otherwise the task's at the time. So a miss that a new run's checkpoint finds has the earlier run.
- A task from before there were runs has one run, 0, whose `started_at` stays null. If it had finished, its `ended_at` is null too. If it had been retired, it counts as not finished.
- An ignored checkpoint gets 200 with `"accepted": false`. If it comes after the deadline, the miss still counts, and the reply shows the new stage. But if the deadline checks are paused, or it has waited for over two seconds, the miss is left for them to count.
- A clear gives the task a new deadline, as far off as its last checkpoint allowed, whatever its `stage_seconds`. Clearing a task that's healthy, and isn't overdue, changes nothing.
- Postponing a host by 1 to 86,400 seconds gives `until`, by the database's clock, to each of its tasks whose deadline is earlier. That's all that changes, and only that once: the next accepted checkpoint, escalation, or clear of a task that isn't healthy sets the deadline as usual, even if that's earlier.
- A postponement takes the tasks that the host has as it begins, a hundred at a time, earliest deadline first, and may take up to an hour. A task that's busy is tried again with each hundred. If one that it has to change is held or stuck (below), it fails, but only once the host's other tasks have been postponed. Its `task_busy` is then a 500, and a 503 only if nothing was saved. Sending it again counts from the new time, even under the same `Idempotency-Key`.
- A postponement is logged as it begins, with the operator's name, the host and `until`, so one that fails partway is logged too. Nothing else records it.
- Retiring a task, at any stage, ends it for good and frees its name. It keeps its stage, run, sequence number and history, gets no entry for being retired, and has no deadline. It's only listed under `?retired=true`, and can still be read by id.
- Retiring a task again changes nothing. Clearing a retired task gets 409 `task_retired`, but a repeat of an earlier clear, under its `Idempotency-Key`, still gets that clear's reply.
- The next checkpoint under a retired task's name starts a new task, whatever its run and sequence number. One that races the retire goes to the old task before it, or to a new task after it, and is never lost.
- A task's first checkpoint, and any that leaves its stage as it was, isn't in its history.
- A task whose stage doesn't match its history, as after a bad restore, stays as it is until someone mends its row. Its checkpoints, clears and retires get 500, and its failed checks are logged with its id and tried again. Other tasks go on as usual.
- While someone holds a task's row, as in psql, that task isn't escalated, and its checkpoints, clears and retires get 503 `task_busy` after about five seconds. Other tasks go on as usual. Any other lock that the server waits for pauses the deadline checks, whether it's on a table, a key's row or an insert that's left uncommitted.
- Tasks' ids come from one counter, so a host can tell roughly how many tasks the other hosts have.
- Tasks, histories, runs, hosts and accounts are never deleted, and a host may add any number of tasks and runs.
- A revoked key is deleted, and the log doesn't say which it was. Restoring an earlier backup brings it back.
- A host's name has up to 253 of a-z, 0-9, `.`, `-` and `_`, and begins with a letter or a digit.
- Any operator may see, clear and retire any task, postpone any host, manage any host's keys, and list the unrevoked keys that any operator made, even a disabled one.
- A host may have several keys, so that one can be replaced with no gap. A key works until it's revoked, even if the operator who made it is disabled or changes their password.
- An operator's session lasts 24 hours. Admins only come from the settings, and one can't disable another, or themselves.
- An account that's been disabled is never enabled again, so its owner needs a new one under another name.
- An account doesn't record who added it.
- The admin whom `DISABLE_ADMIN` names, in any case of letters, is disabled as the server starts, after any `ADMIN_NAME` is added. Their sessions end on every copy. That's for good, even if they're the only admin or `ADMIN_NAME` still names them. A name that isn't an admin's only gets a warning in the log.
