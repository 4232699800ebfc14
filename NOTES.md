# Notes

## Open questions about the spec
- **Should there be a way to enable an account again?** Here there's none. An operator whom a thief disabled, or an admin who was named in `DISABLE_ADMIN` by mistake, needs a new account under another name.
- **Should an account record who added it?** Here it doesn't. A thief with an admin's password can add operators and make keys as them, and the only way to find those is to read the list of operators for names that nobody knows.

## Rules that must always hold
1. Each missed deadline moves a task exactly one stage forward, and nothing else moves it forward. A task that reports on time is left alone.
2. Only a checkpoint from that task, or an operator's clear, returns it to healthy.
3. A checkpoint that's older than the last one accepted changes nothing.
4. A halted task never escalates further.
5. Every stage change is in the task's history with its cause, and replaying the history gives the current stage.
6. A task that hasn't finished, been halted or been retired is always being watched.
7. A host can only report for its own tasks and see its own orders, and only while its key is valid.
8. A retired task never changes again, and never appears in an order.
9. A host has at most one task under each name that isn't retired.
10. Nothing lowers a task's sequence number.

## Other rules
- A deadline is given in seconds, from 1 to 31,622,400 (366 days), and counts from when the database takes the checkpoint. Hosts' clocks don't matter.
- Each stage lasts as long as the last checkpoint allowed, counted from the escalation. A task that takes longer than that to restart will be isolated and halted, so it should name a later deadline.
- The service calls nobody. Hosts ask for their orders, and one that asks too seldom sees only the latest stage. A host that doesn't ask does nothing, though its tasks still go through the stages.
- A checkpoint brings back a halted task, as from any other stage. One that says `finished` ends a batch task, which then has no deadline.
- A checkpoint, a clear or a retire that comes after the deadline is too late, even if the service hadn't noticed yet. The history shows the miss, and then any recovery.
- Deadlines go on passing while the service or its database is down, but one such outage of any length costs a task at most one stage. If the service is up and a host can't reach it, that host's tasks go through every stage.
- A missed deadline is usually acted on within a second. If they pass faster than the server can check them, hosts take turns, so a backlog on one mostly delays its own tasks. Turns can stop while someone holds overdue tasks' rows.
- A warning is a line in the server's log, the stage in the operators' list, and an entry in the host's orders. Nobody is paged or mailed.
- A task is known by its host and its exact name, of 1 to 200 printable characters. One that moves to another host is a new task, so finish or retire the old one.
- A sequence number is from 0 to 2^63 - 1, and a repeated one is ignored. A restarted task, or a later run under the same name, has to go on from a higher one, even if the last run finished, unless the task has been retired.
- An ignored checkpoint gets 200 with `"accepted": false`. If it comes after the deadline, the miss still counts, and the reply shows the new stage.
- A clear gives the task a new deadline, as far off as its last checkpoint allowed. Clearing a task that's healthy and on time, or that has finished, changes nothing.
- Retiring a task, at any stage, ends it for good and frees its name. It keeps its stage, sequence number and history, gets no entry for being retired, and has no deadline. It's only listed under `?retired=true`, and can still be read by id.
- Retiring a task again changes nothing. Clearing a retired task gets 409 `task_retired`, but a repeat of an earlier clear, under its `Idempotency-Key`, still gets that clear's reply.
- The next checkpoint under a retired task's name starts a new task, whatever its sequence number. One that races the retire goes to the old task before it, or to a new task after it, and is never lost.
- A task's first checkpoint, and any that leaves its stage as it was, isn't in its history.
- A task whose stage doesn't match its history, as after a bad restore, stays as it is until someone mends its row. Its checkpoints, clears and retires get 500, and its failed checks are logged with its id and tried again. Other tasks go on as usual.
- While someone holds a task's row, as in psql, that task isn't escalated, and its checkpoints, clears and retires get 503 `task_busy` after about five seconds. Other tasks go on as usual. A lock on a whole table is an outage, and one on a key's row, or an insert that's left uncommitted, can cause one.
- Tasks' ids come from one counter, so a host can tell roughly how many tasks the other hosts have.
- Tasks, histories, hosts and accounts are never deleted, and a host may add any number of tasks.
- A revoked key is deleted, and the log doesn't say which it was. Restoring an earlier backup brings it back.
- A host's name has up to 253 of a-z, 0-9, `.`, `-` and `_`, and begins with a letter or a digit.
- Any operator may see, clear and retire any task, manage any host's keys, and list the unrevoked keys that any operator made, even a disabled one.
- A host may have several keys, so that one can be replaced with no gap. A key works until it's revoked, even if the operator who made it is disabled or changes their password.
- An operator's session lasts 24 hours. Admins only come from the settings, and one can't disable another, or themselves.
- The admin whom `DISABLE_ADMIN` names, in any case of letters, is disabled as the server starts, after any `ADMIN_NAME` is added. Their sessions end on every copy. That's for good, even if they're the only admin or `ADMIN_NAME` still names them. A name that isn't an admin's only gets a warning in the log.
