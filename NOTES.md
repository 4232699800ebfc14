# Notes

## Rules that must always hold
1. Each missed deadline moves a task exactly one stage forward, and nothing else moves it forward. A task that reports on time is left alone.
2. Only a checkpoint from that task, or an operator's clear, returns it to healthy.
3. A checkpoint that's older than the last one accepted changes nothing, and nothing lowers a task's run, or its sequence number within a run. Once a higher run has been accepted, an earlier run's record never changes.
4. A halted task never escalates further.
5. Every stage change is in the task's history with its cause, and replaying the history gives the current stage.
6. A task is always watched unless it's halted, retired, or has finished without naming its next run. If it goes silent, it goes through every stage, whatever other hosts send.
7. A host can only report for its own tasks and see its own orders, and only while its key is valid.
8. A retired task never changes again, and never appears in an order. A host has at most one task under each name that isn't retired.
9. Postponing never brings a deadline forward, never gives one to a task that has none, and never changes another host's tasks. A host's key can't do it.
10. One outage of the service or its database, of any length, or one lock in the database, costs a task that keeps reporting at most one stage. README.md says what that doesn't cover.
11. An order's `since` never changes, even if its task is postponed.

## Other rules
These are the ones that neither SPEC.md nor README.md gives.

### Checkpoints and runs
- A task is known by its host and its exact name, of 1 to 200 printable characters. One that moves to another host is a new task, so finish or retire the old one.
- A run and a sequence number are each from 0 to 2^63 - 1.
- A deadline or `stage_seconds` is from 1 to 31,622,400 seconds (366 days). A deadline counts from when the database takes the checkpoint, so hosts' clocks don't matter.
- A request's body may have up to 65,536 bytes. A checkpoint with an unknown field is refused.
- A task that has finished stays `finished` until its next accepted checkpoint, even if it's escalated, cleared or retired. Its `next_run_in_seconds` counts as the time that it allowed.
- A run that finishes twice has the later finish as its `ended_at`.
- A task from before there were runs counts as not finished if it had been retired.

### Escalation
- A stage's time counts from the escalation, and not from the missed deadline. A task that takes longer than that to restart will be isolated and halted.
- A request that reaches a task after its deadline is too late, even if the service hadn't noticed yet or the deadline checks are paused. The history shows the miss, and then any recovery. An ignored checkpoint gets 200, and its reply shows the new stage. But if the checks are paused, or it has waited for over two seconds, an ignored checkpoint leaves the miss for them to count.
- Unless the checks are paused, a missed deadline is usually acted on within a second. If they pass faster than the server can check them, hosts take turns, so a backlog on one mostly delays its own tasks. Turns can stop while someone holds overdue tasks' rows.
- The service calls nobody, so nobody is paged or mailed. A warning is a line in the server's log, the stage in the operators' list, and an entry in the host's orders. A host that doesn't ask for its orders does nothing, though its tasks still go through the stages.
- A history only has stage changes. An entry has the checkpoint's run if that's its cause, and otherwise the task's at the time. So a miss that a new run's checkpoint finds has the earlier run.

### Clearing, postponing and retiring
- A clear gives the task a new deadline, as far off as its last checkpoint allowed. Its `stage_seconds` outlasts the clear, but doesn't set that deadline. Clearing a task that's healthy, and isn't overdue, changes nothing.
- A postponement takes the tasks that the host has as it begins, a hundred at a time, and may take up to an hour. Its `until` is by the database's clock, and sending it again counts from the new time, even under the same `Idempotency-Key`. It moves a deadline just that once, so the next escalation sets one as usual. If it's late, it moves the new stage's deadline, so a task that was overdue at isolate is halted. Its only record is a line in the log as it begins, with the operator's name, the host and `until`.
- A retired task can still be read by id. A checkpoint that races the retire goes to the old task before it, or to a new task after it, whatever its run and sequence number. A repeat of an earlier clear, under its `Idempotency-Key`, still gets that clear's reply.

### Trouble with the database
- Deadlines go on passing during an outage. Each copy pauses its own checks, and one that has to wait for the database as it starts begins paused. A lock that a request waits for pauses them whether it's on a table, one host's key or an insert that's left uncommitted. If it's forgotten, it pauses escalation on every host for as long as requests wait for it, and only the log says so.
- A task is *held* while someone locks its row, as in psql. It isn't escalated, and its checkpoints, clears and retires get 503 `task_busy` after about five seconds. Other tasks go on as usual.
- A task is *stuck* if its stage doesn't match its history, as after a bad restore. It stays as it is until someone mends its row. Its checkpoints, clears and retires get 500, and its failed checks are logged with its id and tried again. Other tasks go on as usual.
- A postponement tries a held task again with each hundred. If one that it has to change stays held, or is stuck, it fails, but only once the host's other tasks have been postponed. Its `task_busy` is then a 500, and a 503 only if nothing was saved.

### Hosts, keys and operators
- A host's name has up to 253 of a-z, 0-9, `.`, `-` and `_`, and begins with a letter or a digit.
- Tasks, histories, runs, hosts and accounts are never deleted, and a host may add any number of tasks and runs. Tasks' ids come from one counter, so a host can tell roughly how many tasks the other hosts have.
- A host may have several keys. A key works until it's revoked, even if the operator who made it changes their password. A revoked key is deleted, and the log doesn't say which it was.
- Any operator may act on any task, host or key, whoever added it.
- An operator's session lasts 24 hours. An account doesn't record who added it, and one that's been disabled is never enabled again.
- Admins only come from the settings, and one can't disable another, or themselves. `DISABLE_ADMIN` matches a name in any case of letters, and applies after any `ADMIN_NAME` is added, even to the only admin or one whom `ADMIN_NAME` still names.
