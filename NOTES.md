# Notes

## Open questions about the spec
- **Should an operator be able to reset a task's sequence number?** Here nothing lowers it. So one checkpoint with a huge number, from a bug or a stolen key, gets all of that task's real ones ignored, even after the key is revoked. If it also said that the task had finished, the task shows as healthy and isn't watched. A clear doesn't help, and the only way out is a new name.
- **Should disabling an operator revoke the hosts' keys that they made?** Here it doesn't, since those hosts' tasks would all be halted. So someone who has left can still report as a host, and do the above, until that key is replaced. A host's list of keys shows each one's `creator`.
- **How is an admin shut out?** Here no admin can disable another, so one who has left, or whose password is stolen, can't be removed through the API. Either admins could disable each other, or the settings could name one to disable.
- **Is a checkpoint with the same sequence number as the last one accepted?** The spec only says that an older one is ignored. Here a repeat is ignored too, since otherwise a late retry could make a dead task look healthy. So a restarted task has to go on from a higher number, and one that counts from 1 again may be halted while it's still reporting.
- **When is the next deadline after a missed one?** No report names it. Here each stage lasts as long as the last checkpoint allowed, counted from the escalation. A task that takes longer than that to restart will be isolated and halted, so it should name a later deadline.
- **How does the service restart, isolate or halt a task?** It calls nobody. Each host asks for its orders and carries them out, and only the host knows who a task's peers are. A host that's down or doesn't ask does none of it, though its tasks still go through the stages. One that asks too seldom only sees the latest stage, so it may halt a task that it never restarted or isolated.
- **How is a dead task retired?** Only its host can say that it has finished. Otherwise it stays in the lists as halted, and a clear starts it through the stages again, including the restart.
- **Does a checkpoint bring back a halted task?** Here it does, as from any other stage.
- **How does a batch task end?** The spec has every report name a deadline, so a task that had finished would be restarted. Here its last checkpoint says that it has finished, and it then has no deadline.

## Rules that must always hold
1. Each missed deadline moves a task exactly one stage forward, and nothing else moves it forward. A task that reports on time is left alone.
2. Only a checkpoint from that task, or an operator's clear, returns it to healthy.
3. A checkpoint that's older than the last one accepted changes nothing.
4. A halted task never escalates further.
5. Every stage change is in the task's history with its cause, and replaying the history gives the current stage.
6. A task that hasn't finished or been halted is always being watched.
7. A host can only report for its own tasks and see its own orders, and only while its key is valid.

## Other rules
- A deadline is given in seconds, from 1 to 31,622,400 (366 days), and counts from when the database takes the checkpoint. Hosts' clocks don't matter.
- A checkpoint or a clear that comes after the deadline is too late, even if the service hadn't noticed yet. The history shows the miss, and then the recovery.
- Deadlines go on passing while the service or its database is down, but one such outage of any length costs a task at most one stage. If the service is up and a host can't reach it, that host's tasks go through every stage.
- A missed deadline is usually acted on within a second. If they pass faster than the server can check them, hosts take turns, so a backlog on one mostly delays its own tasks. Turns can stop while someone holds overdue tasks' rows.
- A warning is a line in the server's log, the stage in the operators' list, and an entry in the host's orders. Nobody is paged or mailed.
- A task is known by its host and its exact name, of 1 to 200 printable characters. One that moves to another host is a new task, so finish the old one.
- A sequence number is from 0 to 2^63 - 1, and nothing ever lowers a task's. A later run under the same name has to go on from a higher one, even if the last run finished.
- An ignored checkpoint gets 200 with `"accepted": false`. If it comes after the deadline, the miss still counts, and the reply shows the new stage.
- A clear gives the task a new deadline, as far off as its last checkpoint allowed. Clearing a task that's healthy and on time, or that has finished, changes nothing.
- A task's first checkpoint, and any that leaves its stage as it was, isn't in its history.
- A task whose stage doesn't match its history, as after a bad restore, stays as it is until someone mends its row. Its checkpoints and clears get 500, and its failed checks are logged with its id and tried again. Other tasks go on as usual.
- While someone holds a task's row, as in psql, that task isn't escalated, and its checkpoints and clears get 503 `task_busy` after about five seconds. Other tasks go on as usual. A lock on a whole table is an outage, and one on a key's row, or an insert that's left uncommitted, can cause one.
- Tasks' ids come from one counter, so a host can tell roughly how many tasks the other hosts have.
- Tasks, histories, hosts and accounts are never deleted, and a host may add any number of tasks.
- A revoked key is deleted, and the log doesn't say which it was. Restoring an earlier backup brings it back.
- A host's name has up to 253 of a-z, 0-9, `.`, `-` and `_`, and begins with a letter or a digit.
- Any operator may see and clear any task, and manage any host's keys.
- A host may have several keys, so that one can be replaced with no gap. A key works until it's revoked, even if the operator who made it is disabled or changes their password.
- An operator's session lasts 24 hours. Admins only come from the settings, and one can't disable another, or themselves.
