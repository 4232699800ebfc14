# Notes

## Open questions about the spec
- **Is a checkpoint with the same sequence number as the last one accepted?** The spec only says that an older one is ignored. Here a repeat is ignored too, since otherwise a late retry could make a dead task look healthy. So a restarted task has to go on from a higher number.
- **When is the next deadline after a missed one?** No report names it. Here each stage lasts as long as the last checkpoint allowed, counted from the escalation. A task that takes longer than that to restart will be isolated and halted, so it should name a later deadline.
- **How does the service restart, isolate or halt a task?** It calls nobody. Each host asks for its orders and carries them out, and only the host knows who a task's peers are. A host that's down or doesn't ask does none of it, though its tasks still go through the stages.
- **Does a checkpoint bring back a halted task?** Here it does, as from any other stage.
- **How does a batch task end?** The spec has every report name a deadline, so a task that had finished would be restarted. Here its last checkpoint says that it has finished, and it then has no deadline.

## Rules that must always hold
1. Each missed deadline moves a task exactly one stage forward, and nothing else moves it forward. A task that reports on time is left alone.
2. Only a checkpoint from that task, or an operator's clear, returns it to healthy.
3. A checkpoint that's older than the last one accepted changes nothing.
4. A halted task never escalates further.
5. Every stage change is in the task's history with its cause, and replaying the history gives the current stage.
6. A task that hasn't finished or been halted is always being watched.
7. A host can only report for its own tasks and see its own orders, and only while its key is valid.
