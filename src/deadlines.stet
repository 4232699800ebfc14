// Finds the deadlines that have passed, and has the ledger check them. A loop takes them in
// batches, earliest first, and a job catches up on any that the loop is late for.
import logging
import sql { Row }
import tasks { limit_waits }
import server/db { Tx }
import server/jobs
import server/jobs_sql
import ./ledger { Host }
import ./trouble

// ## The loop

// How long a task whose check has failed is left out of the batches, so that it doesn't hold up the
// others. Meanwhile `catch_up_by_host` tries it by itself.
const set_aside_for = 30s

// Escalates each task whose deadline has passed while it could be heard, until the server stops.
// `jobs_sql.times` can't do this, since it goes by the clock alone.
pub fn watch() {
  var set_aside = Map<Int, MonotonicTime>()
  while trouble.wait_for_look() {
    set_aside.retain((_, failed_at) => Clock.monotonic() - failed_at < set_aside_for)
    check_overdue(edit set_aside) catch e { logging.error("deadlines couldn't be checked: {e}") }
  }
}

fn check_overdue(edit set_aside: Map<Int, MonotonicTime>) {
  claim before ledger.check_batch(_, given, _) { last trouble.heard_until returned some(given) }

  while trouble.heard_until() is some(heard_until) {
    skipped = set_aside.keys()

    // Without a time limit, a connection that has gone silent could keep this waiting.
    batch = limit_waits(
      30s,
      () => db.transaction(tx => ledger.check_batch(edit tx, heard_until, skipped)),
    )
    for id in batch.failed { set_aside[id] = Clock.monotonic() }
    if not batch.is_full { return }
  }
}

// ## The catch-up job

data LateTask is Row { id: Int }

// Checks the deadlines that `watch` is late for. Here hosts take turns, so one with thousands of
// silent tasks doesn't delay the others. This job can't replace the loop, since it waits for a
// locked row. That's also why it only gets a few connections.
pub fn catch_up_by_host() {
  jobs_sql.run_due_as_owner(
    "late_deadlines",
    () => ledger.due_by_host(
      "deadline < now() - interval '0.5 seconds' and deadline <= {trouble.heard_until()}"
    ),
    "deadline",
    once_per: "id",
    check_late_deadline,
    (_: Host, _: jobs.Job<()>) => {},
    (_: Host, edit _tx: Tx, _: LateTask?, _: ()) => {},
    jobs.Options { max_concurrent: 3, max_concurrent_per_owner: 2 },
  )
}

// Returns none to say that there's no call to make, so the job's other two steps never run.
fn check_late_deadline(_: Host, edit tx: Tx, task: LateTask, _was_cut_short: Bool) -> ()? {
  ledger.check_deadline(edit tx, task.id)
  none
}
