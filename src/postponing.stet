// Postpones all of a host's tasks, a batch at a time, with the most urgent first.
import server/db
import ./ledger

// How many tasks have got the new deadline so far, and the ids of any that were stuck.
data Tally { postponed: Int = 0, stuck: List<Int> = [] }

// Returns how many of the host's tasks got `until` as their deadline. A task that's held or stuck
// mustn't get the others halted, so it only fails the request once they've all been tried.
pub fn postpone_host(host: Str, until: Moment) -> Int {
  claim before ledger.postpone_batch(_, _, given) { given == until }

  // Without `retired_at`, Postgres has no index by host.
  ids = db.all<Int>("""
    select id from {ledger.tasks()} where host = {host} and retired_at is null and deadline < {until}
    order by deadline, id
    """)

  // The held tasks are tried again with each new group, so one that comes free doesn't wait for the
  // rest. A group is at least as large as they are, which gets past thousands in a few tries.
  var tally = Tally {}, untried = ids[..], held = List<Int>()
  while not untried.is_empty() {
    group = untried.first_items(max(ledger.batch_size, held.size))
    untried = untried[group.size..]
    held = postpone_all_but_held(edit tally, held + group, until)
  }

  var retries = ledger.retries_while_held()
  while not held.is_empty() and retries.wait() {
    held = postpone_all_but_held(edit tally, held, until)
  }

  if tally.stuck.first() is some(id) { fail ledger.task_stuck(id) }
  if not held.is_empty() { fail ledger.task_busy() }
  tally.postponed
}

// Returns the ids of the tasks that someone else holds.
fn postpone_all_but_held(edit tally: Tally, take ids: List<Int>, until: Moment) -> List<Int> {
  loop {
    batch = db.transaction(tx => ledger.postpone_batch(edit tx, ids, until))
    tally.postponed += batch.postponed
    tally.stuck += batch.stuck
    ids.retain(id => not batch.taken.has(id))
    if ids.is_empty() or batch.taken.size < ledger.batch_size { return ids }
  }
}
