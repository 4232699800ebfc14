// The routes that a host calls with its key.
import error
import json { Json }
import sql { Row }
import server/api_keys_sql
import server/db { Page, Tx }
import server/http { SignedIn }
import server/owned
import server/verbs { Verbs }
import ./escalation { Checkpoint, Run, Seconds, Sequence, Stage }
import ./ledger
import ./trouble { Clearance }

pub fn add_routes(edit router: http.Router<Text>) {
  // These take only a host's key, and no other route takes one.
  router.with(http.Options { caller_kinds: ["device"] }, group => {
    // The run and the sequence number already make a retry harmless.
    group.with(ledger.may_wait, slow => slow.write("POST /checkpoints", report_when_free))
    group.read("GET /orders", list_orders)
  })
}

type TaskName = Text
  where 1 <= it.char_count() <= 200 and not it.chars.any(c => c.is_unsafe_to_print()),
    "must be 1 to 200 printable characters"

data Report is Json {
  task: TaskName,
  run: Run = 0,
  sequence: Sequence,
  due_in_seconds: Seconds? = none,
  finished: Bool = false,
  next_run_in_seconds: Seconds? = none,
  stage_seconds: Seconds? = none,
}

// Fails with 400 if the fields don't go together.
fn Report.validate(self) {
  // A deadline that's left out by mistake mustn't turn the watchdog off.
  if @finished == (@due_in_seconds is not none) {
    fail error.bad_request("Send either due_in_seconds or \"finished\": true.")
  }

  if @next_run_in_seconds is not none and not @finished {
    fail error.bad_request("Send next_run_in_seconds only with \"finished\": true.")
  }

  if @stage_seconds is not none and @due_in_seconds is none and @next_run_in_seconds is none {
    fail error.bad_request("Send stage_seconds only with due_in_seconds or next_run_in_seconds.")
  }
}

fn Report.as_checkpoint(self) -> Checkpoint {
  proved require @finished or @due_in_seconds is not none

  Checkpoint {
    run: @run,
    sequence: @sequence,
    finished: @finished,
    interval_seconds: @due_in_seconds else @next_run_in_seconds,
    stage_seconds: @stage_seconds,
  }
}

// The task as it now is, so that a host whose checkpoint was ignored can see what numbers to beat.
data Receipt {
  accepted: Bool,
  task_id: Int,
  stage: Stage,
  run: Run,
  sequence: Sequence?,
  finished: Bool,
  deadline: Moment?,
}

Receipt is Json { writes_null = true }

fn receipt_for(reported: ledger.Reported) -> Receipt {
  task = reported.task
  Receipt {
    accepted: reported.is_accepted,
    task_id: reported.id,
    stage: task.stage,
    run: task.run,
    sequence: task.sequence,
    finished: task.finished,
    deadline: task.deadline,
  }
}

fn report_when_free(caller: SignedIn<Text>, sent: Report) -> Receipt {
  claim before report(by, _, passed, _) { by.id == caller.id and passed == sent }
  claim if succeeds { last report returned result }

  // This is taken before any wait, so that it grows old meanwhile, and counts as paused after two
  // seconds or so. An ignored checkpoint that was held up then leaves a miss for the checks to
  // count (NOTES.md), even if the hold paused nothing.
  clearance = trouble.clearance()
  ledger.when_free(tx => report(caller, edit tx, sent, clearance))
}

fn report(caller: SignedIn<Text>, edit tx: Tx, sent: Report, clearance: Clearance) -> Receipt {
  claim before ledger.report(_, host, name, checkpoint, _) {
    api_keys_sql.lock_device returned host
      and name == sent.task
      and checkpoint.run == sent.run
      and checkpoint.sequence == sent.sequence
      and checkpoint.finished == sent.finished
      and checkpoint.stage_seconds == sent.stage_seconds
      and (checkpoint.stage_seconds is none or checkpoint.interval_seconds is not none)
      and if sent.finished {
        checkpoint.interval_seconds == sent.next_run_in_seconds and sent.due_in_seconds is none
      } else {
        checkpoint.interval_seconds == sent.due_in_seconds
          and sent.due_in_seconds is not none
          and sent.next_run_in_seconds is none
      }
  }

  claim if succeeds {
    any ledger.report returned reported {
      result.accepted == reported.is_accepted
        and result.task_id == reported.id
        and result.stage == reported.task.stage
        and result.run == reported.task.run
        and result.sequence == reported.task.sequence
        and result.finished == reported.task.finished
        and result.deadline == reported.task.deadline
    }
  }

  host = api_keys_sql.lock_device(edit tx, caller)
  sent.validate()
  reported = ledger.report(edit tx, host, sent.task, sent.as_checkpoint(), clearance)
  receipt_for(reported)
}

// `change_number` is new for each escalation of a task, so a host can carry each out once. A
// restore gives out ids and numbers again, and then only `since` tells two orders apart.
data Order {
  id: Int,
  name: Text,
  stage: Stage,
  change_number: Int,
  since: Moment?,  // none if the history has lost that entry
  run: Run,
  sequence: Sequence?,
  finished: Bool,
}

Order is Json {
  id as "task_id"
  name as "task"
  writes_null = true
}

Order is Row { change_number as "change_count" }

// This lists how things stand, and isn't a queue, so a host that has been away never restarts a
// task that has since recovered.
fn list_orders(caller: SignedIn<Text>, paging: owned.Wanted<1_000>) -> Page<Order> {
  host = api_keys_sql.device_of(caller)
  troubled = ledger.tasks().where("host = {host} and stage <> 'healthy' and retired_at is null")
  orders: sql.Rows<Order> = """
    select task.*, (select at from {ledger.changes()} where task_id = task.id and number = task.change_count) as since
    from {troubled}
    """
  db.page<Order>(orders, "id", paging.page())
}
