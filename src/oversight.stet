// The routes by which operators look after tasks.
import error
import json { Json }
import logging
import sql { Row }
import server/db { Page, Tx }
import server/http { Request, SignedIn }
import server/members_sql
import server/owned
import server/repeats
import server/row
import server/row_ids { Id }
import server/verbs { Verbs }
import ./escalation { Cause, Ending, Stage }
import ./hosts { HostName }
import ./ledger { Tasks }
import ./postponing

pub fn add_routes(edit router: http.Router<Text>) {
  router.read("GET /tasks", list_tasks)
  router.read("GET /tasks/:id", show_task)
  router.query("GET /tasks/:id/history", show_history)
  router.query("GET /tasks/:id/runs", list_runs)
  router.with(ledger.may_wait, group => {
    group.write("POST /tasks/:id/clear", clear_once)
    group.write("POST /tasks/:id/retire", retire_when_free)
  })

  // A host may have any number of tasks, and a retry has to go through them all again.
  router.with(http.Options { time_limit: 1h }, group => {
    group.write("POST /hosts/:name/postpone", postpone_host)
  })
}

type Paging = owned.Wanted<100>

// A clear's reply is saved under its idempotency key. The defaults are for one that an older build
// saved.
data TaskView is Row {
  id: Id<Tasks>,
  host: Text,
  name: Text,
  stage: Stage,
  run: Int = 0,
  sequence: Int?,
  finished: Bool = false,
  deadline: Moment?,
  retired_at: Moment?,
  retired_by: Text?,
}

TaskView is Json { writes_null = true }

fn task_views() -> sql.Rows<TaskView> {
  """
    select task.*, member.name as retired_by from {ledger.tasks()}
    left join {members_sql.member_names()} member on member.id = task.retired_by_id
    """
}

data Filter is http.Query { host: HostName? = none, stage: Stage? = none, retired: Bool = false }

fn list_tasks(_: SignedIn<Text>, filter: Filter, paging: Paging) -> Page<TaskView> {
  var rows =
    task_views().where(if filter.retired { "retired_at is not null" } else { "retired_at is null" })
  if filter.host is some(host) { rows = rows.where("host = {host}") }
  if filter.stage is some(stage) { rows = rows.where("stage = {stage}") }
  db.page<TaskView>(rows, "id", paging.page())
}

fn show_task(_: SignedIn<Text>, id: Int) -> TaskView {
  error.found(db.find<TaskView>(task_views(), id))
}

data ChangeView is Json, Row {
  number: Int,
  from_stage: Stage,
  to_stage: Stage,
  cause: Cause,
  at: Moment,
  run: Int,
  missed_deadline: Moment?,
  sequence: Int?,
  operator: Text?,
}

fn show_history(_: SignedIn<Text>, edit tx: Tx, id: Int, paging: Paging) -> Page<ChangeView> {
  _ = error.found(tx.find<TaskView>(task_views(), id))
  changes: sql.Rows<ChangeView> = """
    select stage_change.*, member.name as operator from {ledger.history_of(id)}
    left join {members_sql.member_names()} member on member.id = stage_change.operator_id
    """
  tx.page<ChangeView>(changes, "number", paging.page())
}

data RunView is Row {
  run: Int,
  sequence: Int?,
  started_at: Moment?,
  ending: Ending?,
  ended_at: Moment?,
}

RunView is Json { writes_null = true }

// The latest run is in the task's own row. Without the inner `order by`, Postgres sorts all of the
// others for each page.
fn list_runs(_: SignedIn<Text>, edit tx: Tx, id: Int, paging: Paging) -> Page<RunView> {
  _ = error.found(tx.find<TaskView>(task_views(), id))
  runs: sql.Rows<RunView> = """
    select run, sequence, run_started_at as started_at,
      case when finished then 'finished' when retired_at is not null then 'retired' end as ending,
      case when finished then finished_at else retired_at end as ended_at
    from {ledger.tasks()} where id = {id}
    union all
    (select run, sequence, started_at, ending, ended_at from {ledger.past_runs_of(id)} order by run desc)
    """
  tx.page<RunView>(runs, "run desc", paging.page())
}

// A `change` route would see to the idempotency key, but it can't wait outside its transaction.
fn clear_once(operator: SignedIn<Text>, request: Request, id: Int) -> TaskView {
  claim before clear_task(by, _, cleared) { by.id == operator.id and cleared == id }

  sent = request.header("idempotency-key")
  if sent == "" { fail error.bad_request("An Idempotency-Key can't be empty.") }
  key = sent.map(text => repeats.key(request, operator.id, text, id))
  match ledger.when_free(tx => tx.once(key, same => clear_task(operator, edit same, id))) {
    :first(task) => task
    :repeat(task) => as_repeated(task)
    :different => fail error.conflict("That key was for another request.", code: "key_reused")
    :running => fail repeats.still_running()
  }
}

// An older build saved no `finished`. But after a clear, only a finished task has no deadline.
fn as_repeated(take saved: TaskView) -> TaskView {
  TaskView { ..saved, finished: saved.finished or saved.deadline is none }
}

fn clear_task(operator: SignedIn<Text>, edit tx: Tx, id: Int) -> TaskView {
  claim before ledger.clear(_, cleared, by) { cleared == id and by == operator.id }
  claim if succeeds { ledger.clear returned _ }

  ledger.clear(edit tx, id, operator.id)
  row.required(tx.find<TaskView>(task_views(), id))
}

// Retiring a task again changes nothing, so a retry needs no idempotency key.
fn retire_when_free(operator: SignedIn<Text>, id: Int) -> TaskView {
  claim before retire_task(by, _, retired) { by.id == operator.id and retired == id }
  claim if succeeds { last retire_task returned result }

  ledger.when_free(tx => retire_task(operator, edit tx, id))
}

fn retire_task(operator: SignedIn<Text>, edit tx: Tx, id: Int) -> TaskView {
  claim before ledger.retire(_, retired, by) { retired == id and by == operator.id }
  claim if succeeds { ledger.retire returned _ }

  ledger.retire(edit tx, id, operator.id)
  row.required(tx.find<TaskView>(task_views(), id))
}

// From a second to a day.
type PostponeSeconds = Int where 1 <= it <= 86_400

data Postponement is Json { seconds: PostponeSeconds }
data Postponed is Json { until: Moment, postponed: Int }

fn postpone_host(operator: SignedIn<Text>, name: HostName, sent: Postponement) -> Postponed {
  claim if succeeds {
    postponing.postpone_host.calls.size == 1
      and postponing.postpone_host(name, result.until) returned result.postponed
  }

  _ = error.found(db.one<Text>(hosts.host_named(name)))
  by = row.required(members_sql.get(operator.id)).name
  until =
    row.required(db.one<Moment>("select clock_timestamp()")) + Duration.from_seconds(sent.seconds)

  // This comes first, since a request that fails may still have postponed some tasks.
  logging.info("postponing a host", [
    ("operator", "{by}"),
    ("host", "{name}"),
    ("until", "{until}"),
  ])
  Postponed { until, postponed: postponing.postpone_host(name, until) }
}
