// Postponing a host. held.tests and stuck.tests have the tasks that get in its way.
import server/scenarios { becomes_true, checkpoint, move_clock, set_peer, wait }
import server/test_db
import ../main { restart, with_server }
import ./api {
  add_host, add_operator, clear, deadline_of, every_miss, expect_postponed, finish, history_of,
  is_accepted, is_finished, log_in, new_host, postpone, report, retire, runs_of, scene_time,
  stage_of, stages, time_at,
}
import ./postgres { add_tasks, count_tasks_at }

with scenarios

test "postponing moves a host's earlier deadlines, and leaves every other as it is" {
  with_server(() => {
    root = log_in("root")
    (db_1, web_2) = (new_host(root, "db-1"), new_host(root, "web-2"))
    etl = report(db_1, "etl", 1, 3, run: 1).int_at("task_id")
    archive = report(db_1, "archive", 1, 9_000)
    finished = finish(db_1, "report", 1).int_at("task_id")
    mirror = report(web_2, "mirror", 1, 3).int_at("task_id")

    until = expect_postponed(root, "db-1", 600, count: 1)
    expect deadline_of(root, etl) == until and deadline_of(root, finished) is none
    expect deadline_of(root, archive.int_at("task_id")) == time_at(archive, "deadline")
    wait(5s)
    expect stage_of(root, etl) == "healthy" and history_of(root, etl).is_empty()
    expect stage_of(root, mirror) == "warn"

    _ = expect_postponed(root, "db-1", 60, count: 0)
    expect deadline_of(root, etl) == until
    later = expect_postponed(root, "db-1", 1_200, count: 1)
    ignored = report(db_1, "etl", 1, 3, run: 1)
    expect not is_accepted(ignored) and time_at(ignored, "deadline") == later
    expect time_at(clear(root, etl), "deadline") == later
  })
}

test "a postponed task keeps its order, and a checkpoint or a clear sets its deadline as usual" {
  with_server(() => {
    root = log_in("root")
    db_1 = new_host(root, "db-1")
    etl = report(db_1, "etl", 1, 3, run: 1).int_at("task_id")
    _ = expect_postponed(root, "db-1", 1_200, count: 1)
    back = report(db_1, "etl", 2, 2, run: 1, stage_seconds: 600)
    expect is_accepted(back) and back.is_time_near("deadline", 2s)

    expect becomes_true(4s, () => stage_of(root, etl) == "warn")
    orders = db_1.get("/orders")
    until = expect_postponed(root, "db-1", 3_600, count: 1)
    expect deadline_of(root, etl) == until and stage_of(root, etl) == "warn"
    expect history_of(root, etl) == every_miss[..1] and db_1.get("/orders").body == orders.body

    cleared = clear(root, etl)
    expect time_at(cleared, "deadline")
      == time_at(root.get("/tasks/{etl}/history"), "items.1.at") + 2s
    retired = retire(root, etl)
    _ = expect_postponed(root, "db-1", 86_400, count: 0)
    expect root.get("/tasks/{etl}").body == retired.body
  })
}

test "a next run that's postponed is missed at the new time, and its stages are as long as ever" {
  with_server(() => {
    root = log_in("root")
    db_1 = new_host(root, "db-1")
    dump =
      finish(db_1, "dump", 1, run: 0, next_run_in_seconds: 3, stage_seconds: 1).int_at("task_id")
    runs = runs_of(root, dump)
    until = expect_postponed(root, "db-1", 5, count: 1)
    expect is_finished(root.get("/tasks/{dump}")) and runs_of(root, dump) == runs

    expect becomes_true(15s, () => stage_of(root, dump) == "halt")
    misses = root.get("/tasks/{dump}/history")
    expect time_at(misses, "items.0.missed_deadline") == until
    for i in 0..3 {
      expect time_at(misses, "items.{i + 1}.missed_deadline")
        == time_at(misses, "items.{i}.at") + 1s
    }

    _ = expect_postponed(root, "db-1", 86_400, count: 0)
    expect deadline_of(root, dump) is none and history_of(root, dump) == every_miss
  })
}

test "any operator's postponement is logged, outlasts a restart, and doesn't cover a later task" {
  with_server(() => {
    root = log_in("root")
    _ = add_operator(root, "ann")
    db_1 = new_host(root, "db-1")
    archive = report(db_1, "archive", 1, 9_000).int_at("task_id")
    since = checkpoint()
    until = expect_postponed(log_in("ann"), "db-1", 86_400, count: 1)
    expect since.was_logged("postponing a host operator=\"ann\" host=\"db-1\" until={until}")

    restart()
    expect deadline_of(root, archive) == until
    expect report(db_1, "vacuum", 1, 600).is_time_near("deadline", 600s)
  })
}

test "a postponement that's sent again counts from the new time, even under its idempotency key" {
  with_server(() => {
    root = log_in("root")
    lab = new_host(root, "lab-2")
    for name in ["c", "a", "b"] { _ = report(lab, name, 1, 1, run: 0, stage_seconds: 600) }

    expect becomes_true(3s, () => count_tasks_at("warn") == 3)
    keyed = root.with_header("idempotency-key", "p")
    first = expect_postponed(keyed, "lab-2", 3_600, count: 3)
    wait(1s)
    expect expect_postponed(keyed, "lab-2", 3_600, count: 3) > first
  })
}

test "a postponement that's refused moves nothing" {
  with_server(() => {
    root = log_in("root")
    db_1 = new_host(root, "db-1")
    vacuum = report(db_1, "vacuum", 1, 600)
    since = checkpoint()
    for seconds in [-1, 0, 86_401] { expect postpone(root, "db-1", seconds).status() == 400 }
    for body in ["", "\{}", `{"seconds":null}`, `{"seconds":900.5}`, `{"seconds":"900"}`] {
      expect root.post("/hosts/db-1/postpone", body).status() == 400
    }

    for host in ["nowhere", "DB-1"] { expect postpone(root, host, 900).status() == 404 }
    expect postpone(db_1, "db-1", 900).status() == 401
    expect deadline_of(root, vacuum.int_at("task_id")) == time_at(vacuum, "deadline")
    expect not since.was_logged("postponing a host")

    _ = add_host(root, "empty")
    _ = expect_postponed(root, "empty", 1, count: 0)
  })
}

test "a late postponement counts the miss, even if it gets there before the deadline check" {
  with_server(() => {
    root = log_in("root")
    id = report(new_host(root, "web"), "backup", 1, 600).int_at("task_id")
    for index, (seconds, count) in [(900, 1), (60, 0), (900, 1), (900, 0)] {
      missed = deadline_of(root, id)
      move_clock(16m)
      expect history_of(root, id).size == index  // No check has noticed yet.
      since = checkpoint()
      until = expect_postponed(root, "web", seconds, count)
      expect since.was_logged(
        "task {id} (backup on web) is now at {stages[index + 1]}: missed_deadline"
      )
      expect (deadline_of(root, id) == until) == (count == 1)
      wait(2s)
      expect history_of(root, id) == every_miss[..index + 1]
      expect missed == time_at(root.get("/tasks/{id}/history"), "items.{index}.missed_deadline")
    }

    expect deadline_of(root, id) is none
  })
}

test "a host with many tasks is postponed in full, most urgent first, however long that takes" {
  set_time_limit(2m)
  with_server(() => {
    root = log_in("root")
    _ = add_host(root, "web")
    add_tasks("web", "later", 449, due: scene_time() + 600s)
    add_tasks("web", "urgent", 1, due: scene_time() + 15s)

    set_peer("sql", :slow(200ms))
    started = checkpoint().since
    reply = postpone(root, "web", 900)
    expect checkpoint().since - started > 30_000 and reply.int_at("postponed") == 450

    set_peer("sql", :ok)
    until = time_at(reply, "until")
    expect test_db.rows("select id from task where deadline = {until} and stage = 'healthy'").size
      == 450
  })
}
