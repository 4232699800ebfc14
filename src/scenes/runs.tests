// A task's runs: restarts, finishes and next runs.
import server/scenarios { becomes_true, move_clock, wait }
import ../main { with_server }
import ./api {
  ShownRun, accepted_at, clear, column, every_miss, finish, history_of, is_accepted, is_finished,
  log_in, new_host, report, retire, runs_of, stage_of, time_at,
}

with scenarios

test "a restarted task counts from 1 again, and its earlier run is ignored from then on" {
  with_server(() => {
    root = log_in("root")
    web = new_host(root, "web-1")
    first = report(web, "pump", 500, 3, run: 1)
    id = first.int_at("task_id")
    expect becomes_true(8s, () => stage_of(root, id) == "restart")
    orders = web.get("/orders")
    expect column(orders, "run") == ["1"] and column(orders, "sequence") == ["500"]

    restarted = report(web, "pump", 1, 600, run: 2)
    expect is_accepted(restarted) and restarted.int_at("task_id") == id
    expect stage_of(root, id) == "healthy" and web.get("/orders").int_at("items.size") == 0
    expect history_of(root, id) == every_miss[..2] + ["checkpoint healthy"]
    history = root.get("/tasks/{id}/history")
    expect column(history, "run") == ["1", "1", "2"]
    expect history.text_at("items.2.from_stage") == "restart"
    expect history.int_at("items.2.sequence") == 1

    for ignored in [
      report(web, "pump", 501, 600, run: 1),
      finish(web, "pump", 502, run: 1),
      report(web, "pump", 900),
      report(web, "pump", 1, 600, run: 2),
    ] {
      expect not is_accepted(ignored) and ignored.int_at("run") == 2
      expect ignored.int_at("sequence") == 1
      expect ignored.json_at("deadline") == restarted.json_at("deadline")
    }

    expect is_accepted(report(web, "pump", 2, 600, run: 2))
    shown = root.get("/tasks/{id}")
    expect shown.int_at("run") == 2 and shown.int_at("sequence") == 2

    going = ShownRun { run: 2, sequence: 2, started_at: accepted_at(restarted) }
    replaced = ShownRun {
      run: 1,
      sequence: 500,
      started_at: accepted_at(first, 3),
      ending: "replaced",
      ended_at: going.started_at,
    }

    expect runs_of(root, id) == [going, replaced]
    listed = root.get("/tasks/{id}/runs")
    expect listed.json_at("items.0.ending") == "null"
      and listed.json_at("items.0.ended_at") == "null"

    retired_at = time_at(retire(root, id), "retired_at")
    successor = report(web, "pump", 1, 600, run: 1)
    expect runs_of(root, id)
      == [ShownRun { ..going, ending: "retired", ended_at: retired_at }, replaced]
    expect runs_of(root, successor.int_at("task_id"))
      == [ShownRun { run: 1, sequence: 1, started_at: accepted_at(successor) }]
  })
}

test "a task that reports after every restart is never isolated" {
  with_server(() => {
    root = log_in("root")
    web = new_host(root, "web")
    id = report(web, "pump", 1, 2, run: 0).int_at("task_id")
    var expected = List<Text>()
    for run in 1..=6 {
      expect becomes_true(6s, () => stage_of(root, id) == "restart")
      expect is_accepted(report(web, "pump", 1, 2, run: run))
      expected += every_miss[..2] + ["checkpoint healthy"]
    }

    expect history_of(root, id) == expected
  })
}

test "a new run gets its deadline, even at the sequence number that the last run ended on" {
  with_server(() => {
    web = new_host(log_in("root"), "web")
    _ = report(web, "pump", 1, 60, run: 1)
    again = report(web, "pump", 1, 600, run: 2)
    expect is_accepted(again) and again.is_time_near("deadline", 600s)
  })
}

test "retiring frees a name from a huge run number" {
  with_server(() => {
    root = log_in("root")
    web = new_host(root, "web")
    huge = report(web, "pump", 0, 600, run: Int.max_value())
    expect huge.int_at("run") == Int.max_value()
      and not is_accepted(report(web, "pump", 1, 600, run: 1))
    expect retire(root, huge.int_at("task_id")).int_at("run") == Int.max_value()
    again = report(web, "pump", 1, 600, run: 1)
    expect is_accepted(again) and again.int_at("task_id") != huge.int_at("task_id")
  })
}

test "a next run that never starts is escalated and cleared like any other deadline" {
  with_server(() => {
    root = log_in("root")
    web = new_host(root, "web")
    expect not is_finished(report(web, "nightly", 1, 600, run: 10))
    done = finish(web, "nightly", 2, run: 10, next_run_in_seconds: 6)
    id = done.int_at("task_id")
    expect is_finished(done) and done.is_time_near("deadline", 6s)
    expect is_finished(report(web, "nightly", 1, 600, run: 10))  // It's ignored.

    expect becomes_true(8s, () => stage_of(root, id) == "warn")
    warned = root.get("/tasks/{id}")
    expect time_at(warned, "deadline")
      == time_at(root.get("/tasks/{id}/history"), "items.0.at") + 6s
    expect is_finished(warned) and column(web.get("/orders"), "finished") == ["true"]

    keyed = root.with_header("idempotency-key", "once")
    cleared = clear(keyed, id)
    expect is_finished(cleared) and clear(keyed, id).body == cleared.body
    expect not is_finished(report(web, "nightly", 1, 600, run: 11))
    expect history_of(root, id) == ["missed_deadline warn", "clear healthy"]
  })
}

test "a nightly job that never starts is halted within seconds, and a clear gives it the night" {
  with_server(() => {
    root = log_in("root")
    web = new_host(root, "web-2")
    first = report(web, "nightly", 1, 600, run: 10)
    id = first.int_at("task_id")
    done = finish(web, "nightly", 40, run: 10, next_run_in_seconds: 6, stage_seconds: 2)
    expect done.text_at("stage") == "healthy" and is_finished(done)
    expect done.is_time_near("deadline", 6s)
    tenth = ShownRun {
      run: 10,
      sequence: 40,
      started_at: accepted_at(first),
      ending: "finished",
      ended_at: accepted_at(done, 6),
    }

    expect runs_of(root, id) == [tenth]

    expect becomes_true(15s, () => stage_of(root, id) == "halt")
    expect runs_of(root, id) == [tenth]
    misses = root.get("/tasks/{id}/history")
    expect misses.json_at("items.0.missed_deadline") == done.json_at("deadline")
    for i in 0..3 {
      expect time_at(misses, "items.{i + 1}.missed_deadline")
        == time_at(misses, "items.{i}.at") + 2s
    }

    orders = web.get("/orders")
    expect column(orders, "run") == ["10"] and column(orders, "finished") == ["true"]

    cleared = clear(root, id)
    expect cleared.text_at("stage") == "healthy" and is_finished(cleared)
    expect time_at(cleared, "deadline")
      == time_at(root.get("/tasks/{id}/history"), "items.4.at") + 6s

    last = finish(web, "nightly", 0, run: 11)
    expect is_accepted(last) and last.json_at("deadline") == "null"
    wait(10s)
    expect stage_of(root, id) == "healthy"
    expect column(root.get("/tasks/{id}/history"), "run") == ["10", "10", "10", "10", "10"]

    at = time_at(root.get("/tasks/{id}/runs"), "items.0.started_at")
    eleventh = ShownRun { run: 11, sequence: 0, started_at: at, ending: "finished", ended_at: at }
    expect runs_of(root, id) == [eleventh, tenth]
    expect is_finished(retire(root, id)) and runs_of(root, id) == [eleventh, tenth]
  })
}

test "a checkpoint that leaves out a stage's length ends it, and a late new run counts the miss" {
  with_server(() => {
    root = log_in("root")
    web = new_host(root, "web-1")
    id = report(web, "slow", 1, 1, run: 1, stage_seconds: 600).int_at("task_id")
    expect becomes_true(3s, () => stage_of(root, id) == "warn")
    warned_at = time_at(root.get("/tasks/{id}/history"), "items.0.at")
    expect time_at(root.get("/tasks/{id}"), "deadline") == warned_at + 600s

    expect is_accepted(report(web, "slow", 2, 1, run: 1))
    move_clock(2s)
    expect stage_of(root, id) == "healthy"  // No check has noticed yet.
    expect is_accepted(report(web, "slow", 0, 1, run: 2))
    recovery: List<Text> = ["missed_deadline warn", "checkpoint healthy"]
    expect history_of(root, id) == recovery + recovery
    expect column(root.get("/tasks/{id}/history"), "run") == ["1", "1", "1", "2"]
    expect becomes_true(10s, () => stage_of(root, id) == "halt")
    expect runs_of(root, id).map(it => it.ending) == [none, some("replaced")]
  })
}

test "a run that reports after its finish is going again, unless that's another finish" {
  with_server(() => {
    root = log_in("root")
    web = new_host(root, "web")
    id = finish(web, "nightly", 1, run: 1).int_at("task_id")
    going = ShownRun { run: 1, sequence: 3, started_at: runs_of(root, id)[0].started_at }
    wait(5s)
    again = finish(web, "nightly", 2, run: 1, next_run_in_seconds: 600)
    expect runs_of(root, id)
      == [ShownRun { ..going, sequence: 2, ending: "finished", ended_at: accepted_at(again) }]

    expect not is_finished(report(web, "nightly", 3, 600, run: 1)) and runs_of(root, id) == [going]
    next = report(web, "nightly", 1, 600, run: 2)
    expect runs_of(root, id)[1]
      == ShownRun { ..going, ending: "replaced", ended_at: accepted_at(next) }
  })
}

test "the pages of a task's runs have each of its own once, even if another begins on the way" {
  with_server(() => {
    root = log_in("root")
    web = new_host(root, "web")
    most = Int.max_value()
    for run in [0, 9, 10, most - 1] {
      _ = (report(web, "pump", 1, 600, run: run), report(web, "other", 1, 600, run: run / 2))
    }

    newest = root.get("/tasks/1/runs?limit=1")
    expect column(newest, "run") == ["{most - 1}"]

    _ = report(web, "pump", 1, 600, run: most)
    middle = root.get("/tasks/1/runs?limit=2&after={newest.text_at("next")}")
    oldest = root.get("/tasks/1/runs?limit=2&after={middle.text_at("next")}")
    expect column(middle, "run") == ["10", "9"] and column(oldest, "run") == ["0"]
    expect not oldest.contains(`"next":"`)
    expect root.get("/tasks/999999/runs").status() == 404
  })
}
