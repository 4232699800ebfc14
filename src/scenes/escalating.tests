// Missed deadlines, and the stages that they lead to.
import server/scenarios { becomes_true, kill, move_clock, start, wait }
import ../main { with_server }
import ./api {
  column, every_miss, finish, history_of, is_accepted, log_in, new_host, report, stage_of,
}

with scenarios

test "a silent task moves one stage at each deadline, and stays halted" {
  with_server(() => {
    root = log_in("root")
    first = report(new_host(root, "web"), "backup", 1)
    id = first.int_at("task_id")
    for (stage, next) in [
      ("healthy", "warn"),
      ("warn", "restart"),
      ("restart", "isolate"),
      ("isolate", "halt"),
    ] {
      wait(9s)
      expect stage_of(root, id) == stage
      expect becomes_true(2s, () => stage_of(root, id) == next)
    }

    wait(1m)
    expect history_of(root, id) == every_miss
    expect root.get("/tasks/{id}").json_at("deadline") == "null"
    oldest = root.get("/tasks/{id}/history?limit=3")
    expect oldest.json_at("items.0.missed_deadline") == first.json_at("deadline")
    expect root.get("/tasks/{id}/history?after={oldest.text_at("next")}").int_at("items.0.number")
      == 4
    expect root.get("/tasks/99/history").status() == 404
  })
}

test "a task that reports on time, and then finishes, is never escalated" {
  with_server(() => {
    root = log_in("root")
    web = new_host(root, "web")
    for sequence in 0..4 {
      _ = report(web, "backup", sequence)
      wait(9s)
    }

    last = web.post("/checkpoints", `{"task":"backup","sequence":4,"finished":true}`)
    expect is_accepted(last) and last.json_at("deadline") == "null"
    wait(1m)
    expect history_of(root, last.int_at("task_id")).is_empty()
  })
}

test "only a newer checkpoint from its own host brings a task back" {
  with_server(() => {
    root = log_in("root")
    (web, mail) = (new_host(root, "web"), new_host(root, "mail"))
    id = report(web, "backup", 5, 1).int_at("task_id")
    expect becomes_true(10s, () => stage_of(root, id) == "halt")

    _ = (report(web, "backup", 4), report(web, "backup", 5), report(web, "other", 6))
    _ = report(mail, "backup", 6)
    expect stage_of(root, id) == "halt"

    expect report(web, "backup", 6).text_at("stage") == "healthy"
    expect history_of(root, id) == every_miss + ["checkpoint healthy"]
    expect root.get("/tasks/{id}/history").int_at("items.4.sequence") == 6
  })
}

test "a late checkpoint counts as a miss, even if it gets there before the deadline check" {
  with_server(() => {
    root = log_in("root")
    web = new_host(root, "web")
    id = report(web, "backup", 1).int_at("task_id")
    move_clock(11s)
    expect stage_of(root, id) == "healthy"
    expect is_accepted(report(web, "backup", 2))
    expect history_of(root, id) == ["missed_deadline warn", "checkpoint healthy"]
  })
}

test "an old checkpoint for an overdue task is ignored, and the miss still counts once" {
  with_server(() => {
    root = log_in("root")
    web = new_host(root, "web")
    id = report(web, "backup", 5, 600).int_at("task_id")
    for index, (sequence, stage) in [(4, "warn"), (5, "restart"), (0, "isolate"), (5, "halt")] {
      move_clock(11m)
      expect history_of(root, id).size == index  // No check has noticed yet.
      ignored = report(web, "backup", sequence, 7_200)
      expect not is_accepted(ignored)
      expect ignored.text_at("stage") == stage and ignored.int_at("sequence") == 5

      wait(2s)
      expect history_of(root, id) == every_miss[..index + 1]
      expect root.get("/tasks/{id}").json_at("deadline") == ignored.json_at("deadline")
    }
  })
}

test "a long outage costs a task one stage" {
  with_server(() => {
    root = log_in("root")
    id = report(new_host(root, "web"), "backup", 1).int_at("task_id")
    kill()
    wait(5h)
    start([])
    wait(8s)
    expect history_of(root, id) == ["missed_deadline warn"]
  })
}

test "the list narrows to each stage, with the tasks that have no deadline" {
  with_server(() => {
    root = log_in("root")
    (web, mail) = (new_host(root, "web"), new_host(root, "mail"))
    _ = (finish(web, "finished", 1), report(mail, "steady", 1, 7_200))

    // Each task is named for the stage that it ends at.
    for name in ["halt", "isolate", "restart", "warn"] {
      id = report(web, name, 1, 600).int_at("task_id")
      move_clock(11m)
      expect becomes_true(2s, () => stage_of(root, id) == "warn")
    }

    for stage in ["warn", "restart", "isolate", "halt"] {
      expect column(root.get("/tasks?stage={stage}"), "name") == [stage]
      expect column(root.get("/tasks?stage={stage}&host=web"), "name") == [stage]
      expect column(root.get("/tasks?stage={stage}&host=mail"), "name").is_empty()
    }

    expect column(root.get("/tasks?stage=healthy"), "name") == ["finished", "steady"]
    expect column(root.get("/tasks?host=web"), "name")
      == ["finished", "halt", "isolate", "restart", "warn"]
    expect root.get("/tasks?stage=halted").status() == 400
  })
}
