// Tasks that can't be checked, as when a stage doesn't match its history.
import server/scenarios { becomes_true, checkpoint, wait }
import ../main { with_server }
import ./api {
  clear, deadline_of, every_miss, expect_postponed, history_of, log_in, new_host, postpone, report,
  retire, scene_time, stage_of, time_at,
}
import ./postgres { add_tasks, count_tasks_at, force, is_saved }

with scenarios

test "the other tasks are still watched while some tasks' checks keep failing" {
  set_time_limit(2m)
  broken = each(1, 300)
  with_server(() => {
    root = log_in("root")
    web = new_host(root, "web")

    // These have a stage that their history doesn't lead to, and the oldest deadlines.
    add_tasks("web", "broken", broken, due: scene_time() + 1h)
    force("update task set stage = 'warn', deadline = now() - interval '1 hour'")
    since = checkpoint()
    id = report(web, "backup", 1, 3).int_at("task_id")
    for stage in ["warn", "restart", "isolate", "halt"] {
      expect becomes_true(5s, () => stage_of(root, id) == stage)
    }

    expect history_of(root, id) == every_miss
    expect since.was_logged("'s stage doesn't match its history")
    expect report(web, "broken 1", 2).status() == 500 and clear(root, 1).status() == 500
    expect retire(root, 1).status() == 500
    expect count_tasks_at("warn") == broken and history_of(root, 1).is_empty()

    // Once they're mended, their checks go through without a restart.
    force("update task set stage = 'healthy' where name <> 'backup'")
    expect becomes_true(70s, () => count_tasks_at("warn") == broken)
    expect history_of(root, 1) == ["missed_deadline warn"]
  })
}

test "a task whose check the database refuses doesn't make the others' stages late" {
  with_server(() => {
    root = log_in("root")
    web = new_host(root, "web")
    expect is_saved(["alter table task add check (name <> 'refused' or stage = 'healthy')"])
    _ = report(web, "refused", 1, 1)
    id = report(web, "dead", 1, 3, stage_seconds: 1).int_at("task_id")
    wait(10s)
    history = root.get("/tasks/{id}/history")
    for i in 0..4 {
      expect time_at(history, "items.{i}.at") - time_at(history, "items.{i}.missed_deadline")
        < 600ms
    }
  })
}

test "the log says which task is stuck" {
  with_server(() => {
    web = new_host(log_in("root"), "web")
    _ = (report(web, "steady", 1, 600), report(web, "broken", 1, 5))
    force("update task set stage = 'warn' where id = 2")

    by_checkpoint = checkpoint()
    expect report(web, "broken", 2).status() == 500
    expect by_checkpoint.was_logged("task 2's stage doesn't match its history")

    by_check = checkpoint()
    wait(6s)
    expect by_check.was_logged("task 2's stage doesn't match its history")
  })
}

test "a stuck task fails a postponement, but the host's other tasks are postponed" {
  with_server(() => {
    root = log_in("root")
    web = new_host(root, "web")
    sent = ["before", "broken", "after"].map(name => report(web, name, 1, 600))
    force("update task set stage = 'warn' where id = 2")

    since = checkpoint()
    expect postpone(root, "web", 900).status() == 500
    expect since.was_logged("postponing a host")
    expect since.was_logged("task 2's stage doesn't match its history")
    for id in [1, 3] {
      expect root.get("/tasks/{id}").is_time_near("deadline", 900s)
    }

    expect deadline_of(root, 2) == time_at(sent[1], "deadline")

    force("update task set stage = 'healthy' where id = 2")
    _ = expect_postponed(root, "web", 1_000, count: 3)
  })
}
