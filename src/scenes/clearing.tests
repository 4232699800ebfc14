// An operator's clear.
import tasks
import server/scenarios { becomes_true, checkpoint, move_clock, wait }
import ../main { with_server }
import ./api {
  add_operator, clear, every_miss, finish, history_of, is_accepted, log_in, new_host, report,
  stage_of, time_at,
}

with scenarios

test "a cleared task is healthy and watched again, and its history names the operator" {
  with_server(() => {
    root = log_in("root")
    web = new_host(root, "web")
    id = report(web, "backup", 5, 1).int_at("task_id")
    expect becomes_true(10s, () => stage_of(root, id) == "halt")

    expect clear(root, id).text_at("stage") == "healthy"
    expect not is_accepted(report(web, "backup", 4))
    expect root.get("/tasks/{id}/history").text_at("items.4.operator") == "root"

    expect becomes_true(10s, () => stage_of(root, id) == "halt")
    expect history_of(root, id) == every_miss + ["clear healthy"] + every_miss
    expect clear(root, 99).status() == 404
  })
}

test "clearing a healthy task changes nothing" {
  with_server(() => {
    root = log_in("root")
    first = report(new_host(root, "web"), "backup", 1)
    wait(5s)
    expect clear(root, first.int_at("task_id")).json_at("deadline") == first.json_at("deadline")
    expect history_of(root, first.int_at("task_id")).is_empty()
  })
}

test "clearing a task that has finished doesn't start watching it again" {
  with_server(() => {
    root = log_in("root")
    web = new_host(root, "web")
    id = report(web, "backup", 1, 1).int_at("task_id")
    _ = finish(web, "backup", 2)
    expect clear(root, id).json_at("deadline") == "null"
    wait(10s)
    expect history_of(root, id).is_empty() and web.get("/orders").int_at("items.size") == 0
  })
}

test "a late clear counts the miss, even if it gets there before the deadline check" {
  with_server(() => {
    root = log_in("root")
    first = report(new_host(root, "web"), "backup", 1)
    id = first.int_at("task_id")
    move_clock(11s)
    expect stage_of(root, id) == "healthy"

    since = checkpoint()
    cleared = clear(root, id)
    expect since.was_logged("now at warn: missed_deadline")
    expect since.was_logged("now at healthy: clear")
    expect history_of(root, id) == ["missed_deadline warn", "clear healthy"]
    history = root.get("/tasks/{id}/history")
    expect history.json_at("items.0.missed_deadline") == first.json_at("deadline")
    expect time_at(cleared, "deadline") == time_at(history, "items.1.at") + 10s
  })
}

test "an idempotency key is for one operator's clear of one task, and repeats its reply" {
  with_server(() => {
    root = log_in("root")
    _ = add_operator(root, "ann")
    web = new_host(root, "web")
    ids = ["backup", "index"].map(name => report(web, name, 1).int_at("task_id"))
    expect becomes_true(12s, () => ids.all(id => stage_of(root, id) == "warn"))

    keyed = root.with_header("idempotency-key", "once")
    expect clear(keyed, 99).status() == 404
    (first, twin) = tasks.all(() => clear(keyed, ids[0]), () => clear(keyed, ids[0]))
    _ = report(web, "backup", 2, 600)
    expect first.status() == 200 and twin.body == first.body
    expect clear(keyed, ids[0]).body == first.body

    reused = clear(keyed, ids[1])
    expect reused.status() == 409 and reused.text_at("code") == "key_reused"
    expect stage_of(root, ids[1]) == "warn"
    expect clear(log_in("ann").with_header("idempotency-key", "once"), ids[1]).text_at("stage")
      == "healthy"
  })
}

test "a clear with an empty idempotency key is refused" {
  with_server(() => {
    root = log_in("root")
    id = report(new_host(root, "web"), "backup", 1).int_at("task_id")

    // The server trims the space. With "", the test's client wouldn't send the header at all.
    expect clear(root.with_header("idempotency-key", " "), id).status() == 400
  })
}

test "a clear that's sent again under its idempotency key doesn't undo a later escalation" {
  with_server(() => {
    root = log_in("root")
    id = report(new_host(root, "web"), "backup", 1).int_at("task_id")
    for _ in 0..2 {
      expect becomes_true(12s, () => stage_of(root, id) == "warn")
      expect clear(root.with_header("idempotency-key", "once"), id).status() == 200
    }

    expect history_of(root, id) == ["missed_deadline warn", "clear healthy", "missed_deadline warn"]
  })
}
