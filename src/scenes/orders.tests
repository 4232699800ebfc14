// What a host is told to do, and the warning in the log.
import json
import server/scenarios { becomes_true, checkpoint, move_clock, wait }
import ../main { restart, with_server }
import ./api { column, expect_postponed, is_accepted, log_in, new_host, report, stage_of }
import ./postgres { count_tasks_at, force, move_to }

with scenarios

test "a host is told each stage of its own task, until that recovers" {
  with_server(() => {
    root = log_in("root")
    (web, mail) = (new_host(root, "web"), new_host(root, "mail"))
    _ = report(web, "steady", 1, 600)
    id = report(web, "backup", 7, 2).int_at("task_id")
    expect web.get("/orders").int_at("items.size") == 0

    for index, stage in ["warn", "restart", "isolate", "halt"] {
      expect becomes_true(3s, () => stage_of(root, id) == stage)
      order = json.object().put("task_id", id).put("task", "backup").put("stage", stage)
      since = root.get("/tasks/{id}/history").text_at("items.{index}.at")
      expected =
        order.put("change_number", index + 1).put("since", since).put("run", 0).put("sequence", 7)
      expect web.get("/orders").json_at("items") == "[{expected.put("finished", false).finish()}]"
      expect mail.get("/orders").int_at("items.size") == 0
    }

    _ = report(web, "backup", 8)
    expect web.get("/orders").int_at("items.size") == 0
  })
}

test "the pages of a host's orders list its tasks in the order that they first reported" {
  with_server(() => {
    lab = new_host(log_in("root"), "lab-2")
    for name in ["c", "a", "b"] { _ = report(lab, name, 1, 1, run: 0, stage_seconds: 600) }

    expect becomes_true(3s, () => count_tasks_at("warn") == 3)
    first = lab.get("/orders?limit=2")
    last = lab.get("/orders?limit=2&after={first.text_at("next")}")
    expect column(first, "task") == ["c", "a"] and column(last, "task") == ["b"]
    expect not last.contains(`"next"`)
  })
}

test "an order's since outlasts a postponement, an ignored checkpoint and a restart" {
  with_server(() => {
    root = log_in("root")
    edge = new_host(root, "edge-2")
    id = report(edge, "feed", 1, 1, run: 0, stage_seconds: 600).int_at("task_id")
    expect becomes_true(3s, () => stage_of(root, id) == "warn")
    orders = edge.get("/orders")
    expect column(orders, "change_number") == ["1"]
    expect column(orders, "since") == column(root.get("/tasks/{id}/history"), "at")

    _ = expect_postponed(root, "edge-2", 3_600, count: 1)
    expect edge.get("/orders").body == orders.body
    expect not is_accepted(report(edge, "feed", 1))
    expect edge.get("/orders").body == orders.body
    restart()
    expect edge.get("/orders").body == orders.body
  })
}

test "an order whose history entry is missing is still listed" {
  with_server(() => {
    root = log_in("root")
    web = new_host(root, "web")
    id = report(web, "backup", 1, 600).int_at("task_id")
    move_clock(11m)
    expect becomes_true(2s, () => stage_of(root, id) == "warn")
    force(move_to("restart", 2))
    expect column(web.get("/orders"), "stage") == ["restart"]
    expect web.get("/orders").json_at("items.0.since") == "null"
  })
}

test "a warning is logged" {
  with_server(() => {
    _ = report(new_host(log_in("root"), "web"), "backup", 1)
    since = checkpoint()
    wait(11s)
    expect since.was_logged("task 1 (backup on web) is now at warn: missed_deadline")
  })
}
