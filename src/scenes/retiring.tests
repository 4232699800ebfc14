// Retiring a task.
import server/scenarios { becomes_true, move_clock, wait }
import ../main { with_server }
import ./api {
  add_operator, clear, column, every_miss, finish, history_of, is_accepted, log_in, new_host,
  report, retire, stage_of,
}

with scenarios

test "retiring frees a name from a huge sequence number, and gets rid of a halted task" {
  with_server(() => {
    root = log_in("root")
    web = new_host(root, "web-1")
    first = report(web, "backup", 7, 60).int_at("task_id")
    expect is_accepted(finish(web, "backup", Int.max_value()))
    expect not is_accepted(report(web, "backup", 8, 1))

    retired = retire(root, first)
    expect retired.text_at("stage") == "healthy" and retired.int_at("sequence") == Int.max_value()
    expect retired.json_at("deadline") == "null" and retired.text_at("retired_by") == "root"
    expect retired.is_time_near("retired_at", 0s)

    again = report(web, "backup", 8, 1)
    second = again.int_at("task_id")
    expect is_accepted(again) and second != first
    expect becomes_true(10s, () => stage_of(root, second) == "halt")
    expect column(root.get("/tasks/{second}/history"), "number") == ["1", "2", "3", "4"]
    expect history_of(root, first).is_empty() and root.get("/tasks/{first}").body == retired.body
    expect column(web.get("/orders"), "task_id") == ["{second}"]

    expect retire(root, second).text_at("stage") == "halt"
    expect history_of(root, second) == every_miss
    expect web.get("/orders").int_at("items.size") == 0
    for query in ["", "?host=web-1", "?stage=halt", "?retired=false", "?host=web-2&retired=true"] {
      expect root.get("/tasks{query}").int_at("items.size") == 0
    }

    expect column(root.get("/tasks?host=web-1&retired=true"), "id") == ["{first}", "{second}"]
    expect column(root.get("/tasks?host=web-1&retired=true&stage=halt"), "id") == ["{second}"]
    oldest = root.get("/tasks?retired=true&limit=1")
    expect oldest.json_at("items") == "[{retired.body}]"
    expect column(root.get("/tasks?retired=true&after={oldest.text_at("next")}"), "id")
      == ["{second}"]
    expect root.get("/tasks?retired=maybe").status() == 400
  })
}

test "retiring a task again changes nothing, and it can't be cleared" {
  with_server(() => {
    root = log_in("root")
    _ = add_operator(root, "ann")
    (ann, web) = (log_in("ann"), new_host(root, "web-1"))
    id = report(web, "backup", 1, 1).int_at("task_id")
    stage = each("healthy", "halt")
    expect becomes_true(10s, () => stage_of(root, id) == stage)
    first = retire(root, id)

    // The task that has its name now is left alone.
    successor = report(web, "backup", 0, 600).int_at("task_id")
    wait(2s)
    again = retire(ann, id)
    expect again.status() == 200 and again.body == first.body
    refused = clear(ann, id)
    expect refused.status() == 409 and refused.text_at("code") == "task_retired"
    expect ann.get("/tasks/{id}").body == first.body
    expect column(ann.get("/tasks"), "id") == ["{successor}"]
    expect retire(ann, 999_999).status() == 404
  })
}

test "a retired task stays at its stage, while another host's of that name is halted" {
  with_server(() => {
    root = log_in("root")
    ann_id = add_operator(root, "ann").text_at("id")
    (ann, hosts) = (log_in("ann"), [new_host(root, "web-1"), new_host(root, "web-2")])
    ids = hosts.map(host => report(host, "sync", 1, 5).int_at("task_id"))
    expect becomes_true(7s, () => ids.all(id => stage_of(root, id) == "warn"))
    expect retire(ann, ids[0]).status() == 200
    expect root.post("/operators/{ann_id}/disable", "").status() == 204

    wait(20s)
    shown = root.get("/tasks/{ids[0]}")
    expect shown.text_at("stage") == "warn" and shown.json_at("deadline") == "null"
    expect shown.text_at("retired_by") == "ann" and history_of(root, ids[0]) == every_miss[..1]
    expect hosts[0].get("/orders").int_at("items.size") == 0
    expect column(hosts[1].get("/orders"), "stage") == ["halt"]
  })
}

test "a late retire counts the miss, even if it gets there before the deadline check" {
  with_server(() => {
    root = log_in("root")
    id = report(new_host(root, "web"), "backup", 1).int_at("task_id")
    move_clock(11s)
    expect stage_of(root, id) == "healthy"

    retired = retire(root, id)
    expect retired.text_at("stage") == "warn" and retired.json_at("deadline") == "null"
    wait(1m)
    expect history_of(root, id) == ["missed_deadline warn"]
  })
}

test "a task that isn't retired has both fields as null, and an earlier clear's reply is repeated" {
  with_server(() => {
    root = log_in("root")
    id = report(new_host(root, "web"), "backup", 1).int_at("task_id")
    keyed = root.with_header("idempotency-key", "once")
    cleared = clear(keyed, id)
    expect cleared.json_at("retired_at") == "null" and cleared.json_at("retired_by") == "null"
    expect root.get("/tasks/{id}").body == cleared.body
    expect root.get("/tasks").json_at("items") == "[{cleared.body}]"

    retired = retire(root, id)
    expect clear(keyed, id).body == cleared.body and root.get("/tasks/{id}").body == retired.body
  })
}
