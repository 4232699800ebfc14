// One host's backlog of deadlines mustn't delay another's.
import server/scenarios { becomes_true, set_peer }
import ../main { with_server }
import ./api { log_in, new_host, report, stage_of, time_at }
import ./postgres { add_tasks, count_tasks_at }

with scenarios

// Adds 600 silent tasks, whose deadlines are `gap` apart from `first` on.
fn add_backlog(host: Str, first: Moment, gap: Duration, interval_seconds: Int) {
  add_tasks(host, "silent", 600, due: first, gap: gap, interval_seconds: interval_seconds)

  // Otherwise a check would take none of the test's time.
  set_peer("sql", :slow(20ms))
}

test "a task is warned on time while another host's deadlines pass faster than they're checked" {
  set_time_limit(2m)
  with_server(() => {
    root = log_in("root")
    (_, mail) = (new_host(root, "web"), new_host(root, "mail"))
    first = report(mail, "backup", 1, 6)
    add_backlog("web", time_at(first, "deadline") - 5s, 10ms, 1)
    expect becomes_true(8s, () => stage_of(root, first.int_at("task_id")) == "warn")
  })
}

// The backlog begins before the task's deadline or with it, and comes all at once or steadily.
test "a task's stages come on time, whatever the shape of another host's backlog" {
  set_time_limit(5m)
  (lead, gap, interval_seconds) =
    each((5s, 0ms, 1), (3s, 10ms, 1), (5s, 10ms, 600), (100ms, 0ms, 600), (100ms, 1ms, 1))
  with_server(() => {
    root = log_in("root")
    (_, mail) = (new_host(root, "web"), new_host(root, "mail"))
    first = report(mail, "backup", 1, 6)
    id = first.int_at("task_id")
    add_backlog("web", time_at(first, "deadline") - lead, gap, interval_seconds)
    expect becomes_true(30s, () => stage_of(root, id) == "restart")

    history = root.get("/tasks/{id}/history")
    for i in 0..2 {
      expect time_at(history, "items.{i}.at") - time_at(history, "items.{i}.missed_deadline") < 2s
    }

    // The backlog gets its turns too.
    set_peer("sql", :ok)
    expect becomes_true(20s, () => count_tasks_at("healthy") == 0)
  })
}
