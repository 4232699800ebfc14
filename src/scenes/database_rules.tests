// The writes that Postgres refuses, even if they don't come from the server.
import sql
import server/scenarios { kill, move_clock }
import server/test_db
import ../main { with_server }
import ./api { finish, log_in, new_host, report, retire }
import ./postgres { is_saved, move_to }

with scenarios

fn add_miss(number: Int, from: Str, to: Str) -> Sql {
  """
    insert into stage_change (task_id, number, from_stage, to_stage, cause, at, missed_deadline)
    values (1, {number}, {from}, {to}, 'missed_deadline', now(), now())
    """
}

test "the database refuses a write that would make a history untrue" {
  with_server(() => {
    _ = report(new_host(log_in("root"), "web"), "backup", 5, 600)
    expect is_saved([move_to("warn", 1), add_miss(1, "healthy", "warn")])

    expect not is_saved([move_to("restart", 1)])
    expect not is_saved([move_to("restart", 2)])
    expect not is_saved([move_to("healthy", 0)])
    expect not is_saved([add_miss(2, "warn", "restart")])
    expect not is_saved([move_to("isolate", 2), add_miss(2, "warn", "isolate")])
    expect not is_saved([move_to("isolate", 2), add_miss(2, "restart", "isolate")])
    expect not is_saved([move_to("restart", 3), add_miss(3, "warn", "restart")])
    expect not is_saved([move_to("healthy", 2), add_miss(2, "warn", "healthy")])
    expect not is_saved(["update task set deadline = null"])
    expect not is_saved(["update task set sequence = 4"])

    expect is_saved([move_to("restart", 2), add_miss(2, "warn", "restart")])
    expect not is_saved(["update stage_change set at = now() + interval '1 hour'"])
    expect not is_saved(["delete from stage_change where number = 1"])
  })
}

test "the database refuses a write that would end a watch, or begin one for a finished task" {
  with_server(() => {
    web = new_host(log_in("root"), "web")
    _ = (report(web, "backup", 5, 600), finish(web, "done", 5))

    expect not is_saved(["update task set deadline = null where id = 1"])
    expect not is_saved(["update task set deadline = deadline + interval '1 year' where id = 1"])
    expect not is_saved(["update task set deadline = now() where id = 2"])
    expect not is_saved(["delete from task where id = 1"])

    expect not is_saved(["update task set deadline = null, sequence = 6 where id = 1"])
    expect not is_saved(["update task set deadline = null, finished = true where id = 1"])
    expect not is_saved(["update task set finished = false where id = 2"])

    expect is_saved(["update task set deadline = null, sequence = 6, finished = true where id = 1"])
    expect is_saved(["update task set deadline = now() + interval '1 hour', sequence = 7"])

    // A clear has to leave a deadline.
    expect is_saved([
      "update task set stage = 'warn', change_count = 1 where id = 1",
      add_miss(1, "healthy", "warn"),
    ])
    add_clear: Sql = """
      insert into stage_change (task_id, number, from_stage, to_stage, cause, at, operator_id)
      select 1, 2, 'warn', 'healthy', 'clear', now(), id from st_member
      """
    expect not is_saved([
      "update task set stage = 'healthy', change_count = 2, deadline = null where id = 1",
      add_clear,
    ])
    expect is_saved(["update task set stage = 'healthy', change_count = 2 where id = 1", add_clear])
  })
}

test "the database lets a deadline be put off to a day from now, unless it has passed" {
  with_server(() => {
    _ = report(new_host(log_in("root"), "web"), "backup", 5, 600)
    kill()  // so that no deadline check counts the miss below

    expect not is_saved(["update task set deadline = deadline - interval '1 second'"])
    expect not is_saved(["update task set deadline = now() + interval '86401 seconds'"])
    expect is_saved(["update task set deadline = now() + interval '86400 seconds'"])

    move_clock(25h)
    expect not is_saved(["update task set deadline = now() + interval '1 hour'"])
    expect is_saved(["update task set deadline = now() + interval '1 hour', sequence = 6"])
  })
}

test "the database refuses a second task under a name, until the first is retired" {
  with_server(() => {
    root = log_in("root")
    id = report(new_host(root, "web"), "backup", 5, 600).int_at("task_id")
    add_twin: Sql = "insert into task (host, name) values ('web', 'backup')"
    expect not is_saved([add_twin])
    expect retire(root, id).status() == 200
    expect is_saved([add_twin]) and not is_saved([add_twin])
  })
}

test "the database refuses a retired task that has a deadline, and any change to one" {
  with_server(() => {
    _ = report(new_host(log_in("root"), "web"), "backup", 5, 600)
    expect is_saved([move_to("warn", 1), add_miss(1, "healthy", "warn")])

    retired: Sql = "retired_at = now(), retired_by_id = (select id from st_member)"
    expect not is_saved(["update task set {retired}"])
    expect not is_saved(["update task set retired_at = now(), deadline = null"])
    expect is_saved(["update task set {retired}, deadline = null"])

    expect not is_saved(["update task set sequence = 6"])
    expect not is_saved(["update task set retired_at = retired_at + interval '1 hour'"])
    expect not is_saved([
      "update task set retired_at = null, retired_by_id = null, sequence = 6, deadline = now()",
    ])
    expect not is_saved([move_to("restart", 2), add_miss(2, "warn", "restart")])
    expect not is_saved([add_miss(2, "warn", "restart")])
    expect not is_saved(["delete from task"])
  })
}

test "the database refuses a lower run, and a lower sequence number within a run" {
  with_server(() => {
    _ = report(new_host(log_in("root"), "web"), "backup", 5, 600, run: 2)
    expect not is_saved(["update task set run = 1, sequence = 6"])
    expect not is_saved(["update task set sequence = 4"])
    expect is_saved(["update task set run = 3, sequence = 4"])
  })
}

test "the database refuses any change to the record of an earlier run" {
  with_server(() => {
    web = new_host(log_in("root"), "web")
    _ = (report(web, "backup", 9, 600, run: 1), report(web, "backup", 5, 600, run: 2))
    expect test_db.rows("select run from past_run").size == 1
    expect not is_saved(["update past_run set sequence = 10"])
    expect not is_saved(["delete from past_run"])
  })
}
