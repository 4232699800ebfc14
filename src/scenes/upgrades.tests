// Databases that earlier builds left.
import sql
import server/scenarios { becomes_true }
import ../database
import ../main { with_old_database }
import ./api {
  ShownRun, add_key, column, is_accepted, is_finished, log_in, report, retire, runs_of, time_at,
  with_key,
}

with scenarios

test "a database from before tasks could be retired opens, with none retired" {
  rows: List<Sql> = [
    "insert into host (name) values ('web')",
    """
      insert into task (host, name, sequence, interval_seconds, deadline)
      values ('web', 'silent', 3, 600, now()), ('web', 'finished', 9, 600, null)
      """,
  ]

  with_old_database(database.first_steps, rows, () => {
    root = log_in("root")
    web = with_key("web", add_key(root, "web"))
    expect becomes_true(2s, () => column(web.get("/orders"), "task") == ["silent"])
    expect column(root.get("/tasks"), "name") == ["silent", "finished"]
    expect root.get("/tasks?retired=true").int_at("items.size") == 0

    expect not is_accepted(report(web, "finished", 1))
    expect retire(root, 2).status() == 200 and is_accepted(report(web, "finished", 1))
  })
}

// The last has a stage that its history doesn't lead to, as after a bad restore.
const rows_from_before_runs: List<Sql> = [
  "insert into host (name) values ('web')",
  "alter table task disable trigger user",
  "alter table stage_change disable trigger user",
  """
    insert into task (host, name, stage, sequence, interval_seconds, deadline, change_count, retired_at, retired_by_id)
    values
      ('web', 'warned', 'warn', 7, 7200, now() + interval '2 hours', 1, null, null),
      ('web', 'finished', 'healthy', 9, 600, null, 0, null, null),
      ('web', 'retired', 'healthy', 3, 600, null, 0, now(), 'someone'),
      ('web', 'stuck', 'healthy', 3, 600, null, 1, null, null)
    """,
  """
    insert into stage_change (task_id, number, from_stage, to_stage, cause, at, missed_deadline)
    values (1, 1, 'healthy', 'warn', 'missed_deadline', now(), now())
    """,
  "alter table task enable trigger user",
  "alter table stage_change enable trigger user",
]

test "a database from before there were runs opens, with each task in run 0" {
  steps = database.first_steps + database.retiring_steps
  with_old_database(steps, rows_from_before_runs, () => {
    root = log_in("root")
    web = with_key("web", add_key(root, "web"))
    for id in 1..=3 {
      shown = root.get("/tasks/{id}")
      expect shown.int_at("run") == 0 and is_finished(shown) == (id == 2)
    }

    expect column(root.get("/tasks/1/history"), "run") == ["0"]
    going = ShownRun { run: 0, sequence: 7, started_at: none }
    finished = ShownRun { ..going, sequence: 9, ending: "finished" }
    retired_at = time_at(root.get("/tasks/3"), "retired_at")
    expect runs_of(root, 1) == [going] and runs_of(root, 2) == [finished]
    expect runs_of(root, 3)
      == [ShownRun { ..going, sequence: 3, ending: "retired", ended_at: retired_at }]

    expect not is_accepted(report(web, "warned", 7)) and is_accepted(report(web, "warned", 8))
    expect is_accepted(report(web, "finished", 1, 600, run: 1))
    expect runs_of(root, 1) == [ShownRun { ..going, sequence: 8 }]
      and runs_of(root, 2)[1] == finished
  })
}
