// Requests that arrive together, and requests that meet a fault.
import tasks
import server/scenarios { becomes_true, checkpoint, kill, move_clock, set_peer, start, wait }
import ../main { with_server }
import ./api {
  accepted_at, add_operator, clear, column, deadline_of, every_miss, history_of, is_accepted,
  log_in, new_host, password_of, postpone, report, retire, runs_of, scene_time, stage_of, time_at,
  try_login,
}
import ./postgres { interrupt, is_saved, while_holding }

with scenarios

test "checkpoints that arrive together make one task, which keeps the newest" {
  with_server(() => {
    root = log_in("root")
    web = new_host(root, "web")
    sequences = [2, 3, 1, 3]
    replies = simulate(only: [], () => {
      tasks.map_index(4, i => report(web, "backup", sequences[i], sequences[i] * 100))
    })

    expect replies.all(reply => reply.status() == 200)
    expect is_accepted(replies[1]) != is_accepted(replies[3])
    listed = root.get("/tasks")
    expect listed.int_at("items.size") == 1 and listed.int_at("items.0.sequence") == 3
    expect time_at(listed, "items.0.deadline") - scene_time() > 200s
  })
}

test "runs that arrive together are each on record just as far as they were accepted" {
  with_server(() => {
    root = log_in("root")
    web = new_host(root, "web")
    first = report(web, "backup", 1, 600, run: 1)
    sent = [(1, 2), (3, 1), (2, 7), (3, 1)]
    replies = simulate(only: [], () => {
      tasks.map_index(4, i => report(web, "backup", sent[i].1, 600, run: sent[i].0))
    })

    expect is_accepted(replies[1]) != is_accepted(replies[3])
    var expected: List<(Int, Int)> = [(3, 1)]
    if is_accepted(replies[2]) { expected.push((2, 7)) }
    expected.push(if is_accepted(replies[0]) { (1, 2) } else { (1, 1) })
    runs = runs_of(root, first.int_at("task_id"))
    expect runs.map(it => (it.run, it.sequence)) == expected
    for i in 1..runs.size { expect runs[i].ended_at == runs[i - 1].started_at }
  })
}

test "a deadline, a checkpoint and a clear that meet count one miss and one recovery" {
  with_server(() => {
    root = log_in("root")
    web = new_host(root, "web")
    id = report(web, "backup", 1).int_at("task_id")
    simulate(only: [], () => {
      move_clock(11s)
      wait(each(0ms, 500ms))  // Deadlines are checked twice a second.
      (reported, cleared) = tasks.all(() => report(web, "backup", 2), () => clear(root, id))
      expect is_accepted(reported) and cleared.status() == 200
    })

    wait(2s)
    [missed, recovered] = history_of(root, id) else panic("the history should have two entries")
    expect missed == "missed_deadline warn"
    expect recovered == "checkpoint healthy" or recovered == "clear healthy"
    expect stage_of(root, id) == "healthy"
  })
}

test "checkpoints that race a retire go to the old task before it, or to one new task after it" {
  with_server(() => {
    root = log_in("root")
    web = new_host(root, "web")
    first = report(web, "backup", 1, 600).int_at("task_id")
    (retired, replies) = simulate(only: [], () => {
      tasks.all(
        () => retire(root, first),
        () => tasks.map_index(2, i => report(web, "backup", i + 2, 600)),
      )
    })

    expect root.get("/tasks/{first}").body == retired.body
    expect replies.all(reply => reply.status() == 200) and is_accepted(replies[1])
    (before, after) = (
      replies.filter(reply => reply.int_at("task_id") == first),
      replies.filter(reply => reply.int_at("task_id") != first),
    )
    expect retired.int_at("sequence")
      == (before.map(reply => reply.int_at("sequence")).max() else 1)

    live = root.get("/tasks")
    expect live.int_at("items.size") == min(after.size, 1)
    if after.max_by(reply => reply.int_at("sequence")) is some(newest) {
      expect after.all(reply => reply.int_at("task_id") == live.int_at("items.0.id"))
      expect live.json_at("items.0.sequence") == newest.json_at("sequence")
      expect live.json_at("items.0.deadline") == newest.json_at("deadline")
    }
  })
}

// Another request has to add the task, and an operator retire it, between two of the checkpoint's
// statements. The trigger has the same effect: the first insert adds nothing, and no task is found.
test "a first checkpoint isn't lost if its twin's task is retired at once" {
  with_server(() => {
    root = log_in("root")
    web = new_host(root, "web")
    expect is_saved([
      "create sequence inserts",
      """
        create function skip_first() returns trigger language plpgsql as $$
        begin if nextval('inserts') = 1 then return null; end if; return new; end $$
        """,
      "create trigger skip_first before insert on task for each row execute function skip_first()",
    ])
    expect is_accepted(report(web, "backup", 1))
      and column(root.get("/tasks"), "name") == ["backup"]
  })
}

test "a deadline, a clear and two retires that meet count one miss and one retirement" {
  with_server(() => {
    root = log_in("root")
    _ = add_operator(root, "ann")
    operators = [root, log_in("ann")]
    id = report(new_host(root, "web"), "backup", 1).int_at("task_id")
    (retired, cleared) = simulate(only: [], () => {
      move_clock(11s)
      wait(each(0ms, 500ms))
      tasks.all(() => tasks.map_index(2, i => retire(operators[i], id)), () => clear(root, id))
    })

    wait(2s)
    for reply in retired { expect reply.body == root.get("/tasks/{id}").body }
    if cleared.status() == 200 {
      expect history_of(root, id) == ["missed_deadline warn", "clear healthy"]
    } else {
      expect cleared.text_at("code") == "task_retired" and history_of(root, id) == every_miss[..1]
    }
  })
}

test "a deadline and two postponements that meet count one miss, and leave the later time" {
  with_server(() => {
    root = log_in("root")
    id = report(new_host(root, "web"), "backup", 1).int_at("task_id")
    (longer, shorter) = simulate(only: [], () => {
      move_clock(11s)
      wait(each(0ms, 500ms))
      tasks.all(() => postpone(root, "web", 900), () => postpone(root, "web", 600))
    })

    wait(2s)
    expect longer.int_at("postponed") == 1 and shorter.status() == 200
    expect deadline_of(root, id) == time_at(longer, "until")
    expect history_of(root, id) == every_miss[..1]
  })
}

test "a checkpoint that races a postponement is kept, and its deadline is only ever put off" {
  with_server(() => {
    root = log_in("root")
    web = new_host(root, "web")
    ids = ["sooner", "later"].map(name => report(web, name, 1, 600).int_at("task_id"))
    (reply, sooner, later) = simulate(only: [], () => {
      tasks.all(
        () => postpone(root, "web", 900),
        () => report(web, "sooner", 2, 300),
        () => report(web, "later", 2, 9_000),
      )
    })

    expect reply.status() == 200 and column(root.get("/tasks"), "sequence") == ["2", "2"]
    deadline = deadline_of(root, ids[0])
    expect deadline == time_at(sooner, "deadline") or deadline == time_at(reply, "until")
    expect deadline_of(root, ids[1]) == time_at(later, "deadline")
  })
}

// A fault can last for minutes, so these deadlines are hours apart.
test "whatever fails, a missed deadline counts once, and a checkpoint that's sent again counts once" {
  set_time_limit(5m)
  with_server(() => {
    root = log_in("root")
    web = new_host(root, "web")
    id = report(web, "backup", 1, 7_200).int_at("task_id")
    first = simulate(() => {
      move_clock(2h)
      wait(1s)
      report(web, "backup", 2, 7_200)
    })

    expect becomes_true(2m, () => root.get("/tasks/{id}").end is :status(200))
    if first.end is :status(200) { expect root.get("/tasks/{id}").int_at("sequence") == 2 }
    expect becomes_true(2m, () => report(web, "backup", 2, 7_200).end is :status(200))
    expect history_of(root, id) == ["missed_deadline warn", "checkpoint healthy"]

    // Deadlines are still being checked.
    move_clock(2h)
    expect becomes_true(2m, () => stage_of(root, id) == "warn")
  })
}

test "whatever fails, a new run that's sent again begins once, and the last is on record" {
  set_time_limit(5m)
  with_server(() => {
    root = log_in("root")
    web = new_host(root, "web")
    id = report(web, "backup", 500, 7_200, run: 1).int_at("task_id")
    first = simulate(() => report(web, "backup", 1, 7_200, run: 2))

    expect becomes_true(2m, () => report(web, "backup", 1, 7_200, run: 2).end is :status(200))
    runs = runs_of(root, id)
    expect runs.map(it => (it.run, it.sequence)) == [(2, 1), (1, 500)]
    expect runs[1].ended_at == runs[0].started_at
    if first.end is :status(200) { expect runs[0].started_at == accepted_at(first, 7_200) }
  })
}

test "whatever fails, a postponement that's answered is saved, and it's safe to send again" {
  set_time_limit(5m)
  with_server(() => {
    root = log_in("root")
    web = new_host(root, "web")
    ids = ["backup", "index"].map(name => report(web, name, 1, 7_200).int_at("task_id"))
    first = simulate(() => postpone(root, "web", 36_000))

    expect becomes_true(2m, () => root.get("/tasks").end is :status(200))
    if first.end is :status(200) {
      expect first.int_at("postponed") == 2
      for id in ids { expect deadline_of(root, id) == time_at(first, "until") }
    }

    expect becomes_true(2m, () => postpone(root, "web", 36_000).end is :status(200))
    for id in ids {
      expect root.get("/tasks/{id}").is_time_near("deadline", 10h)
        and history_of(root, id).is_empty()
    }
  })
}

test "the server starts even if its connection is reset while it adds the admin" {
  with_server(() => {
    kill()
    since = checkpoint()
    _ = tasks.all(
      () => while_holding("lock table st_member", () => {
        wait(2s)
        interrupt(:down, 100ms)
      }),
      () => {
        wait(100ms)
        start([])
      },
    )
    expect since.was_logged("the connection was lost") and since.exit_codes().is_empty()
    expect try_login("root", password_of("root")).status() == 200
  })
}

test "deadlines are checked again once the database is back" {
  with_server(() => {
    root = log_in("root")
    web = new_host(root, "web")
    id = report(web, "backup", 1, 120).int_at("task_id")
    set_peer("sql", :down)
    expect report(web, "backup", 2).status() == 503
    wait(10m)
    set_peer("sql", :ok)
    wait(1m)
    expect history_of(root, id) == ["missed_deadline warn"]
  })
}
