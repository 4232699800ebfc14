// Outages of the database and locks in it, and how they pause the deadline checks.
import sql
import tasks
import server/scenarios { TestClient, checkpoint, kill, silence_connections, start, wait }
import server/test_db
import ../main { with_server }
import ./api {
  clear, every_miss, expect_postponed, finish, history_of, is_accepted, log_in, new_host, report,
  retire,
}
import ./postgres { RowLock, count_tasks_at, interrupt, is_saved, while_holding }

with scenarios

// How a live task reports. Each of these keeps to its deadlines, which are three seconds off. One
// that sends each checkpoint twice is like one whose reply was lost.
table Rhythm   | pause: Duration | copies: Int {
  steady       | 1s              | 1
  just_in_time | 2_900ms         | 1
  repeating    | 1_400ms         | 2
}

// Reports for `time`, and then finishes.
fn keep_reporting(host: TestClient, task: Str, rhythm: Rhythm, time: Duration) {
  ends = checkpoint().since + time.ms()
  var answered = 0
  while checkpoint().since < ends {
    if report(host, task, answered / rhythm.copies, 3, run: 0, stage_seconds: 1).status() >= 500 {
      wait(200ms)
    } else {
      answered += 1
      wait(rhythm.pause)
    }
  }

  expect is_accepted(finish(host, task, answered + 1))
}

// Runs `scene` once the host has a live task for each of `rhythms`. They go on for `time`.
fn with_live_tasks(host: TestClient, rhythms: [Rhythm], time: Duration, scene: fn()) {
  _ = tasks.all(
    () => {
      wait(4s)
      scene()
    },
    () => tasks.map_index(rhythms.size, i => {
      wait(3s * i / rhythms.size)
      keep_reporting(host, "live {i}", rhythms[i], time)
    }),
  )
}

const mixed_rhythms: List<Rhythm> = List.filled_by(12, i => Rhythm.all[i % 3])

fn count_live_past_warn() -> Int {
  test_db.rows("""
    select distinct id from task join stage_change on task_id = id
    where name like 'live %' and to_stage not in ('healthy', 'warn')
    """).size
}

test "a failover gets no live task past warn, and a dead one is still halted" {
  set_time_limit(5m)
  response: scenarios.PeerResponse = each(:drop, :stall)
  with_server(() => {
    root = log_in("root")
    (first, second) = (new_host(root, "edge-1"), new_host(root, "edge-2"))
    with_live_tasks(first, List.filled(20, Rhythm.steady), 80s, () => {
      dead = report(second, "dead", 1, 3, stage_seconds: 1).int_at("task_id")
      silence_connections("sql")
      interrupt(response, 15s)
      wait(1m)
      expect count_live_past_warn() == 0 and count_tasks_at("healthy") == 20
      expect history_of(root, dead) == every_miss
    })
  })
}

test "no outage gets a live task past warn, or delays a dead one for more than a minute" {
  set_time_limit(10m)
  response: scenarios.PeerResponse = each(:down, :drop, :stall)
  time = each(100ms, 5s, 40s)
  with_server(() => {
    root = log_in("root")
    web = new_host(root, "web")
    with_live_tasks(web, mixed_rhythms, time + 1m, () => {
      dead = report(web, "dead", 1, 3, stage_seconds: 1).int_at("task_id")
      if response is not :down { silence_connections("sql") }
      interrupt(response, time)
      wait(1m)
      expect history_of(root, dead) == every_miss
    })

    expect count_live_past_warn() == 0
  })
}

// Checkpoints may still be waiting on another copy's silent connections.
test "a copy that starts during an outage pauses its checks too, and logs that" {
  with_server(() => {
    root = log_in("root")
    dead = report(new_host(root, "web"), "dead", 1, 3, stage_seconds: 1).int_at("task_id")
    kill()
    since = checkpoint()
    _ = tasks.all(() => interrupt(:down, 5s), () => start([]))
    wait(35s)
    expect history_of(root, dead).is_empty() and since.was_logged("deadline checks are paused")
    wait(25s)
    expect history_of(root, dead) == every_miss and since.was_logged("deadline checks have resumed")
  })
}

test "while the checks are paused, a late request counts one miss, unless it's ignored" {
  with_server(() => {
    root = log_in("root")
    (web, mail) = (new_host(root, "web"), new_host(root, "mail"))
    ids = ["reported", "cleared", "retired", "repeated"].map(
      name => report(web, name, 1, 3, stage_seconds: 1).int_at("task_id")
    )
    postponed = report(mail, "postponed", 1, 3, stage_seconds: 1).int_at("task_id")
    interrupt(:down, 5s)
    wait(10s)

    expect is_accepted(report(web, "reported", 2, 600))
      and not is_accepted(report(web, "repeated", 1))
    _ = (clear(root, ids[1]), retire(root, ids[2]), expect_postponed(root, "mail", 900, count: 1))
    expect history_of(root, ids[0]) == ["missed_deadline warn", "checkpoint healthy"]
    expect history_of(root, ids[1]) == ["missed_deadline warn", "clear healthy"]
    for id in [ids[2], postponed] { expect history_of(root, id) == ["missed_deadline warn"] }
    expect history_of(root, ids[3]).is_empty()
  })
}

test "a lock on the table of keys, or on another host's key, gets no live task past warn" {
  set_time_limit(5m)
  burst = each(0, 40)
  lock: Sql = if burst == 0 {
    "lock table st_key"
  } else {
    "select id from st_key where holder = 'tenant:device:edge-2' for update"
  }

  with_server(() => {
    root = log_in("root")
    (first, second) = (new_host(root, "edge-1"), new_host(root, "edge-2"))
    with_live_tasks(first, List.filled(10, Rhythm.steady), 20s, () => {
      _ = tasks.all(
        () => while_holding(lock, () => wait(10s)),
        () => {
          wait(100ms)
          tasks.map_index(burst, i => report(second, "burst {i}", 1, 600))
        },
      )
      wait(3s)
      expect count_live_past_warn() == 0 and count_tasks_at("healthy") == 10 + burst
    })
  })
}

fn expect_no_harm_from(lock: Sql, rhythms: [Rhythm] = mixed_rhythms) {
  root = log_in("root")
  (web, mail) = (new_host(root, "web"), new_host(root, "mail"))
  with_live_tasks(web, rhythms[..6], 16s, () => {
    _ = report(mail, "dead", 1, 3, stage_seconds: 1)
    while_holding(lock, () => wait(8s))
  })

  expect count_live_past_warn() == 0
  wait(50s)
  expect count_tasks_at("halt") == 1
}

// This finds the tables for itself, so it covers those that are added later.
test "no lock on a table gets a live task past warn, or delays a dead one for more than a minute" {
  set_time_limit(10m)
  with_server(() => {
    tables = test_db.rows("select tablename from pg_tables where schemaname = 'public' order by 1")
    (name, mode) = (tables[each(0..tables.size)][0], each("access exclusive", "share"))
    expect is_saved([
      """
        create function lock_table(name text, mode text) returns void language plpgsql
        as 'begin execute format(''lock table %I in %s mode'', name, mode); end'
        """,
    ])

    expect_no_harm_from("select lock_table({name}, {mode})")
  })
}

test "no lock on rows gets a live task past warn, or delays a dead one for more than a minute" {
  set_time_limit(5m)
  lock = each(RowLock.all)
  with_server(() => expect_no_harm_from(lock.statement))
}

// This pauses nothing, so once a row is free, its task has one stage in which to send a checkpoint
// that's accepted.
test "holding its own row doesn't get a live task past warn" {
  with_server(
    () => expect_no_harm_from(
      "select id from task for update",
      mixed_rhythms.filter(it => it != :repeating),
    )
  )
}
