// These tests run the real server beside an empty database, on a simulated network and clock.
import json
import sql
import tasks
import server/db { Schema }
import server/scenarios {
  Reply, TestClient, anonymous, becomes_true, checkpoint, consistently, kill, move_clock, set_peer,
  silence_connections, start, wait,
}
import server/test_db
import ./scenes/api {
  CheckpointBody, ShownRun, add_host, clear, column, deadline_of, every_miss, expect_postponed,
  finish, history_of, is_accepted, is_finished, log_in, new_host, password_of, postpone, report,
  retire, runs_of, scene_time, send, stages, time_at, try_login,
}
import ./scenes/postgres {
  Hold, RowLock, add_tasks, count_tasks_at, holding, interrupt, is_saved, while_holding,
}

with scenarios

const first_admin: [Str] = ["ADMIN_NAME=root", "ADMIN_PASSWORD=the password of root"]

pub fn with_server(scene: fn()) {
  test_db.run(main, database.Migrations.steps, settings: first_admin, scene)
}

// Starts the server on a database that has only had `steps`, and then `inserts`.
pub fn with_old_database(steps: [db.Step], inserts: [Sql], scene: fn()) {
  test_db.run(main, steps, settings: first_admin, inserts: inserts, scene)
}

// Kills the server, and starts it with these as ADMIN_NAME, ADMIN_PASSWORD and DISABLE_ADMIN. If
// `disable` is left out, that setting stays as it was.
pub fn restart(admin: Str = "root", password: Str? = none, disable: Str? = none) {
  var given: List<Text> = [
    "ADMIN_NAME={admin}",
    "ADMIN_PASSWORD={password else password_of(admin)}",
  ]
  if disable is some(name) { given.push("DISABLE_ADMIN={name}") }
  kill()
  start(given)
}

test "the first admin logs in with the password from the settings" {
  with_server(() => {
    expect try_login("root", password_of("root")).int_at("role") == 1
    expect try_login("root", "a wrong guess").status() == 401
  })
}

// ## Rows that someone else holds

test "a task that reports on time is left alone while checkpoints pile up for a locked one" {
  with_server(() => {
    root = log_in("root")
    (web, mail) = (new_host(root, "web"), new_host(root, "mail"))
    _ = report(web, "held", 0, 600)
    id = report(mail, "steady", 0, 3).int_at("task_id")
    while_holding("update task set sequence = sequence where name = 'held'", () => {
      _ = tasks.all(
        () => tasks.map_index(20, i => report(web, "held", i + 1, 600)),
        () => {
          for sequence in 1..=5 {
            wait(1s)
            expect is_accepted(report(mail, "steady", sequence, 3))
          }

          finish(mail, "steady", 6)
        },
      )
    })

    expect history_of(root, id).is_empty()
  })
}

type Ask = report | clear | retire

// The held tasks were the first, so their names have their ids.
fn ask_for_held(root: TestClient, web: TestClient, ask: Ask, id: Int) -> Reply {
  match ask {
    :report => report(web, "held {id}", 1, 600)
    :clear => clear(root, id)
    :retire => retire(root, id)
  }
}

// This tries each route that changes a task, with more requests than the server has connections.
test "a held task holds up only its own requests, which get 503 and can be sent again" {
  set_time_limit(5m)
  (hold, ask, count) = (each(Hold.all), each(Ask.all), each(1, 30))
  with_server(() => {
    root = log_in("root")
    hosts = [new_host(root, "web"), new_host(root, "mail")]

    // Their deadlines pass while they're held, so the loop and the catch-up job meet the locks too.
    for id in 1..=count { _ = report(hosts[0], "held {id}", 0, 2) }
    steady = hosts.map(host => report(host, "steady", 0, 3).int_at("task_id"))
    silent = report(hosts[0], "silent", 0, 1).int_at("task_id")
    while_holding(holding(hold), () => {
      (refused, _) = tasks.all(
        () => tasks.map_index(30, i => ask_for_held(root, hosts[0], ask, i % count + 1)),
        () => {
          for sequence in 1..=7 {
            wait(1s)
            for host in hosts { expect is_accepted(report(host, "steady", sequence, 3)) }
          }

          for host in hosts { _ = finish(host, "steady", 8) }
          expect history_of(root, silent) == every_miss
        },
      )
      expect refused.all(reply => reply.status() == 503)
    })

    for id in steady { expect history_of(root, id).is_empty() }
    again = ask_for_held(root, hosts[0], ask, 1)
    expect again.status() == 200 and (ask != :report or is_accepted(again))
  })
}

test "a request waits for a task that's only held for a moment" {
  (ask, moment) = (each(Ask.all), each(100ms, 3s))
  with_server(() => {
    root = log_in("root")
    web = new_host(root, "web")
    _ = report(web, "held 1", 0, 600)
    started = checkpoint().since
    (_, reply) = tasks.all(
      () => while_holding(holding(:edited), () => wait(moment + 100ms)),
      () => {
        wait(100ms)
        reply = ask_for_held(root, web, ask, 1)
        expect checkpoint().since - started >= moment.ms() + 100
        reply
      },
    )
    expect reply.status() == 200 and (ask != :report or is_accepted(reply))
  })
}

test "held tasks fail a postponement after one wait, and the host's others are postponed at once" {
  (hold, count) = (each(Hold.all), each(1, 5))
  with_server(() => {
    root = log_in("root")
    web = new_host(root, "web")
    held = List.filled_by(count, i => report(web, "held {i + 1}", 0, 2))
    free = report(web, "free", 0, 2).int_at("task_id")
    while_holding(holding(hold), () => {
      started = checkpoint().since
      refused = postpone(root, "web", 900)

      // A 503 would say that nothing was done.
      expect refused.status() == 500 and refused.text_at("code") == "task_busy"
      expect 3_000 < checkpoint().since - started < 7_000
      expect history_of(root, free).is_empty()
      for i, first in held {
        expect deadline_of(root, i + 1) == time_at(first, "deadline")
      }
    })

    until = expect_postponed(root, "web", 900, count + 1)
    for id in 1..=free { expect deadline_of(root, id) == until }
    expect history_of(root, 1) == every_miss[..1] and history_of(root, free).is_empty()
  })
}

test "a postponement waits for a task that's held for a moment, and takes no other task twice" {
  with_server(() => {
    root = log_in("root")
    web = new_host(root, "web")
    _ = (report(web, "held 1", 0, 600), report(web, "free", 0, 600))
    (_, reply, (back, added)) = tasks.all(
      () => while_holding(holding(:edited), () => wait(2s)),
      () => {
        wait(100ms)
        postpone(root, "web", 900)
      },
      () => {
        wait(1s)
        (report(web, "free", 1, 60), report(web, "new", 1, 60))
      },
    )
    expect reply.int_at("postponed") == 2 and deadline_of(root, 1) == time_at(reply, "until")
    expect deadline_of(root, 2) == time_at(back, "deadline")
    expect deadline_of(root, 3) == time_at(added, "deadline")
  })
}

test "a held task only fails a postponement that has to change it" {
  with_server(() => {
    root = log_in("root")
    (web, mail) = (new_host(root, "web"), new_host(root, "mail"))
    _ = (report(web, "held 1", 0, 9_000), finish(web, "held 2", 0), report(mail, "held 3", 0, 60))
    while_holding(holding(:locked), () => {
      _ = expect_postponed(root, "web", 900, count: 0)
      expect postpone(root, "mail", 900).status() == 503
    })
  })
}

// The database is slowed, so that a thousand tasks take some seconds.
fn postpone_while_urgent_are_held(root: TestClient, host: Str, held_for: Duration) -> Reply {
  (_, reply) = tasks.all(
    () => while_holding(
      "select id from task where name like 'urgent%' for update",
      () => wait(held_for),
    ),
    () => {
      wait(100ms)
      set_peer("sql", :slow(10ms))
      postpone(root, host, 7_200)
    },
  )
  reply
}

test "a big host's urgent task is postponed in time, though it's held for a moment" {
  set_time_limit(2m)
  with_server(() => {
    root = log_in("root")
    big = new_host(root, "big-1")
    add_tasks("big-1", "later", 3_000, due: scene_time() + 1h, stage_seconds: 2)
    id = report(big, "urgent", 1, 2, run: 0, stage_seconds: 2).int_at("task_id")
    reply = postpone_while_urgent_are_held(root, "big-1", 500ms)
    expect history_of(root, id) == [] and deadline_of(root, id) == time_at(reply, "until")
    expect reply.int_at("postponed") == 3_001
  })
}

// Those that are held for good are due first, and may outnumber a batch. The three seconds are for
// the batch that is under way as the others come free, and three more.
test "tasks that come free are postponed before later ones, however many others are held" {
  set_time_limit(5m)
  (urgent, held, moment) = (each(1, 250), each(0, 250), each(500ms, 2s))
  with_server(() => {
    root = log_in("root")
    _ = add_host(root, "web")
    add_tasks("web", "later", 2_000, due: scene_time() + 1h, stage_seconds: 2)
    add_tasks("web", "held", held, due: scene_time() + moment + 3s, stage_seconds: 2)
    add_tasks("web", "urgent", urgent, due: scene_time() + moment + 3s, stage_seconds: 2)
    while_holding(holding(:locked), () => {
      reply = postpone_while_urgent_are_held(root, "web", moment)
      expect reply.status() == if held == 0 { 200 } else { 500 }
    })

    in_time = test_db.rows(
      "select id from task where change_count = 0 and deadline > now() + interval '1 hour'"
    )
    expect in_time.size == 2_000 + urgent
  })
}

// ## Trouble with the database

// How a live task reports. Each of these keeps to its deadlines, which are three seconds off. One
// that sends each checkpoint twice is like one whose reply was lost.
table Rhythm   | pause: Duration | copies: Int {
  steady       | 1s              | 1
  just_in_time | 2_900ms         | 1
  repeating    | 1_400ms         | 2
}

// Reports for `time`, and then finishes.
fn keep_reporting(host: TestClient, task: Str, rhythm: Rhythm, time: Duration) {
  ends = checkpoint().since + time.ms()
  var answered = 0
  while checkpoint().since < ends {
    if report(host, task, answered / rhythm.copies, 3, run: 0, stage_seconds: 1).status() >= 500 {
      wait(200ms)
    } else {
      answered += 1
      wait(rhythm.pause)
    }
  }

  expect is_accepted(finish(host, task, answered + 1))
}

// Runs `scene` once the host has a live task for each of `rhythms`. They go on for `time`.
fn with_live_tasks(host: TestClient, rhythms: [Rhythm], time: Duration, scene: fn()) {
  _ = tasks.all(
    () => {
      wait(4s)
      scene()
    },
    () => tasks.map_index(rhythms.size, i => {
      wait(3s * i / rhythms.size)
      keep_reporting(host, "live {i}", rhythms[i], time)
    }),
  )
}

const mixed_rhythms: List<Rhythm> = List.filled_by(12, i => Rhythm.all[i % 3])

fn count_live_past_warn() -> Int {
  test_db.rows("""
    select distinct id from task join stage_change on task_id = id
    where name like 'live %' and to_stage not in ('healthy', 'warn')
    """).size
}

test "a failover gets no live task past warn, and a dead one is still halted" {
  set_time_limit(5m)
  response: scenarios.PeerResponse = each(:drop, :stall)
  with_server(() => {
    root = log_in("root")
    (first, second) = (new_host(root, "edge-1"), new_host(root, "edge-2"))
    with_live_tasks(first, List.filled(20, Rhythm.steady), 80s, () => {
      dead = report(second, "dead", 1, 3, stage_seconds: 1).int_at("task_id")
      silence_connections("sql")
      interrupt(response, 15s)
      wait(1m)
      expect count_live_past_warn() == 0 and count_tasks_at("healthy") == 20
      expect history_of(root, dead) == every_miss
    })
  })
}

test "no outage gets a live task past warn, or delays a dead one for more than a minute" {
  set_time_limit(10m)
  response: scenarios.PeerResponse = each(:down, :drop, :stall)
  time = each(100ms, 5s, 40s)
  with_server(() => {
    root = log_in("root")
    web = new_host(root, "web")
    with_live_tasks(web, mixed_rhythms, time + 1m, () => {
      dead = report(web, "dead", 1, 3, stage_seconds: 1).int_at("task_id")
      if response is not :down { silence_connections("sql") }
      interrupt(response, time)
      wait(1m)
      expect history_of(root, dead) == every_miss
    })

    expect count_live_past_warn() == 0
  })
}

// Checkpoints may still be waiting on another copy's silent connections.
test "a copy that starts during an outage pauses its checks too, and logs that" {
  with_server(() => {
    root = log_in("root")
    dead = report(new_host(root, "web"), "dead", 1, 3, stage_seconds: 1).int_at("task_id")
    kill()
    since = checkpoint()
    _ = tasks.all(() => interrupt(:down, 5s), () => start([]))
    wait(35s)
    expect history_of(root, dead).is_empty() and since.was_logged("deadline checks are paused")
    wait(25s)
    expect history_of(root, dead) == every_miss and since.was_logged("deadline checks have resumed")
  })
}

test "while the checks are paused, a late request counts one miss, unless it's ignored" {
  with_server(() => {
    root = log_in("root")
    (web, mail) = (new_host(root, "web"), new_host(root, "mail"))
    ids = ["reported", "cleared", "retired", "repeated"].map(
      name => report(web, name, 1, 3, stage_seconds: 1).int_at("task_id")
    )
    postponed = report(mail, "postponed", 1, 3, stage_seconds: 1).int_at("task_id")
    interrupt(:down, 5s)
    wait(10s)

    expect is_accepted(report(web, "reported", 2, 600))
      and not is_accepted(report(web, "repeated", 1))
    _ = (clear(root, ids[1]), retire(root, ids[2]), expect_postponed(root, "mail", 900, count: 1))
    expect history_of(root, ids[0]) == ["missed_deadline warn", "checkpoint healthy"]
    expect history_of(root, ids[1]) == ["missed_deadline warn", "clear healthy"]
    for id in [ids[2], postponed] { expect history_of(root, id) == ["missed_deadline warn"] }
    expect history_of(root, ids[3]).is_empty()
  })
}

test "a lock on the table of keys, or on another host's key, gets no live task past warn" {
  set_time_limit(5m)
  burst = each(0, 40)
  lock: Sql = if burst == 0 {
    "lock table st_key"
  } else {
    "select id from st_key where holder = 'tenant:device:edge-2' for update"
  }

  with_server(() => {
    root = log_in("root")
    (first, second) = (new_host(root, "edge-1"), new_host(root, "edge-2"))
    with_live_tasks(first, List.filled(10, Rhythm.steady), 20s, () => {
      _ = tasks.all(
        () => while_holding(lock, () => wait(10s)),
        () => {
          wait(100ms)
          tasks.map_index(burst, i => report(second, "burst {i}", 1, 600))
        },
      )
      wait(3s)
      expect count_live_past_warn() == 0 and count_tasks_at("healthy") == 10 + burst
    })
  })
}

fn expect_no_harm_from(lock: Sql, rhythms: [Rhythm] = mixed_rhythms) {
  root = log_in("root")
  (web, mail) = (new_host(root, "web"), new_host(root, "mail"))
  with_live_tasks(web, rhythms[..6], 16s, () => {
    _ = report(mail, "dead", 1, 3, stage_seconds: 1)
    while_holding(lock, () => wait(8s))
  })

  expect count_live_past_warn() == 0
  wait(50s)
  expect count_tasks_at("halt") == 1
}

// This finds the tables for itself, so it covers those that are added later.
test "no lock on a table gets a live task past warn, or delays a dead one for more than a minute" {
  set_time_limit(10m)
  with_server(() => {
    tables = test_db.rows("select tablename from pg_tables where schemaname = 'public' order by 1")
    (name, mode) = (tables[each(0..tables.size)][0], each("access exclusive", "share"))
    expect is_saved([
      """
        create function lock_table(name text, mode text) returns void language plpgsql
        as 'begin execute format(''lock table %I in %s mode'', name, mode); end'
        """,
    ])

    expect_no_harm_from("select lock_table({name}, {mode})")
  })
}

test "no lock on rows gets a live task past warn, or delays a dead one for more than a minute" {
  set_time_limit(5m)
  lock = each(RowLock.all)
  with_server(() => expect_no_harm_from(lock.statement))
}

// This pauses nothing, so once a row is free, its task has one stage in which to send a checkpoint
// that's accepted.
test "holding its own row doesn't get a live task past warn" {
  with_server(
    () => expect_no_harm_from(
      "select id from task for update",
      mixed_rhythms.filter(it => it != :repeating),
    )
  )
}

// ## The health check

fn health() -> Int { anonymous().get("/healthz").status() }

test "a copy that has lost the database says so, until it's back" {
  with_server(() => {
    set_peer("sql", :down)
    wait(5s)
    expect health() == 503
    wait(7s)
    set_peer("sql", :ok)
    expect becomes_true(30s, () => health() == 200)
  })
}

test "from five seconds into any outage, a copy is only healthy if it takes checkpoints promptly" {
  set_time_limit(5m)
  response: scenarios.PeerResponse = each(:down, :drop, :stall)
  (time, load) = (each(100ms, 5s, 12s), each(0, 30))
  with_server(() => {
    web = new_host(log_in("root"), "web")
    _ = tasks.map_index(30, i => report(web, "task {i}", 1, 600))
    if response is not :down { silence_connections("sql") }
    _ = tasks.all(
      () => {
        wait(5s)
        expect becomes_true(time + 25s, () => health() == 200)
        replies = tasks.map_index(30, i => report(web.with_timeout(2s), "new {i}", 1, 600))
        expect replies.all(reply => reply.end is :status(200))
        expect consistently(10s, () => health() == 200)
      },
      () => interrupt(response, time),
      () => tasks.map_index(load, i => report(web, "task {i}", 2, 600)),
    )
  })
}

// Every copy would fail alike, and leave hosts with nowhere to go.
test "a lock doesn't make a copy unhealthy, even once requests have taken every connection" {
  lock: Sql = each(holding(:locked), RowLock.key_locked.statement, "lock table task")
  with_server(() => {
    web = new_host(log_in("root"), "web")
    _ = report(web, "held 1", 0, 1)
    _ = tasks.all(
      () => while_holding(lock, () => { expect consistently(10s, () => health() == 200) }),
      () => {
        wait(100ms)
        tasks.map_index(40, i => report(web, "held 1", i + 1))
      },
    )
  })
}

// ## The server against a plain model
// The model is written from SPEC.md and NOTES.md, and shares nothing with the server. It counts
// time in half hours. The clock moves by hours and deadlines fall between those, so the seconds
// that the test itself takes make no difference.

table ModelId | host: Size | task: Str {
  web_backup  | 0          | "backup"
  web_index   | 0          | "index"
  mail_backup | 1          | "backup"
}

type Step = Int where -1 <= it <= 1

table NextDue | is_finish: Bool | allowed: Int? {
  soon        | false           | 1
  later       | false           | 3
  finished    | true            | none
  next_run    | true            | 3
}

table StageLength | lasts: Int? {
  left_out        | none
  short           | 1
  long            | 3
}

table ModelDelay | lasts: Int {
  short          | 1
  long           | 5
}

// The steps are from the task's numbers, except that a higher run counts from 1 again.
data ModelReport {
  run_step: Step = 0,
  sequence_step: Step,
  due: NextDue,
  stages: StageLength = :left_out,
}

type Action =
  | keep_silent
  | report(ModelId, ModelReport)
  | clear(ModelId)
  | retire(ModelId)
  | postpone(ModelId, ModelDelay)
  | crash

// An action that follows an hour's jump usually gets there before the deadline check does.
data Turn { is_hour_later: Bool, action: Action }
type Turns = List<Turn> where it.size <= 16

data ModelRun { run: Int, sequence: Int = 1, started_at: Int, ending: (Text, Int)? = none }

data ModelTask {
  id: Int,
  name: ModelId,
  is_retired: Bool = false,
  misses: Size = 0,
  runs: List<ModelRun>,  // newest first
  allowed: Int = 1,
  stage_lasts: Int = 1,
  deadline: Int? = 1,
  history: List<Text> = [],
  history_runs: List<Text> = [],
}

fn ModelTask.has_finished(self) -> Bool { @runs[0].ending is some(("finished", _)) }

fn ModelTask.end_run(edit self, ending: Str, now: Int) {
  if @runs[0].ending is none { @runs[0].ending = (ending, now) }
}

fn ModelTask.record(edit self, entry: Str) {
  @history.push(entry)
  @history_runs.push("{@runs[0].run}")
}

fn ModelTask.pass_time(edit self, now: Int) {
  if @deadline is some(deadline) and deadline <= now {
    @misses += 1
    @deadline = if @misses == 4 { none } else { now + @stage_lasts }
    @record("missed_deadline {stages[@misses]}")
  }
}

fn ModelTask.recover(edit self, cause: Str, now: Int) {
  if @misses > 0 { @record("{cause} healthy") }
  @misses = 0
  @deadline = now + @allowed
}

fn ModelTask.accept(edit self, run: Int, sequence: Int, sent: ModelReport, now: Int) {
  if run > @runs[0].run {
    @end_run("replaced", now)
    @runs.insert(0, ModelRun { run, started_at: now })
  }

  @runs[0].sequence = sequence
  @runs[0].ending = none
  if sent.due.is_finish { @end_run("finished", now) }
  @allowed = sent.due.allowed else @allowed
  @stage_lasts = sent.stages.lasts else @allowed
  @recover("checkpoint", now)
  if sent.due == :finished { @deadline = none }
}

fn ModelReport.body(self, task: Str, run: Int, sequence: Int) -> CheckpointBody {
  var body = CheckpointBody { task, sequence, finished: @due.is_finish }
  if run > 0 { body.run = run }
  allowed = @due.allowed else return body
  body.stage_seconds = @stages.lasts.map(lasts => lasts * 1_800)
  if @due.is_finish {
    body.next_run_in_seconds = allowed * 1_800
  } else {
    body.due_in_seconds = allowed * 1_800
  }

  body
}

fn half_hours(start: Moment, at: Moment?) -> Int? { at.map(it => (it - start).seconds() / 1_800) }

fn ModelTask.expect_shown(self, reply: Reply, start: Moment) {
  expect reply.text_at("stage") == stages[@misses] and is_finished(reply) == @has_finished()
  expect reply.int_at("run") == @runs[0].run and reply.int_at("sequence") == @runs[0].sequence
  expect half_hours(start, json.decode<Moment?>(reply.json_at("deadline"))) == @deadline
}

fn ModelTask.expect_runs(self, shown: [ShownRun], start: Moment) {
  expect shown.map(it => (it.run, it.sequence)) == @runs.map(it => (it.run, it.sequence))
  for i, run in @runs {
    expect half_hours(start, shown[i].started_at) == run.started_at
    expect shown[i].ending == run.ending?.0
      and half_hours(start, shown[i].ended_at) == run.ending?.1
  }
}

fn ModelTask.expect_shown_to_operator(self, reply: Reply, start: Moment) {
  @expect_shown(reply, start)
  expect reply.json_at("retired_by") == if @is_retired { `"root"` } else { "null" }
}

// An action is for the latest task that has had its name.
fn latest(model: [ModelTask], name: ModelId) -> Size {
  model.find_last_where(task => task.name == name) else panic("each name begins with a task")
}

fn compare_with_model(turns: [Turn]) {
  with_server(() => {
    root = log_in("root")
    hosts = [new_host(root, "web"), new_host(root, "mail")]
    started = scene_time()
    var now = 0
    var model = ModelId.all.map(it => {
      id = report(hosts[it.host], it.task, 1, 1_800).int_at("task_id")
      ModelTask { id, name: it, runs: [ModelRun { run: 0, started_at: 0 }] }
    })

    for turn in turns {
      if turn.is_hour_later {
        move_clock(1h)
        now += 2
        for edit task in model { task.pass_time(now) }
      }

      match turn.action {
        :keep_silent => {}
        :report(it, sent) => {
          is_new = model[latest(model, it)].is_retired
          last = model[latest(model, it)].runs[0]

          // A new task counts from 1 again too.
          run = max(last.run + sent.run_step, 0)
          sequence = if is_new or run > last.run { 1 } else { last.sequence + sent.sequence_step }
          is_newer = is_new or run > last.run or (run == last.run and sent.sequence_step > 0)
          reply = send(hosts[it.host], sent.body(it.task, run, sequence))
          if is_new {
            id = reply.int_at("task_id")
            expect model.all(task => task.id != id)
            model.push(ModelTask { id, name: it, runs: [ModelRun { run, started_at: now }] })
          }

          edit task = model[latest(model, it)]
          if is_newer { task.accept(run, sequence, sent, now) }
          expect is_accepted(reply) == is_newer and reply.int_at("task_id") == task.id
          task.expect_shown(reply, started)
        }
        :clear(it) => {
          edit task = model[latest(model, it)]
          if task.is_retired {
            expect clear(root, task.id).status() == 409
          } else {
            if task.misses > 0 { task.recover("clear", now) }
            task.expect_shown_to_operator(clear(root, task.id), started)
          }
        }
        :retire(it) => {
          edit task = model[latest(model, it)]
          task.is_retired = true
          task.deadline = none
          task.end_run("retired", now)
          task.expect_shown_to_operator(retire(root, task.id), started)
        }
        :postpone(it, delay) => {
          // With the extra ten minutes, `until` is later than any deadline in its half hour.
          reply = postpone(root, ["web", "mail"][it.host], delay.lasts * 1_800 + 600)
          until = now + delay.lasts
          var count = 0
          for edit task in model {
            if task.name.host == it.host and task.deadline is some(deadline) and deadline <= until {
              task.deadline = until
              count += 1
            }
          }

          expect reply.int_at("postponed") == count
          expect half_hours(started, time_at(reply, "until")) == until
        }
        :crash => { restart() }
      }

      wait(1s)
      for task in model {
        task.expect_shown_to_operator(root.get("/tasks/{task.id}"), started)
        expect history_of(root, task.id) == task.history
        expect column(root.get("/tasks/{task.id}/history"), "run") == task.history_runs
        task.expect_runs(runs_of(root, task.id), started)
      }

      for misses, stage in stages {
        at_stage = model.filter(task => not task.is_retired and task.misses == misses)
        expect column(root.get("/tasks?stage={stage}"), "id") == at_stage.map(task => "{task.id}")
      }

      retired = model.filter(task => task.is_retired)
      expect column(root.get("/tasks?retired=true"), "id") == retired.map(task => "{task.id}")

      for index, host in hosts {
        troubled =
          model.filter(task => task.name.host == index and not task.is_retired and task.misses > 0)
        orders = host.get("/orders")
        expect column(orders, "task_id") == troubled.map(task => "{task.id}")
        expect column(orders, "stage") == troubled.map(task => stages[task.misses])
        expect column(orders, "change_number") == troubled.map(task => "{task.history.size}")
        expect column(orders, "since") == troubled.map(task => {
          root.get("/tasks/{task.id}/history").text_at("items.{task.history.size - 1}.at")
        })

        expect column(orders, "run") == troubled.map(task => "{task.runs[0].run}")
        expect column(orders, "finished") == troubled.map(task => "{task.has_finished()}")
      }
    }
  })
}

test "the server agrees with the model, whatever hosts and operators do" (turns: Turns) {
  set_time_limit(10m)
  compare_with_model(turns)
}

// Generated turns seldom leave a task alone for long enough to reach the last stages.
test "the server agrees with the model on each event, on time or late, at each stage" {
  set_time_limit(10m)
  silence = List.filled(each(0..5), Turn { is_hour_later: true, action: :keep_silent })
  action: Action = each(
    :report(:web_backup, ModelReport { sequence_step: 0, due: :finished }),
    :report(:web_backup, ModelReport { sequence_step: 1, due: :later }),
    :report(:web_backup, ModelReport { sequence_step: 1, due: :finished }),
    :report(:web_backup, ModelReport { run_step: 1, sequence_step: 0, due: :soon, stages: :long }),
    :clear(:web_backup),
    :retire(:web_backup),
  )
  event = Turn { is_hour_later: each(false, true), action }
  compare_with_model(silence + [event, Turn { is_hour_later: true, action: :clear(:web_backup) }])
}

test "the server agrees with the model on each event, at each stage of waiting for a next run" {
  set_time_limit(10m)
  done = ModelReport { run_step: 1, sequence_step: 0, due: :next_run, stages: :short }
  silence = List.filled(each(0, 2, 5), Turn { is_hour_later: true, action: :keep_silent })
  action: Action = each(
    :report(:web_backup, ModelReport { run_step: -1, sequence_step: 1, due: :soon }),
    :report(:web_backup, ModelReport { sequence_step: 1, due: :later }),
    :report(:web_backup, done),
    :clear(:web_backup),
    :retire(:web_backup),
  )
  finish_turn = Turn { is_hour_later: false, action: :report(:web_backup, done) }
  compare_with_model([finish_turn] + silence + [Turn { is_hour_later: true, action }])
}

test "the server agrees with the model on a postponement, on time or late, at each stage" {
  set_time_limit(10m)
  hour = Turn { is_hour_later: true, action: :keep_silent }
  event = Turn { is_hour_later: each(false, true), action: :postpone(:web_backup, :long) }
  shorter = Turn { is_hour_later: true, action: :postpone(:web_backup, :short) }
  compare_with_model(List.filled(each(0..5), hour) + [event, shorter, hour, hour])
}
