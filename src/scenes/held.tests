// Tasks whose rows someone else holds.
import tasks
import server/scenarios { Reply, TestClient, checkpoint, set_peer, wait }
import server/test_db
import ../main { with_server }
import ./api {
  add_host, clear, deadline_of, every_miss, expect_postponed, finish, history_of, is_accepted,
  log_in, new_host, postpone, report, retire, scene_time, time_at,
}
import ./postgres { Hold, add_tasks, holding, while_holding }

with scenarios

test "a task that reports on time is left alone while checkpoints pile up for a locked one" {
  with_server(() => {
    root = log_in("root")
    (web, mail) = (new_host(root, "web"), new_host(root, "mail"))
    _ = report(web, "held", 0, 600)
    id = report(mail, "steady", 0, 3).int_at("task_id")
    while_holding("update task set sequence = sequence where name = 'held'", () => {
      _ = tasks.all(
        () => tasks.map_index(20, i => report(web, "held", i + 1, 600)),
        () => {
          for sequence in 1..=5 {
            wait(1s)
            expect is_accepted(report(mail, "steady", sequence, 3))
          }

          finish(mail, "steady", 6)
        },
      )
    })

    expect history_of(root, id).is_empty()
  })
}

type Ask = report | clear | retire

// The held tasks were the first, so their names have their ids.
fn ask_for_held(root: TestClient, web: TestClient, ask: Ask, id: Int) -> Reply {
  match ask {
    :report => report(web, "held {id}", 1, 600)
    :clear => clear(root, id)
    :retire => retire(root, id)
  }
}

// This tries each route that changes a task, with more requests than the server has connections.
test "a held task holds up only its own requests, which get 503 and can be sent again" {
  set_time_limit(5m)
  (hold, ask, count) = (each(Hold.all), each(Ask.all), each(1, 30))
  with_server(() => {
    root = log_in("root")
    hosts = [new_host(root, "web"), new_host(root, "mail")]

    // Their deadlines pass while they're held, so the loop and the catch-up job meet the locks too.
    for id in 1..=count { _ = report(hosts[0], "held {id}", 0, 2) }
    steady = hosts.map(host => report(host, "steady", 0, 3).int_at("task_id"))
    silent = report(hosts[0], "silent", 0, 1).int_at("task_id")
    while_holding(holding(hold), () => {
      (refused, _) = tasks.all(
        () => tasks.map_index(30, i => ask_for_held(root, hosts[0], ask, i % count + 1)),
        () => {
          for sequence in 1..=7 {
            wait(1s)
            for host in hosts { expect is_accepted(report(host, "steady", sequence, 3)) }
          }

          for host in hosts { _ = finish(host, "steady", 8) }
          expect history_of(root, silent) == every_miss
        },
      )
      expect refused.all(reply => reply.status() == 503)
    })

    for id in steady { expect history_of(root, id).is_empty() }
    again = ask_for_held(root, hosts[0], ask, 1)
    expect again.status() == 200 and (ask != :report or is_accepted(again))
  })
}

test "a request waits for a task that's only held for a moment" {
  (ask, moment) = (each(Ask.all), each(100ms, 3s))
  with_server(() => {
    root = log_in("root")
    web = new_host(root, "web")
    _ = report(web, "held 1", 0, 600)
    started = checkpoint().since
    (_, reply) = tasks.all(
      () => while_holding(holding(:edited), () => wait(moment + 100ms)),
      () => {
        wait(100ms)
        reply = ask_for_held(root, web, ask, 1)
        expect checkpoint().since - started >= moment.ms() + 100
        reply
      },
    )
    expect reply.status() == 200 and (ask != :report or is_accepted(reply))
  })
}

test "held tasks fail a postponement after one wait, and the host's others are postponed at once" {
  (hold, count) = (each(Hold.all), each(1, 5))
  with_server(() => {
    root = log_in("root")
    web = new_host(root, "web")
    held = List.filled_by(count, i => report(web, "held {i + 1}", 0, 2))
    free = report(web, "free", 0, 2).int_at("task_id")
    while_holding(holding(hold), () => {
      started = checkpoint().since
      refused = postpone(root, "web", 900)

      // A 503 would say that nothing was done.
      expect refused.status() == 500 and refused.text_at("code") == "task_busy"
      expect 3_000 < checkpoint().since - started < 7_000
      expect history_of(root, free).is_empty()
      for i, first in held {
        expect deadline_of(root, i + 1) == time_at(first, "deadline")
      }
    })

    until = expect_postponed(root, "web", 900, count + 1)
    for id in 1..=free { expect deadline_of(root, id) == until }
    expect history_of(root, 1) == every_miss[..1] and history_of(root, free).is_empty()
  })
}

test "a postponement waits for a task that's held for a moment, and takes no other task twice" {
  with_server(() => {
    root = log_in("root")
    web = new_host(root, "web")
    _ = (report(web, "held 1", 0, 600), report(web, "free", 0, 600))
    (_, reply, (back, added)) = tasks.all(
      () => while_holding(holding(:edited), () => wait(2s)),
      () => {
        wait(100ms)
        postpone(root, "web", 900)
      },
      () => {
        wait(1s)
        (report(web, "free", 1, 60), report(web, "new", 1, 60))
      },
    )
    expect reply.int_at("postponed") == 2 and deadline_of(root, 1) == time_at(reply, "until")
    expect deadline_of(root, 2) == time_at(back, "deadline")
    expect deadline_of(root, 3) == time_at(added, "deadline")
  })
}

test "a held task only fails a postponement that has to change it" {
  with_server(() => {
    root = log_in("root")
    (web, mail) = (new_host(root, "web"), new_host(root, "mail"))
    _ = (report(web, "held 1", 0, 9_000), finish(web, "held 2", 0), report(mail, "held 3", 0, 60))
    while_holding(holding(:locked), () => {
      _ = expect_postponed(root, "web", 900, count: 0)
      expect postpone(root, "mail", 900).status() == 503
    })
  })
}

// The database is slowed, so that a thousand tasks take some seconds.
fn postpone_while_urgent_are_held(root: TestClient, host: Str, held_for: Duration) -> Reply {
  (_, reply) = tasks.all(
    () => while_holding(
      "select id from task where name like 'urgent%' for update",
      () => wait(held_for),
    ),
    () => {
      wait(100ms)
      set_peer("sql", :slow(10ms))
      postpone(root, host, 7_200)
    },
  )
  reply
}

test "a big host's urgent task is postponed in time, though it's held for a moment" {
  set_time_limit(2m)
  with_server(() => {
    root = log_in("root")
    big = new_host(root, "big-1")
    add_tasks("big-1", "later", 3_000, due: scene_time() + 1h, stage_seconds: 2)
    id = report(big, "urgent", 1, 2, run: 0, stage_seconds: 2).int_at("task_id")
    reply = postpone_while_urgent_are_held(root, "big-1", 500ms)
    expect history_of(root, id) == [] and deadline_of(root, id) == time_at(reply, "until")
    expect reply.int_at("postponed") == 3_001
  })
}

// Those that are held for good are due first, and may outnumber a batch. The three seconds are for
// the batch that is under way as the others come free, and three more.
test "tasks that come free are postponed before later ones, however many others are held" {
  set_time_limit(5m)
  (urgent, held, moment) = (each(1, 250), each(0, 250), each(500ms, 2s))
  with_server(() => {
    root = log_in("root")
    _ = add_host(root, "web")
    add_tasks("web", "later", 2_000, due: scene_time() + 1h, stage_seconds: 2)
    add_tasks("web", "held", held, due: scene_time() + moment + 3s, stage_seconds: 2)
    add_tasks("web", "urgent", urgent, due: scene_time() + moment + 3s, stage_seconds: 2)
    while_holding(holding(:locked), () => {
      reply = postpone_while_urgent_are_held(root, "web", moment)
      expect reply.status() == if held == 0 { 200 } else { 500 }
    })

    in_time = test_db.rows(
      "select id from task where change_count = 0 and deadline > now() + interval '1 hour'"
    )
    expect in_time.size == 2_000 + urgent
  })
}
