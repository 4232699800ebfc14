// The health check.
import sql
import tasks
import server/scenarios {
  anonymous, becomes_true, consistently, set_peer, silence_connections, wait,
}
import ../main { with_server }
import ./api { log_in, new_host, report }
import ./postgres { RowLock, holding, interrupt, while_holding }

with scenarios

fn health() -> Int { anonymous().get("/healthz").status() }

test "a copy that has lost the database says so, until it's back" {
  with_server(() => {
    set_peer("sql", :down)
    wait(5s)
    expect health() == 503
    wait(7s)
    set_peer("sql", :ok)
    expect becomes_true(30s, () => health() == 200)
  })
}

test "from five seconds into any outage, a copy is only healthy if it takes checkpoints promptly" {
  set_time_limit(5m)
  response: scenarios.PeerResponse = each(:down, :drop, :stall)
  (time, load) = (each(100ms, 5s, 12s), each(0, 30))
  with_server(() => {
    web = new_host(log_in("root"), "web")
    _ = tasks.map_index(30, i => report(web, "task {i}", 1, 600))
    if response is not :down { silence_connections("sql") }
    _ = tasks.all(
      () => {
        wait(5s)
        expect becomes_true(time + 25s, () => health() == 200)
        replies = tasks.map_index(30, i => report(web.with_timeout(2s), "new {i}", 1, 600))
        expect replies.all(reply => reply.end is :status(200))
        expect consistently(10s, () => health() == 200)
      },
      () => interrupt(response, time),
      () => tasks.map_index(load, i => report(web, "task {i}", 2, 600)),
    )
  })
}

// Every copy would fail alike, and leave hosts with nowhere to go.
test "a lock doesn't make a copy unhealthy, even once requests have taken every connection" {
  lock: Sql = each(holding(:locked), RowLock.key_locked.statement, "lock table task")
  with_server(() => {
    web = new_host(log_in("root"), "web")
    _ = report(web, "held 1", 0, 1)
    _ = tasks.all(
      () => while_holding(lock, () => { expect consistently(10s, () => health() == 200) }),
      () => {
        wait(100ms)
        tasks.map_index(40, i => report(web, "held 1", i + 1))
      },
    )
  })
}
