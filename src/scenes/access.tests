// Which caller may use each route, and what one host can learn of another.
import server/access_test { Customer }
import server/scenarios { anonymous, as_user, becomes_true, move_clock, wait }
import server/test_db
import server/two_worlds
import ../main { with_server }
import ./api {
  CheckpointBody, add_key, add_operator, change_password, finish, is_accepted, log_in, new_host,
  password_of, report, send, stage_of, with_key,
}

with scenarios

test "a host can't act as an operator, nor an operator as a host, nor a stranger as either" {
  with_server(() => {
    root = log_in("root")
    web = new_host(root, "web")
    id = report(web, "backup", 1).int_at("task_id")
    forger = as_user("forger").with_header("authorization", "Bearer host_{"0".repeat(32)}")

    for client in [web, anonymous(), forger] {
      for path in [
        "/tasks",
        "/tasks/{id}",
        "/tasks/{id}/history",
        "/tasks/{id}/runs",
        "/hosts",
        "/hosts/web/keys",
        "/operators",
        "/operators/x/keys",
      ] {
        expect client.get(path).status() == 401
      }

      for path in [
        "/tasks/{id}/clear",
        "/tasks/{id}/retire",
        "/hosts",
        "/hosts/web/keys",
        "/hosts/web/postpone",
        "/operators",
        "/operators/x/disable",
        "/password",
        "/logout",
      ] {
        expect client.post(path, "\{}").status() == 401
      }

      expect client.delete("/hosts/web/keys/x").status() == 401
    }

    for client in [root, anonymous(), forger] {
      expect report(client, "backup", 2).status() == 401 and client.get("/orders").status() == 401
    }
  })
}

// A host with a task in trouble, and a spare key that's to be revoked.
fn set_up_host(name: Str) -> Customer {
  root = log_in("root")
  host = new_host(root, name)
  spare = add_key(root, name)
  task = "import of {name}"
  running = CheckpointBody { task, run: 0, sequence: 0, due_in_seconds: 600, finished: false }
  expect is_accepted(send(host, running))
  done = finish(host, task, 1, run: 0, next_run_in_seconds: 31_622_400, stage_seconds: 600)
  expect is_accepted(done)
  _ = add_operator(root, name)
  expect change_password(log_in(name), password_of(name), "a better one").status() == 200
  id = report(host, "backup of {name}", 1, 7_200).int_at("task_id")
  move_clock(2h)
  expect becomes_true(3s, () => stage_of(root, id) == "warn")
  revoke = root.new_request("DELETE", "/hosts/{name}/keys/{spare.text_at("id")}", "")
  Customer {
    people: [host],
    staff: [root],
    staff_only: ["/tasks/*", "/hosts/*", "/operators/*", "/password", "/logout"],
    leavers: [(with_key("spare of {name}", spare), revoke)],
  }
}

// This finds the routes for itself, so it covers those that are added later.
test "no route lets a host reach another's tasks" {
  set_time_limit(5m)
  access_test.run(with_server, set_up_host, read_rows: test_db.rows)
}

// Each world has one task, since a task's id does show how many came before it (NOTES.md).
test "a host can't tell what another's task is called, or how it's doing" {
  set_time_limit(5m)
  two_worlds.run(with_server, worlds => {
    root = log_in("root")
    (web, mail) = (new_host(root, "web"), new_host(root, "mail"))
    _ = worlds.secretly_either(
      owner: web,
      outsiders: [mail, anonymous()],
      () => report(web, "backup", 9, 1),
      () => report(web, "payroll", 2, 7_200),
    )
    wait(3s)
    _ = report(mail, "backup", 5, 1)
    wait(6s)
    worlds.also_get(["/orders?limit=1", "/orders?host=web"])
  })
}
