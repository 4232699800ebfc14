// Which checkpoints are accepted, ignored and refused.
import tasks
import server/scenarios { becomes_true, move_clock }
import ../main { with_server }
import ./api {
  add_host, add_key, change_password, is_accepted, log_in, new_host, password_of, report,
  scene_time, time_at, with_key,
}

with scenarios

test "a checkpoint names the next deadline, and an older or repeated one is ignored" {
  with_server(() => {
    root = log_in("root")
    web = new_host(root, "web")
    sent_at = scene_time()
    first = report(web, "backup", 5, 60)
    expect is_accepted(first) and first.text_at("stage") == "healthy"
    expect 60s <= time_at(first, "deadline") - sent_at < 61s

    for sequence in [4, 5] {
      ignored = report(web, "backup", sequence, 600)
      expect not is_accepted(ignored) and ignored.int_at("sequence") == 5
    }

    shown = root.get("/tasks/{first.int_at("task_id")}")
    expect shown.text_at("host") == "web" and shown.text_at("name") == "backup"
    expect shown.json_at("deadline") == first.json_at("deadline")
    expect is_accepted(report(web, "backup", Int.max_value(), 31_622_400))
    expect root.get("/tasks/99").status() == 404
  })
}

test "a checkpoint that makes no sense is refused, and adds no task" {
  with_server(() => {
    root = log_in("root")
    web = new_host(root, "web")
    for name in ["", "a\nb", "a\u{0}", "a".repeat(201)] {
      expect report(web, name, 1).status() == 400
    }

    for seconds in [-1, 0, 31_622_401] { expect report(web, "a", 1, seconds).status() == 400 }
    expect report(web, "a", -1).status() == 400
    expect web.post("/checkpoints", `{"task":"a","sequence":1}`).status() == 400
    both = `{"task":"a","sequence":1,"due_in_seconds":5,"finished":true}`
    expect web.post("/checkpoints", both).status() == 400
    for fields in [
      `"run":-1,"due_in_seconds":5`,
      `"run":9223372036854775808,"due_in_seconds":5`,
      `"run":1.5,"due_in_seconds":5`,
      `"due_in_seconds":5,"next_run_in_seconds":5`,
      `"next_run_in_seconds":5`,
      `"finished":true,"due_in_seconds":5,"next_run_in_seconds":5`,
      `"finished":true,"next_run_in_seconds":0`,
      `"finished":true,"next_run_in_seconds":31622401`,
      `"due_in_seconds":5,"stage_seconds":0`,
      `"due_in_seconds":5,"stage_seconds":31622401`,
      `"finished":true,"stage_seconds":5`,
      `"stage_seconds":5`,
    ] {
      expect web.post("/checkpoints", `{"task":"bad","sequence":1,` + fields + "}").status() == 400
    }

    expect root.get("/tasks").int_at("items.size") == 0
  })
}

test "a checkpoint whose fields don't go together is told what to send" {
  with_server(() => {
    lab = new_host(log_in("root"), "lab-1")
    for (fields, message) in [
      (`"next_run_in_seconds":5`, `Send either due_in_seconds or "finished": true.`),
      (`"stage_seconds":5`, `Send either due_in_seconds or "finished": true.`),
      (
        `"due_in_seconds":5,"next_run_in_seconds":5`,
        `Send next_run_in_seconds only with "finished": true.`,
      ),
      (
        `"finished":true,"stage_seconds":5`,
        "Send stage_seconds only with due_in_seconds or next_run_in_seconds.",
      ),
    ] {
      refused = lab.post("/checkpoints", `{"task":"typo","sequence":1,` + fields + "}")
      expect refused.status() == 400 and refused.text_at("error") == message
    }
  })
}

test "a checkpoint with an unknown field, or of over 65,536 bytes, is refused and adds no task" {
  with_server(() => {
    root = log_in("root")
    lab = new_host(root, "lab-1")
    typo = `{"task":"typo","sequence":1,"due_in_seconds":600,"stage_second":5}`
    refused = lab.post("/checkpoints", typo)
    expect refused.status() == 400 and refused.text_at("code") == "unknown_name"
    expect refused.text_at("field") == "stage_second"

    valid = `{"task":"pad","sequence":1,"due_in_seconds":600}`
    expect lab.post("/checkpoints", valid.pad_end(65_537)).status() == 413
    expect root.get("/tasks").int_at("items.size") == 0
    expect is_accepted(lab.post("/checkpoints", valid.pad_end(65_536)))
  })
}

test "names that differ only in case or by a space are different tasks" {
  with_server(() => {
    lab = new_host(log_in("root"), "lab-1")
    replies = ["sync", "Sync", "sync "].map(name => report(lab, name, 1, 600))
    expect replies.all(is_accepted)
    expect Set.of(replies.map(reply => reply.int_at("task_id"))).size == 3
  })
}

test "two hosts' tasks of the same name are two tasks" {
  with_server(() => {
    root = log_in("root")
    (web, mail) = (new_host(root, "web"), new_host(root, "mail"))
    expect is_accepted(report(web, "backup", 9)) and is_accepted(report(mail, "backup", 1))
    expect root.get("/tasks").int_at("items.size") == 2
    listed = root.get("/tasks?host=web&stage=healthy")
    expect listed.int_at("items.size") == 1 and listed.int_at("items.0.sequence") == 9
    expect root.get("/tasks?stage=warn").int_at("items.size") == 0
  })
}

test "a revoked key stops working, and the host's other key goes on with its tasks" {
  with_server(() => {
    root = log_in("root")
    _ = add_host(root, "web")
    (first, second) = (add_key(root, "web"), add_key(root, "web"))
    id = report(with_key("web", first), "backup", 1).int_at("task_id")
    expect root.delete("/hosts/web/keys/{first.text_at("id")}").status() == 204
    expect report(with_key("web", first), "backup", 2).status() == 401
    expect report(with_key("web", second), "backup", 2).int_at("task_id") == id
  })
}

test "a revoked key gets no orders" {
  with_server(() => {
    root = log_in("root")
    _ = add_host(root, "web")
    (first, second) = (add_key(root, "web"), add_key(root, "web"))
    _ = report(with_key("web", first), "backup", 1, 600)
    move_clock(11m)
    expect becomes_true(2s, () => with_key("web", first).get("/orders").contains("backup"))

    expect root.delete("/hosts/web/keys/{first.text_at("id")}").status() == 204
    expect with_key("web", first).get("/orders").status() == 401
    expect with_key("web", second).get("/orders").text_at("items.0.task") == "backup"
  })
}

test "a checkpoint that races with its key's revocation is saved just if it's answered" {
  with_server(() => {
    root = log_in("root")
    _ = add_host(root, "web")
    key = add_key(root, "web")
    (reported, listed) = simulate(only: [], () => {
      tasks.all(
        () => report(with_key("web", key), "backup", 1, 600),
        () => {
          expect root.delete("/hosts/web/keys/{key.text_at("id")}").status() == 204
          root.get("/tasks")
        },
      )
    })

    // Once the revocation has been answered, nothing more is saved.
    expect reported.status() is 200 | 401
    expect listed.int_at("items.size") == if reported.status() == 200 { 1 } else { 0 }
    expect root.get("/tasks").body == listed.body
  })
}

test "a key works however old it is, and after its maker has changed their password" {
  with_server(() => {
    root = log_in("root")
    web = new_host(root, "web")
    expect change_password(root, password_of("root"), "a better one").status() == 200
    for sequence, days in [0, 100, 400, 4_000] {
      move_clock(24h * days)
      expect is_accepted(report(web, "backup", sequence)) and web.get("/orders").status() == 200
    }
  })
}
