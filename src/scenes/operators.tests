// Operators' accounts and sessions, and the settings that add and disable admins.
import json
import server/scenarios { anonymous, becomes_true, checkpoint, move_clock }
import ../main { restart, with_server }
import ./api {
  add_host, add_key, add_operator, change_password, clear, column, is_accepted, log_in, new_host,
  password_of, report, retire, stage_of, try_login, with_key,
}

with scenarios

test "only an admin adds or disables an operator, whose clears stay in the history" {
  with_server(() => {
    root = log_in("root")
    ann_id = add_operator(root, "ann").text_at("id")
    ann = log_in("ann")
    expect add_operator(root, "ann").status() == 409 and add_operator(ann, "bo").status() == 403
    expect ann.post("/operators/{ann_id}/disable", "").status() == 403

    _ = add_host(ann, "web")
    web = with_key("web", add_key(ann, "web", password_of("ann")))
    id = report(web, "backup", 1).int_at("task_id")
    expect becomes_true(12s, () => stage_of(ann, id) == "warn")
    expect clear(ann, id).status() == 200

    expect root.post("/operators/{ann_id}/disable", "").status() == 204
    expect clear(ann, id).status() == 401 and try_login("ann", password_of("ann")).status() == 403
    expect root.get("/operators").json_at("items.1.disabled") == "true"
    expect root.get("/tasks/{id}/history").text_at("items.1.operator") == "ann"

    // If her keys ended with her account, every task on those hosts would be halted.
    expect is_accepted(report(web, "backup", 2))
  })
}

test "an operator's keys are listed until they're revoked, even once the operator is disabled" {
  with_server(() => {
    root = log_in("root")
    (ann_id, bo_id) =
      (add_operator(root, "ann").text_at("id"), add_operator(root, "bo").text_at("id"))
    (ann, bo) = (log_in("ann"), log_in("bo"))
    hosts = ["web-1", "web-2"]
    for host in hosts { _ = new_host(root, host) }
    keys = hosts.map(host => add_key(ann, host, password_of("ann")))
    spare = add_key(ann, "web-2", password_of("ann"))
    expect ann.delete("/hosts/web-2/keys/{spare.text_at("id")}").status() == 204
    expect root.post("/operators/{ann_id}/disable", "").status() == 204
    for i, host in hosts {
      expect is_accepted(report(with_key(host, keys[i]), "backup", 1))
    }

    listed = bo.get("/operators/{ann_id}/keys")
    expect column(listed, "host") == ["web-1", "web-2"]
    expect column(listed, "id") == keys.map(key => key.text_at("id"))
    for i, host in hosts {
      as_on_host = root.get("/hosts/{host}/keys").json_at("items.1")
      expect listed.json_at("items.{i}") == "\{\"host\":\"{host}\",{as_on_host[1..]}"
      expect not listed.contains(keys[i].text_at("key"))
    }

    for i, host in hosts {
      expect root.delete("/hosts/{host}/keys/{keys[i].text_at("id")}").status() == 204
    }

    for id in [ann_id, bo_id] {
      expect root.get("/operators/{id}/keys").json_at("items") == "[]"
    }

    for id in ["nobody", "ann", "%27"] { expect root.get("/operators/{id}/keys").status() == 404 }
  })
}

test "the pages of a disabled admin's keys have each key once, even if each is revoked on the way" {
  (limit, is_revoking) = (each(1, 2), each(false, true))
  with_server(() => {
    root = log_in("root")
    root_id = root.get("/operators").text_at("items.0.id")
    for host in ["web", "db"] { _ = add_host(root, host) }
    made = ["web", "db", "web", "web", "db"].map(host => {
      "/hosts/{host}/keys/{add_key(root, host).text_at("id")}"
    })

    restart(admin: "second", disable: "root")
    second = log_in("second")

    var found = List<Text>(), after = ""
    loop {
      page = second.get("/operators/{root_id}/keys?limit={limit}&after={after}")
      expect page.int_at("items.size") <= limit
      for i, id in column(page, "id") {
        path = "/hosts/{page.text_at("items.{i}.host")}/keys/{id}"
        if is_revoking { expect second.delete(path).status() == 204 }
        found.push(path)
      }

      if not page.contains(`"next":"`) { break }
      after = page.text_at("next")
    }

    expect found.sorted() == made.sorted()
  })
}

test "an admin can't disable another, or themselves" {
  with_server(() => {
    restart(admin: "boss")
    ids = ["root", "boss"].map(name => try_login(name, password_of(name)).text_at("id"))
    admins = [log_in("root"), log_in("boss")]
    for admin in admins {
      for id in ids {
        expect admin.post("/operators/{id}/disable", "").status() == 403
      }
    }

    for admin in admins { expect column(admin.get("/operators"), "role") == ["1", "1"] }
  })
}

test "only a new name in the settings makes an admin" {
  with_server(() => {
    body = json.object().put("name", "ann").put("password", password_of("ann")).put("role", 1)
    expect log_in("root").post("/operators", body.finish()).int_at("role") == 0

    for name in ["ann", "root"] {
      restart(admin: name, password: "a later password")
      expect try_login(name, "a later password").status() == 401
    }

    expect add_operator(log_in("ann"), "bo").status() == 403
  })
}

test "the admin whom the settings name is shut out for good, and their keys go on working" {
  with_server(() => {
    root = log_in("root")
    web = new_host(root, "web")
    retired = retire(root, report(web, "backup", 1).int_at("task_id"))

    restart(admin: "second", disable: "root")
    expect root.get("/tasks").status() == 401
    expect try_login("root", password_of("root")).status() == 403
    second = log_in("second")
    expect column(second.get("/operators"), "disabled") == ["true", "false"]
    expect is_accepted(report(web, "index", 1))

    // Neither naming them again nor leaving the setting empty changes anything.
    for name in ["root", "", "nobody"] {
      since = checkpoint()
      restart(disable: name)
      expect since.was_logged("DISABLE_ADMIN doesn't name an admin") == (name == "nobody")
      expect root.get("/tasks").status() == 401
      expect try_login("root", password_of("root")).status() == 403
      expect column(second.get("/operators"), "disabled") == ["true", "false"]
      expect second.get("/tasks?retired=true").json_at("items") == "[{retired.body}]"
    }
  })
}

test "the only admin can be disabled, and so can one who's added at the same start" {
  with_server(() => {
    restart(disable: each("root", "ROOT"))
    expect try_login("root", password_of("root")).status() == 403
    restart(admin: "second", disable: "second")
    expect try_login("second", password_of("second")).status() == 403
  })
}

test "a name that isn't an admin's gets a warning, and disables nobody" {
  with_server(() => {
    root = log_in("root")
    _ = add_operator(root, "ann")
    ann = log_in("ann")
    for name in ["ann", "root,ann", "roo%", "a\nb", "é".repeat(5_000)] {
      since = checkpoint()
      restart(disable: name)
      expect since.was_logged("DISABLE_ADMIN doesn't name an admin")
      for operator in [root, ann] {
        expect column(operator.get("/operators"), "disabled") == ["false", "false"]
      }
    }
  })
}

test "whatever fails as it starts, the server never serves the admin whom it's to disable" {
  set_time_limit(5m)
  with_server(() => {
    root = log_in("root")
    simulate(() => {
      restart(admin: "second", disable: "root")
      expect root.get("/tasks").end is not :status(200)
    })

    expect becomes_true(2m, () => anonymous().get("/healthz").end is :status(200))
    expect becomes_true(2m, () => root.get("/tasks").end is :status(401))
  })
}

test "a session lasts 24 hours, whether or not it's used" {
  with_server(() => {
    (busy, idle) = (log_in("root"), log_in("root"))
    for hours in [8h, 8h] {
      move_clock(hours)
      expect busy.get("/tasks").status() == 200
    }

    move_clock(8h - 1m)
    for client in [busy, idle] { expect client.get("/tasks").status() == 200 }
    move_clock(2m)
    for client in [busy, idle] { expect client.get("/tasks").status() == 401 }
    expect log_in("root").get("/tasks").status() == 200
  })
}

test "logging out or changing a password ends a session" {
  with_server(() => {
    (first, second) = (log_in("root"), log_in("root"))
    expect first.post("/logout", "").status() == 204 and first.get("/tasks").status() == 401

    expect change_password(second, password_of("root"), "a better one").status() == 200
    expect second.get("/tasks").status() == 401
    expect try_login("root", password_of("root")).status() == 401
    expect try_login("root", "a better one").status() == 200
  })
}

test "a wrong old password changes nothing, and doesn't end the session" {
  with_server(() => {
    root = log_in("root")
    refused = change_password(root, "a wrong guess", "a better one")
    expect refused.status() == 403 and refused.text_at("code") == "bad_password"
    expect root.get("/tasks").status() == 200
    expect try_login("root", password_of("root")).status() == 200
  })
}
