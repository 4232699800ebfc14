// These tests run the real server beside an empty database, on a simulated network and clock.
import json
import server/db { Schema }
import server/scenarios { Reply, TestClient, anonymous, as_user, count_writes_containing }
import server/test_db

with scenarios

fn password_of(name: Str) -> Text { "the password of {name}" }

fn with_server(scene: fn()) {
  settings = ["ADMIN_NAME=root", "ADMIN_PASSWORD=the password of root"]
  test_db.run(main, database.Migrations.steps, settings: settings, scene)
}

fn try_login(name: Str, password: Str) -> Reply {
  anonymous().post("/login", json.object().put("name", name).put("password", password).finish())
}

fn log_in(name: Str) -> TestClient { as_user(name).with_login(try_login(name, password_of(name))) }

test "the first admin logs in with the password from the settings" {
  with_server(() => {
    expect try_login("root", password_of("root")).int_at("role") == 1
    expect try_login("root", "a wrong guess").status() == 401
  })
}

// ## Hosts and their keys

fn add_host(operator: TestClient, name: Str) -> Reply {
  operator.post("/hosts", json.object().put("name", name).finish())
}

fn add_key(root: TestClient, host: Str, password: Str = "the password of root") -> Reply {
  root.post("/hosts/{host}/keys", json.object().put("password", password).finish())
}

test "a host has one name, with one spelling" {
  with_server(() => {
    root = log_in("root")
    for name in ["web-1.example", "a".repeat(253)] { expect add_host(root, name).status() == 201 }
    expect add_host(root, "web-1.example").status() == 409
    for name in ["", "Web-1", "..", "a/b", "é", "a".repeat(254)] {
      expect add_host(root, name).status() == 400
    }

    expect root.get("/hosts").int_at("items.size") == 2
  })
}

test "a key takes the operator's password, is shown once, and is never stored" {
  with_server(() => {
    root = log_in("root")
    for name in ["web", "db"] { _ = add_host(root, name) }
    expect add_key(root, "web", "a wrong guess").status() == 403
    expect add_key(root, "nowhere").status() == 404

    added = add_key(root, "web")
    (id, key) = (added.text_at("id"), added.text_at("key"))
    listed = root.get("/hosts/web/keys")
    expect listed.int_at("items.size") == 1 and listed.text_at("items.0.id") == id
    expect not listed.contains(key) and count_writes_containing(key) == 0

    expect root.delete("/hosts/db/keys/{id}").status() == 404
    expect root.delete("/hosts/web/keys/{id}").status() == 204
    expect root.get("/hosts/web/keys").int_at("items.size") == 0
  })
}
