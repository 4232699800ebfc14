// These tests run the real server beside an empty database, on a simulated network and clock.
import json
import server/db { Schema }
import server/scenarios { Reply, TestClient, anonymous, as_user }
import server/test_db

with scenarios

fn password_of(name: Str) -> Text { "the password of {name}" }

fn with_server(scene: fn()) {
  settings = ["ADMIN_NAME=root", "ADMIN_PASSWORD=the password of root"]
  test_db.run(main, database.Migrations.steps, settings: settings, scene)
}

fn try_login(name: Str, password: Str) -> Reply {
  anonymous().post("/login", json.object().put("name", name).put("password", password).finish())
}

fn log_in(name: Str) -> TestClient { as_user(name).with_login(try_login(name, password_of(name))) }

test "the first admin logs in with the password from the settings" {
  with_server(() => {
    expect try_login("root", password_of("root")).int_at("role") == 1
    expect try_login("root", "a wrong guess").status() == 401
  })
}
