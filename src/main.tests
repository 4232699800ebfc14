// Starts the real server for a scene, beside an empty database, on a simulated network and clock.
// The scenes are in scenes/, a file for each subject. The other helpers that they share are in
// scenes/api.tests and scenes/postgres.tests.
import sql
import server/db { Schema }
import server/scenarios { kill, start }
import server/test_db
import ./scenes/api { password_of, try_login }

with scenarios

const first_admin: [Str] = ["ADMIN_NAME=root", "ADMIN_PASSWORD=the password of root"]

pub fn with_server(scene: fn()) {
  test_db.run(main, database.Migrations.steps, settings: first_admin, scene)
}

// Starts the server on a database that has only had `steps`, and then `inserts`.
pub fn with_old_database(steps: [db.Step], inserts: [Sql], scene: fn()) {
  test_db.run(main, steps, settings: first_admin, inserts: inserts, scene)
}

// Kills the server, and starts it with these as ADMIN_NAME, ADMIN_PASSWORD and DISABLE_ADMIN. If
// `disable` is left out, that setting stays as it was.
pub fn restart(admin: Str = "root", password: Str? = none, disable: Str? = none) {
  var given: List<Text> = [
    "ADMIN_NAME={admin}",
    "ADMIN_PASSWORD={password else password_of(admin)}",
  ]
  if disable is some(name) { given.push("DISABLE_ADMIN={name}") }
  kill()
  start(given)
}

test "the first admin logs in with the password from the settings" {
  with_server(() => {
    expect try_login("root", password_of("root")).int_at("role") == 1
    expect try_login("root", "a wrong guess").status() == 401
  })
}
