// How the scenes call the server and read its replies. A helper that only one file of scenes uses
// is in that file.
import json { Json }
import server/scenarios { Reply, TestClient, anonymous, as_user, checkpoint }

// ## Replies

// Returns one field of each item in a list.
pub fn column(page: Reply, field: Str) -> List<Text> {
  List.filled_by(page.int_at("items.size"), i => page.text_at("items.{i}.{field}"))
}

pub fn time_at(reply: Reply, path: Str) -> Moment { json.decode<Moment>(reply.json_at(path)) }

pub fn scene_time() -> Moment { Moment.from_ms(checkpoint().at) }

// ## Operators

pub fn password_of(name: Str) -> Text { "the password of {name}" }

pub fn try_login(name: Str, password: Str) -> Reply {
  anonymous().post("/login", json.object().put("name", name).put("password", password).finish())
}

pub fn log_in(name: Str) -> TestClient {
  as_user(name).with_login(try_login(name, password_of(name)))
}

pub fn change_password(operator: TestClient, from: Str, to: Str) -> Reply {
  body = json.object().put("old_password", from).put("new_password", to)
  operator.post("/password", body.finish())
}

pub fn add_operator(admin: TestClient, name: Str) -> Reply {
  admin.post(
    "/operators",
    json.object().put("name", name).put("password", password_of(name)).finish(),
  )
}

// ## Hosts and their keys

pub fn add_host(operator: TestClient, name: Str) -> Reply {
  operator.post("/hosts", json.object().put("name", name).finish())
}

pub fn add_key(root: TestClient, host: Str, password: Str = "the password of root") -> Reply {
  root.post("/hosts/{host}/keys", json.object().put("password", password).finish())
}

pub fn with_key(host: Str, added: Reply) -> TestClient {
  as_user(host).with_header("authorization", "Bearer {added.text_at("key")}")
}

pub fn new_host(root: TestClient, name: Str) -> TestClient {
  _ = add_host(root, name)
  with_key(name, add_key(root, name))
}

// ## Checkpoints

// A field that's none isn't sent. So a test that names no run sends none, as older hosts do.
pub data CheckpointBody is Json {
  task: Text,
  run: Int? = none,
  sequence: Int,
  due_in_seconds: Int? = none,
  finished: Bool? = none,
  next_run_in_seconds: Int? = none,
  stage_seconds: Int? = none,
}

expect json.encode(CheckpointBody { task: "a", sequence: 1 }) == `{"task":"a","sequence":1}`

pub fn send(host: TestClient, body: CheckpointBody) -> Reply {
  host.post("/checkpoints", json.encode(body))
}

pub fn report(
  host: TestClient,
  task: Str,
  sequence: Int,
  due_in_seconds: Int = 10,
  run: Int? = none,
  stage_seconds: Int? = none,
) -> Reply {
  send(host, CheckpointBody { task, run, sequence, due_in_seconds, stage_seconds })
}

pub fn finish(
  host: TestClient,
  task: Str,
  sequence: Int,
  run: Int? = none,
  next_run_in_seconds: Int? = none,
  stage_seconds: Int? = none,
) -> Reply {
  send(host, CheckpointBody {
    task,
    run,
    sequence,
    finished: true,
    next_run_in_seconds,
    stage_seconds,
  })
}

pub fn is_accepted(reply: Reply) -> Bool { reply.json_at("accepted") == "true" }

pub fn is_finished(reply: Reply) -> Bool { json.decode<Bool>(reply.json_at("finished")) }

// Returns when a checkpoint was accepted, given the time that it allowed.
pub fn accepted_at(reply: Reply, seconds: Int = 600) -> Moment {
  time_at(reply, "deadline") - Duration.from_seconds(seconds)
}

// ## Reading a task

pub const stages: List<Text> = ["healthy", "warn", "restart", "isolate", "halt"]

pub fn stage_of(operator: TestClient, id: Int) -> Text {
  operator.get("/tasks/{id}").text_at("stage")
}

pub fn deadline_of(operator: TestClient, id: Int) -> Moment? {
  json.decode<Moment?>(operator.get("/tasks/{id}").json_at("deadline"))
}

// Returns each entry as its cause and the stage that it led to.
pub fn history_of(operator: TestClient, id: Int) -> List<Text> {
  page = operator.get("/tasks/{id}/history")
  List.filled_by(page.int_at("items.size"), i => {
    "{page.text_at("items.{i}.cause")} {page.text_at("items.{i}.to_stage")}"
  })
}

pub const every_miss: List<Text> = [
  "missed_deadline warn",
  "missed_deadline restart",
  "missed_deadline isolate",
  "missed_deadline halt",
]

pub data ShownRun is Json {
  run: Int,
  sequence: Int,
  started_at: Moment?,
  ending: Text? = none,
  ended_at: Moment? = none,
}

pub fn runs_of(operator: TestClient, id: Int) -> List<ShownRun> {
  json.decode_strict<List<ShownRun>>(operator.get("/tasks/{id}/runs").json_at("items"))
}

// ## Changing a task

pub fn clear(operator: TestClient, id: Int) -> Reply { operator.post("/tasks/{id}/clear", "") }

pub fn retire(operator: TestClient, id: Int) -> Reply { operator.post("/tasks/{id}/retire", "") }

pub fn postpone(operator: TestClient, host: Str, seconds: Int) -> Reply {
  operator.post("/hosts/{host}/postpone", json.object().put("seconds", seconds).finish())
}

// Checks how many tasks were postponed and for how long, and returns `until`.
pub fn expect_postponed(operator: TestClient, host: Str, seconds: Int, count: Int) -> Moment {
  reply = postpone(operator, host, seconds)
  expect reply.int_at("postponed") == count
  expect reply.is_time_near("until", Duration.from_seconds(seconds))
  time_at(reply, "until")
}
