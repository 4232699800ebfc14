// The server against a plain model.
//
// The model is written from SPEC.md and NOTES.md, and shares nothing with the server. It counts
// time in half hours. The clock moves by hours and deadlines fall between those, so the seconds
// that the test itself takes make no difference.
import json
import server/scenarios { Reply, move_clock, wait }
import ../main { restart, with_server }
import ./api {
  CheckpointBody, ShownRun, clear, column, history_of, is_accepted, is_finished, log_in, new_host,
  postpone, report, retire, runs_of, scene_time, send, stages, time_at,
}

with scenarios

table ModelId | host: Size | task: Str {
  web_backup  | 0          | "backup"
  web_index   | 0          | "index"
  mail_backup | 1          | "backup"
}

type Step = Int where -1 <= it <= 1

table NextDue | is_finish: Bool | allowed: Int? {
  soon        | false           | 1
  later       | false           | 3
  finished    | true            | none
  next_run    | true            | 3
}

table StageLength | lasts: Int? {
  left_out        | none
  short           | 1
  long            | 3
}

table ModelDelay | lasts: Int {
  short          | 1
  long           | 5
}

// The steps are from the task's numbers, except that a higher run counts from 1 again.
data ModelReport {
  run_step: Step = 0,
  sequence_step: Step,
  due: NextDue,
  stages: StageLength = :left_out,
}

type Action =
  | keep_silent
  | report(ModelId, ModelReport)
  | clear(ModelId)
  | retire(ModelId)
  | postpone(ModelId, ModelDelay)
  | crash

// An action that follows an hour's jump usually gets there before the deadline check does.
data Turn { is_hour_later: Bool, action: Action }
type Turns = List<Turn> where it.size <= 16

data ModelRun { run: Int, sequence: Int = 1, started_at: Int, ending: (Text, Int)? = none }

data ModelTask {
  id: Int,
  name: ModelId,
  is_retired: Bool = false,
  misses: Size = 0,
  runs: List<ModelRun>,  // newest first
  allowed: Int = 1,
  stage_lasts: Int = 1,
  deadline: Int? = 1,
  history: List<Text> = [],
  history_runs: List<Text> = [],
}

fn ModelTask.has_finished(self) -> Bool { @runs[0].ending is some(("finished", _)) }

fn ModelTask.end_run(edit self, ending: Str, now: Int) {
  if @runs[0].ending is none { @runs[0].ending = (ending, now) }
}

fn ModelTask.record(edit self, entry: Str) {
  @history.push(entry)
  @history_runs.push("{@runs[0].run}")
}

fn ModelTask.pass_time(edit self, now: Int) {
  if @deadline is some(deadline) and deadline <= now {
    @misses += 1
    @deadline = if @misses == 4 { none } else { now + @stage_lasts }
    @record("missed_deadline {stages[@misses]}")
  }
}

fn ModelTask.recover(edit self, cause: Str, now: Int) {
  if @misses > 0 { @record("{cause} healthy") }
  @misses = 0
  @deadline = now + @allowed
}

fn ModelTask.accept(edit self, run: Int, sequence: Int, sent: ModelReport, now: Int) {
  if run > @runs[0].run {
    @end_run("replaced", now)
    @runs.insert(0, ModelRun { run, started_at: now })
  }

  @runs[0].sequence = sequence
  @runs[0].ending = none
  if sent.due.is_finish { @end_run("finished", now) }
  @allowed = sent.due.allowed else @allowed
  @stage_lasts = sent.stages.lasts else @allowed
  @recover("checkpoint", now)
  if sent.due == :finished { @deadline = none }
}

fn ModelReport.body(self, task: Str, run: Int, sequence: Int) -> CheckpointBody {
  var body = CheckpointBody { task, sequence, finished: @due.is_finish }
  if run > 0 { body.run = run }
  allowed = @due.allowed else return body
  body.stage_seconds = @stages.lasts.map(lasts => lasts * 1_800)
  if @due.is_finish {
    body.next_run_in_seconds = allowed * 1_800
  } else {
    body.due_in_seconds = allowed * 1_800
  }

  body
}

fn half_hours(start: Moment, at: Moment?) -> Int? { at.map(it => (it - start).seconds() / 1_800) }

fn ModelTask.expect_shown(self, reply: Reply, start: Moment) {
  expect reply.text_at("stage") == stages[@misses] and is_finished(reply) == @has_finished()
  expect reply.int_at("run") == @runs[0].run and reply.int_at("sequence") == @runs[0].sequence
  expect half_hours(start, json.decode<Moment?>(reply.json_at("deadline"))) == @deadline
}

fn ModelTask.expect_runs(self, shown: [ShownRun], start: Moment) {
  expect shown.map(it => (it.run, it.sequence)) == @runs.map(it => (it.run, it.sequence))
  for i, run in @runs {
    expect half_hours(start, shown[i].started_at) == run.started_at
    expect shown[i].ending == run.ending?.0
      and half_hours(start, shown[i].ended_at) == run.ending?.1
  }
}

fn ModelTask.expect_shown_to_operator(self, reply: Reply, start: Moment) {
  @expect_shown(reply, start)
  expect reply.json_at("retired_by") == if @is_retired { `"root"` } else { "null" }
}

// An action is for the latest task that has had its name.
fn latest(model: [ModelTask], name: ModelId) -> Size {
  model.find_last_where(task => task.name == name) else panic("each name begins with a task")
}

fn compare_with_model(turns: [Turn]) {
  with_server(() => {
    root = log_in("root")
    hosts = [new_host(root, "web"), new_host(root, "mail")]
    started = scene_time()
    var now = 0
    var model = ModelId.all.map(it => {
      id = report(hosts[it.host], it.task, 1, 1_800).int_at("task_id")
      ModelTask { id, name: it, runs: [ModelRun { run: 0, started_at: 0 }] }
    })

    for turn in turns {
      if turn.is_hour_later {
        move_clock(1h)
        now += 2
        for edit task in model { task.pass_time(now) }
      }

      match turn.action {
        :keep_silent => {}
        :report(it, sent) => {
          is_new = model[latest(model, it)].is_retired
          last = model[latest(model, it)].runs[0]

          // A new task counts from 1 again too.
          run = max(last.run + sent.run_step, 0)
          sequence = if is_new or run > last.run { 1 } else { last.sequence + sent.sequence_step }
          is_newer = is_new or run > last.run or (run == last.run and sent.sequence_step > 0)
          reply = send(hosts[it.host], sent.body(it.task, run, sequence))
          if is_new {
            id = reply.int_at("task_id")
            expect model.all(task => task.id != id)
            model.push(ModelTask { id, name: it, runs: [ModelRun { run, started_at: now }] })
          }

          edit task = model[latest(model, it)]
          if is_newer { task.accept(run, sequence, sent, now) }
          expect is_accepted(reply) == is_newer and reply.int_at("task_id") == task.id
          task.expect_shown(reply, started)
        }
        :clear(it) => {
          edit task = model[latest(model, it)]
          if task.is_retired {
            expect clear(root, task.id).status() == 409
          } else {
            if task.misses > 0 { task.recover("clear", now) }
            task.expect_shown_to_operator(clear(root, task.id), started)
          }
        }
        :retire(it) => {
          edit task = model[latest(model, it)]
          task.is_retired = true
          task.deadline = none
          task.end_run("retired", now)
          task.expect_shown_to_operator(retire(root, task.id), started)
        }
        :postpone(it, delay) => {
          // With the extra ten minutes, `until` is later than any deadline in its half hour.
          reply = postpone(root, ["web", "mail"][it.host], delay.lasts * 1_800 + 600)
          until = now + delay.lasts
          var count = 0
          for edit task in model {
            if task.name.host == it.host and task.deadline is some(deadline) and deadline <= until {
              task.deadline = until
              count += 1
            }
          }

          expect reply.int_at("postponed") == count
          expect half_hours(started, time_at(reply, "until")) == until
        }
        :crash => { restart() }
      }

      wait(1s)
      for task in model {
        task.expect_shown_to_operator(root.get("/tasks/{task.id}"), started)
        expect history_of(root, task.id) == task.history
        expect column(root.get("/tasks/{task.id}/history"), "run") == task.history_runs
        task.expect_runs(runs_of(root, task.id), started)
      }

      for misses, stage in stages {
        at_stage = model.filter(task => not task.is_retired and task.misses == misses)
        expect column(root.get("/tasks?stage={stage}"), "id") == at_stage.map(task => "{task.id}")
      }

      retired = model.filter(task => task.is_retired)
      expect column(root.get("/tasks?retired=true"), "id") == retired.map(task => "{task.id}")

      for index, host in hosts {
        troubled =
          model.filter(task => task.name.host == index and not task.is_retired and task.misses > 0)
        orders = host.get("/orders")
        expect column(orders, "task_id") == troubled.map(task => "{task.id}")
        expect column(orders, "stage") == troubled.map(task => stages[task.misses])
        expect column(orders, "change_number") == troubled.map(task => "{task.history.size}")
        expect column(orders, "since") == troubled.map(task => {
          root.get("/tasks/{task.id}/history").text_at("items.{task.history.size - 1}.at")
        })

        expect column(orders, "run") == troubled.map(task => "{task.runs[0].run}")
        expect column(orders, "finished") == troubled.map(task => "{task.has_finished()}")
      }
    }
  })
}

test "the server agrees with the model, whatever hosts and operators do" (turns: Turns) {
  set_time_limit(10m)
  compare_with_model(turns)
}

// Generated turns seldom leave a task alone for long enough to reach the last stages.
test "the server agrees with the model on each event, on time or late, at each stage" {
  set_time_limit(10m)
  silence = List.filled(each(0..5), Turn { is_hour_later: true, action: :keep_silent })
  action: Action = each(
    :report(:web_backup, ModelReport { sequence_step: 0, due: :finished }),
    :report(:web_backup, ModelReport { sequence_step: 1, due: :later }),
    :report(:web_backup, ModelReport { sequence_step: 1, due: :finished }),
    :report(:web_backup, ModelReport { run_step: 1, sequence_step: 0, due: :soon, stages: :long }),
    :clear(:web_backup),
    :retire(:web_backup),
  )
  event = Turn { is_hour_later: each(false, true), action }
  compare_with_model(silence + [event, Turn { is_hour_later: true, action: :clear(:web_backup) }])
}

test "the server agrees with the model on each event, at each stage of waiting for a next run" {
  set_time_limit(10m)
  done = ModelReport { run_step: 1, sequence_step: 0, due: :next_run, stages: :short }
  silence = List.filled(each(0, 2, 5), Turn { is_hour_later: true, action: :keep_silent })
  action: Action = each(
    :report(:web_backup, ModelReport { run_step: -1, sequence_step: 1, due: :soon }),
    :report(:web_backup, ModelReport { sequence_step: 1, due: :later }),
    :report(:web_backup, done),
    :clear(:web_backup),
    :retire(:web_backup),
  )
  finish_turn = Turn { is_hour_later: false, action: :report(:web_backup, done) }
  compare_with_model([finish_turn] + silence + [Turn { is_hour_later: true, action }])
}

test "the server agrees with the model on a postponement, on time or late, at each stage" {
  set_time_limit(10m)
  hour = Turn { is_hour_later: true, action: :keep_silent }
  event = Turn { is_hour_later: each(false, true), action: :postpone(:web_backup, :long) }
  shorter = Turn { is_hour_later: true, action: :postpone(:web_backup, :short) }
  compare_with_model(List.filled(each(0..5), hour) + [event, shorter, hour, hour])
}
