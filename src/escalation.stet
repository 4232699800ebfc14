// The rules by which a task moves between stages. Nothing here reads a clock or the database.
import json { Json }
import sql { Row }

// In the order that a task goes through them.
pub type Stage = healthy | warn | restart | isolate | halt
pub Stage is Json
pub Stage is Row

// A task chooses both. Its sequence numbers may begin again with each higher run.
pub type Run = Int where it >= 0
pub type Sequence = Int where it >= 0

// From a second to 366 days.
pub type Seconds = Int where 1 <= it <= 31_622_400

// The defaults are those of a task that has yet to report.
pub data Task {
  stage: Stage = :healthy,
  run: Run = 0,  // of the last checkpoint that was accepted
  sequence: Sequence? = none,  // likewise
  finished: Bool = false,  // whether it was a finish
  interval_seconds: Seconds = 1,  // the time that it allowed
  stage_seconds: Seconds? = none,  // how long it said that a stage lasts, if not that same time
  deadline: Moment? = none,  // none if it's halted or retired, or a finish named no next run
  run_started_at: Moment? = none,  // none if an older build began the run
  finished_at: Moment? = none,  // none unless it has finished, or if an older build took the finish
  retired_at: Moment? = none,
  retired_by_id: Text? = none,
}

pub Task is Row

// `interval_seconds` is the time until the next checkpoint is due, which after a finish is the next
// run's first. Only a finish may leave it out.
pub data Checkpoint {
  run: Run,
  sequence: Sequence,
  finished: Bool,
  interval_seconds: Seconds?,
  stage_seconds: Seconds? = none,
} where finished or interval_seconds is not none

// A clear or a retire has the id of its operator, and a postponement has the deadline that it
// gives.
pub type Event =
  | deadline_check
  | checkpoint(Checkpoint)
  | clear(Text)
  | retire(Text)
  | postpone(Moment)

pub type Cause = missed_deadline | checkpoint | clear
pub Cause is Json
pub Cause is Row

// An entry in a task's history. It has the one of the last three fields that goes with its cause.
pub data Change {
  from_stage: Stage,
  to_stage: Stage,
  cause: Cause,
  at: Moment,
  run: Run,
  missed_deadline: Moment? = none,
  sequence: Sequence? = none,
  operator_id: Text? = none,
}

pub Change is Row

pub type Ending = finished | replaced | retired
pub Ending is Json
pub Ending is Row

// The record of a run that a higher one has followed. Until then, the Task has all of it.
pub data PastRun {
  run: Run,
  sequence: Sequence,
  started_at: Moment?,
  ending: Ending,
  ended_at: Moment?,
}

pub PastRun is Row

pub data Outcome { task: Task, change: Change? = none }

// What a request or a check comes to. The history gets `miss` first, and then `recovery`.
pub data Handled {
  task: Task,
  miss: Change?,
  recovery: Change? = none,
  is_accepted: Bool = false,
  past_run: PastRun? = none,
}

table next_stage(stage: Stage) -> Stage? {
  :healthy => :warn
  :warn    => :restart
  :restart => :isolate
  :isolate => :halt
  :halt    => none
}

pub fn Task.is_overdue(self, now: Moment) -> Bool {
  @deadline is some(deadline) and deadline <= now
}

pub fn Task.is_retired(self) -> Bool { @retired_at is not none }

// A repeat isn't accepted either, or a late retry could make a dead task look healthy.
pub fn Task.accepts(self, checkpoint: Checkpoint) -> Bool {
  claim result == (is_live(self) and is_newer(checkpoint, self))

  if @is_retired() { return false }
  last = @sequence else return true
  (checkpoint.run, checkpoint.sequence) > (@run, last)
}

// A retired or halted task has no deadline. Any other has one, unless it's healthy and has finished
// or has yet to report.
pub fn Task.is_valid(self) -> Bool {
  claim result
    == if is_live(self) {
      (is_idle(self) and (@finished or @sequence is none))
        or (@deadline is none) == (@stage == :halt)
    } else {
      @deadline is none
    }

  if @is_retired() { return @deadline is none }
  match @stage {
    :healthy => @deadline is not none or @finished or @sequence is none
    :warn | :restart | :isolate => @deadline is not none
    :halt => @deadline is none
  }
}

// A deadline has been missed even if a request gets here before the deadline check does. So this
// checks the deadline, and then takes the event's own step.
//
// These claims say what each event does. The proofs at the end of the file overlap them on purpose.
// They start from the harm that must never happen, so they can catch a rule that's wrong.
pub fn handle(task: Task, event: Event, now: Moment) -> Handled {
  spec after = result.task
  spec is_missed =
    is_live(task) and task.stage != :halt and task.deadline is some(due) and due <= now
  spec reached = rank(task.stage) + if is_missed { 1 } else { 0 }
  spec is_recovery = result.is_accepted or (is_live(task) and event is :clear(_))

  // A missed deadline is counted once, whichever event finds it.
  claim (result.miss is not none) == is_missed
  claim if result.miss is some(miss) {
    miss.from_stage == task.stage
      and rank(miss.to_stage) == reached
      and miss.cause == :missed_deadline
      and miss.missed_deadline == task.deadline
      and miss.at == now
      and miss.run == task.run
  }

  // A checkpoint is called accepted just if it's newer, and just if its numbers are the ones kept.
  claim result.is_accepted
    == (is_live(task) and event is :checkpoint(checkpoint) and is_newer(checkpoint, task))
  claim result.is_accepted == (after.run != task.run or after.sequence != task.sequence)
  claim if result.is_accepted and event is :checkpoint(checkpoint) {
    after.run == checkpoint.run
      and after.sequence == checkpoint.sequence
      and after.finished == checkpoint.finished
      and after.stage_seconds == checkpoint.stage_seconds
      and if checkpoint.interval_seconds is some(seconds) {
        after.deadline == now + Duration.from_seconds(seconds) and after.interval_seconds == seconds
      } else {
        after.deadline is none
      }
  }

  // A run starts with its first accepted checkpoint, and is finished as of its last, or not at all.
  spec is_first = task.sequence is none or after.run != task.run
  claim if result.is_accepted {
    after.run_started_at == (if is_first { some(now) } else { task.run_started_at })
      and after.finished_at == (if after.finished { some(now) } else { none })
  }

  // A run is put on record just when the task leaves it, as it stood then.
  claim (result.past_run is not none) == (task.sequence is not none and after.run != task.run)
  claim if result.past_run is some(past) {
    past.run == task.run
      and past.run < after.run
      and task.sequence == past.sequence
      and past.started_at == task.run_started_at
      and if task.finished {
        past.ending == :finished and past.ended_at == task.finished_at
      } else {
        past.ending == :replaced and past.ended_at == after.run_started_at
      }
  }

  // An accepted checkpoint or a clear returns a task to healthy, and nothing else does.
  claim rank(after.stage) == if is_recovery { 0 } else { reached }
  claim (result.recovery is not none) == (is_recovery and reached > 0)
  claim if result.recovery is some(recovery) {
    rank(recovery.from_stage) == reached
      and recovery.to_stage == :healthy
      and recovery.at == now
      and recovery.run == after.run
      and match event {
        :deadline_check | :retire(_) | :postpone(_) => false
        :checkpoint(checkpoint) =>
          recovery.cause == :checkpoint and recovery.sequence == checkpoint.sequence
        :clear(operator_id) => recovery.cause == :clear and recovery.operator_id == operator_id
      }
  }

  // A retire ends the watch, and says when and by whom. Nothing else retires a task.
  claim if is_live(task) and event is :retire(operator_id) {
    after == Task {
      ..task,
      stage: after.stage,
      deadline: none,
      retired_at: now,
      retired_by_id: operator_id,
    }
  } else {
    after.retired_at == task.retired_at and after.retired_by_id == task.retired_by_id
  }

  // A postponement only moves the deadline that a check would have left, and only if that's
  // earlier.
  claim if event is :postpone(until) {
    after == Task { ..task, stage: after.stage, deadline: after.deadline }
      and if not is_live(task) {
        after == task
      } else if not is_missed {
        after.deadline == task.deadline.map(due => later_of(due, until))
      } else if after.stage == :halt {
        after.deadline is none
      } else {
        after.deadline == later_of(now + time_allowed(task, after.stage), until)
      }
  }

  // Apart from those and an accepted checkpoint, only a stage change alters a task. It's then
  // watched for as long as its last checkpoint allowed at that stage, unless it's been halted.
  claim if not result.is_accepted and event is not :retire(_) | :postpone(_) {
    if result.miss is none and result.recovery is none {
      after == task
    } else {
      after == Task { ..task, stage: after.stage, deadline: after.deadline }
        and if after.stage == :halt {
          after.deadline is none
        } else {
          after.deadline == now + time_allowed(task, after.stage)
        }
    }
  }

  claim if task.is_valid() { after.is_valid() }

  checked = step(task, :deadline_check, now)
  if event is :deadline_check { return Handled { task: checked.task, miss: checked.change } }
  stepped = step(checked.task, event, now)
  Handled {
    task: stepped.task,
    miss: checked.change,
    recovery: stepped.change,
    is_accepted: event is :checkpoint(checkpoint) and checked.task.accepts(checkpoint),
    past_run: if stepped.task.run > task.run { task.as_past_run(now) } else { none },
  }
}

// Returns the record of the task's run as a higher one begins, or none if it has yet to report.
fn Task.as_past_run(self, now: Moment) -> PastRun? {
  PastRun {
    run: @run,
    sequence: try @sequence,
    started_at: @run_started_at,
    ending: if @finished { :finished } else { :replaced },
    ended_at: if @finished { @finished_at } else { now },
  }
}

// Returns the task as it is after one step, and the entry for its history if its stage changed.
//
// This needs no claims of its own. Only `handle` calls it, and the prover reads through it for the
// claims there and the proofs below.
fn step(task: Task, event: Event, now: Moment) -> Outcome {
  if task.is_retired() { return Outcome { task } }
  match event {
    :deadline_check => check_deadline(task, now)
    :checkpoint(checkpoint) => take_checkpoint(task, checkpoint, now)
    :clear(operator_id) => clear(task, operator_id, now)
    :retire(operator_id) => retire(task, operator_id, now)
    :postpone(until) => postpone(task, until)
  }
}

fn check_deadline(task: Task, now: Moment) -> Outcome {
  if not task.is_overdue(now) { return Outcome { task } }
  stage = next_stage(task.stage) else return Outcome { task }

  // This counts from now and not from the missed deadline, so that an outage of the service can't
  // rush a task through every stage.
  deadline: Moment? = if stage == :halt {
    none
  } else {
    now + Duration.from_seconds(task.stage_seconds else task.interval_seconds)
  }

  Outcome {
    task: Task { ..task, stage, deadline },
    change: Change {
      from_stage: task.stage,
      to_stage: stage,
      cause: :missed_deadline,
      at: now,
      run: task.run,
      missed_deadline: task.deadline,
    },
  }
}

fn take_checkpoint(task: Task, checkpoint: Checkpoint, now: Moment) -> Outcome {
  if not task.accepts(checkpoint) { return Outcome { task } }
  is_new_run = task.sequence is none or checkpoint.run > task.run
  healthy = Task {
    ..task,
    stage: :healthy,
    run: checkpoint.run,
    sequence: checkpoint.sequence,
    finished: checkpoint.finished,
    interval_seconds: checkpoint.interval_seconds else task.interval_seconds,
    stage_seconds: checkpoint.stage_seconds,
    deadline: checkpoint.interval_seconds.map(seconds => now + Duration.from_seconds(seconds)),
    run_started_at: if is_new_run { now } else { task.run_started_at },
    finished_at: if checkpoint.finished { now } else { none },
  }

  if task.stage == :healthy { return Outcome { task: healthy } }
  Outcome {
    task: healthy,
    change: Change {
      from_stage: task.stage,
      to_stage: :healthy,
      cause: :checkpoint,
      at: now,
      run: checkpoint.run,
      sequence: checkpoint.sequence,
    },
  }
}

fn clear(task: Task, operator_id: Str, now: Moment) -> Outcome {
  if task.stage == :healthy { return Outcome { task } }
  deadline = now + Duration.from_seconds(task.interval_seconds)
  Outcome {
    task: Task { ..task, stage: :healthy, deadline },
    change: Change {
      from_stage: task.stage,
      to_stage: :healthy,
      cause: :clear,
      at: now,
      run: task.run,
      operator_id,
    },
  }
}

// This isn't a stage change, so the history gets no entry.
fn retire(task: Task, operator_id: Str, now: Moment) -> Outcome {
  Outcome { task: Task { ..task, deadline: none, retired_at: now, retired_by_id: operator_id } }
}

fn postpone(task: Task, until: Moment) -> Outcome {
  if task.deadline is some(deadline) and deadline < until {
    Outcome { task: Task { ..task, deadline: until } }
  } else {
    Outcome { task }
  }
}

// ## What the claims mean
// These are written from the spec, and share nothing with the code above.

pub spec fn rank(stage: Stage) -> Int {
  match stage {
    :healthy => 0
    :warn => 1
    :restart => 2
    :isolate => 3
    :halt => 4
  }
}

spec fn is_newer(checkpoint: Checkpoint, task: Task) -> Bool {
  last = task.sequence else return true
  checkpoint.run > task.run or (checkpoint.run == task.run and checkpoint.sequence > last)
}

spec fn time_allowed(task: Task, stage: Stage) -> Duration {
  if stage is :warn | :restart | :isolate and task.stage_seconds is some(seconds) {
    Duration.from_seconds(seconds)
  } else {
    Duration.from_seconds(task.interval_seconds)
  }
}

spec fn later_of(first: Moment, second: Moment) -> Moment {
  if first > second { first } else { second }
}

spec fn is_live(task: Task) -> Bool { task.retired_at is none }

// It has finished with no next run, or has yet to report.
spec fn is_idle(task: Task) -> Bool { task.stage == :healthy and task.deadline is none }

// Returns the rank of the stage that a history leads to, going only by its causes.
pub spec fn replay(history: [Change]) -> Int {
  last = history.last() else return 0
  if last.cause == :missed_deadline { replay(history[..history.size - 1]) + 1 } else { 0 }
}

spec fn with_entry(history: [Change], entry: Change?) -> [Change] {
  if entry is some(change) { history + [change] } else { history }
}

// ## What must never happen

// A Moment stops at its latest value, so near that, a new deadline might not be in the future. Two
// proofs rule that out by this limit.
const year_10000 = Moment.from_seconds(253_402_300_800)

// Replaying a task's history gives its stage: at the start, and after any event.
pub proof fn history_replays(task: Task, history: [Change], event: Event, now: Moment) {
  require replay(history) == rank(task.stage)

  claim replay([]) == rank(Task {}.stage)

  spec handled = handle(task, event, now)
  claim replay(with_entry(with_entry(history, handled.miss), handled.recovery))
    == rank(handled.task.stage)
}

// However late an event comes, and however many copies of the server there are, a task that has
// reported, or been escalated or cleared, gets all the time that its last checkpoint allowed at
// that stage.
pub proof fn never_rushed(task: Task, event: Event, now: Moment, next: Event, again: Moment) {
  require now < year_10000

  spec first = handle(task, event, now).task
  spec is_only_postponed = event is :postpone(_) and first.stage == task.stage
  claim if first != task
      and not is_only_postponed
      and again - now < time_allowed(first, first.stage) {
    handle(first, next, again).miss is none
  }
}

// Postponing takes no time from a task, and begins no watch. Nothing that's still watched is then
// escalated before `until`.
pub proof fn postponing_never_hurries(
  task: Task,
  until: Moment,
  now: Moment,
  next: Event,
  again: Moment,
) {
  spec left_alone = handle(task, :deadline_check, now).task
  spec postponed = handle(task, :postpone(until), now).task
  claim (postponed.deadline is none) == (left_alone.deadline is none)
  claim if task.deadline is none { postponed == task }
  claim if task.deadline is some(before) and postponed.deadline is some(after) { after >= before }
  claim if again < until or handle(left_alone, next, again).miss is none {
    handle(postponed, next, again).miss is none
  }
}

// Postponing is no recovery, and hides no miss. The stage and the history are as a check leaves
// them.
pub proof fn postponing_forgives_nothing(task: Task, until: Moment, now: Moment) {
  spec checked = handle(task, :deadline_check, now)
  spec postponed = handle(task, :postpone(until), now)
  claim postponed
    == Handled { ..checked, task: Task { ..checked.task, deadline: postponed.task.deadline } }
}

// It makes no difference to a task or its history whether a deadline check got there just before a
// request.
pub proof fn check_may_come_first(task: Task, event: Event, now: Moment) {
  require now < year_10000

  spec checked = handle(task, :deadline_check, now)
  spec request = handle(checked.task, event, now)
  claim request.miss is none
    and handle(task, event, now) == Handled { ..request, miss: checked.miss }
}

// A checkpoint that's ignored does nothing that a deadline check wouldn't have done.
pub proof fn ignored_is_harmless(task: Task, checkpoint: Checkpoint, now: Moment) {
  spec handled = handle(task, :checkpoint(checkpoint), now)
  claim if not handled.is_accepted { handled == handle(task, :deadline_check, now) }
}

// Nothing that an operator or a deadline check does can get a task restarted, if it has finished
// with no next run.
pub proof fn finished_is_left_alone(task: Task, event: Event, now: Moment) {
  require is_idle(task), event is not :checkpoint(_)

  spec handled = handle(task, event, now)
  claim is_idle(handled.task) and handled == Handled { task: handled.task, miss: none }
  claim if event is not :retire(_) { handled.task == task }
}

// Nothing changes a retired task or adds to its history, and no checkpoint is called accepted.
pub proof fn retired_is_final(task: Task, event: Event, now: Moment) {
  require task.retired_at is not none

  claim handle(task, event, now) == Handled { task, miss: none }
}

// No event reopens a task to a checkpoint that it would have ignored.
pub proof fn numbers_never_fall(task: Task, event: Event, now: Moment, stale: Checkpoint) {
  spec after = handle(task, event, now).task
  claim if task.sequence is some(last) {
    after.run >= task.run
      and after.sequence is some(sequence)
      and (after.run > task.run or sequence >= last)
  }

  claim if not is_newer(stale, task) { not is_newer(stale, after) }
}

// Whatever happens, a task that has reported has a deadline to miss, unless it's been halted or
// retired, or its last checkpoint was a finish that named no next run.
pub proof fn always_watched(task: Task, event: Event, now: Moment) {
  spec handled = handle(task, event, now)
  spec after = handled.task
  claim if after.deadline is none and after.stage != :halt and is_live(after) {
    if handled.is_accepted and event is :checkpoint(checkpoint) {
      checkpoint.finished and checkpoint.interval_seconds is none
    } else {
      after == task
    }
  }
}

// A task that's been restarted is heard, however far its last run had counted.
pub proof fn restart_is_heard(task: Task, checkpoint: Checkpoint, now: Moment) {
  require is_live(task), checkpoint.run > task.run

  spec handled = handle(task, :checkpoint(checkpoint), now)
  claim handled.is_accepted and handled.task.stage == :healthy
}

// What's left of an earlier run can't make a later one look alive.
pub proof fn earlier_run_is_ignored(task: Task, checkpoint: Checkpoint, now: Moment) {
  require task.sequence is not none, checkpoint.run < task.run

  claim handle(task, :checkpoint(checkpoint), now) == handle(task, :deadline_check, now)
}
