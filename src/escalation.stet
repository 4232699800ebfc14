// The rules by which a task moves between stages. Nothing here reads a clock or the database.
import json { Json }
import sql { Row }

// In the order that a task goes through them.
pub type Stage = healthy | warn | restart | isolate | halt
pub Stage is Json
pub Stage is Row

pub type Sequence = Int where it >= 0

// From a second to 366 days.
pub type Seconds = Int where 1 <= it <= 31_622_400

// The defaults are those of a task that has yet to report.
pub data Task {
  stage: Stage = :healthy,
  sequence: Sequence? = none,     // of the last checkpoint that was accepted
  interval_seconds: Seconds = 1,  // the time that it allowed, which each later stage lasts too
  deadline: Moment? = none,       // none once the task has finished or been halted
}

pub Task is Row

// A task's last checkpoint has no `due_in_seconds`.
pub data Checkpoint { sequence: Sequence, due_in_seconds: Seconds? }

// A clear has the id of its operator.
pub type Event = deadline_check | checkpoint(Checkpoint) | clear(Text)

pub type Cause = missed_deadline | checkpoint | clear
pub Cause is Json
pub Cause is Row

// An entry in a task's history. It has the one of the last three fields that goes with its cause.
pub data Change {
  from_stage: Stage,
  to_stage: Stage,
  cause: Cause,
  at: Moment,
  missed_deadline: Moment? = none,
  sequence: Sequence? = none,
  operator_id: Text? = none,
}

pub Change is Row

pub data Outcome { task: Task, change: Change? = none }

table next_stage(stage: Stage) -> Stage? {
  :healthy => :warn
  :warn    => :restart
  :restart => :isolate
  :isolate => :halt
  :halt    => none
}

pub fn Task.is_overdue(self, now: Moment) -> Bool {
  @deadline is some(deadline) and deadline <= now
}

// A repeat isn't accepted either, or a late retry could make a dead task look healthy.
pub fn Task.accepts(self, checkpoint: Checkpoint) -> Bool {
  last = @sequence else return true
  checkpoint.sequence > last
}

// A halted task has no deadline, and any other that's in trouble has one.
pub fn Task.is_valid(self) -> Bool {
  match @stage {
    :healthy => true
    :warn | :restart | :isolate => @deadline is not none
    :halt => @deadline is none
  }
}

// Returns the task as it is after the event, and the entry for its history if its stage changed.
pub fn step(task: Task, event: Event, now: Moment) -> Outcome {
  match event {
    :deadline_check => check_deadline(task, now)
    :checkpoint(checkpoint) => take_checkpoint(task, checkpoint, now)
    :clear(operator_id) => clear(task, operator_id, now)
  }
}

fn check_deadline(task: Task, now: Moment) -> Outcome {
  if not task.is_overdue(now) { return Outcome { task } }
  stage = next_stage(task.stage) else return Outcome { task }

  // This counts from now and not from the missed deadline, so that an outage of the service can't
  // rush a task through every stage.
  deadline: Moment? = if stage == :halt {
    none
  } else {
    now + Duration.from_seconds(task.interval_seconds)
  }

  Outcome {
    task: Task { ..task, stage, deadline },
    change: Change {
      from_stage: task.stage,
      to_stage: stage,
      cause: :missed_deadline,
      at: now,
      missed_deadline: task.deadline,
    },
  }
}

fn take_checkpoint(task: Task, checkpoint: Checkpoint, now: Moment) -> Outcome {
  if not task.accepts(checkpoint) { return Outcome { task } }
  healthy = Task {
    stage: :healthy,
    sequence: checkpoint.sequence,
    interval_seconds: checkpoint.due_in_seconds else task.interval_seconds,
    deadline: checkpoint.due_in_seconds.map(seconds => now + Duration.from_seconds(seconds)),
  }

  if task.stage == :healthy { return Outcome { task: healthy } }
  Outcome {
    task: healthy,
    change: Change {
      from_stage: task.stage,
      to_stage: :healthy,
      cause: :checkpoint,
      at: now,
      sequence: checkpoint.sequence,
    },
  }
}

fn clear(task: Task, operator_id: Str, now: Moment) -> Outcome {
  if task.stage == :healthy { return Outcome { task } }
  deadline = now + Duration.from_seconds(task.interval_seconds)
  Outcome {
    task: Task { ..task, stage: :healthy, deadline },
    change: Change {
      from_stage: task.stage,
      to_stage: :healthy,
      cause: :clear,
      at: now,
      operator_id,
    },
  }
}
