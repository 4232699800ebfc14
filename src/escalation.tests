fn at(seconds: u32) -> Moment { Moment.from_seconds(seconds) }

fn report(sequence: Sequence, interval_seconds: Seconds? = 60, run: Run = 0) -> Event {
  :checkpoint(Checkpoint { run, sequence, finished: interval_seconds is none, interval_seconds })
}

// Reports once at time 0, with the sequence number 5, and then misses a deadline each minute.
fn after_misses(misses: u8) -> Task {
  var task = step(Task {}, report(5), at(0)).task
  for minute in 1..=misses {
    task = step(task, :deadline_check, at(u32(minute) * 60)).task
  }

  task
}

test "a silent task goes through each stage in turn, and stays halted" {
  expect [0, 1, 2, 3, 4, 5].map(misses => after_misses(u8(misses)).stage)
    == [:healthy, :warn, :restart, :isolate, :halt, :halt]
  expect after_misses(4).deadline is none
}

test "a deadline is missed at its very moment, and not before" {
  task = after_misses(0)
  expect step(task, :deadline_check, at(60) - 1us) == Outcome { task }
  expect step(task, :deadline_check, at(60)).change == Change {
    from_stage: :healthy,
    to_stage: :warn,
    cause: :missed_deadline,
    at: at(60),
    run: 0,
    missed_deadline: at(60),
  }
}

test "a check that comes years late moves one stage, and gives that stage its full time" {
  late = step(after_misses(0), :deadline_check, at(100_000_000)).task
  expect late.stage == :warn and late.deadline == at(100_000_060)
}

test "only a newer checkpoint brings a task back, from any stage" {
  task = after_misses(each(1, 2, 3, 4))
  expect step(task, report(each(0, 4, 5)), at(250)) == Outcome { task }
  back = step(task, report(6, 10), at(250))
  expect back.task
    == Task { sequence: 6, interval_seconds: 10, deadline: at(260), run_started_at: at(0) }
  expect back.change?.cause == :checkpoint and back.change?.sequence == 6
}

test "a higher run brings a task back at any sequence number, and shuts out the earlier run" {
  sequence = each(0, 5, 6)
  back = step(after_misses(each(0, 2, 4)), report(sequence, 10, run: 2), at(250)).task
  expect back.stage == :healthy and back.deadline == at(260)
  expect back.run == 2 and back.sequence == sequence
  expect step(back, report(Int.max_value(), run: each(0, 1)), at(251)) == Outcome { task: back }
}

test "a run that's followed by a higher one ends by its last checkpoint, if that was a finish" {
  replaced = PastRun { run: 0, sequence: 7, started_at: at(0), ending: :replaced, ended_at: at(30) }
  (last, expected) = each(
    (report(7), replaced),
    (report(7, none), PastRun { ..replaced, ending: :finished, ended_at: at(20) }),
  )
  finished = step(after_misses(0), report(6, none), at(10)).task
  expect handle(step(finished, last, at(20)).task, report(0, run: 1), at(30)).past_run == expected
}

test "a task's first run follows no other, whatever its number" {
  handled = handle(Task {}, report(1, run: each(0, 7)), at(10))
  expect handled.past_run is none and handled.task.run_started_at == at(10)
}

test "a clear starts a new deadline, and doesn't let an old checkpoint back in" {
  cleared = step(after_misses(each(1, 2, 3, 4)), :clear("ann"), at(250))
  expect cleared.task
    == Task { sequence: 5, interval_seconds: 60, deadline: at(310), run_started_at: at(0) }
  expect cleared.change?.cause == :clear and cleared.change?.operator_id == "ann"
}

test "clearing a healthy task doesn't put off its deadline" {
  task = after_misses(0)
  expect step(task, :clear("ann"), at(59)) == Outcome { task }
}

test "a task that has finished is left alone until it reports again" {
  finished = step(after_misses(each(0, 2)), report(6, none), at(130)).task
  expect finished.stage == :healthy and finished.deadline is none
  expect step(finished, :deadline_check, at(100_000_000)) == Outcome { task: finished }
  expect step(finished, report(7), at(200)).task.deadline == at(260)
}

test "a finish that names its next run is escalated and cleared with that as the time allowed" {
  finish = Checkpoint { run: 0, sequence: 6, finished: true, interval_seconds: 900 }
  waiting = step(after_misses(each(0, 2)), :checkpoint(finish), at(130)).task
  expect waiting.stage == :healthy and waiting.finished and waiting.deadline == at(1_030)
  warned = step(waiting, :deadline_check, at(1_030)).task
  expect warned == Task { ..waiting, stage: :warn, deadline: at(1_930) }
  expect step(warned, :clear("ann"), at(1_100)).task == Task { ..waiting, deadline: at(2_000) }
}

test "a stage's own length outlasts a clear, and only an accepted checkpoint replaces it" {
  slow = Checkpoint {
    run: 0,
    sequence: 5,
    finished: false,
    interval_seconds: 1,
    stage_seconds: 600,
  }

  warned = step(step(Task {}, :checkpoint(slow), at(0)).task, :deadline_check, at(1)).task
  expect warned.deadline == at(601)

  cleared = step(warned, :clear("ann"), at(10)).task
  expect cleared.deadline == at(11)
  expect handle(cleared, report(5), at(11)).task.deadline == at(611)
  expect step(step(warned, report(6, 2), at(10)).task, :deadline_check, at(12)).task.deadline
    == at(14)
}

test "a clear at the very moment of the last deadline records the halt, and then undoes it" {
  handled = handle(after_misses(3), :clear("ann"), at(240))
  expect handled.miss?.to_stage == :halt and handled.recovery?.from_stage == :halt
  expect handled.task
    == Task { sequence: 5, interval_seconds: 60, deadline: at(300), run_started_at: at(0) }
}

test "a task that's retired keeps its stage and sequence number, and has no deadline" {
  task = after_misses(each(0, 1, 2, 3, 4))
  retired = Task { ..task, deadline: none, retired_at: at(59), retired_by_id: "ann" }
  expect handle(task, :retire("ann"), at(59)) == Handled { task: retired, miss: none }
}

test "a retire at the very moment of the last deadline records the halt first" {
  handled = handle(after_misses(3), :retire("ann"), at(240))
  expect handled.miss?.to_stage == :halt and handled.recovery is none
  expect handled.task.stage == :halt and handled.task.retired_at == at(240)
}

test "nothing changes a retired task" {
  task = handle(after_misses(each(0, 2, 4)), :retire("ann"), at(250)).task
  event: Event = each(
    :deadline_check,
    report(6),
    report(6, none),
    :clear("bo"),
    :retire("bo"),
    :postpone(at(200_000_000)),
  )
  expect handle(task, event, at(100_000_000)) == Handled { task, miss: none }
}

test "postponing moves an earlier deadline at any stage, and nothing else" {
  task = after_misses(each(0, 1, 2, 3))
  due = task.deadline else panic("it hasn't been halted")
  (until, deadline) = each((due + 1us, due + 1us), (due, due), (due - 1us, due))
  expect handle(task, :postpone(until), due - 1s)
    == Handled { task: Task { ..task, deadline }, miss: none }
}

test "postponing gives no deadline to a task that's halted or has finished" {
  task = each(after_misses(4), step(after_misses(0), report(6, none), at(10)).task)
  expect handle(task, :postpone(at(900)), at(250)) == Handled { task, miss: none }
}

test "a postponement at the very moment of a deadline counts the miss, and then gives the later time" {
  (until, deadline) = each((at(900), at(900)), (at(61), at(120)))
  handled = handle(after_misses(0), :postpone(until), at(60))
  expect handled.miss?.missed_deadline == at(60) and handled.recovery is none
  expect handled.task == Task { ..after_misses(1), deadline }
  expect handle(after_misses(3), :postpone(at(900)), at(240)).task == after_misses(4)
}

test "whatever next sets a postponed task's deadline goes by the usual rules" {
  task = handle(after_misses(1), :postpone(at(900)), at(70)).task
  expect handle(task, report(5), at(80)).task == task
  expect handle(task, report(6, 2), at(80)).task.deadline == at(82)
  expect handle(task, :clear("ann"), at(80)).task.deadline == at(140)
  expect handle(task, :deadline_check, at(900)).task.deadline == at(960)
}
