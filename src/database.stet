// The rules that Postgres enforces today, whoever writes, even a later route or someone in psql.
// migrations.stet has the tables, and the earlier rules that these replaced.
//
// Each rule here is a step that has run, so never edit one. To change it, move it to its place in
// migrations.stet, write the new rule here under another name, and add steps to swap the two.
part migrations

import server/api_keys_sql
import server/db
import server/db_group
import server/db_rules
import server/idempotency_sql
import server/jobs_sql
import server/members
import server/members_sql
import server/session_sql

pub const accounts: members_sql.Accounts = members_sql.Accounts {
  options: members.Options { lifetime: 24h, idle_timeout: 24h },
}

pub type Migrations {}

// At startup the server runs any of these that it hasn't run before.
pub Migrations is db.Schema {
  steps = first_steps + retiring_steps + run_steps + postponing_steps
}

// ## A history is true
// Each of these reads at most one entry, by its key, so none slows down as a history grows.

// A miss is of a deadline that has passed, and moves one stage on. Any other entry is a recovery.
const check_stage_change: db.Step = db.step(
  "check_stage_change",
  """
    alter table stage_change add constraint fits_its_cause check (
      case when cause = 'missed_deadline' then
        missed_deadline <= at and (from_stage, to_stage) in (
          ('healthy', 'warn'), ('warn', 'restart'), ('restart', 'isolate'), ('isolate', 'halt'))
      else from_stage <> 'healthy' and to_stage = 'healthy' end)
    """,
)

const change_follows_the_last: db.Step = db_rules.on_insert(
  "change_follows_the_last",
  "stage_change",
  """
    new.number <= (select change_count from task where id = new.task_id)
    and new.from_stage = case when new.number = 1 then 'healthy' else (
      select to_stage from stage_change where task_id = new.task_id and number = new.number - 1) end
    """,
)

const stage_matches_history: db.Step = db_rules.always(
  "stage_matches_history",
  "task",
  """
    stage = case when change_count = 0 then 'healthy' else (
      select to_stage from stage_change where task_id = task.id and number = task.change_count) end
    """,
)

// ## A task stays watched

// A retire, a new run or a new sequence number may move a deadline. So may a stage change, which
// has to leave one unless it's a halt. Otherwise a deadline can only be postponed: one that hasn't
// passed may move to a later time, at most a day off.
const deadline_moves_or_is_postponed: db.Step = db_rules.on_update(
  "deadline_moves_or_is_postponed",
  "task",
  """
    new.retired_at is not null or new.run <> old.run or new.sequence is distinct from old.sequence
    or case
      when new.change_count = old.change_count then new.deadline is not distinct from old.deadline
        or (now() < old.deadline and old.deadline < new.deadline and new.deadline <= now() + interval '24 hours')
      else (new.deadline is null) = (new.stage = 'halt') end
    """,
)

const task_is_kept: db.Step = db_rules.on_delete("task_is_kept", "task", "false")

// ## What has happened stays so

const task_and_run_never_go_back: db.Step = db_rules.on_update(
  "task_and_run_never_go_back",
  "task",
  """
    new.change_count >= old.change_count
    and (new.run, coalesce(new.sequence, -1)) >= (old.run, coalesce(old.sequence, -1))
    """,
)

const retired_is_final: db.Step =
  db_rules.on_update("retired_is_final", "task", "old.retired_at is null")

const change_is_final: db.Step = db_rules.on_update("change_is_final", "stage_change", "false")
const change_is_kept: db.Step = db_rules.on_delete("change_is_kept", "stage_change", "false")
const past_run_is_final: db.Step = db_rules.on_update("past_run_is_final", "past_run", "false")
const past_run_is_kept: db.Step = db_rules.on_delete("past_run_is_kept", "past_run", "false")

// ## Constraints
// These are in force too, along with each column's own check. They're in migrations.stet, in the
// step that's named in parentheses.
//
// - `deadline_fits_stage` (add_retirement): a halted or retired task has no deadline, and any other
//   that isn't healthy has one.
// - `watched_until_finished` (add_finished): a healthy task has a deadline, unless it has finished,
//   been retired or yet to report.
// - `retired_by_someone` (add_retirement): a retired task says by whom, and no other does.
// - `task_live_name` (index_live_names): a host has at most one task under each name that isn't
//   retired.
