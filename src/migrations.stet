// The steps that build the database, in the order that they were added, with a list for each
// feature. Some of their rules have since been dropped, and database.stet has those in force.
//
// To change a table, add a list at the end and name it in `Migrations`. Never edit or reorder a
// step that has run.
part of database

pub const first_steps: List<db.Step> = [
  // Another app has another id, so neither starts on the other's database.
  db.app_id("cd127f17ad611526"),
  idempotency_sql.create_table,
  members_sql.create_table,
  session_sql.create_table,
  api_keys_sql.create_table,
  db.step(
    "create_host",
    "create table host (name text primary key, created_at timestamptz not null default now())",
  ),
  db_group.create_table,

  // `retiring_steps` replaces the last two constraints.
  db.step(
    "create_task",
    """
      create table task (
        id bigserial primary key,
        host text not null references host,
        name text not null,
        stage text not null default 'healthy'
          check (stage in ('healthy', 'warn', 'restart', 'isolate', 'halt')),
        sequence bigint check (sequence >= 0),
        interval_seconds bigint not null default 1 check (interval_seconds between 1 and 31622400),
        deadline timestamptz,
        unique (host, name),
        constraint deadline_fits_stage check (stage = 'healthy' or (stage = 'halt') = (deadline is null)));
      create index task_by_stage on task (stage, id)
      """,
  ),
  jobs_sql.create_calls_table,
  db.step(
    "create_stage_change",
    """
      alter table task add column change_count bigint not null default 0 check (change_count >= 0);
      create index task_by_deadline on task (deadline, id) where deadline is not null;
      create table stage_change (
        task_id bigint not null references task,
        number bigint not null check (number >= 1),
        from_stage text not null,
        to_stage text not null,
        cause text not null check (cause in ('missed_deadline', 'checkpoint', 'clear')),
        at timestamptz not null,
        missed_deadline timestamptz check ((missed_deadline is not null) = (cause = 'missed_deadline')),
        sequence bigint check ((sequence is not null) = (cause = 'checkpoint')),
        operator_id text references st_member check ((operator_id is not null) = (cause = 'clear')),
        primary key (task_id, number))
      """,
  ),
  db.step("index_orders", "create index task_orders on task (host, id) where stage <> 'healthy'"),
  check_stage_change,
  change_follows_the_last,
  change_is_final,
  change_is_kept,
  stage_matches_history,

  // This rule is dropped in `run_steps`.
  db_rules.on_update(
    "task_never_goes_back",
    "task",
    """
      new.change_count >= old.change_count and coalesce(new.sequence, -1) >= coalesce(old.sequence, -1)
      """,
  ),

  // This rule is dropped in `retiring_steps`.
  db_rules.on_update(
    "deadline_moves_for_a_reason",
    "task",
    """
      new.sequence is distinct from old.sequence or case
        when new.change_count = old.change_count then new.deadline is not distinct from old.deadline
        else (new.deadline is null) = (new.stage = 'halt') end
      """,
  ),
  task_is_kept,
]

pub const retiring_steps: List<db.Step> = [
  // A retired task has no deadline, and never changes again. An older build would put it in its
  // host's orders, so that mustn't start. `retired_by_id` has no foreign key, since server/tables
  // refuses one from a host's row to an account. Accounts are never deleted.
  db.step(
    "add_retirement",
    """
      alter table task
        add column retired_at timestamptz,
        add column retired_by_id text,
        add constraint retired_by_someone check ((retired_at is null) = (retired_by_id is null)),
        drop constraint deadline_fits_stage,
        add constraint deadline_fits_stage check (
          case when retired_at is not null then deadline is null
          else stage = 'healthy' or (stage = 'halt') = (deadline is null) end)
      """,
  ).block_rollback(),
  retired_is_final,

  // This rule is dropped in `run_steps`.
  db_rules.on_update(
    "deadline_moves_or_task_is_retired",
    "task",
    """
      new.retired_at is not null or new.sequence is distinct from old.sequence or case
        when new.change_count = old.change_count then new.deadline is not distinct from old.deadline
        else (new.deadline is null) = (new.stage = 'halt') end
      """,
  ),
  db_rules.drop("deadline_moves_for_a_reason"),

  // Retiring a task frees its name, and takes it out of its host's orders.
  db.step(
    "index_live_names",
    "create unique index concurrently if not exists task_live_name on task (host, name) where retired_at is null",
  ),
  db.step("free_retired_names", "alter table task drop constraint task_host_name_key"),
  db.step(
    "index_live_orders",
    """
      create index concurrently if not exists task_live_orders on task (host, id)
      where stage <> 'healthy' and retired_at is null
      """,
  ),
  db.step("drop_index_orders", "drop index concurrently if exists task_orders"),
  db.step(
    "index_retired",
    "create index concurrently if not exists task_retired on task (host, id) where retired_at is not null",
  ),
]

const run_steps: List<db.Step> = [
  // A sequence number only counts within its run. An older build would take any run's checkpoint
  // for the latest one's, so that mustn't start.
  db.step(
    "add_task_run",
    "alter table task add column run bigint not null default 0 check (run >= 0)",
  ).block_rollback(),
  db.step(
    "add_change_run",
    "alter table stage_change add column run bigint not null default 0 check (run >= 0)",
  ),
  task_and_run_never_go_back,
  db_rules.drop("task_never_goes_back"),

  // This rule is dropped in `postponing_steps`.
  db_rules.on_update(
    "deadline_moves_or_run_begins",
    "task",
    """
      new.retired_at is not null or new.run <> old.run or new.sequence is distinct from old.sequence
      or case
        when new.change_count = old.change_count then new.deadline is not distinct from old.deadline
        else (new.deadline is null) = (new.stage = 'halt') end
      """,
  ),
  db_rules.drop("deadline_moves_or_task_is_retired"),

  // Until now, only a finish left a healthy task with no deadline.
  db.step(
    "add_finished",
    """
      alter table task add column finished boolean not null default false;
      update task set finished = true where stage = 'healthy' and deadline is null and retired_at is null;
      alter table task add constraint watched_until_finished check (
        deadline is not null or finished or stage = 'halt' or retired_at is not null or sequence is null)
      """,
  ),
  db.step(
    "add_stage_seconds",
    "alter table task add column stage_seconds bigint check (stage_seconds between 1 and 31622400)",
  ),

  // A task's latest run is in its own row, so a checkpoint within a run writes no other. The run
  // moves to past_run when a higher one begins, and never changes again.
  db.step(
    "add_run_times",
    """
      alter table task
        add column run_started_at timestamptz,
        add column finished_at timestamptz check (finished_at is null or finished)
      """,
  ),
  db.step(
    "create_past_run",
    """
      create table past_run (
        task_id bigint not null references task,
        run bigint not null check (run >= 0),
        sequence bigint not null check (sequence >= 0),
        started_at timestamptz,
        ending text not null check (ending in ('finished', 'replaced')),
        ended_at timestamptz check (ended_at is not null or ending = 'finished'),
        primary key (task_id, run))
      """,
  ),
  past_run_is_final,
  past_run_is_kept,
]

const postponing_steps: List<db.Step> = [
  deadline_moves_or_is_postponed,
  db_rules.drop("deadline_moves_or_run_begins"),
]
