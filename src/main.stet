// A watchdog for long tasks on many hosts. Any number of copies can share the database.
//
// escalation.stet has the rules, ledger.stet applies them to stored tasks, migrations.stet has
// the tables, and database.stet says what Postgres refuses. Hosts call the routes in reports.stet,
// and operators call those in oversight.stet, hosts.stet and operators.stet. deadlines.stet finds
// the deadlines that have passed, and postponing.stet works through a host's tasks. trouble.stet
// notices when tasks may not have been heard, and health.stet answers the health check.

import cores
import settings
import system
import server/account
import server/api_keys_sql
import server/auth
import server/config
import server/db { Db }
import server/http
import server/members_sql
import server/session
import server/session_sql
import ./database
import ./deadlines
import ./health
import ./hosts
import ./ledger
import ./operators
import ./oversight
import ./postponing
import ./reports
import ./trouble

// Apart from the library's own tables, only these write to the database. So once a task has been
// added, it only changes in `ledger.save_each`.
claim never uses Db.write except [ledger.save_each, ledger.lock_or_add, hosts.add_host]

// Each kind of event has one way in, whose own claims say what it passes on.
claim never uses ledger.save except [
  ledger.report,
  ledger.clear,
  ledger.retire,
  ledger.check_deadline,
]

claim never uses ledger.save_each except [ledger.save, ledger.postpone_batch, ledger.check_batch]
claim never uses ledger.check_batch except [deadlines.check_overdue]
claim never uses ledger.check_deadline except [deadlines.check_late_deadline]
claim never uses ledger.lock_or_add except [ledger.report]
claim never uses ledger.report except [reports.report]
claim never uses ledger.clear except [oversight.clear_task]
claim never uses ledger.retire except [oversight.retire_task]
claim never uses ledger.postpone_batch except [postponing.postpone_host]
claim never uses postponing.postpone_host except [oversight.postpone_host]

fn add_routes(edit router: http.Router<Text>, opened: db.Database) {
  from opened

  // A stranger can only log in or ask whether the server is up.
  claim before http.Router.adds(_, route, _) {
    route.entry is :credential | :staff or route.text is "POST /login" | "GET /healthz"
  }

  operators.add_routes(edit router)
  hosts.add_routes(edit router)
  reports.add_routes(edit router)
  oversight.add_routes(edit router)
  router.background(() => trouble.keep_looking(opened))
  router.background(deadlines.watch)
  router.background(deadlines.catch_up_by_host)
  router.background(health.keep_recovering)
  router.health("/healthz", health.is_good)
}

// An operator sends a session's token, and a host sends its key.
fn sign_in(request: http.SignInRequest) -> auth.SignIn<Text> {
  operator = members_sql.identify_caller(request, database.accounts)
  if operator is not :unknown { return operator }
  api_keys_sql.by_api_key(request.bearer(), members_sql.account_of)
}

// HOSTS lists the names that the server answers to, and DATABASE_URL names the database.
fn main() {
  system.private_file_modes()  // so that this machine's other users can't read what it saves
  host = settings.host("HOST") else "127.0.0.1"
  port = settings.port("PORT") else 8080
  http_config = http.Config { max_body: 65_536, staff_role: operators.admin_role }
  session.bearer_only()
  account.reserve_hash_memory()

  // Check the settings first, since a migration can't be undone.
  http_config.validate(host)

  // Each change to a task first locks its row (ledger.stet). At serializable, checkpoints for
  // different tasks would conflict with each other.
  var opened = db.open_from_settings(db.all_read_committed())

  // This notices an outage that `migrate` would just wait out.
  with Db = opened { trouble.look_once() }
  opened.migrate<database.Migrations>()
  with Db = opened { operators.apply_admin_settings() }

  cores.each(config.core_count(port), _ => {
    with Db = opened, session.Sessions = session_sql.in_db() {
      http.serve(
        host,
        port,
        http_config,
        sign_in,
        http.json_errors,
        router => add_routes(edit router, opened),
      )
    }
  })
}
