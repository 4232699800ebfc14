// Operators' accounts. An admin adds and disables them, and the settings add and disable admins.
import backoff
import json { Json }
import logging
import settings
import server/account
import server/db { Tx }
import server/http { Anyone, NoLimit, Request, Response, SignedIn, Staff }
import server/members
import server/members_sql
import server/verbs { Verbs }
import ./database { accounts }

// Other operators have the role 0.
pub const admin_role = 1

// This runs at every start, and only adds a name once, so it's safe to repeat. It waits out a
// database that's briefly away, since no deadline is checked until the server has started.
pub fn apply_admin_settings() {
  to_disable = settings.text("DISABLE_ADMIN")
  backoff.retry(
    () => {
      members.add_admin_from_env("ADMIN_NAME", "ADMIN_PASSWORD", accounts, admin_role)
      if to_disable is some(name) { disable_admin(name) }
    },
    should_retry: e => e.status is 503 | 504,
    max_attempts: 20,
  )
}

// Only the settings can do this, or a thief with one admin's password could lock out the rest.
fn disable_admin(name: Str) {
  if members_sql.by_name(name) is some(member) and member.role == admin_role {
    db.transaction(tx => members.disable(edit tx, member.id, members.allowed_by_app(), accounts))
    logging.info("the admin in DISABLE_ADMIN is disabled", [("name", "{name}")])
  } else {
    logging.warn("DISABLE_ADMIN doesn't name an admin, so nobody was disabled", [
      ("name", "{name}"),
    ])
  }
}

pub fn add_routes(edit router: http.Router<Text>) {
  router.write("POST /logout", log_out)
  router.read("GET /operators", list_operators)
  router.change("POST /operators/:id/disable", disable_operator)

  // These hash a password, so they get a longer time limit.
  router.with(members.slow, group => {
    group.write("POST /login", log_in)
    group.write("POST /password", change_password)
    group.write("POST /operators", add_operator)
  })
}

data Operator is Json { id: Text, name: Text, role: Int, disabled: Bool }

fn view(member: members.Member) -> Operator {
  Operator { id: member.id, name: member.name, role: member.role, disabled: member.disabled }
}

fn reply(status: u16, member: members.Member) -> Response {
  http.json(status, json.encode(view(member)))
}

// server/members slows down a guesser itself.
fn log_in(_: Anyone<NoLimit>, request: Request) -> Response {
  members.log_in(
    request,
    members.login_in(request, "name"),
    accounts,
    (_, member) => reply(200, member),
  )
}

fn log_out(operator: SignedIn<Text>, request: Request) -> Response {
  members.log_out(request, operator, accounts)
}

data NewPassword is Json { old_password: account.Password, new_password: account.Password }

fn change_password(operator: SignedIn<Text>, request: Request, sent: NewPassword) -> Response {
  members.new_password(
    request,
    operator,
    sent.old_password,
    sent.new_password,
    accounts,
    (_, member) => reply(200, member),
  )
}

data OperatorList is Json { items: List<Operator> }

fn list_operators(_: SignedIn<Text>) -> OperatorList {
  OperatorList { items: members_sql.list().items.map(view) }
}

fn add_operator(_: Staff<Text>, request: Request) -> Response {
  members.sign_up(request, members.login_in(request, "name"), accounts, (_, added) => {
    reply(201, added.to_member())
  })
}

// An account is never deleted, since histories name it.
fn disable_operator(admin: Staff<Text>, edit tx: Tx, id: Str) {
  members.disable(edit tx, id, members.as_staff(admin), accounts)
}
