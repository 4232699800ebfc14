// The hosts that report, and their keys. Any operator may manage them.
import error
import format
import json { Json }
import sql { Row }
import server/account
import server/api_keys_sql
import server/auth
import server/db { Page, Tx }
import server/http { Created, Request, Response, SignedIn }
import server/idempotency_sql
import server/members
import server/members_sql
import server/owned
import server/row_ids { Id }
import server/tables
import server/verbs { Verbs }
import ./database { accounts }
import ./key_places

pub fn add_routes(edit router: http.Router<Text>) {
  router.read("GET /hosts", list_hosts)
  router.change("POST /hosts", add_host)
  router.read_with_access("GET /hosts/:name/keys", list_keys)
  router.with(members.slow, group => group.write("POST /hosts/:name/keys", add_key))
  router.write("DELETE /hosts/:name/keys/:key_id", revoke_key)
  router.read_with_access("GET /operators/:id/keys", list_keys_made)
}

// A host's keys belong to its name, so a host is never renamed or deleted.
type Hosts {}

Hosts is tables.Shared {
  name = "host"
  fixed = ["name"]
}

Hosts is row_ids.Table {
  fn column() -> row_ids.Column { Hosts.whole().ids_in("name") }
}

const name_bytes = ascii_set_where(c => c is 'a'..='z' | '0'..='9' | '.' | '-' | '_')

// One spelling for each name, which needs no escapes in a path.
fn is_host_name(name: Str) -> Bool {
  name.size <= 253
    and name.get(0) is some('a'..='z' | '0'..='9')
    and name.bytes.all(c => name_bytes.has(c))
}

pub type HostName = Text
  where is_host_name(it),
    "must be up to 253 of a-z, 0-9, '.', '-' and '_', and begin with a letter or a digit"

data NewHost is Json { name: HostName }
data KnownHost is Json, Row { name: Id<Hosts>, created_at: Moment }

fn list_hosts(_: SignedIn<Text>, paging: owned.Wanted<100>) -> Page<KnownHost> {
  db.page<KnownHost>(Hosts.rows(), "name", paging.page())
}

fn add_host(_: SignedIn<Text>, edit tx: Tx, new: NewHost) -> Created<KnownHost> {
  added = tx.execute_one<KnownHost>(
    "insert into {Hosts.rows()} (name) values ({new.name}) on conflict (name) do nothing returning *"
  )
  Created(added else fail error.conflict("That name is taken.", code: "taken"))
}

pub fn host_named(name: HostName) -> sql.Statement<Text> {
  "select name from {Hosts.rows()} where name = {name}"
}

data KeyList is Json { items: List<api_keys_sql.Key> }

fn list_keys(_: SignedIn<Text>, name: HostName) -> KeyList {
  KeyList { items: api_keys_sql.list_device_keys(error.found(db.one<Text>(host_named(name)))) }
}

data NewKey is Json { password: account.Password, label: Text = "" }

// A key outlasts the session that makes it, so this asks for the operator's password.
fn add_key(operator: SignedIn<Text>, request: Request, name: HostName, new: NewKey) -> Response {
  members.confirm_caller(request, operator, new.password, accounts)
  idempotency_sql.write(request, operator, tx => {
    rights = api_keys_sql.device_key_rights(error.found(tx.one<Text>(host_named(name))))
    token = auth.new_prefixed_token("host_")
    options = api_keys_sql.Options { sessions: accounts.sessions() }
    key = api_keys_sql.add(edit tx, operator, new.label, token, options, rights)
    http.json(201, json.encode(key)).with_token("key", token)
  })
}

// A mistyped id gets 404, so that nobody takes a leaked key for revoked.
fn revoke_key(_: SignedIn<Text>, name: HostName, key_id: Str) {
  if not api_keys_sql.list_device_keys(name).any(key => key.id == key_id) { fail error.not_found() }
  db.transaction(tx => api_keys_sql.revoke_device_keys(edit tx, name, key_id))
}

data KeyOfHost is Json { host: Text, key: format.Flat<api_keys_sql.Key> }

fn list_keys_made(_: SignedIn<Text>, id: Str, paging: owned.Wanted<1_000>) -> Page<KeyOfHost> {
  places = key_places.made_by(error.found(members_sql.get(id)).id, paging.page())
  var keys = Map<Text, KeyOfHost>()
  for host in Set.of(places.items.map(place => place.host)) {
    for key in api_keys_sql.list_device_keys(host) {
      keys[key.id] = KeyOfHost { host, key: format.Flat(key) }
    }
  }

  // A key is missing if it has just been revoked.
  Page { items: places.items.filter_map(place => keys.swap_remove(place.id)), next: places.next }
}
