// Hosts and their keys.
import json
import server/scenarios { count_writes_containing, wait }
import ../main { with_server }
import ./api { add_host, add_key, column, log_in, new_host, password_of }

with scenarios

test "a host has one name, with one spelling" {
  with_server(() => {
    root = log_in("root")
    for name in ["web-1.example", "a".repeat(253)] { expect add_host(root, name).status() == 201 }
    expect add_host(root, "web-1.example").status() == 409
    for name in ["", "Web-1", "..", "a/b", "é", "a".repeat(254)] {
      expect add_host(root, name).status() == 400
    }

    expect root.get("/hosts").int_at("items.size") == 2
  })
}

test "adding a host again under its idempotency key repeats the reply, and is otherwise refused" {
  with_server(() => {
    root = log_in("root")
    keyed = root.with_header("idempotency-key", "x")
    first = add_host(keyed, "lab-3")
    wait(1s)
    again = add_host(keyed, "lab-3")
    expect first.status() == 201 and again.status() == 201
    expect again.text_at("created_at") == first.text_at("created_at")

    refused = add_host(root, "lab-3")
    expect refused.status() == 409 and refused.text_at("code") == "taken"
  })
}

test "a key takes the operator's password, is shown once, and is never stored" {
  with_server(() => {
    root = log_in("root")
    for name in ["web", "db"] { _ = add_host(root, name) }
    expect add_key(root, "web", "a wrong guess").status() == 403
    expect add_key(root, "nowhere").status() == 404

    added = add_key(root, "web")
    (id, key) = (added.text_at("id"), added.text_at("key"))
    listed = root.get("/hosts/web/keys")
    expect listed.int_at("items.size") == 1 and listed.text_at("items.0.id") == id
    expect not listed.contains(key) and count_writes_containing(key) == 0

    expect root.delete("/hosts/db/keys/{id}").status() == 404
    expect root.delete("/hosts/web/keys/{id}").status() == 204
    expect root.get("/hosts/web/keys").int_at("items.size") == 0
  })
}

test "a host's keys are listed with their labels" {
  with_server(() => {
    root = log_in("root")
    _ = new_host(root, "lab-2")
    spare = json.object().put("password", password_of("root")).put("label", "spare")
    expect root.post("/hosts/lab-2/keys", spare.finish()).status() == 201
    expect column(root.get("/hosts/lab-2/keys"), "label") == ["", "spare"]
    expect root.get("/hosts/nowhere/keys").status() == 404
  })
}
