"""What the scripts share. They need PROGRAM, PORT and DATABASE_URL, as `stet test --scripts` sets them."""
import http.client
import json
import os
import subprocess
import threading
import time
from contextlib import contextmanager
from datetime import datetime

PORTS = [int(os.environ["PORT"]), int(os.environ["PORT"]) + 1]
PASSWORD = "a password for this script"
STAGES = ["healthy", "warn", "restart", "isolate", "halt"]
connections = threading.local()


class UnexpectedStatus(AssertionError):
    def __init__(self, method, path, status, text):
        super().__init__(f"{method} {path} got {status}: {text}")
        self.status = status


def call(port, method, path, token=None, body=None, expect=200):
    connection = vars(connections).setdefault(
        str(port), http.client.HTTPConnection("127.0.0.1", port, timeout=300)
    )
    headers = {"content-type": "application/json"}
    if token:
        headers["authorization"] = f"Bearer {token}"
    try:
        connection.request(method, path, None if body is None else json.dumps(body), headers)
        reply = connection.getresponse()
        text = reply.read()
    except OSError:
        connection.close()
        raise
    if reply.status != expect:
        raise UnexpectedStatus(method, path, reply.status, text)
    return json.loads(text) if reply.getheader("content-type", "").count("json") else None


def all_pages(path, token):
    items, after = [], ""
    while True:
        page = call(PORTS[0], "GET", f"{path}{'&' if '?' in path else '?'}after={after}", token)
        items += page["items"]
        after = page.get("next")
        if not after:
            return items


def wait_until(what, condition, seconds=90):
    started = time.monotonic()
    while not condition():
        assert time.monotonic() - started < seconds, f"gave up waiting until {what}"
        time.sleep(0.2)
    print(f"{what} after {time.monotonic() - started:.1f} s")


def is_up(port):
    try:
        call(port, "GET", "/healthz")
        return True
    except OSError:
        return False
    except UnexpectedStatus as refusal:
        assert refusal.status == 503, refusal
        return False


def start(port, **more):
    settings = {"PORT": str(port), "ADMIN_NAME": "root", "ADMIN_PASSWORD": PASSWORD} | more
    with open(f"server-{port}.log", "w") as log:
        return subprocess.Popen([os.environ["PROGRAM"]], env=os.environ | settings, stderr=log)


def moment(text):
    return datetime.fromisoformat(text.replace("Z", "+00:00"))


@contextmanager
def serving(port, **more):
    server = start(port, **more)
    try:
        wait_until(f"the server on {port} is up", lambda: is_up(port))
        yield
    finally:
        server.kill()
        server.wait()


def log_in(name="root", port=PORTS[0], expect=200):
    """Returns the token, unless a refusal is expected."""
    reply = call(port, "POST", "/login", body={"name": name, "password": PASSWORD}, expect=expect)
    return reply["token"] if expect == 200 else None


def add_host(token, name, port=PORTS[0], **key_fields):
    """Adds the host on `port`, and returns a key for it that the first server made."""
    call(port, "POST", "/hosts", token, {"name": name}, expect=201)
    body = {"password": PASSWORD} | key_fields
    return call(PORTS[0], "POST", f"/hosts/{name}/keys", token, body, expect=201)["key"]


def checkpoint(port, key, task, sequence, due_in_seconds=None, stage_seconds=None, **more):
    body = {"task": task, "sequence": sequence, "due_in_seconds": due_in_seconds, "stage_seconds": stage_seconds}
    given = {name: value for name, value in body.items() if value is not None}
    return call(port, "POST", "/checkpoints", key, given | more)


def run_sql(statements):
    command = ["psql", "-XqAt", os.environ["DATABASE_URL"], "-c", statements]
    return subprocess.check_output(command, text=True).strip()


def add_tasks(host, count, due_in_seconds):
    run_sql(f"""
        insert into task (host, name, sequence, interval_seconds, deadline)
        select '{host}', 'task ' || n, 1, {due_in_seconds}, now() + interval '{due_in_seconds} seconds'
        from generate_series(1, {count}) n
        """)
