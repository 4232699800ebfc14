"""Ways to trouble a server's database, and tasks that go on reporting meanwhile."""
import os
import select
import socket
import subprocess
import threading
import time
from concurrent.futures import ThreadPoolExecutor
from contextlib import contextmanager, suppress
from urllib.parse import urlsplit

from harness import PORTS, UnexpectedStatus, all_pages, call, checkpoint, wait_until


class Proxy:
    """Stands between a server and the database. Give the server `url`."""

    def __init__(self):
        database = urlsplit(os.environ["DATABASE_URL"])
        self.database = (database.hostname, database.port or 5432)
        self.listener = socket.create_server(("127.0.0.1", 0))
        user = database.netloc.rpartition("@")[0]
        self.url = database._replace(netloc=f"{user}@127.0.0.1:{self.listener.getsockname()[1]}").geturl()
        self.cuts = []  # what each cut did to the connections that were open
        self.new = "working"
        self.silent = []  # kept so that they stay open
        threading.Thread(target=self.accept, daemon=True).start()

    @contextmanager
    def cut(self, old, new):
        """Says what happens to open connections and to new ones, which is "closed" or "silent"."""
        self.new = new
        self.cuts.append(old)
        yield
        self.new = "working"

    def accept(self):
        while True:
            threading.Thread(target=self.serve, args=[self.listener.accept()[0]], daemon=True).start()

    def serve(self, client):
        with suppress(OSError):
            if (self.relay(client) if self.new == "working" else self.new) == "silent":
                return self.silent.append(client)
        client.close()

    def relay(self, client):
        """Returns what's to become of the server's end. The database's is always closed."""
        earlier_cuts = len(self.cuts)
        with socket.create_connection(self.database) as database:
            other = {client: database, database: client}
            for end in other:
                end.setsockopt(socket.IPPROTO_TCP, socket.TCP_NODELAY, 1)
            while True:
                readable = select.select(list(other), [], [], 0.05)[0]
                if len(self.cuts) > earlier_cuts:
                    return self.cuts[earlier_cuts]
                for end in readable:
                    received = end.recv(65536)
                    if not received:
                        return "closed"
                    other[end].sendall(received)


@contextmanager
def holding(statement):
    """Leaves a transaction open, as someone in psql might."""
    command = ["psql", "-XqAt", "-v", "ON_ERROR_STOP=1", os.environ["DATABASE_URL"]]
    with subprocess.Popen(command, stdin=subprocess.PIPE, stdout=subprocess.PIPE, text=True) as psql:
        print(f"begin; {statement}; select 'held';", file=psql.stdin, flush=True)
        assert "held\n" in psql.stdout
        yield


@contextmanager
def live_tasks(port, operator, key, count):
    """Has tasks report each second. At the end, each must be healthy and never have been past warn."""
    is_over = threading.Event()

    def keep_reporting(i):
        time.sleep(i / count)
        sequence = 1
        while True:
            try:
                task_id = checkpoint(port, key, f"live {i}", sequence, 3, 1)["task_id"]
            except UnexpectedStatus as refusal:
                assert refusal.status >= 500 and not is_over.is_set(), refusal
                time.sleep(0.2)
                continue
            sequence += 1
            if is_over.wait(1):
                return call(PORTS[0], "POST", f"/tasks/{task_id}/retire", operator)

    with ThreadPoolExecutor(count) as pool:
        tasks = pool.map(keep_reporting, range(count))
        try:
            time.sleep(2)
            yield
        finally:
            is_over.set()
        for task in tasks:
            stages = [it["to_stage"] for it in all_pages(f"/tasks/{task['id']}/history", operator)]
            assert task["stage"] == "healthy" and set(stages) <= {"healthy", "warn"}, (task, stages)


def expect_halted(operator, task_id, seconds):
    path = f"/tasks/{task_id}"
    wait_until("the dead task is halted", lambda: call(PORTS[0], "GET", path, operator)["stage"] == "halt", seconds)
    assert [it["cause"] for it in all_pages(f"{path}/history", operator)] == ["missed_deadline"] * 4
