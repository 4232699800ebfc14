#!/usr/bin/env python3
"""Fails the database over under two copies of the built server, while tasks report to one of them."""
import socket
import time

from faults import Proxy, expect_halted, live_tasks
from harness import PORTS, add_host, checkpoint, log_in, serving

proxy = Proxy()
with serving(PORTS[0], DATABASE_URL=proxy.url), serving(PORTS[1], DATABASE_URL=proxy.url):
    operator = log_in()
    first, second = add_host(operator, "edge-1"), add_host(operator, "edge-2")
    for new, seconds in [("closed", 15), ("silent", 15), ("closed", 0)]:
        with live_tasks(PORTS[0], operator, first, 20):
            dead = checkpoint(PORTS[0], second, f"dead {new} {seconds}", 1, 3, 1)["task_id"]
            with proxy.cut(old="silent", new=new):
                time.sleep(seconds)
            time.sleep(60)
        expect_halted(operator, dead, 15)

# The address names two servers, and the first never answers.
with socket.create_server(("127.0.0.1", 0)) as silent:
    both = proxy.url.replace("@", f"@127.0.0.1:{silent.getsockname()[1]},")
    with serving(PORTS[0], DATABASE_URL=both):
        expect_halted(operator, checkpoint(PORTS[0], second, "dead", 1, 1, 1)["task_id"], 60)
