#!/usr/bin/env python3
"""Has one host flood the built server, with checkpoints that succeed, wait, fail and are refused.

Another host's dead tasks must still be halted, and the server must stay healthy. It lasts for over
a minute, since that's how often the server writes to the row of a key that's in use.
"""
import asyncio
import itertools
import json
import multiprocessing
import time

from faults import expect_halted, holding
from harness import PORTS, add_host, call, checkpoint, log_in, run_sql, serving

PORT = PORTS[0]
SECONDS = 75
CONNECTIONS = 900  # for each of two processes


async def keep_sending(key, numbers, ends):
    reader, writer = await asyncio.open_connection("127.0.0.1", PORT)
    while time.monotonic() < ends:
        n = next(numbers)
        task = {0: "held", 1: "stuck", 2: "contended", 3: ""}.get(n % 20, f"new {n // 4}")
        body = json.dumps({"task": task, "sequence": n, "due_in_seconds": 1})
        head = f"host: 127.0.0.1\r\nauthorization: Bearer {key}\r\ncontent-type: application/json"
        writer.write(f"POST /checkpoints HTTP/1.1\r\n{head}\r\ncontent-length: {len(body)}\r\n\r\n{body}".encode())
        reply = await reader.readuntil(b"\r\n\r\n")
        await reader.readexactly(int(reply.lower().split(b"content-length:")[1].split()[0]))


async def flood(key, ends):
    numbers = itertools.count()
    await asyncio.gather(*[keep_sending(key, numbers, ends) for _ in range(CONNECTIONS)])


with serving(PORT):
    operator = log_in()
    noisy, quiet = add_host(operator, "noisy"), add_host(operator, "quiet")
    for name in ["held", "stuck"]:
        checkpoint(PORT, noisy, name, 0, 5, 5)
    run_sql("""
        alter table task disable trigger user;
        update task set stage = 'warn' where name = 'stuck';
        alter table task enable trigger user""")

    with holding("select from task where name = 'held' for update"):
        ends = time.monotonic() + SECONDS
        fork = multiprocessing.get_context("fork")
        floods = [fork.Process(target=lambda: asyncio.run(flood(noisy, ends))) for _ in range(2)]
        for process in floods:
            process.start()
        while time.monotonic() < ends:
            expect_halted(operator, checkpoint(PORT, quiet, f"dead {time.time()}", 1, 1, 1)["task_id"], 20)
            call(PORT, "GET", "/healthz")
        for process in floods:
            process.join()
            assert process.exitcode == 0
    with open(f"server-{PORT}.log") as log:
        assert not any("deadline checks are paused" in line for line in log)
