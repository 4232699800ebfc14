#!/usr/bin/env python3
"""Postpones a host with 50,000 tasks, while its most urgent one is held for a moment."""
import time
from concurrent.futures import ThreadPoolExecutor

from faults import holding
from harness import PORTS, add_host, add_tasks, all_pages, call, checkpoint, log_in, serving

PORT = PORTS[0]

with serving(PORT), ThreadPoolExecutor(1) as pool:
    operator = log_in()
    key = add_host(operator, "big-1")
    add_tasks("big-1", 50_000, 3600)
    urgent = checkpoint(PORT, key, "urgent", 1, 2, 2)["task_id"]
    with holding(f"select from task where id = {urgent} for update"):
        started = time.monotonic()
        postponing = pool.submit(call, PORT, "POST", "/hosts/big-1/postpone", operator, {"seconds": 7200})
        time.sleep(0.5)
    reply = postponing.result()
    print(f"{reply['postponed']} tasks were postponed in {time.monotonic() - started:.1f} s")

    task = call(PORT, "GET", f"/tasks/{urgent}", operator)
    assert (reply["postponed"], task["stage"], task["deadline"]) == (50_001, "healthy", reply["until"]), task
    assert all_pages(f"/tasks/{urgent}/history", operator) == []
