#!/usr/bin/env python3
"""Restores a backup by README.md's steps. A host must be able to tell new orders from old ones."""
import os
import subprocess
from datetime import timedelta

from harness import PORTS, add_host, all_pages, call, checkpoint, log_in, moment, run_sql, serving, wait_until

PORT = PORTS[0]
DATABASE = os.environ["DATABASE_URL"]


def restore():
    run_sql("set client_min_messages = warning; drop schema public cascade; create schema public")
    subprocess.run(["pg_restore", "--no-owner", "--single-transaction", "-d", DATABASE, "watchdog.dump"], check=True)
    run_sql("update st_origin set is_copy = true")
    run_sql("""
        alter table task disable trigger user;
        update task set deadline = now() + interval '1 hour' where deadline < now() + interval '1 hour';
        alter table task enable trigger user""")


def get_warned(key, sequence):
    checkpoint(PORT, key, "relay", sequence, 1, 600)
    wait_until("relay is warned", lambda: all_pages("/orders", key))
    [order] = all_pages("/orders", key)
    assert (order["task"], order["stage"]) == ("relay", "warn"), order
    return order


with serving(PORT):
    token = log_in()
    key = add_host(token, "edge-2")
    checkpoint(PORT, key, "relay", 1, 600, 600)
    job = checkpoint(PORT, key, "job", 1, 600, 1)["task_id"]
    subprocess.run(["pg_dump", "-Fc", "-f", "watchdog.dump", DATABASE], check=True)

    checkpoint(PORT, key, "job", 2, finished=True)
    before = get_warned(key, 2)
    call(PORT, "POST", "/logout", token, expect=204)

restore()
with serving(PORT):
    call(PORT, "GET", "/tasks", token, expect=401)
    after = get_warned(key, 3)
    assert (after["task_id"], after["change_number"]) == (before["task_id"], before["change_number"])
    assert moment(after["since"]) > moment(before["since"])

    # The job's finish was lost, but there's time to retire it before it's escalated.
    shown = call(PORT, "GET", f"/tasks/{job}", log_in())
    assert not shown["finished"] and moment(shown["deadline"]) - moment(after["since"]) > timedelta(minutes=55)
