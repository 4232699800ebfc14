#!/usr/bin/env python3
"""Troubles one of two copies of the built server, by locks and by cutting it off from the database."""
import time
from concurrent.futures import ThreadPoolExecutor

from faults import Proxy, expect_halted, holding, live_tasks
from harness import PORTS, add_host, call, checkpoint, is_up, log_in, run_sql, serving, wait_until

OTHER, TROUBLED = PORTS


def check_held_task(operator, key):
    """Both copies' catch-up jobs wait for its row, and neither may take that for trouble."""
    held = checkpoint(TROUBLED, key, "held", 1, 1, 1)["task_id"]
    with holding(f"select from task where id = {held} for update"):
        expect_halted(operator, checkpoint(TROUBLED, key, "dead", 1, 3, 1)["task_id"], 30)
        assert all(map(is_up, PORTS))


def check_held_key(operator, first, second):
    """One copy's connections all wait for the key, and the other copy has to notice."""
    with live_tasks(TROUBLED, operator, first, 10), ThreadPoolExecutor(40) as pool:
        with holding("select from st_key where holder = 'tenant:device:edge-2' for update"):
            replies = pool.map(lambda i: checkpoint(TROUBLED, second, f"burst {i}", 1, 600, 600), range(40))
            time.sleep(10)
        assert all(reply["accepted"] for reply in replies)
        time.sleep(2)


def check_cut_off(proxy, how):
    with proxy.cut(old=how, new=how):
        for seconds in [5, 7]:
            time.sleep(seconds)
            call(TROUBLED, "GET", "/healthz", expect=503)
            call(OTHER, "GET", "/healthz")
    wait_until(f"the copy whose connections were {how} is healthy", lambda: is_up(TROUBLED), 30)


def check_read_only():
    """The sessions that began while it was read-only stay so, and have to be replaced."""
    database = run_sql("select current_database()")
    alter_role = f'alter role current_user in database "{database}"'
    run_sql(f"{alter_role} set default_transaction_read_only = on")
    run_sql("""
        select pg_terminate_backend(pid) from pg_stat_activity
        where usename = current_user and datname = current_database() and pid <> pg_backend_pid()
        """)
    time.sleep(5)
    assert not any(map(is_up, PORTS))
    run_sql(f"set transaction read write; {alter_role} reset default_transaction_read_only")
    wait_until("both are healthy again", lambda: all(map(is_up, PORTS)), 30)


def main():
    proxy = Proxy()
    with serving(OTHER), serving(TROUBLED, DATABASE_URL=proxy.url):
        operator = log_in()
        first, second = add_host(operator, "edge-1"), add_host(operator, "edge-2")
        check_held_task(operator, second)
        check_held_key(operator, first, second)
        for how in ["closed", "silent"]:
            check_cut_off(proxy, how)
        check_read_only()


main()
