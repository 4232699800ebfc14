#!/usr/bin/env python3
"""Runs two copies of the built server on one database, and kills one while tasks are escalating.

Every history then has to replay to its task's stage. Next, psql holds one task's row, which mustn't
stop the others being watched or reporting. Then a copy starts with DISABLE_ADMIN while that admin is
busy on the other. Last, retires on one copy race with checkpoints on the other, and one task's runs
race on both, as do two postponements of a host with thousands of tasks.
"""
import http.client
import json
import os
import selectors
import subprocess
import threading
import time
from concurrent.futures import ThreadPoolExecutor
from datetime import timedelta

from harness import PASSWORD, PORTS, STAGES, all_pages, call, is_up, moment, start, wait_until

TASKS = 200


def check_history(task, history):
    stage, changed_at = 0, None
    for number, change in enumerate(history, 1):
        assert change["number"] == number and change["from_stage"] == STAGES[stage], history
        if change["cause"] == "missed_deadline":
            stage += 1
            assert moment(change["missed_deadline"]) <= moment(change["at"]), history
            if changed_at:
                assert moment(change["at"]) - changed_at >= timedelta(seconds=1), history
        else:
            stage = 0
        assert change["to_stage"] == STAGES[stage], history
        changed_at = moment(change["at"])
    assert task["stage"] == STAGES[stage], (task, history)


def check_pile_up(key, report_another):
    """Sends more checkpoints for the held task than the server runs requests at once."""
    body = json.dumps({"task": "held", "sequence": 2, "due_in_seconds": 600})
    headers = {"content-type": "application/json", "authorization": f"Bearer {key}"}
    waiting = [http.client.HTTPConnection("127.0.0.1", PORTS[0], timeout=60) for _ in range(700)]
    with selectors.DefaultSelector() as answered:
        for connection in waiting:
            connection.connect()
            answered.register(connection.sock, selectors.EVENT_READ)
        for connection in waiting:
            connection.request("POST", "/checkpoints", body, headers)
        report_another()
        assert not answered.select(0), "another task's checkpoint waited for the held task's"
    for connection in waiting:
        assert connection.getresponse().status == 503
        connection.close()


def check_held_row(root, key, add_task):
    def stage(task_id):
        return call(PORTS[0], "GET", f"/tasks/{task_id}", root)["stage"]

    command = ["psql", "-XqAt", os.environ["DATABASE_URL"]]
    with subprocess.Popen(command, stdin=subprocess.PIPE, stdout=subprocess.PIPE, text=True) as psql:
        held = add_task("held", 2)
        print(f"begin; select stage from task where id = {held} for update;", file=psql.stdin, flush=True)
        held_at = psql.stdout.readline().strip()
        assert held_at in STAGES[:-1], held_at
        free = add_task("free", 2)
        check_pile_up(key, lambda: add_task("prompt", 600))
        wait_until("another task is halted beside the held one", lambda: stage(free) == "halt", 25)
        assert stage(held) == held_at
    wait_until("the held task moves on", lambda: stage(held) != held_at)


def check_shut_out(servers, pool, root, key):
    """A thief keeps writing and logging in as root, and mustn't hold up the start or outlast it."""
    login = {"name": "root", "password": PASSWORD}
    tokens, is_over = [root], threading.Event()

    def steal(i):
        while not is_over.is_set():
            try:
                if i == 0:
                    tokens.append(call(PORTS[0], "POST", "/login", body=login)["token"])
                else:
                    call(PORTS[0], "POST", f"/tasks/{i}/clear", root)
            except AssertionError as refusal:
                return refusal.args[0][2]

    refusals = pool.map(steal, range(8))
    try:
        wait_until("the thief has logged in", lambda: len(tokens) > 1)
        servers[1] = start(PORTS[1], ADMIN_NAME="second", DISABLE_ADMIN="root")
        wait_until("the copy that disables root is up", lambda: is_up(PORTS[1]))
        for port in PORTS:
            for token in tokens:
                call(port, "GET", "/tasks", token, expect=401)
            call(port, "POST", "/login", body=login, expect=403)
            call(port, "GET", "/orders", key)
    finally:
        is_over.set()
    print("the thief got", list(refusals))

    # It lasts once the setting is gone, though ADMIN_NAME names root.
    servers[1].terminate()
    assert servers[1].wait(30) == 0
    servers[1] = start(PORTS[1])
    wait_until("it's up without the setting", lambda: is_up(PORTS[1]))
    call(PORTS[1], "POST", "/login", body=login, expect=403)
    second = call(PORTS[1], "POST", "/login", body=login | {"name": "second"})["token"]
    disabled = {it["name"]: it["disabled"] for it in all_pages("/operators", second)}
    assert disabled == {"root": True, "second": False}, disabled
    return second


def check_retire_races(pool, operator, report):
    """Each checkpoint is newer than the last, so each must be accepted, and kept by its task."""

    def race(name):
        last_sent, retired = {}, {}
        task_id = report(PORTS[0], name, 0, 600)["task_id"]
        last_sent[task_id] = 0
        for sequence in range(1, 51):
            retiring = pool.submit(call, PORTS[1], "POST", f"/tasks/{task_id}/retire", operator)
            reply = report(PORTS[0], name, sequence, 600)
            assert reply["accepted"] and reply["task_id"] not in retired, reply
            retired[task_id] = retiring.result()
            task_id = reply["task_id"]
            last_sent[task_id] = sequence
        for task_id, sequence in last_sent.items():
            task = call(PORTS[0], "GET", f"/tasks/{task_id}", operator)
            assert task["sequence"] == sequence and task == retired.get(task_id, task), task
            assert (task["deadline"] is None) == (task_id in retired), task

    list(pool.map(race, [f"{i}" + "🐕" * 199 for i in range(4)]))


def check_run_races(pool, operator, key):
    """Runs overlap, up to the highest. Each must be on record just as far as it was accepted."""
    highest = 2**63 - 1
    sent = [(run, sequence) for run in range(highest - 299, highest + 1) for sequence in (1, 2, 3)]

    def send(i):
        run, sequence = sent[i]
        body = {"task": "racing", "run": run, "sequence": sequence, "stage_seconds": 31_622_400}
        if sequence == 3:
            body |= {"finished": True, "next_run_in_seconds": 31_622_400}
        else:
            body |= {"due_in_seconds": 31_622_400}
        return call(PORTS[i % 2], "POST", "/checkpoints", key, body)

    replies = list(pool.map(send, range(len(sent))))
    accepted = dict(pair for pair, reply in zip(sent, replies) if reply["accepted"])
    runs = all_pages(f"/tasks/{replies[0]['task_id']}/runs?limit=10", operator)
    assert [(it["run"], it["sequence"]) for it in runs] == sorted(accepted.items(), reverse=True)
    assert (runs[0]["run"], runs[0]["ending"]) == (highest, "finished"), runs[0]
    for later, it in zip(runs, runs[1:]):
        if it["sequence"] == 3:
            assert it["ending"] == "finished", it
            assert moment(it["started_at"]) <= moment(it["ended_at"]) <= moment(later["started_at"])
        else:
            assert (it["ending"], it["ended_at"]) == ("replaced", later["started_at"]), it
    print(f"{len(runs)} of 300 racing runs were accepted")


def check_postponing(pool, operator, report):
    """The longer postponement must reach every task, and another host's checkpoints must go on."""
    count = 5_000
    call(PORTS[0], "POST", "/hosts", operator, {"name": "many"}, expect=201)
    add_tasks = f"""
        insert into task (host, name, sequence, interval_seconds, deadline)
        select 'many', 'task ' || n, 1, 600, now() + interval '10 minutes' from generate_series(1, {count}) n
        """
    subprocess.run(["psql", "-Xq", os.environ["DATABASE_URL"], "-c", add_tasks], check=True)

    started = time.monotonic()
    longer, shorter = [
        pool.submit(call, port, "POST", "/hosts/many/postpone", operator, {"seconds": seconds})
        for port, seconds in zip(PORTS, [86_400, 3_600])
    ]
    other = report(PORTS[0], "bystander", 0, 600)
    while not (longer.done() and shorter.done()):
        assert call(PORTS[0], "GET", f"/tasks/{other['task_id']}", operator)["deadline"] == other["deadline"]
        other = report(PORTS[0], "bystander", other["sequence"] + 1, 600)
        assert other["accepted"], other
    print(f"{count} tasks were postponed twice in {time.monotonic() - started:.1f} s")

    assert longer.result()["postponed"] == count >= shorter.result()["postponed"]
    deadlines = [task["deadline"] for task in all_pages("/tasks?host=many", operator)]
    assert deadlines == [longer.result()["until"]] * count


def run(servers, pool):
    wait_until("both servers are up", lambda: all(map(is_up, PORTS)))
    root = call(PORTS[0], "POST", "/login", body={"name": "root", "password": PASSWORD})["token"]
    host = "h" * 253
    call(PORTS[1], "POST", "/hosts", root, {"name": host}, expect=201)
    new_key = {"password": PASSWORD, "label": "🔑" * 200}
    key = call(PORTS[0], "POST", f"/hosts/{host}/keys", root, new_key, expect=201)["key"]

    def report(port, task, sequence, seconds):
        body = {"task": task, "sequence": sequence, "due_in_seconds": seconds}
        return call(port, "POST", "/checkpoints", key, body)

    # The largest of everything.
    steady = report(PORTS[1], "🐕" * 200, 2**63 - 1, 31_622_400)
    assert steady["accepted"] and steady["sequence"] == 2**63 - 1

    # Each checkpoint goes to both servers at once, and only one may accept it.
    started = time.monotonic()
    replies = list(pool.map(lambda i: report(PORTS[i % 2], f"t{i // 2}", 1, 1), range(TASKS * 2)))
    print(f"{len(replies) / (time.monotonic() - started):.0f} checkpoints a second")
    for first, second in zip(replies[::2], replies[1::2]):
        assert first["task_id"] == second["task_id"] and first["accepted"] != second["accepted"]

    # Clears and checkpoints race with both servers' deadline checks.
    ids = [reply["task_id"] for reply in replies[::2]]
    time.sleep(1)

    def recover(i):
        if i % 2:
            assert report(PORTS[1], f"t{i // 2}", 2, 1)["accepted"]
        else:
            assert call(PORTS[0], "POST", f"/tasks/{ids[i // 2]}/clear", root)["stage"] == "healthy"

    list(pool.map(recover, range(TASKS * 2)))
    time.sleep(1.5)
    servers[1].kill()

    def are_all_halted():
        return sum(order["stage"] == "halt" for order in all_pages("/orders", key)) == TASKS

    wait_until("every silent task is halted", are_all_halted)
    tasks = all_pages("/tasks", root)
    assert [task["stage"] for task in tasks] == ["healthy"] + ["halt"] * TASKS
    histories = pool.map(lambda task: all_pages(f"/tasks/{task['id']}/history", root), tasks)
    for task, history in zip(tasks, histories):
        check_history(task, history)

    check_held_row(root, key, lambda task, seconds: report(PORTS[0], task, 1, seconds)["task_id"])

    # Each has new threads, since a thread keeps its connection to a server that has been stopped.
    with ThreadPoolExecutor(8) as thieves:
        second = check_shut_out(servers, thieves, root, key)
    with ThreadPoolExecutor(8) as racers:
        check_retire_races(racers, second, report)
        check_run_races(racers, second, key)
        check_postponing(racers, second, report)

    servers[0].terminate()
    assert servers[0].wait(30) == 0


def main():
    servers = [start(port) for port in PORTS]
    try:
        with ThreadPoolExecutor(8) as pool:
            run(servers, pool)
    finally:
        for server in servers:
            server.kill()
            server.wait()


main()
