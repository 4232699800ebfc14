#!/usr/bin/env python3
"""Runs two copies of the built server on one database, and kills one while tasks are escalating.

Every history then has to replay to its task's stage. Next, psql holds one task's row, which mustn't
stop the others being watched or reporting. Then a copy starts with DISABLE_ADMIN while that admin is
busy on the other. Last, retires on one copy race with checkpoints on the other, and one task's runs
race on both, as do two postponements of a host with thousands of tasks.
"""
import http.client
import json
import selectors
import threading
import time
from concurrent.futures import ThreadPoolExecutor
from datetime import timedelta

from faults import holding
from harness import (
    PORTS, STAGES, UnexpectedStatus, add_host, add_tasks, all_pages, call, checkpoint, is_up, log_in, moment, start,
    wait_until,
)

TASKS = 200


def check_history(task, history):
    stage, changed_at = 0, None
    for number, change in enumerate(history, 1):
        assert change["number"] == number and change["from_stage"] == STAGES[stage], history
        if change["cause"] == "missed_deadline":
            stage += 1
            assert moment(change["missed_deadline"]) <= moment(change["at"]), history
            if changed_at:
                assert moment(change["at"]) - changed_at >= timedelta(seconds=1), history
        else:
            stage = 0
        assert change["to_stage"] == STAGES[stage], history
        changed_at = moment(change["at"])
    assert task["stage"] == STAGES[stage], (task, history)


def check_largest_checkpoint(key):
    steady = checkpoint(PORTS[1], key, "🐕" * 200, 2**63 - 1, 31_622_400)
    assert steady["accepted"] and steady["sequence"] == 2**63 - 1


def check_twin_checkpoints(pool, key):
    """Each checkpoint goes to both servers at once, and only one may accept it. Returns the tasks' ids."""
    started = time.monotonic()
    replies = list(pool.map(lambda i: checkpoint(PORTS[i % 2], key, f"t{i // 2}", 1, 1), range(TASKS * 2)))
    print(f"{len(replies) / (time.monotonic() - started):.0f} checkpoints a second")
    for first, second in zip(replies[::2], replies[1::2]):
        assert first["task_id"] == second["task_id"] and first["accepted"] != second["accepted"]
    return [reply["task_id"] for reply in replies[::2]]


def check_recovery_races(pool, root, key, ids):
    """Clears and checkpoints race with both servers' deadline checks."""

    def recover(i):
        if i % 2:
            assert checkpoint(PORTS[1], key, f"t{i // 2}", 2, 1)["accepted"]
        else:
            assert call(PORTS[0], "POST", f"/tasks/{ids[i // 2]}/clear", root)["stage"] == "healthy"

    time.sleep(1)
    list(pool.map(recover, range(TASKS * 2)))


def check_killed_copy(servers, pool, root, key):
    """One copy dies while the tasks are escalating, and the other has to halt them all."""

    def are_all_halted():
        return sum(order["stage"] == "halt" for order in all_pages("/orders", key)) == TASKS

    time.sleep(1.5)
    servers[1].kill()
    wait_until("every silent task is halted", are_all_halted)
    tasks = all_pages("/tasks", root)
    assert [task["stage"] for task in tasks] == ["healthy"] + ["halt"] * TASKS
    histories = pool.map(lambda task: all_pages(f"/tasks/{task['id']}/history", root), tasks)
    for task, history in zip(tasks, histories):
        check_history(task, history)


def check_pile_up(key):
    """Sends more checkpoints for the held task than the server runs requests at once."""
    body = json.dumps({"task": "held", "sequence": 2, "due_in_seconds": 600})
    headers = {"content-type": "application/json", "authorization": f"Bearer {key}"}
    waiting = [http.client.HTTPConnection("127.0.0.1", PORTS[0], timeout=60) for _ in range(700)]
    with selectors.DefaultSelector() as answered:
        for connection in waiting:
            connection.connect()
            answered.register(connection.sock, selectors.EVENT_READ)
        for connection in waiting:
            connection.request("POST", "/checkpoints", body, headers)
        checkpoint(PORTS[0], key, "prompt", 1, 600)
        assert not answered.select(0), "another task's checkpoint waited for the held task's"
    for connection in waiting:
        assert connection.getresponse().status == 503
        connection.close()


def check_held_row(root, key):
    def stage(task_id):
        return call(PORTS[0], "GET", f"/tasks/{task_id}", root)["stage"]

    held = checkpoint(PORTS[0], key, "held", 1, 2)["task_id"]
    with holding(f"select from task where id = {held} for update"):
        held_at = stage(held)
        assert held_at in STAGES[:-1], held_at
        free = checkpoint(PORTS[0], key, "free", 1, 2)["task_id"]
        check_pile_up(key)
        wait_until("another task is halted beside the held one", lambda: stage(free) == "halt", 25)
        assert stage(held) == held_at
    wait_until("the held task moves on", lambda: stage(held) != held_at)


def check_shut_out(servers, pool, root, key):
    """A thief keeps writing and logging in as root, and mustn't hold up the start or outlast it.

    Returns the new admin's token.
    """
    tokens, is_over = [root], threading.Event()

    def steal(i):
        while not is_over.is_set():
            try:
                if i == 0:
                    tokens.append(log_in())
                else:
                    call(PORTS[0], "POST", f"/tasks/{i}/clear", root)
            except UnexpectedStatus as refusal:
                return refusal.status

    refusals = pool.map(steal, range(8))
    try:
        wait_until("the thief has logged in", lambda: len(tokens) > 1)
        servers[1] = start(PORTS[1], ADMIN_NAME="second", DISABLE_ADMIN="root")
        wait_until("the copy that disables root is up", lambda: is_up(PORTS[1]))
        for port in PORTS:
            for token in tokens:
                call(port, "GET", "/tasks", token, expect=401)
            log_in("root", port, expect=403)
            call(port, "GET", "/orders", key)
    finally:
        is_over.set()
    print("the thief got", list(refusals))

    # It lasts once the setting is gone, though ADMIN_NAME names root.
    servers[1].terminate()
    assert servers[1].wait(30) == 0
    servers[1] = start(PORTS[1])
    wait_until("it's up without the setting", lambda: is_up(PORTS[1]))
    log_in("root", PORTS[1], expect=403)
    second = log_in("second", PORTS[1])
    disabled = {it["name"]: it["disabled"] for it in all_pages("/operators", second)}
    assert disabled == {"root": True, "second": False}, disabled
    return second


def check_retire_races(pool, operator, key):
    """Each checkpoint is newer than the last, so each must be accepted, and kept by its task."""

    def race(name):
        last_sent, retired = {}, {}
        task_id = checkpoint(PORTS[0], key, name, 0, 600)["task_id"]
        last_sent[task_id] = 0
        for sequence in range(1, 51):
            retiring = pool.submit(call, PORTS[1], "POST", f"/tasks/{task_id}/retire", operator)
            reply = checkpoint(PORTS[0], key, name, sequence, 600)
            assert reply["accepted"] and reply["task_id"] not in retired, reply
            retired[task_id] = retiring.result()
            task_id = reply["task_id"]
            last_sent[task_id] = sequence
        for task_id, sequence in last_sent.items():
            task = call(PORTS[0], "GET", f"/tasks/{task_id}", operator)
            assert task["sequence"] == sequence and task == retired.get(task_id, task), task
            assert (task["deadline"] is None) == (task_id in retired), task

    list(pool.map(race, [f"{i}" + "🐕" * 199 for i in range(4)]))


def check_run_races(pool, operator, key):
    """Runs overlap, up to the highest. Each must be on record just as far as it was accepted."""
    highest = 2**63 - 1
    sent = [(run, sequence) for run in range(highest - 299, highest + 1) for sequence in (1, 2, 3)]

    def send(i):
        run, sequence = sent[i]
        if sequence == 3:
            due = {"finished": True, "next_run_in_seconds": 31_622_400}
        else:
            due = {"due_in_seconds": 31_622_400}
        return checkpoint(PORTS[i % 2], key, "racing", sequence, run=run, stage_seconds=31_622_400, **due)

    replies = list(pool.map(send, range(len(sent))))
    accepted = dict(pair for pair, reply in zip(sent, replies) if reply["accepted"])
    runs = all_pages(f"/tasks/{replies[0]['task_id']}/runs?limit=10", operator)
    assert [(it["run"], it["sequence"]) for it in runs] == sorted(accepted.items(), reverse=True)
    assert (runs[0]["run"], runs[0]["ending"]) == (highest, "finished"), runs[0]
    for later, it in zip(runs, runs[1:]):
        if it["sequence"] == 3:
            assert it["ending"] == "finished", it
            assert moment(it["started_at"]) <= moment(it["ended_at"]) <= moment(later["started_at"])
        else:
            assert (it["ending"], it["ended_at"]) == ("replaced", later["started_at"]), it
    print(f"{len(runs)} of 300 racing runs were accepted")


def check_postponing(pool, operator, key):
    """The longer postponement must reach every task, and another host's checkpoints must go on."""
    count = 5_000
    add_host(operator, "many")
    add_tasks("many", count, 600)

    started = time.monotonic()
    longer, shorter = [
        pool.submit(call, port, "POST", "/hosts/many/postpone", operator, {"seconds": seconds})
        for port, seconds in zip(PORTS, [86_400, 3_600])
    ]
    other = checkpoint(PORTS[0], key, "bystander", 0, 600)
    while not (longer.done() and shorter.done()):
        assert call(PORTS[0], "GET", f"/tasks/{other['task_id']}", operator)["deadline"] == other["deadline"]
        other = checkpoint(PORTS[0], key, "bystander", other["sequence"] + 1, 600)
        assert other["accepted"], other
    print(f"{count} tasks were postponed twice in {time.monotonic() - started:.1f} s")

    assert longer.result()["postponed"] == count >= shorter.result()["postponed"]
    deadlines = [task["deadline"] for task in all_pages("/tasks?host=many", operator)]
    assert deadlines == [longer.result()["until"]] * count


def run_checks(servers):
    wait_until("both servers are up", lambda: all(map(is_up, PORTS)))
    root = log_in()

    # The host's name and its key's label are the longest that are allowed.
    key = add_host(root, "h" * 253, PORTS[1], label="🔑" * 200)
    check_largest_checkpoint(key)
    with ThreadPoolExecutor(8) as pool:
        ids = check_twin_checkpoints(pool, key)
        check_recovery_races(pool, root, key, ids)
        check_killed_copy(servers, pool, root, key)
    check_held_row(root, key)

    # Each has new threads, since a thread keeps its connection to a server that has been stopped.
    with ThreadPoolExecutor(8) as thieves:
        second = check_shut_out(servers, thieves, root, key)
    with ThreadPoolExecutor(8) as racers:
        check_retire_races(racers, second, key)
        check_run_races(racers, second, key)
        check_postponing(racers, second, key)

    servers[0].terminate()
    assert servers[0].wait(30) == 0


def main():
    servers = [start(port) for port in PORTS]
    try:
        run_checks(servers)
    finally:
        for server in servers:
            server.kill()
            server.wait()


main()
