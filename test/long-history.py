#!/usr/bin/env python3
"""Gives one component a long history, and then counts the rows that Postgres reads for each route.

A request may read the history a few times, but not once for each of its rows. Unlike a time, the
count doesn't depend on how fast the machine is.
"""
import contextlib
import http.client
import itertools
import json
import os
import subprocess
import time

ADMIN = "the-admin-token-for-this-script"
STAGES = ["delivery", "testing", "installation"]
LENGTH = 1000
INSTITUTES = range(1, 201)
REPEATS = 20  # Postgres only settles on a statement's plan after running it several times.
references = map(str, itertools.count())
more = itertools.count(1)
distinct_units = itertools.product(range(1, 12), repeat=len(STAGES))


def ok(token, path, body=None):
    headers = {"authorization": f"Bearer {token}", "content-type": "application/json"}
    if body is None:
        connection.request("GET", path, headers=headers)
    else:
        connection.request("POST", path, json.dumps(body), headers)
    reply = connection.getresponse()
    content = json.load(reply)
    assert reply.status in (200, 201), (path, reply.status, content)
    return content


def psql(statement):
    command = ["psql", "-XAtq", "-c", statement, os.environ["DATABASE_URL"]]
    return subprocess.check_output(command, text=True)


def wait_until(is_done):
    for _ in range(600):
        with contextlib.suppress(OSError):
            if is_done():
                return
        time.sleep(0.1)
    raise SystemExit("gave up waiting")


@contextlib.contextmanager
def running_server():
    """A connection's reads are only sure to be counted once it has closed."""
    global connection
    connection = http.client.HTTPConnection("127.0.0.1", int(os.environ["PORT"]), timeout=60)
    server = subprocess.Popen([os.environ["PROGRAM"]], env={**os.environ, "ADMIN_TOKEN": ADMIN},
                              stdout=subprocess.DEVNULL, stderr=open("server.log", "a"))
    try:
        wait_until(lambda: connection.connect() is None)
        yield
    finally:
        connection.close()
        server.terminate()
        server.wait()
    wait_until(lambda: int(psql("""select count(*) from pg_stat_activity
        where datname = current_database() and backend_type = 'client backend'""")) == 1)


def rows_read_for(request):
    so_far = "select sum(seq_tup_read + coalesce(idx_tup_fetch, 0)) from pg_stat_user_tables"
    before = int(psql(so_far))
    with running_server():
        for _ in range(REPEATS):
            request()
    return (int(psql(so_far)) - before) // REPEATS


def sign_up(role):
    account = ok(ADMIN, "/accounts", {"name": role, "role": role})
    return ok(ADMIN, f"/accounts/{account['id']}/token", {})["token"]


def ship(units=1):
    shipment = {"component_id": 1, "institute_id": 1, "reference": next(references), "units": units}
    return ok(coordinator, "/batches", shipment)["id"]


def judge(batch, stage, **units):
    verdict = {"stage": stage, "institute_id": 1, "reference": next(references), **units}
    return ok(inspector, f"/batches/{batch}/acceptances", verdict)["id"]


def propose(kind):
    proposal = {"component_id": 1, "kind": kind, "institute_id": 1, "reason": next(references),
                "to_institute_id": 2 if kind == "transfer" else None,
                "units": dict(zip(STAGES, next(distinct_units)))}
    return ok(coordinator, "/amendments", proposal)["id"]


def add_and_cancel_spares():
    proposal = {"component_id": 1, "institute_id": 1, "reason": next(references),
                "units": dict.fromkeys(STAGES, 100 + next(more))}
    for kind in ["spares", "cancel_spares"]:
        ok(board, f"/amendments/{ok(coordinator, '/amendments', {**proposal, 'kind': kind})['id']}/approve", {})


def pay():
    payment = {"reference": next(references), "amount": 1, "paid_on": "2026-03-01"}
    ok(coordinator, "/agencies/1/payments", payment)


def correct(proposer, kind, entry, **figures):
    proposal = {"kind": kind, "entry_id": entry, "reason": "Mistyped", "to": figures}
    ok(board, f"/corrections/{ok(proposer, '/corrections', proposal)['id']}/approve", {})


def add_component(institutes):
    ok(coordinator, "/components", {
        "assembly_id": 1, "name": next(references), "unit_value": 100, "due_on": "2028-01-01",
        "quantity": 10**4 * len(institutes),
        "percentages": {"delivery": 30, "testing": 50, "installation": 20},
        "pledges": [{"institute_id": institute, "units": dict.fromkeys(STAGES, 10**4)}
                    for institute in institutes]})


with running_server():
    coordinator, inspector, board = map(sign_up, ["coordinator", "inspector", "board"])
    ok(coordinator, "/agencies", {"name": "INFN", "cash_pledge": 10**6})
    for institute in INSTITUTES:
        ok(coordinator, "/institutes", {"name": str(institute), "agency_id": 1})
    ok(coordinator, "/assemblies", {"name": "Calorimeter"})
    add_component(INSTITUTES)

    # Most batches have few reports, but one is tested and installed a unit at a time.
    large = ship(3 * LENGTH)
    judge(large, "delivery", passed=2 * LENGTH)
    first_test = judge(large, "testing", passed=2 * REPEATS)
    waiting = []
    for number in range(LENGTH):
        judge(ship(), "delivery", passed=1)
        judge(large, "testing", passed=1)
        judge(large, "installation", passed=1)
        waiting.append(propose(["transfer", "cash", "spares"][number % 3]))
        pay()

requests = {
    "a shipment": ship,
    **{f"a report on {stage}": lambda stage=stage: judge(large, stage, passed=1, rejected=1)
       for stage in STAGES},
    "a proposal": lambda: propose("spares"),
    **{f"a decision to {verb}": lambda verb=verb: ok(board, f"/amendments/{waiting.pop()}/{verb}", {})
       for verb in ["approve", "reject"]},
    "spares and their cancellation": add_and_cancel_spares,
    "a payment": pay,
    "a shipment's correction": lambda: correct(coordinator, "shipment", large, units=3 * LENGTH + next(more)),
    "a report's correction": lambda: correct(inspector, "report", first_test, passed=2 * REPEATS + next(more)),
    "a payment's correction": lambda: correct(coordinator, "payment", 1, amount=next(more)),
    "a report after those": lambda: judge(large, "installation", rejected=1),
    "a component": lambda: add_component([1]),
    **{path: lambda path=path: ok(board, path) for path in [
        "/balances", "/balances/total", "/assemblies/1/hold-ups", "/components/1",
        "/credits?component_id=1", "/batches?component_id=1", f"/batches/{large}/acceptances",
        "/amendments?status=proposed", "/agencies/1/payments", "/corrections"]},
}

psql("set client_min_messages = error; analyze")
stored = int(psql("select sum(reltuples)::bigint from pg_class join pg_stat_user_tables on relid = oid"))
counts = {name: rows_read_for(request) for name, request in requests.items()}
wrong = {name: rows for name, rows in counts.items() if not 0 < rows <= 10 * stored}
assert not wrong, f"of {stored} stored rows, these read {wrong}"
