#!/usr/bin/env python3
"""Gives one component a long history, and then counts the rows that Postgres reads for each route.

A request may read the history a few times, but not once for each of its rows. Unlike a time, the
count doesn't depend on how fast the machine is.
"""
import contextlib
import itertools
import os
import subprocess

from client import (STAGES, add_component, add_institutes, agree, judge, ok, proposal, propose, put_right,
                    references, running, set_up, ship, wait_until)

LENGTH = 1000
INSTITUTES = range(1, 201)
REPEATS = 20  # Postgres only settles on a statement's plan after running it several times.
more = itertools.count(1)
distinct_units = itertools.product(range(1, 12), repeat=len(STAGES))


def psql(statement):
    command = ["psql", "-XAtq", "-c", statement, os.environ["DATABASE_URL"]]
    return subprocess.check_output(command, text=True)


@contextlib.contextmanager
def counted_server():
    """A connection's reads are only sure to be counted once it has closed."""
    with running():
        yield
    wait_until(lambda: int(psql("""select count(*) from pg_stat_activity
        where datname = current_database() and backend_type = 'client backend'""")) == 1)


def rows_read_for(request):
    so_far = "select sum(seq_tup_read + coalesce(idx_tup_fetch, 0)) from pg_stat_user_tables"
    before = int(psql(so_far))
    with counted_server():
        for _ in range(REPEATS):
            request()
    return (int(psql(so_far)) - before) // REPEATS


def propose_another(kind):
    receiver = 2 if kind == "transfer" else None
    return propose(proposal(component, kind, next(distinct_units), to_institute_id=receiver))


def add_and_cancel_spares():
    units = [100 + next(more)] * 3
    for kind in ["spares", "cancel_spares"]:
        agree(proposal(component, kind, units))


def pay():
    payment = {"reference": next(references), "amount": 1, "paid_on": "2026-03-01"}
    ok("coordinator", "/agencies/1/payments", payment)


with counted_server():
    set_up(cash_pledge=10**6)
    add_institutes(INSTITUTES[1:])
    component = add_component(100, dict.fromkeys(INSTITUTES, 10**4))

    # Most batches have few reports, but one is tested and installed a unit at a time.
    large = ship(component, 3 * LENGTH)
    judge(large, "delivery", passed=2 * LENGTH)
    first_test = judge(large, "testing", passed=2 * REPEATS)
    waiting = []
    for number in range(LENGTH):
        judge(ship(component, 1), "delivery", passed=1)
        judge(large, "testing", passed=1)
        judge(large, "installation", passed=1)
        waiting.append(propose_another(["transfer", "cash", "spares"][number % 3]))
        pay()

requests = {
    "a shipment": lambda: ship(component, 1),
    **{f"a report on {stage}": lambda stage=stage: judge(large, stage, passed=1, rejected=1)
       for stage in STAGES},
    "a proposal": lambda: propose_another("spares"),
    **{f"a decision to {verb}": lambda verb=verb: ok("board", f"/amendments/{waiting.pop()}/{verb}", {})
       for verb in ["approve", "reject"]},
    "spares and their cancellation": add_and_cancel_spares,
    "a payment": pay,
    "a shipment's correction": lambda: put_right("shipment", large, {"units": 3 * LENGTH + next(more)}),
    "a report's correction": lambda: put_right("report", first_test, {"passed": 2 * REPEATS + next(more)}),
    "a payment's correction": lambda: put_right("payment", 1, {"amount": next(more)}),
    "a report after those": lambda: judge(large, "installation", rejected=1),
    "a component": lambda: add_component(100, {1: 10**4}),
    **{path: lambda path=path: ok("board", path) for path in [
        "/balances", "/balances/total", "/assemblies/1/hold-ups", "/components/1",
        "/credits?component_id=1", "/batches?component_id=1", f"/batches/{large}/acceptances",
        "/amendments?status=proposed", "/agencies/1/payments", "/corrections"]},
}

psql("set client_min_messages = error; analyze")
stored = int(psql("select sum(reltuples)::bigint from pg_class join pg_stat_user_tables on relid = oid"))
counts = {name: rows_read_for(request) for name, request in requests.items()}
wrong = {name: rows for name, rows in counts.items() if not 0 < rows <= 10 * stored}
assert not wrong, f"of {stored} stored rows, these read {wrong}"
