"""Starts the built server and calls it, for the scripts beside this file."""
import contextlib
import http.client
import itertools
import json
import os
import subprocess
import time
from decimal import Decimal

STAGES = ["delivery", "testing", "installation"]
tokens = {"admin": "the-admin-token-for-this-script"}
ports = []
references = map(str, itertools.count())


def wait_until(is_done):
    for _ in range(600):
        with contextlib.suppress(OSError):
            if is_done():
                return
        time.sleep(0.1)
    raise SystemExit("gave up waiting")


@contextlib.contextmanager
def running(copies=1):
    """Runs that many copies of the server, on one database."""
    ports[:] = [int(os.environ["PORT"]) + copy for copy in range(copies)]
    servers = [
        subprocess.Popen([os.environ["PROGRAM"]], stdout=subprocess.DEVNULL, stderr=open(f"{port}.log", "a"),
                         env={**os.environ, "PORT": str(port), "ADMIN_TOKEN": tokens["admin"]})
        for port in ports
    ]
    try:
        for copy in range(copies):
            wait_until(lambda: send("admin", "/healthz", copy=copy)[0] == 200)
        yield
    finally:
        for server in servers:
            server.terminate()
            server.wait()


def send(role, path, body=None, copy=0):
    """A request with a body is a POST. `copy` counts round the copies that are running."""
    headers = {"authorization": f"Bearer {tokens[role]}", "content-type": "application/json"}
    connection = http.client.HTTPConnection("127.0.0.1", ports[copy % len(ports)], timeout=60)
    with contextlib.closing(connection):
        if body is None:
            connection.request("GET", path, headers=headers)
        else:
            connection.request("POST", path, json.dumps(body), headers)
        reply = connection.getresponse()
        return reply.status, reply.read()


def call(role, path, body=None, copy=0):
    status, content = send(role, path, body, copy)
    return status, json.loads(content, parse_float=Decimal)


def succeeded(answer):
    status, reply = answer
    assert status in (200, 201), answer
    return reply


def ok(role, path, body=None, copy=0):
    return succeeded(call(role, path, body, copy))


def set_up(cash_pledge=0):
    """Adds an account for each role that the scripts use, agency 1, institute 1 and assembly 1."""
    for role in ["coordinator", "inspector", "board"]:
        account = ok("admin", "/accounts", {"name": role, "role": role})
        tokens[role] = ok("admin", f"/accounts/{account['id']}/token", {})["token"]
    ok("coordinator", "/agencies", {"name": "INFN", "cash_pledge": cash_pledge})
    add_institutes([1])
    ok("coordinator", "/assemblies", {"name": "Tracker"})


def add_institutes(ids):
    for id in ids:
        assert ok("coordinator", "/institutes", {"name": str(id), "agency_id": 1})["id"] == id


def add_component(unit_value, pledges):
    """`pledges` has the units that each institute promises, at every stage."""
    return ok("coordinator", "/components", {
        "assembly_id": 1, "name": next(references), "unit_value": unit_value, "due_on": "9999-12-31",
        "quantity": sum(pledges.values()),
        "percentages": {"delivery": 33, "testing": 33, "installation": 34},
        "pledges": [{"institute_id": institute, "units": dict.fromkeys(STAGES, units)}
                    for institute, units in pledges.items()],
    })["id"]


def ship(component, units):
    shipment = {"component_id": component, "institute_id": 1, "reference": next(references), "units": units}
    return ok("coordinator", "/batches", shipment)["id"]


def send_report(batch, stage, copy=0, **figures):
    """It's for institute 1 and has a new reference, unless `figures` says otherwise."""
    verdict = {"stage": stage, "institute_id": 1, "reference": next(references), **figures}
    return call("inspector", f"/batches/{batch}/acceptances", verdict, copy)


def judge(batch, stage, copy=0, **figures):
    """Sends a report that has to be saved, and returns its id."""
    return succeeded(send_report(batch, stage, copy, **figures))["id"]


def proposal(component, kind, units, **fields):
    """`units` has a number for each stage. It's institute 1's, unless `fields` says otherwise."""
    return {"component_id": component, "kind": kind, "institute_id": 1, "units": dict(zip(STAGES, units)),
            "reason": "The plan has changed.", **fields}


def propose(body):
    return ok("coordinator", "/amendments", body)["id"]


def agree(body):
    """Proposes an amendment, and returns it once the board has approved it."""
    return ok("board", f"/amendments/{propose(body)}/approve", {})


def put_right(kind, entry, to, copy=0):
    """Proposes a correction, which is a void if `to` is None, and has the next copy approve it."""
    body = {"kind": kind, "entry_id": entry, "reason": "Mistyped", "to": to, "void": to is None}
    id = ok("inspector" if kind == "report" else "coordinator", "/corrections", body, copy)["id"]
    return ok("board", f"/corrections/{id}/approve", {}, copy + 1)
