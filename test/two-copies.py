#!/usr/bin/env python3
"""Races two copies of the built server on one database, and then tries the largest inputs."""
import json
import os
import subprocess
import time
import urllib.error
import urllib.request
from concurrent.futures import ThreadPoolExecutor
from decimal import Decimal

ADMIN = "the-admin-token-for-this-script"
PORTS = [int(os.environ["PORT"]), int(os.environ["PORT"]) + 1]
STAGES = ["delivery", "testing", "installation"]


def call(token, path, body=None, copy=0):
    request = urllib.request.Request(
        f"http://127.0.0.1:{PORTS[copy % 2]}{path}",
        data=None if body is None else json.dumps(body).encode(),
        headers={"authorization": f"Bearer {token}", "content-type": "application/json"},
    )
    try:
        reply = urllib.request.urlopen(request, timeout=60)
    except urllib.error.HTTPError as refusal:
        reply = refusal
    with reply:
        return reply.status, json.load(reply, parse_float=Decimal)


def ok(token, path, body=None, copy=0):
    status, reply = call(token, path, body, copy)
    assert status in (200, 201), (path, status, reply)
    return reply


def all_pages(path):
    page = ok(board, path)
    yield from page["items"]
    while page.get("next"):
        page = ok(board, f"{path}?after={page['next']}")
        yield from page["items"]


def wait_until_up(port):
    for _ in range(300):
        try:
            return urllib.request.urlopen(f"http://127.0.0.1:{port}/healthz").close()
        except OSError:
            time.sleep(0.1)
    raise SystemExit("the server didn't start")


def sign_up(role):
    account = ok(ADMIN, "/accounts", {"name": role, "role": role})
    return ok(ADMIN, f"/accounts/{account['id']}/token", {})["token"]


def add_component(name, unit_value, pledges):
    return ok(coordinator, "/components", {
        "assembly_id": 1, "name": name, "unit_value": unit_value, "due_on": "9999-12-31",
        "quantity": sum(pledges.values()),
        "percentages": {"delivery": 33, "testing": 33, "installation": 34},
        "pledges": [{"institute_id": institute, "units": dict.fromkeys(STAGES, units)}
                    for institute, units in pledges.items()],
    })["id"]


def ship(component, reference, units):
    shipment = {"component_id": component, "institute_id": 1, "reference": reference, "units": units}
    return ok(coordinator, "/batches", shipment)["id"]


def accept(batch, stage, units, copy=0):
    verdict = {"stage": stage, "institute_id": 1, "reference": "report", "passed": units}
    return call(inspector, f"/batches/{batch}/acceptances", verdict, copy)[0]


def race():
    """Each of 40 reports goes to both copies at once, for 120 units where 100 were promised."""
    component = add_component("Module", 100, {1: 100})
    batches = [ship(component, str(number), 3) for number in range(40)]
    with ThreadPoolExecutor(8) as pool:
        for stage in STAGES:
            statuses = list(pool.map(lambda n: accept(batches[n // 2], stage, 3, n), range(80)))
            assert sorted(statuses) == [201] * 40 + [409] * 40, statuses
    total = ok(board, "/balances/total")
    assert (total["committed"], total["owed"]) == (10_000, 0), total
    assert sum(credit["amount"] for credit in all_pages("/credits")) == 10_000


def largest_inputs():
    before = ok(board, "/balances/total")["committed"]
    for name, unit_value, units in [("Straw", 1000, 10**8), ("Magnet", 10**11, 1)]:
        batch = ship(add_component(name, unit_value, {1: units}), "all", 10**8)
        assert [accept(batch, stage, 10**8) for stage in STAGES] == [201] * 3
    total = ok(board, "/balances/total")
    assert (total["committed"] - before, total["owed"]) == (2 * 10**11, 0), total

    # About as many pledges as fit in a request, and a full page of widely shared components.
    for number in range(2, 701):
        ok(coordinator, "/institutes", {"name": str(number), "agency_id": 1})
    cable = add_component("Cable", 1, dict.fromkeys(range(1, 701), 1))
    for number in range(99):
        add_component(f"Board {number}", 1, dict.fromkeys(range(1, 31), 1))
    hold_ups = ok(board, "/assemblies/1/hold-ups?stage=delivery")["items"]
    assert len(hold_ups) == 100 and len(hold_ups[0]["shortfalls"][0]["awaited_from"]) == 700
    assert ok(board, "/balances")["items"][0]["owed"] == 700 + 99 * 30

    # The longest reason, on the component whose shares take longest to check.
    proposal = {"component_id": cable, "kind": "transfer", "institute_id": 1, "to_institute_id": 700,
                "units": dict.fromkeys(STAGES, 1),
                "reason": "".join(chr(0x20000 + 7 * number) for number in range(2000))}
    ok(board, f"/amendments/{ok(coordinator, '/amendments', proposal)['id']}/approve", {})
    assert call(coordinator, "/amendments", proposal)[1]["code"] == "already_proposed"


def race_repeats():
    """Each proposal, approval, payment and shipment goes to both copies at once, and counts once."""
    component = add_component("Stave", 100, {1: 1000})
    before = ok(board, "/balances/total")

    def once_each(token, pairs):
        with ThreadPoolExecutor(8) as pool:
            replies = list(pool.map(
                lambda n: call(token, *pairs[n // 2][n % 2], copy=n), range(2 * len(pairs))))
        saved = [reply for status, reply in replies if status in (200, 201)]
        assert len(saved) == len(pairs) == [status for status, _ in replies].count(409), replies
        return saved

    # The second round asks for a second lot of each.
    amendments = [{"units": dict.fromkeys(STAGES, units), "id": None} for units in range(1, 21)]
    for reasons in [("Late", "Delayed"), ("More", "More")]:
        amendments = once_each(coordinator, [
            [("/amendments", {"component_id": component, "kind": "cash", "institute_id": 1,
                              "units": earlier["units"], "in_addition_to": earlier["id"],
                              "reason": reason}) for reason in reasons]
            for earlier in amendments])
        once_each(board, [[(f"/amendments/{each['id']}/approve", {})] * 2 for each in amendments])
    once_each(coordinator, [
        [("/agencies/1/payments", {"reference": f"{prefix}-{number}", "amount": 100, "paid_on": "2026-03-01"})
         for prefix in ["INV", "inv" if number % 2 else "INV"]]
        for number in range(20)])
    once_each(coordinator, [
        [("/batches", {"component_id": component, "institute_id": 1, "units": 1,
                       "reference": f"{prefix}-{number}"}) for prefix in ["P", "p"]]
        for number in range(20)])
    total = ok(board, "/balances/total")
    assert (total["committed"], total["owed"]) == (before["committed"], before["owed"] - 2_000), total


def judge(batch, stage, institute, reference, units, copy=0):
    verdict = {"stage": stage, "institute_id": institute, "reference": reference, "passed": units}
    return ok(inspector, f"/batches/{batch}/acceptances", verdict, copy)["id"]


def correct(report, to, copy=0):
    body = {"kind": "report", "entry_id": report, "reason": "Mistyped", "to": to, "void": to is None}
    id = ok(inspector, "/corrections", body, copy)["id"]
    return ok(board, f"/corrections/{id}/approve", {}, copy + 1)


def race_corrections():
    """Tests are corrected while deliveries arrive, and credit ends as the right reports give it."""
    component = add_component("Petal", 100, {1: 1000})
    before = ok(board, "/balances/total")["committed"]

    def work(number):
        batch = ship(component, str(number), 9)
        judge(batch, "delivery", 1, "report", 9, number)
        test = judge(batch, "testing", 1, "report", 9, number)
        if number % 2:
            correct(test, {"passed": number % 9, "rejected": 9 - number % 9}, number // 2)
        return ok(board, f"/batches/{batch}/acceptances")["items"]

    with ThreadPoolExecutor(8) as pool:
        reports = [report for found in pool.map(work, range(60)) for report in found]
    good, most = dict.fromkeys(STAGES, 0), dict.fromkeys(STAGES, 0)
    for report in sorted(reports, key=lambda report: report["id"]):
        good[report["stage"]] += report["passed"]
        good["delivery"] -= report["rejected"]
        most = {stage: max(most[stage], good[stage]) for stage in STAGES}

    lines = [line for line in all_pages("/credits") if line["component_id"] == component]
    for shown in ok(board, f"/components/{component}")["stages"]:
        stage, share = shown["stage"], shown["shares"][0]
        stated = sum(line["units"] for line in lines if line["stage"] == stage)
        assert (share["good"], share["credited"], stated) == (good[stage], most[stage], most[stage]), shown
    assert ok(board, "/balances/total")["committed"] == before


def largest_corrections():
    """These take back the largest amount, and the credit of hundreds of testers at once."""
    batch = ship(add_component("Fiber", 1000, {1: 10**8}), "all", 10**8)
    assert [accept(batch, stage, 10**8) for stage in STAGES] == [201] * 3
    reports = ok(board, f"/batches/{batch}/acceptances")["items"]
    changes = [correct(report["id"], None)["credit_changes"] for report in reversed(reports)]
    assert sum(change["amount"] for listed in changes for change in listed) == -10**11, changes

    testers = range(1, 701)
    batch = ship(add_component("Tile", 100, dict.fromkeys(testers, 2)), "all", 1400)
    judge(batch, "delivery", 1, "all", 1400)
    for tester in testers:
        judge(batch, "testing", tester, str(tester), 1)
    installation = judge(batch, "installation", 1, "all", 700)
    for tester in testers:
        judge(batch, "testing", tester, f"{tester} again", 1)

    # Each tester's second unit now only replaces its first.
    changes = correct(installation, {"passed": 0, "rejected": 700})["credit_changes"]
    assert [(change["stage"], change["institute_id"], change["units"]) for change in changes] == [
        *(("testing", tester, -1) for tester in testers), ("installation", 1, -2)], changes


def propose(component, kind, institute, units):
    proposal = {"component_id": component, "kind": kind, "institute_id": institute,
                "units": dict.fromkeys(STAGES, units), "reason": "The plan has changed."}
    return ok(coordinator, "/amendments", proposal)


def race_cancellations():
    """Of 700 institutes, 24 would each cancel a unit, but there are only 10 spares."""
    component = add_component("Ladder", 100, dict.fromkeys(range(1, 701), 1))
    before = ok(board, "/balances/total")["committed"]
    ok(board, f"/amendments/{propose(component, 'spares', 700, 10)['id']}/approve", {})
    ids = [propose(component, "cancel_spares", institute, 1)["id"] for institute in range(1, 25)]
    with ThreadPoolExecutor(8) as pool:
        replies = list(pool.map(lambda id: call(board, f"/amendments/{id}/approve", {}, id), ids))
    outcomes = sorted((status, reply.get("code")) for status, reply in replies)
    assert outcomes == [(200, None)] * 10 + [(409, "too_few_spares")] * 14, outcomes
    assert ok(board, "/balances/total")["committed"] == before


def largest_cancellation():
    component = add_component("Wire", 1000, {1: 1})
    before = ok(board, "/balances/total")["committed"]
    for kind in ["spares", "cancel_spares"]:
        amendment = ok(board, f"/amendments/{propose(component, kind, 1, 10**8 - 1)['id']}/approve", {})
        assert amendment["value"] == 10**11 - 1000, amendment
    assert ok(board, "/balances/total")["committed"] == before


servers = [
    subprocess.Popen([os.environ["PROGRAM"]], stderr=open(f"{port}.log", "w"),
                     env={**os.environ, "PORT": str(port), "ADMIN_TOKEN": ADMIN})
    for port in PORTS
]
try:
    for port in PORTS:
        wait_until_up(port)
    coordinator, inspector, board = map(sign_up, ["coordinator", "inspector", "board"])
    ok(coordinator, "/agencies", {"name": "INFN"})
    ok(coordinator, "/institutes", {"name": "Pisa", "agency_id": 1})
    ok(coordinator, "/assemblies", {"name": "Tracker"})
    race()
    largest_inputs()
    race_repeats()
    race_corrections()
    largest_corrections()
    race_cancellations()
    largest_cancellation()
finally:
    for server in servers:
        server.terminate()
        server.wait()
