#!/usr/bin/env python3
"""Races two copies of the built server on one database, and then tries the largest inputs."""
from concurrent.futures import ThreadPoolExecutor

from client import (STAGES, add_component, add_institutes, agree, call, judge, ok, proposal, propose,
                    put_right, running, send_report, set_up, ship)


def all_pages(path):
    page = ok("board", path)
    yield from page["items"]
    while page.get("next"):
        page = ok("board", f"{path}?after={page['next']}")
        yield from page["items"]


def race():
    """Each of 40 reports goes to both copies at once, for 120 units where 100 were promised."""
    component = add_component(100, {1: 100})
    batches = [ship(component, 3) for _ in range(40)]
    with ThreadPoolExecutor(8) as pool:
        for stage in STAGES:
            statuses = list(pool.map(
                lambda n: send_report(batches[n // 2], stage, n, reference="same", passed=3)[0], range(80)))
            assert sorted(statuses) == [201] * 40 + [409] * 40, statuses
    total = ok("board", "/balances/total")
    assert (total["committed"], total["owed"]) == (10_000, 0), total
    assert sum(credit["amount"] for credit in all_pages("/credits")) == 10_000


def largest_inputs():
    before = ok("board", "/balances/total")["committed"]
    for unit_value, units in [(1000, 10**8), (10**11, 1)]:
        batch = ship(add_component(unit_value, {1: units}), 10**8)
        for stage in STAGES:
            judge(batch, stage, passed=10**8)
    total = ok("board", "/balances/total")
    assert (total["committed"] - before, total["owed"]) == (2 * 10**11, 0), total

    # About as many pledges as fit in a request, and a full page of widely shared components.
    add_institutes(range(2, 701))
    cable = add_component(1, dict.fromkeys(range(1, 701), 1))
    for _ in range(99):
        add_component(1, dict.fromkeys(range(1, 31), 1))
    hold_ups = ok("board", "/assemblies/1/hold-ups?stage=delivery")["items"]
    assert len(hold_ups) == 100 and len(hold_ups[0]["shortfalls"][0]["awaited_from"]) == 700
    assert ok("board", "/balances")["items"][0]["owed"] == 700 + 99 * 30

    # The longest reason, on the component whose shares take longest to check.
    reason = "".join(chr(0x20000 + 7 * number) for number in range(2000))
    transfer = proposal(cable, "transfer", [1] * 3, to_institute_id=700, reason=reason)
    agree(transfer)
    assert call("coordinator", "/amendments", transfer)[1]["code"] == "already_proposed"


def race_repeats():
    """Each proposal, approval, payment and shipment goes to both copies at once, and counts once."""
    component = add_component(100, {1: 1000})
    before = ok("board", "/balances/total")

    def once_each(role, pairs):
        with ThreadPoolExecutor(8) as pool:
            replies = list(pool.map(
                lambda n: call(role, *pairs[n // 2][n % 2], copy=n), range(2 * len(pairs))))
        saved = [reply for status, reply in replies if status in (200, 201)]
        assert len(saved) == len(pairs) == [status for status, _ in replies].count(409), replies
        return saved

    # The second round asks for a second lot of each.
    amendments = [{"units": dict.fromkeys(STAGES, units), "id": None} for units in range(1, 21)]
    for reasons in [("Late", "Delayed"), ("More", "More")]:
        amendments = once_each("coordinator", [
            [("/amendments", {"component_id": component, "kind": "cash", "institute_id": 1,
                              "units": earlier["units"], "in_addition_to": earlier["id"],
                              "reason": reason}) for reason in reasons]
            for earlier in amendments])
        once_each("board", [[(f"/amendments/{each['id']}/approve", {})] * 2 for each in amendments])
    once_each("coordinator", [
        [("/agencies/1/payments", {"reference": f"{prefix}-{number}", "amount": 100, "paid_on": "2026-03-01"})
         for prefix in ["INV", "inv" if number % 2 else "INV"]]
        for number in range(20)])
    once_each("coordinator", [
        [("/batches", {"component_id": component, "institute_id": 1, "units": 1,
                       "reference": f"{prefix}-{number}"}) for prefix in ["P", "p"]]
        for number in range(20)])
    total = ok("board", "/balances/total")
    assert (total["committed"], total["owed"]) == (before["committed"], before["owed"] - 2_000), total


def race_corrections():
    """Tests are corrected while deliveries arrive, and credit ends as the right reports give it."""
    component = add_component(100, {1: 1000})
    before = ok("board", "/balances/total")["committed"]

    def work(number):
        batch = ship(component, 9)
        judge(batch, "delivery", number, passed=9)
        test = judge(batch, "testing", number, passed=9)
        if number % 2:
            put_right("report", test, {"passed": number % 9, "rejected": 9 - number % 9}, number // 2)
        return ok("board", f"/batches/{batch}/acceptances")["items"]

    with ThreadPoolExecutor(8) as pool:
        reports = [report for found in pool.map(work, range(60)) for report in found]
    good, most = dict.fromkeys(STAGES, 0), dict.fromkeys(STAGES, 0)
    for report in sorted(reports, key=lambda report: report["id"]):
        good[report["stage"]] += report["passed"]
        good["delivery"] -= report["rejected"]
        most = {stage: max(most[stage], good[stage]) for stage in STAGES}

    lines = [line for line in all_pages("/credits") if line["component_id"] == component]
    for shown in ok("board", f"/components/{component}")["stages"]:
        stage, share = shown["stage"], shown["shares"][0]
        stated = sum(line["units"] for line in lines if line["stage"] == stage)
        assert (share["good"], share["credited"], stated) == (good[stage], most[stage], most[stage]), shown
    assert ok("board", "/balances/total")["committed"] == before


def largest_corrections():
    """These take back the largest amount, and the credit of hundreds of testers at once."""
    batch = ship(add_component(1000, {1: 10**8}), 10**8)
    for stage in STAGES:
        judge(batch, stage, passed=10**8)
    reports = ok("board", f"/batches/{batch}/acceptances")["items"]
    changes = [put_right("report", report["id"], None)["credit_changes"] for report in reversed(reports)]
    assert sum(change["amount"] for listed in changes for change in listed) == -10**11, changes

    testers = range(1, 701)
    batch = ship(add_component(100, dict.fromkeys(testers, 2)), 1400)
    judge(batch, "delivery", passed=1400)
    for tester in testers:
        judge(batch, "testing", institute_id=tester, passed=1)
    installation = judge(batch, "installation", passed=700)
    for tester in testers:
        judge(batch, "testing", institute_id=tester, passed=1)

    # Each tester's second unit now only replaces its first.
    changes = put_right("report", installation, {"passed": 0, "rejected": 700})["credit_changes"]
    assert [(change["stage"], change["institute_id"], change["units"]) for change in changes] == [
        *(("testing", tester, -1) for tester in testers), ("installation", 1, -2)], changes


def race_cancellations():
    """Of 700 institutes, 24 would each cancel a unit, but there are only 10 spares."""
    component = add_component(100, dict.fromkeys(range(1, 701), 1))
    before = ok("board", "/balances/total")["committed"]
    agree(proposal(component, "spares", [10] * 3, institute_id=700))
    ids = [propose(proposal(component, "cancel_spares", [1] * 3, institute_id=institute))
           for institute in range(1, 25)]
    with ThreadPoolExecutor(8) as pool:
        replies = list(pool.map(lambda id: call("board", f"/amendments/{id}/approve", {}, id), ids))
    outcomes = sorted((status, reply.get("code")) for status, reply in replies)
    assert outcomes == [(200, None)] * 10 + [(409, "too_few_spares")] * 14, outcomes
    assert ok("board", "/balances/total")["committed"] == before


def largest_cancellation():
    component = add_component(1000, {1: 1})
    before = ok("board", "/balances/total")["committed"]
    for kind in ["spares", "cancel_spares"]:
        amendment = agree(proposal(component, kind, [10**8 - 1] * 3))
        assert amendment["value"] == 10**11 - 1000, amendment
    assert ok("board", "/balances/total")["committed"] == before


with running(copies=2):
    set_up()
    race()
    largest_inputs()
    race_repeats()
    race_corrections()
    largest_corrections()
    race_cancellations()
    largest_cancellation()
