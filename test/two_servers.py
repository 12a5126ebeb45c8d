#!/usr/bin/env python3
"""Runs two copies of the built server on one database, with the largest report and a busy lab."""
import time
from concurrent.futures import ThreadPoolExecutor
from threading import Barrier, Event
from urllib.parse import urlencode

from lab import add_agent, all_items, call, log_in_admin, report, report_body, running, send

WORKSTATIONS = 12
REPORTS_EACH = 40
COPIES = 12
LONGEST_SERIAL = "".join(chr(0x20000 + i * 131) for i in range(255))
LARGEST = report_body(port="p" * 64, device_class="c" * 64, vendor=2**32 - 1, model=2**32 - 1, serial=LONGEST_SERIAL)
LARGEST_DEVICE = LARGEST["device"]


def check_largest_report(admin):
    agent = add_agent(admin, "w" * 64)
    sighting = report(0, agent, LARGEST)
    seen = {"decision_id": sighting["decision_id"]}
    call(1, admin, "POST", f"/queue/{sighting['id']}/approve", {"note": "x" * 65_000} | seen, 400)
    call(1, admin, "POST", f"/queue/{sighting['id']}/approve", seen)
    polled = call(0, agent, "GET", f"/agent/sightings/{sighting['id']}")
    assert polled["status"] == "admitted" and polled["device"] == LARGEST_DEVICE, polled
    assert [ruling["device"] for ruling in all_items(admin, "/rulings?made_by=root")] == [LARGEST_DEVICE]


def check_revocation_in_a_flood(admin):
    """The largest report revokes while others keep its workstation's allowance empty."""
    agent = add_agent(admin, "flooded")
    rule = f"/allowlists/untrusted/{LARGEST_DEVICE['class']}"
    call(0, admin, "PUT", rule, status=204)
    assert report(0, agent, LARGEST)["status"] == "admitted"

    keyboard = report_body(device_class="keyboard", vendor=1, model=2, serial="")
    is_empty, is_over = Event(), Event()

    def flood():
        while not is_over.is_set():
            status, text = send(0, agent, "POST", "/agent/reports", keyboard)
            assert status in (200, 429), (status, text)
            if status == 429:
                is_empty.set()

    with ThreadPoolExecutor(4) as pool:
        floods = [pool.submit(flood) for _ in range(4)]
        try:
            assert is_empty.wait(120)
            call(1, admin, "DELETE", rule, status=204)
            revoked = report(0, agent, LARGEST)
        finally:
            is_over.set()
        for job in floods:
            job.result()

    assert revoked["status"] == "waiting", revoked
    assert call(1, agent, "GET", f"/agent/sightings/{revoked['id']}") == revoked
    workstation_id = call(0, agent, "GET", "/agent")["workstation_id"]
    assert revoked in call(1, admin, "GET", f"/queue?workstation_id={workstation_id}")["items"]


def report_from_all(agents, expected):
    def report_all(agent):
        for n in range(REPORTS_EACH):
            reply = report(n, agent, report_body(serial=f"S{n}"))
            assert reply["status"] == expected, reply

    began = time.monotonic()
    with ThreadPoolExecutor(len(agents)) as pool:
        list(pool.map(report_all, agents))
    print(f"{len(agents) * REPORTS_EACH} reports in {time.monotonic() - began:.1f} s")


def check_busy_lab(admin):
    agents = [add_agent(admin, f"bench-{n}") for n in range(WORKSTATIONS)]
    earlier = len(all_items(admin, "/decisions"))
    call(0, admin, "PUT", "/allowlists/trusted/storage", status=204)
    report_from_all(agents, "admitted")
    call(1, admin, "DELETE", "/allowlists/trusted/storage", status=204)
    report_from_all(agents, "waiting")
    assert len(all_items(admin, "/queue")) == WORKSTATIONS * REPORTS_EACH
    assert len(all_items(admin, "/decisions")) == earlier + 2 * WORKSTATIONS * REPORTS_EACH


def decision_count(admin, body):
    return len(all_items(admin, f"/decisions?{urlencode({'serial': body['device']['serial']})}"))


def check_copies_at_once(admin, agent, body):
    """Half go to each server. Returns the reply that they all got."""
    earlier = decision_count(admin, body)
    ready = Barrier(COPIES)

    def send_copy(n):
        ready.wait()
        return report(n, agent, body)

    with ThreadPoolExecutor(COPIES) as pool:
        replies = list(pool.map(send_copy, range(COPIES)))
    assert replies == [replies[0]] * COPIES, replies
    assert decision_count(admin, body) == earlier + 1
    return replies[0]


with running(copies=2):
    token = log_in_admin()
    check_largest_report(token)
    check_busy_lab(token)
    check_revocation_in_a_flood(token)

    key = add_agent(token, "retrying")
    for n in range(10):
        check_copies_at_once(token, key, LARGEST | {"report_id": str(n) * 64})
    drive = report_body(port="back", serial="R", report_id="r1")
    first_reply = check_copies_at_once(token, key, drive)

with running(copies=1):
    assert report(0, key, drive) == first_reply
    assert decision_count(token, drive) == 1
