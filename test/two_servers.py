#!/usr/bin/env python3
"""Runs two copies of the built server on one database, with the largest report and a busy lab."""
import time
from concurrent.futures import ThreadPoolExecutor

from lab import add_agent, call, log_in_admin, running

WORKSTATIONS = 12
REPORTS_EACH = 40


def count_items(admin, path):
    page = call(0, admin, "GET", path)
    count = len(page["items"])
    while page.get("next"):
        page = call(1, admin, "GET", f"{path}?after={page['next']}")
        count += len(page["items"])
    return count


def check_largest_report(admin):
    agent = add_agent(admin, "w" * 64)
    serial = "".join(chr(0x20000 + i * 131) for i in range(255))
    device = {"class": "c" * 64, "vendor": 2**32 - 1, "model": 2**32 - 1, "serial": serial}
    sighting = call(0, agent, "POST", "/agent/reports", {"port": "p" * 64, "device": device})
    call(1, admin, "POST", f"/queue/{sighting['id']}/approve")
    polled = call(0, agent, "GET", f"/agent/sightings/{sighting['id']}")
    assert polled["status"] == "admitted" and polled["device"] == device, polled


def report_from_all(agents, expected):
    def report_all(agent):
        for n in range(REPORTS_EACH):
            device = {"class": "storage", "vendor": 7, "model": 9, "serial": f"S{n}"}
            reply = call(n, agent, "POST", "/agent/reports", {"port": "front", "device": device})
            assert reply["status"] == expected, reply

    began = time.monotonic()
    with ThreadPoolExecutor(len(agents)) as pool:
        list(pool.map(report_all, agents))
    print(f"{len(agents) * REPORTS_EACH} reports in {time.monotonic() - began:.1f} s")


def check_busy_lab(admin):
    agents = [add_agent(admin, f"bench-{n}") for n in range(WORKSTATIONS)]
    earlier = count_items(admin, "/decisions")
    call(0, admin, "PUT", "/allowlists/trusted/storage", status=204)
    report_from_all(agents, "admitted")
    call(1, admin, "DELETE", "/allowlists/trusted/storage", status=204)
    report_from_all(agents, "waiting")
    assert count_items(admin, "/queue") == WORKSTATIONS * REPORTS_EACH
    assert count_items(admin, "/decisions") == earlier + 2 * WORKSTATIONS * REPORTS_EACH


with running(copies=2):
    token = log_in_admin()
    check_largest_report(token)
    check_busy_lab(token)
