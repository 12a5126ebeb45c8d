#!/usr/bin/env python3
"""Checks the times that auditors are shown, after reports have raced with changes of the rules.

This needs real servers, since a statement takes no time in a scene.
"""
import time
from concurrent.futures import ThreadPoolExecutor
from datetime import datetime

from lab import add_agent, call, log_in_admin, running

WORKSTATIONS = 24
REPORTS_EACH = 50


def report_all(agent):
    for n in range(REPORTS_EACH):
        device = {"class": "storage", "vendor": 7, "model": 9, "serial": f"S{n % 2}"}
        call(n, agent, "POST", "/agent/reports", {"port": "front", "device": device})


def race(admin):
    agents = [add_agent(admin, f"bench-{n}") for n in range(WORKSTATIONS)]
    with ThreadPoolExecutor(len(agents)) as pool:
        reports = [pool.submit(report_all, agent) for agent in agents]
        while not all(report.done() for report in reports):
            for method in ["PUT", "DELETE"]:
                call(0, admin, method, "/allowlists/trusted/storage", status=204)
                time.sleep(0.02)
        for report in reports:
            report.result()


def check_admissions_are_dated_within_their_rules(admin):
    admissions = call(0, admin, "GET", "/decisions?status=admitted")["items"]
    assert admissions
    for admission in admissions:
        rule = call(0, admin, "GET", f"/decisions/{admission['id']}")["rule"]
        times = [rule["added_at"], admission["made_at"], rule["removed_at"]]
        assert times == sorted(times, key=datetime.fromisoformat), (admission, rule)


with running(copies=2):
    token = log_in_admin()
    race(token)
    check_admissions_are_dated_within_their_rules(token)
