#!/usr/bin/env python3
"""Blocks a model that has 5,000 drives and lifts the block, while every agent goes on reporting."""
import contextlib
import itertools
import time
from concurrent.futures import ThreadPoolExecutor
from threading import Event

from lab import add_agent, all_items, call, log_in_admin, post_in_time, report, report_body, running, sql

WORKSTATIONS = 20
DRIVES_EACH = 250
MOST_SECONDS = 10
LONGEST_REASON = "\U00020000" * 500

serials = itertools.count()


def report_new_drive(copy, agent, model):
    return report(copy, agent, report_body(port="back", model=model, serial=f"S{next(serials)}"))


def fill_lab(agents):
    def fill(agent):
        for n in range(DRIVES_EACH):
            assert report_new_drive(n, agent, 9)["status"] == "admitted"

    with ThreadPoolExecutor(4) as pool:
        list(pool.map(fill, agents))


@contextlib.contextmanager
def reporting(agents):
    """Each agent reports new drives of both models to both copies, and has to get 200 every time."""
    is_over = Event()

    def keep_reporting(agent):
        for n in itertools.count():
            if is_over.wait(0.05):
                return
            report_new_drive(n, agent, 9)
            assert report_new_drive(n, agent, 8)["status"] == "admitted"

    with ThreadPoolExecutor(len(agents)) as pool:
        jobs = [pool.submit(keep_reporting, agent) for agent in agents]
        try:
            time.sleep(0.5)
            yield
            time.sleep(0.5)
        finally:
            is_over.set()
        for job in jobs:
            job.result()


def check_block(admin, agents):
    admitted = "/sightings?vendor=7&model=9&status=admitted"
    with reporting(agents):
        body = {"vendor": 7, "model": 9, "reason": LONGEST_REASON}
        block = post_in_time(MOST_SECONDS, 0, admin, "/blocks", body, 201)
        assert all_items(admin, admitted) == []

    assert block["revoked"] >= WORKSTATIONS * DRIVES_EACH
    assert block["revoked"] == int(sql("""
        select count(*) from decision join sighting on sighting.id = sighting_id
        where model = 9 and decision.status = 'admitted'
        """))
    drives = all_items(admin, "/sightings?vendor=7&model=9")
    assert len(drives) > block["revoked"]
    assert {(drive["status"], drive["block_id"]) for drive in drives} == {("denied", block["id"])}
    assert len(all_items(admin, f"/decisions?block_id={block['id']}")) == len(drives)
    assert {drive["status"] for drive in all_items(admin, "/sightings?model=8")} == {"admitted"}
    return block


def check_lift(admin, agents, block):
    with reporting(agents):
        post_in_time(MOST_SECONDS, 1, admin, f"/blocks/{block['id']}/lift", {"reason": LONGEST_REASON}, 200)
    assert {drive["status"] for drive in all_items(admin, "/sightings")} == {"admitted"}


with running(copies=2):
    token = log_in_admin()
    call(0, token, "PUT", "/allowlists/untrusted/storage", status=204)
    keys = [add_agent(token, f"bench-{n}") for n in range(WORKSTATIONS)]
    fill_lab(keys)
    check_lift(token, keys, check_block(token, keys))
