#!/usr/bin/env python3
"""Blocks 120,000 drives and lifts the block, while agents go on polling and reporting.

It's too slow for the gate. After `stet build`, run it on an empty database, from the project's top:

    DATA=$(mktemp -d) PORT=8090 PROGRAM=tmp/main kit/bin/with-database slow/huge_block.py

To try another size, pass the number of drives on each of its 240 workstations.
"""
import contextlib
import pathlib
import sys
import time
import uuid
from concurrent.futures import ThreadPoolExecutor
from threading import Event

sys.path.append(str(pathlib.Path(__file__).parent.parent / "test"))
from lab import add_agent, call, log_in_admin, running, send, sql

WORKSTATIONS = 240
DRIVES_EACH = int(sys.argv[1]) if sys.argv[1:] else 500
DRIVES = WORKSTATIONS * DRIVES_EACH
MOST_SECONDS = 180
MOST_POLL_SECONDS = 2

# Their waiting reports outnumber both copies' connections to the database.
BUSY_AGENTS = 40


def add_drives(model):
    """Saves what every workstation's reports of its drives would, far more quickly."""
    sql(f"""
        alter table decision disable trigger user;
        alter table sighting disable trigger user;
        insert into sighting (workstation_id, port, class, vendor, model, serial)
          select id, 'back', 'storage', 7, {model}, id || '-' || n
          from workstation, generate_series(1, {DRIVES_EACH}) n;
        insert into decision (sighting_id, status, rule_id, trust)
          select sighting.id, 'admitted', rule.id, trust from sighting join rule using (class)
          where model = {model};
        update sighting set decision_id = decision.id, status = decision.status
          from decision where sighting_id = sighting.id and model = {model};
        alter table decision enable trigger user;
        alter table sighting enable trigger user
        """)


@contextlib.contextmanager
def busy(agents):
    """Each agent polls, which mustn't wait, and reports a drive of model 8, again if it gets 503."""
    is_over = Event()

    def keep_polling(copy, agent):
        while not is_over.wait(1):
            began = time.monotonic()
            call(copy, agent, "GET", "/agent/sightings")
            assert time.monotonic() - began < MOST_POLL_SECONDS

    def keep_reporting(copy, agent):
        device = {"class": "storage", "vendor": 7, "model": 8, "serial": "S1"}
        while not is_over.wait(1):
            report = {"port": "back", "device": device, "report_id": str(uuid.uuid4())}
            while (reply := send(copy, agent, "POST", "/agent/reports", report))[0] == 503:
                time.sleep(1)
            assert reply[0] == 200 and b"admitted" in reply[1], reply

    with ThreadPoolExecutor(2 * len(agents)) as pool:
        jobs = [pool.submit(work, *each) for each in enumerate(agents) for work in [keep_polling, keep_reporting]]
        try:
            time.sleep(2)
            yield
        finally:
            is_over.set()
        for job in jobs:
            job.result()


def post_in_time(token, path, body, status):
    began = time.monotonic()
    reply = call(0, token, "POST", path, body, status)
    seconds = time.monotonic() - began
    print(f"POST {path} took {seconds:.1f} s", flush=True)
    assert seconds < MOST_SECONDS
    return reply


def check_block_and_lift(admin, agents, model):
    def drives_that_are(status):
        return call(1, admin, "GET", f"/sightings?vendor=7&model={model}&status={status}")["items"]

    with busy(agents):
        block = post_in_time(admin, "/blocks", {"vendor": 7, "model": model, "reason": "malware"}, 201)
        assert block["revoked"] == DRIVES
        assert drives_that_are("admitted") == []
        assert int(sql(f"select count(*) from decision where block_id = {block['id']}")) == DRIVES

        post_in_time(admin, f"/blocks/{block['id']}/lift", {"reason": "patched"}, 200)
        assert drives_that_are("denied") == drives_that_are("waiting") == []


with running(copies=2):
    token = log_in_admin()
    call(0, token, "PUT", "/allowlists/untrusted/storage", status=204)
    keys = [add_agent(token, f"bench-{n}") for n in range(BUSY_AGENTS)]
    for n in range(BUSY_AGENTS, WORKSTATIONS):
        call(0, token, "POST", "/workstations", {"name": f"bench-{n}"}, 201)

    add_drives(model=9)
    check_block_and_lift(token, keys, model=9)
