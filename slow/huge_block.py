#!/usr/bin/env python3
"""Blocks 120,000 drives and lifts the block, while agents go on polling and reporting.

It does that for plain drives, and for each kind that costs more time or memory.

It's too slow for the gate. After `stet build`, run it on an empty database, from the project's top:

    DATA=$(mktemp -d) PORT=8090 PROGRAM=tmp/main kit/bin/with-database slow/huge_block.py

To try another size, pass the number of drives on each of its 240 workstations.
"""
import contextlib
import pathlib
import sys
import time
import uuid
from concurrent.futures import ThreadPoolExecutor
from threading import Event

sys.path.append(str(pathlib.Path(__file__).parent.parent / "test"))
from lab import add_agent, call, log_in_admin, post_in_time, report_body, running, send, sql

WORKSTATIONS = 240
DRIVES_EACH = int(sys.argv[1]) if sys.argv[1:] else 500
DRIVES = WORKSTATIONS * DRIVES_EACH
MOST_SECONDS = 180
MOST_POLL_SECONDS = 2

# Their waiting reports outnumber both copies' connections to the database.
BUSY_AGENTS = 40

WIDE_LETTER = "\U00020000"


def add_drives(model, port="'back'", serial="'S' || n", is_approved=False):
    """Saves what every workstation's reports of its drives would, far more quickly.

    The port and the serial are SQL, in which `n` counts a workstation's drives.
    """
    tables = ["sighting", "ruling", "decision"]
    sql(f"""
        {"".join(f"alter table {table} disable trigger user;" for table in tables)}
        insert into sighting (workstation_id, port, class, vendor, model, serial)
          select id, {port}, 'storage', 7, {model}, {serial}
          from workstation, generate_series(1, {DRIVES_EACH}) n;
        insert into ruling (sighting_id, verdict, made_by)
          select sighting.id, 'approved', added_by from sighting, rule where model = {model} and {is_approved};
        insert into decision (sighting_id, status, rule_id, ruling_id, trust)
          select sighting.id, 'admitted', rule.id, ruling.id, 'untrusted' from sighting
          left join ruling on ruling.sighting_id = sighting.id
          left join rule on ruling.id is null
          where model = {model};
        update sighting set decision_id = decision.id, status = decision.status
          from decision where sighting_id = sighting.id and model = {model};
        {"".join(f"alter table {table} enable trigger user;" for table in tables)}
        """)


@contextlib.contextmanager
def busy(agents):
    """Each agent polls, which mustn't wait, and reports a drive of model 8, again if it gets 503."""
    is_over = Event()

    def keep_polling(copy, agent):
        while not is_over.wait(1):
            began = time.monotonic()
            call(copy, agent, "GET", "/agent/sightings")
            assert time.monotonic() - began < MOST_POLL_SECONDS

    def keep_reporting(copy, agent):
        while not is_over.wait(1):
            body = report_body(port="back", model=8, report_id=str(uuid.uuid4()))
            while (reply := send(copy, agent, "POST", "/agent/reports", body))[0] == 503:
                time.sleep(1)
            assert reply[0] == 200 and b"admitted" in reply[1], reply

    with ThreadPoolExecutor(2 * len(agents)) as pool:
        jobs = [pool.submit(work, *each) for each in enumerate(agents) for work in [keep_polling, keep_reporting]]
        try:
            time.sleep(2)
            yield
        finally:
            is_over.set()
        for job in jobs:
            job.result()


def check_block_and_lift(admin, agents, model, **unit):
    def drives_that_are(status):
        return call(1, admin, "GET", f"/sightings?vendor=7&model={model}&status={status}")["items"]

    with busy(agents):
        body = {"vendor": 7, "model": model, "reason": "malware"} | unit
        block = post_in_time(MOST_SECONDS, 0, admin, "/blocks", body, 201)
        assert block["revoked"] == DRIVES
        assert drives_that_are("admitted") == []
        assert int(sql(f"select count(*) from decision where block_id = {block['id']}")) == DRIVES

        post_in_time(MOST_SECONDS, 0, admin, f"/blocks/{block['id']}/lift", {"reason": "patched"}, 200)
        assert drives_that_are("denied") == drives_that_are("waiting") == []


with running(copies=2):
    token = log_in_admin()
    call(0, token, "PUT", "/allowlists/untrusted/storage", status=204)
    keys = [add_agent(token, f"bench-{n}") for n in range(BUSY_AGENTS)]
    for n in range(BUSY_AGENTS, WORKSTATIONS):
        call(0, token, "POST", "/workstations", {"name": f"bench-{n}"}, 201)

    add_drives(model=9)
    check_block_and_lift(token, keys, model=9)

    print("With the longest ports and serials:")
    add_drives(model=10, port="repeat('p', 64)", serial=f"lpad(n::text, 255, '{WIDE_LETTER}')")
    check_block_and_lift(token, keys, model=10)

    print("With one serial, on that many ports:")
    add_drives(model=11, port="'p' || n", serial="'clone'")
    check_block_and_lift(token, keys, model=11, serial="clone")

    print("With an approval for each:")
    add_drives(model=12, is_approved=True)
    check_block_and_lift(token, keys, model=12)
