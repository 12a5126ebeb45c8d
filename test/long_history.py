#!/usr/bin/env python3
"""Checks that no search, list, ruling, block or retry slows down as decisions pile up.

It counts the rows that Postgres reads, which doesn't depend on the machine's speed.
"""
import itertools
from urllib.parse import urlencode

from lab import add_agent, call, log_in_admin, report, report_body, rows_read, running, sql

WORKSTATIONS = 20
DEVICES_EACH = 5
REPEATS = 2000

# Each filter, and the table that has its column.
FILTERS = {
    "serial": "sighting",
    "workstation_id": "sighting",
    "sighting_id": "decision",
    "rule_id": "decision",
    "block_id": "decision",
    "status": "decision",
}

# Enough for two pages of 100 from each of a workstation's devices. The history has over 200,000.
MOST_ROWS = 2000


def repeat_reports(device_class, times):
    """Saves what that many more reports of each device of this class would, far more quickly."""
    sql(f"""
        alter table decision disable trigger user;
        alter table sighting disable trigger user;
        insert into decision (sighting_id, status, rule_id, ruling_id, block_id, trust, trust_set_by)
          select sighting_id, decision.status, rule_id, ruling_id, block_id, trust, trust_set_by
          from generate_series(1, {times}) n, sighting join decision on decision.id = decision_id
          where class = '{device_class}' order by n;
        update sighting set decision_id = (select max(id) from decision where sighting_id = sighting.id);
        alter table decision enable trigger user;
        alter table sighting enable trigger user;
        analyze decision, sighting
        """)


def make_history(admin):
    """One workstation denied a camera and used a modem, and another had a dongle blocked, long ago.

    The rest have been busy since. Returns a busy workstation's key.
    """
    retired = add_agent(admin, "retired")
    camera = report(0, retired, report_body(device_class="camera", serial="once"))
    call(0, admin, "POST", f"/queue/{camera['id']}/deny")
    report(0, retired, report_body(device_class="camera", serial="left waiting"))
    call(0, admin, "PUT", "/allowlists/trusted/modem", status=204)
    report(0, retired, report_body(device_class="modem", serial="old"))
    repeat_reports("modem", 10 * REPEATS)
    call(0, admin, "POST", "/blocks", {"vendor": 7, "model": 9, "serial": "bad", "reason": "malware"}, 201)
    report(0, add_agent(admin, "infected"), report_body(device_class="dongle", serial="bad"))
    repeat_reports("dongle", 3 * REPEATS)

    call(0, admin, "PUT", "/allowlists/trusted/storage", status=204)
    for n in range(WORKSTATIONS):
        agent = add_agent(admin, f"bench-{n}")
        for device in range(DEVICES_EACH):
            report(0, agent, report_body(serial=f"S{n}-{device}"))
    repeat_reports("storage", REPEATS)
    return agent


def read_two_pages(token, path):
    """Returns their items, and how many decisions were read for them."""
    before = rows_read()
    with running(copies=1):
        page = call(0, token, "GET", path)
        items = page["items"]
        if page.get("next"):
            items += call(0, token, "GET", f"{path}&after={page['next']}")["items"]
    return items, rows_read() - before


def check_rare_device(admin):
    items, count = read_two_pages(admin, "/decisions?serial=once")
    assert [item["status"] for item in items] == ["denied", "waiting"], items
    assert 0 < count <= MOST_ROWS, f"read {count} decisions to find 2"


def searches_for(admin, serial):
    """Each way to ask for this device's latest decision by up to two filters."""
    with running(copies=1):
        latest = call(0, admin, "GET", f"/decisions?serial={serial}&limit=1")["items"][0] | {"serial": serial}
    fields = [(name, latest[name]) for name in FILTERS if name in latest]
    return {search for size in range(3) for search in itertools.combinations(fields, size)}


def expected_ids(search):
    conditions = "".join(f" and {FILTERS[name]}.{name} = '{value}'" for name, value in search)
    ids = sql(f"""
        select decision.id from decision, sighting where sighting.id = sighting_id {conditions}
        order by decision.id desc limit 200
        """)
    return [int(id) for id in ids.split()]


def check_every_list(admin, agent):
    counts = {}
    by_block = {search for search in searches_for(admin, "bad") if "block_id" in dict(search)}
    for search in by_block.union(*[searches_for(admin, serial) for serial in ["once", "old", "S0-0"]]):
        path = f"/decisions?{urlencode(search)}"
        items, counts[path] = read_two_pages(admin, path)
        assert [item["id"] for item in items] == expected_ids(search), path

    for token, path in [(admin, "/queue?"), (admin, "/sightings?"), (agent, "/agent/sightings?")]:
        _, counts[path] = read_two_pages(token, path)

    too_many = {path: count for path, count in counts.items() if count > MOST_ROWS}
    assert not too_many, f"{len(too_many)} of {len(counts)} lists read too many decisions: {too_many}"


def check_ruling_on_an_old_decision():
    """Nobody has ruled on the scanner. Finding that mustn't read its history, or an approved device's."""
    with running(copies=2):
        admin = log_in_admin()
        agent = add_agent(admin, "office")
        scanner = report(0, agent, report_body(device_class="scanner", serial="waiting"))
        printer = report(0, agent, report_body(device_class="printer", serial="approved"))
        call(0, admin, "POST", f"/queue/{printer['id']}/approve")
    for device_class in ["scanner", "printer"]:
        repeat_reports(device_class, 3 * REPEATS)

    before = rows_read()
    with running(copies=1):
        call(0, admin, "POST", f"/queue/{scanner['id']}/approve", {"decision_id": scanner["decision_id"]})
    count = rows_read() - before
    assert 0 < count <= MOST_ROWS, f"read {count} decisions to approve a device"


def check_block_and_lift(admin):
    """These decide about every sighting, and mustn't read their histories."""
    before = rows_read()
    with running(copies=1):
        block = call(0, admin, "POST", "/blocks", {"vendor": 7, "model": 9, "reason": "malware"}, 201)
        call(0, admin, "POST", f"/blocks/{block['id']}/lift", {"reason": "patched"})
    count = rows_read() - before
    assert block["revoked"] > WORKSTATIONS * DEVICES_EACH
    assert 0 < count <= MOST_ROWS, f"read {count} decisions to block a model and lift that"


def check_retry(agent):
    """Every report so far had an id. Telling a new one from a retry mustn't read the others."""
    sql("insert into report select sighting_id, 'r' || id from decision; analyze report")
    before = rows_read("report") + rows_read("decision")
    with running(copies=1):
        body = report_body(serial=f"S{WORKSTATIONS - 1}-0", report_id="new")
        first, retried = [report(0, agent, body) for _ in range(2)]
    count = rows_read("report") + rows_read("decision") - before
    assert retried == first
    assert 0 < count < REPEATS / 10, f"read {count} rows for a report and its retry"


check_ruling_on_an_old_decision()
with running(copies=2):
    admin_token = log_in_admin()
    agent_key = make_history(admin_token)
check_every_list(admin_token, agent_key)
check_rare_device(admin_token)
check_block_and_lift(admin_token)
check_retry(agent_key)
