#!/usr/bin/env python3
"""Checks that an auditor's search doesn't slow down as other devices' decisions pile up.

It counts the rows that Postgres reads, which doesn't depend on the machine's speed.
"""
import time

from lab import add_agent, call, log_in_admin, running, sql

WORKSTATIONS = 20
DEVICES_EACH = 5
REPEATS = 2000

# Enough for a page of 100 from each of a workstation's devices. The history has over 200,000.
MOST_ROWS = 2000


def report(agent, device_class, serial):
    device = {"class": device_class, "vendor": 7, "model": 9, "serial": serial}
    return call(0, agent, "POST", "/agent/reports", {"port": "front", "device": device})


def repeat_reports(device_class, times):
    """Saves what that many more reports of each device of this class would, far more quickly."""
    sql(f"""
        alter table decision disable trigger user;
        alter table sighting disable trigger user;
        insert into decision (sighting_id, status, rule_id, trust, trust_set_by)
          select sighting_id, decision.status, rule_id, trust, trust_set_by
          from generate_series(1, {times}) n, sighting join decision on decision.id = decision_id
          where class = '{device_class}' order by n;
        update sighting set decision_id = (select max(id) from decision where sighting_id = sighting.id);
        alter table decision enable trigger user;
        alter table sighting enable trigger user;
        analyze decision, sighting
        """)


def make_history(admin):
    """One workstation denied a camera and used a modem, long ago. The rest have been busy since."""
    retired = add_agent(admin, "retired")
    call(0, admin, "POST", f"/queue/{report(retired, 'camera', 'once')['id']}/deny")
    call(0, admin, "PUT", "/allowlists/trusted/modem", status=204)
    report(retired, "modem", "old")
    repeat_reports("modem", 10 * REPEATS)

    call(0, admin, "PUT", "/allowlists/trusted/storage", status=204)
    for n in range(WORKSTATIONS):
        agent = add_agent(admin, f"bench-{n}")
        for device in range(DEVICES_EACH):
            report(agent, "storage", f"S{n}-{device}")
    repeat_reports("storage", REPEATS)


def rows_read():
    """A connection's counts are only complete once it has closed, so this waits for the server's."""
    others = """
        select count(*) from pg_stat_activity
        where datname = current_database() and backend_type = 'client backend' and pid <> pg_backend_pid()
        """
    while sql(others) != "0":
        time.sleep(0.02)
    return int(sql("""
        select seq_tup_read + (select sum(idx_tup_read) from pg_stat_user_indexes where relname = 'decision')
        from pg_stat_user_tables where relname = 'decision'
        """))


def get_and_count(admin, path):
    """Returns the reply, and how many decisions were read for it."""
    before = rows_read()
    with running(copies=1):
        page = call(0, admin, "GET", path)
    return page, rows_read() - before


def check_rare_device(admin):
    page, count = get_and_count(admin, "/decisions?serial=once")
    assert [item["status"] for item in page["items"]] == ["denied", "waiting"], page
    assert 0 < count <= MOST_ROWS, f"read {count} decisions to find 2"


with running(copies=2):
    token = log_in_admin()
    make_history(token)
check_rare_device(token)
