#!/usr/bin/env python3
"""Checks that a report with an id doesn't read its model's other sightings.

Postgres is likeliest to choose the wrong index in a new database, where it has no statistics.
"""
from lab import add_agent, log_in_admin, report, report_body, rows_read, running

DRIVES = 200
MOST_ROWS_EACH = 25

with running(copies=2):
    agent = add_agent(log_in_admin(), "bench")
    for n in 2 * list(range(DRIVES)):
        report(n, agent, report_body(serial=f"S{n}", report_id="r1"))

count = rows_read("sighting")
assert 0 < count <= 2 * DRIVES * MOST_ROWS_EACH, f"read {count} sightings for {DRIVES} reports and their retries"
