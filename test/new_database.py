#!/usr/bin/env python3
"""Checks that a report with an id doesn't read its model's other sightings.

Postgres is likeliest to choose the wrong index in a new database, where it has no statistics.
"""
from lab import add_agent, call, log_in_admin, rows_read, running

DRIVES = 200
MOST_ROWS_EACH = 25

with running(copies=2):
    agent = add_agent(log_in_admin(), "bench")
    for n in 2 * list(range(DRIVES)):
        device = {"class": "storage", "vendor": 7, "model": 9, "serial": f"S{n}"}
        call(n, agent, "POST", "/agent/reports", {"port": "front", "device": device, "report_id": "r1"})

count = rows_read("sighting")
assert 0 < count <= 2 * DRIVES * MOST_ROWS_EACH, f"read {count} sightings for {DRIVES} reports and their retries"
