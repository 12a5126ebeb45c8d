#!/usr/bin/env python3
"""Runs two copies of the built server on one database, with the largest report and a busy lab."""
import json
import os
import subprocess
import time
import urllib.error
import urllib.request
from concurrent.futures import ThreadPoolExecutor

PORTS = [int(os.environ["PORT"]) + i for i in range(2)]
PASSWORD = "a password for this test"
WORKSTATIONS = 12
REPORTS_EACH = 40


def call(copy, token, method, path, body=None, status=200):
    headers = {"content-type": "application/json"}
    if token:
        headers["authorization"] = f"Bearer {token}"
    data = None if body is None else json.dumps(body).encode()
    url = f"http://127.0.0.1:{PORTS[copy % 2]}{path}"
    try:
        reply = urllib.request.urlopen(urllib.request.Request(url, data, headers, method=method))
    except urllib.error.HTTPError as refusal:
        reply = refusal
    text = reply.read()
    assert reply.status == status, (method, path, reply.status, text)
    return json.loads(text) if text.startswith(b"{") else None


def wait_until_up(copy):
    for _ in range(600):
        try:
            return call(copy, None, "GET", "/healthz")
        except OSError:
            time.sleep(0.1)
    raise TimeoutError("the server didn't start")


def add_agent(admin, name):
    workstation = f"/workstations/{call(0, admin, 'POST', '/workstations', {'name': name}, 201)['id']}"
    call(1, admin, "PUT", f"{workstation}/ports/front", {"trust": "trusted"}, 204)
    return call(0, admin, "POST", f"{workstation}/keys", {"label": name, "password": PASSWORD}, 201)["key"]


def count_items(admin, path):
    page = call(0, admin, "GET", path)
    count = len(page["items"])
    while page.get("next"):
        page = call(1, admin, "GET", f"{path}?after={page['next']}")
        count += len(page["items"])
    return count


def check_largest_report(admin):
    agent = add_agent(admin, "w" * 64)
    serial = "".join(chr(0x20000 + i * 131) for i in range(255))
    device = {"class": "c" * 64, "vendor": 2**32 - 1, "model": 2**32 - 1, "serial": serial}
    sighting = call(0, agent, "POST", "/agent/reports", {"port": "p" * 64, "device": device})
    call(1, admin, "POST", f"/queue/{sighting['id']}/approve")
    polled = call(0, agent, "GET", f"/agent/sightings/{sighting['id']}")
    assert polled["status"] == "admitted" and polled["device"] == device, polled


def report_from_all(agents, expected):
    def report_all(agent):
        for n in range(REPORTS_EACH):
            device = {"class": "storage", "vendor": 7, "model": 9, "serial": f"S{n}"}
            reply = call(n, agent, "POST", "/agent/reports", {"port": "front", "device": device})
            assert reply["status"] == expected, reply

    began = time.monotonic()
    with ThreadPoolExecutor(len(agents)) as pool:
        list(pool.map(report_all, agents))
    print(f"{len(agents) * REPORTS_EACH} reports in {time.monotonic() - began:.1f} s")


def check_busy_lab(admin):
    agents = [add_agent(admin, f"bench-{n}") for n in range(WORKSTATIONS)]
    earlier = count_items(admin, "/decisions")
    call(0, admin, "PUT", "/allowlists/trusted/storage", status=204)
    report_from_all(agents, "admitted")
    call(1, admin, "DELETE", "/allowlists/trusted/storage", status=204)
    report_from_all(agents, "waiting")
    assert count_items(admin, "/queue") == WORKSTATIONS * REPORTS_EACH
    assert count_items(admin, "/decisions") == earlier + 2 * WORKSTATIONS * REPORTS_EACH


def start(port):
    settings = {"PORT": str(port), "ADMIN_NAME": "root", "ADMIN_PASSWORD": PASSWORD}
    with open(f"server-{port}.log", "w") as log:
        return subprocess.Popen([os.environ["PROGRAM"]], env=os.environ | settings, stderr=log)


servers = [start(port) for port in PORTS]
try:
    wait_until_up(0)
    wait_until_up(1)
    token = call(0, None, "POST", "/login", {"name": "root", "password": PASSWORD})["token"]
    check_largest_report(token)
    check_busy_lab(token)
finally:
    for server in servers:
        server.terminate()
        server.wait()
