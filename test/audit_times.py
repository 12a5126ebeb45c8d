#!/usr/bin/env python3
"""Races reports with every kind of change, and checks that the saved times tell what happened.

This needs real servers, since a statement takes no time in a scene.
"""
import random
import time
from concurrent.futures import ThreadPoolExecutor
from datetime import datetime

from lab import add_agent, call, log_in_admin, report, report_body, running, sql

WORKSTATIONS = 24
REPORTS_EACH = 40

# Each query finds the rows whose times say something that didn't happen.
FALSE_RECORDS = {
    "a decision doesn't name the oldest block, or else the ruling, or else the rule, that was in force at its time": """
        select decision.id from decision
        join sighting on sighting.id = decision.sighting_id
        cross join lateral (
          select min(id) as id from block
          where (block.vendor, block.model) = (sighting.vendor, sighting.model)
            and (block.serial is null or block.serial = sighting.serial)
            and tstzrange(block.made_at, lifted_at) @> decision.made_at) block
        left join ruling on block.id is null and ruling.sighting_id = sighting.id
          and tstzrange(ruling.made_at, withdrawn_at) @> decision.made_at
        left join rule on block.id is null and ruling.id is null
          and (rule.class, rule.trust) = (sighting.class, decision.trust)
          and tstzrange(added_at, removed_at) @> decision.made_at
        where (block.id, ruling.id, rule.id)
          is distinct from (decision.block_id, decision.ruling_id, decision.rule_id)
        """,
    "a decision that's later than its port's rating has another level": """
        select decision.id from decision
        join sighting on sighting.id = decision.sighting_id
        join port on (port.workstation_id, port.name) = (sighting.workstation_id, sighting.port)
        where decision.made_at >= port.set_at and decision.trust <> port.trust
        """,
    "a decision is dated before one that it replaced": """
        select later.id from decision earlier join decision later using (sighting_id)
        where later.id > earlier.id and later.made_at < earlier.made_at
        """,
    "a sighting's last report is dated after its standing decision": """
        select sighting.id from sighting join decision on decision.id = sighting.decision_id
        where reported_at > made_at
        """,
}


def report_all(agent):
    for n in range(REPORTS_EACH):
        report(n, agent, report_body(serial=f"S{n % 2}"))


def retry_all(agent):
    """Most of these are retries, which are decided only if they meet an admission that's due to end."""
    for n in range(2 * REPORTS_EACH):
        report(n, agent, report_body(report_id=f"r{n // 5}"))


def add_and_remove_class(admin):
    for method in ["PUT", "DELETE"]:
        call(0, admin, method, "/allowlists/trusted/storage", status=204)
        time.sleep(0.02)


def rate_port(admin):
    path = f"/workstations/{random.randint(1, WORKSTATIONS)}/ports/front"
    call(1, admin, "PUT", path, {"trust": random.choice(["trusted", "limited"])}, 204)
    time.sleep(0.05)


def rule_and_withdraw(admin):
    """A camera is on no allowlist, so it's always waiting when this begins."""
    ruled = call(0, admin, "POST", f"/queue/1/{random.choice(['approve', 'deny'])}")
    time.sleep(0.02)
    call(1, admin, "POST", f"/rulings/{ruled['ruling_id']}/withdraw")
    time.sleep(0.02)


def block_and_lift(admin):
    """These overlap on the drive S1. The camera is another model, so it's never blocked."""
    bodies = [{"vendor": 7, "model": 9, "reason": "malware"} | serial for serial in [{}, {"serial": "S1"}]]
    blocks = [call(n, admin, "POST", "/blocks", body, 201) for n, body in enumerate(random.sample(bodies, 2))]
    for n, block in enumerate(random.sample(blocks, 2)):
        time.sleep(0.05)
        call(n, admin, "POST", f"/blocks/{block['id']}/lift", {"reason": "patched"})
    time.sleep(0.3)


def race(admin):
    agents = [add_agent(admin, f"bench-{n}") for n in range(WORKSTATIONS)]
    camera = report_body(device_class="camera", model=8, serial="C")
    report(0, agents[0], camera)

    def report_camera():
        for n in range(5 * REPORTS_EACH):
            report(n, agents[0], camera)

    def repeat(change):
        while not all(job.done() for job in reports):
            change(admin)

    with ThreadPoolExecutor(len(agents) + 9) as pool:
        reports = [pool.submit(report_all, agent) for agent in agents] + [pool.submit(report_camera)]
        reports += [pool.submit(retry_all, agent) for agent in agents[:4]]
        kinds = [add_and_remove_class, rate_port, rule_and_withdraw, block_and_lift]
        changes = [pool.submit(repeat, one) for one in kinds]
        for job in reports + changes:
            job.result()


def check_admissions_are_dated_within_their_rules(admin):
    admissions = call(0, admin, "GET", "/decisions?status=admitted&serial=S0")["items"]
    assert admissions
    for admission in admissions:
        rule = call(0, admin, "GET", f"/decisions/{admission['id']}")["rule"]
        times = [rule["added_at"], admission["made_at"], rule["removed_at"]]
        assert times == sorted(times, key=datetime.fromisoformat), (admission, rule)


def check_whole_history():
    counts = {what: int(sql(f"select count(*) from ({query}) wrong")) for what, query in FALSE_RECORDS.items()}
    assert not any(counts.values()), counts


with running(copies=2):
    token = log_in_admin()
    race(token)
    check_whole_history()
    check_admissions_are_dated_within_their_rules(token)
