// Tests of the whole server: through races and faults, and with every kind of caller.
import json
import tasks
import server/access_test { Customer }
import server/request_search
import server/scenarios { TestClient, anonymous }
import server/test_db
import server/two_worlds
import ./lab {
  Lab, add_person, block_json, device_json, lift_block, new_agent, new_workstation, password_of,
  plug_in, polled, saved_rows, signed_in, with_lab, with_server,
}

with scenarios

// ## Races and faults

test "reports that race with a removal are answered, and none is admitted after it" {
  with_lab(bench => {
    bench.allow("trusted", "storage")
    statuses = simulate(only: [], () => {
      tasks.map_index(3, i => {
        if i > 0 {
          return plug_in(bench.agent, "front", serial: "S{i}").status()
        }

        status = bench.root.delete("/allowlists/trusted/storage").status()
        expect plug_in(bench.agent, "front", serial: "S1").text_at("status") == "waiting"
        status
      })
    })

    expect statuses == [204, 200, 200]
    expect polled(bench.agent, plug_in(bench.agent, "front", serial: "S2").int_at("id"))
        .text_at("status")
      == "waiting"
  })
}

test "a report that races with a withdrawal or a loss of trust leaves no admission behind" {
  is_approved = each(true, false)
  with_lab(bench => {
    if not is_approved { bench.allow("trusted", "storage") }
    id = plug_in(bench.agent, "front").int_at("id")
    if is_approved { _ = bench.olga.post("/queue/{id}/approve", "") }
    expect polled(bench.agent, id).text_at("status") == "admitted"

    simulate(only: [], () => {
      _ = tasks.map_index(3, i => if i > 0 {
        expect plug_in(bench.agent, "front").status() == 200
      } else if is_approved {
        expect bench.olga.post("/rulings/1/withdraw", "").text_at("status") == "waiting"
      } else {
        bench.rate_port("front", "limited")
        expect plug_in(bench.agent, "front").text_at("status") == "waiting"
      })
    })

    latest = bench.olga.get("/decisions").int_at("items.0.id")
    expect polled(bench.agent, id).int_at("decision_id") == latest
    expect polled(bench.agent, id).text_at("status") == "waiting"
  })
}

test "whatever fails, an agent isn't told of an admission whose rule has gone" {
  set_time_limit(5m)
  with_lab(bench => {
    bench.allow("trusted", "storage")
    id = plug_in(bench.agent, "front").int_at("id")
    _ = bench.root.delete("/allowlists/trusted/storage")
    reply = simulate(() => plug_in(bench.agent, "front"))
    expect not reply.body.contains("admitted")

    // A report that was lost leaves the earlier decision standing.
    is_saved = polled(bench.agent, id).text_at("status") == "waiting"
    if reply.end is :status(200) { expect is_saved }
    expect bench.decision_count("status=admitted") == 1
    expect plug_in(bench.agent, "front").text_at("status") == "waiting"
  })
}

test "whatever fails, a withdrawal is saved whole with its decision, or not at all" {
  set_time_limit(5m)
  with_lab(bench => {
    id = plug_in(bench.agent, "front").int_at("id")
    path = "/rulings/{bench.olga.post("/queue/{id}/approve", "").int_at("ruling_id")}/withdraw"
    reply = simulate(() => bench.olga.post(path, ""))
    is_saved = polled(bench.agent, id).text_at("status") == "waiting"
    if reply.end is :status(200) { expect is_saved }

    expect bench.olga.post(path, "").status() == if is_saved { 409 } else { 200 }
    expect polled(bench.agent, id).text_at("status") == "waiting"
    expect bench.decision_count() == 3
  })
}

test "whatever fails, an approval is saved whole with its decision, or not at all" {
  set_time_limit(5m)
  with_lab(bench => {
    id = plug_in(bench.agent, "front").int_at("id")
    reply = simulate(() => bench.olga.post("/queue/{id}/approve", ""))
    is_saved = polled(bench.agent, id).text_at("status") == "admitted"
    if reply.end is :status(200) { expect is_saved }
    expect test_db.rows("select id from ruling").size == if is_saved { 1 } else { 0 }

    expect bench.olga.post("/queue/{id}/approve", "").status() == if is_saved { 409 } else { 200 }
    expect bench.decision_count("status=admitted") == 1
  })
}

test "copies of a report that come at once are saved once" {
  set_time_limit(5m)
  is_known = each(true, false)
  with_lab(bench => {
    if is_known { _ = plug_in(bench.agent, "front") }
    replies = simulate(only: [], () => {
      tasks.map_index(3, _ => plug_in(bench.agent, "front", report_id: "r1"))
    })

    expect replies.all(reply => reply.status() == 200 and reply.body == replies[0].body)
    expect bench.decision_count() == if is_known { 2 } else { 1 }
  })
}

test "retries that race with a removal or a block end the admission once" {
  set_time_limit(5m)
  is_block = each(true, false)
  with_lab(bench => {
    bench.allow("trusted", "storage")
    _ = plug_in(bench.agent, "front", report_id: "r1")
    simulate(only: [], () => {
      _ = tasks.map_index(3, i => if i > 0 {
        expect plug_in(bench.agent, "front", report_id: "r1").status() == 200
      } else if is_block {
        expect bench.olga.post("/blocks", block_json("S1")).status() == 201
        expect plug_in(bench.agent, "front", report_id: "r1").text_at("status") == "denied"
      } else {
        expect bench.root.delete("/allowlists/trusted/storage").status() == 204
        expect plug_in(bench.agent, "front", report_id: "r1").text_at("status") == "waiting"
      })
    })

    expect bench.decision_count() == 2
  })
}

test "whatever fails, a report that's sent again with its id counts once" {
  set_time_limit(5m)
  with_lab(bench => {
    _ = plug_in(bench.agent, "front")
    first = simulate(() => plug_in(bench.agent, "front", report_id: "r1"))
    retried = plug_in(bench.agent, "front", report_id: "r1")
    expect retried.status() == 200
    if first.end is :status(200) { expect retried.body == first.body }
    expect bench.decision_count() == 2
  })
}

// ## What callers send

test "a body with a field that its route doesn't take gets 400, and changes nothing" (
  name: Text,
  value: json.Sample,
) {
  set_time_limit(5m)
  extra = "{json.quote(name)}:{json.encode_deep(value.tree())}"
  with_lab(bench => {
    Lab { root, agent, .. } = bench
    for serial in ["a", "b", "c", "d"] { _ = plug_in(agent, "front", serial: serial) }

    password = "\"password\":{json.quote(password_of("root"))}"
    calls: List<(TestClient, Str, Str, List<Text>)> = [
      (root, "POST", "/queue/1/approve", []),
      (root, "POST", "/queue/2/approve", [`"decision_id":2`]),
      (root, "POST", "/queue/3/deny", []),
      (root, "POST", "/queue/4/deny", [`"decision_id":4`]),
      (root, "POST", "/blocks", [`"vendor":7,"model":9,"serial":"a","reason":"malware"`]),
      (root, "POST", "/blocks/1/lift", [`"reason":"patched"`]),
      (root, "POST", "/workstations", [`"name":"third"`]),
      (root, "PUT", "/workstations/1/ports/front", [`"trust":"limited"`]),
      (root, "POST", "/workstations/1/keys", [`"label":"agent"`, password]),
      (root, "POST", "/accounts", [`"name":"pat","role":"operator"`, password]),
      (
        agent,
        "POST",
        "/agent/reports",
        [`"port":"back","report_id":"r1"`, "\"device\":{device_json()}"],
      ),
    ]
    for (client, method, path, fields) in calls {
      good = "\{{fields.join(",")}\}"
      is_taken = good.contains("{json.quote(name)}:") or name == "decision_id"
      if not is_taken {
        before = saved_rows()
        expect client.call(method, path, "\{{(fields + [extra]).join(",")}\}").status() == 400
        expect saved_rows() == before
      }

      expect client.call(method, path, good).status() < 300
    }
  })
}

// ## Callers
// The people share everything, so what matters for them is their roles.

fn set_up_team(name: Str) -> Customer {
  root = signed_in("root")
  (_, admin) = add_person(root, "{name}-admin", "admin")
  (_, operator) = add_person(root, "{name}-operator", "operator")
  (auditor_id, auditor) = add_person(root, "{name}-auditor", "auditor")
  workstation_id = new_workstation(admin, name)
  agent = new_agent(admin, workstation_id)
  _ = admin.put("/workstations/{workstation_id}/ports/front", `{"trust":"trusted"}`)
  _ = admin.put("/accounts/{auditor_id}/role", `{"role":"auditor"}`)
  for level in ["untrusted", "limited", "trusted"] {
    for method in ["PUT", "DELETE", "PUT"] {
      _ = admin.call(method, "/allowlists/{level}/{name}", "")
    }
  }

  ids = ["a", "b", "c", "d"].map(serial => plug_in(agent, "front", serial: serial).int_at("id"))
  _ = plug_in(agent, "front", serial: "c", report_id: "r1")
  _ = operator.post("/queue/{ids[0]}/approve", "")
  _ = operator.post("/queue/{ids[1]}/deny", "")
  _ = lift_block(admin, operator.post("/blocks", block_json("d")).int_at("id"))
  _ = operator.post("/blocks", block_json(name))

  Customer {
    people: [admin, operator, auditor, agent],
    never_changes: [
      ([auditor, agent], "select * from ruling"),
      ([auditor, agent], "select * from block"),
      ([operator], "select * from block where lifted_at is not null"),
      ([auditor], "select * from sighting"),
      ([auditor], "select * from decision"),
      ([admin, operator, auditor], "select * from report"),
      ([operator, auditor, agent], "select * from workstation"),
      ([operator, auditor, agent], "select * from rule"),
      ([operator, auditor, agent], "select * from port"),
      ([operator, auditor, agent], "select id, role, disabled from st_member"),
      ([operator, auditor, agent], "select id from st_key"),
    ],
    refused: [
      (operator, "POST PUT DELETE /* except /login /logout /password /queue/* /rulings/* /blocks"),
      (auditor, "POST PUT DELETE /* except /login /logout /password"),
      (agent, "/* except /login /healthz /agent/*"),
      (operator, "/workstations/:id/keys/*"),
      (auditor, "/workstations/:id/keys/*"),
      (admin, "/agent/*"),
    ],
  }
}

test "each route refuses the roles that it should" {
  set_time_limit(5m)
  access_test.run(with_server, set_up_team, [:shared("/*")], read_rows: test_db.rows)
}

test "an agent can't tell what's plugged in at another workstation, or what was decided" {
  set_time_limit(5m)
  two_worlds.run(with_server, worlds => {
    root = signed_in("root")
    agent = new_agent(root, new_workstation(root, "first"))
    outsider = new_agent(root, new_workstation(root, "second"))

    // Ids count everyone's rows, so both worlds have as many.
    _ = worlds.secretly_either(
      owner: agent,
      outsiders: [outsider, anonymous()],
      () => root.post("/queue/{plug_in(agent, "front").int_at("id")}/approve", ""),
      () => root.post("/queue/{plug_in(agent, "back", "camera", "S2").int_at("id")}/deny", ""),
    )
    _ = plug_in(outsider, "front")
    worlds.also_get(["/agent/sightings/1"])
  })
}

test "no request breaks a rule of the database's, or gets a 500" (seed: request_search.Seed) {
  set_time_limit(5m)
  request_search.run(with_server, seed, set_up_team, requests: 300)
}
