import tasks
import time
import server/scenarios { Reply, TestClient, kill, move_clock, start, wait }
import server/test_db
import ./lab {
  Lab, block_json, device_json, ids_in, new_agent, plug_in, polled, saved_rows, send_report,
  use_up_allowance, with_lab, with_unrated_lab,
}

with scenarios

test "a report is admitted by the allowlist of its port's level, and otherwise waits" {
  with_lab(bench => {
    bench.allow("trusted", "storage")
    rule_id = bench.newest_rule_id("trusted")
    admitted = plug_in(bench.agent, "front")
    expect admitted.text_at("status") == "admitted" and admitted.int_at("rule_id") == rule_id
    expect plug_in(bench.agent, "front", "camera").text_at("status") == "waiting"

    unrated = plug_in(bench.agent, "back")
    expect unrated.text_at("status") == "waiting" and unrated.text_at("trust") == "untrusted"
    bench.allow("untrusted", "storage")
    expect plug_in(bench.agent, "back").text_at("status") == "admitted"
  })
}

test "removing a class or lowering a port's trust revokes at the next report" {
  with_lab(bench => {
    bench.allow("trusted", "storage")
    id = plug_in(bench.agent, "front").int_at("id")
    if each(true, false) {
      expect bench.root.delete("/allowlists/trusted/storage").status() == 204
    } else {
      bench.rate_port("front", "limited")
    }

    expect polled(bench.agent, id).text_at("status") == "admitted"
    again = plug_in(bench.agent, "front")
    expect again.int_at("id") == id and again.text_at("status") == "waiting"
    expect polled(bench.agent, id).text_at("status") == "waiting"
  })
}

test "an idempotency key doesn't bring back an admission" {
  with_lab(bench => {
    agent = bench.agent.with_header("idempotency-key", "same")
    bench.allow("trusted", "storage")
    expect plug_in(agent, "front").text_at("status") == "admitted"
    _ = bench.root.delete("/allowlists/trusted/storage")
    expect plug_in(agent, "front").text_at("status") == "waiting"
  })
}

test "an agent has neither the trust nor the sightings of another workstation" {
  with_lab(bench => {
    other_agent = bench.add_other_agent()
    bench.allow("trusted", "storage")
    id = plug_in(bench.agent, "front").int_at("id")
    expect polled(other_agent, id).status() == 404
    expect other_agent.get("/agent/sightings").int_at("items.size") == 0
    expect plug_in(other_agent, "front").text_at("status") == "waiting"
    expect bench.agent.get("/agent/sightings").int_at("items.size") == 1
  })
}

test "a device is stored and shown just as it was reported" {
  with_lab(bench => {
    device = device_json("hub", vendor: 4_000_000_001, model: 2, serial: " aB ")
    reported = send_report(bench.agent, "front", device)

    // The replies alone wouldn't show a swap on the way in that's undone on the way out.
    expect test_db.rows("select port, class, vendor, model, serial from sighting")
      == [["front", "hub", "4000000001", "2", " aB "]]

    id = reported.int_at("id")
    for (reply, at) in [
      (reported, ""),
      (polled(bench.agent, id), ""),
      (bench.agent.get("/agent/sightings"), "items.0."),
      (bench.olga.get("/queue"), "items.0."),
      (bench.olga.post("/queue/{id}/approve", ""), ""),
      (bench.olga.get("/decisions?serial=%20aB%20"), "items.0."),
      (bench.olga.get("/decisions/{reported.int_at("decision_id")}"), "decision."),
    ] {
      expect reply.json_at("{at}device") == device
      expect reply.text_at("{at}port") == "front" and reply.text_at("{at}workstation") == "bench"
    }

    for other in ["aB", "%20ab%20"] { expect bench.decision_count("serial={other}") == 0 }
  })
}

test "a malformed report is refused" {
  with_lab(bench => {
    good = `{"port":"front","device":{"class":"hub","vendor":7,"model":9,"serial":"S1"}}`
    for (part, bad) in [
      (`"front"`, `"front","trust":"trusted"`),
      (`"front"`, `"front","workstation_id":2`),
      ("front", "Front"),
      ("hub", ""),
      ("7", "-1"),
      ("9", "4294967296"),
      (`"S1"`, "null"),
      ("S1", `S\u0000`),
      ("S1", "x".repeat(256)),
    ] {
      expect bench.agent.post("/agent/reports", good.replace(part, bad)).status() == 400
    }

    expect bench.agent.get("/agent/sightings").int_at("items.size") == 0
    expect bench.agent.post("/agent/reports", good.replace("9", "4294967295")).status() == 200
  })
}

test "reports of one device that come at once make one sighting" {
  with_lab(bench => {
    replies = simulate(only: [], () => tasks.map_index(3, _ => plug_in(bench.agent, "front")))
    expect replies.all(reply => reply.int_at("id") == replies[0].int_at("id"))
    expect bench.agent.get("/agent/sightings").int_at("items.size") == 1
  })
}

test "a workstation that floods the server is slowed, and no other is" {
  set_time_limit(2m)
  with_lab(bench => {
    other_agent = bench.add_other_agent()
    statuses = List.filled_by(700, _ => plug_in(bench.agent, "front").status())
    expect statuses[..600].all(status => status == 200) and statuses.has(429)
    expect test_db.rows("select id from decision").size == statuses.count(status => status == 200)
    expect plug_in(other_agent, "front").status() == 200
    expect bench.agent.get("/agent/sightings").status() == 200
  })
}

test "removing a class revokes at the next report, even with no allowance left" {
  set_time_limit(2m)
  with_lab(bench => {
    bench.rate_port("front", "untrusted")
    for class in ["storage", "keyboard"] { bench.allow("untrusted", class) }
    id = plug_in(bench.agent, "front").int_at("id")
    expect polled(bench.agent, id).text_at("status") == "admitted"
    expect plug_in(bench.agent, "back", "keyboard").text_at("status") == "admitted"
    expect bench.root.delete("/allowlists/untrusted/storage").status() == 204

    use_up_allowance(bench.agent)
    revoked = plug_in(bench.agent, "front")
    expect revoked.status() == 200 and revoked.text_at("status") == "waiting"
    expect polled(bench.agent, id).text_at("status") == "waiting"
    expect bench.olga.get("/queue").int_at("items.0.id") == id

    before = saved_rows()
    expect plug_in(bench.agent, "front").status() == 429
    expect plug_in(bench.agent, "back", "keyboard").status() == 429
    expect plug_in(bench.agent, "front", serial: "S2").status() == 429
    expect saved_rows() == before
  })
}

test "lowering a port's trust revokes on that port alone, even with no allowance left" {
  set_time_limit(2m)
  with_lab(bench => {
    bench.allow("trusted", "storage")
    bench.rate_port("side", "trusted")
    expect plug_in(bench.agent, "front").text_at("status") == "admitted"
    side_id = plug_in(bench.agent, "side").int_at("id")
    bench.rate_port("front", "limited")

    use_up_allowance(bench.agent)
    revoked = plug_in(bench.agent, "front")
    expect revoked.status() == 200 and revoked.text_at("status") == "waiting"
    expect plug_in(bench.agent, "side").status() == 429
    expect polled(bench.agent, side_id).text_at("status") == "admitted"
  })
}

// How a device stood at its last decision, and what an admin has done since.
type Past = unseen | waiting | allowlisted | approved | denied
type Change = nothing | class_added | class_removed | class_replaced | lowered | lowered_and_allowed

// Gives each workstation that story, for a class and a trusted port that both have this name.
// Returns the status that their agents were last told.
fn act_out(benches: [Lab], name: Str, past: Past, change: Change, report_id: Str? = none) -> Text? {
  admin = benches[0].root
  rule = "/allowlists/trusted/{name}"
  if past == :allowlisted { _ = admin.put(rule, "") }

  var status: Text? = none
  for bench in benches {
    bench.rate_port(name, "trusted")
    if past != :unseen {
      id = plug_in(bench.agent, name, name, report_id: report_id).int_at("id")
      if past == :approved { _ = bench.olga.post("/queue/{id}/approve", "") }
      if past == :denied { _ = bench.olga.post("/queue/{id}/deny", "") }
      status = polled(bench.agent, id).text_at("status")
    }

    if change is :lowered | :lowered_and_allowed { bench.rate_port(name, "limited") }
  }

  if change is :class_removed | :class_replaced { _ = admin.delete(rule) }
  if change is :class_added | :class_replaced { _ = admin.put(rule, "") }
  if change == :lowered_and_allowed { _ = admin.put("/allowlists/limited/{name}", "") }
  status
}

// An idle workstation with the same story shows what deciding the report gives.
test "with no allowance left, a report is decided exactly if that ends an admission" {
  set_time_limit(5m)
  with_lab(busy => {
    idle = Lab { ..copy busy, workstation_id: 2, agent: busy.add_other_agent() }
    var revoked = List<Text>()
    for past in Past.all {
      for change in Change.all {
        name = "{past.name}.{change.name}"
        wait(1s)  // This earns the report that the story needs.
        was = act_out([busy, idle], name, past, change)
        now = plug_in(idle.agent, name, name).text_at("status")

        use_up_allowance(busy.agent)
        before = saved_rows()
        reply = plug_in(busy.agent, name, name)
        if was == "admitted" and now != "admitted" {
          expect reply.status() == 200 and reply.text_at("status") == now
          expect polled(busy.agent, reply.int_at("id")).body == reply.body
          revoked.push(name)
        } else {
          expect reply.status() == 429 and reply.header("retry-after") == "1"
          expect saved_rows() == before
        }
      }
    }

    expect revoked == ["allowlisted.class_removed", "allowlisted.lowered"]
  })
}

test "of revoking reports that come at once with no allowance left, just one is saved" {
  set_time_limit(5m)
  with_lab(bench => {
    bench.allow("trusted", "storage")
    serials = List.filled_by(5, i => "D{i}")
    for serial in serials { _ = plug_in(bench.agent, "front", serial: serial) }
    _ = bench.root.delete("/allowlists/trusted/storage")

    for serial in serials {
      use_up_allowance(bench.agent)
      statuses = tasks.map_index(3, _ => plug_in(bench.agent, "front", serial: serial).status())
      expect statuses.sorted() == [200, 429, 429]
      history = bench.olga.get("/decisions?serial={serial}&status=waiting")
      expect history.int_at("items.size") == 1
    }
  })
}

test "a revocation that's due lets no other device's report past the allowance" {
  set_time_limit(2m)
  with_lab(bench => {
    other_agent = bench.add_other_agent()
    bench.allow("untrusted", "storage")
    _ = plug_in(bench.agent, "side")
    _ = plug_in(other_agent, "rear")
    _ = bench.root.delete("/allowlists/untrusted/storage")

    use_up_allowance(bench.agent)
    for device in [
      device_json(class: "hub"),
      device_json(vendor: 8),
      device_json(model: 8),
      device_json(serial: "s1"),
    ] {
      expect send_report(bench.agent, "side", device).status() == 429
    }

    expect plug_in(bench.agent, "rear").status() == 429
    expect plug_in(bench.agent, "side").text_at("status") == "waiting"
  })
}

test "a rule admits a keyboard that has no serial" {
  with_lab(bench => {
    bench.allow("untrusted", "keyboard")
    rule_id = bench.newest_rule_id("untrusted")
    keyboard = device_json("keyboard", vendor: 1, model: 2, serial: "")
    first = send_report(bench.agent, "back", keyboard)
    expect first.status() == 200 and first.json_at("device") == keyboard
    expect first.text_at("status") == "admitted" and first.int_at("rule_id") == rule_id
    expect send_report(bench.agent, "back", keyboard).int_at("id") == first.int_at("id")

    spaced = send_report(bench.agent, "back", keyboard.replace(`""`, `" "`))
    expect spaced.int_at("id") != first.int_at("id")
    for bad in [keyboard.replace(`""`, "null"), keyboard.replace(`,"serial":""`, "")] {
      expect send_report(bench.agent, "back", bad).status() == 400
    }

    expect bench.decision_count() == 3
    expect bench.decision_count("serial=") == 2
  })
}

test "an admission that isn't reported again doesn't expire" {
  with_lab(bench => {
    bench.allow("trusted", "storage")
    id = plug_in(bench.agent, "front").int_at("id")
    _ = bench.root.delete("/allowlists/trusted/storage")
    _ = plug_in(bench.agent, "front", serial: "S2")
    move_clock(24h * 400)
    expect polled(bench.agent, id).text_at("status") == "admitted"
  })
}

// ## Retries

test "a retry gets the first reply and saves nothing, and any other report adds a decision" {
  with_lab(bench => {
    bench.allow("untrusted", "storage")
    first = plug_in(bench.agent, "back", report_id: "r1")
    expect first.status() == 200 and first.text_at("status") == "admitted"
    expect polled(bench.agent, first.int_at("id")).body == first.body

    before = saved_rows()
    for _ in 0..2 {
      wait(1s)
      retried = plug_in(bench.agent, "back", report_id: "r1")
      expect retried.status() == 200 and retried.body == first.body
    }

    expect saved_rows() == before and bench.decision_count("serial=S1") == 1

    var last_reported_at = first.text_at("reported_at")
    for i, report_id in [some("r2"), none, none] {
      reported_at = plug_in(bench.agent, "back", report_id: report_id).text_at("reported_at")
      expect reported_at != last_reported_at and bench.decision_count("serial=S1") == i + 2
      last_reported_at = reported_at
    }
  })
}

fn time_reported(told: Reply) -> Moment {
  time.parse(told.text_at("reported_at")) else panic("reported_at should be a time")
}

test "a retry that follows a newer report gets that one's reply" {
  with_unrated_lab(bench => {
    first = plug_in(bench.agent, "front", report_id: "r1")
    wait(1s)
    second = plug_in(bench.agent, "front", report_id: "r2")
    expect time_reported(second) > time_reported(first)

    wait(1s)
    retried = plug_in(bench.agent, "front", report_id: "r1")
    expect retried.status() == 200 and retried.body == second.body
    expect bench.decision_count() == 2
  })
}

test "a retry may come by another key, after a restart and years later" {
  with_lab(bench => {
    first = plug_in(bench.agent, "back", report_id: "r1")
    second = plug_in(bench.agent, "back", serial: "S2", report_id: "r2")
    expect first.text_at("status") == "waiting" and second.text_at("status") == "waiting"

    keys = "/workstations/{bench.workstation_id}/keys"
    old_key_id = bench.root.get(keys).text_at("0.id")
    renewed = new_agent(bench.root, bench.workstation_id)
    expect bench.root.delete("{keys}/{old_key_id}").status() == 204
    expect plug_in(bench.agent, "back", report_id: "r1").status() == 401
    expect plug_in(renewed, "back", report_id: "r1").body == first.body
    expect ids_in(bench.olga.get("/queue")) == [first.int_at("id"), second.int_at("id")]
    expect bench.decision_count("serial=S1") == 1 and bench.decision_count("serial=S2") == 1

    kill()
    move_clock(24h * 1000)
    start([])
    expect plug_in(renewed, "back", report_id: "r1").body == first.body
  })
}

test "a report isn't a retry of one from another workstation, or about another port or device" {
  with_lab(bench => {
    other_agent = bench.add_other_agent()
    sent: List<(TestClient, Str, Text)> = [
      (bench.agent, "front", device_json()),
      (bench.agent, "back", device_json()),
      (other_agent, "front", device_json()),
      (bench.agent, "front", device_json(serial: "S2")),
      (bench.agent, "front", device_json(serial: "s1")),
      (bench.agent, "front", device_json(serial: "")),
      (bench.agent, "front", device_json("keyboard")),
      (bench.agent, "front", device_json(vendor: 8)),
      (bench.agent, "front", device_json(model: 8)),
    ]

    // The second id is new to sightings that are already there.
    for round, id in ["r1", "r2"] {
      firsts = sent.map(((agent, port, device)) => send_report(agent, port, device, id).body)
      expect bench.olga.get("/sightings").int_at("items.size") == sent.size
      expect bench.decision_count() == (round + 1) * sent.size

      expect sent.map(((agent, port, device)) => send_report(agent, port, device, id).body)
        == firsts
      expect bench.decision_count() == (round + 1) * sent.size
    }
  })
}

test "a report's id has the limits of a port's name" {
  with_lab(bench => {
    for bad in ["null", `""`, `"R 1"`, "5"] {
      body = "\{\"port\":\"front\",\"device\":{device_json()},\"report_id\":{bad}\}"
      expect bench.agent.post("/agent/reports", body).status() == 400
    }

    expect plug_in(bench.agent, "front", report_id: "a".repeat(65)).status() == 400
    expect saved_rows().is_empty()
    for good in ["a".repeat(64), "0b9f6c1e-7d52-4a38-9c41-5e2f8a6d3b70"] {
      expect plug_in(bench.agent, "front", report_id: good).status() == 200
    }
  })
}

test "a report that was refused isn't remembered, and retries use up the allowance" {
  set_time_limit(2m)
  with_lab(bench => {
    use_up_allowance(bench.agent, device_json(serial: "S2"))
    before = saved_rows()
    expect plug_in(bench.agent, "back", report_id: "r1").status() == 429
    expect saved_rows() == before

    wait(5s)
    first = plug_in(bench.agent, "back", report_id: "r1")
    expect first.status() == 200 and first.text_at("status") == "waiting"

    statuses = List.filled_by(10, _ => plug_in(bench.agent, "back", report_id: "r1").status())
    expect statuses[0] == 200 and statuses[9] == 429
    expect bench.decision_count("serial=S1") == 1
  })
}

test "a retry is told a later decision, and never one that has been overturned" {
  (is_allowed, path, body, status) = each(
    (false, "/queue/1/approve", "", "admitted"),
    (false, "/queue/1/deny", "", "denied"),
    (true, "/blocks", block_json("S1"), "denied"),
  )
  with_lab(bench => {
    if is_allowed { bench.allow("trusted", "storage") }
    first = plug_in(bench.agent, "front", report_id: "r1")
    _ = bench.olga.post(path, body)

    before = saved_rows()
    retried = plug_in(bench.agent, "front", report_id: "r1")
    expect retried.text_at("status") == status and retried.int_at("decision_id") == 2
    expect retried.text_at("reported_at") == first.text_at("reported_at")
    expect saved_rows() == before
  })
}

test "a retry is decided only in place of an admission whose grounds have gone" {
  set_time_limit(2m)
  with_lab(bench => {
    var decided = List<Text>()
    for past in [Past.waiting, :allowlisted, :approved, :denied] {
      for change in Change.all {
        name = "{past.name}.{change.name}"
        _ = act_out([bench], name, past, change, report_id: "r1")
        id = bench.olga.get("/decisions").int_at("items.0.sighting_id")
        before = polled(bench.agent, id)

        wait(1s)
        retried = plug_in(bench.agent, name, name, report_id: "r1")
        expect retried.body == polled(bench.agent, id).body
        expect retried.text_at("reported_at") == before.text_at("reported_at")
        expect plug_in(bench.agent, name, name, report_id: "r1").body == retried.body
        if retried.body != before.body { decided.push("{name}: {retried.text_at("status")}") }
      }
    }

    expect decided == [
      "allowlisted.class_removed: waiting",
      "allowlisted.class_replaced: admitted",
      "allowlisted.lowered: waiting",
    ]
  })
}

test "removing a class revokes at a retry, even with no allowance left" {
  set_time_limit(2m)
  with_lab(bench => {
    bench.allow("trusted", "storage")
    for serial in ["S1", "S2"] {
      _ = plug_in(bench.agent, "front", serial: serial, report_id: "r1")
    }

    _ = bench.root.delete("/allowlists/trusted/storage")

    use_up_allowance(bench.agent)
    expect plug_in(bench.agent, "front", report_id: "r1").text_at("status") == "waiting"
    expect plug_in(bench.agent, "front", report_id: "r1").status() == 429

    // A new report that gets past the allowance is remembered like any other.
    revoked = plug_in(bench.agent, "front", serial: "S2", report_id: "r2")
    expect revoked.text_at("status") == "waiting"
    wait(5s)
    expect plug_in(bench.agent, "front", serial: "S2", report_id: "r2").body == revoked.body
  })
}
