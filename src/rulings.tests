import json
import tasks
import server/scenarios
import ./lab {
  Lab, add_person, block_json, device_json, expect_conflict, ids_in, naming, plug_in, polled,
  saved_rows, send_report, with_lab, with_unrated_lab,
}

with scenarios

test "an approval admits the device on its port, and nowhere else" {
  with_lab(bench => {
    other_agent = bench.add_other_agent()
    _ = bench.root.put("/workstations/2/ports/front", `{"trust":"trusted"}`)
    bench.rate_port("side", "trusted")
    id = plug_in(bench.agent, "front").int_at("id")
    expect bench.olga.get("/queue").int_at("items.0.id") == id

    ruling_id = bench.olga.post("/queue/{id}/approve", "").int_at("ruling_id")
    expect polled(bench.agent, id).text_at("status") == "admitted"
    expect bench.olga.get("/queue").int_at("items.size") == 0

    for elsewhere in [
      plug_in(bench.agent, "side"),
      plug_in(bench.agent, "back"),
      plug_in(other_agent, "front"),
      plug_in(bench.agent, "front", serial: "S2"),
      plug_in(bench.agent, "front", class: "keyboard"),
    ] {
      expect elsewhere.text_at("status") == "waiting"
    }

    expect bench.olga.get("/queue").int_at("items.size") == 5
    expect bench.olga.get("/queue?workstation_id=2").int_at("items.size") == 1

    bench.rate_port("front", "untrusted")
    expect plug_in(bench.agent, "front").int_at("ruling_id") == ruling_id
  })
}

test "a ruling covers no device that differs in the least" {
  serial = "Sé 1"
  var lookalikes: List<Text> = [
    device_json(class: "storage2", serial: serial),
    device_json(vendor: 8, serial: serial),
    device_json(model: 8, serial: serial),
    device_json(vendor: 9, model: 7, serial: serial),
    device_json(vendor: 7 + (1 << 16), serial: serial),
    device_json(model: 9 + (1 << 31), serial: serial),
  ]

  spellings: List<Str> = ["sé 1", "SÉ 1", "Se 1", "Se\u{301} 1", "Sé 01", "Sé 10", "Sé", "S%"]
  spacings: List<Str> = [" Sé 1", "Sé 1 ", "Sé  1", "Sé1", "Sé\t1", "Sé 1\n"]
  for other in spellings + spacings { lookalikes.push(device_json(serial: other)) }

  (action, status) = each(("approve", "admitted"), ("deny", "denied"))
  with_lab(bench => {
    id = plug_in(bench.agent, "front", serial: serial).int_at("id")
    expect bench.olga.post("/queue/{id}/{action}", "").text_at("status") == status

    for device in lookalikes {
      reply = send_report(bench.agent, "front", device)
      expect reply.text_at("status") == "waiting" and reply.json_at("device") == device
    }

    expect bench.olga.get("/queue").int_at("items.size") == lookalikes.size
    expect plug_in(bench.agent, "front", serial: serial).text_at("status") == status
  })
}

test "a denial outranks an allowlist until it's withdrawn" {
  with_lab(bench => {
    id = plug_in(bench.agent, "front").int_at("id")
    ruling_id = bench.olga.post("/queue/{id}/deny", "").int_at("ruling_id")
    expect bench.olga.post("/queue/{id}/approve", "").status() == 409

    bench.allow("trusted", "storage")
    rule_id = bench.newest_rule_id("trusted")
    expect plug_in(bench.agent, "front").text_at("status") == "denied"
    expect bench.olga.post("/rulings/{ruling_id}/withdraw", "").int_at("rule_id") == rule_id
    expect polled(bench.agent, id).text_at("status") == "admitted"
  })
}

test "a withdrawn approval ends at once, and a late retry doesn't end the next one" {
  with_lab(bench => {
    id = plug_in(bench.agent, "front").int_at("id")
    first = bench.olga.post("/queue/{id}/approve", "").int_at("ruling_id")
    expect bench.olga.post("/rulings/{first}/withdraw", "").status() == 200
    expect polled(bench.agent, id).text_at("status") == "waiting"

    expect bench.olga.post("/queue/{id}/approve", "").int_at("ruling_id") != first
    expect bench.olga.post("/rulings/{first}/withdraw", "").status() == 409
    expect polled(bench.agent, id).text_at("status") == "admitted"
  })
}

test "neither an auditor nor an agent can rule" {
  with_lab(bench => {
    audrey = bench.add_auditor()
    id = plug_in(bench.agent, "front").int_at("id")
    for path in ["/queue/{id}/approve", "/queue/{id}/deny", "/rulings/1/withdraw"] {
      expect audrey.post(path, "").status() == 403
      expect bench.agent.post(path, "").status() == 401
    }

    expect bench.olga.post("/queue/99/approve", "").status() == 404
    expect bench.olga.post("/rulings/99/withdraw", "").status() == 404
    expect audrey.get("/queue").int_at("items.0.id") == id
  })
}

test "an operator who's demoted or disabled can no longer rule" {
  with_lab(bench => {
    (otto_id, otto) = add_person(bench.root, "otto", "operator")
    denied = otto.post("/queue/{plug_in(bench.agent, "back").int_at("id")}/deny", "")
    id = plug_in(bench.agent, "front").int_at("id")
    (removal, refusal) = if each(true, false) {
      (bench.root.put("/accounts/{otto_id}/role", `{"role":"auditor"}`), 403)
    } else {
      (bench.root.post("/accounts/{otto_id}/disable", ""), 401)
    }

    expect removal.status() == 204
    expect otto.post("/queue/{id}/approve", "").status() == refusal
    expect otto.post("/rulings/{denied.int_at("ruling_id")}/withdraw", "").status() == refusal
    expect polled(bench.agent, id).text_at("status") == "waiting"
    expect plug_in(bench.agent, "back").text_at("status") == "denied"
  })
}

test "when an approval, a denial and a report come at once, one ruling wins and stands" {
  with_lab(bench => {
    id = plug_in(bench.agent, "front").int_at("id")
    statuses = simulate(only: [], () => {
      tasks.map_index(3, i => match i {
        0 => bench.olga.post("/queue/{id}/approve", "").status()
        1 => bench.root.post("/queue/{id}/deny", "").status()
        else => plug_in(bench.agent, "front").status()
      })
    })

    expect statuses == [200, 409, 200] or statuses == [409, 200, 200]
    expect polled(bench.agent, id).text_at("status")
      == if statuses[0] == 200 { "admitted" } else { "denied" }
  })
}

test "an approval that's sent again doesn't undo a withdrawal" {
  with_lab(bench => {
    (_, otto) = add_person(bench.root, "otto", "operator")
    waiting = plug_in(bench.agent, "back")
    (id, seen) = (waiting.int_at("id"), naming(waiting.int_at("decision_id")))
    for _ in 0..2 { _ = plug_in(bench.agent, "back") }

    approved = bench.olga.post("/queue/{id}/approve", seen)
    expect approved.status() == 200 and approved.text_at("status") == "admitted"
    expect_conflict(bench.olga.post("/queue/{id}/approve", seen), "not_waiting")
    withdrawn = otto.post("/rulings/{approved.int_at("ruling_id")}/withdraw", "")

    before = saved_rows()
    expect_conflict(bench.olga.post("/queue/{id}/approve", seen), "stale")
    for body in [seen, naming(approved.int_at("decision_id"))] {
      expect_conflict(bench.olga.post("/queue/{id}/deny", body), "stale")
    }

    expect saved_rows() == before
    expect polled(bench.agent, id).body == withdrawn.body
    expect withdrawn.text_at("status") == "waiting"

    again = bench.olga.post("/queue/{id}/approve", naming(withdrawn.int_at("decision_id")))
    expect again.status() == 200 and again.text_at("status") == "admitted"
  })
}

test "a ruling has to name a decision of its own sighting, and no other's rulings matter" {
  with_lab(bench => {
    front = plug_in(bench.agent, "front")
    back = plug_in(bench.agent, "back")
    path = "/queue/{front.int_at("id")}/approve"
    for other in [back.int_at("decision_id"), 99, 0, -1] {
      expect_conflict(bench.olga.post(path, naming(other)), "stale")
    }

    expect bench.olga.post(path, `{"decision_id":"x"}`).status() == 400
    expect bench.root.post("/queue/{back.int_at("id")}/deny", "").status() == 200
    expect bench.olga.post(path, naming(front.int_at("decision_id"))).status() == 200
  })
}

test "a ruling's body may leave the decision out, but not garble it" {
  action = each("approve", "deny")
  with_lab(bench => {
    id = plug_in(bench.agent, "front").int_at("id")
    path = "/queue/{id}/{action}"
    for bad in [`"1"`, "1.5", "null", "true", "[1]", "1,", `1,"decision_id":1`] {
      expect bench.olga.post(path, "\{\"decision_id\":{bad}\}").status() == 400
    }

    expect bench.olga.post(path, "decision_id=1", :form).status() == 400
    expect polled(bench.agent, id).text_at("status") == "waiting"

    // Each of these comes after a withdrawal, apart from the first.
    for body in ["", "", "\{\}"] {
      ruling_id = bench.olga.post(path, body).int_at("ruling_id")
      expect bench.olga.post("/rulings/{ruling_id}/withdraw", "").status() == 200
    }

    expect_conflict(bench.olga.post(path, naming(1)), "stale")
  })
}

test "a misspelled field doesn't undo a withdrawal" {
  with_lab(bench => {
    expect plug_in(bench.agent, "back").int_at("decision_id") == 1
    expect bench.olga.post("/queue/1/approve", naming(1)).status() == 200
    expect bench.olga.post("/rulings/1/withdraw", "").status() == 200

    for body in [`{"decisionId":1}`, `{"reason":"lent"}`, `{"decision_id":1,"reason":"lent"}`] {
      for action in ["approve", "deny"] {
        expect bench.olga.post("/queue/1/{action}", body).status() == 400
      }
    }

    expect polled(bench.agent, 1).text_at("status") == "waiting"
    expect bench.decision_count() == 3
    expect_conflict(bench.olga.post("/queue/1/approve", naming(1)), "stale")
    expect bench.olga.post("/queue/1/approve", "\{\}").status() == 200
  })
}

test "a decision_id in the query protects nothing" {
  with_lab(bench => {
    expect plug_in(bench.agent, "back").int_at("decision_id") == 1
    expect bench.olga.post("/queue/1/approve", naming(1)).status() == 200
    expect bench.olga.post("/rulings/1/withdraw", "").status() == 200
    expect bench.olga.post("/queue/1/approve?decision_id=1", "").text_at("status") == "admitted"
  })
}

test "however retries race with a withdrawal, the withdrawal stands" {
  with_lab(bench => {
    waiting = plug_in(bench.agent, "front")
    (id, seen) = (waiting.int_at("id"), naming(waiting.int_at("decision_id")))
    ruling_id = bench.olga.post("/queue/{id}/approve", seen).int_at("ruling_id")
    statuses = simulate(only: [], () => {
      tasks.map_index(4, i => match i {
        0 => bench.root.post("/rulings/{ruling_id}/withdraw", "").status()
        1 => bench.olga.post("/queue/{id}/approve", seen).status()
        2 => bench.olga.post("/queue/{id}/deny", seen).status()
        else => plug_in(bench.agent, "front").status()
      })
    })

    expect statuses == [200, 409, 409, 200]
    expect polled(bench.agent, id).text_at("status") == "waiting"
  })
}

test "a device that has no serial can be denied, but never approved" {
  with_lab(bench => {
    waiting = plug_in(bench.agent, "back", serial: "")
    expect waiting.status() == 200 and waiting.text_at("status") == "waiting"
    id = waiting.int_at("id")
    before = saved_rows()
    for body in ["", naming(waiting.int_at("decision_id")), naming(99)] {
      expect_conflict(bench.olga.post("/queue/{id}/approve", body), "no_serial")
    }

    expect saved_rows() == before

    drive_id = plug_in(bench.agent, "back").int_at("id")
    expect bench.olga.post("/queue/{drive_id}/approve", "").text_at("status") == "admitted"
    expect plug_in(bench.agent, "back", serial: "").text_at("status") == "waiting"

    denied = bench.olga.post("/queue/{id}/deny", "")
    expect denied.status() == 200 and denied.text_at("status") == "denied"
    expect polled(bench.agent, drive_id).text_at("status") == "admitted"
    expect_conflict(bench.olga.post("/queue/{id}/approve", ""), "not_waiting")

    bench.allow("untrusted", "storage")
    rule_id = bench.newest_rule_id("untrusted")
    expect plug_in(bench.agent, "back", serial: "").text_at("status") == "denied"
    withdrawn = bench.olga.post("/rulings/{denied.int_at("ruling_id")}/withdraw", "")
    expect withdrawn.text_at("status") == "admitted" and withdrawn.int_at("rule_id") == rule_id
  })
}

test "a disabled operator's rulings can be found and withdrawn, even beneath a block" {
  with_unrated_lab(bench => {
    Lab { root, olga, agent, .. } = bench
    audrey = bench.add_auditor()
    olga_id = root.get("/accounts").text_at("1.id")
    (_, pat) = add_person(root, "pat", "operator")
    for n in 1..=4 { _ = plug_in(agent, "front", serial: "S{n}") }
    for (person, path) in [
      (olga, "/queue/1/approve"),
      (pat, "/queue/2/approve"),
      (olga, "/queue/3/deny"),
      (olga, "/queue/4/approve"),
      (pat, "/rulings/4/withdraw"),
      (root, "/accounts/{olga_id}/disable"),
    ] {
      expect person.post(path, "").status() < 300
    }

    expect pat.post("/blocks", block_json("S1")).status() == 201
    for path in ["/rulings", "/rulings?made_by="] { expect ids_in(audrey.get(path)) == [1, 2, 3] }
    for slip in ["olag", "Olga", "olga%20", "olg%25", "%00", olga_id[..]] {
      expect pat.get("/rulings?made_by={slip}").status() == 404
    }

    expect agent.get("/rulings").status() == 401
    next = pat.get("/rulings?made_by=olga&limit=1").text_at("next")
    expect ids_in(pat.get("/rulings?made_by=olga&after={next}")) == [3]

    hers = pat.get("/rulings?made_by=olga")
    expect ids_in(hers) == [1, 3] and hers.text_at("items.1.verdict") == "denied"
    expect hers.json_at("items.0")
      == json.object()
        .put("id", 1)
        .put("verdict", "approved")
        .put("made_by", "olga")
        .put("made_at", pat.get("/decisions/5").text_at("ruling.made_at"))
        .put("sighting_id", 1)
        .put("workstation", "bench")
        .put("port", "front")
        .put("device", json.parse(device_json()).root().tree())
        .finish()

    for id in ids_in(hers) {
      expect pat.post("/rulings/{id}/withdraw", "").status() == 200
    }

    expect ids_in(pat.get("/rulings?made_by=olga")).is_empty()
  })
}
