import json
import server/scenarios { TestClient }
import ./lab { add_person, block_json, ids_in, plug_in, with_lab }

with scenarios

test "an admission still names its rule and its port's trust after both have changed" {
  with_lab(bench => {
    audrey = bench.add_auditor()
    (_, ada) = add_person(bench.root, "ada", "admin")
    bench.allow("trusted", "storage")
    rule_id = bench.newest_rule_id("trusted")
    id = plug_in(bench.agent, "front").int_at("decision_id")
    _ = ada.delete("/allowlists/trusted/storage")
    _ = ada.put("/workstations/{bench.workstation_id}/ports/front", `{"trust":"limited"}`)
    _ = plug_in(bench.agent, "front")

    why = audrey.get("/decisions/{id}")
    expect why.text_at("decision.status") == "admitted"
    expect why.text_at("decision.trust") == "trusted"
    expect why.text_at("decision.trust_set_by") == "root"
    expect why.int_at("rule.id") == rule_id and not why.contains("ruling")
    expect why.text_at("rule.added_by") == "root" and why.text_at("rule.removed_by") == "ada"
    expect audrey.get("/decisions/99").status() == 404
  })
}

test "an admission still names its operator after they and their approval have gone" {
  with_lab(bench => {
    (otto_id, otto) = add_person(bench.root, "otto", "operator")
    approved = otto.post("/queue/{plug_in(bench.agent, "back").int_at("id")}/approve", "")
    _ = bench.root.post("/accounts/{otto_id}/disable", "")
    expect plug_in(bench.agent, "back").text_at("status") == "admitted"
    _ = bench.olga.post("/rulings/{approved.int_at("ruling_id")}/withdraw", "")

    why = bench.root.get("/decisions/{approved.int_at("decision_id")}")
    expect why.text_at("ruling.verdict") == "approved" and not why.contains("rule")
    expect why.text_at("ruling.made_by") == "otto" and why.text_at("ruling.withdrawn_by") == "olga"
  })
}

test "decisions are listed newest first, and can be filtered" {
  with_lab(bench => {
    other_agent = bench.add_other_agent()
    bench.allow("trusted", "storage")
    rule_id = bench.newest_rule_id("trusted")
    first = plug_in(bench.agent, "front")
    _ = plug_in(bench.agent, "back", serial: "S2")
    _ = plug_in(other_agent, "front")
    _ = plug_in(bench.agent, "front")

    expect ids_in(bench.olga.get("/decisions?serial=S1")) == [4, 3, 1]
    expect ids_in(bench.olga.get("/decisions?workstation_id=2")) == [3]
    expect ids_in(bench.olga.get("/decisions?sighting_id={first.int_at("id")}")) == [4, 1]
    expect ids_in(bench.olga.get("/decisions?rule_id={rule_id}")) == [4, 1]
    expect ids_in(bench.olga.get("/decisions?status=waiting&serial=S2")) == [2]

    next = bench.olga.get("/decisions?limit=3").text_at("next")
    expect ids_in(bench.olga.get("/decisions?after={next}")) == [1]
  })
}

// Reads every page of a search, and expects each but the last to be full.
fn ids_in_pages(auditor: TestClient, query: Str, limit: Int) -> List<Int> {
  var ids = List<Int>(), after = ""
  loop {
    page = auditor.get("/decisions?{query}&limit={limit}&after={after}")
    expect after.is_empty() or not ids_in(page).is_empty()
    ids.append(ids_in(page))
    after = json.parse(page.body).at("next").opt_text() else return ids
    expect ids_in(page).size == limit
  }
}

test "a search's pages have each match once, wherever they break" {
  set_time_limit(2m)
  with_lab(bench => {
    other_agent = bench.add_other_agent()
    expect ids_in_pages(bench.olga, "", 1).is_empty()

    bench.allow("trusted", "storage")
    for _ in 0..2 {
      _ = plug_in(bench.agent, "front")
      _ = plug_in(bench.agent, "front", serial: "S2")
      _ = plug_in(bench.agent, "back")
      _ = plug_in(other_agent, "front")
    }

    for _ in 0..3 { _ = plug_in(bench.agent, "front") }

    searches: List<(Str, List<Int>)> = [
      ("", [11, 10, 9, 8, 7, 6, 5, 4, 3, 2, 1]),
      ("serial=S1", [11, 10, 9, 8, 7, 5, 4, 3, 1]),
      ("workstation_id=1", [11, 10, 9, 7, 6, 5, 3, 2, 1]),
      ("sighting_id=1", [11, 10, 9, 5, 1]),
      ("rule_id=1", [11, 10, 9, 6, 5, 2, 1]),
      ("status=waiting", [8, 7, 4, 3]),
      ("serial=S1&workstation_id=1&status=waiting", [7, 3]),
      ("serial=S2&rule_id=1&status=admitted", [6, 2]),
      ("sighting_id=1&workstation_id=2", []),
      ("rule_id=1&status=waiting", []),
    ]
    for (query, ids) in searches {
      for limit in [1, 2, 3, 100] { expect ids_in_pages(bench.olga, query, limit) == ids }
    }

    expect bench.olga.get("/decisions?after=nonsense").status() == 400
  })
}

test "a search by block combines with the other filters" {
  with_lab(bench => {
    _ = bench.olga.post("/queue/{plug_in(bench.agent, "front").int_at("id")}/approve", "")
    _ = plug_in(bench.agent, "back", serial: "S2")
    for serial in [some("S1"), none] { _ = bench.olga.post("/blocks", block_json(serial)) }
    _ = plug_in(bench.agent, "back")
    _ = plug_in(bench.agent, "back", serial: "S3")

    searches: List<(Str, List<Int>)> = [
      ("block_id=1", [6, 4]),
      ("block_id=2&status=denied", [7, 5]),
      ("block_id=2&serial=S2", [5]),
      ("block_id=1&status=admitted", []),
      ("block_id=3", []),
      ("block_id=", [7, 6, 5, 4, 3, 2, 1]),
    ]
    for (query, ids) in searches {
      for limit in [1, 100] { expect ids_in_pages(bench.olga, query, limit) == ids }
    }

    // The approval that's beneath the block isn't what decided.
    expect not bench.olga.get("/decisions/4").body.contains("ruling")
    expect not bench.olga.get("/decisions/2").body.contains("block")
  })
}

test "any mix of a rule, a block and a status finds the decisions that each of them finds" {
  set_time_limit(2m)
  device = each("", "serial=S1")
  with_lab(bench => {
    bench.allow("trusted", "storage")
    for serial in ["S1", "S2"] { _ = plug_in(bench.agent, "front", serial: serial) }
    for action in ["approve", "deny"] {
      _ = bench.olga.post("/queue/{plug_in(bench.agent, action).int_at("id")}/{action}", "")
    }

    _ = bench.olga.post("/blocks", block_json("S1"))

    for rule in ["", "rule_id=1"] {
      for block in ["", "block_id=1"] {
        for status in ["", "status=admitted", "status=denied", "status=waiting"] {
          filters = [rule, block, status, device].filter(one => not one.is_empty())
          found_by_each = filters.map(one => ids_in_pages(bench.olga, one, 100))
          expect ids_in_pages(bench.olga, filters.join("&"), 100)
            == ids_in_pages(bench.olga, "", 100).filter(id => found_by_each.all(ids => ids.has(id)))
        }
      }
    }
  })
}
