import server/scenarios { Reply }
import ./lab { add_person, new_agent, new_workstation, plug_in, with_lab }

with scenarios

test "an admission still names its rule and its port's trust after both have changed" {
  with_lab(bench => {
    (_, audrey) = add_person(bench.root, "audrey", "auditor")
    (_, ada) = add_person(bench.root, "ada", "admin")
    rule_id = bench.allow("trusted", "storage")
    id = plug_in(bench.agent, "front").int_at("decision_id")
    _ = ada.delete("/allowlists/trusted/storage")
    _ = ada.put("/workstations/{bench.workstation_id}/ports/front", `{"trust":"limited"}`)
    _ = plug_in(bench.agent, "front")

    why = audrey.get("/decisions/{id}")
    expect why.text_at("decision.status") == "admitted"
    expect why.text_at("decision.trust") == "trusted"
    expect why.text_at("decision.trust_set_by") == "root"
    expect why.int_at("rule.id") == rule_id and not why.contains("ruling")
    expect why.text_at("rule.added_by") == "root" and why.text_at("rule.removed_by") == "ada"
    expect audrey.get("/decisions/99").status() == 404
  })
}

test "an admission still names its operator after they and their approval have gone" {
  with_lab(bench => {
    (otto_id, otto) = add_person(bench.root, "otto", "operator")
    approved = otto.post("/queue/{plug_in(bench.agent, "back").int_at("id")}/approve", "")
    _ = bench.root.post("/accounts/{otto_id}/disable", "")
    expect plug_in(bench.agent, "back").text_at("status") == "admitted"
    _ = bench.olga.post("/rulings/{approved.int_at("ruling_id")}/withdraw", "")

    why = bench.root.get("/decisions/{approved.int_at("decision_id")}")
    expect why.text_at("ruling.verdict") == "approved" and not why.contains("rule")
    expect why.text_at("ruling.made_by") == "otto" and why.text_at("ruling.withdrawn_by") == "olga"
  })
}

fn ids_in(page: Reply) -> List<Int> {
  List.filled_by(page.int_at("items.size"), i => page.int_at("items.{i}.id"))
}

test "decisions are listed newest first, and can be filtered" {
  with_lab(bench => {
    other_id = new_workstation(bench.root, "other")
    rule_id = bench.allow("trusted", "storage")
    first = plug_in(bench.agent, "front")
    _ = plug_in(bench.agent, "back", serial: "S2")
    _ = plug_in(new_agent(bench.root, other_id), "front")
    _ = plug_in(bench.agent, "front")

    expect ids_in(bench.olga.get("/decisions?serial=S1")) == [4, 3, 1]
    expect ids_in(bench.olga.get("/decisions?workstation_id={other_id}")) == [3]
    expect ids_in(bench.olga.get("/decisions?sighting_id={first.int_at("id")}")) == [4, 1]
    expect ids_in(bench.olga.get("/decisions?rule_id={rule_id}")) == [4, 1]
    expect ids_in(bench.olga.get("/decisions?status=waiting&serial=S2")) == [2]

    next = bench.olga.get("/decisions?limit=3").text_at("next")
    expect ids_in(bench.olga.get("/decisions?after={next}")) == [1]
  })
}
