import server/scenarios
import ./lab { ids_in, plug_in, polled, with_lab, with_unrated_lab }

with scenarios

test "the queue shows a port's trust as it is now, and decisions keep what it was" {
  with_lab(bench => {
    waiting = plug_in(bench.agent, "front")
    (id, decision_id) = (waiting.int_at("id"), waiting.int_at("decision_id"))
    bench.rate_port("front", "untrusted")

    queue = bench.olga.get("/queue")
    expect queue.text_at("items.0.trust") == "untrusted"
    expect queue.int_at("items.0.decision_id") == decision_id
    expect bench.olga.get("/decisions/{decision_id}").text_at("decision.trust") == "trusted"
    expect polled(bench.agent, id).text_at("trust") == "trusted"
    expect bench.decision_count("sighting_id={id}") == 1

    // Nothing else in the queue's item differs from what the agent was told.
    expect queue.json_at("items.0") == waiting.body.replace("trusted", "untrusted")
  })
}

test "the queue's next page follows on, whatever has been ruled on since" {
  set_time_limit(2m)
  with_unrated_lab(bench => {
    ids = List.filled_by(101, i => plug_in(bench.agent, "front", serial: "S{i + 1}").int_at("id"))
    first_page = bench.olga.get("/queue")
    expect ids_in(first_page) == ids[..100]

    ruling_id = bench.olga.post("/queue/{ids[0]}/approve", "").int_at("ruling_id")
    expect bench.olga.post("/queue/{ids[99]}/approve", "").status() == 200
    last_page = bench.olga.get("/queue?after={first_page.text_at("next")}")
    expect ids_in(last_page) == [ids[100]] and not last_page.body.contains("next")

    expect bench.olga.post("/rulings/{ruling_id}/withdraw", "").status() == 200
    expect ids_in(bench.olga.get("/queue?limit=1")) == [ids[0]]
    for bad in ["0", "101", ""] { expect bench.olga.get("/queue?limit={bad}").status() == 400 }
  })
}
