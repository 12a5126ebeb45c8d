import server/scenarios
import ./lab { device_json, ids_in, plug_in, send_report, with_lab }

with scenarios

test "the lab's sightings are listed in the order first seen, and filters combine" {
  with_lab(bench => {
    audrey = bench.add_auditor()
    other_agent = bench.add_other_agent()
    bench.allow("trusted", "storage")
    _ = plug_in(bench.agent, "front")
    _ = plug_in(other_agent, "front")
    for device in [device_json(vendor: 9), device_json(model: 7), device_json(serial: "")] {
      _ = send_report(bench.agent, "front", device)
    }

    id = plug_in(other_agent, "back", serial: "s1").int_at("id")
    _ = bench.olga.post("/queue/{id}/deny", "")
    _ = plug_in(bench.agent, "front")

    searches: List<(Str, List<Int>)> = [
      ("", [1, 2, 3, 4, 5, 6]),
      ("vendor=&model=&status=&workstation_id=", [1, 2, 3, 4, 5, 6]),
      ("vendor=&model=&serial=&status=&workstation_id=", [5]),
      ("vendor=9", [3]),
      ("model=7", [4]),
      ("serial=S1", [1, 2, 3, 4]),
      ("status=admitted", [1, 3, 4, 5]),
      ("status=denied", [6]),
      ("workstation_id=2", [2, 6]),
      ("vendor=7&model=9", [1, 2, 5, 6]),
      ("vendor=7&model=9&serial=S1&status=waiting&workstation_id=2", [2]),
      ("vendor=9&model=7", []),
    ]
    for (query, ids) in searches { expect ids_in(audrey.get("/sightings?{query}")) == ids }

    next = audrey.get("/sightings?serial=S1&limit=3").text_at("next")
    expect ids_in(audrey.get("/sightings?serial=S1&after={next}")) == [4]
    for bad in ["vendor=x", "status=blocked", "serial=%00"] {
      expect audrey.get("/sightings?{bad}").status() == 400
    }

    expect bench.agent.get("/sightings").status() == 401
  })
}

test "a sighting is listed as its agent is told it, with the trust that it was decided at" {
  with_lab(bench => {
    told = plug_in(bench.agent, "front")
    bench.rate_port("front", "limited")
    expect bench.olga.get("/sightings").json_at("items.0") == told.body
  })
}

test "an empty serial finds just the devices that have none" {
  with_lab(bench => {
    for serial in ["S1", "S2", ""] { _ = plug_in(bench.agent, "back", serial: serial) }

    expect ids_in(bench.olga.get("/sightings?vendor=7&model=9&serial=")) == [3]
    expect ids_in(bench.olga.get("/decisions?serial=")) == [3]
    for query in ["vendor=7&model=9", "status=", "after="] {
      expect ids_in(bench.olga.get("/sightings?{query}")) == [1, 2, 3]
    }

    first = bench.olga.get("/sightings?limit=2")
    expect ids_in(first) == [1, 2]
    expect ids_in(bench.olga.get("/sightings?after={first.text_at("next")}")) == [3]
  })
}
