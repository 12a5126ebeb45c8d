import server/scenarios { anonymous }
import ./lab { Lab, block_json, device_json, ids_in, plug_in, send_report, with_lab }

with scenarios

table Listing  | path: Str               | is_paged: Bool | filters: Str {
  accounts     | "/accounts"             | false          | ""
  keys         | "/workstations/1/keys"  | false          | ""
  workstations | "/workstations"         | true           | ""
  ports        | "/workstations/1/ports" | true           | ""
  rules        | "/allowlists/trusted"   | true           | ""
  blocks       | "/blocks"               | true           | ""
  polls        | "/agent/sightings"      | true           | ""
  queue        | "/queue"                | true           | "workstation_id"
  rulings      | "/rulings"              | true           | "made_by"
  sightings    | "/sightings"            | true           | "vendor model serial status workstation_id"
  decisions    | "/decisions"            | true           | "serial workstation_id sighting_id rule_id block_id status"
}

fn Listing.parameters(self) -> List<Str> {
  paging: List<Str> = if @is_paged { ["after", "limit"] } else { [] }
  @filters.words().list() + paging
}

fn Listing.get(self, bench: Lab, parameters: [(Str, Str)]) -> scenarios.Reply {
  pairs = parameters.map(((name, value)) => "{name.percent_encode()}={value.percent_encode()}")
  client = if self == :polls { bench.agent } else { bench.root }
  client.get("{@path}?{pairs.join("&")}")
}

test "each list refuses any parameter that it doesn't take, and names it" (odd: Text, value: Text) {
  set_time_limit(5m)
  names = Set.of(Listing.all.flat_map(listing => listing.parameters()) + [odd[..]])
  with_lab(bench => {
    for listing in Listing.all {
      for name in names {
        if listing.parameters().has(name) { continue }
        reply = listing.get(bench, [(name, value)])
        expect reply.status() == 400
        if not name.is_empty() { expect reply.text_at("field") == name }
      }
    }
  })
}

test "a filter that a list doesn't have gets 400, once the caller is known" {
  with_lab(bench => {
    for (client, path, name, value) in [
      (bench.olga, "/decisions", "vendor", "8"),
      (bench.olga, "/sightings", "seriall", "S1"),
      (bench.olga, "/queue", "serial", "S1"),
      (bench.olga, "/blocks", "vendor", "8"),
      (bench.olga, "/rulings", "verdict", "approved"),
      (bench.olga, "/accounts", "role", "admin"),
      (bench.agent, "/agent/sightings", "status", "admitted"),
    ] {
      reply = client.get("{path}?{name}={value}")
      expect reply.status() == 400 and reply.text_at("field") == name
      expect anonymous().get("{path}?{name}={value}").status() == 401
    }
  })
}

type Value = Text where not it.is_empty()

test "no list ignores a filter that has a value, or an empty serial" (odd: Value) {
  set_time_limit(5m)
  with_lab(bench => {
    other_agent = bench.add_other_agent()

    // No value of any filter lets all of these through.
    _ = plug_in(bench.agent, "back")
    _ = send_report(other_agent, "back", device_json(vendor: 1, model: 1, serial: ""))
    _ = bench.olga.post("/queue/{plug_in(other_agent, "side").int_at("id")}/deny", "")
    _ = bench.root.post("/queue/{plug_in(bench.agent, "side").int_at("id")}/deny", "")

    for listing in Listing.all {
      everything = listing.get(bench, [])
      expect everything.status() == 200
      for name in listing.parameters() {
        expect listing.get(bench, [(name, odd)]).status() < 500
        expect listing.get(bench, [(name, ""), (name, odd)]).status() == 400
      }

      for name in listing.filters.words() {
        expect (listing.get(bench, [(name, "")]).body == everything.body) == (name != "serial")
        for value in [odd[..], " ", "null", "0", "1", "waiting", "olga"] {
          expect listing.get(bench, [(name, value)]).body != everything.body
        }
      }
    }
  })
}

type Serial = Text where it.char_count() <= 255 and not it.has('\0')

test "a search by serial finds just what a block on that serial hits" (odd: Serial) {
  set_time_limit(5m)
  serials = Set.of(["", " ", "S1", "null", odd[..]])
  with_lab(bench => {
    for serial in serials { _ = plug_in(bench.agent, "back", serial: serial) }
    for serial in serials {
      query = "serial={serial.percent_encode()}"
      found = bench.olga.get("/sightings?vendor=7&model=9&{query}")
      block_id = bench.olga.post("/blocks", block_json(serial)).int_at("id")
      hit = bench.olga.get("/decisions?block_id={block_id}")
      expect ids_in(found) == [hit.int_at("items.0.sighting_id")]
      expect ids_in(bench.olga.get("/decisions?{query}"))
        == ids_in(hit) + [found.int_at("items.0.decision_id")]
    }
  })
}
