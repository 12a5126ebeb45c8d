import server/scenarios { Reply }
import ./lab { add_person, new_workstation, signed_in, with_server, with_unrated_lab }

with scenarios

test "an admin adds workstations, each with a name of its own" {
  with_server(() => {
    root = signed_in("root")
    (_, olga) = add_person(root, "olga", "operator")
    expect root.post("/workstations", `{"name":"bench-1"}`).status() == 201
    expect root.post("/workstations", `{"name":"bench-1"}`).status() == 409
    expect root.post("/workstations", `{"name":"Bench 2"}`).status() == 400
    expect olga.post("/workstations", `{"name":"bench-2"}`).status() == 403
    expect olga.get("/workstations").json_at("items") == `[{"id":1,"name":"bench-1"}]`
  })
}

test "a port keeps its latest trust level, and who set it" {
  with_server(() => {
    root = signed_in("root")
    (_, ada) = add_person(root, "ada", "admin")
    (one, two) = (new_workstation(root, "one"), new_workstation(root, "two"))
    expect root.put("/workstations/{one}/ports/front", `{"trust":"trusted"}`).status() == 204
    expect ada.put("/workstations/{one}/ports/front", `{"trust":"limited"}`).status() == 204
    expect ada.put("/workstations/{one}/ports/front", `{"trust":"total"}`).status() == 400
    expect ada.put("/workstations/99/ports/front", `{"trust":"limited"}`).status() == 404

    ports = root.get("/workstations/{one}/ports")
    expect ports.int_at("items.size") == 1
    expect ports.text_at("items.0.trust") == "limited" and ports.text_at("items.0.set_by") == "ada"
    expect root.get("/workstations/{two}/ports").int_at("items.size") == 0
  })
}

fn names_in(page: Reply) -> List<Text> {
  List.filled_by(page.int_at("items.size"), i => page.text_at("items.{i}.name"))
}

test "a workstation's ports are listed by name" {
  with_unrated_lab(bench => {
    for port in ["side", "back", "front"] { bench.rate_port(port, "trusted") }

    ports = "/workstations/{bench.workstation_id}/ports"
    first_page = bench.root.get("{ports}?limit=2")
    expect names_in(first_page) == ["back", "front"]
    expect names_in(bench.root.get("{ports}?after={first_page.text_at("next")}")) == ["side"]
    expect bench.root.get("/workstations/99/ports").status() == 404
  })
}
