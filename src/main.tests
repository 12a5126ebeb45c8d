// Tests of the whole server: against a plain model, through faults, and with every kind of caller.
import json
import tasks
import server/access_test { Customer }
import server/request_search
import server/scenarios { kill, start }
import server/test_db
import ./lab {
  add_person, new_agent, new_workstation, plug_in, polled_status, signed_in, with_lab, with_server,
}

with scenarios

// ## A model
// It's written from SPEC.md and NOTES.md, in a world so small that steps often meet.

type Level = untrusted | trusted
type Class = storage | camera
type Socket = first_front | first_back | second_front
data Plug { socket: Socket, class: Class }

type Step =
  | report(Plug)
  | report_and_rule(Plug, is_approval: Bool)
  | withdraw_oldest
  | toggle_class(Level, Class)
  | rate(Socket, Level)
  | restart

type Steps = List<Step> where it.size <= 24

data ModelRuling { id: Int, plug: Plug, is_approval: Bool }

data Model {
  levels: Map<Socket, Level> = Map(),
  allowed: Set<(Level, Class)> = Set(),
  rulings: List<ModelRuling> = [],
  told: Map<Plug, (Int, Text)> = Map(),  // each sighting's id, and what its agent should be told
}

fn Model.status_of(self, plug: Plug) -> Text {
  if @rulings.first_where(ruling => ruling.plug == plug) is some(ruling) {
    return if ruling.is_approval { "admitted" } else { "denied" }
  }

  level = @levels.get(plug.socket) else :untrusted
  if @allowed.has((level, plug.class)) { "admitted" } else { "waiting" }
}

fn Model.tell(edit self, plug: Plug, id: Int) { @told[plug] = (id, @status_of(plug)) }

fn Socket.workstation(self) -> Int {
  if self == :second_front { 1 } else { 0 }
}

fn Socket.port_name(self) -> Str {
  if self == :first_back { "back" } else { "front" }
}

test "the server agrees with a plain model" (steps: Steps) {
  set_time_limit(5m)
  with_server(() => {
    root = signed_in("root")
    ids = [new_workstation(root, "first"), new_workstation(root, "second")]
    agents = ids.map(id => new_agent(root, id))
    var model = Model {}
    for step in steps {
      if step is :report(plug) | :report_and_rule(plug, _) {
        reply = plug_in(agents[plug.socket.workstation()], plug.socket.port_name(), plug.class.name)
        expect reply.text_at("status") == model.status_of(plug)
        model.tell(plug, reply.int_at("id"))
      }

      match step {
        :report(_) => {}
        :report_and_rule(plug, is_approval) => {
          (id, status) = model.told[plug]
          reply = root.post("/queue/{id}/{if is_approval { "approve" } else { "deny" }}", "")
          expect reply.status() == if status == "waiting" { 200 } else { 409 }
          if status == "waiting" {
            model.rulings.push(ModelRuling { id: reply.int_at("ruling_id"), plug, is_approval })
            model.tell(plug, id)
          }
        }
        :withdraw_oldest => if not model.rulings.is_empty() {
          ruling = model.rulings.remove(0)
          model.tell(ruling.plug, root.post("/rulings/{ruling.id}/withdraw", "").int_at("id"))
        }
        :toggle_class(level, class) => {
          is_listed = model.allowed.has((level, class))
          method: Str = if is_listed { "DELETE" } else { "PUT" }
          expect root.call(method, "/allowlists/{level.name}/{class.name}", "").status() == 204
          if is_listed {
            _ = model.allowed.swap_remove((level, class))
          } else {
            model.allowed.add((level, class))
          }
        }
        :rate(socket, level) => {
          path = "/workstations/{ids[socket.workstation()]}/ports/{socket.port_name()}"
          expect root.put(path, json.object().put("trust", level.name).finish()).status() == 204
          model.levels[socket] = level
        }
        :restart => {
          kill()
          start([])
        }
      }

      for plug, (id, status) in model.told {
        expect polled_status(agents[plug.socket.workstation()], id) == status
      }

      waiting = model.told.count((_, told) => told.1 == "waiting")
      expect root.get("/queue").int_at("items.size") == waiting
    }
  })
}

// ## Races and faults

test "reports that race with a removal are answered, and none is admitted after it" {
  with_lab(bench => {
    _ = bench.allow("trusted", "storage")
    statuses = simulate(only: [], () => {
      tasks.map_index(3, i => {
        if i > 0 {
          return plug_in(bench.agent, "front", serial: "S{i}").status()
        }

        status = bench.root.delete("/allowlists/trusted/storage").status()
        expect plug_in(bench.agent, "front", serial: "S1").text_at("status") == "waiting"
        status
      })
    })

    expect statuses == [204, 200, 200]
    expect polled_status(bench.agent, plug_in(bench.agent, "front", serial: "S2").int_at("id"))
      == "waiting"
  })
}

test "whatever fails, an approval is saved whole with its decision, or not at all" {
  set_time_limit(5m)
  with_lab(bench => {
    id = plug_in(bench.agent, "front").int_at("id")
    reply = simulate(() => bench.olga.post("/queue/{id}/approve", ""))
    is_saved = polled_status(bench.agent, id) == "admitted"
    if reply.end is :status(200) { expect is_saved }
    expect test_db.rows("select id from ruling").size == if is_saved { 1 } else { 0 }

    expect bench.olga.post("/queue/{id}/approve", "").status() == if is_saved { 409 } else { 200 }
    expect bench.olga.get("/decisions?status=admitted").int_at("items.size") == 1
  })
}

// ## Callers
// The people share everything, so what matters for them is their roles.

fn set_up_team(name: Str) -> Customer {
  root = signed_in("root")
  (_, admin) = add_person(root, "{name}-admin", "admin")
  (_, operator) = add_person(root, "{name}-operator", "operator")
  (auditor_id, auditor) = add_person(root, "{name}-auditor", "auditor")
  workstation_id = new_workstation(admin, name)
  agent = new_agent(admin, workstation_id)
  _ = admin.put("/workstations/{workstation_id}/ports/front", `{"trust":"trusted"}`)
  _ = admin.put("/accounts/{auditor_id}/role", `{"role":"auditor"}`)
  for level in ["untrusted", "limited", "trusted"] {
    for method in ["PUT", "DELETE", "PUT"] {
      _ = admin.call(method, "/allowlists/{level}/{name}", "")
    }
  }

  ids = ["a", "b", "c", "d"].map(serial => plug_in(agent, "front", serial: serial).int_at("id"))
  _ = operator.post("/queue/{ids[0]}/approve", "")
  _ = operator.post("/queue/{ids[1]}/deny", "")

  Customer {
    people: [admin, operator, auditor, agent],
    never_changes: [
      ([auditor, agent], "select * from ruling"),
      ([operator, auditor, agent], "select * from rule"),
      ([operator, auditor, agent], "select * from port"),
      ([operator, auditor, agent], "select id, role, disabled from st_member"),
      ([operator, auditor, agent], "select id from st_key"),
    ],
    refused: [
      (operator, "POST PUT DELETE /* except /login /logout /password /queue/* /rulings/*"),
      (auditor, "POST PUT DELETE /* except /login /logout /password"),
      (agent, "/* except /login /healthz /agent/*"),
    ],
  }
}

test "each route refuses the roles that it should" {
  set_time_limit(5m)
  access_test.run(with_server, set_up_team, [:shared("/*")], read_rows: test_db.rows)
}

test "no request breaks a rule of the database's, or gets a 500" (seed: request_search.Seed) {
  set_time_limit(5m)
  request_search.run(with_server, seed, set_up_team, requests: 300)
}
