// Workstations, and the trust levels of their ports.
import error
import json { Json }
import sql { Row }
import server/db { Page, Tx }
import server/http { Created }
import server/verbs { Verbs }
import ./access { Admin, Auditor }
import ./admission { Name, Trust }
import ./lists { NoFilter, Paging }
import ./turns

pub fn add_routes(edit router: http.Router<Text>) {
  router.read("GET /workstations", list_workstations)
  router.change("POST /workstations", add_workstation)
  router.query("GET /workstations/:id/ports", list_ports)
  router.write("PUT /workstations/:id/ports/:name", set_trust)
}

data Workstation is Json, Row { id: Int, name: Text }

fn list_workstations(_: Auditor, paging: Paging<NoFilter>) -> Page<Workstation> {
  db.page<Workstation>(access.workstations(), "id", paging.page())
}

data NewWorkstation is Json { name: Name }

fn add_workstation(admin: Admin, edit tx: Tx, new: NewWorkstation) -> Created<Workstation> {
  added = tx.execute_one<Workstation>("""
    insert into {admin.workstations()} (name) values ({new.name})
    on conflict (name) do nothing returning *
    """)
    else fail error.conflict(code: "taken")
  Created(added)
}

// Fails with 404 if there's no such workstation.
pub fn check_exists(edit tx: Tx, id: Int) {
  _ = error.found(tx.find<Workstation>(access.workstations(), id))
}

data PortSetting is Json, Row { name: Text, trust: Trust, set_by: Text, set_at: Moment }

// This has the ports whose trust has been set. Any other is untrusted.
fn list_ports(_: Auditor, edit tx: Tx, id: Int, paging: Paging<NoFilter>) -> Page<PortSetting> {
  check_exists(edit tx, id)
  rows: sql.Rows<PortSetting> = """
    select port.name, trust, setter.name as set_by, set_at
    from {access.ports()} join {access.people()} setter on setter.id = port.set_by
    where workstation_id = {id}
    """
  tx.page<PortSetting>(rows, "name", paging.page())
}

data TrustChange is Json { trust: Trust }

fn set_trust(admin: Admin, id: Int, name: Name, change: TrustChange) {
  turns.transaction(tx => {
    check_exists(edit tx, id)
    tx.execute("""
      insert into {admin.ports()} (workstation_id, name, trust, set_by, set_at)
      values ({id}, {name}, {change.trust}, {admin.caller.id}, clock_timestamp())
      on conflict (workstation_id, name)
      do update set trust = excluded.trust, set_by = excluded.set_by, set_at = excluded.set_at
      """)
  })
}
