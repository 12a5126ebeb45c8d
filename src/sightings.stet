// A sighting is one device on one port, however often it's reported. Its latest decision stands,
// and the earlier ones are kept for auditors.
import json { Json }
import sql { Row }
import server/db { Page }
import server/http
import server/verbs { Verbs }
import ./access { Auditor, Sightings }
import ./admission { Device, Port, Status, Trust }
import ./lists { Paging }

pub fn add_routes(edit router: http.Router<Text>) { router.read("GET /sightings", list_sightings) }

pub data Sighting is Row { id: Int, port: Port, device: Device, status: Status }

// A sighting with its standing decision. `trust` is its port's level when that was made.
pub data Standing is Json, Row {
  id: Int,
  workstation: Text,
  port: Text,
  device: Device,
  trust: Trust,
  status: Status,
  decision_id: Int,
  rule_id: Int?,
  ruling_id: Int?,
  block_id: Int?,
  reported_at: Moment,
}

// A reply names the workstation, but a query that builds on these rows needs its id.
pub data StandingRow is Row { standing: Standing, workstation_id: Int }

pub fn standings(sightings: sql.Rows<Sightings>) -> sql.Rows<StandingRow> {
  """
    select sighting.id, workstation.name as workstation, port, class, vendor, model, serial, trust,
      sighting.status, decision.id as decision_id, rule_id, ruling_id, block_id, reported_at,
      workstation_id
    from {sightings}
    join {access.workstations()} on workstation.id = sighting.workstation_id
    join {access.decisions()} on decision.id = sighting.decision_id
    """
}

// A query's `serial=` is read as some(none), and finds the devices that have none.
pub type SerialFilter = Text??

pub data Filter is http.Query {
  vendor: Int? = none,
  model: Int? = none,
  serial: SerialFilter = none,
  status: Status? = none,
  workstation_id: Int? = none,
}

pub fn Filter.rows(self) -> sql.Rows<Sightings> {
  var rows = access.sightings()
  if @vendor is some(vendor) { rows = rows.where("vendor = {vendor}") }
  if @model is some(model) { rows = rows.where("model = {model}") }
  if @serial is some(serial) { rows = rows.where("serial = {serial else ""}") }
  if @status is some(status) { rows = rows.where("status = {status}") }
  if @workstation_id is some(id) { rows = rows.where("workstation_id = {id}") }
  rows
}

// This has the whole lab's, so it shows what a block would hit and where a device has been.
fn list_sightings(_: Auditor, filter: Filter, paging: Paging<Filter>) -> Page<Standing> {
  db.page<Standing>(standings(filter.rows()), "id", paging.page())
}
