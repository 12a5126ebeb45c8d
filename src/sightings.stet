// The whole lab's sightings, which show what a block would hit and where a device has been.
import server/db { Page }
import server/http
import server/verbs { Verbs }
import ./access { Auditor }
import ./admission { Status }
import ./decisions { Standing }
import ./lists { Paging }

pub fn add_routes(edit router: http.Router<Text>) { router.read("GET /sightings", list_sightings) }

data Filter is http.Query {
  vendor: Int? = none,
  model: Int? = none,
  serial: Text?? = none,  // `serial=` is read as some(none), and finds the devices that have none.
  status: Status? = none,
  workstation_id: Int? = none,
}

fn list_sightings(_: Auditor, filter: Filter, paging: Paging<Filter>) -> Page<Standing> {
  var rows = access.sightings()
  if filter.vendor is some(vendor) { rows = rows.where("vendor = {vendor}") }
  if filter.model is some(model) { rows = rows.where("model = {model}") }
  if filter.serial is some(serial) { rows = rows.where("serial = {serial else ""}") }
  if filter.status is some(status) { rows = rows.where("status = {status}") }
  if filter.workstation_id is some(id) { rows = rows.where("workstation_id = {id}") }
  db.page<Standing>(decisions.standings(rows), "id", paging.page())
}
