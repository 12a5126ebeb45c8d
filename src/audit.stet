// Every decision that has been made, and why.
import error
import json { Json }
import sql { Row }
import server/db { Page, Tx }
import server/http
import server/row
import server/verbs { Verbs }
import ./access { Auditor, Paging }
import ./admission { Device, Status, Trust, Verdict }
import ./allowlists { RuleRecord }

pub fn add_routes(edit router: http.Router<Text>) {
  router.read("GET /decisions", list_decisions)
  router.query("GET /decisions/:id", explain)
}

// `trust` is the port's level when the decision was made. Nobody has set it for an unrated port.
data DecisionRecord is Json, Row {
  id: Int,
  made_at: Moment,
  sighting_id: Int,
  workstation_id: Int,
  workstation: Text,
  port: Text,
  device: Device,
  trust: Trust,
  trust_set_by: Text?,
  status: Status,
  rule_id: Int?,
  ruling_id: Int?,
}

fn decision_records() -> sql.Rows<DecisionRecord> {
  """
    select decision.id, made_at, sighting_id, workstation_id, workstation.name as workstation, port,
      class, vendor, model, serial, trust, setter.name as trust_set_by,
      decision.status, rule_id, ruling_id
    from {access.decisions()}
    join {access.sightings()} on sighting.id = decision.sighting_id
    join {access.workstations()} on workstation.id = sighting.workstation_id
    left join {access.people()} setter on setter.id = decision.trust_set_by
    """
}

data Filter is http.Query {
  serial: Text? = none,
  workstation_id: Int? = none,
  sighting_id: Int? = none,
  rule_id: Int? = none,
  status: Status? = none,
}

fn list_decisions(_: Auditor, filter: Filter, paging: Paging) -> Page<DecisionRecord> {
  var rows = decision_records()
  if filter.serial is some(serial) { rows = rows.where("serial = {serial}") }
  if filter.workstation_id is some(id) { rows = rows.where("workstation_id = {id}") }
  if filter.sighting_id is some(id) { rows = rows.where("sighting_id = {id}") }
  if filter.rule_id is some(id) { rows = rows.where("rule_id = {id}") }
  if filter.status is some(status) { rows = rows.where("status = {status}") }
  db.page<DecisionRecord>(rows, "id desc", paging.page())
}

data RulingRecord is Json, Row {
  id: Int,
  verdict: Verdict,
  made_by: Text,
  made_at: Moment,
  withdrawn_by: Text?,
  withdrawn_at: Moment?,
}

fn ruling_records() -> sql.Rows<RulingRecord> {
  """
    select ruling.id, verdict, maker.name as made_by, made_at,
      withdrawer.name as withdrawn_by, withdrawn_at
    from {access.rulings()}
    join {access.people()} maker on maker.id = ruling.made_by
    left join {access.people()} withdrawer on withdrawer.id = ruling.withdrawn_by
    """
}

data Explanation is Json { decision: DecisionRecord, rule: RuleRecord?, ruling: RulingRecord? }

fn explain(_: Auditor, edit tx: Tx, id: Int) -> Explanation {
  decision = error.found(tx.find<DecisionRecord>(decision_records(), id))
  rule = decision.rule_id.map(
    rule_id => row.required(tx.find<RuleRecord>(allowlists.records(), rule_id))
  )
  ruling = decision.ruling_id.map(ruling_id => {
    row.required(tx.find<RulingRecord>(ruling_records(), ruling_id))
  })

  Explanation { decision, rule, ruling }
}
