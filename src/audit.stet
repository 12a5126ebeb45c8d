// Every decision that has been made, and why.
import error
import json { Json }
import sql { Row }
import server/db { Page, PageRequest, Tx }
import server/http
import server/row
import server/verbs { Verbs }
import ./access { Auditor }
import ./admission { Device, Status, Trust }
import ./allowlists { RuleRecord }
import ./blocks { BlockRecord }
import ./history { DecisionId }
import ./lists { Paging }
import ./rulings { RulingRecord }
import ./sightings { SerialFilter }

pub fn add_routes(edit router: http.Router<Text>) {
  router.query("GET /decisions", list_decisions)
  router.query("GET /decisions/:id", explain)
}

// `trust` is the port's level when the decision was made. Nobody has set it for an unrated port.
data DecisionRecord is Json, Row {
  id: Int,
  made_at: Moment,
  sighting_id: Int,
  workstation_id: Int,
  workstation: Text,
  port: Text,
  device: Device,
  trust: Trust,
  trust_set_by: Text?,
  status: Status,
  rule_id: Int?,
  ruling_id: Int?,
  block_id: Int?,
}

fn decision_records() -> sql.Rows<DecisionRecord> {
  """
    select decision.id, made_at, sighting_id, workstation_id, workstation.name as workstation, port,
      class, vendor, model, serial, trust, setter.name as trust_set_by,
      decision.status, rule_id, ruling_id, block_id
    from {access.decisions()}
    join {access.sightings()} on sighting.id = decision.sighting_id
    join {access.workstations()} on workstation.id = sighting.workstation_id
    left join {access.people()} setter on setter.id = decision.trust_set_by
    """
}

data Filter is http.Query {
  serial: SerialFilter = none,
  workstation_id: Int? = none,
  sighting_id: Int? = none,
  rule_id: Int? = none,
  block_id: Int? = none,
  status: Status? = none,
}

fn list_decisions(
  _: Auditor,
  edit tx: Tx,
  filter: Filter,
  paging: Paging<Filter>,
) -> Page<DecisionRecord> {
  wanted = paging.page()

  // A cursor is opaque, so ask which decision it leads to.
  start = tx.page<DecisionId>(access.decisions(), "id desc", PageRequest { ..wanted, limit: 1 })
  [first] = start.items else return Page<DecisionRecord> { items: [], next: none }

  // One more than the page holds shows whether there's another page.
  count = wanted.limit + 1
  found = match filter.sightings() {
    some(matching) => history.newest_about(matching, filter.kind(), first.id, count)
    none => history.newest(filter.kind(), first.id, count)
  }

  rows = decision_records().where("id = any(array(select id from {found} found))")
  tx.page<DecisionRecord>(rows, "id desc", wanted)
}

// A rule only admits, a block only denies, and no decision names both. So any mix of these filters
// comes to one kind of decision. Postgres can't tell that. Given two of them, it would expect few
// matches, and sort all of a block's.
fn Filter.kind(self) -> history.Kind {
  match (@rule_id, @block_id, @status) {
    (none, none, none) => :all_kinds
    (none, none, some(status)) => :with_status(status)
    (some(id), none, none | some(:admitted)) => :by_rule(id)
    (none, some(id), none | some(:denied)) => :by_block(id)
    else => :impossible
  }
}

// This is none if the filter lets every sighting through.
fn Filter.sightings(self) -> sql.Rows<access.Sightings>? {
  if @serial is none and @workstation_id is none and @sighting_id is none { return none }

  var rows = sightings.Filter { serial: @serial, workstation_id: @workstation_id }.rows()
  if @sighting_id is some(id) { rows = rows.where("id = {id}") }
  rows
}

data Explanation is Json {
  decision: DecisionRecord,
  rule: RuleRecord?,
  ruling: RulingRecord?,
  block: BlockRecord?,
}

fn explain(_: Auditor, edit tx: Tx, id: Int) -> Explanation {
  decision = error.found(tx.find<DecisionRecord>(decision_records(), id))
  rule = decision.rule_id.map(
    rule_id => row.required(tx.find<RuleRecord>(allowlists.records(), rule_id))
  )
  ruling = decision.ruling_id.map(ruling_id => {
    row.required(tx.find<RulingRecord>(rulings.records(access.rulings()), ruling_id))
  })

  block = decision.block_id.map(block_id => {
    row.required(tx.find<BlockRecord>(blocks.records(), block_id))
  })

  Explanation { decision, rule, ruling, block }
}
