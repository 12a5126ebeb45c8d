// Every decision that has been made, and why.
import error
import json { Json }
import sql { Row }
import server/db { Page, PageRequest, Tx }
import server/http
import server/row
import server/verbs { Verbs }
import ./access { Auditor }
import ./accounts
import ./admission { Device, Status, Trust }
import ./allowlists { RuleRecord }
import ./blocks { BlockRecord }
import ./lists { Paging }
import ./rulings { RulingRecord }
import ./sightings { SerialFilter }

pub fn add_routes(edit router: http.Router<Text>) {
  router.query("GET /decisions", list_decisions)
  router.query("GET /decisions/:id", explain)
}

// `trust` is the port's level when the decision was made. Nobody has set it for an unrated port.
data DecisionRecord is Json, Row {
  id: Int,
  made_at: Moment,
  sighting_id: Int,
  workstation_id: Int,
  workstation: Text,
  port: Text,
  device: Device,
  trust: Trust,
  trust_set_by: Text?,
  status: Status,
  rule_id: Int?,
  ruling_id: Int?,
  block_id: Int?,
}

fn decision_records() -> sql.Rows<DecisionRecord> {
  """
    select decision.id, made_at, sighting_id, workstation_id, workstation.name as workstation, port,
      class, vendor, model, serial, trust, setter.name as trust_set_by,
      decision.status, rule_id, ruling_id, block_id
    from {access.decisions()}
    join {access.sightings()} on sighting.id = decision.sighting_id
    join {access.workstations()} on workstation.id = sighting.workstation_id
    left join {access.people()} setter on setter.id = decision.trust_set_by
    """
}

data Filter is http.Query {
  serial: SerialFilter = none,
  workstation_id: Int? = none,
  sighting_id: Int? = none,
  rule_id: Int? = none,
  block_id: Int? = none,
  status: Status? = none,
}

data DecisionId is Row { id: Int }

fn list_decisions(
  _: Auditor,
  edit tx: Tx,
  filter: Filter,
  paging: Paging<Filter>,
) -> Page<DecisionRecord> {
  wanted = paging.page()

  // A cursor is opaque, so ask which decision it leads to.
  start = tx.page<DecisionId>(access.decisions(), "id desc", PageRequest { ..wanted, limit: 1 })
  [first] = start.items else return Page<DecisionRecord> { items: [], next: none }

  // One more than the page holds shows whether there's another page.
  found = newest_matches(filter, first.id, wanted.limit + 1)
  rows = decision_records().where("id = any(array(select id from {found} found))")
  tx.page<DecisionRecord>(rows, "id desc", wanted)
}

type IndexOrder {}

// Finds the `count` newest decisions that match, among those up to `max_id`.
//
// Given a plain `=` and `order by id`, Postgres walks back through the whole lab's history, hoping
// to meet enough matches soon. So each search asks for the order of its own index, and compares by
// `any`, since `=` would let Postgres drop that column from the order.
fn newest_matches(filter: Filter, max_id: Int, count: Int) -> sql.Rows<DecisionId> {
  var decisions = access.decisions().where("id <= {max_id}")
  var order: sql.Fragment<IndexOrder> = "id desc"

  // A block only denies. Told both, Postgres expects few matches, and sorts all of the block's.
  is_implied = filter.status == some(:denied) and filter.block_id is not none
  if filter.status is some(status) and not is_implied {
    decisions = decisions.where("status = any(array[{status}::status])")
    order = "status desc, id desc"
  }

  if filter.rule_id is some(id) {
    decisions = decisions.where("rule_id = any(array[{id}])")
    order = "rule_id desc, id desc"
  }

  if filter.block_id is some(id) {
    decisions = decisions.where("block_id = any(array[{id}])")
    order = "block_id desc, id desc"
  }

  matching =
    filter.sightings() else return "select id from {decisions} order by {order} limit {count}"

  // Postgres takes every sighting to be average. A limit that it can't see makes it plan to stop
  // early, where it would otherwise sort all of a busy one's decisions.
  """
    select newest.id from {matching}, lateral (
      select id from {decisions} where sighting_id = any(array[sighting.id])
      order by sighting_id desc, id desc limit (select {count}::bigint)) newest
    order by newest.id desc limit {count}
    """
}

// This is none if the filter lets every sighting through.
fn Filter.sightings(self) -> sql.Rows<access.Sightings>? {
  if @serial is none and @workstation_id is none and @sighting_id is none { return none }

  var rows = sightings.Filter { serial: @serial, workstation_id: @workstation_id }.rows()
  if @sighting_id is some(id) { rows = rows.where("id = {id}") }
  rows
}

data Explanation is Json {
  decision: DecisionRecord,
  rule: RuleRecord?,
  ruling: RulingRecord?,
  block: BlockRecord?,
}

fn explain(_: Auditor, edit tx: Tx, id: Int) -> Explanation {
  decision = error.found(tx.find<DecisionRecord>(decision_records(), id))
  rule = decision.rule_id.map(
    rule_id => row.required(tx.find<RuleRecord>(allowlists.records(), rule_id))
  )
  ruling = decision.ruling_id.map(ruling_id => {
    row.required(tx.find<RulingRecord>(rulings.records(access.rulings()), ruling_id))
  })

  block = decision.block_id.map(block_id => {
    row.required(tx.find<BlockRecord>(blocks.records(), block_id))
  })

  Explanation { decision, rule, ruling, block }
}
