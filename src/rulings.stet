// Rulings, by which operators approve or deny a waiting device on one port. One that's withdrawn is
// kept, since decisions name it.
import error
import format { Flat }
import json { Json }
import sql { Row }
import server/db { Page, Tx }
import server/http { Body, Later }
import server/row
import server/verbs { Verbs }
import ./access { Auditor, Operator }
import ./accounts
import ./admission { Device, Verdict }
import ./decisions
import ./history
import ./lists { Paging }
import ./sightings { Sighting, Standing }
import ./turns

pub fn add_routes(edit router: http.Router<Text>) {
  router.read("GET /rulings", list_rulings)
  router.write("POST /queue/:id/approve", approve)
  router.write("POST /queue/:id/deny", deny)
  router.write("POST /rulings/:id/withdraw", withdraw)
}

// A ruling as people are shown it.
pub data RulingRecord is Json, Row {
  id: Int,
  verdict: Verdict,
  made_by: Text,
  made_at: Moment,
  withdrawn_by: Text?,
  withdrawn_at: Moment?,
}

// The record, and the id that a query needs to find what it's about.
pub data RulingRow is Row { record: RulingRecord, sighting_id: Int }

pub fn records(rulings: sql.Rows<access.Rulings>) -> sql.Rows<RulingRow> {
  """
    select ruling.id, verdict, maker.name as made_by, made_at,
      withdrawer.name as withdrawn_by, withdrawn_at, sighting_id
    from {rulings}
    join {access.people()} maker on maker.id = ruling.made_by
    left join {access.people()} withdrawer on withdrawer.id = ruling.withdrawn_by
    """
}

data RulingInForce is Json, Row {
  record: Flat<RulingRecord>,
  sighting_id: Int,
  workstation: Text,
  port: Text,
  device: Device,
}

data Filter is http.Query { made_by: Text? = none }

fn list_rulings(_: Auditor, filter: Filter, paging: Paging<Filter>) -> Page<RulingInForce> {
  var in_force = access.rulings().where("withdrawn_at is null")
  if filter.made_by is some(name) {
    maker_id = error.found(accounts.find_id(name))
    in_force = in_force.where("made_by = {maker_id}")
  }

  rows: sql.Rows<RulingInForce> = """
    select record.*, workstation.name as workstation, port, class, vendor, model, serial
    from {records(in_force)} record
    join {access.sightings()} on sighting.id = record.sighting_id
    join {access.workstations()} on workstation.id = sighting.workstation_id
    """
  db.page<RulingInForce>(rows, "id", paging.page())
}

// The decision that the operator saw in the queue. A null is refused, since a client that sends
// one has lost the id that it meant to send.
data Seen { decision_id: Int? = none }
Seen is Json { null_is_none = false }

fn read_if_sent(body: Body, seen: Later<Seen>) -> Seen {
  if body.bytes.is_empty() { Seen {} } else { seen.read() }
}

fn approve(operator: Operator, id: Int, body: Body, sent: Later<Seen>) -> Standing {
  seen = read_if_sent(body, sent)
  turns.transaction(tx => add_ruling(operator, edit tx, id, :approved, seen))
}

fn deny(operator: Operator, id: Int, body: Body, sent: Later<Seen>) -> Standing {
  seen = read_if_sent(body, sent)
  turns.transaction(tx => add_ruling(operator, edit tx, id, :denied, seen))
}

// Only a waiting device can be ruled on, so nobody overturns a colleague without knowing it.
fn add_ruling(
  operator: Operator,
  edit tx: Tx,
  sighting_id: Int,
  verdict: Verdict,
  seen: Seen,
) -> Standing {
  sighting = error.found(tx.find_for_update<Sighting>(operator.sightings(), sighting_id))
  if sighting.status != :waiting { fail error.conflict(code: "not_waiting") }
  if verdict == :approved and not sighting.device.can_be_approved() {
    fail error.conflict(code: "no_serial")
  }

  if seen.decision_id is some(id) and is_stale(edit tx, sighting.id, id) {
    fail error.conflict(code: "stale")
  }

  tx.execute("""
    insert into {operator.rulings()} (sighting_id, verdict, made_by)
    values ({sighting.id}, {verdict}, {operator.caller.id})
    """)
  decisions.decide_again(edit tx, operator.sightings(), sighting)
}

// Says whether a waiting sighting lacks this decision, or has had a ruling made or withdrawn since.
//
// Every decision records the ruling that's in force, even beneath a block, and a ruling makes one
// at once. A waiting sighting has none in force, so one that's recorded by this decision or a later
// one has since been withdrawn. Ids give the order even where the clock has been set back.
fn is_stale(edit tx: Tx, sighting_id: Int, decision_id: Int) -> Bool {
  named = tx.one<Int>(
    "select id from {access.decisions()} where id = {decision_id} and sighting_id = {sighting_id}"
  )

  last_ruled = tx.one<Int>("select id from {history.last_ruled(sighting_id)} ruled")
  named is none or (last_ruled is some(id) and id >= decision_id)
}

fn withdraw(operator: Operator, id: Int) -> Standing {
  turns.transaction(tx => withdraw_ruling(operator, edit tx, id))
}

// The device is decided again at once, as if it had never been ruled on.
fn withdraw_ruling(operator: Operator, edit tx: Tx, id: Int) -> Standing {
  sighting_id =
    error.found(tx.one<Int>("select sighting_id from {access.rulings()} where id = {id}"))
  sighting = row.required(tx.find_for_update<Sighting>(operator.sightings(), sighting_id))
  _ = tx.execute_one<Int>("""
    update {operator.rulings()}
    set withdrawn_by = {operator.caller.id}, withdrawn_at = clock_timestamp()
    where id = {id} and withdrawn_at is null returning id
    """)
    else fail error.conflict(code: "already_withdrawn")
  decisions.decide_again(edit tx, operator.sightings(), sighting)
}
