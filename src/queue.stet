// The queue of devices that wait for a person, and operators' rulings on them.
import error
import server/db { Page, Tx }
import server/http
import server/row
import server/verbs { Verbs }
import ./access { Auditor, Operator, Paging }
import ./admission { Verdict }
import ./decisions { Sighting, Standing }

pub fn add_routes(edit router: http.Router<Text>) {
  router.read("GET /queue", list_queue)
  router.change("POST /queue/:id/approve", approve)
  router.change("POST /queue/:id/deny", deny)
  router.change("POST /rulings/:id/withdraw", withdraw)
}

data Filter is http.Query { workstation_id: Int? = none }

fn list_queue(_: Auditor, filter: Filter, paging: Paging) -> Page<Standing> {
  var waiting = access.sightings().where("status = 'waiting'")
  if filter.workstation_id is some(id) { waiting = waiting.where("workstation_id = {id}") }
  db.page<Standing>(decisions.standings(waiting), "id", paging.page())
}

fn approve(operator: Operator, edit tx: Tx, id: Int) -> Standing {
  add_ruling(operator, edit tx, id, :approved)
}

fn deny(operator: Operator, edit tx: Tx, id: Int) -> Standing {
  add_ruling(operator, edit tx, id, :denied)
}

// Only a waiting device can be ruled on, so nobody overturns a colleague without knowing it.
fn add_ruling(operator: Operator, edit tx: Tx, sighting_id: Int, verdict: Verdict) -> Standing {
  sighting = error.found(tx.find_for_update<Sighting>(operator.sightings(), sighting_id))
  if sighting.status != :waiting { fail error.conflict(code: "not_waiting") }
  tx.execute("""
    insert into {operator.rulings()} (sighting_id, verdict, made_by)
    values ({sighting.id}, {verdict}, {operator.caller.id})
    """)
  decisions.decide_again(edit tx, operator.sightings(), sighting)
}

// The device is decided again at once, as if it had never been ruled on.
fn withdraw(operator: Operator, edit tx: Tx, id: Int) -> Standing {
  sighting_id =
    error.found(tx.one<Int>("select sighting_id from {access.rulings()} where id = {id}"))
  sighting = row.required(tx.find_for_update<Sighting>(operator.sightings(), sighting_id))
  _ = tx.execute_one<Int>("""
    update {operator.rulings()}
    set withdrawn_by = {operator.caller.id}, withdrawn_at = clock_timestamp()
    where id = {id} and withdrawn_at is null returning id
    """)
    else fail error.conflict(code: "already_withdrawn")
  decisions.decide_again(edit tx, operator.sightings(), sighting)
}
