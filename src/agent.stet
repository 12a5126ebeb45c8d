// The routes that a workstation's agent calls. They take its key, and no other route does.
import error
import json { Json }
import sql
import server/db { Page, Tx }
import server/http { SignedIn }
import server/rate
import server/row
import server/verbs { Verbs }
import ./access { Agent }
import ./admission { Device, Name }
import ./decisions
import ./grounds
import ./lists { NoFilter, Paging }
import ./retries
import ./sightings { Sighting, Standing, StandingRow, standings }
import ./turns

pub fn add_routes(edit router: http.Router<Text>) {
  router.with(http.Options { caller_kinds: ["device"] }, group => {
    group.read("GET /agent", identify)
    group.write("POST /agent/reports", report)
    group.read("GET /agent/sightings", poll_all)
    group.read("GET /agent/sightings/:id", poll)
  })
}

data Identity is Json { workstation_id: Int }

fn identify(caller: SignedIn<Text>) -> Identity {
  Identity { workstation_id: access.agent(caller).workstation_id }
}

// Every report is kept for good, so this bounds what one workstation can make the server store.
// A revocation may go past it, but there's at most one of those for each admission.
const allowance = rate.Rate { name: "reports", n: 3600, per: 1h, burst: 600 }

// An agent sends the same `report_id` with each try. A null is refused, since an agent that sends
// one has lost the id that it meant to send.
data Report { port: Name, device: Device, report_id: Name? = none }
Report is Json { null_is_none = false }

// A transaction may be run again, so it can't ask the rate limiter for the 429 and its Retry-After.
// It fails with this, and `report` asks once it has ended.
data OverAllowance {}

// Each report but a retry is dated and decided afresh, which is how an admission ends once its rule
// has gone.
fn report(caller: SignedIn<Text>, sent: Report) -> Standing {
  claim if succeeds {
    last add_or_lock_sighting(_, _, sent) returned arrival and match sent.report_id {
      none => decisions.decide_again(_, _, arrival.sighting) returned result
      some(id) => (retries.recognize(_, _, arrival.sighting, id) returned :first_try
          and decisions.decide_again(_, _, arrival.sighting) returned result)
        or (retries.recognize(_, _, arrival.sighting, id) returned :retry
          and retries.tell_again(_, _, arrival.sighting) returned result)
    }
  }

  // A report is refused for its rate only once it's known not to end an admission.
  claim before rate.over_limit_error { last ends_admission(_, _, sent) returned false }

  agent = access.agent(caller)
  key = "{agent.workstation_id}"
  is_within_allowance = rate.spend(allowance, key, 1)
  turns.transaction(tx => {
    if not is_within_allowance and not ends_admission(edit tx, agent, sent) {
      fail OverAllowance {}
    }

    Arrival { sighting, arrived_at } = add_or_lock_sighting(edit tx, agent, sent)
    if sent.report_id is some(id) and retries.recognize(edit tx, agent, sighting, id) == :retry {
      retries.tell_again(edit tx, agent.sightings(), sighting)
    } else {
      decisions.decide_again(edit tx, agent.sightings(), sighting, reported_at: arrived_at)
    }
  }) catch OverAllowance(_) {
    fail rate.over_limit_error(allowance, key)
  }
}

// `arrived_at` is when the report got hold of its sighting, by the database's clock.
data Arrival is sql.Row { sighting: Sighting, arrived_at: Moment }

// Adds the report's sighting, or locks it with an update that changes nothing.
// Retries come this way too, since a plain `select` can read every sighting of the model.
fn add_or_lock_sighting(edit tx: Tx, agent: Agent, sent: Report) -> Arrival {
  device = sent.device
  row.required(tx.execute_one<Arrival>("""
    insert into {agent.sightings()} (workstation_id, port, class, vendor, model, serial)
    values ({agent.workstation_id}, {sent.port},
      {device.class}, {device.vendor}, {device.model}, {device.serial})
    on conflict (workstation_id, port, class, vendor, model, serial)
    do update set reported_at = sighting.reported_at
    returning *, clock_timestamp() as arrived_at
    """))
}

// This only reads, so that a flood of refused reports locks no row and uses up no ids.
fn ends_admission(edit tx: Tx, agent: Agent, sent: Report) -> Bool {
  claim if succeeds {
    last Tx.one<Sighting> returned found and match found {
      some(sighting) => grounds.would_revoke(_, sighting) returned result
      none => not result
    }
  }

  device = sent.device
  sighting = tx.one<Sighting>("""
    select * from {agent.sightings()}
    where port = {sent.port} and class = {device.class}
      and vendor = {device.vendor} and model = {device.model} and serial = {device.serial}
    """)
    else return false
  grounds.would_revoke(edit tx, sighting)
}

fn own_standings(caller: SignedIn<Text>) -> sql.Rows<StandingRow> {
  standings(access.agent(caller).sightings().read_only())
}

fn poll_all(caller: SignedIn<Text>, paging: Paging<NoFilter>) -> Page<Standing> {
  db.page<Standing>(own_standings(caller), "id", paging.page())
}

fn poll(caller: SignedIn<Text>, id: Int) -> Standing {
  error.found(db.find<Standing>(own_standings(caller), id))
}
