// The routes that a workstation's agent calls. They take its key, and no other route does.
import error
import json { Json }
import sql
import server/db { Page, Tx }
import server/http { SignedIn }
import server/rate
import server/row
import server/verbs { Verbs }
import ./access { Agent, Paging, Sightings }
import ./admission { Device, Name }
import ./decisions { Sighting, Standing }

pub fn add_routes(edit router: http.Router<Text>) {
  router.with(http.Options { caller_kinds: ["device"] }, group => {
    group.read("GET /agent", identify)
    group.write("POST /agent/reports", report)
    group.read("GET /agent/sightings", poll_all)
    group.read("GET /agent/sightings/:id", poll)
  })
}

data Identity is Json { workstation_id: Int }

fn identify(caller: SignedIn<Text>) -> Identity {
  Identity { workstation_id: access.agent(caller).workstation_id }
}

// Every report is kept for good, so this bounds what one workstation can make the server store.
// A revocation may go past it, but there's at most one of those for each admission.
const reports = rate.Rate { name: "reports", n: 3600, per: 1h, burst: 600 }

// An agent sends the same `report_id` with each try. A null is refused, since an agent that sends
// one has lost the id that it meant to send.
data Report { port: Name, device: Device, report_id: Name? = none }
Report is Json { null_is_none = false }

data OverAllowance {}

// Each report but a retry is decided afresh, which is how an admission ends once its rule has gone.
fn report(caller: SignedIn<Text>, sent: Report) -> Standing {
  claim if succeeds {
    last find_retried(_, _, sent) returned found and match found {
      some(sighting) =>
        sent.report_id is not none and decisions.tell_again(_, _, sighting) returned result
      none => decisions.decide_again returned result
    }
  }

  // A report is refused for its rate only once it's known not to end an admission.
  claim before rate.over_limit_error { last ends_admission(_, _, sent) returned false }

  agent = access.agent(caller)
  key = "{agent.workstation_id}"
  is_within_allowance = rate.spend(reports, key, 1)
  db.transaction(tx => {
    if not is_within_allowance and not ends_admission(edit tx, agent, sent) {
      fail OverAllowance {}
    }

    if find_retried(edit tx, agent, sent) is some(sighting) {
      return decisions.tell_again(edit tx, agent.sightings(), sighting)
    }

    device = sent.device
    sighting = row.required(tx.execute_one<Sighting>("""
      insert into {agent.sightings()} (workstation_id, port, class, vendor, model, serial)
      values ({agent.workstation_id}, {sent.port},
        {device.class}, {device.vendor}, {device.model}, {device.serial})
      on conflict (workstation_id, port, class, vendor, model, serial)
      do update set reported_at = clock_timestamp()
      returning *
      """))
    if sent.report_id is some(id) {
      tx.execute(
        "insert into {agent.reports().under_parent(sighting.id)} (report_id) values ({id})"
      )
    }

    decisions.decide_again(edit tx, agent.sightings(), sighting)
  }) catch OverAllowance(_) {
    fail rate.over_limit_error(reports, key)
  }
}

// The sighting that the report is about, if there is one yet.
fn Report.sighting(self, agent: Agent) -> sql.Rows<Sightings> {
  Device { class, vendor, model, serial } = @device
  agent.sightings().read_only().where("""
    port = {@port} and class = {class}
      and vendor = {vendor} and model = {model} and serial = {serial}
    """)
}

// If the report is a retry, this finds its sighting, and locks it as saving a report would.
fn find_retried(edit tx: Tx, agent: Agent, sent: Report) -> Sighting? {
  report_id = try sent.report_id
  id = try tx.one<Int>("""
    select sighting_id from {agent.reports()}
    where sighting_id = (select id from {sent.sighting(agent)}) and report_id = {report_id}
    """)
  row.required(tx.find_for_update<Sighting>(agent.sightings(), id))
}

// This only reads, so that a flood of refused reports locks no row and uses up no ids.
fn ends_admission(edit tx: Tx, agent: Agent, sent: Report) -> Bool {
  claim if succeeds {
    last Tx.one<Sighting> returned found and match found {
      some(sighting) => decisions.would_revoke(_, sighting) returned result
      none => not result
    }
  }

  sighting = tx.one<Sighting>("select * from {sent.sighting(agent)}") else return false
  decisions.would_revoke(edit tx, sighting)
}

fn own_standings(caller: SignedIn<Text>) -> sql.Rows<Standing> {
  decisions.standings(access.agent(caller).sightings().read_only())
}

fn poll_all(caller: SignedIn<Text>, paging: Paging) -> Page<Standing> {
  db.page<Standing>(own_standings(caller), "id", paging.page())
}

fn poll(caller: SignedIn<Text>, id: Int) -> Standing {
  error.found(db.find<Standing>(own_standings(caller), id))
}
