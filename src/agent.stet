// The routes that a workstation's agent calls. They take its key, and no other route does.
import error
import json { Json }
import sql
import server/db { Page, Tx }
import server/http { SignedIn }
import server/rate
import server/row
import server/verbs { Verbs }
import ./access { Agent, Paging }
import ./admission { Device, Name }
import ./decisions { Sighting, Standing }

pub fn add_routes(edit router: http.Router<Text>) {
  router.with(http.Options { caller_kinds: ["device"] }, group => {
    group.read("GET /agent", identify)
    group.write("POST /agent/reports", report)
    group.read("GET /agent/sightings", poll_all)
    group.read("GET /agent/sightings/:id", poll)
  })
}

data Identity is Json { workstation_id: Int }

fn identify(caller: SignedIn<Text>) -> Identity {
  Identity { workstation_id: access.agent(caller).workstation_id }
}

// Every report is kept for good, so this bounds what one workstation can make the server store.
// A revocation may go past it, but there's at most one of those for each admission.
const reports = rate.Rate { name: "reports", n: 3600, per: 1h, burst: 600 }

data Report is Json { port: Name, device: Device }

data OverAllowance {}

// Each report is decided afresh, which is how an admission ends once its rule has gone.
fn report(caller: SignedIn<Text>, sent: Report) -> Standing {
  claim if succeeds { decisions.decide_again returned result }

  // A report is refused for its rate only once it's known not to end an admission.
  claim before rate.over_limit_error { last ends_admission(_, _, sent) returned false }

  agent = access.agent(caller)
  key = "{agent.workstation_id}"
  is_within_allowance = rate.spend(reports, key, 1)
  db.transaction(tx => {
    if not is_within_allowance and not ends_admission(edit tx, agent, sent) {
      fail OverAllowance {}
    }

    device = sent.device
    sighting = row.required(tx.execute_one<Sighting>("""
      insert into {agent.sightings()} (workstation_id, port, class, vendor, model, serial)
      values ({agent.workstation_id}, {sent.port},
        {device.class}, {device.vendor}, {device.model}, {device.serial})
      on conflict (workstation_id, port, class, vendor, model, serial)
      do update set reported_at = clock_timestamp()
      returning *
      """))
    decisions.decide_again(edit tx, agent.sightings(), sighting)
  }) catch OverAllowance(_) {
    fail rate.over_limit_error(reports, key)
  }
}

// This only reads, so that a flood of refused reports locks no row and uses up no ids.
fn ends_admission(edit tx: Tx, agent: Agent, sent: Report) -> Bool {
  claim if succeeds {
    last Tx.one<Sighting> returned found and match found {
      some(sighting) => decisions.would_revoke(_, sighting) returned result
      none => not result
    }
  }

  device = sent.device
  sighting = tx.one<Sighting>("""
    select * from {agent.sightings()}
    where port = {sent.port} and class = {device.class}
      and vendor = {device.vendor} and model = {device.model} and serial = {device.serial}
    """)
    else return false
  decisions.would_revoke(edit tx, sighting)
}

fn own_standings(caller: SignedIn<Text>) -> sql.Rows<Standing> {
  decisions.standings(access.agent(caller).sightings().read_only())
}

fn poll_all(caller: SignedIn<Text>, paging: Paging) -> Page<Standing> {
  db.page<Standing>(own_standings(caller), "id", paging.page())
}

fn poll(caller: SignedIn<Text>, id: Int) -> Standing {
  error.found(db.find<Standing>(own_standings(caller), id))
}
