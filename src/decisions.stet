// Makes decisions and saves them. A sighting is one device on one port, however often it's
// reported. Its latest decision stands, and the earlier ones are kept for auditors.
import json { Json }
import sql { Row }
import server/db { Tx }
import server/row
import ./access { Sightings, Writable }
import ./admission { Decision, Device, Port, Rule, Ruling, Status, Trust }

pub data Sighting is Row { id: Int, port: Port, device: Device, status: Status }

// A decision as its columns have it.
data Outcome { status: Status, rule_id: Int?, ruling_id: Int? }

fn Outcome.of(decision: Decision) -> Outcome {
  claim result.status == decision.status()
  claim every id: Int {
    (result.rule_id == some(id)) == (decision == :allowlisted(id))
  }

  claim every id: Int {
    (result.ruling_id == some(id)) == (decision == :approved(id) or decision == :denied(id))
  }

  // An admission names one rule or one approval, and never both.
  claim if result.status == :admitted { (result.rule_id is none) != (result.ruling_id is none) }

  status = decision.status()
  match decision {
    :allowlisted(id) => Outcome { status, rule_id: id, ruling_id: none }
    :approved(id) | :denied(id) => Outcome { status, rule_id: none, ruling_id: id }
    :waiting => Outcome { status, rule_id: none, ruling_id: none }
  }
}

data PortTrust is Row { trust: Trust, trust_set_by: Text? }

// A port that no admin has rated is untrusted.
fn trust_of(edit tx: Tx, port: Port) -> PortTrust {
  tx.one<PortTrust>("""
    select trust, set_by as trust_set_by from {access.ports()}
    where workstation_id = {port.workstation_id} and name = {port.name}
    """)
    else PortTrust { trust: :untrusted, trust_set_by: none }
}

// Decides about a sighting by what's in force now, and saves nothing.
fn decide_now(edit tx: Tx, sighting: Sighting) -> (PortTrust, Decision) {
  // The decision function is asked about this sighting, with what this call has just read.
  claim before admission.decide(device, port, trust, rules, rulings) {
    device == sighting.device
      and port == sighting.port
      and (last trust_of(_, sighting.port) returned found and found.trust == trust)
      and (last Tx.all<Rule> returned found_rules and found_rules == rules)
      and (last Tx.all<Ruling> returned found_rulings and found_rulings == rulings)
  }

  claim if succeeds {
    last admission.decide returned decision and decision == result.1
  }

  port_trust = trust_of(edit tx, sighting.port)
  rules = tx.all<Rule>(
    "select * from {access.rules()} where class = {sighting.device.class} and removed_at is null"
  )
  rulings = tx.all<Ruling>("""
    select ruling.id, verdict, workstation_id, port, class, vendor, model, serial
    from {access.rulings()} join {access.sightings()} on sighting.id = ruling.sighting_id
    where sighting_id = {sighting.id} and withdrawn_at is null
    """)

  decision = admission.decide(sighting.device, sighting.port, port_trust.trust, rules, rulings)
  (port_trust, decision)
}

// Says whether deciding about the sighting again would end its admission.
pub fn would_revoke(edit tx: Tx, sighting: Sighting) -> Bool {
  claim if succeeds {
    if sighting.status == :admitted {
      last decide_now(_, sighting) returned found and result == (found.1.status() != :admitted)
    } else {
      not result
    }
  }

  sighting.status == :admitted and decide_now(edit tx, sighting).1.status() != :admitted
}

// Decides about one of `sightings` by what's in force now, and makes that its standing decision.
pub fn decide_again(edit tx: Tx, sightings: Writable<Sightings>, sighting: Sighting) -> Standing {
  // What's saved is the decision function's answer, and no call succeeds without saving one.
  claim before save(_, _, id, _, outcome) {
    id == sighting.id
      and (last decide_now(_, sighting) returned found and outcome == Outcome.of(found.1))
  }

  claim if succeeds { save returned _ }

  (port_trust, decision) = decide_now(edit tx, sighting)
  save(edit tx, sightings, sighting.id, port_trust, Outcome.of(decision))
  row.required(tx.find<Standing>(standings(sightings.read_only()), sighting.id))
}

fn save(
  edit tx: Tx,
  sightings: Writable<Sightings>,
  sighting_id: Int,
  port_trust: PortTrust,
  outcome: Outcome,
) {
  decision_id = row.required(tx.execute_one<Int>("""
    insert into {access.decisions_to_add()} (sighting_id, status, rule_id, ruling_id, trust, trust_set_by)
    values ({sighting_id}, {outcome.status}, {outcome.rule_id}, {outcome.ruling_id},
      {port_trust.trust}, {port_trust.trust_set_by})
    returning id
    """))
  tx.must_change("""
    update {sightings} set decision_id = {decision_id}, status = {outcome.status}
    where id = {sighting_id}
    """)
}

// A sighting with its standing decision. `trust` is its port's level when that was made.
pub data Standing is Json, Row {
  id: Int,
  workstation: Text,
  port: Text,
  device: Device,
  trust: Trust,
  status: Status,
  decision_id: Int,
  rule_id: Int?,
  ruling_id: Int?,
  reported_at: Moment,
}

pub fn standings(sightings: sql.Rows<Sightings>) -> sql.Rows<Standing> {
  """
    select sighting.id, workstation.name as workstation, port, class, vendor, model, serial, trust,
      sighting.status, decision.id as decision_id, rule_id, ruling_id, reported_at
    from {sightings}
    join {access.workstations()} on workstation.id = sighting.workstation_id
    join {access.decisions()} on decision.id = sighting.decision_id
    """
}
