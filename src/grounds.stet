// Reads what's in force, and asks the decision function about a sighting. Nothing here saves.
import sql { Row }
import server/db { Tx }
import ./access
import ./admission { Block, Decision, Port, Rule, Ruling, Status, Trust }
import ./sightings { Sighting }

// A decision as its columns have it.
pub data Outcome { status: Status, rule_id: Int?, ruling_id: Int?, block_id: Int? }

fn Outcome.of(decision: Decision) -> Outcome {
  claim result.status == decision.status()
  claim every id: Int {
    (result.rule_id == some(id)) == (decision == :allowlisted(id))
  }

  claim every id: Int {
    (result.ruling_id == some(id)) == (decision == :approved(id) or decision == :denied(id))
  }

  claim every id: Int { (result.block_id == some(id)) == (decision == :blocked(id)) }

  // An admission names one rule or one approval, and never both.
  claim if result.status == :admitted { (result.rule_id is none) != (result.ruling_id is none) }

  status = decision.status()
  match decision {
    :allowlisted(id) => Outcome { status, rule_id: id, ruling_id: none, block_id: none }
    :approved(id) | :denied(id) => Outcome { status, rule_id: none, ruling_id: id, block_id: none }
    :blocked(id) => Outcome { status, rule_id: none, ruling_id: none, block_id: id }
    :waiting => Outcome { status, rule_id: none, ruling_id: none, block_id: none }
  }
}

pub data PortTrust is Row { trust: Trust, trust_set_by: Text? }
data Rating is Row { port: Port, port_trust: PortTrust }

// A decision that names a block also records any ruling that's in force beneath it. Nobody is
// shown that, but it tells rulings.is_stale which decisions came before a withdrawal.
pub data NewDecision {
  sighting_id: Int,
  outcome: Outcome,
  outranked_ruling_id: Int?,
  port_trust: PortTrust,
}

// What's in force that could bear on some sightings.
pub data Grounds {
  ratings: List<Rating>,
  rules: List<Rule>,
  rulings: List<Ruling>,
  blocks: List<Block>,
}

pub fn read_grounds(edit tx: Tx, sightings: [Sighting]) -> Grounds {
  claim if succeeds {
    (last Tx.all<Rating> returned ratings and ratings == result.ratings)
      and (last Tx.all<Rule> returned rules and rules == result.rules)
      and (last Tx.all<Ruling> returned rulings and rulings == result.rulings)
      and (last Tx.all<Block> returned blocks and blocks == result.blocks)
  }

  ids = sightings.map(sighting => sighting.id)
  workstation_ids = sightings.map(sighting => sighting.port.workstation_id)
  port_names = sightings.map(sighting => "{sighting.port.name}")
  classes = sightings.map(sighting => "{sighting.device.class}")
  ratings = tx.all<Rating>("""
    select workstation_id, name as port, trust, set_by as trust_set_by from {access.ports()}
    where workstation_id in ({workstation_ids}) and name in ({port_names})
    """)
  rules =
    tx.all<Rule>("select * from {access.rules()} where class in ({classes}) and removed_at is null")
  rulings = tx.all<Ruling>("""
    select ruling.id, verdict, workstation_id, port, class, vendor, model, serial
    from {access.rulings()} join {access.sightings()} on sighting.id = ruling.sighting_id
    where sighting_id in ({ids}) and withdrawn_at is null
    """)

  vendors = sightings.map(sighting => sighting.device.vendor)
  models = sightings.map(sighting => sighting.device.model)
  serials = sightings.map(sighting => "{sighting.device.serial}")
  blocks = tx.all<Block>("""
    select * from {access.blocks()}
    where vendor in ({vendors}) and model in ({models})
      and (serial is null or serial in ({serials})) and lifted_at is null
    """)
  Grounds { ratings, rules, rulings, blocks }
}

// A port that no admin has rated is untrusted.
fn Grounds.trust_of(self, port: Port) -> PortTrust {
  claim @ratings.has(Rating { port, port_trust: result })
    or (result.trust == :untrusted and every rating in @ratings { rating.port != port })

  @ratings.first_where(rating => rating.port == port)?.port_trust
    else PortTrust { trust: :untrusted, trust_set_by: none }
}

pub fn Grounds.decide(self, sighting: Sighting) -> NewDecision {
  // The decision function is asked about this sighting, at its own port's level.
  claim result.sighting_id == sighting.id and result.port_trust == @trust_of(sighting.port)
  claim result.outcome == Outcome.of(
    admission.decide(
      sighting.device, sighting.port, result.port_trust.trust, @rules, @rulings, @blocks,
    )
  )

  Sighting { id, port, device, .. } = sighting
  port_trust = @trust_of(port)
  decision = admission.decide(device, port, port_trust.trust, @rules, @rulings, @blocks)
  outranked_ruling_id = if decision is :blocked(_) {
    @rulings.first_where(ruling => ruling.port == port and ruling.device == device)?.id
  } else {
    none
  }

  NewDecision { sighting_id: id, outcome: Outcome.of(decision), outranked_ruling_id, port_trust }
}

// Says whether deciding about the sighting again would end its admission.
pub fn would_revoke(edit tx: Tx, sighting: Sighting) -> Bool {
  claim if succeeds {
    if sighting.status == :admitted {
      last read_grounds(_, asked) returned grounds
        and asked == [sighting]
        and result == (grounds.decide(sighting).outcome.status != :admitted)
    } else {
      not result
    }
  }

  sighting.status == :admitted
    and read_grounds(edit tx, [sighting]).decide(sighting).outcome.status != :admitted
}
