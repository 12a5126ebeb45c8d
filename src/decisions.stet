// Makes decisions and saves them.
import sql { Row }
import server/db { Tx }
import server/row
import ./access { Sightings, Writable }
import ./admission { Block, Decision, Device, Port, Rule, Ruling, Status, Trust }
import ./sightings { Sighting, Standing, standings }

// A decision as its columns have it.
data Outcome { status: Status, rule_id: Int?, ruling_id: Int?, block_id: Int? }

fn Outcome.of(decision: Decision) -> Outcome {
  claim result.status == decision.status()
  claim every id: Int {
    (result.rule_id == some(id)) == (decision == :allowlisted(id))
  }

  claim every id: Int {
    (result.ruling_id == some(id)) == (decision == :approved(id) or decision == :denied(id))
  }

  claim every id: Int { (result.block_id == some(id)) == (decision == :blocked(id)) }

  // An admission names one rule or one approval, and never both.
  claim if result.status == :admitted { (result.rule_id is none) != (result.ruling_id is none) }

  status = decision.status()
  match decision {
    :allowlisted(id) => Outcome { status, rule_id: id, ruling_id: none, block_id: none }
    :approved(id) | :denied(id) => Outcome { status, rule_id: none, ruling_id: id, block_id: none }
    :blocked(id) => Outcome { status, rule_id: none, ruling_id: none, block_id: id }
    :waiting => Outcome { status, rule_id: none, ruling_id: none, block_id: none }
  }
}

data PortTrust is Row { trust: Trust, trust_set_by: Text? }
data Rating is Row { port: Port, port_trust: PortTrust }

// A decision that names a block also records any ruling that's in force beneath it. Nobody is
// shown that, but it tells queue.is_stale which decisions came before a withdrawal.
data NewDecision {
  sighting_id: Int,
  outcome: Outcome,
  outranked_ruling_id: Int?,
  port_trust: PortTrust,
}

// What's in force that could bear on some sightings.
data Grounds {
  ratings: List<Rating>,
  rules: List<Rule>,
  rulings: List<Ruling>,
  blocks: List<Block>,
}

fn read_grounds(edit tx: Tx, sightings: [Sighting]) -> Grounds {
  claim if succeeds {
    (last Tx.all<Rating> returned ratings and ratings == result.ratings)
      and (last Tx.all<Rule> returned rules and rules == result.rules)
      and (last Tx.all<Ruling> returned rulings and rulings == result.rulings)
      and (last Tx.all<Block> returned blocks and blocks == result.blocks)
  }

  ids = sightings.map(sighting => sighting.id)
  workstation_ids = sightings.map(sighting => sighting.port.workstation_id)
  port_names = sightings.map(sighting => "{sighting.port.name}")
  classes = sightings.map(sighting => "{sighting.device.class}")
  ratings = tx.all<Rating>("""
    select workstation_id, name as port, trust, set_by as trust_set_by from {access.ports()}
    where workstation_id in ({workstation_ids}) and name in ({port_names})
    """)
  rules =
    tx.all<Rule>("select * from {access.rules()} where class in ({classes}) and removed_at is null")
  rulings = tx.all<Ruling>("""
    select ruling.id, verdict, workstation_id, port, class, vendor, model, serial
    from {access.rulings()} join {access.sightings()} on sighting.id = ruling.sighting_id
    where sighting_id in ({ids}) and withdrawn_at is null
    """)

  vendors = sightings.map(sighting => sighting.device.vendor)
  models = sightings.map(sighting => sighting.device.model)
  serials = sightings.map(sighting => "{sighting.device.serial}")
  blocks = tx.all<Block>("""
    select * from {access.blocks()}
    where vendor in ({vendors}) and model in ({models})
      and (serial is null or serial in ({serials})) and lifted_at is null
    """)
  Grounds { ratings, rules, rulings, blocks }
}

// A port that no admin has rated is untrusted.
fn Grounds.trust_of(self, port: Port) -> PortTrust {
  claim @ratings.has(Rating { port, port_trust: result })
    or (result.trust == :untrusted and every rating in @ratings { rating.port != port })

  @ratings.first_where(rating => rating.port == port)?.port_trust
    else PortTrust { trust: :untrusted, trust_set_by: none }
}

fn Grounds.decide(self, sighting: Sighting) -> NewDecision {
  // The decision function is asked about this sighting, at its own port's level.
  claim result.sighting_id == sighting.id and result.port_trust == @trust_of(sighting.port)
  claim result.outcome == Outcome.of(
    admission.decide(
      sighting.device, sighting.port, result.port_trust.trust, @rules, @rulings, @blocks,
    )
  )

  Sighting { id, port, device, .. } = sighting
  port_trust = @trust_of(port)
  decision = admission.decide(device, port, port_trust.trust, @rules, @rulings, @blocks)
  outranked_ruling_id = if decision is :blocked(_) {
    @rulings.first_where(ruling => ruling.port == port and ruling.device == device)?.id
  } else {
    none
  }

  NewDecision { sighting_id: id, outcome: Outcome.of(decision), outranked_ruling_id, port_trust }
}

// Says whether deciding about the sighting again would end its admission.
pub fn would_revoke(edit tx: Tx, sighting: Sighting) -> Bool {
  claim if succeeds {
    if sighting.status == :admitted {
      last read_grounds(_, asked) returned grounds
        and asked == [sighting]
        and result == (grounds.decide(sighting).outcome.status != :admitted)
    } else {
      not result
    }
  }

  sighting.status == :admitted
    and read_grounds(edit tx, [sighting]).decide(sighting).outcome.status != :admitted
}

// Decides about one of `sightings` by what's in force now, and makes that its standing decision.
pub fn decide_again(edit tx: Tx, sightings: Writable<Sightings>, sighting: Sighting) -> Standing {
  claim if succeeds {
    last decide_batch(_, _, batch) returned _ and batch == [sighting]
  }

  decide_batch(edit tx, sightings, [sighting])
  row.required(tx.find<Standing>(standings(sightings.read_only()), sighting.id))
}

// Answers a retry with the sighting's standing decision, since an earlier one may have been
// overturned. It only makes a new one in place of an admission whose grounds have gone.
pub fn tell_again(edit tx: Tx, sightings: Writable<Sightings>, sighting: Sighting) -> Standing {
  claim if succeeds {
    decide_again(_, _, sighting) returned result or last Tx.find<Standing> returned some(result)
  }

  // An admission is only repeated if what's in force now still bears it out.
  claim if succeeds and result.status == :admitted {
    decide_again(_, _, sighting) returned result
      or (last read_grounds(_, asked) returned grounds
        and asked == [sighting]
        and still_admits(grounds, sighting, result))
  }

  // Nothing else is decided again.
  claim before decide_again(_, _, _) {
    last Tx.find<Standing> returned some(standing)
      and standing.status == :admitted
      and last read_grounds(_, asked) returned grounds
      and asked == [sighting]
      and not still_admits(grounds, sighting, standing)
  }

  standing = row.required(tx.find<Standing>(standings(sightings.read_only()), sighting.id))
  if standing.status != :admitted { return standing }
  if read_grounds(edit tx, [sighting]).upholds(sighting, standing.rule_id) { return standing }
  decide_again(edit tx, sightings, sighting)
}

spec fn still_admits(grounds: Grounds, sighting: Sighting, told: Standing) -> Bool {
  grounds.decide(sighting).outcome.status == :admitted and match told.rule_id {
    some(id) => any rule in grounds.rules { rule.id == id }
    none => true
  }
}

// Says whether the sighting would still be admitted, and any rule that admitted it is in force.
fn Grounds.upholds(self, sighting: Sighting, rule_id: Int?) -> Bool {
  @decide(sighting).outcome.status == :admitted
    and (rule_id is none or @rules.any(rule => rule_id == some(rule.id)))
}

// Each sighting is compared with all that's read for its batch, so a batch can't be huge.
const batch_size = 250

// Like `decide_again`, for each of those that have these ids.
pub fn decide_all_again(edit tx: Tx, sightings: Writable<Sightings>, ids: [Int]) {
  for batch_ids in ids.chunks(batch_size) {
    batch = tx.all<Sighting>("select * from {sightings} where id in ({batch_ids}) order by id")
    decide_batch(edit tx, sightings, batch)
  }
}

// This takes the same few statements, however many sightings there are.
fn decide_batch(edit tx: Tx, sightings: Writable<Sightings>, batch: [Sighting]) {
  // Each is decided by what this call has just read, and no call succeeds without saving them.
  claim before save(_, _, decided) {
    last read_grounds(_, asked) returned grounds
      and asked == batch
      and decided.size == batch.size
      and every i in 0..batch.size { decided[i] == grounds.decide(batch[i]) }
  }

  claim if succeeds { save returned _ }

  grounds = read_grounds(edit tx, batch)
  save(edit tx, sightings, batch.map(sighting => grounds.decide(sighting)))
}

fn save(edit tx: Tx, sightings: Writable<Sightings>, decided: [NewDecision]) {
  ids = decided.map(one => one.sighting_id)
  tx.execute("""
    insert into {access.decisions_to_add()}
      (sighting_id, status, rule_id, ruling_id, block_id, outranked_ruling_id, trust, trust_set_by)
    select * from unnest(
      {ids}::bigint[],
      {decided.map(one => one.outcome.status)}::status[],
      {decided.map(one => one.outcome.rule_id)}::bigint[],
      {decided.map(one => one.outcome.ruling_id)}::bigint[],
      {decided.map(one => one.outcome.block_id)}::bigint[],
      {decided.map(one => one.outranked_ruling_id)}::bigint[],
      {decided.map(one => one.port_trust.trust)}::trust[],
      {decided.map(one => one.port_trust.trust_set_by)}::text[])
    """)

  // The `any` and the order keep Postgres to the index, as in audit.newest_matches.
  tx.must_change("""
    update {sightings} set (decision_id, status) = (
      select decision.id, decision.status from {access.decisions()}
      where decision.sighting_id = any(array[sighting.id])
      order by decision.sighting_id desc, decision.id desc limit 1)
    where id in ({ids})
    """)
}
