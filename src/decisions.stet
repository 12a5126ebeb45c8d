// Decides about sightings, and saves each decision as its sighting's standing one.
import server/db { Tx }
import server/row
import ./access { Sightings, Writable }
import ./grounds { NewDecision, read_grounds }
import ./history
import ./sightings { Sighting, Standing, standings }

// Decides about one of `sightings` by what's in force now, and makes that its standing decision.
// If it's for a new report, `reported_at` is saved too. A statement of its own would slow reports.
pub fn decide_again(
  edit tx: Tx,
  sightings: Writable<Sightings>,
  sighting: Sighting,
  reported_at: Moment? = none,
) -> Standing {
  claim if succeeds {
    last decide_batch(_, _, batch) returned _ and batch == [sighting]
  }

  decide_batch(edit tx, sightings, [sighting], reported_at)
  row.required(tx.find<Standing>(standings(sightings.read_only()), sighting.id))
}

// Each sighting is compared with all that's read for its batch, so a batch can't be huge.
const batch_size = 250

// Like `decide_again`, for each of those that have these ids.
pub fn decide_all_again(edit tx: Tx, sightings: Writable<Sightings>, ids: [Int]) {
  for batch_ids in ids.chunks(batch_size) {
    batch = tx.all<Sighting>("select * from {sightings} where id in ({batch_ids}) order by id")
    decide_batch(edit tx, sightings, batch, reported_at: none)
  }
}

// This takes the same few statements, however many sightings there are.
fn decide_batch(
  edit tx: Tx,
  sightings: Writable<Sightings>,
  batch: [Sighting],
  reported_at: Moment?,
) {
  // Each is decided by what this call has just read, and no call succeeds without saving them.
  claim before save(_, _, decided) {
    last read_grounds(_, asked) returned grounds
      and asked == batch
      and decided.size == batch.size
      and every i in 0..batch.size { decided[i] == grounds.decide(batch[i]) }
  }

  claim if succeeds { save returned _ }

  grounds = read_grounds(edit tx, batch)
  save(edit tx, sightings, batch.map(sighting => grounds.decide(sighting)), reported_at)
}

fn save(edit tx: Tx, sightings: Writable<Sightings>, decided: [NewDecision], reported_at: Moment?) {
  ids = decided.map(one => one.sighting_id)
  tx.execute("""
    insert into {access.decisions_to_add()}
      (sighting_id, status, rule_id, ruling_id, block_id, outranked_ruling_id, trust, trust_set_by)
    select * from unnest(
      {ids}::bigint[],
      {decided.map(one => one.outcome.status)}::status[],
      {decided.map(one => one.outcome.rule_id)}::bigint[],
      {decided.map(one => one.outcome.ruling_id)}::bigint[],
      {decided.map(one => one.outcome.block_id)}::bigint[],
      {decided.map(one => one.outranked_ruling_id)}::bigint[],
      {decided.map(one => one.port_trust.trust)}::trust[],
      {decided.map(one => one.port_trust.trust_set_by)}::text[])
    """)

  tx.must_change("""
    update {sightings}
    set reported_at = coalesce({reported_at}, reported_at), (decision_id, status) = (
      select decision.id, decision.status from {access.decisions()}
      where {history.of_sighting_newest_first} limit 1)
    where id in ({ids})
    """)
}
