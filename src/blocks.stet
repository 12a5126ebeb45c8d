// Blocks, which shut a device or a whole model out of the lab until an admin lifts them.
import error
import format { Flat }
import json { Json }
import sql { Row }
import server/db { Page, Tx }
import server/http { Created }
import server/marks
import server/row
import server/verbs { Verbs }
import ./access { Admin, Auditor, Operator }
import ./admission { Block, Serial }
import ./decisions
import ./lists { NoFilter, Paging }
import ./turns

pub fn add_routes(edit router: http.Router<Text>) {
  router.read("GET /blocks", list_blocks)
  router.read("GET /blocks/:id", show_block)

  // Their time grows with the model's sightings, so they get all that a transaction can have.
  router.with(http.Options { time_limit: 30m }, group => {
    group.write("POST /blocks", add_block)
    group.write("POST /blocks/:id/lift", lift)
  })
}

// A block as people are shown it. Agents are only told its id.
pub data BlockRecord is Json, Row {
  id: Int,
  vendor: u32,
  model: u32,
  serial: Text?,
  reason: Text,
  made_by: Text,
  made_at: Moment,
  lifted_by: Text?,
  lifted_at: Moment?,
  lift_reason: Text?,
}

pub fn records() -> sql.Rows<BlockRecord> {
  """
    select block.id, vendor, model, serial, reason, maker.name as made_by, made_at,
      lifter.name as lifted_by, lifted_at, lift_reason
    from {access.blocks()}
    join {access.people()} maker on maker.id = block.made_by
    left join {access.people()} lifter on lifter.id = block.lifted_by
    """
}

fn list_blocks(_: Auditor, paging: Paging<NoFilter>) -> Page<BlockRecord> {
  db.page<BlockRecord>(records().where("lifted_at is null"), "id", paging.page())
}

fn show_block(_: Auditor, id: Int) -> BlockRecord {
  error.found(db.find<BlockRecord>(records(), id))
}

type Reason = Text
  where it.char_count() <= 500 and not it.is_blank() and not it.has('\0'),
    "must be 1 to 500 characters, with no NUL, and not all spaces"

// A null serial is refused, since taking it for none would block the whole model.
data NewBlock { vendor: u32, model: u32, serial: Serial? = none, reason: Reason }
NewBlock is Json { null_is_none = false }

data Added is Json { block: Flat<BlockRecord>, revoked: Int }

fn add_block(operator: Operator, new: NewBlock) -> Created<Added> {
  with_decisions_paused(tx => {
    block = tx.execute_one<Block>("""
      insert into {operator.blocks()} (vendor, model, serial, reason, made_by)
      values ({new.vendor}, {new.model}, {new.serial}, {new.reason}, {operator.caller.id})
      on conflict do nothing returning *
      """)
      else fail error.conflict(code: "already_blocked")

    hit = covered_sightings(edit tx, block, blocked_by: none)
    decisions.decide_all_again(edit tx, operator.sightings(), hit.ids)
    Created(Added {
      block: Flat(row.required(tx.find<BlockRecord>(records(), block.id))),
      revoked: hit.admitted,
    })
  })
}

data Lifting is Json { reason: Reason }

fn lift(admin: Admin, id: Int, lifting: Lifting) -> BlockRecord {
  with_decisions_paused(tx => {
    block = error.found(tx.find<Block>(access.blocks(), id))
    _ = tx.execute_one<Int>("""
      update {admin.blocks()}
      set lifted_by = {admin.caller.id}, lifted_at = clock_timestamp(), lift_reason = {lifting.reason}
      where id = {id} and lifted_at is null returning id
      """)
      else fail error.conflict(code: "already_lifted")

    freed = covered_sightings(edit tx, block, blocked_by: id)
    decisions.decide_all_again(edit tx, admin.sightings(), freed.ids)
    row.required(tx.find<BlockRecord>(records(), id))
  })
}

// Runs the transaction that makes or lifts a block.
//
// A serializable one that decides thousands of sightings would lose to any report that's saved
// meanwhile. So this is at read committed, and a lock keeps what it reads true. A report that it
// held up can't see the change, but the database's rules have that one run again.
fn with_decisions_paused<R>(change: marks.Change<Tx, R>) -> R {
  turns.run(() => db.read_committed(tx => {
    pause_decisions(edit tx)
    change(edit tx)
  }))
}

// Waits for whoever is changing a sighting, a rule or a port, and holds up the rest until the
// commit. Reads go on.
fn pause_decisions(edit tx: Tx) {
  tx.execute("lock table sighting, rule, port in exclusive mode")
}

// This has only their ids, since a huge model's sightings wouldn't fit in a request's memory.
data Covered is Row { ids: List<Int>, admitted: Int }

// Finds the sightings that the block covers, and whose standing decision names `blocked_by`.
fn covered_sightings(edit tx: Tx, block: Block, blocked_by: Int?) -> Covered {
  var covered = access.sightings().where("vendor = {block.vendor} and model = {block.model}")
  if block.serial is some(serial) { covered = covered.where("serial = {serial}") }
  row.required(tx.one<Covered>("""
    select coalesce(array_agg(id order by id), array[]::bigint[]) as ids,
      count(*) filter (where status = 'admitted') as admitted
    from {covered}
    where (select decision.block_id from {access.decisions()} where decision.id = sighting.decision_id)
      is not distinct from {blocked_by}
    """))
}
