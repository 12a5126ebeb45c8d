// Finds the newest decisions of some kind, without reading the whole lab's history.
//
// Given `column = value order by id desc`, Postgres walks back through every decision, hoping to
// meet enough matches soon. So each search here asks for the order of its own index, which is
// `column desc, id desc`. And it compares by `= any(array[value])`, since a plain `=` would let
// Postgres drop the column from that order. test/long_history.py counts the rows that each reads.
import sql { Row }
import ./access { Decisions, Sightings }
import ./admission { Status }

pub data DecisionId is Row { id: Int }

// Which decisions a search wants. `impossible` is for filters that rule each other out.
pub type Kind = all_kinds | with_status(Status) | by_rule(Int) | by_block(Int) | impossible

fn Kind.up_to(self, max_id: Int) -> sql.Rows<Decisions> {
  rows = access.decisions().where("id <= {max_id}")
  match self {
    :all_kinds => rows
    :with_status(status) => rows.where("status = any(array[{status}::status])")
    :by_rule(id) => rows.where("rule_id = any(array[{id}])")
    :by_block(id) => rows.where("block_id = any(array[{id}])")
    :impossible => rows.where("false")
  }
}

fn Kind.index_order(self) -> sql.Fragment<Kind> {
  match self {
    :all_kinds | :impossible => "id desc"
    :with_status(_) => "status desc, id desc"
    :by_rule(_) => "rule_id desc, id desc"
    :by_block(_) => "block_id desc, id desc"
  }
}

// The `count` newest decisions of this kind, among those up to `max_id`.
pub fn newest(kind: Kind, max_id: Int, count: Int) -> sql.Rows<DecisionId> {
  "select id from {kind.up_to(max_id)} order by {kind.index_order()} limit {count}"
}

// Like `newest`, but only about these sightings. It searches each one's own decisions.
pub fn newest_about(
  sightings: sql.Rows<Sightings>,
  kind: Kind,
  max_id: Int,
  count: Int,
) -> sql.Rows<DecisionId> {
  // Postgres takes every sighting to be average. A limit that it can't see makes it plan to stop
  // early, where it would otherwise sort all of a busy one's decisions.
  """
    select newest.id from {sightings}, lateral (
      select id from {kind.up_to(max_id)} where {of_sighting_newest_first}
      limit (select {count}::bigint)) newest
    order by newest.id desc limit {count}
    """
}

// The `where` and the order of a subquery on decisions, in a statement that has a `sighting`.
pub const of_sighting_newest_first: Sql = """
  decision.sighting_id = any(array[sighting.id]) order by decision.sighting_id desc, decision.id desc
  """

// The newest of a sighting's decisions that records a ruling, even beneath a block.
pub fn last_ruled(sighting_id: Int) -> sql.Rows<DecisionId> {
  """
    select id from {access.decisions()}
    where sighting_id = any(array[{sighting_id}]) and coalesce(ruling_id, outranked_ruling_id) is not null
    order by sighting_id desc, id desc limit 1
    """
}
