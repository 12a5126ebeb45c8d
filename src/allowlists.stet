// The classes that each trust level admits without a person looking. Each entry is a rule. One
// that's removed is kept, since decisions name it, and adding its class again makes a new rule.
import json { Json }
import sql { Row }
import server/db { Page }
import server/http
import server/verbs { Verbs }
import ./access { Admin, Auditor }
import ./admission { Name, Trust }
import ./lists { NoFilter, Paging }
import ./turns

pub fn add_routes(edit router: http.Router<Text>) {
  router.read("GET /allowlists/:trust", list_rules)
  router.write("PUT /allowlists/:trust/:class", add_class)
  router.write("DELETE /allowlists/:trust/:class", remove_class)
}

// A rule as people are shown it.
pub data RuleRecord is Json, Row {
  id: Int,
  trust: Trust,
  class: Text,
  added_by: Text,
  added_at: Moment,
  removed_by: Text?,
  removed_at: Moment?,
}

pub fn records() -> sql.Rows<RuleRecord> {
  """
    select rule.id, trust, class, adder.name as added_by, added_at,
      remover.name as removed_by, removed_at
    from {access.rules()}
    join {access.people()} adder on adder.id = rule.added_by
    left join {access.people()} remover on remover.id = rule.removed_by
    """
}

fn list_rules(_: Auditor, trust: Trust, paging: Paging<NoFilter>) -> Page<RuleRecord> {
  db.page<RuleRecord>(
    records().where("trust = {trust} and removed_at is null"),
    "id",
    paging.page(),
  )
}

fn add_class(admin: Admin, trust: Trust, class: Name) {
  turns.transaction(tx => tx.execute("""
    insert into {admin.rules()} (trust, class, added_by) values ({trust}, {class}, {admin.caller.id})
    on conflict (trust, class) where removed_at is null do nothing
    """))
}

fn remove_class(admin: Admin, trust: Trust, class: Name) {
  turns.transaction(tx => tx.must_change("""
    update {admin.rules()} set removed_by = {admin.caller.id}, removed_at = clock_timestamp()
    where trust = {trust} and class = {class} and removed_at is null
    """))
}
