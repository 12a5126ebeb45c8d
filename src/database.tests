// These go around the server, to see that the database itself refuses a false record.
import sql
import server/db
import server/scenarios
import server/test_db
import ./access { Blocks, Sightings }
import ./lab { plug_in, with_lab }

with scenarios

// Sighting 1 is a drive on the trusted port, which rule 1 admits. Sighting 2 is that drive on an
// untrusted port, where ruling 1 was withdrawn and ruling 2 denies it. Ruling 3 approves sighting
// 3, a camera on the trusted port. Rule 2 allowed cameras there, and has been removed.
fn with_history(scene: fn()) {
  with_lab(bench => {
    bench.allow("trusted", "storage")
    bench.allow("trusted", "camera")
    _ = bench.root.delete("/allowlists/trusted/camera")
    _ = plug_in(bench.agent, "front")
    _ = plug_in(bench.agent, "back")
    _ = plug_in(bench.agent, "front", "camera")
    for path in ["/queue/2/approve", "/rulings/1/withdraw", "/queue/2/deny", "/queue/3/approve"] {
      expect bench.olga.post(path, "").status() == 200
    }

    scene()
  })
}

const stands_and_follows = "decision_stands_and_follows_its_basis"

// Sends the statements in one transaction. Returns "saved", or the name of the rule or constraint
// that refused them, so that one check can't hide the loss of another.
fn outcome(statements: [sql.Statement]) -> Text {
  with db.Pool = db.new_pool(), db.Db = test_db.of_scene() {
    db.transaction(tx => for statement in statements { tx.execute(statement) }) catch e {
      return "{e.detail()}".cut_last(' ').1?.trim_suffix(")") else "{e.detail()}"
    }
  }

  "saved"
}

fn add_decision(
  sighting_id: Int,
  trust: Str,
  status: Str,
  rule_id: Int?,
  ruling_id: Int?,
) -> sql.Statement {
  """
    insert into decision (sighting_id, trust, status, rule_id, ruling_id)
    values ({sighting_id}, {trust}::trust, {status}::status, {rule_id}, {ruling_id})
    """
}

fn stand_by_latest(sighting_id: Int) -> sql.Statement {
  """
    update sighting set (decision_id, status) =
      (select id, status from decision where sighting_id = {sighting_id} order by id desc limit 1)
    where id = {sighting_id}
    """
}

// Tries to add a decision and make it the standing one, as the server does.
fn record(sighting_id: Int, trust: Str, status: Str, rule_id: Int?, ruling_id: Int?) -> Text {
  outcome([
    add_decision(sighting_id, trust, status, rule_id, ruling_id),
    stand_by_latest(sighting_id),
  ])
}

const source: [u8] = embed "database.stet"

test "the summary in database.stet names just the rules that are in force" {
  summarized = source.utf8_lossy().lines().filter_map(line => {
    line.strip_prefix("// - ").map(entry => "{entry.cut(':').0}")
  })

  with_lab(_ => {
    // The library gives each rule some numbered triggers.
    in_force = test_db.rows("""
      select distinct substring(tgname from '^st_rule_(.*)_[0-9]+$') from pg_trigger
      where not tgisinternal
      """)
    expect Set.of(in_force.filter_map(row => row[0])) == Set.of(summarized)
  })
}

test "an admission is saved only with one rule or approval that covers it" {
  with_history(() => {
    expect record(1, "trusted", "admitted", 1, none) == "saved"
    expect record(3, "trusted", "admitted", none, 3) == "saved"
    expect record(2, "untrusted", "denied", none, 2) == "saved"

    expect record(1, "trusted", "admitted", none, none) == "names_one_basis"
    expect record(3, "trusted", "admitted", 1, 3) == "names_one_basis"
    expect record(2, "trusted", "admitted", 1, none) == "decision_has_its_ports_trust"

    // Another level's rule, another class's, and one that has been removed
    expect record(2, "untrusted", "admitted", 1, none) == "decision_has_a_rule_in_force"
    expect record(3, "trusted", "admitted", 1, none) == "decision_has_a_rule_in_force"
    expect record(3, "trusted", "admitted", 2, none) == "decision_has_a_rule_in_force"

    // Another sighting's approval, a withdrawn one, and a denial
    expect record(1, "trusted", "admitted", none, 3) == "decision_sighting_id_ruling_id_fkey"
    expect record(2, "untrusted", "admitted", none, 1) == stands_and_follows
    expect record(2, "untrusted", "admitted", none, 2) == stands_and_follows
  })
}

test "what a decision rests on can't be rewritten" {
  with_history(() => {
    expect outcome(["update sighting set reported_at = now()"]) == "saved"

    expect outcome(["update sighting set status = 'admitted' where id = 2"])
      == "sighting_id_decision_id_status_fkey"

    changes: [sql.Fragment<Sightings>] = [
      "port = 'side'", "class = 'hub'", "vendor = 8", "model = 8", "serial = 'S2'",
    ]
    for change in changes {
      expect outcome(["update sighting set {change} where id = 3"]) == "sighting_keeps_its_identity"
    }

    expect outcome(["update decision set made_at = now()"]) == "decision_is_never_changed"
    expect outcome(["delete from decision where id = 2"]) == "decision_is_never_deleted"
    expect outcome(["update rule set class = 'hub' where id = 1"]) == "rule_is_only_removed"
    expect outcome(["update rule set removed_by = null, removed_at = null"])
      == "rule_is_only_removed"
    expect outcome(["delete from rule where id = 1"]) == "decision_rule_id_fkey"
    expect outcome(["update ruling set verdict = 'approved' where id = 2"])
      == "ruling_is_only_withdrawn"
    expect outcome(["delete from ruling where id = 1"]) == "decision_sighting_id_ruling_id_fkey"
  })
}

test "a sighting can only stand by its latest decision" {
  with_history(() => {
    // Decision 4 admitted sighting 2, by the approval that has since been withdrawn.
    expect outcome(["update sighting set decision_id = 4, status = 'admitted' where id = 2"])
      == "sighting_never_goes_back"

    // Decision 1 admitted sighting 1, by a rule that now goes.
    expect outcome(["update rule set removed_by = added_by, removed_at = now() where id = 1"])
      == "saved"
    expect outcome([add_decision(1, "trusted", "waiting", none, none)]) == stands_and_follows
    expect record(1, "trusted", "waiting", none, none) == "saved"
    expect outcome(["update sighting set decision_id = 1, status = 'admitted' where id = 1"])
      == "sighting_never_goes_back"

    // Nor can a decision be slipped in behind the standing one.
    backdated: sql.Statement =
      "insert into decision (id, sighting_id, trust, status) values (0, 1, 'trusted', 'waiting')"
    expect outcome([backdated]) == stands_and_follows

    // With no decision, it would be missing from both the queue and its agent's polls.
    expect outcome(["update sighting set decision_id = null where id = 1"])
      == "sighting_never_goes_back"
  })
}

test "no rule admits a device that has a ruling in force" {
  with_history(() => {
    // Rule 3 covers the drive that's denied, and rule 4 the camera that's approved.
    add_rules: sql.Statement = """
      insert into rule (trust, class, added_by)
      select 'untrusted'::trust, 'storage', added_by from rule where id = 1
      union all select 'trusted', 'camera', added_by from rule where id = 1
      """
    expect outcome([add_rules]) == "saved"

    expect record(2, "untrusted", "admitted", 3, none) == stands_and_follows
    expect record(2, "untrusted", "waiting", none, none) == stands_and_follows
    expect record(3, "trusted", "admitted", 4, none) == stands_and_follows

    // Auditors would see this admission, though it never stands.
    admit = add_decision(2, "untrusted", "admitted", 3, none)
    deny = add_decision(2, "untrusted", "denied", none, 2)
    expect outcome([admit, deny, stand_by_latest(2)]) == stands_and_follows

    expect outcome([withdraw(2), admit, stand_by_latest(2)]) == "saved"
  })
}

fn withdraw(ruling_id: Int) -> sql.Statement {
  "update ruling set withdrawn_by = made_by, withdrawn_at = now() where id = {ruling_id}"
}

test "a ruling or its withdrawal is saved only with the decision that it leads to" {
  with_history(() => {
    expect outcome([withdraw(3)]) == "ruling_is_recorded_at_once"
    wait_again = add_decision(3, "trusted", "waiting", none, none)
    expect outcome([withdraw(3), wait_again, stand_by_latest(3)]) == "saved"

    deny_the_admitted: sql.Statement = """
      insert into ruling (id, sighting_id, verdict, made_by)
      select 9, 1, 'denied', made_by from ruling where id = 2
      """
    expect outcome([deny_the_admitted]) == "ruling_is_recorded_at_once"
    denied = add_decision(1, "trusted", "denied", none, 9)
    expect outcome([deny_the_admitted, denied, stand_by_latest(1)]) == "saved"
  })
}

test "a device that has no serial can't be given an approval" {
  (verdict, status, expected) =
    each(("approved", "admitted", "approval_needs_a_serial"), ("denied", "denied", "saved"))
  with_lab(bench => {
    _ = plug_in(bench.agent, "front", serial: "")
    rule_on_it: sql.Statement = """
      insert into ruling (sighting_id, verdict, made_by)
      select 1, {verdict}::verdict, id from st_member limit 1
      """
    decision = add_decision(1, "trusted", status, none, 1)
    expect outcome([rule_on_it, decision, stand_by_latest(1)]) == expected
  })
}

test "a report's id is saved only once for each sighting" {
  with_history(() => {
    expect outcome(["insert into report values (1, 'r1'), (1, 'r2'), (2, 'r1')"]) == "saved"
    expect outcome(["insert into report values (1, 'r1')"]) == "report_pkey"
  })
}

// ## Blocks

fn add_block(id: Int, model: Int, serial: Str?) -> sql.Statement {
  """
    insert into block (id, vendor, model, serial, reason, made_by)
    select {id}, 7, {model}, {serial}, 'malware', id from st_member where name = 'olga'
    """
}

fn lift(id: Int) -> sql.Statement {
  "update block set lifted_by = made_by, lifted_at = now(), lift_reason = 'patched' where id = {id}"
}

fn add_blocked(
  sighting_id: Int,
  block_id: Int?,
  outranked_ruling_id: Int?,
  status: Str = "denied",
) -> sql.Statement {
  trust = if sighting_id == 2 { "untrusted" } else { "trusted" }
  """
    insert into decision (sighting_id, trust, status, block_id, outranked_ruling_id)
    values ({sighting_id}, {trust}::trust, {status}::status, {block_id}, {outranked_ruling_id})
    """
}

// Block 1 is on the serial that all three sightings have.
fn block_all() -> List<sql.Statement> {
  var statements: List<sql.Statement> = [add_block(1, 9, "S1")]
  statements.append([add_blocked(1, 1, none), add_blocked(2, 1, 2), add_blocked(3, 1, 3)])
  for id in 1..=3 { statements.push(stand_by_latest(id)) }
  statements
}

test "a block is saved only if it leaves every device that it covers denied" {
  with_history(() => {
    expect outcome([add_block(1, 9, each(some("S1"), none))]) == "block_takes_effect_at_once"
    expect outcome([add_block(1, 9, "S1"), add_blocked(1, 1, none), stand_by_latest(1)])
      == "block_takes_effect_at_once"
    expect outcome([add_block(2, 9, "s1"), add_block(3, 9, ""), add_block(4, 8, none)]) == "saved"
    expect outcome(block_all()) == "saved"
  })
}

test "a decision names the oldest block in force that covers it, and nothing else" {
  with_history(() => {
    expect outcome(block_all() + [add_block(2, 9, none), add_block(3, 8, none)]) == "saved"

    expect record(1, "trusted", "admitted", 1, none) == stands_and_follows
    expect record(1, "trusted", "waiting", none, none) == stands_and_follows
    expect record(3, "trusted", "admitted", none, 3) == stands_and_follows
    expect record(2, "untrusted", "denied", none, 2) == stands_and_follows
    expect outcome([add_blocked(1, 1, none, "admitted")]) == "only_a_block_outranks"
    expect outcome([add_blocked(3, none, 3, "waiting")]) == "only_a_block_outranks"

    // A newer block, another model's, and one that has been lifted
    for id in [2, 3] {
      expect outcome([add_blocked(1, id, none), stand_by_latest(1)]) == stands_and_follows
    }

    expect outcome([lift(1), add_blocked(1, 1, none), stand_by_latest(1)]) == stands_and_follows
    expect outcome([lift(1), add_blocked(1, 2, none), stand_by_latest(1)]) == "saved"
  })
}

test "beneath a block, a withdrawal is still saved only with its decision" {
  with_history(() => {
    expect outcome(block_all()) == "saved"
    expect outcome([withdraw(3)]) == "ruling_is_recorded_at_once"
    expect outcome([withdraw(3), add_blocked(3, 1, none), stand_by_latest(3)]) == "saved"
  })
}

test "a block's record can only be lifted, and only once" {
  with_history(() => {
    expect outcome([add_block(1, 8, none)]) == "saved"
    expect outcome([add_block(2, 8, none)]) == "block_of_model"
    expect outcome([add_block(2, 8, ""), add_block(3, 8, "")]) == "block_of_unit"

    changes: [sql.Fragment<Blocks>] = [
      "id = 2",
      "vendor = 8",
      "model = 7",
      "serial = ''",
      "reason = 'other'",
      "made_by = (select id from st_member where name = 'root')",
      "made_at = made_at + '1 day'",
    ]
    for change in changes {
      expect outcome(["update block set {change}"]) == "block_is_only_lifted"
    }

    expect outcome(["update block set lifted_at = now()"]) == "block_check"
    expect outcome(["delete from block"]) == "block_is_never_deleted"
    expect outcome([lift(1)]) == "saved"
    expect outcome([lift(1)]) == "block_is_only_lifted"
    expect outcome(["update block set lifted_by = null, lifted_at = null, lift_reason = null"])
      == "block_is_only_lifted"
    expect outcome(["delete from block"]) == "block_is_never_deleted"
  })
}
