// These go around the server, to see that the database itself refuses a false record.
import sql
import server/db
import server/scenarios
import server/test_db
import ./lab { plug_in, with_lab }

with scenarios

// Sighting 1 is a drive on the trusted port, which rule 1 admits. Sighting 2 is that drive on an
// untrusted port, where ruling 1 was withdrawn and ruling 2 denies it. Ruling 3 approves sighting
// 3, a camera on the trusted port. Rule 2 allowed cameras there, and has been removed.
fn with_history(scene: fn()) {
  with_lab(bench => {
    _ = bench.allow("trusted", "storage")
    _ = bench.allow("trusted", "camera")
    _ = bench.root.delete("/allowlists/trusted/camera")
    _ = plug_in(bench.agent, "front")
    _ = plug_in(bench.agent, "back")
    _ = plug_in(bench.agent, "front", "camera")
    for path in ["/queue/2/approve", "/rulings/1/withdraw", "/queue/2/deny", "/queue/3/approve"] {
      expect bench.olga.post(path, "").status() == 200
    }

    scene()
  })
}

fn is_saved(statement: sql.Statement) -> Bool {
  with db.Pool = db.new_pool(), db.Db = test_db.of_scene() {
    db.transaction(tx => tx.execute(statement)) catch _ { return false }
  }

  true
}

fn can_record(sighting_id: Int, trust: Str, status: Str, rule_id: Int?, ruling_id: Int?) -> Bool {
  is_saved("""
    insert into decision (sighting_id, trust, status, rule_id, ruling_id)
    values ({sighting_id}, {trust}::trust, {status}::status, {rule_id}, {ruling_id})
    """)
}

test "an admission is saved only with one rule or approval that covers it" {
  with_history(() => {
    expect can_record(1, "trusted", "admitted", 1, none)
    expect can_record(3, "trusted", "admitted", none, 3)
    expect can_record(2, "untrusted", "denied", none, 2)

    expect not can_record(1, "trusted", "admitted", none, none)
    expect not can_record(2, "untrusted", "admitted", 1, none)  // another level's rule
    expect not can_record(2, "trusted", "admitted", 1, none)    // not its port's level
    expect not can_record(3, "trusted", "admitted", 1, none)    // another class's rule
    expect not can_record(3, "trusted", "admitted", 2, none)    // a removed rule
    expect not can_record(1, "trusted", "admitted", none, 3)    // another sighting's approval
    expect not can_record(2, "untrusted", "admitted", none, 1)  // a withdrawn approval
    expect not can_record(2, "untrusted", "admitted", none, 2)  // a denial
  })
}

test "what a decision rests on can't be rewritten" {
  with_history(() => {
    expect is_saved("update sighting set reported_at = now()")

    expect not is_saved("update sighting set status = 'admitted' where id = 2")
    expect not is_saved("update sighting set serial = 'S2'")
    expect not is_saved("update sighting set port = 'side' where id = 3")
    expect not is_saved("update decision set made_at = now()")
    expect not is_saved("delete from decision where id = 2")
    expect not is_saved("update rule set class = 'hub' where id = 1")
    expect not is_saved("update rule set removed_by = null, removed_at = null")
    expect not is_saved("delete from rule where id = 1")
    expect not is_saved("update ruling set verdict = 'approved' where id = 2")
    expect not is_saved("delete from ruling where id = 1")
  })
}
