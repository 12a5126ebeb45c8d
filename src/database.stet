// The tables, and how people's accounts are kept.
//
// The steps below are a history, in which some undo others. This is what they come to today. Under
// each table are its rules in force, and a test compares their names with the database's. The
// library keeps accounts, sessions and keys in tables of its own, whose names begin with st_.
//
// `workstation` has a unique name.
//
// `port` has a rated port's trust level, and who last set it. An unrated port has no row.
//
// `rule` is a class on one level's allowlist. A level has at most one in force for each class.
// - rule_is_only_removed: it can be marked as removed, once, and not otherwise changed.
//
// `sighting` is one device on one port, with its standing decision and that decision's status.
// - sighting_keeps_its_identity: its workstation, port and device never change.
// - sighting_never_goes_back: its standing decision is never replaced by an older one.
//
// `report` has each `report_id` that a sighting has been reported with, once.
//
// `ruling` is an approval or a denial of a sighting, which has at most one in force.
// - approval_needs_a_serial: a device that has no serial can only be denied.
// - ruling_is_only_withdrawn: it can be marked as withdrawn, once, and not otherwise changed.
// - ruling_is_recorded_at_once: it's in force exactly while its sighting's latest decision names it
//   or records it as outranked.
//
// `block` shuts out a serial or a whole model. At most one is in force for each.
// - block_is_only_lifted: it can be marked as lifted, once, and not otherwise changed.
// - block_is_never_deleted
// - block_takes_effect_at_once: a new one leaves every sighting that it covers denied.
//
// `decision` is about one sighting. A waiting one names nothing, and any other names exactly one
// rule, ruling of that sighting, or block. One that names a block is a denial, and only such a
// decision records a ruling as outranked.
// - decision_has_its_ports_trust: a new one has its port's level.
// - decision_has_a_rule_in_force: a new one that names a rule admits, and that rule is in force
//   for its class and level.
// - decision_stands_and_follows_its_basis: a new one becomes its sighting's standing decision. It
//   names the oldest block in force that covers the device, or else follows any ruling in force.
// - decision_is_never_changed
// - decision_is_never_deleted
import server/api_keys_sql
import server/db
import server/db_rules
import server/members
import server/members_sql
import server/session_sql

pub const accounts: members_sql.Accounts = members_sql.Accounts {
  options: members.Options { lifetime: 12h, idle_timeout: 12h },
}

pub type Migrations {}

// At startup the server runs any of these that it hasn't run before. To change a table, add a step
// at the end, and never edit one that has run. Then bring the summary above up to date.
pub Migrations is db.Schema {
  steps = [
    db.app_id("3cb0e9fa97d15fd3"),
    members_sql.create_table,
    session_sql.create_table,
    db.step(
      "create_workstation",
      """
        create type trust as enum ('untrusted', 'limited', 'trusted');
        create table workstation (id bigserial primary key, name text not null unique);
        create table port (
          workstation_id bigint not null references workstation,
          name text not null,
          trust trust not null,
          set_by text not null references st_member,
          set_at timestamptz not null,
          primary key (workstation_id, name))
        """,
    ),
    api_keys_sql.create_table,
    db.step(
      "create_rule",
      """
        create table rule (
          id bigserial primary key,
          trust trust not null,
          class text not null,
          added_by text not null references st_member,
          added_at timestamptz not null default now(),
          removed_by text references st_member,
          removed_at timestamptz,
          check ((removed_by is null) = (removed_at is null)));
        create unique index rule_in_force on rule (trust, class) where removed_at is null
        """,
    ),
    db_rules.on_update(
      "rule_is_only_removed",
      "rule",
      """
        old.removed_at is null and new.trust = old.trust and new.class = old.class
          and new.added_by = old.added_by and new.added_at = old.added_at
        """,
    ),
    db.step(
      "create_sighting",
      """
        create type status as enum ('admitted', 'denied', 'waiting');
        create table sighting (
          id bigserial primary key,
          workstation_id bigint not null references workstation,
          port text not null,
          class text not null,
          vendor bigint not null,
          model bigint not null,
          serial text not null,
          reported_at timestamptz not null default now(),
          decision_id bigint,
          status status not null default 'waiting',
          unique (workstation_id, port, class, vendor, model, serial),
          check (decision_id is not null or status = 'waiting'));
        create index sighting_by_workstation on sighting (workstation_id, id)
        """,
    ),
    // add_decision_block adds two columns to this, and replaces names_one_basis.
    db.step(
      "create_decision",
      """
        create table decision (
          id bigserial primary key,
          sighting_id bigint not null references sighting,
          status status not null,
          rule_id bigint references rule,
          ruling_id bigint,
          trust trust not null,
          trust_set_by text references st_member,
          made_at timestamptz not null default now(),
          unique (sighting_id, id, status),
          constraint names_one_basis
            check (num_nonnulls(rule_id, ruling_id) = case status when 'waiting' then 0 else 1 end));
        alter table sighting add foreign key (id, decision_id, status)
          references decision (sighting_id, id, status)
        """,
    ),
    // These check each decision against the stored rows, apart from the code that made it.
    db_rules.on_insert(
      "decision_has_its_ports_trust",
      "decision",
      """
        new.trust = coalesce(
          (select port.trust from sighting
            join port on port.workstation_id = sighting.workstation_id and port.name = sighting.port
            where sighting.id = new.sighting_id),
          'untrusted')
        """,
    ),
    db_rules.on_insert(
      "decision_has_a_rule_in_force",
      "decision",
      """
        new.rule_id is null or (new.status = 'admitted' and exists (
          select 1 from rule join sighting on sighting.class = rule.class
          where rule.id = new.rule_id and sighting.id = new.sighting_id
            and rule.trust = new.trust and rule.removed_at is null))
        """,
    ),
    db_rules.on_update("decision_is_never_changed", "decision", "false"),
    db_rules.on_delete("decision_is_never_deleted", "decision", "false"),
    // The foreign key from decision keeps a ruling from being used for another device or port.
    db.step(
      "create_ruling",
      """
        create type verdict as enum ('approved', 'denied');
        create table ruling (
          id bigserial primary key,
          sighting_id bigint not null references sighting,
          verdict verdict not null,
          made_by text not null references st_member,
          made_at timestamptz not null default now(),
          withdrawn_by text references st_member,
          withdrawn_at timestamptz,
          unique (sighting_id, id),
          check ((withdrawn_by is null) = (withdrawn_at is null)));
        create unique index ruling_in_force on ruling (sighting_id) where withdrawn_at is null;
        alter table decision add foreign key (sighting_id, ruling_id)
          references ruling (sighting_id, id);
        create index sighting_waiting on sighting (id) where status = 'waiting'
        """,
    ),
    // Dropped below. decision_stands_and_follows_its_basis does its job today.
    db_rules.on_insert(
      "decision_has_a_ruling_in_force",
      "decision",
      """
        new.ruling_id is null or exists (
          select 1 from ruling
          where ruling.id = new.ruling_id and ruling.withdrawn_at is null
            and (ruling.verdict = 'approved') = (new.status = 'admitted'))
        """,
    ),
    db_rules.on_update(
      "ruling_is_only_withdrawn",
      "ruling",
      """
        old.withdrawn_at is null and new.sighting_id = old.sighting_id
          and new.verdict = old.verdict and new.made_by = old.made_by and new.made_at = old.made_at
        """,
    ),
    db.step(
      "index_for_audit",
      """
        create index sighting_by_serial on sighting (serial);
        create index decision_by_rule on decision (rule_id, id) where rule_id is not null
        """,
    ),
    // Decisions and rulings name a device and a port by their sighting.
    db_rules.on_update(
      "sighting_keeps_its_identity",
      "sighting",
      """
        new.workstation_id = old.workstation_id and new.port = old.port and new.class = old.class
          and new.vendor = old.vendor and new.model = old.model and new.serial = old.serial
        """,
    ),
    // Agents are told a sighting's standing decision, and an older one's rule or approval may have
    // gone. This rule and decision_stands_and_follows_its_basis keep it the latest.
    db_rules.on_update(
      "sighting_never_goes_back",
      "sighting",
      "(old.decision_id is null or new.decision_id >= old.decision_id)",
    ),
    // Dropped below, since it knew nothing of blocks. decision_stands_and_follows_its_basis does
    // its job today.
    db_rules.on_insert(
      "decision_stands_and_follows_its_ruling",
      "decision",
      """
        exists (
          select 1 from sighting
          left join ruling on ruling.sighting_id = sighting.id and ruling.withdrawn_at is null
          where sighting.id = new.sighting_id and sighting.decision_id = new.id
            and ruling.id is not distinct from new.ruling_id
            and (ruling.id is null or (ruling.verdict = 'approved') = (new.status = 'admitted')))
        """,
    ),
    db_rules.drop("decision_has_a_ruling_in_force"),
    // Dropped below, since a ruling stays in force beneath a block. ruling_is_recorded_at_once does
    // its job today.
    db_rules.always(
      "ruling_takes_effect_at_once",
      "ruling",
      """
        (withdrawn_at is null) = (ruling.id is not distinct from (
          select ruling_id from decision where decision.sighting_id = ruling.sighting_id
          order by decision.id desc limit 1))
        """,
    ),
    // Date every record by clock_timestamp(). now() is when its transaction began, which can be
    // before a change that it goes on to read. The rules on decision make a decision take turns
    // with any change that it depends on, so these times have the order in which things took
    // effect.
    db.step(
      "date_rule_when_written",
      "alter table rule alter added_at set default clock_timestamp()",
    ).ignorable(),
    db.step(
      "date_sighting_when_written",
      "alter table sighting alter reported_at set default clock_timestamp()",
    ).ignorable(),
    db.step(
      "date_decision_when_written",
      "alter table decision alter made_at set default clock_timestamp()",
    ).ignorable(),
    db.step(
      "date_ruling_when_written",
      "alter table ruling alter made_at set default clock_timestamp()",
    ).ignorable(),
    db.step(
      "index_decision_by_status",
      "create index concurrently if not exists decision_by_status on decision (status, id)",
    ),
    // Dropped below. The index decision_under_ruling does its job today.
    db.step(
      "index_decision_with_ruling",
      """
        create index concurrently if not exists decision_with_ruling on decision (sighting_id, id)
          where ruling_id is not null
        """,
    ),
    // This isn't ignorable, since an older build can't read a sighting that has no serial.
    db_rules.on_insert(
      "approval_needs_a_serial",
      "ruling",
      """
        new.verdict = 'denied'
          or exists (select 1 from sighting where sighting.id = new.sighting_id and serial <> '')
        """,
    ),
    db.step(
      "index_sighting_by_model",
      "create index concurrently if not exists sighting_by_model on sighting (vendor, model, id)",
    ),
    // A block whose serial is null covers the whole model.
    db.step(
      "create_block",
      """
        create table block (
          id bigserial primary key,
          vendor bigint not null,
          model bigint not null,
          serial text,
          reason text not null,
          made_by text not null references st_member,
          made_at timestamptz not null default clock_timestamp(),
          lifted_by text references st_member,
          lifted_at timestamptz,
          lift_reason text,
          check (num_nonnulls(lifted_by, lifted_at, lift_reason) in (0, 3)));
        create unique index block_of_unit on block (vendor, model, serial)
          where serial is not null and lifted_at is null;
        create unique index block_of_model on block (vendor, model)
          where serial is null and lifted_at is null
        """,
    ),
    db_rules.on_update(
      "block_is_only_lifted",
      "block",
      """
        old.lifted_at is null and new.id = old.id and new.vendor = old.vendor
          and new.model = old.model and new.serial is not distinct from old.serial
          and new.reason = old.reason and new.made_by = old.made_by and new.made_at = old.made_at
        """,
    ),
    db_rules.on_delete("block_is_never_deleted", "block", "false"),
    db.step(
      "add_decision_block",
      """
        alter table decision
          add column block_id bigint,
          add column outranked_ruling_id bigint,
          add constraint names_a_block foreign key (block_id) references block not valid,
          add constraint outranks_its_own_ruling foreign key (sighting_id, outranked_ruling_id)
            references ruling (sighting_id, id) not valid,
          drop constraint names_one_basis,
          add constraint names_one_basis
            check (num_nonnulls(rule_id, ruling_id, block_id) = case status when 'waiting' then 0 else 1 end)
            not valid,
          add constraint only_a_block_outranks
            check (case when block_id is null then outranked_ruling_id is null else status = 'denied' end)
            not valid
        """,
    ),
    db.step(
      "validate_decision_block",
      """
        alter table decision
          validate constraint names_a_block, validate constraint outranks_its_own_ruling,
          validate constraint names_one_basis, validate constraint only_a_block_outranks
        """,
    ),
    // A new decision stands, and names the oldest block that covers its device. It follows its
    // sighting's ruling if there's no block, and otherwise records that as outranked. So no rule
    // can admit a device that's denied. It's one rule, since each that reads a table slows a
    // report.
    db_rules.on_insert(
      "decision_stands_and_follows_its_basis",
      "decision",
      """
        exists (
          select 1 from sighting
          left join ruling on ruling.sighting_id = sighting.id and ruling.withdrawn_at is null
          left join block of_unit on of_unit.vendor = sighting.vendor and of_unit.model = sighting.model
            and of_unit.serial = sighting.serial and of_unit.lifted_at is null
          left join block of_model on of_model.vendor = sighting.vendor and of_model.model = sighting.model
            and of_model.serial is null and of_model.lifted_at is null
          where sighting.id = new.sighting_id and sighting.decision_id = new.id
            and least(of_unit.id, of_model.id) is not distinct from new.block_id
            and ruling.id is not distinct from coalesce(new.ruling_id, new.outranked_ruling_id)
            and (new.ruling_id is null or (ruling.verdict = 'approved') = (new.status = 'admitted')))
        """,
    ),
    db_rules.drop("decision_stands_and_follows_its_ruling"),
    // A ruling is in force exactly while its sighting's latest decision names or outranks it.
    db_rules.always(
      "ruling_is_recorded_at_once",
      "ruling",
      """
        (withdrawn_at is null) = (ruling.id is not distinct from (
          select coalesce(ruling_id, outranked_ruling_id) from decision
          where decision.sighting_id = ruling.sighting_id order by decision.id desc limit 1))
        """,
    ),
    db_rules.drop("ruling_takes_effect_at_once"),
    db_rules.on_insert(
      "block_takes_effect_at_once",
      "block",
      """
        not exists (
          select 1 from sighting
          where sighting.vendor = new.vendor and sighting.model = new.model
            and (new.serial is null or sighting.serial = new.serial) and sighting.status <> 'denied')
        """,
    ),
    db.step(
      "index_decision_by_block",
      """
        create index concurrently if not exists decision_by_block on decision (block_id, id)
          where block_id is not null
        """,
    ),
    db.step(
      "index_decision_under_ruling",
      """
        create index concurrently if not exists decision_under_ruling on decision (sighting_id, id)
          where coalesce(ruling_id, outranked_ruling_id) is not null
        """,
    ),
    db.step("drop_decision_with_ruling", "drop index concurrently if exists decision_with_ruling"),
    // The reports that came with an id. One only has to be new for its device and port.
    db.step(
      "create_report",
      """
        create table report (
          sighting_id bigint not null references sighting,
          report_id text not null,
          primary key (sighting_id, report_id))
        """,
    ),
  ]
}
