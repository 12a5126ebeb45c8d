// Who is calling, and which rows they may reach.
import json { Json }
import sql
import server/api_keys_sql
import server/auth
import server/http { SignedIn }
import server/members_sql
import server/tables
import server/verbs { NoDatabase }
import ./database

// ## Callers

// Each role may do all that the lower ones may. A rank is saved with the account, so its meaning
// can't change.
pub table Role | rank: Int {
  auditor      | 0
  operator     | 10
  admin        | 20
}

pub Role is Json

// Anyone who has an account, since every role may read what an auditor may.
pub check Auditor { pub readonly caller: SignedIn<Text> }

pub Auditor is verbs.Caller<Text> {
  checks = ["auditor"]
  role = Role.auditor.rank
  fn admit(take by: SignedIn<Text>, _given: (), edit _tx: NoDatabase) -> Auditor {
    Auditor { caller: by }
  }
}

pub check Operator { pub readonly caller: SignedIn<Text> }

pub Operator is verbs.Caller<Text> {
  checks = ["auditor", "operator"]
  role = Role.operator.rank
  fn admit(take by: SignedIn<Text>, _given: (), edit _tx: NoDatabase) -> Operator {
    Operator { caller: by }
  }
}

pub check Admin { pub readonly caller: SignedIn<Text> }

pub Admin is verbs.Caller<Text> {
  checks = ["auditor", "operator", "admin"]
  role = Role.admin.rank
  fn admit(take by: SignedIn<Text>, _given: (), edit _tx: NoDatabase) -> Admin {
    Admin { caller: by }
  }
}

// The agent of one workstation. Its key says which, and nothing that it sends can.
pub check Agent { pub readonly workstation_id: Int }

fn Agent.of_device(id: Str) -> Agent {
  Agent { workstation_id: id.to_int() else panic("a key is only made for a workstation's id") }
}

// Fails with 401 unless the caller has a workstation's key.
pub fn agent(caller: SignedIn<Text>) -> Agent { Agent.of_device(api_keys_sql.device_of(caller)) }

// A bearer token is a person's session or an agent's key.
pub fn sign_in(request: http.SignInRequest) -> auth.SignIn<Text> {
  person = members_sql.identify_caller(request, database.accounts)
  if person is not :unknown { return person }
  api_keys_sql.by_api_key(request.bearer(), members_sql.account_of)
}

// ## Tables
// A statement can't name a table. Everyone with an account may read all of them, but rows to write
// only come from a method of the caller who may.

pub type Writable<T> = sql.Writable<T, sql.Everyone>

pub fn people() -> sql.Rows<members_sql.MemberName> { members_sql.member_names() }

pub type Workstations {}
Workstations is tables.Shared { name = "workstation" }

pub fn workstations() -> sql.Rows<Workstations> { Workstations.rows().read_only() }
pub fn Admin.workstations(self) -> Writable<Workstations> { Workstations.rows() }

pub type Ports {}
Ports is tables.Shared { name = "port" }

pub fn ports() -> sql.Rows<Ports> { Ports.rows().read_only() }
pub fn Admin.ports(self) -> Writable<Ports> { Ports.rows() }

pub type Rules {}
Rules is tables.Shared { name = "rule" }

pub fn rules() -> sql.Rows<Rules> { Rules.rows().read_only() }
pub fn Admin.rules(self) -> Writable<Rules> { Rules.rows() }

pub type Sightings {}

Sightings is tables.Shared {
  name = "sighting"
  fixed = ["workstation_id", "port", "class", "vendor", "model", "serial"]
}

pub fn sightings() -> sql.Rows<Sightings> { Sightings.rows().read_only() }
pub fn Operator.sightings(self) -> Writable<Sightings> { Sightings.rows() }
pub fn Admin.sightings(self) -> Writable<Sightings> { Sightings.rows() }

pub fn Agent.sightings(self) -> Writable<Sightings> {
  Sightings.rows().restrict_to("workstation_id = {@workstation_id}")
}

pub type Reports {}

Reports is tables.OfParent {
  Parent = Sightings
  name = "report"
  parent_column = "sighting_id"
}

pub fn Agent.reports(self) -> sql.Writable<Reports, sql.Children> {
  Reports.under(@sightings().as_parents()).writable()
}

pub type Rulings {}
Rulings is tables.Shared { name = "ruling" }

pub fn rulings() -> sql.Rows<Rulings> { Rulings.rows().read_only() }
pub fn Operator.rulings(self) -> Writable<Rulings> { Rulings.rows() }

pub type Blocks {}
Blocks is tables.Shared { name = "block" }

pub fn blocks() -> sql.Rows<Blocks> { Blocks.rows().read_only() }
pub fn Operator.blocks(self) -> Writable<Blocks> { Blocks.rows() }
pub fn Admin.blocks(self) -> Writable<Blocks> { Blocks.rows() }

pub type Decisions {}
Decisions is tables.Shared { name = "decision" }

pub fn decisions() -> sql.Rows<Decisions> { Decisions.rows().read_only() }

// No caller writes a decision directly. package.stet lets only decisions.stet call this.
pub fn decisions_to_add() -> Writable<Decisions> { Decisions.rows() }
