// Compares the whole server with a plain model. That's written from the project's documents, in a
// world so small that steps often meet, and it shares no code or types with the server.
import json { Json }
import server/scenarios { Reply, TestClient, kill, start }
import ./lab {
  add_person, block_json, device_json, expect_conflict, lift_block, naming, new_agent,
  new_workstation, polled, send_report, signed_in, with_server,
}

with scenarios

// ## The world

type Level = untrusted | limited | trusted
type Class = storage | camera
type Admin = root | ada
type Operator = olga | otto
type ReportId = r1 | r2

// Each differs from the drive in one way.
table Gadget   | class: Class | vendor: Int | model: Int | serial: Str {
  drive        | :storage     | 7           | 9          | "S1"
  camera       | :camera      | 7           | 9          | "S1"
  other_vendor | :storage     | 8           | 9          | "S1"
  other_model  | :storage     | 7           | 8          | "S1"
  swapped      | :storage     | 9           | 7          | "S1"
  lower_case   | :storage     | 7           | 9          | "s1"
  padded       | :storage     | 7           | 9          | "S1 "
  no_serial    | :storage     | 7           | 9          | ""
}

table Socket   | workstation: Str | port: Str {
  first_front  | "first"          | "front"
  first_back   | "first"          | "back"
  second_front | "second"         | "front"
}

data Plug { socket: Socket, gadget: Gadget }

type Step =
  | report(Plug)
  | report_all_again
  | report_with_id(Plug, ReportId)
  | retry_all
  | report_and_rule(Plug, Operator, is_approval: Bool)
  | rule_on_oldest_waiting(Operator, is_approval: Bool)
  | rule_naming_each_decision(Operator, is_approval: Bool)
  | withdraw_oldest(Operator)
  | toggle_class(Admin, Level, Class)
  | rate(Admin, Socket, Level)
  | block(Operator, Gadget, is_whole_model: Bool)
  | lift(Admin, is_oldest: Bool)
  | restart

type Steps = List<Step> where it.size <= 24

// ## What replies show, apart from times

data Device is Json { class: Text, vendor: Int, model: Int, serial: Text }

data Sighting is Json {
  id: Int,
  workstation: Text,
  port: Text,
  device: Device,
  trust: Text,
  status: Text,
  decision_id: Int,
  rule_id: Int?,
  ruling_id: Int?,
  block_id: Int?,
}

data Decision is Json {
  id: Int,
  sighting_id: Int,
  workstation: Text,
  port: Text,
  device: Device,
  trust: Text,
  trust_set_by: Text?,
  status: Text,
  rule_id: Int?,
  ruling_id: Int?,
  block_id: Int?,
}

data Rule is Json { id: Int, trust: Text, class: Text, added_by: Text, removed_by: Text? }
data Ruling is Json { id: Int, verdict: Text, made_by: Text, withdrawn_by: Text? }

data RulingInForce is Json {
  id: Int,
  verdict: Text,
  made_by: Text,
  sighting_id: Int,
  workstation: Text,
  port: Text,
  device: Device,
}

data Block is Json {
  id: Int,
  vendor: Int,
  model: Int,
  serial: Text?,
  reason: Text,
  made_by: Text,
  lifted_by: Text? = none,
  lift_reason: Text? = none,
}

data Explanation is Json { decision: Decision, rule: Rule?, ruling: Ruling?, block: Block? }
data Page<T> { items: List<T>, next: Text? }

Page<T: Json> is Json

// ## The model

data Model {
  ratings: Map<Socket, (Level, Admin)> = Map(),
  rules: Map<Int, Rule> = Map(),
  rules_in_force: Map<(Level, Class), Int> = Map(),
  rulings: Map<Int, Ruling> = Map(),
  rulings_in_force: Map<Plug, Int> = Map(),  // In the order that they were made
  blocks: Map<Int, Block> = Map(),           // In the order that they were made
  sightings: Map<Plug, Sighting> = Map(),
  decisions: List<Decision> = [],
  accepted: Set<(Plug, ReportId)> = Set(),

  // The decisions that had been made when a ruling on the plug was last made or withdrawn
  outdated: Map<Plug, List<Decision>> = Map(),
}

fn Model.oldest_waiting(self) -> Plug? {
  @sightings.keys().first_where(plug => @sightings[plug].status == "waiting")
}

fn Model.blocks_in_force(self) -> List<Block> {
  @blocks.values().filter(block => block.lifted_by is none)
}

fn Model.listed_rulings(self) -> List<RulingInForce> {
  @rulings_in_force.map((plug, id) => {
    Ruling { verdict, made_by, .. } = @rulings[id]
    Sighting { id: sighting_id, workstation, port, device, .. } = @sightings[plug]
    RulingInForce { id, verdict, made_by, sighting_id, workstation, port, device }
  })
}

fn Block.covers(self, gadget: Gadget) -> Bool {
  if (@vendor, @model) != (gadget.vendor, gadget.model) { return false }
  serial = @serial else return true
  serial == gadget.serial
}

fn Model.level_of(self, socket: Socket) -> Level {
  @ratings.get(socket).map(given => given.0) else :untrusted
}

// Operators are shown each port's level now, whatever it was at the decision.
fn Model.queue(self) -> List<Sighting> {
  @sightings
    .map((plug, one) => Sighting { ..copy one, trust: @level_of(plug.socket).name })
    .filter(one => one.status == "waiting")
}

// Returns the code that a ruling is refused with, if it is. `seen` is the decision that it names.
fn Model.refusal(self, plug: Plug, is_approval: Bool, seen: Decision?) -> Text? {
  sighting = @sightings[plug]
  if sighting.status != "waiting" { return "not_waiting" }
  if is_approval and plug.gadget == :no_serial { return "no_serial" }

  decision = try seen
  is_outdated = @outdated.get(plug) is some(earlier) and earlier.has(decision)
  if decision.sighting_id != sighting.id or is_outdated { "stale" } else { none }
}

// Says whether the plug stands admitted on grounds that have gone.
fn Model.is_due_for_revoking(self, plug: Plug) -> Bool {
  rule_id = @sightings[plug].rule_id else return false
  @rules[rule_id].removed_by is not none
    or not @rules_in_force.has((@level_of(plug.socket), plug.gadget.class))
}

// Decides about the plug, and expects `reply` to show that. Only new ids come from the server.
fn Model.expect_decision(edit self, plug: Plug, reply: Reply) {
  Plug { socket, gadget } = plug
  rating = @ratings.get(socket)
  level = @level_of(socket)
  block_id = @blocks_in_force().filter(block => block.covers(gadget)).first()?.id
  ruling_id = if block_id is none { @rulings_in_force.get(plug) } else { none }
  is_settled = block_id is not none or ruling_id is not none
  rule_id = if is_settled { none } else { @rules_in_force.get((level, gadget.class)) }
  status: Text = match ruling_id {
    _ if block_id is not none => "denied"
    some(id) => if @rulings[id].verdict == "approved" { "admitted" } else { "denied" }
    none => if rule_id is none { "waiting" } else { "admitted" }
  }

  decision = Decision {
    id: reply.int_at("decision_id"),
    sighting_id: @sightings.get(plug)?.id else reply.int_at("id"),
    workstation: socket.workstation,
    port: socket.port,
    device: Device {
      class: gadget.class.name,
      vendor: gadget.vendor,
      model: gadget.model,
      serial: gadget.serial,
    },
    trust: level.name,
    trust_set_by: rating.map(given => "{given.1.name}"),
    status,
    rule_id,
    ruling_id,
    block_id,
  }

  expect json.decode<Sighting>(reply.body) == decision.as_standing()
  @sightings[plug] = decision.as_standing()
  @decisions.push(decision)
}

fn Decision.as_standing(self) -> Sighting {
  Sighting {
    id: @sighting_id,
    workstation: @workstation,
    port: @port,
    device: @device,
    trust: @trust,
    status: @status,
    decision_id: @id,
    rule_id: @rule_id,
    ruling_id: @ruling_id,
    block_id: @block_id,
  }
}

// ## Taking a step on both

data Run {
  people: Map<Text, TestClient> = Map(),
  workstation_ids: Map<Text, Int> = Map(),
  agents: Map<Text, TestClient> = Map(),
  model: Model = Model {},
}

fn Run.new() -> Run {
  var run = Run {}
  root = signed_in("root")
  for (name, role) in [
    ("ada", "admin"),
    ("olga", "operator"),
    ("otto", "operator"),
    ("audrey", "auditor"),
  ] {
    run.people[name] = add_person(root, name, role).1
  }

  for name in ["first", "second"] {
    run.workstation_ids[name] = new_workstation(root, name)
    run.agents[name] = new_agent(root, run.workstation_ids[name])
  }

  run.people["root"] = root
  run
}

fn Run.take_step(edit self, step: Step) {
  match step {
    :report(plug) => @report(plug)
    :report_all_again => for plug in @model.sightings.keys() { @report(plug) }
    :report_with_id(plug, id) => @report(plug, id)
    :retry_all => for (plug, id) in @model.accepted.keys() { @report(plug, id) }
    :report_and_rule(plug, operator, is_approval) => {
      @report(plug)
      @rule_on(plug, operator, is_approval)
    }
    :rule_on_oldest_waiting(operator, is_approval) => {
      if @model.oldest_waiting() is some(plug) { @rule_on(plug, operator, is_approval) }
    }
    // This goes from the lab's first decision to its last, so it finds where stale ones end.
    :rule_naming_each_decision(operator, is_approval) => {
      plug = @model.oldest_waiting() else return
      for seen in copy @model.decisions { @rule_on(plug, operator, is_approval, seen) }
    }
    :withdraw_oldest(operator) => {
      if @model.rulings_in_force.keys().first() is some(plug) { @withdraw(plug, operator) }
    }
    :toggle_class(admin, level, class) => @toggle_class(admin, level, class)
    :rate(admin, socket, level) => {
      path = "/workstations/{@workstation_ids[socket.workstation]}/ports/{socket.port}"
      body = json.object().put("trust", level.name).finish()
      expect @people[admin.name].put(path, body).status() == 204
      @model.ratings[socket] = (level, admin)
    }
    :block(operator, gadget, is_whole_model) => @block(operator, gadget, is_whole_model)
    :lift(admin, is_oldest) => {
      ids = @model.blocks_in_force().map(block => block.id)
      @lift(admin, (if is_oldest { ids.first() } else { ids.last() }) else return)
    }
    :restart => {
      kill()
      start([])
    }
  }
}

fn Run.report(edit self, plug: Plug, id: ReportId? = none) {
  Plug { socket, gadget } = plug
  device = device_json(gadget.class.name, gadget.vendor, gadget.model, gadget.serial)
  reply = send_report(@agents[socket.workstation], socket.port, device, id?.name)
  if id is some(given) {
    if @model.accepted.has((plug, given)) and not @model.is_due_for_revoking(plug) {
      expect json.decode<Sighting>(reply.body) == @model.sightings[plug]
      return
    }

    @model.accepted.add((plug, given))
  }

  @model.expect_decision(plug, reply)
}

fn Run.rule_on(
  edit self,
  plug: Plug,
  operator: Operator,
  is_approval: Bool,
  seen: Decision? = none,
) {
  sighting = @model.sightings[plug]
  (action, verdict) = if is_approval { ("approve", "approved") } else { ("deny", "denied") }
  body = seen.map(decision => naming(decision.id)) else ""
  reply = @people[operator.name].post("/queue/{sighting.id}/{action}", body)
  if @model.refusal(plug, is_approval, seen) is some(code) { return expect_conflict(reply, code) }

  expect reply.status() == 200
  id = reply.int_at("ruling_id")
  expect not @model.rulings.has(id)
  @model.rulings[id] = Ruling { id, verdict, made_by: operator.name, withdrawn_by: none }
  @model.rulings_in_force[plug] = id
  @model.outdated[plug] = @model.decisions
  @model.expect_decision(plug, reply)
}

fn Run.withdraw(edit self, plug: Plug, operator: Operator) {
  id = @model.rulings_in_force[plug]
  @model.rulings_in_force.retain((_, other) => other != id)
  @model.rulings[id].withdrawn_by = "{operator.name}"
  @model.outdated[plug] = @model.decisions
  @model.expect_decision(plug, @people[operator.name].post("/rulings/{id}/withdraw", ""))
}

fn Run.toggle_class(edit self, admin: Admin, level: Level, class: Class) {
  path = "/allowlists/{level.name}/{class.name}"
  if @model.rules_in_force.swap_remove((level, class)) is some(id) {
    expect @people[admin.name].delete(path).status() == 204
    @model.rules[id].removed_by = "{admin.name}"
    return
  }

  expect @people[admin.name].put(path, "").status() == 204
  [added] = listed<Rule>(@people["audrey"], "/allowlists/{level.name}")
      .filter(rule => not @model.rules.has(rule.id))
    else panic("the allowlist should have one new rule")
  id = added.id
  @model.rules[id] = Rule {
    id,
    trust: level.name,
    class: class.name,
    added_by: admin.name,
    removed_by: none,
  }

  @model.rules_in_force[(level, class)] = id
}

fn Run.block(edit self, operator: Operator, gadget: Gadget, is_whole_model: Bool) {
  (vendor, model) = (gadget.vendor, gadget.model)
  serial: Text? = if is_whole_model { none } else { "{gadget.serial}" }
  reason = "reason {@model.blocks.size}"
  reply = @people[operator.name].post("/blocks", block_json(serial, vendor, model, reason))
  is_repeat = @model.blocks_in_force().any(block => {
    block.vendor == vendor and block.model == model and block.serial == serial
  })

  if is_repeat { return expect_conflict(reply, "already_blocked") }

  block = Block { id: reply.int_at("id"), vendor, model, serial, reason, made_by: operator.name }
  expect reply.status() == 201 and json.decode<Block>(reply.body) == block
  expect not @model.blocks.has(block.id)
  @model.blocks[block.id] = block

  var revoked = 0
  for plug, sighting in copy @model.sightings {
    if not block.covers(plug.gadget) or sighting.block_id is not none { continue }
    if sighting.status == "admitted" { revoked += 1 }
    @expect_decided_again(plug)
  }

  expect reply.int_at("revoked") == revoked
}

fn Run.lift(edit self, admin: Admin, id: Int) {
  reply = lift_block(@people[admin.name], id, "lifting {id}")
  @model.blocks[id].lifted_by = "{admin.name}"
  @model.blocks[id].lift_reason = "lifting {id}"
  expect reply.status() == 200 and json.decode<Block>(reply.body) == @model.blocks[id]
  for plug, sighting in copy @model.sightings {
    if sighting.block_id == id { @expect_decided_again(plug) }
  }
}

fn Run.expect_decided_again(edit self, plug: Plug) {
  before = @model.sightings[plug]
  polled = @agents[plug.socket.workstation].get("/agent/sightings/{before.id}")
  expect polled.int_at("decision_id") != before.decision_id
  @model.expect_decision(plug, polled)
}

// ## Comparing them

// Reads every page of a list.
fn listed<T: Json + Owned>(client: TestClient, path: Str, filter: Str = "") -> List<T> {
  var items = List<T>(), after = ""
  loop {
    Page { items: more, next } =
      json.decode<Page<T>>(client.get("{path}?after={after}&{filter}").body)
    items.append(more)
    after = next else return items
  }
}

fn Run.expect_same_sightings(self) {
  sightings = @model.sightings.values()
  expect listed<Sighting>(@people["audrey"], "/sightings") == sightings
  expect listed<Sighting>(@people["audrey"], "/queue") == @model.queue()
  for name, agent in @agents {
    own = sightings.filter(one => one.workstation == name)
    expect listed<Sighting>(agent, "/agent/sightings") == own
    for one in own {
      expect json.decode<Sighting>(agent.get("/agent/sightings/{one.id}").body) == one
    }
  }
}

fn Run.expect_same_rulings(self) {
  in_force = @model.listed_rulings()
  expect listed<RulingInForce>(@people["audrey"], "/rulings") == in_force
  for operator in Operator.all {
    expect listed<RulingInForce>(@people["audrey"], "/rulings", "made_by={operator.name}")
      == in_force.filter(ruling => ruling.made_by == operator.name)
  }
}

fn Run.expect_same_history(self) {
  auditor = @people["audrey"]
  for level in Level.all {
    expect listed<Rule>(auditor, "/allowlists/{level.name}")
      == @model.rules.values().filter(rule => rule.trust == level.name and rule.removed_by is none)
  }

  expect listed<Block>(auditor, "/blocks") == @model.blocks_in_force()
  for id, block in @model.blocks {
    expect json.decode<Block>(auditor.get("/blocks/{id}").body) == block
  }

  expect listed<Decision>(auditor, "/decisions") == @model.decisions.reversed()
  for decision in @model.decisions {
    expect json.decode<Explanation>(auditor.get("/decisions/{decision.id}").body) == Explanation {
      decision,
      rule: decision.rule_id.map(id => @model.rules[id]),
      ruling: decision.ruling_id.map(id => @model.rulings[id]),
      block: decision.block_id.map(id => @model.blocks[id]),
    }
  }
}

fn expect_agreement(steps: [Step]) {
  with_server(() => {
    var run = Run()
    for step in steps {
      run.take_step(step)
      run.expect_same_sightings()
      run.expect_same_rulings()
    }

    run.take_step(:retry_all)

    // However the steps fell, each ruling and block now meets every lookalike and every other port.
    for socket in Socket.all {
      for gadget in Gadget.all { run.report(Plug { socket, gadget }) }
    }

    run.expect_same_sightings()
    run.expect_same_history()
  })
}

test "the server agrees with a plain model" (steps: Steps) {
  set_time_limit(5m)
  expect_agreement(steps)
}

// Generated steps are seldom this long a story. Each person undoes what another did.
test "the server agrees with the model as rules and rulings are replaced" {
  set_time_limit(2m)
  drive = Plug { socket: :first_front, gadget: :drive }
  camera = Plug { socket: :first_back, gadget: :camera }
  expect_agreement([
    :rate(:root, :first_front, :trusted),
    :rate(:ada, :first_back, :limited),
    :report(drive),
    :report(camera),
    :toggle_class(:root, :trusted, :storage),
    :toggle_class(:ada, :limited, :storage),
    :toggle_class(:ada, :limited, :camera),
    :rule_on_oldest_waiting(:olga, is_approval: true),
    :rule_on_oldest_waiting(:otto, is_approval: false),
    :report_all_again,
    :withdraw_oldest(:otto),
    :withdraw_oldest(:olga),
    :report_and_rule(camera, :olga, is_approval: false),
    :toggle_class(:ada, :trusted, :storage),
    :restart,
    :report_all_again,
    :toggle_class(:ada, :trusted, :storage),
    :report(drive),
    :rate(:ada, :first_front, :limited),
    :report(drive),
    :toggle_class(:root, :limited, :storage),
    :report_and_rule(drive, :otto, is_approval: true),
    :rate(:root, :second_front, :trusted),
  ])
}

test "the server agrees with the model on which decisions a ruling may name" {
  set_time_limit(2m)
  drive = Plug { socket: :first_front, gadget: :drive }
  moved = Plug { socket: :first_back, gadget: :drive }
  expect_agreement([
    :report(drive),
    :report(moved),

    // An admission by a rule comes and goes, which makes nothing stale.
    :toggle_class(:root, :untrusted, :storage),
    :report_all_again,
    :toggle_class(:root, :untrusted, :storage),
    :report_all_again,
    :rule_naming_each_decision(:olga, is_approval: true),
    :report_all_again,
    :withdraw_oldest(:otto),
    :report_all_again,
    :rule_naming_each_decision(:otto, is_approval: false),
    :rule_naming_each_decision(:otto, is_approval: true),

    // This withdrawal leaves the drive admitted by a rule, and it only waits again later.
    :toggle_class(:ada, :untrusted, :storage),
    :withdraw_oldest(:olga),
    :toggle_class(:ada, :untrusted, :storage),
    :report(drive),
    :restart,
    :rule_naming_each_decision(:olga, is_approval: true),
  ])
}

test "the queue agrees with the model as each port goes through every level" {
  set_time_limit(2m)
  var steps: List<Step> = Socket.all.map(socket => Step.report(Plug { socket, gadget: :drive }))
  for socket in Socket.all {
    for level in [Level.trusted, :untrusted, :limited] { steps.push(:rate(:root, socket, level)) }
    steps.push(:report_all_again)
  }

  expect_agreement(steps)
}

test "the server agrees with the model on a device that has no serial" {
  set_time_limit(2m)
  unit = Plug { socket: :first_front, gadget: :no_serial }
  expect_agreement([
    :report_and_rule(Plug { ..unit, gadget: :drive }, :olga, is_approval: true),
    :report_and_rule(unit, :olga, is_approval: true),
    :rule_naming_each_decision(:otto, is_approval: false),
    :withdraw_oldest(:olga),
    :withdraw_oldest(:olga),
    :rule_on_oldest_waiting(:otto, is_approval: false),
    :rule_naming_each_decision(:otto, is_approval: true),
    :toggle_class(:root, :untrusted, :storage),
    :report_and_rule(unit, :olga, is_approval: true),
    :toggle_class(:root, :untrusted, :storage),
    :restart,
    :report_and_rule(unit, :olga, is_approval: false),
  ])
}

// One batch has ports of each level, each kind of ruling, and sightings that another block keeps.
test "the server agrees with the model as blocks overlap, and things change beneath them" {
  set_time_limit(2m)
  var steps: List<Step> = [
    :rate(:root, :first_front, :trusted),
    :report_and_rule(Plug { socket: :first_back, gadget: :drive }, :olga, is_approval: true),
    :report_and_rule(Plug { socket: :second_front, gadget: :drive }, :otto, is_approval: false),
    :report_and_rule(Plug { socket: :first_back, gadget: :padded }, :olga, is_approval: true),
    :toggle_class(:root, :trusted, :storage),
  ]
  for socket in Socket.all {
    for gadget in Gadget.all { steps.push(:report(Plug { socket, gadget })) }
  }

  expect_agreement(
    steps + [
      :block(:olga, :drive, is_whole_model: false),
      :block(:otto, :camera, is_whole_model: false),
      :block(:otto, :drive, is_whole_model: true),
      :block(:olga, :no_serial, is_whole_model: false),
      :block(:olga, :other_model, is_whole_model: true),
      :lift(:ada, is_oldest: false),
      :withdraw_oldest(:otto),
      :rate(:ada, :second_front, :limited),
      :toggle_class(:ada, :limited, :camera),
      :lift(:root, is_oldest: true),
      :restart,
      :lift(:ada, is_oldest: true),
    ]
  )
}

test "the server agrees with the model on which decisions a block leaves stale" {
  set_time_limit(2m)
  drive = Plug { socket: :first_front, gadget: :drive }
  block = Step.block(:olga, :drive, is_whole_model: each(true, false))
  lift = Step.lift(:root, is_oldest: true)
  expect_agreement([
    :report(drive),
    block,
    :report_and_rule(drive, :olga, is_approval: false),
    lift,
    :rule_naming_each_decision(:olga, is_approval: false),

    // The reports on either side of this withdrawal all name the block.
    block,
    :report(drive),
    :withdraw_oldest(:otto),
    :report(drive),
    lift,
    :rule_naming_each_decision(:otto, is_approval: true),

    // This withdrawal comes after the block has gone.
    block,
    lift,
    :withdraw_oldest(:olga),
    :rule_naming_each_decision(:olga, is_approval: true),
  ])
}

test "the server agrees with the model on retries, whatever has happened since the first try" {
  set_time_limit(2m)
  drive = Plug { socket: :first_front, gadget: :drive }
  var steps: List<Step> =
    Socket.all.map(socket => { Step.report_with_id(Plug { socket, gadget: :drive }, :r1) })

  story: List<Step> = [
    :toggle_class(:root, :untrusted, :storage),
    :report_with_id(drive, :r2),
    :rule_on_oldest_waiting(:olga, is_approval: true),
    :rule_on_oldest_waiting(:otto, is_approval: false),
    :block(:olga, :drive, is_whole_model: false),
    :lift(:ada, is_oldest: true),

    // The port's new level admits the drive too, so its admission lasts until its own rule goes.
    :toggle_class(:ada, :limited, :storage),
    :rate(:root, :first_front, :limited),
    :toggle_class(:root, :untrusted, :storage),
    :restart,
    :withdraw_oldest(:otto),
    :rate(:ada, :first_front, :trusted),
  ]
  for step in story { steps.append([step, :retry_all]) }

  expect_agreement(steps)
}
