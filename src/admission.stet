// The decision function, which says whether a device may be used on a port, and why.
must not panic

import json { Json }
import sql { Row }

pub type Trust = untrusted | limited | trusted
pub Trust is Json
pub Trust is Row

// Names have one spelling each, so that two can't look the same and differ.
const name_letters = ascii_set("abcdefghijklmnopqrstuvwxyz0123456789_-.:")

pub type Name = Text
  where 1 <= it.size <= 64 and it.skip(0, name_letters) == it.size,
    "must be 1 to 64 of a-z, 0-9, _, -, . and :"

// This is empty if the device has none.
pub type Serial = Text where it.char_count() <= 255

// Two devices are the same only if all four fields are. So a drive that comes back as a keyboard
// is another device.
pub data Device is Json, Row { class: Name, vendor: u32, model: u32, serial: Serial }

// With no serial, every unit of a model is the same device, so an approval would admit them all.
pub fn Device.can_be_approved(self) -> Bool { not @serial.is_empty() }

// Two workstations' ports are different ports, even if they have the same name.
pub data Port is Json { workstation_id: Int, name: Name }
pub Port is Row { name as "port" }

// An entry on the allowlist of one trust level.
pub data Rule is Row { id: Int, trust: Trust, class: Name }

pub type Verdict = approved | denied
pub Verdict is Json
pub Verdict is Row

// An operator's approval or denial of one device on one port.
pub data Ruling is Row { id: Int, port: Port, device: Device, verdict: Verdict }

// A ban on one device, on every port and as any class. With no serial, it's on the whole model.
pub data Block is Row { id: Int, vendor: u32, model: u32, serial: Serial? }

fn Block.covers(self, device: Device) -> Bool {
  @vendor == device.vendor
    and @model == device.model
    and (@serial is none or @serial == some(device.serial))
}

// Only the first two admit the device.
pub type Decision =
  | allowlisted(rule_id: Int)
  | approved(ruling_id: Int)
  | denied(ruling_id: Int)
  | blocked(block_id: Int)
  | waiting

// What an agent is told. It enables the device only if that's `admitted`.
pub type Status = admitted | denied | waiting
pub Status is Json
pub Status is Row

pub fn Decision.status(self) -> Status {
  match self {
    :allowlisted(_) | :approved(_) => :admitted
    :denied(_) | :blocked(_) => :denied
    :waiting => :waiting
  }
}

// Decides about a device on a port that has the level `trust`, by the rules, rulings and blocks in
// force.
//
// A block comes before a ruling, and a ruling before a rule. So an admission that names a rule
// rests on nothing else, and ends when its class is removed.
pub fn decide(
  device: Device,
  port: Port,
  trust: Trust,
  rules: [Rule],
  rulings: [Ruling],
  blocks: [Block],
) -> Decision {
  spec is_allowed = any rule in rules { rule.trust == trust and rule.class == device.class }
  spec is_approved = has_ruling(rulings, device, port, :approved) and device.serial != ""
  spec is_denied = has_ruling(rulings, device, port, :denied)
  spec is_blocked = any block in blocks { is_within(block, device) }

  claim (result.status() == :admitted)
    == ((is_allowed or is_approved) and not is_denied and not is_blocked)
  claim (result.status() == :denied) == (is_denied or is_blocked)
  claim (result is :blocked(_)) == is_blocked

  // If it has both an approval and a rule, its admission names the approval.
  claim (result is :approved(_)) == (is_approved and not is_denied and not is_blocked)

  // Whatever the rulings say, only a rule admits a device that has no serial.
  claim if device.serial == "" and result.status() == :admitted { result is :allowlisted(_) }

  // What a decision names is in force, and is about this device.
  claim match result {
    :allowlisted(id) => rules.has(Rule { id, trust, class: device.class })
    :approved(id) => rulings.has(Ruling { id, port, device, verdict: :approved })
    :denied(id) => rulings.has(Ruling { id, port, device, verdict: :denied })
    :blocked(id) => any block in blocks { block.id == id and is_within(block, device) }
    :waiting => true
  }

  // Of several blocks it names the oldest, which has the lowest id.
  claim if result is :blocked(id) {
    every block in blocks { id <= block.id or not is_within(block, device) }
  }

  if blocks.filter(block => block.covers(device)).min_by(block => block.id) is some(oldest) {
    return :blocked(oldest.id)
  }

  here = rulings.filter(ruling => ruling.port == port and ruling.device == device)
  if here.first_where(ruling => ruling.verdict == :denied) is some(denial) {
    return :denied(denial.id)
  }

  if device.can_be_approved()
      and here.first_where(ruling => ruling.verdict == :approved) is some(approval) {
    return :approved(approval.id)
  }

  rule = rules.first_where(rule => rule.trust == trust and rule.class == device.class)
    else return :waiting
  :allowlisted(rule.id)
}

// The fields are spelled out, so that the claims say what "that exact device and port" means.
spec fn has_ruling(rulings: [Ruling], device: Device, port: Port, verdict: Verdict) -> Bool {
  any ruling in rulings {
    ruling.verdict == verdict
      and ruling.port.workstation_id == port.workstation_id
      and ruling.port.name == port.name
      and ruling.device.class == device.class
      and ruling.device.vendor == device.vendor
      and ruling.device.model == device.model
      and ruling.device.serial == device.serial
  }
}

spec fn is_within(block: Block, device: Device) -> Bool {
  match block.serial {
    some(serial) =>
      (block.vendor, block.model, serial) == (device.vendor, device.model, device.serial)
    none => (block.vendor, block.model) == (device.vendor, device.model)
  }
}

// Whatever is ruled on other ports, before or after the rulings that there are, changes nothing
// here. So a device that's moved is treated as a stranger.
pub proof fn approvals_stay_on_their_port(
  device: Device,
  port: Port,
  trust: Trust,
  rules: [Rule],
  rulings: [Ruling],
  with_others: [Ruling],
  blocks: [Block],
) {
  require every ruling in rulings { with_others.has(ruling) }
  require every ruling in with_others { rulings.has(ruling) or ruling.port != port }

  claim decide(device, port, trust, rules, with_others, blocks).status()
    == decide(device, port, trust, rules, rulings, blocks).status()
}

// One approval never lets in two devices, or one device on two ports.
pub proof fn an_approval_admits_once(
  first: (Device, Port, Trust),
  second: (Device, Port, Trust),
  rules: [Rule],
  rulings: [Ruling],
  blocks: [Block],
  id: Int,
) {
  require every a in rulings {
    every b in rulings { a.id != b.id or a == b }
  }

  claim if decide(first.0, first.1, first.2, rules, rulings, blocks) == :approved(id)
      and decide(second.0, second.1, second.2, rules, rulings, blocks) == :approved(id) {
    first.0 == second.0 and first.1 == second.1
  }
}

// Once its class is off the allowlist, a device that a rule admitted goes back to the queue.
pub proof fn removing_a_class_revokes(
  device: Device,
  port: Port,
  trust: Trust,
  before: [Rule],
  after: [Rule],
  rulings: [Ruling],
  blocks: [Block],
) {
  require every rule in after { rule.trust != trust or rule.class != device.class }

  claim if decide(device, port, trust, before, rulings, blocks) is :allowlisted(_) {
    decide(device, port, trust, after, rulings, blocks) is :waiting
  }
}

// No rule or approval lets in a device that a block covers, on any port or as any class.
pub proof fn a_blocked_device_is_never_admitted(
  device: Device,
  class: Name,
  port: Port,
  trust: Trust,
  rules: [Rule],
  rulings: [Ruling],
  blocks: [Block],
) {
  require any block in blocks { is_within(block, device) }

  claim decide(Device { ..device, class }, port, trust, rules, rulings, blocks).status() == :denied
}

// Whichever blocks are made or lifted, a device that ends up admitted would be admitted if there
// had never been any, and by the same rule or approval.
pub proof fn blocks_admit_nothing(
  device: Device,
  port: Port,
  trust: Trust,
  rules: [Rule],
  rulings: [Ruling],
  blocks: [Block],
) {
  claim if decide(device, port, trust, rules, rulings, blocks).status() == :admitted {
    decide(device, port, trust, rules, rulings, blocks)
      == decide(device, port, trust, rules, rulings, [])
  }
}
