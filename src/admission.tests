const drive = Device { class: "storage", vendor: 7, model: 9, serial: "S1" }
const front = Port { workstation_id: 1, name: "front" }
const allows_drives = Rule { id: 3, trust: :trusted, class: "storage" }
const approval = Ruling { id: 5, port: front, device: drive, verdict: :approved }
const denial = Ruling { id: 6, port: front, device: drive, verdict: :denied }
const blocks_drive = Block { id: 8, vendor: 7, model: 9, serial: "S1" }
const blocks_model = Block { id: 9, vendor: 7, model: 9, serial: none }

test "a rule admits its own class at its own level" {
  expect decide(drive, front, :trusted, [], [], []) == :waiting
  expect decide(drive, front, :trusted, [allows_drives], [], []) == :allowlisted(3)
  expect decide(drive, front, each(:limited, :untrusted), [allows_drives], [], []) == :waiting
  expect decide(Device { ..drive, class: "keyboard" }, front, :trusted, [allows_drives], [], [])
    == :waiting
}

test "an approval admits that device on that port, and nothing else" {
  trust = each(Trust.all)
  expect decide(drive, front, trust, [], [approval], []) == :approved(5)

  for other in [Port { ..front, name: "back" }, Port { ..front, workstation_id: 2 }] {
    expect decide(drive, other, trust, [], [approval], []) == :waiting
  }

  for other in [
    Device { ..drive, class: "keyboard" },
    Device { ..drive, vendor: 8 },
    Device { ..drive, model: 8 },
    Device { ..drive, serial: "s1" },
  ] {
    expect decide(other, front, trust, [], [approval], []) == :waiting
  }
}

test "a denial comes before an approval, and an approval before a rule" {
  expect decide(drive, front, :trusted, [allows_drives], [approval], []) == :approved(5)
  expect decide(drive, front, :trusted, [allows_drives], [approval, denial], []) == :denied(6)
  expect decide(drive, front, :trusted, [allows_drives], [denial, approval], []) == :denied(6)
}

test "a device that has no serial is admitted by a rule, and never by an approval" {
  unit = Device { ..drive, serial: "" }
  approves_unit = Ruling { ..approval, device: unit }
  expect decide(unit, front, :trusted, [], [approves_unit, approval], []) == :waiting
  expect decide(unit, front, :trusted, [allows_drives], [approves_unit], []) == :allowlisted(3)
  expect decide(unit, front, :trusted, [allows_drives], [Ruling { ..denial, device: unit }], [])
    == :denied(6)
}

test "a block comes before everything else, and the oldest is named" {
  rulings: List<Ruling> = each([], [approval], [denial])
  rules = [allows_drives]
  expect decide(drive, front, :trusted, rules, rulings, [blocks_model]) == :blocked(9)
  expect decide(drive, front, :trusted, rules, rulings, [blocks_model, blocks_drive]) == :blocked(8)
  expect decide(drive, front, :trusted, rules, rulings, [blocks_drive, blocks_model]) == :blocked(8)
}

test "a block covers its serial or its whole model, as any class" {
  blocks_bare_units = Block { ..blocks_drive, serial: "" }
  for (device, expected) in [
    (drive, [true, true, false]),
    (Device { ..drive, class: "keyboard" }, [true, true, false]),
    (Device { ..drive, serial: "s1" }, [false, true, false]),
    (Device { ..drive, serial: "" }, [false, true, true]),
    (Device { ..drive, vendor: 8 }, [false, false, false]),
    (Device { ..drive, model: 8, serial: "" }, [false, false, false]),
  ] {
    for i, block in [blocks_drive, blocks_model, blocks_bare_units] {
      expect (decide(device, front, :trusted, [], [], [block]) is :blocked(_)) == expected[i]
    }
  }
}
