# Notes

## What must always hold
1. A device is admitted only if its class is on the allowlist for its port's trust level, or an
   operator has approved that exact device on that exact port. That's so when a block is lifted too.
   No approval admits a device on any other port, or a device that has no serial.
2. Once a class is off an allowlist, no report is admitted because of it. A device that the rule
   admitted is revoked by its next report, however busy its workstation is.
3. While a device is denied on a port, nothing admits it there. While a block is in force, no device
   that it covers stands admitted anywhere, even one that was reported or approved as the block was
   being made.
4. A block or its lifting takes effect for every sighting that it should, or for none, however many
   there are.
5. Every admission names the one rule or approval that made it. That record is never changed or lost,
   and nor is a block's, except to be lifted once.
6. A decision is dated while the rule, ruling or block that it names was in force, unless the
   database's clock is set back.
7. Only operators approve, deny or block, and only administrators change allowlists and trust or
   lift a block. An agent speaks for its own workstation alone, and sees no other's devices. It's
   never told a block's reason or who made it.
8. An agent is told the latest decision about a device on a port, and never an earlier one.
9. An approval or a denial never ignores a field of its body. One that names a decision never
   overturns a ruling or a withdrawal made after that decision.
10. Copies of one report that arrive together are saved once. A report is never taken for a retry of
    one from another workstation, or about another port or device.
11. A list never ignores a filter that has a value. The list of rulings has every ruling in force, and
    no other.

## Other rules

### Ports, devices and names
- A port is a name on one workstation. It's untrusted until an admin rates it.
- A device is its class, vendor, model and serial together. Serials are compared exactly.
- The names of classes, ports, workstations and new accounts are 1 to 64 of `a-z`, `0-9`, `_`, `-`, `.`
  and `:`. Vendor and model numbers are 0 to 4,294,967,295. A serial is up to 255 characters, with no NUL.
- A port or a class that's named `.` or `..` can't go in a path, so it can't be rated or allowed. A new
  account can't have either name.
- A report whose serial is missing or null gets 400. Devices that have no serial, and the same class,
  vendor and model, are one sighting on a port. A rule admits it as usual, and it can be denied, but
  approving it gets 409 `no_serial`.

### Reports and allowlists
- Allowlists are independent: a class that untrusted ports admit isn't thereby admitted on trusted ones.
- Adding or removing a class, or rating a port, makes no decision, and earlier ones keep the level
  that they were made at. It takes effect for a device when that's next decided, as at its next report
  on that port. Admissions don't expire, so a device that stays plugged in stays admitted until then.
- Every report that's accepted adds a decision, unless it's a retry. Idempotency keys are ignored.
- A workstation may send each copy of the server 600 reports at once, and 3,600 an hour. All of its
  keys share that allowance. Past it, a report or a retry gets 429 and stores nothing, unless its
  sighting stands at `admitted` and would now be anything else. That one is decided and saved as usual.
  One that would only be admitted by another rule gets 429.
- Everything is kept for good. Nothing trims the decisions, and a waiting device stays in the queue
  after it's unplugged.

### Rulings
- A ruling takes effect at once. It outlasts a change of its port's trust, and outranks a rule that's
  added later.
- Any operator may withdraw any ruling, and the device is decided at once as if it had never had one.
- An approval or a denial needs no body. One gets 400 if it isn't a JSON object, if it has any field
  but `decision_id`, or if that's null or anything else but a 64-bit integer.
- A ruling gets 409, and changes nothing, with the first of these codes that applies:
  1. `not_waiting`, if its device isn't waiting. So the second of two operators gets that, and so does
     one who denies a device that a rule admits, or rules on one that's blocked.
  2. `no_serial`.
  3. `stale`, if it names a decision that isn't its sighting's, or if a ruling on the sighting was made
     or withdrawn after that decision, even during a block. Reports, blocks and their lifting alone
     never make it stale.

### Blocks
- A block with a `serial` covers the devices with its vendor, model and exact serial, so one with `""`
  covers only the units that have none.
- A ruling beneath a block can be withdrawn, and the new decision names the block.
- A new block gives one decision to each sighting that it covers and that wasn't already blocked.
  Lifting one gives a decision to each sighting whose standing decision names it, by the blocks,
  rulings, rules and trust in force then. No other sighting gets one. Neither uses a workstation's
  allowance, or changes `reported_at`.
- Blocks may overlap, but one with the same vendor, model and serial (or none given) as a block in
  force gets 409 `already_blocked`. A second lift gets 409 `already_lifted`.
- The reason for a block or its lifting is 1 to 500 characters, with no NUL, and not only white space
  of any kind. It's kept as it was sent. A null or an unknown field in either body gets 400, even for
  an unknown block.

### Lists
- A list checks its caller before its parameters.
- `/rulings?made_by=` compares names exactly, even in case. A name that no account has gets 404.

### Accounts, sessions and keys
- The limits on a new account's name don't apply to `ADMIN_NAME`, or to an account that already exists.
  Nor do they stop near misses, such as `o1ga` for `olga`.
- Accounts are disabled, and never deleted. An admin can't disable their own, or change its role.
- A new account needn't change its first password, and nobody can reset one: disable the account and
  add another. To add an admin without signing in, start the server with a new `ADMIN_NAME`.
- A session lasts 12 hours. An account keeps only 20, so a further login ends the least recently used.
  That's only true to about a minute, so a use 45 seconds after a login doesn't count, and one at 65
  seconds does.
- A revoked key is no longer listed.
