# Notes

## What must always hold
1. A device is admitted only if its class is on the allowlist for its port's trust level, or an
   operator has approved that exact device on that exact port.
2. An approval never admits the device on any other port.
3. Once a class is off an allowlist, no report is admitted because of it. A device that the rule
   admitted is revoked by its next report, however busy its workstation is.
4. Every admission names the one rule or approval that made it, and that record is never changed
   or lost.
5. Only operators approve, deny or block, and only administrators change allowlists and trust or
   lift a block. An agent speaks for its own workstation alone, and sees no other's devices. It's
   never told a block's reason or who made it.
6. An agent is told the latest decision about a device on a port, and never an earlier one.
7. While a device is denied on a port, nothing admits it there.
8. A decision is dated while the rule, ruling or block that it names was in force, unless the
   database's clock is set back.
9. A request that names a decision never overturns a ruling or a withdrawal made after that decision.
10. No approval ever admits a device that has no serial.
11. While a block is in force, no device that it covers stands admitted anywhere, even one that was
    reported or approved as the block was being made.
12. Lifting a block admits only what a rule or an approval in force admits then.
13. A block's record is never lost, and never changes except to be lifted once.
14. Copies of one report that arrive together are saved once.
15. A report is never taken for a retry of one from another workstation, or about another port or
    device.
16. A block or its lifting takes effect for every sighting that it should, or for none, however many
    there are.
17. An approval or a denial never ignores a field of its body.
18. A list never ignores a filter that has a value.
19. The list of rulings has every ruling in force, and no other.

## Other rules
- A port is a name on one workstation. It's untrusted until an admin rates it.
- Rating a port makes no decision. The queue shows the new level at once, while decisions, and what
  agents are told, keep the level at which they were decided.
- Allowlists are independent: a class that untrusted ports admit isn't thereby admitted on trusted ones.
- A device is its class, vendor, model and serial together. Serials are compared exactly.
- The names of classes, ports and workstations are 1 to 64 of `a-z`, `0-9`, `_`, `-`, `.` and `:`.
  Vendor and model numbers are 0 to 4,294,967,295. A serial is up to 255 characters, with no NUL.
- An empty serial means that the device has none, and one that's missing or null gets 400. Such
  devices with the same class, vendor and model on one port are one sighting. A rule admits it as
  usual, and it can be denied, but approving it gets 409 `no_serial`.
- `?serial=` finds the devices that have no serial. Any other empty filter filters nothing.
- A list gives 400 for a query parameter that it doesn't take, even an empty one, once the caller is
  known to be allowed. The lists of accounts and keys take none, not even `after` or `limit`.
- A route that isn't a list ignores its query, so a `decision_id` there protects nothing.
- A port or a class that's named `.` or `..` can't go in a path, so it can't be rated or allowed.
- A ruling or its withdrawal takes effect at once. Adding or removing a class, or rating a port,
  takes effect at each device's next report that's decided.
- A device's "next report" is that device's on that port, and admissions don't expire. So one that
  stays plugged in stays admitted until its agent reports it again.
- A denial outranks an allowlist, even one that gets the device's class later.
- An approval outlasts a change of its own port's trust.
- Only a waiting device can be ruled on. So the second of two operators gets 409 `not_waiting`, and
  so does one who denies a device that a rule admits, or rules on one that's blocked.
- Any operator may withdraw any ruling, and the device is then decided as if it had never had one.
- An approval or a denial that names a decision gets 409 `stale`, and changes nothing, if that isn't
  a decision of its sighting, or if a ruling on the sighting was made or withdrawn after it, even
  during a block. Reports, blocks and their lifting alone never make it stale. One that names no
  decision is never stale.
- A ruling is refused with the first that applies of `not_waiting`, `no_serial` and `stale`.
- An approval or a denial needs no body. One gets 400 if it isn't a JSON object, if it has any field
  but `decision_id`, or if that's null or anything else but a 64-bit integer.
- If a device has both an approval and a rule, its admission names the approval.
- A ruling or a block outlasts its maker's account.
- `/rulings?made_by=` compares names exactly, even in case. A name that no account has gets 404.
- A block covers the devices with its vendor, model and exact serial, of any class and on any port.
  With no `serial` it covers the whole model, and with `""` only the units that have none.
- A block outranks rules, approvals and denials. Every decision about a covered device is `denied`,
  and names the oldest block in force that covers it, and no rule or ruling.
- Rulings stay in force beneath a block. One can be withdrawn, and the new decision names the block.
- A new block gives one decision to each sighting that it covers and that wasn't already blocked.
  Lifting one gives a decision to each sighting whose standing decision names it, by the blocks,
  rulings, rules and trust in force then. No other sighting gets one.
- Blocking and lifting are each all or nothing, use no workstation's allowance, and leave
  `reported_at` alone. Each answers within 10 seconds for a model that has 5,000 sightings, and within
  three minutes for 120,000.
- The reply to a new block has `revoked` beside the block's own fields.
- Blocks may overlap, but one with the same vendor, model and serial (or none given) as a block in
  force gets 409 `already_blocked`. A second lift gets 409 `already_lifted`.
- The reason for a block or its lifting is 1 to 500 characters, with no NUL, and not only white space
  of any kind. It's kept as it was sent. A null or an unknown field in either body gets 400, even for
  an unknown block.
- Every report that's accepted adds a decision, unless it's a retry. Idempotency keys are ignored.
- A `report_id` is optional, and has the limits of a port's name. Anything else, even null, gets 400.
- A report is a retry if an earlier one that got 200 had the same workstation, port, device and
  `report_id`, by any key, at any copy of the server and however long ago. One that was saved, but
  whose reply was lost, counts as having got 200.
- A retry gets its sighting as it stands, which is the first reply unless there has been a later
  decision. It never changes `reported_at`.
- A retry is decided only if its sighting stands at `admitted`, and either the rule that it names has
  been removed or nothing admits it now. So a device that's waiting isn't admitted by a retry, even
  if its class has since been allowed.
- A workstation may send each copy of the server 600 reports at once, and 3,600 an hour. All of its
  keys share that allowance, and retries use it too. Past it, a report or a retry gets 429 and stores
  nothing, unless its sighting stands at `admitted` and would now be anything else. That one is
  decided and saved as usual. One that would only be admitted by another rule gets 429.
- Accounts are disabled, and never deleted. An admin can't disable their own, or change its role.
- Disabling an admin leaves the agents' keys that they made.
- A new account needn't change its first password.
- Nobody can reset a password: disable the account and add another. To add an admin without signing
  in, start the server with a new `ADMIN_NAME`.
- A session lasts 12 hours. An account keeps only 20, so a further login ends the least recently
  used. A session's use is only recorded about once a minute, so that order is no finer.
- A revoked key is no longer listed.
- Everything is kept for good. Nothing trims the decisions, and a waiting device stays in the queue
  after it's unplugged.
