# Notes

## What must always hold
1. A device is admitted only if its class is on the allowlist for its port's trust level, or an
   operator has approved that exact device on that exact port.
2. An approval never admits the device on any other port.
3. Once a class is off an allowlist, no report is admitted because of it. A device that the rule
   admitted is revoked by its next report, however busy its workstation is.
4. Every admission names the one rule or approval that made it, and that record is never changed
   or lost.
5. Only operators approve or deny, and only administrators change allowlists and trust. An agent
   speaks for its own workstation alone, and sees no other's devices.
6. An agent is told the latest decision about a device on a port, and never an earlier one.
7. While a device is denied on a port, nothing admits it there.
8. A decision is dated while the rule or ruling that it names was in force, unless the database's
   clock is set back.
9. A request that names a decision never overturns a ruling or a withdrawal made after that decision.
10. No approval ever admits a device that has no serial.

## Other rules
- A port is a name on one workstation. It's untrusted until an admin rates it.
- Rating a port makes no decision. The queue shows the new level at once, while decisions, and what
  agents are told, keep the level at which they were decided.
- Allowlists are independent: a class that untrusted ports admit isn't thereby admitted on trusted ones.
- A device is its class, vendor, model and serial together. Serials are compared exactly.
- The names of classes, ports and workstations are 1 to 64 of `a-z`, `0-9`, `_`, `-`, `.` and `:`.
  Vendor and model numbers are 0 to 4,294,967,295. A serial is up to 255 characters, with no NUL.
- An empty serial means that the device has none, and one that's missing or null gets 400. Such
  devices with the same class, vendor and model on one port are one sighting. A rule admits it as
  usual, and it can be denied, but approving it gets 409 `no_serial`.
- An empty `?serial=` filters nothing, so it doesn't find the devices that have none.
- A port or a class that's named `.` or `..` can't go in a path, so it can't be rated or allowed.
- A ruling or its withdrawal takes effect at once. Adding or removing a class, or rating a port,
  takes effect at each device's next report.
- A device's "next report" is that device's on that port, and admissions don't expire. So one that
  stays plugged in stays admitted until its agent reports it again.
- A denial outranks an allowlist, even one that gets the device's class later.
- An approval outlasts a change of its own port's trust.
- Only a waiting device can be ruled on. So the second of two operators gets 409 `not_waiting`, and
  so does one who denies a device that a rule admits.
- Any operator may withdraw any ruling, and the device is then decided as if it had never had one.
- An approval or a denial that names a decision gets 409 `stale`, and changes nothing, if that isn't
  a decision of its sighting, or if a ruling on the sighting was made or withdrawn after it. Reports
  alone never make it stale. One that names no decision is never stale.
- A ruling is refused with the first that applies of `not_waiting`, `no_serial` and `stale`.
- A ruling's body gets 400 if it isn't a JSON object, or if its `decision_id` is null or anything else
  but a 64-bit integer. Its other fields are ignored, so a misspelled `decision_id` names nothing.
- If a device has both an approval and a rule, its admission names the approval.
- A ruling outlasts its operator's account.
- Every report that's accepted adds a decision, even a repeated one. Idempotency keys are ignored.
- A workstation may send each copy of the server 600 reports at once, and 3,600 an hour. All of its
  keys share that allowance. Past it, a report gets 429 and stores nothing, unless its sighting
  stands at `admitted` and would now be anything else. That one is decided and saved as usual. One
  that would only be admitted by another rule gets 429.
- Accounts are disabled, and never deleted. An admin can't disable their own, or change its role.
- Disabling an admin leaves the agents' keys that they made.
- A new account needn't change its first password.
- Accounts' names may be in any script, so two can look alike.
- Nobody can reset a password: disable the account and add another. To add an admin without signing
  in, start the server with a new `ADMIN_NAME`.
- A session lasts 12 hours.
- Everything is kept for good. Nothing trims the decisions, and a waiting device stays in the queue
  after it's unplugged.
