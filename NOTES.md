# Notes

## Open questions
- **Whose "next report" revokes an admission?** It's taken to be the next report of that device on
  that port. So a device that stays plugged in stays admitted until its agent reports it again.
  To bound that time, have agents repeat their reports. A change of a port's trust works the same way.
- **Does a denial outrank an allowlist?** The spec doesn't say. Here it does: a device that was
  denied on a port stays blocked there, even if its class is allowed later.
- **Does an approval outlast a change of its port's trust?** Here it does, since it's still that
  exact device on that exact port.

## What must always hold
1. A device is admitted only if its class is on the allowlist for its port's trust level, or an
   operator has approved that exact device on that exact port.
2. An approval never admits the device on any other port.
3. Once a class is off an allowlist, no report is admitted because of it.
4. Every admission names the one rule or approval that made it, and that record is never changed
   or lost.
5. Only operators approve or deny, and only administrators change allowlists and trust. An agent
   speaks for its own workstation alone, and sees no other's devices.
6. An agent is told the latest decision about a device on a port, and never an earlier one.
7. While a device is denied on a port, nothing admits it there.

## Other rules
- A port is a name on one workstation. It's untrusted until an admin rates it.
- Allowlists are independent: a class that untrusted ports admit isn't thereby admitted on trusted ones.
- A device is its class, vendor, model and serial together. Serials are compared exactly.
- The names of classes, ports and workstations are 1 to 64 of `a-z`, `0-9`, `_`, `-`, `.` and `:`.
  Vendor and model numbers are 0 to 4,294,967,295. A serial is 1 to 255 characters, with no NUL, so
  a report without one is refused.
- A ruling or its withdrawal takes effect at once. Adding a class, like removing one, takes effect
  at each device's next report.
- Only a waiting device can be ruled on, so the second of two operators gets 409. Any operator may
  withdraw any ruling, and the device is then decided as if it had never had one.
- If a device has both an approval and a rule, its admission names the approval.
- A ruling outlasts its operator's account, and a key outlasts its admin's.
- Every report adds a decision, even a repeated one. Idempotency keys are ignored.
- A workstation may send each copy of the server 600 reports at once, and 3,600 an hour. Past that
  it gets 429, and the report isn't decided.
- Accounts are disabled, and never deleted. An admin can't disable their own, or change its role.
- An admin chooses a new account's first password, and so could act as that person until they change
  it. Nobody can reset a password: disable the account and add another. To add an admin without
  signing in, start the server with a new `ADMIN_NAME`.
- A session lasts 12 hours.
