# Notes

## Open questions
- **Whose "next report" revokes an admission?** It's taken to be the next report of that device on
  that port. So a device that stays plugged in stays admitted until its agent reports it again.
  To bound that time, have agents repeat their reports. A change of a port's trust works the same way.
- **Does a denial outrank an allowlist?** The spec doesn't say. Here it does: a device that was
  denied on a port stays blocked there, even if its class is allowed later.
- **Does an approval outlast a change of its port's trust?** Here it does, since it's still that
  exact device on that exact port.

## What must always hold
1. A device is admitted only if its class is on the allowlist for its port's trust level, or an
   operator has approved that exact device on that exact port.
2. An approval never admits the device on any other port.
3. Once a class is off an allowlist, no report is admitted because of it.
4. Every admission names the one rule or approval that made it, and that record is never changed
   or lost.
5. Only operators approve or deny, and only administrators change allowlists and trust. An agent
   speaks for its own workstation alone.
