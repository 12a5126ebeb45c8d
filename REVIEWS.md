# Reviews

## 2027-01-07, at 90a6f94
**No bug found.**

### What was tried
All of it ran against the built server on Postgres 15. The long histories, and the models with over
5,000 sightings, were loaded by SQL.
- Odd and largest serials through reports, searches, blocks and lifts. Malformed bodies, filters,
  cursors and account names. Strangers, an agent's key on people's routes, and a disabled admin.
- Retries: 40 copies at once to two servers, one id for other workstations, ports and devices, after
  a rule's removal, and past the allowance.
- A report, retry, approval, withdrawal, removal or rating queued behind a block or a lift, in 32
  combinations. Sixteen random callers on two servers, after which each of 13,199 decisions matched
  the blocks, rulings and rules in force at its date. Killing the server during a block saved none of it.
- Blocking and lifting 5,000 approved drives took 1.6 to 3.2 s, with up to 1,100 workstations, 5,000
  rated ports or a million decisions. Polls took under 50 ms while 100 reports waited for a block.

### For the owner to decide
Each of these was seen, and README.md or NOTES.md allows it. The ones that could hurt most are first.
1. **A removed class stays admitted until the device is reported again.** Allow `storage`, report a
   drive and remove `storage`: polls still say `admitted`. An operator can't deny that drive (409
   `not_waiting`), so only a block ends it sooner.
2. **A disabled admin's agent keys still work.** One who kept a key can go on reporting as that
   workstation. Finding their keys means reading each workstation's list.
3. **An approval ignores a loss of trust.** Approve a device on a trusted port, and rate the port
   `untrusted`: it's still admitted. If the rating comes between reading the queue and approving, the
   approval gets 200, even with the `decision_id` that the queue showed.
4. **A model with very many sightings can't be blocked.** With 20,000 it took 6 s, and with 50,000 16 s.
   With 120,000 it got 503 after 31 s, and nothing was blocked. Only 5,000 are promised, but sightings
   are kept for good, and one workstation's allowance lets it invent 120,000 in a day and a half.
5. **A retry doesn't always get the first reply, as the ticket asks.** These are NOTES.md's open
   questions, and they arise even where the status hasn't changed. Report a drive with `r1`, `r2` and
   `r1`: the third reply has the second's `decision_id` and `reported_at`. Or report it with `r1`,
   remove its class and put it back, and retry: auditors see two admissions for one plug-in.
6. **An approval that's sent again can undo a withdrawal,** if it has no `decision_id` or misspells
   it. With `{"decisionId": …}` the device was admitted again, where `decision_id` got 409 `stale`.
7. **A search can show more than was asked for, with no warning.** `/sightings?vendor=7&model=9&serial=`
   lists the whole model, though a block with `"serial": ""` hits only the units that have none.
   Unknown filters are ignored too, so `/decisions?vendor=8` lists every vendor's.

## 2027-01-07, at 2eaecc1
**No bug found.** This looked where the review above didn't, and that one's list still stands.

### What was tried
All of it ran against the built server on Postgres 15. The large labs and histories were loaded by SQL.
- Disabling or demoting an admin, or revoking a key, while their requests were half sent, waiting for
  a block, or queued 1,500 deep. Each was refused, or saved before access ended.
- Odd passwords, key labels and account ids, a change of password, and paging through 560 oddly named
  ports and classes. README.md's two examples work as written.
- 300 agents retrying at two servers, while rules, ratings, rulings and blocks changed, and then while
  database connections were cut or one server was frozen. Each of the 18,456 reports kept its id and
  its decision. The slowest took 17 s. Polls didn't wait while 2,000 reports waited for a block.
- Upgrading from three older builds while they took reports, and restoring a dump. History was kept.
  A copy from before blocks answers a blocked device's report with 500, and never admits it.
- Blocking and lifting 5,000 drives took about a second, with 32,000 rated ports, 5,000 single blocks,
  three rulings on each drive or three million decisions. Each of 273 searches of 500,000 sightings
  took under 0.2 s.

### For the owner to decide
Each of these was seen. NOTES.md allows the first six, and doesn't mention the last two. The ones that
could hurt most are first.
1. **A denial is easy to get around.** Allow `keyboard`, and deny a drive on `front`. The same vendor,
   model and serial is admitted there as a `keyboard`. Once `storage` is allowed, the drive is admitted
   on `back` too. Only a block covers every class and port.
2. **Lowering a port's trust ends no admission.** Admit a camera by a rule for `trusted`, and rate its
   port `untrusted`: polls say `admitted` until it's reported again.
3. **A disabled operator's approvals go on admitting, and no search finds them.** After a stolen
   account is shut, someone has to open each admission that names a ruling to see who made it.
4. **Raising a port's trust can shut out its keyboard.** Allow `keyboard` on `untrusted` alone, and rate
   the port `trusted`: the next report is `waiting`. With no serial, approving it gets 409 `no_serial`.
5. **Two accounts can look the same to an auditor.** With `olga` taken, an admin could add `оlga`, whose
   first letter is Cyrillic. A ruling shows only its maker's name, so that one's look like Olga's.
6. **One workstation can bury the queue.** After one reported 600 invented serials, another's drive was
   on the seventh page. They stay until each is ruled on, or their model is blocked.
7. **A revoked key leaves no record in the database.** It's gone from its workstation's list, with who
   made it and when it was last used. Decisions don't say which key sent a report, either.
8. **A session can end before its 12 hours.** Twenty later logins to the same account ended one that
   was in use. A script that logs in for each call would sign its owner out.
