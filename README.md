# Device Admission Console

An HTTP service on Postgres that decides which plugged-in devices a lab's workstations may use.
Agents report each device. If its class is on the allowlist for its port's trust level, it's
admitted, and otherwise it waits for an operator to approve or deny it on that port. An operator can
also block a device, or a whole model, across the lab. Auditors can see why each decision was made.

## Running it
Build it with `stet build`. It needs Postgres 14 or later, and makes its own tables and first admin.

    export ADMIN_NAME=root ADMIN_PASSWORD=$(openssl rand -hex 16)
    kit/bin/with-database tmp/main &

That serves http://127.0.0.1:8080 on a development database. For a real one, set `DATABASE_URL` and
run `tmp/main` itself. `HOST` and `PORT` say where it listens, and `HOSTS` lists the names that it
answers to. Several copies can share a database, but decisions are saved one at a time, so more
copies don't take more reports a second.

When an admin leaves, disable their account, and replace the agents' keys that they made, which go on
working until they're revoked. A workstation's list of keys says who made each. An account's rulings
outlast it too. If it was stolen, find them with `GET /rulings?made_by=NAME`, and withdraw them.

Once it's up, this sets up a workstation, reports a drive, approves it and asks why it's admitted:

    api() { curl -s -H "Authorization: Bearer $1" -X "$2" "127.0.0.1:8080$3" ${4:+--json "$4"}; }
    field() { python3 -c "import json, sys; print(json.load(sys.stdin)['$1'])"; }

    admin=$(curl -s 127.0.0.1:8080/login -d "name=root&password=$ADMIN_PASSWORD" | field token)
    api $admin POST /workstations '{"name": "bench-1"}'
    api $admin PUT /workstations/1/ports/front '{"trust": "trusted"}'
    api $admin PUT /allowlists/trusted/keyboard
    agent=$(api $admin POST /workstations/1/keys '{"label": "agent", "password": "'$ADMIN_PASSWORD'"}' | field key)

    drive='{"class": "storage", "vendor": 7, "model": 9, "serial": "S1"}'
    api $agent POST /agent/reports '{"port": "front", "device": '"$drive}"  # waiting
    api $admin GET /queue                                                   # decision_id is 1
    api $admin POST /queue/1/approve '{"decision_id": 1}'
    api $agent GET /agent/sightings/1                                       # admitted
    api $agent POST /agent/reports '{"port": "back", "device": '"$drive}"   # waiting
    api $admin GET /decisions/2

This blocks that drive on every port, and then lifts the block:

    api $admin GET '/sightings?vendor=7&model=9&serial=S1'  # what it would hit
    api $admin POST /blocks '{"vendor": 7, "model": 9, "serial": "S1", "reason": "malware"}'  # revoked is 1
    api $agent GET /agent/sightings/1                       # denied, with a block_id
    api $admin POST /blocks/1/lift '{"reason": "wiped and checked"}'
    api $agent GET /agent/sightings/1                       # admitted, by the same approval

## Routes
A *sighting* is one device on one port, a *rule* is one class on one allowlist, and a *ruling* is an
approval or a denial. A *block* outranks both. The trust levels are `untrusted`, `limited` and
`trusted`. A sighting's `status` is `admitted`, `denied` or `waiting`, and an agent enables the device
only if it's told `admitted`.

People send their session's token, and agents their key, as a bearer token. The roles are `auditor`,
`operator` and `admin`, and each may do all that the earlier ones may.

| Who | Route | What it takes or does |
|-|-|-|
| Anyone | `POST /login` | `name`, `password`. Returns a `token` |
| | `GET /healthz` | Says whether it's up |
| Agent | `POST /agent/reports` | `port`, `device`, whose `serial` is `""` if it has none, and optionally `report_id`. Returns the sighting, with its latest decision |
| | `GET /agent/sightings`, `/agent/sightings/:id` | Polls for its workstation's decisions |
| | `GET /agent` | Says which workstation the key is for |
| Auditor | `GET /queue` | Waiting sightings, in the order first seen, with each port's `trust` now. Filter: `workstation_id` |
| | `GET /sightings` | The whole lab's, in the order first seen, each as its agent is told it. Filters: `vendor`, `model`, `serial`, `status`, `workstation_id` |
| | `GET /decisions` | Newest first. Filters: `serial`, `workstation_id`, `sighting_id`, `rule_id`, `block_id`, `status` |
| | `GET /decisions/:id` | A decision, with its rule, ruling or block and who made that |
| | `GET /rulings` | Those in force, even beneath a block, oldest first. Filter: `made_by`, the name of an account, even a disabled one |
| | `GET /blocks`, `/blocks/:id` | The first lists those in force, oldest first. The second shows any |
| | `GET /allowlists/:trust`, `/workstations`, `/workstations/:id/ports`, `/accounts` | Lists them |
| | `POST /password`, `/logout` | The first takes `old_password`, `new_password` |
| Operator | `POST /queue/:id/approve`, `/queue/:id/deny` | Rules on a waiting sighting. Send the `decision_id` that the queue showed, so that a retry can't undo a withdrawal |
| | `POST /rulings/:id/withdraw` | Takes a ruling back |
| | `POST /blocks` | `vendor`, `model`, `reason`, and a `serial` unless it's for the whole model. Returns the block's fields and `revoked`, the number of admissions that it ended |
| Admin | `PUT`, `DELETE /allowlists/:trust/:class` | Adds or removes a class |
| | `POST /blocks/:id/lift` | `reason`. Decides again about each device that the block was denying |
| | `POST /workstations` | `name` |
| | `PUT /workstations/:id/ports/:name` | `trust` |
| | `POST /workstations/:id/keys` | `label`, and the admin's own `password`. Shows the `key` once |
| | `GET /workstations/:id/keys`, `DELETE /workstations/:id/keys/:key_id` | Lists or revokes keys |
| | `POST /accounts` | `name`, `password`, `role` |
| | `PUT /accounts/:id/role`, `POST /accounts/:id/disable`, `/accounts/:id/enable` | The first takes `role` |

A new account's name is 1 to 64 of `a-z`, `0-9`, `_`, `-`, `.` and `:`, like a port's, and can't be `.`
or `..`. That doesn't stop near misses, such as `o1ga` for `olga`. It doesn't apply to `ADMIN_NAME`,
and an existing account keeps whatever name it has.

Lists other than accounts and keys come as `items`, up to 100 at a time. Pass a page's `next` as
`?after=` for the rest. Every list gives 400 for a parameter that it doesn't take, and names that in
`field`. `serial=` finds the devices that have no serial. NOTES.md has the finer rules.

## Blocking a much-reported model
Making or lifting a block takes time in proportion to its sightings. With the server and Postgres on
one 4-core machine, and agents polling and reporting, each took:

| Sightings | Time |
|-|-|
| 5,000 | About a second |
| 120,000 | 16 to 25 seconds |
| 1,200,000, the most that's been tried | Three and a half minutes |

- **Each has 30 minutes,** including any wait for another. After that it gets 503. It's still all or
  nothing, and `GET /blocks` says which. Check there too if your client gives up first, since the
  server carries on. The sightings' ids also have to fit in a request's 256 MiB, as some millions do.
- **The whole lab's reports wait for it,** and so do rulings and changes to allowlists or trust. One
  that has waited 30 seconds gets 503, and can be sent again.
- **Polls, searches and logins don't wait,** as long as `SQL_POOL`, which is each copy's number of
  connections to the database, is at least 4. It's 16 by default.

## Sending a report again
If you're writing an agent, give each report a `report_id`, so that it counts once however often
it's sent:

    {"port": "front", "device": {…}, "report_id": "0b9f6c1e-7d52-4a38-9c41-5e2f8a6d3b70"}

- **Make up a new one each time that something is plugged in.** It's 1 to 64 of `a-z`, `0-9`, `_`,
  `-`, `.` and `:`, and a random UUID in lower case is best. The server remembers ids for good, so
  avoid a counter that starts again when the agent does. To send none, leave the field out, since
  null gets 400.
- **Send the same id, port and device with every try,** until one gets 200. Try again after a
  timeout, a lost connection or a 5xx, to any copy of the server and with any of the workstation's
  keys. Each try uses the workstation's allowance, so after a 429, wait as long as `Retry-After` says.
- **Act on the reply that you get.** A retry normally gets the first reply, and adds no decision. But
  if the device has been decided again on that port, as by an approval or a block, it gets the latest
  decision. And if the device's admission has lost its rule, or its port's new level doesn't allow
  it, the retry is decided afresh.
- **To have a device decided again, use a new id.** A retry doesn't admit a waiting device whose
  class has since been allowed. To wait for an operator, poll.

## What's proved, and what isn't
**Proved** of the decision function, for any rules, rulings and blocks that it's given:
- A device that a block covers is denied, on any port and as any class. The decision names the oldest
  such block, which is the one with the lowest id, and no rule or ruling.
- A device that's denied on a port isn't admitted there. One that's neither blocked nor denied is
  admitted exactly when its class is allowed at the port's level, or it has a serial and that exact
  device is approved on that exact port.
- Making or lifting a block gives a device no new way in. If it's admitted, that's by the same rule
  or approval as if there were no blocks.
- No approval admits a device that has no serial.
- Rulings on other ports make no difference to whether a device is admitted, and one approval never
  admits two devices, or one device on two ports.
- Once a class is off an allowlist, a device that it admitted goes back to waiting when it's next
  decided, if nothing else has changed. Until then its agent is still told `admitted`.
- An admission names exactly one rule or approval, and that one covers the device. If both cover it,
  it names the approval.

**Proved** of the server:
- A report that succeeds, and isn't a retry, is decided afresh. One with no `report_id` is never
  taken for a retry.
- A retry that succeeds is told its sighting's standing decision, with one exception. It's decided
  afresh if it stands admitted, and either nothing admits it now or the rule that it names has gone.
- A report that would end its device's admission isn't refused for being past the allowance.
- Every decision that's saved is the decision function's answer, whether for a report, a ruling, a
  block or its lifting.
- Every decision, and every change to an allowlist or a port's trust, waits for its turn at the
  database. That this leaves connections free for polls is only tested.
- Every route but `POST /login` and `GET /healthz` needs a session or a key.

These proofs trust Stet's server library, and take the database's answers as given. So these parts
are only tested:
- Finding the right sighting, standing decision, trust level, rules, rulings and blocks, and storing
  the right rows.
- Telling a retry from a new report, and a good session or key from a bad one.
- That a valid report or retry succeeds at all.
- That after a new decision, the reply shows that one and not an earlier one.

**Checked by the database at each commit,** whatever program writes to it:
- A new decision has its port's trust level, and an admission names one rule or approval that's in
  force and covers it.
- A block is saved only if every sighting that it covers is left `denied`. While it's in force, each
  new decision about such a device is `denied`, and names the oldest block that covers it.
- While a device that isn't blocked has a ruling on a port, each new decision there follows it. So no
  rule admits a device that's denied.
- A device that has no serial is never given an approval.
- A ruling comes into force, or goes out of it, only together with the decision that follows from that.
- A new decision becomes its sighting's standing one, which can't be moved back to an older one.
- No decision is changed or deleted. A rule that one names can only be removed, and such a ruling
  only withdrawn. A sighting keeps its device and port.
- No block is deleted, or changed except to be lifted once.
- A `report_id` is saved only once for each sighting.

It doesn't check that a device which is left waiting has no rule, that lifting a block decides its
devices again, or that a new record has the right people and times. Nor does it stop another program
from renaming a person or a workstation, which changes what auditors are shown for old decisions too.

**Also only tested:**
- That a device is stored and shown as it was reported, and told apart from one that differs in any
  field, even in its serial's case or spacing.
- That copies of a report add one decision, even if they come at once, to two servers or after a
  restart, and that a retry leaves `reported_at` alone.
- That a report isn't taken for a retry of another workstation's, or of one about another port or device.
- Which sightings a block or its lifting decides again, and the count of `revoked`.
- That each of those answers within 10 seconds for 5,000 sightings, while every report gets 200.
- That each is all or nothing however long it takes, and answers within three minutes for 120,000.
- That `/rulings` has just the rulings in force, and that `made_by` finds one account's.
- That a list ignores no filter that has a value, and an approval or a denial no field of its body.
- Which names a new account may have.
- That a ruling, rule, rating or block is saved as it was asked for, in its maker's name.
- That a request which names a decision never overturns a later ruling or withdrawal.
- That the queue shows each port's present level.
- That the saved times put decisions, rules, rulings and blocks in the order that they took effect.
- What the replies show, including whom auditors are told made each rule, ruling, rating and block,
  and that an agent is never told a block's reason or maker.
- That an auditor's search doesn't read the whole history. A search by two filters can still read
  all that one of them matches.
- Which roles may call each route, the rules on sessions and keys, and that a report past the
  allowance which ends no admission gets 429 and stores nothing.
- That an agent learns nothing of another workstation's devices or decisions, apart from how many
  there are, which the ids give away.

The tests compare the server's replies and history with a plain model, race callers, inject faults,
and run two real copies on one database. The scripts in test/ need `python3` and `psql`. So does
slow/huge_block.py, which blocks 120,000 drives. It's run by hand, as its first lines say.
