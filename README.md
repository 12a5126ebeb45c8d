# Device Admission Console

This HTTP service decides which plugged-in devices a lab's workstations may use. An agent on each
workstation reports every device that's plugged in. If the device's class is on the allowlist for its
port's trust level, it's admitted. Otherwise it waits until an operator approves or denies it on that
port. An operator can also block a device, or a whole model, across the lab. Every decision is kept
in Postgres, so an auditor can see why it was made.

## Trying it
You need Stet, Postgres 14 or later, bash, curl 7.82 or later and python3. The example counts on ids
that start at 1, so it needs an empty database. With `DATABASE_URL` unset, these commands build the
server, start it on a new one and wait until it's up. It makes its own tables and its first admin, and
its log goes to server.log.

    stet build
    export ADMIN_NAME=root ADMIN_PASSWORD=$(openssl rand -hex 16)
    DATA=$(mktemp -d) kit/bin/with-database tmp/main > server.log 2>&1 &
    curl -s -o /dev/null --retry 60 --retry-delay 1 --retry-connrefused 127.0.0.1:8080/healthz

In the same shell, sign in and set up a workstation. `api` prints each reply on a line of its own.

    api() { curl -s -H "Authorization: Bearer $1" -X "$2" "127.0.0.1:8080$3" ${4:+--json "$4"} | awk 1; }
    field() { python3 -c "import json, sys; print(json.load(sys.stdin)['$1'])"; }

    admin=$(curl -s 127.0.0.1:8080/login -d "name=root&password=$ADMIN_PASSWORD" | field token)
    api $admin POST /workstations '{"name": "bench-1"}'
    api $admin PUT /workstations/1/ports/front '{"trust": "trusted"}'
    api $admin PUT /allowlists/trusted/keyboard
    agent=$(api $admin POST /workstations/1/keys '{"label": "agent", "password": "'$ADMIN_PASSWORD'"}' | field key)

Report a drive, approve it, and see that the approval doesn't follow it to another port.

    drive='{"class": "storage", "vendor": 7, "model": 9, "serial": "S1"}'
    api $agent POST /agent/reports '{"port": "front", "device": '"$drive}"  # It's waiting.
    api $admin GET /queue                                                   # Its decision_id is 1.
    api $admin POST /queue/1/approve '{"decision_id": 1}'
    api $agent GET /agent/sightings/1                                       # It's admitted.
    api $admin GET /decisions/2                                             # This says why.
    api $agent POST /agent/reports '{"port": "back", "device": '"$drive}"   # Here it's waiting.

Block that drive on every port, lift the block, and stop the server.

    api $admin GET '/sightings?vendor=7&model=9&serial=S1'  # A block would hit these two.
    api $admin POST /blocks '{"vendor": 7, "model": 9, "serial": "S1", "reason": "malware"}'
    api $agent GET /agent/sightings/1                       # It's denied, with a block_id.
    api $admin POST /blocks/1/lift '{"reason": "wiped and checked"}'
    api $agent GET /agent/sightings/1                       # The same approval admits it again.
    kill $!

## Routes
A *sighting* is one device on one port, and its latest decision is its *standing* one. Its `status` is
`admitted`, `denied` or `waiting`, and an agent enables the device only if it's told `admitted`. A
*rule* is one class on one allowlist, and a *ruling* is an approval or a denial. A *block* outranks a
ruling, and a ruling outranks a rule. The trust levels are `untrusted`, `limited` and `trusted`.

People send their session's token, and agents their key, as a bearer token. The roles are `auditor`,
`operator` and `admin`, and each may do all that the earlier ones may. NOTES.md has the finer rules.

| Who | Route | What it takes or does |
|-|-|-|
| Anyone | `POST /login` | It takes `name` and `password`, and returns a `token`. |
| | `GET /healthz` | It says whether the server is up. |
| Agent | `POST /agent/reports` | It takes `port`, `device` and optionally `report_id`, and returns the sighting with its standing decision. A device that has no serial sends `""`. |
| | `GET /agent/sightings`, `/agent/sightings/:id` | They poll for the workstation's decisions. |
| | `GET /agent` | It says which workstation the key is for. |
| Auditor | `GET /queue` | It lists the waiting sightings in the order first seen, with each port's `trust` as it is now. It filters by `workstation_id`. |
| | `GET /sightings` | It lists the whole lab's in the order first seen, each as its agent is told it. It filters by `vendor`, `model`, `serial`, `status` and `workstation_id`. |
| | `GET /decisions` | It lists the newest first. It filters by `serial`, `workstation_id`, `sighting_id`, `rule_id`, `block_id` and `status`. |
| | `GET /decisions/:id` | It shows a decision, with its rule, ruling or block and who made that. |
| | `GET /rulings` | It lists those in force, even beneath a block, oldest first. It filters by `made_by`, which is the name of an account, even a disabled one. |
| | `GET /blocks`, `/blocks/:id` | The first lists those in force, oldest first. The second shows any block. |
| | `GET /allowlists/:trust`, `/workstations`, `/workstations/:id/ports`, `/accounts` | They list a level's rules, the workstations, one's rated ports by name, and the accounts. |
| | `POST /password`, `/logout` | The first takes `old_password` and `new_password`. |
| Operator | `POST /queue/:id/approve`, `/queue/:id/deny` | They rule on a waiting sighting, and optionally take `decision_id`. |
| | `POST /rulings/:id/withdraw` | It takes a ruling back. |
| | `POST /blocks` | It takes `vendor`, `model`, `reason`, and a `serial` unless it's for the whole model. It returns the block's fields and `revoked`, which counts the admissions that it ended. |
| Admin | `PUT`, `DELETE /allowlists/:trust/:class` | They add or remove a class. |
| | `POST /blocks/:id/lift` | It takes `reason`, and decides again about each sighting that the block was denying. |
| | `POST /workstations` | It takes `name`. |
| | `PUT /workstations/:id/ports/:name` | It takes `trust`. |
| | `POST /workstations/:id/keys` | It takes `label` and the admin's own `password`, and shows the `key` once. |
| | `GET /workstations/:id/keys`, `DELETE /workstations/:id/keys/:key_id` | They list or revoke keys. |
| | `POST /accounts` | It takes `name`, `password` and `role`. |
| | `PUT /accounts/:id/role`, `POST /accounts/:id/disable`, `/accounts/:id/enable` | The first takes `role`. |

**Lists.** A list comes in pages of `items`. `limit` sets their size, from 1 to 100, and is 100 by
default. Pass a page's `next` as `after` for the rest. The lists of accounts and keys come whole, and
take no `limit` or `after`. Every list gives 400 for a parameter that it doesn't take, even an empty
one, and names that in `field`. `serial=` finds the devices that have no serial, and any other empty
filter filters nothing.

**Approving and denying.** Send the `decision_id` that the queue showed, so that a request which is
sent again can't undo a withdrawal. It goes in the body. Routes that aren't lists ignore their query,
so a `decision_id` in the query protects nothing.

## Writing an agent
Give each report a `report_id`, so that it counts once however often it's sent:

    {"port": "front", "device": {…}, "report_id": "0b9f6c1e-7d52-4a38-9c41-5e2f8a6d3b70"}

- **Make up a new id each time that something is plugged in.** It's 1 to 64 of `a-z`, `0-9`, `_`, `-`,
  `.` and `:`, and a random UUID in lower case is best. The server remembers ids for good, so avoid a
  counter that starts again when the agent does. To send none, leave the field out, since null gets 400.
- **Send the same id, port and device with every try,** until one gets 200. A try that follows one which
  was saved is a *retry*. Try again after a timeout, a lost connection or a 5xx, to any copy of the
  server and with any of the workstation's keys. Each try uses the workstation's allowance of reports,
  so after a 429, wait as long as `Retry-After` says.
- **Act on the reply that you get.** A retry never changes `reported_at`. It gets the first reply and
  adds no decision, with two exceptions, both of them deliberate:
  - If the sighting has been decided again, as by an approval, a block or a newer report, the retry
    gets the latest decision. The first reply could enable a device that has since been blocked.
  - If the sighting stands admitted, but the rule that it names has been removed or nothing admits it
    now, the retry is decided afresh. Otherwise an agent that kept its id would stay admitted for good.
- **To have a device decided again, use a new id or none.** A retry doesn't admit a waiting device whose
  class has since been allowed. To wait for an operator, poll.

## Running it for a lab
Set `DATABASE_URL`, `ADMIN_NAME` and `ADMIN_PASSWORD`, and run the built program itself. It serves
http://127.0.0.1:8080 unless `HOST` and `PORT` say otherwise, and `HOSTS` lists the names that it
answers to. Several copies can share a database, but decisions are saved one at a time, so more copies
don't take more reports a second.

### When someone leaves
Disable their account. Their rulings and blocks stay in force, so if the account was stolen, find its
rulings with `GET /rulings?made_by=NAME` and withdraw them. If they were an admin, also replace the
agents' keys that they made, which go on working until they're revoked. A workstation's list of keys
says who made each.

### Blocking a much-reported model
Making or lifting a block takes time in proportion to its sightings. These times were measured with the
server and Postgres on one 4-core machine, while agents polled and reported.

| Sightings | It's required to take under | It took |
|-|-|-|
| 5,000 | 10 seconds | About a second |
| 120,000 | Three minutes | 16 to 25 seconds |
| 1,200,000, the most that's been tried | | Three and a half minutes |

- **Each has 30 minutes,** including any wait for another. After that it gets 503. It's still all or
  nothing, and `GET /blocks` says which. Check there too if your client gives up first, since the
  server carries on. The sightings' ids also have to fit in a request's 256 MiB, as some millions do.
- **The whole lab's reports wait for it,** and so do rulings and changes to allowlists or trust. One
  that has waited 30 seconds gets 503, and can be sent again.
- **Polls, searches and logins don't wait,** as long as `SQL_POOL`, which is each copy's number of
  connections to the database, is at least 4. It's 16 by default.

## What's proved, and what's only tested
What's *proved* holds for every input. But the proofs trust Stet's server library, and they don't see
what a SQL statement does. So each takes it as given that the right rows were read and written, and
that is only tested. What *the database checks* is refused at the commit, whichever program wrote it.

### A device is admitted only by a rule or an approval
- **Proved:** Whenever a device is decided, it isn't admitted on a port where it's denied. If it's
  neither blocked nor denied, it's admitted exactly when its class is allowed at the port's level, or it
  has a serial and that exact device is approved on that exact port. Rulings on other ports make no
  difference, and one approval never admits two devices, or one device on two ports. Every decision that
  the server sends to be saved is made this way, whether for a report, a ruling, a block or its lifting.
- **The database checks** that a new decision has its port's level, and that an admission names a rule
  or an approval which is in force and covers it. Unless a device is blocked, each new decision follows
  its ruling, and a ruling is only made or withdrawn together with a decision. A device that has no
  serial is never given an approval. It doesn't check that a device which is left waiting has no rule.
- **Only tested:** The server finds the right sighting, trust level, rules and rulings. It stores a
  device as it was reported, and tells it from one that differs in any field, even in its serial's
  case or spacing. The queue shows each port's present level. A request that names a decision never
  overturns a later ruling or withdrawal, and no field of its body is ignored.

### An admission ends at the next report once its rule has gone
- **Proved:** A report that succeeds, and isn't a retry, is decided afresh. If a rule admitted the
  device, its class has been removed and nothing else has changed, it goes back to waiting. A report
  that would end an admission isn't refused for being past the workstation's allowance.
- **The database checks** that a new decision becomes its sighting's standing one, and that this is
  never moved back to an older one.
- **Only tested:** Until that report, the agent is still told `admitted`. A valid report succeeds, and
  its reply shows the new decision. One past the allowance that ends no admission gets 429, and stores
  nothing.

### A report that's sent again counts once
- **Proved:** A retry that succeeds is told its sighting's standing decision, unless that's an admission
  whose rule has gone or that nothing supports now. Then, and only then, it's decided afresh. A report
  with no `report_id` is never taken for a retry.
- **The database checks** that a `report_id` is saved only once for each sighting.
- **Only tested:** The server tells a retry from a new report, and from one about another workstation,
  port or device. Copies add one decision, even if they come at once, to two servers or after a restart.
  A retry succeeds, and leaves `reported_at` alone.

### A block shuts a device out everywhere
- **Proved:** Whenever a device that a block covers is decided, it's denied, on any port and as any
  class. The decision names the oldest such block, which is the one with the lowest id, and no rule or
  ruling. Making or lifting a block gives a device no new way in. If it's admitted, that's by the same
  rule or approval as if there were no blocks.
- **The database checks** that a block is saved only if every sighting that it covers is left denied.
  While it's in force, each new decision about such a device is a denial that names the oldest block
  which covers it. It doesn't check that lifting a block decides its devices again.
- **Only tested:** A block or its lifting decides just the sightings that it should, and `revoked`
  counts the admissions ended. Each is all or nothing, however long it takes and whatever races with it. Each
  meets the times above, and with 5,000 sightings every report that's sent meanwhile gets 200.

### Polls go on during a block
- **Proved:** Every decision, and every change to an allowlist or a port's trust, first waits for its
  turn at the database.
- **Only tested:** Those turns leave connections free for polls, searches and logins.

### An auditor can find out why
- **Proved:** An admission names exactly one rule or approval, and that one covers the device. If both
  cover it, it names the approval.
- **The database checks** that no decision is changed or deleted, and that a sighting keeps its device
  and port. A rule or a ruling that a decision names can only be removed or withdrawn. No block is
  deleted, or changed except to be lifted once. It doesn't check a new record's people or times. Nor
  does it stop another program from renaming a person or a workstation, which changes what auditors
  are shown for old decisions too.
- **Only tested:** Each rule, ruling, rating and block is saved as it was asked for and shown with its
  maker's name, and the saved times give the order in which things took effect. `/rulings` has just
  those in force, and `made_by` finds one account's. No list ignores a filter that has a value. A search
  doesn't read the whole history, though one by two filters can read all that one of them matches.

### Each caller does and sees only what they may
- **Proved:** Every route but `POST /login` and `GET /healthz` needs a session or a key.
- **Only tested:** The server tells a good session or key from a bad one, each route refuses the roles
  that it should, and the rules on accounts' names, sessions and keys hold. An agent is never told a
  block's reason or maker. It learns nothing of another workstation's devices or decisions, apart from
  how many there are, which the ids give away.

## Running the checks
A change has to pass both of these, which take several minutes. They start their own Postgres, and the
scripts need `python3` and `psql`.

    stet prove --thorough
    stet test --thorough --scripts

While you work, `stet test` alone is quicker. The tests are in src/, beside the code. They compare the
server's replies and history with a plain model, race callers and inject faults. The scripts in test/
run real copies of the server on one database. slow/huge_block.py blocks 120,000 drives, which is too
slow for every change, so it's run by hand, as its first lines say. AGENTS.md says how the code is laid out.
