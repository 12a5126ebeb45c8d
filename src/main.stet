// Starts the device admission console. Any number of copies can share its database.
import cores
import settings
import system
import server/account
import server/config
import server/db { Db }
import server/http
import server/session
import server/session_sql
import ./access
import ./accounts
import ./agent
import ./agent_keys
import ./allowlists
import ./audit
import ./blocks
import ./database
import ./decisions
import ./queue
import ./rulings
import ./sightings
import ./turns
import ./workstations

// No route saves a decision in any other way, so the claims of decide_batch cover them all.
claim never uses access.decisions_to_add except [decisions.save]
claim never uses decisions.save except [decisions.decide_batch]

// At read committed, only this lock keeps what a decision has read true until it's saved.
claim before decisions.decide_all_again(_, _, _) inside db.read_committed {
  blocks.pause_decisions called
}

// No route makes a write that a block can hold up, unless it has waited for its turn.
claim before decisions.decide_batch(_, _, _) inside turns.run { true }
claim before access.Admin.rules(_) inside turns.run { true }
claim before access.Admin.ports(_) inside turns.run { true }

fn add_routes(edit router: http.Router<Text>) {
  // Only these two answer a caller who has no session or key.
  claim before http.Router.adds(_, route, _) {
    route.entry is :credential or route.text == "POST /login" or route.text == "GET /healthz"
  }

  // A stored reply could repeat an admission that has since been revoked, so none is ever replayed.
  router.ignore_idempotency_keys()

  accounts.add_routes(edit router)
  workstations.add_routes(edit router)
  agent_keys.add_routes(edit router)
  agent.add_routes(edit router)
  allowlists.add_routes(edit router)
  queue.add_routes(edit router)
  rulings.add_routes(edit router)
  blocks.add_routes(edit router)
  sightings.add_routes(edit router)
  audit.add_routes(edit router)
  router.health("/healthz", () => true)
}

fn main() {
  system.private_file_modes()
  host = settings.host("HOST") else "127.0.0.1"
  port = settings.port("PORT") else 8080
  http_config = http.Config { max_body: 65_536 }

  // Check the settings first, since a migration can't be undone.
  http_config.validate(host)
  at_once = turns.AtOnce.from_settings()
  account.reserve_hash_memory()
  session.bearer_only()

  // Transactions behave as if they ran one at a time, across all copies of the server. So the
  // rules and rulings that a decision has read still stand when it's saved. Blocks take a
  // lock instead, and blocks.pause_decisions says why.
  var opened = db.open_from_settings(db.all_serializable())

  // Reports are saved one at a time, so those that a block has held up all conflict as it ends.
  // One wins each time, so let the others try again until their requests run out of time.
  opened.max_attempts = Int.max_value()
  opened.migrate<database.Migrations>()
  with Db = opened { accounts.add_first_admin() }

  cores.each(config.core_count(port), _ => {
    with Db = opened,
        session.Sessions = session_sql.in_db(),
        settings.Given = settings.give(at_once) {
      http.serve(host, port, http_config, access.sign_in, http.json_errors, add_routes)
    }
  })
}
