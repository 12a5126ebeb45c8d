// The keys that agents sign in with. Each belongs to one workstation, and works until it's revoked.
import error
import json { Json }
import server/account
import server/api_keys_sql { Key }
import server/auth
import server/db
import server/http { Request, Response }
import server/members
import server/verbs { Verbs }
import ./access { Admin }
import ./database { accounts }
import ./lists { NoQuery }
import ./workstations

pub fn add_routes(edit router: http.Router<Text>) {
  router.with(members.slow, group => group.write("POST /workstations/:id/keys", add_key))
  router.read_with_access("GET /workstations/:id/keys", list_keys)
  router.write("DELETE /workstations/:id/keys/:key_id", revoke_key)
}

data NewKey is Json { label: Text, password: account.Password }

// A key outlasts the session that made it, so this asks for the admin's password again.
fn add_key(admin: Admin, request: Request, id: Int, new: NewKey) -> Response {
  members.confirm_caller(request, admin.caller, new.password, accounts)
  db.transaction(tx => {
    workstations.check_exists(edit tx, id)
    token = auth.new_prefixed_token("agent_")
    options = api_keys_sql.Options { sessions: accounts.sessions() }
    rights = api_keys_sql.device_key_rights("{id}")
    key = api_keys_sql.add(edit tx, admin.caller, new.label, token, options, rights)
    http.json(201, json.encode(key)).with_token("key", token)
  })
}

fn list_keys(_: Admin, id: Int, _: NoQuery) -> List<Key> {
  db.snapshot(tx => workstations.check_exists(edit tx, id))
  api_keys_sql.list_device_keys("{id}")
}

// A key that isn't this workstation's gets 404, so that a slip isn't taken for a revocation.
fn revoke_key(_: Admin, id: Int, key_id: Str) {
  if not api_keys_sql.list_device_keys("{id}").any(key => key.id == key_id) {
    fail error.not_found()
  }

  db.transaction(tx => api_keys_sql.revoke_device_keys(edit tx, "{id}", key_id))
}
