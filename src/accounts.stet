// People's accounts and sessions. An account is never removed or renamed, since decisions name it.
import error
import json { Json }
import server/account
import server/db { Tx }
import server/http { Anyone, Created, NoLimit, Request, Response, SignedIn }
import server/members
import server/members_sql
import server/verbs { Verbs }
import ./access { Admin, Auditor, Role }
import ./admission { Name }
import ./database { accounts }
import ./lists { NoQuery }

pub fn add_routes(edit router: http.Router<Text>) {
  router.with(members.slow, group => {
    group.write("POST /login", log_in)
    group.write("POST /password", change_password)
    group.write("POST /accounts", add_account)
  })

  router.write("POST /logout", log_out)
  router.read("GET /accounts", list_accounts)
  router.change("PUT /accounts/:id/role", set_role)
  router.change("POST /accounts/:id/disable", disable)
  router.change("POST /accounts/:id/enable", enable)
}

pub fn add_first_admin() {
  members.add_admin_from_env("ADMIN_NAME", "ADMIN_PASSWORD", accounts, role: Role.admin.rank)
}

// The library slows down whoever guesses passwords, and adds the session's token to the reply.
fn log_in(_: Anyone<NoLimit>, request: Request) -> Response {
  members.log_in(request, members.login_in(request, "name"), accounts, (_, _) => http.empty(204))
}

fn log_out(caller: SignedIn<Text>, request: Request) -> Response {
  members.log_out(request, caller, accounts)
}

data PasswordChange is Json { old_password: account.Password, new_password: account.Password }

// This ends all of the caller's sessions, and replies with the token of a new one.
fn change_password(caller: SignedIn<Text>, request: Request, change: PasswordChange) -> Response {
  members.new_password(
    request,
    caller,
    change.old_password,
    change.new_password,
    accounts,
    (_, _) => { http.empty(204) },
  )
}

data Account is Json { id: Text, name: Text, role: Role, is_disabled: Bool }

fn list_accounts(_: Auditor, _: NoQuery) -> List<Account> {
  members_sql.list().items.map(member => {
    role = Role.all.first_where(role => role.rank == member.role)
      else panic("an account only ever gets the rank of a role")
    Account { id: member.id, name: member.name, role, is_disabled: member.disabled }
  })
}

// Finds the account that's shown with exactly this name, even if it's disabled.
pub fn find_id(name: Str) -> Text? {
  members_sql.list().items.first_where(member => member.name == name)?.id
}

data NewAccount is Json { name: Name, password: Text, role: Role }

fn add_account(_: Admin, new: NewAccount) -> Created<Account> {
  password = members.hash_password(new.password, accounts)
  db.transaction(tx => {
    member = members.add_account(edit tx, new.name, password, accounts)
    members.set_role(edit tx, member.id, new.role.rank, members.allowed_by_app(), accounts)
    Created(Account { id: member.id, name: member.name, role: new.role, is_disabled: false })
  })
}

// An admin may manage any account but their own. So a stolen admin's account can be shut, and the
// last admin can't be.
fn permission_over(admin: Admin, id: Str) -> members.Permission {
  if id == admin.caller.id { fail error.new(403, code: "own_account") }
  members.allowed_by_app()
}

data RoleChange is Json { role: Role }

fn set_role(admin: Admin, edit tx: Tx, id: Str, change: RoleChange) {
  members.set_role(edit tx, id, change.role.rank, permission_over(admin, id), accounts)
}

fn disable(admin: Admin, edit tx: Tx, id: Str) {
  members.disable(edit tx, id, permission_over(admin, id), accounts)
}

fn enable(admin: Admin, edit tx: Tx, id: Str) {
  members.enable(edit tx, id, permission_over(admin, id), accounts)
}
