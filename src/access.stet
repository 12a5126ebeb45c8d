// Who is calling, and which rows they may reach.
import server/auth
import server/http
import server/members_sql
import ./database

// ## Callers

// Each role may do all that the lower ones may. A rank is saved with the account, so its meaning
// can't change.
pub table Role | rank: Int {
  auditor      | 0
  operator     | 10
  admin        | 20
}

pub fn sign_in(request: http.SignInRequest) -> auth.SignIn<Text> {
  members_sql.identify_caller(request, database.accounts)
}
