// Who is calling, and which rows they may reach.
import json { Json }
import server/auth
import server/http { SignedIn }
import server/members_sql
import server/verbs { NoDatabase }
import ./database

// ## Callers

// Each role may do all that the lower ones may. A rank is saved with the account, so its meaning
// can't change.
pub table Role | rank: Int {
  auditor      | 0
  operator     | 10
  admin        | 20
}

pub Role is Json

// Anyone who has an account, since every role may read what an auditor may.
pub check Auditor { pub readonly caller: SignedIn<Text> }

pub Auditor is verbs.Caller<Text> {
  checks = ["auditor"]
  role = Role.auditor.rank
  fn admit(take by: SignedIn<Text>, _given: (), edit _tx: NoDatabase) -> Auditor {
    Auditor { caller: by }
  }
}

pub check Admin { pub readonly caller: SignedIn<Text> }

pub Admin is verbs.Caller<Text> {
  checks = ["auditor", "operator", "admin"]
  role = Role.admin.rank
  fn admit(take by: SignedIn<Text>, _given: (), edit _tx: NoDatabase) -> Admin {
    Admin { caller: by }
  }
}

pub fn sign_in(request: http.SignInRequest) -> auth.SignIn<Text> {
  members_sql.identify_caller(request, database.accounts)
}
