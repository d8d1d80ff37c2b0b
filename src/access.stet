// Who may do what. A handler names one of these callers as its first parameter.
import error
import server/http { SignedIn }
import server/verbs { NoDatabase }

// `code` is the role as the server library carries it. No role includes another.
pub table Role | code: Int {
  admin        | 4
}

pub check Admin { pub caller: SignedIn<Text> }

pub Admin is verbs.Caller<Text> {
  checks = ["admin"]
  fn admit(take by: SignedIn<Text>, _given: (), edit _tx: NoDatabase) -> Admin {
    require_role(by, [:admin])
    Admin { caller: by }
  }
}

fn require_role(caller: SignedIn<Text>, allowed: [Role]) {
  if not allowed.any(role => role.code == caller.role) { fail error.forbidden(code: "not_allowed") }
}
