// Who may do what. Each role has its own list of tokens. All staff may read everything, and each
// role changes only its own kind of record.
import error
import server/auth
import server/config
import server/http { SignedIn }
import server/verbs { NoDatabase }

// The server library keeps a role as a number. No role includes another.
pub table Role | number: Int {
  designer     | 1
  engineer     | 2
  manager      | 3
}

pub type StaffTokens { designers: config.Tokens, engineers: config.Tokens, managers: config.Tokens }

pub fn StaffTokens.from_env() -> StaffTokens {
  StaffTokens {
    designers: config.tokens_from_env("DESIGNER_TOKENS"),
    engineers: config.tokens_from_env("ENGINEER_TOKENS"),
    managers: config.tokens_from_env("MANAGER_TOKENS"),
  }
}

pub fn StaffTokens.sign_in(self, request: http.SignInRequest) -> auth.SignIn<Text> {
  if auth.verify_token(request.bearer(), @designers) is some(proof) {
    return auth.by_proof(proof, Role.designer.number)
  }

  if auth.verify_token(request.bearer(), @engineers) is some(proof) {
    return auth.by_proof(proof, Role.engineer.number)
  }

  auth.by_proof(auth.verify_token(request.bearer(), @managers), Role.manager.number)
}

fn check_role(caller: SignedIn<Text>, role: Role) {
  claim fails == (caller.role != role.number)

  if caller.role != role.number { fail error.forbidden("this takes the {role} role") }
}

pub check Designer { pub readonly caller: SignedIn<Text> }

pub Designer is verbs.Caller<Text> {
  checks = ["designer"]

  fn admit(take by: SignedIn<Text>, _given: (), edit _tx: NoDatabase) -> Designer {
    check_role(by, :designer)
    Designer { caller: by }
  }
}

pub check Engineer { pub readonly caller: SignedIn<Text> }

pub Engineer is verbs.Caller<Text> {
  checks = ["engineer"]

  fn admit(take by: SignedIn<Text>, _given: (), edit _tx: NoDatabase) -> Engineer {
    check_role(by, :engineer)
    Engineer { caller: by }
  }
}

pub check Manager { pub readonly caller: SignedIn<Text> }

pub Manager is verbs.Caller<Text> {
  checks = ["manager"]

  fn admit(take by: SignedIn<Text>, _given: (), edit _tx: NoDatabase) -> Manager {
    check_role(by, :manager)
    Manager { caller: by }
  }
}
