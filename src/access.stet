// Who may do what. The manager and the joiner can both read everything, and each has their own
// routes to write with.
import error
import settings
import server/auth
import server/config
import server/http { SignedIn }
import server/verbs

pub const manager_role = 1
pub const joiner_role = 2

pub type Tokens { managers: config.Tokens, joiners: config.Tokens }

pub fn Tokens.from_env() -> Tokens {
  managers = config.tokens_from_env("MANAGER_TOKENS")
  joiners = config.tokens_from_env("JOINER_TOKENS")
  if managers.overlaps(joiners) {
    fail settings.invalid("JOINER_TOKENS", "can't have a token that's also a manager's")
  }

  Tokens { managers, joiners }
}

pub fn sign_in(tokens: Tokens, request: http.SignInRequest) -> auth.SignIn<Text> {
  if auth.verify_token(request.bearer(), tokens.managers) is some(proof) {
    return auth.by_proof(proof, manager_role)
  }

  auth.by_proof(auth.verify_token(request.bearer(), tokens.joiners), joiner_role)
}

pub check Manager { pub readonly caller: SignedIn<Text> }

pub Manager is verbs.Caller<Text> {
  checks = ["manager"]

  fn admit(take by: SignedIn<Text>, _given: (), edit _tx: verbs.NoDatabase) -> Manager {
    if by.role != manager_role { fail error.forbidden("only the manager may do this") }
    Manager { caller: by }
  }
}

pub check Joiner { pub readonly caller: SignedIn<Text> }

pub Joiner is verbs.Caller<Text> {
  checks = ["joiner"]

  fn admit(take by: SignedIn<Text>, _given: (), edit _tx: verbs.NoDatabase) -> Joiner {
    if by.role != joiner_role { fail error.forbidden("only the joiner may do this") }
    Joiner { caller: by }
  }
}
