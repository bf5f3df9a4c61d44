// Who may call what. The operator lists each kind of caller in a setting, as name:token pairs.
import error
import settings
import server/auth
import server/config
import server/http { SignedIn }
import server/rules
import server/verbs { NoDatabase }

// The roles aren't ranks: none of them includes another.
type Role = analyst | planner | app | fleet

pub type Callers { lists: List<(Role, config.Tokens)> }

// Analysts come first, so a token that's listed twice by mistake never gives one of them more.
pub fn Callers.from_settings() -> Callers {
  Callers {
    lists: [
      (:analyst, tokens_in("ANALYST_TOKENS")),
      (:planner, tokens_in("PLANNER_TOKENS")),
      (:app, tokens_in("APP_TOKENS")),
      (:fleet, tokens_in("FLEET_TOKENS")),
    ],
  }
}

fn tokens_in(setting: Literal) -> config.Tokens {
  if settings.has(setting) { config.tokens_from_env(setting) } else { config.empty_tokens() }
}

pub fn Callers.sign_in(self, request: http.SignInRequest) -> auth.SignIn<Text> {
  for (role, tokens) in @lists {
    if auth.verify_token(request.bearer(), tokens) is some(proof) {
      return auth.by_proof(proof, Int(role))
    }
  }

  :unknown
}

fn check_role(caller: SignedIn<Text>, allowed: [Role]) {
  if not allowed.any(role => Int(role) == caller.role) { fail error.forbidden() }
}

// Who a post is saved for. A post's own ids make it safe to repeat, so an Idempotency-Key header
// adds nothing, and one that had been used before would get the post refused.
pub fn author(caller: SignedIn<Text>) -> rules.Actor<Text> {
  rules.caller(caller).ignore_idempotency_key()
}

// A ride-hailing app, which posts what its riders do.
pub check App { pub caller: SignedIn<Text> }

pub App is verbs.Caller<Text> {
  checks = ["app"]
  fn admit(take by: SignedIn<Text>, _given: (), edit _tx: NoDatabase) -> App {
    check_role(by, [:app])
    App { caller: by }
  }
}

// One car or many, which post their positions under one token.
pub check Fleet { pub caller: SignedIn<Text> }

pub Fleet is verbs.Caller<Text> {
  checks = ["fleet"]
  fn admit(take by: SignedIn<Text>, _given: (), edit _tx: NoDatabase) -> Fleet {
    check_role(by, [:fleet])
    Fleet { caller: by }
  }
}

// Someone who may see every cell.
pub check Planner {}

pub Planner is verbs.Caller<Text> {
  checks = ["planner"]
  fn admit(take by: SignedIn<Text>, _given: (), edit _tx: NoDatabase) -> Planner {
    check_role(by, [:planner])
    Planner {}
  }
}

// Someone who may see coarse totals. A planner may too, to check what's being published.
pub check Analyst {}

pub Analyst is verbs.Caller<Text> {
  checks = ["analyst or planner"]
  fn admit(take by: SignedIn<Text>, _given: (), edit _tx: NoDatabase) -> Analyst {
    check_role(by, [:analyst, :planner])
    Analyst {}
  }
}
