// Who may do what. The admin logs in with a password and issues keys, and every other route needs
// one of those keys.
import error
import json { Json }
import server/api_keys
import server/http { SignedIn }
import server/verbs
import ./state { database }

pub const admin_role = 1

// Each kind of key is a team in server/api_keys, so a key outlasts its creator's password.
pub table KeyKind | team: Str {
  router          | "routers"
  operator        | "operators"
}

pub KeyKind is Json

// Routes under these options accept a key, and not the admin's session.
pub const by_key = http.Options { caller_kinds: ["team_key"] }

// A caller who has an operator's key.
pub check Operator { pub readonly caller: SignedIn<Text> }

pub Operator is verbs.Caller<Text> {
  checks = ["operator"]

  fn admit(take by: SignedIn<Text>, _given: (), edit _tx: verbs.NoDatabase) -> Operator {
    is_operator =
      api_keys.team_of(database.members(), by) is some(team) and team == KeyKind.operator.team

    if not is_operator { fail error.forbidden() }
    Operator { caller: by }
  }
}
