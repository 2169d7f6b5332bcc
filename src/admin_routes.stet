// The routes with which the admin logs in, and issues and revokes keys.
import error
import json { Json }
import server/account
import server/api_keys
import server/http { Anyone, NoLimit, Request, Response, Staff }
import server/members
import server/saved_state { Tx }
import server/verbs { Verbs }
import ./access { KeyKind }
import ./state { database }

const max_keys_of_a_kind = 10_000

// This long after logging in, the admin has to send their password again to create a key.
const password_grace = 10m

pub fn add_routes(edit router: http.Router<Text>) {
  router.write("POST /logout", log_out)
  router.read("GET /keys", list_keys)
  router.write("DELETE /keys/:id", revoke_key)

  // These hash a password, so they get a longer time limit.
  router.with(members.slow, group => {
    group.write("POST /login", log_in)
    group.write("PUT /password", change_password)
    group.write("POST /keys", create_key)
  })
}

// server/members limits guesses itself.
fn log_in(_: Anyone<NoLimit>, request: Request) -> Response {
  members.log_in_by_name(request, database)
}

fn log_out(admin: Staff<Text>, request: Request) -> Response {
  members.log_out(request, http.caller_of_staff(admin), database)
}

data NewPassword is Json { password: account.Password, new_password: account.Password }

fn change_password(admin: Staff<Text>, request: Request, sent: NewPassword) -> Response {
  caller = http.caller_of_staff(admin)
  members.new_password(request, caller, sent.password, sent.new_password, database, (_, member) => {
    member.to_response()
  })
}

data KeyReply is Json { id: Text, kind: KeyKind, label: Text, created_at: Moment }

fn key_reply(kind: KeyKind, key: api_keys.Key) -> KeyReply {
  KeyReply { id: key.id, kind, label: key.label, created_at: key.created_at }
}

data NewKey is Json { kind: KeyKind, label: Text, password: account.Password? }

fn create_key(admin: Staff<Text>, request: Request, new: NewKey) -> Response {
  api_keys.create(
    request,
    http.caller_of_staff(admin),
    new.password,
    new.label,
    database,
    password_grace,
    (_, _, key) => http.json_of(201, key_reply(new.kind, key)),
    rights: :team(new.kind.team),
    max_keys: max_keys_of_a_kind,
  )
}

data KeysReply is Json { keys: List<KeyReply> }

fn list_keys(_: Staff<Text>) -> KeysReply {
  everyone = database.members()
  keys = KeyKind.all.flat_map(kind => {
    api_keys.list(everyone, :team(kind.team)).map(key => key_reply(kind, key))
  })

  KeysReply { keys }
}

fn revoke_key(admin: Staff<Text>, request: Request, id: Str) -> Response {
  database.write(request, admin, (_, tx) => {
    revoke_of_any_kind(edit tx, id)
    tx.log_after_commit("keys: revoke {id} by {tx.caller_id}")
    http.empty(204)
  })
}

// server/api_keys only says which team a key is in by listing them all, so this tries each kind.
fn revoke_of_any_kind(edit tx: Tx, id: Str) {
  for kind in KeyKind.all {
    api_keys.revoke(edit tx, :team(kind.team), id) catch error.Error { status: 404, .. } {
      continue
    }

    return
  }

  fail error.not_found()
}
