// Runs the built server with the most keys that it allows, as a thief might leave it, and times how
// long the admin takes to revoke them. Issuing them takes a minute or more, so the gate doesn't run
// this. After `stet build`, run it from the project's top:
//
//     PROGRAM=$PWD/tmp/main DATA=$(mktemp -d) PORT=8099 URL=http://127.0.0.1:8099 \
//       stet run slow/many_keys.stet
import exec
import json { Json }
import settings
import web

const keys_of_a_kind = 10_000
const time_allowed = 30s
const password = "a long password"

data Session is Json { token: Text }
data Key is Json { id: Text, key: Text }

fn ensure(holds: Bool, rule: Str) {
  if not holds { panic("broken: {rule}") }
}

// Starts the server, and waits until it says that it's ready.
fn start() -> exec.Child {
  program = settings.program("PROGRAM") else panic("PROGRAM isn't set")
  options = exec.Start {
    output: :pipe,
    overrides: exec.any_environment(),
    env: [
      exec.Variable { name: "ADMIN_NAME", value: "admin" },
      exec.Variable { name: "ADMIN_PASSWORD", value: password },
    ],
  }

  :started(server) = exec.start(program, options) else panic("the server didn't start")
  if Exec.stream(server, :output)?.next() is none { panic("the server didn't start") }
  server
}

fn client(token: Str? = none) -> web.Client {
  url = settings.url("URL") else panic("URL isn't set")
  var api = web.Client { site: web.site(url) }
  if token is some(secret) { api.auth = web.bearer_from_secret(secret, url) }
  api
}

fn issue(admin: web.Client, kind: Str, label: Str) -> Key {
  admin.post_json<Key>("/keys", json.object().put("kind", kind).put("label", label).finish())
}

fn status_of(api: web.Client, method: Str, path: Url) -> u16? {
  api.send(path, web.Request { method }).status()
}

fn main() {
  server = start()
  login = json.object().put("name", "admin").put("password", password).finish()
  admin = client(client().post_json<Session>("/login", login).token)
  (operator, router) = (issue(admin, "operator", "ours"), issue(admin, "router", "ours"))
  _ = client(operator.key)
    .request("/hops", web.Request { method: "POST", body: :json(`{"name":"a"}`) })

  var stolen = List<Key>()
  for _ in 1..keys_of_a_kind {
    for kind in ["operator", "router"] { stolen.push(issue(admin, kind, "😈".repeat(200))) }
  }

  began = Clock.monotonic()
  for key in stolen {
    ensure(status_of(admin, "DELETE", "/keys/{key.id}") == 204, "a key is revoked")
    ensure(Clock.monotonic() - began < time_allowed, "revoking them all takes under {time_allowed}")
  }

  lookup: Url = "/lookup?src=10.0.0.1&src_port=1&dst=10.0.0.2&dst_port=443"
  for key in stolen[..2] {
    ensure(status_of(admin, "DELETE", "/keys/{key.id}") == 404, "a key is only revoked once")
    ensure(status_of(client(key.key), "GET", lookup) == 401, "a revoked key doesn't work")
  }

  for key in [operator, router] {
    ensure(status_of(client(key.key), "GET", lookup) == 200, "the keys from before still work")
  }

  ensure(exec.stop(server, :term, 10s) is :exited(0), "the server stops cleanly")
}
