// Runs the built server with the most buckets and hops that it allows, through its heaviest
// changes. It keeps its own table from the moves that the server reports, and checks the rules, the
// counts and the lookups against that.
import exec
import json { Json }
import settings
import web

const bucket_count = 65_536
const hop_count = 1_024
const password = "a long password"

data Hop is Json { name: Text, weight: Int, is_drained: Bool, buckets: Int }
data Hops is Json { last_change: Int, is_balanced: Bool, hops: List<Hop> }
data Move is Json { from: Text?, to: Text, buckets: List<Int> }
data LastChange is Json { action: Text, hop: Text?, moves: List<Move> }
data Preview is Json { last_change: Int, moves: List<Move> }
data Edit { action: Text, hop: Text, weight: Int? }
data Batch is Json { edits: List<Edit>, if_last_change: Int? = none }
data Route is Json { bucket: Int, hop: Text, last_change: Int }
data Session is Json { token: Text }
data Key is Json { key: Text }

fn ensure(holds: Bool, rule: Str) {
  if not holds { panic("broken: {rule}") }
}

// Starts the server, and waits until it says that it's ready.
fn start(admin: Str = "admin") -> exec.Child {
  program = settings.program("PROGRAM") else panic("PROGRAM isn't set")
  options = exec.Start {
    output: :pipe,
    overrides: exec.any_environment(),
    env: [
      exec.Variable { name: "ADMIN_NAME", value: admin },
      exec.Variable { name: "ADMIN_PASSWORD", value: password },
    ],
  }

  :started(server) = exec.start(program, options) else panic("the server didn't start")
  if Exec.stream(server, :output)?.next() is none { panic("the server didn't start") }
  server
}

fn new_operator(admin: Str = "admin") -> web.Client {
  url = settings.url("URL") else panic("URL isn't set")
  var api = web.Client { site: web.site(url) }
  login = json.object().put("name", admin).put("password", password).finish()
  api.auth = web.bearer_from_secret(api.post_json<Session>("/login", login).token, url)
  key = api.post_json<Key>("/keys", `{"kind":"operator","label":"test"}`).key
  api.auth = web.bearer_from_secret(key, url)
  api
}

fn longest_name(number: Int) -> Text { number.zero_pad(64) }

// Applies the last change's moves to `owners`.
fn follow(api: web.Client, edit owners: List<Text?>) {
  change = api.get_json<LastChange>("/last-change")
  for move in change.moves {
    if change.action is "remove" | "drain" {
      ensure(move.from == change.hop, "only a leaver gives")
    }

    if change.action is "add" | "resume" { ensure(move.to == change.hop, "only a joiner takes") }
    for bucket in move.buckets {
      ensure(owners[bucket] == move.from, "a bucket moves from the hop that held it")
      owners[bucket] = move.to
    }
  }
}

fn check_counts(api: web.Client, owners: [Text?]) {
  var counts = Map<Text, Int>()
  for owner in owners { counts.increment(owner else panic("a bucket has no hop")) }

  listed = api.get_json<Hops>("/hops")
  total = listed.hops.sum(hop => if hop.is_drained { 0 } else { hop.weight })
  ensure(listed.is_balanced, "the table says that it's balanced")
  for hop in listed.hops {
    due = if hop.is_drained { 0 } else { bucket_count * hop.weight }
    ensure(hop.buckets == (counts.get(hop.name) else 0), "the counts match the moves")
    ensure((hop.buckets * total - due).abs() < total, "each hop is within one of its share")
  }
}

// Returns the routes of some flows, which have to agree with `owners`.
fn checked_routes(api: web.Client, owners: [Text?], since: Int? = none) -> List<Route> {
  List.filled_by(200, port => {
    flow: Url = "/lookup?src=10.0.0.1&src_port={port}&dst=10.0.0.2&dst_port=443"
    route = api.get_json<Route>(if since is some(number) { "{flow}&since={number}" } else { flow })
    ensure(owners[route.bucket] == route.hop, "a lookup names its bucket's hop")
    route
  })
}

// Checks lookups for connections that were open before buckets last moved, away from `before`. That
// was `changes_ago` changes ago, counting the one that moved them.
fn check_open_routes(api: web.Client, before: [Text?], owners: [Text?], changes_ago: Int = 1) {
  listed = api.get_json<Hops>("/hops")
  active = Set.of(listed.hops.filter(hop => not hop.is_drained).map(hop => hop.name))
  kept = List.filled_by(bucket_count, bucket => {
    if before[bucket] is some(name) and active.has(name) { before[bucket] } else { owners[bucket] }
  })

  routes = checked_routes(api, kept, listed.last_change - changes_ago)
  ensure(routes.all(route => route.last_change == listed.last_change), "a lookup has the number")
}

// Returns an edit for each of `count` hops, whose numbers start at `first`.
fn edits_of(action: Str, first: Int, count: Size, weight: Int? = none) -> List<Edit> {
  List.filled_by(count, i => Edit { action, hop: longest_name(first + i), weight })
}

fn follow_and_check(api: web.Client, edit owners: List<Text?>) {
  before = copy owners
  follow(api, edit owners)
  check_counts(api, owners)
  check_open_routes(api, before, owners)
}

// Previews a batch, and then makes it.
fn make_batch(api: web.Client, edits: List<Edit>, edit owners: List<Text?>) {
  shown = api.post_json<Preview>("/changes/preview", json.pretty(json.encode(Batch { edits })))
  _ = api.post_json<Hops>("/changes", json.encode(Batch {
    edits,
    if_last_change: shown.last_change,
  }))

  ensure(api.get_json<LastChange>("/last-change").moves == shown.moves, "a preview is right")
  follow_and_check(api, edit owners)
}

fn main() {
  var server = start()
  var owners = List<Text?>()
  owners.grow_to(bucket_count, none)
  api = new_operator()
  for number in 0..hop_count {
    _ = api.post_json<Hops>("/hops", json.object().put("name", longest_name(number)).finish())
    follow(api, edit owners)
  }

  check_counts(api, owners)

  // Each of these moves nearly every bucket.
  hop = longest_name(500)
  changes: List<(Str, Url, web.Body)> = [
    ("PUT", "/hops/{hop}/weight", :json(`{"weight":1000000}`)),
    ("POST", "/hops/{hop}/drain", :empty),
    ("POST", "/hops/{hop}/resume", :empty),
    ("PUT", "/hops/{hop}/weight", :json(`{"weight":1}`)),
    ("PUT", "/hops/{hop}/weight", :json(`{"weight":1000000}`)),
    ("DELETE", "/hops/{hop}", :empty),
  ]

  for (method, path, body) in changes {
    _ = api.request(path, web.Request { method, body })
    follow_and_check(api, edit owners)
  }

  // These replace every hop, drain half, swap the halves, and give every hop a new weight.
  half = hop_count / 2
  for edits in [
    edits_of("add", 500, 1),
    edits_of("remove", 0, hop_count) + edits_of("add", 2_000, hop_count, weight: 1_000_000),
    edits_of("drain", 2_000, half),
    edits_of("drain", 2_000 + half, half) + edits_of("resume", 2_000, half),
    edits_of("resume", 2_000, hop_count)
      + edits_of("set_weight", 2_000, hop_count, weight: 999_999),
  ] {
    make_batch(api, edits, edit owners)
  }

  // Open connections are carried through this, which moves most buckets from hops that stay.
  earlier = copy owners
  make_batch(
    api,
    edits_of("set_weight", 2_000, 64, weight: 1_000_000)
      + edits_of("set_weight", 2_064, hop_count - 64, weight: 1),
    edit owners,
  )

  // They're carried on through this, which moves none.
  idle = edits_of("set_weight", 2_064, 1, weight: 2)
  _ = api.post_json<Hops>("/changes", json.encode(Batch { edits: idle }))
  ensure(api.get_json<LastChange>("/last-change").moves.is_empty(), "a tiny weight moves nothing")
  check_open_routes(api, earlier, owners, changes_ago: 2)

  before = checked_routes(api, owners)
  _ = exec.stop(server, :kill, 0s)
  server = start()
  ensure(checked_routes(api, owners) == before, "a restart changes no flow's path")
  check_open_routes(api, earlier, owners, changes_ago: 2)
  check_counts(api, owners)
  ensure(exec.stop(server, :term, 10s) is :exited(0), "the server stops cleanly")

  server = start("second")
  ensure(checked_routes(api, owners) == before, "a new admin changes no key and no flow's path")
  check_counts(new_operator("second"), owners)
  ensure(exec.stop(server, :term, 10s) is :exited(0), "the server stops cleanly")
}
