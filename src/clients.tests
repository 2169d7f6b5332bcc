// The server's settings and callers, for the tests that run it.
import json { Json }
import server/scenarios { Reply, TestClient, anonymous, as_user }

pub const admin_settings: List<Str> = ["ADMIN_NAME=admin", "ADMIN_PASSWORD=a long password"]

pub fn log_in(password: Str = "a long password", name: Str = "admin") -> Reply {
  anonymous().post("/login", json.object().put("name", name).put("password", password).finish())
}

pub fn admin() -> TestClient { as_user("admin").with_login(log_in()) }

pub fn create_key(by: TestClient, kind: Str) -> Reply {
  by.post("/keys", json.object().put("kind", kind).put("label", "a {kind}").finish())
}

pub fn holder_of(created: Reply) -> TestClient {
  as_user(created.text_at("kind")).with_header("authorization", "Bearer {created.text_at("key")}")
}

pub fn new_operator() -> TestClient { holder_of(create_key(admin(), "operator")) }

pub fn new_router() -> TestClient { holder_of(create_key(admin(), "router")) }

pub fn add_hop(operator: TestClient, name: Str, weight: Int = 1) -> Reply {
  operator.post("/hops", json.object().put("name", name).put("weight", weight).finish())
}

data SentEdit { action: Text, hop: Text, weight: Int? }
data SentBatch is Json { edits: List<SentEdit>, if_last_change: Int? }

// Returns the body of a batch, from edits such as "drain a, add b 2".
pub fn batch_of(edits: Str, if_last_change: Int? = none) -> Text {
  sent = edits.split(',').map(each => {
    words = each.words().list()
    SentEdit { action: words[0], hop: words[1], weight: words.get(2)?.to_int() }
  })

  json.encode(SentBatch { edits: sent, if_last_change })
}

pub fn send_batch(operator: TestClient, edits: Str, if_last_change: Int? = none) -> Reply {
  operator.post("/changes", batch_of(edits, if_last_change))
}

pub fn preview(operator: TestClient, edits: Str, if_last_change: Int? = none) -> Reply {
  operator.post("/changes/preview", batch_of(edits, if_last_change))
}

// Writes the status, the code and the message of a refusal.
pub fn summary(refused: Reply) -> Text {
  "{refused.status()} {refused.text_at("error")}: {refused.text_at("message")}"
}

// Returns the summary of a batch that's refused, as its preview must be.
pub fn refusal_of(operator: TestClient, body: Str) -> Text {
  (shown, reply) = (operator.post("/changes/preview", body), operator.post("/changes", body))
  expect shown.status() == reply.status() and shown.body == reply.body
  summary(reply)
}

pub data ListedHop is Json { name: Text, weight: Int, is_drained: Bool, buckets: Int }

pub fn hops_in(reply: Reply) -> List<ListedHop> {
  json.decode<List<ListedHop>>(reply.json_at("hops"))
}

// Writes the buckets of each hop in a reply, as in "a=4 b=8".
pub fn holdings(reply: Reply) -> Text {
  hops_in(reply).map(hop => "{hop.name}={hop.buckets}").join(" ")
}

pub data ListedMove is Json { from: Text?, to: Text, buckets: List<Int> }

pub fn moves_in(reply: Reply) -> List<ListedMove> {
  json.decode<List<ListedMove>>(reply.json_at("moves"))
}

// Looks up the flow that has this source port.
pub fn look_up(router: TestClient, port: Int, since: Int? = none) -> Reply {
  extra = if since is some(number) { "&since={number}" } else { "" }
  router.get("/lookup?src=10.0.0.1&src_port={port}&dst=192.0.2.7&dst_port=443{extra}")
}

// Returns the bucket and the hop of each of `count` flows, which are the same flows every time.
pub fn paths(router: TestClient, count: Size = 40, since: Int? = none) -> List<(Int, Text)> {
  List.filled_by(count, port => {
    reply = look_up(router, port, since)
    (reply.int_at("bucket"), reply.text_at("hop"))
  })
}

// Expects each of `requests`, which are a method, a path and a body, to get this status.
pub fn expect_refused(client: TestClient, requests: [(Str, Str, Str)], status: Int) {
  for (method, path, body) in requests { expect client.call(method, path, body).status() == status }
}
