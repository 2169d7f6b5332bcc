// Tests that cover every route. A new route fails them until it has a line in `samples`.
import clock { FakeRandom }
import codec
import json { Json }
import server/scenarios {
  Reply, TestClient, anonymous, checkpoint, kill, served_routes, start, stored_rows, wait,
}
import ./clients {
  add_hop, admin, admin_settings, create_key, holder_of, log_in, look_up, new_operator, new_router,
  paths,
}
import ./flows { HashKey, sample_key }
import ./hop_table { BucketCount }
import ./servers { with_key }
import ./main

with scenarios

type Caller = stranger | router | operator | admin

// A request that works for its `callers`, if the samples are sent in order. Its `:name` is the hop
// "b", and its `:id` is a spare key's.
data Sample { method: Str, route: Str, callers: List<Caller>, body: Str = "", query: Str = "" }

const sample_batch = `{"edits":[{"action":"drain","hop":"b"},{"action":"add","hop":"c"}]}`

const samples: List<Sample> = [
  Sample { method: "GET", route: "/healthz", callers: Caller.all },
  Sample {
    method: "POST",
    route: "/login",
    callers: Caller.all,
    body: `{"name":"admin","password":"a long password"}`,
  },
  Sample { method: "POST", route: "/hops", callers: [:operator], body: `{"name":"b"}` },
  Sample { method: "PUT", route: "/hops/:name/weight", callers: [:operator], body: `{"weight":2}` },
  Sample { method: "POST", route: "/hops/:name/drain", callers: [:operator] },
  Sample { method: "POST", route: "/hops/:name/resume", callers: [:operator] },
  Sample { method: "POST", route: "/rebalance", callers: [:operator] },
  Sample { method: "POST", route: "/changes/preview", callers: [:operator], body: sample_batch },
  Sample { method: "POST", route: "/changes", callers: [:operator], body: sample_batch },
  Sample { method: "GET", route: "/hops", callers: [:operator] },
  Sample { method: "GET", route: "/last-change", callers: [:operator] },
  Sample {
    method: "GET",
    route: "/lookup",
    callers: [:router, :operator],
    query: "?src=10.0.0.1&src_port=1&dst=192.0.2.7&dst_port=443",
  },
  Sample { method: "DELETE", route: "/hops/:name", callers: [:operator] },
  Sample {
    method: "POST",
    route: "/keys",
    callers: [:admin],
    body: `{"kind":"router","label":"x"}`,
  },
  Sample { method: "GET", route: "/keys", callers: [:admin] },
  Sample { method: "DELETE", route: "/keys/:id", callers: [:admin] },
  Sample { method: "POST", route: "/logout", callers: [:admin] },
  Sample {
    method: "PUT",
    route: "/password",
    callers: [:admin],
    body: `{"password":"a long password","new_password":"another long password"}`,
  },
]

data Exchange { sample: Sample, caller: Caller, reply: Reply }

// Sends each sample as each kind of caller.
fn send_samples() -> List<Exchange> {
  (router, operator) = (new_router(), new_operator())
  spare_id = create_key(admin(), "router").text_at("id")
  _ = add_hop(operator, "a")
  var exchanges = List<Exchange>()
  for sample in samples {
    path = sample.route.replace(":name", "b").replace(":id", spare_id) + sample.query
    clients = [anonymous(), router, operator, admin()]
    for caller in Caller.all {
      reply = clients[Int(caller)].call(sample.method, path, sample.body)
      exchanges.push(Exchange { sample, caller, reply })
    }
  }

  exchanges
}

test "the samples cover every route" {
  with_key(sample_key, 1, () => {
    expect served_routes().map(((method, route)) => "{method} {route}").sorted()
      == samples.map(sample => "{sample.method} {sample.route}").sorted()
  })
}

test "each route works for its own callers, and refuses all others" {
  with_key(sample_key, 12, () => {
    for Exchange { sample, caller, reply } in send_samples() {
      if sample.callers.has(caller) {
        expect 200 <= reply.status() < 300
      } else {
        // A key is only recognized on the routes that take keys, and a session only on the others.
        is_known = caller == :router and sample.callers.has(:operator)
        expect reply.status() == if is_known { 403 } else { 401 }
      }
    }
  })
}

// Returns bodies that each have more than `body`, which is a JSON object or empty.
fn with_more(body: Str) -> List<Text> {
  fields = [`"if_last_change":0`, `"preview":true`, `"x":null`, `"":{}`]
  if body.is_empty() {
    others: List<Text> = ["junk", " ", "null", "0", "[]", `""`, `{`, `{}{}`, `{"stet_version":1}`]
    return others + fields.map(field => "\{{field}}")
  }

  // A field goes in each object in turn, such as a batch's edits.
  var bodies: List<Text> = [body + body, body + "junk"]
  for at, byte in body.bytes {
    if byte == '}' {
      bodies.append(fields.map(field => "{body[..at]},{field}{body[at..]}"))
    }
  }

  bodies
}

test "no change or preview is carried out with part of its query or body ignored" {
  with_key(sample_key, 12, () => {
    (operator, router) = (new_operator(), new_router())
    _ = add_hop(operator, "a")
    for sample in samples.filter(each => each.callers == [:operator] and each.method != "GET") {
      path = sample.route.replace(":name", "b")
      queries = ["if_last_change=0", "preview=true", "weight=2", "name=b", "x", "x=", "=1", "&x"]
      requests = queries.map(query => ("{path}?{query}", Text(sample.body)))
        + with_more(sample.body).map(body => (copy path, copy body))

      rows = stored_rows()
      for (target, body) in requests {
        // A batch does take this field after its edits, and finds that it's stale.
        refusal = if body.ends_with(`],"if_last_change":0}`) { 409 } else { 400 }
        body_type = if body == "junk" { scenarios.BodyType.text } else { :json }
        for (client, status) in [(anonymous(), 401), (copy router, 403), (copy operator, refusal)] {
          expect client.call(sample.method, target, body, body_type).status() == status
        }
      }

      expect stored_rows() == rows
      expect operator.call(sample.method, path, sample.body).status() < 300
    }
  })
}

// Returns the replies to the samples, and to requests that are refused since there's no hop yet.
// It ends with a start that's refused and one that isn't, for the sake of what they log.
fn use_everything() -> List<Reply> {
  early = new_operator()
  var replies: List<Reply> = [look_up(early, 1), early.get("/last-change")]
  replies.append(send_samples().map(exchange => exchange.reply))
  kill()
  since = checkpoint()
  start(["BUCKETS=99"])
  expect since.exit_codes() == [2]
  start(["BUCKETS="])
  replies
}

// The simulated disk isn't equally fast in each run, so times differ, and so do ids, which hold
// one.
fn without_times(reply: Reply) -> Text {
  var body = copy reply.body
  for field in [`"made_at":"`, `"created_at":"`, `"id":"`] {
    parts = body.split_text(field).list()
    body = parts[0] + parts[1..].map(part => Text(part.cut('"').1 else "")).join("")
  }

  headers = reply.header_text.lines().filter(line => not line.starts_with("date: "))
  "{headers.join("\n")}\n{body}"
}

// The server's other random numbers, such as those in API keys, are the same each time.
fn replies_under(key: HashKey, bucket_count: BucketCount) -> List<Text> {
  var replies = List<Text>()
  with Random = FakeRandom.new() {
    with_key(key, bucket_count, () => replies = use_everything().map(reply => without_times(reply)))
  }

  replies
}

fn is_lookup(reply: Str) -> Bool { reply.contains(`{"bucket":`) }

test "no reply depends on the hash key, but for a flow's bucket and hop" {
  other_key = HashKey.random()

  // With one bucket, even a lookup has to be the same.
  expect replies_under(sample_key, 1) == replies_under(other_key, 1)

  (one, other) = (replies_under(sample_key, 1_000), replies_under(other_key, 1_000))
  expect one != other
  expect one.filter(reply => not is_lookup(reply)) == other.filter(reply => not is_lookup(reply))
}

data SavedKey is Json { bytes: List<Int> }

test "the hash key that a first start makes isn't spelled out in a reply or the log" {
  scenarios.run(main.main, autostart: false, settings: admin_settings, () => {
    since = checkpoint()
    start([])
    said = use_everything().map(reply => reply.header_text + reply.body)
      + since.log_lines()
      + [since.output()]

    // Six bytes are too many to turn up by chance, and are whole letters in base64.
    numbers = json.decode<SavedKey>(stored_rows("hash_key")[0].value).bytes[..6]
    bytes = numbers.map(number => u8(number))
    decimals = numbers.map(number => "{number}")
    hex = codec.hex(bytes)
    for spelling in [
      hex,
      hex.upper_ascii(),
      codec.base64(bytes),
      decimals.join(","),
      decimals.join(", "),
    ] {
      expect not said.any(text => text.contains(spelling))
    }
  })
}

// Sends `secret` to every route as each kind of caller, in each place where it doesn't belong.
fn send_misplaced(secret: Str, router: TestClient, operator: TestClient) {
  in_url = secret.percent_encode()
  for sample in samples {
    path = sample.route.replace(":name", in_url).replace(":id", in_url)
    for (target, body) in [
      (path + sample.query, copy sample.body),
      ("{path}/{in_url}", ""),
      ("{path}?since={in_url}", ""),
      ("{path}?src={in_url}&{in_url}=1", json.object().put(secret, secret).finish()),
    ] {
      if not target.contains(in_url) { continue }
      for client in [anonymous(), router, operator, admin()] {
        _ = client.call(sample.method, target, body)
      }
    }

    // It also takes the place of each text in the body.
    pieces = sample.body.split('"').map(piece => Text(piece))
    for at in 1..pieces.size by 2 {
      if pieces[at] == secret { continue }  // A password does belong here.
      var changed = copy pieces
      changed[at] = secret
      for client in [anonymous(), router, operator, admin()] {
        _ = client.call(sample.method, path, changed.join(`"`))
      }
    }
  }
}

test "a key, a session or a password in the wrong place reaches neither the log nor a router" {
  with_key(sample_key, 12, () => {
    since = checkpoint()
    (router, operator) = (create_key(admin(), "router"), create_key(admin(), "operator"))
    _ = add_hop(holder_of(operator), "a")
    secret: Text = match each(0..4) {
      0 => router.text_at("key")
      1 => operator.text_at("key")
      2 => log_in().text_at("token")
      else => "a long password"
    }

    send_misplaced(secret, holder_of(router), holder_of(operator))
    wait(1m)  // Refusals are logged in batches.
    expect since.log_lines().filter(line => line.contains(secret)) == []
    expect not since.was_logged(secret.percent_encode())
    expect paths(holder_of(router)).all(path => not path.1.contains(secret))
  })
}

// Leaves out the table and its last change, which are replaced and don't pile up.
fn bytes_kept() -> Int {
  stored_rows()
    .sum(row => if row.table is "hop_table" | "change_record" { 0 } else { row.value.size })
}

test "however many hops there are, a request leaves little behind, and a change can be retried" {
  with_key(sample_key, 12, () => {
    operator = new_operator()
    spare_id = create_key(admin(), "router").text_at("id")
    for i in 0..each(1, 200) { _ = add_hop(operator, i.zero_pad(64)) }
    for i, sample in samples {
      is_for_operator = sample.callers.has(:operator)
      client = (if is_for_operator { copy operator } else { admin() }).with_header(
        "idempotency-key",
        "k{i}",
      )
      path = sample.route.replace(":name", "b").replace(":id", spare_id) + sample.query
      before = bytes_kept()
      first = client.call(sample.method, path, sample.body)
      expect first.status() < 300 and bytes_kept() - before < 5_000
      if sample.callers == [:operator] {
        again = client.call(sample.method, path, sample.body)
        expect again.status() == first.status() and again.body == first.body
      }
    }
  })
}
