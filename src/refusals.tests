// The requests for a change or a preview that the real server refuses.
import server/scenarios { anonymous }
import ./clients {
  add_hop, batch_of, expect_refused, new_operator, new_router, refusal_of, send_batch, summary,
}
import ./hop_table { max_hops }
import ./servers { with_server }

with scenarios

test "a change that's refused leaves the table alone" {
  with_server(12, () => {
    operator = new_operator()
    before = add_hop(operator, "a").body
    expect add_hop(operator, "a", 2).text_at("error") == "name_taken"
    expect operator.post("/hops/a/drain", "").text_at("error") == "no_active_hop"
    expect operator.delete("/hops/a").status() == 409
    expect operator.delete("/hops/b").status() == 404
    expect operator.post("/hops/a%20b/drain", "").status() == 404
    expect add_hop(operator, "a/b").status() == 400
    for weight in [-1, 0, 1_000_001] {
      expect add_hop(operator, "b", weight).status() == 400
      expect operator.put("/hops/a/weight", "\{\"weight\":{weight}}").status() == 400
    }

    expect operator.get("/hops").body == before
  })
}

test "a guard or a preview that's asked for in the wrong place gets 400" {
  with_server(12, () => {
    (operator, router) = (new_operator(), new_router())
    for name in ["a", "b"] { _ = add_hop(operator, name) }
    before = operator.get("/hops").body
    batch = `{"edits":[{"action":"drain","hop":"b"}]}`
    requests: List<(Str, Str, Str)> = [
      ("POST", "/hops/b/drain", `{"if_last_change": 0}`),
      ("POST", "/hops/b/drain", `{"if_last_change": 2}`),
      ("DELETE", "/hops/b", `{"if_last_change": 2}`),
      ("POST", "/rebalance", "junk"),
      ("POST", "/hops/b/drain?if_last_change=2", ""),
      ("POST", "/changes?if_last_change=0", batch),
      ("POST", "/changes?preview=true", batch),
      ("POST", "/changes/preview?if_last_change=2", batch),
    ]

    expect_refused(operator, requests, 400)
    expect_refused(router, requests, 403)
    expect_refused(anonymous(), requests, 401)
    expect operator.get("/hops").body == before
  })
}

test "an empty object does for no body, and a read ignores parameters that it doesn't know" {
  with_server(12, () => {
    operator = new_operator()
    for name in ["a", "b"] { _ = add_hop(operator, name) }
    body = each("", `{}`, " \{ }\n")
    for path in ["/hops/b/drain", "/hops/b/resume", "/rebalance", "/rebalance?"] {
      expect operator.post(path, body).status() == 200
    }

    expect operator.call("DELETE", "/hops/b", body).int_at("last_change") == 5
    flow = "/lookup?src=10.0.0.1&src_port=1&dst=192.0.2.7&dst_port=443"
    for (path, extra) in [(flow, "&protocol=6"), ("/hops", "?x=1"), ("/last-change", "?x=1")] {
      reply = operator.get(path + extra)
      expect reply.status() == 200 and reply.body == operator.get(path).body
    }
  })
}

test "an if_last_change is stale if it fits in 64 bits, and malformed if it doesn't" {
  with_server(12, () => {
    operator = new_operator()
    for name in ["a", "b"] { _ = add_hop(operator, name) }
    body = `{"edits":[{"action":"drain","hop":"b"}],"if_last_change":*}`
    for stale in ["-1", "9223372036854775807"] {
      expect refusal_of(operator, body.replace("*", stale)).starts_with("409 table_changed")
    }

    expect refusal_of(operator, body.replace("*", "9223372036854775808")).starts_with("400")
    expect operator.get("/hops").int_at("last_change") == 2
  })
}

test "a refusal's field counts edits from 0, and its message counts them from 1" {
  with_server(12, () => {
    operator = new_operator()
    for name in ["a", "b"] { _ = add_hop(operator, name) }
    refused = send_batch(operator, "drain b, add c 0")
    expect refused.status() == 400 and refused.text_at("field") == "edits[1].weight"
    expect refusal_of(operator, batch_of("drain b, drain a 1"))
      == "400 bad_request: The action in edit 2 takes no weight."
  })
}

test "a body that's read may have a stet_version of 1, and no other" {
  with_server(12, () => {
    operator = new_operator()
    _ = add_hop(operator, "a")
    expect operator.post("/hops", `{"name": "b", "stet_version": 2}`).status() == 400
    expect operator.post("/hops", `{"name": "b", "stet_version": 1}`).status() == 201
    expect operator.post("/hops/b/drain", `{"stet_version": 1}`).status() == 400
  })
}

const key_like_name = "key_0123456789abcdef0123456789abcdef"

test "only a batch's refusal names an edit" {
  with_server(12, () => {
    operator = new_operator()
    _ = send_batch(operator, List.filled_by(max_hops, i => "add h{i}").join(", "))
    expect summary(add_hop(operator, key_like_name))
      == "400 bad_request: The name looks like it has a key or a session in it."
    expect refusal_of(operator, batch_of("drain x, add {key_like_name}"))
      == "400 bad_request: The name in edit 2 looks like it has a key or a session in it."
    expect summary(operator.delete("/hops/x")) == "404 not_found: it wasn't found"
    expect summary(add_hop(operator, "h0"))
      == "409 name_taken: There's already a hop with that name."
    expect summary(add_hop(operator, "x")) == "409 too_many_hops: A table has at most 1024 hops."
  })
}

test "a request with two faults gets the refusal for the first that's checked" {
  with_server(12, () => {
    operator = new_operator()
    (weighted, secret) = (batch_of("drain a 1"), batch_of("add {key_like_name}"))
    requests: List<(Str, Str, Str)> = [
      ("/hops/a%20b/drain?x", "junk", "wasn't found"),
      ("/hops/a/drain?x", "junk", "takes no body"),
      ("/changes?x", weighted, "takes no weight"),
      ("/changes/preview?x", weighted, "takes no query"),
      ("/changes?x", secret, "takes no query"),
      ("/changes/preview?x", secret, "takes no query"),
    ]

    for (target, body, message) in requests {
      expect operator.post(target, body).text_at("message").contains(message)
    }
  })
}
