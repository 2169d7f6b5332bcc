// The requests for a change or a preview that the real server refuses.
import server/scenarios { anonymous }
import ./clients { add_hop, expect_refused, new_operator, new_router }
import ./servers { with_server }

with scenarios

test "a change that's refused leaves the table alone" {
  with_server(12, () => {
    operator = new_operator()
    before = add_hop(operator, "a").body
    expect add_hop(operator, "a", 2).text_at("error") == "name_taken"
    expect operator.post("/hops/a/drain", "").text_at("error") == "no_active_hop"
    expect operator.delete("/hops/a").status() == 409
    expect operator.delete("/hops/b").status() == 404
    expect operator.post("/hops/a%20b/drain", "").status() == 404
    expect add_hop(operator, "a/b").status() == 400
    for weight in [-1, 0, 1_000_001] {
      expect add_hop(operator, "b", weight).status() == 400
      expect operator.put("/hops/a/weight", "\{\"weight\":{weight}}").status() == 400
    }

    expect operator.get("/hops").body == before
  })
}

test "a guard or a preview that's asked for in the wrong place gets 400" {
  with_server(12, () => {
    (operator, router) = (new_operator(), new_router())
    for name in ["a", "b"] { _ = add_hop(operator, name) }
    before = operator.get("/hops").body
    batch = `{"edits":[{"action":"drain","hop":"b"}]}`
    requests: List<(Str, Str, Str)> = [
      ("POST", "/hops/b/drain", `{"if_last_change": 0}`),
      ("POST", "/hops/b/drain", `{"if_last_change": 2}`),
      ("DELETE", "/hops/b", `{"if_last_change": 2}`),
      ("POST", "/rebalance", "junk"),
      ("POST", "/hops/b/drain?if_last_change=2", ""),
      ("POST", "/changes?if_last_change=0", batch),
      ("POST", "/changes?preview=true", batch),
      ("POST", "/changes/preview?if_last_change=2", batch),
    ]

    expect_refused(operator, requests, 400)
    expect_refused(router, requests, 403)
    expect_refused(anonymous(), requests, 401)
    expect operator.get("/hops").body == before
  })
}

test "an empty object does for no body, and a read ignores parameters that it doesn't know" {
  with_server(12, () => {
    operator = new_operator()
    for name in ["a", "b"] { _ = add_hop(operator, name) }
    body = each("", `{}`, " \{ }\n")
    for path in ["/hops/b/drain", "/hops/b/resume", "/rebalance", "/rebalance?"] {
      expect operator.post(path, body).status() == 200
    }

    expect operator.call("DELETE", "/hops/b", body).int_at("last_change") == 5
    flow = "/lookup?src=10.0.0.1&src_port=1&dst=192.0.2.7&dst_port=443"
    for (path, extra) in [(flow, "&protocol=6"), ("/hops", "?x=1"), ("/last-change", "?x=1")] {
      reply = operator.get(path + extra)
      expect reply.status() == 200 and reply.body == operator.get(path).body
    }
  })
}
