// These tests run the real server on a simulated network, disk and clock.
import server/access_test { Customer }
import server/request_search
import server/scenarios {
  anonymous, as_user, checkpoint, count_writes_containing, kill, start, wait,
}
import ./clients {
  look_up, paths, add_hop, holdings, admin, admin_settings, create_key, holder_of, log_in,
  new_operator, new_router,
}
import ./servers { with_server }

with scenarios

test "a table has 65,536 buckets unless the first start says otherwise" {
  scenarios.run(main, settings: admin_settings, () => {
    expect new_operator().get("/hops").int_at("bucket_count") == 65_536
  })
}

test "the number of buckets is fixed at the first start" {
  with_server(12, () => {
    kill()
    since = checkpoint()
    start(["BUCKETS=13"])
    expect since.exit_codes() == [2]
    expect since.was_logged("the saved table has 12 buckets")

    start(["BUCKETS="])
    expect new_operator().get("/hops").int_at("bucket_count") == 12
  })
}

// Expects each of `requests`, which are a method, a path and a body, to get this status.
fn expect_refused(client: scenarios.TestClient, requests: [(Str, Str, Str)], status: Int) {
  for (method, path, body) in requests { expect client.call(method, path, body).status() == status }
}

const operator_requests: List<(Str, Str, Str)> = [
  ("GET", "/hops", ""),
  ("POST", "/hops", `{"name":"a"}`),
  ("DELETE", "/hops/a", ""),
  ("POST", "/hops/a/drain", ""),
  ("POST", "/hops/a/resume", ""),
  ("PUT", "/hops/a/weight", `{"weight":2}`),
  ("POST", "/rebalance", ""),
  ("POST", "/changes", `{"edits":[{"action":"add","hop":"a"}]}`),
  ("POST", "/changes/preview", `{"edits":[{"action":"add","hop":"a"}]}`),
  ("GET", "/last-change", ""),
]

test "only an operator's key works on the operators' routes" {
  with_server(12, () => {
    expect_refused(anonymous(), operator_requests, 401)
    expect_refused(anonymous().with_header("authorization", "Bearer key_0"), operator_requests, 401)
    expect_refused(admin(), operator_requests, 401)
    expect_refused(new_router(), operator_requests, 403)
  })
}

test "only the admin manages keys" {
  with_server(12, () => {
    id = create_key(admin(), "router").text_at("id")
    requests: List<(Str, Str, Str)> = [
      ("GET", "/keys", ""),
      ("POST", "/keys", `{"kind":"operator","label":"mine"}`),
      ("DELETE", "/keys/{id}", ""),
    ]

    for client in [anonymous(), new_router(), new_operator()] {
      expect_refused(client, requests, 401)
    }

    expect log_in("a wrong password").status() == 401
  })
}

test "a key is shown once, and works until it's revoked" {
  with_server(12, () => {
    (kept, revoked) = (create_key(admin(), "operator"), create_key(admin(), "operator"))
    listed = admin().get("/keys")
    expect listed.int_at("keys.size") == 2 and listed.text_at("keys.0.kind") == "operator"
    expect not listed.contains(kept.text_at("key"))
    expect count_writes_containing(kept.text_at("key")) == 0

    expect admin().delete("/keys/{revoked.text_at("id")}").status() == 204
    expect admin().delete("/keys/{revoked.text_at("id")}").status() == 404
    kill()
    start([])
    expect holder_of(kept).get("/hops").status() == 200
    expect holder_of(revoked).get("/hops").status() == 401
  })
}

test "a key of either kind is revoked by its id, and no other is" {
  with_server(12, () => {
    keys = ["router", "operator", "router", "operator"].map(kind => create_key(admin(), kind))
    _ = add_hop(holder_of(keys[1]), "a")
    revoked = each(0..4)
    path = "/keys/{keys[revoked].text_at("id")}"
    expect admin().delete(path).status() == 204
    again = admin().delete(path)
    expect again.status() == 404
      and again.body == `{"error":"not_found","message":"it wasn't found"}`
    for at, key in keys {
      expect look_up(holder_of(key), 1).status() == if at == revoked { 401 } else { 200 }
    }
  })
}

test "a key that's sent in place of its id isn't logged" {
  with_server(12, () => {
    key = create_key(admin(), "operator").text_at("key")
    since = checkpoint()
    expect admin().delete("/keys/{key}").status() == 404
    expect not since.was_logged(key)
  })
}

test "the log says which hop or key each write was about, and who made it" {
  with_server(12, () => {
    created = create_key(admin(), "operator")
    (operator, id) = (holder_of(created), created.text_at("id"))
    since = checkpoint()
    for name in ["a", "b"] { _ = add_hop(operator, name) }
    _ = operator.post("/hops/a/drain", "")
    _ = operator.post("/hops/b/drain", "")  // This is refused.
    _ = admin().delete("/keys/{id}")
    expect since.was_logged("hops: add b by key:{id}")
    expect since.was_logged("hops: drain a by key:{id}") and not since.was_logged("drain b")
    expect since.was_logged("keys: revoke {id} by {log_in().text_at("id")}")
  })
}

test "an old session needs the password to create a key" {
  with_server(12, () => {
    session = admin()
    wait(11m)
    expect create_key(session, "router").status() == 403
    body = `{"kind":"router","label":"edge","password":"a long password"}`
    expect session.post("/keys", body).status() == 201
    expect session.post("/logout", "").status() == 204
    expect session.get("/keys").status() == 401
  })
}

test "keys outlast a change of the admin's password" {
  with_server(12, () => {
    operator = new_operator()
    body = `{"password":"a long password","new_password":"another long password"}`
    expect admin().put("/password", body).status() == 200
    expect log_in().status() == 401 and log_in("another long password").status() == 200
    expect operator.get("/hops").status() == 200
  })
}

test "an operator adds, reweighs, drains, resumes and removes hops" {
  with_server(12, () => {
    operator = new_operator()
    expect operator.get("/hops").body
      == `{"bucket_count":12,"last_change":0,"is_balanced":true,"hops":[]}`

    first = operator.post("/hops", `{"name":"b"}`)
    expect first.status() == 201
    expect first.json_at("hops") == `[{"name":"b","weight":1,"is_drained":false,"buckets":12}]`
    expect holdings(add_hop(operator, "a", 2)) == "a=8 b=4"
    expect holdings(add_hop(operator, "fe80::1", 3)) == "a=4 b=2 fe80::1=6"
    expect holdings(operator.put("/hops/fe80::1/weight", `{"weight":1}`)) == "a=6 b=3 fe80::1=3"

    drained = operator.post("/hops/a/drain", "")
    expect holdings(drained) == "a=0 b=6 fe80::1=6"
    expect drained.json_at("hops.0") == `{"name":"a","weight":2,"is_drained":true,"buckets":0}`
    expect holdings(operator.put("/hops/a/weight", `{"weight":4}`)) == "a=0 b=6 fe80::1=6"
    expect holdings(operator.post("/hops/a/resume", "")) == "a=8 b=2 fe80::1=2"
    expect holdings(operator.delete("/hops/a")) == "b=6 fe80::1=6"
    expect holdings(operator.get("/hops")) == "b=6 fe80::1=6"
  })
}

test "a change that's refused leaves the table alone" {
  with_server(12, () => {
    operator = new_operator()
    before = add_hop(operator, "a").body
    expect add_hop(operator, "a", 2).text_at("error") == "name_taken"
    expect operator.post("/hops/a/drain", "").text_at("error") == "no_active_hop"
    expect operator.delete("/hops/a").status() == 409
    expect operator.delete("/hops/b").status() == 404
    expect operator.post("/hops/a%20b/drain", "").status() == 404
    expect add_hop(operator, "a/b").status() == 400
    for weight in [-1, 0, 1_000_001] {
      expect add_hop(operator, "b", weight).status() == 400
      expect operator.put("/hops/a/weight", "\{\"weight\":{weight}}").status() == 400
    }

    expect operator.get("/hops").body == before
  })
}

test "a guard or a preview that's asked for in the wrong place gets 400" {
  with_server(12, () => {
    (operator, router) = (new_operator(), new_router())
    for name in ["a", "b"] { _ = add_hop(operator, name) }
    before = operator.get("/hops").body
    batch = `{"edits":[{"action":"drain","hop":"b"}]}`
    requests: List<(Str, Str, Str)> = [
      ("POST", "/hops/b/drain", `{"if_last_change": 0}`),
      ("POST", "/hops/b/drain", `{"if_last_change": 2}`),
      ("DELETE", "/hops/b", `{"if_last_change": 2}`),
      ("POST", "/rebalance", "junk"),
      ("POST", "/hops/b/drain?if_last_change=2", ""),
      ("POST", "/changes?if_last_change=0", batch),
      ("POST", "/changes?preview=true", batch),
      ("POST", "/changes/preview?if_last_change=2", batch),
    ]

    expect_refused(operator, requests, 400)
    expect_refused(router, requests, 403)
    expect_refused(anonymous(), requests, 401)
    expect operator.get("/hops").body == before
  })
}

test "an empty object does for no body, and a read ignores parameters that it doesn't know" {
  with_server(12, () => {
    operator = new_operator()
    for name in ["a", "b"] { _ = add_hop(operator, name) }
    body = each("", `{}`, " \{ }\n")
    for path in ["/hops/b/drain", "/hops/b/resume", "/rebalance", "/rebalance?"] {
      expect operator.post(path, body).status() == 200
    }

    expect operator.call("DELETE", "/hops/b", body).int_at("last_change") == 5
    flow = "/lookup?src=10.0.0.1&src_port=1&dst=192.0.2.7&dst_port=443"
    for (path, extra) in [(flow, "&protocol=6"), ("/hops", "?x=1"), ("/last-change", "?x=1")] {
      reply = operator.get(path + extra)
      expect reply.status() == 200 and reply.body == operator.get(path).body
    }
  })
}

// This is the example in README.md.
test "a table that can't be balanced without moving bystanders says so, until it's rebalanced" {
  with_server(8, () => {
    operator = new_operator()
    _ = add_hop(operator, "A", 8)
    for i in 0..8 { _ = add_hop(operator, "s{i}") }
    expect holdings(operator.get("/hops")) == "A=4 s0=0 s1=1 s2=1 s3=0 s4=1 s5=0 s6=0 s7=1"
    for name in ["s0", "s3", "s5", "s6"] { expect operator.delete("/hops/{name}").status() == 200 }

    unbalanced = operator.get("/hops")
    expect holdings(unbalanced) == "A=4 s1=1 s2=1 s4=1 s7=1"
    expect unbalanced.json_at("is_balanced") == "false"

    rebalanced = operator.post("/rebalance", "")
    expect holdings(rebalanced) == "A=5 s1=0 s2=1 s4=1 s7=1"
    expect rebalanced.json_at("is_balanced") == "true"
  })
}

test "a lookup needs a key, a whole flow and a hop" {
  with_server(12, () => {
    (operator, router) = (new_operator(), new_router())
    expect look_up(router, 1).status() == 409
    _ = add_hop(operator, "a")
    expect look_up(router, 0).text_at("hop") == "a" and look_up(operator, 65_535).status() == 200
    expect look_up(anonymous(), 1).status() == 401 and look_up(admin(), 1).status() == 401

    expect look_up(router, -1).status() == 400 and look_up(router, 65_536).status() == 400
    expect router.get("/lookup?src=10.0.0.1&src_port=1&dst=192.0.2.7").status() == 400
    expect router.get("/lookup?src=10.0.1&src_port=1&dst=192.0.2.7&dst_port=2").status() == 400
  })
}

test "each address and port counts toward the bucket, and nothing else does" {
  scenarios.run(main, settings: admin_settings, () => {
    (operator, router) = (new_operator(), new_router())
    _ = add_hop(operator, "a")
    query = "src=10.0.0.1&src_port=5000&dst=2001:db8::7&dst_port=443"
    reply = router.get("/lookup?{query}").body
    expect operator.get("/lookup?{query.replace("10.0.0.1", "::ffff:a00:1")}&ttl=9").body == reply

    // One other flow could share the bucket by chance, so this tries two.
    for part in ["10.0.0.1", "5000", "::7", "443"] {
      expect ["0", "1"].any(digit => {
        other = router.get("/lookup?{query.replace(part, "{part}{digit}")}")
        expect other.status() == 200
        other.body != reply
      })
    }
  })
}

test "a flow changes its path only if its own hop leaves, or a new hop takes it" {
  with_server(12, () => {
    (operator, router) = (new_operator(), new_router())
    for name in ["a", "b", "c"] { _ = add_hop(operator, name) }
    first = paths(router)
    expect paths(router) == first and first.any(path => path.1 == "b")

    _ = operator.delete("/hops/b")
    second = paths(router)
    _ = add_hop(operator, "d")
    third = paths(router)
    expect third.any(path => path.1 == "d")
    for i, (bucket, hop) in first {
      expect second[i].0 == bucket and third[i].0 == bucket
      expect if hop == "b" { second[i].1 != "b" } else { second[i].1 == hop }
      expect third[i].1 == second[i].1 or third[i].1 == "d"
    }
  })
}

test "the last change lists the buckets that moved" {
  with_server(12, () => {
    operator = new_operator()
    expect operator.get("/last-change").status() == 404
    _ = add_hop(operator, "a")
    expect operator.get("/last-change").json_at("moves")
      == `[{"from":null,"to":"a","buckets":[0,1,2,3,4,5,6,7,8,9,10,11]}]`

    _ = add_hop(operator, "b")
    _ = add_hop(operator, "c")
    expect operator.post("/hops/b/drain", "").int_at("last_change") == 4
    drained = operator.get("/last-change")
    expect drained.int_at("number") == 4 and drained.int_at("buckets_moved") == 4
    expect drained.text_at("action") == "drain" and drained.text_at("hop") == "b"
    expect drained.json_at("moves")
      == `[{"from":"b","to":"a","buckets":[2,3]},{"from":"b","to":"c","buckets":[4,5]}]`

    // A request that's refused, or alters nothing, isn't a change.
    expect add_hop(operator, "a").status() == 409
    expect operator.post("/hops/b/drain", "").status() == 200
    expect operator.post("/hops/a/resume", "").status() == 200
    expect operator.put("/hops/a/weight", `{"weight":1}`).status() == 200
    expect operator.post("/rebalance", "").status() == 200
    expect operator.get("/last-change").body == drained.body

    _ = operator.delete("/hops/b")
    removed = operator.get("/last-change")
    expect removed.text_at("action") == "remove" and removed.json_at("moves") == "[]"
  })
}

fn set_up_network(name: Str) -> Customer {
  (operator, router) = (new_operator(), new_router())
  for hop in ["{name}-1", "{name}-2"] { _ = add_hop(operator, hop) }
  _ = look_up(router, 1)
  Customer { people: [operator, router, admin()] }
}

// This sends thousands of generated requests, and fails if one breaks a rule in state.stet, causes
// a panic or gets a 500.
test "no sequence of requests breaks a rule" (seed: request_search.Seed) {
  set_time_limit(120s)
  request_search.run(scene => with_server(12, scene), seed, set_up_network)
}
