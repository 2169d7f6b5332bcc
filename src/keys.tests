// Issuing and revoking keys, and which routes each kind opens, on the real server.
import server/scenarios { anonymous, checkpoint, count_writes_containing, kill, start, wait }
import ./clients {
  add_hop, admin, create_key, expect_refused, holder_of, log_in, look_up, new_operator, new_router,
}
import ./servers { with_server }

with scenarios

const operator_requests: List<(Str, Str, Str)> = [
  ("GET", "/hops", ""),
  ("POST", "/hops", `{"name":"a"}`),
  ("DELETE", "/hops/a", ""),
  ("POST", "/hops/a/drain", ""),
  ("POST", "/hops/a/resume", ""),
  ("PUT", "/hops/a/weight", `{"weight":2}`),
  ("POST", "/rebalance", ""),
  ("POST", "/changes", `{"edits":[{"action":"add","hop":"a"}]}`),
  ("POST", "/changes/preview", `{"edits":[{"action":"add","hop":"a"}]}`),
  ("GET", "/last-change", ""),
]

test "only an operator's key works on the operators' routes" {
  with_server(12, () => {
    expect_refused(anonymous(), operator_requests, 401)
    expect_refused(anonymous().with_header("authorization", "Bearer key_0"), operator_requests, 401)
    expect_refused(admin(), operator_requests, 401)
    expect_refused(new_router(), operator_requests, 403)
  })
}

test "only the admin manages keys" {
  with_server(12, () => {
    id = create_key(admin(), "router").text_at("id")
    requests: List<(Str, Str, Str)> = [
      ("GET", "/keys", ""),
      ("POST", "/keys", `{"kind":"operator","label":"mine"}`),
      ("DELETE", "/keys/{id}", ""),
    ]

    for client in [anonymous(), new_router(), new_operator()] {
      expect_refused(client, requests, 401)
    }

    expect log_in("a wrong password").status() == 401
  })
}

test "a key is shown once, and works until it's revoked" {
  with_server(12, () => {
    (kept, revoked) = (create_key(admin(), "operator"), create_key(admin(), "operator"))
    listed = admin().get("/keys")
    expect listed.int_at("keys.size") == 2 and listed.text_at("keys.0.kind") == "operator"
    expect not listed.contains(kept.text_at("key"))
    expect count_writes_containing(kept.text_at("key")) == 0

    expect admin().delete("/keys/{revoked.text_at("id")}").status() == 204
    expect admin().delete("/keys/{revoked.text_at("id")}").status() == 404
    kill()
    start([])
    expect holder_of(kept).get("/hops").status() == 200
    expect holder_of(revoked).get("/hops").status() == 401
  })
}

test "a key of either kind is revoked by its id, and no other is" {
  with_server(12, () => {
    keys = ["router", "operator", "router", "operator"].map(kind => create_key(admin(), kind))
    _ = add_hop(holder_of(keys[1]), "a")
    revoked = each(0..4)
    path = "/keys/{keys[revoked].text_at("id")}"
    expect admin().delete(path).status() == 204
    again = admin().delete(path)
    expect again.status() == 404
      and again.body == `{"error":"not_found","message":"it wasn't found"}`
    for at, key in keys {
      expect look_up(holder_of(key), 1).status() == if at == revoked { 401 } else { 200 }
    }
  })
}

test "a key that's sent in place of its id isn't logged" {
  with_server(12, () => {
    key = create_key(admin(), "operator").text_at("key")
    since = checkpoint()
    expect admin().delete("/keys/{key}").status() == 404
    expect not since.was_logged(key)
  })
}

test "an old session needs the password to create a key" {
  with_server(12, () => {
    session = admin()
    wait(11m)
    expect create_key(session, "router").status() == 403
    body = `{"kind":"router","label":"edge","password":"a long password"}`
    expect session.post("/keys", body).status() == 201
    expect session.post("/logout", "").status() == 204
    expect session.get("/keys").status() == 401
  })
}

test "keys outlast a change of the admin's password" {
  with_server(12, () => {
    operator = new_operator()
    body = `{"password":"a long password","new_password":"another long password"}`
    expect admin().put("/password", body).status() == 200
    expect log_in().status() == 401 and log_in("another long password").status() == 200
    expect operator.get("/hops").status() == 200
  })
}
