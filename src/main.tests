// These tests run the real server on a simulated network, disk and clock.
import server/scenarios {
  anonymous, as_user, checkpoint, count_writes_containing, kill, start, wait,
}
import ./clients { admin, admin_settings, create_key, holder_of, log_in, new_operator, new_router }

with scenarios

fn with_server(scene: fn()) {
  scenarios.run(main, settings: admin_settings + ["BUCKETS=12"], scene)
}

test "a table has 65,536 buckets unless the first start says otherwise" {
  scenarios.run(main, settings: admin_settings, () => {
    expect new_operator().get("/hops").int_at("bucket_count") == 65_536
  })
}

test "the number of buckets is fixed at the first start" {
  with_server(() => {
    kill()
    since = checkpoint()
    start(["BUCKETS=13"])
    expect since.exit_codes() == [2]
    expect since.was_logged("the saved table has 12 buckets")

    start(["BUCKETS="])
    expect new_operator().get("/hops").int_at("bucket_count") == 12
  })
}

// Expects each of `requests`, which are a method, a path and a body, to get this status.
fn expect_refused(client: scenarios.TestClient, requests: [(Str, Str, Str)], status: Int) {
  for (method, path, body) in requests { expect client.call(method, path, body).status() == status }
}

const operator_requests: List<(Str, Str, Str)> = [("GET", "/hops", "")]

test "only an operator's key works on the operators' routes" {
  with_server(() => {
    expect_refused(anonymous(), operator_requests, 401)
    expect_refused(anonymous().with_header("authorization", "Bearer key_0"), operator_requests, 401)
    expect_refused(admin(), operator_requests, 401)
    expect_refused(new_router(), operator_requests, 403)
  })
}

test "only the admin manages keys" {
  with_server(() => {
    id = create_key(admin(), "router").text_at("id")
    requests: List<(Str, Str, Str)> = [
      ("GET", "/keys", ""),
      ("POST", "/keys", `{"kind":"operator","label":"mine"}`),
      ("DELETE", "/keys/{id}", ""),
    ]

    for client in [anonymous(), new_router(), new_operator()] {
      expect_refused(client, requests, 401)
    }

    expect log_in("a wrong password").status() == 401
  })
}

test "a key is shown once, and works until it's revoked" {
  with_server(() => {
    (kept, revoked) = (create_key(admin(), "operator"), create_key(admin(), "operator"))
    listed = admin().get("/keys")
    expect listed.int_at("keys.size") == 2 and listed.text_at("keys.0.kind") == "operator"
    expect not listed.contains(kept.text_at("key"))
    expect count_writes_containing(kept.text_at("key")) == 0

    expect admin().delete("/keys/{revoked.text_at("id")}").status() == 204
    expect admin().delete("/keys/{revoked.text_at("id")}").status() == 404
    kill()
    start([])
    expect holder_of(kept).get("/hops").status() == 200
    expect holder_of(revoked).get("/hops").status() == 401
  })
}

test "an old session needs the password to create a key" {
  with_server(() => {
    session = admin()
    wait(11m)
    expect create_key(session, "router").status() == 403
    body = `{"kind":"router","label":"edge","password":"a long password"}`
    expect session.post("/keys", body).status() == 201
    expect session.post("/logout", "").status() == 204
    expect session.get("/keys").status() == 401
  })
}

test "keys outlast a change of the admin's password" {
  with_server(() => {
    operator = new_operator()
    body = `{"password":"a long password","new_password":"another long password"}`
    expect admin().put("/password", body).status() == 200
    expect log_in().status() == 401 and log_in("another long password").status() == 200
    expect operator.get("/hops").status() == 200
  })
}
