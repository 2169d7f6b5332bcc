// Replaces the admin of the real server, by restarting it with other settings.
import json
import tasks
import server/scenarios {
  Reply, TestClient, as_user, checkpoint, power_loss, send_sigterm, set_disk_fault, start,
}
import ./clients { add_hop, admin, admin_settings, create_key, holder_of, log_in, paths }
import ./main
import ./servers { with_server }

with scenarios

// Every admin starts with this one, unless a test says otherwise.
const first_password = "a long password"
const other_password = "another long password"

// The first admin's session, and the replies in which they were given two keys.
data Issued { session: TestClient, operator_key: Reply, router_key: Reply }

fn set_up() -> Issued {
  session = admin()
  (operator_key, router_key) = (create_key(session, "operator"), create_key(session, "router"))
  for name in ["a", "b"] { _ = add_hop(holder_of(operator_key), name) }
  Issued { session, operator_key, router_key }
}

fn with_issued_keys(scene: fn(Issued)) { with_server(12, () => scene(set_up())) }

fn restart_with(name: Str, password: Str = first_password) {
  start(["ADMIN_NAME={name}", "ADMIN_PASSWORD={password}"])
}

fn restart_with_no_name() { start(["ADMIN_NAME="]) }

fn session_of(name: Str, password: Str = first_password) -> TestClient {
  as_user(name).with_login(log_in(password, name))
}

// Returns the admins who can log in with the first password. The others have to get 401.
fn working_admins() -> List<Str> {
  ["admin", "second", "third"].filter(name => {
    reply = log_in(name: name)
    expect reply.status() == 200
      or (reply.status() == 401 and reply.text_at("error") == "bad_password")

    reply.status() == 200
  })
}

fn password_change(from: Str, to: Str) -> Text {
  json.object().put("password", from).put("new_password", to).finish()
}

test "a new admin shuts out a thief who has changed the password" {
  with_issued_keys(issued => {
    changed = issued.session.put("/password", password_change(first_password, other_password))
    stolen = [as_user("thief").with_login(changed), session_of("admin", other_password)]
    expect stolen.all(session => session.get("/keys").status() == 200)
    wrong = log_in("a wrong password")
    expect wrong.status() == 401 and wrong.text_at("error") == "bad_password"

    restart_with("second")
    for password in [first_password, other_password] {
      refused = log_in(password)
      expect refused.status() == 401 and refused.body == wrong.body
    }

    for session in [issued.session, stolen[0], stolen[1]] {
      expect session.get("/keys").status() == 401
      expect create_key(session, "operator").status() == 401
      expect session.delete("/keys/{issued.router_key.text_at("id")}").status() == 401
      expect session.put("/password", password_change(other_password, first_password)).status()
        == 401
      expect session.post("/logout", "").status() == 401
    }

    expect log_in(name: "second").status() == 200
  })
}

test "replacing the admin changes no key, hop or path, and the new admin can revoke any key" {
  with_issued_keys(issued => {
    (operator, router) = (holder_of(issued.operator_key), holder_of(issued.router_key))
    (hops, change) = (operator.get("/hops").body, operator.get("/last-change").body)
    (keys, before) = (issued.session.get("/keys").body, paths(router, 100))

    restart_with("second")
    expect paths(router, 100) == before and paths(operator, 100) == before
    expect operator.get("/hops").body == hops and operator.get("/last-change").body == change
    expect operator.get("/hops").int_at("last_change") == 2

    second = session_of("second")
    listed = second.get("/keys")
    expect listed.body == keys and listed.int_at("keys.size") == 2
    expect second.delete("/keys/{issued.operator_key.text_at("id")}").status() == 204
    expect operator.get("/hops").status() == 401 and paths(router, 100) == before
    expect holder_of(create_key(second, "operator")).get("/hops").body == hops
  })
}

test "each new admin replaces the last, and the log says so" {
  with_issued_keys(_ => {
    since = checkpoint()
    restart_with("second")
    second = session_of("second")
    restart_with("third")
    expect working_admins() == ["third"] and second.get("/keys").status() == 401
    expect since.was_logged("admins: added second, and shut out 1")
    expect since.was_logged("admins: added third, and shut out 1")
    expect not since.was_logged(first_password)
  })
}

const shut_out_warning = "WARNING: no working admin has the admin's name"

test "a shut-out admin's name gets a warning, and neither brings them back nor harms the new one" {
  with_issued_keys(issued => {
    restart_with("second")
    second = session_of("second")
    since = checkpoint()
    restart_with(each("admin", "ADMIN", " admin "), each(first_password, ""))
    expect since.was_logged(shut_out_warning) and not since.was_logged("admins: added")
    expect working_admins() == ["second"] and second.get("/keys").status() == 200
    expect issued.session.get("/keys").status() == 401

    later = checkpoint()
    restart_with_no_name()
    expect working_admins() == ["second"] and second.get("/keys").status() == 200
    expect not later.was_logged(shut_out_warning)
  })
}

test "a start with a missing or unacceptable password shuts out nobody, and doesn't use the name up" {
  with_issued_keys(issued => {
    since = checkpoint()
    restart_with("second", each("short", "", "password"))
    expect log_in("short", "second").status() == 401
      and log_in("password", "second").status() == 401
    expect working_admins() == ["admin"] and issued.session.get("/keys").status() == 200
    expect since.was_logged("the admin can't be added") and not since.was_logged("admins: added")

    restart_with("second")
    expect working_admins() == ["second"]
  })
}

test "a start with the present admin's name changes nothing" {
  with_issued_keys(issued => {
    since = checkpoint()
    restart_with(each("admin", "ADMIN"), other_password)
    expect working_admins() == ["admin"] and issued.session.get("/keys").status() == 200
    expect log_in(other_password).status() == 401
    expect not since.was_logged(shut_out_warning) and not since.was_logged("admins: added")
  })
}

// This runs many times, with a crash, a power loss or a disk fault at each write and sync in turn.
test "whatever fails in the start that adds an admin, just one of the two is left" {
  set_time_limit(120s)
  with_issued_keys(issued => {
    router = holder_of(issued.router_key)
    before = paths(router, 6)
    send_sigterm()
    simulate(() => restart_with("second"))
    was_seen_added = log_in(name: "second").status() == 200

    power_loss()
    restart_with_no_name()
    left = working_admins()
    expect left == ["second"] or (left == ["admin"] and not was_seen_added)
    expect issued.session.get("/keys").status() == if left == ["admin"] { 200 } else { 401 }
    expect paths(router, 6) == before

    restart_with("second")
    expect working_admins() == ["second"]
  })
}

test "a power loss straight after the start doesn't bring the earlier admin back" {
  with_issued_keys(issued => {
    restart_with("second")
    power_loss()
    restart_with_no_name()
    expect working_admins() == ["second"] and issued.session.get("/keys").status() == 401
  })
}

test "a start on a full disk adds nobody, shuts out nobody, and warns" {
  with_issued_keys(issued => {
    send_sigterm()
    set_disk_fault(:full)
    since = checkpoint()
    restart_with("second")
    expect since.was_logged("the admin can't be added") and not since.was_logged("admins: added")
    expect issued.session.get("/keys").status() == 200 and log_in(name: "second").status() == 401

    set_disk_fault(:ok)
    restart_with("second")
    expect working_admins() == ["second"]
  })
}

test "nothing that a thief is doing during the restart keeps them in" {
  with_issued_keys(issued => {
    change = password_change(first_password, other_password)
    (changed, logged_in, _) = simulate(only: [], () => {
      tasks.all(
        () => issued.session.put("/password", change),
        () => log_in(),
        () => restart_with("second"),
      )
    })

    expect working_admins() == ["second"] and log_in(other_password).status() == 401
    for reply in [changed, logged_in] {
      if reply.end is :status(200) {
        expect as_user("thief").with_login(reply).get("/keys").status() == 401
      }
    }
  })
}

// Adds the admin OLDER_ADMIN as earlier releases did, beside any others, and then serves.
fn serve_older_data() -> u8 {
  with saved_state.Store = database.open() {
    members.add_admin_from_env("OLDER_ADMIN", "ADMIN_PASSWORD", database, admin_role)
  }

  main.main()
}

test "the admins in older data all stay until a start adds a new one" {
  scenarios.run(() => serve_older_data(), settings: admin_settings + ["BUCKETS=12"], () => {
    issued = set_up()
    start(["OLDER_ADMIN=second"])
    sessions = [issued.session, session_of("second")]
    for name in ["", "second", "admin"] {
      start(["OLDER_ADMIN=", "ADMIN_NAME={name}"])
      expect working_admins() == ["admin", "second"]
      expect sessions.all(session => session.get("/keys").status() == 200)
    }

    since = checkpoint()
    restart_with("third")
    expect working_admins() == ["third"]
    expect sessions.all(session => session.get("/keys").status() == 401)
    expect since.was_logged("admins: added third, and shut out 2")
  })
}
