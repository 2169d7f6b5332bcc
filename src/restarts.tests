// What the server keeps through restarts and failures, and when callers act at the same time.
import tasks
import server/scenarios {
  Reply, TestClient, kill, power_loss, send_sigterm, set_disk_fault, start, stored_rows, wait,
}
import ./clients {
  add_hop, admin_settings, holdings, look_up, new_operator, new_router, paths, preview, send_batch,
}
import ./main
import ./servers { with_server }

with scenarios

// Runs a server whose 12 buckets are shared by the hops a and b.
fn with_two_hops(scene: fn(TestClient, TestClient)) {
  with_server(12, () => {
    operator = new_operator()
    for name in ["a", "b"] { _ = add_hop(operator, name) }
    scene(operator, new_router())
  })
}

test "the table and every flow's path outlast a restart" {
  with_two_hops((operator, router) => {
    _ = add_hop(operator, "c", 3)
    _ = add_hop(operator, "d", 2)
    _ = operator.post("/hops/b/drain", "")
    _ = operator.delete("/hops/a")
    (hops, change) = (operator.get("/hops").body, operator.get("/last-change").body)
    (rows, before) = (stored_rows("hop_table"), paths(router))

    match each(0..3) {
      0 => _ = send_sigterm()
      1 => kill()
      else => power_loss()
    }

    start([])
    expect stored_rows("hop_table") == rows and paths(router) == before
    expect operator.get("/hops").body == hops and operator.get("/last-change").body == change
    expect holdings(operator.post("/hops/b/resume", "")) == "b=2 c=6 d=4"
  })
}

fn add_c(operator: TestClient) -> Reply {
  add_hop(operator.with_header("idempotency-key", "k"), "c")
}

// This runs many times, with a crash, a power loss or a disk fault at each write and sync in turn.
test "whatever fails, a change is saved whole or not at all, and an acknowledged one is kept" {
  with_two_hops((operator, router) => {
    before = paths(router, 6)
    reply = simulate(() => add_c(operator))

    hops = operator.get("/hops")
    is_saved = holdings(hops) == "a=4 b=4 c=4"
    expect is_saved or (holdings(hops) == "a=6 b=6" and reply.end is not :status(201))
    expect hops.int_at("last_change") == if is_saved { 3 } else { 2 }

    expect add_c(operator).status() == 201
    change = operator.get("/last-change")
    expect change.int_at("number") == 3 and change.int_at("buckets_moved") == 4
    for i, path in paths(router, 6) { expect path == before[i] or path == (before[i].0, "c") }
  })
}

test "on a full disk, a drain is refused, lookups go on, and the drain works once there's room" {
  with_two_hops((operator, router) => {
    before = paths(router)
    set_disk_fault(:full)
    expect operator.post("/hops/a/drain", "").status() == 507
    expect paths(router) == before

    set_disk_fault(:ok)
    wait(1m)
    expect holdings(operator.post("/hops/a/drain", "")) == "a=0 b=12"
  })
}

test "requests that alter nothing don't each store a copy of the list of hops" {
  with_two_hops((operator, _) => {
    for i in 0..100 { _ = add_hop(operator, i.zero_pad(64)) }
    before = stored_rows().sum(row => row.value.size)
    for i in 0..10 {
      sender = operator.with_header("idempotency-key", "k{i}")
      expect sender.put("/hops/a/weight", `{"weight":1}`).status() == 200
    }

    expect stored_rows().sum(row => row.value.size) - before < operator.get("/hops").body.size
  })
}

test "a late retry isn't done again, even if its first reply was too large to keep" {
  with_two_hops((operator, _) => {
    for i in 0..100 { _ = add_hop(operator, i.zero_pad(64)) }
    sender = operator.with_header("idempotency-key", "k")
    expect sender.post("/hops/a/drain", "").status() == 200
    resumed = operator.post("/hops/a/resume", "").body
    kill()
    start([])

    retried = sender.post("/hops/a/drain", "")
    expect retried.status() == 200 and retried.body == resumed
    expect sender.post("/hops/b/drain", "").text_at("error") == "key_reused"
    expect operator.get("/hops").body == resumed
  })
}

test "when two operators each drain one of the last two hops, only one succeeds" {
  with_two_hops((operator, _) => {
    statuses = simulate(only: [], () => {
      tasks.map(["a", "b"], name => operator.post("/hops/{name}/drain", "").status())
    })

    expect statuses.has(200) and statuses.has(409)
    expect holdings(operator.get("/hops"))
      == if statuses[0] == 200 { "a=0 b=12" } else { "a=12 b=0" }
  })
}

test "hops that join at the same time all get their share" {
  with_two_hops((operator, _) => {
    replies = simulate(only: [], () => tasks.map(["c", "d"], name => add_hop(operator, name)))
    expect replies.map(reply => reply.int_at("last_change")).sorted() == [3, 4]
    expect holdings(operator.get("/hops")) == "a=3 b=3 c=3 d=3"
  })
}

test "a lookup during a change gets the old path or the new one" {
  with_two_hops((operator, router) => {
    before = look_up(router, 1)
    leaver = before.text_at("hop")
    (_, during) = simulate(only: [], () => {
      tasks.all(() => operator.delete("/hops/{leaver}"), () => look_up(router, 1))
    })

    after = look_up(router, 1)
    expect after.text_at("hop") != leaver and after.int_at("bucket") == before.int_at("bucket")
    expect during.body == before.body or during.body == after.body
  })
}

test "a lookup with since during a change gets its hop and its last_change from one table" {
  with_two_hops((operator, router) => {
    port = paths(router).find_where(path => path.1 == "b") else panic("no flow goes to b")
    since = each(1, 2)
    before = look_up(router, port, since)
    (_, during) = simulate(only: [], () => {
      tasks.all(() => add_hop(operator, "c", 1_000), () => look_up(router, port, since))
    })

    after = look_up(router, port, since)
    expect before.text_at("hop") == if since == 1 { "a" } else { "b" }
    expect after.text_at("hop") == "b" and after.int_at("last_change") == 3
    expect during.body == before.body or during.body == after.body
  })
}

test "whatever fails, open connections are carried through the last change that was saved" {
  with_two_hops((operator, router) => {
    (open, new) = (paths(router, 6, since: 1), paths(router, 6))
    expect open != new
    _ = simulate(() => add_hop(operator, "c", 1_000))

    is_saved = operator.get("/hops").int_at("last_change") == 3
    expect paths(router, 6, since: 1) == if is_saved { new } else { open }
    expect paths(router, 6, since: 2) == new
  })
}

test "whatever fails, a change that moves no bucket moves no open connection" {
  with_two_hops((operator, router) => {
    open = paths(router, 6, since: 1)
    expect open != paths(router, 6)
    _ = simulate(() => send_batch(operator, "add spare, drain spare"))

    expect paths(router, 6, since: 1) == open and paths(router, 6, since: 2) == paths(router, 6)
  })
}

test "open connections keep their hops when the disk fails a change" {
  with_two_hops((operator, router) => {
    open = paths(router, since: 1)
    set_disk_fault(:error)
    expect add_hop(operator, "c").status() == 503
    wait(1m)
    expect paths(router, since: 1) == open
  })
}

test "open connections keep their hops on a full disk, and after a start on one" {
  with_two_hops((operator, router) => {
    open = paths(router, since: 1)
    set_disk_fault(:full)
    expect add_hop(operator, "c").status() == 507
    expect paths(router, since: 1) == open

    kill()
    start([])
    expect paths(router, since: 1) == open
  })
}

test "a lookup saves nothing, with since or without" {
  with_two_hops((_, router) => {
    rows = stored_rows()
    expect paths(router, since: 1) != paths(router) and stored_rows() == rows
  })
}

fn replace_a(operator: TestClient) -> Reply {
  send_batch(operator.with_header("idempotency-key", "k"), "remove a, add c, add d", 2)
}

test "whatever fails, a batch is saved whole or not at all, and its retry isn't refused" {
  with_two_hops((operator, _) => {
    shown = preview(operator, "remove a, add c, add d")
    reply = simulate(() => replace_a(operator))

    hops = operator.get("/hops")
    is_saved = holdings(hops) == "b=4 c=4 d=4"
    expect is_saved or (holdings(hops) == "a=6 b=6" and reply.end is not :status(200))
    expect operator.get("/last-change").int_at("number") == if is_saved { 3 } else { 2 }

    expect replace_a(operator).status() == 200
    change = operator.get("/last-change")
    expect change.int_at("number") == 3 and change.json_at("moves") == shown.json_at("moves")
  })
}

test "of two batches that expect the same last change, only one is made" {
  with_two_hops((operator, _) => {
    replies = simulate(only: [], () => {
      tasks.map(["c", "d"], name => send_batch(operator, "remove a, add {name}", 2))
    })

    won = replies.find_where(reply => reply.status() == 200) else panic("neither was made")
    expect replies[1 - won].text_at("error") == "table_changed"
    expect holdings(operator.get("/hops")) == ["b=6 c=6", "b=6 d=6"][won]
  })
}

type Reader = lookup | list | preview

fn read_with(reader: Reader, operator: TestClient, router: TestClient) -> Text {
  match reader {
    :lookup => look_up(router, 1).body
    :list => operator.get("/hops").body
    :preview => preview(operator, "add e").body
  }
}

test "a lookup, a list or a preview during a batch sees all of it or none" {
  with_two_hops((operator, router) => {
    reader = each(Reader.all)
    before = read_with(reader, operator, router)
    edits = "remove a, remove b, add c, add d 2"
    (_, during) = simulate(only: [], () => {
      tasks.all(() => send_batch(operator, edits), () => read_with(reader, operator, router))
    })

    after = read_with(reader, operator, router)
    expect after != before and (during == before or during == after)
  })
}

// Returns an edit for each of the most hops, which have the longest names from `first` on.
fn for_most_hops(first: Int, pattern: Str) -> Text {
  List.filled_by(1_024, i => pattern.replace("*", (first + i).zero_pad(64))).join(", ")
}

fn most_holdings(first: Int) -> Text { for_most_hops(first, "*=64").replace(",", "") }

test "if the power fails during the largest batch, a restart has the hops before it or after" {
  set_time_limit(120s)
  scenarios.run(main.main, settings: admin_settings, () => {
    operator = new_operator()
    first = send_batch(operator, for_most_hops(0, "add * 1000000"), 0)
    expect first.int_at("last_change") == 1 and holdings(first) == most_holdings(0)

    edits = "{for_most_hops(0, "remove *")}, {for_most_hops(1_024, "add * 1000000")}"
    reply = simulate(only: [:power_loss], () => send_batch(operator, edits))

    (hops, change) = (operator.get("/hops"), operator.get("/last-change"))
    number = hops.int_at("last_change")
    expect number == 2 or (number == 1 and reply.end is not :status(200))
    expect holdings(hops) == most_holdings(1_024 * (number - 1))
    expect change.int_at("number") == number and change.int_at("edits.size") == 1_024 * number
    expect change.int_at("buckets_moved") == 65_536
  })
}
