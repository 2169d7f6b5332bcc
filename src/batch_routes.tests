// Batches and previews, sent to the real server.
import server/scenarios {
  Reply, TestClient, checkpoint, kill, set_disk_fault, start, stored_rows, wait,
}
import ./clients {
  add_hop, batch_of, holdings, moves_in, new_operator, paths, preview, refusal_of, send_batch,
}
import ./servers { with_eight_hops, with_server }

with scenarios

// Returns an edit for each of the hops from h1 to `last`, whose names take the place of the "*".
fn for_hops(last: Int, pattern: Str) -> Text {
  List.filled_by(last, i => pattern.replace("*", "h{i + 1}")).join(", ")
}

// Returns the hops that each move is from and to, and its number of buckets.
fn move_sizes(reply: Reply) -> List<(Text, Text, Int)> {
  moves_in(reply).map(move => {
    (move.from else panic("a bucket had no hop"), move.to, move.buckets.size)
  })
}

fn all_that_is_read(operator: TestClient) -> (Text, Text) {
  (operator.get("/hops").body, operator.get("/last-change").body)
}

test "multiplying every weight is one change, and moves nothing" {
  with_eight_hops(operator => {
    reply = send_batch(operator, for_hops(8, "set_weight * 10"))
    expect reply.status() == 200 and reply.int_at("last_change") == 9
    expect reply.body == operator.get("/hops").body

    change = operator.get("/last-change")
    expect change.text_at("action") == "batch" and change.int_at("edits.size") == 8
    expect change.int_at("buckets_moved") == 0 and change.json_at("moves") == "[]"
    expect change.body.count(`"hop":`) == 8
    for i in 0..8 {
      expect reply.int_at("hops.{i}.weight") == 10
      expect change.json_at("edits.{i}")
        == `{"action":"set_weight","hop":"*","weight":10}`.replace("*", "h{i + 1}")
    }

    _ = operator.post("/hops/h1/drain", "")
    expect not operator.get("/last-change").contains("edits")
  })
}

test "hops that leave together only give, and hops that join together only take" {
  with_eight_hops(operator => {
    drained = send_batch(operator, for_hops(4, "drain *"))
    expect holdings(drained) == "h1=0 h2=0 h3=0 h4=0 h5=16384 h6=16384 h7=16384 h8=16384"
    change = operator.get("/last-change")
    expect change.int_at("buckets_moved") == 32_768
    expect move_sizes(change).all(move => move.0 <= "h4")

    expect send_batch(operator, for_hops(4, "resume *")).status() == 200
    resumed = operator.get("/last-change")
    expect resumed.int_at("buckets_moved") == 32_768
    expect move_sizes(resumed).all(move => move.1 <= "h4")
  })
}

test "a hop that replaces another gets just its buckets, in either order" {
  with_eight_hops(operator => {
    (edits, added_at) = each(("remove h3, add n", 1), ("add n, remove h3", 0))
    expect send_batch(operator, edits).status() == 200
    change = operator.get("/last-change")
    expect move_sizes(change) == [("h3", "n", 8_192)]
    expect change.json_at("edits.{added_at}") == `{"action":"add","hop":"n","weight":1}`
    expect change.json_at("edits.{1 - added_at}") == `{"action":"remove","hop":"h3"}`
  })
}

test "a hop that comes in with a larger weight takes from the others too" {
  with_eight_hops(operator => {
    shown = preview(operator, "remove h3, add n 2")
    expect shown.int_at("buckets_moved") == 14_563 and moves_in(shown).all(move => move.to == "n")
    expect move_sizes(shown).has(("h3", "n", 8_192))

    _ = send_batch(operator, "remove h3, add h3 2")
    change = operator.get("/last-change")
    expect change.int_at("buckets_moved") == 6_371 and moves_in(change).all(move => move.to == "h3")
  })
}

test "a hop that replaces another keeps its rounding" {
  with_server(10, () => {
    operator = new_operator()
    for name in ["a", "b", "c"] { _ = add_hop(operator, name) }
    (before, at) = (operator.get("/hops"), each(0..3))
    (name, held) = (before.text_at("hops.{at}.name"), before.int_at("hops.{at}.buckets"))
    _ = send_batch(operator, "remove {name}, add n")
    expect move_sizes(operator.get("/last-change")) == [(name, "n", held)]
  })
}

test "a batch gets the first refusal that applies, which changes nothing" {
  with_eight_hops(operator => {
    before = all_that_is_read(operator)
    expect refusal_of(operator, batch_of("drain h1, add h2, drain x"))
      == "409 name_taken: There's already a hop with the name in edit 2."
    expect refusal_of(operator, batch_of("drain h1, add h2", 7))
      == "409 table_changed: The last change is number 8."
    expect refusal_of(operator, batch_of("drain h1 1, add h2", 7)).starts_with("400")
    expect refusal_of(operator, batch_of("remove h1, drain h1", 8))
      == "404 not_found: There's no hop with the name in edit 2."
    expect operator.post("/hops/x/drain", "").text_at("error") == "not_found"
    expect refusal_of(operator, batch_of(for_hops(9, "drain *"))).starts_with("404")
    expect refusal_of(operator, batch_of(for_hops(8, "drain *"))).starts_with("409 no_active_hop")
    expect refusal_of(operator, batch_of(for_hops(1_017, "add new-*")))
      == "409 too_many_hops: There's no room for the hop in edit 1017."
    expect all_that_is_read(operator) == before

    replaced = send_batch(operator, for_hops(8, "drain *") + ", add n")
    expect replaced.status() == 200 and holdings(replaced).ends_with("h8=0 n=65536")
  })
}

test "a malformed batch gets 400" {
  with_eight_hops(operator => {
    for body in [
      `{}`,
      `{"edits":[]}`,
      batch_of(for_hops(2_049, "drain h1")),
      batch_of("rebalance h1"),
      batch_of("drain h1 1"),
      batch_of("resume h1 1"),
      batch_of("remove h1 1"),
      batch_of("set_weight h1"),
      batch_of("set_weight h1 0"),
      batch_of("add n 1000001"),
      batch_of("drain a/b"),
      `{"edits":[{"action":"drain"}]}`,
      `{"edits":[{"action":"add","hop":"n","weight":null}]}`,
      `{"edits":[{"action":"add","hop":"n","wieght":2}]}`,
      `{"edits":[{"action":"drain","hop":"h1"}],"if_last_change":null}`,
      `{"edits":[{"action":"drain","hop":"h1"}],"if_last_chang":7}`,
    ] {
      expect refusal_of(operator, body).starts_with("400")
    }

    expect operator.get("/hops").int_at("last_change") == 8
    expect operator.post("/hops", " ".repeat(65_537)).status() == 413
  })
}

test "edits that cancel out move nothing" {
  with_eight_hops(operator => {
    before = all_that_is_read(operator)
    for edits in ["drain h1, resume h1", "remove h1, add h1", "add n, remove n"] {
      expect send_batch(operator, edits).status() == 200 and all_that_is_read(operator) == before
    }

    expect send_batch(operator, "add n 4, drain n").int_at("last_change") == 9
    expect operator.get("/last-change").json_at("moves") == "[]"
    _ = send_batch(operator, "remove h1, add x, add h1, remove h2")
    expect move_sizes(operator.get("/last-change")) == [("h2", "x", 8_192)]
  })
}

// This is the table in README.md, in which the hops that `remove_idle_hops` names hold no bucket.
fn with_tiny_shares(scene: fn(TestClient)) {
  with_server(8, () => {
    operator = new_operator()
    _ = add_hop(operator, "A", 8)
    for i in 0..8 { _ = add_hop(operator, "s{i}") }
    scene(operator)
  })
}

const remove_idle_hops = "remove s0, remove s3, remove s5, remove s6"

test "a batch that can't balance the table without moving bystanders says so" {
  with_tiny_shares(operator => {
    shown = preview(operator, remove_idle_hops)
    for reply in [copy shown, send_batch(operator, remove_idle_hops)] {
      expect holdings(reply) == "A=4 s1=1 s2=1 s4=1 s7=1"
      expect reply.json_at("is_balanced") == "false"
    }

    expect shown.json_at("moves") == "[]"
    expect operator.get("/last-change").json_at("moves") == "[]"
  })
}

test "multiplying every weight balances a table that wasn't" {
  with_tiny_shares(operator => {
    expect send_batch(operator, remove_idle_hops).json_at("is_balanced") == "false"
    edits =
      "set_weight A 80, set_weight s1 10, set_weight s2 10, set_weight s4 10, set_weight s7 10"
    expect send_batch(operator, edits).json_at("is_balanced") == "true"
    expect move_sizes(operator.get("/last-change")) == [("s1", "A", 1)]
  })
}

test "a preview shows what its batch then does, even after a restart" {
  with_eight_hops(operator => {
    (before, flows) = (all_that_is_read(operator), paths(operator))
    edits = "drain h1, set_weight h2 2"
    shown = preview(operator, edits)
    expect shown.status() == 200 and shown.int_at("last_change") == 8
    expect holdings(shown).starts_with("h1=0 h2=16384 ")
    expect move_sizes(shown) == [("h1", "h2", 8_192)] and shown.int_at("buckets_moved") == 8_192
    expect all_that_is_read(operator) == before and paths(operator) == flows

    kill()
    start([])
    sender = operator.with_header("idempotency-key", "k")
    reply = send_batch(sender, edits, 8)
    expect reply.status() == 200
    for field in ["bucket_count", "is_balanced", "hops"] {
      expect reply.json_at(field) == shown.json_at(field)
    }

    expect operator.get("/last-change").json_at("moves") == shown.json_at("moves")
    again = send_batch(sender, edits, 8)
    expect again.status() == 200 and again.int_at("last_change") == 9
    expect refusal_of(operator, batch_of(edits, 8)).starts_with("409 table_changed")
  })
}

test "a preview of edits that cancel out shows no moves, and not the last change's" {
  with_eight_hops(operator => {
    listed = operator.get("/hops").body.trim_suffix("}")
    expect preview(operator, "remove h1, add h1").body == listed + `,"buckets_moved":0,"moves":[]}`
  })
}

test "a preview saves nothing, so it works on a full disk, where its batch doesn't" {
  with_eight_hops(operator => {
    (before, rows, since) = (all_that_is_read(operator), stored_rows(), checkpoint())
    sender = operator.with_header("idempotency-key", "k")
    shown = preview(sender, "drain h1, add n")
    expect stored_rows() == rows and not since.was_logged("hops:")

    set_disk_fault(:full)
    expect preview(sender, "drain h1, add n").body == shown.body
    expect send_batch(sender, "drain h1, add n").status() == 507
    expect preview(sender, "drain h1, add n").body == shown.body
    expect all_that_is_read(operator) == before

    set_disk_fault(:ok)
    wait(1m)
    expect holdings(send_batch(sender, "drain h1, add n")) == holdings(shown)
  })
}
