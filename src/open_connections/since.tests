// Lookups with `since`, on the real server.
import json { Json }
import server/scenarios { TestClient, anonymous, kill, start }
import /src/clients {
  add_hop, look_up, moves_in, new_operator, new_router, paths, preview, send_batch,
}
import /src/flows { sample_key }
import /src/servers { with_eight_hops, with_key }

with scenarios

data Answer is Json { bucket: Int, hop: Text, last_change: Int }

fn answers(router: TestClient, since: Int? = none) -> List<Answer> {
  List.filled_by(1_000, port => json.decode<Answer>(look_up(router, port, since).body))
}

fn numbered(earlier: [Answer], last_change: Int) -> List<Answer> {
  earlier.map(answer => Answer { ..answer, last_change })
}

// Returns the hop that each bucket in the last change went to.
fn moved_buckets(operator: TestClient) -> Map<Int, Text> {
  moves = moves_in(operator.get("/last-change"))
  Map.of_pairs(moves.flat_map(move => move.buckets.map(bucket => (bucket, copy move.to))))
}

fn after_moves(earlier: [Answer], moved: Map<Int, Text>) -> List<Answer> {
  earlier.map(answer => Answer { ..answer, hop: moved.get(answer.bucket) else answer.hop })
}

test "an open connection keeps its hop until buckets move a second time" {
  set_time_limit(120s)
  with_eight_hops(operator => {
    router = new_router()
    first = answers(router)
    expect first.all(answer => answer.last_change == 8)

    _ = add_hop(operator, "h9")
    moved = moved_buckets(operator)
    expect moved.size == 7_281 and moved.all((_, hop) => hop == "h9")
    (open, new) = (numbered(first, 9), numbered(after_moves(first, moved), 9))
    expect open != new
    for step in 0..5 {
      // None of these is a change.
      match step {
        0 => {}
        1 => expect preview(operator, "add x").status() == 200
        2 => expect operator.post("/hops/h2/resume", "").status() == 200
        3 => expect add_hop(operator, "h9").status() == 409
        else => restart()
      }

      expect answers(router, 8) == open and answers(router, 9) == new and answers(router) == new
    }

    _ = add_hop(operator, "h10")
    expect answers(router).any(answer => answer.hop == "h10")
    for since in [9, 8, 0] { expect answers(router, since) == numbered(new, 10) }
  })
}

test "a batch counts as one change" {
  with_eight_hops(operator => {
    router = new_router()
    first = answers(router)
    _ = send_batch(operator, "add x 4, add y 4")
    moved = moved_buckets(operator)
    expect moved.size == 32_768 and moved.all((_, hop) => hop is "x" | "y")
    expect answers(router, 8) == numbered(first, 9)
    expect answers(router) == numbered(after_moves(first, moved), 9)
  })
}

test "a new weight moves only the connections that open after it" {
  with_key(sample_key, 4, () => {
    (operator, router) = (new_operator(), new_router())
    for name in ["a", "b"] { _ = add_hop(operator, name) }
    expect operator.put("/hops/a/weight", `{"weight":3}`).int_at("last_change") == 3
    port = moved_flow(operator, router)
    expect moved_buckets(operator).size == 1 and look_up(router, port, 2).text_at("hop") == "b"
    expect look_up(router, port, each(some(3), some(99), none)).text_at("hop") == "a"
  })
}

test "before the first change, no connection had a hop to keep" {
  with_key(sample_key, 65_536, () => {
    (operator, router) = (new_operator(), new_router())
    for refused in [look_up(router, 1), look_up(router, 1, 0)] {
      expect refused.status() == 409 and refused.text_at("error") == "no_active_hop"
    }

    _ = add_hop(operator, "a")
    expect answers(router, 0).all(answer => answer.hop == "a" and answer.last_change == 1)
  })
}

test "since is a whole number of any size, and needs the same key as any lookup" {
  with_eight_hops(operator => {
    router = new_router()
    port = paths(router).find_where(path => path.1 == "h8") else panic("no flow goes to h8")
    (open, new) = (look_up(router, port, 7).body, look_up(router, port).body)
    expect open != new and look_up(operator, port, 7).body == open
    expect look_up(anonymous(), port, 7).status() == 401

    path = "/lookup?src=10.0.0.1&src_port={port}&dst=192.0.2.7&dst_port=443&since="
    for bad in ["-1", "1.5", "soon", "", "-0", "%2B7", "+7", "7%20", "1e3", "0x7", "7&since=8"] {
      expect router.get(path + bad).status() == 400
    }

    expect router.get(path + "7".pad_start(40, '0')).body == open
    for large in ["9223372036854775807", "9223372036854775808", "9".repeat(40)[..]] {
      expect router.get(path + large).body == new
    }
  })
}

test "no open connection stays on a hop that was drained or removed" {
  with_key(sample_key, 12, () => {
    (operator, router) = (new_operator(), new_router())
    for name in ["a", "b", "c"] { _ = add_hop(operator, name) }
    before = paths(router)
    _ = match each(0..4) {
      0 => operator.post("/hops/b/drain", "")
      1 => operator.delete("/hops/b")
      2 => send_batch(operator, "drain b, add d 9")
      else => send_batch(operator, "remove b, add d 9")
    }

    (open, new) = (paths(router, since: 3), paths(router))
    expect before.any(path => path.1 == "b") and open.all(path => path.1 != "b")
    for i, path in before {
      expect open[i] == if path.1 == "b" { new[i] } else { path }
    }
  })
}

test "removing a drained hop moves no open connection" {
  with_eight_hops(operator => {
    router = new_router()
    _ = operator.post("/hops/h8/drain", "")
    opened = answers(router)
    _ = add_hop(operator, "h9")
    expect preview(operator, "remove h8").int_at("buckets_moved") == 0
    expect operator.delete("/hops/h8").int_at("last_change") == 11
    expect answers(router).any(answer => answer.hop == "h9")
    is_kept = answers(router, 9) == numbered(opened, 11)
    expect is_kept
  })
}

// Returns the source port of a flow whose bucket the last change moved.
fn moved_flow(operator: TestClient, router: TestClient) -> Int {
  moved = moved_buckets(operator)
  paths(router).find_where(path => moved.has(path.0)) else panic("no flow moved")
}

fn restart() {
  kill()
  start([])
}

test "connections are carried through changes that move nothing, until one moves a bucket" {
  with_key(sample_key, 4, () => {
    (operator, router) = (new_operator(), new_router())
    _ = send_batch(operator, "add a, add spare, drain spare")
    _ = add_hop(operator, "b")
    expect moved_buckets(operator).size == 2
    port = moved_flow(operator, router)
    for step in 0..4 {
      match step {
        0 => {}
        1 => expect operator.put("/hops/spare/weight", `{"weight":2}`).int_at("last_change") == 3
        2 => expect operator.delete("/hops/spare").int_at("last_change") == 4
        else => restart()
      }

      expect look_up(router, port, 1).text_at("hop") == "a"
      for since in [some(2), some(3), none] {
        expect look_up(router, port, since).text_at("hop") == "b"
      }
    }

    expect look_up(router, port, 1).int_at("last_change") == 4
    change = operator.get("/last-change")
    expect change.int_at("number") == 4 and change.text_at("action") == "remove"
    expect change.json_at("moves") == "[]" and change.int_at("buckets_moved") == 0

    expect add_hop(operator, "c", 2).int_at("last_change") == 5
    expect look_up(router, port, 1).text_at("hop") == "b"
  })
}

test "connections are carried through batches that alter hops and move nothing" {
  with_key(sample_key, 6, () => {
    (operator, router) = (new_operator(), new_router())
    _ = send_batch(operator, "add a, add b")
    _ = add_hop(operator, "c")
    expect operator.get("/last-change").json_at("moves")
      == `[{"from":"a","to":"c","buckets":[0]},{"from":"b","to":"c","buckets":[3]}]`

    for step in 0..4 {
      match step {
        0 => {}
        1 => _ = send_batch(operator, "set_weight a 10, set_weight b 10, set_weight c 10")
        2 => _ = send_batch(operator, "drain a, resume a, add x, drain x")
        else => restart()
      }

      expect operator.get("/hops").int_at("last_change") == min(2 + step, 4)
      (open, new) = (paths(router, since: 1), paths(router, since: 2))
      for (bucket, earlier) in [(0, "a"), (3, "b")] {
        port = open.find_where(path => path.0 == bucket) else panic("no flow is in the bucket")
        expect open[port].1 == earlier and new[port].1 == "c"
      }
    }
  })
}

test "a connection leaves a hop that holds no bucket when that hop leaves, and doesn't go back" {
  with_key(sample_key, 2, () => {
    (operator, router) = (new_operator(), new_router())
    for (name, weight) in [("a", 1), ("b", 1), ("c", 2)] { _ = add_hop(operator, name, weight) }
    port = moved_flow(operator, router)
    expect look_up(router, port, 2).text_at("hop") == "a"

    is_drain = each(true, false)
    for step in 0..3 {
      match step {
        0 => _ = if is_drain {
          operator.post("/hops/a/drain", "")
        } else {
          operator.delete("/hops/a")
        }
        1 => _ = if is_drain { operator.post("/hops/a/resume", "") } else { add_hop(operator, "a") }
        else => restart()
      }

      expect moved_buckets(operator).is_empty()
      expect look_up(router, port, 2).text_at("hop") == "c"
    }

    expect look_up(router, port, 2).int_at("last_change") == 5
  })
}
