// Changes to one hop, and what operators then read, on the real server.
import server/scenarios
import ./clients { add_hop, holdings, hops_in, new_operator }
import ./servers { with_server }

with scenarios

test "an operator adds, reweighs, drains, resumes and removes hops" {
  with_server(12, () => {
    operator = new_operator()
    expect operator.get("/hops").body
      == `{"bucket_count":12,"last_change":0,"is_balanced":true,"hops":[]}`

    first = operator.post("/hops", `{"name":"b"}`)
    expect first.status() == 201
    expect first.json_at("hops") == `[{"name":"b","weight":1,"is_drained":false,"buckets":12}]`
    expect holdings(add_hop(operator, "a", 2)) == "a=8 b=4"
    expect holdings(add_hop(operator, "fe80::1", 3)) == "a=4 b=2 fe80::1=6"
    expect holdings(operator.put("/hops/fe80::1/weight", `{"weight":1}`)) == "a=6 b=3 fe80::1=3"

    drained = operator.post("/hops/a/drain", "")
    expect holdings(drained) == "a=0 b=6 fe80::1=6"
    expect drained.json_at("hops.0") == `{"name":"a","weight":2,"is_drained":true,"buckets":0}`
    expect holdings(operator.put("/hops/a/weight", `{"weight":4}`)) == "a=0 b=6 fe80::1=6"
    expect holdings(operator.post("/hops/a/resume", "")) == "a=8 b=2 fe80::1=2"
    expect holdings(operator.delete("/hops/a")) == "b=6 fe80::1=6"
    expect holdings(operator.get("/hops")) == "b=6 fe80::1=6"
  })
}

// This is the example in README.md.
test "a table that can't be balanced without moving bystanders says so, until it's rebalanced" {
  with_server(8, () => {
    operator = new_operator()
    _ = add_hop(operator, "A", 8)
    for i in 0..8 { _ = add_hop(operator, "s{i}") }
    expect holdings(operator.get("/hops")) == "A=4 s0=0 s1=1 s2=1 s3=0 s4=1 s5=0 s6=0 s7=1"
    for name in ["s0", "s3", "s5", "s6"] { expect operator.delete("/hops/{name}").status() == 200 }

    unbalanced = operator.get("/hops")
    expect holdings(unbalanced) == "A=4 s1=1 s2=1 s4=1 s7=1"
    expect unbalanced.json_at("is_balanced") == "false"

    rebalanced = operator.post("/rebalance", "")
    expect holdings(rebalanced) == "A=5 s1=0 s2=1 s4=1 s7=1"
    expect rebalanced.json_at("is_balanced") == "true"
  })
}

test "the last change lists the buckets that moved" {
  with_server(12, () => {
    operator = new_operator()
    expect operator.get("/last-change").status() == 404
    _ = add_hop(operator, "a")
    expect operator.get("/last-change").json_at("moves")
      == `[{"from":null,"to":"a","buckets":[0,1,2,3,4,5,6,7,8,9,10,11]}]`

    _ = add_hop(operator, "b")
    _ = add_hop(operator, "c")
    expect operator.post("/hops/b/drain", "").int_at("last_change") == 4
    drained = operator.get("/last-change")
    expect drained.int_at("number") == 4 and drained.int_at("buckets_moved") == 4
    expect drained.text_at("action") == "drain" and drained.text_at("hop") == "b"
    expect drained.json_at("moves")
      == `[{"from":"b","to":"a","buckets":[2,3]},{"from":"b","to":"c","buckets":[4,5]}]`

    // A request that's refused, or alters nothing, isn't a change.
    expect add_hop(operator, "a").status() == 409
    expect operator.post("/hops/b/drain", "").status() == 200
    expect operator.post("/hops/a/resume", "").status() == 200
    expect operator.put("/hops/a/weight", `{"weight":1}`).status() == 200
    expect operator.post("/rebalance", "").status() == 200
    expect operator.get("/last-change").body == drained.body

    _ = operator.delete("/hops/b")
    removed = operator.get("/last-change")
    expect removed.text_at("action") == "remove" and removed.json_at("moves") == "[]"
  })
}

test "a retry changes nothing, and says so unless its first reply was too large to keep" {
  with_server(12, () => {
    operator = new_operator()
    for name in ["a", "b"] { _ = add_hop(operator, name) }
    for is_large in [false, true] {
      if is_large {
        for i in 0..100 { _ = add_hop(operator, i.zero_pad(64)) }
      }

      sender = operator.with_header("idempotency-key", "{is_large}")
      first = sender.post("/hops/a/drain", "")
      resumed = operator.post("/hops/a/resume", "")
      retried = sender.post("/hops/a/drain", "")
      expect retried.status() == 200 and operator.get("/hops").body == resumed.body
      expect hops_in(resumed).all(hop => not hop.is_drained)
      if is_large {
        expect retried.body == resumed.body and not retried.contains("x-already-done")
      } else {
        expect retried.body == first.body and retried.header("x-already-done") == "1"
      }
    }
  })
}
