// Lookups without `since`, on the real server.
import server/scenarios { anonymous, kill, start }
import ./clients { add_hop, admin, look_up, new_operator, new_router, paths }
import ./flows { sample_key }
import ./servers { with_key, with_server }

with scenarios

// Each query has its bucket under `sample_key`, in a table of 65,536 buckets and in one of 1,000.
// They come from a separate implementation of SipHash-2-4. If one changes, a new release would move
// the flows of every saved table, so mend the code and not the number.
const known_flows: List<(Str, Int, Int)> = [
  ("src=10.0.0.1&src_port=40000&dst=192.0.2.7&dst_port=443", 43_864, 984),
  ("src=10.0.0.1&src_port=443&dst=192.0.2.7&dst_port=40000", 56_455, 327),
  ("src=192.0.2.7&src_port=40000&dst=10.0.0.1&dst_port=443", 18_952, 80),
  ("src=192.0.2.7&src_port=443&dst=10.0.0.1&dst_port=40000", 35_240, 640),
  ("dst_port=443&dst=192.0.2.7&src_port=40000&src=::ffff:10.0.0.1", 43_864, 984),
  ("src=2001:db8::1&src_port=40000&dst=2001:db8::2&dst_port=443", 3_374, 854),
  ("src=10.0.0.1&src_port=0&dst=2001:db8::2&dst_port=65535", 13_301, 485),
]

test "a known key gives each flow the same bucket in every release" {
  is_large = each(true, false)
  with_key(sample_key, if is_large { 65_536 } else { 1_000 }, () => {
    (operator, router) = (new_operator(), new_router())

    // The second hop takes the first half of the buckets.
    for name in ["upper", "lower"] { _ = add_hop(operator, name) }
    kill()
    start([])
    for (query, of_large, of_small) in known_flows {
      (bucket, half) = if is_large { (of_large, 32_768) } else { (of_small, 500) }
      hop = if bucket < half { "lower" } else { "upper" }
      expect router.get("/lookup?{query}").body
        == "\{\"bucket\":{bucket},\"hop\":\"{hop}\",\"last_change\":2}"
    }
  })
}

test "a lookup needs a key, a whole flow and a hop" {
  with_server(12, () => {
    (operator, router) = (new_operator(), new_router())
    expect look_up(router, 1).status() == 409
    _ = add_hop(operator, "a")
    expect look_up(router, 0).text_at("hop") == "a" and look_up(operator, 65_535).status() == 200
    expect look_up(anonymous(), 1).status() == 401 and look_up(admin(), 1).status() == 401

    expect look_up(router, -1).status() == 400 and look_up(router, 65_536).status() == 400
    expect router.get("/lookup?src=10.0.0.1&src_port=1&dst=192.0.2.7").status() == 400
    expect router.get("/lookup?src=10.0.1&src_port=1&dst=192.0.2.7&dst_port=2").status() == 400
  })
}

test "each address and port counts toward the bucket, and nothing else does" {
  with_server(65_536, () => {
    (operator, router) = (new_operator(), new_router())
    _ = add_hop(operator, "a")
    query = "src=10.0.0.1&src_port=5000&dst=2001:db8::7&dst_port=443"
    reply = router.get("/lookup?{query}").body
    expect operator.get("/lookup?{query.replace("10.0.0.1", "::ffff:a00:1")}&ttl=9").body == reply

    // One other flow could share the bucket by chance, so this tries two.
    for part in ["10.0.0.1", "5000", "::7", "443"] {
      expect ["0", "1"].any(digit => {
        other = router.get("/lookup?{query.replace(part, "{part}{digit}")}")
        expect other.status() == 200
        other.body != reply
      })
    }
  })
}

test "a flow changes its path only if its own hop leaves, or a new hop takes it" {
  with_server(12, () => {
    (operator, router) = (new_operator(), new_router())
    for name in ["a", "b", "c"] { _ = add_hop(operator, name) }
    first = paths(router)
    expect paths(router) == first and first.any(path => path.1 == "b")

    _ = operator.delete("/hops/b")
    second = paths(router)
    _ = add_hop(operator, "d")
    third = paths(router)
    expect third.any(path => path.1 == "d")
    for i, (bucket, hop) in first {
      expect second[i].0 == bucket and third[i].0 == bucket
      expect if hop == "b" { second[i].1 != "b" } else { second[i].1 == hop }
      expect third[i].1 == second[i].1 or third[i].1 == "d"
    }
  })
}
