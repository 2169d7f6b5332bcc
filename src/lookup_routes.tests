import server/scenarios { kill, start }
import ./clients { add_hop, new_operator, new_router }
import ./flows { sample_key }
import ./servers { with_key }

with scenarios

// Each query has its bucket under `sample_key`, in a table of 65,536 buckets and in one of 1,000.
// They come from a separate implementation of SipHash-2-4. If one changes, a new release would move
// the flows of every saved table, so mend the code and not the number.
const known_flows: List<(Str, Int, Int)> = [
  ("src=10.0.0.1&src_port=40000&dst=192.0.2.7&dst_port=443", 43_864, 984),
  ("src=10.0.0.1&src_port=443&dst=192.0.2.7&dst_port=40000", 56_455, 327),
  ("src=192.0.2.7&src_port=40000&dst=10.0.0.1&dst_port=443", 18_952, 80),
  ("src=192.0.2.7&src_port=443&dst=10.0.0.1&dst_port=40000", 35_240, 640),
  ("dst_port=443&dst=192.0.2.7&src_port=40000&src=::ffff:10.0.0.1", 43_864, 984),
  ("src=2001:db8::1&src_port=40000&dst=2001:db8::2&dst_port=443", 3_374, 854),
  ("src=10.0.0.1&src_port=0&dst=2001:db8::2&dst_port=65535", 13_301, 485),
]

test "a known key gives each flow the same bucket in every release" {
  is_large = each(true, false)
  with_key(sample_key, if is_large { 65_536 } else { 1_000 }, () => {
    (operator, router) = (new_operator(), new_router())

    // The second hop takes the first half of the buckets.
    for name in ["upper", "lower"] { _ = add_hop(operator, name) }
    kill()
    start([])
    for (query, of_large, of_small) in known_flows {
      (bucket, half) = if is_large { (of_large, 32_768) } else { (of_small, 500) }
      hop = if bucket < half { "lower" } else { "upper" }
      expect router.get("/lookup?{query}").body
        == "\{\"bucket\":{bucket},\"hop\":\"{hop}\",\"last_change\":2}"
    }
  })
}
