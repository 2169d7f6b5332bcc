pub const sample_key = HashKey { bytes: [0, 1, 2, 3, 4, 5, 6, 7, 8, 9, 10, 11, 12, 13, 14, 15] }

fn flow(source: Str, destination: Str, source_port: u16 = 40_000) -> Flow {
  Flow {
    source: addr.parse(source) else panic("not an address"),
    source_port,
    destination: addr.parse(destination) else panic("not an address"),
    destination_port: 443,
  }
}

// These buckets come from a separate implementation of SipHash-2-4. If one changes, a new release
// would move the flows of every saved table.
expect sample_key.bucket_of(flow("10.0.0.1", "192.0.2.7"), 65_536) == 43_864
expect sample_key.bucket_of(flow("10.0.0.1", "192.0.2.7"), 1_000) == 984
expect sample_key.bucket_of(flow("2001:db8::1", "2001:db8::2"), 65_536) == 3_374

// How an address is spelled doesn't matter.
expect sample_key.bucket_of(flow("::ffff:10.0.0.1", "::ffff:c000:207"), 65_536) == 43_864
expect sample_key.bucket_of(flow("2001:DB8:0:0:0:0:0:1", "2001:0db8::2"), 65_536) == 3_374

test "flows that differ only in a port spread evenly" {
  var counts = List.filled(10, 0)
  for port in 0..10_000 {
    counts[sample_key.bucket_of(flow("10.0.0.1", "192.0.2.7", u16(port)), 10)] += 1
  }

  expect counts.all(count => 900 < count < 1_100)
}

test "each new key spreads flows in its own way" {
  flows = List.filled_by(8, port => flow("10.0.0.1", "192.0.2.7", u16(port)))
  (one, other) = (HashKey.random(), HashKey.random())
  expect flows.map(it => one.bucket_of(it, 65_536)) != flows.map(it => other.bucket_of(it, 65_536))
}

test "every byte of a new key is random" {
  keys = List.filled_by(8, _ => HashKey.random())
  for i in 0..16 { expect keys.any(key => key.bytes[i] != keys[0].bytes[i]) }
  for i in 1..16 { expect keys.any(key => key.bytes[i] != key.bytes[0]) }
}
