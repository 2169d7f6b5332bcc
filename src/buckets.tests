import ./scopes { rebalance_of, scope_of }

expect count_by_hop([2, 0, 2], 4) == [1, 0, 2, 0]

expect reassigned([0, 1, 2, 0, 1, 2], [1, 0, 1], scope_of("-l-")) == [0, 0, 2, 0, 2, 2]
expect reassigned([0, 0, 0, 1, 1, 1], [1, 1, 1], scope_of("--j")) == [2, 0, 0, 2, 1, 1]
expect reassigned([1, 0, 1, 0], [1, 1], rebalance_of(2)) == [1, 0, 1, 0]

// Hop 0 has to give and hop 1 to take, but no bucket may go from the one to the other.
expect reassigned([0, 0, 0, 2], [2, 1, 0, 1], scope_of("--lj")) == [3, 0, 0, 1]
expect reassigned([2, 0, 0, 0], [2, 1, 0, 1], scope_of("-jl-")) == [3, 1, 0, 0]

type SmallHop = Int where 0 <= it < 4

test "buckets move only to make up the difference in counts" (pairs: List<(SmallHop, SmallHop)>) {
  owners: List<Int> = pairs.map(pair => Int(pair.0))
  held = count_by_hop(owners, 4)
  target = count_by_hop(pairs.map(pair => Int(pair.1)), 4)
  moved = moved_to_match(owners, held, target, rebalance_of(4))
  expect count_by_hop(moved, 4) == target
  for bucket, giver in owners {
    taker = moved[bucket]
    expect taker == giver or (held[giver] > target[giver] and held[taker] < target[taker])
  }
}
