// Decides which buckets move. `owners` has the hop of each bucket, as a position in `weights`.
import ./shares { Scope }

// Returns how many buckets each hop holds.
pub fn count_by_hop(owners: [Int], hop_count: Size) -> List<Int> {
  var counts = List.filled(hop_count, 0)
  for owner in owners { counts[owner] += 1 }
  counts
}

// Returns the owners after the fewest moves that balance the hops, as far as `scope` allows.
pub fn reassigned(owners: [Int], weights: [Int], scope: Scope) -> List<Int> {
  held = count_by_hop(owners, weights.size)
  moved_to_match(owners, held, shares.target_counts(held, weights, scope))
}

// Hands buckets from the hops that hold more than their target to those that hold fewer.
fn moved_to_match(owners: [Int], held: [Int], target: [Int]) -> List<Int> {
  var moved = copy owners, counts = copy held, taker = 0
  for bucket, giver in owners {
    if counts[giver] <= target[giver] { continue }
    while counts[taker] >= target[taker] { taker += 1 }
    moved[bucket] = taker
    counts[giver] -= 1
    counts[taker] += 1
  }

  moved
}
