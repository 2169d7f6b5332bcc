// Decides which buckets move. `owners` has the hop of each bucket, as a position in `weights`.
part proofs/buckets

import ./shares { disturbance, given_up, within_one, Scope }

pub spec fn are_hops(owners: [Int], hop_count: Int) -> Bool {
  every owner in owners { 0 <= owner < hop_count }
}

pub spec fn counts_of(owners: [Int], hop_count: Size) -> [Int] {
  claim result.size == hop_count

  range_list(0, hop_count).map(hop => owners.count_of(hop))
}

// Every hop holds its exact share of the buckets, rounded down or up.
pub spec fn is_fair(owners: [Int], weights: [Int]) -> Bool {
  are_hops(owners, weights.size) and every hop, weight in weights {
    (owners.count_of(hop) * weights.sum() - owners.size * weight).abs() < weights.sum()
  }
}

// This hop is less than `limit` buckets away from its exact share.
pub spec fn is_within(limit: Int, owners: [Int], weights: [Int], hop: Int) -> Bool {
  weights.get(hop) is some(weight)
    and (owners.count_of(hop) * weights.sum() - owners.size * weight).abs() < limit * weights.sum()
}

// A hop's count less its exact share, in units of which a bucket has `weights.sum()`.
pub spec fn surplus_of(owners: [Int], weights: [Int], hop: Int) -> Int {
  owners.count_of(hop) * weights.sum() - owners.size * (weights.get(hop) else 0)
}

// No hop gave or took a bucket where `first` could have done so in its place. So none was taken
// under its share while `first` is over its own, or pushed over while `first` is under.
pub spec fn goes_first(before: [Int], after: [Int], weights: [Int], first: Int) -> Bool {
  own = surplus_of(after, weights, first)
  every hop in 0..weights.size {
    (gain, surplus) = (after.count_of(hop) - before.count_of(hop), surplus_of(after, weights, hop))
    not (gain < 0 and surplus < 0 and own > 0) and not (gain > 0 and surplus > 0 and own < 0)
  }
}

// Each hop that has a weight is due at least the square root of the number of buckets.
pub spec fn has_large_shares(weights: [Int], bucket_count: Int) -> Bool {
  every weight in weights {
    weight == 0 or (weight > 0 and bucket_count * weight * weight >= weights.sum() * weights.sum())
  }
}

pub spec fn count_moved(before: [Int], after: [Int]) -> Int {
  range_list(0, min(before.size, after.size)).count(bucket => before[bucket] != after[bucket])
}

pub spec fn moves_within(scope: Scope, before: [Int], after: [Int]) -> Bool {
  before.size == after.size and every bucket in 0..before.size {
    before[bucket] == after[bucket] or scope.lets_move(before[bucket], after[bucket])
  }
}

// No hop both gives and takes, so the change in its count is all that happens to it.
pub spec fn moves_one_way(before: [Int], after: [Int]) -> Bool {
  before.size == after.size and every bucket, giver in before {
    taker = after[bucket]
    taker == giver
      or (after.count_of(giver) < before.count_of(giver)
        and after.count_of(taker) > before.count_of(taker))
  }
}

// No fair table is fewer moves away, and if the scope can reach a fair one, `after` is fair too. If
// it's fair, no other fair table disturbs the bystanders less.
pub spec fn is_best(before: [Int], after: [Int], weights: [Int], scope: Scope) -> Bool {
  weights.size <= 1 << 48 and every other: List<Int> {
    if other.size == before.size and is_fair(other, weights) {
      held = counts_of(before, weights.size)
      count_moved(before, after) <= count_moved(before, other)
        and if is_fair(after, weights) {
          disturbance(held, counts_of(after, weights.size), scope)
            <= disturbance(held, counts_of(other, weights.size), scope)
        } else {
          not moves_within(scope, before, other)
        }
    }
  }
}

// The hops end up as near to their shares as the scope allows, even if it can't reach a fair table.
pub spec fn is_nearest(before: [Int], after: [Int], weights: [Int], scope: Scope) -> Bool {
  weights.size <= 1 << 48
    and shares.is_nearest(
      counts_of(before, weights.size),
      counts_of(after, weights.size),
      weights,
      scope,
    )
}

// Returns how many buckets each hop holds.
pub fn count_by_hop(owners: [Int], hop_count: Size) -> List<Int> {
  claim result == counts_of(owners, hop_count)

  var counts = List.filled(hop_count, 0)
  for owner in owners { counts[owner] += 1 }
  counts
}

// Returns the owners after the fewest moves that balance the hops, as far as `scope` allows.
pub fn reassigned(owners: [Int], weights: [Int], scope: Scope) -> List<Int> {
  proved require are_hops(owners, weights.size)
  proved require scope.suits(counts_of(owners, weights.size), weights)
  proved require weights.sum() > 0, every weight in weights { weight >= 0 }
  proved require shares.are_small(owners.size, weights.sum())

  // Only a hop that's leaving holds buckets without a weight.
  proved require every owner in owners { weights[owner] > 0 or scope.role(owner) == :leaver }
  claim never panics
  claim moves_within(scope, owners, result) and moves_one_way(owners, result)
  claim is_best(owners, result, weights, scope) and is_nearest(owners, result, weights, scope)
  claim are_hops(result, weights.size) and every owner in result { weights[owner] > 0 }
  claim every hop, role in scope.roles {
    if role == :joiner { is_within(1, result, weights, hop) }
  }

  claim if scope.allows_any_move or is_fair(owners, weights) { is_fair(result, weights) }

  held = count_by_hop(owners, weights.size)
  proof counts_add_up(owners, weights.size)
  target = shares.target_counts(held, weights, scope)
  moved = moved_to_match(owners, held, target, scope)
  proof fair_means_within_one(moved, weights)
  prove is_best(owners, moved, weights, scope) by {
    matching_is_best(owners, moved, weights, scope)
  }

  moved
}

// Hands buckets from the hops that hold more than their target to those that hold fewer.
fn moved_to_match(owners: [Int], held: [Int], target: [Int], scope: Scope) -> List<Int> {
  proved require are_hops(owners, held.size), held == counts_of(owners, held.size)
  proved require target.size == held.size, target.sum() == held.sum(), every n in target { n >= 0 }
  proved require scope.roles.size == held.size, can_match(held, target, scope)
  claim never panics
  claim result.size == owners.size and are_hops(result, held.size)
  claim counts_of(result, held.size) == target
  claim count_moved(owners, result) == given_up(held, target)
    and moves_within(scope, owners, result)
  claim every bucket, giver in owners {
    taker = result[bucket]
    taker == giver or (held[giver] > target[giver] and held[taker] < target[taker])
  }

  var moved = copy owners, counts = copy held

  // The first hop that's still short, of those that only a leaver may give to, and of the others.
  var limited = 0, other = 0
  for bucket, giver in owners {
    // The leavers still have enough for the hops that only they may give to.
    invariant can_match(counts, target, scope)
    invariant are_searched(counts, target, scope, limited, other)
    invariant every hop, count in counts { count == moved.count_of(hop) }
    invariant every hop, count in counts {
      min(held[hop], target[hop]) <= count <= max(held[hop], target[hop])
    }

    // A hop that's over its target still has enough buckets ahead to get down to it.
    invariant every hop, count in counts {
      count - target[hop] <= owners.count_of(hop) - owners[..bucket].count_of(hop)
    }

    invariant count_moved(owners, moved) + given_up(counts, target) == given_up(held, target)

    if counts[giver] <= target[giver] { continue }
    proof another_is_under(counts, target, scope, giver)
    limited = next_short(counts, target, limited, scope, is_limited: true)
    other = next_short(counts, target, other, scope, is_limited: false)
    taker = if scope.roles[giver] is :leaver and limited < counts.size { limited } else { other }

    proof rest_can_match(counts, target, scope, giver, taker)
    proof one_more_moved(owners, moved, bucket, taker)
    proof one_less_to_give(counts, target, giver, taker)
    moved[bucket] = taker
    counts[giver] -= 1
    counts[taker] += 1
  }

  proof none_over_means_equal(counts, target)
  moved
}

// Returns the first hop of that kind from `start` on that's under its target, or else the number of
// hops.
fn next_short(counts: [Int], target: [Int], start: Int, scope: Scope, is_limited: Bool) -> Int {
  proved require 0 <= start <= counts.size,
    target.size == counts.size,
    scope.roles.size == counts.size
  claim never panics
  claim start <= result <= counts.size and every hop in start..min(result + 1, counts.size) {
    (hop == result)
      == (counts[hop] < target[hop] and only_takes_from_leavers(scope, hop) == is_limited)
  }

  for hop in start..counts.size {
    needs_leaver = not scope.allows_any_move and scope.roles[hop] is not :joiner
    if counts[hop] < target[hop] and needs_leaver == is_limited { return hop }
  }

  counts.size
}
