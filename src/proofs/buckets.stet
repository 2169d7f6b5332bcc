// Carries what's proved about counts over to the buckets themselves.
part of buckets

pub proof fn counts_add_up(owners: [Int], hop_count: Size) {
  require are_hops(owners, hop_count)
  claim counts_of(owners, hop_count).sum() == owners.size

  last = owners.last() else return
  rest = owners[..owners.size - 1]
  counts_add_up(rest, hop_count)
  sum_differs_at(
    range_list(0, hop_count),
    last,
    hop => owners.count_of(hop),
    hop => rest.count_of(hop),
  )
}

pub proof fn fair_means_within_one(owners: [Int], weights: [Int]) {
  require weights.size <= 1 << 48, are_hops(owners, weights.size)
  claim is_fair(owners, weights) == within_one(counts_of(owners, weights.size), weights)

  counts_add_up(owners, weights.size)
  prove every hop, weight in weights {
    shares.surpluses(counts_of(owners, weights.size), weights)[hop]
      == owners.count_of(hop) * weights.sum() - owners.size * weight
  }
}

proof fn one_more_moved(owners: [Int], moved: [Int], bucket: Int, taker: Int) {
  require owners.size == moved.size, 0 <= bucket < owners.size
  require moved[bucket] == owners[bucket], taker != owners[bucket]
  claim count_moved(owners, moved.with_item_at(bucket, taker)) == count_moved(owners, moved) + 1
}

proof fn one_less_to_give(counts: [Int], target: [Int], giver: Int, taker: Int) {
  require counts.size == target.size, 0 <= giver < counts.size, 0 <= taker < counts.size
  require counts[giver] > target[giver], counts[taker] < target[taker]
  claim given_up(
    counts.with_item_at(giver, counts[giver] - 1).with_item_at(taker, counts[taker] + 1),
    target,
  ) == given_up(counts, target) - 1
}

proof fn none_over_means_equal(counts: [Int], target: [Int]) {
  require counts.size == target.size, every hop, count in counts { count <= target[hop] }
  claim counts.sum() <= target.sum()
  claim if counts.sum() == target.sum() { counts == target }
  claim given_up(counts, target) == 0

  if counts.size > 0 {
    none_over_means_equal(counts[..counts.size - 1], target[..counts.size - 1])
  }
}

proof fn another_is_under(counts: [Int], target: [Int], giver: Int) {
  require counts.size == target.size, counts.sum() == target.sum()
  require 0 <= giver < counts.size, counts[giver] > target[giver]
  claim any hop in 0..counts.size { counts[hop] < target[hop] }
}

// Each bucket that a hop gives up is one that moved.
proof fn losses_are_moves(before: [Int], after: [Int], hop_count: Size) {
  require before.size == after.size, are_hops(before, hop_count)
  claim given_up(counts_of(before, hop_count), counts_of(after, hop_count))
    <= count_moved(before, after)

  last = before.last() else return
  (rest_before, rest_after) = (before[..before.size - 1], after[..before.size - 1])
  losses_are_moves(rest_before, rest_after, hop_count)
  step = Int(last != after[before.size - 1])
  prove count_moved(before, after) == count_moved(rest_before, rest_after) + step
  hops = range_list(0, hop_count)
  sum_differs_at(
    hops,
    last,
    hop => max(rest_before.count_of(hop) - rest_after.count_of(hop), 0)
      + if hop == last { step } else { 0 },
    hop => max(rest_before.count_of(hop) - rest_after.count_of(hop), 0),
  )
  sum_le(
    hops,
    hop => max(before.count_of(hop) - after.count_of(hop), 0),
    hop => max(rest_before.count_of(hop) - rest_after.count_of(hop), 0)
      + if hop == last { step } else { 0 },
  )
}

proof fn scope_limits_count(scope: Scope, before: [Int], after: [Int], hop: Int) {
  require moves_within(scope, before, after)
  claim after.count_of(hop) >= before.count_of(hop) or scope.lets_give(hop)
  claim after.count_of(hop) <= before.count_of(hop) or scope.lets_take(hop)

  if before.size > 0 {
    scope_limits_count(scope, before[..before.size - 1], after[..before.size - 1], hop)
  }
}

// What `reassigned` knows about its result.
spec fn matches_target(owners: [Int], moved: [Int], weights: [Int], scope: Scope) -> Bool {
  if weights.size > 1 << 48 { return false }
  (held, target) = (counts_of(owners, weights.size), counts_of(moved, weights.size))
  weights.sum() > 0
    and are_hops(owners, weights.size)
    and are_hops(moved, weights.size)
    and shares.is_on_course(held, target, weights, scope)
    and shares.is_settled(target, weights, scope)
    and count_moved(owners, moved) == given_up(held, target)
}

proof fn other_is_no_better(
  owners: [Int],
  moved: [Int],
  other: [Int],
  weights: [Int],
  scope: Scope,
) {
  require matches_target(owners, moved, weights, scope),
    other.size == owners.size,
    is_fair(other, weights)
  claim count_moved(owners, moved) <= count_moved(owners, other)
  claim if moves_within(scope, owners, other) { is_fair(moved, weights) }

  (held, others) = (counts_of(owners, weights.size), counts_of(other, weights.size))
  counts_add_up(owners, weights.size)
  fair_means_within_one(other, weights)
  shares.none_is_better(held, counts_of(moved, weights.size), others, weights, scope)
  losses_are_moves(owners, other, weights.size)
  if moves_within(scope, owners, other) {
    prove every hop in 0..weights.size {
      (others[hop] >= held[hop] or scope.lets_give(hop))
        and (others[hop] <= held[hop] or scope.lets_take(hop))
    } by {
      scope_limits_count(scope, owners, other, hop)
    }
  }
}

proof fn matching_is_best(owners: [Int], moved: [Int], weights: [Int], scope: Scope) {
  require matches_target(owners, moved, weights, scope)
  claim is_best(owners, moved, weights, scope)

  prove every other: List<Int> {
    if other.size == owners.size and is_fair(other, weights) {
      count_moved(owners, moved) <= count_moved(owners, other)
        and (is_fair(moved, weights) or not moves_within(scope, owners, other))
    }
  } by {
    other_is_no_better(owners, moved, other, weights, scope)
  }
}

proof fn product_is_large(n: Int, a: Int, b: Int, total: Int) {
  require n >= 0, a > 0, b > 0, n * a * a >= total * total, n * b * b >= total * total
  claim n * a * b >= total * total
}

// When a hop of weight `other` leaves or joins, this hop's share changes by at least a bucket,
// which is more than its rounding. `total` includes that hop.
proof fn share_outruns_rounding(count: Int, n: Int, weight: Int, other: Int, total: Int) {
  require 0 < other < total, n * weight * other >= total * total
  claim if count * total - n * weight < total { count * (total - other) <= n * weight }
  claim if count * (total - other) - n * weight > other - total { count * total >= n * weight }

  rest = total - other

  // Multiplied through by both totals, the two shares can be compared without dividing.
  if count * total - n * weight < total {
    prove count * total * rest <= (n * weight + total) * rest
  }
}

// `after` differs from `before` only in one hop's weight, and that hop may be new.
pub spec fn differ_only_at(before: [Int], after: [Int], changed: Int) -> Bool {
  0 <= changed < after.size
    and before.size <= after.size
    and every hop, weight in after { hop == changed or weight == (before.get(hop) else 0) }
}

proof fn total_after(before: [Int], after: [Int], changed: Int) {
  require differ_only_at(before, after, changed)
  claim after.sum() == before.sum() - (before.get(changed) else 0) + after[changed]
}

proof fn weightless_holds_none(owners: [Int], weights: [Int], hop: Int) {
  require is_fair(owners, weights), (weights.get(hop) else 0) == 0
  claim owners.count_of(hop) == 0
}

pub proof fn large_leave_has_room(owners: [Int], before: [Int], after: [Int], leaver: Int) {
  require after.size <= 1 << 48, before.size == after.size, differ_only_at(before, after, leaver)
  require before[leaver] > 0, after[leaver] == 0, after.sum() > 0
  require is_fair(owners, before), has_large_shares(before, owners.size)
  claim shares.has_room(counts_of(owners, after.size), after, :only_from(leaver))

  total_after(before, after, leaver)
  counts_add_up(owners, after.size)
  prove every hop, weight in after {
    hop == leaver or owners.count_of(hop) * after.sum() <= owners.size * weight
  } by {
    if hop != leaver and weight == 0 { weightless_holds_none(owners, before, hop) }
    if hop != leaver and weight != 0 {
      product_is_large(owners.size, weight, before[leaver], before.sum())
      share_outruns_rounding(
        owners.count_of(hop),
        owners.size,
        weight,
        before[leaver],
        before.sum(),
      )
    }
  }
}

pub proof fn large_join_has_room(owners: [Int], before: [Int], after: [Int], joiner: Int) {
  require after.size <= 1 << 48, differ_only_at(before, after, joiner)
  require (before.get(joiner) else 0) == 0, after[joiner] > 0, before.sum() > 0
  require is_fair(owners, before), has_large_shares(after, owners.size)
  claim shares.has_room(counts_of(owners, after.size), after, :only_to(joiner))

  total_after(before, after, joiner)
  counts_add_up(owners, after.size)
  prove every hop, weight in after {
    hop == joiner or owners.count_of(hop) * after.sum() >= owners.size * weight
  } by {
    if hop != joiner and weight != 0 {
      share_outruns_rounding(owners.count_of(hop), owners.size, weight, after[joiner], after.sum())
    }
  }
}

pub proof fn stays_within_two(
  owners: [Int],
  before: [Int],
  moved: [Int],
  after: [Int],
  scope: Scope,
  mover: Int,
) {
  require differ_only_at(before, after, mover), every weight in after { weight >= 0 }
  require (scope == :only_from(mover) and (before.get(mover) else 0) > 0 and after[mover] == 0)
    or (scope == :only_to(mover) and (before.get(mover) else 0) == 0 and after[mover] > 0)
  require before.sum() > 0, after.sum() > 0, is_fair(owners, before), are_hops(moved, after.size)
  require moves_within(scope, owners, moved), is_nearest(owners, moved, after, scope)
  claim every hop in 0..after.size { is_within(2, moved, after, hop) }

  // A new hop had a weight of 0 before it had a slot.
  padded = after.with_item_at(mover, before.get(mover) else 0)
  total_after(before, after, mover)
  fair_means_within_one(owners, padded)
  counts_add_up(owners, after.size)
  (held, counts) = (counts_of(owners, after.size), counts_of(moved, after.size))
  prove every hop in 0..after.size {
    (counts[hop] >= held[hop] or scope.lets_give(hop))
      and (counts[hop] <= held[hop] or scope.lets_take(hop))
  } by {
    scope_limits_count(scope, owners, moved, hop)
  }

  shares.stays_within_two(held, padded, counts, after, scope)
}
