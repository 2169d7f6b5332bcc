// Carries what's proved about counts over to the buckets themselves.
part of buckets

pub proof fn counts_add_up(owners: [Int], hop_count: Size) {
  require are_hops(owners, hop_count)
  claim counts_of(owners, hop_count).sum() == owners.size

  last = owners.last() else return
  rest = owners[..owners.size - 1]
  counts_add_up(rest, hop_count)
  sum_differs_at(
    range_list(0, hop_count),
    last,
    hop => owners.count_of(hop),
    hop => rest.count_of(hop),
  )
}

pub proof fn fair_means_within_one(owners: [Int], weights: [Int]) {
  require weights.size <= 1 << 48, are_hops(owners, weights.size)
  claim is_fair(owners, weights) == within_one(counts_of(owners, weights.size), weights)

  counts_add_up(owners, weights.size)
  prove every hop, weight in weights {
    shares.surpluses(counts_of(owners, weights.size), weights)[hop]
      == owners.count_of(hop) * weights.sum() - owners.size * weight
  }
}

proof fn one_more_moved(owners: [Int], moved: [Int], bucket: Int, taker: Int) {
  require owners.size == moved.size, 0 <= bucket < owners.size
  require moved[bucket] == owners[bucket], taker != owners[bucket]
  claim count_moved(owners, moved.with_item_at(bucket, taker)) == count_moved(owners, moved) + 1
}

proof fn one_less_to_give(counts: [Int], target: [Int], giver: Int, taker: Int) {
  require counts.size == target.size, 0 <= giver < counts.size, 0 <= taker < counts.size
  require counts[giver] > target[giver], counts[taker] < target[taker]
  claim given_up(
    counts.with_item_at(giver, counts[giver] - 1).with_item_at(taker, counts[taker] + 1),
    target,
  ) == given_up(counts, target) - 1
}

proof fn none_over_means_equal(counts: [Int], target: [Int]) {
  require counts.size == target.size, every hop, count in counts { count <= target[hop] }
  claim counts.sum() <= target.sum()
  claim if counts.sum() == target.sum() { counts == target }
  claim given_up(counts, target) == 0

  if counts.size > 0 {
    none_over_means_equal(counts[..counts.size - 1], target[..counts.size - 1])
  }
}

// Each bucket that a hop gives up is one that moved.
proof fn losses_are_moves(before: [Int], after: [Int], hop_count: Size) {
  require before.size == after.size, are_hops(before, hop_count)
  claim given_up(counts_of(before, hop_count), counts_of(after, hop_count))
    <= count_moved(before, after)

  last = before.last() else return
  (rest_before, rest_after) = (before[..before.size - 1], after[..before.size - 1])
  losses_are_moves(rest_before, rest_after, hop_count)
  step = Int(last != after[before.size - 1])
  prove count_moved(before, after) == count_moved(rest_before, rest_after) + step
  hops = range_list(0, hop_count)
  sum_differs_at(
    hops,
    last,
    hop => max(rest_before.count_of(hop) - rest_after.count_of(hop), 0)
      + if hop == last { step } else { 0 },
    hop => max(rest_before.count_of(hop) - rest_after.count_of(hop), 0),
  )
  sum_le(
    hops,
    hop => max(before.count_of(hop) - after.count_of(hop), 0),
    hop => max(rest_before.count_of(hop) - rest_after.count_of(hop), 0)
      + if hop == last { step } else { 0 },
  )
}

proof fn product_is_large(n: Int, a: Int, b: Int, total: Int) {
  require n >= 0, a > 0, b > 0, n * a * a >= total * total, n * b * b >= total * total
  claim n * a * b >= total * total
}

// When a hop of weight `other` leaves or joins, this hop's share changes by at least a bucket,
// which is more than its rounding. `total` includes that hop.
proof fn share_outruns_rounding(count: Int, n: Int, weight: Int, other: Int, total: Int) {
  require 0 < other < total, n * weight * other >= total * total
  claim if count * total - n * weight < total { count * (total - other) <= n * weight }
  claim if count * (total - other) - n * weight > other - total { count * total >= n * weight }

  rest = total - other

  // Multiplied through by both totals, the two shares can be compared without dividing.
  if count * total - n * weight < total {
    prove count * total * rest <= (n * weight + total) * rest
  }
}

// `after` differs from `before` only in one hop's weight, and that hop may be new.
pub spec fn differ_only_at(before: [Int], after: [Int], changed: Int) -> Bool {
  0 <= changed < after.size
    and before.size <= after.size
    and every hop, weight in after { hop == changed or weight == (before.get(hop) else 0) }
}

proof fn total_after(before: [Int], after: [Int], changed: Int) {
  require differ_only_at(before, after, changed)
  claim after.sum() == before.sum() - (before.get(changed) else 0) + after[changed]
}

proof fn weightless_holds_none(owners: [Int], weights: [Int], hop: Int) {
  require is_fair(owners, weights), (weights.get(hop) else 0) == 0
  claim owners.count_of(hop) == 0
}
