// Carries what's proved about counts over to the buckets themselves.
part of buckets

pub proof fn counts_add_up(owners: [Int], hop_count: Size) {
  require are_hops(owners, hop_count)
  claim counts_of(owners, hop_count).sum() == owners.size

  last = owners.last() else return
  rest = owners[..owners.size - 1]
  counts_add_up(rest, hop_count)
  sum_differs_at(
    range_list(0, hop_count),
    last,
    hop => owners.count_of(hop),
    hop => rest.count_of(hop),
  )
}

pub proof fn fair_means_within_one(owners: [Int], weights: [Int]) {
  require weights.size <= 1 << 48, are_hops(owners, weights.size)
  claim is_fair(owners, weights) == within_one(counts_of(owners, weights.size), weights)

  counts_add_up(owners, weights.size)
  prove every hop, weight in weights {
    shares.surpluses(counts_of(owners, weights.size), weights)[hop]
      == owners.count_of(hop) * weights.sum() - owners.size * weight
  }
}

proof fn one_more_moved(owners: [Int], moved: [Int], bucket: Int, taker: Int) {
  require owners.size == moved.size, 0 <= bucket < owners.size
  require moved[bucket] == owners[bucket], taker != owners[bucket]
  claim count_moved(owners, moved.with_item_at(bucket, taker)) == count_moved(owners, moved) + 1
}

proof fn one_less_to_give(counts: [Int], target: [Int], giver: Int, taker: Int) {
  require counts.size == target.size, 0 <= giver < counts.size, 0 <= taker < counts.size
  require counts[giver] > target[giver], counts[taker] < target[taker]
  claim given_up(
    counts.with_item_at(giver, counts[giver] - 1).with_item_at(taker, counts[taker] + 1),
    target,
  ) == given_up(counts, target) - 1
}

proof fn none_over_means_equal(counts: [Int], target: [Int]) {
  require counts.size == target.size, every hop, count in counts { count <= target[hop] }
  claim counts.sum() <= target.sum()
  claim if counts.sum() == target.sum() { counts == target }
  claim given_up(counts, target) == 0

  if counts.size > 0 {
    none_over_means_equal(counts[..counts.size - 1], target[..counts.size - 1])
  }
}

spec fn only_takes_from_leavers(scope: Scope, hop: Int) -> Bool {
  not scope.allows_any_move and scope.role(hop) != :joiner
}

// The hops that the two searches for a taker have passed need no more.
spec fn are_searched(counts: [Int], target: [Int], scope: Scope, limited: Int, other: Int) -> Bool {
  counts.size == target.size
    and 0 <= limited <= counts.size
    and 0 <= other <= counts.size
    and every hop, count in counts {
      next = if only_takes_from_leavers(scope, hop) { limited } else { other }
      hop >= next or count >= target[hop]
    }
}

// A leaver has only to give and a joiner only to take, and the scope allows the moves that are
// left.
spec fn can_match(counts: [Int], target: [Int], scope: Scope) -> Bool {
  scope.allows(counts, target) and counts.sum() == target.sum() and every hop, count in counts {
    (scope.role(hop) != :leaver or count >= target[hop])
      and (scope.role(hop) != :joiner or count <= target[hop])
      and (scope.role(hop) != :reweighted or scope.allows_any_move)
  }
}

// Without a joiner that's short, the hops in all would have more buckets than their targets.
proof fn joiner_is_short(counts: [Int], target: [Int], scope: Scope, giver: Int) {
  require counts.size == target.size
  require every hop, count in counts { scope.role(hop) == :bystander or count >= target[hop] }
  claim counts.sum() - target.sum()
    >= shares.handed_over(counts, target, scope) + Int(
      0 <= giver < counts.size and scope.role(giver) == :bystander and counts[giver] > target[giver]
    )

  last = counts.size - 1
  if last >= 0 {
    joiner_is_short(counts[..last], target[..last], scope, giver)
  }
}

proof fn another_is_under(counts: [Int], target: [Int], scope: Scope, giver: Int) {
  require can_match(counts, target, scope), 0 <= giver < counts.size, counts[giver] > target[giver]
  claim any hop in 0..counts.size { counts[hop] < target[hop] and scope.lets_move(giver, hop) }

  if every hop, count in counts { scope.role(hop) == :bystander or count >= target[hop] } {
    joiner_is_short(counts, target, scope, giver)
  }
}

// A leaver only gives to a joiner once no bystander is short, so the rest can still be matched.
proof fn rest_can_match(counts: [Int], target: [Int], scope: Scope, giver: Int, taker: Int) {
  require can_match(counts, target, scope), 0 <= giver < counts.size, 0 <= taker < counts.size
  require counts[giver] > target[giver],
    counts[taker] < target[taker],
    scope.lets_move(giver, taker)
  require scope.allows_any_move
    or scope.role(giver) != :leaver
    or scope.role(taker) != :joiner
    or every hop, count in counts { scope.role(hop) != :bystander or count >= target[hop] }
  claim can_match(shares.passed(counts, giver, taker, 1), target, scope)

  next = shares.passed(counts, giver, taker, 1)
  if scope.allows_any_move { return }
  if scope.role(giver) == :leaver and scope.role(taker) == :joiner {
    sum_le(
      range_list(0, counts.size),
      _ => 0,
      hop => shares.handed_by(scope.role(hop), next[hop] - target[hop]),
    )
  } else {
    shares.two_hops_hand_over(counts, target, next, target, scope, giver, taker)
  }
}

// Each bucket that a hop gives up is one that moved.
proof fn losses_are_moves(before: [Int], after: [Int], hop_count: Size) {
  require before.size == after.size, are_hops(before, hop_count)
  claim given_up(counts_of(before, hop_count), counts_of(after, hop_count))
    <= count_moved(before, after)

  last = before.last() else return
  (rest_before, rest_after) = (before[..before.size - 1], after[..before.size - 1])
  losses_are_moves(rest_before, rest_after, hop_count)
  step = Int(last != after[before.size - 1])
  prove count_moved(before, after) == count_moved(rest_before, rest_after) + step
  hops = range_list(0, hop_count)
  sum_differs_at(
    hops,
    last,
    hop => max(rest_before.count_of(hop) - rest_after.count_of(hop), 0)
      + if hop == last { step } else { 0 },
    hop => max(rest_before.count_of(hop) - rest_after.count_of(hop), 0),
  )
  sum_le(
    hops,
    hop => max(before.count_of(hop) - after.count_of(hop), 0),
    hop => max(rest_before.count_of(hop) - rest_after.count_of(hop), 0)
      + if hop == last { step } else { 0 },
  )
}

// Each bucket that a bystander gained came from a leaver.
proof fn scope_limits_counts(scope: Scope, before: [Int], after: [Int], hop_count: Size) {
  require moves_within(scope, before, after), not scope.allows_any_move
  require are_hops(before, hop_count), are_hops(after, hop_count)
  claim shares.handed_over(counts_of(before, hop_count), counts_of(after, hop_count), scope) >= 0

  from = before.last() else return
  to = after[before.size - 1]
  (rest_before, rest_after) = (before[..before.size - 1], after[..before.size - 1])
  scope_limits_counts(scope, rest_before, rest_after, hop_count)
  (held, counts) = (counts_of(rest_before, hop_count), counts_of(rest_after, hop_count))
  prove counts_of(before, hop_count) == held.with_item_at(from, held[from] + 1)
  prove counts_of(after, hop_count) == counts.with_item_at(to, counts[to] + 1)
  shares.one_more_bucket(held, counts, scope, from, to)
}

// What `reassigned` knows about its result.
spec fn matches_target(owners: [Int], moved: [Int], weights: [Int], scope: Scope) -> Bool {
  if weights.size > 1 << 48 { return false }
  (held, target) = (counts_of(owners, weights.size), counts_of(moved, weights.size))
  weights.sum() > 0
    and (every weight in weights { weight >= 0 })
    and are_hops(owners, weights.size)
    and are_hops(moved, weights.size)
    and scope.suits(held, weights)
    and shares.is_on_course(held, target, weights, scope)
    and shares.is_nearest(held, target, weights, scope)
    and count_moved(owners, moved) == given_up(held, target)
}

proof fn other_is_no_better(
  owners: [Int],
  moved: [Int],
  other: [Int],
  weights: [Int],
  scope: Scope,
) {
  require matches_target(owners, moved, weights, scope),
    other.size == owners.size,
    is_fair(other, weights)
  claim count_moved(owners, moved) <= count_moved(owners, other)
  claim disturbance(counts_of(owners, weights.size), counts_of(moved, weights.size), scope)
    <= disturbance(counts_of(owners, weights.size), counts_of(other, weights.size), scope)
  claim if moves_within(scope, owners, other) { is_fair(moved, weights) }

  (held, others) = (counts_of(owners, weights.size), counts_of(other, weights.size))
  counts_add_up(owners, weights.size)
  fair_means_within_one(other, weights)
  shares.none_is_better(held, counts_of(moved, weights.size), others, weights, scope)
  losses_are_moves(owners, other, weights.size)
  if moves_within(scope, owners, other) and not scope.allows_any_move {
    scope_limits_counts(scope, owners, other, weights.size)
  }
}

proof fn matching_is_best(owners: [Int], moved: [Int], weights: [Int], scope: Scope) {
  require matches_target(owners, moved, weights, scope)
  claim is_best(owners, moved, weights, scope)

  held = counts_of(owners, weights.size)
  prove every other: List<Int> {
    if other.size == owners.size and is_fair(other, weights) {
      count_moved(owners, moved) <= count_moved(owners, other)
        and disturbance(held, counts_of(moved, weights.size), scope)
          <= disturbance(held, counts_of(other, weights.size), scope)
        and (is_fair(moved, weights) or not moves_within(scope, owners, other))
    }
  } by {
    other_is_no_better(owners, moved, other, weights, scope)
  }
}

// When a hop of weight `other` leaves or joins, this hop's share changes by at least a bucket,
// which is more than its rounding. `total` includes that hop.
proof fn share_outruns_rounding(count: Int, n: Int, weight: Int, other: Int, total: Int) {
  require 0 < other < total, n * weight * other >= total * total
  claim if count * total - n * weight < total { count * (total - other) <= n * weight }
  claim if count * (total - other) - n * weight > other - total { count * total >= n * weight }

  rest = total - other

  // Multiplied through by both totals, the two shares can be compared without dividing.
  if count * total - n * weight < total {
    prove count * total * rest <= (n * weight + total) * rest
  }
}

proof fn weightless_holds_none(owners: [Int], weights: [Int], hop: Int) {
  require is_fair(owners, weights), (weights.get(hop) else 0) == 0
  claim owners.count_of(hop) == 0
}

// The table was fair, and then `mover` left or joined.
pub spec fn follows_one_mover(
  owners: [Int],
  before: [Int],
  moved: [Int],
  after: [Int],
  scope: Scope,
  mover: Int,
) -> Bool {
  scope.explains(before, after, mover)
    and before.sum() > 0
    and after.sum() > 0
    and is_fair(owners, before)
    and scope.roles.size == after.size
    and are_hops(moved, after.size)
    and moves_within(scope, owners, moved)
    and is_nearest(owners, moved, after, scope)
}

proof fn large_leave_has_room(
  owners: [Int],
  before: [Int],
  after: [Int],
  scope: Scope,
  leaver: Int,
) {
  require after.size <= 1 << 48,
    scope.explains(before, after, leaver),
    scope.role(leaver) == :leaver
  require after.sum() > 0, is_fair(owners, before), has_large_shares(before, owners.size)
  claim shares.has_room(counts_of(owners, after.size), after, scope)

  prove after == before.with_item_at(leaver, 0)

  counts_add_up(owners, after.size)
  prove every hop, weight in after {
    hop == leaver or owners.count_of(hop) * after.sum() <= owners.size * weight
  } by {
    if hop != leaver and weight != 0 {
      share_outruns_rounding(
        owners.count_of(hop),
        owners.size,
        weight,
        before[leaver],
        before.sum(),
      )
    }
  }
}

proof fn large_join_has_room(
  owners: [Int],
  before: [Int],
  after: [Int],
  scope: Scope,
  joiner: Int,
) {
  require after.size <= 1 << 48,
    scope.explains(before, after, joiner),
    scope.role(joiner) == :joiner
  require before.sum() > 0, is_fair(owners, before), has_large_shares(after, owners.size)
  claim shares.has_room(counts_of(owners, after.size), after, scope)

  prove before == after.with_item_at(joiner, 0)

  counts_add_up(owners, after.size)
  prove every hop, weight in after {
    hop == joiner or owners.count_of(hop) * after.sum() >= owners.size * weight
  } by {
    if hop != joiner and weight != 0 {
      share_outruns_rounding(owners.count_of(hop), owners.size, weight, after[joiner], after.sum())
    }
  }
}

pub proof fn large_shares_stay_fair(
  owners: [Int],
  before: [Int],
  moved: [Int],
  after: [Int],
  scope: Scope,
  mover: Int,
) {
  require follows_one_mover(owners, before, moved, after, scope, mover)
  require has_large_shares(before, owners.size), has_large_shares(after, owners.size)
  claim is_fair(moved, after)

  if scope.role(mover) == :leaver {
    large_leave_has_room(owners, before, after, scope, mover)
  } else {
    large_join_has_room(owners, before, after, scope, mover)
    weightless_holds_none(owners, before, mover)
  }

  counts_add_up(owners, after.size)
  shares.room_is_enough(counts_of(owners, after.size), counts_of(moved, after.size), after, scope)
  fair_means_within_one(moved, after)
}

proof fn keeps_its_count(before: [Int], after: [Int], hop: Int) {
  require before.size == after.size,
    every bucket, owner in before { owner != hop or after[bucket] == hop }
  claim after.count_of(hop) >= before.count_of(hop)

  if before.size > 0 {
    keeps_its_count(before[..before.size - 1], after[..before.size - 1], hop)
  }
}

pub proof fn stays_within_two(
  owners: [Int],
  before: [Int],
  moved: [Int],
  after: [Int],
  scope: Scope,
  mover: Int,
) {
  require follows_one_mover(owners, before, moved, after, scope, mover)
  claim every hop in 0..after.size { is_within(2, moved, after, hop) }

  fair_means_within_one(owners, before)
  counts_add_up(owners, after.size)
  (held, counts) = (counts_of(owners, after.size), counts_of(moved, after.size))
  prove every owner in owners { before[owner] != 0 }

  prove every hop, count in counts {
    hop == mover
      or if scope.role(mover) == :leaver { count >= held[hop] } else { count <= held[hop] }
  } by {
    if hop != mover and scope.role(mover) == :leaver and before[hop] != 0 {
      keeps_its_count(owners, moved, hop)
    }

    if hop != mover and scope.role(mover) == :joiner { keeps_its_count(moved, owners, hop) }
  }

  shares.stays_within_two(held, before, counts, after, scope, mover)
}

// A last hop that has no weight and no bucket makes no difference to the others.
pub proof fn spare_hop_is_ignored(owners: [Int], weights: [Int]) {
  require are_hops(owners, weights.size), weights.sum() > 0
  claim is_fair(owners, weights + [0]) == is_fair(owners, weights)
  claim every hop in 0..weights.size {
    surplus_of(owners, weights + [0], hop) == surplus_of(owners, weights, hop)
      and is_within(1, owners, weights + [0], hop) == is_within(1, owners, weights, hop)
      and is_within(2, owners, weights + [0], hop) == is_within(2, owners, weights, hop)
  }
}

pub proof fn reweighted_goes_first(
  owners: [Int],
  moved: [Int],
  weights: [Int],
  scope: Scope,
  first: Int,
) {
  require are_hops(owners, weights.size), are_hops(moved, weights.size), owners.size == moved.size
  require is_nearest(owners, moved, weights, scope),
    0 <= first < weights.size,
    scope.role(first) == :reweighted
  require every hop in 0..weights.size {
    hop == first
      or scope.role(hop) == :bystander
      or (scope.role(hop) == :leaver and weights[hop] == 0)
  }

  claim goes_first(owners, moved, weights, first)

  counts_add_up(moved, weights.size)
  prove every hop in 0..weights.size {
    shares.surpluses(counts_of(moved, weights.size), weights)[hop]
      == surplus_of(moved, weights, hop)
  }
}
