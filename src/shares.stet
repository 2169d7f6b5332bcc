// Decides how many buckets each hop should hold. A hop is a position in a list here, and one that
// takes no traffic has a weight of 0.
part proofs/shares, proofs/drift

import ./queue { Queue, Turn }

// What a change does to a hop's share. Only a hop that's active before and after is `reweighted`.
pub type Role = bystander | leaver | joiner | reweighted

// Which moves a change may make. A rebalance or a new weight allows any move. Any other scope is
// narrow: a bucket only moves from a leaver or to a joiner.
pub data Scope { roles: List<Role>, allows_any_move: Bool }

// Each hop's count less its exact share, in units of which a bucket has `weights.sum()`.
pub spec fn surpluses(counts: [Int], weights: [Int]) -> [Int] {
  require counts.size == weights.size
  claim result.size == counts.size

  range_list(0, counts.size).map(hop => counts[hop] * weights.sum() - counts.sum() * weights[hop])
}

// Every hop is less than one bucket away from its exact share.
pub spec fn within_one(counts: [Int], weights: [Int]) -> Bool {
  counts.size == weights.size
    and every surplus in surpluses(counts, weights) { -weights.sum() < surplus < weights.sum() }
}

// How many buckets the hops give up, in going from one set of counts to another.
pub spec fn given_up(before: [Int], after: [Int]) -> Int {
  require before.size == after.size

  range_list(0, before.size).sum(hop => max(before[hop] - after[hop], 0))
}

// How many buckets the bystanders gain and lose in all.
pub spec fn disturbance(before: [Int], after: [Int], scope: Scope) -> Int {
  require before.size == after.size

  range_list(0, before.size)
    .sum(hop => if scope.role(hop) == :bystander { (after[hop] - before[hop]).abs() } else { 0 })
}

pub spec fn Scope.role(self, hop: Int) -> Role { @roles.get(hop) else :bystander }

pub spec fn Scope.lets_move(self, from: Int, to: Int) -> Bool {
  @allows_any_move or @role(from) == :leaver or @role(to) == :joiner
}

// What the leavers give, less what the bystanders gain. That many go straight to joiners.
pub spec fn handed_over(before: [Int], after: [Int], scope: Scope) -> Int {
  require before.size == after.size

  range_list(0, before.size).sum(hop => handed_by(scope.role(hop), before[hop] - after[hop]))
}

pub spec fn handed_by(role: Role, loss: Int) -> Int {
  if role == :leaver { loss } else if role == :bystander { min(loss, 0) } else { 0 }
}

// In a narrow scope, the bystanders can only gain what the leavers give.
pub spec fn Scope.allows(self, before: [Int], after: [Int]) -> Bool {
  before.size == after.size and (@allows_any_move or handed_over(before, after, self) >= 0)
}

// A leaver has no weight any more, a joiner has no buckets yet, and a new weight allows any move.
pub spec fn Scope.suits(self, held: [Int], weights: [Int]) -> Bool {
  @roles.size == held.size and @roles.size == weights.size and every hop, role in @roles {
    (role != :leaver or weights[hop] == 0)
      and (role != :joiner or held[hop] == 0)
      and (role != :reweighted or @allows_any_move)
  }
}

// No hop has been pushed a whole bucket past its share.
pub spec fn never_overshoots(held: [Int], counts: [Int], weights: [Int]) -> Bool {
  held.size == weights.size and counts.size == weights.size and every hop in 0..counts.size {
    surplus = surpluses(counts, weights)[hop]
    (counts[hop] <= held[hop] or surplus < weights.sum())
      and (counts[hop] >= held[hop] or surplus > -weights.sum())
  }
}

// The bystanders that gained were those furthest under their shares, and the ones that lost were
// those furthest over.
pub spec fn is_even(held: [Int], counts: [Int], weights: [Int], scope: Scope) -> Bool {
  if held.size != weights.size or counts.size != weights.size { return false }
  (surplus, one_bucket) = (surpluses(counts, weights), weights.sum())
  every hop in 0..counts.size {
    every other in 0..counts.size {
      if scope.role(hop) == :bystander and scope.role(other) == :bystander {
        (counts[hop] <= held[hop] or surplus[hop] - one_bucket <= surplus[other])
          and (counts[hop] >= held[hop] or surplus[hop] + one_bucket >= surplus[other])
      }
    }
  }
}

// A hop is only taken under its share once none is a whole bucket over, and a bystander only once
// no hop that changed is over at all. It's the same for one that's pushed over its share, except
// that a bystander may stay a whole bucket under if no move to it is allowed.
pub spec fn spares_others(held: [Int], counts: [Int], weights: [Int], scope: Scope) -> Bool {
  if held.size != weights.size or counts.size != weights.size { return false }
  (surplus, one_bucket) = (surpluses(counts, weights), weights.sum())
  every hop in 0..counts.size {
    every other in 0..counts.size {
      is_spared = scope.role(hop) == :bystander and scope.role(other) != :bystander
      is_out_of_reach = not scope.allows_any_move
        and scope.role(hop) != :bystander
        and scope.role(other) == :bystander

      (counts[hop] >= held[hop]
          or surplus[hop] >= 0
          or (surplus[other] < one_bucket
            and (surplus[other] <= 0 or (not is_spared and counts[other] <= held[other]))))
        and (counts[hop] <= held[hop]
          or surplus[hop] <= 0
          or ((surplus[other] > -one_bucket or is_out_of_reach)
            and (surplus[other] >= 0 or not is_spared)))
    }
  }
}

// What's true once no move in the scope would help. The leavers have nothing left, and the joiners
// have their shares, rounded up if any hop is still a whole bucket over.
pub spec fn is_settled(counts: [Int], weights: [Int], scope: Scope) -> Bool {
  if counts.size != weights.size { return false }
  (surplus, one_bucket) = (surpluses(counts, weights), weights.sum())
  (not scope.allows_any_move or within_one(counts, weights)) and every hop in 0..counts.size {
    (scope.role(hop) != :leaver or counts[hop] == 0)
      and (scope.role(hop) != :joiner
        or surplus[hop] >= 0
        or (surplus[hop] > -one_bucket and every each in surplus { each < one_bucket }))
  }
}

// The counts are as near to the shares as the scope allows, whether or not that's within one.
pub spec fn is_nearest(held: [Int], counts: [Int], weights: [Int], scope: Scope) -> Bool {
  never_overshoots(held, counts, weights)
    and is_even(held, counts, weights, scope)
    and spares_others(held, counts, weights, scope)
    and is_settled(counts, weights, scope)
}

// With no more buckets and weight than this, a surplus fits in an Int.
pub spec fn are_small(bucket_count: Int, total_weight: Int) -> Bool {
  bucket_count <= 1 << 24 and total_weight <= 1 << 32
}

// Returns whether a hop that holds `count` is less than one bucket away from its exact share.
fn is_near_share(count: Int, weight: Int, bucket_count: Int, total_weight: Int) -> Bool {
  -total_weight < count * total_weight - bucket_count * weight < total_weight
}

pub fn is_balanced(counts: [Int], weights: [Int]) -> Bool {
  require counts.size == weights.size
  proved require every n in counts { n >= 0 }, every n in weights { n >= 0 }
  proved require are_small(counts.sum(), weights.sum())
  claim never panics
  claim result == within_one(counts, weights)

  proof parts_are_within_sum(counts)
  proof parts_are_within_sum(weights)
  bucket_count = counts.sum()
  total_weight = weights.sum()
  for hop, count in counts {
    prove surpluses(counts, weights)[hop] == count * total_weight - bucket_count * weights[hop]
    if not is_near_share(count, weights[hop], bucket_count, total_weight) { return false }
  }

  true
}

// Returns the counts that bring the hops as near to their shares as `scope` allows.
//
// It passes one bucket at a time from a hop that's over its share to one that's under, and stops as
// soon as neither of them needs that.
pub fn target_counts(held: [Int], weights: [Int], scope: Scope) -> List<Int> {
  require held.size == weights.size, weights.sum() > 0
  proved require scope.suits(held, weights)
  proved require every n in held { n >= 0 }, every n in weights { n >= 0 }
  proved require are_small(held.sum(), weights.sum())
  claim never panics
  claim terminates
  claim result.size == held.size and result.sum() == held.sum()
  claim every count in result { count >= 0 }
  claim scope.allows(held, result)
  claim every hop, weight in weights {
    if weight == 0 { result[hop] <= held[hop] }
  }

  claim is_on_course(held, result, weights, scope) and is_nearest(held, result, weights, scope)

  proof parts_are_within_sum(held)
  proof parts_are_within_sum(weights)

  // A hop's surplus is its count less its exact share, in units that make it a whole number.
  bucket_count = held.sum()
  one_bucket = weights.sum()
  surplus = List.filled_by(held.size, hop => held[hop] * one_bucket - bucket_count * weights[hop])
  var givers = Side.of(surplus, scope), takers = Side.of(surplus.map(each => -each), scope)
  var counts = copy held
  proof starts_on_course(held, weights, scope)
  loop {
    invariant is_on_course(held, counts, weights, scope)
    invariant is_even(held, counts, weights, scope)
    invariant spares_others(held, counts, weights, scope)
    invariant givers.is_split_by(scope) and takers.is_split_by(scope)
    invariant are_distances(givers.distances(), takers.distances(), held, counts, weights)
    decreases total_left(givers.distances())

    spec (over, under) = (givers.distances(), takers.distances())
    (giver, taker) = next_move(givers, takers, one_bucket, scope) else {
      proof stops_when_settled(held, counts, weights, scope, over, under)
      return counts
    }

    proof next_move_is_sound(held, counts, weights, scope, over, under, giver, taker)
    proof move_stays_on_course(held, counts, weights, scope, giver, taker)
    proof move_stays_even(held, counts, weights, scope, giver, taker)
    proof move_spares_others(held, counts, weights, scope, giver, taker)
    proof parts_are_within_sum(counts)
    givers.advance(scope.roles[giver], one_bucket)
    takers.advance(scope.roles[taker], one_bucket)
    prove givers.distances() == over.with_item_at(giver, over[giver] - one_bucket)
    prove takers.distances() == under.with_item_at(taker, under[taker] - one_bucket)
    counts[giver] -= 1
    counts[taker] += 1
  }
}

// Returns the next giver and taker, or none if no move that the scope allows is needed.
fn next_move(givers: Side, takers: Side, one_bucket: Int, scope: Scope) -> (Int, Int)? {
  proved require givers.is_split_by(scope), takers.is_split_by(scope), one_bucket > 0
  claim never panics
  claim if result is some((giver, taker)) {
    is_next_move(givers.distances(), takers.distances(), one_bucket, scope, giver, taker)
      and givers.is_first(scope.role(giver), giver)
      and takers.is_first(scope.role(taker), taker)
  } else {
    needs_no_move(givers.distances(), takers.distances(), one_bucket, scope)
  }

  // In a narrow scope, a bystander can only take from a leaver, and only give to a joiner.
  may_take = scope.allows_any_move or givers.changed.first() is not none
  taker = try takers.next(one_bucket, with_bystanders: may_take)
  may_give = scope.allows_any_move or scope.roles[taker.hop] is not :bystander
  giver = try givers.next(one_bucket, with_bystanders: may_give)
  if max(giver.distance, taker.distance) >= one_bucket { (giver.hop, taker.hop) } else { none }
}

// The hops that are over their shares, or those that are under.
data Side { changed: Queue, bystanders: Queue }

fn Side.of(distances: [Int], scope: Scope) -> Side {
  proved require distances.size == scope.roles.size
  claim never panics
  claim result.is_split_by(scope) and result.distances() == distances

  changed = List.filled_by(distances.size, hop => {
    if scope.roles[hop] is :bystander { 0 } else { distances[hop] }
  })

  bystanders = List.filled_by(distances.size, hop => distances[hop] - changed[hop])
  Side { changed: Queue.of(changed), bystanders: Queue.of(bystanders) }
}

// A bystander that's a whole bucket from its share has to give or take anyway, so it goes first,
// while there's a hop for it to pair with. Any other is spared if a hop that changed will do.
fn Side.next(self, one_bucket: Int, with_bystanders: Bool) -> Turn? {
  changed = @changed.first()
  if with_bystanders
      and @bystanders.first() is some(bystander)
      and (changed is none or bystander.distance >= one_bucket) {
    return bystander
  }

  changed
}

// Passes the turn of the next hop, which has this role.
fn Side.advance(edit self, role: Role, one_bucket: Int) {
  proved require one_bucket > 0
  proved require (if role == :bystander { @bystanders } else { @changed }).first() is not none

  if role is :bystander { @bystanders.advance(one_bucket) } else { @changed.advance(one_bucket) }
}
