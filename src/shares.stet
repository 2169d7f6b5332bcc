// Decides how many buckets each hop should hold. A hop is a position in a list here, and one that
// takes no traffic has a weight of 0.
part proofs/shares, proofs/drift

// Which moves a change may make. A hop that leaves only gives, and one that joins only takes.
// Otherwise any hop may do either, but one whose weight has changed is the first to.
pub type Scope = only_from(Int) | only_to(Int) | anywhere(first: Int?)

// Each hop's count less its exact share, in units of which a bucket has `weights.sum()`.
pub spec fn surpluses(counts: [Int], weights: [Int]) -> [Int] {
  require counts.size == weights.size
  claim result.size == counts.size

  range_list(0, counts.size).map(hop => counts[hop] * weights.sum() - counts.sum() * weights[hop])
}

// Every hop is less than one bucket away from its exact share.
pub spec fn within_one(counts: [Int], weights: [Int]) -> Bool {
  counts.size == weights.size
    and every surplus in surpluses(counts, weights) { -weights.sum() < surplus < weights.sum() }
}

// How many buckets the hops give up, in going from one set of counts to another.
pub spec fn given_up(before: [Int], after: [Int]) -> Int {
  require before.size == after.size

  range_list(0, before.size).sum(hop => max(before[hop] - after[hop], 0))
}

pub spec fn Scope.allows(self, before: [Int], after: [Int]) -> Bool {
  before.size == after.size and every hop in 0..before.size {
    (after[hop] >= before[hop] or @lets_give(hop))
      and (after[hop] <= before[hop] or @lets_take(hop))
  }
}

pub spec fn Scope.lets_give(self, hop: Int) -> Bool {
  not (self is :only_from(other) and other != hop)
}

pub spec fn Scope.lets_take(self, hop: Int) -> Bool {
  not (self is :only_to(other) and other != hop)
}

// A hop that leaves has no weight any more.
pub spec fn Scope.suits(self, weights: [Int]) -> Bool {
  match self {
    :only_from(hop) => 0 <= hop < weights.size and weights[hop] == 0
    :only_to(hop) => 0 <= hop < weights.size
    :anywhere(first) => first is none or (first is some(hop) and 0 <= hop < weights.size)
  }
}

// No hop has been pushed a whole bucket past its share.
pub spec fn never_overshoots(held: [Int], counts: [Int], weights: [Int]) -> Bool {
  held.size == weights.size and counts.size == weights.size and every hop in 0..counts.size {
    surplus = surpluses(counts, weights)[hop]
    (counts[hop] <= held[hop] or surplus < weights.sum())
      and (counts[hop] >= held[hop] or surplus > -weights.sum())
  }
}

// A leaver's buckets went to the hops that were furthest under their shares, and a joiner's came
// from those that were furthest over.
pub spec fn is_even(held: [Int], counts: [Int], weights: [Int], scope: Scope) -> Bool {
  if held.size != weights.size or counts.size != weights.size { return false }
  (surplus, one_bucket) = (surpluses(counts, weights), weights.sum())
  every hop in 0..counts.size {
    every other in 0..counts.size {
      (scope is not :only_from(_)
          or counts[hop] <= held[hop]
          or surplus[hop] - one_bucket <= surplus[other])
        and (scope is not :only_to(_)
          or counts[hop] >= held[hop]
          or surplus[hop] + one_bucket >= surplus[other])
    }
  }
}

// A hop is only taken under its share once none is a whole bucket over, and the scope's first
// choice isn't over at all. It's the same for one that's pushed over its share.
pub spec fn spares_others(held: [Int], counts: [Int], weights: [Int], scope: Scope) -> Bool {
  if held.size != weights.size or counts.size != weights.size { return false }
  :anywhere(some(first)) = scope else return true
  (surplus, one_bucket) = (surpluses(counts, weights), weights.sum())
  0 <= first < counts.size and every hop in 0..counts.size {
    (counts[hop] >= held[hop]
        or surplus[hop] >= 0
        or (surplus[first] <= 0 and every each in surplus { each < one_bucket }))
      and (counts[hop] <= held[hop]
        or surplus[hop] <= 0
        or (surplus[first] >= 0 and every each in surplus { each > -one_bucket }))
  }
}

// What's true once no move in the scope would help.
pub spec fn is_settled(counts: [Int], weights: [Int], scope: Scope) -> Bool {
  if counts.size != weights.size or not scope.suits(weights) { return false }
  surplus = surpluses(counts, weights)
  match scope {
    :only_from(hop) => counts[hop] == 0
    :only_to(hop) => surplus[hop] >= 0
      or (surplus[hop] > -weights.sum() and every each in surplus { each < weights.sum() })
    :anywhere(_) => within_one(counts, weights)
  }
}

// The counts are as near to the shares as the scope allows, whether or not that's within one.
pub spec fn is_nearest(held: [Int], counts: [Int], weights: [Int], scope: Scope) -> Bool {
  never_overshoots(held, counts, weights)
    and is_even(held, counts, weights, scope)
    and is_settled(counts, weights, scope)
}

// With no more buckets and weight than this, a surplus fits in an Int.
pub spec fn are_small(bucket_count: Int, total_weight: Int) -> Bool {
  bucket_count <= 1 << 24 and total_weight <= 1 << 32
}

// Returns whether a hop that holds `count` is less than one bucket away from its exact share.
fn is_near_share(count: Int, weight: Int, bucket_count: Int, total_weight: Int) -> Bool {
  -total_weight < count * total_weight - bucket_count * weight < total_weight
}

pub fn is_balanced(counts: [Int], weights: [Int]) -> Bool {
  require counts.size == weights.size
  proved require every n in counts { n >= 0 }, every n in weights { n >= 0 }
  proved require are_small(counts.sum(), weights.sum())
  claim never panics
  claim result == within_one(counts, weights)

  proof parts_are_within_sum(counts)
  proof parts_are_within_sum(weights)
  bucket_count = counts.sum()
  total_weight = weights.sum()
  for hop, count in counts {
    prove surpluses(counts, weights)[hop] == count * total_weight - bucket_count * weights[hop]
    if not is_near_share(count, weights[hop], bucket_count, total_weight) { return false }
  }

  true
}

// Returns the counts that bring the hops as near to their shares as `scope` allows.
//
// It passes one bucket at a time from a hop that's over its share to one that's under, and stops as
// soon as neither of them needs that.
pub fn target_counts(held: [Int], weights: [Int], scope: Scope) -> List<Int> {
  require held.size == weights.size, weights.sum() > 0
  proved require scope.suits(weights), every n in held { n >= 0 }, every n in weights { n >= 0 }
  proved require are_small(held.sum(), weights.sum())
  claim never panics
  claim terminates
  claim result.size == held.size and result.sum() == held.sum()
  claim every count in result { count >= 0 }
  claim scope.allows(held, result)
  claim every hop, weight in weights {
    if weight == 0 { result[hop] <= held[hop] }
  }

  claim is_on_course(held, result, weights, scope) and is_nearest(held, result, weights, scope)
  claim spares_others(held, result, weights, scope)

  proof parts_are_within_sum(held)
  proof parts_are_within_sum(weights)

  // A hop's surplus is its count less its exact share, in units that make it a whole number.
  bucket_count = held.sum()
  one_bucket = weights.sum()
  var surplus =
    List.filled_by(held.size, hop => held[hop] * one_bucket - bucket_count * weights[hop])
  var counts = copy held
  proof starts_on_course(held, weights, scope)
  loop {
    invariant is_on_course(held, counts, weights, scope)
    invariant is_even(held, counts, weights, scope)
    invariant spares_others(held, counts, weights, scope)
    invariant surplus == surpluses(counts, weights)
    decreases moves_left(surplus, one_bucket, scope)

    giver = next_giver(surplus, one_bucket, scope)
    taker = next_taker(surplus, one_bucket, scope)
    can_move = surplus[giver] > 0 and surplus[taker] < 0
    must_move = surplus[giver] >= one_bucket or surplus[taker] <= -one_bucket
    if not (can_move and must_move) {
      proof stops_when_settled(counts, weights, scope, giver, taker)
      return counts
    }

    proof move_stays_on_course(held, counts, weights, scope, giver, taker)
    proof move_stays_even(held, counts, weights, scope, giver, taker)
    proof move_spares_others(held, counts, weights, scope, giver, taker)
    proof parts_are_within_sum(counts)
    counts[giver] -= 1
    surplus[giver] -= one_bucket
    counts[taker] += 1
    surplus[taker] += one_bucket
  }
}

// Returns the hop that's furthest over its share, unless the scope names another. If no hop is a
// whole bucket over, any that's over will do as well, so the scope's first choice spares the rest.
fn next_giver(surplus: [Int], one_bucket: Int, scope: Scope) -> Int {
  if scope is :only_from(leaver) { return leaver }
  furthest = position_of_max(surplus)
  match scope {
    :anywhere(some(first)) if surplus[first] > 0 and surplus[furthest] < one_bucket => first
    else => furthest
  }
}

// Returns a hop that's under its share, chosen in the same way.
fn next_taker(surplus: [Int], one_bucket: Int, scope: Scope) -> Int {
  if scope is :only_to(joiner) { return joiner }
  furthest = position_of_min(surplus)
  match scope {
    :anywhere(some(first)) if surplus[first] < 0 and surplus[furthest] > -one_bucket => first
    else => furthest
  }
}

fn position_of_max(numbers: [Int]) -> Int {
  claim 0 <= result < numbers.size and every number in numbers { number <= numbers[result] }

  numbers.find_max_by(number => number) else panic("there's at least one hop")
}

fn position_of_min(numbers: [Int]) -> Int {
  claim 0 <= result < numbers.size and every number in numbers { number >= numbers[result] }

  numbers.find_min_by(number => number) else panic("there's at least one hop")
}
