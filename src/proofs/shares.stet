// Why `target_counts` is as balanced as its scope allows, with the fewest moves.
//
// A hop is rounded up if it gained and is over its share, and rounded down if it lost and is under.
// The counts never have both. If none is rounded down, each hop lost only what it would in any
// balanced table, and if none is rounded up, the same goes for what it gained.
part of shares

// What's true of the counts after each move.
pub spec fn is_on_course(held: [Int], counts: [Int], weights: [Int], scope: Scope) -> Bool {
  held.size == weights.size
    and scope.allows(held, counts)
    and counts.sum() == held.sum()
    and (every count in counts { count >= 0 })
    and never_overshoots(held, counts, weights)
    and (every hop, weight in weights { weight > 0 or counts[hop] <= held[hop] })
    and serves_bystanders_first(held, counts, weights, scope)
}

// In a narrow scope, a leaver only gives to a joiner once every bystander is near its share.
pub spec fn serves_bystanders_first(
  held: [Int],
  counts: [Int],
  weights: [Int],
  scope: Scope,
) -> Bool {
  if held.size != weights.size or counts.size != weights.size { return false }
  scope.allows_any_move
    or handed_over(held, counts, scope) == 0
    or every hop, surplus in surpluses(counts, weights) {
      scope.role(hop) != :bystander or -weights.sum() < surplus < weights.sum()
    }
}

// Each hop is in the queue for its role.
spec fn Side.is_split_by(self, scope: Scope) -> Bool {
  @changed.distances.size == scope.roles.size
    and @bystanders.distances.size == scope.roles.size
    and every hop, role in scope.roles {
      if role == :bystander {
        @changed.distances[hop] == 0
      } else {
        @bystanders.distances[hop] == 0
      }
    }
}

spec fn Side.distances(self) -> [Int] {
  range_list(0, @changed.distances.size)
    .map(hop => @changed.distances[hop] + (@bystanders.distances.get(hop) else 0))
}

spec fn Side.is_first(self, role: Role, hop: Int) -> Bool {
  (if role == :bystander { @bystanders } else { @changed }).first()?.hop == some(hop)
}

spec fn total_left(distances: [Int]) -> Int {
  claim result >= 0

  distances.sum(distance => max(distance, 0))
}

// The two sides know how far each hop is from its share, but one that has taken never gives, and
// one that has given never takes.
spec fn are_distances(
  over: [Int],
  under: [Int],
  held: [Int],
  counts: [Int],
  weights: [Int],
) -> Bool {
  size = weights.size
  if over.size != size or under.size != size or held.size != size or counts.size != size {
    return false
  }

  every hop, surplus in surpluses(counts, weights) {
    (if counts[hop] > held[hop] { over[hop] <= 0 } else { over[hop] == surplus })
      and (if counts[hop] < held[hop] { under[hop] <= 0 } else { under[hop] == -surplus })
  }
}

// The hop is the furthest of its kind, and the other kind doesn't come before it.
spec fn is_next(
  distances: [Int],
  one_bucket: Int,
  scope: Scope,
  with_bystanders: Bool,
  hop: Int,
) -> Bool {
  0 <= hop < distances.size and distances[hop] > 0 and every other, distance in distances {
    match (scope.role(hop) == :bystander, scope.role(other) == :bystander) {
      (true, true) => with_bystanders and distance <= distances[hop]
      (false, false) => distance <= distances[hop]
      (true, false) => distances[hop] >= one_bucket or distance <= 0
      (false, true) => not with_bystanders or distance < one_bucket
    }
  }
}

spec fn has_changed_hop(distances: [Int], scope: Scope) -> Bool {
  any hop, distance in distances { scope.role(hop) != :bystander and distance > 0 }
}

spec fn is_next_move(
  over: [Int],
  under: [Int],
  one_bucket: Int,
  scope: Scope,
  giver: Int,
  taker: Int,
) -> Bool {
  is_next(under, one_bucket, scope, scope.allows_any_move or has_changed_hop(over, scope), taker)
    and is_next(
      over,
      one_bucket,
      scope,
      scope.allows_any_move or scope.role(taker) != :bystander,
      giver,
    )
    and max(over[giver], under[taker]) >= one_bucket
}

// No pair of hops that's allowed has one of them a whole bucket from its share.
spec fn needs_no_move(over: [Int], under: [Int], one_bucket: Int, scope: Scope) -> Bool {
  every giver, spare in over {
    every taker, lack in under {
      spare <= 0 or lack <= 0 or max(spare, lack) < one_bucket or not may_pair(scope, giver, taker)
    }
  }
}

spec fn may_pair(scope: Scope, giver: Int, taker: Int) -> Bool {
  scope.allows_any_move or scope.role(giver) != :bystander or scope.role(taker) != :bystander
}

pub spec fn passed(numbers: [Int], giver: Int, taker: Int, amount: Int) -> [Int] {
  require 0 <= giver < numbers.size, 0 <= taker < numbers.size

  numbers.with_item_at(giver, numbers[giver] - amount).with_item_at(taker, numbers[taker] + amount)
}

proof fn surpluses_cancel(counts: [Int], weights: [Int]) {
  require counts.size == weights.size
  claim surpluses(counts, weights).sum() == 0
}

proof fn parts_are_within_sum(numbers: [Int]) {
  require every n in numbers { n >= 0 }
  claim every n in numbers { n <= numbers.sum() }
}

proof fn signs_are_mixed(numbers: [Int]) {
  claim if numbers.sum() >= 0 and (every n in numbers { n <= 0 }) {
    every n in numbers { n == 0 }
  }

  claim if numbers.sum() <= 0 and (every n in numbers { n >= 0 }) {
    every n in numbers { n == 0 }
  }
}

proof fn move_shifts_surplus(counts: [Int], weights: [Int], giver: Int, taker: Int) {
  require counts.size == weights.size,
    0 <= giver < counts.size,
    0 <= taker < counts.size,
    giver != taker
  claim passed(counts, giver, taker, 1).sum() == counts.sum()
  claim surpluses(passed(counts, giver, taker, 1), weights)
    == passed(surpluses(counts, weights), giver, taker, weights.sum())
}

proof fn gains_equal_losses(before: [Int], after: [Int]) {
  require before.size == after.size, before.sum() == after.sum()
  claim given_up(before, after) == given_up(after, before)
}

// Of two sets of counts, the one that gives a hop more buckets gives it a larger surplus.
proof fn surplus_follows_count(a: [Int], b: [Int], weights: [Int], hop: Int) {
  require a.size == weights.size, b.size == weights.size, a.sum() == b.sum()
  require weights.sum() > 0, 0 <= hop < a.size
  claim if a[hop] <= b[hop] { surpluses(a, weights)[hop] <= surpluses(b, weights)[hop] }
  claim if a[hop] > b[hop] {
    surpluses(a, weights)[hop] >= surpluses(b, weights)[hop] + weights.sum()
  }
}

// What the counts show of the hops that `next_move` chose.
spec fn is_sound_move(
  held: [Int],
  counts: [Int],
  weights: [Int],
  scope: Scope,
  giver: Int,
  taker: Int,
) -> Bool {
  size = weights.size
  if held.size != size or counts.size != size { return false }
  if not (0 <= giver < size and 0 <= taker < size) { return false }
  (surplus, one_bucket) = (surpluses(counts, weights), weights.sum())
  (from, to) = (scope.role(giver), scope.role(taker))
  surplus[giver] > 0
    and surplus[taker] < 0
    and (surplus[giver] >= one_bucket or surplus[taker] <= -one_bucket)
    and (from != :leaver or surplus[giver] >= one_bucket)
    and 0 < counts[giver] <= held[giver]
    and counts[taker] >= held[taker]
    and weights[taker] > 0
    and scope.lets_move(giver, taker)
    and every other, each in surplus {
      is_bystander = scope.role(other) == :bystander
      (surplus[giver] >= one_bucket or each < one_bucket)
        and (surplus[taker] <= -one_bucket
          or each > -one_bucket
          or (is_bystander and not scope.allows_any_move and from == :bystander))
        and (from != :bystander
          or counts[other] > held[other]
          or if is_bystander {
            each <= surplus[giver]
          } else {
            surplus[giver] >= one_bucket or each <= 0
          })
        and (to != :bystander
          or counts[other] < held[other]
          or if is_bystander {
            each >= surplus[taker]
          } else {
            surplus[taker] <= -one_bucket or each >= 0
          })
        and (from != :leaver
          or to != :joiner
          or not is_bystander
          or -one_bucket < each < one_bucket)
    }
}

// A leaver's surplus is all of its buckets, and a hop that's over its share has some.
proof fn surplus_bounds(counts: [Int], weights: [Int]) {
  require counts.size == weights.size, weights.sum() > 0
  require every count in counts { count >= 0 }, every weight in weights { weight >= 0 }
  claim every hop, surplus in surpluses(counts, weights) {
    (counts[hop] > 0 or surplus <= 0)
      and (weights[hop] > 0
        or if counts[hop] == 0 { surplus == 0 } else { surplus >= weights.sum() })
  }
}

proof fn starts_on_course(held: [Int], weights: [Int], scope: Scope) {
  require held.size == weights.size, every count in held { count >= 0 }
  claim is_on_course(held, held, weights, scope)
}

proof fn next_move_is_sound(
  held: [Int],
  counts: [Int],
  weights: [Int],
  scope: Scope,
  over: [Int],
  under: [Int],
  giver: Int,
  taker: Int,
) {
  require weights.sum() > 0, scope.suits(held, weights), every weight in weights { weight >= 0 }
  require is_on_course(held, counts, weights, scope),
    are_distances(over, under, held, counts, weights)
  require is_next_move(over, under, weights.sum(), scope, giver, taker)
  claim is_sound_move(held, counts, weights, scope, giver, taker)

  surplus_bounds(counts, weights)
}

proof fn stops_when_settled(
  held: [Int],
  counts: [Int],
  weights: [Int],
  scope: Scope,
  over: [Int],
  under: [Int],
) {
  require weights.sum() > 0, scope.suits(held, weights), every weight in weights { weight >= 0 }
  require is_on_course(held, counts, weights, scope), spares_others(held, counts, weights, scope)
  require are_distances(over, under, held, counts, weights)
  require needs_no_move(over, under, weights.sum(), scope)
  claim is_settled(counts, weights, scope)

  (surplus, one_bucket) = (surpluses(counts, weights), weights.sum())
  surplus_bounds(counts, weights)
  surpluses_cancel(counts, weights)
  signs_are_mixed(surplus)
  giver = surplus.find_where(each => each > 0) else return
  taker = surplus.find_where(each => each < 0) else return
  prove every hop, each in surplus { each < one_bucket or not may_pair(scope, hop, taker) }
  prove every hop, each in surplus {
    each > -one_bucket or (not scope.allows_any_move and scope.role(hop) == :bystander)
  }
}

// Only the terms of the hops whose losses differ can change the total.
pub proof fn two_hops_hand_over(
  held: [Int],
  counts: [Int],
  new_held: [Int],
  new_counts: [Int],
  scope: Scope,
  one: Int,
  other: Int,
) {
  require counts.size == held.size, new_held.size == held.size, new_counts.size == held.size
  require 0 <= one < held.size, 0 <= other < held.size, one != other
  require every hop in 0..held.size {
    hop == one or hop == other or new_held[hop] - new_counts[hop] == held[hop] - counts[hop]
  }

  claim handed_over(new_held, new_counts, scope) - handed_over(held, counts, scope)
    == handed_by(scope.role(one), new_held[one] - new_counts[one])
      - handed_by(scope.role(one), held[one] - counts[one])
      + handed_by(scope.role(other), new_held[other] - new_counts[other])
      - handed_by(scope.role(other), held[other] - counts[other])

  hops = range_list(0, held.size)
  was = hops.map(hop => handed_by(scope.role(hop), held[hop] - counts[hop]))
  now = hops.map(hop => handed_by(scope.role(hop), new_held[hop] - new_counts[hop]))
  prove now == was.with_item_at(one, now[one]).with_item_at(other, now[other])
}

pub proof fn one_more_bucket(held: [Int], counts: [Int], scope: Scope, from: Int, to: Int) {
  require held.size == counts.size, 0 <= from < held.size, 0 <= to < held.size
  require not scope.allows_any_move, from == to or scope.lets_move(from, to)
  claim handed_over(
    held.with_item_at(from, held[from] + 1),
    counts.with_item_at(to, counts[to] + 1),
    scope,
  ) >= handed_over(held, counts, scope)

  if from != to {
    (before, after) =
      (held.with_item_at(from, held[from] + 1), counts.with_item_at(to, counts[to] + 1))
    two_hops_hand_over(held, counts, before, after, scope, from, to)
  }
}

proof fn move_stays_on_course(
  held: [Int],
  counts: [Int],
  weights: [Int],
  scope: Scope,
  giver: Int,
  taker: Int,
) {
  require weights.sum() > 0, scope.suits(held, weights), is_on_course(held, counts, weights, scope)
  require is_sound_move(held, counts, weights, scope, giver, taker)
  claim is_on_course(held, passed(counts, giver, taker, 1), weights, scope)
  claim surpluses(passed(counts, giver, taker, 1), weights)
    == passed(surpluses(counts, weights), giver, taker, weights.sum())

  move_shifts_surplus(counts, weights, giver, taker)
  two_hops_hand_over(held, counts, held, passed(counts, giver, taker, 1), scope, giver, taker)
}

proof fn move_stays_even(
  held: [Int],
  counts: [Int],
  weights: [Int],
  scope: Scope,
  giver: Int,
  taker: Int,
) {
  require weights.sum() > 0, never_overshoots(held, counts, weights)
  require is_even(held, counts, weights, scope), spares_others(held, counts, weights, scope)
  require is_sound_move(held, counts, weights, scope, giver, taker)
  claim is_even(held, passed(counts, giver, taker, 1), weights, scope)

  move_shifts_surplus(counts, weights, giver, taker)
}

proof fn move_spares_others(
  held: [Int],
  counts: [Int],
  weights: [Int],
  scope: Scope,
  giver: Int,
  taker: Int,
) {
  require weights.sum() > 0, never_overshoots(held, counts, weights)
  require spares_others(held, counts, weights, scope), scope.suits(held, weights)
  require is_sound_move(held, counts, weights, scope, giver, taker)
  claim spares_others(held, passed(counts, giver, taker, 1), weights, scope)

  move_shifts_surplus(counts, weights, giver, taker)
}

// A hop that's over its share holds at least what it would in a balanced table, and so on.
proof fn compare_with_balanced(counts: [Int], other: [Int], weights: [Int]) {
  require counts.size == weights.size, counts.sum() == other.sum()
  require weights.sum() > 0, within_one(other, weights)
  claim every hop, surplus in surpluses(counts, weights) {
    (surplus < 0 or counts[hop] >= other[hop])
      and (surplus > 0 or counts[hop] <= other[hop])
      and (surplus < weights.sum() or counts[hop] > other[hop])
      and (surplus > -weights.sum() or counts[hop] < other[hop])
  } by {
    surplus_follows_count(counts, other, weights, hop)
    surplus_follows_count(other, counts, weights, hop)
  }
}

// What `none_is_better` knows of the counts, and of the balanced ones that it compares them with.
pub spec fn are_rivals(
  held: [Int],
  counts: [Int],
  other: [Int],
  weights: [Int],
  scope: Scope,
) -> Bool {
  weights.sum() > 0
    and scope.suits(held, weights)
    and is_on_course(held, counts, weights, scope)
    and is_nearest(held, counts, weights, scope)
    and other.sum() == held.sum()
    and within_one(other, weights)
}

proof fn none_moves_less(held: [Int], counts: [Int], other: [Int], weights: [Int], scope: Scope) {
  require are_rivals(held, counts, other, weights, scope)
  claim given_up(held, counts) <= given_up(held, other)

  surplus = surpluses(counts, weights)
  compare_with_balanced(counts, other, weights)
  hops = range_list(0, held.size)
  if any hop in 0..held.size { counts[hop] < held[hop] and surplus[hop] < 0 } {
    sum_le(hops, hop => max(counts[hop] - held[hop], 0), hop => max(other[hop] - held[hop], 0))
    gains_equal_losses(held, counts)
  } else {
    // No hop is rounded down, so each lost no more than it has to.
    sum_le(hops, hop => max(held[hop] - counts[hop], 0), hop => max(held[hop] - other[hop], 0))
  }
}

// Adds up a comparison of each hop. What the hops hold in all is the same, so `sign` drops out.
proof fn disturbs_no_more(held: [Int], counts: [Int], other: [Int], scope: Scope, sign: Int) {
  require counts.size == held.size, other.size == held.size
  require every hop in 0..held.size {
    extra = (counts[hop] - held[hop]).abs() - (other[hop] - held[hop]).abs()
    (if scope.role(hop) == :bystander { extra } else { 0 }) <= sign * (counts[hop] - other[hop])
  }

  claim disturbance(held, counts, scope) - disturbance(held, other, scope)
    <= sign * (counts.sum() - other.sum())

  last = held.size - 1
  if last >= 0 {
    disturbs_no_more(held[..last], counts[..last], other[..last], scope, sign)
  }
}

proof fn none_disturbs_less(
  held: [Int],
  counts: [Int],
  other: [Int],
  weights: [Int],
  scope: Scope,
) {
  require are_rivals(held, counts, other, weights, scope)
  claim disturbance(held, counts, scope) <= disturbance(held, other, scope)

  surplus = surpluses(counts, weights)
  compare_with_balanced(counts, other, weights)
  if any hop in 0..held.size {
    scope.role(hop) == :bystander and counts[hop] > held[hop] and surplus[hop] > 0
  } {
    disturbs_no_more(held, counts, other, scope, 1)
  } else if any hop in 0..held.size {
    scope.role(hop) == :bystander and counts[hop] < held[hop] and surplus[hop] < 0
  } {
    disturbs_no_more(held, counts, other, scope, -1)
  } else {
    // No bystander is rounded either way, so each gained or lost no more than it has to.
    disturbs_no_more(held, counts, other, scope, 0)
  }
}

// Adds up a comparison of each hop in the same way, and it's strict for the hop `far`.
proof fn hands_over_more(
  held: [Int],
  counts: [Int],
  other: [Int],
  scope: Scope,
  sign: Int,
  far: Int,
) {
  require counts.size == held.size, other.size == held.size
  require every hop in 0..held.size {
    handed_by(scope.role(hop), held[hop] - other[hop]) + Int(hop == far)
      <= handed_by(scope.role(hop), held[hop] - counts[hop]) + sign * (counts[hop] - other[hop])
  }

  claim handed_over(held, other, scope) + Int(0 <= far < held.size)
    <= handed_over(held, counts, scope) + sign * (counts.sum() - other.sum())

  last = held.size - 1
  if last >= 0 {
    hands_over_more(held[..last], counts[..last], other[..last], scope, sign, far)
  }
}

// If a bystander is still a whole bucket out, the bystanders took all that the leavers had, and
// would have to take more in a balanced table.
proof fn balances_if_allowed(
  held: [Int],
  counts: [Int],
  other: [Int],
  weights: [Int],
  scope: Scope,
) {
  require are_rivals(held, counts, other, weights, scope), scope.allows(held, other)
  require every weight in weights { weight >= 0 }
  claim within_one(counts, weights)

  if scope.allows_any_move { return }
  (surplus, one_bucket) = (surpluses(counts, weights), weights.sum())
  compare_with_balanced(counts, other, weights)
  surplus_bounds(counts, weights)
  if surplus.find_where(each => each >= one_bucket) is some(far) {
    hands_over_more(held, counts, other, scope, 1, far)
  } else if surplus.find_where(each => each <= -one_bucket) is some(far) {
    hands_over_more(held, counts, other, scope, 0, far)
  }
}

// No balanced counts are fewer moves away or disturb the bystanders less, and if the scope allows
// any, these are balanced too.
pub proof fn none_is_better(
  held: [Int],
  counts: [Int],
  other: [Int],
  weights: [Int],
  scope: Scope,
) {
  require are_rivals(held, counts, other, weights, scope), every weight in weights { weight >= 0 }
  claim given_up(held, counts) <= given_up(held, other)
  claim disturbance(held, counts, scope) <= disturbance(held, other, scope)
  claim if scope.allows(held, other) { within_one(counts, weights) }

  none_moves_less(held, counts, other, weights, scope)
  none_disturbs_less(held, counts, other, weights, scope)
  if scope.allows(held, other) { balances_if_allowed(held, counts, other, weights, scope) }
}

// No bystander needs a move to or from another: none is under its share, or else none is over and
// no hop joins.
pub spec fn has_room(held: [Int], weights: [Int], scope: Scope) -> Bool {
  if held.size != weights.size { return false }
  surplus = surpluses(held, weights)
  (every hop, each in surplus { scope.role(hop) != :bystander or each >= 0 })
    or every hop, each in surplus {
      scope.role(hop) == :leaver or (scope.role(hop) == :bystander and each <= 0)
    }
}

pub proof fn room_is_enough(held: [Int], counts: [Int], weights: [Int], scope: Scope) {
  require weights.sum() > 0, scope.suits(held, weights), counts.sum() == held.sum(), held.sum() >= 0
  require every weight in weights { weight >= 0 }
  require has_room(held, weights, scope), is_nearest(held, counts, weights, scope)
  claim within_one(counts, weights)

  if scope.allows_any_move { return }
  (first, now) = (surpluses(held, weights), surpluses(counts, weights))
  surpluses_cancel(counts, weights)
  signs_are_mixed(now)
  prove every hop in 0..counts.size {
    (counts[hop] > held[hop] or now[hop] <= first[hop])
      and (counts[hop] < held[hop] or now[hop] >= first[hop])
  }

  prove every hop, each in now { scope.role(hop) != :leaver or each == 0 }
}
