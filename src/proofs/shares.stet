// Why `target_counts` is as balanced as its scope allows, with the fewest moves.
//
// Some hops hold whole buckets beyond their shares, and some lack whole buckets. A move can mend at
// most one of each, so the larger of the two totals is a lower bound on the moves. Each move that
// `target_counts` makes lowers that bound by one.
part of shares

pub spec fn whole_buckets(surplus: Int, one_bucket: Int) -> Int {
  claim result >= 0
  claim if one_bucket > 0 { (result == 0) == (surplus < one_bucket) }

  if surplus > 0 and one_bucket > 0 { surplus / one_bucket } else { 0 }
}

pub spec fn total_over(surplus: [Int], one_bucket: Int) -> Int {
  claim result >= 0

  surplus.sum(each => whole_buckets(each, one_bucket))
}

pub spec fn total_under(surplus: [Int], one_bucket: Int) -> Int {
  claim result >= 0

  surplus.sum(each => whole_buckets(-each, one_bucket))
}

pub spec fn moves_needed(surplus: [Int], one_bucket: Int) -> Int {
  max(total_over(surplus, one_bucket), total_under(surplus, one_bucket))
}

// The part of the bound that moves in the scope can still mend.
pub spec fn moves_left(surplus: [Int], one_bucket: Int, scope: Scope) -> Int {
  claim result >= 0

  match scope {
    :only_from(hop) => whole_buckets(surplus.get(hop) else 0, one_bucket)
    :only_to(hop) =>
      max(total_over(surplus, one_bucket), whole_buckets(-(surplus.get(hop) else 0), one_bucket))
    :anywhere(_) => moves_needed(surplus, one_bucket)
  }
}

// Each bucket that was given up mended as much as one move can.
pub spec fn wastes_no_move(held: [Int], counts: [Int], weights: [Int], scope: Scope) -> Bool {
  if held.size != weights.size or counts.size != weights.size { return false }
  (first, now) = (surpluses(held, weights), surpluses(counts, weights))
  (moves, one_bucket) = (given_up(held, counts), weights.sum())
  moves + moves_left(now, one_bucket, scope) <= moves_needed(first, one_bucket)
    and (scope is :only_from(_)
      or total_over(now, one_bucket) <= max(total_over(first, one_bucket) - moves, 0))
    and (scope is :only_to(_)
      or total_under(now, one_bucket) <= max(total_under(first, one_bucket) - moves, 0))
}

// What's true of the counts after each move.
pub spec fn is_on_course(held: [Int], counts: [Int], weights: [Int], scope: Scope) -> Bool {
  held.size == weights.size
    and scope.allows(held, counts)
    and counts.sum() == held.sum()
    and (every count in counts { count >= 0 })
    and never_overshoots(held, counts, weights)
    and wastes_no_move(held, counts, weights, scope)
    and every hop, weight in weights { weight > 0 or counts[hop] <= held[hop] }
}

spec fn passed(numbers: [Int], giver: Int, taker: Int, amount: Int) -> [Int] {
  require 0 <= giver < numbers.size, 0 <= taker < numbers.size

  numbers.with_item_at(giver, numbers[giver] - amount).with_item_at(taker, numbers[taker] + amount)
}

proof fn surpluses_cancel(counts: [Int], weights: [Int]) {
  require counts.size == weights.size
  claim surpluses(counts, weights).sum() == 0
}

proof fn parts_are_within_sum(numbers: [Int]) {
  require every n in numbers { n >= 0 }
  claim every n in numbers { n <= numbers.sum() }
}

proof fn signs_are_mixed(numbers: [Int]) {
  claim if numbers.sum() >= 0 and (every n in numbers { n <= 0 }) {
    every n in numbers { n == 0 }
  }

  claim if numbers.sum() <= 0 and (every n in numbers { n >= 0 }) {
    every n in numbers { n == 0 }
  }
}

proof fn one_bucket_less(surplus: Int, one_bucket: Int) {
  require one_bucket > 0
  claim whole_buckets(surplus - one_bucket, one_bucket)
    == max(whole_buckets(surplus, one_bucket) - 1, 0)
}

proof fn totals_are_zero(surplus: [Int], one_bucket: Int) {
  require one_bucket > 0
  claim (total_over(surplus, one_bucket) == 0) == every each in surplus { each < one_bucket }
  claim (total_under(surplus, one_bucket) == 0) == every each in surplus { each > -one_bucket }
}

proof fn move_helps(surplus: [Int], one_bucket: Int, giver: Int, taker: Int) {
  require one_bucket > 0, 0 <= giver < surplus.size, 0 <= taker < surplus.size
  require surplus[giver] > 0, surplus[taker] < 0
  claim total_over(passed(surplus, giver, taker, one_bucket), one_bucket)
    == total_over(surplus, one_bucket) - Int(surplus[giver] >= one_bucket)
  claim total_under(passed(surplus, giver, taker, one_bucket), one_bucket)
    == total_under(surplus, one_bucket) - Int(surplus[taker] <= -one_bucket)

  one_bucket_less(surplus[giver], one_bucket)
}

proof fn move_gives_up_one(held: [Int], counts: [Int], giver: Int, taker: Int) {
  require held.size == counts.size,
    0 <= giver < counts.size,
    0 <= taker < counts.size,
    giver != taker
  claim given_up(held, passed(counts, giver, taker, 1)) <= given_up(held, counts) + 1
}

// The giver has the largest surplus that the scope allows, unless the scope's first choice will do.
spec fn is_next_giver(surplus: [Int], one_bucket: Int, scope: Scope, giver: Int) -> Bool {
  if not (0 <= giver < surplus.size and scope.lets_give(giver)) { return false }
  if scope is :anywhere(some(first))
      and (surplus.get(first) else 0) > 0
      and (every each in surplus { each < one_bucket }) {
    return giver == first
  }

  scope is :only_from(_) or every each in surplus { each <= surplus[giver] }
}

spec fn is_next_taker(surplus: [Int], one_bucket: Int, scope: Scope, taker: Int) -> Bool {
  if not (0 <= taker < surplus.size and scope.lets_take(taker)) { return false }
  if scope is :anywhere(some(first))
      and (surplus.get(first) else 0) < 0
      and (every each in surplus { each > -one_bucket }) {
    return taker == first
  }

  scope is :only_to(_) or every each in surplus { each >= surplus[taker] }
}

spec fn are_next(surplus: [Int], one_bucket: Int, scope: Scope, giver: Int, taker: Int) -> Bool {
  is_next_giver(surplus, one_bucket, scope, giver)
    and is_next_taker(surplus, one_bucket, scope, taker)
}

spec fn is_worth_moving(from: Int, to: Int, one_bucket: Int) -> Bool {
  from > 0 and to < 0 and (from >= one_bucket or to <= -one_bucket)
}

proof fn terms_are_within_totals(surplus: [Int], one_bucket: Int, hop: Int) {
  require 0 <= hop < surplus.size
  claim whole_buckets(surplus[hop], one_bucket) <= total_over(surplus, one_bucket)
  claim whole_buckets(-surplus[hop], one_bucket) <= total_under(surplus, one_bucket)
}

proof fn starts_on_course(held: [Int], weights: [Int], scope: Scope) {
  require held.size == weights.size, scope.suits(weights), every count in held { count >= 0 }
  claim is_on_course(held, held, weights, scope)

  if scope is :only_from(hop) | :only_to(hop) {
    terms_are_within_totals(surpluses(held, weights), weights.sum(), hop)
  }
}

proof fn stops_when_settled(counts: [Int], weights: [Int], scope: Scope, giver: Int, taker: Int) {
  require counts.size == weights.size, weights.sum() > 0, scope.suits(weights)
  require every count in counts { count >= 0 }
  require are_next(surpluses(counts, weights), weights.sum(), scope, giver, taker)
  require not is_worth_moving(
    surpluses(counts, weights)[giver],
    surpluses(counts, weights)[taker],
    weights.sum(),
  )
  claim is_settled(counts, weights, scope)

  surpluses_cancel(counts, weights)
  signs_are_mixed(surpluses(counts, weights))
}

proof fn move_shifts_surplus(counts: [Int], weights: [Int], giver: Int, taker: Int) {
  require counts.size == weights.size,
    0 <= giver < counts.size,
    0 <= taker < counts.size,
    giver != taker
  claim passed(counts, giver, taker, 1).sum() == counts.sum()
  claim surpluses(passed(counts, giver, taker, 1), weights)
    == passed(surpluses(counts, weights), giver, taker, weights.sum())
}

proof fn move_lowers_bound(surplus: [Int], one_bucket: Int, scope: Scope, giver: Int, taker: Int) {
  require one_bucket > 0, are_next(surplus, one_bucket, scope, giver, taker)
  require is_worth_moving(surplus[giver], surplus[taker], one_bucket)
  require scope is not :only_from(_) or surplus[giver] >= one_bucket
  claim moves_left(passed(surplus, giver, taker, one_bucket), one_bucket, scope)
    < moves_left(surplus, one_bucket, scope)
  claim scope is :only_from(_)
    or total_over(passed(surplus, giver, taker, one_bucket), one_bucket)
      == max(total_over(surplus, one_bucket) - 1, 0)
  claim scope is :only_to(_)
    or total_under(passed(surplus, giver, taker, one_bucket), one_bucket)
      == max(total_under(surplus, one_bucket) - 1, 0)

  move_helps(surplus, one_bucket, giver, taker)
  totals_are_zero(surplus, one_bucket)
}

proof fn move_stays_on_course(
  held: [Int],
  counts: [Int],
  weights: [Int],
  scope: Scope,
  giver: Int,
  taker: Int,
) {
  require weights.sum() > 0, scope.suits(weights), every weight in weights { weight >= 0 }
  require is_on_course(held, counts, weights, scope)
  require are_next(surpluses(counts, weights), weights.sum(), scope, giver, taker)
  require is_worth_moving(
    surpluses(counts, weights)[giver],
    surpluses(counts, weights)[taker],
    weights.sum(),
  )
  claim is_on_course(held, passed(counts, giver, taker, 1), weights, scope)
  claim surpluses(passed(counts, giver, taker, 1), weights)
    == passed(surpluses(counts, weights), giver, taker, weights.sum())
  claim moves_left(
    passed(surpluses(counts, weights), giver, taker, weights.sum()),
    weights.sum(),
    scope,
  ) < moves_left(surpluses(counts, weights), weights.sum(), scope)

  surplus = surpluses(counts, weights)
  prove counts[giver] > 0 and weights[taker] > 0
  move_shifts_surplus(counts, weights, giver, taker)
  move_lowers_bound(surplus, weights.sum(), scope, giver, taker)
  move_gives_up_one(held, counts, giver, taker)
}

proof fn move_stays_even(
  held: [Int],
  counts: [Int],
  weights: [Int],
  scope: Scope,
  giver: Int,
  taker: Int,
) {
  require weights.sum() > 0, is_even(held, counts, weights, scope), scope.allows(held, counts)
  require never_overshoots(held, counts, weights)
  require are_next(surpluses(counts, weights), weights.sum(), scope, giver, taker)
  require is_worth_moving(
    surpluses(counts, weights)[giver],
    surpluses(counts, weights)[taker],
    weights.sum(),
  )
  require scope.suits(weights)
  claim is_even(held, passed(counts, giver, taker, 1), weights, scope)

  move_shifts_surplus(counts, weights, giver, taker)
}

proof fn move_spares_others(
  held: [Int],
  counts: [Int],
  weights: [Int],
  scope: Scope,
  giver: Int,
  taker: Int,
) {
  require weights.sum() > 0, scope.suits(weights), spares_others(held, counts, weights, scope)
  require are_next(surpluses(counts, weights), weights.sum(), scope, giver, taker)
  require is_worth_moving(
    surpluses(counts, weights)[giver],
    surpluses(counts, weights)[taker],
    weights.sum(),
  )
  claim spares_others(held, passed(counts, giver, taker, 1), weights, scope)

  move_shifts_surplus(counts, weights, giver, taker)
}

// A hop that ends up near its share has to lose its whole surplus, or gain all that it lacked.
proof fn one_hop_must_move(before: Int, after: Int, due: Int, one_bucket: Int) {
  require -one_bucket < after * one_bucket - due < one_bucket
  claim whole_buckets(before * one_bucket - due, one_bucket) <= max(before - after, 0)
  claim whole_buckets(due - before * one_bucket, one_bucket) <= max(after - before, 0)
}

proof fn gains_equal_losses(before: [Int], after: [Int]) {
  require before.size == after.size, before.sum() == after.sum()
  claim given_up(before, after) == given_up(after, before)
}

proof fn bound_holds(held: [Int], other: [Int], weights: [Int]) {
  require held.size == weights.size, other.sum() == held.sum(), within_one(other, weights)
  claim moves_needed(surpluses(held, weights), weights.sum()) <= given_up(held, other)

  surplus = surpluses(held, weights)
  prove every hop in 0..held.size {
    whole_buckets(surplus[hop], weights.sum()) <= max(held[hop] - other[hop], 0)
      and whole_buckets(-surplus[hop], weights.sum()) <= max(other[hop] - held[hop], 0)
  } by {
    // The bound holds for each hop alone, and so for their totals.
    one_hop_must_move(held[hop], other[hop], held.sum() * weights[hop], weights.sum())
  }

  prove total_over(surplus, weights.sum()) <= given_up(held, other)
  gains_equal_losses(held, other)
}

proof fn one_hop_gives(before: [Int], after: [Int], giver: Int) {
  require before.size == after.size, 0 <= giver < before.size
  require every hop in 0..before.size { hop == giver or after[hop] >= before[hop] }
  claim given_up(before, after) == max(before[giver] - after[giver], 0)

  sum_differs_at(range_list(0, before.size), giver, hop => max(before[hop] - after[hop], 0), _ => 0)
}

// Of two sets of counts, the one that gives a hop more buckets gives it a larger surplus.
proof fn surplus_follows_count(a: [Int], b: [Int], weights: [Int], hop: Int) {
  require a.size == weights.size, b.size == weights.size, a.sum() == b.sum()
  require weights.sum() > 0, 0 <= hop < a.size
  claim if a[hop] <= b[hop] { surpluses(a, weights)[hop] <= surpluses(b, weights)[hop] }
  claim if a[hop] > b[hop] {
    surpluses(a, weights)[hop] >= surpluses(b, weights)[hop] + weights.sum()
  }
}

// No balanced counts are fewer moves away, and if the scope allows any, these are balanced too.
pub proof fn none_is_better(
  held: [Int],
  counts: [Int],
  other: [Int],
  weights: [Int],
  scope: Scope,
) {
  require weights.sum() > 0,
    is_on_course(held, counts, weights, scope),
    is_settled(counts, weights, scope)
  require other.sum() == held.sum(), within_one(other, weights), every count in other { count >= 0 }
  claim given_up(held, counts) <= given_up(held, other)
  claim if scope.allows(held, other) { within_one(counts, weights) }

  bound_holds(held, other, weights)
  if not scope.allows(held, other) { return }
  surplus = surpluses(counts, weights)
  match scope {
    :only_from(leaver) => {
      one_hop_gives(held, counts, leaver)
      one_hop_gives(held, other, leaver)
      prove every hop in 0..counts.size { surplus[hop] < weights.sum() } by {
        surplus_follows_count(counts, other, weights, hop)
      }
    }
    :only_to(joiner) => {
      one_hop_gives(counts, held, joiner)
      one_hop_gives(other, held, joiner)
      gains_equal_losses(held, counts)
      gains_equal_losses(held, other)
      surplus_follows_count(other, counts, weights, joiner)
      prove every hop in 0..counts.size { surplus[hop] > -weights.sum() } by {
        surplus_follows_count(other, counts, weights, hop)
      }
    }
    :anywhere(_) => {}
  }
}

// No bystander needs a move that the scope forbids: after a leave none is over its share, and after
// a join none is under.
pub spec fn has_room(held: [Int], weights: [Int], scope: Scope) -> Bool {
  held.size == weights.size and every hop, surplus in surpluses(held, weights) {
    (surplus <= 0 or scope.lets_give(hop)) and (surplus >= 0 or scope.lets_take(hop))
  }
}

proof fn totals_round_down(surplus: [Int], one_bucket: Int) {
  require one_bucket > 0
  claim total_over(surplus, one_bucket) * one_bucket <= surplus.sum(each => max(each, 0))
  claim total_under(surplus, one_bucket) * one_bucket <= surplus.sum(each => max(-each, 0))
  claim surplus.sum(each => max(each, 0)) - surplus.sum(each => max(-each, 0)) == surplus.sum()

  if surplus.size > 0 { totals_round_down(surplus[..surplus.size - 1], one_bucket) }
}

proof fn only_term(numbers: [Int], at: Int, f: fn(Int) -> Int) {
  require 0 <= at < numbers.size, every i, number in numbers { i == at or f(number) == 0 }
  claim numbers.sum(f) == f(numbers[at])
}

pub proof fn room_is_enough(held: [Int], counts: [Int], weights: [Int], scope: Scope) {
  require weights.sum() > 0, has_room(held, weights, scope)
  require is_on_course(held, counts, weights, scope), is_settled(counts, weights, scope)
  claim within_one(counts, weights)

  (first, now, one_bucket) = (surpluses(held, weights), surpluses(counts, weights), weights.sum())
  surpluses_cancel(held, weights)
  totals_round_down(first, one_bucket)
  totals_are_zero(now, one_bucket)
  match scope {
    :only_from(leaver) => {
      only_term(first, leaver, each => max(each, 0))
      one_hop_gives(held, counts, leaver)
      prove first[leaver] == held[leaver] * one_bucket and now[leaver] == 0
    }
    :only_to(joiner) => {
      only_term(first, joiner, each => max(-each, 0))
      one_hop_gives(counts, held, joiner)
      gains_equal_losses(held, counts)
      prove now[joiner] - first[joiner] == (counts[joiner] - held[joiner]) * one_bucket

      prove every hop in 0..counts.size { now[hop] > -one_bucket }
    }
    :anywhere(_) => {}
  }
}
