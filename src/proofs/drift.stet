// Why one leave or join takes no hop of a balanced table two buckets from its share.
//
// A hop's drift is how much its surplus fell in a leave, or rose in a join, and the drifts add up
// to zero. A bystander that ended two buckets out would have drifted by more than one. The buckets
// moved evenly, so no other bystander drifted the other way. That leaves the hop that left or
// joined, which drifts by less than one.
part of shares

// The weights differ only in that `mover` has lost its weight, or has gained one.
pub spec fn Scope.explains(self, before: [Int], after: [Int], mover: Int) -> Bool {
  not @allows_any_move
    and differ_at(before, after, mover)
    and match @role(mover) {
      :leaver => before[mover] > 0 and after[mover] == 0
      :joiner => before[mover] == 0 and after[mover] > 0
      :bystander | :reweighted => false
    }
    and every hop, weight in after {
      hop == mover or @role(hop) == :bystander or (@role(hop) == :leaver and weight == 0)
    }
}

pub spec fn differ_at(before: [Int], after: [Int], mover: Int) -> Bool {
  before.size == after.size
    and 0 <= mover < after.size
    and every hop, weight in after { hop == mover or (weight == before[hop] and weight >= 0) }
}

// The drift of each hop in a leave, in units of which a bucket has `was_one * now_one`. For a join,
// pass the two tables the other way around.
spec fn drifts(was: [Int], was_one: Int, now: [Int], now_one: Int) -> [Int] {
  require was.size == now.size
  claim result.size == was.size

  range_list(0, was.size).map(hop => was[hop] * now_one - now[hop] * was_one)
}

proof fn drifts_add_up(was: [Int], was_one: Int, now: [Int], now_one: Int) {
  require was.size == now.size
  claim drifts(was, was_one, now, now_one).sum() == was.sum() * now_one - now.sum() * was_one
}

proof fn two_terms(numbers: [Int], one: Int, other: Int) {
  require 0 <= one < numbers.size, 0 <= other < numbers.size, one != other
  require every i, number in numbers { i == one or i == other or number >= 0 }
  claim numbers.sum() >= numbers[one] + numbers[other]
}

// Compares two surpluses that are in different units, by way of a whole number of buckets.
proof fn drift_bounds(was: Int, was_one: Int, now: Int, now_one: Int) {
  require was_one > 0, now_one > 0
  claim if (was > -was_one and now <= -now_one) or (was >= was_one and now < now_one) {
    was * now_one - now * was_one >= 0
  }

  claim if (was > -was_one and now <= -2 * now_one) or (was >= 2 * was_one and now < now_one) {
    was * now_one - now * was_one >= was_one * now_one
  }

  claim if was > -was_one and now == 0 { was * now_one - now * was_one > -was_one * now_one }
}

// A bystander's share is no smaller without the mover.
proof fn share_grows(count: Int, due: Int, with_one: Int, without_one: Int) {
  require due >= 0, 0 < without_one <= with_one
  claim (count * with_one - due) * without_one - (count * without_one - due) * with_one >= 0
}

// `full` has the counts with the mover, and `rest` has those without it. One of them is balanced,
// and in the other, `far` is two buckets out. That can't be.
proof fn no_hop_is_far(
  full: [Int],
  weights: [Int],
  rest: [Int],
  rest_weights: [Int],
  mover: Int,
  far: Int,
) {
  require full.size == weights.size, rest.size == weights.size, full.sum() == rest.sum()
  require differ_at(weights, rest_weights, mover), weights[mover] > 0, rest_weights[mover] == 0
  require rest_weights.sum() > 0, full.sum() >= 0, rest[mover] == 0
  require 0 <= far < weights.size, far != mover
  require surpluses(full, weights)[mover] > -weights.sum()
  require every hop in 0..weights.size {
    (was, now) = (surpluses(full, weights)[hop], surpluses(rest, rest_weights)[hop])
    hop == mover
      or full[hop] == rest[hop]
      or (was > -weights.sum() and now <= -rest_weights.sum())
      or (was >= weights.sum() and now < rest_weights.sum())
  }

  claim surpluses(full, weights)[far] <= -weights.sum()
    or surpluses(rest, rest_weights)[far] > -2 * rest_weights.sum()
  claim surpluses(full, weights)[far] < 2 * weights.sum()
    or surpluses(rest, rest_weights)[far] >= rest_weights.sum()

  (was, was_one) = (surpluses(full, weights), weights.sum())
  (now, now_one) = (surpluses(rest, rest_weights), rest_weights.sum())
  prove rest_weights == weights.with_item_at(mover, 0)
  drift = drifts(was, was_one, now, now_one)
  surpluses_cancel(full, weights)
  surpluses_cancel(rest, rest_weights)
  drifts_add_up(was, was_one, now, now_one)
  prove every hop in 0..weights.size { hop == mover or drift[hop] >= 0 } by {
    if hop != mover {
      drift_bounds(was[hop], was_one, now[hop], now_one)
      share_grows(full[hop], full.sum() * weights[hop], was_one, now_one)
    }
  }

  two_terms(drift, mover, far)
  drift_bounds(was[mover], was_one, now[mover], now_one)
  drift_bounds(was[far], was_one, now[far], now_one)
}

pub proof fn stays_within_two(
  held: [Int],
  before: [Int],
  counts: [Int],
  after: [Int],
  scope: Scope,
  mover: Int,
) {
  require scope.explains(before, after, mover), before.sum() > 0, after.sum() > 0
  require within_one(held, before), counts.sum() == held.sum(), held.sum() >= 0
  require is_nearest(held, counts, after, scope)
  require every hop, count in counts {
    hop == mover
      or if scope.role(mover) == :leaver { count >= held[hop] } else { count <= held[hop] }
  }

  claim every surplus in surpluses(counts, after) { -2 * after.sum() < surplus < 2 * after.sum() }

  (was, now) = (surpluses(held, before), surpluses(counts, after))
  prove every hop in 0..now.size { before[hop] > 0 or held[hop] == 0 }
  prove every hop in 0..now.size { scope.role(hop) != :leaver or now[hop] == 0 }
  if scope.role(mover) == :leaver {
    prove every hop in 0..now.size { -2 * after.sum() < now[hop] < after.sum() } by {
      if hop != mover and now[hop] <= -2 * after.sum() {
        no_hop_is_far(held, before, counts, after, mover, hop)
      }

      if hop != mover and counts[hop] == held[hop] {
        share_grows(held[hop], held.sum() * before[hop], before.sum(), after.sum())
        drift_bounds(now[hop], after.sum(), was[hop], before.sum())
      }
    }
  } else {
    prove every hop in 0..now.size { -after.sum() < now[hop] < 2 * after.sum() } by {
      if hop != mover and now[hop] >= 2 * after.sum() {
        no_hop_is_far(counts, after, held, before, mover, hop)
      }

      if hop != mover and counts[hop] == held[hop] {
        prove before == after.with_item_at(mover, 0)
        share_grows(held[hop], held.sum() * before[hop], after.sum(), before.sum())
      }
    }
  }
}
