// Why `target_counts` is as balanced as its scope allows, with the fewest moves.
part of shares

// What's true of the counts after each move.
pub spec fn is_on_course(held: [Int], counts: [Int], weights: [Int], scope: Scope) -> Bool {
  held.size == weights.size
    and scope.allows(held, counts)
    and counts.sum() == held.sum()
    and (every count in counts { count >= 0 })
    and never_overshoots(held, counts, weights)
    and every hop, weight in weights { weight > 0 or counts[hop] <= held[hop] }
}

spec fn passed(numbers: [Int], giver: Int, taker: Int, amount: Int) -> [Int] {
  require 0 <= giver < numbers.size, 0 <= taker < numbers.size

  numbers.with_item_at(giver, numbers[giver] - amount).with_item_at(taker, numbers[taker] + amount)
}

proof fn surpluses_cancel(counts: [Int], weights: [Int]) {
  require counts.size == weights.size
  claim surpluses(counts, weights).sum() == 0
}

proof fn parts_are_within_sum(numbers: [Int]) {
  require every n in numbers { n >= 0 }
  claim every n in numbers { n <= numbers.sum() }
}

proof fn signs_are_mixed(numbers: [Int]) {
  claim if numbers.sum() >= 0 and (every n in numbers { n <= 0 }) {
    every n in numbers { n == 0 }
  }

  claim if numbers.sum() <= 0 and (every n in numbers { n >= 0 }) {
    every n in numbers { n == 0 }
  }
}

proof fn move_shifts_surplus(counts: [Int], weights: [Int], giver: Int, taker: Int) {
  require counts.size == weights.size,
    0 <= giver < counts.size,
    0 <= taker < counts.size,
    giver != taker
  claim passed(counts, giver, taker, 1).sum() == counts.sum()
  claim surpluses(passed(counts, giver, taker, 1), weights)
    == passed(surpluses(counts, weights), giver, taker, weights.sum())
}

proof fn gains_equal_losses(before: [Int], after: [Int]) {
  require before.size == after.size, before.sum() == after.sum()
  claim given_up(before, after) == given_up(after, before)
}

// Of two sets of counts, the one that gives a hop more buckets gives it a larger surplus.
proof fn surplus_follows_count(a: [Int], b: [Int], weights: [Int], hop: Int) {
  require a.size == weights.size, b.size == weights.size, a.sum() == b.sum()
  require weights.sum() > 0, 0 <= hop < a.size
  claim if a[hop] <= b[hop] { surpluses(a, weights)[hop] <= surpluses(b, weights)[hop] }
  claim if a[hop] > b[hop] {
    surpluses(a, weights)[hop] >= surpluses(b, weights)[hop] + weights.sum()
  }
}
