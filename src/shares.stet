// Decides how many buckets each hop should hold. A hop is a position in a list here, and one that
// takes no traffic has a weight of 0.

// Which moves a change may make. A hop that leaves only gives, and one that joins only takes.
pub type Scope = only_from(Int) | only_to(Int) | anywhere

// Returns whether a hop that holds `count` is less than one bucket away from its exact share.
fn is_near_share(count: Int, weight: Int, bucket_count: Int, total_weight: Int) -> Bool {
  -total_weight < count * total_weight - bucket_count * weight < total_weight
}

pub fn is_balanced(counts: [Int], weights: [Int]) -> Bool {
  require counts.size == weights.size

  bucket_count = counts.sum()
  total_weight = weights.sum()
  for hop, count in counts {
    if not is_near_share(count, weights[hop], bucket_count, total_weight) { return false }
  }

  true
}

// Returns the counts that bring the hops as near to their shares as `scope` allows.
//
// It passes one bucket at a time from the hop that's furthest over its share to the one that's
// furthest under, and stops as soon as neither of them needs that.
pub fn target_counts(held: [Int], weights: [Int], scope: Scope) -> List<Int> {
  require held.size == weights.size, weights.sum() > 0

  // A hop's surplus is its count less its exact share, in units that make it a whole number.
  bucket_count = held.sum()
  one_bucket = weights.sum()
  var surplus =
    List.filled_by(held.size, hop => held[hop] * one_bucket - bucket_count * weights[hop])
  var counts = copy held
  loop {
    giver = if scope is :only_from(hop) { hop } else { position_of_max(surplus) }
    taker = if scope is :only_to(hop) { hop } else { position_of_min(surplus) }
    can_move = surplus[giver] > 0 and surplus[taker] < 0
    must_move = surplus[giver] >= one_bucket or surplus[taker] <= -one_bucket
    if not (can_move and must_move) { return counts }

    counts[giver] -= 1
    surplus[giver] -= one_bucket
    counts[taker] += 1
    surplus[taker] += one_bucket
  }
}

fn position_of_max(numbers: [Int]) -> Int {
  numbers.find_max_by(number => number) else panic("there's at least one hop")
}

fn position_of_min(numbers: [Int]) -> Int {
  numbers.find_min_by(number => number) else panic("there's at least one hop")
}
