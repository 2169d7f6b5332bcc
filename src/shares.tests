import ./scopes { rebalance_of, scope_of }

expect target_counts([12, 0], [1, 2], scope_of("-j")) == [4, 8]
expect target_counts([4, 4, 4], [1, 0, 1], scope_of("-l-")) == [6, 0, 6]
expect target_counts([6, 6], [1, 3], rebalance_of(2)) == [3, 9]

// A share of 3⅓ is met by 3 buckets, so the joiner doesn't take a fourth.
expect target_counts([5, 5, 0], [1, 1, 1], scope_of("--j")) == [3, 4, 3]

// The shares are 4.76 and 5.24. The other rounding would be nearer, but isn't worth moving a flow.
expect target_counts([4, 6], [10, 11], rebalance_of(2)) == [4, 6]

// Only the leaver can give the second hop its bucket, so the joiner takes from the third.
expect target_counts([1, 0, 3, 0], [0, 1, 1, 2], scope_of("l--j")) == [0, 1, 1, 2]

// Only the joiner can take the second hop's spare bucket, so the leaver's goes to the third.
expect target_counts([1, 3, 0, 0, 0], [0, 6, 2, 2, 2], scope_of("l---j")) == [0, 2, 1, 0, 1]

expect is_balanced([3, 4, 3], [1, 1, 1])
expect not is_balanced([5, 7], [1, 1])

test "a bystander keeps its buckets, even if that leaves another hop short" {
  (held, weights) = ([4, 1, 1, 1, 1, 0], [8, 1, 1, 1, 1, 0])
  expect target_counts(held, weights, scope_of("-----l")) == held
  expect not is_balanced(held, weights)
  expect target_counts(held, weights, rebalance_of(6)) == [5, 0, 1, 1, 1, 0]
}

// Returns every way to deal `buckets` among this many hops.
fn all_deals(buckets: Int, hops: Int) -> List<List<Int>> {
  if hops == 1 { return [[buckets]] }
  var deals = List<List<Int>>()
  for last in 0..=buckets {
    for rest in all_deals(buckets - last, hops - 1) { deals.push(rest + [last]) }
  }

  deals
}

fn is_rounded_share(deal: [Int], weights: [Int]) -> Bool {
  for hop, count in deal {
    due = deal.sum() * weights[hop]
    if count != due / weights.sum() and count != due.ceil_div(weights.sum()) { return false }
  }

  true
}

fn moves_between(held: [Int], deal: [Int]) -> Int {
  List.filled_by(held.size, hop => max(held[hop] - deal[hop], 0)).sum()
}

// Whether moves from leavers and to joiners are enough, if the scope allows no others.
fn stays_in(scope: Scope, held: [Int], deal: [Int]) -> Bool {
  var given = 0, taken = 0
  for hop, role in scope.roles {
    if role == :leaver { given += held[hop] - deal[hop] }
    if role == :bystander { taken += max(deal[hop] - held[hop], 0) }
  }

  scope.allows_any_move or taken <= given
}

fn felt_by_bystanders(scope: Scope, held: [Int], deal: [Int]) -> Int {
  List
    .filled_by(
      held.size,
      hop => Int(scope.roles[hop] == :bystander) * (deal[hop] - held[hop]).abs(),
    )
    .sum()
}

// Returns the scope of a rebalance, and of every change to the first three of four hops.
fn all_scopes(held: [Int], weights: [Int]) -> List<Scope> {
  var pictures: List<Text> = [""]
  for hop in 0..3 {
    var initials: List<Str> = ["-", "r"]
    if weights[hop] == 0 { initials.push("l") }
    if held[hop] == 0 { initials.push("j") }
    pictures = pictures.flat_map(picture => initials.map(initial => "{picture}{initial}"))
  }

  pictures.map(picture => scope_of("{picture}-")) + [rebalance_of(4)]
}

test "in a small table, no other deal is more balanced, moves less or disturbs bystanders less" {
  deals = all_deals(5, 4)
  for weights in all_deals(7, 4) {
    balanced = deals.filter(deal => is_rounded_share(deal, weights))
    for held in deals {
      expect is_balanced(held, weights) == balanced.has(held)
      for scope in all_scopes(held, weights) {
        counts = target_counts(held, weights, scope)
        expect deals.has(counts) and stays_in(scope, held, counts)
        expect balanced.has(counts) == balanced.any(deal => stays_in(scope, held, deal))
        for deal in balanced {
          expect moves_between(held, counts) <= moves_between(held, deal)
          expect felt_by_bystanders(scope, held, counts) <= felt_by_bystanders(scope, held, deal)
        }
      }
    }
  }
}

// Returns how far a hop is from its share, in units of which a bucket has `weights.sum()`.
fn distance(deal: [Int], weights: [Int], hop: Int) -> Int {
  (deal[hop] * weights.sum() - deal.sum() * weights[hop]).abs()
}

fn worst_distance(deal: [Int], weights: [Int]) -> Int {
  List.filled_by(deal.size, hop => distance(deal, weights, hop)).max() else 0
}

test "if a leave or a join can't balance a small table, no allowed deal comes nearer" {
  deals = all_deals(6, 4)
  var unbalanced = 0
  for weights in all_deals(7, 4) {
    for held in deals {
      if weights[1] > 0 and held[1] > 0 { continue }
      scope = scope_of(if weights[1] == 0 { "-l--" } else { "-j--" })
      counts = target_counts(held, weights, scope)
      if is_rounded_share(counts, weights) { continue }

      // The hop that leaves or joins has to end up with its own share.
      unbalanced += 1
      allowed = deals.filter(deal => stays_in(scope, held, deal) and distance(deal, weights, 1) < 7)
      expect allowed.has(counts)
      expect allowed.all(deal => worst_distance(counts, weights) <= worst_distance(deal, weights))
    }
  }

  expect unbalanced > 1_000
}
