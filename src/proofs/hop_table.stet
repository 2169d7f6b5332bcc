// The lemmas behind hop_table's claims.
part of hop_table

// Why a table whose shares are all large stays balanced.
proof fn large_shares_have_room(
  owners: List<Int>,
  before: [Hop?],
  after: [Hop?],
  change: Change,
  scope: Scope,
) {
  require 1 <= before.size,
    after.size <= max_hops,
    has_unique_names(before),
    has_unique_names(after)
  require is_edited(before, after, change),
    is_scope_of(scope, change, before, after),
    after != before
  require share_weights(after).sum() > 0, are_hops(owners, before.size), can_edit(before, change)
  require (before == [none] and after.size == 1) or is_fair(owners, share_weights(before))
  require has_large_shares(share_weights(before), owners.size)
  require has_large_shares(share_weights(after), owners.size)
  claim share_weights(after) == share_weights(before)
    or shares.has_room(buckets.counts_of(owners, after.size), share_weights(after), scope)

  (was, now) = (share_weights(before), share_weights(after))
  match scope {
    :only_from(leaver) => {
      prove buckets.differ_only_at(was, now, leaver) and now[leaver] == 0
      if was[leaver] > 0 {
        buckets.large_leave_has_room(owners, was, now, leaver)
      } else {
        prove now == was
      }
    }
    :only_to(joiner) => if before != [none] {
      prove buckets.differ_only_at(was, now, joiner)
      prove (was.get(joiner) else 0) == 0 and now[joiner] > 0
      buckets.large_join_has_room(owners, was, now, joiner)
    }
    :anywhere(_) => {}
  }
}

// Why any other balanced table nearly does.
proof fn stays_within_two(
  owners: List<Int>,
  before: [Hop?],
  moved: List<Int>,
  after: [Hop?],
  change: Change,
  scope: Scope,
) {
  require 1 <= before.size, after.size <= max_hops, after != before
  require has_unique_names(before), has_unique_names(after), can_edit(before, change)
  require is_edited(before, after, change), is_scope_of(scope, change, before, after)
  require share_weights(after).sum() > 0, is_fair(owners, share_weights(before))
  require owners.size > 0, are_hops(moved, after.size), moves_within(scope, owners, moved)
  require is_nearest(owners, moved, share_weights(after), scope)
  require is_fair(moved, share_weights(after))
    or (scope is not :anywhere(_) and share_weights(after) != share_weights(before))
  claim every position in 0..after.size { is_within(2, moved, share_weights(after), position) }

  (was, now) = (share_weights(before), share_weights(after))
  if is_fair(moved, now) { return }
  if scope is :only_from(mover) | :only_to(mover) {
    prove buckets.differ_only_at(was, now, mover)
    prove if scope is :only_from(_) { now[mover] == 0 and was[mover] > 0 }
    prove if scope is :only_to(_) { (was.get(mover) else 0) == 0 and now[mover] > 0 }
    buckets.stays_within_two(owners, was, moved, now, scope, mover)
  }
}

// Names are unique, so the buckets that hold a hop's position are those that go to its name.
proof fn slot_counts_its_name(hops: HopTable, position: Int, hop: Hop, end: Int) {
  require hops.slots.get(position) == some(some(hop)), 0 <= end <= hops.owners.size
  claim hops.owners[..end].count_of(position)
    == range_list(0, end).count(bucket => hops.name_at(bucket) is some(name) and name == hop.name)

  if end > 0 { slot_counts_its_name(hops, position, hop, end - 1) }
}
