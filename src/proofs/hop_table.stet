// The lemmas behind hop_table's claims.
part of hop_table

spec fn is_by_name(hops: Map<HopName, Hop>) -> Bool {
  every name, hop in hops { hop.name == name }
}

// Each of the new hops has been put in a slot that was empty or wasn't there, and that's all.
spec fn is_filled(before: [Hop?], after: [Hop?], new_hops: [Hop]) -> Bool {
  before.size <= after.size
    and (every hop in new_hops { after.has(some(hop)) })
    and every at, slot in after {
      (at < before.size and slot == before[at])
        or ((before.get(at) else none) is none and slot is some(hop) and new_hops.has(hop))
    }
}

// What `owners_for` knows about its result.
spec fn HopTable.is_plan(self, slots: [Hop?], owners: [Int], scope: Scope) -> Bool {
  weights = share_weights(slots)
  owners.size == @owners.size
    and are_hops(owners, slots.size)
    and (every owner in owners { weights[owner] > 0 })
    and @is_best_plan(slots, owners, scope)
    and (every at in 0..slots.size {
      scope.role(at) != :joiner or is_within(1, owners, weights, at)
    })
    and (not is_fair(@pooled_owners(slots), weights + [0]) or is_fair(owners, weights))
}

// What `edited_slots` knows about its result: it matches the edits, and no hop has changed its
// slot.
spec fn is_edited_in_place(before: [Hop?], after: [Hop?], edits: [Edit]) -> Bool {
  has_unique_names(before)
    and has_unique_names(after)
    and matches_edits(before, after, edits)
    and keeps_positions(before, after)
}

proof fn weight_means_active_hop(before: [Hop?], after: [Hop?], edits: [Edit]) {
  require matches_edits(before, after, edits)
  claim share_weights(after).sum() >= 0
  claim (share_weights(after).sum() > 0) == leaves_active_hop(before, edits)
}

// A hop that the edits leave as it was is in the slot that it had, and in no other.
proof fn same_hop_keeps_slot(before: [Hop?], after: [Hop?], edits: [Edit], at: Int) {
  require is_edited_in_place(before, after, edits), 0 <= at < after.size
  claim if before.get(at) is some(some(hop))
      and edited(before, edits, hop.name) == hop_named(before, hop.name) {
    after[at] == before[at]
  }

  claim if after[at] is some(hop)
      and edited(before, edits, hop.name) == hop_named(before, hop.name) {
    before.get(at) == some(after[at])
  }
}

proof fn same_hops_keep_slots(before: [Hop?], after: [Hop?], edits: [Edit]) {
  require is_edited_in_place(before, after, edits), alters_nothing(before, edits)
  claim after == before
}

// The edit did what it says to the slot of the hop that it names, and nothing to the others.
spec fn is_one_edit(before: [Hop?], after: [Hop?], step: Edit) -> Bool {
  name = name_in(step)
  every at, slot in after {
    was = before.get(at) else none
    if is_named(was, name) or is_named(slot, name) {
      (was is none or is_named(was, name)) and slot == changed(was, step, name)
    } else {
      slot == was
    }
  }
}

proof fn one_edit_changes_one_slot(before: [Hop?], after: [Hop?], step: Edit) {
  require is_edited_in_place(before, after, [step]), can_edit(before, [step]), before.size > 0
  claim is_one_edit(before, after, step) and differ_in_one_hop(before, after)

  name = name_in(step)

  prove every at, slot in after {
    was = before.get(at) else none
    slot == was or ((was is none or is_named(was, name)) and (slot is none or is_named(slot, name)))
  } by {
    same_hop_keeps_slot(before, after, [step], at)
  }

  mover = before.find_where(slot => is_named(slot, name))
    else after.find_where(slot => is_named(slot, name))
    else 0
  prove 0 <= mover < after.size and differ_only_at(before, after, mover)
}

// What `after` needs to know about the slots, before it moves a bucket.
proof fn slots_follow_edits(before: [Hop?], after: [Hop?], edits: [Edit]) {
  require is_edited_in_place(before, after, edits), can_edit(before, edits), before.size > 0
  claim share_weights(after).sum() >= 0
  claim (share_weights(after).sum() > 0) == leaves_active_hop(before, edits)
  claim if alters_nothing(before, edits) { after == before }
  claim if edits is [step] {
    is_one_edit(before, after, step) and differ_in_one_hop(before, after)
  }

  weight_means_active_hop(before, after, edits)
  if alters_nothing(before, edits) { same_hops_keep_slots(before, after, edits) }
  if edits is [step] { one_edit_changes_one_slot(before, after, step) }
}

// What `after` knows about the tables before and after a change.
spec fn HopTable.leads_to(self, next: HopTable, scope: Scope) -> Bool {
  keeps_positions(@slots, next.slots)
    and next.slots != [none]
    and has_roles(scope, @slots, next.slots)
    and @is_plan(next.slots, next.owners, scope)
}

// Why the buckets that `owners_for` moves keep the rules.
proof fn plan_keeps_rules(was: HopTable, change: Change, next: HopTable, scope: Scope) {
  require was.leads_to(next, scope), is_scope_of(scope, was.slots, next.slots, change is :rebalance)
  require can_edit(was.slots, edits_of(change))
  require if edits_of(change) is [step] {
    is_one_edit(was.slots, next.slots, step) and differ_in_one_hop(was.slots, next.slots)
  }

  claim only_leaver_gives(was, change, next) and only_joiner_takes(was, change, next)
  claim no_move_between_stayers(was, change, next) and joiners_get_their_shares(was, next)
  claim large_shares_stay_balanced(was, change, next)
  claim no_hop_drifts_two_buckets(was, change, next)
  claim reweighted_hop_goes_first(was, change, next)
  claim drained_weight_moves_nothing(was, change, next)

  stayers_keep_paths(was, next, change, scope)
  if edits_of(change) is [step] { one_edit_keeps_paths(was, next, step, scope) }
  if change is :set_weight(name, weight) { new_weight_goes_first(was, next, name, weight, scope) }
  if changes_one_hop_of_balanced(was, change, next) { one_hop_keeps_balance(was, next, scope) }
}

// Only a leaver gives and only a joiner takes, in terms of the slots.
proof fn moves_are_allowed(was: HopTable, next: HopTable, scope: Scope) {
  require was.leads_to(next, scope), not scope.allows_any_move
  claim every bucket, from in was.owners {
    to = next.owners[bucket]
    from == to
      or not stays_active(was.slots, next.slots, from)
      or not stays_active(was.slots, next.slots, to)
  }
}

proof fn stayers_keep_paths(was: HopTable, next: HopTable, change: Change, scope: Scope) {
  require was.leads_to(next, scope), is_scope_of(scope, was.slots, next.slots, change is :rebalance)
  claim if change is not :rebalance and not was.is_reweighted_in(next) {
    was.keeps_stayers_in(next)
  }

  claim every position, slot in next.slots {
    if slot is some(hop) and not hop.is_drained and not was.is_active(hop.name) {
      is_within(1, next.owners, share_weights(next.slots), position)
    }
  }
}

proof fn one_edit_keeps_paths(was: HopTable, next: HopTable, step: Edit, scope: Scope) {
  require was.leads_to(next, scope), is_scope_of(scope, was.slots, next.slots, false)
  require is_one_edit(was.slots, next.slots, step), can_edit(was.slots, [step])
  claim if step is :remove(name) | :drain(name) {
    every bucket in 0..was.owners.size {
      next.name_at(bucket) != some(name)
        and (next.name_at(bucket) == was.name_at(bucket) or was.name_at(bucket) == some(name))
    }
  }

  claim if step is :add(name, _) | :resume(name) {
    every bucket in 0..was.owners.size {
      next.name_at(bucket) == was.name_at(bucket) or next.name_at(bucket) == some(name)
    }
  }

  if step is :set_weight(_, _) { return }
  prove fault_of(was.slots, [], step) is none
  moves_are_allowed(was, next, scope)
}

proof fn new_weight_goes_first(
  was: HopTable,
  next: HopTable,
  name: HopName,
  weight: Weight,
  scope: Scope,
) {
  require was.leads_to(next, scope), is_scope_of(scope, was.slots, next.slots, false)
  require is_one_edit(was.slots, next.slots, :set_weight(name, weight))
  claim every position, slot in next.slots {
    if is_named(slot, name) {
      goes_first(was.owners, next.owners, share_weights(next.slots), position)
    }
  }

  claim if any slot in was.slots { is_named(slot, name) and share_weight(slot) == 0 } {
    next.owners == was.owners
  }

  weights = share_weights(next.slots)
  prove every at, slot in next.slots {
    (share_weight(slot) > 0) == stays_active(was.slots, next.slots, at)
      and (share_weight(slot) > 0) == (share_weight(was.slots.get(at) else none) > 0)
      and (scope.role(at) == :bystander or (scope.role(at) == :reweighted and is_named(slot, name)))
  }

  prove was.pooled_owners(next.slots) == was.owners
  if scope.roles.find_where(role => role == :reweighted) is some(first) {
    buckets.reweighted_goes_first(was.owners, next.owners, weights + [0], scope, first)
  } else {
    prove next.owners == was.owners
  }
}

// Why a change to one hop leaves a balanced table balanced, or nearly so.
proof fn one_hop_keeps_balance(was: HopTable, next: HopTable, scope: Scope) {
  require was.leads_to(next, scope),
    scope.allows_any_move or differ_in_one_hop(was.slots, next.slots)
  require was.slots == [none] or is_fair(was.owners, share_weights(was.slots))
  claim every position in 0..next.slots.size {
    is_within(2, next.owners, share_weights(next.slots), position)
  }

  claim if has_large_shares(share_weights(was.slots), was.owners.size)
      and has_large_shares(share_weights(next.slots), was.owners.size) {
    is_fair(next.owners, share_weights(next.slots))
  }

  if is_fair(next.owners, share_weights(next.slots)) { return }
  prove every mover in 0..next.slots.size {
    if differ_only_at(was.slots, next.slots, mover) { is_near_balance(was, next) }
  } by {
    mover_keeps_balance(was, next, scope, mover)
  }
}

spec fn is_near_balance(was: HopTable, next: HopTable) -> Bool {
  (before, after) = (share_weights(was.slots), share_weights(next.slots))
  (every position in 0..after.size { is_within(2, next.owners, after, position) })
    and (is_fair(next.owners, after)
      or not (has_large_shares(before, was.owners.size)
        and has_large_shares(after, was.owners.size)))
}

// With the first hop, the table is balanced.
proof fn first_hop_is_fair(was: HopTable, next: HopTable, scope: Scope) {
  require was.leads_to(next, scope), was.slots == [none]
  claim is_fair(next.owners, share_weights(next.slots))

  weights = share_weights(next.slots)
  prove weights[next.owners[0]] > 0 and weights.sum() > 0
}

// The weights before a change, for the slots that there are after it and the pool.
spec fn padded_weights(before: [Hop?], size: Size) -> [Int] {
  range_list(0, size + 1).map(at => share_weight(before.get(at) else none))
}

proof fn padding_is_fair(was: HopTable, size: Size) {
  require was.slots.size <= size <= max_hops, is_fair(was.owners, share_weights(was.slots))
  claim padded_weights(was.slots, size).sum() == share_weights(was.slots).sum()
  claim is_fair(was.owners, padded_weights(was.slots, size))

  (before, padded) = (share_weights(was.slots), padded_weights(was.slots, size))
  prove padded[..before.size] == before and padded[before.size..].sum() == 0
}

proof fn mover_keeps_balance(was: HopTable, next: HopTable, scope: Scope, mover: Int) {
  require was.leads_to(next, scope), not scope.allows_any_move
  require 0 <= mover < next.slots.size, differ_only_at(was.slots, next.slots, mover)
  require was.slots == [none] or is_fair(was.owners, share_weights(was.slots))
  claim is_near_balance(was, next)

  if was.slots == [none] {
    first_hop_is_fair(was, next, scope)
    return
  }

  (pool, weights) = (next.slots.size, share_weights(next.slots))
  (start, padded, after) =
    (was.pooled_owners(next.slots), padded_weights(was.slots, pool), weights + [0])
  padding_is_fair(was, pool)
  prove weights[next.owners[0]] > 0 and weights.sum() > 0 and after.sum() == weights.sum()
  prove padded[was.owners[0]] > 0 and padded.sum() > 0
  buckets.spare_hop_is_ignored(next.owners, weights)
  prove every at in 0..pool {
    stays_active(was.slots, next.slots, at) == (padded[at] > 0 and after[at] > 0)
      and (padded[at] == after[at] or (at == mover and (padded[at] == 0 or after[at] == 0)))
      and scope.role(at)
        == if padded[at] == 0 and after[at] > 0 { Role.joiner } else { Role.bystander }
  }

  prove padded[pool] == 0 and every owner in was.owners { padded[owner] > 0 }
  is_large = has_large_shares(share_weights(was.slots), was.owners.size)
    and has_large_shares(weights, was.owners.size)
  prove not is_large
    or (has_large_shares(padded, was.owners.size) and has_large_shares(after, was.owners.size))
  if padded[mover] == after[mover] {
    prove start == was.owners and padded == after
  } else if padded[mover] == 0 {
    prove start == was.owners
    buckets.stays_within_two(start, padded, next.owners, after, scope, mover)
    if is_large {
      buckets.large_shares_stay_fair(start, padded, next.owners, after, scope, mover)
    }
  } else {
    before = padded.with_item_at(mover, 0).with_item_at(pool, padded[mover])
    pooling_stays_fair(was.owners, start, padded, mover, pool)
    buckets.stays_within_two(start, before, next.owners, after, scope, pool)
    if is_large {
      buckets.large_shares_stay_fair(start, before, next.owners, after, scope, pool)
    }
  }
}

// The pool takes the leaver's place, with its weight.
proof fn pooling_stays_fair(owners: [Int], pooled: [Int], weights: [Int], leaver: Int, pool: Int) {
  require pooled.size == owners.size, are_hops(owners, pool), 0 <= leaver < pool
  require every bucket, owner in owners {
    pooled[bucket] == if owner == leaver { pool } else { owner }
  }

  require weights.size == pool + 1, weights[pool] == 0, is_fair(owners, weights)
  claim weights.with_item_at(leaver, 0).with_item_at(pool, weights[leaver]).sum() == weights.sum()
  claim is_fair(pooled, weights.with_item_at(leaver, 0).with_item_at(pool, weights[leaver]))
  claim if has_large_shares(weights, owners.size) {
    has_large_shares(
      weights.with_item_at(leaver, 0).with_item_at(pool, weights[leaver]),
      owners.size,
    )
  }
}

// Names are unique, so the buckets that hold a hop's position are those that go to its name.
proof fn slot_counts_its_name(hops: HopTable, position: Int, hop: Hop, end: Int) {
  require hops.slots.get(position) == some(some(hop)), 0 <= end <= hops.owners.size
  claim hops.owners[..end].count_of(position)
    == range_list(0, end).count(bucket => hops.name_at(bucket) is some(name) and name == hop.name)

  if end > 0 { slot_counts_its_name(hops, position, hop, end - 1) }
}

proof fn new_hop_was_added(slots: [Hop?], edits: [Edit], name: Str) {
  claim edited(slots, edits, name) is none
    or hop_named(slots, name) is not none
    or any step in edits { step is :add(added, _) and added == name }

  if edits.size > 0 { new_hop_was_added(slots, edits[..edits.size - 1], name) }
}

// Each hop was there before a change, or one of its edits added it.
pub proof fn new_hops_were_added(before: HopTable, after: HopTable, change: Change) {
  require matches_edits(before.slots, after.slots, edits_of(change))
  claim every slot in after.slots {
    if slot is some(hop) and hop_named(before.slots, hop.name) is none {
      any step in edits_of(change) { step is :add(added, _) and added == hop.name }
    }
  } by {
    if slot is some(hop) { new_hop_was_added(before.slots, edits_of(change), hop.name) }
  }
}
