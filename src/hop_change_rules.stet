// What `HopTable.after` claims of a change that takes the table from `was` to `now`. Like the terms
// that they use, these are written apart from the code.
part of hop_table

// When a hop leaves, all of its buckets move, and no others.
spec fn only_leaver_gives(was: HopTable, change: Change, now: HopTable) -> Bool {
  :remove(name) | :drain(name) = change else return true
  every bucket in 0..was.owners.size {
    now.name_at(bucket) != some(name)
      and (now.name_at(bucket) == was.name_at(bucket) or was.name_at(bucket) == some(name))
  }
}

// When a hop joins, buckets move only to it.
spec fn only_joiner_takes(was: HopTable, change: Change, now: HopTable) -> Bool {
  :add(name, _) | :resume(name) = change else return true
  every bucket in 0..was.owners.size {
    now.name_at(bucket) == was.name_at(bucket) or now.name_at(bucket) == some(name)
  }
}

// Whatever the change, only a new weight or a rebalance moves a flow between hops that stay.
spec fn no_move_between_stayers(was: HopTable, change: Change, now: HopTable) -> Bool {
  change is :rebalance or was.is_reweighted_in(now) or was.keeps_stayers_in(now)
}

// A hop that joins gets its share, even if the table can't be balanced.
spec fn joiners_get_their_shares(was: HopTable, now: HopTable) -> Bool {
  every position, slot in now.slots {
    if slot is some(hop) and not hop.is_drained and not was.is_active(hop.name) {
      is_within(1, now.owners, share_weights(now.slots), position)
    }
  }
}

// With large shares, a change to one hop always leaves a balanced table balanced.
spec fn large_shares_stay_balanced(was: HopTable, change: Change, now: HopTable) -> Bool {
  if not changes_one_hop_of_balanced(was, change, now) { return true }
  are_large = has_large_shares(share_weights(was.slots), was.owners.size)
    and has_large_shares(share_weights(now.slots), was.owners.size)
  not are_large or is_fair(now.owners, share_weights(now.slots))
}

// With any shares, a change to one hop takes no hop of a balanced table two buckets from its share.
spec fn no_hop_drifts_two_buckets(was: HopTable, change: Change, now: HopTable) -> Bool {
  not changes_one_hop_of_balanced(was, change, now) or every position in 0..now.slots.size {
    is_within(2, now.owners, share_weights(now.slots), position)
  }
}

// The table was balanced, and the change alters at most one hop.
spec fn changes_one_hop_of_balanced(was: HopTable, change: Change, now: HopTable) -> Bool {
  (change is not :batch(_) or differ_in_one_hop(was.slots, now.slots))
    and (was.slots == [none] or is_fair(was.owners, share_weights(was.slots)))
}

// The buckets that move are the best that the change's scope allows.
spec fn is_best_in_scope(was: HopTable, change: Change, now: HopTable) -> Bool {
  if now.slots == was.slots and change is not :rebalance { return true }
  keeps_positions(was.slots, now.slots) and any scope: Scope {
    is_scope_of(scope, was.slots, now.slots, change is :rebalance)
      and was.is_best_plan(now.slots, now.owners, scope)
  }
}

// A hop with a new weight gives or takes a bucket itself, wherever that spares another hop.
spec fn reweighted_hop_goes_first(was: HopTable, change: Change, now: HopTable) -> Bool {
  :set_weight(name, _) = change else return true
  every position, slot in now.slots {
    if is_named(slot, name) {
      goes_first(was.owners, now.owners, share_weights(now.slots), position)
    }
  }
}

// A new weight for a drained hop moves nothing.
spec fn drained_weight_moves_nothing(was: HopTable, change: Change, now: HopTable) -> Bool {
  :set_weight(name, _) = change else return true
  is_drained = any slot in was.slots { is_named(slot, name) and share_weight(slot) == 0 }
  not is_drained or now.owners == was.owners
}

// A request that alters no hop moves nothing.
spec fn idle_edits_move_nothing(was: HopTable, change: Change, now: HopTable) -> Bool {
  change is :rebalance or not alters_nothing(was.slots, edits_of(change)) or now == was
}
