// The terms that hop_table's claims use. They're written apart from the code that they judge, so
// that one slip can't change both.
part of hop_table

// What a slot counts for when the buckets are shared out.
pub spec fn share_weight(slot: Hop?) -> Int {
  hop = slot else return 0
  if hop.is_drained { 0 } else { hop.weight }
}

pub spec fn share_weights(slots: [Hop?]) -> [Int] { slots.map(slot => share_weight(slot)) }

pub spec fn has_unique_names(slots: [Hop?]) -> Bool {
  every i in 0..slots.size {
    every j in 0..i {
      not (slots[i] is some(one) and slots[j] is some(other) and one.name == other.name)
    }
  }
}

// The hop that a bucket's flows go to.
pub spec fn HopTable.name_at(self, bucket: Int) -> HopName? {
  slot = @slots.get(@owners.get(bucket) else -1) else return none
  slot?.name
}

// How many buckets send their flows to the hop with this name.
pub spec fn HopTable.count_named(self, name: Str) -> Int {
  range_list(0, @owners.size).count(bucket => @name_at(bucket) is some(hop) and hop == name)
}

spec fn is_named(slot: Hop?, name: Str) -> Bool { slot is some(hop) and hop.name == name }

spec fn has_name(slots: [Hop?], name: Str) -> Bool {
  any slot in slots { is_named(slot, name) }
}

// What a change does to a slot, unless it puts a new hop there.
spec fn changed(slot: Hop?, change: Change) -> Hop? {
  hop = slot else return none
  match change {
    :remove(name) if hop.name == name => none
    :drain(name) if hop.name == name => Hop { ..hop, is_drained: true }
    :resume(name) if hop.name == name => Hop { ..hop, is_drained: false }
    :set_weight(name, weight) if hop.name == name => Hop { ..hop, weight }
    else => hop
  }
}

// The change did what it says to one hop, and nothing to the others.
spec fn is_edited(before: [Hop?], after: [Hop?], change: Change) -> Bool {
  if change is :add(name, weight) {
    before.size <= after.size
      and after.has(some(Hop { name, weight }))
      and every position, slot in after {
        was = if position < before.size { before[position] } else { none }
        slot == was or (was is none and slot == some(Hop { name, weight }))
      }
  } else {
    before.size == after.size
      and every position, slot in after { slot == changed(before[position], change) }
  }
}

spec fn can_edit(slots: [Hop?], change: Change) -> Bool {
  match change {
    :add(name, _) => not has_name(slots, name) and (slots.size < max_hops or slots.has(none))
    :remove(name) | :drain(name) | :resume(name) | :set_weight(name, _) => has_name(slots, name)
    :rebalance => true
  }
}

// The slot has the same hop before and after, and it's active in both.
spec fn stays_active(before: [Hop?], after: [Hop?], at: Int) -> Bool {
  before.get(at) is some(some(was))
    and after.get(at) is some(some(now))
    and was.name == now.name
    and not was.is_drained
    and not now.is_drained
}

// The owners, with every leaver's buckets at a position of their own, after the last slot.
spec fn HopTable.pooled_owners(self, after: [Hop?]) -> [Int] {
  @owners.map(owner => if stays_active(@slots, after, owner) { owner } else { after.size })
}

// Whether `scope` is the one that a change calls for. Its last position is the leavers'.
spec fn is_scope_of(scope: Scope, change: Change, before: [Hop?], after: [Hop?]) -> Bool {
  scope.roles.size == after.size + 1
    and scope.role(after.size) == :leaver
    and scope.is_open == (change is :rebalance or scope.roles.has(:reweighted))
    and every at, slot in after {
      stays = stays_active(before, after, at)
      scope.role(at) != :leaver
        and (scope.role(at) == :joiner) == (not stays and share_weight(slot) > 0)
        and (scope.role(at) == :reweighted) == (stays and before.get(at) != some(slot))
    }
}
