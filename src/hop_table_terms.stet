// The terms that hop_table's claims use. They're written apart from the code that they judge, so
// that one slip can't change both.
part of hop_table

// What a slot counts for when the buckets are shared out.
pub spec fn share_weight(slot: Hop?) -> Int {
  hop = slot else return 0
  if hop.is_drained { 0 } else { hop.weight }
}

pub spec fn share_weights(slots: [Hop?]) -> [Int] { slots.map(slot => share_weight(slot)) }

pub spec fn has_unique_names(slots: [Hop?]) -> Bool {
  every i in 0..slots.size {
    every j in 0..i {
      not (slots[i] is some(one) and slots[j] is some(other) and one.name == other.name)
    }
  }
}

// The hop that a bucket's flows go to.
pub spec fn HopTable.name_at(self, bucket: Int) -> HopName? {
  slot = @slots.get(@owners.get(bucket) else -1) else return none
  slot?.name
}

// How many buckets send their flows to the hop with this name.
pub spec fn HopTable.count_named(self, name: Str) -> Int {
  range_list(0, @owners.size).count(bucket => @name_at(bucket) is some(hop) and hop == name)
}

pub spec fn HopTable.is_active(self, name: Str) -> Bool {
  any slot in @slots { is_named(slot, name) and share_weight(slot) > 0 }
}

// Some hop is active in both tables, with different weights.
pub spec fn HopTable.is_reweighted_in(self, other: HopTable) -> Bool {
  any one in @slots {
    any two in other.slots {
      one?.name == two?.name
        and share_weight(one) > 0
        and share_weight(two) > 0
        and share_weight(one) != share_weight(two)
    }
  }
}

spec fn is_named(slot: Hop?, name: Str) -> Bool { slot is some(hop) and hop.name == name }

pub spec fn hop_named(slots: [Hop?], name: Str) -> Hop? {
  at = slots.find_where(slot => is_named(slot, name)) else return none
  slots[at]
}

spec fn edits_of(change: Change) -> [Edit] {
  match change {
    :add(name, weight) => [Edit.add(name, weight)]
    :remove(name) => [Edit.remove(name)]
    :drain(name) => [Edit.drain(name)]
    :resume(name) => [Edit.resume(name)]
    :set_weight(name, weight) => [Edit.set_weight(name, weight)]
    :rebalance => []
    :batch(edits) => edits
  }
}

spec fn name_in(step: Edit) -> HopName {
  match step {
    :add(name, _) | :remove(name) | :drain(name) | :resume(name) | :set_weight(name, _) => name
  }
}

// What one edit does to the hop with this name, which is none if there's no such hop.
spec fn changed(hop: Hop?, step: Edit, name: Str) -> Hop? {
  if step is :add(added, weight) and added == name { return Hop { name: added, weight } }
  was = hop else return none
  match step {
    :remove(other) if other == name => none
    :drain(other) if other == name => Hop { ..was, is_drained: true }
    :resume(other) if other == name => Hop { ..was, is_drained: false }
    :set_weight(other, weight) if other == name => Hop { ..was, weight }
    else => was
  }
}

// The hop with this name, after the edits have been made in order.
spec fn edited(slots: [Hop?], edits: [Edit], name: Str) -> Hop? {
  last = edits.last() else return hop_named(slots, name)
  changed(edited(slots, edits[..edits.size - 1], name), last, name)
}

// The edits did what they say to the hops that they name, and nothing to the others.
spec fn matches_edits(before: [Hop?], after: [Hop?], edits: [Edit]) -> Bool {
  (every slot in after {
    slot is none or (slot is some(hop) and slot == edited(before, edits, hop.name))
  })
    and every name: HopName {
      edited(before, edits, name) is none or after.has(edited(before, edits, name))
    }
}

// The effect has the hop that an edit names, as the earlier edits left it and as this one does.
spec fn is_effect(effect: Effect, slots: [Hop?], edits: [Edit], at: Int) -> Bool {
  step = edits.get(at) else return false
  effect.before == edited(slots, edits[..at], name_in(step))
    and effect.after == edited(slots, edits[..at + 1], name_in(step))
}

spec fn alters_nothing(slots: [Hop?], edits: [Edit]) -> Bool {
  every name: HopName { edited(slots, edits, name) == hop_named(slots, name) }
}

// A name that's there before and after has the same position, and slots are only added for hops.
spec fn keeps_positions(before: [Hop?], after: [Hop?]) -> Bool {
  before.size <= after.size and every at, slot in after {
    (at < before.size or slot is not none)
      and every other, was in before { other == at or slot is none or slot?.name != was?.name }
  }
}

// The slots differ at most at one position, where no hop has taken the place of another.
spec fn differ_only_at(before: [Hop?], after: [Hop?], mover: Int) -> Bool {
  every at, slot in after {
    was = before.get(at) else none
    slot == was or (at == mover and (slot is none or was is none or slot?.name == was?.name))
  }
}

spec fn differ_in_one_hop(before: [Hop?], after: [Hop?]) -> Bool {
  any mover in 0..after.size { differ_only_at(before, after, mover) }
}

// How many hops there are after the edits, if they all made sense.
spec fn hop_count(slots: [Hop?], edits: [Edit]) -> Int {
  slots.count(slot => slot is not none)
    + edits.count(step => step is :add(_, _))
    - edits.count(step => step is :remove(_))
}

// What's wrong with an edit that follows `earlier`, if they all made sense.
spec fn fault_of(slots: [Hop?], earlier: [Edit], step: Edit) -> EditFault? {
  match step {
    :add(name, _) if edited(slots, earlier, name) is not none => :name_taken
    :add(_, _) => if hop_count(slots, earlier) >= max_hops { :too_many_hops } else { none }
    :remove(name) | :drain(name) | :resume(name) | :set_weight(name, _) => if edited(
      slots, earlier, name,
    ) is none {
      :no_such_hop
    } else {
      none
    }
  }
}

spec fn can_edit(slots: [Hop?], edits: [Edit]) -> Bool {
  every at, step in edits { fault_of(slots, edits[..at], step) is none }
}

spec fn leaves_active_hop(slots: [Hop?], edits: [Edit]) -> Bool {
  any name: HopName { share_weight(edited(slots, edits, name)) > 0 }
}

// The refusal names the first edit that makes no sense, and says what's wrong with it.
spec fn is_first_fault(slots: [Hop?], edits: [Edit], refusal: Refusal) -> Bool {
  refusal is :bad_edit(number, fault)
    and 1 <= number <= edits.size
    and can_edit(slots, edits[..number - 1])
    and fault_of(slots, edits[..number - 1], edits[number - 1]) == some(fault)
}

// The slot has the same hop before and after, and it's active in both.
spec fn stays_active(before: [Hop?], after: [Hop?], at: Int) -> Bool {
  before.get(at) is some(some(was))
    and after.get(at) is some(some(now))
    and was.name == now.name
    and not was.is_drained
    and not now.is_drained
}

// The owners, with every leaver's buckets at a position of their own, after the last slot.
spec fn HopTable.pooled_owners(self, after: [Hop?]) -> [Int] {
  @owners.map(owner => if stays_active(@slots, after, owner) { owner } else { after.size })
}

// The scope gives each slot its role, and its last position is the leavers'.
spec fn has_roles(scope: Scope, before: [Hop?], after: [Hop?]) -> Bool {
  scope.roles.size == after.size + 1
    and scope.role(after.size) == :leaver
    and every at, slot in after {
      stays = stays_active(before, after, at)
      scope.role(at) != :leaver
        and (scope.role(at) == :joiner) == (not stays and share_weight(slot) > 0)
        and (scope.role(at) == :reweighted) == (stays and before.get(at) != some(slot))
        and (scope.role(at) != :reweighted or scope.allows_any_move)
    }
}

// Whether `scope` is the one that a change calls for.
spec fn is_scope_of(scope: Scope, before: [Hop?], after: [Hop?], is_rebalance: Bool) -> Bool {
  has_roles(scope, before, after)
    and scope.allows_any_move == (is_rebalance or scope.roles.has(:reweighted))
}

// The table is balanced if the scope allows that. No fewer moves would balance it, and no other way
// would disturb the bystanders less. Otherwise, it's as near to balanced as the scope allows.
spec fn HopTable.is_best_plan(self, slots: [Hop?], owners: [Int], scope: Scope) -> Bool {
  (start, weights) = (@pooled_owners(slots), share_weights(slots) + [0])
  moves_within(scope, start, owners)
    and moves_one_way(start, owners)
    and is_best(start, owners, weights, scope)
    and is_nearest(start, owners, weights, scope)
    and (not scope.allows_any_move or is_fair(owners, share_weights(slots)))
}

// No flow moves between two hops that are active in both tables.
pub spec fn HopTable.keeps_stayers_in(self, other: HopTable) -> Bool {
  every bucket in 0..@owners.size {
    if @name_at(bucket) is some(from) and other.name_at(bucket) is some(to) {
      from == to or not other.is_active(from) or not @is_active(to)
    }
  }
}
