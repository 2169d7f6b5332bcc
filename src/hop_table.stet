// The next hops, and which of them each bucket names.
part hop_edits, hop_table_terms, open_connections/open_table, proofs/hop_table

import server/store
import ./buckets {
  are_hops, has_large_shares, is_best, is_fair, is_nearest, is_within, moves_one_way, moves_within,
  goes_first,
}
import ./flows { Flow, HashKey }
import ./shares { Role, Scope }

pub const max_buckets = 65_536
pub const max_hops = 1_024
pub const max_weight = 1_000_000

pub type BucketCount = Int where 1 <= it <= max_buckets
pub type Weight = Int where 1 <= it <= max_weight

// A name has to work as a segment of a path, and may be an IP address.
pub type HopName = Text
  where is_hop_name(it),
    "must be 1 to 64 letters, digits, '.', ':', '-' or '_', and not start with '.'"

fn is_hop_name(name: Str) -> Bool {
  1 <= name.size <= 64
    and not name.starts_with(".")
    and name.bytes.all(c => c is 'a'..='z' | 'A'..='Z' | '0'..='9' | '.' | ':' | '-' | '_')
}

// Whether a name has what may be an API key or a session in it. That's no part of HopName's rule,
// since a saved table may have such a name.
pub fn may_hold_secret(name: Str) -> Bool {
  for at in 0..name.size {
    rest = name.bytes[at..]
    digits = rest.strip_prefix("key_") else rest.strip_prefix("s_") else continue
    if digits.size >= 32 and digits[..32].all(c => c.to_digit(16) is not none) { return true }
  }

  false
}

// A drained hop keeps its weight for when it's resumed, and holds no buckets meanwhile.
pub data Hop { name: HopName, weight: Weight, is_drained: Bool = false }

// The first five cases repeat Edit's, because the last change is saved, and records from before
// there were batches have them. Use `edits` to treat them all alike.
pub type Change =
  | add(HopName, Weight)
  | remove(HopName)
  | drain(HopName)
  | resume(HopName)
  | set_weight(HopName, Weight)
  | rebalance
  | batch(List<Edit>)

// Edits are numbered from 1.
pub type Refusal = bad_edit(number: Int, fault: EditFault) | no_active_hop

// Each bucket holds the position of a slot. A removed hop leaves its slot empty for the next one
// that's added, so no other hop's position changes.
pub type HopTable { pub readonly slots: List<Hop?>, pub readonly owners: List<Int> }
  claim 1 <= @owners.size <= max_buckets and 1 <= @slots.size <= max_hops
  claim are_hops(@owners, @slots.size)
  // Once there's a hop, every bucket names one that's neither drained nor removed.
  claim @slots == [none] or every owner in @owners { share_weight(@slots[owner]) > 0 }
  // allow(slow-guard): there are at most `max_hops` slots.
  claim has_unique_names(@slots)

pub HopTable is store.Row

// Until the first hop is added, every bucket points to the empty slot that it will take.
pub fn HopTable.new(bucket_count: BucketCount) -> HopTable {
  claim result.bucket_count() == bucket_count and result.slots == [none]

  HopTable { slots: [none], owners: List.filled(bucket_count, 0) }
}

pub fn HopTable.bucket_count(self) -> Size { @owners.size }

// Returns none only if no hop has been added yet.
pub fn HopTable.hop_of(self, bucket: Int) -> HopName? {
  claim result == @name_at(bucket)

  @slots[@owners[bucket]]?.name
}

pub data Route { bucket: Int, hop: Text }

// Returns where a flow goes, or none if no hop has been added yet.
pub fn HopTable.route(self, key: HashKey, flow: Flow) -> Route? {
  claim never panics
  claim (result is none) == (@slots == [none])
  claim if result is some(route) {
    route.bucket == key.bucket_of(flow, @bucket_count())
      and @hop_of(route.bucket) == some(route.hop)
      and every slot in @slots {
        if is_named(slot, route.hop) { slot?.is_drained == some(false) }
      }
  }

  bucket = key.bucket_of(flow, @bucket_count())
  Route { bucket, hop: try @hop_of(bucket) }
}

// Returns each hop, with the number of buckets that it holds.
pub fn HopTable.holdings(self) -> List<(Hop, Int)> {
  claim never panics
  claim result.size == @slots.count(slot => slot is not none)
  claim every slot in @slots {
    slot is none or any holding in result { some(holding.0) == slot }
  }

  claim every holding in result {
    @slots.has(some(holding.0)) and holding.1 == @count_named(holding.0.name)
  }

  counts = buckets.count_by_hop(@owners, @slots.size)
  var holdings = List<(Hop, Int)>()
  for position, slot in @slots {
    hop = slot else continue
    proof slot_counts_its_name(self, position, hop, @owners.size)
    holdings.push((hop, counts[position]))
  }

  holdings
}

// Returns whether every hop is within one bucket of its share, as is true if there are none.
pub fn HopTable.is_balanced(self) -> Bool {
  claim never panics
  claim result == (@slots == [none] or is_fair(@owners, share_weights(@slots)))

  proof buckets.counts_add_up(@owners, @slots.size)
  proof buckets.fair_means_within_one(@owners, share_weights(@slots))
  @slots == [none]
    or shares.is_balanced(buckets.count_by_hop(@owners, @slots.size), active_weights(@slots))
}

// Returns the table after a change, or fails with a Refusal.
pub fn HopTable.after(self, change: Change) -> HopTable {
  claim never panics
  claim terminates

  // A change is refused only if it makes no sense, or would leave no active hop.
  claim succeeds
    == (can_edit(@slots, edits_of(change))
      and any name: HopName { share_weight(edited(@slots, edits_of(change), name)) > 0 })
  claim if fails Refusal(refusal) and not can_edit(@slots, edits_of(change)) {
    is_first_fault(@slots, edits_of(change), refusal)
  }

  claim if succeeds {
    matches_edits(@slots, result.slots, edits_of(change))
      and result.bucket_count() == @bucket_count()
  }

  // When a hop leaves, all of its buckets move, and no others.
  claim if succeeds and change is :remove(name) | :drain(name) {
    every bucket in 0..@bucket_count() {
      result.hop_of(bucket) != some(name)
        and (result.hop_of(bucket) == @hop_of(bucket) or @hop_of(bucket) == some(name))
    }
  }

  // When a hop joins, buckets move only to it.
  claim if succeeds and change is :add(name, _) | :resume(name) {
    every bucket in 0..@bucket_count() {
      result.hop_of(bucket) == @hop_of(bucket) or result.hop_of(bucket) == some(name)
    }
  }

  // A hop that joins gets its share, even if the table can't be balanced.
  claim if succeeds {
    every position, slot in result.slots {
      if slot is some(hop) and not hop.is_drained and not @is_active(hop.name) {
        is_within(1, result.owners, share_weights(result.slots), position)
      }
    }
  }

  // Whatever the change, only a new weight or a rebalance moves a flow between hops that stay.
  claim if succeeds and change is not :rebalance and not @is_reweighted_in(result) {
    @keeps_stayers_in(result)
  }

  // The buckets that move are the best that the change's scope allows.
  claim if succeeds and (result.slots != @slots or change is :rebalance) {
    keeps_positions(@slots, result.slots) and any scope: Scope {
      is_scope_of(scope, @slots, result.slots, change is :rebalance)
        and @is_best_plan(result.slots, result.owners, scope)
    }
  }

  // With large shares, a change to one hop always leaves a balanced table balanced.
  claim if succeeds
      and (change is not :batch(_) or differ_in_one_hop(@slots, result.slots))
      and (@slots == [none] or is_fair(@owners, share_weights(@slots)))
      and has_large_shares(share_weights(@slots), @bucket_count())
      and has_large_shares(share_weights(result.slots), @bucket_count()) {
    is_fair(result.owners, share_weights(result.slots))
  }

  // With any shares, a change to one hop takes no hop of a balanced table two buckets from its
  // share.
  claim if succeeds
      and (change is not :batch(_) or differ_in_one_hop(@slots, result.slots))
      and (@slots == [none] or is_fair(@owners, share_weights(@slots))) {
    every position in 0..result.slots.size {
      is_within(2, result.owners, share_weights(result.slots), position)
    }
  }

  // A hop with a new weight gives or takes a bucket itself, wherever that spares another hop.
  claim if succeeds and change is :set_weight(name, _) {
    every position, slot in result.slots {
      if is_named(slot, name) {
        goes_first(@owners, result.owners, share_weights(result.slots), position)
      }
    }
  }

  // A new weight for a drained hop moves nothing.
  claim if succeeds
      and change is :set_weight(name, _)
      and any slot in @slots { is_named(slot, name) and share_weight(slot) == 0 } {
    result.owners == @owners
  }

  // A request that alters no hop moves nothing.
  claim if succeeds and change is not :rebalance and alters_nothing(@slots, edits_of(change)) {
    result == self
  }

  slots = edited_slots(@slots, change.edits())

  // Every bucket has to name a hop, so the last active one can't leave.
  proof weight_means_active_hop(@slots, slots, edits_of(change))
  if active_weights(slots).sum() == 0 { fail Refusal.no_active_hop }
  proof if alters_nothing(@slots, edits_of(change)) {
    same_hops_keep_slots(@slots, slots, edits_of(change))
  }

  proof if edits_of(change) is [step] { one_edit_changes_one_slot(@slots, slots, step) }
  if slots == @slots and change is not :rebalance { return self }

  scope = scope_between(@slots, slots, is_rebalance: change is :rebalance)
  next = HopTable { slots, owners: @owners_for(slots, scope) }
  proof stayers_keep_paths(self, next, change, scope)
  proof if edits_of(change) is [step] { one_edit_keeps_paths(self, next, step, scope) }
  proof if change is :set_weight(name, weight) {
    new_weight_goes_first(self, next, name, weight, scope)
  }

  proof if (scope.allows_any_move or differ_in_one_hop(@slots, next.slots))
      and (@slots == [none] or is_fair(@owners, share_weights(@slots))) {
    one_hop_keeps_balance(self, next, scope)
  }

  next
}

// A batch of one edit moves the very same buckets as that edit does by itself.
pub proof fn batch_of_one_is_same(hops: HopTable, alone: Change, batch: Change) {
  require alone is not :batch(_), batch is :batch(_), edits_of(alone).size == 1
  require edits_of(batch) == edits_of(alone)
  claim if hops.after(alone) returns one and hops.after(batch) returns other { one == other }
}

// Returns the owners once the hops are `slots`, in which each hop that stays has kept its position.
fn HopTable.owners_for(self, slots: [Hop?], scope: Scope) -> List<Int> {
  proved require @slots.size <= slots.size <= max_hops, share_weights(slots).sum() > 0
  proved require has_roles(scope, @slots, slots)
  claim never panics
  claim @is_plan(slots, result, scope)

  // A joiner may have taken a leaver's slot, so all the leavers' buckets are pooled, as if they
  // were held by one more hop, which comes last.
  (weights, pool) = (active_weights(slots), slots.size)
  start = @owners.map(owner => {
    if weights[owner] > 0 and scope.roles[owner] != :joiner { owner } else { pool }
  })

  prove start == @pooled_owners(slots)
  prove every hop, role in scope.roles { role != :joiner or start.count_of(hop) == 0 }
  owners = buckets.reassigned(start, weights + [0], scope)
  proof buckets.spare_hop_is_ignored(owners, share_weights(slots))
  owners
}

// The scope's last position is for the leavers' pool.
fn scope_between(before: [Hop?], after: [Hop?], is_rebalance: Bool) -> Scope {
  claim is_scope_of(result, before, after, is_rebalance)

  roles = List.filled_by(after.size, at => role_of(before.get(at) else none, after[at]))
  Scope { roles: roles + [:leaver], allows_any_move: is_rebalance or roles.has(:reweighted) }
}

// Returns the role of the hop that a slot ends up with. One that isn't active is a bystander.
fn role_of(before: Hop?, after: Hop?) -> Role {
  now = after else return :bystander
  if now.is_drained { return :bystander }
  was = before else return :joiner
  if was.name != now.name or was.is_drained { return :joiner }
  if was.weight == now.weight { :bystander } else { :reweighted }
}

fn active_weights(slots: [Hop?]) -> List<Int> {
  claim result == share_weights(slots)

  slots.map(slot => if slot is some(hop) and not hop.is_drained { Int(hop.weight) } else { 0 })
}
