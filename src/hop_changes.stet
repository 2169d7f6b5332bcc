// Works out the table that a change leads to.
part of hop_table

// Returns the table after a change, or fails with a Refusal. hop_change_rules.stet spells out the
// claims that keep the rules in NOTES.md.
pub fn HopTable.after(self, change: Change) -> HopTable {
  spec edits = edits_of(change)
  claim never panics
  claim terminates

  // A change does what it says, unless it makes no sense or would leave no active hop.
  claim succeeds == (can_edit(@slots, edits) and leaves_active_hop(@slots, edits))
  claim if fails Refusal(why) and not can_edit(@slots, edits) { is_first_fault(@slots, edits, why) }
  claim if succeeds {
    matches_edits(@slots, result.slots, edits) and result.bucket_count() == @bucket_count()
  }

  // The rule on paths.
  claim if succeeds { only_leaver_gives(self, change, result) }
  claim if succeeds { only_joiner_takes(self, change, result) }
  claim if succeeds { no_move_between_stayers(self, change, result) }

  // The rule on shares.
  claim if succeeds { joiners_get_their_shares(self, result) }
  claim if succeeds { large_shares_stay_balanced(self, change, result) }
  claim if succeeds { no_hop_drifts_two_buckets(self, change, result) }

  // The rule on fewest moves. The first of these has the rest of the rule on shares too.
  claim if succeeds { is_best_in_scope(self, change, result) }
  claim if succeeds { reweighted_hop_goes_first(self, change, result) }
  claim if succeeds { drained_weight_moves_nothing(self, change, result) }
  claim if succeeds { idle_edits_move_nothing(self, change, result) }

  slots = edited_slots(@slots, change.edits())
  proof slots_follow_edits(@slots, slots, edits)

  // Every bucket has to name a hop, so the last active one can't leave.
  if active_weights(slots).sum() == 0 { fail Refusal.no_active_hop }
  if slots == @slots and change is not :rebalance { return self }

  scope = scope_between(@slots, slots, is_rebalance: change is :rebalance)
  next = HopTable { slots, owners: @owners_for(slots, scope) }
  proof plan_keeps_rules(self, change, next, scope)
  next
}

// A batch of one edit moves the very same buckets as that edit does by itself.
pub proof fn batch_of_one_is_same(hops: HopTable, alone: Change, batch: Change) {
  require alone is not :batch(_), batch is :batch(_), edits_of(alone).size == 1
  require edits_of(batch) == edits_of(alone)
  claim if hops.after(alone) returns one and hops.after(batch) returns other { one == other }
}

// Returns the owners once the hops are `slots`, in which each hop that stays has kept its position.
fn HopTable.owners_for(self, slots: [Hop?], scope: Scope) -> List<Int> {
  proved require @slots.size <= slots.size <= max_hops, share_weights(slots).sum() > 0
  proved require has_roles(scope, @slots, slots)
  claim never panics
  claim @is_plan(slots, result, scope)

  // A joiner may have taken a leaver's slot, so all the leavers' buckets are pooled, as if they
  // were held by one more hop, which comes last.
  (weights, pool) = (active_weights(slots), slots.size)
  start = @owners.map(owner => {
    if weights[owner] > 0 and scope.roles[owner] != :joiner { owner } else { pool }
  })

  prove start == @pooled_owners(slots)
  prove every hop, role in scope.roles { role != :joiner or start.count_of(hop) == 0 }
  owners = buckets.reassigned(start, weights + [0], scope)
  proof buckets.spare_hop_is_ignored(owners, share_weights(slots))
  owners
}

// The scope's last position is for the leavers' pool.
fn scope_between(before: [Hop?], after: [Hop?], is_rebalance: Bool) -> Scope {
  claim is_scope_of(result, before, after, is_rebalance)

  roles = List.filled_by(after.size, at => role_of(before.get(at) else none, after[at]))
  Scope { roles: roles + [:leaver], allows_any_move: is_rebalance or roles.has(:reweighted) }
}

// Returns the role of the hop that a slot ends up with. One that isn't active is a bystander.
fn role_of(before: Hop?, after: Hop?) -> Role {
  now = after else return :bystander
  if now.is_drained { return :bystander }
  was = before else return :joiner
  if was.name != now.name or was.is_drained { return :joiner }
  if was.weight == now.weight { :bystander } else { :reweighted }
}
