// What edits do to the list of hops, before any bucket moves.
part of hop_table

pub type Edit =
  | add(HopName, Weight)
  | remove(HopName)
  | drain(HopName)
  | resume(HopName)
  | set_weight(HopName, Weight)

// The API and the log call an edit by the name of one of these.
pub type EditAction = add | remove | drain | resume | set_weight

pub fn Edit.action(self) -> EditAction {
  match self {
    :add(_, _) => :add
    :remove(_) => :remove
    :drain(_) => :drain
    :resume(_) => :resume
    :set_weight(_, _) => :set_weight
  }
}

pub fn Edit.hop_name(self) -> HopName {
  match self {
    :add(name, _) | :remove(name) | :drain(name) | :resume(name) | :set_weight(name, _) => name
  }
}

pub type EditFault = name_taken | too_many_hops | no_such_hop

// A change to one hop is worked out as a batch of one edit, so the two can't differ.
pub fn Change.edits(self) -> List<Edit> {
  claim result == edits_of(self)

  match self {
    :add(name, weight) => [:add(name, weight)]
    :remove(name) => [:remove(name)]
    :drain(name) => [:drain(name)]
    :resume(name) => [:resume(name)]
    :set_weight(name, weight) => [:set_weight(name, weight)]
    :rebalance => []
    :batch(edits) => edits
  }
}

// Returns the number of the first edit that adds a hop whose name may hold a secret, if one does.
pub fn Change.edit_with_secret(self) -> Int? {
  at = try @edits().find_where(step => step is :add(name, _) and may_hold_secret(name))
  at + 1
}

// Returns the slots after the edits, or fails with the first edit that makes no sense.
fn edited_slots(slots: [Hop?], edits: [Edit]) -> List<Hop?> {
  proved require has_unique_names(slots), slots.size <= max_hops
  claim never panics
  claim succeeds == can_edit(slots, edits)
  claim if fails Refusal(refusal) { is_first_fault(slots, edits, refusal) }
  claim if succeeds {
    matches_edits(slots, result, edits)
      and keeps_positions(slots, result)
      and has_unique_names(result)
      and result.size <= max_hops
  }

  var hops = by_name(slots)
  for index, step in edits {
    invariant is_by_name(hops) and can_edit(slots, edits[..index])
    invariant hops.size == hop_count(slots, edits[..index]) and hops.size <= max_hops
    invariant every name: HopName { hops.get(name) == edited(slots, edits[..index], name) }

    apply_edit(edit hops, step) catch fault { fail Refusal.bad_edit(number: index + 1, fault) }
  }

  laid_out(hops, slots)
}

// The hop that an edit names, just before that edit and just after it.
pub data Effect { before: Hop?, after: Hop? }

// Returns the effect of each edit of a change that `after` accepts.
pub fn HopTable.effects(self, edits: [Edit]) -> List<Effect> {
  claim result.size == edits.size
  claim every at, effect in result { is_effect(effect, @slots, edits, at) }

  var hops = by_name(@slots), effects = List<Effect>()
  for index, step in edits {
    invariant is_by_name(hops) and effects.size == index
    invariant every name: HopName { hops.get(name) == edited(@slots, edits[..index], name) }

    before: Hop? = hops.get(step.hop_name())
    apply_edit(edit hops, step) catch _ { panic("the change was accepted") }
    effects.push(Effect { before, after: hops.get(step.hop_name()) })
  }

  effects
}

fn by_name(slots: [Hop?]) -> Map<HopName, Hop> {
  proved require has_unique_names(slots), slots.size <= max_hops
  claim never panics
  claim is_by_name(result) and result.size == slots.count(slot => slot is not none)
  claim every name: HopName { result.get(name) == hop_named(slots, name) }

  var hops = Map<HopName, Hop>()
  for at, slot in slots {
    invariant is_by_name(hops) and hops.size == slots[..at].count(each => each is not none)
    invariant every name: HopName {
      hops.has(name) == any done in 0..at { is_named(slots[done], name) }
    }

    if slot is some(hop) { hops[hop.name] = hop }
  }

  hops
}

fn apply_edit(edit hops: Map<HopName, Hop>, step: Edit) {
  proved require is_by_name(hops)
  claim if succeeds {
    is_by_name(hops)
      and every name: HopName { hops.get(name) == changed((old hops).get(name), step, name) }
  }

  match step {
    :add(name, weight) => {
      if hops.has(name) { fail EditFault.name_taken }
      if hops.size >= max_hops { fail EditFault.too_many_hops }
      hops[name] = Hop { name, weight }
    }
    :remove(name) => _ = hops.swap_remove(name) else fail EditFault.no_such_hop
    :drain(name) => hops[name] = Hop { ..find_hop(hops, name), is_drained: true }
    :resume(name) => hops[name] = Hop { ..find_hop(hops, name), is_drained: false }
    :set_weight(name, weight) => hops[name] = Hop { ..find_hop(hops, name), weight }
  }
}

fn find_hop(hops: Map<HopName, Hop>, name: HopName) -> Hop {
  hops.get(name) else fail EditFault.no_such_hop
}

// Gives each hop the slot that its name had, and the new ones empty slots, in order of their names.
// Positions break ties when buckets are shared out, so they mustn't depend on the order of edits.
fn laid_out(take hops: Map<HopName, Hop>, before: [Hop?]) -> List<Hop?> {
  proved require is_by_name(hops), hops.size <= max_hops
  proved require has_unique_names(before), before.size <= max_hops
  claim never panics
  claim has_unique_names(result) and keeps_positions(before, result) and result.size <= max_hops
  claim every slot in result {
    if slot is some(hop) { (old hops).get(hop.name) == slot }
  }

  claim every _, hop in old hops { result.has(some(hop)) }

  spec all = hops
  var slots = List<Hop?>()
  for at, slot in before {
    invariant slots.size == at and slots.count(each => each is not none) + hops.size == all.size
    invariant every done in 0..at {
      slots[done] == if before[done] is some(hop) { all.get(hop.name) } else { none }
    }

    invariant every name: HopName {
      hops.get(name)
        == if any done in 0..at { is_named(before[done], name) } { none } else { all.get(name) }
    }

    slots.push(if slot is some(hop) { hops.swap_remove(hop.name) } else { none })
  }

  with_new_hops(slots, hops.values().sorted_by(hop => hop.name[..]))
}

fn with_new_hops(take slots: List<Hop?>, new_hops: [Hop]) -> List<Hop?> {
  proved require has_unique_names(slots), slots.size <= max_hops
  proved require slots.count(slot => slot is not none) + new_hops.size <= max_hops
  proved require every i, hop in new_hops {
    (every slot in slots { not is_named(slot, hop.name) })
      and every j in 0..i { new_hops[j].name != hop.name }
  }

  claim never panics
  claim has_unique_names(result)
    and result.size <= max_hops
    and is_filled(old slots, result, new_hops)

  for at, hop in new_hops {
    invariant has_unique_names(slots)
      and slots.size <= max_hops
      and is_filled(old slots, slots, new_hops[..at])
    invariant slots.count(slot => slot is not none)
      == (old slots).count(slot => slot is not none) + at

    match slots.find_where(slot => slot is none) {
      some(position) => slots[position] = hop
      none => slots.push(hop)
    }
  }

  slots
}
