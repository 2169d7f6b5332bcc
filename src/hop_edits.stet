// What edits do to the list of hops, before any bucket moves.
part of hop_table

pub type Edit =
  | add(HopName, Weight)
  | remove(HopName)
  | drain(HopName)
  | resume(HopName)
  | set_weight(HopName, Weight)

pub type EditFault = name_taken | too_many_hops | no_such_hop

// A change to one hop is worked out as a batch of one edit, so the two can't differ.
pub fn Change.edits(self) -> List<Edit> {
  claim result == edits_of(self)

  match self {
    :add(name, weight) => [:add(name, weight)]
    :remove(name) => [:remove(name)]
    :drain(name) => [:drain(name)]
    :resume(name) => [:resume(name)]
    :set_weight(name, weight) => [:set_weight(name, weight)]
    :rebalance => []
    :batch(edits) => edits
  }
}

// Returns the slots after the edits, or fails with the first edit that makes no sense.
fn edited_slots(slots: [Hop?], edits: [Edit]) -> List<Hop?> {
  var hops = Map<HopName, Hop>()
  for slot in slots {
    if slot is some(hop) { hops[hop.name] = hop }
  }

  for index, step in edits {
    apply_edit(edit hops, step) catch fault { fail Refusal.bad_edit(number: index + 1, fault) }
  }

  laid_out(hops, slots)
}

fn apply_edit(edit hops: Map<HopName, Hop>, step: Edit) {
  match step {
    :add(name, weight) => {
      if hops.has(name) { fail EditFault.name_taken }
      if hops.size >= max_hops { fail EditFault.too_many_hops }
      hops[name] = Hop { name, weight }
    }
    :remove(name) => _ = hops.swap_remove(name) else fail EditFault.no_such_hop
    :drain(name) => hops[name] = Hop { ..find_hop(hops, name), is_drained: true }
    :resume(name) => hops[name] = Hop { ..find_hop(hops, name), is_drained: false }
    :set_weight(name, weight) => hops[name] = Hop { ..find_hop(hops, name), weight }
  }
}

fn find_hop(hops: Map<HopName, Hop>, name: HopName) -> Hop {
  hops.get(name) else fail EditFault.no_such_hop
}

// Gives each hop the slot that its name had, and the new ones empty slots, in order of their names.
// Positions break ties when buckets are shared out, so they mustn't depend on the order of edits.
fn laid_out(take hops: Map<HopName, Hop>, before: [Hop?]) -> List<Hop?> {
  var slots = List<Hop?>()
  for slot in before {
    slots.push(if slot is some(hop) { hops.swap_remove(hop.name) } else { none })
  }

  for hop in hops.values().sorted_by(hop => hop.name[..]) {
    match slots.find_where(slot => slot is none) {
      some(position) => slots[position] = hop
      none => slots.push(hop)
    }
  }

  slots
}
