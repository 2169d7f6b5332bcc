// Where the flows go whose connections were open before the last change.
part of hop_table

import ./moves { Move }

// Returns the table for connections that were open before `moved` led to this one. Each bucket is
// back with the hop that it left, unless it had none, or that hop is now drained or removed.
pub fn HopTable.for_open_flows(self, moved: [Move]) -> HopTable {
  positions = active_positions(@slots)
  var owners = copy @owners
  for move in moved {
    position = positions.get(move.from else continue) else continue
    for bucket in move.buckets { owners[bucket] = position }
  }

  HopTable { slots: @slots, owners }
}

// Hops are found by name, since a joiner may have taken a leaver's slot.
fn active_positions(slots: [Hop?]) -> Map<Text, Int> {
  var positions = Map<Text, Int>()
  for position, slot in slots {
    if slot is some(hop) and not hop.is_drained { positions[hop.name] = position }
  }

  positions
}
