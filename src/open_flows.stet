// Where the flows go whose connections were open before buckets last moved.
part of hop_table

import ./moves { Move }

// Returns the table for connections that were open before `moved` led to this one. Each bucket is
// back with the hop that it left, unless it had none, or that hop is now drained or removed.
pub fn HopTable.for_open_flows(self, moved: [Move]) -> HopTable {
  // It has the same hops in the same states, so `route` never names one that has left.
  claim result.slots == @slots and result.bucket_count() == @bucket_count()
  claim every before: HopTable {
    if moves.are_exact(moved, before, self) { result.carries_flows(before, self) }
  }

  positions = active_positions(@slots)
  var owners = copy @owners
  for done, move in moved {
    invariant every bucket, owner in owners {
      is_put_back(moved[..done], positions, bucket, @owners[bucket], owner)
    }

    position = positions.get(move.from else continue) else continue
    spec earlier = owners
    for at, bucket in move.buckets {
      invariant every other, owner in owners {
        owner == if move.buckets[..at].has(other) { position } else { earlier[other] }
      }

      owners[bucket] = position
    }
  }

  HopTable { slots: @slots, owners }
}

// Hops are found by name, since a joiner may have taken a leaver's slot.
fn active_positions(slots: [Hop?]) -> Map<Text, Int> {
  claim every name, at in result {
    0 <= at < slots.size and is_named(slots[at], name) and share_weight(slots[at]) > 0
  }

  claim every slot in slots {
    if slot is some(hop) and not hop.is_drained { result.has(hop.name) }
  }

  var positions = Map<Text, Int>()
  for position, slot in slots {
    if slot is some(hop) and not hop.is_drained { positions[hop.name] = position }
  }

  positions
}
