// Works out the open table, by undoing moves.
part of hop_table

import /src/moves { Move }

// Returns the table for connections that were open before `moved` led to this one. Each bucket is
// back with the hop that it left, unless it had none, or that hop is now drained or removed.
pub fn HopTable.for_open_connections(self, moved: [Move]) -> HopTable {
  // It has the same hops in the same states, so `route` never names one that has left.
  claim result.slots == @slots and result.bucket_count() == @bucket_count()
  claim every before: HopTable {
    if moves.are_exact(moved, before, self) { result.carries_connections(before, self) }
  }

  positions = active_positions(@slots)
  var owners = copy @owners
  for done, move in moved {
    invariant every bucket, owner in owners {
      is_put_back(moved[..done], positions, bucket, @owners[bucket], owner)
    }

    position = positions.get(move.from else continue) else continue
    spec earlier = owners
    for at, bucket in move.buckets {
      invariant every other, owner in owners {
        owner == if move.buckets[..at].has(other) { position } else { earlier[other] }
      }

      owners[bucket] = position
    }
  }

  HopTable { slots: @slots, owners }
}

// Hops are found by name, since a joiner may have taken a leaver's slot.
fn active_positions(slots: [Hop?]) -> Map<Text, Int> {
  claim every name, at in result {
    0 <= at < slots.size and is_named(slots[at], name) and share_weight(slots[at]) > 0
  }

  claim every slot in slots {
    if slot is some(hop) and not hop.is_drained { result.has(hop.name) }
  }

  var positions = Map<Text, Int>()
  for position, slot in slots {
    if slot is some(hop) and not hop.is_drained { positions[hop.name] = position }
  }

  positions
}

// The rest of this file has the terms that the claims use.

// Each bucket has its hop from `before` if that's still active in `after`, and otherwise its hop
// from `after`.
pub spec fn HopTable.carries_connections(self, before: HopTable, after: HopTable) -> Bool {
  every bucket in 0..after.owners.size {
    if before.name_at(bucket) is some(earlier) and after.is_active(earlier) {
      @name_at(bucket) == some(earlier)
    } else {
      @name_at(bucket) == after.name_at(bucket)
    }
  }
}

// The position that a move's buckets go back to, if their earlier hop has one.
spec fn target_of(move: Move, positions: Map<Text, Int>) -> Int? { positions.get(try move.from) }

// `owner` is the position that one of the moves sends the bucket back to, or `present` if none
// does.
spec fn is_put_back(
  moved: [Move],
  positions: Map<Text, Int>,
  bucket: Int,
  present: Int,
  owner: Int,
) -> Bool {
  (any move in moved {
    move.buckets.has(bucket) and target_of(move, positions) == some(owner)
  })
    or (owner == present and every move in moved {
      not move.buckets.has(bucket) or target_of(move, positions) is none
    })
}
