// Says which buckets a change moved.
import json { Json }
import ./hop_table { HopTable }

// The buckets that went from one hop to another, in order. `from` is none for the first hop's.
pub data Move { from: Text?, to: Text, buckets: List<Int> }
pub Move is Json { writes_null = true }

// This compares the two tables, so it reports what really moved, and not what was planned.
pub fn between(before: HopTable, after: HopTable) -> List<Move> {
  var moves = Map<(Int, Int), Move>()  // by the slots that the buckets left and went to
  for bucket, owner in after.owners {
    (from, to) = (before.hop_of(bucket), after.hop_of(bucket))
    if from == to { continue }
    edit move = moves.get_or_insert_by((before.owners[bucket], owner), () => {
      Move { from, to: to else panic("a bucket never goes back to having no hop"), buckets: [] }
    })

    move.buckets.push(bucket)
  }

  moves.values()
}
