// Says which buckets a change moved.
import json { Json }
import ./hop_table { HopTable }

// The buckets that went from one hop to another, in order. `from` is none for the first hop's.
pub data Move { from: Text?, to: Text, buckets: List<Int> }
pub Move is Json { writes_null = true }

// How many of the first `end` buckets have changed their hop.
pub spec fn count_changed(before: HopTable, after: HopTable, end: Int) -> Int {
  range_list(0, end).count(bucket => before.name_at(bucket) != after.name_at(bucket))
}

// The move lists some of the first `end` buckets, in order, and each of them went just that way.
pub spec fn Move.is_true(self, before: HopTable, after: HopTable, end: Int) -> Bool {
  @from != some(@to)
    and @buckets.size > 0
    and (every i in 1..@buckets.size { @buckets[i - 1] < @buckets[i] })
    and every bucket in @buckets {
      0 <= bucket < end and before.name_at(bucket) == @from and after.name_at(bucket) == some(@to)
    }
}

// Every bucket that changed its hop is listed once, and no other is.
pub spec fn are_exact(moves: [Move], before: HopTable, after: HopTable) -> Bool {
  end = after.owners.size
  (every move in moves { move.is_true(before, after, end) })
    and moves.sum(move => move.buckets.size) == count_changed(before, after, end)
    and every bucket in 0..end {
      before.name_at(bucket) == after.name_at(bucket)
        or any move in moves { move.buckets.has(bucket) }
    }
}

// This compares the two tables, so it reports what really moved, and not what was planned.
pub fn between(before: HopTable, after: HopTable) -> List<Move> {
  proved require before.bucket_count() == after.bucket_count()
  proved require before.slots == [none] or after.slots != [none]
  claim never panics
  claim are_exact(result, before, after)

  var moves = Map<(Int, Int), Move>()  // by the slots that the buckets left and went to
  for bucket, owner in after.owners {
    invariant every slots, move in moves {
      move.is_true(before, after, bucket)
        and slots == (before.owners[move.buckets[0]], after.owners[move.buckets[0]])
    }

    invariant moves.values().sum(move => move.buckets.size) == count_changed(before, after, bucket)
    invariant every done in 0..bucket {
      before.name_at(done) == after.name_at(done)
        or (moves.get((before.owners[done], after.owners[done])) is some(move)
          and move.buckets.has(done))
    }

    (from, to) = (before.hop_of(bucket), after.hop_of(bucket))
    if from == to { continue }
    edit move = moves.get_or_insert_by((before.owners[bucket], owner), () => {
      Move { from, to: to else panic("a bucket never goes back to having no hop"), buckets: [] }
    })

    move.buckets.push(bucket)
  }

  moves.values()
}
