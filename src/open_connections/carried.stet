// An open connection is one whose lookups have a `since` from before buckets last moved. It's
// carried through that change, which means that it keeps the hop that its bucket had just before,
// for as long as that hop is active. The open table is the bucket table as those connections see
// it.
//
// This file says what's saved for them. open_table.stet works the table out from that, cache.stet
// keeps it between lookups, and proofs.stet proves what a save does to their lookups.
part of state

// What a change that moves no bucket keeps from earlier ones: the number of the change that open
// connections are carried through, and the moves that would take them to their buckets' hops.
pub data Carried { number: Int, moves: List<Move> }

// Returns the table for connections that were open before change `carried_through`. It visits each
// bucket that moved, so lookups get it from the cache.
pub fn State.open_table(self) -> HopTable {
  claim @saved_table() is some(now)
    and result.slots == now.slots
    and result.bucket_count() == now.bucket_count()

  // It carries the connections of the table that the saved moves lead from.
  claim every earlier: HopTable {
    if @saved_table() is some(now)
        and @saved_record() is some(record)
        and moves.are_exact(record.carried?.moves else record.moves, earlier, now) {
      result.carries_connections(earlier, now)
    }
  }

  current = @current_table()
  @change_record.read(only_row, record => {
    current.for_open_connections(
      if record.carried is some(carried) { carried.moves } else { record.moves }
    )
  }) else current
}

// Returns the number of the change that open connections are carried through, which is the last one
// that moved a bucket. Returns 0 if there has been no change yet.
pub fn State.carried_through(self) -> Int {
  @change_record.read(only_row, record => record.carried?.number else record.number) else 0
}
