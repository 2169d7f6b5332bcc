// A connection is open if its lookups have a `since` from before buckets last moved. It's carried
// through that change: it keeps the hop that its bucket had just before, while that hop is active.
// The open table is the bucket table as those connections see it.
//
// This file says what's saved for them. open_table.stet works the table out from that, cache.stet
// keeps it between lookups, and proofs.stet proves what a save does to their lookups.
part of state

// The number of the change that open connections are carried through, and the moves that would take
// them to their buckets' present hops.
pub data Carried { number: Int, moves: List<Move> }

// The same, borrowed from a record, so that a lookup doesn't copy the moves.
data CarriedView { number: Int, moves: [Move] }

// Only a change that moves no bucket saves a Carried. For any other it would repeat the record's
// own fields, and older records have none. Read it through this, which covers both.
fn ChangeRecord.carries(self) -> CarriedView {
  claim result.number == (@carried?.number else @number)
    and result.moves == (@carried?.moves else @moves)

  match @carried {
    some(earlier) => CarriedView { number: earlier.number, moves: earlier.moves }
    none => CarriedView { number: @number, moves: @moves }
  }
}

// Returns the number of the change that open connections are carried through, which is the last one
// that moved a bucket. Returns 0 if there has been no change yet.
pub fn State.carried_through(self) -> Int {
  @change_record.read(only_row, record => record.carries().number) else 0
}

// This visits each bucket that moved, so lookups get it from the cache.
pub fn State.open_table(self) -> HopTable {
  claim @saved_table() is some(now)
    and result.slots == now.slots
    and result.bucket_count() == now.bucket_count()

  // It carries the connections of the table that the saved moves lead from.
  claim every earlier: HopTable {
    if @saved_table() is some(now)
        and @saved_record() is some(record)
        and moves.are_exact(record.carries().moves, earlier, now) {
      result.carries_connections(earlier, now)
    }
  }

  current = @current_table()
  @change_record.read(only_row, record => current.for_open_connections(record.carries().moves))
    else current
}

// Returns what to save with a change that leads to `after` and moves no bucket. A hop that leaves
// loses its connections in the open table, so they aren't among the moves that the next change
// carries on, even if that brings the hop back.
fn State.carried_on_to(self, after: HopTable) -> Carried {
  proved require @saved_table()?.bucket_count() == some(after.bucket_count()), after.slots != [none]

  Carried { number: @carried_through(), moves: moves.between(@open_table(), after) }
}
