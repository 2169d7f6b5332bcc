// Keeps the open table from one lookup to the next, so that a lookup needn't search the saved
// moves. It's kept outside the store, which takes no edit after a start on a full disk.
import /src/hop_table { HopTable }
import /src/state { State }

pub locked port OpenTableCache = LatestTable

pub port type LatestTable { kept: (Int, Frozen<HopTable>)? = none }

pub fn LatestTable.new() -> LatestTable { LatestTable {} }

internal fn LatestTable.get(self, change_number: Int) -> Frozen<HopTable>? {
  (number, open) = try @kept
  if number == change_number { open } else { none }
}

internal fn LatestTable.put(edit self, change_number: Int, take open: Frozen<HopTable>) {
  @kept = (change_number, open)
}

// Returns `state.open_table()`. The saved table and its record only ever change together with the
// change's number, so that says whether the one that's kept is still right.
pub fn open_table(state: State) -> Frozen<HopTable> {
  number = state.last_change_number()
  if OpenTableCache.get(number) is some(kept) { return kept }
  open = Frozen.of(state.open_table())
  OpenTableCache.put(number, open)
  open
}
