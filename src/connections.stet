// Proves what a save does to open connections, by comparing the lookups on either side of it.
// Nothing calls this code.
part of state

// `State.rules` has `follows` proved of every save, and keeps the hash key as it is.
spec fn State.is_saved_after(self, before: State) -> Bool {
  @follows(before) and @saved_key() == before.saved_key()
}

// The harm that must never happen: a save that moves no bucket gives some lookup another hop. Only
// a hop that has left loses its connections, which go to their bucket's present hop.
pub proof fn no_move_keeps_lookups(before: State, after: State, flow: Flow, since: Int?) {
  require after.is_saved_after(before)
  claim if before.saved_table() is some(was)
      and after.saved_table() is some(now)
      and (every bucket in 0..now.owners.size { was.name_at(bucket) == now.name_at(bucket) })
      and replies.lookup(before, before.open_table(), flow, since) is some(earlier) {
    replies.lookup(after, after.open_table(), flow, since) is some(later)
      and if now.is_active(earlier.hop) {
        later.hop == earlier.hop
      } else {
        now.name_at(earlier.bucket) == some(later.hop)
      }
  }
}
