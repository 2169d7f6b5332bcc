// Proves what a save does to open connections, by comparing the lookups on either side of it.
// Nothing calls this code.
part of state

// `State.rules` has `follows` proved of every save, and keeps the hash key and the table's size.
spec fn State.is_saved_after(self, before: State) -> Bool {
  @follows(before)
    and @saved_key() == before.saved_key()
    and @saved_table()?.bucket_count() == before.saved_table()?.bucket_count()
}

// The harm that must never happen: a save that moves no bucket gives some lookup another hop. Only
// a hop that has left loses its connections, which go to their bucket's present hop.
pub proof fn no_move_keeps_lookups(before: State, after: State, flow: Flow, since: Int?) {
  require after.is_saved_after(before)
  claim if before.saved_table() is some(was)
      and after.saved_table() is some(now)
      and (every bucket in 0..now.owners.size { was.name_at(bucket) == now.name_at(bucket) })
      and before.open_table() returns was_open
      and after.open_table() returns now_open
      and replies.lookup(before, was_open, flow, since) returns first
      and replies.lookup(after, now_open, flow, since) returns second
      and first is some(earlier) {
    second is some(later)
      and if now.is_active(earlier.hop) {
        later.hop == earlier.hop
      } else {
        now.name_at(earlier.bucket) == some(later.hop)
      }
  }

  if before.saved_table() is some(was)
      and after.saved_table() is some(now)
      and (every bucket in 0..now.owners.size { was.name_at(bucket) == now.name_at(bucket) })
      and before.open_table() returns was_open
      and after.open_table() returns now_open {
    prove now == was or after.saved_record()?.carried is not none
    prove after.carried_through() == before.carried_through()
    prove if now == was { now_open == was_open }
    prove if now != was { now_open.carries_connections(was_open, now) }
  }
}

// A save that moves a bucket carries the connections that were open before it, and no others. A
// lookup gets the hop that its bucket had just before, unless that hop has left.
pub proof fn move_carries_lookups(before: State, after: State, flow: Flow, since: Int?) {
  require after.is_saved_after(before)
  claim if before.saved_table() is some(was)
      and after.saved_table() is some(now)
      and (any bucket in 0..now.owners.size { was.name_at(bucket) != now.name_at(bucket) })
      and replies.lookup(after, after.open_table(), flow, since) is some(reply) {
    if since is some(opened)
        and opened < reply.last_change
        and was.name_at(reply.bucket) is some(earlier)
        and now.is_active(earlier) {
      reply.hop == earlier
    } else {
      now.name_at(reply.bucket) == some(reply.hop)
    }
  }
}
