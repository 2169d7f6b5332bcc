// What a save may do. `State.rules` has this proved of every save, whichever route makes it.
part of state

// The first save has an empty table. After that, the table is only ever replaced by what
// `HopTable.after` makes of it, so that function's claims hold of every change that's saved. The
// record is replaced at the same time, and says truly what happened. If no bucket moved, it also
// says where the open connections were.
spec fn State.follows(self, before: State) -> Bool {
  same_record = identical(@saved_record(), before.saved_record())
  was = before.saved_table()
    else return same_record and (@saved_table() is none or @saved_table()?.slots == some([none]))

  now = @saved_table() else return false
  if now == was { return same_record }
  record = @saved_record() else return false
  was.after(record.change) returns expected
    and now == expected
    and record.number == (before.saved_record()?.number else 0) + 1
    and moves.are_exact(record.moves, was, now)
    and if record.carried is some(carried) {
      record.moves.is_empty()
        and carried.number == before.carried_through()
        and moves.are_exact(carried.moves, before.open_table(), now)
    } else {
      not record.moves.is_empty()
    }
}

// The harm that must never happen: a save takes a bucket's flows off their path, and the change
// that it records gives no reason for that. It's worded without `HopTable.after`, so it stays if
// that changes.
spec fn State.keeps_paths(self, before: State) -> Bool {
  was = before.saved_table() else return true
  now = @saved_table() else return false
  every bucket in 0..was.owners.size {
    if was.name_at(bucket) is some(from) {
      now.name_at(bucket) is some(to)
        and (to == from
          or (@saved_record() is some(record)
            and is_reason_to_move(record.change, was, now, from, to)))
    }
  }
}

spec fn is_reason_to_move(
  change: Change,
  was: HopTable,
  now: HopTable,
  from: Str,
  to: Str,
) -> Bool {
  match change {
    :remove(name) | :drain(name) => from == name
    :add(name, _) | :resume(name) => to == name
    :set_weight(_, _) | :rebalance => true
    :batch(_) => not now.is_active(from) or not was.is_active(to) or was.is_reweighted_in(now)
  }
}

// Routers are told the hops' names, so no save brings in a name that may hold a key or a session.
spec fn State.adds_no_secret(self, before: State) -> Bool {
  now = @saved_table() else return true
  every slot in now.slots {
    if slot is some(hop) and hop_table.may_hold_secret(hop.name) {
      before.saved_table() is some(was) and hop_table.hop_named(was.slots, hop.name) is not none
    }
  }
}
