// The stored data, and the rules that it follows. Each change is synced to disk before its response
// is sent.
part open_connections/carried, open_connections/proofs, saves, secrecy

import server/saved_state { Tx }
import server/store
import ./flows { Flow, HashKey }
import ./hop_table { BucketCount, Change, HopTable, Route }
import ./moves { Move }

// The service has one bucket table, so each of the store's tables has one row, under this key.
const only_row = 0

// Changes are numbered from 1, so a reader can tell whether they've missed one. `carried` is
// explained in open_connections/carried.stet.
pub data ChangeRecord {
  number: Int,
  made_at: Moment,
  change: Change,
  moves: List<Move>,
  carried: Carried? = none,
}

pub type State {
  hash_key: store.Table<Int, HashKey> = store.Table(),
  hop_table: store.Table<Int, HopTable> = store.Table(),
  change_record: store.Table<Int, ChangeRecord> = store.Table(),
}

pub State is store.Tables

pub const database = saved_state.Database<State>.new()

// The saved rows, for claims.
pub spec fn State.saved_key(self) -> HashKey? { @hash_key.row(only_row) }

pub spec fn State.saved_table(self) -> HopTable? { @hop_table.row(only_row) }

pub spec fn State.saved_record(self) -> ChangeRecord? { @change_record.row(only_row) }

pub fn State.is_set_up(self) -> Bool { @hop_table.has(only_row) }

pub fn State.set_up(edit self, bucket_count: BucketCount, key: HashKey) {
  @hash_key.insert(only_row, key)
  @hop_table.insert(only_row, HopTable.new(bucket_count))
}

fn not_set_up() -> never { panic("main sets the state up before it serves") }

// Returns a copy of the table.
pub fn State.current_table(self) -> HopTable { @hop_table.get(only_row) else not_set_up() }

// Returns where a flow goes, or none if no hop has been added yet. `open` is `@open_table()`, and
// `since` is the last change's number when the flow's connection opened. It copies no table.
pub fn State.route(self, open: HopTable, flow: Flow, since: Int?) -> Route? {
  claim @saved_key() is some(secret)
    and if since is some(opened) and opened < @carried_through() {
      result == open.route(secret, flow)
    } else {
      @saved_table() is some(saved) and result == saved.route(secret, flow)
    }

  key = @hash_key.get(only_row) else not_set_up()
  if since is some(number) and number < @carried_through() { return open.route(key, flow) }
  @hop_table.read(only_row, current => current.route(key, flow)) else not_set_up()
}

pub fn State.last_change(self) -> ChangeRecord? { @change_record.get(only_row) }

// Returns 0 if there has been no change yet.
pub fn State.last_change_number(self) -> Int {
  @change_record.read(only_row, record => record.number) else 0
}

// Fails with a Refusal if the change can't be made. One that alters nothing isn't recorded, so a
// repeated request doesn't hide the moves of the first.
pub fn State.apply(edit self, change: Change, now: Moment) {
  claim (old self).saved_table() is some(was)
    and if was.after(change) returns expected {
      succeeds and @saved_table() == some(expected)
    } else {
      fails
    }

  before = @current_table()
  after = before.after(change)
  proof hop_table.new_hops_were_added(before, after, change)
  if after == before { return }

  moved = moves.between(before, after)
  record = ChangeRecord {
    number: @last_change_number() + 1,
    made_at: now,
    change,
    moves: moved,
    carried: if moved.is_empty() { some(@carried_on_to(after)) } else { none },
  }

  @change_record.put(only_row, record)
  @hop_table.put(only_row, after)
}

pub State is saved_state.Stored {
  keeps_members = true

  fn rules(before: State, after: State, edit tx: Tx) {
    // A new table won't compile until it's listed here.
    State { hash_key, hop_table, change_record: _ } = after

    same_key = hash_key.all_old_rows(before.hash_key, _ => false)
    kept_same_key = tx.keeps_rule("the hash key never changes", same_key)
    proved require kept_same_key

    same_size = hop_table.all_changes(before.hop_table, (_, was, now) => {
      was is none or was?.bucket_count() == now?.bucket_count()
    })

    kept_same_size = tx.keeps_rule("the number of buckets never changes", same_size)
    proved require kept_same_size

    is_recorded = hop_table.all_old_rows(before.hop_table, _ => {
      after.last_change_number() == before.last_change_number() + 1
    })

    kept_is_recorded = tx.keeps_rule("each change to the table is recorded", is_recorded)
    proved require kept_is_recorded

    // These are proved and never run, since they would repeat the work of each change.
    if not tx.skips_proof {
      proved require after.follows(before)
      proved require after.keeps_paths(before)
      proved require after.adds_no_secret(before)
    }
  }
}
