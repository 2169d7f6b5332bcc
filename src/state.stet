// The stored data, and the rules that it follows. Each change is synced to disk before its response
// is sent.
import server/saved_state { Tx }
import server/store

pub const max_buckets = 65_536

pub type BucketCount = Int where 1 <= it <= max_buckets

// The service has one bucket table, so each of the store's tables has one row, under this key.
const only_row = 0

pub type State { layout: store.Table<Int, BucketCount> = store.Table() }
pub State is store.Tables

pub const database = saved_state.Database<State>.new()

pub fn State.is_set_up(self) -> Bool { @layout.has(only_row) }

pub fn State.set_up(edit self, bucket_count: BucketCount) { @layout.insert(only_row, bucket_count) }

pub fn State.bucket_count(self) -> BucketCount {
  @layout.get(only_row) else panic("main saves the layout before it serves")
}

pub State is saved_state.Stored {
  keeps_members = true

  fn rules(before: State, after: State, edit tx: Tx) {
    State { layout } = after  // A new table won't compile until it's listed here.

    tx.guard_rule("the layout never changes", layout.all_old_rows(before.layout, _ => false))
  }
}
