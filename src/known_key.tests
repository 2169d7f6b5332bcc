// Runs the real server on a table whose hash key the test has chosen.
import server/rules
import server/saved_state
import server/scenarios
import ./clients { admin_settings }
import ./flows { HashKey }
import ./hop_table { BucketCount, Change }
import ./main
import ./state { database }

// Saves the key and the changes as an earlier start would have, unless that's done already, and
// then serves.
fn serve_with(key: HashKey, bucket_count: BucketCount, changes: [Change]) -> u8 {
  with saved_state.Store = database.open() {
    if not database.state().is_set_up() {
      database.change(rules.no_caller(), (state, _) => state.set_up(bucket_count, key))
      for change in changes {
        database.change(rules.no_caller(), (state, tx) => state.apply(change, tx.now))
      }
    }
  }

  main.main()
}

pub fn with_key(key: HashKey, bucket_count: BucketCount, scene: fn()) {
  with_saved_changes(key, bucket_count, [], scene)
}

// The changes don't go through a route, so they can be ones that only an earlier release took.
pub fn with_saved_changes(key: HashKey, bucket_count: BucketCount, changes: [Change], scene: fn()) {
  scenarios.run(() => serve_with(key, bucket_count, changes), settings: admin_settings, scene)
}
