// Runs the real server on a table whose hash key the test has chosen.
import server/rules
import server/saved_state
import server/scenarios
import ./clients { admin_settings }
import ./flows { HashKey }
import ./hop_table { BucketCount }
import ./main
import ./state { database }

// Saves the key as an earlier start would have, unless that's done already, and then serves.
fn serve_with(key: HashKey, bucket_count: BucketCount) -> u8 {
  with saved_state.Store = database.open() {
    if not database.state().is_set_up() {
      database.change(rules.no_caller(), (state, _) => state.set_up(bucket_count, key))
    }
  }

  main.main()
}

pub fn with_key(key: HashKey, bucket_count: BucketCount, scene: fn()) {
  scenarios.run(() => serve_with(key, bucket_count), settings: admin_settings, scene)
}
