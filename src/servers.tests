// Ways to run the real server, on a simulated network, disk and clock.
import server/rules
import server/saved_state
import server/scenarios { TestClient }
import ./clients { add_hop, admin_settings, new_operator }
import ./flows { HashKey, sample_key }
import ./hop_table { BucketCount, Change }
import ./main
import ./state { database }

// Runs a server that starts on an empty disk, and so makes its own hash key.
pub fn with_server(bucket_count: BucketCount, scene: fn()) {
  scenarios.run(main.main, settings: admin_settings + ["BUCKETS={bucket_count}"], scene)
}

// Saves the key and the changes as an earlier start would have, unless that's done already, and
// then serves.
fn serve_with(key: HashKey, bucket_count: BucketCount, changes: [Change]) -> u8 {
  with saved_state.Store = database.open() {
    if not database.state().is_set_up() {
      database.change(rules.no_caller(), (state, _) => state.set_up(bucket_count, key))
      for change in changes {
        database.change(rules.no_caller(), (state, tx) => state.apply(change, tx.now))
      }
    }
  }

  main.main()
}

// Runs a server whose hash key the test has chosen.
pub fn with_key(key: HashKey, bucket_count: BucketCount, scene: fn()) {
  with_saved_changes(key, bucket_count, [], scene)
}

// The changes don't go through a route, so they can be ones that only an earlier release took.
pub fn with_saved_changes(key: HashKey, bucket_count: BucketCount, changes: [Change], scene: fn()) {
  scenarios.run(() => serve_with(key, bucket_count, changes), settings: admin_settings, scene)
}

// Runs a server whose 65,536 buckets are shared by the hops h1 to h8, after 8 changes, and passes
// on an operator.
pub fn with_eight_hops(scene: fn(TestClient)) {
  with_key(sample_key, 65_536, () => {
    operator = new_operator()
    for i in 1..=8 { _ = add_hop(operator, "h{i}") }
    scene(operator)
  })
}
