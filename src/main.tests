// These tests run the real server on a simulated network, disk and clock.
import server/scenarios { anonymous, checkpoint, kill, start }

with scenarios

fn with_server(scene: fn()) { scenarios.run(main, settings: ["BUCKETS=12"], scene) }

test "a table has 65,536 buckets unless the first start says otherwise" {
  scenarios.run(main, () => {
    expect anonymous().get("/hops").int_at("bucket_count") == 65_536
  })
}

test "the number of buckets is fixed at the first start" {
  with_server(() => {
    kill()
    since = checkpoint()
    start(["BUCKETS=13"])
    expect since.exit_codes() == [2]
    expect since.was_logged("the saved table has 12 buckets")

    start(["BUCKETS="])
    expect anonymous().get("/hops").int_at("bucket_count") == 12
  })
}
