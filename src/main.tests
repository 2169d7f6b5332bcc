// The real server's settings, and a search of all its routes.
import server/access_test { Customer }
import server/request_search
import server/scenarios { checkpoint, kill, start }
import ./clients { add_hop, admin, admin_settings, look_up, new_operator, new_router }
import ./servers { with_server }

with scenarios

test "a table has 65,536 buckets unless the first start says otherwise" {
  scenarios.run(main, settings: admin_settings, () => {
    expect new_operator().get("/hops").int_at("bucket_count") == 65_536
  })
}

test "the number of buckets is fixed at the first start" {
  with_server(12, () => {
    kill()
    since = checkpoint()
    start(["BUCKETS=13"])
    expect since.exit_codes() == [2]
    expect since.was_logged("the saved table has 12 buckets")

    start(["BUCKETS="])
    expect new_operator().get("/hops").int_at("bucket_count") == 12
  })
}

fn set_up_network(name: Str) -> Customer {
  (operator, router) = (new_operator(), new_router())
  for hop in ["{name}-1", "{name}-2"] { _ = add_hop(operator, hop) }
  _ = look_up(router, 1)
  Customer { people: [operator, router, admin()] }
}

// This sends thousands of generated requests, and fails if one breaks a rule in state.stet, causes
// a panic or gets a 500.
test "no sequence of requests breaks a rule" (seed: request_search.Seed) {
  set_time_limit(120s)
  request_search.run(scene => with_server(12, scene), seed, set_up_network)
}
