// Keys and sessions that are sent as hops' names, on the real server.
import server/scenarios { checkpoint, wait }
import ./clients {
  add_hop, admin, create_key, holder_of, holdings, log_in, look_up, new_operator, preview,
  send_batch,
}
import ./flows { sample_key }
import ./servers { with_key, with_saved_changes }

with scenarios

test "a key or a session is refused as a new hop's name, and isn't logged" {
  with_key(sample_key, 12, () => {
    (created, since) = (create_key(admin(), "operator"), checkpoint())
    (operator, router_key) = (holder_of(created), create_key(admin(), "router").text_at("key"))
    before = add_hop(operator, "a").body
    (operator_key, session) = (created.text_at("key"), log_in().text_at("token"))
    for name in [copy operator_key, copy session, "edge-" + router_key] {
      expect add_hop(operator, name).status() == 400

      // This comes before the refusal for a stale `if_last_change`.
      for seen in [none, some(0)] {
        expect send_batch(operator, "add {name}, remove {name}", seen).status() == 400
        expect preview(operator, "add {name}, remove {name}", seen).status() == 400
      }
    }

    wait(1m)  // Refusals are logged in batches.
    for secret in [operator_key, session, router_key] { expect not since.was_logged(secret) }
    expect operator.get("/hops").body == before
    expect add_hop(operator, "key_west").status() == 201
  })
}

const old_name = "edge-key_0123456789abcdef0123456789abcdef"

test "a hop that already has such a name works as any other, but the log leaves its name out" {
  with_saved_changes(sample_key, 12, [:add(old_name, 1)], () => {
    (operator, since) = (new_operator(), checkpoint())
    expect look_up(operator, 1).text_at("hop") == old_name
    expect holdings(add_hop(operator, "a")) == "a=6 {old_name}=6"
    expect operator.put("/hops/{old_name}/weight", `{"weight":2}`).status() == 200
    expect operator.post("/hops/{old_name}/drain", "").status() == 200
    expect operator.post("/hops/{old_name}/resume", "").status() == 200
    edits = "drain {old_name}, set_weight {old_name} 3, resume {old_name}"
    expect holdings(preview(operator, edits)) == "a=3 {old_name}=9"
    expect holdings(send_batch(operator, edits)) == "a=3 {old_name}=9"
    removed = if each(true, false) {
      operator.delete("/hops/{old_name}")
    } else {
      send_batch(operator, "remove {old_name}")
    }

    expect holdings(removed) == "a=12"
    expect not since.was_logged("0123456789abcdef") and not since.was_logged("edge-")
    expect since.log_lines().count(line => line.contains(" (hidden) by key:")) == 7
  })
}
