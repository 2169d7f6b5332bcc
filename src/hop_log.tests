// What the log says of changes to the hops, on the real server.
import server/scenarios { Checkpoint, TestClient, checkpoint, wait }
import ./clients {
  add_hop, admin, batch_of, create_key, holder_of, hops_in, log_in, refusal_of, send_batch,
}
import ./flows { sample_key }
import ./servers { with_eight_hops, with_key, with_server }
import ./steps { EditStep, Letter, words_of }

with scenarios

fn hop_lines(since: Checkpoint) -> List<Text> {
  since.log_lines().filter(line => line.starts_with("hops: "))
}

// Runs a server that has the hop a, and passes on an operator and the log's name for them.
fn with_one_hop(scene: fn(TestClient, Str)) {
  with_key(sample_key, 12, () => {
    created = create_key(admin(), "operator")
    _ = add_hop(holder_of(created), "a")
    scene(holder_of(created), "key:{created.text_at("id")}")
  })
}

test "an edit's line ends with its hop's state before and after" {
  with_one_hop((operator, caller) => {
    since = checkpoint()
    _ = add_hop(operator, "h3", 5)
    _ = operator.put("/hops/h3/weight", `{"weight":9}`)
    for _ in 0..2 { _ = operator.post("/hops/h3/drain", "") }
    _ = operator.delete("/hops/h3")
    _ = send_batch(operator, "add h4 2, set_weight h4 3, drain h4")
    _ = operator.post("/hops/h4/resume", "")
    _ = operator.post("/rebalance", "")
    expect hop_lines(since) == [
      "hops: add h3 by {caller} (none -> active 5)",
      "hops: set_weight h3 by {caller} (active 5 -> active 9)",
      "hops: drain h3 by {caller} (active 9 -> drained 9)",
      "hops: drain h3 by {caller} (drained 9 -> drained 9)",
      "hops: remove h3 by {caller} (drained 9 -> none)",
      "hops: batch 1/3: add h4 by {caller} (none -> active 2)",
      "hops: batch 2/3: set_weight h4 by {caller} (active 2 -> active 3)",
      "hops: batch 3/3: drain h4 by {caller} (active 3 -> drained 3)",
      "hops: resume h4 by {caller} (drained 3 -> active 3)",
      "hops: rebalance - by {caller}",
    ]
  })
}

test "the log says which hop or key each write was about, and who made it" {
  with_server(12, () => {
    created = create_key(admin(), "operator")
    (operator, id) = (holder_of(created), created.text_at("id"))
    since = checkpoint()
    for name in ["a", "b"] { _ = add_hop(operator, name) }
    _ = operator.post("/hops/a/drain", "")
    _ = operator.post("/hops/b/drain", "")  // This is refused.
    _ = admin().delete("/keys/{id}")
    expect since.was_logged("hops: add b by key:{id}")
    expect since.was_logged("hops: drain a by key:{id}") and not since.was_logged("drain b")
    expect since.was_logged("keys: revoke {id} by {log_in().text_at("id")}")
  })
}

test "the log names a batch's edits and who asked, unless it's refused" {
  with_eight_hops(_ => {
    created = create_key(admin(), "operator")
    (operator, id, key) = (holder_of(created), created.text_at("id"), created.text_at("key"))
    since = checkpoint()
    _ = send_batch(operator, "drain h1, add n")
    expect since.was_logged("hops: batch 1/2: drain h1 by key:{id}")
    expect since.was_logged("hops: batch 2/2: add n by key:{id}")

    // A key is never taken as a name, so only a password can get as far as `name_taken`.
    password = "a-pasted-password"
    refused: List<(Text, Str)> = [
      ("drain h2, drain {key}", "404 not_found"),
      ("drain h2, {key} h3", "400 bad_request"),
      ("add {key}, add {key}", "400 bad_request"),
      ("add {password}, add {password}", "409 name_taken"),
    ]

    for (edits, refusal) in refused {
      expect refusal_of(operator, batch_of(edits)).starts_with(refusal)
    }

    wait(1m)  // Refusals are logged in batches.
    for unlogged in ["drain h2", key[..], password] { expect not since.was_logged(unlogged) }
  })
}

type Batch = List<EditStep> where 1 <= it.size <= 4
type Request = alone(EditStep) | batch(Batch)
type Requests = List<Request> where it.size <= 12

fn Request.send(self, operator: TestClient) {
  _ = match self {
    :alone(step) => step.send(operator)
    :batch(edits) => send_batch(operator, words_of(edits))
  }
}

// Returns the state of the hop with each letter's name, in the log's words.
fn states(operator: TestClient) -> Map<Text, Text> {
  var found = Map.of(Letter.all, letter => (Text(letter.name), Text("none")))
  for hop in hops_in(operator.get("/hops")) {
    found[hop.name] = "{if hop.is_drained { "drained" } else { "active" }} {hop.weight}"
  }

  found
}

// Works back through the lines, as an operator would who had nothing else to go by.
fn undone(take hops: Map<Text, Text>, lines: [Text]) -> Map<Text, Text> {
  for line in reverse lines {
    name = line.cut_text(" by ").0.cut_last(' ').1 else panic("a line names no hop")
    (was, now) = (line.cut('(').1 else "").trim_suffix(")").cut_text(" -> ")
    expect now is some(state) and hops[name] == state
    hops[name] = was
  }

  hops
}

test "the log alone leads back to the hops as they were before any request" (requests: Requests) {
  set_time_limit(120s)
  with_one_hop((operator, _) => {
    _ = add_hop(operator, "b", 2)
    for request in requests {
      (before, since) = (states(operator), checkpoint())
      request.send(operator)
      expect undone(states(operator), hop_lines(since)) == before
    }
  })
}
