// Compares what operators are told with what routers really get. The claims stop at the functions
// that the routes call, so this covers the way there and back.
import time
import server/scenarios { Reply, TestClient, kill, start, wait }
import ./clients {
  add_hop, hops_in, look_up, moves_in, new_operator, new_router, preview, send_batch,
}
import ./flows { sample_key }
import ./servers { with_key }
import ./steps { EditStep, Step, words_of }

with scenarios

const bucket_count = 7

data Turn { step: Step, then_crash: Bool }
type Turns = List<Turn> where it.size <= 10

// Returns, for each bucket, the source port of a flow that's hashed to it.
fn port_of_each_bucket(router: TestClient) -> List<Int> {
  var ports = Map<Int, Int>(), port = 0
  while ports.size < bucket_count {
    ports[look_up(router, port).int_at("bucket")] = port
    port += 1
  }

  List.filled_by(bucket_count, bucket => ports[bucket])
}

fn check_counts(listing: Reply, owners: [Text]) {
  hops = hops_in(listing)
  total = hops.sum(hop => if hop.is_drained { 0 } else { hop.weight })
  expect hops.sum(hop => hop.buckets) == bucket_count
  expect hops.all(hop => hop.buckets == owners.count(owner => owner == hop.name))
  expect hops.all(hop => not hop.is_drained or hop.buckets == 0)
  is_balanced = hops.all(
    hop => hop.is_drained or (hop.buckets * total - bucket_count * hop.weight).abs() < total
  )
  expect listing.json_at("is_balanced") == "{is_balanced}"
}

fn check_moves(change: Reply, step: Step, before: [Text], after: [Text]) {
  expect change.text_at("action") == step.action.name
  if step.action is not :rebalance { expect change.text_at("hop") == step.hop.name }
  for move in moves_in(change) {
    if step.action is :remove | :drain { expect move.from == step.hop.name }
    if step.action is :add | :resume { expect move.to == step.hop.name }
  }

  check_moves_lead(change, before, after)
}

fn check_moves_lead(change: Reply, before: [Text], after: [Text]) {
  var followed = copy before, count = 0
  for move in moves_in(change) {
    for bucket in move.buckets {
      expect move.from == followed[bucket] and move.from != move.to
      followed[bucket] = move.to
      count += 1
    }
  }

  expect followed == after and change.int_at("buckets_moved") == count
}

// The hop that each bucket's lookups should get, for each `since` from 0 to the last change's
// number.
data OpenFlows { by_since: List<List<Text>> }

// `before` and `after` have each bucket's hop, on either side of the change that `listing` shows.
fn OpenFlows.follow(edit self, listing: Reply, before: [Text], after: [Text]) {
  active = active_weights(listing)
  for edit hops in @by_since {
    if before != after { hops = copy before }
    for bucket, present in after {
      if not active.has(hops[bucket]) { hops[bucket] = present }
    }
  }

  @by_since.push(copy after)
}

fn OpenFlows.check(self, router: TestClient, ports: [Int]) {
  for since, hops in @by_since {
    for bucket, port in ports {
      reply = look_up(router, port, since)
      expect reply.int_at("bucket") == bucket and reply.text_at("hop") == hops[bucket]
      expect reply.int_at("last_change") == @by_since.size - 1
    }
  }
}

fn check_turns(turns: [Turn]) {
  with_key(sample_key, bucket_count, () => {
    (operator, router) = (new_operator(), new_router())
    for name in ["a", "b"] { _ = add_hop(operator, name) }
    ports = port_of_each_bucket(router)
    var owners = ports.map(port => look_up(router, port).text_at("hop")), number = 2
    only_a = List.filled(bucket_count, Text("a"))
    var open = OpenFlows { by_since: [only_a, only_a, owners] }
    for Turn { step, then_crash } in turns {
      wait(1m)
      earlier = operator.get("/last-change").body
      sent_at = Moment.from_ms(Clock.now().ms())  // A change's time is in whole milliseconds.
      reply = step.send(operator)
      expect reply.status() is 200 | 201 | 404 | 409
      if then_crash {
        kill()
        start([])
      }

      now = ports.map(port => look_up(router, port).text_at("hop"))
      (listing, change) = (operator.get("/hops"), operator.get("/last-change"))
      check_counts(listing, now)
      if reply.status() < 400 { expect reply.body == listing.body }
      if change.body == earlier {
        expect now == owners
      } else {
        number += 1
        expect reply.status() < 400
        expect time.parse(change.text_at("made_at")) is some(at) and sent_at <= at < sent_at + 1s
        check_moves(change, step, owners, now)
        open.follow(listing, owners, now)
      }

      expect change.int_at("number") == number and listing.int_at("last_change") == number
      expect look_up(router, 0).int_at("last_change") == number
      open.check(router, ports)
      owners = now
    }
  })
}

test "the counts and moves that operators read match the routers' lookups" (turns: Turns) {
  set_time_limit(120s)
  check_turns(turns)
}

type Batch = List<EditStep> where 1 <= it.size <= 3
type Batches = List<Batch> where it.size <= 8

fn active_weights(listing: Reply) -> Map<Text, Int> {
  Map.of(hops_in(listing).filter(hop => not hop.is_drained), hop => (hop.name, hop.weight))
}

fn check_stayers(was: Map<Text, Int>, now: Map<Text, Int>, before: [Text], after: [Text]) {
  if was.any((name, weight) => now.has(name) and now[name] != weight) { return }
  for bucket, from in before {
    expect after[bucket] == from or not now.has(from) or not was.has(after[bucket])
  }
}

test "a batch moves the flows that its preview showed, and none between hops that stay" (
  batches: Batches,
) {
  set_time_limit(120s)
  with_key(sample_key, bucket_count, () => {
    (operator, router) = (new_operator(), new_router())
    var earlier = send_batch(operator, "add a, add b, add c")
    ports = port_of_each_bucket(router)
    var owners = ports.map(port => look_up(router, port).text_at("hop"))
    var open = OpenFlows { by_since: [owners, owners] }
    for batch in batches {
      edits = words_of(batch)
      shown = preview(operator, edits)
      reply = send_batch(operator, edits, earlier.int_at("last_change"))
      now = ports.map(port => look_up(router, port).text_at("hop"))
      if reply.status() != 200 {
        expect reply.status() is 404 | 409 and reply.text_at("error") != "table_changed"
        expect shown.body == reply.body and now == owners
        continue
      }

      check_counts(reply, now)
      check_moves_lead(shown, owners, now)
      check_stayers(active_weights(earlier), active_weights(reply), owners, now)
      expect shown.json_at("hops") == reply.json_at("hops")
      is_new = reply.json_at("hops") != earlier.json_at("hops")
      expect reply.int_at("last_change") == shown.int_at("last_change") + Int(is_new)
      if is_new {
        expect operator.get("/last-change").json_at("moves") == shown.json_at("moves")
        open.follow(reply, owners, now)
      }

      open.check(router, ports)
      (earlier, owners) = (reply, now)
    }
  })
}
