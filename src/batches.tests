// Compares batches with a slow model, which goes by names and tries every table.
import random
import ./hop_table { max_hops, Change, Edit, Hop, HopTable, Refusal }

type Hops = Map<Text, Hop>

fn hops_of(made: HopTable) -> Hops { Map.of(made.holdings(), ((hop, _)) => (Text(hop.name), hop)) }

fn owners_of(made: HopTable) -> List<Text> {
  List.filled_by(made.bucket_count(), bucket => Text(made.hop_of(bucket) else "-"))
}

// Returns 0 for a hop that isn't active.
fn weight_in(hops: Hops, name: Str) -> Int {
  if hops.get(name) is some(hop) and not hop.is_drained { hop.weight } else { 0 }
}

fn hops_after(before: Hops, edits: [Edit]) -> Hops {
  var hops = copy before
  for index, step in edits {
    match step {
      :add(name, _) => if hops.has(name) { fail Refusal.bad_edit(index + 1, :name_taken) }
      :remove(name) | :drain(name) | :resume(name) | :set_weight(name, _) => if not hops.has(name) {
        fail Refusal.bad_edit(index + 1, :no_such_hop)
      }
    }

    match step {
      :add(name, weight) => hops[name] = Hop { name, weight }
      :remove(name) => hops.retain((other, _) => other != name)
      :drain(name) => hops[name].is_drained = true
      :resume(name) => hops[name].is_drained = false
      :set_weight(name, weight) => hops[name].weight = weight
    }
  }

  if hops.all((_, hop) => hop.is_drained) { fail Refusal.no_active_hop }
  hops
}

// The hops before and after a batch, and the buckets' hops before it.
data Model { was: Hops, now: Hops, owners: List<Text> }

fn Model.stays(self, name: Str) -> Bool { weight_in(@was, name) > 0 and weight_in(@now, name) > 0 }

fn Model.allows(self, after: [Text]) -> Bool {
  if @now.any((name, hop) => @stays(name) and @was[name].weight != hop.weight) { return true }
  for bucket, from in @owners {
    if after[bucket] != from and @stays(from) and @stays(after[bucket]) { return false }
  }

  true
}

// Returns how many buckets a hop holds beyond its share, which is negative if it's short.
fn Model.excess(self, after: [Text], name: Str) -> F64 {
  total = @now.keys().sum(each => weight_in(@now, each))
  F64(after.count(owner => owner == name)) - F64(after.size * weight_in(@now, name)) / F64(total)
}

fn Model.is_balanced(self, after: [Text]) -> Bool {
  @now.all((name, _) => @excess(after, name).abs() < 1.0)
}

// Returns how many buckets move, and how many the hops that are as they were gain and lose.
fn Model.cost(self, after: [Text]) -> (Int, Int) {
  var moved = 0, felt = 0
  for bucket, from in @owners {
    if after[bucket] == from { continue }
    moved += 1
    felt += [from, after[bucket]].count(name => @was.has(name) and @was.get(name) == @now.get(name))
  }

  (moved, felt)
}

// Returns every way to give the buckets to active hops.
fn Model.all_tables(self) -> List<List<Text>> {
  active = @now.keys().filter(name => weight_in(@now, name) > 0)
  var tables: List<List<Text>> = [[]]
  for _ in @owners {
    tables = tables.flat_map(start => active.map(name => start + [name]))
  }

  tables
}

// Checks the rules that hold whether or not the table can be balanced.
fn Model.check_paths(self, made: HopTable) {
  after = owners_of(made)
  expect hops_of(made) == @now and @allows(after) and made.is_balanced() == @is_balanced(after)
  for bucket, to in after {
    expect weight_in(@now, to) > 0
    from = @owners[bucket]
    if from != to {
      expect @excess(after, to) < 1.0 and @excess(after, from) > -1.0
    }
  }

  for name, _ in @now {
    if not @stays(name) { expect @excess(after, name).abs() < 1.0 }
  }
}

fn Model.check_cost(self, after: [Text]) {
  balanced = @all_tables().filter(other => @is_balanced(other))
  expect balanced.all(other => @cost(after).0 <= @cost(other).0)
  if balanced.filter(other => @allows(other)).map(other => @cost(other)).min() is some(least) {
    expect @is_balanced(after) and @cost(after) == least
  }
}

// Returns edits that mostly make sense, to hops with one of `name_count` names.
fn random_edits(edit rng: random.Rng, hops: Hops, name_count: Int) -> List<Edit> {
  var names = Set.of(hops.keys()), edits = List<Edit>()
  for _ in 0..1 + rng.below(name_count) {
    (name, weight) = ("h{rng.below(name_count)}", [1, 1, 2, 3, 9, 20][rng.below(6)])
    if names.has(name) == (rng.below(50) == 0) {
      names.add(name)
      edits.push(:add(name, weight))
      continue
    }

    choices: List<Edit> = [
      :remove(name),
      :drain(name),
      :resume(name),
      :resume(name),
      :set_weight(name, weight),
    ]

    step = choices[rng.below(choices.size)]
    if step is :remove(_) { names.swap_remove(name) }
    edits.push(step)
  }

  edits
}

// Makes random batches one after another, and passes on each that's accepted, with its model and
// the tables before and after.
fn each_batch(bucket_count: Int, name_count: Int, check: fn(Model, [Edit], HopTable, HopTable)) {
  var rng = random.new(u64(bucket_count)), current = HopTable.new(bucket_count)
  for _ in 0..1_500 {
    was = hops_of(current)
    edits = random_edits(edit rng, was, name_count)
    now = hops_after(was, edits) catch expected {
      expect current.after(:batch(edits)) fails refusal and refusal == expected
      continue
    }

    next = current.after(:batch(edits))
    check(Model { was, now, owners: owners_of(current) }, edits, current, next)
    current = next
  }
}

test "a batch balances a small table if it may, at the least cost" {
  each_batch(each(1..=5), 6, (model, _, before, after) => {
    model.check_paths(after)
    if model.was == model.now { expect after == before } else { model.check_cost(owners_of(after)) }
  })
}

test "where a batch can't balance the table, paths come first" {
  var unbalanced = 0
  each_batch(each(8, 16, 30), 16, (model, _, _, after) => {
    model.check_paths(after)
    if not after.is_balanced() { unbalanced += 1 }
  })

  expect unbalanced > 0
}

// Returns other edits with the same effect, which remove every hop, and add the ones that are
// wanted in the opposite order of their names.
fn from_scratch(model: Model) -> List<Edit> {
  var edits = model.was.values().map(hop => Edit.remove(hop.name))
  for hop in reverse model.now.values().sorted_by(hop => hop.name[..]) {
    edits.push(:add(hop.name, hop.weight))
    if hop.is_drained { edits.push(:drain(hop.name)) }
  }

  edits
}

test "only a batch's net effect counts" {
  each_batch(each(7, 30), 8, (model, _, before, after) => {
    expect before.after(:batch(from_scratch(model))) == after
  })
}

test "a batch of one edit moves the same buckets as that edit's own change" {
  each_batch(each(7, 30), 8, (_, edits, before, after) => {
    [only] = edits else return
    change: Change = match only {
      :add(name, weight) => :add(name, weight)
      :remove(name) => :remove(name)
      :drain(name) => :drain(name)
      :resume(name) => :resume(name)
      :set_weight(name, weight) => :set_weight(name, weight)
    }

    expect before.after(change) == after
  })
}

test "a full table is full at each edit of a batch" {
  full = HopTable.new(4).after(:batch(List.filled_by(max_hops, i => Edit.add("h{i}", 1))))
  expect full.after(:batch([:add("x", 1), :remove("h7")])) fails :bad_edit(1, :too_many_hops)
  expect full.after(:batch([:add("h7", 1)])) fails :bad_edit(1, :name_taken)
  expect full.after(:batch([:drain("h7"), :add("x", 1)])) fails :bad_edit(2, :too_many_hops)
  expect full.after(:batch([:remove("h7"), :add("x", 1)])).holdings().size == max_hops
}

expect HopTable.new(4).after(:batch([:add("a", 1), :remove("a")])) fails :no_active_hop
