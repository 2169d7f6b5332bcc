import codec
import random
import sha256

fn table_after(bucket_count: BucketCount, changes: [Change]) -> HopTable {
  var made = HopTable.new(bucket_count)
  for change in changes { made = made.after(change) }
  made
}

// Writes the hop of each bucket, or "-" for none.
pub fn picture(made: HopTable) -> Text {
  List.filled_by(made.bucket_count(), bucket => Text(made.hop_of(bucket) else "-")).join("")
}

const three_hops: List<Change> = [:add("a", 1), :add("b", 1), :add("c", 1)]

fn picture_after(changes: [Change]) -> Text { picture(table_after(6, three_hops + changes)) }

expect picture(table_after(6, [])) == "------"
expect picture(table_after(6, [:add("a", 1)])) == "aaaaaa"
expect picture_after([]) == "cbbcaa"
expect picture_after([:remove("b")]) == "caccaa"
expect picture_after([:drain("b")]) == "caccaa"
expect picture_after([:drain("b"), :resume("b")]) == "bbccaa"
expect picture_after([:drain("b"), :remove("b"), :add("d", 1)]) == "ddccaa"
expect picture_after([:set_weight("a", 4)]) == "aabcaa"

expect picture_after([:add("a", 2)]) fails :bad_edit(1, :name_taken)
expect picture_after([:remove("a"), :drain("a")]) fails :bad_edit(1, :no_such_hop)
expect picture_after([:drain("a"), :drain("b"), :drain("c")]) fails :no_active_hop
expect picture_after([:drain("a"), :drain("b"), :remove("c")]) fails :no_active_hop
expect table_after(6, [:rebalance]) fails :no_active_hop

expect ["edge-1", "10.0.0.1", "::1", "a".repeat(64)[..]].all(name => is_hop_name(name))
expect not ["", "..", "a/b", "a b", "é", "a".repeat(65)[..]].any(name => is_hop_name(name))

test "a full table takes another hop only once one is removed" {
  full = table_after(4, List.filled_by(max_hops, i => Change.add("hop-{i}", 1)))
  expect full.after(:add("extra", 1)) fails :bad_edit(1, :too_many_hops)
  expect full.after(:remove("hop-7")).after(:add("extra", 1)).holdings().size == max_hops
}

test "only a new weight or a rebalance moves a bystander's buckets" {
  var made = table_after(8, [:add("big", 8)])
  for i in 0..8 { made = made.after(:add("small-{i}", 1)) }
  before = picture(made)
  for (hop, count) in made.holdings() {
    if count == 0 { made = made.after(:remove(hop.name)) }
  }

  expect picture(made) == before and not made.is_balanced()
  expect picture(made.after(:set_weight("big", 8))) == before
  expect picture(made.after(:resume("big"))) == before
  expect made.after(:set_weight("big", 9)).is_balanced()
  expect made.after(:rebalance).is_balanced()
}

test "a hop whose weight is lowered gives up its own bucket before a bystander does" {
  before = table_after(6, [:add("c", 1), :add("a", 9), :add("b", 7)])
  expect picture(before) == "bbaaac"

  // The shares are now 2.57 for a, 3 for b and 0.43 for c, so b needs a bucket from either.
  expect picture(before.after(:set_weight("a", 6))) == "bbbaac"
}

// Returns how many buckets differ, and how many of those go neither from nor to the hop in slot 0.
fn cost_of(before: HopTable, after: HopTable) -> (Int, Int) {
  moves = List
    .filled_by(before.bucket_count(), i => (before.owners[i], after.owners[i]))
    .filter(((from, to)) => from != to)
  (moves.size, moves.count(((from, to)) => from != 0 and to != 0))
}

// Returns every table in which three hops with these weights share four buckets.
fn all_tables(a: Weight, b: Weight, c: Weight) -> List<HopTable> {
  List.filled_by(3.pow(4), number => HopTable {
    slots: [
      Hop { name: "a", weight: a },
      Hop { name: "b", weight: b },
      Hop { name: "c", weight: c },
    ],
    owners: List.filled_by(4, bucket => number / 3.pow(bucket) % 3),
  })
}

test "a new weight moves no more buckets between other hops than it has to" {
  (weight, b, c) = (each(1..7), each(1..7), each(1..7))
  balanced = all_tables(weight, b, c).filter(made => made.is_balanced())
  for before in all_tables(7, b, c) {
    least = balanced.map(made => cost_of(before, made)).min()
    expect cost_of(before, before.after(:set_weight("a", weight))) == least
  }
}

// Returns how many buckets each hop holds beyond its exact share, which is negative if it's short.
fn HopTable.excesses(self) -> Map<Text, F64> {
  active = @holdings().filter(((hop, _)) => not hop.is_drained)
  total = active.sum(((hop, _)) => Int(hop.weight))
  Map.of(active, ((hop, count)) => {
    (Text(hop.name), F64(count) - F64(@bucket_count() * hop.weight) / F64(total))
  })
}

test "among very uneven hops, a joiner gets its share and the others stay near theirs" {
  weights: [Weight; 3] = [1, 10, 100]
  var made = table_after(512, List.filled_by(32, i => Change.add("{i}", weights[i % 3])))
  var rng = random.new(1), unbalanced_joins = 0
  for _ in 0..2_000 {
    (hop, _) = made.holdings()[rng.below(32)]
    was_balanced = made.is_balanced()
    made = made.after(if hop.is_drained { :resume(hop.name) } else { :drain(hop.name) })
    if was_balanced {
      expect made.excesses().all((_, excess) => excess.abs() < 2.0)
    }

    if hop.is_drained {
      expect made.excesses()[hop.name].abs() < 1.0
      if not made.is_balanced() { unbalanced_joins += 1 }
    }
  }

  expect unbalanced_joins > 0
}

// With few names, generated steps often meet the same hop.
type Letter = a | b | c | d | e
type Action = add | remove | drain | resume | set_weight | rebalance
type FewBuckets = Int where 1 <= it <= 40

fn change_for(action: Action, name: HopName, weight: Weight) -> Change {
  match action {
    :add => :add(name, weight)
    :remove => :remove(name)
    :drain => :drain(name)
    :resume => :resume(name)
    :set_weight => :set_weight(name, weight)
    :rebalance => :rebalance
  }
}

// A model of the hops, which knows nothing of slots. Returns none if the change should be refused.
fn hops_after(before: Map<Text, Hop>, change: Change) -> Map<Text, Hop>? {
  var hops = copy before
  match change {
    :add(name, weight) => {
      if hops.has(name) { return none }
      hops[name] = Hop { name, weight }
    }
    :remove(name) => _ = try hops.swap_remove(name)
    :drain(name) => hops[name] = Hop { ..try before.get(name), is_drained: true }
    :resume(name) => hops[name] = Hop { ..try before.get(name), is_drained: false }
    :set_weight(name, weight) => hops[name] = Hop { ..try before.get(name), weight }
    :rebalance => {}
    :batch(_) => panic("src/batches.tests has the model of a batch")
  }

  if hops.all((_, hop) => hop.is_drained) { none } else { hops }
}

test "any series of changes follows the rules" (
  bucket_count: FewBuckets,
  steps: List<(Action, Letter, Weight)>,
) {
  var current = table_after(bucket_count, three_hops)
  var hops = Map.of(current.holdings(), ((hop, _)) => (Text(hop.name), hop))
  for (action, letter, weight) in steps {
    change = change_for(action, letter.name, weight)
    hops = hops_after(hops, change) else {
      expect current.after(change) fails _
      continue
    }

    next = current.after(change)
    (was, now) = (picture(current), picture(next))
    expect now.size == bucket_count and next.holdings().size == hops.size
    for bucket in 0..bucket_count {
      expect hops.get(now[bucket..bucket + 1])?.is_drained == false
      if now[bucket] == was[bucket] { continue }
      if action is :remove | :drain { expect was[bucket] == letter.name[0] }
      if action is :add | :resume { expect now[bucket] == letter.name[0] }
    }

    total = hops.values().sum(hop => if hop.is_drained { 0 } else { hop.weight })
    var all_near = true
    for (hop, count) in next.holdings() {
      expect hops.get(hop.name) == hop and count == now.count(hop.name)
      share = F64(bucket_count * hop.weight) / F64(total)
      if not hop.is_drained and (F64(count) - share).abs() >= 1.0 { all_near = false }
    }

    expect next.is_balanced() == all_near
    if action is :rebalance { expect all_near }
    current = next
  }
}

// The digest was taken from the release before batches. A later one has to choose the very same
// buckets, even where hops tie or the table can't be balanced.
test "a change to one hop moves the buckets that it always has" {
  names = "abcdefghijkl"
  var rng = random.new(7), pictures = ""
  for bucket_count in 1..=40 {
    var current = HopTable.new(bucket_count)
    for _ in 0..500 {
      (at, weight) = (rng.below(names.size), 1 + rng.below([1, 3, 30][bucket_count % 3]))
      change = change_for(Action.all[rng.below(Action.all.size)], names[at..at + 1], weight)
      current = current.after(change) catch _ { continue }
      pictures.add(picture(current))
    }
  }

  expect codec.hex(sha256.sha256(pictures))
    == "8ac415bbc5633719eb6b0158d42dc2f3e203115edeff3140954905e9382a6763"
}

test "a name may hold a secret just if key_ or s_ comes right before 32 hexadecimal digits" {
  (start, end) = (each("", "edge-", "key_", "s_1"), each("", "0", "g", "-key_west"))
  digits = "0123456789abcdefABCDEF0123456789"
  for prefix in ["key_", "s_"] {
    expect may_hold_secret("{start}{prefix}{digits}{end}")
    expect not may_hold_secret("{start}{prefix}{digits[1..]}")
    for at in 0..32 {
      expect not may_hold_secret("{start}{prefix}{digits[..at]}g{digits[at + 1..]}{end}")
    }
  }

  for other in ["x", "x_", "key", "key-", "ey_", "KEY_", "S_", "key__"] {
    expect not may_hold_secret("{start}{other}{digits}{end}")
  }
}
