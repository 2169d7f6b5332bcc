// Checks the open table against the whole tables from before and after a change.
import random
import /src/hop_table { Change, Edit, HopTable, picture }
import /src/moves

// Writes the buckets' hops before a change, after it, and for the connections that were open.
fn pictures(before: HopTable, change: Change) -> Text {
  after = before.after(change)
  open = after.for_open_connections(moves.between(before, after))
  "{picture(before)} {picture(after)} {picture(open)}"
}

fn from_three_hops(change: Change) -> Text {
  pictures(HopTable.new(6).after(:batch([:add("a", 1), :add("b", 1), :add("c", 1)])), change)
}

expect pictures(HopTable.new(6), :add("a", 1)) == "------ aaaaaa aaaaaa"
expect from_three_hops(:add("d", 3)) == "aabbcc dadbdc aabbcc"
expect from_three_hops(:set_weight("a", 4)) == "aabbcc aaabac aabbcc"
expect from_three_hops(:batch([:remove("b"), :add("b", 4)])) == "aabbcc babbbc aabbcc"

// No connection stays on a hop that left, even if another hop has taken its slot.
expect from_three_hops(:drain("b")) == "aabbcc aaaccc aaaccc"
expect from_three_hops(:remove("b")) == "aabbcc aaaccc aaaccc"
expect from_three_hops(:batch([:remove("b"), :add("d", 4)])) == "aabbcc dadddc aaddcc"

fn random_edit(edit rng: random.Rng) -> Edit {
  (name, weight) = ("{rng.below(6)}", 1 + rng.below(9))
  match rng.below(5) {
    0 => :add(name, weight)
    1 => :remove(name)
    2 => :drain(name)
    3 => :resume(name)
    else => :set_weight(name, weight)
  }
}

test "after any batch, an open connection has its earlier hop just if that's still active" {
  var rng = random.new(1), before = HopTable.new(each(1, 5, 64)), kept = 0, rescued = 0
  for _ in 0..3_000 {
    edits = List.filled_by(1 + rng.below(4), _ => random_edit(edit rng))
    after = before.after(:batch(edits)) catch _ { continue }
    open = after.for_open_connections(moves.between(before, after))
    active = after.holdings().filter(((hop, _)) => not hop.is_drained).map(((hop, _)) => hop.name)
    for bucket in 0..after.bucket_count() {
      (was, now) = (before.hop_of(bucket), after.hop_of(bucket))
      stays = was is some(name) and active.has(name)
      expect open.hop_of(bucket) == if stays { was } else { now }
      if was != now and stays { kept += 1 }
      if was is not none and not stays { rescued += 1 }
    }

    before = after
  }

  // A table of one bucket is always balanced, so that bucket only moves when its hop leaves.
  expect (kept > 0) == (before.bucket_count() > 1) and rescued > 0
}
