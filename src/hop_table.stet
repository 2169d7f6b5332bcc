// The next hops, and which of them each bucket names. hop_changes.stet says how they change.
part hop_change_rules
part hop_changes
part hop_edits
part hop_table_terms
part open_connections/open_table
part proofs/hop_table

import server/store
import ./buckets {
  are_hops, goes_first, has_large_shares, is_best, is_fair, is_nearest, is_within, moves_one_way,
  moves_within,
}
import ./flows { Flow, HashKey }
import ./shares { Role, Scope }

pub const max_buckets = 65_536
pub const max_hops = 1_024
pub const max_weight = 1_000_000

pub type BucketCount = Int where 1 <= it <= max_buckets
pub type Weight = Int where 1 <= it <= max_weight

// A name has to work as a segment of a path, and may be an IP address.
pub type HopName = Text
  where is_hop_name(it),
    "must be 1 to 64 letters, digits, '.', ':', '-' or '_', and not start with '.'"

fn is_hop_name(name: Str) -> Bool {
  1 <= name.size <= 64
    and not name.starts_with(".")
    and name.bytes.all(c => c is 'a'..='z' | 'A'..='Z' | '0'..='9' | '.' | ':' | '-' | '_')
}

// Whether a name has what may be an API key or a session in it. That's no part of HopName's rule,
// since a saved table may have such a name.
pub fn may_hold_secret(name: Str) -> Bool {
  for at in 0..name.size {
    rest = name.bytes[at..]
    digits = rest.strip_prefix("key_") else rest.strip_prefix("s_") else continue
    if digits.size >= 32 and digits[..32].all(c => c.to_digit(16) is not none) { return true }
  }

  false
}

// A drained hop keeps its weight for when it's resumed, and holds no buckets meanwhile.
pub data Hop { name: HopName, weight: Weight, is_drained: Bool = false }

// The first five cases repeat Edit's, because the last change is saved, and records from before
// there were batches have them. Use `edits` to treat them all alike.
pub type Change =
  | add(HopName, Weight)
  | remove(HopName)
  | drain(HopName)
  | resume(HopName)
  | set_weight(HopName, Weight)
  | rebalance
  | batch(List<Edit>)

// Edits are numbered from 1.
pub type Refusal = bad_edit(number: Int, fault: EditFault) | no_active_hop

// Each bucket holds the position of a slot. A removed hop leaves its slot empty for the next one
// that's added, so no other hop's position changes.
pub type HopTable { pub readonly slots: List<Hop?>, pub readonly owners: List<Int> }
  claim 1 <= @owners.size <= max_buckets and 1 <= @slots.size <= max_hops
  claim are_hops(@owners, @slots.size)
  // Once there's a hop, every bucket names one that's neither drained nor removed.
  claim @slots == [none] or every owner in @owners { share_weight(@slots[owner]) > 0 }
  // allow(slow-guard): there are at most `max_hops` slots.
  claim has_unique_names(@slots)

pub HopTable is store.Row

// Until the first hop is added, every bucket points to the empty slot that it will take.
pub fn HopTable.new(bucket_count: BucketCount) -> HopTable {
  claim result.bucket_count() == bucket_count and result.slots == [none]

  HopTable { slots: [none], owners: List.filled(bucket_count, 0) }
}

pub fn HopTable.bucket_count(self) -> Size { @owners.size }

// Returns none only if no hop has been added yet.
pub fn HopTable.hop_of(self, bucket: Int) -> HopName? {
  claim result == @name_at(bucket)

  @slots[@owners[bucket]]?.name
}

pub data Route { bucket: Int, hop: Text }

// Returns where a flow goes, or none if no hop has been added yet.
pub fn HopTable.route(self, key: HashKey, flow: Flow) -> Route? {
  claim never panics
  claim (result is none) == (@slots == [none])
  claim if result is some(route) {
    route.bucket == key.bucket_of(flow, @bucket_count())
      and @hop_of(route.bucket) == some(route.hop)
      and every slot in @slots {
        if is_named(slot, route.hop) { slot?.is_drained == some(false) }
      }
  }

  bucket = key.bucket_of(flow, @bucket_count())
  Route { bucket, hop: try @hop_of(bucket) }
}

// Returns each hop, with the number of buckets that it holds.
pub fn HopTable.holdings(self) -> List<(Hop, Int)> {
  claim never panics
  claim result.size == @slots.count(slot => slot is not none)
  claim every slot in @slots {
    slot is none or any holding in result { some(holding.0) == slot }
  }

  claim every holding in result {
    @slots.has(some(holding.0)) and holding.1 == @count_named(holding.0.name)
  }

  counts = buckets.count_by_hop(@owners, @slots.size)
  var holdings = List<(Hop, Int)>()
  for position, slot in @slots {
    hop = slot else continue
    proof slot_counts_its_name(self, position, hop, @owners.size)
    holdings.push((hop, counts[position]))
  }

  holdings
}

// Returns whether every hop is within one bucket of its share, as is true if there are none.
pub fn HopTable.is_balanced(self) -> Bool {
  claim never panics
  claim result == (@slots == [none] or is_fair(@owners, share_weights(@slots)))

  proof buckets.counts_add_up(@owners, @slots.size)
  proof buckets.fair_means_within_one(@owners, share_weights(@slots))
  @slots == [none]
    or shares.is_balanced(buckets.count_by_hop(@owners, @slots.size), active_weights(@slots))
}

fn active_weights(slots: [Hop?]) -> List<Int> {
  claim result == share_weights(slots)

  slots.map(slot => if slot is some(hop) and not hop.is_drained { Int(hop.weight) } else { 0 })
}
