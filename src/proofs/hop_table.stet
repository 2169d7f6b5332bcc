// The lemmas behind hop_table's claims.
part of hop_table

// Names are unique, so the buckets that hold a hop's position are those that go to its name.
proof fn slot_counts_its_name(hops: HopTable, position: Int, hop: Hop, end: Int) {
  require hops.slots.get(position) == some(some(hop)), 0 <= end <= hops.owners.size
  claim hops.owners[..end].count_of(position)
    == range_list(0, end).count(bucket => hops.name_at(bucket) is some(name) and name == hop.name)

  if end > 0 { slot_counts_its_name(hops, position, hop, end - 1) }
}
