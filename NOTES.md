# Notes

## Rules that must always hold
1. **Paths.** When a hop leaves or is drained, only its buckets move. When one joins, buckets move
   only to it. No batch without a new weight for an active hop moves a flow between two hops that
   stay active.
2. **Shares.** After a change, each hop is less than one bucket from its weighted share, unless that
   would break the rule on paths. Even then, a hop that joins is, no hop that gains ends a whole
   bucket over, and none that loses ends a whole bucket under. A change to one hop takes no hop of a
   balanced table two buckets from its share.
3. **Fewest moves.** A change moves no more buckets than it has to.
4. **Buckets.** A flow's bucket depends only on its addresses, its ports and the hash key, which
   never changes and is never shown.
5. **Lookups.** A lookup whose `since` is less than the number of the last change that moved a
   bucket gets the hop that its bucket had just before that change, if it had one and that hop has
   stayed active ever since. Any other gets the present hop. So no flow is sent to a hop that was
   drained or removed, and a change that moves no bucket moves no open connection, unless it drains
   or removes that connection's hop. A lookup changes nothing, its `last_change` belongs to the same
   table as its `hop`, and between changes it always gives the same answer.
6. **Saving.** A restart changes nothing, and a change that was acknowledged is never lost. A batch
   happens whole or not at all, and no lookup, reader or restart ever sees part of one.
7. **What operators read.** The counts and moves are those of the saved table. A preview changes
   nothing, and the same edits, sent while `last_change` is the same, move exactly the buckets that
   it showed.
8. **Requests.** A request to change hops is never carried out with part of its query or body
   ignored. The body of an add, a weight or a batch may have `"stet_version": 1`, which the JSON
   library reads, and so may each of a batch's edits. Any other version gets 400.
9. **Access.** Only an operator's key can change hops, and nobody can look up a flow without a key.
10. **Secrets.** A key, a session or a password isn't logged, even if it's pasted into a path by
    mistake, and no key or session reaches a router as a new hop's name. The one exception is a
    password that's taken as a hop's name, since the two can't be told apart.
11. **Admins.** Once there has been an admin, there's always one who isn't shut out. Once a start
    has added an admin, no earlier admin's password or session ever works again. That changes no
    key, no hop and no flow's bucket or path, and isn't recorded as a change of the table.

## Other rules
Hops and changes:
- A hop's name is 1 to 64 letters, digits, `.`, `:`, `-` or `_`, and doesn't start with `.`. Names
  are compared exactly, even if they're addresses.
- In a name that's refused for looking like a secret, the digits may be in either case, but `key_`
  and `s_` are in lower case. Every `add` of such a name gets 400, even if a hop has it already, or
  the same batch has just removed that hop.
- The last active hop can't be drained or removed (409 `no_active_hop`), since each bucket has to
  name a hop. Until the first hop is added, a lookup gets that error too, as does a batch that ends
  with no active hop, and `GET /last-change` gets 404.
- A resumed hop gets its share back, but maybe not the same buckets.
- A new weight for an active hop moves a bucket between two other hops only if their shares need it,
  or that saves a move.
- A request that alters nothing, such as draining a drained hop, succeeds and isn't recorded as a
  change. Changes are numbered from 1, and only the last is kept.
- A `?` with nothing after it counts as no query. A body of only spaces isn't empty, and gets 400.

Batches:
- A batch is malformed (400) if any `hop` isn't a valid name, whatever its action, or if `weight` or
  `if_last_change` is null. So is one whose `if_last_change` is outside the signed 64-bit range. Any
  integer in that range but the present number gets `table_changed`.
- A batch that drains or removes a hop and brings it back leaves that hop's open connections on it,
  since only its net effect counts.
- A batch is recorded as `batch` even if it has one edit, and with all its edits, even those that
  cancel out.

Lookups:
- `since` is written in digits alone, and has no upper limit. An empty one gets 400.
- A flow has a direction, so its replies may take another hop. An IPv4 address and its IPv6-mapped
  form are the same address.

Keys and admins:
- The admin's session manages keys and nothing else. A key works until it's revoked, and there can
  be 10,000 of each kind.
- A shut-out admin's password gets the same 401 as a wrong one.
- A start that adds no admin shuts out nobody. So if older data has several admins, they all stay
  until a start adds a new one.
- Spaces at the ends of an admin's name don't make it another name.

The log:
- It names the hop or the key of each change or revocation that succeeds, and who asked for it. A
  batch has a line for each edit, and an edit that alters nothing has the same state on both sides.
  A preview isn't logged.
- It warns when a start can't add its admin, as on a full disk.
