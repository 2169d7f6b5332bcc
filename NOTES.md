# Notes

## Rules that must always hold
1. When a hop leaves or is drained, only its buckets move. When one joins, buckets move only to it.
   No batch without a new weight for an active hop moves a flow between two hops that stay active.
2. After a change, each hop is within one bucket of its weighted share, unless that would break
   rule 1. Even then, a hop that joins is, no hop that gains ends a whole bucket over, and none that
   loses ends a whole bucket under. A change to one hop takes no hop of a balanced table two buckets
   from its share.
3. A change moves no more buckets than it has to.
4. No flow is sent to a hop that was drained or removed, whatever its lookup's `since` is.
5. A flow's bucket depends only on its addresses, its ports and the secret key, which never changes
   and is never shown.
6. A restart changes nothing, and a change that was acknowledged is never lost.
7. Only an operator's key can change hops, and nobody can look up a flow without a key.
8. The counts and moves that operators read are those of the saved table.
9. A key, a session or a password isn't logged, even if it's pasted into a path by mistake. The one
   exception is a password that's taken as a hop's name, since the two can't be told apart.
10. Once a start has added an admin, no earlier admin's password or session ever works again.
11. Once there has been an admin, there's always one who isn't shut out.
12. Replacing the admin changes no key, no hop and no flow's bucket or path, and isn't recorded as a
    change of the table.
13. A batch happens whole or not at all. No lookup, reader or restart ever sees part of one.
14. A preview changes nothing, and the same edits, sent while `last_change` is the same, move
    exactly the buckets that it showed.
15. A lookup whose `since` is less than the number of the last change that moved a bucket gets the
    hop that its bucket had just before that change, if it had one and that hop has stayed active
    ever since. Any other gets the present hop.
16. `since` never alters a flow's bucket, and a lookup changes nothing.
17. Between changes, the same lookup always gives the same answer, even across a restart.
18. A lookup's `last_change` belongs to the same table as its `hop`.
19. A change that moves no bucket moves no open connection, unless it drains or removes that
    connection's hop. A restart makes no difference to that.
20. A request to change hops is never carried out with part of its query or body ignored.
21. No key or session reaches the log, or a router, as a new hop's name.

## Other rules
- Paths come before shares. Where a leave or a join can't bring every hop within one bucket of its
  share without moving other hops' flows, the flows stay, and `is_balanced` is false until a later
  change or `POST /rebalance` mends it.
- A drain on a full disk is refused with 507, like any other change to the hops, while lookups go
  on. A drain that wasn't saved would be undone by the next restart.
- "Within one" means less than one: a hop holds its exact share, rounded down or up.
- Draining takes effect at once, even for a lookup with `since`. It doesn't wait for flows to end,
  since a lookup may not change between changes. A resumed hop gets its share back, but maybe not
  the same buckets.
- A batch that drains or removes a hop and brings it back leaves that hop's open connections on it,
  since only its net effect counts.
- An upgrade alters no lookup. So if an earlier release's last change moved no bucket, the
  connections that it moved aren't put back.
- `since` is written in digits alone, and has no upper limit. An empty one gets 400.
- The last active hop can't be drained or removed (409 `no_active_hop`), since each bucket has to
  name a hop. Until the first hop is added, a lookup gets that error too, and `GET /last-change`
  gets 404.
- A request that alters nothing, such as draining a drained hop, succeeds and isn't recorded as a
  change. Changes are numbered from 1, and only the last is kept.
- A new weight for a hop that's active before and after balances the whole table. It moves a bucket
  between two other hops only if their shares need it, or that saves a move. A new weight for a
  drained hop moves nothing.
- Only a batch's net effect counts, and hops are matched by name. So batches that end with the same
  hops move the same buckets, and a batch of one edit moves the same ones as that edit's own route.
- Of the balanced tables that take the fewest moves, a change picks one in which the hops that it
  leaves as they were gain and lose the fewest buckets.
- A batch is malformed (400) if any `hop` isn't a valid name, whatever its action, or if `weight` or
  `if_last_change` is null. Any integer but the present number gets `table_changed`.
- A `?` with nothing after it counts as no query. A body of only spaces isn't empty, and gets 400.
- A batch that ends with no active hop is refused, even on a table that has no hops yet.
- A batch is recorded as `batch` even if it has one edit, and with all its edits, even those that
  cancel out. The log has a line for each edit. A preview isn't logged.
- A hop's name is 1 to 64 letters, digits, `.`, `:`, `-` or `_`, and doesn't start with `.`. Names
  are compared exactly, even if they're addresses.
- In a name that's refused for looking like a secret, the digits may be in either case, but `key_`
  and `s_` are in lower case. Every `add` of such a name gets 400, even if a hop has it already, or
  the same batch has just removed that hop.
- A flow has a direction, so its replies may take another hop. An IPv4 address and its IPv6-mapped
  form are the same address.
- A start whose `BUCKETS` differs from the saved table's is refused.
- The log names the hop or the key of each change or revocation that succeeds, and who asked for it.
  An edit that alters nothing gets a line too, with the same state on both sides.
- The admin's session manages keys and nothing else. A key works until it's revoked, and there can
  be 10,000 of each kind.
- A start that adds an admin shuts out every earlier admin, in the same save. Their sessions get
  401, and their password gets the same 401 as a wrong one. Their keys go on working, and the new
  admin can list and revoke them.
- A start that adds nobody shuts out nobody, and serves as usual. It adds nobody if there's no
  `ADMIN_NAME`, the password is missing or unacceptable, or the name has been used before. So if
  older data has several admins, they all stay until a start adds a new one.
- Admins' names that differ only in case, or in spaces at their ends, are the same name.
- A start on a full disk may be unable to add its admin. It then warns, and serves with the earlier
  ones.
- The log says which admin a start added, and how many it shut out. It warns when `ADMIN_NAME` names
  an admin who was shut out.
