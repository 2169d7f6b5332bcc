# Notes

## Open questions
**Which comes first, a flow's path or a hop's share?** SPEC.md asks that a leave moves only the
leaver's buckets, and also that each hop then stays within one bucket of its share. No program can
always do both. Take 8 buckets, one hop of weight 8 and eight hops of weight 1. The large hop holds
4 buckets, and four of the small ones hold none. Remove those four, and no bucket may move, but the
large hop's share is now 5⅓. A join can meet the same conflict.

We keep the paths, since a moved flow is the harm that SPEC.md names. The table then reports
`"is_balanced": false` until a later change mends it, or an operator asks for a rebalance. Until
then, further leaves and joins can take a hop further from its share. The other choices are to move a
few bystanders' buckets at once, or to refuse hops with very small shares.

It's rare and small with ordinary weights. Of 600 random drains and resumes among 256 hops with
weights of 1 to 400 and 65,536 buckets, 11 left the table unbalanced, by at most 1.2 buckets from a
share. But it can add up. With 1,024 buckets, one hop of weight 1,023 and 1,023 hops of weight 1,
removing those that hold nothing leaves the large hop 512 buckets, when its share is 682.

**Should an admin be removable?** A start with a new `ADMIN_NAME` adds a second admin, but the first
can still log in and issue keys, and a new `ADMIN_PASSWORD` doesn't reset theirs. So if someone
steals the password and changes it, only an older backup or a new data folder shuts them out. The
other choice is a route, or a setting at the start, that removes an admin.

**Should a drain work on a full disk?** It's refused with 507, like any other change to the hops, so
a dead hop keeps its flows until there's room. Lookups go on. The other choice is to let drains and
removals use the store's reserve, which is small and is also what lets an admin revoke a key.

## Rules that must always hold
1. When a hop leaves or is drained, only its buckets move. When one joins, buckets move only to it.
2. After a change, each hop is within one bucket of its weighted share, unless that would break
   rule 1. Even then, a hop that joins is, and one change takes no hop of a balanced table two
   buckets from its share.
3. A change moves no more buckets than it has to.
4. No flow is sent to a hop that was drained or removed.
5. A flow's bucket depends only on its addresses, its ports and the secret key, which never changes
   and is never shown.
6. A restart changes nothing, and a change that was acknowledged is never lost.
7. Only an operator's key can change hops, and nobody can look up a flow without a key.
8. The counts and moves that operators read are those of the saved table.
9. A key, a session or a password isn't logged, even if it's pasted into a path by mistake.

## Other rules
- "Within one" means less than one: a hop holds its exact share, rounded down or up.
- Draining takes effect at once. It doesn't wait for flows to end, since a lookup may not change
  between changes. A resumed hop gets its share back, but maybe not the same buckets.
- The last active hop can't be drained or removed (409 `no_active_hop`), since each bucket has to
  name a hop. Until the first hop is added, a lookup gets that error too, and `GET /last-change`
  gets 404.
- A request that alters nothing, such as draining a drained hop, succeeds and isn't recorded as a
  change. Changes are numbered from 1, and only the last is kept.
- A new weight for an active hop balances the whole table. It moves a bucket between two other hops
  only if their shares need it, or that saves a move. A new weight for a drained hop moves nothing.
- A hop's name is 1 to 64 letters, digits, `.`, `:`, `-` or `_`, and doesn't start with `.`. Names
  are compared exactly, even if they're addresses.
- A flow has a direction, so its replies may take another hop. An IPv4 address and its IPv6-mapped
  form are the same address.
- A start whose `BUCKETS` differs from the saved table's is refused.
- The log names the hop or the key of each change or revocation that succeeds, and who asked for it.
- The admin's session manages keys and nothing else. A key works until it's revoked, and there can
  be 10,000 of each kind.
