# Reviews

## 2027-01-07, of 0fa4a28

Two small bugs. I found no wrong hop, lost change, panic or slow request, and no way past a key.

### What I tried, on the built server
- About 6,600 random changes and batches on 1 to 100 buckets, with 155 kills among them. Counts,
  moves, previews and lookups, with `since` and without, all matched a separate model.
- 65,536 buckets and 1,024 hops, with batches that move nearly every bucket while eight routers look
  flows up. No batch took 0.1 s, and each lookup's `hop` belonged to its `last_change`.
- 32 operators at once, in pairs that sent the same idempotency keys. A retry after a restart and a
  new admin. Stops and kills during changes. A write that the disk refused. 10,000 router keys.
- Each data file cut short, emptied, altered and removed: the server had the same hops and counts,
  or refused to start. A data folder behind a link, and a second server on the same folder.
- Odd hop names, weights, addresses, ports, `since` values, admins' names and passwords. Each kind
  of caller on the others' routes, and a key that was revoked halfway through its request.
- README.md's examples, from logging in to `since`.

### Bugs, worst first
1. **A key or a session that's sent as a new hop's name is logged in full.**
   - Input: with an operator's key, `POST /hops` with `{"name": "key_281c…"}`, where the name is a
     working router's key. The admin's session token does the same.
   - Right answer: the log doesn't have it. Rule 9 in NOTES.md says that a key or a session isn't
     logged, and README.md adds "even if they're sent in the wrong place". NOTES.md also has the log
     name each change's hop, but gives rule 9 no exception for that.
   - What it did: 201, and the log has `hops: add key_281c… by key:…`, with the whole key. Draining
     and resuming that hop log it again, and lookups hand it to routers as `hop`. It takes an
     operator's slip, such as the wrong variable in a script.
2. **A very large `if_last_change` gets the wrong refusal.** It does no harm, as nothing changes.
   - Input: `POST /changes` with a valid edit and `"if_last_change": 9223372036854775808`.
   - Right answer: 409 `table_changed`. NOTES.md says "Any integer but the present number" gets
     that.
   - What it did: 400, `if_last_change: is out of range`.

### For the owner to decide
These aren't bugs, but each could hurt a user. The first three begin with 65,536 buckets and eight
equal hops, and count among 3,000 open connections.
- **Undoing a change moves the connections that `since` had kept in place.** Adding `h9` moved none.
  Removing it again moved 343, which had never been on `h9`. README.md gives the one-change limit,
  but an operator would expect an undo to be safe.
- **So does a change that moves no bucket.** After `h9` was added, a new weight for a drained spare
  hop reported `buckets_moved` 0, and moved 326 connections. Only README.md warns of this.
- **A drain moves its hop's open connections at once, whatever `since` is.** All 372 on `h3` moved.
  The ticket asks for the earlier hop with no exception. This is the open question in NOTES.md.
- **Some routes ignore `if_last_change` without a word.** With a stale `{"if_last_change": 0}` as
  the body, `POST /hops/:name/drain` and `DELETE /hops/:name` made their changes. So did `POST
  /changes?if_last_change=0`. It's only offered in a batch's body, but a caller who sends it
  elsewhere believes that they're guarded. A lookup ignores a misspelled `since` in the same way.
- **One batch can take a balanced table hundreds of buckets from its shares.** Take 65,536 buckets,
  one hop of weight 130,049 and 1,023 of weight 1, and remove the 512 that hold nothing. The large
  hop is then 254 buckets under its share. That follows the choice that paths come before shares:
  `is_balanced` is false, and `POST /rebalance` mends it.

## 2027-01-07, of a9fddeb

A second look at the same code, where the review above didn't go. Two more small bugs, and the two
above are still open. I found no wrong hop, lost change or panic, and no way past a key.

### What I tried, on the built server
- Data written by four older commits, after a stop and after a kill. Hops, keys, sessions, retries
  and lookups carried over, and `since` worked at once. Going back worked for the three that record
  their saved types, until a batch was saved. The older build then refused to start, harmlessly.
- A full disk, imitated by failing each write that needed a new block, while running and at a start.
  Drains got 507, while lookups, previews, logins, revocations and replacing the admin worked. A
  failed sync got 503, no lookup showed its change, and the next change worked without a restart.
- 1,500 changes to 1,024 hops, under memory limits down to 32 MB. Memory and the data folder stayed
  small. The log had every line of twenty batches of 2,048 edits.
- Lookups and drains during floods of wrong keys, wrong passwords and large previews, and beside
  3,000 half-sent requests. All succeeded, in 0.03 s at most.
- An idempotency key reused for another hop, route or body, and after a preview, a refusal or a
  request that altered nothing. Repeated fields, malformed bodies of up to 1 MB, and odd settings.
  Secrets in headers, labels and field names, none of which were logged.
- README.md's recovery steps after a thief has issued every key allowed, and restoring a backup.

### Bugs, worst first
1. **Three things that README.md says of batches aren't always true.** It says that "replacing a hop
   moves only its own buckets", that "multiplying every weight by 10 moves none", and that a hop
   "that's removed and added again keeps its buckets". An operator who trusts that, and skips the
   preview, moves live flows.
   - Input, and what it did: take the unbalanced table of 8 buckets in "Paths and shares".
     Multiplying every weight by 10 moved a small hop's bucket. So did replacing the large hop with
     another of weight 8. On the table above that's 254 buckets from its shares, previews of the
     same replacement and of doubling every weight each took 254 buckets from the small hops.
   - Balanced tables too: with 65,536 buckets and eight hops of weight 5, removing `h1` and adding
     it again with no `weight` moved 6,371 of its 8,192. A preview of replacing it with a hop of
     weight 10 took 6,371 from the other seven.
   - Right answer: these moves follow SPEC.md and NOTES.md, so it's the promises that are wrong.
     They need the weights to match, and the first two also need a balanced table.
2. **Revoking a thief's keys can take minutes.** Those not yet revoked go on working meanwhile.
   - Input: as a thief with the admin's password, issue keys until there are 10,000 of each kind,
     with labels of 200 emoji. Replace the admin, and revoke them, as README.md's step 4 says.
   - Right answer: a few seconds. With 1,000 such keys, revoking them all takes 0.3 s.
   - What it did: every revocation succeeded, but they took 227 s in all, and 161 s with 16 callers
     at once. Even 10,000 keys with short labels took 12 to 29 s. Lookups weren't held up.

### For the owner to decide
- **The log isn't enough to undo a thief's changes,** which README.md's step 5 asks for. It has
  `set_weight h3` and `remove h4`, but never a weight, so the earlier weights are in no reply and no
  log line. A request that altered nothing gets the same line as a real change.
- **A restored backup uses change numbers again.** I previewed a drain at change 9, which showed
  4,096 moves, restored a backup from change 8, and added a hop. The drain then passed its
  `if_last_change` of 9, and moved 7,281. Routers that still held `since=9` weren't carried through
  the adding of that hop. README.md mentions restoring, but warns only of the admin and the keys.
- **An operator's key can run out of idempotency keys.** After 100,000 in a day, even on requests
  that alter nothing, a drain that sends one gets 429 `too_many`. A controller that repeats its
  wishes twice a second gets there in 14 hours. A drain without the header, or by another key, still
  works. It's the server library's limit, and README.md doesn't give it.
- **A retry on a large table looks like a new success.** With 200 hops, drain one, resume it, and
  retry the drain. That rightly changes nothing, and gets 200 with the hop active. But it lacks the
  `x-already-done` header that the same retry has on a small table.
