# Reviews

## 2027-01-07, of 0fa4a28

Two small bugs. I found no wrong hop, lost change, panic or slow request, and no way past a key.

### What I tried, on the built server
- About 6,600 random changes and batches on 1 to 100 buckets, with 155 kills among them. Counts,
  moves, previews and lookups, with `since` and without, all matched a separate model.
- 65,536 buckets and 1,024 hops, with batches that move nearly every bucket while eight routers look
  flows up. No batch took 0.1 s, and each lookup's `hop` belonged to its `last_change`.
- 32 operators at once, in pairs that sent the same idempotency keys. A retry after a restart and a
  new admin. Stops and kills during changes. A write that the disk refused. 10,000 router keys.
- Each data file cut short, emptied, altered and removed: the server had the same hops and counts,
  or refused to start. A data folder behind a link, and a second server on the same folder.
- Odd hop names, weights, addresses, ports, `since` values, admins' names and passwords. Each kind
  of caller on the others' routes, and a key that was revoked halfway through its request.
- README.md's examples, from logging in to `since`.

### Bugs, worst first
1. **A key or a session that's sent as a new hop's name is logged in full.**
   - Input: with an operator's key, `POST /hops` with `{"name": "key_281c…"}`, where the name is a
     working router's key. The admin's session token does the same.
   - Right answer: the log doesn't have it. Rule 9 in NOTES.md says that a key or a session isn't
     logged, and README.md adds "even if they're sent in the wrong place". NOTES.md also has the log
     name each change's hop, but gives rule 9 no exception for that.
   - What it did: 201, and the log has `hops: add key_281c… by key:…`, with the whole key. Draining
     and resuming that hop log it again, and lookups hand it to routers as `hop`. It takes an
     operator's slip, such as the wrong variable in a script.
2. **A very large `if_last_change` gets the wrong refusal.** It does no harm, as nothing changes.
   - Input: `POST /changes` with a valid edit and `"if_last_change": 9223372036854775808`.
   - Right answer: 409 `table_changed`. NOTES.md says "Any integer but the present number" gets
     that.
   - What it did: 400, `if_last_change: is out of range`.

### For the owner to decide
These aren't bugs, but each could hurt a user. The first three begin with 65,536 buckets and eight
equal hops, and count among 3,000 open connections.
- **Undoing a change moves the connections that `since` had kept in place.** Adding `h9` moved none.
  Removing it again moved 343, which had never been on `h9`. README.md gives the one-change limit,
  but an operator would expect an undo to be safe.
- **So does a change that moves no bucket.** After `h9` was added, a new weight for a drained spare
  hop reported `buckets_moved` 0, and moved 326 connections. Only README.md warns of this.
- **A drain moves its hop's open connections at once, whatever `since` is.** All 372 on `h3` moved.
  The ticket asks for the earlier hop with no exception. This is the open question in NOTES.md.
- **Some routes ignore `if_last_change` without a word.** With a stale `{"if_last_change": 0}` as
  the body, `POST /hops/:name/drain` and `DELETE /hops/:name` made their changes. So did `POST
  /changes?if_last_change=0`. It's only offered in a batch's body, but a caller who sends it
  elsewhere believes that they're guarded. A lookup ignores a misspelled `since` in the same way.
- **One batch can take a balanced table hundreds of buckets from its shares.** Take 65,536 buckets,
  one hop of weight 130,049 and 1,023 of weight 1, and remove the 512 that hold nothing. The large
  hop is then 254 buckets under its share. That follows the choice that paths come before shares:
  `is_balanced` is false, and `POST /rebalance` mends it.
