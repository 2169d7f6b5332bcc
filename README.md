# Resilient multipath bucket table

This is an HTTP service for networks that spread their traffic over several next hops. Moving a flow
to another hop in the middle of a connection reorders its packets, so the service keeps each flow on
its path while hops come and go.

It saves a table with a fixed number of buckets, each of which names a hop. A *router* sends a
flow's addresses and ports, and the service hashes them with a secret key to a bucket and returns
that bucket's hop. An *operator* adds, drains and removes hops, and gives them weights. When a hop
leaves or joins, the fewest possible buckets move, and every other flow keeps its path. An *admin*
issues the keys with which routers and operators call the service.

A hop is *active* unless it's drained or removed. It *joins* when it's added or resumed, and
*leaves* when it's drained or removed. Its *share* is its part of the buckets by weight, among the
active hops. A table is *balanced* if every hop is less than one bucket from its share.

## Running it

The examples need Python 3 and curl 7.82 or later. Run them in order, in one shell, from the top of
the project. First build the server, start it in the background, and wait until it's ready:

    stet build
    ADMIN_NAME=admin ADMIN_PASSWORD='choose a password' tmp/main > server.log 2>&1 &
    url=http://127.0.0.1:8080
    curl -s --retry 10 --retry-connrefused $url/healthz

Log in, and issue a key for an operator and one for a router. Each key is shown only once.

    field() { python3 -c "import json, sys; print(json.load(sys.stdin)['$1'])"; }
    admin=$(curl -s $url/login --json '{"name": "admin", "password": "choose a password"}' | field token)
    operator=$(curl -s $url/keys --oauth2-bearer $admin --json '{"kind": "operator", "label": "noc"}' | field key)
    router=$(curl -s $url/keys --oauth2-bearer $admin --json '{"kind": "router", "label": "edge"}' | field key)

Add two hops, and look a flow up:

    curl $url/hops --oauth2-bearer $operator --json '{"name": "10.0.0.1"}'
    curl $url/hops --oauth2-bearer $operator --json '{"name": "10.0.0.2", "weight": 3}'
    curl "$url/lookup?src=192.0.2.1&src_port=40000&dst=198.51.100.7&dst_port=443" --oauth2-bearer $router

The lookup returns something like `{"bucket":43864,"hop":"10.0.0.1","last_change":2}`. Your bucket
and hop may differ, since each server makes its own hash key. Now drain the first hop. Only its
16,384 buckets move, which is a quarter of the table:

    curl -X POST $url/hops/10.0.0.1/drain --oauth2-bearer $operator
    curl -s $url/last-change --oauth2-bearer $operator | field buckets_moved

When you've finished with the examples, `kill $!` stops the server. Its data stays in the folder
`data`. It reads these settings from its environment:

| Setting | Meaning |
|-|-|
| `ADMIN_NAME`, `ADMIN_PASSWORD` | These add an admin, and shut out every earlier one. A name that has been used before adds nobody, and never resets a password. |
| `BUCKETS` | This is the table's size, from 1 to 65,536, which is the default. It's fixed at the first start, and a later start that asks for another size is refused. |
| `DATA` | This is the folder for the table, the hash key and the API keys. The default is `data`. |
| `DATA_THERE` | Set this to 1 after the first start. Otherwise a missing folder starts an empty table with a new hash key. |
| `HOST`, `PORT` | The server listens there. The default is 127.0.0.1:8080. |
| `HOSTS` | This lists the host names that the server answers to. |

## Changing several hops at once

A batch makes its edits in order, and then moves buckets once, for their net effect. So in a
balanced table, replacing a hop with another of the same weight moves only its own buckets, and
multiplying every weight by 10 moves none. If the weights differ or the table isn't balanced, other
hops' buckets may move too.

To replace 10.0.0.2 with 10.0.0.3, first preview the batch, which changes nothing:

    edits='[{"action": "remove", "hop": "10.0.0.2"}, {"action": "add", "hop": "10.0.0.3", "weight": 3}]'
    preview=$(curl -s $url/changes/preview --oauth2-bearer $operator --json "{\"edits\": $edits}")
    echo "$preview" | field hops
    echo "$preview" | field buckets_moved

If that's what you want, send the same edits with the preview's `last_change`. They move exactly the
buckets that it showed, or get 409 `table_changed` if another change came first.

    seen=$(echo "$preview" | field last_change)
    curl $url/changes --oauth2-bearer $operator --json "{\"edits\": $edits, \"if_last_change\": $seen}"

A batch has 1 to 2,048 edits, in a body of up to 1 MiB. Each is `{action, hop, weight?}`, where
`action` is `add`, `remove`, `drain`, `resume` or `set_weight`. A `weight` is required for
`set_weight`, defaults to 1 for `add`, and is refused otherwise. A batch or a preview gets the first
of these refusals that applies, and then nothing changes:

1. 400 if it's malformed, or adds a hop whose name looks like a secret (see "Routes").
2. 409 `table_changed` if `if_last_change` is given and isn't the present `last_change`.
3. 404, or 409 `name_taken` or `too_many_hops`, for the first edit that its own route would refuse
   in that way.
4. 409 `no_active_hop` if no hop is active at the end.

A refusal can point to an edit in two ways. "edit N" counts from 1, but `edits[N]` counts from 0. So
"edit 2" and `edits[1].weight` are both about the second edit.

Hops are matched by name, so one that a batch removes and adds again keeps its buckets if it has the
same weight. A bucket only moves from a hop that leaves or to one that joins, unless a hop that's
active both before and after has a new weight. A batch that leaves every hop as it was succeeds, and
isn't recorded.

## Keeping open connections on their hops

Each lookup returns `last_change`, the number of the last change. A router keeps the number that it
got when a connection opened, and sends it as `since` in that connection's later lookups. Here,
10.0.0.4 joins and takes nearly every bucket, but the open connection stays where it was:

    flow="$url/lookup?src=192.0.2.1&src_port=40000&dst=198.51.100.7&dst_port=443"
    opened=$(curl -s "$flow" --oauth2-bearer $router | field last_change)
    curl $url/hops --oauth2-bearer $operator --json '{"name": "10.0.0.4", "weight": 1000}'
    curl "$flow&since=$opened" --oauth2-bearer $router   # still 10.0.0.3
    curl "$flow" --oauth2-bearer $router                 # a new connection, most likely 10.0.0.4

If `since` is less than the number of the last change that moved a bucket, `hop` is the one that the
flow's bucket had just before that change. Otherwise, or if the bucket had no hop then, it's the
present one. `since` is a whole number, 0 or more, and anything else gets 400.

- **A connection is carried through only one change that moves buckets.** A second one, even an
  undo, puts it on the hop that the first gave its bucket. A batch counts as one change, and a
  preview, a refusal or a request that alters nothing counts as none.
- **A change that moves no bucket leaves every lookup's `hop` as it was,** unless it drains or
  removes that hop. It still has a number, and is what `GET /last-change` shows.
- **No connection stays on a hop that was drained or removed.** It gets its bucket's present hop,
  whatever `since` is, and isn't put back if its earlier hop is resumed or added again.

## Recovering from a stolen or forgotten password

Replace the admin. Do the same when an admin leaves the team. It changes no key, hop or flow's path.

1. Restart the server on the same data, with a name that has never been used and a new password of
   at least 8 characters. A name in another case is the same name.

       ADMIN_NAME=second ADMIN_PASSWORD='choose another password' tmp/main

2. Check that the log says `admins: added second, and shut out 1`, or however many there were. Their
   passwords and sessions will never work again. **If that line is missing, don't assume that anyone
   was shut out:** the server still serves if the name was used before, the password is unacceptable
   or the disk is full. Mend the cause, and restart.
3. Log in as the new admin, and list the keys. **Any key that a thief issued still works.**

       admin=$(curl -s $url/login --json '{"name": "second", "password": "choose another password"}' | field token)
       curl $url/keys --oauth2-bearer $admin

4. Revoke each key whose `id` you can't match to one of your own operators or routers. A thief can
   copy a `label`, so go by `id` and `created_at`. If you can't tell, issue new keys, hand them out,
   and revoke all the older ones.

       curl -X DELETE $url/keys/ID --oauth2-bearer $admin

5. Issue a new key in place of any of yours that's missing from the list, since a thief can revoke
   keys too. Then check `GET /hops`, and undo what a thief's key changed, working back from the end
   of the log. Each edit's line names the key that made it, and ends with the hop's state just
   before and just after. A state is `none`, or `active` or `drained` and the weight.

       hops: drain h3 by key:ID (active 5 -> drained 5)

An old name that's left in the settings does no harm, and the log warns that `no working admin has
the admin's name`.

## Upgrading, going back and restoring a backup

**Back up the data before you upgrade, if you may need to go back.** An older release can't open
data that has recorded either of these, even if other changes have come since:

- A release from before batches can't open data that has recorded a batch.
- A release that stopped carrying connections at any change can't open data in which this one has
  recorded a change that moves no bucket.

An upgrade alters no lookup, so connections that an older release has already moved aren't put back.

Restoring a backup has two dangers of its own:

- **The numbers of the changes that came after the backup are used again.** So a stale
  `if_last_change` or `since` can match a different change. A batch may then move other buckets than
  its preview showed, and an open connection may be taken for a new one.
- A backup from before an admin was replaced still has the earlier admin and the keys of that time,
  so repeat the steps for a stolen password.

## Routes

| Route | Caller | What it does |
|-|-|-|
| `GET /lookup?src&src_port&dst&dst_port&since?` | router, operator | Returns the flow's `bucket` and `hop`, and the present `last_change`. With `since`, an open connection keeps its hop through the last change that moved a bucket |
| `GET /hops` | operator | Lists each hop's `weight` and number of `buckets`, and whether the table `is_balanced` |
| `POST /hops` `{name, weight?}` | operator | Adds a hop. The default weight is 1 |
| `PUT /hops/:name/weight` `{weight}` | operator | Changes a hop's weight |
| `POST /hops/:name/drain` | operator | Moves all of a hop's buckets away, and keeps the hop and its weight |
| `POST /hops/:name/resume` | operator | Lets a drained hop join again |
| `DELETE /hops/:name` | operator | Removes a hop |
| `POST /rebalance` | operator | Balances a table that isn't, with the fewest moves (see below) |
| `POST /changes` `{edits, if_last_change?}` | operator | Makes a batch of edits as one change |
| `POST /changes/preview` `{edits, if_last_change?}` | operator | Returns what `GET /hops` would after that batch, with its `buckets_moved` and `moves`, and the present `last_change` |
| `GET /last-change` | operator | Returns the last change, with its `moves`, each a list of `buckets` that went `from` one hop `to` another. A batch has the `action` `batch`, and its `edits` in place of a `hop` |
| `POST /login` `{name, password}`, `POST /logout` | admin | Begins or ends a session |
| `PUT /password` `{password, new_password}` | admin | Changes the admin's password |
| `POST /keys` `{kind, label, password?}` | admin | Issues a key. It needs the password from ten minutes after logging in |
| `GET /keys`, `DELETE /keys/:id` | admin | Lists the keys, or revokes one |
| `GET /healthz` | anyone | Says whether the server is ready |

A route that changes hops, or previews a change, refuses any query parameter with 400, and any field
that it doesn't know (NOTES.md has one exception). A drain, a resume, a removal and a rebalance take
an empty body or `{}`, and refuse any other. So to guard one edit with `if_last_change`, send it as
a batch. A missing or wrong key gets its 401 or 403 first. **Lookups and other reads ignore
parameters that they don't know,** so a lookup with a misspelled `since` gets the present hop.

A new hop's name gets 400 if it has `key_` or `s_` followed by 32 hexadecimal digits, as keys and
sessions do. A hop that already has such a name works as any other, and the log calls it `(hidden)`.
Replies still show that name, to routers too, so revoke the key or end the session. **A password
can't be told from a name.** One that's sent as a new hop's name may be accepted, logged and given
to routers, and then has to be changed.

A change to the hops responds as `GET /hops` does, once it's on disk. A table has up to 1,024 hops,
with weights from 1 to 1,000,000.

Send an `idempotency-key` header to make a change safe to retry for a day. A retry changes nothing,
and gets the first reply with the header `x-already-done`. But if that reply was over 4 KB, the
retry gets the hops as they are now, without the header. After 100,000 idempotency keys in a day, an
operator's key gets 429 on a change that sends another. Changes without one still work.

On a full disk, a drain is refused with 507, as is any other change to the hops, since one that
wasn't saved would be undone by the next restart. Lookups go on, so a dead hop keeps its flows until
you make room and drain it again. Previews go on too.

## Paths and shares

When some hops have very small shares, a leave or a join may be unable to bring every hop within one
bucket of its share without moving other hops' flows. The flows then stay where they are, and
`is_balanced` is false until a later change or `POST /rebalance` mends it. A change to one hop never
does that to a balanced table if every active hop's share, both before and after the change, is at
least the square root of the table's size. With 65,536 buckets, that means at least 1/256 of the
total weight.

For example, take 8 buckets, one hop of weight 8 and eight hops of weight 1. The large hop holds 4
buckets, and four of the small ones hold none. Remove those four, and no bucket moves, though the
large hop's share is now 5⅓.

## What's proved

`stet prove` proves these statements for every input, except where one says that a part of it is
only tested.

**Every save follows these rules, whichever route makes it.**
- The table starts empty. After that it's only ever replaced by the result of one change, so all
  that's proved of a change below holds of what's saved.
- The same save records that change under the next number, and lists each bucket that changed its
  hop once, and no other. The record is never altered otherwise.
- No hop is brought in whose name looks like a secret. That this check finds every key and session,
  and refuses no other kind of name, is only tested.
- The hash key and the number of buckets never change. These two rules, and that the number goes up
  with each change, are also checked at each save as the server runs.

**These rules limit which buckets move, for any hops and weights.**
- When one hop leaves and nothing else changes, all of its buckets move and no others do. When one
  joins and nothing else changes, buckets move only to it. A new weight for a drained hop moves
  nothing.
- A batch moves no bucket between two hops that are active both before and after, unless some hop
  that stays active has a new weight. No bucket is left with a hop that isn't active.
- No change moves more buckets than it would take to reach the nearest balanced table, and no hop
  both gives and takes.
- When a change balances the table, the hops that it didn't alter gain and lose as few buckets in
  all as any balanced table allows.
- When a change only gives one hop a new weight, no other hop is taken under its share while that
  one is over its own, or pushed over while that one is under.

**Hops get their shares, as far as paths allow.**
- A rebalance, or a new weight for a hop that stays active, always leaves the table balanced.
- Any other change leaves it balanced if the moves allowed above can do that. They always can if the
  table was balanced, only one hop changes, and the shares are as large as "Paths and shares" says.
- Even when they can't:
  - Each hop that joins is less than one bucket from its share. It gets its share rounded up if any
    hop is still a whole bucket over.
  - A hop that gains buckets ends up less than one over its share, and one that loses some ends up
    less than one under.
  - Of the hops that the change didn't alter, those that gain are the furthest under their shares,
    and those that lose are the furthest over.
  - If the table was balanced and only one hop changes, every hop is less than two buckets from its
    share. There's no such limit otherwise: a single batch, or a series of changes, can take a hop
    hundreds of buckets from its share.

**Edits do what they say.**
- They change the hops that they name, in order, and leave the other hops' weights and states alone.
- An edit is refused only if its name is unknown or in use, or the list of hops is full, and the
  refusal has the first such edit's number. Otherwise, a change is refused only if no hop would be
  active at the end.
- A batch of one edit gives the same table as that edit alone. Edits that leave every hop as it was
  leave the table as it was.
- The states that are worked out for the log are those of each edit's hop, just before and just
  after that edit. That working them out never panics is only tested.
- Working out the new table, its counts and its moves never overflows or panics.

**Lookups follow the saved table.**
- A lookup finds the flow's bucket with the saved key, and returns the present `last_change`.
  Without `since`, it gets the bucket's hop in the saved table.
- After a save that moves a bucket, a lookup whose `since` is less than `last_change` gets the hop
  that its bucket had just before, if that hop is still active. Any other gets the present one.
- After a save that moves no bucket, every lookup gets the hop that it got before, if that hop is
  still active, and otherwise the present one.
- `since` never alters a flow's bucket. A lookup never names a drained or removed hop, and has an
  answer whenever there's a hop.
- The hops of open connections are worked out once for each change, and kept in a cache. The rules
  for `since` are proved if the cache is up to date. That it is, and that filling it never panics,
  are only tested.

**Operators read what's saved, and a change needs their key.**
- The list of hops has each hop once, with its weight, its state and the number of buckets that name
  it. `is_balanced` is true just when the table is balanced, or there are no hops yet.
- The last change has the number and the moves that were saved, and `buckets_moved` is their total.
- A preview lists the hops of the very table that its edits would save, and every bucket that they
  would move, with the present `last_change`. It's refused just when they would be, leaving aside
  `if_last_change`.
- With another hash key, the list of hops, the last change, a preview, and what a change saves or
  why it's refused would all be the same. So would a lookup, if its flow fell in the same bucket.
- A change or a preview is only made in a request that has passed the check for an operator's
  key.

**Adding an admin picks the right ones to shut out.**
- Every other admin is chosen to be shut out, unless they already are, and the new one never is.
  That this really ends their password and sessions is only tested.

The proofs stop at the functions that the routes call: those that read and save the state, build the
replies, work out an edit's states and choose which admins to shut out. They take the store's word
for its rows, and say nothing of time or memory.

## What's only tested

`stet test --scripts` runs the tests. Nothing in this list is proved.

- Each route passes on the flow or the change that was asked for, and sends the answer that it gets.
  Generated changes compare the operators' counts and moves with the routers' lookups.
- `since` is read correctly, a lookup saves nothing, and the cache for open connections is filled
  again after each change or restart. Generated changes and batches compare lookups that have
  `since` with a model, through whole series of changes.
- A record that an earlier release saved gives the lookups that it did.
- The hash is right, and depends only on the flow and the key. `GET /lookup` has to give fixed
  buckets for a known key, so that a release can't move the flows of a saved table.
- A batch's body is read correctly, `if_last_change` is checked, and refusals have the right order
  and wording. A preview saves nothing, and works on a full disk.
- A change or a preview is refused if it has a query, or more in its body than it takes.
- Batches with the same net effect move the same buckets, and a change to one hop moves the same
  ones as it did before there were batches.
- The last change has the right `action`, `hop`, `edits` and `made_at`, its moves are grouped by
  hop, and hops are listed in order. The log says enough of a change to undo it: generated changes
  are undone from their lines alone.
- The hash key stays out of whole replies, which are compared under two keys for every route and
  kind of caller. The log is only searched for the key in hex, base64 and decimal.
- Keys, sessions and passwords stay out of the log, even if they're sent in the wrong place, apart
  from a password that's a valid name for a hop.
- Each route works for its own callers and no others, and the check for an operator's key is right.
- A shut-out admin's password and sessions get 401, the keys go on working, and only the right
  starts add an admin. Adding one and shutting out the others are saved together or not at all,
  whatever fails.
- A retry isn't done twice, and what's kept for it doesn't grow with the table.
- The rules hold when callers overlap, and through a restart, a power loss or a disk fault.
- The heaviest changes fit the server's limits. A script tries them on the built server with the
  most buckets, hops and edits.
- Revoking the most keys, one by one, takes under 30 seconds. That test is slow/many_keys.stet,
  which is run by hand.
