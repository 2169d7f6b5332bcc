# Resilient multipath bucket table

An HTTP service that maps flows onto next hops. It saves a table of buckets, each naming a hop, and
hashes a flow's addresses and ports with a secret key to a bucket. When a hop leaves or joins, the
fewest possible buckets move, and every other flow keeps its path.

## Running it

    stet build
    ADMIN_NAME=admin ADMIN_PASSWORD='choose a password' tmp/main

| Setting | Meaning |
|-|-|
| `ADMIN_NAME`, `ADMIN_PASSWORD` | Adds an admin, who issues the keys. It's needed only once |
| `BUCKETS` | The table's size, from 1 to 65,536, which is the default. It's fixed at the first start |
| `DATA` | The folder for the table, the hash key and the API keys. The default is `data` |
| `HOST`, `PORT`, `HOSTS` | Where it listens (127.0.0.1:8080), and the names that it answers to |

Log in, and issue a key for an operator and one for a router. Each key is shown only once.

    url=http://127.0.0.1:8080
    field() { python3 -c "import json, sys; print(json.load(sys.stdin)['$1'])"; }
    admin=$(curl -s $url/login --json '{"name": "admin", "password": "choose a password"}' | field token)
    operator=$(curl -s $url/keys --oauth2-bearer $admin --json '{"kind": "operator", "label": "noc"}' | field key)
    router=$(curl -s $url/keys --oauth2-bearer $admin --json '{"kind": "router", "label": "edge"}' | field key)

Add two hops, look a flow up, and then drain a hop and see what moved:

    curl $url/hops --oauth2-bearer $operator --json '{"name": "10.0.0.1"}'
    curl $url/hops --oauth2-bearer $operator --json '{"name": "10.0.0.2", "weight": 3}'
    curl "$url/lookup?src=192.0.2.1&src_port=40000&dst=198.51.100.7&dst_port=443" --oauth2-bearer $router
    curl -X POST $url/hops/10.0.0.1/drain --oauth2-bearer $operator
    curl $url/last-change --oauth2-bearer $operator

## Routes

| Route | Caller | What it does |
|-|-|-|
| `GET /lookup?src&src_port&dst&dst_port` | router, operator | Returns the flow's `bucket` and `hop` |
| `GET /hops` | operator | Lists each hop's `weight` and number of `buckets`, and whether the table `is_balanced` |
| `POST /hops` `{name, weight?}` | operator | Adds a hop. The default weight is 1 |
| `PUT /hops/:name/weight` `{weight}` | operator | Changes a hop's weight |
| `POST /hops/:name/drain` | operator | Moves all of a hop's buckets away, and keeps the hop and its weight |
| `POST /hops/:name/resume` | operator | Lets a drained hop join again |
| `DELETE /hops/:name` | operator | Removes a hop |
| `POST /rebalance` | operator | Balances a table that isn't, with the fewest moves (see below) |
| `GET /last-change` | operator | Returns the last change, with its `moves`, each a list of `buckets` that went `from` one hop `to` another |
| `POST /login` `{name, password}`, `POST /logout` | admin | Begins or ends a session |
| `PUT /password` `{password, new_password}` | admin | Changes the admin's password |
| `POST /keys` `{kind, label, password?}` | admin | Issues a key. It needs the password from ten minutes after logging in |
| `GET /keys`, `DELETE /keys/:id` | admin | Lists the keys, or revokes one |
| `GET /healthz` | anyone | Says whether the server is ready |

A change to the hops responds as `GET /hops` does, once it's on disk. Send an `idempotency-key`
header to make it safe to retry. A table has up to 1,024 hops, with weights from 1 to 1,000,000.

## Paths and shares

When some hops have very small shares, a leave or a join may be unable to bring every hop within one
bucket of its share without moving other hops' flows. The flows then stay where they are, and
`is_balanced` is false until a later change or `POST /rebalance` mends it. That never happens while
every active hop's share is at least the square root of the table's size. With 65,536 buckets, that
means at least 1/256 of the total weight.

## What's proved

These are proved of the table itself, for any hops, weights and series of changes:
- When a hop is drained or removed, all of its buckets move and no others do. When one is added or
  resumed, buckets move only to it.
- After any of those, every hop is less than one bucket from its share, if that can be done with just
  those moves. It always can if the table was balanced and the shares are as large as described
  above, both before and after.
- After a rebalance, or a new weight for an active hop, every hop is less than one bucket from its
  share. `is_balanced` is true just when that's so, or there are no hops yet.
- No change moves more buckets than it would take to reach the nearest balanced table.
- A lookup never names a drained or removed hop, and always has an answer once there's a hop.
- A change does what it says to the hop that it names, and leaves the others' weights and states
  alone. It's refused only for a name that's unknown or in use, for a full list of hops, or because
  no hop would be active.

## What's checked as it runs, or only tested

Every save is checked for a changed hash key, a resized table, or a change without a record.

The rest is only tested: the hash and that it depends only on the flow and the key, the counts and
moves that are reported, the routes that pass requests to the table, who may call them, callers who
overlap, and what survives a restart, a power loss or a disk fault. So is that a change never
overflows or panics, which a script tries on the built server with the most buckets and hops.
