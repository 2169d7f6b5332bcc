// What routers and operators are told about the table. The routes only send what these functions
// return, so put any new logic here, where the claims cover it.
import format { Flat }
import json { Json }
import ./flows { Flow }
import ./hop_table { Change, Edit, HopTable }
import ./moves { Move }
import ./state { State }

pub data LookupReply is Json { bucket: Int, hop: Text, last_change: Int }

// Takes what `State.route` does. Returns none if no hop has been added yet.
pub fn lookup(state: State, open: HopTable, flow: Flow, since: Int?) -> LookupReply? {
  spec present = state.saved_record()?.number else 0
  claim state.saved_key() is some(key)
    and (if since is some(opened) and opened < state.carried_through() {
      some(open)
    } else {
      state.saved_table()
    }) is some(used)
    and if used.route(key, flow) is some(expected) {
      result is some(reply)
        and reply.bucket == expected.bucket
        and reply.hop == expected.hop
        and reply.last_change == present
    } else {
      result is none
    }

  // Whatever `since` is, a flow keeps its bucket, and is never left without a hop or sent to one
  // that was drained or removed. `State.open_table` claims what this supposes of `open`.
  claim if state.saved_table() is some(now)
      and open.slots == now.slots
      and open.bucket_count() == now.bucket_count() {
    if result is some(reply) {
      state.saved_key()?.bucket_of(flow, now.bucket_count()) == some(reply.bucket)
        and now.is_active(reply.hop)
    } else {
      now.slots == [none]
    }
  }

  route = try state.route(open, flow, since)
  LookupReply { bucket: route.bucket, hop: route.hop, last_change: state.last_change_number() }
}

pub data HopReply { name: Text, weight: Int, is_drained: Bool, buckets: Int }

pub data HopsReply is Json {
  bucket_count: Int,
  last_change: Int,
  is_balanced: Bool,
  hops: List<HopReply>,
}

// Each of the table's hops is listed once, with the number of buckets whose flows go to it.
pub spec fn lists_hops(listed: [HopReply], current: HopTable) -> Bool {
  listed.size == current.slots.count(slot => slot is not none)
    and (every entry in listed { entry.buckets == current.count_named(entry.name) })
    and every slot in current.slots {
      if slot is some(hop) {
        any entry in listed {
          entry.name == hop.name
            and entry.weight == hop.weight
            and entry.is_drained == hop.is_drained
        }
      }
    }
}

pub spec fn HopsReply.describes(self, current: HopTable) -> Bool {
  lists_hops(@hops, current)
    and @bucket_count == current.bucket_count()
    and @is_balanced == current.is_balanced()
}

pub fn hops(state: State) -> HopsReply {
  claim state.saved_table() is some(current) and result.describes(current)
  claim result.last_change == (state.saved_record()?.number else 0)

  listing(state.current_table(), state.last_change_number())
}

fn listing(current: HopTable, last_change: Int) -> HopsReply {
  claim result.describes(current) and result.last_change == last_change

  listed = current.holdings().map(((hop, buckets)) => {
    HopReply { name: hop.name, weight: hop.weight, is_drained: hop.is_drained, buckets }
  })

  HopsReply {
    bucket_count: current.bucket_count(),
    last_change,
    is_balanced: current.is_balanced(),
    hops: listed.sorted_by(hop => hop.name[..]),
  }
}

pub data PreviewReply is Json { listed: Flat<HopsReply>, buckets_moved: Int, moves: List<Move> }

// Returns what a change would do, or fails with the Refusal that it would get.
pub fn preview(state: State, change: Change) -> PreviewReply {
  claim state.saved_table() is some(was)
    and if was.after(change) returns expected {
      succeeds
        and result.listed.value.describes(expected)
        and moves.are_exact(result.moves, was, expected)
    } else {
      fails
    }

  claim if succeeds {
    result.listed.value.last_change == (state.saved_record()?.number else 0)
      and result.buckets_moved == result.moves.sum(move => move.buckets.size)
  }

  before = state.current_table()
  after = before.after(change)
  moved = moves.between(before, after)
  PreviewReply {
    listed: Flat(listing(after, state.last_change_number())),
    buckets_moved: moved.sum(move => move.buckets.size),
    moves: moved,
  }
}

pub data EditReply { action: Text, hop: Text, weight: Int? }

pub data ChangeReply is Json {
  number: Int,
  made_at: Moment,
  action: Text,
  hop: Text?,
  edits: List<EditReply>?,
  buckets_moved: Int,
  moves: List<Move>,
}

// Returns none if there has been no change yet.
pub fn last_change(state: State) -> ChangeReply? {
  claim (result is none) == (state.saved_record() is none)
  claim if result is some(reply) and state.saved_record() is some(record) {
    reply.number == record.number
      and reply.moves == record.moves
      and reply.buckets_moved == record.moves.sum(move => move.buckets.size)
  }

  record = try state.last_change()
  (action, hop) = action_and_hop(record.change)
  ChangeReply {
    number: record.number,
    made_at: record.made_at,
    action,
    hop,
    edits: if record.change is :batch(edits) { edits.map(step => edit_reply(step)) } else { none },
    buckets_moved: record.moves.sum(move => move.buckets.size),
    moves: record.moves,
  }
}

fn action_and_hop(change: Change) -> (Text, Text?) {
  if change is :rebalance { return ("rebalance", none) }
  if change is :batch(_) { return ("batch", none) }
  [step] = change.edits() else panic("any other change is one edit")
  (step.action().name, step.hop_name())
}

fn edit_reply(step: Edit) -> EditReply {
  EditReply {
    action: step.action().name,
    hop: step.hop_name(),
    weight: if step is :add(_, weight) | :set_weight(_, weight) { weight } else { none },
  }
}
