// What operators are told about the table. The routes only send what these functions return, so put
// any new logic here, where the claims cover it.
import json { Json }
import ./hop_table { Change, Edit, HopTable }
import ./moves { Move }
import ./state { State }

pub data HopReply { name: Text, weight: Int, is_drained: Bool, buckets: Int }

pub data HopsReply is Json {
  bucket_count: Int,
  last_change: Int,
  is_balanced: Bool,
  hops: List<HopReply>,
}

// Each of the table's hops is listed once, with the number of buckets whose flows go to it.
pub spec fn lists_hops(listed: [HopReply], current: HopTable) -> Bool {
  listed.size == current.slots.count(slot => slot is not none)
    and (every entry in listed { entry.buckets == current.count_named(entry.name) })
    and every slot in current.slots {
      if slot is some(hop) {
        any entry in listed {
          entry.name == hop.name
            and entry.weight == hop.weight
            and entry.is_drained == hop.is_drained
        }
      }
    }
}

pub fn hops(state: State) -> HopsReply {
  claim state.saved_table() is some(current)
    and lists_hops(result.hops, current)
    and result.bucket_count == current.bucket_count()
    and result.is_balanced == current.is_balanced()
  claim result.last_change == (state.saved_record()?.number else 0)

  current = state.current_table()
  listed = current.holdings().map(((hop, buckets)) => {
    HopReply { name: hop.name, weight: hop.weight, is_drained: hop.is_drained, buckets }
  })

  HopsReply {
    bucket_count: current.bucket_count(),
    last_change: state.last_change_number(),
    is_balanced: current.is_balanced(),
    hops: listed.sorted_by(hop => hop.name[..]),
  }
}

pub data EditReply { action: Text, hop: Text, weight: Int? = none }

pub data ChangeReply is Json {
  number: Int,
  made_at: Moment,
  action: Text,
  hop: Text?,
  edits: List<EditReply>?,
  buckets_moved: Int,
  moves: List<Move>,
}

// Returns none if there has been no change yet.
pub fn last_change(state: State) -> ChangeReply? {
  claim (result is none) == (state.saved_record() is none)
  claim if result is some(reply) and state.saved_record() is some(record) {
    reply.number == record.number
      and reply.moves == record.moves
      and reply.buckets_moved == record.moves.sum(move => move.buckets.size)
  }

  record = try state.last_change()
  (action, hop) = action_and_hop(record.change)
  ChangeReply {
    number: record.number,
    made_at: record.made_at,
    action,
    hop,
    edits: if record.change is :batch(edits) { edits.map(step => edit_reply(step)) } else { none },
    buckets_moved: record.moves.sum(move => move.buckets.size),
    moves: record.moves,
  }
}

pub fn action_and_hop(change: Change) -> (Text, Text?) {
  match change {
    :add(name, _) => ("add", name)
    :remove(name) => ("remove", name)
    :drain(name) => ("drain", name)
    :resume(name) => ("resume", name)
    :set_weight(name, _) => ("set_weight", name)
    :rebalance => ("rebalance", none)
    :batch(_) => ("batch", none)
  }
}

pub fn edit_reply(step: Edit) -> EditReply {
  match step {
    :add(hop, weight) => EditReply { action: "add", hop, weight }
    :remove(hop) => EditReply { action: "remove", hop }
    :drain(hop) => EditReply { action: "drain", hop }
    :resume(hop) => EditReply { action: "resume", hop }
    :set_weight(hop, weight) => EditReply { action: "set_weight", hop, weight }
  }
}
