// Proves that replies give nothing away about the hash key, apart from a flow's bucket. Nothing
// calls this code. Add to it if you add a reply that reads the state.
part of state

import ./hop_table { Refusal }
import ./replies

fn State.with_key(self, key: HashKey) -> State {
  var other = copy self
  other.hash_key.put(only_row, key)
  other
}

// With another key, an operator would read the same hops and the same last change.
pub fn reads_hide_key(state: State, key: HashKey) -> ProofOnly<Bool> fails nothing {
  claim result

  other = state.with_key(key)
  (hops, other_hops) = (replies.hops(state), replies.hops(other))
  (change, other_change) = (replies.last_change(state), replies.last_change(other))
  proof_only(identical(hops, other_hops) and identical(change, other_change))
}

// With another key, a change would get the same refusal, or save the same table and record.
pub fn changes_hide_key(state: State, key: HashKey, change: Change, now: Moment) -> ProofOnly<Bool>
    fails nothing {
  claim result

  (one, refusal) = state.after_trying(change, now)
  (other, other_refusal) = state.with_key(key).after_trying(change, now)
  proof_only(
    refusal == other_refusal
      and identical(one.saved_table(), other.saved_table())
      and identical(one.saved_record(), other.saved_record()),
  )
}

fn State.after_trying(self, change: Change, now: Moment) -> (State, Refusal?) {
  var changed = copy self
  changed.apply(change, now) catch refusal { return (changed, refusal) }
  (changed, none)
}

// With another key, a preview would show the same, or get the same refusal.
pub fn previews_hide_key(state: State, key: HashKey, change: Change) -> ProofOnly<Bool>
    fails nothing {
  claim result

  (one, other) = (state.try_preview(change), state.with_key(key).try_preview(change))
  proof_only(identical(one, other))
}

fn State.try_preview(self, change: Change) -> (replies.PreviewReply?, Refusal?) {
  shown = replies.preview(self, change) catch refusal { return (none, refusal) }
  (shown, none)
}

// With another key that puts a flow in the same bucket, its lookup would get the same answer.
pub fn lookups_hide_key(state: State, key: HashKey, flow: Flow, since: Int?) -> ProofOnly<Bool>
    fails nothing {
  claim result

  rekeyed = state.with_key(key)
  one = replies.lookup(state, state.open_table(), flow, since)
  other = replies.lookup(rekeyed, rekeyed.open_table(), flow, since)
  proof_only(one == other or (one is some(a) and other is some(b) and a.bucket != b.bucket))
}
