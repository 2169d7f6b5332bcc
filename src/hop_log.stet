// What the log says of a change to the hops, which has to be enough to undo it.
import server/saved_state { Tx }
import ./hop_table { Change, Hop, HopTable }

// Logs a change that has been applied to `before`. A batch gets a line for each edit, since one
// line for them all could be over 100 KB.
pub fn log_change(edit tx: Tx, before: HopTable, change: Change) {
  if change is :rebalance {
    return tx.log_after_commit("hops: rebalance - by {tx.caller_id}")
  }

  edits = change.edits()
  for index, effect in before.effects(edits) {
    (action, hop) = (edits[index].action().name, edits[index].hop_name())
    var line: LogLine = "hops:"
    if change is :batch(_) { line.add(" batch {index + 1}/{edits.size}:") }

    // A hop that an earlier release added may have a secret in its name.
    line.add(if hop_table.may_hold_secret(hop) { " {action} (hidden)" } else { " {action} {hop}" })
    line.add(" by {tx.caller_id} ({state_of(effect.before)} -> {state_of(effect.after)})")
    tx.log_after_commit(line)
  }
}

fn state_of(slot: Hop?) -> LogLine {
  hop = slot else return "none"
  if hop.is_drained { "drained {hop.weight}" } else { "active {hop.weight}" }
}
