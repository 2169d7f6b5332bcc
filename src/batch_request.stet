// The body of a request for a batch.
import error
import json { Json }
import ./hop_table { Change, Edit, EditAction, HopName, Weight }

const max_edits = 2_048

// This is 512 bytes an edit. One with the longest name takes 113, without spaces or escapes.
pub const max_body = 1 << 20

data SentEdit { action: EditAction, hop: HopName, weight: Weight? }
SentEdit is Json { null_is_none = false }

type SentEdits = List<SentEdit> where 1 <= it.size <= max_edits, "must have 1 to 2,048 edits"

pub type BatchRequest { edits: SentEdits, pub readonly if_last_change: Int? }

// A null would otherwise turn off the check that its sender meant to ask for.
pub BatchRequest is Json { null_is_none = false }

// Fails with 400 if an edit has a weight that it shouldn't, or lacks one.
pub fn BatchRequest.change(self) -> Change {
  var edits = List<Edit>()
  for index, sent in @edits { edits.push(sent.checked(number: index + 1)) }
  :batch(edits)
}

fn SentEdit.checked(self, number: Int) -> Edit {
  match (@action, @weight) {
    (:add, weight) => :add(@hop, weight else 1)
    (:remove, none) => :remove(@hop)
    (:drain, none) => :drain(@hop)
    (:resume, none) => :resume(@hop)
    (:set_weight, some(weight)) => :set_weight(@hop, weight)
    (:set_weight, none) => fail error.bad_request("The action in edit {number} needs a weight.")
    (:remove | :drain | :resume, some(_)) =>
      fail error.bad_request("The action in edit {number} takes no weight.")
  }
}
