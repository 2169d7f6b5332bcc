// The checks that every change and preview goes through once its inputs have been read, and the
// errors that they give. `checked` comes first, and `attempt` runs on the saved state.
import error
import json
import server/http { Body, Request }
import ./hop_table { max_hops, Change, EditFault, Refusal }

// A change whose request has passed the checks that need no table.
pub type CheckedChange { change: Change, if_last_change: Int? }
  claim @change.edit_with_secret() is none

// Fails with 400 if part of the request would be ignored, or a new name may hold a secret.
pub fn checked(
  request: Request,
  body: Body,
  take change: Change,
  if_last_change: Int?,
) -> CheckedChange {
  if not is_read_from_body(change) { refuse_body(body) }
  refuse_query(request)
  if change.edit_with_secret() is some(number) { fail edit_error(change, number, :secret_name) }
  CheckedChange { change, if_last_change }
}

// Passes the change to `make`, which applies or previews it on the table that change number
// `last_change` left. Fails with the error for the caller if it's refused.
pub fn CheckedChange.attempt<T>(self, last_change: Int, make: fn(Change) -> T fails Refusal) -> T {
  if @if_last_change is some(expected) and expected != last_change {
    fail error.conflict("The last change is number {last_change}.", code: "table_changed")
  }

  make(@change) catch refusal {
    match refusal {
      :bad_edit(number, fault) => fail edit_error(@change, number, :in_table(fault))
      :no_active_hop =>
        fail error.conflict("The buckets need an active hop.", code: "no_active_hop")
    }
  }
}

table is_read_from_body(change: Change) -> Bool {
  :add(_, _) or :set_weight(_, _) or :batch(_)        => true
  :remove(_) or :drain(_) or :resume(_) or :rebalance => false
}

// The library ignores a body or a query that a handler doesn't read, but its sender may have meant
// it as a guard.
fn refuse_body(body: Body) {
  if body.bytes.is_empty() or is_empty_object(body.bytes) { return }
  fail error.bad_request("This route takes no body, other than an empty JSON object.")
}

fn is_empty_object(bytes: [u8]) -> Bool {
  sent = json.parse(bytes) catch _ { return false }
  sent.json() == "\{}"
}

pub fn refuse_query(request: Request) {
  if request.target().cut('?').1 is some(query) and not query.is_empty() {
    fail error.bad_request("This route takes no query parameters.")
  }
}

type Fault = secret_name | in_table(EditFault)

// Only a batch's message gives the edit's number. None gives the hop's name, since a message is
// logged, and the name may be a secret that was pasted by mistake.
fn edit_error(change: Change, number: Int, fault: Fault) -> error.Error {
  if change is :batch(_) {
    match fault {
      :secret_name =>
        error.bad_request("The name in edit {number} looks like it has a key or a session in it.")
      :in_table(:no_such_hop) => error.not_found("There's no hop with the name in edit {number}.")
      :in_table(:name_taken) =>
        error.conflict("There's already a hop with the name in edit {number}.", code: "name_taken")
      :in_table(:too_many_hops) =>
        error.conflict("There's no room for the hop in edit {number}.", code: "too_many_hops")
    }
  } else {
    match fault {
      :secret_name => error.bad_request("The name looks like it has a key or a session in it.")
      :in_table(:no_such_hop) => error.not_found()
      :in_table(:name_taken) =>
        error.conflict("There's already a hop with that name.", code: "name_taken")
      :in_table(:too_many_hops) =>
        error.conflict("A table has at most {max_hops} hops.", code: "too_many_hops")
    }
  }
}
