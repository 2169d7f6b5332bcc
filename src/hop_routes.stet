// The routes that operators use.
import error
import json { Json }
import server/http { Body, Request, Response }
import server/verbs { Verbs }
import ./access { Operator }
import ./batch_request { BatchRequest }
import ./hop_log
import ./hop_table { max_hops, Change, EditFault, HopName, Refusal, Weight }
import ./replies { ChangeReply, HopsReply, PreviewReply }
import ./state { database, State }

pub fn add_routes(edit router: http.Router<Text>) {
  router.read("GET /hops", list)
  router.write("POST /hops", add)
  router.write("DELETE /hops/:name", remove)
  router.write("POST /hops/:name/drain", drain)
  router.write("POST /hops/:name/resume", resume)
  router.write("PUT /hops/:name/weight", set_weight)
  router.write("POST /rebalance", rebalance)
  router.read("GET /last-change", show_last_change)
  router.with(http.Options { max_body: batch_request.max_body }, group => {
    group.write("POST /changes", apply_batch)
    group.read("POST /changes/preview", preview_batch)
  })
}

fn list(_: Operator, request: Request) -> HopsReply {
  database.read(request, state => replies.hops(state))
}

data NewHop is Json { name: HopName, weight: Weight = 1 }

fn add(operator: Operator, request: Request, new: NewHop) -> Response {
  apply(operator, request, :add(new.name, new.weight), status: 201)
}

fn remove(operator: Operator, request: Request, name: HopName, body: Body) -> Response {
  refuse_body(body)
  apply(operator, request, :remove(name))
}

fn drain(operator: Operator, request: Request, name: HopName, body: Body) -> Response {
  refuse_body(body)
  apply(operator, request, :drain(name))
}

fn resume(operator: Operator, request: Request, name: HopName, body: Body) -> Response {
  refuse_body(body)
  apply(operator, request, :resume(name))
}

data NewWeight is Json { weight: Weight }

fn set_weight(operator: Operator, request: Request, name: HopName, new: NewWeight) -> Response {
  apply(operator, request, :set_weight(name, new.weight))
}

fn rebalance(operator: Operator, request: Request, body: Body) -> Response {
  refuse_body(body)
  apply(operator, request, :rebalance)
}

fn apply_batch(operator: Operator, request: Request, batch: BatchRequest) -> Response {
  apply(operator, request, batch.change(), if_last_change: batch.if_last_change)
}

fn preview_batch(_: Operator, request: Request, batch: BatchRequest) -> PreviewReply {
  refuse_query(request)
  change = batch.change()
  refuse_secret_names(change)
  database.read(request, state => {
    check_last_change(state, batch.if_last_change)
    replies.preview(state, change) catch refusal { fail error_for(refusal, change) }
  })
}

// Saves a change, and responds with the hops as it left them.
fn apply(
  operator: Operator,
  request: Request,
  change: Change,
  status: u16 = 200,
  if_last_change: Int? = none,
) -> Response {
  refuse_query(request)
  refuse_secret_names(change)
  database.write(request, operator.caller, (state, tx) => {
    check_last_change(state, if_last_change)
    before = state.current_table()
    state.apply(change, tx.now) catch refusal { fail error_for(refusal, change) }
    hop_log.log_change(edit tx, before, change)
    http.json_of(status, replies.hops(state))
  }) catch error.Error { cause: :already_done, .. } {
    // This is a retry, and the first response was too large to keep.
    http.json_of(status, list(operator, request))
  }
}

// The library ignores a query or a body that a handler doesn't read, but its sender may have meant
// it as a guard.
fn refuse_query(request: Request) {
  if request.target().cut('?').1 is some(query) and not query.is_empty() {
    fail error.bad_request("This route takes no query parameters.")
  }
}

fn refuse_body(body: Body) {
  if body.bytes.is_empty() or is_empty_object(body.bytes) { return }
  fail error.bad_request("This route takes no body, other than an empty JSON object.")
}

fn is_empty_object(bytes: [u8]) -> Bool {
  sent = json.parse(bytes) catch _ { return false }
  sent.json() == "\{}"
}

fn refuse_secret_names(change: Change) {
  number = change.edit_with_secret() else return
  if change is :batch(_) {
    fail error.bad_request("The name in edit {number} looks like it has a key or a session in it.")
  }

  fail error.bad_request("The name looks like it has a key or a session in it.")
}

fn check_last_change(state: State, expected: Int?) {
  present = state.last_change_number()
  if expected is some(number) and number != present {
    fail error.conflict("The last change is number {present}.", code: "table_changed")
  }
}

fn error_for(refusal: Refusal, change: Change) -> error.Error {
  match refusal {
    :bad_edit(number, fault) if change is :batch(_) => error_in_batch(number, fault)
    :bad_edit(_, :no_such_hop) => error.not_found()
    :bad_edit(_, :name_taken) =>
      error.conflict("There's already a hop with that name.", code: "name_taken")
    :bad_edit(_, :too_many_hops) =>
      error.conflict("A table has at most {max_hops} hops.", code: "too_many_hops")
    :no_active_hop => error.conflict("The buckets need an active hop.", code: "no_active_hop")
  }
}

// A message is logged, so it leaves out the hop's name, which may be a secret pasted by mistake.
fn error_in_batch(number: Int, fault: EditFault) -> error.Error {
  match fault {
    :no_such_hop => error.not_found("There's no hop with the name in edit {number}.")
    :name_taken =>
      error.conflict("There's already a hop with the name in edit {number}.", code: "name_taken")
    :too_many_hops =>
      error.conflict("There's no room for the hop in edit {number}.", code: "too_many_hops")
  }
}

fn show_last_change(_: Operator, request: Request) -> ChangeReply {
  error.found(database.read(request, state => replies.last_change(state)))
}
