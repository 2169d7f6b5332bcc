// The routes that operators use. refusals.stet has the checks that their changes go through.
import error
import json { Json }
import server/http { Body, Request, Response }
import server/verbs { Verbs }
import ./access { Operator }
import ./batch_request { BatchRequest }
import ./hop_log
import ./hop_table { Change, HopName, Weight }
import ./refusals
import ./replies { ChangeReply, HopsReply, PreviewReply }
import ./state { database }

pub fn add_routes(edit router: http.Router<Text>) {
  router.read("GET /hops", list)
  router.write("POST /hops", add)
  router.write("DELETE /hops/:name", remove)
  router.write("POST /hops/:name/drain", drain)
  router.write("POST /hops/:name/resume", resume)
  router.write("PUT /hops/:name/weight", set_weight)
  router.write("POST /rebalance", rebalance)
  router.read("GET /last-change", show_last_change)
  router.with(http.Options { max_body: batch_request.max_body }, group => {
    group.write("POST /changes", apply_batch)
    group.read("POST /changes/preview", preview_batch)
  })
}

fn list(_: Operator, request: Request) -> HopsReply {
  database.read(request, state => replies.hops(state))
}

fn show_last_change(_: Operator, request: Request) -> ChangeReply {
  error.found(database.read(request, state => replies.last_change(state)))
}

data NewHop is Json { name: HopName, weight: Weight = 1 }

fn add(operator: Operator, request: Request, body: Body, new: NewHop) -> Response {
  apply(operator, request, body, :add(new.name, new.weight), status: 201)
}

fn remove(operator: Operator, request: Request, name: HopName, body: Body) -> Response {
  apply(operator, request, body, :remove(name))
}

fn drain(operator: Operator, request: Request, name: HopName, body: Body) -> Response {
  apply(operator, request, body, :drain(name))
}

fn resume(operator: Operator, request: Request, name: HopName, body: Body) -> Response {
  apply(operator, request, body, :resume(name))
}

data NewWeight is Json { weight: Weight }

fn set_weight(
  operator: Operator,
  request: Request,
  name: HopName,
  body: Body,
  new: NewWeight,
) -> Response {
  apply(operator, request, body, :set_weight(name, new.weight))
}

fn rebalance(operator: Operator, request: Request, body: Body) -> Response {
  apply(operator, request, body, :rebalance)
}

fn apply_batch(operator: Operator, request: Request, body: Body, batch: BatchRequest) -> Response {
  apply(operator, request, body, batch.change(), if_last_change: batch.if_last_change)
}

fn preview_batch(_: Operator, request: Request, body: Body, batch: BatchRequest) -> PreviewReply {
  refusals.refuse_query(request)  // Unlike a batch, a preview reports this ahead of a stray weight.
  wanted = refusals.checked(request, body, batch.change(), batch.if_last_change)
  database.read(request, state => {
    wanted.attempt(state.last_change_number(), change => replies.preview(state, change))
  })
}

// Saves a change, and responds with the hops as it left them.
fn apply(
  operator: Operator,
  request: Request,
  body: Body,
  take change: Change,
  status: u16 = 200,
  if_last_change: Int? = none,
) -> Response {
  wanted = refusals.checked(request, body, change, if_last_change)
  database.write(request, operator.caller, (state, tx) => {
    wanted.attempt(state.last_change_number(), checked => {
      before = state.current_table()
      state.apply(checked, tx.now)
      hop_log.log_change(edit tx, before, checked)
    })

    http.json_of(status, replies.hops(state))
  }) catch error.Error { cause: :already_done, .. } {
    // This is a retry, and the first response was too large to keep.
    http.json_of(status, list(operator, request))
  }
}
