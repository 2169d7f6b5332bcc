// The routes that operators use.
import error
import json { Json }
import server/http { Request, Response }
import server/verbs { Verbs }
import ./access { Operator }
import ./hop_table { max_hops, Change, HopName, Refusal, Weight }
import ./replies { ChangeReply, HopsReply }
import ./state { database }

pub fn add_routes(edit router: http.Router<Text>) {
  router.read("GET /hops", list)
  router.write("POST /hops", add)
  router.write("DELETE /hops/:name", remove)
  router.write("POST /hops/:name/drain", drain)
  router.write("POST /hops/:name/resume", resume)
  router.write("PUT /hops/:name/weight", set_weight)
  router.write("POST /rebalance", rebalance)
  router.read("GET /last-change", show_last_change)
}

fn list(_: Operator, request: Request) -> HopsReply {
  database.read(request, state => replies.hops(state))
}

data NewHop is Json { name: HopName, weight: Weight = 1 }

fn add(operator: Operator, request: Request, new: NewHop) -> Response {
  apply(operator, request, :add(new.name, new.weight), status: 201)
}

fn remove(operator: Operator, request: Request, name: HopName) -> Response {
  apply(operator, request, :remove(name))
}

fn drain(operator: Operator, request: Request, name: HopName) -> Response {
  apply(operator, request, :drain(name))
}

fn resume(operator: Operator, request: Request, name: HopName) -> Response {
  apply(operator, request, :resume(name))
}

data NewWeight is Json { weight: Weight }

fn set_weight(operator: Operator, request: Request, name: HopName, new: NewWeight) -> Response {
  apply(operator, request, :set_weight(name, new.weight))
}

fn rebalance(operator: Operator, request: Request) -> Response {
  apply(operator, request, :rebalance)
}

// Saves a change, and responds with the hops as it left them.
fn apply(operator: Operator, request: Request, change: Change, status: u16 = 200) -> Response {
  database.write(request, operator.caller, (state, tx) => {
    state.apply(change, tx.now) catch refusal { fail error_for(refusal) }
    (action, hop) = replies.action_and_hop(change)
    tx.log_after_commit("hops: {action} {hop else "-"} by {tx.caller_id}")
    http.json_of(status, replies.hops(state))
  }) catch error.Error { cause: :already_done, .. } {
    // This is a retry, and the first response was too large to keep.
    http.json_of(status, list(operator, request))
  }
}

fn error_for(refusal: Refusal) -> error.Error {
  match refusal {
    :bad_edit(_, :no_such_hop) => error.not_found()
    :bad_edit(_, :name_taken) =>
      error.conflict("There's already a hop with that name.", code: "name_taken")
    :bad_edit(_, :too_many_hops) =>
      error.conflict("A table has at most {max_hops} hops.", code: "too_many_hops")
    :no_active_hop => error.conflict("The buckets need an active hop.", code: "no_active_hop")
  }
}

fn show_last_change(_: Operator, request: Request) -> ChangeReply {
  error.found(database.read(request, state => replies.last_change(state)))
}
