// Requests to change the hops, for tests that have them generated.
import json
import server/scenarios { Reply, TestClient }
import ./clients { add_hop }

// With few names, generated steps often meet the same hop.
pub type Letter = a | b | c | d
pub type SmallWeight = Int where 1 <= it <= 9
pub type Action = add | remove | drain | resume | set_weight | rebalance

// An action that takes no hop or no weight leaves it unused.
pub data Step { action: Action, hop: Letter, weight: SmallWeight }

// A step that a batch can have.
pub type EditStep = Step where it.action is not :rebalance

// Sends the step to its own route.
pub fn Step.send(self, operator: TestClient) -> Reply {
  path = "/hops/{@hop.name}"
  match @action {
    :add => add_hop(operator, @hop.name, @weight)
    :remove => operator.delete(path)
    :drain => operator.post("{path}/drain", "")
    :resume => operator.post("{path}/resume", "")
    :set_weight => operator.put("{path}/weight", json.object().put("weight", Int(@weight)).finish())
    :rebalance => operator.post("/rebalance", "")
  }
}

// Writes the steps as `send_batch` takes them, as in "drain a, add b 2".
pub fn words_of(steps: [EditStep]) -> Text { steps.map(step => step.words()).join(", ") }

fn Step.words(self) -> Text {
  "{@action.name} {@hop.name}" + if @action is :add | :set_weight { " {@weight}" } else { "" }
}
