// The routes that operators use.
import json { Json }
import server/http
import server/verbs { Verbs }
import ./access { Operator }
import ./state { database }

pub fn add_routes(edit router: http.Router<Text>) { router.read("GET /hops", list) }

data HopsReply is Json { bucket_count: Int }

fn list(_: Operator) -> HopsReply { HopsReply { bucket_count: database.state().bucket_count() } }
