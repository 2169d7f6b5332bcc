// The routes that operators use.
import json { Json }
import server/http { Anyone }
import server/verbs { Verbs }
import ./state { database }

pub fn add_routes(edit router: http.Router<()>) { router.read("GET /hops", list) }

data HopsReply is Json { bucket_count: Int }

fn list(_: Anyone) -> HopsReply { HopsReply { bucket_count: database.state().bucket_count() } }
