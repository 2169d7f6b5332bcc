// The route with which a router asks where a flow goes. An operator's key works here too.
import addr { Addr }
import error
import server/http { SignedIn }
import server/verbs { Verbs }
import ./flows { Flow }
import ./open_connections/cache
import ./replies { LookupReply }
import ./state { database }

pub fn add_routes(edit router: http.Router<Text>) { router.read("GET /lookup", look_up) }

// This is kept as text, since it may have more digits than an Int can.
type WholeNumber = Text
  where not it.is_empty() and it.bytes.all(c => c.is_digit()), "must be a whole number, 0 or more"

data FlowQuery { src: Addr, src_port: u16, dst: Addr, dst_port: u16, since: WholeNumber? }
FlowQuery is http.Query { null_is_none = false }

fn look_up(_: SignedIn<Text>, query: FlowQuery) -> LookupReply {
  flow = Flow {
    source: query.src,
    source_port: query.src_port,
    destination: query.dst,
    destination_port: query.dst_port,
  }

  // A number that's too large for an Int is past every change, which is the same as having none.
  since = query.since?.to_int()
  state = database.state()
  replies.lookup(state, cache.open_table(state), flow, since)
    else fail error.conflict("No hop has been added yet.", code: "no_active_hop")
}
