// The route with which a router asks where a flow goes. An operator's key works here too.
import addr { Addr }
import error
import server/http { SignedIn }
import server/verbs { Verbs }
import ./flows { Flow }
import ./replies { LookupReply }
import ./state { database }

pub fn add_routes(edit router: http.Router<Text>) { router.read("GET /lookup", look_up) }

data FlowQuery is http.Query { src: Addr, src_port: u16, dst: Addr, dst_port: u16 }

fn look_up(_: SignedIn<Text>, query: FlowQuery) -> LookupReply {
  flow = Flow {
    source: query.src,
    source_port: query.src_port,
    destination: query.dst,
    destination_port: query.dst_port,
  }

  replies.lookup(database.state(), flow)
    else fail error.conflict("No hop has been added yet.", code: "no_active_hop")
}
