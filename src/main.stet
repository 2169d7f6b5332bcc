// A service that maps flows onto next hops through a saved bucket table. NOTES.md lists the rules
// that must always hold.

import cores
import settings
import system
import server/api_keys
import server/auth
import server/config
import server/http
import server/members
import server/rules
import server/saved_state
import ./access
import ./admin_routes
import ./admins
import ./flows { HashKey }
import ./hop_routes
import ./hop_table { max_buckets, BucketCount }
import ./lookup_routes
import ./open_connections/cache { LatestTable, OpenTableCache }
import ./replies
import ./state { database }

// The hops are only ever changed in a request whose caller was found to have an operator's key.
claim before state.State.apply(_, _, _) inside http.run_route { access.Operator.admit returned _ }
claim never uses hop_table.HopTable.after except [state.State.apply, replies.preview]

// A preview needs an operator's key too.
claim before replies.preview(_, _) inside http.run_route { access.Operator.admit returned _ }

// Nothing but the adding of an admin shuts one out.
claim never uses admins.shut_out except [admins.shut_out_others]
claim never uses members.disable except [admins.shut_out]
claim never uses members.set_password except [admins.shut_out]

// There can be 20,000 keys, so only the route that shows them all may list them.
claim never uses api_keys.list except [admin_routes.list_keys]

fn add_routes(edit router: http.Router<Text>) {
  admin_routes.add_routes(edit router)
  router.with(access.by_key, group => {
    hop_routes.add_routes(edit group)
    lookup_routes.add_routes(edit group)
  })

  router.health("/healthz", () => true)
}

fn sign_in(request: http.SignInRequest) -> auth.SignIn<Text> {
  members.identify_caller(request, database.members())
}

// Saves an empty table and a new hash key on the first start. A later start can't ask for another
// number of buckets, since that would move nearly every flow.
fn set_up_table(wanted: BucketCount?) {
  if not database.state().is_set_up() {
    key = HashKey.random()
    database.change(rules.no_caller(), (state, _) => state.set_up(wanted else max_buckets, key))
  }

  saved = database.state().current_table().bucket_count()
  if wanted is some(count) and count != saved {
    fail settings.invalid("BUCKETS", "the saved table has {saved} buckets, and can't be resized")
  }
}

fn main() {
  system.private_file_modes()  // so that this machine's other users can't read what it saves
  host = settings.host("HOST") else "127.0.0.1"
  port = settings.port("PORT") else 8080
  bucket_count = settings.int("BUCKETS", 1, max_buckets)

  // There are no `logged_params`, since a caller can paste a secret into a path. Each write logs
  // its own key or hop, once it has found that there is one.
  http_config = http.Config {
    max_body: 65_536,
    staff_role: access.admin_role,
    max_kept_response: 4_096,  // Each is kept for a day, and a list of hops can be 30 times this.
  }

  // Check the settings first, since opening the data may upgrade it, and that can't be undone.
  http_config.validate(host)
  with saved_state.Store = database.open() {
    set_up_table(bucket_count)
    admins.add_from_settings()
    with OpenTableCache = LatestTable.new() {
      cores.each(config.core_count(port), _ => {
        http.serve(
          host,
          port,
          http_config,
          sign_in,
          http.coded_errors,
          add_routes,
          store: database.upkeep(),
        )
      })
    }
  }
}
