// Passes abuse complaints down a chain of hosting resellers, and proposes the narrowest suspension
// when nobody fixes the problem. NOTES.md lists what must always hold.
import cores
import settings
import system
import server/auth
import server/config
import server/http
import server/members
import server/saved_state
import ./appeal_routes
import ./approval_routes
import ./block_routes
import ./case_routes
import ./emergency_routes
import ./member_routes
import ./policy { read_policy }
import ./privacy
import ./report_routes
import ./state { database }
import ./tree_routes
import ./turn_routes
import ./staff

fn add_routes(edit router: http.Router<Text>) {
  member_routes.add_routes(edit router)
  tree_routes.add_routes(edit router)
  report_routes.add_routes(edit router)
  case_routes.add_routes(edit router)
  turn_routes.add_routes(edit router)
  approval_routes.add_routes(edit router)
  emergency_routes.add_routes(edit router)
  block_routes.add_routes(edit router)
  appeal_routes.add_routes(edit router)
  router.health("/healthz", () => true)
}

fn sign_in(request: http.SignInRequest) -> auth.SignIn<Text> {
  members.identify_caller(request, database.members())
}

fn main() {
  system.private_file_modes()  // so that this machine's other users can't read what it saves
  host = settings.host("HOST") else "127.0.0.1"
  port = settings.port("PORT") else 8080
  policy = read_policy()
  http_config = http.Config { max_body: 65_536, staff_role: staff.staff_role }

  // Check the settings first, since opening the data may upgrade it, and that can't be undone.
  http_config.validate(host)
  with saved_state.Store = database.open(), settings.Given = settings.give(policy) {
    member_routes.add_admin()
    emergency_routes.expire_overdue()

    // Without this, a large store would keep erased contacts in its files for a while yet.
    database.erase_removed_data() catch e {
      Log.line("couldn't rewrite the data folder, so erased contacts may still be in it: {e}")
    }

    cores.each(config.core_count(port), _ => {
      http.serve(
        host,
        port,
        http_config,
        sign_in,
        http.coded_errors,
        add_routes,
        store: database.upkeep(),
      )
    })
  }
}
