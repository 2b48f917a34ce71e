// A service that merges the coverage that fuzzing workers report, estimates whether more running
// will find anything new, and picks inputs to replay. NOTES.md lists the rules that must hold.

import cores
import settings
import system
import server/account
import server/auth
import server/config
import server/http
import server/members
import server/saved_state
import ./access
import ./accounts
import ./batch_routes
import ./campaign_routes
import ./compaction
import ./engagement_routes
import ./key_routes
import ./privacy
import ./report_routes
import ./state { database }

// Nobody signs up unless their own request has passed the check of the join code.
claim before account.sign_up_with_rules(_, _, _, _, _) inside accounts.join {
  access.permit_joining returned _
}

fn add_routes(edit router: http.Router<Text>) {
  accounts.add_routes(edit router)
  engagement_routes.add_routes(edit router)
  key_routes.add_routes(edit router)
  campaign_routes.add_routes(edit router)
  batch_routes.add_routes(edit router)
  report_routes.add_routes(edit router)
  router.background(() => compaction.run())
  router.health("/healthz", () => true)
}

fn sign_in(request: http.SignInRequest) -> auth.SignIn<Text> {
  members.identify_caller(request, database.members())
}

// HOSTS lists the names that the server answers to, DATA is the folder for its data, and JOIN_CODE
// is what people need to sign up.
fn main() {
  system.private_file_modes()  // so that this machine's other users can't read what it saves
  host = settings.host("HOST") else "127.0.0.1"
  port = settings.port("PORT") else 8080

  http_config = http.Config {
    max_body: 65_536,
    logged_params: ["engagement", "member", "key", "campaign"],
  }

  // Check the settings first, since opening the data may upgrade it, and that can't be undone.
  http_config.validate(host)
  joining = accounts.read_joining()
  with saved_state.Store = database.open(), settings.Given = settings.give(joining) {
    cores.each(config.core_count(port), _ => {
      http.serve(
        host,
        port,
        http_config,
        sign_in,
        http.coded_errors,
        add_routes,
        store: database.upkeep(),
      )
    })
  }
}
