// A service for designing call review forms, scoring calls with them, and trying a redesign on past
// reviews. NOTES.md lists the rules that must always hold.

import cores
import net
import settings
import system
import server/auth
import server/config
import server/http
import server/members
import server/private_rows
import server/saved_state
import ./access { rank }
import ./drafts
import ./followups
import ./forms
import ./people
import ./reviews
import ./state { database }
import ./trial_routes

// Apart from the store's rules, `read_review` is the only way to look inside a saved review.
claim never uses private_rows.read_as except [access.read_review, state.State.rules]

// No role or account can change in a way that leaves a former manager's codes standing.
claim never uses members.set_role except [people.change_account]
claim never uses members.disable except [people.change_account]
claim never uses members.enable except [people.change_account]

fn add_routes(edit router: http.Router<Text>) {
  add_short_routes(edit router)
  trial_routes.add_row_route(edit router)
}

// The routes with up to two ids in their paths, which are all that some tests can search.
pub fn add_short_routes(edit router: http.Router<Text>) {
  people.add_routes(edit router)

  // The largest form is about 1 MB.
  router.with(http.Options { max_body: 2_000_000 }, group => {
    forms.add_routes(edit group)
    drafts.add_routes(edit group)
    reviews.add_routes(edit group)
    followups.add_routes(edit group)
  })

  // A trial's summary rescores every review of a form.
  router.with(http.Options { time_limit: 5m }, group => trial_routes.add_routes(edit group))

  router.health("/healthz", () => true)
}

fn sign_in(request: http.SignInRequest) -> auth.SignIn<Text> {
  members.identify_caller(request, database.members())
}

fn http_config() -> http.Config {
  http.Config { max_body: 65_536, staff_role: rank(:lead), logged_params: ["form", "id"] }
}

pub fn serve(host: net.Host, port: net.Port, routes: readonly fn(edit http.Router<Text>)) {
  members.add_admin_from_env("MANAGER_NAME", "MANAGER_PASSWORD", database, rank(:manager))
  cores.each(config.core_count(port), _ => {
    http.serve(
      host,
      port,
      http_config(),
      sign_in,
      http.coded_errors,
      routes,
      store: database.upkeep(),
    )
  })
}

fn main() {
  system.private_file_modes()  // so that this machine's other users can't read what it saves
  host = settings.host("HOST") else "127.0.0.1"
  port = settings.port("PORT") else 8080

  // Check the settings first, since opening the data may upgrade it, and that can't be undone.
  http_config().validate(host)
  with saved_state.Store = database.open() { serve(host, port, add_routes) }
}
