// A service that stores app screens, and rewrites each for the release that asks for it. NOTES.md
// lists the rules that must always hold, and README.md says what checks each of them.
import cores
import settings
import system
import server/config
import server/http
import server/saved_state
import ./access { StaffTokens }
import ./app_routes
import ./component_routes
import ./loss_routes
import ./release_routes
import ./screen_routes
import ./state { database }

fn add_routes(edit router: http.Router<Text>) {
  // Every route takes a staff token, except for the two that anyone may read.
  claim before http.Router.adds(_, route, _) {
    route.entry is :credential
      or (not route.writes
        and (route.text == "GET /apps/:platform/:version/screens/:name"
          or route.text == "GET /healthz"))
  }

  app_routes.add_routes(edit router)
  component_routes.add_routes(edit router)
  loss_routes.add_routes(edit router)
  release_routes.add_routes(edit router)
  screen_routes.add_routes(edit router)
  router.health("/healthz", () => true)
}

fn main() {
  system.private_file_modes()  // so that this machine's other users can't read what it saves
  host = settings.host("HOST") else "127.0.0.1"
  port = settings.port("PORT") else 8080
  tokens = StaffTokens.from_env()
  http_config = http.Config { max_body: 32_768, logged_params: ["name", "platform", "version"] }

  // Check the settings first, since opening the data may upgrade it, and that can't be undone.
  http_config.validate(host)
  with saved_state.Store = database.open() {
    cores.each(config.core_count(port), _ => {
      http.serve(
        host,
        port,
        http_config,
        request => tokens.sign_in(request),
        http.coded_errors,
        add_routes,
        store: database.upkeep(),
      )
    })
  }
}
