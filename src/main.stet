// A service that says whether an amusement ride may open. state.stet has the stored data,
// rules.stet the rules that every change has to pass, and access.stet says who may do what.

import cores
import settings
import system
import server/auth
import server/config
import server/http
import server/saved_state
import server/saved_state_disk
import ./clearance
import ./components
import ./inspections
import ./lockouts
import ./moves
import ./requirements
import ./rides
import ./state { database }
import ./trips
import ./vehicles

fn add_routes(edit router: http.Router<Text>, staff_file: Path) {
  router.require_sign_in()
  rides.add_routes(edit router)
  requirements.add_routes(edit router)
  vehicles.add_routes(edit router)
  components.add_routes(edit router)
  moves.add_routes(edit router)
  inspections.add_routes(edit router)
  trips.add_routes(edit router)
  lockouts.add_routes(edit router)
  clearance.add_routes(edit router)
  router.health("/healthz", () => true)
  router.background(() => config.reload_tokens(staff_file, 1s))
}

// Tokens come only from the staff file. A route that issued them would let its caller sign in as a
// mechanic, and so remove that mechanic's lockouts.
fn sign_in(request: http.SignInRequest) -> auth.SignIn<Text> {
  auth.by_token(request.bearer(), config.LiveTokens.tokens().value)
}

fn main() {
  system.private_file_modes()  // so that this machine's other users can't read what it saves
  host = settings.host("HOST") else "127.0.0.1"
  port = settings.port("PORT") else 8080
  staff_file = settings.path("STAFF") else "staff.txt"
  http_config = http.Config {
    max_body: 65_536,
    logged_params: ["ride_id", "vehicle_id", "component_id", "lockout_id", "entry_id"],
  }

  // Check the settings first, since opening the data may upgrade it, and that can't be undone.
  http_config.validate(host)
  var staff = config.LiveTokensState.new(config.tokens_from_file(staff_file))
  with config.LiveTokens = edit staff, saved_state.Store = saved_state_disk.open(database) {
    cores.each(config.core_count(port), _ => {
      http.serve(
        host,
        port,
        http_config,
        sign_in,
        http.coded_errors,
        router => add_routes(edit router, staff_file),
        store: database.upkeep(),
      )
    })
  }
}
