// Follows honey boxes across a beekeeper's moves, and estimates what each site and bloom gave to
// each drum. NOTES.md lists the rules that must always hold, and README.md says what checks each.

import cores
import keys
import settings
import system
import server/config
import server/db { Db, Tx }
import server/http
import ./access { Bearer, Role }
import ./accounts
import ./database
import ./equipment
import ./moves
import ./swaps
import ./weighings
import ./feedings
import ./extractions
import ./drums
import ./errors
import ./reviews
import ./requirements
import ./money
import ./returns
import ./sites

fn add_routes(edit router: http.Router<Bearer>) {
  // Apart from a crew's erasures, only an owner may erase, correct, review or see money, even by a
  // route that's added later.
  claim before http.Router.adds(_, route, _) {
    route.entry is :staff or not is_for_owner(route.text) or is_crews_erasure(route.text)
  }

  accounts.add_routes(edit router)
  sites.add_routes(edit router)
  equipment.add_routes(edit router)
  moves.add_routes(edit router)
  swaps.add_routes(edit router)
  weighings.add_routes(edit router)
  feedings.add_routes(edit router)
  extractions.add_routes(edit router)
  drums.add_routes(edit router)
  reviews.add_routes(edit router)
  requirements.add_routes(edit router)
  money.add_routes(edit router)
  returns.add_routes(edit router)
  router.health("/healthz", () => true)
}

spec fn is_for_owner(route: Str) -> Bool {
  [
    "DELETE ", "PUT ", "/accounts", "/reviews", "/requirements", "/payments", "/prices", "/returns",
  ].any(part => route.contains(part))
}

spec fn is_crews_erasure(route: Str) -> Bool {
  route is "DELETE /moves/:id" | "DELETE /swaps/:id" | "DELETE /weighings/:id"
    | "DELETE /feedings/:id" | "DELETE /extractions/:id"
}

// Tracing a large extraction takes seconds, during which its transaction is idle. Only the health
// check is public, so a stranger can't spend that time.
const max_tracing_time = 30s

// HOSTS lists the names that the server answers to, and DATABASE_URL names the database.
pub fn main() {
  system.private_file_modes()  // so that this machine's other users can't read what it saves
  host = settings.host("HOST") else "127.0.0.1"
  port = settings.port("PORT") else 8080
  owner_token = Keys.get("OWNER_TOKEN") else fail config.invalid("OWNER_TOKEN", "it isn't set")
  if not keys.has_min_size(owner_token, 16) {
    fail config.invalid("OWNER_TOKEN", "it's under 16 bytes, so it could be guessed")
  }

  http_config = http.Config {
    max_body: 512 << 10,
    cpu: max_tracing_time,
    staff_role: Int(Role.owner),
  }

  // Check the settings first, since a migration can't be undone.
  http_config.validate(host)

  // Transactions behave as if they ran one at a time, across all copies of the server. So what a
  // handler has checked is still true when it commits.
  var opened = db.open_from_settings(db.all_serializable())
  opened.idle_transaction_timeout = max_tracing_time

  // A crew's late record may be checked for seconds, and so lose to other writes at every try.
  opened.max_write_pause = max_tracing_time
  opened.migrate<database.Migrations>()

  cores.each(config.core_count(port), _ => {
    with Db = opened {
      http.serve(
        host,
        port,
        http_config,
        request => access.sign_in(request, owner_token),
        errors.reply,
        add_routes,
      )
    }
  })
}
