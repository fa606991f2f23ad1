// The server's routes.
import settings
import server/backend
import server/http
import ./account
import ./covering
import ./gigs
import ./hosting
import ./lobby
import ./my_gigs
import ./playing
import ./state { database }

// The limit is far above what a player needs, and slows down anyone who is guessing at codes.
pub fn config() -> http.Config {
  limit = settings.int("CALLS_PER_SECOND", 1, max: 1_000_000) else 20
  http.Config { calls_per_tenant_per_second: limit }
}

// A file's add_routes serves its queries and mutations.
pub fn add(edit router: backend.Router) {
  account.add_routes(edit router)
  covering.add_routes(edit router)
  gigs.add_routes(edit router)
  hosting.add_routes(edit router)
  lobby.add_routes(edit router)
  my_gigs.add_routes(edit router)
  playing.add_routes(edit router)
  backend.add_sign_out(edit router, database)
  router.background(() => playing.run_roadies())
}

// Says who sent each request.
pub fn identify(request: backend.Credentials) -> backend.Identity {
  backend.identify(request, database.members())
}
