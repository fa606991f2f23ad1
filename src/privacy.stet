// Proves that until a game ends, a query's reply depends on the cards only through the caller's own
// sight. secrecy.stet shows that a sight keeps the secret. Nothing calls this code.
import server/backend { Now, User }
import server/private_rows { Private }
import ./access
import ./covering
import ./gig { Gig }
import ./gigs
import ./my_gigs
import ./ride { Ride }
import ./state { State }

// Every query that reads a ride. Add a case for each new one. A proof can't compare two walks of a
// player's gigs, so for `my_gigs.list` and `my_gigs.record`, this has the part that comes from a
// ride.
pub type Query = open | stragglers(Now) | progress(Gig) | record

// Whichever ride is saved under `code`, the user gets the same answer or refusal about any gig.
pub fn hidden_cards_change_no_reply(
  db: State,
  code: Text,
  one: Ride,
  other: Ride,
  user: User,
  query: Query,
  asked: Text,
) -> ProofOnly<Bool> fails nothing {
  claim result

  // Only someone in the line may tell the two apart, by their own sight or by the ending.
  if db.gigs.get(code)?.seat_of(user.id) is some(seat) {
    if one.is_over() or one.sight(seat) != other.sight(seat) { return proof_only(true) }
  }

  (a, b) = (with_ride(db, code, one), with_ride(db, code, other))
  same_sight = agree(a, b, it => access.sight(it, user, asked))
  same_ending = agree(a, b, it => access.revealed(it, user, asked))
  prove same_sight
  prove same_ending
  match query {
    :open => agree(a, b, it => gigs.open(user, it, asked))
    :stragglers(now) => agree(a, b, it => covering.stragglers(user, it, now, asked))
    :progress(gig) => agree(a, b, it => my_gigs.progress(it, user, asked, gig))
    :record => agree(a, b, it => access.record_in(it, user, asked))
  }
}

fn with_ride(db: State, code: Str, ride: Ride) -> State {
  var world = copy db
  world.rides.put(code, Private(code, ride))
  world
}

type Reply<T, E> = answered(T) | refused(E)

fn agree<T, E>(a: State, b: State, ask: fn(State) -> T fails E) -> ProofOnly<Bool> {
  (first, second) = (reply(a, ask), reply(b, ask))
  proof_only(identical(first, second))
}

fn reply<T, E>(db: State, ask: fn(State) -> T fails E) -> Reply<T, E> {
  :answered(ask(db) catch error { return :refused(error) })
}
