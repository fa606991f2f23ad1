// A roadie can cover for someone who is away, so that a dead phone doesn't strand the whole crew.
import calls
import server/backend { Now, Tx, User }
import ../share/game { Seat }
import ./access
import ./state { State }

export mutation set_away(user: User, edit db: State, edit tx: Tx, code: Text, is_away: Bool) {
  (gig, seat) = access.gig_under_way(db, user, code)
  var changed = gig.with_presence(seat, if is_away { :away } else { :here }, tx.now)
  if gig.line[seat].presence != :here and not is_away {
    if not gig.may_return(seat) {
      fail calls.invalid("You've already come back once during this lift.")
    }

    changed.returned_seats.push(seat)

    // Someone who comes back with a card to play gets a whole minute to choose it.
    if access.sight(db, user, code).awaits(seat) { changed.waiting_since = tx.now }
  }

  db.gigs.put(code, changed)
}

// The seats that the user may send a roadie to.
export query stragglers(user: User, db: State, now: Now, code: Text) -> List<Seat> {
  access.stragglers(db, user, code, now)
}

export mutation send_roadie(user: User, edit db: State, edit tx: Tx, code: Text, seat: Seat) {
  gig = access.gig_to_cover(db, user, code, seat, tx.now)
  db.gigs.put(code, gig.with_presence(seat, :away, tx.now))
}
