// Who may see and do what. Queries and mutations get their rows from these functions, and don't
// test the user themselves.
import calls
import server/backend { User }
import ../share/game { Seat }
import ./gig { Gig }
import ./state { State }

// A code is an invitation, so whoever has it may find the gig, in order to join.
pub fn invited_gig(db: State, code: Str) -> Gig {
  db.gigs.get(code)
    else fail calls.not_found("There's no gig with that code. It may have been called off.")
}

// Returns a gig that the user is in, and their seat.
pub fn own_gig(db: State, user: User, code: Str) -> (Gig, Seat) {
  gig = invited_gig(db, code)
  seat = gig.seat_of(user.id) else fail calls.forbidden("You aren't in this gig's line.")
  (gig, seat)
}

pub fn undealt_gig(db: State, user: User, code: Str) -> Gig {
  (gig, _) = own_gig(db, user, code)
  if gig.is_dealt { fail calls.invalid("The cards have already been dealt.") }
  gig
}

pub fn gig_to_set_up(db: State, user: User, code: Str) -> Gig {
  gig = undealt_gig(db, user, code)
  if gig.host_id != user.id { fail calls.forbidden("Only the host can do that.") }
  gig
}
