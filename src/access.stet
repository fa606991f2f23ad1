// Who may see and do what. Queries and mutations get their rows from these functions, and don't
// test the user themselves.
import calls
import server/backend { User }
import server/private_rows { Private }
import ../share/game { Seat }
import ../share/sight { Sight }
import ./gig { Gig }
import ./ride { Move, Refusal, Reveal, Ride }
import ./roadie
import ./state { State }

// A code is an invitation, so whoever has it may find the gig, in order to join.
pub fn invited_gig(db: State, code: Str) -> Gig {
  db.gigs.get(code)
    else fail calls.not_found("There's no gig with that code. It may have been called off.")
}

// Returns a gig that the user is in, and their seat.
pub fn own_gig(db: State, user: User, code: Str) -> (Gig, Seat) {
  gig = invited_gig(db, code)
  seat = gig.seat_of(user.id) else fail calls.forbidden("You aren't in this gig's line.")
  (gig, seat)
}

pub fn undealt_gig(db: State, user: User, code: Str) -> Gig {
  (gig, _) = own_gig(db, user, code)
  if gig.is_dealt { fail calls.invalid("The cards have already been dealt.") }
  gig
}

pub fn gig_to_set_up(db: State, user: User, code: Str) -> Gig {
  gig = undealt_gig(db, user, code)
  if gig.host_id != user.id { fail calls.forbidden("Only the host can do that.") }
  gig
}

// ## Cards
// A whole Ride never leaves this file, except wrapped up again to be saved.

fn open_ride(db: State, code: Str) -> Ride? {
  stored = try db.rides.get(code)
  stored.read(private_rows.read_as(code))
}

fn own_ride(db: State, user: User, code: Str) -> (Ride, Seat) {
  (_, seat) = own_gig(db, user, code)
  (open_ride(db, code) else fail calls.invalid("The cards haven't been dealt yet."), seat)
}

pub fn sight(db: State, user: User, code: Str) -> Sight {
  claim if succeeds {
    db.gigs.row(code) is some(saved) and saved.line[result.seat].id == user.id
  }

  (ride, seat) = own_ride(db, user, code)
  ride.sight(seat)
}

// Returns none until the game has ended.
pub fn revealed(db: State, user: User, code: Str) -> Reveal? {
  (ride, _) = own_ride(db, user, code)
  ride.revealed()
}

// `attempts_seen` is how many finished attempts the user's screen showed. Without it, a card that
// arrives late could be spent on a lift that they hadn't seen.
pub fn ride_after(
  db: State,
  user: User,
  code: Str,
  attempts_seen: Int,
  move: Move,
) -> Private<Ride> {
  (ride, seat) = own_ride(db, user, code)
  if attempts_seen != ride.attempt_count() {
    fail calls.invalid("That lift is already over. Take another look.")
  }

  Private(code, ride.after(seat, move) catch refusal { fail calls.invalid(explain(refusal)) })
}

// Returns none if the roadies have nothing to do.
pub fn ride_after_roadie(db: State, code: Str) -> Private<Ride>? {
  (gig, ride) = (try db.gigs.get(code), try open_ride(db, code))
  sights = gig.roadie_seats().map(it => ride.sight(it))
  (seat, move) = try roadie.next_move(sights)
  Private(code, ride.after(seat, move) catch _ { panic("a roadie only makes legal moves") })
}

table explain(refusal: Refusal) -> Str {
  :game_over      => "The game is over."
  :not_carrying   => "You aren't under the surfer right now."
  :already_played => "You've already played a card for this lift."
  :no_such_card   => "That card isn't in your hand."
  :already_spoken => "You can only speak once for each lift."
}
