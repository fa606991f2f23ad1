// Who may see and do what. Queries and mutations get their rows from these functions, and don't
// test the user themselves.
import calls
import server/backend { User }
import server/private_rows { Private }
import ../share/game { Seat }
import ../share/sight { Sight }
import ./gig { Gig }
import ./record { Record }
import ./ride { Move, Refusal, Reveal, Ride }
import ./roadie
import ./state { State }

// A code is an invitation, so whoever has it may find the gig, in order to join.
pub fn invited_gig(db: State, code: Str) -> Gig {
  db.gigs.get(code)
    else fail calls.not_found("There's no gig with that code. It may have been called off.")
}

// Returns a gig that the user is in, and their seat.
pub fn own_gig(db: State, user: User, code: Str) -> (Gig, Seat) {
  gig = invited_gig(db, code)
  seat = gig.seat_of(user.id) else fail calls.forbidden("You aren't in this gig's line.")
  (gig, seat)
}

// The user's newest gigs, with their codes.
pub fn latest_gigs(db: State, user: User, count: Size) -> List<(Text, Gig)> {
  db.gigs.all_by(it => it.player).under(user.id).reversed().limit(count).to_list()
}

// The codes of all of the user's gigs, however old.
pub fn own_codes(db: State, user: User) -> List<Text> {
  db.gigs.all_by(it => it.player).under(user.id).keys()
}

pub fn undealt_gig(db: State, user: User, code: Str) -> Gig {
  (gig, _) = own_gig(db, user, code)
  if gig.is_dealt { fail calls.invalid("The cards have already been dealt.") }
  gig
}

pub fn gig_to_set_up(db: State, user: User, code: Str) -> Gig {
  gig = undealt_gig(db, user, code)
  if gig.host_id != user.id { fail calls.forbidden("Only the host can do that.") }
  gig
}

// ## Cards
// A whole Ride never leaves this file, except wrapped up again to be saved.

fn open_ride(db: State, code: Str) -> Ride? {
  stored = try db.rides.get(code)
  stored.read(private_rows.read_as(code))
}

fn own_ride(db: State, user: User, code: Str) -> (Ride, Seat) {
  (_, seat) = own_gig(db, user, code)
  (open_ride(db, code) else fail calls.invalid("The cards haven't been dealt yet."), seat)
}

pub fn sight(db: State, user: User, code: Str) -> Sight {
  claim if succeeds {
    db.gigs.row(code) is some(saved) and saved.line[result.seat].id == user.id
  }

  (ride, seat) = own_ride(db, user, code)
  ride.sight(seat)
}

// Returns none until the game has ended.
pub fn revealed(db: State, user: User, code: Str) -> Reveal? {
  (ride, _) = own_ride(db, user, code)
  ride.revealed()
}

// What one game adds to the user's record.
pub fn record_in(db: State, user: User, code: Str) -> Record {
  // It's the part of the user's own seat, and of no other.
  claim if succeeds and open_ride(db, code) is some(dealt) {
    db.gigs.row(code) is some(saved) and any at in 0..saved.line.size {
      saved.line[at].id == user.id and result == dealt.record_of(at)
    }
  }

  (_, seat) = own_gig(db, user, code)
  ride = open_ride(db, code) else return Record {}
  ride.record_of(seat)
}

pub fn ended_gig(db: State, user: User, code: Str) -> Gig {
  if revealed(db, user, code) is none { fail calls.invalid("This game hasn't ended yet.") }
  invited_gig(db, code)
}

// A gig's whole crew are invited to its encore, if it has one.
pub fn encore_of(db: State, gig: Gig) -> Gig? { db.gigs.get(try gig.encore_code) }

// A ride after a move, ready to be saved.
pub data Moved { ride: Private<Ride>, ends_attempt: Bool }

fn Moved.new(code: Str, ride: Ride, take next: Ride) -> Moved {
  Moved { ends_attempt: next.attempt_count() > ride.attempt_count(), ride: Private(code, next) }
}

// `attempts_seen` is how many finished attempts the user's screen showed. Without it, a card that
// arrives late could be spent on a lift that they hadn't seen.
pub fn own_move(db: State, user: User, code: Str, attempts_seen: Int, move: Move) -> Moved {
  (ride, seat) = own_ride(db, user, code)
  if invited_gig(db, code).line[seat].presence != :here {
    fail calls.invalid("A roadie is covering for you. Take your place back first.")
  }

  if attempts_seen != ride.attempt_count() {
    fail calls.invalid("That lift is already over. Take another look.")
  }

  Moved(code, ride, ride.after(seat, move)) catch refusal { fail calls.invalid(explain(refusal)) }
}

// Returns none if the roadies have nothing to do.
pub fn roadie_move(db: State, code: Str) -> Moved? {
  (gig, ride) = (try db.gigs.get(code), try open_ride(db, code))
  sights = gig.roadie_seats().map(it => ride.sight(it))
  (seat, move) = try roadie.next_move(sights)
  next = roadie_turn(ride, seat, move) catch _ { panic("a roadie only makes legal moves") }
  Moved(code, ride, next)
}

// A roadie that drinks plays in the same turn. With a pause between the two, someone could come
// back and find that it had taken the first pick of the water.
fn roadie_turn(ride: Ride, seat: Seat, move: Move) -> Ride fails Refusal {
  if move is not :drink { return ride.after(seat, move) }
  ride.after_drink_and_play(seat, it => roadie.card(it) else panic("it has just drawn a card"))
}

table explain(refusal: Refusal) -> Str {
  :game_over      => "The game is over."
  :not_carrying   => "You aren't under the surfer right now."
  :already_played => "You've already played a card for this lift."
  :no_such_card   => "That card isn't in your hand."
  :already_spoken => "You can only speak once for each lift."
  :already_drunk  => "You've already had a bottle during this lift."
  :no_water       => "The crew has no water."
}

// ## Covering for someone

pub fn gig_under_way(db: State, user: User, code: Str) -> (Gig, Seat) {
  if revealed(db, user, code) is not none { fail calls.invalid(explain(:game_over)) }
  own_gig(db, user, code)
}

// The other people who have kept the lift waiting for too long.
pub fn stragglers(db: State, user: User, code: Str, now: Moment) -> List<Seat> {
  claim if succeeds and not result.is_empty() {
    db.gigs.row(code) is some(saved) and now >= saved.waiting_since + 1m
  }

  (gig, own_seat) = own_gig(db, user, code)
  awaited = sight(db, user, code).awaited()
  if not (gig.is_dealt and gig.is_stalled(now)) { return [] }
  awaited.filter(seat => seat != own_seat and gig.line[seat].presence == :here)
}

pub fn gig_to_cover(db: State, user: User, code: Str, seat: Seat, now: Moment) -> Gig {
  if not stragglers(db, user, code, now).has(seat) {
    fail calls.invalid("A roadie can only cover for someone who has held up a lift for a minute.")
  }

  invited_gig(db, code)
}
