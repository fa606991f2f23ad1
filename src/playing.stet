// Dealing, and the two moves that a player can make.
import calls
import server/backend { After, Tx, User }
import server/private_rows { Private }
import ../share/game { CrewSize, Mood, Strength }
import ./access
import ./deal { Deck, Draw }
import ./ride { Move }
import ./state { State }

export mutation deal(_user: User, code: Text) -> After<Dealing, ()> {
  After(Dealing { code, draw: Deck.draw() })
}

data Dealing { code: Text, draw: Draw }

Dealing is backend.Change {
  fn save(self, user: User, edit db: State, edit _tx: Tx) {
    var gig = access.gig_to_set_up(db, user, @code)
    crew_size = CrewSize.of(gig.line.size)
      else fail calls.invalid("It takes three to carry a surfer. Invite a friend, or add a roadie.")

    db.rides.insert(@code, Private(@code, @draw.deal(crew_size, gig.venue, gig.surfer)))
    gig.is_dealt = true
    db.gigs.put(@code, gig)
  }
}

export mutation play_card(
  user: User,
  edit db: State,
  code: Text,
  attempts_seen: Int,
  card: Strength,
) {
  make_move(edit db, user, code, attempts_seen, :play(card))
}

export mutation announce(user: User, edit db: State, code: Text, attempts_seen: Int, mood: Mood) {
  make_move(edit db, user, code, attempts_seen, :announce(mood))
}

fn make_move(edit db: State, user: User, code: Str, attempts_seen: Int, move: Move) {
  db.rides.put(code, access.ride_after(db, user, code, attempts_seen, move))
}
