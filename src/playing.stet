// Dealing, and the two moves that a player can make.
import calls
import server/backend { After, Tx, User }
import server/jobs
import server/private_rows { Private }
import ../share/game { CrewSize, Mood, Strength }
import ./access
import ./deal { Deck, Draw }
import ./state { database, State }

export mutation deal(_user: User, code: Text) -> After<Dealing, ()> {
  After(Dealing { code, draw: Deck.draw() })
}

data Dealing { code: Text, draw: Draw }

Dealing is backend.Change {
  fn save(self, user: User, edit db: State, edit tx: Tx) {
    var gig = access.gig_to_set_up(db, user, @code)
    crew_size = CrewSize.of(gig.line.size)
      else fail calls.invalid("It takes three to carry a surfer. Invite a friend, or add a roadie.")

    db.rides.insert(@code, Private(@code, @draw.deal(crew_size, gig.venue, gig.surfer)))
    gig.is_dealt = true
    gig.waiting_since = tx.now
    gig.wake_roadies(tx.now)
    db.gigs.put(@code, gig)
  }
}

export mutation play_card(
  user: User,
  edit db: State,
  edit tx: Tx,
  code: Text,
  attempts_seen: Int,
  card: Strength,
) {
  save_move(edit db, tx.now, code, access.own_move(db, user, code, attempts_seen, :play(card)))
}

export mutation announce(
  user: User,
  edit db: State,
  edit tx: Tx,
  code: Text,
  attempts_seen: Int,
  mood: Mood,
) {
  save_move(edit db, tx.now, code, access.own_move(db, user, code, attempts_seen, :announce(mood)))
}

fn save_move(edit db: State, now: Moment, code: Str, moved: access.Moved) {
  db.rides.put(code, moved.ride)
  _ = db.gigs.update(code, gig => {
    if moved.settles_lift { gig.waiting_since = now }
    gig.wake_roadies(now)
  })
}

// Makes the roadies' moves, until the server stops.
pub fn run_roadies() {
  jobs.when_due(database, db => db.gigs.times(it => it.roadies_due), move_a_roadie)
}

fn move_a_roadie(edit db: State, edit tx: Tx, code: Str) {
  _ = db.gigs.update(code, gig => { gig.roadies_due = none })
  if access.roadie_move(db, code) is some(moved) { save_move(edit db, tx.now, code, moved) }
}
