// Dealing, and the three moves that a player can make.
import calls { Seen }
import server/backend { After, Tx, User }
import server/jobs
import server/private_rows { Private }
import ../share/game { CrewSize, Mood, Strength }
import ./access
import ./deal { Deck, Draw }
import ./gigs { Bill }
import ./state { database, State }

// A deal can't be undone, so it's only for the line and the choices that the host has seen.
export mutation deal(_user: User, seen: Seen<Bill>) -> After<Dealing, ()> {
  After(Dealing { seen, draw: Deck.draw() })
}

data Dealing { seen: Seen<Bill>, draw: Draw }

Dealing is backend.Change {
  fn save(self, user: User, edit db: State, edit tx: Tx) {
    code = @seen.value.code
    var gig = access.gig_to_set_up(db, user, code)
    @seen.check_unchanged(
      gigs.bill_for(code, gig, user),
      "The gig has just changed. Take another look, and deal again.",
    )
    crew_size = CrewSize.of(gig.line.size)
      else fail calls.invalid("It takes three to carry a surfer. Invite a friend, or add a roadie.")

    db.rides.insert(
      code,
      Private(code, @draw.deal(crew_size, gig.venue, gig.surfer, gig.bottles_per_drop)),
    )
    gig.is_dealt = true
    gig.begin_attempt(tx.now)
    gig.wake_roadies(tx.now)
    db.gigs.put(code, gig)
  }
}

export mutation play_card(
  user: User,
  edit db: State,
  edit tx: Tx,
  code: Text,
  attempts_seen: Int,
  card: Strength,
) {
  save_move(edit db, tx.now, code, access.own_move(db, user, code, attempts_seen, :play(card)))
}

export mutation announce(
  user: User,
  edit db: State,
  edit tx: Tx,
  code: Text,
  attempts_seen: Int,
  mood: Mood,
) {
  save_move(edit db, tx.now, code, access.own_move(db, user, code, attempts_seen, :announce(mood)))
}

export mutation drink(user: User, edit db: State, edit tx: Tx, code: Text, attempts_seen: Int) {
  save_move(edit db, tx.now, code, access.own_move(db, user, code, attempts_seen, :drink))
}

fn save_move(edit db: State, now: Moment, code: Str, moved: access.Moved) {
  db.rides.put(code, moved.ride)
  _ = db.gigs.update(code, gig => {
    if moved.ends_attempt { gig.begin_attempt(now) }
    gig.wake_roadies(now)
  })
}

// Makes the roadies' moves, until the server stops.
pub fn run_roadies() {
  jobs.when_due(database, db => db.gigs.times(it => it.roadies_due), move_a_roadie)
}

fn move_a_roadie(edit db: State, edit tx: Tx, code: Str) {
  _ = db.gigs.update(code, gig => { gig.roadies_due = none })
  if access.roadie_move(db, code) is some(moved) { save_move(edit db, tx.now, code, moved) }
}
