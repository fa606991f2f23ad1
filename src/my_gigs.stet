// The list of a player's own gigs, and their record in them.
import server/backend { User }
import ../share/game { Surfer, Venue }
import ./access
import ./gig { Gig }
import ./recap { Recap }
import ./record { Record }
import ./state { State }

pub type Progress = lining_up | under_way | your_lift | ended(is_won: Bool, wasted: Int)

pub data Listing {
  key code: Text,
  host: Text,
  crew: List<Text>,
  venue: Venue,
  surfer: Surfer,
  created: Moment,
  progress: Progress,
}

const max_listed = 50

// Gives the newest first.
export query list(user: User, db: State) -> List<Listing> {
  var listings = List<Listing>()
  for (code, gig) in access.latest_gigs(db, user, max_listed) {
    listings.push(Listing {
      code,
      host: gig.host_name(),
      crew: gig.line.map(fan => fan.name),
      venue: gig.venue,
      surfer: gig.surfer,
      created: gig.created,
      progress: progress(db, user, code, gig),
    })
  }

  listings
}

pub fn progress(db: State, user: User, code: Str, gig: Gig) -> Progress {
  if not gig.is_dealt { return :lining_up }
  sight = access.sight(db, user, code)
  if access.revealed(db, user, code) is some(revealed) {
    return :ended(is_won: sight.lives > 0, wasted: Recap(revealed).wasted)
  }

  if sight.awaits(sight.seat) { :your_lift } else { :under_way }
}

// This is worked out afresh from the saved games, so there's no count to keep in step with them.
export query record(user: User, db: State) -> Record {
  Record.total(access.own_codes(db, user).map(code => access.record_in(db, user, code)))
}
