// What the page shows of a gig.
import server/backend { User }
import ../share/game { BottlesPerDrop, Seat, Surfer, Venue }
import ../share/sight { Sight }
import ./access
import ./gig { Gig }
import ./recap { Recap }
import ./state { State }

pub type Presence = gig.Presence

// A Fan as one viewer's page gets them.
pub data Member { key id: Text, name: Text, presence: Presence, is_host: Bool, is_you: Bool }

// What a gig's crew know of it from start to finish.
pub data Bill {
  code: Text,
  host: Text,
  venue: Venue,
  surfer: Surfer,
  bottles_per_drop: BottlesPerDrop,
  line: List<Member>,
}

// All that someone outside the line is told. `refusal` says why they can't join.
pub data Invitation { host: Text, crew_size: Int, refusal: Text? }

// What an ending says of its encore. `refusal` says why the viewer can't join.
pub data EncoreOffer { host: Text, refusal: Text? }

pub type GigPage =
  | invitation(Invitation)
  | lobby(Bill)
  | riding(bill: Bill, sight: Sight, may_return: Bool)
  | ended(bill: Bill, sight: Sight, recap: Recap, encore: EncoreOffer?)

export query open(user: User, db: State, code: Text) -> GigPage {
  gig = access.invited_gig(db, code)
  if gig.seat_of(user.id) is none { return :invitation(invitation_to(gig, user)) }
  bill = bill_for(code, gig, user)
  if not gig.is_dealt { return :lobby(bill) }
  sight = access.sight(db, user, code)
  revealed =
    access.revealed(db, user, code) else return :riding(bill, sight, gig.may_return(sight.seat))
  :ended(bill, sight, Recap(revealed), encore_offer(db, gig, user))
}

fn encore_offer(db: State, gig: Gig, user: User) -> EncoreOffer? {
  encore = try access.encore_of(db, gig)
  EncoreOffer { host: encore.host_name(), refusal: encore.why_closed_to(user.id) }
}

fn invitation_to(gig: Gig, user: User) -> Invitation {
  Invitation {
    host: gig.host_name(),
    crew_size: gig.line.size,
    refusal: gig.why_closed_to(user.id),
  }
}

pub fn bill_for(code: Str, gig: Gig, user: User) -> Bill {
  line = gig.line.map(fan => Member {
    id: fan.id,
    name: fan.name,
    presence: fan.presence,
    is_host: fan.id == gig.host_id,
    is_you: fan.id == user.id,
  })

  Bill {
    code,
    host: gig.host_name(),
    venue: gig.venue,
    surfer: gig.surfer,
    bottles_per_drop: gig.bottles_per_drop,
    line,
  }
}
