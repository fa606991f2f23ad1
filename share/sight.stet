// All that one player knows of a game that's under way.
import ./game { BottlesPerDrop, Lift, Mood, Seat, Strength }

// What everyone can see of a Player, which is none of their cards.
pub data Figure { cards_left: Int, has_played: Bool, mood: Mood? }

// What one player knows of a finished Attempt. `own_card` is none if they weren't part of it.
pub data Outcome { lift: Lift, held: Bool, own_card: Strength? }

// What one player knows of a drink. Attempts count from 0, and `own_card` is none for another's.
pub data Sip { attempt: Size, seat: Seat, own_card: Strength? }

pub data Sight {
  seat: Seat,
  hand: List<Strength>,
  face_down: Strength?,
  route: List<Lift>,
  place: Size,
  lives: Size,
  figures: List<Figure>,  // by seat
  outcomes: List<Outcome>,
  bottles_per_drop: BottlesPerDrop,
  bottles_left: Int,
  sips: List<Sip>,
}

// Whether the lift is waiting for this seat's card.
pub fn Sight.awaits(self, seat: Int) -> Bool { @awaited().any(awaited => awaited == seat) }

pub fn Sight.awaited(self) -> List<Seat> {
  lift = @route.get(@place) else return []
  if @lives == 0 { return [] }
  lift.carriers.filter(seat => not @figures[seat].has_played)
}

// This seat's drink in the attempt that's under way, if it has had one.
pub fn Sight.sip_of(self, seat: Int) -> Sip? {
  @sips.first_where(sip => sip.attempt == @outcomes.size and sip.seat == seat)
}

pub fn Sight.may_drink(self) -> Bool {
  @awaits(@seat) and @sip_of(@seat) is none and @bottles_left > 0
}
