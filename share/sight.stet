// All that one player knows of a game that's under way.
import ./game { Lift, Mood, Seat, Strength }

// What everyone can see of a player.
pub data Figure { cards_left: Int, has_played: Bool, mood: Mood? }

// What one player knows of a finished attempt. `own_card` is none if they weren't part of it.
pub data Outcome { lift: Lift, held: Bool, own_card: Strength? }

pub data Sight {
  seat: Seat,
  hand: List<Strength>,
  face_down: Strength?,
  route: List<Lift>,
  place: Size,
  lives: Size,
  figures: List<Figure>,  // by seat
  outcomes: List<Outcome>,
}

// Whether the lift is waiting for this seat's card.
pub fn Sight.awaits(self, seat: Int) -> Bool { @awaited().any(awaited => awaited == seat) }

pub fn Sight.awaited(self) -> List<Seat> {
  lift = @route.get(@place) else return []
  if @lives == 0 { return [] }
  lift.carriers.filter(seat => not @figures[seat].has_played)
}
