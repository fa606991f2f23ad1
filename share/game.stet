// The game's pieces, which both the server and the page use.

pub const starting_lives = 3

pub type Strength = Int where 1 <= it <= 9

// All that a player may say.
pub type Mood = fresh | tired

// A position in the crew's line, counted from the back wall.
pub type Seat = Int where 0 <= it < max_crew

pub const min_crew = 3
pub const max_crew = 12

// One step of the way to the stage: its posted weight, and the three who are under the surfer.
pub data Lift { weight: Int, carriers: [Seat; 3] }
  where carriers[0] != carriers[1] and carriers[1] != carriers[2] and carriers[0] != carriers[2]

pub fn Lift.has(self, seat: Int) -> Bool {
  @carriers[0] == seat or @carriers[1] == seat or @carriers[2] == seat
}
