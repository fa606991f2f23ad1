// The game's pieces, which both the server and the page use.

pub const starting_lives = 3

pub type Strength = Int where 1 <= it <= 9

// All that a player may say.
pub type Mood = fresh | tired

// A position in the crew's line, counted from the back wall.
pub type Seat = Int where 0 <= it < max_crew

pub const min_crew = 3
pub const max_crew = 12

pub type CrewSize = Int where min_crew <= it <= max_crew

// One step of the way to the stage: its posted weight, and the three who are under the surfer.
pub data Lift { weight: Int, carriers: [Seat; 3] }
  where carriers[0] != carriers[1] and carriers[1] != carriers[2] and carriers[0] != carriers[2]

pub fn Lift.has(self, seat: Int) -> Bool {
  // Many claims rely on this, as the code does, so they'd share a mistake in it.
  claim result == @carriers.any(carrier => carrier == seat)

  @carriers[0] == seat or @carriers[1] == seat or @carriers[2] == seat
}

pub table Venue | label: Str | places: Int {
  basement      | "Basement" | 6
  club          | "Club"     | 9
  arena         | "Arena"    | 12
}

// A crew that's too large for a venue stretches it, so that everyone has a place.
pub fn Venue.lift_count(self, crew_size: Int) -> Int { max(@places, crew_size) - 2 }

// Who stands at a place. In a small crew, each player runs to the front once the surfer has passed.
pub fn seat_at(place: Size, crew_size: CrewSize) -> Seat { place % crew_size }

// `slack` is how much strength a deal has to spare for each lift.
pub table Surfer | label: Str | difficulty: Str | slack: Size {
  pixie          | "Pixie"    | "Forgiving"     | 4
  dex            | "Dex"      | "Tight"         | 2
  big_lou        | "Big Lou"  | "Brutal"        | 1
}

pub const max_bottles_per_drop = 3

// How many bottles of water the crowd throws after a drop.
pub type BottlesPerDrop = Int where 0 <= it <= max_bottles_per_drop

// The card that a drink gives.
pub type DrawnCard = Int where 4 <= it <= 9
