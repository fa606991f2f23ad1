// The rules of the game. Only this module can change a Ride or read its cards, so its claims hold
// whatever the rest of the server does.
import ../share/game { Lift, Mood, Seat, Strength, starting_lives }

pub data Player { hand: List<Strength>, face_down: Strength? = none, mood: Mood? = none }

// A finished try at a lift. The cards and the moods are in the order of its carriers.
pub data Attempt { place: Size, lift: Lift, cards: [Strength; 3], moods: [Mood?; 3] }

pub fn Attempt.total(self) -> Int { @cards[0] + @cards[1] + @cards[2] }

pub fn Attempt.held(self) -> Bool {
  claim result == (@cards[0] + @cards[1] + @cards[2] >= @lift.weight)

  @total() >= @lift.weight
}

pub type Refusal = game_over | not_carrying | already_played | no_such_card | already_spoken

pub type Ride {
  pub readonly route: List<Lift>,
  pub readonly place: Size = 0,  // The index of the lift that's being tried.
  pub readonly lives: Size = starting_lives,
  players: List<Player>,  // by seat
  attempts: List<Attempt> = [],
} where place <= route.size, route.all(lift => lift.carriers.all(seat => seat < players.size))
  // The surfer has moved once for each lift that held, and each drop has cost one life.
  claim @place == @attempts.count(attempt => attempt.held())
  claim @lives == 3 - (@attempts.size - @place)

pub fn Ride.new(take route: List<Lift>, hands: [List<Strength>]) -> Ride {
  Ride { route, players: hands.map(hand => Player { hand }) }
}

pub fn Ride.is_over(self) -> Bool {
  claim result == (@lives == 0 or @place == @route.size)

  @lives == 0 or @place == @route.size
}

// Puts a card face down. The third one settles the lift.
pub fn Ride.play(edit self, seat: Seat, card: Strength) fails Refusal {
  if @is_over() { fail Refusal.game_over }
  if not @route[@place].carriers.has(seat) { fail Refusal.not_carrying }
  @players[seat].put_down(card)
  if @attempt_if_ready() is some(attempt) { @settle(attempt) }
}

fn Player.put_down(edit self, card: Strength) fails Refusal {
  if @face_down is not none { fail Refusal.already_played }
  at = @hand.find(card) else fail Refusal.no_such_card
  @face_down = @hand.remove(at)
}

fn Ride.attempt_if_ready(self) -> Attempt? {
  lift = try @route.get(@place)
  [feet, hips, shoulders] = lift.carriers
  (a, b, c) = (@players[feet], @players[hips], @players[shoulders])
  cards: [Strength; 3] = [try a.face_down, try b.face_down, try c.face_down]
  Attempt { place: @place, lift, cards, moods: [a.mood, b.mood, c.mood] }
}

fn Ride.settle(edit self, take attempt: Attempt) {
  if attempt.held() { @place += 1 } else { @lives -= 1 }
  @attempts.push(attempt)
  @players = @players.map(player => Player { hand: player.hand })
}

// Anyone in the line may speak, but only once for each attempt.
pub fn Ride.announce(edit self, seat: Seat, mood: Mood) fails Refusal {
  if @is_over() { fail Refusal.game_over }
  if @players[seat].mood is not none { fail Refusal.already_spoken }
  @players[seat].mood = mood
}
