// What a player may know of a ride. Cards leave this module only through `sight` and `revealed`.
part of ride

pub fn Ride.sight(self, seat: Seat) -> Sight {
  // Everyone hears each word, from the seat that said it.
  claim result.figures.map(figure => figure.mood) == @players.map(player => player.mood)

  // A player is told the truth about their own cards, the game, and whether each lift held.
  claim result.hand == @players[seat].hand and result.face_down == @players[seat].face_down
  claim result.route == @route and result.place == @place and result.lives == @lives
  claim result.outcomes.size == @attempts.size
  claim every at, attempt in @attempts {
    result.outcomes[at].held == (attempt.cards.sum() >= attempt.lift.weight)
  }

  // Everyone is told of the bottles, and of each drink. Only the drinker is told its card.
  claim result.bottles_per_drop == @crate.per_drop and result.bottles_left == @bottles_left()
  claim result.sips.size == @drinks.size
  claim every at, drink in @drinks {
    sip = result.sips[at]
    sip.attempt == drink.attempt
      and sip.seat == drink.seat
      and sip.own_card == if drink.seat == seat { some(drink.card) } else { none }
  }

  Sight {
    seat,
    hand: @players[seat].hand,
    face_down: @players[seat].face_down,
    route: @route,
    place: @place,
    lives: @lives,
    figures: @players.map(player => player.figure()),
    outcomes: @attempts.map(attempt => attempt.seen_by(seat)),
    bottles_per_drop: @crate.per_drop,
    bottles_left: @bottles_left(),
    sips: @drinks.map(drink => drink.seen_by(seat)),
  }
}

fn Player.figure(self) -> Figure {
  Figure { cards_left: @hand.size, has_played: @face_down is not none, mood: @mood }
}

fn Attempt.seen_by(self, seat: Seat) -> Outcome {
  Outcome { lift: @lift, held: @held(), own_card: @card_of(seat) }
}

fn Drink.seen_by(self, seat: Seat) -> Sip {
  Sip { attempt: @attempt, seat: @seat, own_card: if @seat == seat { @card } else { none } }
}

// Every card that was played or drawn, and those that are left in each hand. A bottle that nobody
// opened stays sealed.
pub data Reveal {
  attempts: List<Attempt>,
  hands: List<List<Strength>>,
  drinks: List<Drink>,
  bottles_left: Int,
}

pub fn Ride.revealed(self) -> Reveal? {
  claim (result is not none) == (@lives == 0 or @place == @route.size)

  // It has every attempt, drink and hand, and no card is left face down.
  claim if result is some(revealed) {
    revealed.attempts == @attempts
      and revealed.drinks == @drinks
      and revealed.bottles_left == @bottles_left()
      and revealed.hands.size == @players.size
      and every seat, player in @players {
        revealed.hands[seat] == player.hand and player.face_down is none
      }
  }

  if not @is_over() { return none }
  Reveal {
    attempts: @attempts,
    hands: @players.map(player => player.hand),
    drinks: @drinks,
    bottles_left: @bottles_left(),
  }
}

// This game's part of a player's record, made only from their sight and the ending.
pub fn Ride.record_of(self, seat: Seat) -> Record {
  // Each attempt counts once for each of its three carriers, and for nobody else.
  claim result.attempts == @attempts.count(it => it.lift.has(seat))
  claim result.held == @attempts.count(it => it.lift.has(seat) and it.held())
  claim result.spent == @attempts.sum(it => it.card_of(seat) else 0)

  // An attempt's total stays out of it until the game has ended.
  spec own = @attempts.filter(it => it.lift.has(seat))
  spec exact = own.count(it => it.total() == it.lift.weight)
  spec waste = own.sum(it => if it.held() { it.total() - it.lift.weight } else { it.total() })
  claim result.perfect == if @is_over() { exact } else { 0 }
  claim result.wasted == if @is_over() { waste } else { 0 }
  claim result.unrevealed == if @is_over() { 0 } else { result.attempts }

  Record(@sight(seat), @revealed())
}

// ## Why a sight keeps the secret
// Two rides begin by looking the same to `viewer`, whatever cards the others were dealt and
// whatever is in the bottles. They go on looking the same, move after move, unless a lift holds in
// one and not in the other, or the viewer draws or plays a different card.

pub proof fn a_hand_starts_secret(
  route: List<Lift>,
  one: List<List<Strength>>,
  other: List<List<Strength>>,
  one_crate: Crate,
  other_crate: Crate,
  viewer: Seat,
) {
  require viewer < one.size and one.size == other.size
  require every seat in 0..one.size { one[seat].size == other[seat].size }
  require every seat in 0..one.size { one[seat].size >= lifts_for(seat, route) + 2 }
  require one[viewer] == other[viewer] and one_crate.per_drop == other_crate.per_drop

  claim if Ride(route, one, crate: one_crate) returns a
      and Ride(route, other, crate: other_crate) returns b {
    a.sight(viewer) == b.sight(viewer)
  }
}

pub fn a_card_stays_secret(
  edit one: Ride,
  edit other: Ride,
  viewer: Seat,
  seat: Seat,
  one_card: Strength,
  other_card: Strength,
) -> Bool fails nothing {
  claim result

  if one.sight(viewer) != other.sight(viewer) { return true }
  if seat == viewer and one_card != other_card { return true }
  prove one.players.size == other.players.size
  prove every at in 0..one.players.size { one.players[at].figure() == other.players[at].figure() }
  one.play(seat, one_card) catch _ { return true }
  other.play(seat, other_card) catch _ { return true }
  if one.place != other.place { return true }
  prove one.lives == other.lives
  prove one.sight(viewer).hand == other.sight(viewer).hand
  one.sight(viewer) == other.sight(viewer)
}

pub fn a_mood_tells_nothing_more(
  edit one: Ride,
  edit other: Ride,
  viewer: Seat,
  seat: Seat,
  mood: Mood,
) -> Bool fails nothing {
  claim result

  if one.sight(viewer) != other.sight(viewer) { return true }
  one.announce(seat, mood) catch _ { return true }
  other.announce(seat, mood) catch _ { return true }
  one.sight(viewer) == other.sight(viewer)
}

pub fn a_drawn_card_stays_secret(edit one: Ride, edit other: Ride, viewer: Seat, seat: Seat) -> Bool
    fails nothing {
  claim result

  if one.sight(viewer) != other.sight(viewer) { return true }
  one.drink(seat) catch _ { return true }
  other.drink(seat) catch _ { return true }
  if seat == viewer and one.drinks.last()?.card != other.drinks.last()?.card { return true }
  one.sight(viewer) == other.sight(viewer)
}

// Nor can a player find anything out by trying a move, and seeing whether or why it's refused.
pub fn a_refusal_tells_nothing(one: Ride, other: Ride, viewer: Seat, move: Move) -> Bool
    fails nothing {
  claim result

  if one.sight(viewer) != other.sight(viewer) { return true }
  one.refusal_of(viewer, move) == other.refusal_of(viewer, move)
}

fn Ride.refusal_of(self, seat: Seat, move: Move) -> Refusal? {
  _ = @after(seat, move) catch refusal { return refusal }
  none
}
