// How a roadie plays. It decides from a Sight, so it knows no more than a person in its seat would.
import ../share/game { Mood, Seat, Strength }
import ../share/sight { Sight }
import ./ride { Move }

// A margin is how far a card is above an even share of the weight, in thirds of a point. So a lift
// holds when its three margins add up to 0 or more.
fn margin(sight: Sight, strength: Strength) -> Int {
  3 * strength - sight.route[sight.place].weight
}

// The margins below were chosen by how many simulated games they won.

// It says "fresh" or "tired" when the card that it can spare is at least this far off its share.
const fresh_margin = 5
const tired_margin = -3

// What it guesses of another carrier's card, from their word.
table likely_margin(said: Mood?) -> Int {
  some(:fresh) => 7
  none         => 2
  some(:tired) => -7
}

// With those guesses, it wants the three margins to add up to somewhere between these.
const least_total_margin = -3
const most_total_margin = 6

// Returns the next move for any of the seats that roadies are playing. They speak first and play
// last, so that they and the people beside them can hear each other. A drink takes the place of
// the play, and its card is then chosen from the new hand.
pub fn next_move(sights: [Sight]) -> (Seat, Move)? {
  carrying = sights.filter(sight => sight.awaits(sight.seat))
  for sight in carrying {
    if sight.figures[sight.seat].mood is none and mood(sight) is some(said) {
      return (sight.seat, :announce(said))
    }
  }

  first = try carrying.first()
  if first.awaited().size > carrying.size { return none }
  if wants_water(first) { return (first.seat, :drink) }
  (first.seat, :play(try card(first)))
}

fn wants_water(sight: Sight) -> Bool {
  sight.may_drink() and sight.figures[sight.seat].mood != :fresh
}

// A roadie keeps quiet unless the card that it can spare is well off an even share.
pub fn mood(sight: Sight) -> Mood? {
  // It only says "fresh" if it can keep its word, so three who say it hold the lift.
  claim if result == :fresh {
    any held in sight.hand { 3 * held >= sight.route[sight.place].weight }
  }

  own = margin(sight, try card_to_spare(sight))
  if own >= fresh_margin { :fresh } else if own <= tired_margin { :tired } else { none }
}

// Of the cards that it may play, this is the weakest that reaches its aim, or else the strongest.
pub fn card(sight: Sight) -> Strength? {
  claim if result is some(chosen) { sight.hand.has(chosen) }

  // Whoever said "fresh" for this seat, the others are counting on a third of the weight from it.
  claim if result is some(chosen) and sight.figures.get(sight.seat)?.mood == :fresh {
    weight = sight.route[sight.place].weight
    3 * chosen >= weight or every held in sight.hand { 3 * held < weight }
  }

  (aim, cards) = (try margin_to_aim_for(sight), cards_it_may_play(sight))
  cards.filter(strength => margin(sight, strength) >= aim).min() else cards.max()
}

// "Fresh" is a promise of an even share, which rules out any weaker card if it can be kept.
fn cards_it_may_play(sight: Sight) -> List<Strength> {
  if sight.figures[sight.seat].mood != :fresh { return sight.hand }
  strong = sight.hand.filter(strength => margin(sight, strength) >= 0)
  if strong.is_empty() { sight.hand } else { strong }
}

// The margin of the card that it can spare, unless what the other two have said makes that look
// like too little or far too much.
fn margin_to_aim_for(sight: Sight) -> Int? {
  (spare, others) = (try card_to_spare(sight), margin_of_others(sight))
  least = least_total_margin - others

  // The others count on it too, so it doesn't cut back to a card that it would have called tired.
  most = max(most_total_margin - others, tired_margin + 1)
  margin(sight, spare).clamp(least, most)
}

fn margin_of_others(sight: Sight) -> Int {
  others = sight.route[sight.place].carriers.filter(seat => seat != sight.seat)
  others.sum(seat => likely_margin(sight.figures[seat].mood))
}

// Matches its strongest cards to its heaviest lifts, and returns the one that falls to this lift.
fn card_to_spare(sight: Sight) -> Strength? {
  weight = sight.route[sight.place].weight
  heavier = sight.route[sight.place..].count(lift => lift.has(sight.seat) and lift.weight > weight)
  sight.hand.sorted().reversed().get(heavier)
}
