// The ending, in which every card is turned over and the wasted effort is added up.
import ../share/game { Mood, Seat, Strength }
import ./ride { Attempt, Reveal }

pub data Effort { seat: Seat, card: Strength, mood: Mood? }

// One attempt, with its cards face up.
pub data Review {
  place: Int,
  weight: Int,
  efforts: List<Effort>,
  total: Int,
  held: Bool,
  wasted: Int,
}

// One player's game. `weight_faced` adds up the weights of the attempts that they were part of.
pub data Tally { played: List<Strength>, unplayed: List<Strength>, weight_faced: Int }

pub data Recap {
  reviews: List<Review>,
  tallies: List<Tally>,  // by seat
  spent: Int,
  carried: Int,  // The weights of the lifts that held.
  surplus: Int,  // What those lifts were given beyond their weights.
  lost_in_drops: Int,
  wasted: Int,
}

pub fn Recap.new(cards: Reveal) -> Recap {
  // Every point of strength that was played is counted once, as either needed or wasted.
  claim result.spent == cards.attempts.sum(it => it.cards[0] + it.cards[1] + it.cards[2])
  claim result.spent == result.carried + result.wasted
  claim result.wasted == result.surplus + result.lost_in_drops
  claim result.surplus >= 0

  attempts = cards.attempts
  Recap {
    reviews: attempts.map(review),
    tallies: List.filled_by(cards.hands.size, seat => tally(cards, seat)),
    spent: attempts.sum(it => it.total()),
    carried: attempts.sum(it => if it.held() { it.lift.weight } else { 0 }),
    surplus: attempts.sum(it => if it.held() { wasted(it) } else { 0 }),
    lost_in_drops: attempts.sum(it => if it.held() { 0 } else { wasted(it) }),
    wasted: attempts.sum(wasted),
  }
}

fn wasted(attempt: Attempt) -> Int {
  if attempt.held() { attempt.total() - attempt.lift.weight } else { attempt.total() }
}

fn review(attempt: Attempt) -> Review {
  Attempt { place, lift, cards, moods } = attempt
  Review {
    place,
    weight: lift.weight,
    efforts: List.filled_by(3, at => Effort {
      seat: lift.carriers[at],
      card: cards[at],
      mood: moods[at],
    }),
    total: attempt.total(),
    held: attempt.held(),
    wasted: wasted(attempt),
  }
}

fn tally(cards: Reveal, seat: Int) -> Tally {
  Tally {
    played: cards.attempts.filter_map(it => it.card_of(seat)),
    unplayed: cards.hands[seat],
    weight_faced: cards.attempts.filter(it => it.lift.has(seat)).sum(it => it.lift.weight),
  }
}
