// The ending, in which every card is turned over and the wasted effort is added up.
import ../share/game { Mood, Seat, Strength }
import ./ride { Attempt, Reveal }

pub data Effort { seat: Seat, card: Strength, mood: Mood? }

// One attempt, with its cards face up.
pub data Review {
  place: Int,
  weight: Int,
  efforts: List<Effort>,
  total: Int,
  held: Bool,
  wasted: Int,
}

// One player's game. `weight_faced` adds up the weights of the attempts that they were part of.
pub data Tally { played: List<Strength>, unplayed: List<Strength>, weight_faced: Int }

pub data Recap {
  reviews: List<Review>,
  tallies: List<Tally>,  // by seat
  spent: Int,
  carried: Int,  // The weights of the lifts that held.
  surplus: Int,  // What those lifts were given beyond their weights.
  lost_in_drops: Int,
  wasted: Int,
}

pub fn Recap.new(cards: Reveal) -> Recap {
  // Every point of strength that was played is counted once, as either needed or wasted.
  claim result.spent == cards.attempts.sum(it => it.cards[0] + it.cards[1] + it.cards[2])
  claim result.spent == result.carried + result.wasted
  claim result.wasted == result.surplus + result.lost_in_drops
  claim result.surplus >= 0
  claim result.carried == cards.attempts.filter(it => it.held()).sum(it => it.lift.weight)
  claim result.lost_in_drops == cards.attempts.filter(it => not it.held()).sum(it => it.total())

  // Each attempt is shown in its turn, and each player with their own cards.
  claim result.reviews.size == cards.attempts.size and result.tallies.size == cards.hands.size
  claim every at, attempt in cards.attempts { is_review_of(result.reviews[at], attempt) }
  claim every seat, shown in result.tallies {
    shown.played == cards.attempts.filter_map(it => it.card_of(seat))
      and shown.unplayed == cards.hands[seat]
      and shown.weight_faced
        == cards.attempts.sum(it => if it.lift.has(seat) { it.lift.weight } else { 0 })
  }

  attempts = cards.attempts
  Recap {
    reviews: attempts.map(review),
    tallies: List.filled_by(cards.hands.size, seat => tally(cards, seat)),
    spent: attempts.sum(it => it.total()),
    carried: attempts.sum(it => if it.held() { it.lift.weight } else { 0 }),
    surplus: attempts.sum(it => if it.held() { wasted(it) } else { 0 }),
    lost_in_drops: attempts.sum(it => if it.held() { 0 } else { wasted(it) }),
    wasted: attempts.sum(wasted),
  }
}

spec fn is_review_of(shown: Review, attempt: Attempt) -> Bool {
  shown.place == attempt.place
    and shown.weight == attempt.lift.weight
    and shown.total == attempt.cards.sum()
    and shown.held == (shown.total >= shown.weight)
    and shown.wasted == shown.total - (if shown.held { shown.weight } else { 0 })
    and shown.efforts.size == 3
    and every at, effort in shown.efforts {
      effort.seat == attempt.lift.carriers[at]
        and effort.card == attempt.cards[at]
        and effort.mood == attempt.moods[at]
    }
}

fn wasted(attempt: Attempt) -> Int {
  if attempt.held() { attempt.total() - attempt.lift.weight } else { attempt.total() }
}

fn review(attempt: Attempt) -> Review {
  Attempt { place, lift, cards, moods } = attempt
  Review {
    place,
    weight: lift.weight,
    efforts: List.filled_by(3, at => Effort {
      seat: lift.carriers[at],
      card: cards[at],
      mood: moods[at],
    }),
    total: attempt.total(),
    held: attempt.held(),
    wasted: wasted(attempt),
  }
}

fn tally(cards: Reveal, seat: Int) -> Tally {
  Tally {
    played: cards.attempts.filter_map(it => it.card_of(seat)),
    unplayed: cards.hands[seat],
    weight_faced: cards.attempts.filter(it => it.lift.has(seat)).sum(it => it.lift.weight),
  }
}
