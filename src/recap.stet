// The ending, in which every card is turned over and the wasted effort is added up.
import ../share/game { Mood, Seat, Strength }
import ./ride { Attempt, Reveal }

// `drawn` is what they got from a bottle in this attempt, whether or not they played it.
pub data Effort { seat: Seat, card: Strength, mood: Mood?, drawn: Strength? }

// An Attempt as the ending shows it, with its cards face up.
pub data Review {
  place: Int,
  weight: Int,
  efforts: List<Effort>,
  total: Int,
  held: Bool,
  wasted: Int,
  best: Int?,  // For a drop, the most that its three could have lifted.
  is_hopeless: Bool,
}

// One player's game. `weight_faced` adds up the weights of the attempts that they were part of.
pub data Tally { played: List<Strength>, unplayed: List<Strength>, weight_faced: Int }

pub data Recap {
  reviews: List<Review>,
  tallies: List<Tally>,  // by seat
  spent: Int,
  carried: Int,  // The weights of the lifts that held.
  surplus: Int,  // What those lifts were given beyond their weights.
  lost_in_drops: Int,
  wasted: Int,
  unopened_bottles: Int,
}

pub fn Recap.new(revealed: Reveal) -> Recap {
  // Every point of strength that was played is counted once, as either needed or wasted.
  claim result.spent == revealed.attempts.sum(it => it.cards[0] + it.cards[1] + it.cards[2])
  claim result.spent == result.carried + result.wasted
  claim result.wasted == result.surplus + result.lost_in_drops
  claim result.surplus >= 0
  claim result.carried == revealed.attempts.filter(it => it.held()).sum(it => it.lift.weight)
  claim result.lost_in_drops == revealed.attempts.filter(it => not it.held()).sum(it => it.total())

  // Each attempt is shown in its turn, and each player with their own cards.
  claim result.reviews.size == revealed.attempts.size and result.tallies.size == revealed.hands.size
  claim every at, attempt in revealed.attempts { is_review_of(result.reviews[at], attempt) }
  claim every seat, shown in result.tallies {
    shown.played == revealed.attempts.filter_map(it => it.card_of(seat))
      and shown.unplayed == revealed.hands[seat]
      and shown.weight_faced
        == revealed.attempts.sum(it => if it.lift.has(seat) { it.lift.weight } else { 0 })
  }

  // Each drink is shown with its attempt and its drinker.
  claim result.unopened_bottles == revealed.bottles_left
  claim every at, shown in result.reviews {
    every effort in shown.efforts {
      effort.drawn
        == revealed.drinks.first_where(it => it.attempt == at and it.seat == effort.seat)?.card
    }
  }

  attempts = revealed.attempts
  Recap {
    reviews: List.filled_by(attempts.size, number => review(revealed, number)),
    tallies: List.filled_by(revealed.hands.size, seat => tally(revealed, seat)),
    spent: attempts.sum(it => it.total()),
    carried: attempts.sum(it => if it.held() { it.lift.weight } else { 0 }),
    surplus: attempts.sum(it => if it.held() { wasted(it) } else { 0 }),
    lost_in_drops: attempts.sum(it => if it.held() { 0 } else { wasted(it) }),
    wasted: attempts.sum(wasted),
    unopened_bottles: revealed.bottles_left,
  }
}

spec fn is_review_of(shown: Review, attempt: Attempt) -> Bool {
  shown.place == attempt.place
    and shown.weight == attempt.lift.weight
    and shown.total == attempt.cards.sum()
    and shown.held == (shown.total >= shown.weight)
    and shown.wasted == shown.total - (if shown.held { shown.weight } else { 0 })
    and (shown.best is none) == shown.held
    and shown.is_hopeless == (shown.best is some(best) and best < shown.weight)
    and shown.efforts.size == 3
    and every at, effort in shown.efforts {
      effort.seat == attempt.lift.carriers[at]
        and effort.card == attempt.cards[at]
        and effort.mood == attempt.moods[at]
    }
}

pub fn wasted(attempt: Attempt) -> Int {
  if attempt.held() { attempt.total() - attempt.lift.weight } else { attempt.total() }
}

fn review(revealed: Reveal, number: Int) -> Review {
  attempt = revealed.attempts[number]
  Attempt { place, lift, cards, moods } = attempt
  best: Int? = if attempt.held() {
    none
  } else {
    lift.carriers.sum(seat => strongest_held(revealed, seat, number))
  }

  Review {
    place,
    weight: lift.weight,
    efforts: List.filled_by(3, at => Effort {
      seat: lift.carriers[at],
      card: cards[at],
      mood: moods[at],
      drawn: revealed.drinks.first_where(
        it => it.attempt == number and it.seat == lift.carriers[at]
      )?.card,
    }),
    total: attempt.total(),
    held: attempt.held(),
    wasted: wasted(attempt),
    best,
    is_hopeless: best is some(total) and total < lift.weight,
  }
}

// The strongest card that a carrier held as they played. Their hand is worked out backward from the
// ending, so this needs nothing that an older game didn't save.
fn strongest_held(revealed: Reveal, seat: Seat, number: Int) -> Int {
  var hand = revealed.hands[seat] + revealed.attempts[number..].filter_map(it => it.card_of(seat))
  for drink in revealed.drinks {
    if drink.seat == seat and drink.attempt > number {
      _ = hand.remove(hand.find(drink.card) else panic("a drawn card is played later, or kept"))
    }
  }

  hand.max() else panic("they held the card that they played")
}

fn tally(revealed: Reveal, seat: Int) -> Tally {
  Tally {
    played: revealed.attempts.filter_map(it => it.card_of(seat)),
    unplayed: revealed.hands[seat],
    weight_faced: revealed.attempts.filter(it => it.lift.has(seat)).sum(it => it.lift.weight),
  }
}
