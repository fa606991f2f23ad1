// Dealing the cards and posting the weights. A deal works backward from a way to win: it draws
// three cards for each lift, posts a weight that they can carry, and gives them to its carriers.
// Nobody is told which card was meant for which lift.
import ../share/game {
  BottlesPerDrop, CrewSize, DrawnCard, Lift, Seat, Strength, Surfer, Venue, max_bottles_per_drop,
  max_crew, seat_at, starting_lives,
}
import ./ride { Crate, Ride }

const max_lifts = max_crew - 2
const max_bottles = max_bottles_per_drop * (starting_lives - 1)

// Enough cards for the largest game. They're drawn before the change that deals them, which can't
// use random numbers.
pub data Draw {
  for_lifts: List<[Strength; 3]>,
  spares: List<[Strength; 2]>,
  for_bottles: List<DrawnCard>,
} where for_lifts.size == max_lifts and spares.size == max_crew and for_bottles.size == max_bottles

// `below(n)` gives a random number from 0 to n - 1. Spares are weak, so that a drop hurts.
pub fn Draw.new(below: fn(Int) -> Int) -> Draw {
  Draw {
    for_lifts: List.filled_by(max_lifts, _ => [2 + below(8), 2 + below(8), 2 + below(8)]),
    spares: List.filled_by(max_crew, _ => [1 + below(3), 2 + below(4)]),
    for_bottles: List.filled_by(max_bottles, _ => 4 + below(6)),
  }
}

// Where a deal's cards come from. It's a port so that tests can stack the deck.
pub port Deck {
  draw() -> Draw
}

pub locked data ShuffledDeck {}

pub ShuffledDeck is Deck {
  fn draw(self) -> Draw { Draw(n => Random.below(n)) }
}

pub fn Draw.deal(
  self,
  crew_size: CrewSize,
  venue: Venue,
  surfer: Surfer,
  bottles: BottlesPerDrop,
) -> Ride {
  claim result.place == 0 and result.lives == 3
  claim result.bottles_per_drop() == bottles and result.bottles_left() == 0

  // The surfer lies across three neighbors, and each lift is one place further along the line.
  claim every place, lift in result.route {
    every at, carrier in lift.carriers { carrier == (place + at) % crew_size }
  }

  route = List.filled_by(venue.lift_count(crew_size), place => Lift {
    weight: max(4, @for_lifts[place].sum() - surfer.slack),
    carriers: [
      seat_at(place, crew_size),
      seat_at(place + 1, crew_size),
      seat_at(place + 2, crew_size),
    ],
  })

  hands = List.filled_by(crew_size, seat => @hand_for(seat, route))
  Ride(route, hands, crate: Crate { per_drop: bottles, cards: @for_bottles })
}

// A hand is sorted, so that its order doesn't give the plan away.
fn Draw.hand_for(self, seat: Int, route: [Lift]) -> List<Strength> {
  claim result.size == ride.lifts_for(seat, route) + 2
  claim every at in 1..result.size { result[at - 1] <= result[at] }

  var hand = List<Strength>()
  hand.extend(@spares[seat])
  for place, lift in route {
    if lift.carriers.find_where(carrier => carrier == seat) is some(at) {
      hand.push(@for_lifts[place][at])
    }
  }

  hand.sorted()
}

// A deal tells a player their own cards, and the weights, which depend only on what each lift's
// three add up to. It tells them nothing else of anyone's hand, nor which lift a card of theirs was
// meant for, nor what's in any bottle.
pub proof fn a_deal_stays_secret(
  one: Draw,
  other: Draw,
  crew_size: CrewSize,
  venue: Venue,
  surfer: Surfer,
  bottles: BottlesPerDrop,
  viewer: Seat,
) {
  require viewer < crew_size
  require every place in 0..venue.lift_count(crew_size) {
    one.for_lifts[place].sum() == other.for_lifts[place].sum()
      or one.deal(crew_size, venue, surfer, bottles).route[place].weight
        == other.deal(crew_size, venue, surfer, bottles).route[place].weight
  }

  claim if one.deal(crew_size, venue, surfer, bottles) returns a
      and other.deal(crew_size, venue, surfer, bottles) returns b
      and is_permutation(one.hand_for(viewer, a.route), other.hand_for(viewer, b.route)) {
    a.sight(viewer) == b.sight(viewer)
  }

  if one.deal(crew_size, venue, surfer, bottles) returns a
      and other.deal(crew_size, venue, surfer, bottles) returns b
      and is_permutation(one.hand_for(viewer, a.route), other.hand_for(viewer, b.route)) {
    prove every place in 0..a.route.size { a.route[place].weight == b.route[place].weight }
    prove a.route == b.route
    permutation_sorted(
      one.hand_for(viewer, a.route),
      other.hand_for(viewer, b.route),
      (x, y) => x < y,
    )
    prove every seat in 0..crew_size {
      a.sight(viewer).figures[seat].cards_left == ride.lifts_for(seat, a.route) + 2
    }

    prove every seat in 0..crew_size {
      b.sight(viewer).figures[seat].cards_left == ride.lifts_for(seat, a.route) + 2
    }

    prove every seat in 0..crew_size {
      a.sight(viewer).figures[seat] == b.sight(viewer).figures[seat]
    }
  }
}
