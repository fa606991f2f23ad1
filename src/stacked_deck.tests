// A server that always deals the same cards, so that scenes can compare what they see
// with figures that were worked out by hand. For four players in the basement, with Pixie:
//
//   Ann holds 1 2 2 5 8      Ann, Bo and Cy lift 14
//   Bo  holds 1 2 3 6 9      Bo, Cy and Di lift 17
//   Cy  holds 1 2 3 7 8      Cy, Di and Ann lift 8
//   Di  holds 1 2 4 7 9      Di, Ann and Bo lift 16
//
// The first bottle holds an 8, and the second a 4.
import server/scenarios
import ../share/game { DrawnCard, Strength }
import ./deal { Deck, Draw }
import ./main { serve }

const cards: List<[Strength; 3]> = [[5, 6, 7], [9, 8, 4], [3, 7, 2], [9, 8, 3], [4, 5, 6]]

pub fn usual_draw() -> Draw {
  Draw {
    for_lifts: cards + cards,
    spares: List.filled(12, [1, 2]),
    for_bottles: [8, 4, 5, 6, 7, 9],
  }
}

// The usual cards, but for the one in the first bottle.
pub fn first_bottle_holding(card: DrawnCard) -> Draw {
  var draw = usual_draw()
  draw.for_bottles[0] = card
  draw
}

locked data StackedDeck {}

StackedDeck is Deck {
  fn draw(self) -> Draw { usual_draw() }
}

fn main() { serve() }

// Runs a scene on a server that deals the usual cards, or those given to `Deck.draw.answer_next`.
// It has no real limit on calls, since the tests that try every route are far faster than a player.
pub fn play_stacked(scene: fn()) {
  with Deck = StackedDeck {} {
    scenarios.run(main, settings: ["CALLS_PER_SECOND=100000"], scene)
  }
}
