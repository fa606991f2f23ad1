import random
import ./ride { lift_with }

pub fn seeded_draw(seed: Int) -> Draw {
  var rng = random.new(seed)
  Draw(n => rng.below(n))
}

test "every deal can be won without a drop" (
  seed: Int,
  crew_size: CrewSize,
  venue: Venue,
  surfer: Surfer,
) {
  draw = seeded_draw(seed)
  var dealt = draw.deal(crew_size, venue, surfer)
  for place in 0..dealt.route.size { lift_with(edit dealt, draw.for_lifts[place]) }
  expect dealt.is_over() and dealt.lives == 3
  expect dealt.revealed() is some(ending) and ending.hands.all(hand => hand.size == 2)
}

test "a small crew runs round to the front, and a large one stretches the venue" {
  four = seeded_draw(1).deal(4, :basement, :dex)
  expect four.route.map(lift => lift.carriers) == [[0, 1, 2], [1, 2, 3], [2, 3, 0], [3, 0, 1]]

  twelve = seeded_draw(1).deal(12, :basement, :dex)
  expect twelve.route.size == 10 and twelve.route[9].carriers == [9, 10, 11]
}

test "a heavier surfer posts heavier weights for the same cards" {
  strongest = Draw(n => n - 1)
  expect Surfer.all.map(surfer => strongest.deal(3, :club, surfer).route[0].weight) == [23, 25, 26]
}
