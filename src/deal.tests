import random
import ./ride { lift_with }

pub fn seeded_draw(seed: Int) -> Draw {
  var rng = random.new(seed)
  Draw(n => rng.below(n))
}

test "every deal can be won without a drop" (
  seed: Int,
  crew_size: CrewSize,
  venue: Venue,
  surfer: Surfer,
) {
  draw = seeded_draw(seed)
  var dealt = draw.deal(crew_size, venue, surfer, 0)
  for place in 0..dealt.route.size { lift_with(edit dealt, draw.for_lifts[place]) }
  expect dealt.is_over() and dealt.lives == 3
  expect dealt.revealed() is some(revealed) and revealed.hands.all(hand => hand.size == 2)
}

test "a small crew runs round to the front, and a large one stretches the venue" {
  four = seeded_draw(1).deal(4, :basement, :dex, 0)
  expect four.route.map(lift => lift.carriers) == [[0, 1, 2], [1, 2, 3], [2, 3, 0], [3, 0, 1]]

  twelve = seeded_draw(1).deal(12, :basement, :dex, 0)
  expect twelve.route.size == 10 and twelve.route[9].carriers == [9, 10, 11]
}

test "a heavier surfer posts heavier weights for the same cards" {
  strongest = Draw(n => n - 1)
  expect Surfer.all.map(surfer => strongest.deal(3, :club, surfer, 0).route[0].weight)
    == [23, 25, 26]
}

test "the water changes no hand and no weight" (
  seed: Int,
  crew_size: CrewSize,
  bottles: BottlesPerDrop,
) {
  draw = seeded_draw(seed)
  (dry, wet) = (draw.deal(crew_size, :club, :dex, 0), draw.deal(crew_size, :club, :dex, bottles))
  expect wet.route == dry.route
  for seat in 0..crew_size { expect wet.sight(seat).hand == dry.sight(seat).hand }
}

// Each count should be about 1,000, give or take 30.
test "each bottle is as likely to hold any card from 4 to 9, whatever the one before it held" {
  draws = List.filled_by(36_000, seeded_draw)
  for at in 1..max_bottles {
    var counts = Map<(Int, Int), Int>()
    for draw in draws {
      counts.get_or_insert((draw.for_bottles[at - 1], draw.for_bottles[at]), 0) += 1
    }

    expect counts.size == 36 and counts.all((_, count) => 880 < count < 1120)
  }
}
