import ../share/game { BottlesPerDrop, CrewSize, Lift, Surfer, Venue }
import ./deal { seeded_draw }
import ./ride { Ride }

fn roadies_win(take dealt: Ride, may_speak: Bool) -> Bool {
  while not dealt.is_over() {
    carriers = copy dealt.route[dealt.place].carriers
    for seat in carriers {
      if may_speak and mood(dealt.sight(seat)) is some(said) { dealt.announce(seat, said) }
    }

    for seat in carriers {
      if wants_water(dealt.sight(seat)) { dealt.drink(seat) }
      dealt.play(seat, card(dealt.sight(seat)) else panic("it has a card"))
    }
  }

  dealt.lives > 0
}

// How many of 200 games a crew of roadies wins.
fn wins(
  crew_size: CrewSize,
  venue: Venue,
  surfer: Surfer,
  may_speak: Bool = true,
  bottles: BottlesPerDrop = 0,
) -> Int {
  List
    .filled_by(200, seed => seeded_draw(seed).deal(crew_size, venue, surfer, bottles))
    .count(dealt => roadies_win(dealt, may_speak))
}

test "a roadie saves its best card for a heavier lift, and listens to the others" {
  hand: List<Strength> = [1, 3, 5, 9]
  route: List<Lift> = [15, 24].map(weight => Lift { weight, carriers: [0, 1, 2] })
  var dealt = Ride(route, [hand, hand, hand])
  expect card(dealt.sight(0)) == 5 and mood(dealt.sight(0)) is none

  (said, answer) = each((Mood.tired, 9), (Mood.fresh, 5))
  dealt.announce(1, said)
  expect card(dealt.sight(0)) == answer
}

test "a roadie says whether the card that it can spare is strong or weak" {
  dealt = Ride([Lift { weight: 15, carriers: [0, 1, 2] }], [[1, 2, 7], [1, 2, 4], [1, 2, 6]])
  expect mood(dealt.sight(0)) == :fresh
  expect mood(dealt.sight(1)) == :tired
  expect mood(dealt.sight(2)) is none
}

test "roadies can finish any game" (
  seed: Int,
  crew_size: CrewSize,
  venue: Venue,
  surfer: Surfer,
  bottles: BottlesPerDrop,
) {
  _ = roadies_win(seeded_draw(seed).deal(crew_size, venue, surfer, bottles), true)
}

test "each surfer is as hard as the lobby says, and speaking up helps" {
  expect wins(4, :club, :pixie) > 160
  expect 70 < wins(4, :club, :dex) < 140
  expect 10 < wins(4, :club, :big_lou) < 70
  expect wins(4, :club, :dex) > wins(4, :club, :dex, may_speak: false)
}

test "water is a way back, and more of it helps more" {
  won = [0, 1, 2, 3].map(bottles => wins(4, :club, :big_lou, bottles: bottles))
  expect won[0] < won[1] < won[2] < won[3]
}
