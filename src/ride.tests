// Four players and two lifts. Seats 0 to 2 lift 12, and then seats 1 to 3 lift 15. The first two
// bottles hold a 4 and an 8.
pub fn sample_ride(last_weight: Int = 15, bottles_per_drop: BottlesPerDrop = 0) -> Ride {
  route: List<Lift> = [
    Lift { weight: 12, carriers: [0, 1, 2] },
    Lift { weight: last_weight, carriers: [1, 2, 3] },
  ]
  crate = Crate { per_drop: bottles_per_drop, cards: [4, 8, 5, 9, 6, 7] }
  Ride(route, [[1, 3, 9], [1, 4, 4, 9], [2, 4, 5, 9], [1, 5, 6]], crate: crate)
}

// Has the three under the surfer play these cards.
pub fn lift_with(edit ride: Ride, cards: [Strength; 3]) {
  carriers = copy ride.route[ride.place].carriers
  for at, seat in carriers { ride.play(seat, cards[at]) }
}

test "a lift holds at exactly its weight, and the surfer moves one place" {
  var ride = sample_ride()
  lift_with(edit ride, [3, 4, 5])
  expect ride.place == 1 and ride.lives == 3
}

test "a lift that's one short costs a life, and its cards stay spent" {
  var ride = sample_ride()
  lift_with(edit ride, [3, 4, 4])
  expect ride.place == 0 and ride.lives == 2
  expect ride.play(0, 3) fails :no_such_card
  expect ride.players[1].hand == [1, 4, 9]
}

test "a surplus doesn't help with the next lift" {
  var ride = sample_ride()
  lift_with(edit ride, [9, 9, 9])
  lift_with(edit ride, [4, 5, 5])
  expect ride.place == 1 and ride.lives == 2
}

test "nothing is played or said once the surfer is on the stage" {
  var ride = sample_ride()
  lift_with(edit ride, [9, 1, 2])
  lift_with(edit ride, [4, 5, 6])
  expect ride.play(1, 9) fails :game_over
  expect ride.announce(1, :fresh) fails :game_over
}

test "the third drop ends the game" {
  var ride = sample_ride()
  lift_with(edit ride, [1, 9, 9])
  lift_with(edit ride, [1, 2, 6])
  lift_with(edit ride, [4, 4, 5])
  expect not ride.is_over()
  lift_with(edit ride, [4, 5, 1])
  expect ride.is_over() and ride.lives == 0 and ride.place == 1
}

test "only the three under the surfer play, each one card that they hold" {
  var ride = sample_ride()
  expect ride.play(3, 5) fails :not_carrying
  expect ride.play(0, 4) fails :no_such_card
  ride.play(0, 1)
  expect ride.play(0, 9) fails :already_played
}

test "anyone may speak, once for each attempt" {
  var ride = sample_ride()
  ride.announce(3, :fresh)
  ride.announce(1, :tired)
  expect ride.announce(1, each(:fresh, :tired)) fails :already_spoken
  lift_with(edit ride, [1, 1, 2])
  expect ride.attempts[0].moods == [none, some(:tired), none]
  ride.announce(1, :fresh)
}

test "words stand until the third card, and are then cleared whether or not the lift held" {
  var ride = sample_ride()
  ride.announce(3, :fresh)
  ride.play(0, 3)
  ride.announce(0, :tired)
  ride.play(1, 4)
  expect ride.sight(2).figures.map(it => it.mood) == [some(:tired), none, none, some(:fresh)]
  ride.play(2, each(4, 5))
  expect ride.sight(2).figures.all(it => it.mood is none)
}

test "a player sees their own cards, and only who else has played and whether it held" {
  var ride = sample_ride()
  lift_with(edit ride, [9, 4, 5])
  ride.play(1, 9)
  ride.play(3, 6)
  sight = ride.sight(1)
  expect sight.hand == [1, 4] and sight.face_down == 9
  expect sight.outcomes.map(it => (it.held, it.own_card)) == [(true, some(4))]
  expect sight.figures.map(it => it.has_played) == [false, true, false, true]
  expect sight.figures.map(it => it.cards_left) == [2, 2, 3, 2]
  expect ride.sight(3).outcomes[0].own_card is none
  expect ride.revealed() is none

  ride.play(2, 2)
  expect ride.revealed()?.hands == [[1, 3], [1, 4], [4, 9], [1, 5]]
}

// No move does any of these, so they edit the ride by hand.
test "each way for a spent card to come back is noticed" {
  var ride = sample_ride()
  lift_with(edit ride, [3, 4, 5])
  ride.play(2, 9)
  (players, attempt) = (ride.players, ride.attempts[0])
  expect ride.stays_spent_in(ride.after(1, :play(4)).after(3, :play(each(1, 5))))

  // Seat 1 still holds its other 4, so only a count shows that the first has returned.
  expect not ride.stays_spent_in(with_player(ride, 1, Player { hand: [1, 4, 4, 9] }))
  expect not ride.stays_spent_in(with_player(ride, 1, Player { hand: [4, 4, 9] }))
  expect not ride.stays_spent_in(with_player(ride, 2, Player { hand: [2, 4, 9] }))
  expect not ride.stays_spent_in(with_player(ride, 2, Player { ..players[2], face_down: 8 }))
  expect not ride.stays_spent_in(Ride {
    ..ride,
    attempts: [Attempt { ..attempt, cards: [4, 3, 5] }],
  })
}

fn with_player(ride: Ride, seat: Seat, player: Player) -> Ride {
  var players = copy ride.players
  players[seat] = player
  Ride { ..ride, players }
}

// ## Water

// Seats 0 to 2 are left with 3 9, 1 4 9 and 4 5 9.
pub fn dropped_ride(bottles_per_drop: BottlesPerDrop) -> Ride {
  var ride = sample_ride(bottles_per_drop: bottles_per_drop)
  lift_with(edit ride, [1, 4, 2])
  ride
}

test "each drop but the last brings its bottles, which keep" {
  per_drop = each(0..=3)
  var ride = sample_ride(last_weight: 24, bottles_per_drop: per_drop), left = List<Int>()
  expect ride.bottles_left() == 0
  lifts: List<[Strength; 3]> = [[1, 4, 2], [3, 4, 5], [1, 4, 1], [9, 9, 5]]
  for cards in lifts {
    lift_with(edit ride, cards)
    left.push(ride.bottles_left())
  }

  expect ride.lives == 0 and left == [per_drop, per_drop, 2 * per_drop, 2 * per_drop]
}

test "a drink adds one card in its place, and only the drinker sees which" {
  var ride = dropped_ride(2)
  ride.drink(1)
  ride.drink(0)
  expect ride.players.map(it => it.hand) == [[3, 8, 9], [1, 4, 4, 9], [4, 5, 9], [1, 5, 6]]
  expect ride.attempts[0].cards == [1, 4, 2] and ride.bottles_left() == 0
  expect ride.sight(0).sips
    == [Sip { attempt: 1, seat: 1, own_card: none }, Sip { attempt: 1, seat: 0, own_card: 8 }]
}

test "a drink is refused as a card would be, then as a second, and then for want of water" {
  var ride = dropped_ride(1)
  ride.drink(1)
  ride.play(0, 9)
  expect ride.drink(3) fails :not_carrying
  expect ride.drink(0) fails :already_played
  expect ride.drink(1) fails :already_drunk
  expect ride.drink(2) fails :no_water
  ride.play(1, 4)
  expect ride.drink(1) fails :already_played
  ride.play(2, 4)
  expect ride.drink(1) fails :no_water
  lift_with(edit ride, [9, 9, 6])
  expect ride.drink(1) fails :game_over
}

// No move does any of these either.
test "a drink that's undone, or that gives more than its own card, is noticed" {
  ride = dropped_ride(2)
  drunk = ride.after(1, :drink)
  expect ride.stays_spent_in(drunk) and ride.stays_spent_in(drunk.after(1, :play(each(1, 4))))

  // Seat 1 has drawn a 4, and the one that it spent mustn't come back with it.
  expect not ride.stays_spent_in(with_player(drunk, 1, Player { hand: [1, 4, 4, 4, 9] }))
  expect not ride.stays_spent_in(with_player(drunk, 1, Player { hand: [1, 4, 9, 9] }))
  expect not ride.stays_spent_in(with_player(drunk, 0, Player { hand: [3, 4, 9] }))
  expect not drunk.stays_spent_in(Ride { ..drunk, drinks: [] })
  expect not ride.stays_spent_in(dropped_ride(3))
}
