// Four players and two lifts. Seats 0 to 2 lift 12, and then seats 1 to 3 lift 15.
pub fn sample_ride(last_weight: Int = 15) -> Ride {
  route: List<Lift> = [
    Lift { weight: 12, carriers: [0, 1, 2] },
    Lift { weight: last_weight, carriers: [1, 2, 3] },
  ]
  Ride(route, [[1, 3, 9], [1, 4, 4, 9], [2, 4, 5, 9], [1, 5, 6]])
}

// Has the three under the surfer play these cards.
pub fn lift_with(edit ride: Ride, cards: [Strength; 3]) {
  carriers = copy ride.route[ride.place].carriers
  for at, seat in carriers { ride.play(seat, cards[at]) }
}

test "a lift holds at exactly its weight, and the surfer moves one place" {
  var ride = sample_ride()
  lift_with(edit ride, [3, 4, 5])
  expect ride.place == 1 and ride.lives == 3
}

test "a lift that's one short costs a life, and its cards stay spent" {
  var ride = sample_ride()
  lift_with(edit ride, [3, 4, 4])
  expect ride.place == 0 and ride.lives == 2
  expect ride.play(0, 3) fails :no_such_card
  expect ride.players[1].hand == [1, 4, 9]
}

test "a surplus doesn't help with the next lift" {
  var ride = sample_ride()
  lift_with(edit ride, [9, 9, 9])
  lift_with(edit ride, [4, 5, 5])
  expect ride.place == 1 and ride.lives == 2
}

test "nothing is played or said once the surfer is on the stage" {
  var ride = sample_ride()
  lift_with(edit ride, [9, 1, 2])
  lift_with(edit ride, [4, 5, 6])
  expect ride.play(1, 9) fails :game_over
  expect ride.announce(1, :fresh) fails :game_over
}

test "the third drop ends the game" {
  var ride = sample_ride()
  lift_with(edit ride, [1, 9, 9])
  lift_with(edit ride, [1, 2, 6])
  lift_with(edit ride, [4, 4, 5])
  expect not ride.is_over()
  lift_with(edit ride, [4, 5, 1])
  expect ride.is_over() and ride.lives == 0 and ride.place == 1
}

test "only the three under the surfer play, each one card that they hold" {
  var ride = sample_ride()
  expect ride.play(3, 5) fails :not_carrying
  expect ride.play(0, 4) fails :no_such_card
  ride.play(0, 1)
  expect ride.play(0, 9) fails :already_played
}

test "anyone may speak, once for each attempt" {
  var ride = sample_ride()
  ride.announce(3, :fresh)
  ride.announce(1, :tired)
  expect ride.announce(1, each(:fresh, :tired)) fails :already_spoken
  lift_with(edit ride, [1, 1, 2])
  expect ride.attempts[0].moods == [none, some(:tired), none]
  ride.announce(1, :fresh)
}

test "words stand until the third card, and are then cleared whether or not the lift held" {
  var ride = sample_ride()
  ride.announce(3, :fresh)
  ride.play(0, 3)
  ride.announce(0, :tired)
  ride.play(1, 4)
  expect ride.sight(2).figures.map(it => it.mood) == [some(:tired), none, none, some(:fresh)]
  ride.play(2, each(4, 5))
  expect ride.sight(2).figures.all(it => it.mood is none)
}

test "a player sees their own cards, and only who else has played and whether it held" {
  var ride = sample_ride()
  lift_with(edit ride, [9, 4, 5])
  ride.play(1, 9)
  ride.play(3, 6)
  sight = ride.sight(1)
  expect sight.hand == [1, 4] and sight.face_down == 9
  expect sight.outcomes.map(it => (it.held, it.own_card)) == [(true, some(4))]
  expect sight.figures.map(it => it.has_played) == [false, true, false, true]
  expect sight.figures.map(it => it.cards_left) == [2, 2, 3, 2]
  expect ride.sight(3).outcomes[0].own_card is none
  expect ride.revealed() is none

  ride.play(2, 2)
  expect ride.revealed()?.hands == [[1, 3], [1, 4], [4, 9], [1, 5]]
}

// No move does any of these, so they edit the ride by hand.
test "each way for a spent card to come back is noticed" {
  var ride = sample_ride()
  lift_with(edit ride, [3, 4, 5])
  ride.play(2, 9)
  (players, attempt) = (ride.players, ride.attempts[0])
  expect ride.stays_spent_in(ride.after(1, :play(4)).after(3, :play(each(1, 5))))

  // Seat 1 still holds its other 4, so only a count shows that the first has returned.
  expect not ride.stays_spent_in(with_player(ride, 1, Player { hand: [1, 4, 4, 9] }))
  expect not ride.stays_spent_in(with_player(ride, 1, Player { hand: [4, 4, 9] }))
  expect not ride.stays_spent_in(with_player(ride, 2, Player { hand: [2, 4, 9] }))
  expect not ride.stays_spent_in(with_player(ride, 2, Player { ..players[2], face_down: 8 }))
  expect not ride.stays_spent_in(Ride {
    ..ride,
    attempts: [Attempt { ..attempt, cards: [4, 3, 5] }],
  })
}

fn with_player(ride: Ride, seat: Seat, player: Player) -> Ride {
  var players = copy ride.players
  players[seat] = player
  Ride { ..ride, players }
}
