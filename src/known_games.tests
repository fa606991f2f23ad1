// Whole games for `four_friends`, on the deal that's set out in stacked_deck.tests. The scenes'
// figures were worked out by hand from these.
import server/scenarios { wait }
import ./helpers { Crew }
import ./playing

// Ann says that she's tired, the second lift is dropped once, and nobody drinks.
pub fn win_without_water(crew: Crew) {
  crew.players[0].send(Server.playing.announce(crew.code, 0, :tired))
  crew.lift([5, 6, 7])
  crew.lift([3, 3, 4])
  crew.lift([9, 8, 1])
  crew.lift([2, 7, 2])
  crew.lift([9, 8, 1])
}

// After a drop, Cy drinks twice. He plays the 8 that he draws, and keeps the 4.
pub fn win_with_water(crew: Crew) {
  crew.lift([2, 3, 8])
  crew.players[2].send(crew.drinking())
  crew.lift([5, 1, 8])
  crew.players[2].send(crew.drinking())
  crew.lift([6, 7, 4])
  crew.lift([1, 7, 1])
  crew.lift([9, 8, 2])
}

// Di is never under the surfer.
pub fn lose_at_first_lift(crew: Crew) {
  crew.lift([1, 1, 1])
  crew.lift([2, 2, 2])
  crew.lift([2, 3, 3])
}

pub fn lose_after_a_perfect_lift(crew: Crew) {
  crew.lift([5, 6, 3])
  crew.lift([1, 1, 1])
  crew.lift([2, 7, 7])
  crew.lift([3, 2, 9])
}

// The first lift gets 4 more than it needs.
pub fn lose_after_a_wasteful_lift(crew: Crew) {
  crew.lift([1, 9, 8])
  crew.lift([6, 1, 9])
  crew.lift([2, 7, 7])
  crew.lift([3, 3, 4])
}

// Enough encores to push this gig, which has ended, off the home screen's list.
pub fn lose_fifty_encores(crew: Crew) {
  var latest = copy crew
  for _ in 0..50 {
    wait(1s)
    latest = latest.encore()
    lose_at_first_lift(latest)
  }
}
