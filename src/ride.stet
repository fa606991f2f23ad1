// The rules of the game. Only this module can change a Ride or read its cards, so its claims hold
// whatever the rest of the server does.
part secrecy

import server/store
import ../share/game { BottlesPerDrop, DrawnCard, Lift, Mood, Seat, Strength, starting_lives }
import ../share/sight { Figure, Outcome, Sight, Sip }
import ./record { Record }

// A seat's part of a ride, cards and all. Everyone else only gets its Figure.
pub data Player { hand: List<Strength>, face_down: Strength? = none, mood: Mood? = none }

// A finished try at a lift, cards and all. A player gets its Outcome during the game, and its
// Review at the end. The cards and the moods are in the order of its carriers.
pub data Attempt { place: Size, lift: Lift, cards: [Strength; 3], moods: [Mood?; 3] }

pub fn Attempt.total(self) -> Int { @cards[0] + @cards[1] + @cards[2] }

pub fn Attempt.held(self) -> Bool {
  claim result == (@cards[0] + @cards[1] + @cards[2] >= @lift.weight)

  @total() >= @lift.weight
}

pub fn Attempt.card_of(self, seat: Int) -> Strength? {
  claim every at, carrier in @lift.carriers {
    if carrier == seat { result == @cards[at] }
  }

  claim (result is none) == @lift.carriers.all(carrier => carrier != seat)

  @cards[try @lift.carriers.find_where(carrier => carrier == seat)]
}

// All the water that the crowd might throw, with the card that's sealed in each bottle, in the
// order that they're opened. A roadie's turn can't use random numbers, so these are drawn with the
// deal.
pub data Crate { per_drop: BottlesPerDrop = 0, cards: List<DrawnCard> = [] }
  where cards.size >= per_drop * (starting_lives - 1)

// A bottle that has been opened. Attempts count from 0.
pub data Drink { attempt: Size, seat: Seat, card: Strength }

pub type Refusal =
  | game_over
  | not_carrying
  | already_played
  | no_such_card
  | already_spoken
  | already_drunk
  | no_water

pub type Ride {
  pub readonly route: List<Lift>,
  pub readonly place: Size = 0,  // The index of the lift that's being tried.
  pub readonly lives: Size = starting_lives,
  players: List<Player>,  // by seat
  attempts: List<Attempt> = [],
  crate: Crate = Crate {},
  drinks: List<Drink> = [],
} where place <= route.size, route.all(lift => lift.carriers.all(seat => seat < players.size))
  // The surfer has moved once for each lift that held, and each drop has cost one life.
  claim @place == @attempts.count(attempt => attempt.held())
  claim @lives == 3 - (@attempts.size - @place)
  // Only those under the surfer have a card down, and nobody has once the game is over.
  claim every seat, player in @players {
    player.face_down is none or (@lives > 0 and @place < @route.size and @route[@place].has(seat))
  }
  // Everyone has a card for each lift that's ahead of them, and for each possible retry.
  // allow(slow-guard): a ride has at most twelve players and ten lifts.
  claim every seat in 0..@players.size {
    @players[seat].card_count() >= lifts_for(seat, @route[@place..]) + @lives - 1
  }
  // The crew never drink more than the drops have brought, and nobody drinks twice in one attempt.
  claim @drinks.size <= @crate.per_drop * min(3 - @lives, 2)
  // allow(slow-guard): a ride has at most six drinks.
  claim every at, drink in @drinks {
    every earlier in @drinks[..at] {
      earlier.attempt != drink.attempt or earlier.seat != drink.seat
    }
  }
  // No card is ever lost, put down to the wrong player, or made up except by that player's drink.
  claim every pub method {
    every seat in 0..@players.size {
      every strength: Strength {
        @copies_of(seat, strength) - @copies_drawn(seat, strength)
          == (old self).copies_of(seat, strength) - (old self).copies_drawn(seat, strength)
      }
    }
  }

pub Ride is store.Row

// How many of a player's cards have this strength, whether they're held, face down or spent.
spec fn Ride.copies_of(self, seat: Int, strength: Strength) -> Int {
  @players[seat].hand.count_of(strength)
    + Int(@players[seat].face_down == strength)
    + @attempts.count(attempt => attempt.card_of(seat) == strength)
}

spec fn Ride.copies_drawn(self, seat: Int, strength: Strength) -> Int {
  @drinks.count(drink => drink.seat == seat and drink.card == strength)
}

fn Player.card_count(self) -> Int {
  @hand.size + (if @face_down is none { 0 } else { 1 })
}

pub fn lifts_for(seat: Int, route: [Lift]) -> Int { route.count(lift => lift.has(seat)) }

pub fn Ride.new(
  take route: List<Lift>,
  hands: [List<Strength>],
  take crate: Crate = Crate {},
) -> Ride {
  proved require every seat in 0..hands.size { hands[seat].size >= lifts_for(seat, route) + 2 }
  claim result.route == route and result.attempts.is_empty()
  claim result.crate == crate and result.drinks.is_empty()
  claim result.players.map(player => player.hand) == hands
  claim every player in result.players { player.face_down is none and player.mood is none }

  Ride { route, players: hands.map(hand => Player { hand }), crate }
}

pub fn Ride.is_over(self) -> Bool {
  spec held = @attempts.count(attempt => attempt.held())
  claim result == (held == @route.size or @attempts.size - held == 3)

  @lives == 0 or @place == @route.size
}

// Whether the lift is waiting for this seat's card.
pub fn Ride.awaits(self, seat: Seat) -> Bool {
  // `play` and its claim both call this, so only this claim would notice if it refused too much.
  claim result
    == (not @is_over() and @route[@place].carriers.has(seat) and @players[seat].face_down is none)

  // Nobody is ever asked to lift with an empty hand.
  claim if result { not @players[seat].hand.is_empty() }

  not @is_over() and @route[@place].has(seat) and @players[seat].face_down is none
}

// Puts a card face down. The third one ends the attempt.
pub fn Ride.play(edit self, seat: Seat, card: Strength) fails Refusal {
  claim succeeds == (old @awaits(seat) and old @players[seat].hand.has(card))
  claim if fails { identical(self, old self) }
  claim @route == old @route and @players.size == old @players.size
  claim @crate == old @crate and @drinks == old @drinks

  // The card leaves its hand, and no hand gains one.
  claim if succeeds {
    is_permutation(@players[seat].hand + [card], old @players[seat].hand)
  }

  claim every other in 0..@players.size {
    other == seat or @players[other].hand == (old @players)[other].hand
  }

  claim if succeeds { is_outcome(old self, seat, card, self) }

  // Everyone's word stands until the attempt ends, and then they're all cleared.
  spec ends_attempt = succeeds and is_last_to_play(old self, seat)
  claim every at, was in old @players {
    @players[at].mood == if ends_attempt { none } else { was.mood }
  }

  // An attempt that ends is added to the finished ones, and nothing else touches those.
  claim if ends_attempt {
    @attempts.last() is some(latest)
      and @attempts == old @attempts + [latest]
      and is_attempt_as_played(latest, old self, seat, card)
  } else {
    @attempts == old @attempts
  }

  if @is_over() { fail Refusal.game_over }
  if not @route[@place].has(seat) { fail Refusal.not_carrying }
  @players[seat].put_down(card)
  if @attempt_if_ready() is some(attempt) { @end_attempt(attempt) }
}

// What the brief says has to follow when `seat` plays `card`.
spec fn is_outcome(before: Ride, seat: Seat, card: Strength, after: Ride) -> Bool {
  lift = before.route[before.place]
  [feet, hips, shoulders] = lift.carriers
  if card_down(before, seat, card, feet) is some(a)
      and card_down(before, seat, card, hips) is some(b)
      and card_down(before, seat, card, shoulders) is some(c) {
    is_enough = a + b + c >= lift.weight
    after.place == before.place + (if is_enough { 1 } else { 0 })
      and after.lives == before.lives - (if is_enough { 0 } else { 1 })
      and every player in after.players { player.face_down is none }
  } else {
    after.place == before.place
      and after.lives == before.lives
      and every at in 0..after.players.size {
        after.players[at].face_down == card_down(before, seat, card, at)
      }
  }
}

spec fn is_last_to_play(before: Ride, seat: Seat) -> Bool {
  before.route[before.place].carriers.all(
    at => at == seat or before.players[at].face_down is not none
  )
}

// The attempt has the lift that was tried, and under each carrier, their own card and word.
spec fn is_attempt_as_played(attempt: Attempt, before: Ride, seat: Seat, card: Strength) -> Bool {
  attempt.place == before.place
    and attempt.lift == before.route[before.place]
    and every at, carrier in attempt.lift.carriers {
      card_down(before, seat, card, carrier) == attempt.cards[at]
        and before.players[carrier].mood == attempt.moods[at]
    }
}

spec fn card_down(before: Ride, seat: Seat, card: Strength, at: Int) -> Strength? {
  if at == seat { card } else { before.players[at].face_down }
}

fn Player.put_down(edit self, card: Strength) fails Refusal {
  if @face_down is not none { fail Refusal.already_played }
  at = @hand.find(card) else fail Refusal.no_such_card
  @face_down = @hand.remove(at)
}

fn Ride.attempt_if_ready(self) -> Attempt? {
  lift = try @route.get(@place)
  [feet, hips, shoulders] = lift.carriers
  (a, b, c) = (@players[feet], @players[hips], @players[shoulders])
  cards: [Strength; 3] = [try a.face_down, try b.face_down, try c.face_down]
  Attempt { place: @place, lift, cards, moods: [a.mood, b.mood, c.mood] }
}

fn Ride.end_attempt(edit self, take attempt: Attempt) {
  proved require not @is_over()

  if attempt.held() { @place += 1 } else { @lives -= 1 }
  @attempts.push(attempt)
  @players = @players.map(player => Player { hand: player.hand })
}

// Anyone in the line may speak, but only once for each attempt.
pub fn Ride.announce(edit self, seat: Seat, mood: Mood) fails Refusal {
  require seat < @players.size
  claim succeeds == (not old @is_over() and old @players[seat].mood is none)
  claim identical(self, Ride { ..old self, players: @players })
  claim every at, was in old @players {
    @players[at].hand == was.hand and @players[at].face_down == was.face_down
  }

  // The word that was said is saved for its speaker, and nobody else's changes.
  claim every at, was in old @players {
    @players[at].mood == if succeeds and at == seat { some(mood) } else { was.mood }
  }

  if @is_over() { fail Refusal.game_over }
  if @players[seat].mood is not none { fail Refusal.already_spoken }
  @players[seat].mood = mood
}

pub fn Ride.bottles_per_drop(self) -> BottlesPerDrop { @crate.per_drop }

pub fn Ride.bottles_left(self) -> Int {
  // Those drunk and those left add up to what the drops brought. The third drop brings none.
  spec drops = @attempts.size - @attempts.count(attempt => attempt.held())
  claim result >= 0
  claim @drinks.size + result == @crate.per_drop * (if drops == 3 { 2 } else { drops })

  @crate.per_drop * (starting_lives - max(@lives, 1)) - @drinks.size
}

// Opens the next bottle, and adds its card to the hand.
pub fn Ride.drink(edit self, seat: Seat) fails Refusal {
  spec is_first = every had in old @drinks { had.attempt != old @attempts.size or had.seat != seat }
  claim succeeds == (old @awaits(seat) and is_first and old @bottles_left() > 0)
  claim if fails { identical(self, old self) } else { is_drink(old self, seat, self) }

  if @is_over() { fail Refusal.game_over }
  if not @route[@place].has(seat) { fail Refusal.not_carrying }
  if @players[seat].face_down is not none { fail Refusal.already_played }
  if @has_drunk(seat) { fail Refusal.already_drunk }
  if @bottles_left() == 0 { fail Refusal.no_water }
  card: Strength = @crate.cards[@drinks.size]
  @players[seat].pick_up(card)
  @drinks.push(Drink { attempt: @attempts.size, seat, card })
}

// The drinker gains the next bottle's card, the drink is listed, and nothing else changes.
spec fn is_drink(before: Ride, seat: Seat, after: Ride) -> Bool {
  card: Strength = before.crate.cards[before.drinks.size]
  after.drinks == before.drinks + [Drink { attempt: before.attempts.size, seat, card }]
    and is_permutation(after.players[seat].hand, before.players[seat].hand + [card])
    and after.route == before.route
    and after.attempts == before.attempts
    and after.crate == before.crate
    and after.players.size == before.players.size
    and every at, was in before.players {
      now = after.players[at]
      now.face_down == was.face_down
        and now.mood == was.mood
        and (at == seat or now.hand == was.hand)
    }
}

fn Ride.has_drunk(self, seat: Seat) -> Bool {
  @drinks.any(drink => drink.attempt == @attempts.size and drink.seat == seat)
}

// A hand stays in order.
fn Player.pick_up(edit self, card: Strength) {
  @hand.insert(@hand.find_where(held => held > card) else @hand.size, card)
}

pub type Move = play(Strength) | announce(Mood) | drink

pub fn Ride.after(self, seat: Seat, move: Move) -> Ride fails Refusal {
  claim if succeeds { @stays_spent_in(result) and result.route == @route }

  // It makes just the move that it's given.
  claim if succeeds {
    match move {
      :play(card) => is_outcome(self, seat, card, result)
        and is_permutation(result.players[seat].hand + [card], @players[seat].hand)
      :announce(mood) => result.players[seat].mood == mood
      :drink => is_drink(self, seat, result)
    }
  }

  var next = copy self
  match move {
    :play(card) => next.play(seat, card)
    :announce(mood) => next.announce(seat, mood)
    :drink => next.drink(seat)
  }

  next
}

// `choose` picks the card, from the sight that the drink leaves. The two moves share a function so
// that its claim can span them, as the rule `stays_spent` needs when they're saved as one change.
pub fn Ride.after_drink_and_play(self, seat: Seat, choose: fn(Sight) -> Strength) -> Ride
    fails Refusal {
  claim if succeeds { @stays_spent_in(result) and result.route == @route }

  drunk = @after(seat, :drink)
  played = drunk.after(seat, :play(choose(drunk.sight(seat))))

  // The drink adds only the card that it lists, and the play adds none.
  prove played.drinks == drunk.drinks
  prove played.drinks[@drinks.size..] == drunk.drinks[@drinks.size..]
  prove every at, player in @players {
    gains_only_drinks(at, player.hand, played.players[at].hand, played.drinks[@drinks.size..])
  }

  played
}

// Whether one legal move by `seat` turns this ride into `next`.
pub fn Ride.leads_to(self, next: Ride, seat: Seat) -> Bool {
  cards = @players[seat].hand.map(card => Move.play(card))
  moods = Mood.all.map(mood => Move.announce(mood))
  (cards + moods + [Move.drink]).any(move => (@after(seat, move) == next) catch _ { false })
}

// Whether `seat` turns this ride into `next` by drinking and then playing a card.
pub fn Ride.leads_by_drink_and_play_to(self, next: Ride, seat: Seat) -> Bool {
  drunk = @after(seat, :drink) catch _ { return false }
  drunk.players[seat].hand.any(card => (drunk.after(seat, :play(card)) == next) catch _ { false })
}

// Whether all that's spent in this ride, card or bottle, is still spent in `next`, where a hand has
// gained only what its player has drawn since. It doesn't use `play` or `drink`, so that it can't
// share a mistake with them.
pub fn Ride.stays_spent_in(self, next: Ride) -> Bool {
  next.players.size == @players.size
    and next.attempts.size >= @attempts.size
    and next.attempts[..@attempts.size] == @attempts
    and next.crate == @crate
    and next.drinks.size >= @drinks.size
    and next.drinks[..@drinks.size] == @drinks
    and every seat, player in @players {
      later = next.players[seat]
      gains_only_drinks(seat, player.hand, later.hand, next.drinks[@drinks.size..])
        and (player.face_down is none
          or player.face_down == next.card_in_attempt(seat, @attempts.size))
    }
}

fn gains_only_drinks(seat: Int, was: [Strength], now: [Strength], drinks: [Drink]) -> Bool {
  now.all(card => {
    drawn = drinks.count(drink => drink.seat == seat and drink.card == card)
    now.count(it => it == card) - drawn <= was.count(it => it == card)
  })
}

// The card that `seat` played in an attempt, which is either finished or under way.
fn Ride.card_in_attempt(self, seat: Int, number: Int) -> Strength? {
  if @attempts.get(number) is some(attempt) {
    attempt.card_of(seat)
  } else {
    @players[seat].face_down
  }
}

pub fn Ride.attempt_count(self) -> Int { @attempts.size }
