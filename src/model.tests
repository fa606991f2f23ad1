// Plays whole games on the server and on a plain model of the rules, and compares what each player
// is shown. The proofs about a Ride can't see whether a route hands it the right seat, card or
// word.
import random
import server/scenarios { kill, start }
import ../share/game { BottlesPerDrop, Mood, Strength }
import ./deal { Deck, seeded_draw }
import ./helpers { Crew, lined_up, refusal }
import ./lobby
import ./playing
import ./stacked_deck { play_stacked }

with scenarios

data Effort { seat: Int, card: Strength, word: Mood?, drawn: Strength? }

data Model {
  weights: List<Int>,
  hands: List<List<Strength>>,
  bottles_per_drop: Int,
  sealed: List<Strength>,  // The cards that the next drinks will give.
  bottles: Int = 0,
  drawn: Map<Int, Strength> = Map(),
  sips: List<(Int, Int, Strength)> = [],  // Each drink's attempt, seat and card.
  best: Int = 0,  // The total of the strongest cards that those who have played were holding.
  bests: List<Int?> = [],
  down: Map<Int, Strength> = Map(),
  words: Map<Int, Mood> = Map(),
  attempts: List<List<Effort>> = [],
  place: Int = 0,
  drops: Int = 0,
  wasted: Int = 0,
  records: Map<Int, [Int; 5]> = Map(),  // By seat: attempts, held, perfect, spent and wasted.
}

fn Model.is_over(self) -> Bool { @drops == 3 or @place == @weights.size }

fn Model.carriers(self) -> List<Int> { [0, 1, 2].map(step => (@place + step) % @hands.size) }

// Each move returns whether it's allowed.
fn Model.say(edit self, seat: Int, word: Mood) -> Bool {
  if @is_over() or @words.has(seat) { return false }
  @words[seat] = word
  true
}

fn Model.may_play(self, seat: Int) -> Bool {
  not @is_over() and @carriers().has(seat) and not @down.has(seat)
}

fn Model.drink(edit self, seat: Int) -> Bool {
  if not @may_play(seat) or @drawn.has(seat) or @bottles == 0 { return false }
  card = @sealed.remove(0)
  @bottles -= 1
  @drawn[seat] = card
  @sips.push((@attempts.size, seat, card))
  @hands[seat] = (@hands[seat] + [card]).sorted()
  true
}

fn Model.play(edit self, seat: Int, card: Strength) -> Bool {
  if not @may_play(seat) { return false }
  at = @hands[seat].find(card) else return false
  @best += @hands[seat].max() else panic("it holds that card")
  @down[seat] = @hands[seat].remove(at)
  if @down.size == 3 { @settle() }
  true
}

fn Model.settle(edit self) {
  efforts = @carriers().map(seat => Effort {
    seat,
    card: @down[seat],
    word: @words.get(seat),
    drawn: @drawn.get(seat),
  })

  total = efforts.sum(it => it.card)
  @attempts.push(efforts)
  for effort in efforts {
    edit own = @records.get_or_insert(effort.seat, [0; 5])
    weight = @weights[@place]
    own[0] += 1
    if total >= weight { own[1] += 1 }
    if total == weight { own[2] += 1 }
    own[3] += effort.card
    own[4] += if total >= weight { total - weight } else { total }
  }

  if total >= @weights[@place] {
    @wasted += total - @weights[@place]
    @place += 1
    @bests.push(none)
  } else {
    @wasted += total
    @drops += 1
    @bests.push(@best)
    if not @is_over() { @bottles += @bottles_per_drop }
  }

  @down.clear()
  @words.clear()
  @drawn.clear()
  @best = 0
}

fn check_screen(crew: Crew, model: Model, seat: Int) {
  page = crew.page(seat)
  :riding(_, sight, _) | :ended(_, sight, _, _) = page else panic("it has been dealt")
  expect sight.place == model.place and sight.lives == 3 - model.drops
  expect sight.hand == model.hands[seat] and sight.face_down == model.down.get(seat)
  expect sight.outcomes.map(it => it.own_card)
    == model.attempts.map(efforts => efforts.first_where(it => it.seat == seat)?.card)
  expect sight.bottles_left == model.bottles
  expect sight.sips.map(it => (Int(it.attempt), Int(it.seat), it.own_card)) == model.sips.map(
    ((attempt, at, card)) => (attempt, at, if at == seat { some(card) } else { none })
  )
  for at, hand in model.hands {
    figure = sight.figures[at]
    expect figure.cards_left == hand.size and figure.has_played == model.down.has(at)
    expect figure.mood == model.words.get(at)
  }

  [attempts, held, perfect, spent, wasted] = (model.records.get(seat) else [0; 5])
  expect crew.record(seat)
    == if model.is_over() {
      [attempts, held, perfect, spent, wasted]
    } else {
      [attempts, held, 0, spent, 0]
    }

  expect (page is :ended(_, _, _, _)) == model.is_over()
  :ended(_, _, recap, _) = page else return
  expect recap.wasted == model.wasted and recap.unopened_bottles == model.bottles
  expect recap.reviews.map(it => it.best) == model.bests
  expect recap.reviews.all(it => it.is_hopeless == (it.best is some(best) and best < it.weight))
  expect recap.tallies.map(it => it.unplayed) == model.hands
  expect model.attempts == recap.reviews.map(review => {
    review.efforts.map(it => Effort {
      seat: it.seat,
      card: it.card,
      word: it.mood,
      drawn: it.drawn,
    })
  })
}

// Anyone may speak or try any card, but most moves are a carrier's, so that the game gets on.
fn make_a_move(crew: Crew, edit model: Model, edit rng: random.Rng) {
  (kind, seen) = (rng.below(4), model.attempts.size)
  seat = if kind < 2 { rng.below(model.hands.size) } else { model.carriers()[rng.below(3)] }
  if kind == 0 {
    word = Mood.all[rng.below(2)]
    is_allowed = model.say(seat, word)
    told = refusal(crew.players[seat], Server.playing.announce(crew.code, seen, word))
    expect (told is none) == is_allowed
  } else {
    strongest = model.hands[seat].sorted().reversed()
    card: Strength = if kind == 1 { 1 + rng.below(9) } else { strongest.get(rng.below(2)) else 1 }
    is_allowed = model.play(seat, card)
    told = refusal(crew.players[seat], Server.playing.play_card(crew.code, seen, card))
    expect (told is none) == is_allowed
  }
}

// Anyone may reach for a bottle.
fn try_a_drink(crew: Crew, edit model: Model, edit rng: random.Rng) {
  seat = rng.below(model.hands.size)
  told = refusal(crew.players[seat], Server.playing.drink(crew.code, model.attempts.size))
  is_allowed = model.drink(seat)
  expect (told is none) == is_allowed
}

// Returns the model once the game has ended.
fn compare_a_game(seed: Int, crew_size: Int, bottles_per_drop: BottlesPerDrop) -> Model {
  crew = lined_up(["Ann", "Bo", "Cy", "Di", "Ed", "Flo", "Gus"][..crew_size])
  crew.players[0].send(Server.lobby.choose_venue(crew.code, :basement))
  crew.players[0].send(Server.lobby.choose_water(crew.code, bottles_per_drop))
  Deck.draw.answer_next(seeded_draw(seed))
  crew.deal()

  var rng = random.new(seed), thirst = random.new(seed ^ 1)
  var model = Model {
    weights: crew.sight(0).route.map(lift => lift.weight),
    hands: List.filled_by(crew_size, seat => crew.sight(seat).hand),
    bottles_per_drop,
    sealed: seeded_draw(seed).for_bottles.map(card => Strength(card)),
  }

  while not model.is_over() {
    if thirst.below(2) == 0 { try_a_drink(crew, edit model, edit thirst) }
    make_a_move(crew, edit model, edit rng)
    if rng.below(40) == 0 {
      kill()
      start([])
    }

    for seat in 0..crew_size { check_screen(crew, model, seat) }
  }

  for _ in 0..8 {
    make_a_move(crew, edit model, edit rng)
    try_a_drink(crew, edit model, edit thirst)
  }

  check_screen(crew, model, 0)
  model
}

// In the basement, these run round to the front, just fill it, or stretch it.
type SmallCrew = Int where 3 <= it <= 7

test "the server agrees with a plain model of the game" (
  seed: Int,
  crew_size: SmallCrew,
  bottles_per_drop: BottlesPerDrop,
) {
  set_time_limit(2m)
  play_stacked(() => { _ = compare_a_game(seed, crew_size, bottles_per_drop) })
}

test "the games that are compared include a clean win, a win after a drop, and a loss" {
  set_time_limit(2m)
  (seed, drops) = each((4, 0), (12, 1), (1, 3))
  play_stacked(() => { expect compare_a_game(seed, 4, 0).drops == drops })
}

test "they also include a win and a loss in which someone drinks after a second drop" {
  set_time_limit(2m)
  (seed, drops) = each((20, 2), (15, 3))
  play_stacked(() => {
    model = compare_a_game(seed, 4, 3)
    expect model.drops == drops and model.sips.size > 3
  })
}
