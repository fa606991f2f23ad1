// A player's own cards, the two words that they may say, and their drink.
import icons { Icon }
import ../../share/game { Mood }
import ../../share/sight { Sight }
import ../../src/gigs { Bill }
import ../../src/playing
import ./bottle { Bottle }
import ./pieces { StrengthCard, listed }
import ./second_press { guard_press }

// A card can't be taken back, so it's picked first and then played.
pub view Hand(bill: Bill, sight: Sight) {
  var picked_at: Int? = none
  live may_play = sight.awaits(sight.seat)
  live picked = if @may_play and @picked_at is some(at) { sight.hand.get(at) } else { none }

  <hgroup>
    <h2>"Your hand"</h2>
    <p class="advice">
      if sight.sip_of(sight.seat)?.own_card is some(card) {
        <strong class="watery">"You drew {card}. "</strong>
      }
      {advice(sight)}
    </p>
  </hgroup>
  <div class="hand">
    for at, strength in sight.hand key at {
      <HandButton
        class="plain"
        aria-label="Strength {strength}"
        aria-pressed={@may_play and @picked_at == at}
        disabled={not @may_play}
        on.press={@picked_at = at}
      >
        <StrengthCard strength={strength}/>
      </HandButton>
    }
  </div>
  <div class="row moves">
    for mood in Mood.all {
      <MoodButton code={bill.code} sight={sight} mood={mood}/>
    }
    if @may_play and sight.bottles_per_drop > 0 {
      <HandButton
        class="drink"
        disabled={not sight.may_drink()}
        on.press={await Server.playing.drink(bill.code, sight.outcomes.size)}
      >
        <Bottle is_empty={not sight.may_drink()}/>
        "Drink"
      </HandButton>
    }
    if @picked is some(card) {
      <HandButton
        class="primary"
        on.press={await Server.playing.play_card(bill.code, sight.outcomes.size, card)}
      >
        "Play {card} face down"
      </HandButton>
    } else {
      <button class="primary" disabled>{why_no_play(sight)}</button>
    }
  </div>
}

// A card or a move. Each that can be pressed is one of these, so that a second press does no harm.
view HandButton(children: view(), on.press, ...button) {
  <button ... on.click={await guard_press(event, () => await on.press())}>children()</button>
}

fn why_no_play(sight: Sight) -> Str {
  if sight.awaits(sight.seat) { return "Pick a card" }
  if sight.face_down is none { "Not your lift" } else { "Card played" }
}

fn advice(sight: Sight) -> Text {
  if sight.face_down is some(card) { return "Your {card} is down. Only you can see it." }
  match sight.route[sight.place..].find_where(lift => lift.has(sight.seat)) {
    some(0) => "You're lifting! {what_follows(sight)}"
    some(1) => "You're up next."
    some(lifts) => "You're up in {lifts} lifts."
    none => "Your lifting is done. Cheer them on!"
  }
}

fn what_follows(sight: Sight) -> Text {
  later = sight.route[sight.place + 1..].filter(lift => lift.has(sight.seat))
  if later.is_empty() { return "This is your last lift." }
  "Save something for {listed(later.map(lift => "{lift.weight}"))}."
}

view MoodButton(code: Str, sight: Sight, mood: Mood) {
  live said = sight.figures[sight.seat].mood

  <HandButton
    class="{mood.name}"
    aria-pressed={@said == mood}
    disabled={@said is not none}
    on.press={await Server.playing.announce(code, sight.outcomes.size, mood)}
  >
    <Icon name={if mood == :fresh { icons.zap } else { icons.battery_low }}/>
    "I'm {mood.name}"
  </HandButton>
}
