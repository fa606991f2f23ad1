// What a player has to go on when they choose a card.
import ../../share/sight { Sight }
import ../../src/gigs { Bill }
import ./pieces { MoodBadge, listed, name_at }

pub view PostedWeights(sight: Sight) {
  live yours = sight.route[sight.place..].count(lift => lift.has(sight.seat))

  <hgroup>
    <h2>"Posted weights"</h2>
    <p>"Yours are ringed. You have {@yours.with_noun("lift", "lifts")} to go."</p>
  </hgroup>
  <ol class="weights">
    for at, lift in sight.route key at {
      <li
        class.yours={lift.has(sight.seat)}
        class.done={at < sight.place}
        aria-current={if at == sight.place { "step" }}
      >
        <b>"{lift.weight}"</b>
        if lift.has(sight.seat) { <span class="sr-only">", yours"</span> }
      </li>
    }
  </ol>
}

// `children` goes beside the heading.
pub view TheLine(bill: Bill, sight: Sight, children: view()) {
  <div class="row"><h2>"The line"</h2>children()</div>
  <ul class="notes crew">
    for seat, member in bill.line {
      figure = sight.figures[seat]
      <li>
        <strong>{name_at(bill, seat)}</strong>
        if member.presence != :here { <span class="badge">{member.presence.name}</span> }
        <MoodBadge mood={figure.mood}/>
        if sight.sip_of(seat) is not none { <span class="watery">"drank"</span> }
        <span class="muted end">{figure.cards_left.with_noun("card", "cards")}</span>
      </li>
    }
  </ul>
}

pub view History(bill: Bill, sight: Sight) {
  if sight.outcomes.is_empty() { return }

  <h2>"So far"</h2>
  <ul class="notes history">
    for at, outcome in sight.outcomes.reversed() key at {
      attempt = sight.outcomes.size - 1 - at
      drinkers =
        sight.sips.filter(sip => sip.attempt == attempt).map(sip => name_at(bill, sip.seat))
      <li>
        if outcome.held {
          <strong class="held">"Held {outcome.lift.weight}"</strong>
        } else {
          <strong class="fell">"Dropped {outcome.lift.weight}"</strong>
        }
        if not drinkers.is_empty() { <span class="watery">"{listed(drinkers)} drank"</span> }
        if outcome.own_card is some(card) { <span class="muted end">"You played {card}"</span> }
      </li>
    }
  </ul>
}
